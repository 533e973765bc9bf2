// The quick way to choose the sets, for a scan whose lines can be packed. It gives the same sets as
// thinning does, but reads the text only twice, however many spacings there are.
import cores
import ./gathering { Additions, Lines }
import ./geometry { Spacing }
import ./joined_scan { Scan }
import ./lattice { Place }
import ./packed_scan { PackedScan }
import ./priority { Priority }
import ./sieve { Sieve }
import ./xyz { Block }

// These only affect time and memory.
pub data Sizes {
  reading: packed_scan.Sizes = packed_scan.Sizes {},
  gathering: gathering.Sizes = gathering.Sizes {},
  sieving: sieve.Sizes = sieve.Sizes {},
}

// A batch is too small to share among more cores than this.
const max_parts = 8

pub fn Sizes.for_cores(count: Size) -> Sizes {
  Sizes { sieving: sieve.Sizes { part_count: count.clamp(1, max_parts) } }
}

// The lines that each spacing adds to the markers and the coarser sets, and how many there are.
pub data Choice { counts: List<Size>, lines: Lines }

// The spacings have to be coarsest first. Temporary files go in `folder`.
pub fn choose(
  scan: Scan,
  markers: [Block],
  spacings: [Spacing],
  priority: Priority?,
  folder: Path,
  sizes: Sizes,
) -> Choice {
  packed = packed_scan.read(scan, markers, priority, folder, sizes.reading)
  levels = sieve_levels(packed, markers, spacings, sizes)
  Choice {
    counts: levels.map(level => level.count()),
    lines: Lines.gather(scan, packed, levels, folder, sizes.gathering),
  }
}

fn sieve_levels(
  packed: PackedScan,
  markers: [Block],
  spacings: [Spacing],
  sizes: Sizes,
) -> List<Additions> {
  marked = packed_scan.places_of(markers, packed.lattice)
  var coarser = List<Place>(), levels = List<Additions>()
  for level, spacing in spacings {
    var sieve =
      Sieve.new(packed.lattice, packed.bounds, packed.lattice.reach(spacing), marked, sizes.sieving)
    sieve.add_all(coarser)
    is_finest = level + 1 == spacings.size
    if is_finest { coarser = [] }

    var positions = List<List<u16>>()
    for group in packed.chunks.chunks(2 * cores.count()) {
      for places in cores.map(group, chunk => packed.spool.read(chunk.places)) {
        picks = sieve.offer(places)
        positions.push(picks.positions.map(at => u16(at)))
        if not is_finest { coarser.extend(picks.places) }
      }
    }

    levels.push(Additions { positions })
  }

  levels
}
