// The quick way to choose the sets, for a scan whose lines can be packed. It gives the same sets as
// thinning does, but reads the text only twice, however many spacings there are.
import cores
import ./gathering { Additions, Lines }
import ./geometry { Spacing }
import ./lattice { Place, place_bytes }
import ./packed_scan { PackedScan }
import ./point_file { PointFile }
import ./priority { Priority }
import ./sieve { Sieve }
import ./xyz { Block }

// These only affect time and memory.
pub data Sizes {
  reading: packed_scan.Sizes = packed_scan.Sizes {},
  gathering: gathering.Sizes = gathering.Sizes {},
  batch_size: Size = sieve.usual_batch_size,
} where batch_size > 0

// The lines that each spacing adds to the markers and the coarser sets, and how many there are.
pub data Choice { counts: List<Size>, lines: Lines }

// The spacings have to be coarsest first. Temporary files go in `folder`.
pub fn choose(
  scan: PointFile,
  markers: [Block],
  spacings: [Spacing],
  priority: Priority?,
  folder: Path,
  sizes: Sizes,
) -> Choice {
  packed = packed_scan.read(scan, markers, priority, folder, sizes.reading)
  levels = sieve_levels(packed, markers, spacings, sizes)
  Choice {
    counts: levels.map(level => level.count()),
    lines: Lines.gather(scan, packed, levels, folder, sizes.gathering),
  }
}

fn sieve_levels(
  packed: PackedScan,
  markers: [Block],
  spacings: [Spacing],
  sizes: Sizes,
) -> List<Additions> {
  var held = packed_scan.places_of(markers, packed.lattice), levels = List<Additions>()
  for level, spacing in spacings {
    var sieve = Sieve.new(packed.lattice, packed.bounds, packed.lattice.reach(spacing), held)
    is_finest = level + 1 == spacings.size
    if is_finest { held = [] }

    var positions = List<List<u16>>()
    for group in packed.chunks.chunks(2 * cores.count()) {
      for places in cores.map(group, chunk => packed.spool.read(chunk.places)) {
        var picked = List<u16>()
        for first in 0..places.size / place_bytes by sizes.batch_size {
          picks =
            sieve.offer(places[first * place_bytes..].first_items(sizes.batch_size * place_bytes))
          for at in picks.positions { picked.push(u16(first + at)) }
          if not is_finest { held.extend(picks.places) }
        }

        picked.shrink_to_fit()
        positions.push(picked)
      }
    }

    levels.push(Additions { positions })
  }

  levels
}
