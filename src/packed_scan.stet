// Reads a scan's text once, on all cores, and keeps its area packed in a spool, in priority order.
import cores
import io
import ./chunks { Chunk, max_chunk_size }
import ./cropping
import ./joined_scan { ScanPiece, Scan }
import ./lattice { Bounds, Lattice, Place }
import ./packing { DoesNotFit, Entries, Packing }
import ./priority { Priority }
import ./slabs { Run, Split }
import ./spool { Spool }
import ./usual_lines { Layout, Reader }
import ./xyz { Block }

const sample_probes = 128
const max_shelves = 16

// Sorting takes two spools. Gathering takes this one and a smaller.
pub const most_temp_files = 2 * max_shelves

// A core takes `run_bytes` of text at a time, and reads it in windows that fit its cache.
pub data Sizes {
  run_bytes: Size = 8 << 20,
  window_bytes: Size = 256 << 10,
  chunk_size: Size = max_chunk_size,
  sorting: slabs.Sizes = slabs.Sizes {},
} where window_bytes > 0, 1 <= chunk_size <= max_chunk_size

// The bounds include the markers.
pub data PackedScan { lattice: Lattice, bounds: Bounds, spool: Spool, chunks: List<Chunk> }

pub fn read(
  scan: Scan,
  markers: [Block],
  priority: Priority?,
  folder: Path,
  sizes: Sizes,
) -> PackedScan {
  samples = scan.samples(sample_probes)
  sample = parse_sample(samples.join(['\n']), scan)
  packing = Packing.guess(sample, markers, priority, scan.size())
  source = Source {
    scan,
    pieces: scan.pieces(if priority is none { sizes.run_bytes / 4 } else { sizes.run_bytes }),
    packing,
    layouts: samples.map(text => Layout.guess(parse_sample(text, scan), packing)),
    line_bytes: max(sample.text.size * 7 / 8 / max(sample.rows.size, 1), 6),
    sizes,
  }

  shelves = source.pieces.size.clamp(1, max_shelves)
  spool = Spool.new(folder, shelves)
  var bounds = packing.lattice.bounds(places_of(markers, packing.lattice))
  stored = if priority is none {
    source
      .map(edit bounds, (n, entries) => {
        chunks.store_all(spool, n % shelves, entries, packing.offset_bits, sizes.chunk_size)
      })
      .flatten()
  } else {
    tags = sample.rows.map(row => packing.pack(sample.text, row, 0).1)
    split = Split.guess(tags, packing.offset_bits, sizes.sorting)
    (unsorted, all_shelves) =
      (Spool.new(folder, shelves), List.filled_by(shelves, shelf => Size(shelf)))
    runs = source.map(edit bounds, (_, entries) => Run.store(entries, split, unsorted, all_shelves))
    slabs.sort(runs, split, unsorted, spool, sizes.sorting)
  }

  PackedScan { lattice: packing.lattice, bounds, spool, chunks: stored }
}

fn parse_sample(take text: List<u8>, scan: Scan) -> Block {
  xyz.parse(text, scan.columns()) catch _ { fail DoesNotFit {} }
}

pub fn places_of(markers: [Block], lattice: Lattice) -> List<Place> {
  markers.flat_map(
    block => block.rows.map(
      row => lattice.place_of(row.point) else panic("it's around the markers")
    )
  )
}

data Source {
  scan: read Scan,
  pieces: List<ScanPiece>,
  packing: Packing,
  layouts: List<Layout>,  // one for each file
  line_bytes: Size,
  sizes: Sizes,
}

// Packs each piece, passes what's in the area to `store` with the piece's number, on any core, and
// widens the bounds. Fails if a file doesn't have as many points as it says, inside or not.
fn Source.map<R: Copy + Owned>(
  self,
  edit bounds: Bounds,
  store: concurrent fn(Size, Entries) -> R fails io.Error,
) -> List<R> {
  var results = List<R>(), point_counts = List.filled(@scan.files.size, Size(0))
  runs = cores.map(List.filled_by(@pieces.size, n => n), n => {
    var entries = @pack(@pieces[n])
    point_count = entries.places.size
    run_bounds = match @scan.area {
      some(area) => cropping.crop(edit entries, @packing.lattice, area)
      none => @packing.lattice.bounds(entries.places)
    }

    (run_bounds, point_count, store(n, entries))
  })

  for n, (run_bounds, point_count, result) in take runs {
    bounds.add(run_bounds)
    point_counts[@pieces[n].file] += point_count
    results.push(result)
  }

  for n, file in @scan.files {
    file.check_count(point_counts[n]) catch _ { fail DoesNotFit {} }
  }

  results
}

fn Source.pack(self, piece: ScanPiece) -> Entries {
  var reader = Reader.new(@packing, @layouts[piece.file], @scan.expected_axes())
  var entries = Entries {}
  expected = piece.size() / @line_bytes
  entries.places.reserve(expected)
  entries.tags.reserve(expected)
  @scan.each_window(
    piece,
    @sizes.window_bytes,
    usual_lines.margin,
    (text, offset) => reader.pack(text, offset, edit entries),
  )
  entries
}
