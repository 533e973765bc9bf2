// Reads a scan's text once, on all cores, and keeps it packed in a spool.
import cores
import ./chunks { Chunk, max_chunk_size }
import ./lattice { Bounds, Lattice, Place }
import ./packing { DoesNotFit, Entries, Packing }
import ./point_file { Piece, PointFile }
import ./spool { Spool }
import ./usual_lines { Layout, Reader }
import ./xyz { Block }

const sample_probes = 128
const max_shelves = 8

// A core takes `run_bytes` of text at a time, and reads it in windows that fit its cache.
pub data Sizes {
  run_bytes: Size = 4 << 20,
  window_bytes: Size = 256 << 10,
  chunk_size: Size = max_chunk_size,
} where window_bytes > 0, 1 <= chunk_size <= max_chunk_size

// The bounds include the markers.
pub data PackedScan { lattice: Lattice, bounds: Bounds, spool: Spool, chunks: List<Chunk> }

pub fn read(scan: PointFile, markers: [Block], folder: Path, sizes: Sizes) -> PackedScan {
  sample = xyz.parse(scan.sample(sample_probes)) catch _ { fail DoesNotFit {} }
  packing = Packing.guess(sample, markers, none, scan.size())
  layout = Layout.guess(sample, packing)
  pieces = scan.pieces(sizes.run_bytes)
  spool = Spool.new(folder, pieces.size.clamp(1, max_shelves))
  runs = cores.map(List.filled_by(pieces.size, n => n), n => {
    entries = pack(scan, pieces[n], packing, layout, sizes)
    stored =
      chunks.store_all(spool, n % spool.shelves(), entries, packing.offset_bits, sizes.chunk_size)
    (packing.lattice.bounds(entries.places), stored)
  })

  var bounds = packing.lattice.bounds(places_of(markers, packing.lattice))
  for run in runs { bounds.add(run.0) }
  PackedScan { lattice: packing.lattice, bounds, spool, chunks: runs.flat_map(run => run.1) }
}

pub fn places_of(markers: [Block], lattice: Lattice) -> List<Place> {
  markers.flat_map(
    block => block.rows.map(
      row => lattice.place_of(row.point) else panic("it's around the markers")
    )
  )
}

fn pack(scan: PointFile, piece: Piece, packing: Packing, layout: Layout, sizes: Sizes) -> Entries {
  var reader = Reader.new(packing, layout), entries = Entries {}
  scan.each_window(
    piece,
    sizes.window_bytes,
    usual_lines.margin,
    (text, offset) => reader.pack(text, offset, edit entries),
  )

  entries
}
