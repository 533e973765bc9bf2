import system { FakeDisk }
import ./area { Area }
import ./fixtures { block_of, scan_of }
import ./lattice { place_bytes }

with Fs, Disk, FileInfo, FileControl = FakeDisk.new()

type Small = Int where 1 <= it <= 40

table Line | text: Str {
  usual    | "1.5 2.5 3.5 7"
  other    | "4.5 -2.5 0.5 -1"
  unusual  | "1e0,2,3,7.5"
  blank    | ""
  comment  | "# 7 8 9"
}

fn packed(text: Str, sizes: Sizes) -> PackedScan {
  read(scan_of(text), [block_of("9 9 9")], none, ".", sizes)
}

// Returns each line's place and offset.
fn PackedScan.entries(self) -> List<(Place, u64)> {
  @chunks.flat_map(chunk => {
    places = @spool.read(chunk.places).load_le64s(place => place)
    offsets = chunk.offsets_at(List.filled_by(places.size, at => u16(at)), @spool)
    List.filled_by(places.size, at => (places[at], offsets[at]))
  })
}

test "each point is kept once and in order, whatever the sizes" (
  lines: List<Line>,
  given: (Small, Small, Small),
) {
  text = lines.map(line => line.text).join("\n")
  scan = packed(text, Sizes { run_bytes: 4 * given.0, window_bytes: given.1, chunk_size: given.2 })
  block = block_of(text)
  places = places_of([block], scan.lattice)
  expect scan.entries()
    == List.filled_by(places.size, at => (places[at], u64(block.rows[at].start)))
  expect scan.chunks.all(chunk => chunk.places.size <= given.2 * place_bytes)
  expect scan.bounds == scan.lattice.bounds(places + places_of([block_of("9 9 9")], scan.lattice))
}

test "a scan that has a mistake doesn't fit" {
  expect packed("1 2 3\n" + each("1 2\n", "1 2 3\r4 5 6\n"), Sizes {}) fails DoesNotFit {}
}

test "with an area, just its points are kept and bounded, though the count is of them all" {
  area = Area { west: 0, south: 0, east: 2_000_000_000, north: 2_000_000_000 }
  scan = read(scan_of("3\n-1 0 0\n2 1 5\n2 3 0\n", area), [], none, ".", Sizes {})
  places = places_of([block_of("2 1 5")], scan.lattice)
  expect scan.entries() == [(places[0], 9)]
  expect scan.bounds == scan.lattice.bounds(places)
}
