import ./decimal
import ./geometry { Point }

const millimetre = 1_000_000

type Small = Int where -4 <= it <= 4

// An edge is on a step, or a billionth to either side of one.
type Nudge = Int where -1 <= it <= 1

// Each point's tag is its position in the list.
fn expect_cropped(points: [Point], area: Area) {
  lattice = Lattice.around(points) else return
  places = points.filter_map(point => lattice.place_of(point))
  var entries = Entries { places, tags: List.filled_by(points.size, n => u64(n)) }
  bounds = crop(edit entries, lattice, area)

  tags = List.filled_by(points.size, n => u64(n)).filter(n => area.has(points[Int(n)]))
  expect entries == Entries { places: tags.map(n => places[Int(n)]), tags }
  expect bounds == lattice.bounds(entries.places)
}

test "just the entries inside are kept, with their tags, even if an edge is between steps" (
  given: List<(Small, Small)>,
  edges: [(Small, Nudge); 4],
) {
  [a, b, c, d] =
    edges.map(((steps, nudge)) => steps * millimetre + nudge) else panic("there are four")
  expect_cropped(
    given.map(((x, y)) => Point { x: x * millimetre, y: y * millimetre, z: millimetre }),
    Area { west: min(a, b), south: min(c, d), east: max(a, b), north: max(c, d) },
  )
}

test "a point of any size is kept just if it's inside" (point: Point, area: Area) {
  expect_cropped([point], area)
}

test "a point at the end of the range is kept just if it's inside" {
  ends = [1 - decimal.limit, decimal.limit]
  (edge, point) = (each(ends), Point { x: each(ends), y: each(ends), z: 1 })
  expect_cropped([point], Area { west: edge, south: ends[0], east: edge, north: ends[1] })
}
