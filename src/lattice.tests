const millimetre = 1_000_000

type Small = Int where -20 <= it <= 20
type Quarters = Int where 1 <= it <= 200

fn in_millimetres(x: Int, y: Int, z: Int) -> Point {
  Point { x: x * millimetre, y: y * millimetre, z: z * millimetre }
}

fn site() -> Lattice {
  corners = [
    in_millimetres(512_000_001, 5_412_000_000, -5000),
    in_millimetres(512_300_000, 5_412_200_000, 9000),
  ]
  Lattice.around(corners) else panic("a site fits")
}

test "a site's lattice has its decimals, and room around it" {
  expect site().decimals == 3
  expect site().place_of(in_millimetres(511_000_000, 5_413_000_000, 900_000)) is not none
}

test "a point that's between steps or too far away has no place" {
  inside = in_millimetres(512_000_000, 5_412_000_000, 0)
  expect site().place_of(inside) is not none
  expect site().place_of(Point { ..inside, z: each(-1, 1, millimetre / 10) }) is none
  expect site().place_of(Point { ..inside, x: each(0, decimal.limit) }) is none
}

test "there's no lattice for points that need more than a word" {
  origin = Point { x: 0, y: 0, z: 0 }
  expect Lattice.around([]) is none
  expect Lattice.around([origin, Point { x: (1 << 30) - 1, y: (1 << 30) - 1, z: 15 }]) is not none
  expect Lattice.around([origin, Point { x: (1 << 30) - 1, y: (1 << 30) - 1, z: 16 }]) is none
  expect Lattice.around([origin, Point { x: 1 << 30, y: 0, z: 0 }]) is none
}

fn expect_same_crowding(a: Point, b: Point, spacing: Spacing) {
  lattice = Lattice.around([a, b]) else return
  places = [a, b].filter_map(point => lattice.place_of(point))
  reach = lattice.reach(spacing)
  crowds = geometry.crowds(a, b, spacing)
  expect (lattice.squared_distance(places[0], places[1]) < reach.squared) == crowds

  bounds = lattice.bounds(places)
  for at in 0..3 {
    gap = (coordinates(a)[at] - coordinates(b)[at]).abs() / step_of(lattice.decimals)
    expect bounds.high[at] - bounds.low[at] == gap
    expect gap <= reach.steps or not crowds
  }
}

test "places crowd each other just when their points do" (
  a: (Small, Small, Small),
  b: (Small, Small, Small),
  spacing: Quarters,
) {
  expect_same_crowding(
    in_millimetres(a.0, a.1, a.2),
    in_millimetres(b.0, b.1, b.2),
    spacing * millimetre / 4,
  )
}

test "places of any size crowd each other just when their points do" (
  a: Point,
  b: Point,
  spacing: Spacing,
) {
  expect_same_crowding(a, b, spacing)
}

test "places about one spacing apart crowd each other just when their points do" {
  spacing = 7 * millimetre + each(-1, 0, 1)
  expect_same_crowding(in_millimetres(0, 0, 0), in_millimetres(2, -3, 6), spacing)
  expect_same_crowding(in_millimetres(0, 0, 0), in_millimetres(0, 7, 0), spacing)
}
