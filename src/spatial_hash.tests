import ./decimal

// These are small, so that points often crowd each other, share cells and lie on cells' edges.
type Step = Int where -12 <= it <= 12
type SmallSpacing = Int where 1 <= it <= 9

// The middle and the two ends of the range of coordinates.
table Region | center: Int {
  middle     | 0
  bottom     | 12 - decimal.limit
  top        | decimal.limit - 12
}

fn expect_same_as_a_list(points: [Point], spacing: Spacing) {
  var hash = SpatialHash.new(spacing)
  for at, point in points {
    is_crowded = points[..at].any(earlier => crowds(earlier, point, spacing))
    expect (hash.find_crowding(point) is not none) == is_crowded
    hash.add(point)
  }

  expect hash.size == points.size

  (held, others) = (points[..points.size / 2], points[points.size / 2..])
  var half = SpatialHash.new(spacing)
  for point in held { half.add(point) }
  expect half.are_crowded(others)
    == others.map(point => held.any(earlier => crowds(earlier, point, spacing)))
}

test "close points are found as a plain list finds them" (
  steps: List<(Step, Step, Step)>,
  region: Region,
  spacing: SmallSpacing,
) {
  center = region.center
  points = steps.map(((x, y, z)) => Point { x: center + x, y: center + y, z: center + z })
  expect_same_as_a_list(points, spacing)
}

test "close points of any size are found as a plain list finds them" (
  points: List<Point>,
  spacing: Spacing,
) {
  expect_same_as_a_list(points, spacing)
}

test "a point is found from every side of a cell's corner" {
  var hash = SpatialHash.new(10)
  held = Point { x: each(-1, 1), y: each(-1, 1), z: each(-1, 1) }
  hash.add(held)
  expect hash.find_crowding(Point { x: each(-2, 2), y: each(-2, 2), z: each(-2, 2) }) == held
}

fn row_of_points(count: Size, step: Int) -> List<Point> {
  List.filled_by(count, n => Point { x: n * step, y: 0, z: 0 })
}

test "no point is lost when the table grows, or when cells get new buckets" {
  points = row_of_points(60, each(1, 1000))
  var coarse = SpatialHash.new(100)
  for point in points { coarse.add(point) }
  expect points.all(point => coarse.find_crowding(point) is not none)
  expect coarse.are_crowded(points) == List.filled(60, true)

  fine = coarse.with_spacing(1)
  expect fine.size == 60
  expect points.all(point => fine.find_crowding(point) == point)
}

test "a search goes on to a cell's oldest bucket" {
  var hash = SpatialHash.new(10)
  oldest = Point { x: 39, y: 0, z: 0 }
  for point in [oldest] + row_of_points(20, 1) { hash.add(point) }
  near = Point { x: each(38, 41), y: 0, z: 0 }
  expect hash.find_crowding(near) == oldest
  expect hash.are_crowded([near, Point { x: 29, y: 0, z: 0 }]) == [true, false]
}

test "two cells with the same tag don't mix up their points" {
  (first, second) = (Cell { x: 19819, y: 0, z: 0 }, Cell { x: 99176, y: 0, z: 0 })
  expect tag_of(first) == tag_of(second)

  var hash = SpatialHash.new(1)
  (a, b) = (Point { x: first.x * 4, y: 0, z: 0 }, Point { x: second.x * 4, y: 0, z: 0 })
  hash.add(a)
  expect hash.find_crowding(b) is none
  hash.add(b)
  expect hash.used_slots == 1
  expect hash.find_crowding(a) == a and hash.find_crowding(b) == b
}

test "the hash's size follows the points, and not the distance between them" {
  var hash = SpatialHash.new(1)
  for point in row_of_points(50, decimal.limit / 50) { hash.add(point) }
  expect hash.buckets.size == 50 and hash.slots.size == 128
}
