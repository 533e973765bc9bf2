// Holds the markers that are too dense for a spatial hash. Scanned points are a spacing apart, so a
// cell has few of those, but it can have any number of markers, and a search that finds none close
// has to measure them all. A search of this tree skips every box that's out of reach.
must only panic explicitly

import parallel
import ./geometry { Point, SquaredLength, is_within, squared_distance }

const leaf_size = 32

// A smaller tree isn't worth sharing among the cores.
const least_shared = 1 << 14

data Box { low: Point, high: Point }

// A leaf has its own points, and any other tree has two halves, which each have a smaller box. For
// the proofs, `points` has them all.
pub type BoxTree {
  pub readonly size: Size,
  pub readonly points: ProofOnly<List<Point>>,
  box: Box,
  own: List<Point> = [],
  halves: List<BoxTree> = [],
}
  claim @size == @points.size and every point in @points { @box.has(point) }
  claim is_permutation(@points, @own + points_in(@halves))

spec fn points_in(trees: [BoxTree]) -> [Point] { trees.flat_map(tree => tree.points) }

spec fn Box.has(self, point: Point) -> Bool {
  @low.x <= point.x <= @high.x and @low.y <= point.y <= @high.y and @low.z <= point.z <= @high.z
}

pub fn BoxTree.of(take points: List<Point>) -> BoxTree {
  claim result.points == points

  (size, box) = (points.size, Box.around(points))
  all: ProofOnly<List<Point>> = proof_only(points)
  if size <= leaf_size or box.low == box.high {
    return BoxTree { size, points: all, box, own: points }
  }

  cut = box.lower_half()
  var lower = List<Point>(), upper = List<Point>()
  lower.reserve(size / 2)
  upper.reserve(size / 2)
  for at, point in take points {
    invariant is_permutation(lower + upper, all[..at])

    if cut.nearest_to(point) == point { lower.push(point) } else { upper.push(point) }
  }

  (first, second) = if size < least_shared {
    (BoxTree.of(lower), BoxTree.of(upper))
  } else {
    parallel.both_complete(
      () => BoxTree.of(replace(edit lower, [])),
      () => BoxTree.of(replace(edit upper, [])),
    )
  }

  BoxTree { size, points: all, box, halves: [first, second] }
}

pub fn BoxTree.add_to(self, edit points: List<Point>) {
  claim is_permutation(points, old points + @points)

  points.extend(@own)
  for at, half in @halves {
    invariant is_permutation(points, old points + @own + points_in(@halves[..at]))

    half.add_to(edit points)
  }
}

// Returns one of its points whose squared distance from this one is below `limit`, if there are
// any.
pub fn BoxTree.find_within(self, point: Point, limit: SquaredLength) -> Point? {
  claim match result {
    some(found) => @points.has(found) and squared_distance(found, point) < limit
    none => every other in @points { squared_distance(other, point) >= limit }
  }

  prove every other in @points {
    squared_distance(@box.nearest_to(point), point) <= squared_distance(other, point)
  } by {
    none_is_nearer(@box, point, other)
  }

  if not is_within(@box.nearest_to(point), point, limit) { return none }

  for other in @own {
    if is_within(other, point, limit) { return other }
  }

  for half in @halves {
    if half.find_within(point, limit) is some(found) { return found }
  }

  none
}

proof fn none_is_nearer(box: Box, point: Point, other: Point) {
  require box.has(other)

  claim squared_distance(box.nearest_to(point), point) <= squared_distance(other, point)
}

fn Box.around(points: [Point]) -> Box {
  claim every point in points { result.has(point) }

  first = points.first() else Point { x: 0, y: 0, z: 0 }
  var box = Box { low: first, high: first }
  for point in points { box = box.with_point(point) }
  box
}

inline fn Box.with_point(self, point: Point) -> Box {
  Point { x, y, z } = point
  Box {
    low: Point { x: min(@low.x, x), y: min(@low.y, y), z: min(@low.z, z) },
    high: Point { x: max(@high.x, x), y: max(@high.y, y), z: max(@high.z, z) },
  }
}

inline fn Box.nearest_to(self, point: Point) -> Point {
  Point {
    x: max(@low.x, min(point.x, @high.x)),
    y: max(@low.y, min(point.y, @high.y)),
    z: max(@low.z, min(point.z, @high.z)),
  }
}

// Cuts across the middle of the longest side, so points at both its ends are parted.
fn Box.lower_half(self) -> Box {
  (width, depth, height) = (@high.x - @low.x, @high.y - @low.y, @high.z - @low.z)
  high = if width >= max(depth, height) {
    Point { ..@high, x: @low.x + width / 2 }
  } else if depth >= height {
    Point { ..@high, y: @low.y + depth / 2 }
  } else {
    Point { ..@high, z: @low.z + height / 2 }
  }

  Box { low: @low, high }
}
