const origin = Point { x: 0, y: 0, z: 0 }

test "points that are exactly one spacing apart don't crowd each other" {
  other = Point { x: 2, y: -3, z: 6 }
  expect not crowds(origin, other, 7)
  expect crowds(origin, other, 8)
}

test "opposite corners of the range" {
  low = Point { x: -decimal.limit, y: -decimal.limit, z: -decimal.limit }
  high = Point { x: decimal.limit, y: decimal.limit, z: decimal.limit }
  expect not crowds(low, high, decimal.limit)
}

test "a search covers at most two cells along each axis" (point: Point, spacing: Spacing) {
  Cells { low, high } = Grid.new(spacing).cells_near(point)
  expect [high.x - low.x, high.y - low.y, high.z - low.z].all(span => 0 <= span <= 1)
}

test "a cell is about four spacings wide" {
  grid = Grid.new(1000)
  expect grid.cell_of(Point { x: 3999, y: 4001, z: -1 }) == Cell { x: 0, y: 1, z: -1 }
}
