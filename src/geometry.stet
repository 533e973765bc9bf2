// Points, the distance between them, and the grid of cells that they're hashed by.
must not panic

import ./decimal { Billionths }

pub data Point { x: Billionths, y: Billionths, z: Billionths }

// The least distance that's allowed between two points of a set.
pub type Spacing = Int where 1 <= it <= decimal.limit

pub spec fn squared_distance(a: Point, b: Point) -> Int {
  (a.x - b.x) * (a.x - b.x) + (a.y - b.y) * (a.y - b.y) + (a.z - b.z) * (a.z - b.z)
}

pub spec fn is_close(a: Point, b: Point, spacing: Spacing) -> Bool {
  opaque
  squared_distance(a, b) < spacing * spacing
}

pub spec fn any_is_close(held: [Point], point: Point, spacing: Spacing) -> Bool {
  any other in held { is_close(other, point, spacing) }
}

// Points that are exactly one spacing apart don't crowd each other.
pub inline fn crowds(a: Point, b: Point, spacing: Spacing) -> Bool {
  claim result == (squared_distance(a, b) < spacing * spacing)
  claim result == is_close(a, b, spacing)

  is_within(a, b, square(spacing))
}

pub type SquaredLength = i128 where it >= 0

pub inline fn is_within(a: Point, b: Point, limit: SquaredLength) -> Bool {
  claim result == (squared_distance(a, b) < limit)

  // Three squares together could overflow, so one is on the other side.
  square(a.x - b.x) + square(a.y - b.y) < limit - square(a.z - b.z)
}

// A difference of two coordinates, or a coordinate that's been moved by a spacing.
type Offset = Int where -2 * decimal.limit <= it <= 2 * decimal.limit

inline fn square(length: Offset) -> i128 { i128(length) * length }

// Wider cells mean fewer cells to search, but more points in each. Four was the quickest of 2 to 6.
const spacings_per_cell = 4

// Divides space into cubes. `scale` is 2^64 over their width, which saves dividing by that.
pub data Grid { spacing: Spacing, scale: Scale }

type Scale = Int where 0 <= it <= 1 << 62

pub data Cell { x: Int, y: Int, z: Int }

// The box of cells from `low` to `high`, including both.
pub data Cells { low: Cell, high: Cell }

pub fn Grid.new(spacing: Spacing) -> Grid {
  Grid { spacing, scale: Int((i128(1) << 64) / spacings_per_cell / spacing) }
}

pub inline fn Grid.cell_of(self, point: Point) -> Cell { @cell_at(point, 0) }

// Returns the cells that can hold a point that crowds this one. There are at most eight.
pub inline fn Grid.cells_near(self, point: Point) -> Cells {
  Cells { low: @cell_at(point, -@spacing), high: @cell_at(point, @spacing) }
}

inline fn Grid.cell_at(self, point: Point, shift: Billionths) -> Cell {
  Cell { x: @index(point.x + shift), y: @index(point.y + shift), z: @index(point.z + shift) }
}

inline fn Grid.index(self, position: Offset) -> Int { Int((i128(position) * @scale) >> 64) }

pub spec fn Cells.has(self, cell: Cell) -> Bool {
  @low.x <= cell.x <= @high.x and @low.y <= cell.y <= @high.y and @low.z <= cell.z <= @high.z
}

// A search of the nearby cells can't miss a point that's too close, wherever the cells' edges fall.
pub proof fn nearby_cells_are_enough(grid: Grid, point: Point, other: Point) {
  require squared_distance(point, other) < grid.spacing * grid.spacing

  claim grid.cells_near(point).has(grid.cell_of(other))

  nearby_along_axis(grid, point.x, other.x)
  nearby_along_axis(grid, point.y, other.y)
  nearby_along_axis(grid, point.z, other.z)
}

proof fn nearby_along_axis(grid: Grid, at: Billionths, other: Billionths) {
  require (at - other) * (at - other) < grid.spacing * grid.spacing

  claim grid.index(at - grid.spacing) <= grid.index(other) <= grid.index(at + grid.spacing)

  prove at - grid.spacing <= other <= at + grid.spacing
}

// The harm to rule out is a duplicate that's kept, or an answer that depends on which came first.
pub proof fn crowding_is_mutual(a: Point, b: Point, spacing: Spacing) {
  claim crowds(a, a, spacing)
  claim crowds(a, b, spacing) == crowds(b, a, spacing)
}
