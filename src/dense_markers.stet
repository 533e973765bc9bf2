// Shares the markers between a spatial hash and a BoxTree. The hash is quicker, but only while each
// cell has few points, and markers can be as dense as they like.
must only panic explicitly

import ./geometry { Grid, Point, Spacing }
import ./spatial_hash

// About as many points as a cell can have if they're a spacing apart.
pub const usual_cell_room = 64

// Its multiples are spread evenly over the u32s.
const golden_step: u32 = 0x9e37_79b9

// Returns about `cell_room` of each cell's markers, for the hash, and then the rest, for the tree.
// The first are spread over the cell whatever their order, so that the hash finds most of the
// points that are crowded. Which they are only affects speed.
pub fn split<T: Plain>(
  markers: [T],
  spacing: Spacing,
  cell_room: Size,
  point_of: fn(T) -> Point,
) -> (List<T>, List<T>) {
  claim is_permutation(result.0 + result.1, markers)

  // Each cell's markers are counted in the slot that its hash picks, which is quicker than a Map.
  // Cells that share a slot seem fuller than they are, so the tree just gets more of their markers.
  grid = Grid.new(spacing)
  slots = markers.map(marker => spatial_hash.tag_of(grid.cell_of(point_of(marker))) % markers.size)
  var counts = List.filled(markers.size, u32(0))
  for slot in slots { counts[slot] +%= 1 }

  // Each marker draws a lot, which is a number below its cell's count. The lots are spread evenly,
  // so about `cell_room` of a cell's are below that, and all are if the cell has no more.
  var for_hash = List<T>(), for_tree = List<T>()
  for at, marker in markers {
    lot = (u64(u32.wrap(at) *% golden_step) * counts[slots[at]]) >> 32
    if lot < u64(cell_room) { for_hash.push(marker) } else { for_tree.push(marker) }
  }

  (for_hash, for_tree)
}
