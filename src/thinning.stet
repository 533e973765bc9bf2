// Chooses the points of each set. It starts with the markers. For each spacing, coarsest first,
// refine it and offer it the whole scan in priority order, and that set is complete.
//
// One pass can't make all the sets: a point that's accepted for a fine set could then crowd a later
// one that a coarse set needs.
must only panic explicitly

import ./box_tree { BoxTree }
import ./dense_markers
import ./geometry { Grid, Point, Spacing, any_is_close, crowds, is_close }
import ./rules { points_of }
import ./spatial_hash { SpatialHash }
import ./xyz { Block, Row }

// One row in this many is looked at, to tell whether a block is scattered.
const sample_step = 101

// `lines` is the set's text. It's only ever added to, so a finer set begins with the coarser one.
// For the proofs, `points` has the point of each line.
pub type Thinner {
  pub readonly lines: List<u8> = [],
  pub readonly points: ProofOnly<List<Point>> = proof_only([]),
  hash: SpatialHash,
  tree: BoxTree,  // the markers that aren't in the hash
}
  claim is_permutation(@hash.points() + @tree.points, @points)

// Starts the coarsest set, which has all the markers, however crowded they are.
pub fn Thinner.new(spacing: Spacing, markers: [Block]) -> Thinner {
  claim result.spacing() == spacing
  claim result.points == all_points(markers) and result.lines == all_lines(markers)

  var points = List<Point>(), lines = List<u8>()
  for n, block in markers {
    invariant points == all_points(markers[..n]) and lines == all_lines(markers[..n])

    for at, row in block.rows {
      invariant lines == all_lines(markers[..n]) + lines_of(block, block.rows[..at])

      points.push(row.point)
      add_line(edit lines, block, row)
    }
  }

  var hash = SpatialHash.new(spacing)
  tree = share_out(points, edit hash)
  Thinner { lines, points: proof_only(points), hash, tree }
}

// Adds the markers that the hash has room for, and returns a tree of the rest.
fn share_out(markers: [Point], edit hash: SpatialHash) -> BoxTree {
  claim is_permutation(hash.points() + result.points, (old hash).points() + markers)
  claim hash.grid == (old hash).grid

  (for_hash, for_tree) =
    dense_markers.split(markers, hash.grid.spacing, dense_markers.usual_cell_room, point => point)
  for at, point in for_hash {
    invariant is_permutation(hash.points(), (old hash).points() + for_hash[..at])
    invariant hash.grid == (old hash).grid

    hash.add(point)
  }

  BoxTree.of(for_tree)
}

pub fn Thinner.point_count(self) -> Size {
  claim result == @points.size

  Size.of(@hash.size + @tree.size) else panic("a set has under 2^56 points")
}

pub spec fn Thinner.spacing(self) -> Spacing { @hash.grid.spacing }

// Each row's line as it was read, with an LF.
pub spec fn lines_of(block: Block, rows: [Row]) -> [u8] {
  rows.flat_map(row => (block.text.slice(row.start, row.end) else []) + ['\n'])
}

pub spec fn all_lines(blocks: [Block]) -> [u8] {
  blocks.flat_map(block => lines_of(block, block.rows))
}

pub spec fn all_points(blocks: [Block]) -> [Point] {
  blocks.flat_map(block => points_of(block.rows))
}

// The set is what it was, and then these rows of the block.
pub spec fn Thinner.has_added(self, was: Thinner, block: Block, rows: [Row]) -> Bool {
  @spacing() == was.spacing()
    and @points == was.points + points_of(rows)
    and @lines == was.lines + lines_of(block, rows)
}

// Accepts each of these points in turn, unless one that's been accepted crowds it.
pub fn Thinner.offer(edit self, block: Block) {
  claim @has_added(old self, block, rules.accepted(old @points, block.rows, @spacing()))
  claim (old @lines).is_prefix_of(@lines)

  if is_scattered(block.rows, @hash.grid) {
    proof rules.crowded_rows_can_go_first(@points, block.rows, @spacing())
    @offer_rows(block, @uncrowded(block.rows))
  } else {
    @offer_rows(block, block.rows)
  }
}

fn Thinner.offer_rows(edit self, block: Block, rows: [Row]) {
  claim @has_added(old self, block, rules.accepted(old @points, rows, @spacing()))
  claim (old @lines).is_prefix_of(@lines)

  // A scanner sweeps the ground, so whatever crowded one point usually crowds the next as well.
  var nearby: Point? = none
  spacing = @hash.grid.spacing
  for at, row in rows {
    invariant @has_added(old self, block, rules.accepted(old @points, rows[..at], spacing))
    invariant if nearby is some(point) { @points.has(point) }

    prove rows[..at + 1][..at] == rows[..at]
    if nearby is some(point) and crowds(point, row.point, spacing) { continue }
    nearby = @hash.find_crowding(row.point) else @find_in_tree(row.point)
    prove (nearby is not none) == any_is_close(@points, row.point, spacing)
    if nearby is none {
      @accept(block, row)
      nearby = row.point
    }
  }
}

// Leaves out the rows that are crowded already. No point is ever taken back, so they'd be crowded
// when their turn came too.
fn Thinner.uncrowded(self, rows: [Row]) -> List<Row> {
  claim result == rules.uncrowded(@points, rows, @spacing())

  var left = List<Row>()
  for at, is_crowded in @hash.are_crowded(rows.map(row => row.point)) {
    if not is_crowded and @find_in_tree(rows[at].point) is none { left.push(rows[at]) }
  }

  left
}

inline fn Thinner.find_in_tree(self, point: Point) -> Point? {
  claim match result {
    some(found) => @tree.points.has(found) and is_close(found, point, @spacing())
    none => not any_is_close(@tree.points, point, @spacing())
  }

  spacing = @hash.grid.spacing
  if @tree.size == 0 { none } else { @tree.find_within(point, i128(spacing) * spacing) }
}

// Guesses whether the rows jump about the site, as they do once they're sorted by priority. If they
// don't, they're mostly on new ground, where few are crowded yet. This only affects speed.
fn is_scattered(rows: [Row], grid: Grid) -> Bool {
  var samples = 0, jumps = 0
  for at in 1..rows.size by sample_step {
    (a, b) = (grid.cell_of(rows[at - 1].point), grid.cell_of(rows[at].point))
    samples += 1
    jumps += Int(max((a.x - b.x).abs(), (a.y - b.y).abs()) > 1)
  }

  jumps * 2 > samples
}

// Starts a set, which has the markers and all the points of any coarser one.
pub fn Thinner.refine(edit self, spacing: Spacing) {
  require spacing <= @hash.grid.spacing
  claim @lines == old @lines and @points == old @points and @spacing() == spacing

  if spacing == @hash.grid.spacing { return }

  // Smaller cells have room for more of the markers. The old tree is freed before the new is built.
  @hash = @hash.with_spacing(spacing)
  var markers = List<Point>()
  replace(edit @tree, BoxTree.of([])).add_to(edit markers)
  @tree = share_out(markers, edit @hash)
}

fn Thinner.accept(edit self, block: Block, row: Row) {
  claim @lines == old @lines + block.line(row) + ['\n']
  claim @has_added(old self, block, [row])

  @hash.add(row.point)
  @points = proof_only(@points + [row.point])
  add_line(edit @lines, block, row)
}

inline fn add_line(edit lines: List<u8>, block: Block, row: Row) {
  lines.extend(block.line(row))
  lines.push('\n')
}

// Counts the markers that are closer than the spacing to an earlier marker.
pub fn count_crowded(markers: [Block], spacing: Spacing) -> Size {
  var earlier = SpatialHash.new(spacing), count: Size = 0
  for block in markers {
    for row in block.rows {
      if earlier.find_crowding(row.point) is not none { count += 1 }
      earlier.add(row.point)
    }
  }

  count
}
