// A set of points that can quickly say whether any of them crowds another point. Only the cells
// that hold a point take any room, so its size doesn't depend on how far the site extends.
must only panic explicitly

part proofs/spatial_hash

import ./geometry { Cell, Cells, Grid, Point, Spacing, any_is_close, crowds, is_close }

// Five points and two counters fill two cache lines.
const bucket_capacity = 5
const first_slot_count = 16

// How many searches ahead memory is fetched for.
const lookahead = 16

// The hash of a cell. Cells with the same tag share their buckets, which is harmless, since each
// answer comes from comparing the points themselves.
pub type CellTag = u32

// The position of a bucket, counting from 1.
type Link = u32

const no_bucket: Link = 0

// An entry of the table, which leads to a cell's newest bucket.
data Slot { tag: CellTag = 0, newest: Link = no_bucket }

// The places from `count` on repeat the first point, so that a search can test all of them without
// a branch. Only a cell's newest bucket has such places.
data Bucket { points: [Point; bucket_capacity], count: BucketCount, older: Link }

type BucketCount = u32 where 1 <= it <= bucket_capacity

// A cell that has to be searched for one of many points, and the bucket that such a search is at.
data Visit { point: Size, tag: CellTag }
data Search { point: Size, link: Link }

// `slots` is a table with linear probing, which is never more than half full.
pub type SpatialHash {
  pub readonly grid: Grid,
  pub readonly size: Size = 0,
  slots: List<Slot>,
  used_slots: Size = 0,
  buckets: List<Bucket> = [],
}
  claim is_probed(@slots) and @slots.size >= max(first_slot_count, @used_slots * 2)
  claim @used_slots == used_count(@slots) and @size == @points().size
  claim are_chained(@grid, @slots, @buckets)

pub fn SpatialHash.new(spacing: Spacing) -> SpatialHash {
  claim result.points().is_empty() and result.grid.spacing == spacing

  SpatialHash { grid: Grid.new(spacing), slots: empty_slots(first_slot_count) }
}

pub spec fn SpatialHash.points(self) -> [Point] { points_in(@buckets) }

// Returns one of the points that are closer to this one than the spacing, if there are any.
pub fn SpatialHash.find_crowding(self, point: Point) -> Point? {
  claim match result {
    some(found) => @points().has(found) and is_close(found, point, @grid.spacing)
    none => not any_is_close(@points(), point, @grid.spacing)
  }

  // The point's own cell is much the likeliest to have one.
  home = tag_of(@grid.cell_of(point))
  if @find_in_cell(home, point) is some(found) { return found }

  spec near = @grid.cells_near(point)
  for cell in Walk.of(@grid.cells_near(point)) {
    invariant every other: Cell {
      if near.has(other) and @cell_crowds(tag_of(other), point) { _rest.has(other) }
    }

    tag = tag_of(cell)
    if tag != home and @find_in_cell(tag, point) is some(found) { return found }
  }

  proof near_cells_have_all(self, point)
  none
}

// Says for each point whether any in the hash crowds it. If the points are scattered, that's much
// quicker than asking about them one by one, where each search would wait for memory in turn.
pub fn SpatialHash.are_crowded(self, points: [Point]) -> List<Bool> {
  claim result.size == points.size
  claim every at in 0..points.size {
    result[at] == any_is_close(@points(), points[at], @grid.spacing)
  }

  var crowded = List.filled(points.size, false), visits = List<Visit>()
  for at, point in points {
    invariant visits.size == at
    invariant every k in 0..at {
      visits[k] == Visit { point: k, tag: tag_of(@grid.cell_of(points[k])) }
    }

    visits.push(Visit { point: at, tag: tag_of(@grid.cell_of(point)) })
  }

  @visit_cells(visits, points, edit crowded)

  visits.clear()
  for at, point in points {
    invariant every k in 0..at {
      if any_is_close(@points(), points[k], @grid.spacing) {
        crowded[k] or @any_visit_finds(visits, k, points[k])
      }
    }

    if not crowded[at] { @list_neighbors(at, point, edit visits) }
  }

  @visit_cells(visits, points, edit crowded)
  crowded
}

// Lists a visit to each cell that's near the point at `at`, apart from its own.
inline fn SpatialHash.list_neighbors(self, at: Size, point: Point, edit visits: List<Visit>) {
  proved require not @cell_crowds(tag_of(@grid.cell_of(point)), point)
  claim (old visits).is_prefix_of(visits)
    and every n in old visits.size..visits.size { visits[n].point == at }
  claim if any_is_close(@points(), point, @grid.spacing) { @any_visit_finds(visits, at, point) }

  home = tag_of(@grid.cell_of(point))
  spec near = @grid.cells_near(point)
  for cell in Walk.of(@grid.cells_near(point)) {
    invariant @any_visit_finds(visits, at, point) or every other: Cell {
      if near.has(other) and @cell_crowds(tag_of(other), point) { _rest.has(other) }
    }

    tag = tag_of(cell)
    if tag != home { visits.push(Visit { point: at, tag }) }
  }

  proof near_cells_have_all(self, point)
}

// Adds a point, even if it crowds others.
pub fn SpatialHash.add(edit self, point: Point) {
  claim is_permutation(@points(), (old self).points() + [point]) and @grid == old @grid

  @size += 1
  tag = tag_of(@grid.cell_of(point))
  at = slot_for(@slots, tag)
  newest = @slots[at].newest
  if newest == no_bucket {
    @used_slots += 1
  } else if @buckets[newest - 1].count < bucket_capacity {
    edit bucket = @buckets[newest - 1]
    bucket.points[bucket.count] = point
    bucket.count += 1
    proof bucket_grows(@grid, @slots, old @buckets, @buckets, newest, point)
    return
  }

  @buckets.push(Bucket { points: [point; bucket_capacity], count: 1, older: newest })
  added = Link.of(@buckets.size) else panic("a set has under 2^32 points")
  @slots[at] = Slot { tag, newest: added }
  proof slot_is_set(old @slots, at, @slots[at])
  proof bucket_is_added(@grid, old @slots, @slots, old @buckets, @buckets, point)
  if @used_slots * 2 > @slots.size { @slots = doubled(@slots) }
}

// Returns the same points, hashed for another spacing.
pub fn SpatialHash.with_spacing(self, spacing: Spacing) -> SpatialHash {
  claim is_permutation(result.points(), @points()) and result.grid.spacing == spacing

  var rehashed = SpatialHash.new(spacing)
  for at, bucket in @buckets {
    invariant rehashed.grid.spacing == spacing
      and is_permutation(rehashed.points(), points_in(@buckets[..at]))

    for place, point in bucket.points[..bucket.count] {
      invariant rehashed.grid.spacing == spacing
      invariant is_permutation(
        rehashed.points(),
        points_in(@buckets[..at]) + bucket.points[..place],
      )

      rehashed.add(point)
    }
  }

  rehashed
}

// The cells of a box that are still to come, from `at` on.
type Walk { cells: Cells, at: Cell }

inline fn Walk.of(cells: Cells) -> Walk { Walk { cells, at: cells.low } }

Walk is Iterator {
  inline fn next(edit self) -> Cell? {
    (cell, low, high) = (@at, @cells.low, @cells.high)
    if cell.z > high.z { return none }

    @at = if cell.x < high.x {
      Cell { ..cell, x: cell.x + 1 }
    } else if cell.y < high.y {
      Cell { x: low.x, y: cell.y + 1, z: cell.z }
    } else {
      Cell { ..low, z: cell.z + 1 }
    }

    cell
  }
}

inline fn SpatialHash.find_in_cell(self, tag: CellTag, point: Point) -> Point? {
  claim match result {
    some(found) => @points().has(found) and is_close(found, point, @grid.spacing)
    none => not @cell_crowds(tag, point)
  }

  var link = @slots[slot_for(@slots, tag)].newest
  while link != no_bucket {
    invariant link <= @buckets.size and if @cell_crowds(tag, point) { @chain_crowds(link, point) }

    bucket = @buckets[link - 1]
    places = bucket.places_crowding(point, @grid.spacing)
    proof chain_goes_on(self, link, point)
    if places != 0 { return bucket.points[places.trailing_zeros()] }
    link = bucket.older
  }

  none
}

// Sets `crowded` for the points that are crowded in the cells they visit. All the searches advance
// together, a bucket in each round, so that what they'll need next can be fetched ahead of time.
fn SpatialHash.visit_cells(self, visits: [Visit], points: [Point], edit crowded: [Bool]) {
  proved require @are_right(points, crowded) and every visit in visits { visit.point < points.size }
  claim @are_right(points, crowded)
  claim every at in 0..points.size {
    if (old crowded)[at] or @any_visit_finds(visits, at, points[at]) { crowded[at] }
  }

  var searches = List.filled(visits.size, Search { point: 0, link: no_bucket }), going = 0
  for at, visit in visits {
    invariant every n in 0..at {
      if @cell_crowds(visits[n].tag, points[visits[n].point]) {
        @is_pending(points, visits[n].point, searches, going)
      }
    }

    if visits.get(at + lookahead) is some(later) { @slots.prefetch(home_slot(@slots, later.tag)) }
    link = @slots[slot_for(@slots, visit.tag)].newest
    spec before = searches
    searches[going] = Search { point: visit.point, link }
    proof search_is_listed(self, points, before, searches, going, link != no_bucket)
    going += Int(link != no_bucket)
  }

  while going > 0 {
    invariant @are_valid(points, searches, going) and @are_right(points, crowded)
    invariant every at in 0..points.size {
      if (old crowded)[at] or @any_visit_finds(visits, at, points[at]) {
        crowded[at] or @is_pending(points, at, searches, going)
      }
    }

    going = @advance(edit searches, going, points, edit crowded)
  }
}

// Takes the first `count` searches through one bucket, and returns how many go on to another.
inline fn SpatialHash.advance(
  self,
  edit searches: [Search],
  count: Size,
  points: [Point],
  edit crowded: [Bool],
) -> Size {
  proved require @are_valid(points, searches, count) and @are_right(points, crowded)
  claim @are_valid(points, searches, result) and @are_right(points, crowded)
  claim every at in 0..points.size {
    if (old crowded)[at] or @is_pending(points, at, old searches, count) {
      crowded[at] or @is_pending(points, at, searches, result)
    }
  }

  var going: Size = 0
  for n in 0..count {
    if n + lookahead < count { @buckets.prefetch(searches[n + lookahead].link - 1) }
    Search { point, link } = searches[n]
    bucket = @buckets[link - 1]
    proof chain_goes_on(self, link, points[point])
    crowded[point] |= bucket.places_crowding(points[point], @grid.spacing) != 0
    searches[going] = Search { point, link: bucket.older }
    goes_on = (bucket.older != no_bucket) & (not crowded[point])
    going += Int(goes_on)
  }

  going
}

// Returns a bit for each place whose point crowds this one.
inline fn Bucket.places_crowding(self, point: Point, spacing: Spacing) -> u32 {
  claim (result != 0) == @crowds(point, spacing)
  claim result == 0
    or result.trailing_zeros() < bucket_capacity
      and is_close(@points[result.trailing_zeros()], point, spacing)

  var is_near = [false; bucket_capacity]
  for place in 0..bucket_capacity { is_near[place] = crowds(@points[place], point, spacing) }
  bits_of(is_near)
}

inline fn bits_of(flags: [Bool; bucket_capacity]) -> u32 {
  claim (result != 0) == any place in 0..bucket_capacity { flags[place] }
  claim result == 0 or result.trailing_zeros() < bucket_capacity and flags[result.trailing_zeros()]

  var bits: u32 = 0
  for place in 0..bucket_capacity { bits |= u32(Int(flags[place])) << place }
  bits
}

inline fn home_slot(slots: [Slot], tag: CellTag) -> Int { Int(tag) & (slots.size - 1) }

// Returns the position of the slot that has this tag, or else of the free one where it belongs.
inline fn slot_for(slots: [Slot], tag: CellTag) -> Int {
  proved require is_probed(slots)
  claim is_slot_for(slots, tag, result) and slots[result].newest == newest_of(slots, tag)

  var at = home_slot(slots, tag)
  while slots[at].newest != no_bucket and slots[at].tag != tag {
    invariant is_clear_path(slots, tag, at) or every slot in slots { slot.is_taken_by_other(tag) }

    at = (at + 1) & (slots.size - 1)
  }

  at
}

fn empty_slots(count: Size) -> List<Slot> {
  proved require is_slot_count(count)
  claim result.size == count and is_probed(result) and used_count(result) == 0
  claim every tag: CellTag { newest_of(result, tag) == no_bucket }

  List.filled(count, Slot {})
}

fn doubled(slots: [Slot]) -> List<Slot> {
  proved require is_probed(slots)
  claim result.size == 2 * slots.size
    and is_probed(result)
    and used_count(result) == used_count(slots)
  claim every tag: CellTag { newest_of(result, tag) == newest_of(slots, tag) }

  var larger = empty_slots(slots.size * 2)
  for done, slot in slots {
    invariant larger.size == 2 * slots.size
      and is_probed(larger)
      and used_count(larger) == used_count(slots[..done])
    invariant every tag: CellTag { newest_of(larger, tag) == newest_of(slots[..done], tag) }

    proof tag_is_new(slots, done)
    if slot.newest != no_bucket {
      at = slot_for(larger, slot.tag)
      larger[at] = slot
    }
  }

  larger
}

pub inline fn tag_of(cell: Cell) -> CellTag {
  sum = u64.wrap(cell.x) *% 0x9e37_79b9_7f4a_7c15
    +% u64.wrap(cell.y) *% 0xc2b2_ae3d_27d4_eb4f
    +% u64.wrap(cell.z) *% 0x1656_67b1_9e37_79f9
  CellTag(((sum ^ (sum >> 32)) *% 0xd6e8_feb8_6659_fd93) >> 32)
}
