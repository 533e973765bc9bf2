// A set of points that can quickly say whether any of them crowds another point. Only the cells
// that hold a point take any room, so its size doesn't depend on how far the site extends.
import ./geometry { Cell, Cells, Grid, Point, Spacing, crowds }

// Five points and two counters fill two cache lines.
const bucket_capacity = 5
const first_slot_count = 16

// How many searches ahead memory is fetched for.
const lookahead = 16

// The hash of a cell. Cells with the same tag share their buckets, which is harmless, since each
// answer comes from comparing the points themselves.
type Tag = u32

// The position of a bucket, counting from 1.
type Link = u32

const no_bucket: Link = 0

// An entry of the table, which leads to a cell's newest bucket.
data Slot { tag: Tag = 0, newest: Link = no_bucket }

// The places from `count` on repeat the first point, so that a search can test all of them without
// a branch. Only a cell's newest bucket has such places.
data Bucket { points: [Point; bucket_capacity], count: BucketCount, older: Link }

type BucketCount = u32 where 1 <= it <= bucket_capacity

// A cell that has to be searched for one of many points, and the bucket that such a search is at.
data Visit { point: Size, tag: Tag }
data Search { point: Size, link: Link }

// `slots` is a table with linear probing, which is never more than half full.
pub type SpatialHash {
  pub readonly grid: Grid,
  pub readonly size: Size = 0,
  slots: List<Slot>,
  used_slots: Size = 0,
  buckets: List<Bucket> = [],
}

pub fn SpatialHash.new(spacing: Spacing) -> SpatialHash {
  tested claim result.is_sound() and result.points().is_empty()

  SpatialHash { grid: Grid.new(spacing), slots: List.filled(first_slot_count, Slot {}) }
}

spec fn SpatialHash.points(self) -> [Point] {
  @buckets.flat_map(bucket => bucket.points[..bucket.count])
}

// True of every hash that's made by the functions below.
spec fn SpatialHash.is_sound(self) -> Bool {
  @slots.size.is_power_of_two()
    and @slots.size >= max(first_slot_count, @used_slots * 2)
    and @used_slots == @slots.count(slot => slot.newest != no_bucket)
    and @size == @points().size
    and @slots.all(slot => slot.newest <= @buckets.size)
    and (every at, bucket in @buckets { bucket.older <= at })
    and @buckets.all(
      bucket => bucket.points[bucket.count..].all(spare => spare == bucket.points[0])
    )
    and @points().all(point => @find_in_cell(tag_of(@grid.cell_of(point)), point) is not none)
}

// Returns one of the points that are closer to this one than the spacing, if there are any.
pub fn SpatialHash.find_crowding(self, point: Point) -> Point? {
  tested claim not @is_sound() or match result {
    some(found) => @points().has(found) and crowds(found, point, @grid.spacing)
    none => every held in @points() { not crowds(held, point, @grid.spacing) }
  }

  // The point's own cell is much the likeliest to have one.
  @find_in_cell(tag_of(@grid.cell_of(point)), point)
    else @find_around(point, tag => @find_in_cell(tag, point))
}

// Says for each point whether any in the hash crowds it. If the points are scattered, that's much
// quicker than asking about them one by one, where each search would wait for memory in turn.
pub fn SpatialHash.are_crowded(self, points: [Point]) -> List<Bool> {
  tested claim if @is_sound() {
    result == points.map(point => @find_crowding(point) is not none)
  }

  var crowded = List.filled(points.size, false), visits = List<Visit>()
  for at, point in points {
    visits.push(Visit { point: at, tag: tag_of(@grid.cell_of(point)) })
  }

  @visit_cells(visits, points, edit crowded)

  visits.clear()
  for at, point in points {
    if crowded[at] { continue }
    _ = @find_around(point, tag => {
      visits.push(Visit { point: at, tag })
      none
    })
  }

  @visit_cells(visits, points, edit crowded)
  crowded
}

// Adds a point, even if it crowds others.
pub fn SpatialHash.add(edit self, point: Point) {
  tested claim if (old self).is_sound() {
    @is_sound() and is_permutation(@points(), (old self).points() + [point])
  }

  @size += 1
  tag = tag_of(@grid.cell_of(point))
  at = slot_for(@slots, tag)
  newest = @slots[at].newest
  if newest == no_bucket {
    @used_slots += 1
  } else if @buckets[newest - 1].count < bucket_capacity {
    edit bucket = @buckets[newest - 1]
    bucket.points[bucket.count] = point
    bucket.count += 1
    return
  }

  @buckets.push(Bucket { points: [point; bucket_capacity], count: 1, older: newest })
  @slots[at] = Slot { tag, newest: Link(@buckets.size) }
  if @used_slots * 2 > @slots.size { @slots = doubled(@slots) }
}

// Returns the same points, hashed for another spacing.
pub fn SpatialHash.with_spacing(self, spacing: Spacing) -> SpatialHash {
  tested claim result.is_sound() and is_permutation(result.points(), @points())

  var rehashed = SpatialHash.new(spacing)
  for bucket in @buckets {
    for point in bucket.points[..bucket.count] { rehashed.add(point) }
  }

  rehashed
}

// Searches the nearby cells, apart from the point's own, until one of them has something.
inline fn SpatialHash.find_around(self, point: Point, search: fn(Tag) -> Point?) -> Point? {
  home = tag_of(@grid.cell_of(point))
  Cells { low, high } = @grid.cells_near(point)
  for z in low.z..=high.z {
    for y in low.y..=high.y {
      for x in low.x..=high.x {
        tag = tag_of(Cell { x, y, z })
        if tag != home and search(tag) is some(found) { return found }
      }
    }
  }

  none
}

inline fn SpatialHash.find_in_cell(self, tag: Tag, point: Point) -> Point? {
  var link = @slots[slot_for(@slots, tag)].newest
  while link != no_bucket {
    bucket = @buckets[link - 1]
    places = bucket.places_crowding(point, @grid.spacing)
    if places != 0 { return bucket.points[places.trailing_zeros()] }
    link = bucket.older
  }

  none
}

// Sets `crowded` for the points that are crowded in the cells they visit. All the searches advance
// together, a bucket in each round, so that what they'll need next can be fetched ahead of time.
fn SpatialHash.visit_cells(self, visits: [Visit], points: [Point], edit crowded: [Bool]) {
  var searches = List.filled(visits.size, Search { point: 0, link: no_bucket }), going = 0
  for at, visit in visits {
    if visits.get(at + lookahead) is some(later) { @slots.prefetch(home_slot(@slots, later.tag)) }
    link = @slots[slot_for(@slots, visit.tag)].newest
    searches[going] = Search { point: visit.point, link }
    going += Int(link != no_bucket)
  }

  while going > 0 {
    searches.truncate(going)
    going = 0
    for at in 0..searches.size {
      if searches.get(at + lookahead) is some(later) { @buckets.prefetch(later.link - 1) }
      Search { point, link } = searches[at]
      bucket = @buckets[link - 1]
      crowded[point] |= bucket.places_crowding(points[point], @grid.spacing) != 0
      searches[going] = Search { point, link: bucket.older }
      going += Int((bucket.older != no_bucket) & (not crowded[point]))
    }
  }
}

// Returns a bit for each place whose point crowds this one.
inline fn Bucket.places_crowding(self, point: Point, spacing: Spacing) -> u32 {
  var places: u32 = 0
  for place in 0..bucket_capacity {
    places |= u32(Int(crowds(@points[place], point, spacing))) << place
  }

  places
}

inline fn home_slot(slots: [Slot], tag: Tag) -> Int { Int(tag) & (slots.size - 1) }

// Returns the position of the slot that has this tag, or else of the free one where it belongs.
inline fn slot_for(slots: [Slot], tag: Tag) -> Int {
  var at = home_slot(slots, tag)
  while slots[at].newest != no_bucket and slots[at].tag != tag { at = (at + 1) & (slots.size - 1) }
  at
}

fn doubled(slots: [Slot]) -> List<Slot> {
  var larger = List.filled(slots.size * 2, Slot {})
  for slot in slots {
    if slot.newest != no_bucket { larger[slot_for(larger, slot.tag)] = slot }
  }

  larger
}

inline fn tag_of(cell: Cell) -> Tag {
  sum = u64.wrap(cell.x) *% 0x9e37_79b9_7f4a_7c15
    +% u64.wrap(cell.y) *% 0xc2b2_ae3d_27d4_eb4f
    +% u64.wrap(cell.z) *% 0x1656_67b1_9e37_79f9
  Tag(((sum ^ (sum >> 32)) *% 0xd6e8_feb8_6659_fd93) >> 32)
}
