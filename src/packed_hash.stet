// The spatial hash for places. It holds 32 bits of each, so that a cell's places usually share one
// cache line, and one vector operation measures the distance to all of them.
//
// Those bits are a place's position modulo a box that's larger than a cell and its surroundings. If
// the spacing is too many steps for that, they leave out the finest detail, and the few distances
// that are then too close to call are measured again on the whole places.
import arrays
import hint
import masks
import cpu/simd512
import ./lattice { Bounds, Lattice, Place, Position, Reach }

// A Word is x + (z << 10) + (y << 22), wrapped. So the difference of two has their differences.
type Word = u32

const plan_period = 1 << 10
const height_period = 1 << 12

// Adding this makes each of a Word's differences positive, so that none borrows from the next.
const half_periods: Word = plan_period / 2 + ((height_period / 2) << 10) + ((plan_period / 2) << 22)

// A cell's size in spacings, in tenths. Ground is flat, so cells are tall.
const cell_tenths = [35, 35, 120]

// The cells of a finer spacing would be nearly empty, and too many to number.
const least_cell_reach = 4

// The most that a spacing can be in a Word's units, for a cell and its surroundings to fit.
const max_word_reach = plan_period * 10 / (cell_tenths[0] + 20) - 2

// The last lane of a bucket is the link to the cell's next one. Unused lanes repeat the first.
const bucket_capacity = 15

type Bucket = [u32; 16]

// The position of a bucket. The first isn't used.
type Link = u32

const no_bucket: Link = 0

// A cell's number. If there are more than 2^32 cells, some share their key and their buckets.
type Key = u32

// An entry of the table, which leads to a cell's first bucket.
data Slot { key: Key = 0, first: Link = no_bucket }

const first_slot_bits = 4

// How many searches ahead memory is fetched for.
const lookahead = 24

// How one axis is divided. `scale` is 2^32 over a cell's width, and `stride` separates cells' keys.
data Division { shift: Shift, last: u32, low: u32, scale: u32, margin: u32, stride: Key }

type Shift = Int where 0 <= it < 64

// What's needed to search for a place. `sides` has two bits for each axis: whether the place is
// near the cell's low side, and whether it's near its high one.
data Located { word: Word, key: Key, sides: u32 }

// Two Words crowd each other if their squared distance is below `surely`, and can't unless it's
// below `possibly`. `dropped_bits` is how many of each position's lowest bits they lack.
data Grid {
  lattice: Lattice,
  reach: Reach,
  divisions: [Division; 3],
  dropped_bits: DroppedBits,
  surely: i32,
  possibly: i32,
}

type DroppedBits = Int where 0 <= it < 32

fn Grid.new(lattice: Lattice, bounds: Bounds, reach: Reach) -> Grid {
  var dropped_bits = 0
  while reach.steps >> dropped_bits >= max_word_reach { dropped_bits += 1 }

  // Places that crowd each other are at most this far apart along an axis, in a Word's units.
  word_reach = reach.steps.ceil_div(1 << dropped_bits)
  var cell_count: i128 = 1
  divisions = arrays.map([0, 1, 2], at => {
    axis = lattice.axes[at]
    width = max(word_reach + 1, least_cell_reach) * cell_tenths[at] / 10
    scale = (1 << 32).ceil_div(width)
    stride = Key.wrap(cell_count)

    // A search can visit one more cell at each end.
    cell_count *= (max(bounds.high[at] - bounds.low[at], 0) >> dropped_bits) * scale / (1 << 32) + 3
    Division {
      shift: axis.shift,
      last: u32(axis.last),
      low: u32(bounds.low[at]),
      scale: u32(scale),
      margin: u32(word_reach * scale),
      stride,
    }
  })

  // Dropping bits changes each difference by less than 1, and so a distance by less than 2.
  (surely, possibly) = if dropped_bits == 0 {
    (reach.squared, reach.squared)
  } else {
    radius = reach.squared.isqrt() >> dropped_bits
    ((radius - 2).pow(2), (radius + 3).pow(2))
  }

  Grid {
    lattice,
    reach,
    divisions,
    dropped_bits,
    surely: if cell_count <= 1 << 32 { i32(surely) } else { 0 },
    possibly: i32(possibly),
  }
}

inline fn Grid.locate(self, place: Place) -> Located {
  var positions = [u32(0); 3], key: Key = 0, sides: u32 = 0
  for at in 0..3 {
    division = @divisions[at]
    position =
      ((u32.wrap(place >> division.shift) & division.last) -% division.low) >> @dropped_bits
    scaled = u64(position) * u64(division.scale)
    within = u32.wrap(scaled)
    key +%= u32(scaled >> 32) *% division.stride
    sides |= (u32(within < division.margin) | u32(~within < division.margin) << 1) << (2 * at)
    positions[at] = position
  }

  Located { word: positions[0] +% (positions[2] <<% 10) +% (positions[1] <<% 22), key, sides }
}

// `slots` is a table with linear probing, which is never more than half full. `counts` says how
// many lanes each bucket uses. `places` and `indexes`, which says where each lane's place is, are
// only kept if Words can't settle everything.
pub type PackedHash {
  grid: Grid,
  slots: List<Slot> = List.filled(1 << first_slot_bits, Slot {}),
  slot_shift: DroppedBits = 32 - first_slot_bits,
  used_slots: Size = 0,
  buckets: List<Bucket> = [[0; 16]],
  counts: List<u8> = [0],
  indexes: List<[u32; 16]> = [[0; 16]],
  places: List<Place> = [],
}

// Every place that's added or searched for has to be within the bounds.
pub fn PackedHash.new(lattice: Lattice, bounds: Bounds, reach: Reach) -> PackedHash {
  PackedHash { grid: Grid.new(lattice, bounds, reach) }
}

// Adds places, even if they crowd others.
pub fn PackedHash.add_all(edit self, places: [Place]) {
  var scratch = Scratch.new(places.size)
  locate_all(@grid, places, edit scratch)
  for at, key in scratch.keys[..places.size] {
    if scratch.keys.get(at + 2 * lookahead) is some(later) { @slots.prefetch(@home_slot(later)) }
    if scratch.keys.get(at + lookahead) is some(later) {
      link = @slots[@home_slot(later)].first
      @buckets.prefetch(link)
      @counts.prefetch(link)
    }

    (link, lane) = @add(key, scratch.words[at])
    if @grid.surely != @grid.possibly {
      @indexes.grow_to(@buckets.size, [0; 16])
      @indexes[link][lane] = u32(@places.size)
      @places.push(places[at])
    }
  }
}

// Returns the bucket and the lane that it's put in. A cell's first bucket is filled first, and new
// ones go just after that.
inline fn PackedHash.add(edit self, key: Key, word: Word) -> (Link, Size) {
  slot = @slot_for(key)
  first = @slots[slot].first
  if first == no_bucket {
    link = @add_bucket(word, no_bucket)
    @slots[slot] = Slot { key, first: link }
    @used_slots += 1
    if @used_slots * 2 > @slots.size { @double_slots() }
    return (link, 0)
  }

  var link = first
  if @counts[link] == bucket_capacity {
    link = @buckets[first][bucket_capacity]
    if link == no_bucket or @counts[link] == bucket_capacity {
      link = @add_bucket(word, link)
      @buckets[first][bucket_capacity] = link
      return (link, 0)
    }
  }

  lane = Int(@counts[link])
  @buckets[link][lane] = word
  @counts[link] += 1
  (link, lane)
}

inline fn PackedHash.add_bucket(edit self, word: Word, next: Link) -> Link {
  var bucket = [word; 16]
  bucket[bucket_capacity] = next
  @buckets.push(bucket)
  @counts.push(1)
  Link(@buckets.size - 1)
}

fn PackedHash.double_slots(edit self) {
  old_slots = replace(edit @slots, List.filled(@slots.size * 2, Slot {}))
  @slot_shift -= 1
  for slot in old_slots {
    if slot.first != no_bucket { @slots[@slot_for(slot.key)] = slot }
  }
}

inline fn PackedHash.home_slot(self, key: Key) -> Int { Int((key *% 0x9e37_79b1) >> @slot_shift) }

// Returns the position of the slot that has this key, or else of the free one where it belongs.
inline fn PackedHash.slot_for(self, key: Key) -> Int {
  var at = @home_slot(key)
  while (@slots[at].first != no_bucket) & (@slots[at].key != key) {
    at = (at + 1) & (@slots.size - 1)
  }

  at
}

// A search for the place at `at`, which has come to a cell's key or to one of its buckets.
data Search { at: u32, target: u32 }

// Room for searching for many places at once.
pub type Scratch {
  words: List<Word>,
  keys: List<Key>,
  sides: List<u32>,
  is_crowded: List<Bool>,
  left: List<u32>,
  searches: List<Search>,
}

pub fn Scratch.new(size: Size) -> Scratch {
  Scratch {
    words: List.filled(size, 0),
    keys: List.filled(size, 0),
    sides: List.filled(size, 0),
    is_crowded: List.filled(size, false),
    left: List.filled(size + 1, 0),
    searches: [],
  }
}

simd fn locate_all(grid: Grid, places: [Place], edit scratch: Scratch) {
  simd512.enable()
  edit words = scratch.words[..places.size]
  edit keys = scratch.keys[..places.size]
  edit sides = scratch.sides[..places.size]
  for at, place in places {
    located = grid.locate(place)
    (words[at], keys[at], sides[at]) = (located.word, located.key, located.sides)
  }
}

// Returns the positions of the places that nothing in the hash crowds, in order. All the searches
// advance together, so that what they'll need next can be fetched ahead of time.
pub fn PackedHash.find_uncrowded(self, places: [Place], edit scratch: Scratch) -> List<u32> {
  require places.size <= scratch.words.size

  // A place's own cell is much the likeliest to have one that crowds it.
  locate_all(@grid, places, edit scratch)
  scratch.searches.grow_to(places.size + 1, Search { at: 0, target: 0 })
  for at in 0..places.size {
    scratch.searches[at] = Search { at: u32(at), target: scratch.keys[at] }
  }

  scratch.is_crowded.fill(false)
  @search(places, places.size, edit scratch)

  var left = 0
  for at in 0..places.size {
    scratch.left[left] = u32(at)
    left += Int(not scratch.is_crowded[at])
  }

  @search(places, @list_neighbors(left, edit scratch), edit scratch)

  var uncrowded = 0
  for n in 0..left {
    at = scratch.left[n]
    scratch.left[uncrowded] = at
    uncrowded += Int(not scratch.is_crowded[at])
  }

  copy scratch.left[..uncrowded]
}

// Lists a search for each other cell that's within reach of the places that are left, and returns
// how many there are.
fn PackedHash.list_neighbors(self, left: Size, edit scratch: Scratch) -> Size {
  scratch.searches.grow_to(7 * left + 1, Search { at: 0, target: 0 })
  edit searches = scratch.searches[..]
  strides = arrays.map(@grid.divisions, division => division.stride)
  var count = 0
  for at in scratch.left[..left] {
    (key, sides) = (scratch.keys[at], scratch.sides[at])
    x = (((sides >> 1) & 1) -% (sides & 1)) *% strides[0]
    y = (((sides >> 3) & 1) -% ((sides >> 2) & 1)) *% strides[1]
    (has_x, has_y) = (Int(sides & 0b11 != 0), Int(sides & 0b1100 != 0))
    count = add_beside(edit searches, count, at, key, x, y, has_x, has_y)
    if sides & 0b11_0000 != 0 {
      layer = if sides & 0b1_0000 != 0 { key -% strides[2] } else { key +% strides[2] }
      searches[count] = Search { at, target: layer }
      count = add_beside(edit searches, count + 1, at, layer, x, y, has_x, has_y)
    }
  }

  count
}

inline fn add_beside(
  edit searches: [Search],
  count: Size,
  at: u32,
  key: Key,
  x: Key,
  y: Key,
  has_x: Int,
  has_y: Int,
) -> Size {
  searches[count] = Search { at, target: key +% x }
  searches[count + has_x] = Search { at, target: key +% y }
  searches[count + has_x + has_y] = Search { at, target: key +% x +% y }
  count + has_x + has_y + (has_x & has_y)
}

// Runs the first `count` searches, which each start with a key, and sets `is_crowded`.
simd fn PackedHash.search(self, places: [Place], count: Size, edit scratch: Scratch) {
  simd512.enable()
  edit searches = scratch.searches[..]
  edit is_crowded = scratch.is_crowded[..]
  words = scratch.words[..]
  var going = 0
  for n in 0..count {
    if n + lookahead < count { @slots.prefetch(@home_slot(searches[n + lookahead].target)) }
    search = searches[n]
    link = @slots[@slot_for(search.target)].first
    searches[going] = Search { at: search.at, target: link }
    going += Int(link != no_bucket)
  }

  // Each round takes every search through one bucket.
  (surely, possibly) = (@grid.surely, @grid.possibly)
  while going > 0 {
    total = going
    going = 0
    for n in 0..total {
      if n + lookahead < total { @buckets.prefetch(searches[n + lookahead].target) }
      Search { at, target } = searches[n]
      bucket = @buckets[target]
      squares = squared_distances(bucket, words[at])
      var is_found = lanes_below(squares, surely) != 0
      doubtful = lanes_below(squares, possibly)
      if (doubtful != 0) != is_found { is_found = @any_crowds(target, doubtful, places[at]) }

      is_crowded[at] |= is_found
      next = bucket[bucket_capacity]
      searches[going] = Search { at, target: next }
      going += Int((next != no_bucket) & (not is_found))
    }
  }
}

inline fn squared_distances(bucket: Bucket, word: Word) -> [i32; 16] {
  var plan = [u8(0); 64], height = [u8(0); 64]
  for k in 0..16 {
    differences = bucket[k] -% (word -% half_periods)
    plan.store_le32(4 * k, (differences & 0x3ff) | ((differences >> 6) & 0x3ff_0000))
    height.store_le32(4 * k, (differences >> 10) & 0xfff)
  }

  var across = [i16(0); 32], up = [i16(0); 32], squares = [i32(0); 16]
  for k in 0..32 {
    across[k] = i16.wrap(plan.load_le16(2 * k)) -% plan_period / 2
    up[k] = i16.wrap(height.load_le16(2 * k)) -% height_centers[k]
  }

  for k in 0..16 {
    squares[k] = (square(across[2 * k]) +% square(across[2 * k + 1]))
      +% (square(up[2 * k]) +% square(up[2 * k + 1]))
  }

  squares
}

const height_centers: [i16; 32] =
  arrays.filled_by(k => if k % 2 == 0 { height_period / 2 } else { 0 })

inline fn square(length: i16) -> i32 { i32(length) * i32(length) }

inline fn lanes_below(squares: [i32; 16], limit: i32) -> u16 {
  masks.bitmask_x16(k => squares[k] < limit) & ((1 << bucket_capacity) - 1)
}

fn PackedHash.any_crowds(self, link: Link, lanes: u16, place: Place) -> Bool {
  hint.no_inline()
  for lane in 0..Int(@counts[link]) {
    if (lanes >> lane) & 1 == 0 { continue }
    held = @places[@indexes[link][lane]]
    if @grid.lattice.squared_distance(held, place) < @grid.reach.squared { return true }
  }

  false
}
