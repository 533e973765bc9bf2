// The spatial hash for places. It holds 32 bits of each, so that a cell's places usually share one
// cache line, and one vector operation measures the distance to all of them.
//
// Those bits are a place's position modulo a box that's larger than a cell and its surroundings. If
// the spacing is too many steps for that, they leave out the finest detail, and the few distances
// that are then too close to call are measured again on the whole places.
must only panic explicitly

part proofs/packed_grid, proofs/packed_chains, proofs/packed_search

import masks
import cpu/simd512
import ./lattice { Bounds, Lattice, Place, Reach, per_axis }
import ./vectors { SetBits, both, first_bits, halves, paired_squares }

// A Word's halves have x and y in their top ten bits, and the halves of z in the other six.
type Word = u32

const plan_period = 1 << 10

// A cell's size in spacings, in tenths. Ground is flat, so cells are tall.
const cell_tenths = [35, 35, 150]

// The cells of a finer spacing would be nearly empty, and too many to number.
const least_cell_reach = 4

// The most that a spacing can be in a Word's units, for a cell and its surroundings to fit.
const max_word_reach = plan_period * 10 / (cell_tenths[0] + 20) - 2

// A bucket has some of a cell's Words, the cell's key, and a link to the next bucket of its slot.
// Unused lanes repeat the first.
type Bucket = [u32; 16]

const bucket_capacity = 14
const key_lane = 14
const link_lane = 15
const word_lanes: u16 = (1 << bucket_capacity) - 1

// The position of a bucket. The first isn't used.
type Link = u32

const no_bucket: Link = 0

// A cell's number, which chooses its slot. If 32 bits aren't enough, some cells share
// one.
type Key = u32

// How many places are searched for together. They and their searches should fit a core's first
// cache.
pub const max_places = 256

// How many searches ahead memory is fetched for.
const lookahead = 24

// How one axis is divided. `scale` is 2^32 over a cell's width, and `stride` separates cells' keys.
data Division { shift: Shift, last: u32, low: u32, scale: Scale, margin: u32, stride: Key }

type Scale = u32 where it <= 1 << 29
type Shift = Int where 0 <= it < 64

// Two Words crowd each other if their squared distance is below `surely`, and can't unless it's
// below `possibly`. `dropped_bits` is how many of each position's lowest bits they lack. With
// `full_slots` slots, most cells of bare ground have their own.
type Grid {
  lattice: Lattice,
  bounds: Bounds,
  reach: Reach,
  divisions: [Division; 3],
  dropped_bits: DroppedBits,
  surely: i32,
  possibly: i32,
  full_slots: Size,
}
  claim @divides(0) and @divides(1) and @divides(2)
  claim has_safe_limits(@reach, @dropped_bits, @surely, @possibly)
  claim @surely == 0 or @has_distinct_keys()

type DroppedBits = Int where 0 <= it <= 23
type WordReach = Int where 0 <= it <= max_word_reach

fn Grid.new(lattice: Lattice, bounds: Bounds, reach: Reach) -> Grid {
  claim result.lattice == lattice and result.bounds == bounds and result.reach == reach

  dropped_bits = bits_to_drop(reach)
  word_reach = word_reach_of(reach, dropped_bits)
  scales = [scale_of(word_reach, 0), scale_of(word_reach, 1), scale_of(word_reach, 2)]

  // A search can visit one more cell at each end. An odd count spreads a column over the slots.
  columns = (last_cell(bounds, 0, dropped_bits, scales[0]) + 3) | 1
  rows = (last_cell(bounds, 1, dropped_bits, scales[1]) + 3) | 1
  layers = (last_cell(bounds, 2, dropped_bits, scales[2]) + 3) | 1

  // Layers take even and odd slots in turn, so ground that crosses from one to the next has room.
  // Each pair is also moved 7 columns and 4 rows, or a wall along a row would keep to a few slots.
  full_slots = 1 << u64(2 * columns * rows).bit_width()
  strides = [2, 2 * columns, full_slots + 7 + 4 * columns]
  has_shared_keys = layers > (1 << 32) / strides[2]
  proof if not has_shared_keys {
    strides_are_wide_enough(
      [
        last_cell(bounds, 0, dropped_bits, scales[0]),
        last_cell(bounds, 1, dropped_bits, scales[1]),
        last_cell(bounds, 2, dropped_bits, scales[2]),
      ],
      columns,
      rows,
      layers,
      strides[2],
    )
  }

  (surely, possibly) = limits_of(reach, dropped_bits)
  Grid {
    lattice,
    bounds,
    reach,
    divisions: per_axis([0, 1, 2], at => Division {
      shift: lattice.axes[at].shift,
      last: u32(lattice.axes[at].last),
      low: u32(bounds.low[at]),
      scale: scales[at],
      margin: u32(word_reach * scales[at]),
      stride: Key.wrap(strides[at]),
    }),
    dropped_bits,
    surely: if has_shared_keys { 0 } else { surely },
    possibly,
    full_slots,
  }
}

fn bits_to_drop(reach: Reach) -> DroppedBits {
  claim reach.steps >> result < max_word_reach
  claim result == 0 or reach.steps >> (result - 1) >= max_word_reach

  var bits: DroppedBits = 0
  while reach.steps >> bits >= max_word_reach { bits += 1 }

  bits
}

// Places that crowd each other are at most this far apart along an axis, in a Word's units.
fn word_reach_of(reach: Reach, dropped_bits: DroppedBits) -> WordReach {
  require reach.steps >> dropped_bits < max_word_reach
  claim reach.steps <= result * (1 << dropped_bits)

  reach.steps.ceil_div(1 << dropped_bits)
}

fn scale_of(word_reach: WordReach, axis: Int) -> Scale {
  require 0 <= axis < 3
  claim 2 * word_reach * result < 1 << 32 and result * widest_cell(axis) >= 1 << 32

  Scale((1 << 32).ceil_div(max(word_reach + 1, least_cell_reach) * cell_tenths[axis] / 10))
}

fn last_cell(bounds: Bounds, axis: Int, dropped_bits: DroppedBits, scale: Scale) -> Int {
  require 0 <= axis < 3
  claim 0 <= result < 1 << 27

  ((max(bounds.high[axis] - bounds.low[axis], 0) >> dropped_bits) * scale) >> 32
}

// Returns `surely` and `possibly`. Dropping bits changes each difference by less than 1, and so a
// distance by less than 2.
fn limits_of(reach: Reach, dropped_bits: DroppedBits) -> (i32, i32) {
  require reach.steps >> dropped_bits < max_word_reach
  require dropped_bits == 0 or reach.steps >> (dropped_bits - 1) >= max_word_reach
  claim has_safe_limits(reach, dropped_bits, result.0, result.1)

  if dropped_bits == 0 { return (i32(reach.squared), i32(reach.squared)) }
  radius = reach.squared.isqrt() >> dropped_bits
  proof radius_is_small(reach, dropped_bits)
  (i32((radius - 2) * (radius - 2)), i32((radius + 3) * (radius + 3)))
}

fn Grid.is_exact(self) -> Bool { @surely == @possibly }

// What a search needs to know about a place. `plan` and `height` are its Word, in the two parts
// that are subtracted from others, with z in the top twelve bits of the low half. Each of `steps`
// leads from `key` to the cell that's within reach along an axis. If there's one, that axis has a
// bit in `sides`.
data Located { plan: Word, height: u32, key: Key, steps: [Key; 3], sides: u32 }

// A place along one axis, in a Word's units, with its share of a Located.
data Along { position: u32, key: Key, step: Key, is_near_side: Bool }

inline fn Division.locate(self, place: Place, dropped_bits: DroppedBits) -> Along {
  position = ((u32.wrap(place >> @shift) & @last) -% @low) >> dropped_bits

  // The high half is the cell, and the low half is how far through it the place is.
  scaled = u64(position) * u64(@scale)
  (is_low, is_high) = (u32.wrap(scaled) < @margin, ~u32.wrap(scaled) < @margin)
  Along {
    position,
    key: u32(scaled >> 32) *% @stride,
    step: if is_low { 0 -% @stride } else { @stride },
    is_near_side: is_low | is_high,
  }
}

inline fn Grid.locate(self, place: Place) -> Located {
  x = @divisions[0].locate(place, @dropped_bits)
  y = @divisions[1].locate(place, @dropped_bits)
  z = @divisions[2].locate(place, @dropped_bits)
  Located.of(x, y, z)
}

inline fn Located.of(x: Along, y: Along, z: Along) -> Located {
  Located {
    plan: ((x.position <<% 6) & 0xffff) | (y.position <<% 22),
    height: (z.position <<% 4) & 0xffff,
    key: x.key +% y.key +% z.key,
    steps: [x.step, y.step, z.step],
    sides: u32(x.is_near_side) | u32(y.is_near_side) << 1 | u32(z.is_near_side) << 2,
  }
}

inline fn word_of(plan: Word, height: u32) -> Word {
  plan | ((height >> 4) & 0x3f) | ((height >> 10) <<% 16)
}

// Each slot leads to a chain of buckets, in which those of a cell are together. `counts` says how
// many lanes each bucket uses. `places`, and `indexes` into it for each lane, are only kept if the
// grid isn't exact.
//
// For the proofs, `owners` has the place in each lane, and `ranks` rise along each chain.
pub type PackedHash {
  grid: Grid,
  slots: List<Link> = [no_bucket],
  buckets: List<Bucket> = [[0; 16]],
  counts: List<u8> = [0],
  indexes: List<[u32; bucket_capacity]> = [],
  places: List<Place> = [],
  owners: ProofOnly<List<Owners>> = proof_only([[0; bucket_capacity]]),
  ranks: ProofOnly<Ranks> = proof_only(Ranks { of: [0] }),
}

pub spec fn PackedHash.is_for(self, lattice: Lattice, bounds: Bounds, reach: Reach) -> Bool {
  @grid.lattice == lattice and @grid.bounds == bounds and @grid.reach == reach
}

// True of every hash that's made by the functions below.
pub spec fn PackedHash.is_sound(self) -> Bool { @is_linked() and @is_filled() and @is_indexed() }

// Every place that has been added is within the bounds.
pub spec fn PackedHash.is_within_bounds(self) -> Bool {
  every link in 1..@owners.size {
    every lane in 0..bucket_capacity { @grid.has(@owners[link][lane]) }
  }
}

// One of the places that have been added crowds this one.
pub spec fn PackedHash.crowds(self, place: Place) -> Bool {
  opaque
  any link in 1..@owners.size { @grid.any_crowds(@owners[link], place) }
}

pub fn PackedHash.new(lattice: Lattice, bounds: Bounds, reach: Reach) -> PackedHash {
  claim result.is_sound() and result.is_within_bounds() and result.is_for(lattice, bounds, reach)
  claim every place: Place { not result.crowds(place) }

  PackedHash { grid: Grid.new(lattice, bounds, reach) }
}

inline fn slot_of(slots: [Link], key: Key) -> Int { Int(folded(key)) & (slots.size - 1) }

// Keys rise evenly along a straight road, so their low bits alone could keep to a few slots. Bits
// are only folded downward, so keys that are below the number of slots never share one. The lowest
// is left alone, since it keeps the layers apart.
inline fn folded(key: Key) -> Key { key ^ (((key >> 6) ^ (key >> 13)) & ~1) }

// Adds places, even if they crowd others.
pub fn PackedHash.add_all(edit self, places: [Place], edit scratch: Scratch) {
  proved require @is_sound()
  claim @is_sound() and @grid == old @grid
  claim if (old self).is_within_bounds() and @grid.bounds.has_all(places, @grid.lattice) {
    @is_within_bounds()
  }

  claim every other: Place {
    @crowds(other)
      == ((old self).crowds(other) or @grid.lattice.any_crowds(places, other, @grid.reach))
  }

  most_buckets = @buckets.size + places.size
  while @slots.size < @grid.full_slots.clamp(most_buckets, 4 * most_buckets) { @double_slots() }

  for first in 0..places.size by max_places {
    invariant @is_sound() and @has_gained(old self, places, first)

    part = places[first..min(first + max_places, places.size)]
    scratch.locate(@grid, @slots, part)
    for link in scratch.links[..min(lookahead, part.size)] { @buckets.prefetch(link) }

    for at, place in part {
      invariant @is_sound() and @has_gained(old self, places, first + at)

      @buckets.prefetch(scratch.links[at + lookahead])
      @counts.prefetch(scratch.links[at + lookahead])
      prove place == places[first + at] and scratch.located(at) == @grid.located(place)
      @add(place, scratch.keys[at], word_of(scratch.plans[at], scratch.heights[at]))
    }
  }
}

// A cell's first bucket is filled first, and new ones go just after that.
inline fn PackedHash.add(edit self, place: Place, key: Key, word: Word) {
  proved require @is_sound()
  proved require key == @grid.located(place).key and word == @grid.word(place)
  claim @is_sound()
  claim if (old self).is_within_bounds() and @grid.has(place) { @is_within_bounds() }
  claim every other: Place {
    @crowds(other) == ((old self).crowds(other) or @grid.lattice.crowds(place, other, @grid.reach))
  }

  var link = @slots[slot_of(@slots, key)], before = no_bucket
  while link != no_bucket and @buckets[link][key_lane] != key {
    invariant @chains().is_gap(before, link, key)

    (before, link) = (link, @buckets[link][link_lane])
  }

  if link != no_bucket and not @has_room(link, key) {
    (before, link) = (link, @buckets[link][link_lane])
  }

  var lane = 0
  if link != no_bucket and @has_room(link, key) {
    lane = Int(@counts[link])
    @add_lane(link, lane, place, word)
  } else {
    link = @add_bucket(before, link, place, key, word)
  }

  spec filled = self
  if not @grid.is_exact() {
    @indexes.grow_to(@buckets.size, [0; bucket_capacity])
    @indexes[link][lane] = u32.of(@places.size) else panic("a set has under 2^32 points")
    @places.push(place)
  }

  prove every other: Place { @crowds(other) == filled.crowds(other) }
}

inline fn PackedHash.add_lane(edit self, link: Link, lane: Size, _place: Place, word: Word) {
  proved require @is_linked() and @is_filled() and word == @grid.word(_place)
  proved require 0 < link < @buckets.size and @buckets[link][key_lane] == @grid.located(_place).key
  proved require lane == @counts[link] and lane < bucket_capacity
  claim @is_linked() and @is_filled() and @has_put(old self, link, lane, _place)
  claim if (old self).is_within_bounds() and @grid.has(_place) { @is_within_bounds() }
  claim every other: Place {
    @crowds(other) == ((old self).crowds(other) or @grid.lattice.crowds(_place, other, @grid.reach))
  }

  @buckets[link][lane] = word
  @counts[link] += 1
  @owners = proof_only(@owners.with_item_at(link, with_owner(@owners[link], lane, _place)))
  proof only_links_matter((old self).chains(), @chains())
  prove every other: Place {
    @grid.any_crowds(@owners[link], other)
      == (@grid.any_crowds((old @owners)[link], other)
        or @grid.lattice.crowds(_place, other, @grid.reach))
  } by {
    lane_is_gained(
      @grid,
      (old @buckets)[link],
      (old @counts)[link],
      (old @owners)[link],
      _place,
      other,
    )
  }
}

// Puts a new bucket between `before` and `next`, and returns it.
inline fn PackedHash.add_bucket(
  edit self,
  before: Link,
  next: Link,
  _place: Place,
  key: Key,
  word: Word,
) -> Link {
  proved require @is_linked() and @is_filled() and word == @grid.word(_place)
  proved require key == @grid.located(_place).key and @chains().is_gap(before, next, key)
  claim @is_linked() and @is_filled() and @has_put(old self, result, 0, _place)
  claim if (old self).is_within_bounds() and @grid.has(_place) { @is_within_bounds() }
  claim every other: Place {
    @crowds(other) == ((old self).crowds(other) or @grid.lattice.crowds(_place, other, @grid.reach))
  }

  var bucket = [word; 16]
  (bucket[key_lane], bucket[link_lane]) = (key, next)
  added = Link.of(@buckets.size) else panic("a set has under 2^32 points")
  @buckets.push(bucket)
  @counts.push(1)
  if before == no_bucket {
    @slots[slot_of(@slots, key)] = added
  } else {
    @buckets[before][link_lane] = added
  }

  @owners = proof_only(@owners + [[_place; bucket_capacity]])
  @ranks = proof_only(@ranks.with_one_between(before, next))
  proof insertion_keeps_links((old self).chains(), @chains(), before, next, key)

  added
}

inline fn PackedHash.has_room(self, link: Link, key: Key) -> Bool {
  @buckets[link][key_lane] == key and @counts[link] < bucket_capacity
}

// Splits each chain in two, keeping its order.
fn PackedHash.double_slots(edit self) {
  proved require @is_sound()
  claim @is_sound()

  size = @slots.size
  spec was = @chains()
  @slots.grow_by(size, no_bucket)
  if @buckets.size == 1 { return }

  for slot in 0..size {
    invariant @chains().is_split_up_to(was, slot) and @is_filled()

    @buckets.prefetch(@slots.get(slot + lookahead) else no_bucket)
    spec whole = @chains()
    var link = replace(edit @slots[slot], no_bucket), lasts = [no_bucket; 2]
    proof start_chain(was, whole, @chains(), slot)
    while link != no_bucket {
      invariant @chains().is_splitting(was, slot, link, lasts) and @is_filled()

      spec before = @chains()
      spec lasts_before = lasts
      spec moved = link
      half = Int(Int(folded(@buckets[link][key_lane])) & size != 0)
      if lasts[half] == no_bucket {
        @slots[slot + half * size] = link
      } else {
        @buckets[lasts[half]][link_lane] = link
      }

      lasts[half] = link
      link = replace(edit @buckets[link][link_lane], no_bucket)
      proof move_bucket(was, before, @chains(), slot, moved, half, lasts_before, lasts)
    }
  }

  proof finish_splitting(was, @chains())
}

// Room for searching for many places at once. Each array has an item for each place.
pub type Scratch {
  plans: [Word; max_places] = [0; max_places],
  heights: [u32; max_places] = [0; max_places],
  keys: [Key; max_places] = [0; max_places],
  steps: [[Key; max_places]; 3] = [[0; max_places]; 3],
  sides: [u32; max_places] = [0; max_places],
  links: [Link; max_places + lookahead] = [0; max_places + lookahead],
  pub readonly is_crowded: [Bool; max_places] = [false; max_places],
  searches: Searches = [Search {}; max_searches],
  doubts: Searches = [Search {}; max_searches],
}

// A place has up to eight cells to visit.
const max_searches = 8 * max_places + lookahead

// A search of a cell for the place at `at`, which has come to the bucket at `link`.
data Search { at: Index = 0, key: Key = 0, link: Link = no_bucket }

type Searches = [Search; max_searches]
type Index = u32 where it < max_places

pub fn Scratch.new() -> Scratch { Scratch {} }

simd fn Scratch.locate(edit self, grid: Grid, slots: [Link], places: [Place]) {
  require places.size <= max_places, slots.size > 0
  claim @has_located(places, grid, slots)

  simd512.enable()
  for at, place in places {
    invariant every k in 0..at { @located(k) == grid.located(places[k]) }

    Located { plan, height, key, steps, sides } = grid.locate(place)
    (@plans[at], @heights[at], @keys[at], @sides[at]) = (plan, height, key, sides)
    (@steps[0][at], @steps[1][at], @steps[2][at]) = (steps[0], steps[1], steps[2])
  }

  for at in 0..places.size {
    invariant every k in 0..at { @links[k] == first_link(slots, @keys[k]) }

    @links[at] = slots[slot_of(slots, @keys[at])]
  }
}

// Sets `scratch.is_crowded` to whether anything in the hash crowds each place. All the searches
// advance together, a bucket in each round, so that what they'll need can be fetched ahead of time.
pub fn PackedHash.find_crowded(self, places: [Place], edit scratch: Scratch) {
  require places.size <= max_places
  proved require @is_sound()
  claim if @is_within_bounds() and @grid.bounds.has_all(places, @grid.lattice) {
    every at in 0..places.size { scratch.is_crowded[at] == @crowds(places[at]) }
  }

  scratch.locate(@grid, @slots, places)
  @search_first_buckets(places, edit scratch)
  var going = @list_searches(places, edit scratch)
  while going > 0 {
    invariant every at in 0..places.size {
      if @must_find(places, at) {
        scratch.is_crowded[at] or @is_pending(places, at, scratch.searches, going)
      }
    }

    (next, doubts) = @advance(places, going, edit scratch)
    going = next
    @settle_doubts(places, doubts, edit scratch)
  }
}

// A place's own cell is much the likeliest to have one that surely crowds it.
simd fn PackedHash.search_first_buckets(self, places: [Place], edit scratch: Scratch) {
  require places.size <= max_places
  proved require @is_sound() and scratch.has_located(places, @grid, @slots)
  claim @are_right(places, scratch.is_crowded)
  claim every at in 0..places.size { scratch.is_crowded[at] == @first_surely_crowds(places[at]) }

  simd512.enable()
  (buckets, surely) = (@buckets[..], @grid.surely)
  for link in scratch.links[..min(lookahead, places.size)] { buckets.prefetch(link) }
  for at in 0..places.size {
    invariant every k in 0..at { scratch.is_crowded[k] == @first_surely_crowds(places[k]) }

    buckets.prefetch(scratch.links[at + lookahead])
    link = scratch.links[at]
    squares = squared_distances(buckets[link], scratch.plans[at], scratch.heights[at])
    is_own = (buckets[link][key_lane] == scratch.keys[at]) & (link != no_bucket)
    lanes = lanes_below(squares, surely) & word_lanes
    prove scratch.located(at) == @grid.located(places[at])
    proof lanes_are_measured(@grid, buckets[link], places[at], squares, surely)
    scratch.is_crowded[at] = is_own & (lanes != 0)
  }

  prove every at in 0..places.size {
    if scratch.is_crowded[at] { @may_find(places, at) }
  } by {
    first_bucket_is_right(self, places, at)
  }
}

// For each place that's left, lists a search of each cell within its reach. Returns how many there
// are.
simd fn PackedHash.list_searches(self, places: [Place], edit scratch: Scratch) -> Size {
  require places.size <= max_places
  proved require @is_sound() and scratch.has_located(places, @grid, @slots)
  proved require every at in 0..places.size {
    scratch.is_crowded[at] == @first_surely_crowds(places[at])
  }

  claim result <= 8 * max_places and @are_valid(places, scratch.searches, result)
  claim every at in 0..places.size {
    if @must_find(places, at) {
      scratch.is_crowded[at] or @is_pending(places, at, scratch.searches, result)
    }
  }

  simd512.enable()
  var listed: Size = 0
  for first in 0..places.size by 64 {
    invariant first % 64 == 0
      and listed <= 8 * min(first, max_places)
      and @are_valid(places, scratch.searches, listed)

    left =
      first_bits(masks.bitmask_x64(k => not scratch.is_crowded[first + k]), places.size - first)
    x = both(left, masks.bitmask_x64(k => scratch.sides[first + k] & 1 != 0))
    y = both(left, masks.bitmask_x64(k => scratch.sides[first + k] & 2 != 0))
    z = both(left, masks.bitmask_x64(k => scratch.sides[first + k] & 4 != 0))
    spec block = Block { first, left, x, y, z }
    prove block.is_of(places, @grid, scratch.is_crowded) by {
      prove every k in 0..min(64, places.size - first) {
        scratch.sides[first + k] == @grid.located(places[first + k]).sides
      }
    }

    listed = @list_block(places, first, left, x, y, z, listed, edit scratch)
  }

  listed
}

// Lists the searches for the places in `left`, which counts from `first`. Those in x, y and z are
// near a side of their cell along that axis.
inline fn PackedHash.list_block(
  self,
  places: [Place],
  first: Size,
  left: u64,
  x: u64,
  y: u64,
  z: u64,
  listed: Size,
  edit scratch: Scratch,
) -> Size {
  spec block = Block { first, left, x, y, z }
  proved require @is_sound()
    and scratch.has_located(places, @grid, @slots)
    and @are_valid(places, scratch.searches, listed)
  proved require block.is_of(places, @grid, scratch.is_crowded)
  proved require every at in 0..places.size {
    scratch.is_crowded[at] == @first_surely_crowds(places[at])
  }

  proved require listed + 8 * 64 <= max_searches
  claim result <= listed + 8 * 64
  claim @adds_to(places, (old scratch).searches, listed, scratch.searches, result)
  claim every at in first..min(first + 64, places.size) {
    if @must_find(places, at) {
      scratch.is_crowded[at] or @is_pending(places, at, scratch.searches, result)
    }
  }

  var count = @list_own(places, first, left, listed, edit scratch)
  count = @list_neighbors(places, first, x, [true, false, false], count, edit scratch)
  count = @list_neighbors(places, first, y, [false, true, false], count, edit scratch)
  count = @list_neighbors(places, first, both(x, y), [true, true, false], count, edit scratch)
  count = @list_neighbors(places, first, z, [false, false, true], count, edit scratch)
  count = @list_neighbors(places, first, both(z, x), [true, false, true], count, edit scratch)
  count = @list_neighbors(places, first, both(z, y), [false, true, true], count, edit scratch)
  count =
    @list_neighbors(places, first, both(z, both(x, y)), [true, true, true], count, edit scratch)
  prove every at in first..min(first + 64, places.size) {
    if @must_find(places, at) {
      scratch.is_crowded[at] or @is_pending(places, at, scratch.searches, count)
    }
  } by {
    some_cell_has_it(self, places, at)
    prove has_bit(left, at - first) == not scratch.is_crowded[at]
  }

  count
}

// Lists each wanted place's own cell. Its first bucket is only searched again if it could leave a
// doubt.
inline fn PackedHash.list_own(
  self,
  _places: [Place],
  first: Size,
  wanted: u64,
  listed: Size,
  edit scratch: Scratch,
) -> Size {
  proved require @is_sound()
    and scratch.has_located(_places, @grid, @slots)
    and @are_valid(_places, scratch.searches, listed)
  proved require every k in 0..64 {
    if has_bit(wanted, k) {
      first + k < _places.size and not @first_surely_crowds(_places[first + k])
    }
  }

  proved require listed + 64 <= max_searches
  claim result <= listed + 64
  claim @adds_to(_places, (old scratch).searches, listed, scratch.searches, result)
  claim @has_listed(_places, first, wanted, 0, [false; 3], scratch.searches, result)

  (buckets, is_exact) = (@buckets[..], @grid.is_exact())
  var count = listed
  for k in SetBits { mask: wanted } {
    invariant every j in 0..64 {
      if has_bit(_rest.mask, j) { has_bit(wanted, j) }
    }

    invariant count <= listed + masks.first_set_bit(_rest.mask)
    invariant @has_listed(_places, first, wanted, _rest.mask, [false; 3], scratch.searches, count)

    (key, link) = (scratch.keys[first + k], scratch.links[first + k])
    next = if is_exact { buckets[link][link_lane] } else { link }
    search = Search { at: Index(first + k), key, link: next }
    prove scratch.located(first + k) == @grid.located(_places[first + k])
    proof own_search_is_enough(self, _places, search)
    count = @list(proof_only(_places), search, count, edit scratch.searches)
  }

  count
}

// Lists the cell that's a step along each of `axes` from each wanted place.
inline fn PackedHash.list_neighbors(
  self,
  _places: [Place],
  first: Size,
  wanted: u64,
  axes: [Bool; 3],
  listed: Size,
  edit scratch: Scratch,
) -> Size {
  proved require @is_sound()
    and scratch.has_located(_places, @grid, @slots)
    and @are_valid(_places, scratch.searches, listed)
  proved require every k in 0..64 {
    if has_bit(wanted, k) {
      first + k < _places.size
        and @grid.located(_places[first + k]).can_move(axes[0], axes[1], axes[2])
    }
  }

  proved require listed + 64 <= max_searches
  claim result <= listed + 64
  claim @adds_to(_places, (old scratch).searches, listed, scratch.searches, result)
  claim @has_listed(_places, first, wanted, 0, axes, scratch.searches, result)

  slots = @slots[..]
  var count = listed
  for k in SetBits { mask: wanted } {
    invariant every j in 0..64 {
      if has_bit(_rest.mask, j) { has_bit(wanted, j) }
    }

    invariant count <= listed + masks.first_set_bit(_rest.mask)
    invariant @has_listed(_places, first, wanted, _rest.mask, axes, scratch.searches, count)

    key = scratch.neighbor(first + k, axes)
    search = Search { at: Index(first + k), key, link: slots[slot_of(slots, key)] }
    prove scratch.located(first + k) == @grid.located(_places[first + k])
    proof neighbor_search_is_enough(self, _places, search, axes)
    count = @list(proof_only(_places), search, count, edit scratch.searches)
  }

  count
}

inline fn Scratch.neighbor(self, at: Int, axes: [Bool; 3]) -> Key {
  require 0 <= at < max_places
  claim result == @located(at).moved(axes[0], axes[1], axes[2])

  @keys[at]
    +% (if axes[0] { @steps[0][at] } else { 0 })
    +% (if axes[1] { @steps[1][at] } else { 0 })
    +% (if axes[2] { @steps[2][at] } else { 0 })
}

// Adds a search, unless it has no bucket, and returns the new count.
inline fn PackedHash.list(
  self,
  places: ProofOnly<List<Place>>,
  search: Search,
  listed: Size,
  edit searches: Searches,
) -> Size {
  proved require listed < max_searches
  proved require @are_valid(places, searches, listed)
    and (search.link == no_bucket or @is_valid(places, search))
  claim @adds_to(places, old searches, listed, searches, result) and result <= listed + 1
  claim if @will_find(places, search) { @is_pending(places, search.at, searches, result) }
  claim every n in listed + 1..max_searches { searches[n] == (old searches)[n] }

  searches[listed] = search
  listed + Int(search.link != no_bucket)
}

// Takes each search through one bucket. Returns how many go on to another, and how many are in
// doubt. A doubt has the lanes that it's about in place of its key.
simd fn PackedHash.advance(
  self,
  _places: [Place],
  count: Size,
  edit scratch: Scratch,
) -> (Size, Size) {
  require count <= max_searches - lookahead
  proved require @is_sound() and scratch.has_located(_places, @grid, @slots)
  proved require @are_valid(_places, scratch.searches, count)
    and @are_right(_places, scratch.is_crowded)
  claim @are_valid(_places, scratch.searches, result.0) and @are_right(_places, scratch.is_crowded)
  claim result.0 <= count and @are_doubts(_places, scratch.doubts, result.1)
  claim @loses_none(_places, old scratch, count, scratch, result.0, result.1)

  simd512.enable()
  (buckets, surely, possibly) = (@buckets[..], @grid.surely, @grid.possibly)
  var going: Size = 0, doubts: Size = 0
  for search in scratch.searches[..min(lookahead, count)] { buckets.prefetch(search.link) }
  for n in 0..count {
    invariant every later in n..count { scratch.searches[later] == (old scratch).searches[later] }

    buckets.prefetch(scratch.searches[n + lookahead].link)
    Search { at, key, link } = scratch.searches[n]
    spec search = scratch.searches[n]
    prove @is_valid(_places, search) and scratch.located(at) == @grid.located(_places[at])
    bucket = buckets[link]
    squares = squared_distances(bucket, scratch.plans[at], scratch.heights[at])
    lanes = if bucket[key_lane] == key { word_lanes } else { 0 }
    (sure, possible) =
      (lanes_below(squares, surely) & lanes, lanes_below(squares, possibly) & lanes)
    proof bucket_is_searched(self, _places, search, squares, sure, possible)
    scratch.is_crowded[at] |= sure != 0
    if sure != possible {
      scratch.doubts[doubts] = Search { at, key: possible, link }
      doubts += 1
    }

    going = @list(
      proof_only(_places),
      Search { at, key, link: bucket[link_lane] },
      going,
      edit scratch.searches,
    )
  }

  (going, doubts)
}

// Measures the distances that were too close to call again, on the whole places.
inline fn PackedHash.settle_doubts(self, places: [Place], count: Size, edit scratch: Scratch) {
  proved require @is_sound()
    and @are_doubts(places, scratch.doubts, count)
    and @are_right(places, scratch.is_crowded)
  claim @are_right(places, scratch.is_crowded)
  claim every at in 0..places.size {
    if (old scratch).is_crowded[at] or @is_doubted(places, at, scratch.doubts, count) {
      scratch.is_crowded[at]
    }
  }

  for n in 0..count {
    doubt = scratch.doubts[n]
    if not scratch.is_crowded[doubt.at] and @any_crowds(doubt.link, doubt.key, places[doubt.at]) {
      scratch.is_crowded[doubt.at] = true
    }
  }
}

fn PackedHash.any_crowds(self, link: Link, lanes: u32, place: Place) -> Bool {
  proved require @is_sound() and @grid.surely != @grid.possibly and 0 < link < @buckets.size
  claim result == @lanes_crowd(link, lanes, place)
  claim if result { @crowds(place) }

  used = first_bits(lanes, @counts[link])
  for lane in SetBits { mask: used } {
    invariant every k in 0..64 {
      if has_bit(_rest.mask, k) { has_bit(used, k) }
    }

    invariant every k in 0..bucket_capacity {
      if has_bit(used, k) and not has_bit(_rest.mask, k) {
        not @grid.lattice.crowds(@owners[link][k], place, @grid.reach)
      }
    }

    held = @places[@indexes[link][lane]]
    prove held == @owners[link][lane]
    if @grid.lattice.squared_distance(held, place) < @grid.reach.squared { return true }
  }

  false
}

inline fn squared_distances(bucket: Bucket, plan: Word, height: u32) -> [i32; 16] {
  claim every k in 0..16 { result[k] == word_distance(bucket[k], plan, height) }

  words = halves(bucket)
  plans = halves([plan; 16])
  var parts = [i16(0); 32], joined = [u32(0); 16]
  for k in 0..32 { parts[k] = words[k] & 0x3f }
  for k in 0..16 {
    joined[k] = u32.wrap(i32(parts[2 * k]) * 16 +% i32(parts[2 * k + 1]) * 1024)
  }

  prove every k in 0..16 { joined[k] == joined_height(bucket[k]) }
  heights = halves(joined)
  levels = halves([height; 16])
  var across = [i16(0); 32], up = [i16(0); 32]
  for k in 0..32 {
    across[k] = (words[k] -% plans[k]) >> 6
    up[k] = (heights[k] -% levels[k]) >> 4
  }

  paired_squares(across, up)
}

inline fn lanes_below(squares: [i32; 16], limit: i32) -> u16 {
  claim every k in 0..64 { has_bit(result, k) == (k < 16 and squares[k] < limit) }

  masks.bitmask_x16(k => squares[k] < limit)
}
