// Thins a batch of places among themselves. It's a small spatial hash that stays in one core's
// cache. An accepted place is put in each cell that's within its reach, so a search needs only one.
must only panic explicitly

part proofs/recent

import masks
import cpu/simd512
import ./lattice { Lattice, Place, Reach }
import ./vectors { SetBits }

const row_capacity = 8
const max_row_bits = 13

// A cell is just over two reaches wide, and 2^`tallness` times as high.
const tallness = 2

// This many places are searched for together, which avoids a branch for each.
const window = 16

const multipliers: [u32; 3] = [0x9e37_79b1, 0x6a09_e667, 0x3c6e_f373]

// A hash's top bits, from `shift` on, choose its row. Any cells can share one, since whole places
// are compared. A count stops at one more than the capacity, when the rest of the row is in
// `spilled`.
pub type Recent {
  pub readonly lattice: Lattice,
  pub readonly reach: Reach,
  shift: Shift = 31,
  rows: List<[Place; row_capacity]> = [],
  counts: List<Count> = [],
  spilled: Map<u32, List<Place>> = Map(),
}

type Shift = Int where 0 <= it < 32
type Count = u8 where it <= row_capacity + 1

pub fn Recent.new(lattice: Lattice, reach: Reach) -> Recent { Recent { lattice, reach } }

// Along one axis, a place's share of its cell's hash, and what to add to that for the cell that's
// within reach, or 0 if there's none.
data Share { own: u32, move: u32 }

inline fn cell_at(position: u32, scale: u32, axis: Int) -> u32 {
  u32((u64(position) * u64(scale)) >> 32) >> if axis == 2 { tallness } else { 0 }
}

inline fn scale_of(reach: Reach) -> u32 { u32((1 << 31) / (reach.steps + 1)) }

inline fn share_of(position: u32, steps: u32, scale: u32, axis: Int) -> Share {
  require 0 <= axis < 3

  low = cell_at(position, scale, axis)
  own = cell_at(position +% steps, scale, axis)
  high = cell_at(position +% steps +% steps, scale, axis)
  multiplier = multipliers[axis]
  move = if low != own { 0 -% multiplier } else if high != own { multiplier } else { 0 }
  Share { own: own *% multiplier, move }
}

// The hash of a place's cell, and the moves along each axis.
data Hash { home: u32, across: u32, along: u32, up: u32 }

inline fn hash_of(place: Place, lattice: Lattice, steps: u32, scale: u32) -> Hash {
  x = share_of(lattice.axes[0].narrow_position(place), steps, scale, 0)
  y = share_of(lattice.axes[1].narrow_position(place), steps, scale, 1)
  z = share_of(lattice.axes[2].narrow_position(place), steps, scale, 2)
  Hash { home: x.own +% y.own +% z.own, across: x.move, along: y.move, up: z.move }
}

// A Hash for each place, as four columns.
data Hashes { homes: List<u32>, across: List<u32>, along: List<u32>, up: List<u32> }

inline fn Hashes.at(self, at: Size) -> Hash {
  require at < @homes.size, at < @across.size, at < @along.size, at < @up.size

  Hash { home: @homes[at], across: @across[at], along: @along[at], up: @up[at] }
}

simd fn hash_all(lattice: Lattice, reach: Reach, places: [Place]) -> Hashes {
  claim result.are_of(places, lattice, reach)

  simd512.enable()
  (steps, scale) = (u32(reach.steps), scale_of(reach))
  var homes = List.filled(places.size, u32(0)), across = homes, along = homes, up = homes
  for at, place in places {
    invariant every k in 0..at {
      Hash { home: homes[k], across: across[k], along: along[k], up: up[k] }
        == exact_hash(places[k], lattice, reach)
    }

    hash = hash_of(place, lattice, steps, scale)
    (homes[at], across[at], along[at], up[at]) = (hash.home, hash.across, hash.along, hash.up)
  }

  Hashes { homes, across, along, up }
}

// Accepts each place in turn unless an accepted one of these crowds it, and returns their
// positions.
pub simd fn Recent.thin(edit self, places: [Place]) -> List<u32> {
  require places.size <= 1 << 32
  claim @lattice.thins([], places, result, @reach)

  simd512.enable()
  @clear(u64(places.size).bit_width().clamp(1, max_row_bits))
  hashes = hash_all(@lattice, @reach, places)
  (lattice, reach) = (@lattice, @reach)
  spec batch = Batch { lattice, reach, places }
  var accepted = List.filled(places.size, u32(0)), total = 0, clear_of = [u16(0); 64]
  for first in 0..places.size by window {
    invariant @is_sound() and @has_just(batch, accepted[..total])
    invariant batch.is_done(accepted[..total], first)

    size = min(window, places.size - first)
    var group = [Place(0); window]
    left = @search(places, hashes, first, size, edit group)

    // Measuring first keeps the next loop from waiting on each answer in turn.
    measure(group, left, lattice, reach, edit clear_of)
    before = total
    total = pick(left, clear_of, first, edit accepted, total, proof_only(batch))
    for n in before..total {
      invariant @is_sound() and @has_just(batch, accepted[..n])

      at = accepted[n]
      @insert(places[at], hashes.at(at))
    }
  }

  accepted.truncate(total)
  accepted
}

inline fn Recent.clear(edit self, row_bits: Int) {
  require 1 <= row_bits <= max_row_bits
  claim @is_sound() and every place: Place { not @finds(place) }

  @shift = 32 - row_bits
  @rows.grow_to(1 << row_bits, [0; row_capacity])
  @counts.clear()
  @counts.grow_to(1 << row_bits, 0)
  @spilled.clear()
}

// Copies `size` places from `first` on to `group`, and returns a bit for each that isn't crowded.
inline fn Recent.search(
  self,
  places: [Place],
  hashes: Hashes,
  first: Size,
  size: Size,
  edit group: [Place; window],
) -> u16 {
  proved require @is_sound() and hashes.are_of(places, @lattice, @reach)
  proved require size <= window and first + size <= places.size
  claim every k in 0..size { group[k] == places[first + k] }
  claim every k in 0..64 {
    has_bit(result, k) == (k < size and not @finds(places[first + k]))
  }

  (lattice, limit) = (@lattice, @reach.squared)
  var crowding = [u8(0); window], fullest: u8 = 0
  for k in 0..size {
    invariant every j in 0..k {
      group[j] == places[first + j]
        and @counts[@row_of(places[first + j])] <= fullest
        and (crowding[j] != 0) == @lanes_crowd(@row_of(places[first + j]), places[first + j])
    }

    group[k] = places[first + k]
    row = hashes.homes[first + k] >> @shift
    prove row == @row_of(places[first + k])
    crowding[k] = lanes_crowding(@rows[row], @counts[row], group[k], lattice, limit)
    fullest = max(fullest, @counts[row])
  }

  if fullest > row_capacity {
    for k in 0..size {
      invariant every j in 0..k { (crowding[j] != 0) == @finds(places[first + j]) }

      if crowding[k] == 0 {
        crowding[k] = u8(@is_spill_crowding(hashes.homes[first + k], group[k]))
      }
    }
  }

  all = masks.bitmask_x16(k => crowding[k] == 0)
  left = all & u16((1 << size) - 1)
  left
}

// Returns a bit for each of a row's first `count` places that crowds this one.
inline fn lanes_crowding(
  row: [Place; row_capacity],
  count: Count,
  place: Place,
  lattice: Lattice,
  limit: Int,
) -> u8 {
  claim (result != 0) == any lane in 0..row_capacity {
    lane < count and lattice.squared_distance(row[lane], place) < limit
  }

  squares = squared_distances(row, place, lattice)
  lanes_below(squares, limit, count)
}

inline fn lanes_below(squares: [Int; row_capacity], limit: Int, count: Count) -> u8 {
  claim (result != 0)
    == any lane in 0..row_capacity { lane < count and squares[lane] < limit } by bits

  var lanes: u8 = 0
  for lane in 0..row_capacity {
    lanes |= if squares[lane] < limit { u8(1) << lane } else { 0 }
  }

  lanes & u8.wrap((1 << count) - 1)
}

// For each place that's left, stores a bit for each of the group that it doesn't crowd.
inline fn measure(
  group: [Place; window],
  left: u16,
  lattice: Lattice,
  reach: Reach,
  edit clear_of: [u16; 64],
) {
  claim every k in 0..window {
    if has_bit(left, k) { is_clear_of(clear_of[k], group[k], group, lattice, reach) }
  }

  for k in SetBits { mask: left } {
    invariant _rest.mask < 1 << window
    invariant every j in 0..window {
      if has_bit(left, j) and not has_bit(_rest.mask, j) {
        is_clear_of(clear_of[j], group[j], group, lattice, reach)
      }
    }

    squares = squared_distances(group, group[k % window], lattice)
    clear_of[k] = masks.bitmask_x16(other => squares[other] >= reach.squared)
  }
}

// Accepts the first place that's left, drops those that it crowds, and so on. Returns the new
// total.
inline fn pick(
  uncrowded: u16,
  clear_of: [u16; 64],
  first: Size,
  edit accepted: [u32],
  before: Size,
  batch: ProofOnly<Batch>,
) -> Size {
  spec size = min(window, batch.places.size - first)
  proved require before <= first < batch.places.size and accepted.size == batch.places.size
  proved require batch.is_done(accepted[..before], first)
  proved require every k in 0..64 {
    has_bit(uncrowded, k)
      == (k < size and not batch.is_crowded(accepted[..before], batch.places[first + k]))
  }

  proved require every k in 0..size {
    every j in 0..size {
      if has_bit(uncrowded, k) {
        has_bit(clear_of[k], j) == not batch.crowds(first + k, batch.places[first + j])
      }
    }
  }

  claim before <= result <= first + size and accepted[..before] == (old accepted)[..before]
  claim batch.is_done(accepted[..result], first + size)

  var left = uncrowded, total = before
  spec var from = 0

  // No place is clear of itself, so each leaves `left` as it's accepted.
  while left != 0 {
    invariant 0 <= from <= size and before <= total <= first + from
    invariant batch.is_done(accepted[..total], first + from)
    invariant every k in 0..64 {
      has_bit(left, k)
        == (from <= k < size and not batch.is_crowded(accepted[..total], batch.places[first + k]))
    }

    invariant every k in 0..64 {
      if has_bit(left, k) { has_bit(uncrowded, k) }
    }

    k = masks.first_set_bit(left)
    accepted[total] = u32(first + k)
    total += 1
    left &= clear_of[k]

    spec from = k + 1
  }

  total
}

inline fn squared_distances<n>(others: [Place; n], place: Place, lattice: Lattice) -> [Int; n] {
  claim every k in 0..n { result[k] == lattice.squared_distance(others[k], place) }

  var sums = [0; n]
  own = [place; n]
  for axis in 0..3 {
    invariant every k in 0..n { sums[k] == squares_up_to(lattice, others[k], place, axis) }

    (shift, last) = (lattice.axes[axis].shift, u64(lattice.axes[axis].last))
    for k in 0..n {
      invariant every j in 0..k {
        sums[j] == squares_up_to(lattice, others[j], place, axis + 1)
      }

      invariant every j in k..n { sums[j] == squares_up_to(lattice, others[j], place, axis) }

      gap = Int(i32.wrap(((others[k] >> shift) & last) -% ((own[k] >> shift) & last)))
      prove gap == lattice.gap(others[k], place, axis)
      sums[k] +%= gap * gap
    }
  }

  sums
}

// Puts a place in each cell that's within its reach.
inline fn Recent.insert(edit self, place: Place, hash: Hash) {
  proved require @is_sound() and hash == exact_hash(place, @lattice, @reach)
  claim @is_sound()
  claim every other: Place {
    @finds(other) == ((old self).finds(other) or @lattice.crowds(place, other, @reach))
  }

  prove every other: Place {
    if @lattice.crowds(place, other, @reach) {
      hash.reaches(exact_hash(other, @lattice, @reach).home)
    }
  } by {
    cells_are_enough(@lattice, @reach, place, other)
  }

  Hash { home, across, along, up } = hash
  @add_to_layer(home, across, along, place)
  if up != 0 { @add_to_layer(home +% up, across, along, place) }
}

inline fn Recent.add_to_layer(edit self, home: u32, across: u32, along: u32, place: Place) {
  proved require @is_sound()
  claim @is_sound()
  claim every other: Place {
    if @finds(other) {
      (old self).finds(other) or @lattice.crowds(place, other, @reach)
    }
  }

  claim every other: Place {
    if (old self).finds(other)
        or @lattice.crowds(place, other, @reach)
          and is_in_layer(exact_hash(other, @lattice, @reach).home, home, across, along) {
      @finds(other)
    }
  }

  @add(home, place)
  @add(home +% across, place)
  @add(home +% along, place)
  @add(home +% across +% along, place)
}

inline fn Recent.add(edit self, hash: u32, place: Place) {
  proved require @is_sound()
  claim @is_sound()
  claim every other: Place {
    @finds(other)
      == ((old self).finds(other)
        or @row_of(other) == hash >> @shift and @lattice.crowds(place, other, @reach))
  }

  row = hash >> @shift
  count = @counts[row]
  if count < row_capacity {
    @rows[row][count] = place
    @counts[row] = count + 1
  } else {
    @counts[row] = row_capacity + 1
    spill(edit @spilled, row, place)
  }
}

fn spill(edit spilled: Map<u32, List<Place>>, row: u32, place: Place) {
  spilled.get_or_insert(row, []).push(place)
}

fn Recent.is_spill_crowding(self, hash: u32, place: Place) -> Bool {
  claim result == @spill_crowds(hash >> @shift, place)

  rest = @spilled.get(hash >> @shift) else return false
  rest.any(held => @lattice.squared_distance(held, place) < @reach.squared)
}
