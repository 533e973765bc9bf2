// Thins a batch of places among themselves. It's a small spatial hash that stays in one core's
// cache. An accepted place is put in each cell that's within its reach, so a search needs only one.
import masks
import cpu/simd512
import ./lattice { Lattice, Place, Reach }
import ./vectors { each_bit }

const row_capacity = 8
const max_row_bits = 13

// A cell is just over two reaches wide, and 2^`tallness` times as high.
const tallness = 2

// This many places are searched for together, which avoids a branch for each.
const window = 16

const multipliers: [u32; 3] = [0x9e37_79b1, 0x6a09_e667, 0x3c6e_f373]

// A hash's top bits, from `shift` on, choose its row. Any cells can share one, since whole places
// are compared. A count stops at one more than the capacity, when the rest of the row is in
// `spilled`.
pub type Recent {
  lattice: Lattice,
  reach: Reach,
  shift: Shift = 31,
  rows: List<[Place; row_capacity]> = [],
  counts: List<Count> = [],
  spilled: Map<u32, List<Place>> = Map(),
}

type Shift = Int where 0 <= it < 32
type Count = u8 where it <= row_capacity + 1

pub fn Recent.new(lattice: Lattice, reach: Reach) -> Recent { Recent { lattice, reach } }

// For each place, the hash of its cell, and what to add to that for the cell that's within reach
// along each axis, or 0 if there's none.
data Hashes { homes: List<u32>, across: List<u32>, along: List<u32>, up: List<u32> }

simd fn hash_all(lattice: Lattice, reach: Reach, places: [Place]) -> Hashes {
  simd512.enable()
  steps = u32(reach.steps)
  scale = u32((1 << 31) / (reach.steps + 1))
  var homes = List.filled(places.size, u32(0)), across = homes, along = homes, up = homes
  for at, place in places {
    var home: u32 = 0, moves = [u32(0); 3]
    for axis in 0..3 {
      position = u32.wrap(place >> lattice.axes[axis].shift) & u32(lattice.axes[axis].last)
      shift = if axis == 2 { tallness } else { 0 }
      low = u32((u64(position) * u64(scale)) >> 32) >> shift
      own = u32((u64(position +% steps) * u64(scale)) >> 32) >> shift
      high = u32((u64(position +% steps +% steps) * u64(scale)) >> 32) >> shift
      home +%= own *% multipliers[axis]
      moves[axis] = if low != own {
        0 -% multipliers[axis]
      } else if high != own {
        multipliers[axis]
      } else {
        0
      }
    }

    (homes[at], across[at], along[at], up[at]) = (home, moves[0], moves[1], moves[2])
  }

  Hashes { homes, across, along, up }
}

// Accepts each place in turn unless an accepted one of these crowds it, and returns their
// positions.
pub simd fn Recent.thin(edit self, places: [Place]) -> List<u32> {
  simd512.enable()
  row_bits = u64(places.size).bit_width().clamp(1, max_row_bits)
  @shift = 32 - row_bits
  @rows.grow_to(1 << row_bits, [0; row_capacity])
  @counts.clear()
  @counts.grow_to(1 << row_bits, 0)
  @spilled.clear()

  hashes = hash_all(@lattice, @reach, places)
  (lattice, limit) = (@lattice, @reach.squared)
  var accepted = List.filled(places.size, u32(0)), total = 0, clear_of = [u16(0); 64]
  for first in 0..places.size by window {
    size = min(window, places.size - first)
    var group = [Place(0); window], crowding = [u8(0); window], fullest: u8 = 0
    for k in 0..size {
      group[k] = places[first + k]
      row = hashes.homes[first + k] >> @shift
      squares = squared_distances(@rows[row], group[k], lattice)
      var lanes: u8 = 0
      for lane in 0..row_capacity {
        lanes |= if squares[lane] < limit { u8(1) << lane } else { 0 }
      }

      crowding[k] = lanes & u8.wrap((1 << @counts[row]) - 1)
      fullest = max(fullest, @counts[row])
    }

    if fullest > row_capacity {
      for k in 0..size {
        if crowding[k] == 0 {
          crowding[k] = u8(@is_spill_crowding(hashes.homes[first + k], group[k]))
        }
      }
    }

    // Measuring first keeps the second loop from waiting on each answer in turn.
    var left = masks.bitmask_x16(k => crowding[k] == 0) & u16((1 << size) - 1)
    each_bit(left, k => {
      squares = squared_distances(group, places[first + k], lattice)
      clear_of[k] = masks.bitmask_x16(other => squares[other] >= limit)
    })

    // No place is clear of itself, so each leaves `left` as it's accepted.
    before = total
    while left != 0 {
      accepted[total] = u32(first + left.trailing_zeros())
      total += 1
      left &= clear_of[left.trailing_zeros()]
    }

    for at in accepted[before..total] {
      (home, across, along, up) =
        (hashes.homes[at], hashes.across[at], hashes.along[at], hashes.up[at])
      @add_to_layer(home, across, along, places[at])
      if up != 0 { @add_to_layer(home +% up, across, along, places[at]) }
    }
  }

  accepted.truncate(total)
  accepted
}

inline fn squared_distances<n>(others: [Place; n], place: Place, lattice: Lattice) -> [Int; n] {
  var sums = [0; n]
  own = [place; n]
  for axis in 0..3 {
    (shift, last) = (lattice.axes[axis].shift, u64(lattice.axes[axis].last))
    for k in 0..n {
      gap = Int(i32.wrap(((others[k] >> shift) & last) -% ((own[k] >> shift) & last)))
      sums[k] +%= gap * gap
    }
  }

  sums
}

inline fn Recent.add_to_layer(edit self, home: u32, across: u32, along: u32, place: Place) {
  @add(home, place)
  @add(home +% across, place)
  @add(home +% along, place)
  @add(home +% across +% along, place)
}

inline fn Recent.add(edit self, hash: u32, place: Place) {
  row = hash >> @shift
  count = @counts[row]
  if count < row_capacity {
    @rows[row][count] = place
    @counts[row] = count + 1
  } else {
    @counts[row] = row_capacity + 1
    spill(edit @spilled, row, place)
  }
}

fn spill(edit spilled: Map<u32, List<Place>>, row: u32, place: Place) {
  spilled.get_or_insert(row, []).push(place)
}

fn Recent.is_spill_crowding(self, hash: u32, place: Place) -> Bool {
  rest = @spilled.get(hash >> @shift) else return false
  rest.any(held => @lattice.squared_distance(held, place) < @reach.squared)
}
