// Drops most crowded places before they get to the hash. Seen from above, the site is divided into
// squares about one spacing wide, and each remembers one accepted place, roughly. Sixteen places at
// a time are measured against the four nearest squares' witnesses, and dropped only if one surely
// crowds them.
must only panic explicitly

part proofs/witnesses

import masks
import cpu/simd
import cpu/simd512
import ./vectors { SetBits, first_bits, halves, paired_squares }
import ./lattice { Bounds, Lattice, Place, Position, Reach, place_bytes, places_in, per_axis }

// A place in units of a 64th of a square or more: the low 8 bits of x, those of y, and 16 of z.
type Witness = u32

// Every z is at least this, so a square that's still 0 is far from everything.
const least_height = 128
const max_height = (1 << 16) - 2 * least_height

// A square is added to x and y, and if they wrapped, the site's two ends would be neighbors.
const max_length = (1 << 32) - 1 - 64

const lanes = 16

// Witnesses are fetched ahead for this many places at once.
const stretch = 256
const lookahead = 32

// A larger table than this won't stay in a core's cache.
const cached_squares = 400_000

data Axis { shift: Shift, last: u32, low: u32 }

type Shift = Int where 0 <= it < 64
type Bits = Int where 0 <= it < 32
type SquareBits = Int where 4 <= it <= 6

// A position times `scale`, without its `fraction_bits`, is in units. A square is 2^`square_bits`
// units wide, and a witness surely crowds a place if their squared distance is below `surely`.
pub type Squares {
  pub readonly lattice: Lattice,
  pub readonly bounds: Bounds,
  pub readonly reach: Reach,
  axes: [Axis; 3],
  scale: u32,
  fraction_bits: Bits,
  square_bits: SquareBits,
  columns: u32,
  pub readonly count: Size,
  surely: i32,
}
  claim @fits(0) and @fits(1) and @fits(2)
  claim @has_room()
  claim is_safe_limit(@surely, @reach, @scale, @fraction_bits)

// Returns none if the site is too many spacings wide or high.
pub fn Squares.covering(lattice: Lattice, bounds: Bounds, reach: Reach) -> Squares? {
  claim if result is some(squares) { squares.is_for(lattice, bounds, reach) }

  for square_bits in reverse 4..=6 {
    (scale, fraction_bits) = try scale_for(bounds, reach, square_bits)
    [width, depth, height] =
      per_axis([0, 1, 2], at => (span_of(bounds, at) * scale) >> fraction_bits)
    if height > max_height or max(width, depth) > max_length { continue }

    // There's a spare square on each side.
    (columns, rows) = ((width >> square_bits) + 3, (depth >> square_bits) + 3)
    count = try i32.of(columns * rows)
    return Squares {
      lattice,
      bounds,
      reach,
      axes: per_axis([0, 1, 2], at => Axis {
        shift: lattice.axes[at].shift,
        last: u32(lattice.axes[at].last),
        low: u32(bounds.low[at]),
      }),
      scale,
      fraction_bits,
      square_bits,
      columns: u32(columns),
      count,
      surely: limit_of(reach, scale, fraction_bits),
    }
  }

  none
}

pub spec fn Squares.is_for(self, lattice: Lattice, bounds: Bounds, reach: Reach) -> Bool {
  @lattice == lattice and @bounds == bounds and @reach == reach
}

fn span_of(bounds: Bounds, axis: Int) -> Position {
  require 0 <= axis < 3

  max(bounds.high[axis] - bounds.low[axis], 0)
}

// Returns the most precise scale that no position overflows with, and its fraction's bits.
fn scale_for(bounds: Bounds, reach: Reach, square_bits: SquareBits) -> (u32, Bits)? {
  claim if result is some((scale, fraction_bits)) {
    radius_of(reach, scale, fraction_bits) <= 64
      and every axis in 0..3 { span_of(bounds, axis) * scale < 1 << 32 }
  }

  spacing = reach.squared.isqrt()
  longest = max(span_of(bounds, 0), max(span_of(bounds, 1), span_of(bounds, 2)))
  units = (longest << square_bits).ceil_div(spacing)
  fraction_bits = try Bits.of(min(32 - u64(units).bit_width(), 31 - square_bits))
  scale = (1 << (square_bits + fraction_bits)) / spacing
  proof scale_is_small(longest, spacing, units, scale, square_bits, fraction_bits)
  (u32(scale), fraction_bits)
}

// The spacing in units, rounded down.
fn radius_of(reach: Reach, scale: u32, fraction_bits: Bits) -> Int {
  (reach.squared.isqrt() * scale) >> fraction_bits
}

// Rounding changes each difference by less than a unit, and so a distance by less than 2.
fn limit_of(reach: Reach, scale: u32, fraction_bits: Bits) -> i32 {
  require radius_of(reach, scale, fraction_bits) <= 64
  claim is_safe_limit(result, reach, scale, fraction_bits)

  radius = max(radius_of(reach, scale, fraction_bits) - 2, 0)
  i32(radius * radius)
}

inline fn Squares.units(self, place: Place, axis: Int) -> u32 {
  Axis { shift, last, low } = @axes[axis]
  (((u32.wrap(place >> shift) & last) -% low) *% @scale) >> @fraction_bits
}

// Returns a place as a witness, and the square that has the point `offset` units further along x
// and y.
inline fn Squares.locate(self, place: Place, offset: u32) -> (Witness, u32) {
  (x, y, z) = (@units(place, 0), @units(place, 1), @units(place, 2))
  (
    witness_of(x, y, z),
    ((x +% offset) >> @square_bits) +% ((y +% offset) >> @square_bits) *% @columns,
  )
}

inline fn witness_of(x: u32, y: u32, z: u32) -> Witness {
  (x & 0xff) | ((y & 0xff) << 8) | ((z +% least_height) <<% 16)
}

// For the proofs, `owners` has the place that each witness stands for.
pub type Witnesses {
  pub readonly squares: Squares,
  table: List<Witness>,
  owners: ProofOnly<List<Place>>,
}

// True of every table that's made by the functions below.
pub spec fn Witnesses.is_sound(self) -> Bool {
  @table.size == @squares.count
    and @owners.size == @squares.count
    and every home in 0..@table.size {
      @table[home] == 0 or @squares.is_witness(@table[home], home, @owners[home])
    }
}

pub spec fn Witnesses.is_within_bounds(self) -> Bool {
  every home in 0..min(@table.size, @owners.size) {
    @table[home] == 0 or @squares.has(@owners[home])
  }
}

// The place of one of the witnesses crowds this one.
pub spec fn Witnesses.crowds(self, place: Place) -> Bool {
  opaque
  any home in 0..min(@table.size, @owners.size) {
    @table[home] != 0 and @squares.lattice.crowds(@owners[home], place, @squares.reach)
  }
}

pub fn Witnesses.new(squares: Squares) -> Witnesses {
  claim result.squares == squares and result.is_sound() and result.is_within_bounds()
  claim every place: Place { not result.crowds(place) }

  Witnesses {
    squares,
    table: List.filled(squares.count, 0),
    owners: proof_only(range_list(0, squares.count).map(_ => Place(0))),
  }
}

pub simd fn Witnesses.add_all(edit self, places: [Place]) {
  proved require @is_sound()
  claim @is_sound() and @squares == old @squares and @has_only_gained(old self, places)

  simd512.enable()
  squares = @squares
  var found = [Witness(0); stretch], homes = [u32(0); stretch]
  for first in 0..places.size by stretch {
    invariant @is_sound() and @has_only_gained(old self, places)

    part = places[first..min(first + stretch, places.size)]
    for at, place in part {
      (found[at], homes[at]) = squares.locate(place, u32(1) << squares.square_bits)
    }

    for home in homes[..part.size] { @table.prefetch(home) }
    for at, home in homes[..part.size] { @add(home, found[at], part[at]) }
  }
}

// Each witness was there before, or is of one of these places.
pub spec fn Witnesses.has_only_gained(self, was: Witnesses, places: [Place]) -> Bool {
  (if was.is_within_bounds() and @squares.bounds.has_all(places, @squares.lattice) {
    @is_within_bounds()
  })
    and every place: Place {
      if @crowds(place) {
        was.crowds(place) or @squares.lattice.any_crowds(places, place, @squares.reach)
      }
    }
}

// The lowest stays, since most of a scan is ground. Taking 1 makes an empty square the highest.
inline fn Witnesses.add(edit self, home: u32, witness: Witness, _place: Place) {
  proved require @is_sound() and @squares.is_witness(witness, home, _place)
  claim @is_sound()
    and if (old self).is_within_bounds() and @squares.has(_place) { @is_within_bounds() }
  claim every other: Place {
    if @crowds(other) {
      (old self).crowds(other) or @squares.lattice.crowds(_place, other, @squares.reach)
    }
  }

  // So only a place that's out of bounds can panic.
  prove if @squares.has(_place) { home < @table.size } by {
    square_is_exact(@squares, _place, u32(1) << @squares.square_bits, 0, 0)
  }

  if home >= @table.size { panic("the place is within the bounds") }

  lowest = min(@table[home] -% 1, witness -% 1) +% 1
  @owners =
    proof_only(if lowest == @table[home] { @owners } else { @owners.with_item_at(home, _place) })
  @table[home] = lowest
}

// A place is only dropped if it's crowded, unless it or a witness is out of bounds.
pub spec fn Witnesses.may_drop(self, place: Place) -> Bool {
  not (@is_within_bounds() and @squares.has(place)) or @crowds(place)
}

// `kept` has positions before `end` in order, and leaves out only those that may be dropped.
pub spec fn Witnesses.keeps(self, places: [Place], kept: [u32], end: Int) -> Bool {
  (every n in 0..kept.size {
    kept[n] < min(end, places.size) and every m in 0..n { kept[m] < kept[n] }
  })
    and every at in 0..min(end, places.size) {
      @may_drop(places[at]) or any n in 0..kept.size { kept[n] == at }
    }
}

// Stores the positions of the places that no witness surely crowds in `kept`, in order, and returns
// how many there are. The places that are `coming` next are only fetched ahead of time.
pub simd fn Witnesses.sift(self, places: [u8], coming: [u8], edit kept: [u32]) -> Size {
  require kept.size * place_bytes >= places.size, places.size < place_bytes << 32
  proved require @is_sound()
  spec all = places_in(places)
  claim result <= kept.size and @keeps(all, kept[..result], all.size)

  simd512.enable()
  simd.enable_gathers()
  (squares, table) = (@squares, @table[..])
  var found = [Witness(0); stretch]
  var corners = [u32(0); stretch + lookahead]
  var misses = [u16(0); stretch / lanes]
  var total: Size = 0
  for first in 0..places.size / place_bytes by stretch {
    part = places[first * place_bytes..].first_items(stretch * place_bytes)
    count = part.size / place_bytes
    prove count == min(stretch, all.size - first)
    for at in 0..count {
      invariant every k in 0..at { squares.is_query(found[k], corners[k], all[first + k]) }

      place = part.load_le64(at * place_bytes)
      (found[at], corners[at]) = squares.locate(place, squares.half())
    }

    if table.size > cached_squares {
      for at in 0..lookahead { fetch(table, corners[at], squares.columns) }
    }

    for at in 0..count by lanes {
      invariant at % lanes == 0
      invariant every k in 0..min(at, count) {
        has_bit(misses[k / lanes], k % lanes) or @may_drop(all[first + k])
      }

      coming.prefetch(first * place_bytes + at * place_bytes)
      coming.prefetch(first * place_bytes + at * place_bytes + 64)
      if table.size > cached_squares {
        for k in 0..lanes { fetch(table, corners[at + lookahead + k], squares.columns) }
      }

      var own = [Witness(0); lanes], own_corners = [u32(0); lanes]
      for k in 0..lanes { (own[k], own_corners[k]) = (found[at + k], corners[at + k]) }
      missed = find_misses(table, squares, own, own_corners)
      prove every k in at..min(at + lanes, count) {
        has_bit(missed, k - at) or @may_drop(all[first + k])
      } by {
        if not has_bit(missed, k - at) {
          only_crowded_places_are_dropped(self, found[k], corners[k], all[first + k])
        }
      }

      misses[at / lanes] = missed
    }

    for at in 0..count by 64 {
      invariant at % 64 == 0
        and total <= first + min(at, count)
        and @keeps(all, kept[..total], first + min(at, count))

      missed = first_bits(joined(misses, at / lanes), count - at)

      total = @keep(proof_only(all), first + at, missed, edit kept, total)
    }
  }

  total
}

// Adds the position of each bit that's set, counting from `first`, and returns the new total.
inline fn Witnesses.keep(
  self,
  places: ProofOnly<List<Place>>,
  first: Size,
  missed: u64,
  edit kept: [u32],
  before: Size,
) -> Size {
  spec end = min(first + 64, places.size)
  proved require before <= first < places.size <= min(kept.size, 1 << 32)
    and @keeps(places, kept[..before], first)
  proved require every k in 0..64 {
    if first + k < end {
      has_bit(missed, k) or @may_drop(places[first + k])
    } else {
      not has_bit(missed, k)
    }
  }

  claim result <= end and @keeps(places, kept[..result], end)

  var total = before
  spec var from = 0
  for k in SetBits { mask: missed } {
    invariant 0 <= from <= end - first
      and total <= first + from
      and @keeps(places, kept[..total], first + from)
    invariant every j in 0..64 { has_bit(_rest.mask, j) == (j >= from and has_bit(missed, j)) }

    prove every at in first + from..first + k { @may_drop(places[at]) } by {
      prove not has_bit(missed, at - first)
    }

    kept[total] = u32.wrap(first + k)
    total += 1
    spec from = k + 1
  }

  total
}

inline fn Squares.half(self) -> u32 { (u32(1) << @square_bits) / 2 }

// Returns a bit for each of these places that none of its four squares' witnesses surely crowds.
inline fn find_misses(
  table: [Witness],
  squares: Squares,
  own: [Witness; lanes],
  corners: [u32; lanes],
) -> u16 {
  require 0 < table.size <= i32.max_value()
  claim every k in 0..lanes {
    has_bit(result, k) or squares.is_hit(table, own[k], corners[k])
  }

  var nearest = [i32.max_value(); lanes]
  lower_to_witnesses(edit nearest, table, own, corners, 0)
  lower_to_witnesses(edit nearest, table, own, corners, 1)
  lower_to_witnesses(edit nearest, table, own, corners, squares.columns)
  lower_to_witnesses(edit nearest, table, own, corners, squares.columns +% 1)
  masks.bitmask_x16(k => nearest[k] >= squares.surely)
}

inline fn lower_to_witnesses(
  edit nearest: [i32; lanes],
  table: [Witness],
  own: [Witness; lanes],
  corners: [u32; lanes],
  step: u32,
) {
  require 0 < table.size <= i32.max_value()
  claim every k in 0..lanes {
    nearest[k] == min((old nearest)[k], distance_to(table, own[k], corners[k] +% step))
  }

  // Every square is in the table. A guard in place of `min` would load them one at a time.
  last = u32(table.size - 1)
  var witnesses = [Witness(0); lanes]
  for k in 0..lanes { witnesses[k] = table[min(corners[k] +% step, last)] }
  distances = squared_distances(witnesses, own)
  for k in 0..lanes { nearest[k] = min(nearest[k], distances[k]) }
}

// Joins four masks into one.
inline fn joined(misses: [u16; stretch / lanes], at: Int) -> u64 {
  require 0 <= at <= stretch / lanes - 4
  claim every k in 0..64 {
    has_bit(result, k) == has_bit(misses[at + k / lanes], k % lanes)
  }

  (a, b, c, d) = (misses[at], misses[at + 1], misses[at + 2], misses[at + 3])
  all = u64(a) | u64(b) << 16 | u64(c) << 32 | u64(d) << 48

  all
}

inline fn fetch(table: [Witness], corner: u32, columns: u32) {
  table.prefetch(corner)
  table.prefetch(corner +% columns)
}

// A witness in one of the four nearest squares is under two squares away, so 8 bits give the gap.
inline fn squared_distances(witnesses: [Witness; lanes], own: [Witness; lanes]) -> [i32; lanes] {
  claim every k in 0..lanes { result[k] == witness_distance(witnesses[k], own[k]) }

  var plan = [u32(0); lanes], height = [u32(0); lanes]
  for k in 0..lanes {
    (plan[k], height[k]) = (plan_gaps(witnesses[k], own[k]), height_gap(witnesses[k], own[k]))
  }

  var across = halves(plan)
  for k in 0..2 * lanes { across[k] = (across[k] <<% 8) >> 8 }
  paired_squares(across, halves(height))
}

// The gaps in x and y are in the low bytes of the two halves.
inline fn plan_gaps(witness: Witness, own: Witness) -> u32 {
  ((witness -% own) & 0xffff) | (((witness <<% 8) -% ((own <<% 8) & 0xff_0000)) & 0xffff_0000)
}

inline fn height_gap(witness: Witness, own: Witness) -> u32 {
  (witness -% (own & 0xffff_0000)) >> 16
}
