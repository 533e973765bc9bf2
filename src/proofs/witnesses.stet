// Why a witness only passes for one that crowds a place if it does.
part of witnesses

import ../lattice as lattices { squared_length }
import ../vectors { high_half, low_half, sum_of_squares }

proof fn only_crowded_places_are_dropped(
  witnesses: Witnesses,
  own: Witness,
  corner: u32,
  place: Place,
) {
  require witnesses.is_sound(), witnesses.squares.is_query(own, corner, place)
  require witnesses.squares.is_hit(witnesses.table, own, corner)

  claim witnesses.may_drop(place)

  if witnesses.is_within_bounds() and witnesses.squares.has(place) {
    square_is_right(witnesses, own, corner, place, 0, 0)
    square_is_right(witnesses, own, corner, place, 1, 0)
    square_is_right(witnesses, own, corner, place, 0, 1)
    square_is_right(witnesses, own, corner, place, 1, 1)
  }
}

spec fn Squares.has(self, place: Place) -> Bool { @bounds.has(place, @lattice) }

spec fn Squares.is_witness(self, witness: Witness, home: Int, place: Place) -> Bool {
  opaque
  located = @locate(place, u32(1) << @square_bits)
  located.0 == witness and located.1 == home
}

spec fn Squares.is_query(self, own: Witness, corner: u32, place: Place) -> Bool {
  opaque
  @locate(place, @half()) == (own, corner)
}

// What the vector code works out in each lane.
spec fn witness_distance(witness: Witness, own: Witness) -> i32 {
  opaque
  sum_of_squares(
    (low_half(plan_gaps(witness, own)) <<% 8) >> 8,
    (high_half(plan_gaps(witness, own)) <<% 8) >> 8,
    low_half(height_gap(witness, own)),
    high_half(height_gap(witness, own)),
  )
}

spec fn distance_to(table: [Witness], own: Witness, square: u32) -> i32 {
  witness_distance(table.get(min(square, table.size - 1)) else 0, own)
}

spec fn Squares.is_hit(self, table: [Witness], own: Witness, corner: u32) -> Bool {
  distance_to(table, own, corner) < @surely
    or distance_to(table, own, corner +% 1) < @surely
    or distance_to(table, own, corner +% @columns) < @surely
    or distance_to(table, own, corner +% (@columns +% 1)) < @surely
}

// What Squares promise.

spec fn Squares.fits(self, axis: Int) -> Bool {
  require 0 <= axis < 3

  @axes[axis].shift == @lattice.axes[axis].shift
    and @axes[axis].last == @lattice.axes[axis].last
    and @axes[axis].low == @bounds.low[axis]
    and span_of(@bounds, axis) * @scale < 1 << 32
}

spec fn Squares.extent(self, axis: Int) -> Int {
  require 0 <= axis < 3

  (span_of(@bounds, axis) * @scale) >> @fraction_bits
}

spec fn Squares.has_room(self) -> Bool {
  @columns == (@extent(0) >> @square_bits) + 3
    and @count == @columns * ((@extent(1) >> @square_bits) + 3)
    and 0 < @count < 1 << 31
    and @extent(0) <= max_length
    and @extent(1) <= max_length
    and @extent(2) <= max_height
}

spec fn is_safe_limit(surely: i32, reach: Reach, scale: u32, fraction_bits: Bits) -> Bool {
  radius = max(((reach.squared.isqrt() * scale) >> fraction_bits) - 2, 0)
  radius <= 62 and surely == radius * radius
}

proof fn scale_is_small(
  longest: Position,
  spacing: Int,
  units: Int,
  scale: Int,
  square_bits: SquareBits,
  fraction_bits: Bits,
) {
  require spacing > 0,
    longest << square_bits <= units * spacing,
    0 <= units < 1 << (32 - fraction_bits)
  require scale == (1 << (square_bits + fraction_bits)) / spacing

  claim longest * scale < 1 << 32 and (spacing * scale) >> fraction_bits <= 64

  (square, unit) = (1 << square_bits, 1 << fraction_bits)
  prove 0 <= scale and scale * spacing <= square * unit
  prove longest * scale <= units * unit
}

// Along one axis.

spec fn Squares.scaled(self, place: Place, axis: Int) -> Int {
  require 0 <= axis < 3

  (@lattice.axes[axis].position(place) - @bounds.low[axis]) * @scale
}

proof fn units_are_rounded(squares: Squares, place: Place, axis: Int) {
  require squares.has(place), 0 <= axis < 3

  spec units = squares.units(place, axis)
  spec unit = 1 << squares.fraction_bits
  claim units <= squares.extent(axis)
    and units * unit <= squares.scaled(place, axis) < (units + 1) * unit

  prove squares.fits(axis)
  offset = squares.lattice.axes[axis].narrow_position(place) -% squares.axes[axis].low
  prove offset *% squares.scale == squares.scaled(place, axis)
  shift_rounds_down(
    offset *% squares.scale,
    span_of(squares.bounds, axis) * squares.scale,
    squares.fraction_bits,
  )
}

proof fn shift_rounds_down(value: u32, most: Int, bits: Bits) {
  require value <= most < 1 << 32

  claim value >> bits <= most >> bits
    and (value >> bits) * (1 << bits) <= value < (Int(value >> bits) + 1) * (1 << bits)
}

// The squares.

// The number of the square that has the point `offset` units further along x and y.
proof fn square_is_exact(squares: Squares, place: Place, offset: u32, right: u32, down: u32) {
  spec column = ((squares.units(place, 0) + offset) >> squares.square_bits) + right
  spec row = ((squares.units(place, 1) + offset) >> squares.square_bits) + down

  require squares.has(place), offset <= 1 << squares.square_bits, right <= 1, down <= 1

  claim squares.locate(place, offset).1 +% (down *% squares.columns +% right)
    == column + row * squares.columns
  claim 0 <= column < squares.columns
    and 0 <= row
    and column + row * squares.columns < squares.count

  units_are_rounded(squares, place, 0)

  // Both are within the extents, so the spare squares suffice.
  units_are_rounded(squares, place, 1)
  rows = (squares.extent(1) >> squares.square_bits) + 3
  prove 0 <= column < squares.columns and 0 <= row < rows
  prove (row + 1) * squares.columns <= rows * squares.columns
}

proof fn one_square_has_a_number(
  column: Int,
  row: Int,
  other_column: Int,
  other_row: Int,
  columns: Int,
) {
  require 0 <= column < columns,
    0 <= other_column < columns,
    column + row * columns == other_column + other_row * columns

  claim column == other_column and row == other_row
}

proof fn square_is_right(
  witnesses: Witnesses,
  own: Witness,
  corner: u32,
  place: Place,
  right: u32,
  down: u32,
) {
  spec squares = witnesses.squares
  spec square = corner +% (down *% squares.columns +% right)

  require witnesses.is_sound(),
    witnesses.is_within_bounds(),
    squares.has(place),
    squares.is_query(own, corner, place),
    right <= 1,
    down <= 1

  claim if distance_to(witnesses.table, own, square) < squares.surely {
    witnesses.crowds(place)
  } by {
    unfold squares.is_query(own, corner, place)
    square_is_exact(squares, place, squares.half(), right, down)
    units_are_rounded(squares, place, 2)
    empty_square_is_far(squares.units(place, 0), squares.units(place, 1), squares.units(place, 2))
    prove squares.surely <= 62 * 62
    (witness, held) = (witnesses.table[square], witnesses.owners[square])
    prove witness != 0 and squares.is_witness(witness, square, held) and squares.has(held)
    unfold squares.is_witness(witness, square, held)
    square_is_near(squares, held, place, right, down)
    units_are_rounded(squares, held, 2)
    near_witness_is_exact(
      squares.units(held, 0),
      squares.units(held, 1),
      squares.units(held, 2),
      squares.units(place, 0),
      squares.units(place, 1),
      squares.units(place, 2),
    )
    limit_is_safe(squares, held, place)
    unfold witnesses.crowds(place)
  }
}

spec fn Squares.gap(self, held: Place, place: Place, axis: Int) -> Int {
  require 0 <= axis < 3

  Int(@units(held, axis)) - @units(place, axis)
}

proof fn square_is_near(squares: Squares, held: Place, place: Place, right: u32, down: u32) {
  spec width = u32(1) << squares.square_bits

  require squares.has(held), squares.has(place), right <= 1, down <= 1
  require squares.locate(held, width).1
    == squares.locate(place, squares.half()).1 +% (down *% squares.columns +% right)

  claim -128 < squares.gap(held, place, 0) < 128 and -128 < squares.gap(held, place, 1) < 128

  square_is_exact(squares, held, width, 0, 0)
  square_is_exact(squares, place, squares.half(), right, down)
  one_square_has_a_number(
    (squares.units(held, 0) + width) >> squares.square_bits,
    (squares.units(held, 1) + width) >> squares.square_bits,
    ((squares.units(place, 0) + squares.half()) >> squares.square_bits) + right,
    ((squares.units(place, 1) + squares.half()) >> squares.square_bits) + down,
    squares.columns,
  )
}

// The distance between witnesses.

proof fn sum_is_exact(x: i16, y: i16, z: i16) {
  require -128 <= x <= 128, -128 <= y <= 128

  claim sum_of_squares(x, y, z, 0) == squared_length(x, y, z)
  claim -63 < z < 63 or squared_length(x, y, z) > 62 * 62
}

proof fn empty_square_is_far(x: u32, y: u32, z: u32) {
  require z <= max_height

  claim witness_distance(0, witness_of(x, y, z)) > 62 * 62

  own = witness_of(x, y, z)
  up = low_half(height_gap(0, own))
  prove (up <= -128 or up >= 128) and high_half(height_gap(0, own)) == 0 by bits
}

proof fn near_witness_is_exact(a: u32, b: u32, c: u32, x: u32, y: u32, z: u32) {
  spec distance = witness_distance(witness_of(a, b, c), witness_of(x, y, z))

  require -128 < Int(a) - x < 128,
    -128 < Int(b) - y < 128,
    c <= max_height,
    z <= max_height,
    distance <= 62 * 62

  claim distance == squared_length(Int(a) - x, Int(b) - y, Int(c) - z)

  (witness, own) = (witness_of(a, b, c), witness_of(x, y, z))
  across = (low_half(plan_gaps(witness, own)) <<% 8) >> 8
  along = (high_half(plan_gaps(witness, own)) <<% 8) >> 8
  up = low_half(height_gap(witness, own))
  prove across == Int(a) - x by bits
  prove along == Int(b) - y by bits
  sum_is_exact(across, along, up)
}

proof fn gap_is_rounded(squares: Squares, held: Place, place: Place, axis: Int) {
  require squares.has(held), squares.has(place), 0 <= axis < 3

  spec unit = 1 << squares.fraction_bits
  claim -unit
    < squares.gap(held, place, axis) * unit - squares.lattice.gap(held, place, axis) * squares.scale
    < unit

  units_are_rounded(squares, held, axis)
  units_are_rounded(squares, place, axis)
}

proof fn limit_is_safe(squares: Squares, held: Place, place: Place) {
  require squares.has(held), squares.has(place)
  require squared_length(
    squares.gap(held, place, 0),
    squares.gap(held, place, 1),
    squares.gap(held, place, 2),
  ) < squares.surely

  claim squares.lattice.crowds(held, place, squares.reach)

  gap_is_rounded(squares, held, place, 0)
  gap_is_rounded(squares, held, place, 1)
  gap_is_rounded(squares, held, place, 2)  // Heights are rounded as x and y are.
  (x, y, z) =
    (squares.gap(held, place, 0), squares.gap(held, place, 1), squares.gap(held, place, 2))
  (a, b, c) = (
    squares.lattice.gap(held, place, 0),
    squares.lattice.gap(held, place, 1),
    squares.lattice.gap(held, place, 2),
  )
  (scale, spacing, unit) =
    (Int(squares.scale), squares.reach.squared.isqrt(), 1 << squares.fraction_bits)
  radius = (spacing * scale) >> squares.fraction_bits
  prove radius > 2 and radius * unit <= spacing * scale
  lattices.near_in_units(
    x,
    y,
    z,
    a * scale,
    b * scale,
    c * scale,
    unit,
    radius - 2,
    spacing * scale,
  )
  prove squared_length(a, b, c) * (scale * scale) < (spacing * spacing) * (scale * scale)
}
