// Why Words are enough. The two lemmas at the top are all that the search needs.
part of packed_hash

import ../lattice as lattices { squared_length }
import ../vectors { high_half, low_half, sum_of_squares }

// The cells that are searched have every place that's too close, and `possibly` lets it through.
proof fn no_crowding_is_missed(grid: Grid, held: Place, place: Place) {
  require grid.has(held), grid.has(place), grid.lattice.crowds(held, place, grid.reach)

  claim grid.located(place).visits(grid.located(held).key)
  claim grid.distance(grid.word(held), place) < grid.possibly

  near_along_axis(grid, held, place, 0)
  near_along_axis(grid, held, place, 1)
  near_along_axis(grid, held, place, 2)
  steps_add_up(
    grid.along(place, 0),
    grid.along(place, 1),
    grid.along(place, 2),
    grid.along(held, 0).key,
    grid.along(held, 1).key,
    grid.along(held, 2).key,
  )
  distance_is_wrapped(grid, held, place)
  limits_are_safe(grid, held, place)
}

// In a cell that's searched, a Word that's nearer than `surely` is of a place that's too close.
proof fn no_crowding_is_imagined(grid: Grid, held: Place, place: Place) {
  require grid.has(held), grid.has(place), grid.located(place).visits(grid.located(held).key)
  require grid.distance(grid.word(held), place) < grid.surely

  claim grid.lattice.crowds(held, place, grid.reach)

  distance_is_wrapped(grid, held, place)
  key_tells_cell(grid, held, place)
  nothing_wraps(grid, held, place, 0, 1024)
  nothing_wraps(grid, held, place, 1, 1024)
  nothing_wraps(grid, held, place, 2, 4096)
  limits_are_safe(grid, held, place)
}

spec fn Grid.has(self, place: Place) -> Bool { @bounds.has(place, @lattice) }

spec fn Grid.along(self, place: Place, axis: Int) -> Along {
  opaque

  require 0 <= axis < 3

  @divisions[axis].locate(place, @dropped_bits)
}

spec fn Grid.located(self, place: Place) -> Located {
  opaque

  claim result == @locate(place)

  Located.of(@along(place, 0), @along(place, 1), @along(place, 2))
}

spec fn Grid.word(self, place: Place) -> Word {
  word_of(@located(place).plan, @located(place).height)
}

spec fn Grid.distance(self, word: Word, place: Place) -> i32 {
  word_distance(word, @located(place).plan, @located(place).height)
}

// The key of the cell that's a step along each of these axes.
spec fn Located.moved(self, x: Bool, y: Bool, z: Bool) -> Key {
  @key
    +% (if x { @steps[0] } else { 0 })
    +% (if y { @steps[1] } else { 0 })
    +% (if z { @steps[2] } else { 0 })
}

spec fn Located.can_move(self, x: Bool, y: Bool, z: Bool) -> Bool {
  (not x or @sides & 1 != 0) and (not y or @sides & 2 != 0) and (not z or @sides & 4 != 0)
}

spec fn Located.moves_to(self, key: Key, x: Bool, y: Bool, z: Bool) -> Bool {
  @can_move(x, y, z) and @moved(x, y, z) == key
}

spec fn Located.visits(self, key: Key) -> Bool {
  opaque
  @moves_to(key, false, false, false)
    or @moves_to(key, true, false, false)
    or @moves_to(key, false, true, false)
    or @moves_to(key, true, true, false)
    or @moves_to(key, false, false, true)
    or @moves_to(key, true, false, true)
    or @moves_to(key, false, true, true)
    or @moves_to(key, true, true, true)
}

// What the vector code works out in each lane.
spec fn word_distance(word: Word, plan: Word, height: u32) -> i32 {
  opaque
  sum_of_squares(
    (low_half(word) -% low_half(plan)) >> 6,
    (high_half(word) -% high_half(plan)) >> 6,
    (low_half(joined_height(word)) -% low_half(height)) >> 4,
    (high_half(joined_height(word)) -% high_half(height)) >> 4,
  )
}

spec fn joined_height(word: Word) -> u32 {
  u32.wrap(i32(low_half(word) & 0x3f) * 16 +% i32(high_half(word) & 0x3f) * 1024)
}

// What a Grid promises.

spec fn widest_cell(axis: Int) -> Int {
  if axis == 2 { 2775 } else { 647 }
}

spec fn Grid.divides(self, axis: Int) -> Bool {
  require 0 <= axis < 3

  Division { shift, last, low, scale, margin, .. } = @divisions[axis]
  @reach.steps >> @dropped_bits < max_word_reach
    and shift == @lattice.axes[axis].shift
    and last == @lattice.axes[axis].last
    and low == @bounds.low[axis]
    and margin == word_reach_of(@reach, @dropped_bits) * scale
    and 2 * margin < 1 << 32
    and scale * widest_cell(axis) >= 1 << 32
}

spec fn radius_of(reach: Reach, dropped_bits: DroppedBits) -> Int {
  reach.squared.isqrt() >> dropped_bits
}

spec fn has_safe_limits(
  reach: Reach,
  dropped_bits: DroppedBits,
  surely: i32,
  possibly: i32,
) -> Bool {
  radius = radius_of(reach, dropped_bits)
  (dropped_bits == 23 or surely <= 185 * 185)
    and if dropped_bits == 0 {
      (surely == 0 or surely == reach.squared) and possibly == reach.squared
    } else {
      radius >= 2
        and (surely == 0 or surely == (radius - 2) * (radius - 2))
        and possibly == (radius + 3) * (radius + 3)
    }
}

spec fn Grid.cells(self, axis: Int) -> Int {
  require 0 <= axis < 3

  last_cell(@bounds, axis, @dropped_bits, @divisions[axis].scale) + 1
}

spec fn are_distinct(x: Int, y: Int, z: Int, x_stride: Int, y_stride: Int, z_stride: Int) -> Bool {
  0 < x_stride
    and x * x_stride < y_stride
    and x * x_stride + y * y_stride < z_stride
    and x * x_stride + y * y_stride + z * z_stride < 1 << 32
}

spec fn Grid.has_distinct_keys(self) -> Bool {
  are_distinct(
    @cells(0),
    @cells(1),
    @cells(2),
    @divisions[0].stride,
    @divisions[1].stride,
    @divisions[2].stride,
  )
}

proof fn strides_are_wide_enough(
  lasts: [Int; 3],
  columns: Int,
  rows: Int,
  layers: Int,
  stride: Int,
) {
  require 0 <= lasts[0] <= columns - 3, 0 <= lasts[1] <= rows - 3, 0 <= lasts[2] <= layers - 3
  require 2 * columns * rows < stride, layers <= (1 << 32) / stride

  claim are_distinct(lasts[0] + 1, lasts[1] + 1, lasts[2] + 1, 2, 2 * columns, stride)
  claim 2 * columns < stride < 1 << 32
}

proof fn radius_is_small(reach: Reach, dropped_bits: DroppedBits) {
  require dropped_bits > 0, reach.steps >> dropped_bits < max_word_reach
  require reach.steps >> (dropped_bits - 1) >= max_word_reach

  claim 2 <= radius_of(reach, dropped_bits) <= if dropped_bits == 23 { 256 } else { 185 }

  root = reach.squared.isqrt()
  prove reach.steps <= root <= 1 << 31
  prove root <= reach.steps + 1 or reach.steps == (1 << 30) - 1
}

// Along one axis.

spec fn Grid.units(self, place: Place, axis: Int) -> Int {
  require 0 <= axis < 3

  (@lattice.axes[axis].position(place) - @bounds.low[axis]) >> @dropped_bits
}

spec fn Grid.gap(self, held: Place, place: Place, axis: Int) -> Int {
  require 0 <= axis < 3

  @units(held, axis) - @units(place, axis)
}

spec fn Grid.scaled(self, place: Place, axis: Int) -> Int {
  require 0 <= axis < 3

  @units(place, axis) * @divisions[axis].scale
}

spec fn Grid.cell(self, place: Place, axis: Int) -> Int {
  require 0 <= axis < 3

  @scaled(place, axis) >> 32
}

// Which way the cell that's within reach is, if there's one.
spec fn Grid.side(self, place: Place, axis: Int) -> Int {
  require 0 <= axis < 3

  (part, margin) = (@scaled(place, axis) % (1 << 32), @divisions[axis].margin)
  if part < margin { -1 } else if part + margin >= 1 << 32 { 1 } else { 0 }
}

proof fn along_is_exact(grid: Grid, place: Place, axis: Int) {
  require grid.has(place), 0 <= axis < 3

  spec along = grid.along(place, axis)
  spec stride = grid.divisions[axis].stride
  claim along.position == grid.units(place, axis)
    and along.position < (1 << 30) >> grid.dropped_bits
  claim 0 <= grid.cell(place, axis) < grid.cells(axis)
  claim along.key == (grid.cell(place, axis) * stride) % (1 << 32)
  claim along.is_near_side == (grid.side(place, axis) != 0)
  claim along.step == if grid.side(place, axis) < 0 { 0 -% stride } else { stride }

  prove grid.divides(axis)
  offset = grid.lattice.axes[axis].narrow_position(place) -% grid.divisions[axis].low
  span = max(grid.bounds.high[axis] - grid.bounds.low[axis], 0)
  prove offset == grid.lattice.axes[axis].position(place) - grid.bounds.low[axis]
  shifts_keep_order(offset, span, grid.dropped_bits)
  prove along.position == grid.units(place, axis)
  prove grid.scaled(place, axis) <= (span >> grid.dropped_bits) * grid.divisions[axis].scale
}

proof fn shifts_keep_order(low: Int, high: Int, bits: DroppedBits) {
  require 0 <= low <= high < 1 << 30

  claim 0 <= low >> bits <= high >> bits < (1 << 30) >> bits
}

proof fn gap_is_rounded(grid: Grid, held: Place, place: Place, axis: Int) {
  require grid.has(held), grid.has(place), 0 <= axis < 3

  spec unit = 1 << grid.dropped_bits
  claim -unit < grid.gap(held, place, axis) * unit - grid.lattice.gap(held, place, axis) < unit
}

spec fn Along.reaches(self, key: Key) -> Bool {
  key == @key or @is_near_side and key == @key +% @step
}

proof fn near_along_axis(grid: Grid, held: Place, place: Place, axis: Int) {
  require grid.has(held),
    grid.has(place),
    grid.lattice.crowds(held, place, grid.reach),
    0 <= axis < 3

  claim -max_word_reach <= grid.gap(held, place, axis) <= max_word_reach
  claim grid.along(place, axis).reaches(grid.along(held, axis).key)

  prove grid.divides(axis)

  lattices.crowding_is_within_reach(grid.lattice, grid.reach, held, place, axis)
  gap_is_rounded(grid, held, place, axis)
  Division { scale, margin, stride, .. } = grid.divisions[axis]
  (gap, reach) = (grid.gap(held, place, axis), word_reach_of(grid.reach, grid.dropped_bits))
  prove -margin <= gap * scale <= margin
  along_is_exact(grid, held, axis)
  along_is_exact(grid, place, axis)
  (own, other) = (grid.cell(place, axis), grid.cell(held, axis))
  prove other == own or other == own + grid.side(place, axis)
}

// Along all three.

proof fn steps_add_up(x: Along, y: Along, z: Along, x_key: Key, y_key: Key, z_key: Key) {
  require x.reaches(x_key), y.reaches(y_key), z.reaches(z_key)

  claim Located.of(x, y, z).visits(x_key +% y_key +% z_key)

  sides_are_kept(x, y, z)
  prove Located.of(x, y, z)
    .moves_to(x_key +% y_key +% z_key, x_key != x.key, y_key != y.key, z_key != z.key)
}

proof fn sides_are_kept(x: Along, y: Along, z: Along) {
  spec sides = Located.of(x, y, z).sides
  claim (sides & 1 != 0) == x.is_near_side
    and (sides & 2 != 0) == y.is_near_side
    and (sides & 4 != 0) == z.is_near_side
}

// The held place is in the place's own cell, or in one that's within its reach.
spec fn Grid.is_beside(self, held: Place, place: Place, axis: Int) -> Bool {
  require 0 <= axis < 3

  @cell(held, axis) == @cell(place, axis)
    or @cell(held, axis) == @cell(place, axis) + @side(place, axis)
}

proof fn key_tells_cell(grid: Grid, held: Place, place: Place) {
  require grid.has(held),
    grid.has(place),
    grid.located(place).visits(grid.located(held).key),
    grid.surely != 0

  claim grid.is_beside(held, place, 0)
    and grid.is_beside(held, place, 1)
    and grid.is_beside(held, place, 2)

  unfold grid.located(place).visits(grid.located(held).key)
  move_tells_cell(grid, held, place, false, false, false)
  move_tells_cell(grid, held, place, true, false, false)
  move_tells_cell(grid, held, place, false, true, false)
  move_tells_cell(grid, held, place, true, true, false)
  move_tells_cell(grid, held, place, false, false, true)
  move_tells_cell(grid, held, place, true, false, true)
  move_tells_cell(grid, held, place, false, true, true)
  move_tells_cell(grid, held, place, true, true, true)
}

// How many cells the held place is from the one that's searched.
spec fn Grid.cells_apart(self, held: Place, place: Place, axis: Int, is_moved: Bool) -> Int {
  require 0 <= axis < 3

  @cell(place, axis) + (if is_moved { @side(place, axis) } else { 0 }) - @cell(held, axis)
}

spec fn Along.moved(self, is_moved: Bool) -> Int {
  @key + if is_moved { @step } else { 0 }
}

proof fn keys_differ_by_cells(grid: Grid, held: Place, place: Place, axis: Int, is_moved: Bool) {
  require grid.has(held),
    grid.has(place),
    0 <= axis < 3,
    not is_moved or grid.along(place, axis).is_near_side

  spec apart = grid.cells_apart(held, place, axis, is_moved)
  claim -grid.cells(axis) <= apart <= grid.cells(axis)
  claim (
    grid.along(place, axis).moved(is_moved) - grid.along(held, axis).key
      - apart * grid.divisions[axis].stride
  ) % (1 << 32) == 0

  along_is_exact(grid, held, axis)
  along_is_exact(grid, place, axis)
}

proof fn move_tells_cell(grid: Grid, held: Place, place: Place, x: Bool, y: Bool, z: Bool) {
  require grid.has(held), grid.has(place), grid.surely != 0

  claim if grid.located(place).moves_to(grid.located(held).key, x, y, z) {
    grid.is_beside(held, place, 0)
      and grid.is_beside(held, place, 1)
      and grid.is_beside(held, place, 2)
  } by {
    unfold grid.located(place)
    unfold grid.located(held)
    sides_are_kept(grid.along(place, 0), grid.along(place, 1), grid.along(place, 2))
    keys_differ_by_cells(grid, held, place, 0, x)
    keys_differ_by_cells(grid, held, place, 1, y)
    keys_differ_by_cells(grid, held, place, 2, z)
    only_one_cell_has_a_key(
      [
        grid.cells_apart(held, place, 0, x),
        grid.cells_apart(held, place, 1, y),
        grid.cells_apart(held, place, 2, z),
      ],
      [grid.cells(0), grid.cells(1), grid.cells(2)],
      [grid.divisions[0].stride, grid.divisions[1].stride, grid.divisions[2].stride],
    )
  }
}

proof fn only_one_cell_has_a_key(apart: [Int; 3], cells: [Int; 3], strides: [Key; 3]) {
  require -cells[0] <= apart[0] <= cells[0],
    -cells[1] <= apart[1] <= cells[1],
    -cells[2] <= apart[2] <= cells[2]
  require are_distinct(cells[0], cells[1], cells[2], strides[0], strides[1], strides[2])
  require (apart[0] * strides[0] + apart[1] * strides[1] + apart[2] * strides[2]) % (1 << 32) == 0

  claim apart[0] == 0 and apart[1] == 0 and apart[2] == 0
}

// The distance between Words.

// The number that's nearest to 0, of those that are a whole number of periods from the gap.
spec fn wrapped(gap: Int, period: Int) -> Int {
  if period == 1024 {
    (gap + 512 + (1 << 32)) % 1024 - 512
  } else {
    (gap + 2048 + (1 << 32)) % 4096 - 2048
  }
}

proof fn distance_is_wrapped(grid: Grid, held: Place, place: Place) {
  require grid.has(held), grid.has(place)

  claim grid.distance(grid.word(held), place) == squared_length(
    wrapped(grid.gap(held, place, 0), 1024),
    wrapped(grid.gap(held, place, 1), 1024),
    wrapped(grid.gap(held, place, 2), 4096),
  )

  prove every axis in 0..3 {
    grid.along(held, axis).position - grid.along(place, axis).position
      == grid.gap(held, place, axis)
  } by {
    along_is_exact(grid, held, axis)
    along_is_exact(grid, place, axis)
  }

  words_wrap(
    grid.along(held, 0),
    grid.along(held, 1),
    grid.along(held, 2),
    grid.along(place, 0),
    grid.along(place, 1),
    grid.along(place, 2),
  )
}

proof fn words_wrap(a: Along, b: Along, c: Along, x: Along, y: Along, z: Along) {
  spec word = word_of(Located.of(a, b, c).plan, Located.of(a, b, c).height)
  spec plan = Located.of(x, y, z).plan
  spec height = Located.of(x, y, z).height
  claim word_distance(word, plan, height) == squared_length(
    wrapped(a.position - x.position, 1024),
    wrapped(b.position - y.position, 1024),
    wrapped(c.position - z.position, 4096),
  )

  across = (low_half(word) -% low_half(plan)) >> 6
  along = (high_half(word) -% high_half(plan)) >> 6
  up = (low_half(joined_height(word)) -% low_half(height)) >> 4
  prove across == wrapped(a.position - x.position, 1024) by bits
  prove along == wrapped(b.position - y.position, 1024) by bits
  prove up == wrapped(c.position - z.position, 4096) by bits
  prove (high_half(joined_height(word)) -% high_half(height)) >> 4 == 0 by bits
}

// A cell and its surroundings are too small for a far place to look like a near one.
proof fn nothing_wraps(grid: Grid, held: Place, place: Place, axis: Int, period: Int) {
  spec gap = grid.gap(held, place, axis)

  require grid.has(held),
    grid.has(place),
    0 <= axis < 3,
    period == if axis == 2 { 4096 } else { 1024 }
  require grid.is_beside(held, place, axis),
    wrapped(gap, period) * wrapped(gap, period) < grid.surely

  claim wrapped(gap, period) == gap

  prove grid.divides(axis)
  along_is_exact(grid, held, axis)
  along_is_exact(grid, place, axis)
  if grid.dropped_bits == 23 {
    prove -128 < gap < 128
  } else {
    Division { scale, margin, .. } = grid.divisions[axis]
    most = widest_cell(axis) + max_word_reach
    prove -185 < wrapped(gap, period) < 185
    prove grid.scaled(held, axis) - grid.scaled(place, axis) == gap * scale
    prove margin <= max_word_reach * scale
    prove -most <= gap <= most
  }
}

proof fn limits_are_safe(grid: Grid, held: Place, place: Place) {
  require grid.has(held), grid.has(place)

  spec squared =
    squared_length(grid.gap(held, place, 0), grid.gap(held, place, 1), grid.gap(held, place, 2))
  claim if squared < grid.surely { grid.lattice.crowds(held, place, grid.reach) }
  claim if grid.lattice.crowds(held, place, grid.reach) { squared < grid.possibly }

  (x, y, z) = (grid.gap(held, place, 0), grid.gap(held, place, 1), grid.gap(held, place, 2))
  (a, b, c) = (
    grid.lattice.gap(held, place, 0),
    grid.lattice.gap(held, place, 1),
    grid.lattice.gap(held, place, 2),
  )

  // Dropping bits changes each gap by less than a unit, and so the distance by less than two.
  prove every axis in 0..3 {
    (
      grid.gap(held, place, axis) * (1 << grid.dropped_bits) - grid.lattice.gap(held, place, axis)
    ).abs() < 1 << grid.dropped_bits
  } by {
    gap_is_rounded(grid, held, place, axis)
  }

  if grid.dropped_bits > 0 {
    (unit, radius, root) =
      (1 << grid.dropped_bits, radius_of(grid.reach, grid.dropped_bits), grid.reach.squared.isqrt())
    if squared < grid.surely {
      lattices.near_in_units(x, y, z, a, b, c, unit, radius - 2, root)
    }

    if squared_length(a, b, c) < grid.reach.squared {
      near_in_steps(x, y, z, a, b, c, unit, radius + 1, root + 1)
    }
  }
}

// The same as `near_in_units`, the other way around.
proof fn near_in_steps(
  x: Int,
  y: Int,
  z: Int,
  a: Int,
  b: Int,
  c: Int,
  unit: Int,
  radius: Int,
  steps: Int,
) {
  require -unit < x * unit - a < unit, -unit < y * unit - b < unit, -unit < z * unit - c < unit
  require 0 <= steps <= radius * unit, squared_length(a, b, c) < steps * steps

  claim squared_length(x, y, z) < (radius + 2) * (radius + 2)

  lattices.rounding_moves_little(a, b, c, x * unit, y * unit, z * unit, unit, radius * unit)
}
