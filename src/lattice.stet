// Scanners write a fixed number of decimals, and a site is small, so a scan's points usually lie on
// a lattice that one 64-bit word can address. Nothing is rounded: a point that's off it has no
// place.
must only panic explicitly

part proofs/lattice

import cpu/simd512
import ./decimal { Billionths }
import ./geometry { Point, Spacing }

// With more, a squared distance could overflow.
const max_axis_bits = 30

// In a file or a batch, places are little-endian words.
pub const place_bytes = 8

// A point's three positions, which count steps from the lattice's corner.
pub type Place = u64
pub type Position = Int where 0 <= it < 1 << max_axis_bits
pub type Decimals = Int where 0 <= it <= 9

pub type Corner = Int where -decimal.limit - (1 << max_axis_bits) <= it <= decimal.limit
type Bits = Int where 0 <= it <= max_axis_bits
type Shift = Int where 0 <= it <= 2 * max_axis_bits

// `corner` is the coordinate of position 0, in steps. `shift` is where the position is in a Place.
pub data Axis { corner: Corner, last: Position, shift: Shift }

// A step is 1 in the last of the decimals.
pub type Lattice { pub readonly decimals: Decimals, pub readonly axes: [Axis; 3] }
  // The positions fill a Place, and don't overlap.
  claim @axes[0].spans(0, @axes[1].shift)
  claim @axes[1].spans(@axes[1].shift, @axes[2].shift)
  claim @axes[2].spans(@axes[2].shift, 64)

spec fn Axis.spans(self, from: Int, to: Int) -> Bool {
  @shift == from and 0 <= to - from <= max_axis_bits and @last == (1 << (to - from)) - 1
}

// The box that some places are in.
pub data Bounds { low: [Position; 3] = [(1 << max_axis_bits) - 1; 3], high: [Position; 3] = [0; 3] }

// A spacing, in a lattice's terms. Two places crowd each other if their squared distance is below
// `squared`, and then they're at most `steps` apart along each axis.
pub type Reach { pub readonly squared: Int, pub readonly steps: Position }
  claim 1 <= @squared <= 1 << 62 and @steps * @steps < @squared
  claim @squared <= (@steps + 1) * (@steps + 1) or @steps == (1 << max_axis_bits) - 1

// Returns the coarsest lattice that has these points, with as much room around them as will fit.
pub fn Lattice.around(points: [Point]) -> Lattice? {
  claim if result is some(lattice) {
    every point in points { lattice.has(point) }
  }

  decimals = decimals_of(points)
  (x_low, x_span) = try extent(points, 0, decimals)
  (y_low, y_span) = try extent(points, 1, decimals)
  (z_low, z_span) = try extent(points, 2, decimals)
  [x_bits, y_bits, z_bits] = try share_bits([x_span, y_span, z_span])
  Lattice {
    decimals,
    axes: [
      Axis.centered(x_low, x_span, x_bits, 0),
      Axis.centered(y_low, y_span, y_bits, x_bits),
      Axis.centered(z_low, z_span, z_bits, x_bits + y_bits),
    ],
  }
}

spec fn is_whole(point: Point, decimals: Decimals) -> Bool {
  every at in 0..3 { coordinates(point)[at] % step_of(decimals) == 0 }
}

fn decimals_of(points: [Point]) -> Decimals {
  claim every point in points { is_whole(point, result) }

  var decimals: Decimals = 0
  for at, point in points {
    invariant every earlier in points[..at] { is_whole(earlier, decimals) }

    while coordinates(point).any(length => length % step_of(decimals) != 0) {
      invariant every earlier in points[..at] { is_whole(earlier, decimals) }

      decimals += 1
    }
  }

  decimals
}

// Returns the lowest coordinate along an axis, and how far the others go beyond it, in steps.
fn extent(points: [Point], axis: Int, decimals: Decimals) -> (Billionths, Position)? {
  require 0 <= axis < 3
  claim if result is some((low, span)) {
    every point in points {
      low <= coordinates(point)[axis] / step_of(decimals) <= low + span
    }
  }

  lengths = points.map(point => Billionths(coordinates(point)[axis] / step_of(decimals)))
  low = try lengths.min()
  (low, try Position.of((try lengths.max()) - low))
}

// Gives each axis the bits that its span needs, and the rest to those that have the fewest.
fn share_bits(spans: [Position; 3]) -> [Bits; 3]? {
  claim if result is some(bits) {
    bits[0] + bits[1] + bits[2] == 64 and every at in 0..3 { spans[at] < 1 << bits[at] }
  }

  [x, y, z] = per_axis(spans, span => Bits(u64(span).bit_width()))
  if x + y + z > 64 { return none }

  var bits = [x, y, z]
  while bits[0] + bits[1] + bits[2] < 64 {
    fewest = if bits[0] <= min(bits[1], bits[2]) { 0 } else if bits[1] <= bits[2] { 1 } else { 2 }
    bits[fewest] += 1
  }

  bits
}

fn Axis.centered(low: Billionths, span: Position, bits: Bits, shift: Shift) -> Axis {
  require span < 1 << bits

  last = (1 << bits) - 1
  Axis { corner: low - (last - span) / 2, last, shift }
}

// The places in a file or a batch.
pub spec fn places_in(bytes: [u8]) -> [Place] {
  opaque

  claim result.size == bytes.size / place_bytes
  claim every at in 0..result.size { result[at] == bytes.load_le64(at * place_bytes) }

  range_list(0, bytes.size / place_bytes).map(at => bytes.load_le64(at * place_bytes))
}

pub inline fn per_axis<T: Plain, U: Plain>(items: [T; 3], f: fn(T) -> U) -> [U; 3] {
  [f(items[0]), f(items[1]), f(items[2])]
}

inline fn coordinates(point: Point) -> [Billionths; 3] { [point.x, point.y, point.z] }

const steps: [Int; 10] = [
  1_000_000_000, 100_000_000, 10_000_000, 1_000_000, 100_000, 10_000, 1000, 100, 10, 1,
]

// In billionths.
pub inline fn step_of(decimals: Decimals) -> Int { steps[decimals] }

spec fn Axis.has(self, length: Int, step: Int) -> Bool {
  require step > 0

  length % step == 0 and 0 <= length / step - @corner <= @last
}

pub spec fn Lattice.has(self, point: Point) -> Bool {
  every at in 0..3 { @axes[at].has(coordinates(point)[at], step_of(@decimals)) }
}

// Says whether a place stands for exactly this point.
pub spec fn Lattice.is_at(self, place: Place, point: Point) -> Bool {
  every at in 0..3 {
    (@axes[at].corner + @axes[at].position(place)) * step_of(@decimals) == coordinates(point)[at]
  }
}

pub fn Lattice.place_of(self, point: Point) -> Place? {
  claim (result is not none) == @has(point)
  claim if result is some(place) { @is_at(place, point) }

  step = step_of(@decimals)
  x = try @axes[0].position_at(point.x, step)
  y = try @axes[1].position_at(point.y, step)
  z = try @axes[2].position_at(point.z, step)
  @place_at(x, y, z)
}

inline fn Axis.position_at(self, length: Billionths, step: Int) -> Position? {
  require step > 0
  claim (result is not none) == @has(length, step)
  claim if result is some(position) { position <= @last and (@corner + position) * step == length }

  position = length / step - @corner
  if length % step == 0 and 0 <= position <= @last { position } else { none }
}

pub inline fn Lattice.place_at(self, x: Position, y: Position, z: Position) -> Place {
  proved require x <= @axes[0].last, y <= @axes[1].last, z <= @axes[2].last
  claim @axes[0].position(result) == x by bits
  claim @axes[1].position(result) == y by bits
  claim @axes[2].position(result) == z by bits

  u64(x) | (u64(y) <<% @axes[1].shift) | (u64(z) <<% @axes[2].shift)
}

inline fn Axis.mask(self) -> u64 { u64(@last) <<% @shift }

pub inline fn Axis.position(self, place: Place) -> Position {
  Position((place >> @shift) & u64(@last))
}

// The same, for vector code that works in 32 bits.
pub inline fn Axis.narrow_position(self, place: Place) -> u32 {
  claim result == @position(place)

  u32.wrap(place >> @shift) & u32(@last)
}

// Returns a place's positions, as a point that's measured in steps.
pub inline fn Lattice.in_steps(self, place: Place) -> Point {
  Point { x: @axes[0].position(place), y: @axes[1].position(place), z: @axes[2].position(place) }
}

pub inline fn Lattice.squared_distance(self, a: Place, b: Place) -> Int {
  claim result == squared_length(@gap(a, b, 0), @gap(a, b, 1), @gap(a, b, 2))

  x = @axes[0].position(a) - @axes[0].position(b)
  y = @axes[1].position(a) - @axes[1].position(b)
  z = @axes[2].position(a) - @axes[2].position(b)
  x * x + y * y + z * z
}

// How far `a` is beyond `b` along an axis, in steps.
pub spec fn Lattice.gap(self, a: Place, b: Place, axis: Int) -> Int {
  require 0 <= axis < 3

  @axes[axis].position(a) - @axes[axis].position(b)
}

pub spec fn squared_length(x: Int, y: Int, z: Int) -> Int { x * x + y * y + z * z }

pub spec fn Lattice.crowds(self, a: Place, b: Place, reach: Reach) -> Bool {
  opaque
  squared_length(@gap(a, b, 0), @gap(a, b, 1), @gap(a, b, 2)) < reach.squared
}

pub spec fn Lattice.any_crowds(self, held: [Place], place: Place, reach: Reach) -> Bool {
  any other in held { @crowds(other, place, reach) }
}

// Says whether `picks` are the positions of the offered places that a set has to accept, if it has
// the held ones already.
pub spec fn Lattice.thins(
  self,
  held: [Place],
  offered: [Place],
  picks: [u32],
  reach: Reach,
) -> Bool {
  @are_spaced(held, offered, picks, reach)
    and every at in 0..offered.size { @gives_way(held, offered, picks, at, reach) }
}

// The picks are in order, and none is crowded by a held place or by another.
pub spec fn Lattice.are_spaced(
  self,
  held: [Place],
  offered: [Place],
  picks: [u32],
  reach: Reach,
) -> Bool {
  (every pick in picks {
    pick < offered.size and not @any_crowds(held, offered[pick], reach)
  })
    and every k in 0..picks.size {
      every j in 0..k {
        picks[j] < picks[k] and not @crowds(offered[picks[j]], offered[picks[k]], reach)
      }
    }
}

// The place at `at` is picked, or is crowded by a held place or by a pick that's ahead of it.
pub spec fn Lattice.gives_way(
  self,
  held: [Place],
  offered: [Place],
  picks: [u32],
  at: Int,
  reach: Reach,
) -> Bool {
  require 0 <= at < offered.size

  @any_crowds(held, offered[at], reach)
    or any pick in picks { pick <= at and @crowds(offered[pick], offered[at], reach) }
}

// The spacing doesn't have to be a whole number of steps.
pub fn Lattice.reach(self, spacing: Spacing) -> Reach {
  step = step_of(@decimals)
  squared = (i128(spacing) * spacing - 1) / (step * step) + 1

  // No two places are as far apart as these limits.
  Reach {
    squared: Int(min(squared, 1 << 62)),
    steps: min((spacing - 1) / step, (1 << max_axis_bits) - 1),
  }
}

// Comparing whole steps gives the exact answer, even for a spacing that's between two of them.
pub proof fn reach_is_exact(lattice: Lattice, spacing: Spacing, squared_steps: Int) {
  require 0 <= squared_steps < 1 << 62

  claim (squared_steps < lattice.reach(spacing).squared)
    == (squared_steps * (step_of(lattice.decimals) * step_of(lattice.decimals)) < spacing * spacing)
}

// Measuring two places gives the exact answer for their points.
pub proof fn places_crowd_as_points_do(
  lattice: Lattice,
  spacing: Spacing,
  a: Point,
  b: Point,
  place_a: Place,
  place_b: Place,
) {
  require lattice.is_at(place_a, a), lattice.is_at(place_b, b)

  claim lattice.crowds(place_a, place_b, lattice.reach(spacing))
    == (geometry.squared_distance(a, b) < spacing * spacing)

  x = lattice.gap(place_a, place_b, 0)
  y = lattice.gap(place_a, place_b, 1)
  z = lattice.gap(place_a, place_b, 2)
  reach_is_exact(lattice, spacing, squared_length(x, y, z))
}

pub spec fn Bounds.has(self, place: Place, lattice: Lattice) -> Bool {
  every at in 0..3 { @low[at] <= lattice.axes[at].position(place) <= @high[at] }
}

pub spec fn Bounds.has_all(self, places: [Place], lattice: Lattice) -> Bool {
  every place in places { @has(place, lattice) }
}

pub simd fn Lattice.bounds(self, places: [Place]) -> Bounds {
  claim result.has_all(places, self)

  simd512.enable()
  masks = per_axis(@axes, axis => axis.mask())
  var least = copy masks, most = [u64(0); 3]
  for place in places {
    invariant every at in 0..3 {
      least[at] & masks[at] == least[at] and most[at] & masks[at] == most[at]
    }

    for at in 0..3 {
      (least[at], most[at]) = (min(least[at], place & masks[at]), max(most[at], place & masks[at]))
    }
  }

  if places.is_empty() { return Bounds {} }
  prove every place in places {
    every at in 0..3 {
      @axes[at].position(least[at]) <= @axes[at].position(place) <= @axes[at].position(most[at])
    }
  } by {
    masking_keeps_order(@axes[0], least[0], place, most[0])
    masking_keeps_order(@axes[1], least[1], place, most[1])
    masking_keeps_order(@axes[2], least[2], place, most[2])
  }

  Bounds {
    low: per_axis([0, 1, 2], at => @axes[at].position(least[at])),
    high: per_axis([0, 1, 2], at => @axes[at].position(most[at])),
  }
}

pub fn Bounds.add(edit self, other: Bounds) {
  claim every at in 0..3 {
    @low[at] == min((old @low)[at], other.low[at])
      and @high[at] == max((old @high)[at], other.high[at])
  }

  for axis in 0..3 {
    @low[axis] = min(@low[axis], other.low[axis])
    @high[axis] = max(@high[axis], other.high[axis])
  }
}
