// Scanners write a fixed number of decimals, and a site is small, so a scan's points usually lie on
// a lattice that one 64-bit word can address. Nothing is rounded: a point that's off it has no
// place.
import cpu/simd512
import ./decimal { Billionths }
import ./geometry { Point, Spacing }

// With more, a squared distance could overflow.
const max_axis_bits = 30

// In a file or a batch, places are little-endian words.
pub const place_bytes = 8

// A point's three positions, which count steps from the lattice's corner.
pub type Place = u64
pub type Position = Int where 0 <= it < 1 << max_axis_bits
pub type Decimals = Int where 0 <= it <= 9

type Bits = Int where 0 <= it <= max_axis_bits
type Shift = Int where 0 <= it <= 2 * max_axis_bits

// `corner` is the coordinate of position 0, in steps. `shift` is where the position is in a Place.
pub data Axis { corner: Int, last: Position, shift: Shift }

// A step is 1 in the last of the decimals.
pub data Lattice { decimals: Decimals, axes: [Axis; 3] }

// The box that some places are in.
pub data Bounds { low: [Position; 3] = [(1 << max_axis_bits) - 1; 3], high: [Position; 3] = [0; 3] }

// A spacing, in a lattice's terms. Two places crowd each other if their squared distance is below
// `squared`, and then they're at most `steps` apart along each axis.
pub data Reach { squared: Int, steps: Position }

// Returns the coarsest lattice that has these points, with as much room around them as will fit.
pub fn Lattice.around(points: [Point]) -> Lattice? {
  tested claim if result is some(lattice) {
    points.all(point => lattice.place_of(point) is not none)
  }

  var decimals: Decimals = 0
  for point in points {
    while coordinates(point).any(length => length % step_of(decimals) != 0) { decimals += 1 }
  }

  var lows = [0; 3], spans = [0; 3], bits = [0; 3]
  for axis in 0..3 {
    positions = points.map(point => coordinates(point)[axis] / step_of(decimals))
    lows[axis] = try positions.min()
    spans[axis] = (try positions.max()) - lows[axis]
    bits[axis] = try Bits.of(u64(spans[axis]).bit_width())
  }

  if bits.sum() > 64 { return none }
  while bits.sum() < 64 { bits[try bits.find_min_by(count => count)] += 1 }

  var axes = [Axis { corner: 0, last: 0, shift: 0 }; 3]
  for axis in 0..3 {
    last = (1 << bits[axis]) - 1
    axes[axis] = Axis {
      corner: lows[axis] - (last - spans[axis]) / 2,
      last,
      shift: bits[..axis].sum(),
    }
  }

  Lattice { decimals, axes }
}

pub inline fn per_axis<T: Plain, U: Plain>(items: [T; 3], f: fn(T) -> U) -> [U; 3] {
  [f(items[0]), f(items[1]), f(items[2])]
}

inline fn coordinates(point: Point) -> [Billionths; 3] { [point.x, point.y, point.z] }

const steps: [Int; 10] = [
  1_000_000_000, 100_000_000, 10_000_000, 1_000_000, 100_000, 10_000, 1000, 100, 10, 1,
]

// In billionths.
inline fn step_of(decimals: Decimals) -> Int { steps[decimals] }

pub fn Lattice.place_of(self, point: Point) -> Place? {
  step = step_of(@decimals)
  var place: Place = 0
  for at, length in coordinates(point) {
    axis = @axes[at]
    position = length / step - axis.corner
    if length % step != 0 or not (0 <= position <= axis.last) { return none }
    place |= u64(position) << axis.shift
  }

  place
}

pub inline fn Axis.position(self, place: Place) -> Position {
  Position((place >> @shift) & u64(@last))
}

pub inline fn Lattice.squared_distance(self, a: Place, b: Place) -> Int {
  x = @axes[0].position(a) - @axes[0].position(b)
  y = @axes[1].position(a) - @axes[1].position(b)
  z = @axes[2].position(a) - @axes[2].position(b)
  x * x + y * y + z * z
}

// The spacing doesn't have to be a whole number of steps.
pub fn Lattice.reach(self, spacing: Spacing) -> Reach {
  step = step_of(@decimals)
  squared = (i128(spacing) * spacing - 1) / (step * step) + 1

  // No two places are as far apart as these limits.
  Reach {
    squared: Int(min(squared, 1 << 62)),
    steps: min((spacing - 1) / step, (1 << max_axis_bits) - 1),
  }
}

// Comparing whole steps gives the exact answer, even for a spacing that's between two of them.
pub proof fn reach_is_exact(lattice: Lattice, spacing: Spacing, squared_steps: Int) {
  require 0 <= squared_steps < 1 << 62

  claim (squared_steps < lattice.reach(spacing).squared)
    == (squared_steps * (step_of(lattice.decimals) * step_of(lattice.decimals)) < spacing * spacing)
}

pub simd fn Lattice.bounds(self, places: [Place]) -> Bounds {
  simd512.enable()
  masks = per_axis(@axes, axis => u64(axis.last) << axis.shift)
  var least = copy masks, most = [u64(0); 3], bounds = Bounds {}
  for place in places {
    for at in 0..3 {
      (least[at], most[at]) = (min(least[at], place & masks[at]), max(most[at], place & masks[at]))
    }
  }

  if places.is_empty() { return bounds }
  for at, axis in @axes {
    (bounds.low[at], bounds.high[at]) = (axis.position(least[at]), axis.position(most[at]))
  }

  bounds
}

pub fn Bounds.add(edit self, other: Bounds) {
  for axis in 0..3 {
    @low[axis] = min(@low[axis], other.low[axis])
    @high[axis] = max(@high[axis], other.high[axis])
  }
}
