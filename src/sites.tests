// Sites and places for the tests of the modules that search them. A step is one billionth.
import sim
import ./geometry { Point }
import ./lattice { Bounds, Lattice, Place, per_axis }

pub data Site { lattice: Lattice, bounds: Bounds }

pub fn point_at(at: [Int; 3]) -> Point { Point { x: at[0], y: at[1], z: at[2] } }

// Returns a site that has every position from 0 to `last`.
pub fn site_up_to(last: [Int; 3]) -> Site {
  corners = [point_at([1, 0, 0]), point_at([0; 3]), point_at(last)]
  lattice = Lattice.around(corners) else panic("they fit a word")
  Site { lattice, bounds: lattice.bounds(corners.filter_map(point => lattice.place_of(point))) }
}

pub fn Site.places(self, points: [Point]) -> List<Place> {
  points.map(point => @lattice.place_of(point) else panic("it's in the site"))
}

pub fn bytes_of(places: [Place]) -> List<u8> {
  var bytes = List<u8>()
  bytes.put_le64s(places, place => place)
  bytes
}

// Returns points at random, from 0 to `last` along each axis.
pub fn any_points(count: Size, last: [Int; 3]) -> List<Point> {
  List.filled_by(count, _ => point_at(per_axis(last, length => Sim.below(length + 1))))
}

// Returns a point that's within a step of one spacing from `center`, in any direction.
pub fn any_point_at_the_edge(center: [Int; 3], spacing: Int) -> Point {
  x = Sim.below(spacing + 1)
  y = Sim.below((spacing * spacing - x * x).isqrt() + 1)
  z = (spacing * spacing - x * x - y * y).isqrt() + Sim.below(2)
  turn = Sim.below(3)
  point_at(
    per_axis(
      [0, 1, 2],
      axis => center[axis] + (2 * Sim.below(2) - 1) * [x, y, z][(axis + turn) % 3],
    )
  )
}

// Returns the positions of the points that the spec accepts, after those that are `held`.
pub fn plainly_accepted(held: [Point], points: [Point], spacing: Int) -> List<u32> {
  var kept = copy held, positions = List<u32>()
  for at, point in points {
    if kept.any(other => geometry.crowds(other, point, spacing)) { continue }
    kept.push(point)
    positions.push(u32(at))
  }

  positions
}
