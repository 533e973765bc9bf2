// Leaves out the packed lines that are outside an area, without unpacking them.
must only panic explicitly

import ./area { Area, is_inside }
import ./geometry { Point }
import ./lattice { Bounds, Lattice, Place, step_of }
import ./packing { Entries }

// The first and last positions that are inside an area. They may be beyond the lattice's own, and
// if the area is between two steps, the first is after the last.
data Frame { west: Int, south: Int, east: Int, north: Int }

spec fn coordinate_of(place: Place, lattice: Lattice, axis: Int) -> Int {
  require 0 <= axis < 3

  (lattice.axes[axis].corner + lattice.axes[axis].position(place)) * step_of(lattice.decimals)
}

pub spec fn is_place_inside(place: Place, lattice: Lattice, area: Area) -> Bool {
  opaque
  is_inside(coordinate_of(place, lattice, 0), coordinate_of(place, lattice, 1), area)
}

// A place is inside just when its point is.
pub proof fn places_are_inside_as_points_are(
  lattice: Lattice,
  area: Area,
  place: Place,
  point: Point,
) {
  require lattice.is_at(place, point)

  claim is_place_inside(place, lattice, area) == area.has(point)
}

// Where the places that are inside are in the list.
pub spec fn indexes_inside(places: [Place], lattice: Lattice, area: Area) -> [Int] {
  range_list(0, places.size).filter(at => is_place_inside(places[at], lattice, area))
}

fn Frame.of(area: Area, lattice: Lattice) -> Frame {
  claim every place: Place {
    result.has(place, lattice) == is_place_inside(place, lattice, area)
  }

  step = step_of(lattice.decimals)
  Frame {
    west: area.west.ceil_div(step) - lattice.axes[0].corner,
    south: area.south.ceil_div(step) - lattice.axes[1].corner,
    east: area.east.floor_div(step) - lattice.axes[0].corner,
    north: area.north.floor_div(step) - lattice.axes[1].corner,
  }
}

inline fn Frame.has(self, place: Place, lattice: Lattice) -> Bool {
  (x, y) = (lattice.axes[0].position(place), lattice.axes[1].position(place))
  (@west <= x) & (x <= @east) & (@south <= y) & (y <= @north)
}

fn Frame.covers(self, bounds: Bounds) -> Bool {
  @west <= bounds.low[0]
    and bounds.high[0] <= @east
    and @south <= bounds.low[1]
    and bounds.high[1] <= @north
}

// Returns the bounds of what's left.
pub fn crop(edit entries: Entries, lattice: Lattice, area: Area) -> Bounds {
  require entries.places.size == entries.tags.size
  spec inside = indexes_inside(old entries.places, lattice, area)
  claim entries.places == inside.map(at => (old entries.places)[at])
  claim entries.tags == inside.map(at => (old entries.tags)[at])
  claim result.has_all(entries.places, lattice)

  // Without this, an area that has the whole site would be slower than none.
  (frame, bounds) = (Frame.of(area, lattice), lattice.bounds(entries.places))
  if frame.covers(bounds) { return bounds }

  var kept = 0
  for at in 0..entries.places.size {
    place = entries.places[at]
    (entries.places[kept], entries.tags[kept]) = (place, entries.tags[at])
    kept += Int(frame.has(place, lattice))
  }

  entries.places.truncate(kept)
  entries.tags.truncate(kept)
  lattice.bounds(entries.places)
}
