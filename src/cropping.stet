// Leaves out the packed lines that are outside an area, without unpacking them.
must only panic explicitly

import ./area { Area }
import ./lattice { Bounds, Lattice, Place, step_of }
import ./packing { Entries }

// The first and last positions that are inside an area. They may be beyond the lattice's own, and
// if the area is between two steps, the first is after the last.
data Frame { west: Int, south: Int, east: Int, north: Int }

fn Frame.of(area: Area, lattice: Lattice) -> Frame {
  step = step_of(lattice.decimals)
  Frame {
    west: area.west.ceil_div(step) - lattice.axes[0].corner,
    south: area.south.ceil_div(step) - lattice.axes[1].corner,
    east: area.east.floor_div(step) - lattice.axes[0].corner,
    north: area.north.floor_div(step) - lattice.axes[1].corner,
  }
}

inline fn Frame.has(self, place: Place, lattice: Lattice) -> Bool {
  (x, y) = (lattice.axes[0].position(place), lattice.axes[1].position(place))
  (@west <= x) & (x <= @east) & (@south <= y) & (y <= @north)
}

fn Frame.covers(self, bounds: Bounds) -> Bool {
  @west <= bounds.low[0]
    and bounds.high[0] <= @east
    and @south <= bounds.low[1]
    and bounds.high[1] <= @north
}

// Returns the bounds of what's left.
pub fn crop(edit entries: Entries, lattice: Lattice, area: Area) -> Bounds {
  require entries.places.size == entries.tags.size

  // Without this, an area that has the whole site would be slower than none.
  (frame, bounds) = (Frame.of(area, lattice), lattice.bounds(entries.places))
  if frame.covers(bounds) { return bounds }

  var kept = 0
  for at in 0..entries.places.size {
    place = entries.places[at]
    (entries.places[kept], entries.tags[kept]) = (place, entries.tags[at])
    kept += Int(frame.has(place, lattice))
  }

  entries.places.truncate(kept)
  entries.tags.truncate(kept)
  lattice.bounds(entries.places)
}
