// The part of a site that's to be thinned.
must only panic explicitly

import ./decimal { Billionths }
import ./geometry { Point }

// Seen from above, it's a rectangle.
pub data Area { west: Billionths, south: Billionths, east: Billionths, north: Billionths }
  where west <= east and south <= north

pub Area is Shown {
  fn text(self) -> Text {
    [@west, @south, @east, @north]
      .map(edge => if edge < 0 { "-" + decimal.format(-edge) } else { decimal.format(edge) })
      .join(",")
  }
}

pub Area is FromText {
  misfit =
    "must be four coordinates, from the west and south up to the east and north, as in 0,0,50,40"

  fn read(text: Str) -> Area? {
    [some(west), some(south), some(east), some(north)] =
      text.split(',').map(word => edge_in(word)) else return none
    if west > east or south > north { return none }
    Area { west, south, east, north }
  }
}

fn edge_in(word: Str) -> Billionths? {
  decimal.parse(word) catch _ { none }
}

// The edges are inside, and height doesn't matter.
pub spec fn is_inside(easting: Int, northing: Int, area: Area) -> Bool {
  not (easting < area.west or easting > area.east or northing < area.south or northing > area.north)
}

pub inline fn Area.has(self, point: Point) -> Bool {
  claim result == is_inside(point.x, point.y, self)

  @west <= point.x <= @east and @south <= point.y <= @north
}
