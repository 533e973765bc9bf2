// What the sets have to be, and the proof that they then keep the spec's promises. None of this is
// built. Each way through a scan is proved to accept what `accepted` does.
part proofs/rules

import ./area { Area, is_inside }
import ./geometry { Point, Spacing, any_is_close, is_close }
import ./lattice { Lattice, Place }
import ./xyz { Row }

pub spec fn points_of(rows: [Row]) -> [Point] { rows.map(row => row.point) }

// Takes each row in turn, unless a point that's held or was taken earlier is too close to it.
pub spec fn accepted(held: [Point], rows: [Row], spacing: Spacing) -> [Row] {
  last = rows.last() else return []
  earlier = accepted(held, rows[..rows.size - 1], spacing)
  if any_is_close(held + points_of(earlier), last.point, spacing) {
    earlier
  } else {
    earlier + [last]
  }
}

// The set for the last of these spacings. The scan's rows are in priority order.
pub spec fn set_of(markers: [Row], scan: [Row], spacings: [Spacing]) -> [Row] {
  finest = spacings.last() else return markers
  coarser = set_of(markers, scan, spacings[..spacings.size - 1])
  coarser + accepted(points_of(coarser), scan, finest)
}

// No two points are closer than the spacing, unless both are markers.
pub proof fn sets_are_spaced(markers: [Row], scan: [Row], spacings: [Spacing], spacing: Spacing) {
  require every each in spacings { each >= spacing }

  claim is_spaced(set_of(markers, scan, spacings), markers.size, spacing)

  if spacings.last() is some(finest) {
    coarser = set_of(markers, scan, spacings[..spacings.size - 1])
    sets_are_spaced(markers, scan, spacings[..spacings.size - 1], spacing)
    accepted_are_spaced(coarser, scan, finest, markers.size, spacing)
  }
}

pub spec fn is_spaced(set: [Row], marker_count: Int, spacing: Spacing) -> Bool {
  every later in max(marker_count, 0)..set.size {
    every earlier in 0..later { not is_close(set[earlier].point, set[later].point, spacing) }
  }
}

// There are no holes, and a point only gives way to a marker, a point of a coarser set, or a point
// that's ahead of it. A point that's retained is close to itself.
pub proof fn sets_have_no_holes(
  markers: [Row],
  scan: [Row],
  coarser: [Spacing],
  spacing: Spacing,
  at: Int,
) {
  require 0 <= at < scan.size

  claim any row in set_of(markers, scan, coarser + [spacing]) {
    is_close(row.point, scan[at].point, spacing)
      and (set_of(markers, scan, coarser).has(row) or scan[..at + 1].has(row))
  }

  held = set_of(markers, scan, coarser)
  blocks_can_be_split(points_of(held), scan[..at + 1], scan[at + 1..], spacing)
  accepted_are_offered(points_of(held), scan[..at + 1], spacing)
  last_is_covered(held, scan[..at + 1], spacing)
}

// Each set begins with every marker, and with every coarser set.
pub proof fn sets_are_nested(markers: [Row], scan: [Row], spacings: [Spacing], count: Int) {
  require 0 <= count <= spacings.size

  claim markers.is_prefix_of(set_of(markers, scan, spacings))
  claim set_of(markers, scan, spacings[..count]).is_prefix_of(set_of(markers, scan, spacings))

  if spacings.size > 0 {
    sets_are_nested(markers, scan, spacings[..spacings.size - 1], min(count, spacings.size - 1))
  }
}

// No point is invented or altered.
pub proof fn sets_invent_nothing(markers: [Row], scan: [Row], spacings: [Spacing]) {
  claim every row in set_of(markers, scan, spacings) { markers.has(row) or scan.has(row) }

  if spacings.last() is some(finest) {
    sets_invent_nothing(markers, scan, spacings[..spacings.size - 1])
    accepted_are_offered(
      points_of(set_of(markers, scan, spacings[..spacings.size - 1])),
      scan,
      finest,
    )
  }
}

// With an area, these rows are thinned in place of the scan's. Markers are never left out.
pub spec fn rows_in(scan: [Row], area: Area) -> [Row] {
  scan.filter(row => is_inside(row.point.x, row.point.y, area))
}

// Every scanned point inside the area is retained, or is too close to a point that is.
pub proof fn areas_have_no_holes(
  markers: [Row],
  scan: [Row],
  area: Area,
  coarser: [Spacing],
  spacing: Spacing,
  scanned: Row,
) {
  require scan.has(scanned), area.has(scanned.point)

  claim any row in set_of(markers, rows_in(scan, area), coarser + [spacing]) {
    is_close(row.point, scanned.point, spacing)
  }

  if rows_in(scan, area).find(scanned) is some(at) {
    sets_have_no_holes(markers, rows_in(scan, area), coarser, spacing, at)
  }
}

// A scanned point outside the area is in no set, and the sets are the same without it.
pub proof fn outside_points_take_no_place(
  markers: [Row],
  before: [Row],
  outside: Row,
  after: [Row],
  area: Area,
  spacings: [Spacing],
) {
  require not area.has(outside.point)

  spec set = set_of(markers, rows_in(before + [outside] + after, area), spacings)
  claim markers.has(outside) or not set.has(outside)
  claim set == set_of(markers, rows_in(before + after, area), spacings)

  sets_invent_nothing(markers, rows_in(before + after, area), spacings)
}

// An area that takes in everything gives the same sets as no area.
pub proof fn whole_area_changes_nothing(
  markers: [Row],
  scan: [Row],
  area: Area,
  spacings: [Spacing],
) {
  require every row in scan { area.has(row.point) }

  claim set_of(markers, rows_in(scan, area), spacings) == set_of(markers, scan, spacings)
}

// It makes no difference where a scan is cut into blocks or chunks.
pub proof fn blocks_can_be_split(held: [Point], first: [Row], second: [Row], spacing: Spacing) {
  spec taken = accepted(held, first, spacing)
  claim accepted(held, first + second, spacing)
    == taken + accepted(held + points_of(taken), second, spacing)

  if second.size > 0 {
    rest = second[..second.size - 1]
    blocks_can_be_split(held, first, rest, spacing)
    prove held + points_of(accepted(held, first + rest, spacing))
      == (held + points_of(taken)) + points_of(accepted(held + points_of(taken), rest, spacing))
  }
}

// Nor does it make any to leave out the rows that the held points crowd.
pub proof fn crowded_rows_can_go_first(held: [Point], rows: [Row], spacing: Spacing) {
  claim accepted(held, uncrowded(held, rows, spacing), spacing) == accepted(held, rows, spacing)

  if rows.last() is some(last) {
    rest = rows[..rows.size - 1]
    crowded_rows_can_go_first(held, rest, spacing)
  }
}

pub spec fn uncrowded(held: [Point], rows: [Row], spacing: Spacing) -> [Row] {
  rows.filter(row => not any_is_close(held, row.point, spacing))
}

// What the sieve picks from some rows' places is just what the plain way accepts of those rows.
pub proof fn both_ways_agree(
  lattice: Lattice,
  spacing: Spacing,
  held: [Point],
  rows: [Row],
  held_places: [Place],
  places: [Place],
  picks: [u32],
) {
  require are_places_of(lattice, held_places, held), are_places_of(lattice, places, points_of(rows))
  require lattice.thins(held_places, places, picks, lattice.reach(spacing))

  claim are_picked(accepted(held, rows, spacing), rows, picks)

  measures_agree(lattice, spacing, held_places, held, places, points_of(rows))
  measures_agree(lattice, spacing, places, points_of(rows), places, points_of(rows))

  only_one_choice(held, rows, picks, spacing, rows.size, picks.size)
}

pub spec fn are_places_of(lattice: Lattice, places: [Place], points: [Point]) -> Bool {
  places.size == points.size
    and every at in 0..places.size { lattice.is_at(places[at], points[at]) }
}

pub spec fn are_picked(chosen: [Row], rows: [Row], picks: [u32]) -> Bool {
  chosen.size == picks.size and every n in 0..picks.size { rows.get(picks[n]) == chosen[n] }
}
