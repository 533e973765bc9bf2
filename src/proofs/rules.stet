part of rules

import ../lattice as lattices

proof fn accepted_are_offered(held: [Point], rows: [Row], spacing: Spacing) {
  claim every row in accepted(held, rows, spacing) { rows.has(row) }

  if rows.size > 0 { accepted_are_offered(held, rows[..rows.size - 1], spacing) }
}

proof fn accepted_are_spaced(
  held: [Row],
  rows: [Row],
  spacing: Spacing,
  marker_count: Int,
  finer: Spacing,
) {
  require is_spaced(held, marker_count, finer), finer <= spacing

  claim is_spaced(held + accepted(points_of(held), rows, spacing), marker_count, finer)

  if rows.last() is some(last) {
    earlier = accepted(points_of(held), rows[..rows.size - 1], spacing)
    set = held + earlier
    accepted_are_spaced(held, rows[..rows.size - 1], spacing, marker_count, finer)
    prove points_of(set) == points_of(held) + points_of(earlier)
  }
}

proof fn last_is_covered(held: [Row], rows: [Row], spacing: Spacing) {
  require rows.size > 0

  spec last = rows[rows.size - 1]
  claim any row in held + accepted(points_of(held), rows, spacing) {
    is_close(row.point, last.point, spacing)
  }

  prove is_close(last.point, last.point, spacing)
}

proof fn measures_agree(
  lattice: Lattice,
  spacing: Spacing,
  places: [Place],
  points: [Point],
  other_places: [Place],
  others: [Point],
) {
  require are_places_of(lattice, places, points), are_places_of(lattice, other_places, others)

  claim every a in 0..points.size {
    every b in 0..others.size {
      lattice.crowds(places[a], other_places[b], lattice.reach(spacing))
        == is_close(points[a], others[b], spacing)
    }
  } by {
    lattices.places_crowd_as_points_do(
      lattice,
      spacing,
      points[a],
      others[b],
      places[a],
      other_places[b],
    )
  }
}

spec fn gives_way(held: [Point], rows: [Row], picks: [u32], at: Int, spacing: Spacing) -> Bool {
  require 0 <= at < rows.size

  any_is_close(held, rows[at].point, spacing) or any pick in picks {
    pick <= at and is_close(rows[pick].point, rows[at].point, spacing)
  }
}

// The rules leave no choice. The first `count` picks are those of the rows before `end`.
proof fn only_one_choice(
  held: [Point],
  rows: [Row],
  picks: [u32],
  spacing: Spacing,
  end: Int,
  count: Int,
) {
  require every pick in picks {
    pick < rows.size and not any_is_close(held, rows[pick].point, spacing)
  }

  require every k in 0..picks.size {
    every j in 0..k {
      picks[j] < picks[k] and not is_close(rows[picks[j]].point, rows[picks[k]].point, spacing)
    }
  }

  require every at in 0..rows.size { gives_way(held, rows, picks, at, spacing) }
  require 0 <= end <= rows.size,
    0 <= count <= picks.size,
    every k in 0..picks.size { (picks[k] < end) == (k < count) }
  decreases end

  claim are_picked(accepted(held, rows[..end], spacing), rows, picks[..count])

  if end > 0 {
    is_picked = count > 0 and picks[count - 1] == end - 1
    before = count - Int(is_picked)
    earlier = accepted(held, rows[..end - 1], spacing)
    only_one_choice(held, rows, picks, spacing, end - 1, before)
    prove every k in 0..before { points_of(earlier)[k] == rows[picks[k]].point }
    prove gives_way(held, rows, picks, end - 1, spacing)
  }
}
