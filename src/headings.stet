// What a run's headings have to say, so that its points are all read with their axes in one order.
must only panic explicitly

import ./xyz { AxisOrder, Problem }

pub type Rule =
  | unsettled          // they'll be checked once the rule is known
  | agree(AxisOrder?)  // each has to say what the first did
  | in_order(Problem)  // each has to say x, y, z, or else this is what's wrong

// Under any other order, an area would be cut from the wrong columns.
pub const for_area = Rule.in_order(:area_axes)

// Takes each heading in turn, and returns what's wrong with it.
pub fn Rule.check(edit self, axes: AxisOrder) -> Problem? {
  if self is :agree(none) { self = :agree(axes) }
  if (@expected() else axes) == axes { return none }
  if self is :in_order(problem) { problem } else { :other_axes }
}

// Returns what the next heading has to say, if that's known.
pub fn Rule.expected(self) -> AxisOrder? {
  match self {
    :unsettled => none
    :agree(axes) => axes
    :in_order(_) => xyz.east_north_up
  }
}
