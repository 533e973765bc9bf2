// What a run's headings have to say, so that its points are all read with their axes in one order.
// If a file's columns are chosen, xyz has already refused any heading that disagrees with them.
must only panic explicitly

import ./area { Area }
import ./point_file { BadInput, Opening }
import ./xyz { AxisOrder, BadLine, Columns, Heading, Problem }

pub type Rule =
  | agree(AxisOrder?)  // each has to say what the first did
  | in_order(Problem)  // each has to say x, y, z, or else this is what's wrong

// What the rule needs to know of the markers, which are read before any scan is opened.
pub data MarkerFile {
  name: Text,
  has_own_columns: Bool,  // whether they were chosen apart from the scans'
  opening: Opening,
  headings: List<Heading> = [],
}

// Under any other order, an area would be cut from the wrong columns.
fn rule_for_area(area: Area?) -> Rule? { area.map(_ => Rule.in_order(:area_axes)) }

// An area's rule doesn't depend on the scans, so markers that break it are refused at once.
pub fn MarkerFile.add_headings(edit self, found: [Heading], area: Area?) {
  if rule_for_area(area) is some(rule) { _ = rule.check(@name, found) }
  @headings.extend(found)
}

// Returns the rule that the scans' headings have to follow, or fails if the markers' break it.
// `scans` is how the scans open, as joined.
pub fn rule_for_scans(area: Area?, markers: MarkerFile?, scans: Opening) -> Rule {
  if rule_for_area(area) is some(rule) { return rule }
  file = markers else return :agree(none)

  // Their coordinates are put in the scans' columns, easting first.
  if file.has_own_columns { return :in_order(:other_axes) }

  // Points that have no heading above them are taken for x, y, z.
  are_both_headed = file.opening.axes is not none and scans.axes is not none
  rule = if are_both_headed { Rule.agree(none) } else { Rule.in_order(:unmatched_axes) }
  rule.check(file.name, file.headings)
}

// Checks some headings of the file that has this name, and returns the rule for later ones.
pub fn Rule.check(self, name: Str, found: [Heading]) -> Rule {
  first = found.first() else return self
  (wanted, problem) = match self {
    :agree(earlier) => (earlier else first.axes, Problem.other_axes)
    :in_order(problem) => (xyz.east_north_up, problem)
  }

  if found.first_where(heading => heading.axes != wanted) is some(wrong) {
    fail BadInput { name, line: BadLine { number: wrong.line_number, problem } }
  }

  if self is :agree(_) { :agree(wanted) } else { self }
}

// Returns what every heading of the scans has to say, so far as that's known before they're read.
// The quick way reads them in no order, so it gives up on any other, and leaves that to `check`.
// `first_axes` is the first that a file opens with.
pub fn Rule.expected_axes(self, columns: Columns?, first_axes: AxisOrder?) -> AxisOrder? {
  if columns is none and self is :agree(earlier) { return earlier else first_axes }
  xyz.east_north_up
}
