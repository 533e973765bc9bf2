// What the tool should print. It's spelled out here, apart from the code that prints it.
import server/scenarios { CommandResult }

pub fn failure(message: Str) -> CommandResult {
  CommandResult { exit_code: 1, stderr: "thin: {message}\n" }
}

pub fn empty_warning(name: Str) -> Text { "thin: {name}: no points were found in it\n" }

pub fn cut_warning(name: Str) -> Text {
  "thin: {name}: the last line has no ending, so the scan may be cut short\n"
}

// What can be wrong with a point's line.
pub const too_few = "expected three columns: x, y and z"
pub const not_a_number = "expected a number for each of x, y and z"
pub const not_in_columns = "expected a number in each of the chosen columns"
pub const no_priority = "expected a number in the priority's column"

// What can be wrong with a heading.
pub const not_first = "the coordinates have to be the first three columns"

pub const other_columns =
  "this heading disagrees with the chosen columns of easting, northing and height"

pub const other_axes =
  "this heading has its axes in another order than the markers' or an earlier one"

pub const area_axes =
  "with --area, a heading has to be in the order x, y, z, unless columns are chosen"

pub const unmatched_axes = "this heading isn't in the order x, y, z, and the markers and the scans "
  + "don't each start with one: columns can be chosen with --columns or --marker-columns"

// What can be wrong with an output folder that's already there.
pub const not_kept = "the sets can't take this folder's place with its group and permissions, "
  + "so name a new folder"
