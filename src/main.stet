// thin SCAN SPACING... --out FOLDER
import cli
import error
import io
import system
import ./decimal
import ./geometry { Spacing }
import ./joined_scan { Scan }
import ./point_file { BadInput, PointFile }
import ./priority { Priority }
import ./sets { SavedSet, Spacings }
import ./xyz { Column }

// Thins a scan into nested, evenly spaced sets of points, one for each spacing. Earlier lines
// have priority, unless an option names a column.
data Options {
  scan: cli.FileOrDash,  // a text file with a point on each line, as x y z, or - for standard input
  spacings: Words,       // the least distance between a set's points, in the scan's unit
  out: cli.File,         // the new folder to save the sets in
  markers: cli.File?,    // points that every set has to keep, written like the scan's
  // favor the points with the highest number in this column
  highest_first: Column?,
  lowest_first: Column?,  // favor those with the lowest number in it
} where highest_first is none or lowest_first is none, "choose --highest-first or --lowest-first"

type Words = List<Text> where it.size > 0

Options is cli.Cli {
  scan as "SCAN",
  spacings as "SPACING",
  out as "-o --out FOLDER",
  markers as "-m --markers FILE",
  highest_first as "--highest-first COLUMN",
  lowest_first as "--lowest-first COLUMN"
}

// Returns the spacings coarsest first and without repeats, or none if one of them is invalid.
fn parse_spacings(words: Words) -> Spacings? {
  var spacings = Set<Spacing>()
  for word in words {
    number = decimal.parse(word) catch _ { return none }
    spacings.add(try Spacing.of(number))
  }

  spacings.keys().sorted().reversed()
}

fn Options.priority(self) -> Priority? {
  if @highest_first is some(column) { return Priority { column, direction: :highest_first } }
  Priority { column: try @lowest_first, direction: :lowest_first }
}

fn Options.open_scan(self) -> PointFile {
  match @scan.path() {
    some(path) => point_file.open(path, @scan.text())
    none => point_file.open_stdin()
  }
}

fn run(options: Options, spacings: Spacings) {
  markers = if options.markers is some(file) {
    point_file.open(file.path(), file.text()).read_all()
  } else {
    []
  }

  // The scan's end is looked at first, so that nothing can fail once the sets are saved.
  var warning: Text? = none
  saved = sets.save(options.out.path(), markers, spacings, options.priority(), () => {
    scan = options.open_scan()
    if scan.may_be_cut_short() {
      warning = "{scan.name}: the last line has no ending, so the scan may be cut short"
    }

    Scan.of([scan])
  })

  if warning is some(message) { Log.line("thin: {system.unquoted_line(message)}") }
  for set in saved { Console.print(summary(set)) }
}

fn summary(set: SavedSet) -> Text {
  line = "{sets.file_name(set.spacing)}: {set.point_count.with_noun("point", "points")}"
  if set.crowded_markers == 0 { return line }

  crowded = set.crowded_markers.with_noun("marker crowds", "markers crowd")
  "{line} ({crowded} an earlier one)"
}

fn main() -> u8 {
  options = cli.read<Options>("thin", reject_repeats: true) catch e { return cli.report(e) }
  spacings = parse_spacings(options.spacings) else return cli.report(
    cli.invalid("thin", "a spacing is a number from 0.000000001 to 4000000000")
  )

  run(options, spacings) catch failure {
    message = match failure {
      BadInput(bad) => "{bad}"
      io.Error(unreadable) => unreadable.unquoted()
      error.Error(unsaved) => "{options.out.text()}: {unsaved}"
    }

    return io.report(1, "thin: {system.unquoted_line(message)}")
  }

  0
}
