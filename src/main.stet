// thin SCAN... SPACING... --out FOLDER
import cli
import error
import io
import system
import ./area { Area }
import ./decimal
import ./geometry { Spacing }
import ./job { Job, SavedSet }
import ./joined_scan { Scan }
import ./markers { Markers }
import ./open_files
import ./output_folder { CannotReplace }
import ./packed_scan
import ./point_file { BadInput, WrongCount }
import ./priority { Priority }
import ./sets { Spacings }
import ./xyz { Column, Columns }

// Thins a site's scans into nested, evenly spaced sets of points, one for each spacing. Earlier
// files and lines have priority, unless an option names a column.
data Options {
  scan: cli.FileOrDash,  // a text file with a point on each line, as x y z, or - for standard input
  words: Words,          // any more scans, and then each set's least distance between points
  out: cli.File,         // the new folder to save the sets in
  markers: cli.File?,    // points that every set has to keep, written like the scan's
  // the columns of easting, northing and height, in the scans and the markers
  columns: Columns?,
  // those of the markers alone, which are then laid out like the scans' points
  marker_columns: Columns?,
  area: Area?,  // thin just the scanned points that are inside these edges
  // favor the points with the highest number in this column
  highest_first: Column?,
  lowest_first: Column?,  // favor those with the lowest number in it
}
  where highest_first is none or lowest_first is none, "choose --highest-first or --lowest-first",
    marker_columns is none or markers is not none, "--marker-columns needs --markers"

type Words = List<cli.Setting> where it.size > 0

Options is cli.Cli {
  scan as "SCAN",
  words as "SCAN_OR_SPACING",
  out as "-o --out FOLDER",
  markers as "-m --markers FILE",
  columns as "--columns E,N,H",
  marker_columns as "--marker-columns E,N,H",
  area as "--area WEST,SOUTH,EAST,NORTH",
  highest_first as "--highest-first COLUMN",
  lowest_first as "--lowest-first COLUMN"
}

// A scan as the command line names it. Standard input has no path.
data ScanName { text: Text, path: Path? }

// How many of the words are scans. Those stop at the first that's written as a number, or is empty.
fn Options.later_scan_count(self) -> Size {
  @words.find_where(word => decimal.is_number(word.text()) or word.text().is_empty())
    else @words.size
}

fn Options.scans(self) -> List<ScanName> {
  later = @words[..@later_scan_count()].map(word => {
    path: Path = "{word.setting()}"
    ScanName { text: word.text(), path: if word.text() == "-" { none } else { path } }
  })

  [ScanName { text: @scan.text(), path: @scan.path() }] + later
}

fn Options.reads_stdin_twice(self) -> Bool { @scans().count(scan => scan.path is none) > 1 }

// Returns them coarsest first and without repeats, or none if there are none or one is invalid.
fn Options.spacings(self) -> Spacings? {
  var spacings = Set<Spacing>()
  for word in @words[@later_scan_count()..] {
    number = decimal.parse(word.text()) catch _ { return none }
    spacings.add(try Spacing.of(number))
  }

  Spacings.of(spacings.keys().sorted().reversed())
}

fn Options.priority(self) -> Priority? {
  if @highest_first is some(column) { return Priority { column, direction: :highest_first } }
  Priority { column: try @lowest_first, direction: :lowest_first }
}

fn Options.open_scan(self, markers: Markers) -> Scan {
  files = @scans().map(scan => match scan.path {
    some(path) => point_file.open(path, scan.text, @columns)
    none => point_file.open_stdin(@columns)
  })

  Scan.of(files, @area, markers.file)
}

fn Options.read_markers(self) -> Markers {
  named = @markers else return Markers.empty()
  file = point_file.open(named.path(), named.text(), @marker_columns else @columns)
  Markers.read(file, has_own_columns: @marker_columns is not none, area: @area)
}

fn run(options: Options, spacings: Spacings) {
  out = options.out.path()
  open_files.make_room(options.scans().size, packed_scan.most_temp_files, out)
  var job = Job.new(options.read_markers(), spacings, options.priority())

  // Opening a pipe can take minutes, so that waits until the folder's name is known to be free.
  output_folder.save(out, (edit tree) => {
    job.make_plan(options.open_scan(job.markers))
    job.add_sets(edit tree)
  }) catch error.Error(failure) {
    if not (output_folder.is_disk_full(failure) and job.has_plan()) { fail failure }
    output_folder.save(out, (edit tree) => job.add_sets(edit tree))
  }

  for warning in job.warnings { Log.line("thin: {system.unquoted_line(warning)}") }
  for set in job.saved_sets() { Console.print(summary(set)) }
}

fn summary(set: SavedSet) -> Text {
  line = "{sets.file_name(set.spacing)}: {set.point_count.with_noun("point", "points")}"
  if set.crowded_markers == 0 { return line }

  crowded = set.crowded_markers.with_noun("marker crowds", "markers crowd")
  "{line} ({crowded} an earlier one)"
}

fn main() -> u8 {
  options = cli.read<Options>("thin", reject_repeats: true) catch e { return cli.report(e) }
  if options.reads_stdin_twice() {
    return cli.report(cli.invalid("thin", "only one scan can be - for standard input"))
  }

  spacings = options.spacings() else return cli.report(
    cli.invalid("thin", "a spacing is a number from 0.000000001 to 4000000000")
  )

  run(options, spacings) catch failure {
    message = match failure {
      BadInput(bad) => "{bad}"
      WrongCount(wrong) => "{wrong}"
      io.Error(unreadable) => unreadable.unquoted()
      CannotReplace(kept) => "{options.out.text()}: {kept}"
      error.Error(unsaved) => "{options.out.text()}: {unsaved}"
    }

    return io.report(1, "thin: {system.unquoted_line(message)}")
  }

  0
}
