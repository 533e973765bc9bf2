// thin SCAN SPACING... --out FOLDER
import cli
import error
import io
import system
import ./decimal
import ./geometry { Spacing }
import ./point_file { BadInput }
import ./sets { Spacings }

// Thins a scan into nested, evenly spaced sets of points, one for each spacing.
data Options {
  scan: cli.File,      // a text file with a point on each line, as x y z
  spacings: Words,     // the least distance between a set's points, in the scan's unit
  out: cli.File,       // the new folder to save the sets in
  markers: cli.File?,  // points that every set has to keep, written like the scan's
}

type Words = List<Text> where it.size > 0

Options is cli.Cli {
  scan as "SCAN", spacings as "SPACING", out as "-o --out FOLDER", markers as "-m --markers FILE"
}

// Returns the spacings coarsest first and without repeats, or none if one of them is invalid.
fn parse_spacings(words: Words) -> Spacings? {
  var spacings = Set<Spacing>()
  for word in words {
    number = decimal.parse(word) catch _ { return none }
    spacings.add(try Spacing.of(number))
  }

  spacings.keys().sorted().reversed()
}

fn run(options: Options, spacings: Spacings) {
  markers = if options.markers is some(file) {
    point_file.open(file.path(), file.text()).read_all()
  } else {
    []
  }

  scan = point_file.open(options.scan.path(), options.scan.text())
  for set in sets.save(options.out.path(), scan, markers, spacings) {
    Console.print("{sets.file_name(set.spacing)}: {set.point_count.with_noun("point", "points")}")
  }
}

fn main() -> u8 {
  options = cli.read<Options>("thin", reject_repeats: true) catch e { return cli.report(e) }
  spacings = parse_spacings(options.spacings) else return cli.report(
    cli.invalid("thin", "a spacing is a number from 0.000000001 to 4000000000")
  )

  run(options, spacings) catch failure {
    message = match failure {
      BadInput(bad) => "{bad}"
      io.Error(unreadable) => unreadable.unquoted()
      error.Error(unsaved) => "{options.out.text()}: {unsaved}"
    }

    return io.report(1, "thin: {system.unquoted_line(message)}")
  }

  0
}
