// The tests in this folder run the real main on a simulated machine, and share these helpers.
import server/scenarios
import ../main
import ../model { Entry }

pub const row_of_five = "0 0 0 a\n1 0 0 b\n2 0 0 c\n3 0 0 d\n4 0 0 e\n"
pub const station = "2\n512286.0 5412189.0 84.0\n512290.0 5412189.0 84.1\n"

// The machine starts with `row_of_five` in a file named "scan".
pub fn with_tool(scene: fn()) {
  scenarios.run(main.main, autostart: false, files: [("scan", row_of_five)], scene)
}

// A point this far away, and this precise, leaves no lattice that has the whole scan.
pub const stray = "0.000000001 0 -9 stray\n"

// The ways through a scan, which all have to give the same answers. A test takes one by adding its
// stray point to the scan, and its option to the command.
pub table Way        | has_stray: Bool | is_lowest_first: Bool {
  quick              | false           | false
  quick_lowest_first | false           | true
  plain              | true            | false
  plain_lowest_first | true            | true
}

pub fn Way.stray(self) -> Str {
  if @has_stray { stray } else { "" }
}

// For a scan whose first column has point numbers.
pub fn Way.numbered_stray(self) -> Text {
  if @has_stray { "2 {stray}" } else { "" }
}

pub fn Way.option(self, height_column: Int = 3) -> Text {
  if @is_lowest_first { "--lowest-first {height_column}" } else { "" }
}

// Puts the model's scan in the order that the option asks for.
pub fn Way.ordered(self, scan: [Entry]) -> List<Entry> {
  scan.sorted_by(entry => if @is_lowest_first { entry.sample.z } else { 0 })
}
