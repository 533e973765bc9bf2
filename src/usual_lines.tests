import sim
import ./fixtures { block_of }
import ./priority { Priority }

// The slow way, a row at a time.
fn plain_entries(scan: Str, packing: Packing) -> Entries {
  var entries = Entries {}
  block = block_of(scan, packing.columns) catch _ { fail DoesNotFit {} }
  for row in block.rows {
    (place, tag) = packing.pack(scan, row, 100 + row.start)
    entries.places.push(place)
    entries.tags.push(tag)
  }

  entries
}

// The margins have what could be taken for part of a line.
fn quick_entries(scan: Str, packing: Packing, layout: Layout) -> Entries {
  var entries = Entries {}, reader = Reader.new(packing, layout, [:east, :north, :up])
  padding = "7\n8 9\r1\r".repeat(margin / 8)
  reader.pack(padding + scan + padding, 100, edit entries)
  entries
}

fn expect_same_entries(sample: Str, scan: Str, priority: Priority?, chosen: Columns? = none) {
  block = block_of(sample, chosen)
  packing = Packing.guess(block, [], priority, 1 << 20)
  plain: Entries? = plain_entries(scan, packing) catch _ { none }
  quick: Entries? = quick_entries(scan, packing, Layout.guess(block, packing)) catch _ { none }
  expect quick == plain
}

fn any_priority(column_count: Int) -> Priority? {
  column = try xyz.Column.of(Sim.below(column_count + 1))
  Priority { column, direction: sim.one_of([:highest_first, :lowest_first]) }
}

// Returns a number near `whole`. Its decimals from `used` on are zeros.
fn any_number(whole: Int, written: Int, used: Int) -> Text {
  fraction = List.filled_by(written, n => if n < used { "{Sim.below(10)}" } else { "0" }).join("")
  sign = if whole == 0 { sim.one_of(["", "-"]) } else { "" }
  "{sign}{whole + Sim.below(3)}{if written > 0 { "." } else { "" }}{fraction}"
}

fn any_lines(count: Int) -> List<Text> {
  separator = sim.one_of([" ", " ", "\t", ",", ";"])
  ending = sim.one_of(["\n", "\r\n"])
  used = Sim.below(5)
  shapes = List.filled_by(
    3 + Sim.below(4),
    _ => (sim.one_of([0, 0, 98, -11, 5_412_345, 99_999_998, -10_000_001]), Sim.below(9)),
  )
  List.filled_by(
    count,
    _ => shapes.map(((whole, written)) => any_number(whole, written, used)).join(separator)
      + ending,
  )
}

const damage: List<Text> = [
  "",
  " ",
  "  ",
  "\t",
  ",",
  " ,",
  ";",
  ".",
  "-",
  "+",
  "0",
  "5",
  "/",
  ":",
  "e",
  "#",
  `"`,
  "\r",
  "\n",
  "é",
  "\u{c}",
]

test "generated lines are packed as they are plainly, even with one damaged" (_seed: u64) {
  var lines = any_lines(1 + Sim.below(5))
  sample = lines.join("")
  priority = any_priority(lines[0].split_in(ascii_set(" \t,;")).size)
  expect_same_entries(sample, sample, priority)

  for _ in 0..8 {
    at = Sim.below(sample.size - 1)
    after = sample[at + Sim.below(2)..]
    expect_same_entries(sample, sample[..at] + sim.one_of(damage) + after, priority)
  }
}

test "each kind of damage, at each byte of a line" {
  line = each("512039.612 -7.50 3 1811 97 -4.5\n", "1.5,2.5,3.5,a b,,7\r\n")
  priority = each(none, Priority { column: 6, direction: :highest_first })
  mistake = each(damage)
  for at in 0..line.size - 1 {
    expect_same_entries(line, line + line[..at] + mistake + line[at + 1..] + line, priority)
  }
}

// Every column is a number that fits, so a reader that miscounts them gets a wrong rank.
test "extra blanks before the priority's column don't change which one that is" {
  priority = Priority { column: each(4..9), direction: :lowest_first }
  (line, extra) = ("1 2 3 4 5 6 7 8 9\n", each(" ", "\t", "\t0", "0\t", "\u{c}0"))
  for at in 0..line.size - 1 {
    expect_same_entries(line, line + line[..at] + extra + line[at..] + line, priority)
  }
}

test "quotes don't change which column is the priority's, wherever they are" {
  separator = each(" ", "\t", ",", ";")
  priority = Priority { column: each(5..8), direction: :lowest_first }
  line = "1 2 3 4 5 6 7 8 9\n".replace(" ", separator)

  // This counts through every way to fill six bytes.
  fillers = [`"`, separator, "0"]
  for n in 0..3.pow(6) {
    filled = List.filled_by(6, at => fillers[n / 3.pow(at) % 3]).join("")
    expect_same_entries(line, line + line[..6] + filled + line[5..], priority)
  }
}

test "a column can end on either side of the last byte that's looked at" {
  filler = "x".repeat(each(48..60))
  scan = "1 2 3 {filler} 45\n1 2 3 {filler} 456 7\n"
  expect_same_entries(scan, scan, Priority { column: 5, direction: :lowest_first })
}

test "lines can be of any length, across groups and stretches" {
  short = List.filled_by(1500, n => "{n % 10} 2 3\n").join("")
  scan =
    each(short, "\n".repeat(9000) + short, "1 2 3 " + "x".repeat(17_000) + "\n# note\n" + short)
  expect_same_entries("0 2 3\n9 2 3\n", scan, none)
}

test "the layout is that of most lines" {
  sample = block_of("1 2 3 4\n1.25,2.5,3,4.125\n5.25,6.5,7,8.125\n")
  packing = Packing.guess(sample, [], Priority { column: 4, direction: :lowest_first }, 100)
  expect Layout.guess(sample, packing) == Layout { separator: ',', decimals: [2, 1, 0, 3] }
}

// A line that's left to xyz gets the same entry, but takes several times as long.
test "usual lines are packed by the vector code itself" {
  columns = ["512039.612", "-7.50", "3", "1811", "97", "-4.5", `"kerb"`, "6"]
  scan = (columns.join(each(" ", "\t", ",", ";")) + each("\n", "\r\n")).repeat(group_lines + 3)
  expect_vector_code_packs(scan, each(0, 1, 2, 3, 4, 5, 6, 8), none)
}

fn expect_vector_code_packs(scan: Str, priority_column: Int, chosen: Columns?) {
  priority =
    Column.of(priority_column).map(column => Priority { column, direction: :highest_first })
  packing = Packing.guess(block_of(scan, chosen), [], priority, 1 << 20)
  var entries = Entries {}
  var reader = Reader.new(packing, Layout.guess(block_of(scan, chosen), packing), none)

  // Only the lines that are left to xyz use this, and none of them would fit it.
  reader.packing.lattice = Packing.guess(block_of("0 0 0"), [], none, 1 << 20).lattice
  reader.pack(" ".repeat(margin) + scan + " ".repeat(margin), 100, edit entries)
  expect entries == plain_entries(scan, packing)
}

test "usual lines whose columns are chosen are packed by the vector code itself" {
  separator = each(" ", "\t", ",", ";")
  first = each("1017", `"1017"`, if separator == " " { "P" } else { "CP 1" })
  cells = [first, "5412039.612", "-7.50", "kerb", "3", "1811", `"a"`, "x".repeat(each(1, 200))]
  scan = (cells.join(separator) + each("\n", "\r\n")).repeat(3)
  chosen = each(Columns { east: 2, north: 3, up: 5 }, Columns { east: 6, north: 2, up: 3 })
  expect_vector_code_packs(scan, each(0, 2, 6), chosen)
}

test "generated lines are packed as they are plainly from any columns, even if damaged" (
  _seed: u64,
) {
  lines = any_lines(1 + Sim.below(5))
  var left = List.filled_by(lines[0].split_in(ascii_set(" \t,;")).size, n => Column(n + 1))
  (sample, priority) = (lines.join(""), any_priority(left.size))
  picked = List.filled_by(3, _ => left.remove(Sim.below(left.size)))
  chosen = Columns { east: picked[0], north: picked[1], up: picked[2] }
  expect_same_entries(sample, sample, priority, chosen)

  for _ in 0..8 {
    at = Sim.below(sample.size - 1)
    after = sample[at + Sim.below(2)..]
    expect_same_entries(sample, sample[..at] + sim.one_of(damage) + after, priority, chosen)
  }
}

// Every column is a number that fits, so a reader that miscounts them gets a wrong point or rank.
test "nothing before or between the chosen columns moves them, or hides a comment" {
  separator = each(" ", "\t", ",", ";")
  line = "1 2 3 4 5 6 7 8 9 1 2 3\n".replace(" ", separator)
  priority = each(none, Priority { column: 7, direction: :lowest_first })
  at = each(0, 5, 10)

  // This counts through every way to fill four bytes.
  fillers = [`"`, " ", "\t", ",", "/", "0"]
  scan = List.filled_by(fillers.size.pow(4), n => {
    filled = List.filled_by(4, k => fillers[n / fillers.size.pow(k) % fillers.size]).join("")
    line[..at] + filled + line[at..]
  })

  for changed in scan + ["#" + line, "\u{feff}#" + line, "\u{feff}" + line, "\u{c}#" + line] {
    expect_same_entries(line, line + changed, priority, Columns { east: 5, north: 3, up: 6 })
  }
}

test "between blanks, another separator counts however late in the line it is" {
  line = "1 2 3 4 " + "x".repeat(each(0..3) + each(0, 54, 118, 400))
  scan = line + each(",5,6,7", `"5,6"`, "\t", "") + "\n,5,6,7\n"
  expect_same_entries("1 2 3 4\n", scan, none, Columns { east: 2, north: 3, up: 4 })
}

test "a chosen column can end on either side of the last byte that's looked at" {
  scan = "1 2 {"x".repeat(each(54..64))} 45" + each("\n", " 6\n")
  expect_same_entries(scan, scan + scan, none, Columns { east: 4, north: 1, up: 2 })

  many = "1,".repeat(each(29..35)) + ",".repeat(each(0, 32)) + "7\n"
  last = many.count(",") + 1
  expect_same_entries(many, many + many, none, Columns { east: 1, north: 2, up: last })
}
