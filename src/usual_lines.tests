import sim
import ./priority { Priority }

fn block_of(text: Str) -> Block { xyz.parse(copy text.bytes) }

// The slow way, a row at a time.
fn plain_entries(scan: Str, packing: Packing) -> Entries {
  var entries = Entries {}
  block = block_of(scan) catch _ { fail DoesNotFit {} }
  for row in block.rows {
    (place, tag) = packing.pack(scan, row, 100 + row.start)
    entries.places.push(place)
    entries.tags.push(tag)
  }

  entries
}

// The margins have what could be taken for part of a line.
fn quick_entries(scan: Str, packing: Packing, layout: Layout) -> Entries {
  var entries = Entries {}, reader = Reader.new(packing, layout, [:east, :north, :up])
  padding = "7\n8 9\r1\r".repeat(margin / 8)
  reader.pack(padding + scan + padding, 100, edit entries)
  entries
}

fn expect_same_entries(sample: Str, scan: Str, priority: Priority?) {
  packing = Packing.guess(block_of(sample), [], priority, 1 << 20)
  plain: Entries? = plain_entries(scan, packing) catch _ { none }
  quick: Entries? = quick_entries(scan, packing, Layout.guess(block_of(sample), packing)) catch _ {
    none
  }

  expect quick == plain
}

fn any_priority(column_count: Int) -> Priority? {
  column = try xyz.Column.of(Sim.below(column_count + 1))
  Priority { column, direction: sim.one_of([:highest_first, :lowest_first]) }
}

// Returns a number near `whole`. Its decimals from `used` on are zeros.
fn any_number(whole: Int, written: Int, used: Int) -> Text {
  fraction = List.filled_by(written, n => if n < used { "{Sim.below(10)}" } else { "0" }).join("")
  sign = if whole == 0 { sim.one_of(["", "-"]) } else { "" }
  "{sign}{whole + Sim.below(3)}{if written > 0 { "." } else { "" }}{fraction}"
}

fn any_lines(count: Int) -> List<Text> {
  separator = sim.one_of([" ", " ", "\t", ",", ";"])
  ending = sim.one_of(["\n", "\r\n"])
  used = Sim.below(5)
  shapes = List.filled_by(
    3 + Sim.below(4),
    _ => (sim.one_of([0, 0, 98, -11, 5_412_345, 99_999_998, -10_000_001]), Sim.below(9)),
  )
  List.filled_by(
    count,
    _ => shapes.map(((whole, written)) => any_number(whole, written, used)).join(separator)
      + ending,
  )
}

const damage: List<Text> = [
  "",
  " ",
  "  ",
  "\t",
  ",",
  " ,",
  ";",
  ".",
  "-",
  "+",
  "0",
  "5",
  "/",
  ":",
  "e",
  "#",
  `"`,
  "\r",
  "\n",
  "é",
  "\u{c}",
]

test "generated lines are packed as they are plainly, even with one damaged" (_seed: u64) {
  var lines = any_lines(1 + Sim.below(5))
  sample = lines.join("")
  priority = any_priority(lines[0].split_in(ascii_set(" \t,;")).size)
  expect_same_entries(sample, sample, priority)

  for _ in 0..8 {
    at = Sim.below(sample.size - 1)
    after = sample[at + Sim.below(2)..]
    expect_same_entries(sample, sample[..at] + sim.one_of(damage) + after, priority)
  }
}

test "each kind of damage, at each byte of a line" {
  line = each("512039.612 -7.50 3 1811 97 -4.5\n", "1.5,2.5,3.5,a b,,7\r\n")
  priority = each(none, Priority { column: 6, direction: :highest_first })
  mistake = each(damage)
  for at in 0..line.size - 1 {
    expect_same_entries(line, line + line[..at] + mistake + line[at + 1..] + line, priority)
  }
}

// Every column is a number that fits, so a reader that miscounts them gets a wrong rank.
test "extra blanks before the priority's column don't change which one that is" {
  priority = Priority { column: each(4..9), direction: :lowest_first }
  (line, extra) = ("1 2 3 4 5 6 7 8 9\n", each(" ", "\t", "\t0", "0\t", "\u{c}0"))
  for at in 0..line.size - 1 {
    expect_same_entries(line, line + line[..at] + extra + line[at..] + line, priority)
  }
}

test "nor do quotes, wherever they are" {
  separator = each(" ", "\t", ",", ";")
  priority = Priority { column: each(5..8), direction: :lowest_first }
  line = "1 2 3 4 5 6 7 8 9\n".replace(" ", separator)

  // This counts through every way to fill six bytes.
  fillers = [`"`, separator, "0"]
  for n in 0..3.pow(6) {
    filled = List.filled_by(6, at => fillers[n / 3.pow(at) % 3]).join("")
    expect_same_entries(line, line + line[..6] + filled + line[5..], priority)
  }
}

test "a column can end on either side of the last byte that's looked at" {
  filler = "x".repeat(each(48..60))
  scan = "1 2 3 {filler} 45\n1 2 3 {filler} 456 7\n"
  expect_same_entries(scan, scan, Priority { column: 5, direction: :lowest_first })
}

test "lines can be of any length, across groups and stretches" {
  short = List.filled_by(1500, n => "{n % 10} 2 3\n").join("")
  scan =
    each(short, "\n".repeat(9000) + short, "1 2 3 " + "x".repeat(17_000) + "\n# note\n" + short)
  expect_same_entries("0 2 3\n9 2 3\n", scan, none)
}

test "the layout is that of most lines" {
  sample = block_of("1 2 3 4\n1.25,2.5,3,4.125\n5.25,6.5,7,8.125\n")
  packing = Packing.guess(sample, [], Priority { column: 4, direction: :lowest_first }, 100)
  expect Layout.guess(sample, packing) == Layout { separator: ',', decimals: [2, 1, 0, 3] }
}

// A line that's left to xyz gets the same entry, but takes several times as long.
test "usual lines are packed by the vector code itself" {
  columns = ["512039.612", "-7.50", "3", "1811", "97", "-4.5", `"kerb"`, "6"]
  scan = (columns.join(each(" ", "\t", ",", ";")) + each("\n", "\r\n")).repeat(group_lines + 3)
  priority = xyz.Column.of(each(0, 1, 2, 3, 4, 5, 6, 8))
    .map(column => Priority { column, direction: :highest_first })
  packing = Packing.guess(block_of(scan), [], priority, 1 << 20)
  var entries = Entries {}
  var reader = Reader.new(packing, Layout.guess(block_of(scan), packing), none)

  // Only the lines that are left to xyz use this, and none of them would fit it.
  reader.packing.lattice = Packing.guess(block_of("0 0 0"), [], none, 1 << 20).lattice
  reader.pack(" ".repeat(margin) + scan + " ".repeat(margin), 100, edit entries)
  expect entries == plain_entries(scan, packing)
}
