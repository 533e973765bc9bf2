import ./fixtures { block_of }
import ./priority { Direction }

// Packs the scan's lines in the way that the sample suggests, and returns their tags.
fn tags_of(sample: Str, scan: Str, priority: Priority?) -> List<Tag> {
  packing = Packing.guess(block_of(sample), [], priority, scan.size)
  block_of(scan).rows.map(row => packing.pack(scan, row, row.start).1)
}

const lowest = Priority { column: 4, direction: :lowest_first }

// Values that are written differently can tie.
table Value  | text: Str             | rank: Int {
  negative   | "-2.5"                | 0
  minus_zero | "-0.0"                | 1
  zero       | "0"                   | 1
  underflow  | "1e-400"              | 1
  tenth      | "0.1"                 | 2
  same_float | "0.10000000000000001" | 2
  ten        | "10"                  | 3
  ten_again  | "+1.0e1"              | 3
  timestamp  | "179947810612.34"     | 4
  just_after | "179947810612.35"     | 5
}

test "tags are in the order of the priorities, and then of the lines" (
  values: List<Value>,
  direction: Direction,
) {
  if values.is_empty() { return }

  scan = values.map(value => "1 2 3 {value.text}\n").join("")
  tags = tags_of(scan, scan, Priority { column: 4, direction })
  sign = if direction is :lowest_first { 1 } else { -1 }
  lines = List.filled_by(values.size, n => n)
  expect lines.sorted_by(n => tags[n]) == lines.sorted_by(n => sign * values[n].rank)
}

test "with no priority, a tag is its line's offset" {
  expect tags_of("1 2 3", "1 2 3\n# note\n4 5 6\n", none) == [0, 13]
}

test "a priority that can't be ranked exactly doesn't fit" {
  scan = "1 2 3 " + each("1e300", "1e-10", "0.30000000000000004", "1799478106123457", "high")
  expect tags_of(each("1 2 3 0.5", scan), scan, lowest) fails DoesNotFit {}
}

test "a line that's unlike the sample doesn't fit" {
  expect tags_of("1 2 3 4", each("1.5 2 3 4", "1 2 3 4.5", "1 2 3e9 4"), lowest) fails DoesNotFit {}
}

test "a large scan leaves less room for ranks" {
  scan = "1 2 3 0\n1 2 3 -32\n1 2 3 31\n1 2 3 32\n"
  packing = Packing.guess(block_of("1 2 3 0"), [], lowest, 1 << 56)
  rows = block_of(scan).rows
  expect rows[..3].map(row => packing.pack(scan, row, 0).1 >> 57) == [32, 0, 63]
  expect packing.pack(scan, rows[3], 0) fails DoesNotFit {}
}

test "the markers' decimals count too" {
  packing = Packing.guess(block_of("1 2 3"), [block_of("1 2 3.25")], none, 5)
  expect packing.lattice.decimals == 2
}
