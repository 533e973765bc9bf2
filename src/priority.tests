import system { FakeDisk }
import ./fixtures { blocks_of, scan_of }
import ./point_file { BadInput }
import ./xyz { BadLine }

with Fs, Disk, FileInfo, FileControl = FakeDisk.new()

type RunBytes = Int where 0 <= it <= 60

// Values that are written differently can tie.
table Value  | text: Str          | rank: Int {
  very_low   | "-1e300"           | 0
  negative   | "-2.5"             | 1
  minus_zero | "-0.0"             | 2
  zero       | "0"                | 2
  nine       | "9"                | 3
  ten        | "10"               | 4
  ten_again  | "+1.0e1"           | 4
  timestamp  | "1799478106123456" | 5
  just_after | "1799478106123457" | 6
}

test "points are ordered by the column's value, and then as they were in the scan" (
  values: List<Value>,
  direction: Direction,
  run_bytes: RunBytes,
) {
  lines = List.filled_by(values.size, n => (values[n].rank, "{n} 0 0 {values[n].text}\n"))
  scan = scan_of(lines.map(line => line.1).join(""))

  sorted = sort(scan, Priority { column: 4, direction }, ".", run_bytes)
  expected = lines.sorted_by(line => if direction is :lowest_first { line.0 } else { -line.0 })
  expect blocks_of(sorted).flat_map(block => block.text).utf8()
    == expected.map(line => line.1).join("")
}

test "points outside the area are left out, but each needs a priority" {
  area = Area { west: 0, south: 0, east: 5_000_000_000, north: 0 }
  lowest = Priority { column: 4, direction: :lowest_first }
  sorted = sort(scan_of("1 0 0 7\n6 0 0 5\n5 0 0 6\n", area), lowest, ".", 10)
  expect blocks_of(sorted).flat_map(block => block.text).utf8() == "5 0 0 6\n1 0 0 7\n"

  expect sort(scan_of("1 0 0 7\n6 0 0\n", area), lowest, ".", 10) fails BadInput {
    name: "scan",
    line: BadLine { number: 2, problem: :no_priority },
  }
}
