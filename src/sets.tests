// The plain way gives the same sets as the quick one, so only these tests notice which is taken.
import ./area { Area }
import ./fixtures { block_of, disk_with_temp_folder, scan_of, scan_of_files }

with Fs, Disk, FileInfo, FileControl = disk_with_temp_folder()

const metre = 1_000_000_000

// A point on a national grid, in millimetres, with an intensity and a time.
fn columns_of(n: Int) -> List<Text> {
  [512_000_000 + n * 37 % 9000, 5_412_000_000 + n * 50, n * 7 % 300 - 100].map(
    length => (F64(length) / 1000.0).to_fixed(3)
  ) + ["{n * 91 % 2048}", (400_000.0 + F64(n) / 1000.0).to_fixed(6)]
}

fn lines_of(count: Size, separator: Str, ending: Str) -> Text {
  List.filled_by(count, n => columns_of(n).join(separator) + ending).join("")
}

fn goes_quickly(scan: Str, markers: Str, order: Priority?) -> Bool {
  choose_quickly(scan_of(scan), [block_of(markers)], [2 * metre, metre / 3], order) is not none
}

const orders: List<Priority?> = [
  none,
  Priority { column: 3, direction: :lowest_first },
  Priority { column: 4, direction: :highest_first },
  Priority { column: 5, direction: :highest_first },
]

test "an ordinary scan goes the quick way, however it's written and ordered" {
  heading = each("", "\u{feff}# EPSG:27700\nx y z\n")
  scan = heading + lines_of(20, each(" ", "\t", ",", ";", ", "), each("\n", "\r\n"))
  expect goes_quickly(scan, each("", "512000.0005 5412000 0 pin\n"), each(orders))
}

test "a scan that's too long to sample whole goes the quick way" {
  expect goes_quickly(lines_of(4000, " ", "\n"), "", each(orders))
}

test "several files go the quick way, even with a count, or a heading in just a later one" {
  first = "20\n" + lines_of(20, " ", "\n").trim_end()
  second = "4000\r\nx,y,z\n" + lines_of(4000, ",", "\r\n")
  scan = scan_of_files([first, second])
  expect choose_quickly(scan, [], [metre], each(orders)) is not none
}

test "a scan whose columns are chosen goes the quick way, with a heading on any line" {
  numbered = List.filled_by(20, n => "{n},{columns_of(n).join(",")}\n").join("")
  text = numbered + "id,y,x,z\n# x y z\n" + numbered
  scan = scan_of(text, columns: xyz.Columns { east: 3, north: 2, up: 4 })
  expect choose_quickly(scan, [], [metre], each(orders)) is not none
}

test "a scan that has a stray point doesn't go the quick way" {
  expect not goes_quickly(lines_of(20, " ", "\n") + "0.000000001 0 0 0 0\n", "", each(orders))
}

test "the plain way is offered just the area's points, though the count is of them all" {
  text = "4\n-0.4 0 0\n0.2 0 0\n2 0 0\n2 1 0\n"
  area = Area { west: 0, south: 0, east: 2 * metre, north: 0 }
  thinner = offer_scan(Thinner.new(metre, []), scan_of(text, area))
  expect thinner.lines.utf8() == "0.2 0 0\n2 0 0\n"
}

test "a scan goes the quick way whatever its area has, even nothing" {
  text = "20\n" + lines_of(20, " ", "\n") + "x y z\n"
  area = Area.read(each("512000,5412000,512000.3,5412001", "0,0,1,1", "-4e9,-4e9,4e9,4e9"))
  scan = scan_of(text, area)
  expect area is not none and choose_quickly(scan, [], [metre], each(orders)) is not none
}
