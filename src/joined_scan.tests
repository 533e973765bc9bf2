import system { FakeDisk }
import ./fixtures { Line, PieceBytes, scan_of_files }

with Fs, Disk, FileInfo, FileControl = FakeDisk.new()

// No file's last line has an LF, unless a blank line follows it.
fn texts_of(files: [List<Line>]) -> List<Text> {
  files.map(lines => lines.map(line => line.text).join("\n"))
}

fn lines_of(scan: Scan, piece_bytes: Size) -> List<Text> {
  scan.fold(
    piece_bytes,
    List<Text>(),
    block => block.rows.map(row => block.line(row).utf8_lossy()),
    (edit all, take lines) => all.append(lines),
  )
}

test "each file's points are read in turn, and no line runs into the next file" (
  files: List<List<Line>>,
  piece_bytes: PieceBytes,
) {
  expected: List<Text> = files.flatten().filter(line => line.is_point).map(line => "{line.text}")
  expect lines_of(scan_of_files(texts_of(files)), piece_bytes) == expected
}

test "windows have each line once, and no two have the same offset" (
  first: List<Line>,
  others: List<List<Line>>,
  piece_bytes: PieceBytes,
) {
  texts = texts_of([first] + others)
  (scan, joined) = (scan_of_files(texts), texts.map(text => text + "\n").join(""))
  var end: Size = 0, point_count: Size = 0
  for piece in scan.pieces(piece_bytes) {
    scan.each_window(piece, 10, 0, (window, offset) => {
      expect offset >= end and joined.bytes[offset..].starts_with(window)
      end = offset + window.size
      point_count += xyz.parse(copy window).rows.size
    })
  }

  expect point_count == (first + others.flatten()).count(line => line.is_point)
  expect scan.size() == joined.size - 1
}

test "the preamble is all that's before the first point, in however many files" {
  scan = scan_of_files(["# one", "", "# two\n1 2 3\n# three\n", "y x z\n4 5 6\n"])
  expect scan.preamble.utf8() == "# one\n# two\n"
  expect scan.expected_axes() == [:north, :east, :up]
}

test "a heading that disagrees with an earlier file's is reported in its own file" {
  scan = scan_of_files(["1 2 3\ny x z\n", "4 5 6\n", "\nx y z\n"])
  expect lines_of(scan, 4) fails point_file.BadInput {
    name: "2",
    line: BadLine { number: 2, problem: :other_axes },
  }
}

test "even a small file beside a large one is sampled" {
  samples = scan_of_files(["1 2 3\n".repeat(5000), "4 5 6\n".repeat(400)]).samples(8)
  expect samples[0].size > 6000 and samples[1].starts_with("4 5 6\n")
}

test "a change to any of the files is noticed" {
  scan = scan_of_files(["1 2 3\n", "4 5 6\n"])
  io.open_to_write("./{each(0, 1)}").resize(7)
  expect scan.fail_if_changed() fails io.Error { reason: :changed, .. }
  expect lines_of(scan, 4) fails io.Error { reason: :changed, .. }
}
