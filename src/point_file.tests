import system { FakeDisk }
import tasks
import ./fixtures { Line, PieceBytes, file_of, scan_of }

with Fs, Disk, FileInfo, FileControl = FakeDisk.new()

fn lines_of(file: PointFile, piece_bytes: Size) -> List<Text> {
  file.fold(
    piece_bytes,
    List<Text>(),
    block => block.rows.map(row => block.line(row).utf8_lossy()),
    (edit all, take lines, _) => all.append(lines),
  )
}

test "each point is read once and in order, wherever the pieces end" (
  lines: List<Line>,
  piece_bytes: PieceBytes,
  uses_crlf: Bool,
) {
  file = file_of(lines.map(line => line.text).join(if uses_crlf { "\r\n" } else { "\n" }))
  expected: List<Text> = lines.filter(line => line.is_point).map(line => "{line.text}")
  expect lines_of(file, piece_bytes) == expected
  expect lines_of(file, usual_piece_bytes) == expected
}

test "a line can be longer than a piece or a probe" {
  long = "1 2 3 " + "x".repeat(each(1017, 1018, 1019, 5000))
  expect lines_of(file_of("{long}\n4 5 6\n"), 0) == [long, "4 5 6"]
}

test "the first bad line is reported, by its number in the file" (piece_bytes: PieceBytes) {
  file = file_of("1 2 3\n\n".repeat(10) + "1 2\n4 5 6\nbad\n")
  _ = lines_of(file, piece_bytes) catch BadInput(bad) {
    expect "{bad}" == "scan:21: expected three columns: x, y and z"
    return
  }

  expect false
}

test "a file that grows or shrinks between passes is refused" {
  file = file_of("1 2 3\n4 5 6\n")
  io.open_to_write("scan").resize(each(6, 13))
  expect lines_of(file, 4) fails io.Error { reason: :changed, .. }
}

test "a file that's rewritten at the same size is refused" {
  file = file_of("1 2 3\n4 5 6\n")
  _ = tasks.sleep(2s)
  io.open_to_write("scan").write_at(0, "7")
  expect lines_of(file, 4) fails io.Error { reason: :changed, .. }
}

test "windows have each line once, at its offset" (
  lines: List<Line>,
  piece_bytes: PieceBytes,
  window_bytes: PieceBytes,
) {
  text = lines.map(line => line.text).join("\n")
  file = file_of(text)
  var seen = List<u8>()
  for piece in file.pieces(piece_bytes) {
    file.each_window(piece, window_bytes + 1, 3, (window, offset) => {
      expect offset == seen.size and window[window.size - 4] == '\n'
      seen.extend(window[3..window.size - 3])
    })
  }

  expect seen.utf8() == if text.is_empty() or text.ends_with("\n") { text } else { text + "\n" }
}

test "a sample is all of a short file, and whole lines from all over a long one" {
  expect file_of("1 2 3\n4 5 6").sample(2).utf8() == "1 2 3\n4 5 6"

  lines = List.filled_by(2000, n => "{n} 0 0")
  sample = file_of(lines.join("\n") + "\n").sample(3).utf8_lossy()
  expect sample.lines().all(line => lines.has("{line}")) and sample.size < 3 * probe_bytes
  expect ["1 0 0", "1050 0 0", "1999 0 0"].all(line => sample.lines().has(line))
}

test "a line that's too long is refused, wherever the pieces cut it" {
  file = file_of("1 2 3\n" + "4 5 6 ".repeat(max_line_bytes / 4) + "\n7 8 9\n")
  expect lines_of(file, each(0, 5, 6, 7, usual_piece_bytes)) fails BadInput {
    name: "scan",
    line: BadLine { number: 2, problem: :too_long },
  }
}

test "only a part of an endless line is held at once, whatever it has and wherever it starts" {
  before = each("", "# note\n", "1 2 3\n")
  file = file_of(before + each("\u{0}", "\r", " ", "#", "7").repeat(3 * max_line_bytes))

  _ = file.read_opening(_ => {})
  furthest = Disk.read_at_yielding.calls.map(call => call.args.at).max()
  expect furthest is some(at) and at < 2 * max_line_bytes
  expect file.pieces(100).all(piece => piece.end - piece.start < 2 * max_line_bytes)
}

test "a byte-order mark doesn't end the preamble" {
  scan = scan_of("# EPSG:27700\n\u{feff}x,y,z\n# metres\n1,2,3\n")
  expect scan.preamble.utf8() == "# EPSG:27700\nx,y,z\n# metres\n"
}

test "the preamble is all the lines before the first point" (lines: List<(Bool, Line, Bool)>) {
  scan = scan_of(
    lines
      .map(((has_mark, line, has_return)) => {
        "\u{feff}".repeat(Int(has_mark)) + line.text + if has_return { "\r\n" } else { "\n" }
      })
      .join("")
  )
  count = lines.find_where(((_, line, _)) => line.is_point) else lines.size
  expect scan.preamble.utf8() == lines[..count].map(((_, line, _)) => "{line.text}\n").join("")
}
