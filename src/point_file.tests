import system { FakeDisk }

with Fs, Disk, FileInfo, FileControl = FakeDisk.new()

type PieceBytes = Int where 0 <= it <= 40

table Line | text: Str   | is_point: Bool {
  short    | "1 2 3"     | true
  long     | "4,5,6,red" | true
  blank    | ""          | false
  comment  | "# 7 8 9"   | false
}

fn file_of(text: Str) -> PointFile {
  io.save("scan", text)
  PointFile.of(io.open("scan"), "scan")
}

fn lines_of(file: PointFile, piece_bytes: Size) -> List<Text> {
  file.fold(
    piece_bytes,
    List<Text>(),
    block => block.rows.map(row => block.line(row).utf8_lossy()),
    (edit all, take lines) => all.append(lines),
  )
}

test "each point is read once and in order, wherever the pieces end" (
  lines: List<Line>,
  piece_bytes: PieceBytes,
  uses_crlf: Bool,
) {
  file = file_of(lines.map(line => line.text).join(if uses_crlf { "\r\n" } else { "\n" }))
  expected: List<Text> = lines.filter(line => line.is_point).map(line => "{line.text}")
  expect lines_of(file, piece_bytes) == expected
  expect lines_of(file, usual_piece_bytes) == expected
}

test "a line can be longer than a piece or a probe" {
  long = "1 2 3 " + "x".repeat(each(1017, 1018, 1019, 5000))
  expect lines_of(file_of("{long}\n4 5 6\n"), 0) == [long, "4 5 6"]
}

test "the first bad line is reported, by its number in the file" (piece_bytes: PieceBytes) {
  file = file_of("1 2 3\n\n".repeat(10) + "1 2\n4 5 6\nbad\n")
  _ = lines_of(file, piece_bytes) catch BadInput(bad) {
    expect "{bad}" == "scan:21: expected three columns: x, y and z"
    return
  }

  expect false
}

test "a file that grows or shrinks between passes is refused" {
  file = file_of("1 2 3\n4 5 6\n")
  io.open_to_write("scan").resize(each(6, 13))
  expect lines_of(file, 4) fails io.Error { reason: :changed, .. }
}
