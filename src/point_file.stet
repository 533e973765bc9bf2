// Reads a file of points a piece at a time, on all cores, as often as it's needed.
import cores
import io
import ./open_files
import ./xyz { AxisOrder, BadLine, Block, Columns, Heading, max_line_bytes }

// A piece and its rows should fit in a core's cache.
pub const usual_piece_bytes = 256 * 1024

// How much is read at once, when looking for the end of a line.
const probe_bytes = 1024

pub type PointFile {
  pub readonly name: Text,  // what the user calls it
  pub readonly columns: Columns?,
  file: io.File,
  opened_as: io.Stat,
  count: Count? = none,
}

// A first line that says how many points follow. It's kept as text, since it may not fit an Int.
data Count { digits: Text, line_end: Size }

pub data WrongCount { name: Text, stated: Text, found: Size }

WrongCount is Shown {
  fn text(self) -> Text {
    found = if @found == 1 { "1 point" } else { "{@found} points" }
    "{@name}:1: this line's count is {@stated}, but the file has {found}"
  }
}

pub data BadInput { name: Text, line: BadLine }

BadInput is Shown {
  fn text(self) -> Text { "{@name}:{@line.number}: {@line.problem.message}" }
}

// For a line that's numbered within a block, which has `earlier_lines` before it in the file.
pub fn BadInput.in_block(name: Str, earlier_lines: Size, line: BadLine) -> BadInput {
  BadInput { name, line: BadLine { ..line, number: earlier_lines + line.number } }
}

// How a file starts.
pub data Opening {
  axes: AxisOrder? = none,       // those of the first heading, if it's before the first point
  first_line: List<u8>? = none,  // that point's line, or the bad one that's there
}

// The bytes of some whole lines. Only a line that's too long is cut, and it's refused even so.
pub data Piece { start: Size, end: Size }

// A window can't hold one of the lines.
pub data LongLine {}

// A bad line waits for its turn, since its number depends on all the pieces before it.
type Outcome<R> =
  | prepared(R, line_count: Size, point_count: Size, headings: List<Heading>)
  | refused(BadLine)

type Progress<S> { state: S, line_count: Size, point_count: Size = 0 }

pub fn PointFile.of(take file: io.File, name: Str, columns: Columns? = none) -> PointFile {
  PointFile { name, columns, opened_as: file.stat(), file }
}

// Takes the first line for a count of the points, if it's just digits. A line that's too long is
// left to be refused.
pub fn PointFile.read_count(edit self) {
  line = @read(Piece { start: 0, end: @next_line_start(0) })
  if line.size + Int(line.last() != '\n') > max_line_bytes { return }
  if xyz.count_in(line) is some(digits) { @count = Count { digits, line_end: line.size } }
}

pub fn PointFile.check_count(self, found: Size) {
  if @count is some(count) and count.digits.parse_digits(10) != found {
    fail WrongCount { name: @name, stated: count.digits, found }
  }
}

// Where the lines after any count start.
fn PointFile.start(self) -> Size { @count?.line_end else 0 }

// Passes `visit` each comment, heading or blank line that the file opens with.
pub fn PointFile.read_opening(self, visit: fn([u8])) -> Opening {
  var axes: AxisOrder? = none
  first_line = @skip_remarks(remark => {
    if axes is none { axes = xyz.axes_of_remark(remark, @columns) }
    visit(remark)
  })

  Opening { axes, first_line }
}

// Returns the first line that isn't a remark.
fn PointFile.skip_remarks(self, visit: fn([u8])) -> List<u8>? {
  var reader = @file.reader(at: @start())
  while next_line(edit reader) is some(line) {
    if not xyz.is_remark(line, @columns) { return line }
    visit(line)
  }

  none
}

// Leaves out any byte-order mark. Stops at a line that's too long, which is reported when the
// points are read.
fn next_line(edit reader: io.Reader) -> List<u8>? {
  line = reader.read_line(max_line_bytes) catch io.Error { reason: :too_large, .. } { none }
  copy xyz.without_mark(try line)
}

pub fn open(path: Path, name: Str, columns: Columns? = none) -> PointFile {
  file = io.open(path)
  PointFile.of(
    if file.stat().kind is :file { file } else { copy_of(file.into_reader()) },
    name,
    columns,
  )
}

pub fn open_stdin(columns: Columns?) -> PointFile {
  PointFile.of(io.open_stdin() else copy_of(io.stdin()), "standard input", columns)
}

// A pipe can only be read once, so this saves what comes from it in a temporary file.
fn copy_of(take pipe: io.Reader) -> io.File {
  file = open_files.create_unnamed(io.temp_folder())
  for chunk in take pipe { file.add(chunk) }
  file
}

// Parses each piece and prepares it, on any core, and adds the results to the state in the file's
// order. Only a few pieces for each core are in memory at once. `add` also gets the piece's
// headings, with their numbers in the file.
pub fn PointFile.fold<S: Owned, R: Copy + Owned>(
  self,
  piece_bytes: Size,
  take initial: S,
  prepare: concurrent fn(take Block) -> R fails BadLine,
  add: concurrent fn(edit S, take R, [Heading]) fails BadInput | io.Error,
) -> S {
  (progress, _) = cores.fold_stream(
    @start(),
    (edit at) => @next_piece(edit at, piece_bytes),
    :in_order,
    Progress { state: initial, line_count: Int(@count is not none) },
    piece => @prepare_piece(piece, prepare),
    (edit progress, take outcome) => match take outcome {
      :prepared(prepared, line_count, point_count, headings) => {
        numbered = headings.map(heading => Heading {
          ..heading,
          line_number: progress.line_count + heading.line_number,
        })

        progress.line_count += line_count
        progress.point_count += point_count
        add(edit progress.state, prepared, numbered)
      }
      :refused(line) => fail BadInput.in_block(@name, progress.line_count, line)
    },
  )

  @fail_if_changed()
  @check_count(progress.point_count)
  take progress.state
}

// Sets that were made from different versions of a file wouldn't keep their promises.
pub fn PointFile.fail_if_changed(self) {
  now = @file.stat()
  if (now.size, now.modified) != (@opened_as.size, @opened_as.modified) { fail @changed() }
}

pub fn PointFile.changed(self) -> io.Error { @file.error(:changed) }

pub fn PointFile.size(self) -> Size { @opened_as.size }

// A line that's too long or bad is reported when the points are read.
pub fn PointFile.has_points(self) -> Bool {
  @skip_remarks(_ => {}) is not none
}

// Says whether the last line has a point and no LF. A line that's too long or bad is reported when
// the points are read.
pub fn PointFile.may_be_cut_short(self) -> Bool {
  if @read_last(1).last() is some('\n') | none { return false }

  tail = @read_last(max_line_bytes)
  not xyz.is_remark(xyz.without_mark(tail.cut_last('\n').1 else tail), @columns)
}

fn PointFile.read_last(self, count: Size) -> List<u8> {
  @read(Piece { start: max(@size() - count, @start()), end: @size() })
}

// Returns the whole lines that are in `count` probes, spread evenly from one end of the file to the
// other.
pub fn PointFile.sample(self, count: Size) -> List<u8> {
  require count >= 2

  if @size() <= count * probe_bytes { return @read(Piece { start: @start(), end: @size() }) }

  var lines = List<u8>()
  for n in 0..count {
    start = (@size() - probe_bytes) * n / (count - 1)
    probe = @read(Piece { start, end: start + probe_bytes })
    if probe.find('\n') is some(first) and probe.find_last('\n') is some(last) {
      lines.extend(probe[first + 1..last + 1])
    }
  }

  lines
}

// Divides the file into pieces of a little over `piece_bytes`.
pub fn PointFile.pieces(self, piece_bytes: Size) -> List<Piece> {
  var pieces = List<Piece>(), at = @start()
  while @next_piece(edit at, piece_bytes) is some(piece) { pieces.push(piece) }
  pieces
}

// Passes a piece to `visit` a few whole lines at a time, with their offset in the file. Each ends
// with LF, even if the file's last one doesn't, and they come between two margins of any bytes.
pub fn PointFile.each_window<E>(
  self,
  piece: Piece,
  window_bytes: Size,
  margin: Size,
  visit: fn([u8], Size) fails E,
) {
  require 0 < window_bytes <= max_line_bytes

  var buffer = List<u8>(), at = piece.start, wanted = window_bytes
  while at < piece.end {
    size = min(wanted, piece.end - at)
    buffer.grow_to(size + 1 + 2 * margin, 0)
    edit text = buffer[margin..]
    if @file.read_at(at, edit text[..size]) < size { fail @changed() }

    text[size] = '\n'
    is_unfinished = size < wanted and text[size - 1] != '\n'
    if text[..size + Int(is_unfinished)].find_last('\n') is some(last) {
      visit(buffer[..last + 1 + 2 * margin], at)
      at += last + 1
    } else if wanted < max_line_bytes {
      wanted = min(2 * wanted, max_line_bytes)
    } else {
      fail LongLine {}
    }
  }
}

fn PointFile.prepare_piece<R>(
  self,
  piece: Piece,
  prepare: fn(take Block) -> R fails BadLine,
) -> Outcome<R> {
  text = @read(piece)
  {
    block = xyz.parse(text, @columns)
    (line_count, point_count, headings) = (block.line_count, block.rows.size, block.headings)
    Outcome.prepared(prepare(block), line_count, point_count, headings)
  } catch line {
    Outcome.refused(line)
  }
}

// Returns the piece that starts at `at`, and moves `at` past it.
fn PointFile.next_piece(self, edit at: Size, piece_bytes: Size) -> Piece? {
  claim if succeeds and result is some(piece) {
    piece.end - piece.start <= piece_bytes + max_line_bytes
  }

  if at >= @opened_as.size { return none }

  piece = Piece { start: at, end: @next_line_start(at + piece_bytes) }
  at = piece.end
  piece
}

// Returns the offset after the first newline from `from` on. Without one, it stops at the end of
// the file, or once the line is too long.
fn PointFile.next_line_start(self, from: Size) -> Size {
  claim if succeeds { result <= from + max_line_bytes }

  end = min(from + max_line_bytes, @opened_as.size)
  for start in from..end by probe_bytes {
    probe = @read(Piece { start, end: min(start + probe_bytes, end) })
    if probe.find('\n') is some(at) { return start + at + 1 }
  }

  end
}

fn PointFile.read(self, piece: Piece) -> List<u8> {
  claim if succeeds { result.size == piece.end - piece.start }

  @file.read_exact(piece.start, piece.end - piece.start) else fail @changed()
}
