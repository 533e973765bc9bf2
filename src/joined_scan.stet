// Reads several files of points as one scan, as though they were joined in order.
import io
import ./area { Area }
import ./headings { MarkerFile, Rule }
import ./point_file { Opening, PointFile }
import ./xyz { AxisOrder, BadLine, Block, Columns }

pub type Scan {
  pub readonly files: List<PointFile>,
  pub readonly area: Area? = none,  // what's to be thinned, though every line is read and checked
  pub readonly preamble: List<u8> = [],  // the comments and heading before the first point
  pub readonly first_line: List<u8>? = none,  // that point's line, or the bad one that's there
  rule: Rule = :agree(none),
  first_axes: AxisOrder? = none,  // the first that a file has before its own first point
}

// Some whole lines of one of the files, which starts at `origin` in the scan.
pub data ScanPiece { file: Size, origin: Size, lines: point_file.Piece }

pub fn ScanPiece.start(self) -> Size { @origin + @lines.start }

pub fn ScanPiece.size(self) -> Size { @lines.end - @lines.start }

// There has to be a file, and they all have to have the same columns. Fails if the markers'
// headings don't suit these files.
pub fn Scan.of(
  take files: List<PointFile>,
  area: Area? = none,
  markers: MarkerFile? = none,
) -> Scan {
  var preamble = List<u8>(), joined = Opening {}, first_axes: AxisOrder? = none
  for edit file in files {
    file.read_count()
    is_opening = joined.first_line is none
    own = file.read_opening(remark => if is_opening { preamble.extend(concat([remark, "\n"])) })
    first_axes = first_axes else own.axes
    if is_opening {
      joined = Opening { axes: first_axes, first_line: own.first_line }
    }
  }

  rule = headings.rule_for_scans(area, markers, joined)
  Scan { files, area, preamble, first_line: joined.first_line, rule, first_axes }
}

pub fn Scan.columns(self) -> Columns? { @files[0].columns }

// Returns this scan with its points read from `file`, which has just those in the area, in another
// order.
pub fn Scan.reordered(self, take file: io.File) -> Scan {
  Scan { files: [PointFile.of(file, "the sorted scan", @columns())], preamble: @preamble }
}

pub fn Scan.expected_axes(self) -> AxisOrder? { @rule.expected_axes(@columns(), @first_axes) }

// Each file is followed by a spare offset, for the LF that its last line may lack. Otherwise that
// LF would have the offset of the next file's first line.
pub fn Scan.size(self) -> Size { @files.sum(file => file.size() + 1) - 1 }

// A fold's state, and the rule for the headings that are still to come.
type Checked<S> { state: S, rule: Rule }

// Folds each file in turn, as PointFile.fold does, and checks their headings.
pub fn Scan.fold<S: Owned, R: Copy + Owned>(
  self,
  piece_bytes: Size,
  take initial: S,
  prepare: concurrent fn(take Block) -> R fails BadLine,
  add: concurrent fn(edit S, take R) fails io.Error,
) -> S {
  var progress = Checked { state: initial, rule: @rule }
  for file in @files {
    progress = file.fold(piece_bytes, progress, prepare, (edit so_far, take prepared, found) => {
      so_far.rule = so_far.rule.check(file.name, found)
      add(edit so_far.state, prepared)
    })
  }

  take progress.state
}

pub fn Scan.fail_if_changed(self) {
  for file in @files { file.fail_if_changed() }
}

// Returns some whole lines of each file. They share about `count` probes by their sizes, but even
// the smallest has one at each end.
pub fn Scan.samples(self, count: Size) -> List<List<u8>> {
  bytes_per_probe = @size() / count + 1
  @files.map(file => file.sample(file.size().ceil_div(bytes_per_probe).clamp(2, count)))
}

// Divides each file into pieces of a little over `piece_bytes`.
pub fn Scan.pieces(self, piece_bytes: Size) -> List<ScanPiece> {
  var pieces = List<ScanPiece>(), origin: Size = 0
  for n, file in @files {
    for lines in file.pieces(piece_bytes) { pieces.push(ScanPiece { file: n, origin, lines }) }
    origin += file.size() + 1
  }

  pieces
}

// Passes a piece to `visit` as PointFile.each_window does, but with offsets in the whole scan.
pub fn Scan.each_window<E>(
  self,
  piece: ScanPiece,
  window_bytes: Size,
  margin: Size,
  visit: fn([u8], Size) fails E,
) {
  @files[piece.file].each_window(
    piece.lines,
    window_bytes,
    margin,
    (text, offset) => visit(text, piece.origin + offset),
  )
}
