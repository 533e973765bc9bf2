// The points that every set has to keep, and the lines that they have there.
import ./area { Area }
import ./headings { MarkerFile }
import ./joined_scan { Scan }
import ./point_file { BadInput, PointFile, usual_piece_bytes }
import ./xyz { BadLine, Block, Columns, Shape, max_line_bytes }

pub type Markers { pub readonly blocks: List<Block>, pub readonly file: MarkerFile? }

pub fn Markers.empty() -> Markers { Markers { blocks: [], file: none } }

// `has_own_columns` says whether the file's columns were chosen apart from the scan's.
pub fn Markers.read(source: PointFile, has_own_columns: Bool, area: Area?) -> Markers {
  opened = MarkerFile { name: source.name, has_own_columns, opening: source.read_opening(_ => {}) }
  (blocks, file) = source.fold(
    usual_piece_bytes,
    (List<Block>(), opened),
    (take block) => block,
    (edit so_far, take block, found) => {
      so_far.0.push(block)
      so_far.1.add_headings(found, area)
    },
  )

  Markers { blocks, file }
}

pub fn Markers.count(self) -> Size { @blocks.sum(block => block.rows.size) }

// If they have their own columns, lays their lines out like the scan's first point, since a viewer
// can't load a set that has two layouts.
pub fn Markers.lay_out_like(edit self, scan: Scan) {
  some(MarkerFile { name, has_own_columns: true, .. }) = @file else return

  shape = xyz.shape_of(scan.first_line else [], scan.columns())
  var line_count: Size = 0
  for edit block in @blocks {
    rewritten = lay_out(block, shape, scan.columns()) catch line {
      fail BadInput.in_block(name, line_count, line)
    }

    line_count += block.line_count
    block = rewritten
  }
}

// The new lines are read back as the scan's would be, to check that no marker has moved.
fn lay_out(block: Block, shape: Shape, columns: Columns?) -> Block {
  var text = List<u8>()
  for row in block.rows {
    line = line_with(block.coordinates_in(row), shape, columns else xyz.first_three)
      else fail BadLine { number: block.line_number(row), problem: :too_long_marker }
    text.extend(line)
  }

  rewritten = xyz.parse(text, columns) catch _ { panic("each line has just numbers") }
  if rewritten.rows.map(row => row.point) != block.rows.map(row => row.point) {
    panic("the coordinates are spelled as they were")
  }

  rewritten
}

// Returns a line, with its LF, that has 0 in each other column, or none if it would be too long.
fn line_with(coordinates: [List<u8>], shape: Shape, columns: Columns) -> List<u8>? {
  count = max(shape.column_count, columns.last())
  if count > max_line_bytes { return none }

  var cells = List.filled(count, copy "0".bytes)
  for axis, column in columns.list() { cells[column - 1] = coordinates[axis] }
  line = cells.join([shape.separator]) + ['\n']
  if line.size > max_line_bytes { none } else { line }
}
