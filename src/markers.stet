// The points that every set has to keep, and the lines that they have there.
import ./joined_scan { Scan }
import ./point_file { BadInput, PointFile }
import ./xyz { AxisOrder, BadLine, Block, Columns, Shape, max_line_bytes }

pub type Markers {
  pub readonly blocks: List<Block>,
  pub readonly axes: AxisOrder?,  // what a scan's headings have to say, if the markers settle it
  name: Text,
  has_own_columns: Bool,
}

pub fn Markers.empty() -> Markers {
  Markers { blocks: [], axes: none, name: "", has_own_columns: false }
}

// `has_own_columns` says whether the file's columns were chosen apart from the scan's.
pub fn Markers.read(file: PointFile, has_own_columns: Bool) -> Markers {
  blocks = file.read_all()
  axes = if file.columns is none {
    blocks.flat_map(block => block.headings).first()?.axes
  } else {
    xyz.east_north_up
  }

  Markers { blocks, axes, name: file.name, has_own_columns }
}

// If they have their own columns, lays their lines out like the scan's first point, since a viewer
// can't load a set that has two layouts.
pub fn Markers.follow(edit self, scan: Scan) {
  if not @has_own_columns { return }

  shape = xyz.shape_of(scan.first_line else [], scan.columns())
  var line_count: Size = 0
  for edit block in @blocks {
    rewritten = lay_out(block, shape, scan.columns()) catch BadLine { number, problem } {
      fail BadInput { name: @name, line: BadLine { number: line_count + number, problem } }
    }

    line_count += block.line_count
    block = rewritten
  }

  @has_own_columns = false
}

// The new lines are read back as the scan's would be, to check that no marker has moved.
fn lay_out(block: Block, shape: Shape, columns: Columns?) -> Block {
  var text = List<u8>()
  for row in block.rows {
    line = line_with(block.coordinates_in(row), shape, columns else xyz.first_three)
      else fail BadLine { number: block.line_number(row), problem: :too_long_marker }
    text.extend(line)
  }

  rewritten = xyz.parse(text, columns) catch _ { panic("each line has just numbers") }
  if rewritten.rows.map(row => row.point) != block.rows.map(row => row.point) {
    panic("the coordinates are spelled as they were")
  }

  rewritten
}

// Returns a line, with its LF, that has 0 in each other column, or none if it would be too long.
fn line_with(coordinates: [List<u8>], shape: Shape, columns: Columns) -> List<u8>? {
  count = max(shape.column_count, columns.last())
  if count > max_line_bytes { return none }

  var cells = List.filled(count, copy "0".bytes)
  for axis, column in columns.list() { cells[column - 1] = coordinates[axis] }
  line = cells.join([shape.separator]) + ['\n']
  if line.size > max_line_bytes { none } else { line }
}
