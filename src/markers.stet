// The points that every set has to keep, and the lines that they have there.
import ./headings { Rule }
import ./joined_scan { Scan }
import ./point_file { BadInput, PointFile }
import ./xyz { BadLine, Block, Columns, Heading, Shape, max_line_bytes }

pub type Markers {
  pub readonly blocks: List<Block>,
  pub readonly name: Text?,  // of their file, if there is one
  has_own_columns: Bool,
}

pub fn Markers.empty() -> Markers { Markers { blocks: [], name: none, has_own_columns: false } }

// `has_own_columns` says whether the file's columns were chosen apart from the scan's.
pub fn Markers.read(file: PointFile, has_own_columns: Bool, has_area: Bool) -> Markers {
  // Their heading may be all that shows the order of the scans' axes. Without an area, what it has
  // to say depends on the scans.
  blocks = file.read_all(if has_area { headings.for_area } else { :unsettled })
  Markers { blocks, name: file.name, has_own_columns }
}

pub fn Markers.count(self) -> Size { @blocks.sum(block => block.rows.size) }

// Checks their headings, and returns the rule that the scan's then have to follow.
pub fn Markers.check_headings(self, scan: Scan) -> Rule {
  if @name is none { return :agree(none) }
  if @has_own_columns { return :in_order(:other_axes) }

  // Points that have no heading above them are taken for x, y, z.
  are_both_headed = @start_with_heading() and scan.starts_with_heading
  var rule = if are_both_headed { Rule.agree(none) } else { Rule.in_order(:unmatched_axes) }
  var line_count: Size = 0
  for block in @blocks {
    for Heading { line_number, axes } in block.headings {
      if rule.check(axes) is some(problem) { fail @bad_line(line_count + line_number, problem) }
    }

    line_count += block.line_count
  }

  rule
}

fn Markers.start_with_heading(self) -> Bool {
  for block in @blocks {
    heading = block.headings.first()
    if block.rows.first() is some(row) {
      return heading is some(first) and first.line_number < block.line_number(row)
    }

    if heading is not none { return true }
  }

  false
}

fn Markers.bad_line(self, number: Size, problem: xyz.Problem) -> BadInput {
  BadInput { name: @name else panic("they're from a file"), line: BadLine { number, problem } }
}

// If they have their own columns, lays their lines out like the scan's first point, since a viewer
// can't load a set that has two layouts.
pub fn Markers.follow(edit self, scan: Scan) {
  if not @has_own_columns { return }

  shape = xyz.shape_of(scan.first_line else [], scan.columns())
  var line_count: Size = 0
  for n in 0..@blocks.size {
    rewritten = lay_out(@blocks[n], shape, scan.columns()) catch BadLine { number, problem } {
      fail @bad_line(line_count + number, problem)
    }

    line_count += @blocks[n].line_count
    @blocks[n] = rewritten
  }

  @has_own_columns = false
}

// The new lines are read back as the scan's would be, to check that no marker has moved.
fn lay_out(block: Block, shape: Shape, columns: Columns?) -> Block {
  var text = List<u8>()
  for row in block.rows {
    line = line_with(block.coordinates_in(row), shape, columns else xyz.first_three)
      else fail BadLine { number: block.line_number(row), problem: :too_long_marker }
    text.extend(line)
  }

  rewritten = xyz.parse(text, columns) catch _ { panic("each line has just numbers") }
  if rewritten.rows.map(row => row.point) != block.rows.map(row => row.point) {
    panic("the coordinates are spelled as they were")
  }

  rewritten
}

// Returns a line, with its LF, that has 0 in each other column, or none if it would be too long.
fn line_with(coordinates: [List<u8>], shape: Shape, columns: Columns) -> List<u8>? {
  count = max(shape.column_count, columns.last())
  if count > max_line_bytes { return none }

  var cells = List.filled(count, copy "0".bytes)
  for axis, column in columns.list() { cells[column - 1] = coordinates[axis] }
  line = cells.join([shape.separator]) + ['\n']
  if line.size > max_line_bytes { none } else { line }
}
