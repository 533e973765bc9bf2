// Lines whose coordinates are in the columns that the user chose. The others may hold anything.
part of xyz

pub data Columns { east: Column, north: Column, up: Column }
  where east != north and north != up and up != east

pub Columns is Shown {
  fn text(self) -> Text { "{@east},{@north},{@up}" }
}

pub Columns is FromText {
  misfit = "must be three different column numbers from 1 up, such as 3,2,4"

  fn read(text: Str) -> Columns? {
    [some(east), some(north), some(up)] =
      text.split(',').map(word => Column.of(try word.parse_digits(10))) else return none
    if east == north or north == up or up == east { return none }
    Columns { east, north, up }
  }
}

pub const first_three = Columns { east: 1, north: 2, up: 3 }

pub fn Columns.list(self) -> [Column; 3] { [@east, @north, @up] }

pub fn Columns.last(self) -> Column { max(@east, max(@north, @up)) }

const separator_or_quote = ascii_set("\t,;\"")

// Returns the first comma, semicolon or tab from `start` on that isn't in a quoted column.
inline fn first_separator(line: [u8], start: Size) -> Separator {
  require start <= line.size
  claim result is :blanks or any k in start..line.size { line[k] == result.byte }
  claim every first in start..line.size {
    if is_first_separator(line, start, first) { result.byte == line[first] }
  }

  var at = start
  loop {
    invariant start <= at <= line.size
    invariant every first in start..line.size {
      if is_first_separator(line, start, first) { at == start or at == first }
    }

    decreases line.size - at

    at += line[at..].find_in_or_end(separator_or_quote)
    match line.get(at) {
      none => return :blanks
      some('\t') => return :tab
      some(',') => return :comma
      some(';') => return :semicolon
      else => {
        starts_column = at == start or line[at - 1] == ' '
        at = if starts_column and skip_quoted(line, at) is some(after) { after } else { at + 1 }
      }
    }
  }
}

// The line is from `start` to `end`. Numbers are read from the whole text, which is quicker.
fn read_chosen_point(text: [u8], start: Size, end: Size, columns: Columns) -> Point {
  proved require is_line_end(text, start, end)
  spec is_usual_line = has_chosen_point(text, start, columns)
  claim if is_usual_line { succeeds and is_chosen_point(result, text, start, columns) }

  proof if is_usual_line {
    plain_line_has_its_separator(text, start, end, columns.last())
  }

  line = text[..end]
  if comment_in(line[start..]) is not none { fail Problem.not_in_columns }

  // A line that kept a second mark would lose it when it was next read.
  if line[start..].starts_with(byte_order_mark) { fail Problem.not_in_columns }

  separator = first_separator(line, start)
  prove if is_usual_line { separator.byte == usual_separator(text, start) }
  var point = Point { x: 0, y: 0, z: 0 }, at = start
  for column in 1..=columns.last() {
    invariant if is_usual_line {
      at == column_start(text, start, separator.byte, column)
        and (column <= columns.east or point.x == value_in(text, start, columns.east))
        and (column <= columns.north or point.y == value_in(text, start, columns.north))
        and (column <= columns.up or point.z == value_in(text, start, columns.up))
    }

    proof if is_usual_line {
      column_is_plain(text, start, end, separator.byte, column, columns.last())
      if column < columns.last() {
        plain_cell_ends(line, at, next_end(text, at, separator.byte), separator)
      }
    }

    if at > end { fail Problem.not_in_columns }

    if column != columns.east and column != columns.north and column != columns.up {
      at = (column_end(line, at, separator) else fail Problem.not_in_columns) + 1
      continue
    }

    (value, cell_end) = read_cell(text, at, end, separator)
    if column == columns.east { point.x = value }
    if column == columns.north { point.y = value }
    if column == columns.up { point.z = value }
    at = cell_end + 1
  }

  point
}

// Reads a column that has one number and nothing else, and returns that with where the column ends.
inline fn read_cell(
  text: [u8],
  start: Size,
  line_end: Size,
  separator: Separator,
) -> (Billionths, Size) {
  require start <= text.size, line_end <= text.size
  spec usual = usual_end(text, start)
  claim if is_usual(text, start)
      and usual <= line_end
      and (text.get(usual) == separator.byte or usual == line_end)
      and text.get(line_end) is some('\r' | '\n') | none {
    succeeds and result.0 == usual_value(text, start) and result.1 == usual
  }

  (value, number_end) = decimal.read(text, skip_padding(text, start, separator)) catch problem {
    fail if problem is :too_large { Problem.too_large } else { Problem.not_in_columns }
  }

  end = if separator is :blanks { number_end } else { skip_padding(text, number_end, separator) }
  if end < line_end and text[end] != separator.byte { fail Problem.not_in_columns }
  (value, end)
}

// Returns the axes that a heading names in the chosen columns, in the order that those were given.
fn axes_in_columns(heading: [u8], columns: Columns) -> AxisOrder? {
  [a, b, c] = columns.list().filter_map(
    column => axis_named((try cell(heading, column, columns)).trim_chars(space_or_quote))
  ) else return none
  [a, b, c]
}
