// Lines whose coordinates are in the columns that the user chose. The others may hold anything.
part of xyz

pub data Columns { east: Column, north: Column, up: Column }
  where east != north and north != up and up != east

pub Columns is Shown {
  fn text(self) -> Text { "{@east},{@north},{@up}" }
}

pub Columns is FromText {
  misfit = "must be three different column numbers from 1 up, such as 3,2,4"

  fn read(text: Str) -> Columns? {
    [some(east), some(north), some(up)] =
      text.split(',').map(word => Column.of(try word.parse_digits(10))) else return none
    if east == north or north == up or up == east { return none }
    Columns { east, north, up }
  }
}

pub const first_three = Columns { east: 1, north: 2, up: 3 }

pub fn Columns.list(self) -> [Column; 3] { [@east, @north, @up] }

pub fn Columns.last(self) -> Column { max(@east, max(@north, @up)) }

const separator_or_quote = ascii_set("\t,;\"")

// Returns the first comma, semicolon or tab from `start` on that isn't in a quoted column.
inline fn first_separator(line: [u8], start: Size) -> Separator {
  require start <= line.size

  var at = start
  loop {
    at += line[at..].find_in_or_end(separator_or_quote)
    match line.get(at) {
      none => return :blanks
      some('\t') => return :tab
      some(',') => return :comma
      some(';') => return :semicolon
      else => {
        starts_column = at == start or line[at - 1] == ' '
        at = if starts_column and skip_quoted(line, at) is some(after) { after } else { at + 1 }
      }
    }
  }
}

// The line is from `start` to `end`. Numbers are read from the whole text, which is quicker.
fn read_chosen_point(text: [u8], start: Size, end: Size, columns: Columns) -> Point {
  require start <= end <= text.size

  line = text[..end]
  if comment_in(line[start..]) is not none { fail Problem.not_in_columns }

  separator = first_separator(line, start)
  var point = Point { x: 0, y: 0, z: 0 }, at = start
  for column in 1..=columns.last() {
    if at > end { fail Problem.not_in_columns }

    if column != columns.east and column != columns.north and column != columns.up {
      at = (column_end(line, at, separator) else fail Problem.not_in_columns) + 1
      continue
    }

    (value, cell_end) = read_cell(text, at, end, separator)
    if column == columns.east { point.x = value }
    if column == columns.north { point.y = value }
    if column == columns.up { point.z = value }
    at = cell_end + 1
  }

  point
}

// Reads a column that has one number and nothing else, and returns that with where the column ends.
inline fn read_cell(
  text: [u8],
  start: Size,
  line_end: Size,
  separator: Separator,
) -> (Billionths, Size) {
  require start <= text.size, line_end <= text.size

  (value, number_end) = decimal.read(text, skip_padding(text, start, separator)) catch problem {
    fail if problem is :too_large { Problem.too_large } else { Problem.not_in_columns }
  }

  end = if separator is :blanks { number_end } else { skip_padding(text, number_end, separator) }
  if end < line_end and text[end] != separator.byte { fail Problem.not_in_columns }
  (value, end)
}

// Returns the axes that a heading names in the chosen columns, in the order that those were given.
fn axes_in_columns(heading: [u8], columns: Columns) -> AxisOrder? {
  [a, b, c] = columns.list().filter_map(
    column => axis_named((try cell(heading, column, columns)).trim_chars(space_or_quote))
  ) else return none
  [a, b, c]
}
