// What a usual line with chosen columns is, and why each of its separators ends just one column.
part of xyz

pub spec fn is_end(text: [u8], at: Int, separator: u8) -> Bool {
  text.get(at) == separator or text.get(at) is some('\r' | '\n')
}

pub spec fn next_end(text: [u8], from: Int, separator: u8) -> Int {
  decreases text.size - from
  claim from <= result <= max(from, text.size)
  claim result >= text.size or is_end(text, result, separator)
  claim every at in from..result { not is_end(text, at, separator) }

  if from >= text.size or is_end(text, from, separator) { return from }
  next_end(text, from + 1, separator)
}

// Where a column of the line at `start` starts, if each separator ends one.
pub spec fn column_start(text: [u8], start: Int, separator: u8, column: Int) -> Int {
  decreases column
  claim result >= start

  if column <= 1 { return start }
  next_end(text, column_start(text, start, separator, column - 1), separator) + 1
}

const separator_or_ending = ascii_set("\t,;\r\n")

// The line's first comma, semicolon or tab, or else a space.
pub spec fn usual_separator(text: [u8], start: Int) -> u8 {
  opaque
  if not (0 <= start <= text.size) { return ' ' }
  byte = text.get(start + text[start..].find_in_or_end(separator_or_ending)) else ' '
  if byte is '\t' | ',' | ';' { byte } else { ' ' }
}

// The line isn't a comment, and up to `to` it has no quotes but a pair around its first column. If
// spaces separate its columns, they come one at a time.
pub spec fn is_plain(text: [u8], start: Int, separator: u8, to: Int) -> Bool {
  last = next_end(text, start, separator) - 1
  is_quoted = start < last and text.get(start) == '"' and text.get(last) == '"'
  0 <= start < to < text.size
    and text[start] > ' '
    and text[start] is not '#' | '/' | 0xef
    and (every at in start..to { text[at] != '"' or is_quoted and (at == start or at == last) })
    and (separator != ' '
      or every at in start..to { text[at] > ' ' or text[at] == ' ' and text[at + 1] > ' ' })
}

// The column has a usual number and nothing else.
pub spec fn has_usual_cell(text: [u8], start: Int, separator: u8, column: Int) -> Bool {
  from = column_start(text, start, separator, column)
  is_usual(text, from) and usual_end(text, from) == next_end(text, from, separator)
}

pub spec fn is_plain_through(text: [u8], start: Int, separator: u8, column: Int) -> Bool {
  opaque
  to = next_end(text, column_start(text, start, separator, column), separator)
  is_plain(text, start, separator, to) and every at in start..to { text[at] is not '\r' | '\n' }
}

// The line has a usual number in each chosen column, and is plain as far as the last of them.
pub spec fn has_chosen_point(text: [u8], start: Int, columns: Columns) -> Bool {
  separator = usual_separator(text, start)
  is_plain_through(text, start, separator, columns.last())
    and has_usual_cell(text, start, separator, columns.east)
    and has_usual_cell(text, start, separator, columns.north)
    and has_usual_cell(text, start, separator, columns.up)
}

pub spec fn value_in(text: [u8], start: Int, column: Int) -> Int {
  usual_value(text, column_start(text, start, usual_separator(text, start), column))
}

pub spec fn is_chosen_point(point: Point, text: [u8], start: Int, columns: Columns) -> Bool {
  point.x == value_in(text, start, columns.east)
    and point.y == value_in(text, start, columns.north)
    and point.z == value_in(text, start, columns.up)
}

spec fn is_line_end(text: [u8], start: Int, end: Int) -> Bool {
  0 <= start <= end <= text.size
    and text.get(end) is some('\r' | '\n') | none
    and every at in start..end { text[at] is not '\r' | '\n' }
}

pub proof fn columns_are_in_order(text: [u8], start: Int, separator: u8, column: Int, later: Int) {
  require 1 <= column < later
  decreases later

  claim next_end(text, column_start(text, start, separator, column), separator)
    < column_start(text, start, separator, later)

  if column + 1 < later {
    columns_are_in_order(text, start, separator, column, later - 1)
  }
}

// No proof calls this. It checks the definition of `usual_separator`, which the claims about chosen
// columns all rest on: that's the first separator that a line has, or a space if the line ends
// first.
pub proof fn separator_is_first(text: [u8], start: Int, at: Int) {
  require 0 <= start <= at < text.size, text[at] is '\t' | ',' | ';' | '\r' | '\n'
  require every k in start..at { text[k] is not '\t' | ',' | ';' | '\r' | '\n' }

  claim usual_separator(text, start) == if text[at] is '\r' | '\n' { ' ' } else { text[at] }
}

// From `from` to `to` there are no quotes, or else just one at each end.
spec fn has_plain_quotes(line: [u8], from: Int, to: Int) -> Bool {
  is_quoted = from < to - 1 and line.get(from) == '"' and line.get(to - 1) == '"'
  0 <= from <= to <= line.size and every at in from..to {
    line[at] != '"' or is_quoted and (at == from or at == to - 1)
  }
}

// The line's first comma, semicolon or tab is at `at`.
spec fn is_first_separator(line: [u8], start: Int, at: Int) -> Bool {
  has_plain_quotes(line, start, at)
    and line.get(at) is some('\t' | ',' | ';')
    and every k in start..at { line[k] is not '\t' | ',' | ';' }
}

proof fn plain_line_has_its_separator(text: [u8], start: Size, end: Size, last: Int) {
  spec separator = usual_separator(text, start)

  require is_line_end(text, start, end), last >= 2, is_plain_through(text, start, separator, last)

  claim start < end and text[start] > ' ' and text[start] is not '#' | '/' | 0xef
  claim if separator == ' ' {
    every at in start..end { text[at] is not '\t' | ',' | ';' }
  } else {
    is_first_separator(text[..end], start, next_end(text, start, separator))
      and text[next_end(text, start, separator)] == separator
  }
}

spec fn is_plain_cell(line: [u8], from: Int, to: Int, separator: u8) -> Bool {
  has_plain_quotes(line, from, to)
    and line.get(to) == separator
    and (every at in from..to { line[at] != separator })
    and (separator != ' ' or from < to and every at in from..to { line[at] > ' ' })
}

proof fn plain_cell_ends(line: [u8], from: Size, to: Int, separator: Separator) {
  require line.size <= 1 << 48, is_plain_cell(line, from, to, separator.byte)

  claim column_end(line, from, separator) == to
}

proof fn column_is_plain(
  text: [u8],
  start: Size,
  end: Size,
  separator: u8,
  column: Int,
  last: Int,
) {
  require is_line_end(text, start, end), 1 <= column <= last
  require is_plain_through(text, start, separator, last), separator is ' ' | '\t' | ',' | ';'

  spec from = column_start(text, start, separator, column)
  spec to = next_end(text, from, separator)
  claim to <= end and (to == end or text[to] == separator)
  claim column == last or is_plain_cell(text[..end], from, to, separator)
}
