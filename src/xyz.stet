// The XYZ text format, which has a point on each line. Its first three columns are the coordinates,
// unless others are chosen, and the rest are carried along unread.
must only panic explicitly

part chosen_columns, proofs/chosen_columns

import ./area { Area }
import ./decimal { Billionths, is_usual, usual_end, usual_value }
import ./geometry { Point }
import ./rules

// With its LF, even if that's missing. Without a limit, a scan that has no LFs would be held whole.
pub const max_line_bytes = 1 << 20

// A point, and where its line is in the block's text. `end` comes before the line's ending.
pub data Row { point: Point, start: Size, end: Size }

// Some whole lines of a file. Blank lines, comments and headings have no row.
pub type Block {
  pub readonly text: List<u8>,
  pub readonly rows: List<Row>,
  pub readonly headings: List<Heading>,
  pub readonly line_count: Size,
  pub readonly columns: Columns?,
}

pub type Axis = east | north | up

// The axis of each of the three columns that are read.
pub type AxisOrder = [Axis; 3]

pub const east_north_up: AxisOrder = [:east, :north, :up]

pub data Heading { line_number: Size, axes: AxisOrder }

pub table Problem  | message: Str {
  not_a_number     | "expected a number for each of x, y and z"
  too_large        | "a coordinate is more than 4,000,000,000 from zero"
  too_few_columns  | "expected three columns: x, y and z"
  mixed_separators | "the columns have different separators (write 1.5, and not 1,5)"
  carriage_return  | "lines have to end with LF or CR LF, and not with CR alone"
  too_long         | "a line has to be under 1 MiB long"
  other_axes       | "this heading has its axes in another order than the markers' or an earlier one"
  area_axes        | "with --area, a heading has to be in the order x, y, z, unless columns are chosen"
  unmatched_axes   | "this heading isn't in the order x, y, z, and the markers and the scans don't each start with one: columns can be chosen with --columns or --marker-columns"
  axes_not_first   | "the coordinates have to be the first three columns"
  not_in_columns   | "expected a number in each of the chosen columns"
  other_columns    | "this heading disagrees with the chosen columns of easting, northing and height"
  too_long_marker  | "laid out like the scans' points, this marker's line would be 1 MiB or more"
  no_priority      | "expected a number in the priority's column"
}

// `number` counts from 1, at the start of the block.
pub data BadLine { number: Size, problem: Problem }

// Columns count from 1.
pub type Column = Int where it >= 1

// What's between a line's columns.
table Separator | byte: u8 {
  blanks        | ' '
  tab           | '\t'
  comma         | ','
  semicolon     | ';'
}

const space = ascii_set(" ")
const blank = ascii_set(" \t")
const whitespace = ascii_set_where(byte => byte.is_space())
const in_number = ascii_set("0123456789+-.eE")
const line_ending = ascii_set("\r\n")
const between_names = ascii_set(" \t,;\"")
const space_or_quote = ascii_set(" \"")
const letter = ascii_set_where(byte => byte.is_letter())
const comma_or_semicolon = ascii_set(",;")
const comment_start = ascii_set("#/")
const byte_order_mark: [u8] = [0xef, 0xbb, 0xbf]

// Only these make a heading. One such as "id,x,y,z" has to be refused, or ids would be taken for x.
table AxisName | axis: Axis {
  x            | :east
  y            | :north
  z            | :up
  easting      | :east
  northing     | :north
  elevation    | :up
  height       | :up
}

// What a comment may call a column of point numbers.
const names_of_ids: List<Text> = ["id", "name", "number", "point", "pt"]

pub fn parse(take text: List<u8>, columns: Columns? = none) -> Block {
  var rows = List<Row>(), headings = List<Heading>(), line_count: Size = 0, at: Size = 0
  while at < text.size {
    line_count += 1
    (found, next) = read_line(text, at, columns) catch problem {
      fail BadLine { number: line_count, problem }
    }

    if next - at + Int(text[..next].last() != '\n') > max_line_bytes {
      fail BadLine { number: line_count, problem: :too_long }
    }

    if found is some(row) {
      rows.push(row)
    } else if axes_of_remark(text[at..next], columns) is some(axes) {
      headings.push(Heading { line_number: line_count, axes })
    }

    at = next
  }

  Block { text, rows, headings, line_count, columns }
}

// Leaves out the rows that are outside the area, if there is one.
pub fn Block.within(take self, area: Area?) -> Block {
  claim result.text == @text
  claim result.rows == if area is some(wanted) { rules.rows_in(@rows, wanted) } else { @rows }

  var block = self
  if area is some(wanted) { block.rows.retain(row => wanted.has(row.point)) }
  block
}

// Returns a row's line just as it was read, without its ending.
pub inline fn Block.line(self, row: Row) -> [u8] {
  @text.slice(row.start, row.end) else panic("the row is from this block")
}

// Returns the number in one of a row's columns.
pub fn Block.number_in(self, row: Row, column: Column) -> F64 {
  number_in(@line(row), column, @columns)
    else fail BadLine { number: @line_number(row), problem: :no_priority }
}

pub fn Block.line_number(self, row: Row) -> Int {
  @text.first_items(row.start).count(byte => byte == '\n') + 1
}

// Returns a row's three coordinates, spelled as they were read.
pub fn Block.coordinates_in(self, row: Row) -> List<List<u8>> {
  (@columns else first_three).list()
    .map(column => copy (cell(@line(row), column, @columns) else panic("the row has a point")))
}

// How a point's line is laid out. Blanks are one space.
pub data Shape { separator: u8, column_count: Size }

pub fn shape_of(line: [u8], columns: Columns?) -> Shape {
  separator = separator_of(line, columns)
  content = if separator is :blanks { line.trim() } else { line }
  var column_count: Size = 0, start: Size = 0
  while start <= content.size {
    // A quote that's left open is ignored.
    end = column_end(content, start, separator)
      else next_separator(content, content_start(content, start, separator), separator)
    column_count += 1
    start = end + 1
  }

  Shape { separator: separator.byte, column_count }
}

pub fn number_in(line: [u8], column: Column, columns: Columns?) -> F64? {
  cell(line, column, columns)?.to_float()
}

fn cell(line: [u8], column: Column, columns: Columns?) -> [u8]? {
  separator = separator_of(line, columns)
  var start: Size = 0
  for _ in 1..column {
    end = try column_end(line, start, separator)
    if end == line.size { return none }
    start = end + 1
  }

  line[start..try column_end(line, start, separator)].trim()
}

// Returns none if the column has a quote that's left open.
inline fn column_end(line: [u8], start: Size, separator: Separator) -> Size? {
  next_separator(line, try skip_quoted(line, content_start(line, start, separator)), separator)
}

inline fn content_start(line: [u8], start: Size, separator: Separator) -> Size {
  if separator is :blanks {
    line.skip(start, whitespace)
  } else {
    skip_padding(line, start, separator)
  }
}

inline fn next_separator(line: [u8], from: Size, separator: Separator) -> Size {
  if separator is :blanks { return from + line[from..].find_in_or_end(whitespace) }

  var at = from
  while at < line.size and line[at] != separator.byte { at += 1 }
  at
}

// Returns where any quoted text at `start` ends, or none if it's left open.
inline fn skip_quoted(line: [u8], start: Size) -> Size? {
  claim if result is some(end) {
    if line.get(start) == '"' { start < end <= line.size } else { end == start }
  }

  claim if line.get(start) != '"' { result == start }
  claim if line.get(start) == '"'
      and line[start + 1..].find('"') is some(size)
      and line.get(start + size + 2) != '"' {
    result == start + size + 2
  }

  // A doubled quote is taken to close the text and open it again.
  var at = start
  while line.get(at) == '"' { at += (try line[at + 1..].find('"')) + 2 }
  at
}

inline fn separator_of(line: [u8], columns: Columns?) -> Separator {
  if columns is not none { return first_separator(line, 0) }
  separator_after(line, line.skip(line.skip(0, blank), in_number))
}

// All of a line's columns are separated as its first two are, so what follows x tells how.
inline fn separator_after(text: [u8], x_end: Size) -> Separator {
  after_spaces = text.skip(x_end, space)
  match text.get(text.skip(after_spaces, blank)) {
    some(',') => :comma
    some(';') => :semicolon
    else => if text.get(after_spaces) == '\t' { :tab } else { :blanks }
  }
}

// Returns the line's row if it has one, and where the next line starts.
pub inline fn read_line(text: [u8], at: Size, columns: Columns?) -> (Row?, Size) {
  require at <= text.size
  claim if succeeds { at <= result.1 <= text.size }
  claim if succeeds and result.0 is some(row) {
    at <= row.start <= row.end <= text.size and every k in at..row.end { text[k] != '\n' }
  }

  // No line is skipped, and a row leaves out nothing but a byte-order mark and its line's ending.
  spec line = text[at..result.1]
  claim if succeeds {
    (line.last() == '\n' or result.1 == text.size)
      and every k in at..result.1 - 1 { text[k] != '\n' }
  }

  claim if succeeds and result.0 is some(row) {
    (row.start == at or row.start == at + 3 and text[at..].starts_with(byte_order_mark))
      and row.end <= result.1
      and every k in row.start..result.1 { (text[k] is '\r' | '\n') == (k >= row.end) }
  }

  claim if columns is none and has_usual_point(text, at) and ends_well(text, at) {
    succeeds and result.0 is some(row) and row.start == at and is_usual_point(row.point, text, at)
  }

  claim if columns is some(chosen) and has_chosen_point(text, at, chosen) and ends_well(text, at) {
    succeeds
      and result.0 is some(row)
      and row.start == at
      and is_chosen_point(row.point, text, at, chosen)
  }

  // Files that were joined together can have a mark or a heading on any line.
  start = if text[at..].starts_with(byte_order_mark) { at + byte_order_mark.size } else { at }
  end = start + text[start..].find_in_or_end(line_ending)
  next = skip_line_ending(text, end)
  point = {
    match columns {
      none => read_point(text, start)
      some(chosen) => read_chosen_point(text, start, end, chosen)
    }
  } catch Problem(problem) {
    if not is_remark(text[start..end], columns) { fail problem }
    check_remark(text[start..end], columns)
    return (none, next)
  }

  (Row { point, start, end }, next)
}

pub fn without_mark(line: [u8]) -> [u8] { line.strip_prefix(byte_order_mark) else line }

// Returns the digits of a line that has nothing else, as the first of a PTS file has. The line may
// have its ending.
pub fn count_in(line: [u8]) -> Str? {
  content = without_mark(line.strip_suffix("\n") else line)
  digits = (content.strip_suffix("\r") else content).trim_chars(blank)
  if digits.is_empty() or not digits.all(byte => byte.is_digit()) { return none }
  digits.utf8()
}

// Says whether `at` is where a line starts, apart from any byte-order mark.
pub inline fn starts_line(text: [u8], at: Size) -> Bool {
  require at <= text.size

  before = text[..at].strip_suffix(byte_order_mark) else text[..at]
  before.last() is some('\n') | none
}

// The line starts with three usual numbers, which have one separator after each.
pub spec fn has_usual_point(text: [u8], at: Int) -> Bool {
  x_end = usual_end(text, at)
  y_end = usual_end(text, x_end + 1)
  z_end = usual_end(text, y_end + 1)
  is_usual(text, at)
    and is_usual(text, x_end + 1)
    and is_usual(text, y_end + 1)
    and text.get(x_end) is some(' ' | '\t' | ',' | ';')
    and text.get(y_end) == text.get(x_end)
    and (text.get(z_end) is some('\r' | '\n')
      or text.get(z_end) == text.get(x_end)
        and text.get(z_end + 1) is not some(' ' | '\t' | ',' | ';'))
}

pub spec fn is_usual_point(point: Point, text: [u8], at: Int) -> Bool {
  y_start = usual_end(text, at) + 1
  z_start = usual_end(text, y_start) + 1
  point.x == usual_value(text, at)
    and point.y == usual_value(text, y_start)
    and point.z == usual_value(text, z_start)
}

// The line ends with LF or CR LF.
pub spec fn ends_well(text: [u8], at: Int) -> Bool {
  0 <= at and any feed in at..text.size {
    text[feed] == '\n' and every k in at..feed - 1 { text[k] != '\r' }
  }
}

inline fn skip_line_ending(text: [u8], end: Size) -> Size {
  at = if text.get(end) == '\r' { end + 1 } else { end }
  byte = text.get(at) else return at
  if byte != '\n' { fail Problem.carriage_return }
  at + 1
}

// Says whether a line is blank, a comment, or a heading that names the coordinates' columns.
pub fn is_remark(line: [u8], columns: Columns?) -> Bool {
  content = line.trim()
  if content.is_empty() or comment_in(content) is not none { return true }
  if columns is some(chosen) { return axes_in_columns(line, chosen) is not none }
  axes_named(content) is not none
}

// Refuses a remark which shows that the wrong columns would be read.
fn check_remark(remark: [u8], columns: Columns?) {
  if columns is none {
    if has_column_before_axes(remark) { fail Problem.axes_not_first }
  } else if axes_of_remark(remark, columns) is some(axes) and axes != east_north_up {
    fail Problem.other_columns
  }
}

// Returns a comment's text.
fn comment_in(line: [u8]) -> [u8]? {
  content = line.trim()
  if content.starts_with("#") or content.starts_with("//") {
    content.trim_start_chars(comment_start)
  } else {
    none
  }
}

// Under a remark such as ",X,Y,Z" or "//Id,X,Y,Z", the points' numbers would be taken for x.
fn has_column_before_axes(remark: [u8]) -> Bool {
  comment = comment_in(remark) else return has_empty_first_column(remark)
  start = comment.skip(0, between_names)
  if comment[..start].find_in(comma_or_semicolon) is not none {
    return axes_named(comment) is not none
  }

  (word, some(rest)) = comment[start..].cut_in(between_names) else return false
  names_of_ids.any(name => word.equals_no_case_ascii(name)) and axes_named(rest) is not none
}

// A heading's first two names tell how it's separated, as a point's first two numbers do.
fn has_empty_first_column(heading: [u8]) -> Bool {
  name_start = heading.find_in(letter) else return false
  separator =
    separator_after(heading, heading.skip(heading.skip(name_start, letter), space_or_quote))
  heading[..name_start].find_in(comma_or_semicolon) is not none
    or column_end(heading, 0, separator) is some(end) and end < name_start
}

// A heading counts even if it's written as a comment, as in "//X,Y,Z".
pub fn axes_of_remark(line: [u8], columns: Columns?) -> AxisOrder? {
  remark = without_mark(line)
  if columns is some(chosen) {
    return axes_in_columns(comment_in(remark) else remark, chosen)
  }

  axes_named(remark.trim().trim_start_chars(comment_start))
}

fn axes_named(content: [u8]) -> AxisOrder? {
  [a, b, c, ..] =
    content.split_in(between_names).filter(name => not name.is_empty()) else return none
  [try axis_named(a), try axis_named(b), try axis_named(c)]
}

fn axis_named(name: [u8]) -> Axis? {
  AxisName.all.first_where(known => name.equals_no_case_ascii(known.name))?.axis
}

inline fn read_point(text: [u8], start: Size) -> Point {
  claim if has_usual_point(text, start) { succeeds and is_usual_point(result, text, start) }

  proof if has_usual_point(text, start) {
    y_start = usual_end(text, start) + 1
    decimal.usual_is_written(text, start)
    decimal.usual_is_written(text, y_start)
    decimal.usual_is_written(text, usual_end(text, y_start) + 1)
  }

  x_start = text.skip(start, blank)
  (x, x_end) = read_coordinate(text, x_start)
  separator = separator_after(text, x_end)

  // A tab before x ends an empty first column.
  if separator is :tab and text.skip(start, space) < x_start { fail Problem.not_a_number }

  y_start = next_column(text, x_end, separator) else fail Problem.too_few_columns
  (y, y_end) = read_coordinate(text, y_start)
  z_start = next_column(text, y_end, separator) else fail Problem.too_few_columns
  (z, z_end) = read_coordinate(text, z_start)
  _ = next_column(text, z_end, separator)  // This refuses "1 2 3m" and "1 2 3,5".
  Point { x, y, z }
}

inline fn read_coordinate(text: [u8], at: Size) -> (Billionths, Size) {
  decimal.read(text, at) catch problem {
    fail if problem is :too_large { Problem.too_large } else { Problem.not_a_number }
  }
}

// Returns where the column after a coordinate starts, or none at the end of the line.
inline fn next_column(text: [u8], end: Size, separator: Separator) -> Size? {
  require end <= text.size
  claim if succeeds and result is some(next) { next <= text.size }
  claim if text.get(end) is some('\r' | '\n') { succeeds and result is none }
  claim if text.get(end) == separator.byte
      and text.get(end + 1) is not some(' ' | '\t' | ',' | ';') {
    succeeds and (result == end + 1 or text.get(end + 1) is some('\r' | '\n') | none)
  }

  after = skip_padding(text, end, separator)
  found: Separator = match text.get(after) {
    some('\t') => :tab
    some(',') => :comma
    some(';') => :semicolon
    some('\r' | '\n') | none => return none
    else => if after > end { :blanks } else { fail Problem.not_a_number }
  }

  // Without this test, "1,5 2,5 3,5" would be read as the point (1, 5, 2).
  if found != separator { fail Problem.mixed_separators }
  if separator is :blanks { after } else { skip_padding(text, after + 1, separator) }
}

// A tab is a blank, unless tabs separate the line's columns.
inline fn skip_padding(text: [u8], from: Size, separator: Separator) -> Size {
  require from <= text.size
  claim result == if separator is :tab { text.skip(from, space) } else { text.skip(from, blank) }

  var at = from
  while text.get(at) is some(byte) and (byte == ' ' or byte == '\t' and separator is not :tab) {
    at += 1
  }

  at
}
