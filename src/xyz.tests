import ./fixtures { block_of }

const one_two_three = Point { x: 1_000_000_000, y: 2_000_000_000, z: 3_000_000_000 }

fn lines_of(text: Str) -> List<Text> {
  block = block_of(text)
  block.rows.map(row => block.line(row).utf8_lossy())
}

test "each way to write a point, whose line is kept as it is" {
  line = each(
    "1 2 3",
    "\t 1.0  2.00 \t\t+3e0 ",
    " 1.0 \t2.00\t +3e0 \t\t, kerb",
    "\t1\t,\t2\t\t,3\t",
    "1,2,3",
    "1 , 2 , 3 ,",
    "1;2;3;1,5",
    "1 2 3 255 0 0 kerb, north side",
  )
  text = line + each("", "\n", "\r\n")
  expect block_of(text).rows.map(row => row.point) == [one_two_three]
  expect lines_of(text) == [line]
}

test "blank lines, comments and headings have no point, but count as lines" {
  remark = each("", " \t", "# 4 5 6", " //X,Y,Z", "x y z", `"Easting","Northing","Elevation",code`)
  text = "{remark}\n1 2 3\n{remark}\r\n"
  expect lines_of(text) == ["1 2 3"]
  expect block_of(text).line_count == 3
}

test "a byte-order mark isn't part of a line" {
  expect lines_of("\u{feff}x,y,z\n\u{feff}1,2,3\n") == ["1,2,3"]
}

test "a bad line is refused, with its number" {
  (line, problem) = each(
    ("1", Problem.too_few_columns),
    ("1 2 ", Problem.too_few_columns),
    ("1,2,", Problem.not_a_number),
    ("1,,2,3", Problem.not_a_number),
    ("1\t\t2\t\t3", Problem.not_a_number),
    ("\t 1.0 \t2.00  +3e0 ", Problem.not_a_number),
    ("1 2 3m", Problem.not_a_number),
    ("1 2-3", Problem.not_a_number),
    ("nan nan nan", Problem.not_a_number),
    ("id,x,y,z", Problem.not_a_number),
    (";x y z", Problem.axes_not_first),
    ("1 5e9 3", Problem.too_large),
    ("1,5 2,5 3,5", Problem.mixed_separators),
    ("1,5;2,5;3,5", Problem.mixed_separators),
    ("1 2 3,5", Problem.mixed_separators),
    ("1\t2 3", Problem.mixed_separators),
    ("1\t2\t3,5", Problem.mixed_separators),
    ("1 2 3 red\r4 5 6 blue", Problem.carriage_return),
    ("# comment\r4 5 6", Problem.carriage_return),
  )
  _ = block_of("0 0 0\n\n{line}\n7 8 9\n") catch bad {
    expect bad == BadLine { number: 3, problem }
    return
  }

  expect false
}

// What a spreadsheet's cell may have. A % stands for the number of its column.
table Cell | text: Str | is_number: Bool {
  number   | "%"       | true
  padded   | "  % "    | true
  empty    | ""        | false
  spaces   | "  "      | false
  words    | "% m"     | false
  quoted   | `"%"`     | false
}

test "between tabs, commas or semicolons, the point is the first three cells or is refused" {
  cells = [each(Cell.all), each(Cell.all), each(Cell.all), each(Cell.all), :number, :number]
  line = List
    .filled_by(cells.size, at => cells[at].text.replace("%", "{at + 1}"))
    .join(each("\t", ",", ";"))
  if cells[..3].all(cell => cell.is_number) {
    expect block_of(line).rows.map(row => row.point) == [one_two_three]
  } else {
    expect block_of(line) fails BadLine { number: 1, .. }
  }
}

// Returns what's wrong with a line that's between two points, or none if it's skipped.
fn problem_with(line: Str) -> Problem? {
  block = block_of("0 0 0\n" + each("", "\u{feff}") + line + "\r\n7 8 9\n") catch bad {
    expect bad.number == 2
    return bad.problem
  }

  expect block.rows.size == 2
  none
}

fn any_axes() -> List<Str> {
  each(["X", "Y", "Z"], [`"northing"`, `"Easting"`, `"HEIGHT"`, "code"])
}

test "a heading is refused if its first column is empty, however it's written" {
  (separator, first) = (each("\t", ",", ";", " , ", " \t"), each("", " ", `""`, ` " " `))
  names = any_axes().join(separator)
  expect problem_with(each("", " ") + names) is none
  expect problem_with(first + separator + names) == :axes_not_first
}

test "where a tab is a blank, a heading's first column can only be empty in quotes" {
  names = any_axes().join(each(" ", ",", "\t;"))
  expect problem_with("\t" + names) is none
  expect problem_with(`"" X Y Z`) == :axes_not_first
}

test "a comment is refused just if it has the axes straight after a column of point numbers" {
  (mark, separator) = (each("#", "# ", "//", "\t// "), each(" ", "\t", ",", "; "))
  (opening, is_numbers) = each(
    (",", true),
    (";", true),
    ("id", true),
    ("Name", true),
    ("NUMBER", true),
    ("pOint", true),
    (`"Pt"`, true),
    ("", separator.contains(",") or separator.contains(";")),
    ("Columns:", false),
    ("points", false),
    ("point is", false),
    ("the point", false),
    (",id", false),
  )
  start = mark + opening + separator
  expect (problem_with(start + any_axes().join(separator)) is not none) == is_numbers
  expect problem_with(start + ["x", "y", "zone"].join(separator)) is none
}

test "any point reads back the same" (points: List<Point>) {
  text = points.map(point => "{point.x}e-9 {point.y}e-9 {point.z}e-9\n").join("")
  expect block_of(text).rows.map(row => row.point) == points
}

test "damaged text is refused, or else has each line accounted for" (position: u8, byte: u8) {
  var text = copy "x,y,z\r\n1.5,-2,3e1,a\n# note\n4 5 6\n".bytes
  text[Int(position) % text.size] = byte
  block = parse(text) catch _ { return }
  expect block.rows.map(row => block.line(row))
    == text.lines()
      .map(line => line.strip_suffix("\r") else line)
      .filter(line => not is_remark(line, none))
}

test "a column's number is found, whatever separates the columns" {
  block = block_of(
    each(" 1e0  2\t3 a,b -4.5 c", "1 ,2,3,, -4.5 ,c", "1;2;3;a, b;-4.5", " 1 \t2\t3\t\t -4.5 \tc")
  )
  expect block.number_in(block.rows[0], 1) == 1.0
  expect block.number_in(block.rows[0], 5) == -4.5
}

test "a column that has no number is refused" {
  block =
    block_of("# note\n1,2,3" + each("", ",", ",high", ",nan", ",inf", ",1e999", ",4 5", `,"4"`))
  expect block.number_in(block.rows[0], 4) fails BadLine { number: 2, problem: :no_priority }
}

test "a quote that isn't closed on its line hides all the later columns, and no earlier one" {
  opened = each(`"`, ` "bay`, `"8""`, `"""`)
  line = ["1", "2", "3", "4", opened, "6", "7"].join(each(" ", "\t", ",", ";"))
  block = block_of(line + "\n" + `1,2,3,bay",5,6` + "\n")
  expect block.number_in(block.rows[0], 4) == 4.0
  expect block.number_in(block.rows[0], each(5..8)) fails BadLine { number: 1, .. }
  expect block.number_in(block.rows[1], 5) == 5.0
}

// Northing is before easting, and there's a column before them and one between.
const chosen = Columns { east: 4, north: 2, up: 5 }

fn chosen_block(text: Str) -> Block { block_of(text, chosen) }

test "columns are chosen by three different whole numbers from 1 up" {
  expect Columns.read("4,2,5") == chosen and "{chosen}" == "4,2,5"
  expect Columns.read(
    each("", "1,2", "1,2,3,", "1,2,3,4", "0,1,2", "1,1,2", "1,2,2", "1,2,1", "-1,2,3", "1,2,3.0")
  ) is none
}

test "each way to write a point in chosen columns, whose line is kept as it is" {
  line = each(
    "7 2 8 1 3",
    "  P7   2.0 a +1e0 3. note ",
    "CP 1,2,kerb; north,1,3",
    "CP 1 ; 2\t;1,5;\t1 ;3;",
    "\t2\t\t 1 \t3\t,",
    ",2,,1,3",
    `"CP2, kerb",2,"a,b",1,3,"left open`,
    `"a;""b"";c"` + "\t2\t\t1\t3",
    `"BM 1" 2 "a, b" 1 3 "bolt; east"`,
    `6" pipe,2,6",1,3`,
    `bay "9,2,,1,3`,
    "/7,2,#,1,3",
    "x,2,y,1,3",
  )
  block = chosen_block(each("", "\u{feff}") + line + each("", "\n", "\r\n"))
  expect block.rows.map(row => (row.point, block.line(row).utf8_lossy()))
    == [(one_two_three, "{line}")]
  expect block.number_in(block.rows[0], 2) == 2.0 and block.number_in(block.rows[0], 5) == 3.0
}

test "a chosen column has just a number, or else the line is refused" {
  cells = [:words, each(Cell.all), each(Cell.all), each(Cell.all), each(Cell.all), Cell.number]
  line = List
    .filled_by(cells.size, at => cells[at].text.replace("%", "{[9, 2, 9, 1, 3, 9][at]}"))
    .join(each("\t", ",", ";"))
  if [1, 3, 4].all(at => cells[at].is_number) {
    expect chosen_block(line).rows.map(row => row.point) == [one_two_three]
  } else {
    expect chosen_block(line) fails BadLine { number: 1, problem: :not_in_columns }
  }
}

test "with chosen columns, a line is refused if it ends too soon or has another separator first" {
  line = each(
    "7",
    "7 2 8 1",
    "7 2 8 1 ",
    "7,2,8,1",
    "7 2 8 1 3m",
    "7 2 8 1 3 kerb, north",
    "7;2;8;1;3,5",
    "a;b,2,8,1,3",
    `"7,2,8,1,3`,
    `7 2 "8 1 3`,
    "x y z",
    "id,y,code,x,zone",
  )
  expect chosen_block("{line}\n4 5 6 7 8\n") fails BadLine { number: 1, problem: :not_in_columns }
}

test "a heading or a comment that names the chosen columns has to agree with the choice" {
  (north, east, up, agrees) = each(
    ("Northing", "Easting", "Elevation", true),
    ("y", `"X"`, `"HEIGHT"`, true),
    ("Easting", "Northing", "Elevation", false),
    ("y", "z", "x", false),
    ("x", "x", "z", false),
  )
  first = each("Point", "x", `"a, b"`)
  heading = [first, north, "code", east, up].join(each(" ", "\t", ",", " ; "))
  text = "\n" + each("", "\u{feff}") + each("", "#", " // ") + heading + each("", "\r\n")
  if agrees {
    expect chosen_block(text).rows.is_empty()
  } else {
    expect chosen_block(text) fails BadLine { number: 2, problem: :other_columns }
  }
}

test "with chosen columns, any other comment is skipped, even one that has a point" {
  block = chosen_block(
    each("#7,2,8,1,3", " //7 2 8 1 3", "\t#\t2\t8\t1\t3", "# y x z", "//Id,X,Y,Z", "\t\t\t\t")
  )
  expect block.rows.is_empty() and block.headings.is_empty()
}
