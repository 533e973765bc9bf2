// Ways to write the same scan differently, chosen at random.
import sim
import server/scenarios { write_file }
import ../xyz

// Cuts the lines into files at random, and returns their names. Some are empty, some have a count,
// and some have no last LF.
pub fn write_split(lines: [Text]) -> Text {
  cuts = [0] + List.filled_by(Sim.below(4), _ => Sim.below(lines.size + 1)).sorted() + [lines.size]
  List
    .filled_by(cuts.size - 1, n => {
      own = lines[cuts[n]..cuts[n + 1]]
      count = sim.one_of(["", "{own.count(line => not xyz.is_remark(line, none))}\n"])
      text = count + own.map(line => "{line}\n").join("")
      write_file("part{n}", if Sim.below(2) == 0 { text } else { text.trim_suffix("\n") })
      "part{n}"
    })
    .join(" ")
}

// Columns that aren't read. Each is just one column between any of its `separators`.
table Note   | text: Str                      | separators: Str {
  number     | "99"                           | " \t,;"
  padded     | " 99 "                         | " \t,;"
  empty      | ""                             | "\t,;"
  spaces     | "  "                           | "\t,;"
  words      | "station 99"                   | "\t,;"
  tabbed     | "1\t99"                        | ",;"
  punctuated | ";1,99"                        | "\t"
  quoted     | `"kerb"`                       | " \t,;"
  no_text    | `""`                           | " \t,;"
  bays       | " \"1,99;99 99\t99\" "         | " \t,;"
  doubled    | "\"\"\"8\"\",99;99 99\t\"\"\"" | " \t,;"
  trailed    | `"1,99;99 99"x"`               | " \t,;"
  inches     | `6"`                           | " \t,;"
  late_quote | `bay "99`                      | "\t,;"
  indented   | "\t\"1,99;99\""                | " ,;"
}

pub fn any_notes(count: Size, separator: Str) -> List<Text> {
  notes = Note.all.filter(note => note.separators.contains(separator))
  List.filled_by(count, _ => "{sim.one_of(notes).text}")
}

// Returns the numbers from 1 to `count`, in any order.
pub fn any_columns(count: Size) -> List<Int> {
  var left = List.filled_by(count, n => n + 1)
  List.filled_by(count, _ => left.remove(Sim.below(left.size)))
}

// Moves a line's x, y, z and name to the first four of `columns`, and fills the others with notes.
pub fn moved(line: Str, columns: [Int], separator: Str) -> Text {
  var cells = any_notes(columns.size, separator)
  cells[0] = sim.one_of(["17", `"1,99;99 99"`, if separator == " " { "P" } else { "CP 1" }])
  if separator == " " { cells = cells.map(cell => cell.replace("\t", "")) }
  for at, word in line.words().list() { cells[columns[at] - 1] = word }
  cells.join(separator)
}
