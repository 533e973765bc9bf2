// Finding the coordinates and the priority among a line's columns.
import sim
import server/scenarios { CommandResult, read_file, run_command, write_file }
import ../model { Sample }
import ./generators { any_columns, any_notes, moved }
import ./helpers { Way, with_tool }
import ./messages { failure, no_priority, not_a_number, not_in_columns }

test "an empty coordinate between tabs is refused, in the scan or the markers" with scenarios {
  with_tool(() => {
    write_file("no-y", "100.0\t200.0\t5.0\t17\n101.0\t\t5.0\t18\n")
    write_file("no-x", "100.0\t200.0\t5.0\t17\n\t200.0\t5.0\t18\n")
    expect run_command("no-y 0.5 -o sets") == failure("no-y:2: {not_a_number}")
    expect run_command("scan 0.5 -m no-x -o sets") == failure("no-x:2: {not_a_number}")
    expect read_file("sets/spacing-0.5.xyz") is none
  })
}

test "an empty coordinate in a chosen column is refused" with scenarios {
  with_tool(() => {
    write_file("a.csv", "id,x,y,z\n1,0,0,0\n2,5,0,0\n")
    write_file("b.csv", ",X,Y,Z\n3,10,0,0\n4,15,,0,17\n")
    expect run_command("a.csv b.csv 1 --columns 2,3,4 --out sets")
      == failure("b.csv:3: {not_in_columns}")
  })
}

test "--columns is for the markers too, which are copied whole" with scenarios {
  heading = "//Id,X,Y,Z\n"
  copies = "1,500.0,700.0,5.0\n2,500.0,700.0,5.0\n3,500.0,700.0,5.0\n"
  markers = `"BM 1" 503.2 700.0 5.0 "bolt, east"` + "\n\t503.4\t700.0\t5.0\n"
  with_tool(() => {
    write_file("scan.csv", heading + copies + "4,503.0,700.0,5.0\n")
    write_file("marks.txt", markers)
    expect run_command("scan.csv 0.5 --columns 2,3,4 --markers marks.txt --out sets")
      == CommandResult { stdout: "spacing-0.5.xyz: 3 points (1 marker crowds an earlier one)\n" }
    expect read_file("sets/spacing-0.5.xyz") == heading + markers + "1,500.0,700.0,5.0\n"
  })
}

// The plain way reads sorted lines again, so it would drop a mark that the quick way kept.
test "a second byte-order mark isn't taken into a point's first column, either way" with scenarios {
  way = each(Way.all)
  with_tool(() => {
    write_file("scan", "\u{feff}\u{feff}1 0 0 0\n{way.numbered_stray()}")
    expect run_command("scan 1 --columns 2,3,4 {way.option(4)} -o sets")
      == failure("scan:1: {not_in_columns}")
  })
}

test "moving a scan's columns and naming them never changes its sets, either way" (
  marked: List<Sample>,
  scanned: List<Sample>,
  way: Way,
) with scenarios {
  markers = model.text_of(model.entries(marked, "m"))
  scan = model.text_of(model.entries(scanned, "s")) + way.stray()
  columns = any_columns(4 + Sim.below(4))
  var moves = Map<Text, Text>()
  for line in (markers + scan).lines() {
    moves[line] = moved(line, columns, sim.one_of([" ", "\t", ",", ";"]))
  }

  with_tool(() => {
    write_file("markers", markers)
    write_file("scan", scan)
    expected = run_command("scan 0.9 0.3 -m markers -o expected {way.option()}")
    write_file("markers", markers.lines().map(line => "{moves[line]}\n").join(""))
    write_file("scan", scan.lines().map(line => "{moves[line]}\n").join(""))
    choice = "--columns {columns[0]},{columns[1]},{columns[2]}"
    expect run_command("scan 0.9 0.3 -m markers -o sets {choice} {way.option(columns[2])}")
      == expected

    set = read_file("expected/spacing-0.3.xyz") else panic("the run succeeded")
    expect read_file("sets/spacing-0.3.xyz") == set.lines().map(line => "{moves[line]}\n").join("")
  })
}

test "a column can set the priority" with scenarios {
  with_tool(() => {
    write_file("scan", "0 0 0 5\n1 0 0 20\n2 0 0 20\n3 0 0 -1\n")
    expect run_command("scan 2 1 --highest-first 4 -o high").exit_code == 0
    expect read_file("high/spacing-2.xyz") == "1 0 0 20\n3 0 0 -1\n"
    expect read_file("high/spacing-1.xyz") == "1 0 0 20\n3 0 0 -1\n2 0 0 20\n0 0 0 5\n"
    expect run_command("scan 2 --lowest-first 4 -o low").exit_code == 0
    expect read_file("low/spacing-2.xyz") == "3 0 0 -1\n0 0 0 5\n"
  })
}

test "between tabs, a space or an empty column doesn't move the priority" with scenarios {
  with_tool(() => {
    write_file("scan", "0\t0\t0\tstation 99\t1\t50\n0.8\t0\t0\t\t7\t0\n1.6\t 0 \t0\tkerb\t2\t50\n")
    expect run_command("scan 1 --highest-first 5 -o sets")
      == CommandResult { stdout: "spacing-1.xyz: 1 point\n" }
    expect read_file("sets/spacing-1.xyz") == "0.8\t0\t0\t\t7\t0\n"
  })
}

test "a quoted column is one column, and a quote elsewhere is just a character" with scenarios {
  highest = `0.8,0,0,6" pipe,7,"left open`
  lines = [`0,0,0,"bays 1,99,3",1`, highest, `1.6,0,0,"8"" pipe,50,east",2`]
  with_tool(() => {
    write_file("scan", lines.join("\n") + "\n")
    expect run_command("scan 1 --highest-first 5 -o sets")
      == CommandResult { stdout: "spacing-1.xyz: 1 point\n" }
    expect read_file("sets/spacing-1.xyz") == highest + "\n"
  })
}

test "a quote that's left open only matters before the priority's column" with scenarios {
  lines = [`0,0,0,"bay 3",1`, `5,0,0,"bay 4,7`, `9,0,0,bay 5",2`]
  with_tool(() => {
    write_file("scan", lines.join("\n") + "\n")
    expect run_command("scan 1 --highest-first 5 -o sets") == failure("scan:2: {no_priority}")
    expect run_command("scan 1 --highest-first 3 -o sets")
      == CommandResult { stdout: "spacing-1.xyz: 3 points\n" }
  })
}

// Every point is retained, so the set shows the order that they were considered in.
test "a priority is what its own column has, whatever the others have, either way" (
  priorities: List<u8>,
  has_stray: Bool,
  lacking: u8,
) with scenarios {
  (separator, note_count) = (sim.one_of([" ", "\t", ",", ";"]), Sim.below(4))
  has_gap = lacking < priorities.size and separator != " "
  lines = List.filled_by(priorities.size, n => {
    x = if has_stray and n == 0 { "-4000000.000000001" } else { "{n}" }
    priority = if has_gap and n == lacking { "" } else { "{priorities[n]}" }
    columns = [x, "{n}", "{n}"] + any_notes(note_count, separator) + [priority]
    (columns + any_notes(Sim.below(3), separator)).join(separator) + "\n"
  })

  with_tool(() => {
    write_file("scan", lines.join(""))
    result = run_command("scan 1 --lowest-first {4 + note_count} -o sets")
    if has_gap {
      expect result == failure("scan:{Int(lacking) + 1}: {no_priority}")
    } else {
      order = List.filled_by(lines.size, n => n).sorted_by(n => priorities[n])
      expect read_file("sets/spacing-1.xyz") == order.map(n => lines[n]).join("")
    }
  })
}
