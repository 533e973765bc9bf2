// Markers, and how they're laid out when they have columns of their own.
import sim
import server/scenarios { CommandResult, read_file, run_command, write_file }
import ../model { Sample }
import ../point_file
import ../xyz
import ./generators { any_columns, moved }
import ./helpers { row_of_five, stray, with_tool }
import ./messages { failure }

test "markers that crowd each other are kept, and counted in the summary" with scenarios {
  with_tool(() => {
    markers = "0.5 0 0 m1\n1.5 0 0 m2\n3.5 0 0 m3\n"
    write_file("markers", markers)
    expect run_command("scan 3 2 1 -m markers -o sets").stdout.lines() == [
      "spacing-3.xyz: 3 points (2 markers crowd an earlier one)",
      "spacing-2.xyz: 3 points (1 marker crowds an earlier one)",
      "spacing-1.xyz: 3 points",
    ]
    expect read_file("sets/spacing-3.xyz") == markers
  })
}

test "markers come first, and then each set's new points, lowest first" with scenarios {
  scan = [
    "512000.0 5412000.0 84.3\n",
    "512000.6 5412000.0 84.0\n",
    "512003.0 5412000.0 84.1\n",
    "512003.6 5412000.0 84.1\n",
    "0.000000001 0 0\n",
    "512010.2 5412000.0 84.0\n",
  ]
  markers = "512010.0 5412000.0 84.0\n512010.0 5412000.7 84.0\n"
  with_tool(() => {
    write_file("scan.xyz", scan.join(""))
    write_file("marks.xyz", markers)
    expect run_command("scan.xyz 1 0.5 --lowest-first 3 --markers marks.xyz --out sets")
      == CommandResult {
        stdout: "spacing-1.xyz: 5 points (1 marker crowds an earlier one)\nspacing-0.5.xyz: 7 points\n",
      }

    expect read_file("sets/spacing-0.5.xyz")
      == markers + [5, 2, 3, 4, 1].map(line => scan[line - 1]).join("")
  })
}

test "markers on a slab crowd the floors above it only as far as the spacing" with scenarios {
  with_tool(() => {
    write_file("building.xyz", "0.1 0.1 0\n0 0 3\n0.2 0 4.999\n0 0 5\n0 0 6\n0 0 9\n0 0 12\n")
    write_file("slab.xyz", "0 0 0\n0.2 0 0\n0 0.2 0\n0.2 0.2 0\n")
    expect run_command("building.xyz 5 1 --markers slab.xyz --out sets").stdout.lines() == [
      "spacing-5.xyz: 6 points (3 markers crowd an earlier one)",
      "spacing-1.xyz: 9 points (3 markers crowd an earlier one)",
    ]
  })
}

test "markers that take several pieces are all kept, and all crowd the scan" with scenarios {
  note = "x".repeat(point_file.usual_piece_bytes)
  (markers, last) = ("0 0 0 {note}\n0.5 0 0 {note}\n4 0 0\n", each("", stray))
  with_tool(() => {
    write_file("markers", markers)
    write_file("scan", row_of_five + last)
    expect run_command("scan 1 -m markers -o sets").stdout
      == "spacing-1.xyz: {5 + last.lines().size} points (1 marker crowds an earlier one)\n"
    expect read_file("sets/spacing-1.xyz") == markers + "2 0 0 c\n3 0 0 d\n" + last
  })
}

test "with --marker-columns, markers are laid out like the scan's points" with scenarios {
  scan = [
    "512000.0 5412000.0 84.0 17\n",
    "512000.8 5412000.0 84.0 18\n",
    "512010.0 5412020.0 84.0 19\n",
    "512030.0 5412000.0 84.0 20\n",
  ]
  control = [
    "Point,Northing,Easting,Elevation,Description",
    "CP 1,5412000.000,512000.400,84.000,nail",
    `"CP2, kerb",5412020.000,512010.600,84.000,`,
  ]
  with_tool(() => {
    write_file("scan.xyz", scan.join(""))
    write_file("control.csv", control.join("\n") + "\n")
    expect run_command("scan.xyz 1 --markers control.csv --marker-columns 3,2,4 --out sets")
      == CommandResult { stdout: "spacing-1.xyz: 3 points\n" }
    expect read_file("sets/spacing-1.xyz")
      == "512000.400 5412000.000 84.000 0\n512010.600 5412020.000 84.000 0\n" + scan[3]
    expect run_command("sets/spacing-1.xyz scan.xyz 0.5 --lowest-first 4 --out again")
      == CommandResult { stdout: "spacing-0.5.xyz: 4 points\n" }
  })
}

test "markers are laid out like the first point of any scan, or else with spaces" with scenarios {
  (first, option, marker) = each(
    ("  7   8 9 ", "", "+1.50 2e0 -3."),
    ("7\t8\t9\tstation 99\t", "", "+1.50\t2e0\t-3.\t0\t0"),
    (`7 , 8 , 9 ,"a,b",`, "", "+1.50,2e0,-3.,0,0"),
    (`7 8 9 "a b" kerb, north`, "", "+1.50 2e0 -3. 0 0 0"),
    (`7;8;9;"left;open`, "", "+1.50;2e0;-3.;0;0"),
    ("CP 1;7;8;;9", "--columns 5,2,3", "0;2e0;-3.;0;+1.50"),
    ("", "", "+1.50 2e0 -3."),
    ("", "--columns 5,2,3", "0 2e0 -3. 0 +1.50"),
  )
  with_tool(() => {
    write_file("a", "0\n# no, points\n")
    write_file("b", if first.is_empty() { "" } else { "1\r\n{first}\r\n" })
    write_file("control", "\u{feff}101, 2e0 ,\t+1.50,-3.,nail\r\n")
    expect run_command("a b 1 -m control --marker-columns 3,2,4 -o sets {option}").exit_code == 0
    expect read_file("sets/spacing-1.xyz")?.lines().get(1) == marker
  })
}

test "a marker is refused if its new line would be too long to read back" with scenarios {
  longest = xyz.max_line_bytes / 2
  (column, fits) = each((longest, true), (longest + 1, false), (Int.max_value(), false))
  message = "laid out like the scans' points, this marker's line would be 1 MiB or more"
  with_tool(() => {
    write_file("scan", "")
    write_file("control", "#".repeat(point_file.usual_piece_bytes) + "\n\n1 2 3\n")
    result = run_command("scan 1 -m control --marker-columns 1,2,3 --columns 1,2,{column} -o sets")
    expect if fits { result.exit_code == 0 } else { result == failure("control:3: {message}") }
  })
}

test "wherever the columns are, a set has each marker where it was surveyed, either way" (
  marked: List<Sample>,
  scanned: List<Sample>,
  has_stray: Bool,
  is_chosen: Bool,
) with scenarios {
  (markers, scan) = (model.entries(marked, "m"), model.entries(scanned, "s"))
  (own, separator) = (any_columns(4 + Sim.below(3)), sim.one_of([" ", "\t", ",", ";"]))
  columns = if is_chosen { any_columns(4 + Sim.below(3)) } else { [1, 2, 3, 4] }
  lines = (model.text_of(scan) + if has_stray { stray } else { "9 9 9 last\n" }).lines()
    .map(line => moved(line, columns, separator))
  control = model.text_of(markers).lines().map(line => moved(line, own, ",") + "\n").join("")
  choice = if is_chosen { "--columns {columns[0]},{columns[1]},{columns[2]}" } else { "" }
  options = "-m control --marker-columns {own[0]},{own[1]},{own[2]} {choice}"
  with_tool(() => {
    write_file("control", control)
    write_file("scan", lines.join("\n"))
    expect run_command("scan 0.5 {options} -o sets").exit_code == 0

    set = (read_file("sets/spacing-0.5.xyz") else panic("the run succeeded")).lines()
    expect set.size == model.sets(markers, scan, [5])[0].size + 1
    for n, surveyed in model.text_of(markers).lines() {
      var cells: List<Text> = List.filled(columns.size, "0")
      for axis, word in surveyed.words().list()[..3] { cells[columns[axis] - 1] = word }
      expect set[n] == cells.join(separator)
    }
  })
}
