// The warnings for a file that has no points, or may be cut short.
import sim
import server/scenarios { CommandResult, main_host, read_file, run_command, write_file }
import ../model { Sample }
import ../xyz
import ./helpers { Way, station, stray, with_tool }
import ./messages { cut_warning, empty_warning, failure, too_few }

test "an empty scan gives empty sets" with scenarios {
  with_tool(() => {
    write_file("scan", "")
    expect run_command("scan 1 -o sets")
      == CommandResult { stdout: "spacing-1.xyz: 0 points\n", stderr: empty_warning("scan") }
    expect read_file("sets/spacing-1.xyz") == ""
  })
}

test "a scan with no points gives sets that have just the markers" with scenarios {
  (scan, option) = (each("", "\n", "# none\n"), each("", "--lowest-first 3", "--highest-first 4"))
  with_tool(() => {
    write_file("scan", scan)
    write_file("markers", "1 2 3\n")
    expect run_command("scan 1 -m markers -o sets {option}")
      == CommandResult { stdout: "spacing-1.xyz: 1 point\n", stderr: empty_warning("scan") }
    expect read_file("sets/spacing-1.xyz") == scan + "1 2 3\n"
  })
}

test "a station whose copy left 0 bytes is named" with scenarios {
  with_tool(() => {
    write_file("station1.pts", station)
    write_file("station2.pts", "")
    write_file("station3.pts", "1\n512300.0 5412189.0 84.2\n")
    expect run_command("station1.pts station2.pts station3.pts 1 --out sets") == CommandResult {
      stdout: "spacing-1.xyz: 3 points\n",
      stderr: empty_warning("station2.pts"),
    }
  })
}

test "a markers' file whose names all begin with # is named as empty" with scenarios {
  with_tool(() => {
    write_file("scan.csv", "1,0,0,0\n2,0.5,0,0\n3,5,0,0\n")
    write_file("control.csv", "#11,9,9,9\n#12,20,5,5\n")
    expect run_command("scan.csv 1 --columns 2,3,4 --markers control.csv --out sets")
      == CommandResult { stdout: "spacing-1.xyz: 2 points\n", stderr: empty_warning("control.csv") }
  })
}

test "a pipe whose count is 0 is named as empty, but a file outside the area isn't" with scenarios {
  with_tool(() => {
    write_file("scan.xyz", "0.2 0 0\n5 5 0\n50 5 0\n")
    write_file("marks.xyz", "900 900 0\n-0.3 0 0\n")
    expect run_command("scan.xyz - 1 --area 0,0,10,10 --markers marks.xyz --out sets", input: "0\n")
      == CommandResult {
        stdout: "spacing-1.xyz: 3 points\n",
        stderr: empty_warning("standard input"),
      }
  })
}

test "each scan that may be cut short gets a warning, in order" with scenarios {
  with_tool(() => {
    write_file("b", "1\n1 2 3")
    write_file("empty", "0")
    write_file("a", "4 5 6")
    expect run_command("b scan empty - a 1 -o sets", input: "7 8 9").stderr
      == cut_warning("b")
        + empty_warning("empty")
        + cut_warning("standard input")
        + cut_warning("a")
  })
}

test "with chosen columns, a last heading isn't taken for a cut, and a last point is"
    with scenarios {
  (last, warning) = each(("id,x,y,z", empty_warning("scan")), ("x,1,2,3", cut_warning("scan")))
  with_tool(() => {
    write_file("scan", last)
    expect run_command("scan 1 --columns 2,3,4 -o sets").stderr == warning
  })
}

test "a scan that stops inside its last z is thinned, with a warning" with scenarios {
  opening = "# Columns: x y z\n  500.000   700.000\t123.456\n"
  with_tool(() => {
    write_file("scan", opening + "500.005 700.000 123.457\n500.010 700.000 1")
    expect run_command("scan 0.5 -o sets")
      == CommandResult { stdout: "spacing-0.5.xyz: 2 points\n", stderr: cut_warning("scan") }
    expect read_file("sets/spacing-0.5.xyz") == opening + "500.010 700.000 1\n"
  })
}

// What a scan can end with.
table Ending  | text: Str           | is_open_point: Bool | has_point: Bool {
  nothing     | ""                  | false               | false
  whole_point | "7 8 9\n"           | false               | true
  whole_crlf  | "7 8 9\r\n"         | false               | true
  blanks      | " \t"               | false               | false
  comment     | "\u{feff}# 7 8 9"   | false               | false
  heading     | "x y z"             | false               | false
  in_z        | "7 8 9."            | true                | true
  in_note     | "\u{feff}7,8,9,ker" | true                | true
  before_feed | "7 8 9\r"           | true                | true
}

test "there's one warning of a cut just if the scan's last line has a point and no LF, either way" (
  scanned: List<Sample>,
  ending: Ending,
  way: Way,
  is_piped: Bool,
) with scenarios {
  scan = way.stray() + model.text_of(model.entries(scanned, "s")) + ending.text
  options = "2 0.5 -m markers {way.option()}"
  with_tool(() => {
    write_file("markers", "1 2 3")
    write_file("scan", scan)
    write_file("ended", scan.lines().map(line => "{line}\n").join(""))
    ended = run_command("ended {options} -o expected")
    (result, name) = if is_piped {
      (run_command("- {options} -o sets", input: scan), "standard input")
    } else {
      (run_command("scan {options} -o sets"), "scan")
    }

    is_empty = scanned.is_empty() and not way.has_stray and not ending.has_point
    warning = cut_warning(name).repeat(Int(ending.is_open_point))
      + empty_warning(name).repeat(Int(is_empty))
    expect ended == CommandResult {
      stdout: ended.stdout,
      stderr: empty_warning("ended").repeat(Int(is_empty)),
    }

    expect result == CommandResult { stdout: ended.stdout, stderr: warning }
    expect read_file("sets/spacing-0.5.xyz") == read_file("expected/spacing-0.5.xyz")
  })
}

test "the last line is told from a comment, however long it is" with scenarios {
  (before, start, warning) = each(
    ("", "1 2 3 ", cut_warning("scan")),
    ("4 5 6\n", "1 2 3 ", cut_warning("scan")),
    ("", "# ", empty_warning("scan")),
    ("4 5 6\n", "# ", ""),
  )
  scan = before + start.pad_end(xyz.max_line_bytes - 1, '#')
  with_tool(() => {
    write_file("scan", scan)
    expect run_command("scan 1 -o sets").stderr == warning
  })
}

// What a file can have, with its coordinates in columns 2, 3 and 4.
table Contents | text: Str                   | count: Int {
  nothing      | ""                          | 0
  blank        | " \r\n\n"                   | 0
  just_a_mark  | "\u{feff}"                  | 0
  heading      | "id x y z\n"                | 0
  hashed_names | "#1 0 0 0\n\t#2 5 0 0"      | 0
  inside       | "1 5 5 0\n"                 | 1
  outside      | "# far\n\n1 50 50 0\n# end" | 1
  cut          | "1 0 0 0\n2 2 2 0"          | 2
  unpackable   | "1 {stray}"                 | 1
}

test "a run names just the files that have no points or are cut, markers first, either way" (
  marked: Contents,
  first: Contents,
  others: List<Contents>,
) with scenarios {
  scanned = [first] + others.first_items(3)
  piped = Sim.below(scanned.size + 1)
  options = sim.one_of(["", "--lowest-first 4"]) + sim.one_of(["", " --area 0,0,9,9"])
  with_tool(() => {
    write_file("markers", marked.text)
    var names = "", input = ""
    var expected = if marked.count == 0 { empty_warning("markers") } else { "" }
    for n, contents in scanned {
      text = sim.one_of(["", "{contents.count}\n"]) + contents.text
      name = if n == piped { "standard input" } else { "part{n}" }
      if n == piped { input = text } else { write_file(name, text) }
      names += if n == piped { "- " } else { "{name} " }
      if contents.count == 0 { expected += empty_warning(name) }
      if contents is :cut { expected += cut_warning(name) }
    }

    result = run_command("{names} 1 --columns 2,3,4 -m markers -o sets {options}", input)
    expect result.exit_code == 0 and result.stderr == expected
  })
}

test "a run that fails gives no warning" with scenarios {
  with_tool(() => {
    write_file("bad", "1 2\n4 5 6")
    write_file("cut", "4 5 6")
    write_file("empty", "")
    expect run_command("bad 1 -o sets") == failure("bad:1: {too_few}")
    expect run_command("empty bad 1 -m empty -o sets") == failure("bad:1: {too_few}")
    main_host().edit_disk(disk => disk.free_bytes = 1)
    expect run_command("cut 1 -o sets") == failure("sets: the disk is full")
  })
}
