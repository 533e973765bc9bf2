// These tests run the real main on a simulated machine.
import file_details
import io
import sim
import server/scenarios {
  CommandResult, check_all_or_nothing, check_concurrent, main_host, read_file, run_command,
  write_file,
}
import ./model { Corners, Entry, Gap, Sample }
import ./scenes/generators { write_split }
import ./scenes/helpers { Way, row_of_five, station, stray, with_tool }
import ./scenes/messages {
  area_axes, cut_warning, empty_warning, failure, no_priority, not_first, not_kept, other_axes,
  other_columns, too_few, unmatched_axes,
}

test "there's a set for each spacing, however they're ordered or written" with scenarios {
  with_tool(() => {
    expect run_command("scan 0.50 4 2 2.0 -o sets") == CommandResult {
      stdout: "spacing-4.xyz: 2 points\nspacing-2.xyz: 3 points\nspacing-0.5.xyz: 5 points\n",
    }

    expect read_file("sets/spacing-4.xyz") == "0 0 0 a\n4 0 0 e\n"
    expect read_file("sets/spacing-2.xyz") == "0 0 0 a\n4 0 0 e\n2 0 0 c\n"
    expect read_file("sets/spacing-0.5.xyz") == "0 0 0 a\n4 0 0 e\n2 0 0 c\n1 0 0 b\n3 0 0 d\n"
  })
}

test "the scan can come from standard input" with scenarios {
  with_tool(() => {
    expect run_command("- 4 2 -o sets", input: row_of_five).exit_code == 0
    expect read_file("sets/spacing-2.xyz") == "0 0 0 a\n4 0 0 e\n2 0 0 c\n"
    expect run_command("- 1 -o other", input: "1 2") == failure("standard input:1: {too_few}")
  })
}

test "the first word is a scan, and so are the others until a number" with scenarios {
  with_tool(() => {
    for n, name in ["7", "2.pts", "20270109120000.pts"] { write_file(name, "{n} 0 0\n") }
    expect run_command("7 2.pts - 20270109120000.pts 1 -o sets", input: "9 0 0\n").exit_code == 0
    expect read_file("sets/spacing-1.xyz") == "0 0 0\n1 0 0\n9 0 0\n2 0 0\n"
    for words in ["scan scan", "scan 1 scan", "scan 5e9 1", "- - 1", "scan - - 1", "- scan - 1"] {
      expect run_command("{words} -o other").exit_code == 2
    }

    expect run_command("scan lost 1 -o other") == failure("lost: no such file or folder")
  })
}

test "each scan that may be cut short gets a warning, in order" with scenarios {
  with_tool(() => {
    write_file("b", "1\n1 2 3")
    write_file("empty", "0")
    write_file("a", "4 5 6")
    expect run_command("b scan empty - a 1 -o sets", input: "7 8 9").stderr
      == cut_warning("b")
        + empty_warning("empty")
        + cut_warning("standard input")
        + cut_warning("a")
  })
}

test "a heading on any line has to agree with the chosen columns, either way" with scenarios {
  way = each(Way.all)
  heading = each("Point,Northing,Easting,Elevation", "# Id Y X Z")
  with_tool(() => {
    write_file("scan", "1 0 0 0\n{heading}\n{way.numbered_stray()}")
    expect run_command("scan 1 --columns 3,2,4 -o sets {way.option(4)}").exit_code == 0
    expect run_command("scan 1 --columns 2,3,4 -o other {way.option(4)}")
      == failure("scan:2: {other_columns}")
  })
}

test "with chosen columns, a last heading isn't taken for a cut, and a last point is"
    with scenarios {
  (last, warning) = each(("id,x,y,z", empty_warning("scan")), ("x,1,2,3", cut_warning("scan")))
  with_tool(() => {
    write_file("scan", last)
    expect run_command("scan 1 --columns 2,3,4 -o sets").stderr == warning
  })
}

test "with the markers' columns chosen, every heading has to agree with the choice" with scenarios {
  control = each("", "# control\nPoint,Northing,Easting,Elevation\n101,5412000.0,512000.4,84.0\n")
  options = "1 --markers control.csv --marker-columns"
  with_tool(() => {
    write_file("control.csv", control)
    write_file("turned", "1 2 3\ny x z\n")
    write_file("headed", "x y z\n1 2 3\n")
    expect run_command("headed {options} 3,2,4 -o sets").exit_code == 0
    expect run_command("turned {options} 3,2,4 -o other") == failure("turned:2: {other_axes}")
    if not control.is_empty() {
      expect run_command("scan {options} 2,3,4 -o other")
        == failure("control.csv:2: {other_columns}")
    }
  })
}

test "each set begins with the scan's opening comments and heading" with scenarios {
  with_tool(() => {
    write_file("scan", "\u{feff}# EPSG:27700\r\nx,y,z\r\n0,0,0\r\n# second setup\r\n0,0,5")
    write_file("markers", "x,y,z\n9,9,9\n")
    expect run_command("scan 1 -m markers -o sets").exit_code == 0
    expect read_file("sets/spacing-1.xyz") == "# EPSG:27700\nx,y,z\n9,9,9\n0,0,0\n0,0,5\n"
    expect run_command("scan 1 --highest-first 3 -o sorted").exit_code == 0
    expect read_file("sorted/spacing-1.xyz") == "# EPSG:27700\nx,y,z\n0,0,5\n0,0,0\n"
  })
}

test "markers that have northing first don't go into a scan that has it second" with scenarios {
  with_tool(() => {
    write_file("scan", "X,Y,Z\n512000,5412000,30\n")
    write_file("markers", "Northing,Easting,Elevation\n5412000,512000,30\n")
    expect run_command("scan 1 -m markers -o sets") == failure("scan:1: {other_axes}")
  })
}

const north_first_control = "# control\nNorthing,Easting,Elevation\n5412189.0,512286.1,84.0\n"

test "markers with northing first need chosen columns if the scan has no heading" with scenarios {
  command = "station.pts 1 --markers control.csv --out sets"
  with_tool(() => {
    write_file("station.pts", station)
    write_file("control.csv", north_first_control)
    expect run_command(command) == failure("control.csv:2: {unmatched_axes}")
    expect run_command("{command} --marker-columns 2,1,3")
      == CommandResult { stdout: "spacing-1.xyz: 2 points\n" }
  })
}

test "markers that have no heading don't go into a scan that has northing first" with scenarios {
  with_tool(() => {
    write_file("scan.csv", "# site\n\n//Y,X,Z\n5412189.0,512286.0,84.0\n")
    write_file("control.csv", "512286.1,5412189.0,84.0\n")
    expect run_command("scan.csv 1 --markers control.csv --out sets")
      == failure("scan.csv:3: {unmatched_axes}")
  })
}

test "northing can be first if the scans, as joined, start with that heading too" with scenarios {
  with_tool(() => {
    write_file("top.csv", "y,x,z\n")
    write_file("a.csv", "5412189.0,512286.0,84.0\n")
    write_file("b.csv", "5412189.0,512290.0,84.1\n5412189.0,512295.0,84.1\n")
    write_file("control.csv", north_first_control)
    expect run_command("top.csv a.csv b.csv 1 --markers control.csv --out sets")
      == CommandResult { stdout: "spacing-1.xyz: 3 points\n", stderr: empty_warning("top.csv") }
    expect run_command("a.csv top.csv b.csv 1 --markers control.csv --out other")
      == failure("control.csv:2: {unmatched_axes}")
  })
}

test "the markers' heading is found, and named, even in a later piece" with scenarios {
  note = "#".repeat(point_file.usual_piece_bytes) + "\n"
  with_tool(() => {
    write_file("turned", "y x z\n4 5 6\n")
    write_file("early", note + "y x z\n1 2 3\n")
    write_file("late", "1 2 3\n" + note + "y x z\n")
    expect run_command("turned 1 -m early -o sets").exit_code == 0
    expect run_command("turned 1 -m late -o other") == failure("late:3: {unmatched_axes}")
  })
}

table Title   | text: Str                              | order: Text? {
  absent      | ""                                     | none
  note        | "# x is east"                          | none
  letters     | "x y z"                                | "enu"
  words       | `"Easting","Northing","Height","Code"` | "enu"
  commented   | "//X,Y,Z"                              | "enu"
  north_first | "\u{feff}Northing;Easting;Elevation"   | "neu"
  y_first     | " # Y X Z"                             | "neu"
  y_up        | "x\tz\ty\r"                            | "eun"
}

// Each title is followed by the same place, written as the latest heading says, or else as x, y, z.
fn titled(titles: [Title]) -> Text {
  var text = "", order = "enu"
  for title in titles {
    order = title.order else order
    place = order.bytes.map(axis => "{"enu".find(axis) else panic("it's an axis")}")
    text.add("{title.text}\n{place.join(" ")}\n")
  }

  text
}

test "no set has the same place written in two orders, however the scans are split" (
  marked: List<Title>,
  scanned: List<Title>,
) with scenarios {
  with_tool(() => {
    write_file("markers", titled(marked.first_items(2)))
    names = write_split(titled(scanned.first_items(2)).lines().map(line => "{line}"))
    _ = run_command("{names} 1 -m markers -o sets")
    lines = (read_file("sets/spacing-1.xyz") else "").lines().map(line => "{line}")
    expect Set.of(lines.filter(line => line.get(0) is some('0'..='2'))).size <= 1
  })
}

test "points are only put together if all their headings agree, either way" (
  marked: List<Title>,
  scanned: List<Title>,
  way: Way,
) with scenarios {
  (in_markers, in_scan) = (marked.first_items(2), scanned.first_items(3))
  titles = in_markers + in_scan
  (order, message) = match (in_markers.first()?.order, in_scan.first()?.order) {
    (some(first), some(_)) => (first, other_axes)
    else => ("enu", unmatched_axes)
  }

  at_odds = titles.find_where(title => title.order is some(own) and own != order)
  with_tool(() => {
    write_file("markers", titled(in_markers))
    write_file("scan", titled(in_scan) + way.stray())
    result = run_command("scan 1 -m markers -o sets {way.option()}")
    match at_odds {
      none => expect result.exit_code == 0
      some(at) if at < in_markers.size =>
        expect result == failure("markers:{2 * at + 1}: {message}")
      some(at) => expect result == failure("scan:{2 * (at - in_markers.size) + 1}: {message}")
    }
  })
}

test "a heading with point numbers first is refused, in the scan or the markers" with scenarios {
  heading = each(",X,Y,Z", "\tX\tY\tZ", "#,X,Y,Z", "//Id,X,Y,Z")
  with_tool(() => {
    write_file("copies", "{heading}\n1,500.0,700.0,5.0\n2,500.0,700.0,5.0\n3,500.0,700.0,5.0\n")
    write_file("markers", "# control\n{heading}\n1,500.0,700.0,5.0\n")
    expect run_command("copies 0.5 -o sets") == failure("copies:1: {not_first}")
    expect run_command("scan 0.5 -m markers -o sets") == failure("markers:2: {not_first}")
    expect read_file("sets/spacing-0.5.xyz") is none
  })
}

test "a heading with point numbers first is refused on any line, either way" (
  before: u8,
  is_in_markers: Bool,
  way: Way,
) with scenarios {
  heading = sim.one_of([";X;Y;Z", "# Point Easting Northing Height"])
  joined = "1 2 3\n".repeat(before) + "{heading}\n4 5 6 7\n"
  (name, markers, scan) = if is_in_markers {
    ("markers", joined, row_of_five)
  } else {
    ("scan", "", joined)
  }

  with_tool(() => {
    write_file("markers", markers)
    write_file("scan", scan + way.stray())
    expect run_command("scan 1 -m markers -o sets {way.option()}")
      == failure("{name}:{Int(before) + 1}: {not_first}")
  })
}

test "an empty scan gives empty sets" with scenarios {
  with_tool(() => {
    write_file("scan", "")
    expect run_command("scan 1 -o sets")
      == CommandResult { stdout: "spacing-1.xyz: 0 points\n", stderr: empty_warning("scan") }
    expect read_file("sets/spacing-1.xyz") == ""
  })
}

test "a scan with no points gives sets that have just the markers" with scenarios {
  (scan, option) = (each("", "\n", "# none\n"), each("", "--lowest-first 3", "--highest-first 4"))
  with_tool(() => {
    write_file("scan", scan)
    write_file("markers", "1 2 3\n")
    expect run_command("scan 1 -m markers -o sets {option}")
      == CommandResult { stdout: "spacing-1.xyz: 1 point\n", stderr: empty_warning("scan") }
    expect read_file("sets/spacing-1.xyz") == scan + "1 2 3\n"
  })
}

test "a station whose copy left 0 bytes is named" with scenarios {
  with_tool(() => {
    write_file("station1.pts", station)
    write_file("station2.pts", "")
    write_file("station3.pts", "1\n512300.0 5412189.0 84.2\n")
    expect run_command("station1.pts station2.pts station3.pts 1 --out sets") == CommandResult {
      stdout: "spacing-1.xyz: 3 points\n",
      stderr: empty_warning("station2.pts"),
    }
  })
}

test "a markers' file whose names all begin with # is named as empty" with scenarios {
  with_tool(() => {
    write_file("scan.csv", "1,0,0,0\n2,0.5,0,0\n3,5,0,0\n")
    write_file("control.csv", "#11,9,9,9\n#12,20,5,5\n")
    expect run_command("scan.csv 1 --columns 2,3,4 --markers control.csv --out sets")
      == CommandResult { stdout: "spacing-1.xyz: 2 points\n", stderr: empty_warning("control.csv") }
  })
}

test "a pipe whose count is 0 is named as empty, but a file outside the area isn't" with scenarios {
  with_tool(() => {
    write_file("scan.xyz", "0.2 0 0\n5 5 0\n50 5 0\n")
    write_file("marks.xyz", "900 900 0\n-0.3 0 0\n")
    expect run_command("scan.xyz - 1 --area 0,0,10,10 --markers marks.xyz --out sets", input: "0\n")
      == CommandResult {
        stdout: "spacing-1.xyz: 3 points\n",
        stderr: empty_warning("standard input"),
      }
  })
}

// What a file can have, with its coordinates in columns 2, 3 and 4.
table Contents | text: Str                   | count: Int {
  nothing      | ""                          | 0
  blank        | " \r\n\n"                   | 0
  just_a_mark  | "\u{feff}"                  | 0
  heading      | "id x y z\n"                | 0
  hashed_names | "#1 0 0 0\n\t#2 5 0 0"      | 0
  inside       | "1 5 5 0\n"                 | 1
  outside      | "# far\n\n1 50 50 0\n# end" | 1
  cut          | "1 0 0 0\n2 2 2 0"          | 2
  unpackable   | "1 {stray}"                 | 1
}

test "a run names just the files that have no points or are cut, markers first, either way" (
  marked: Contents,
  first: Contents,
  others: List<Contents>,
) with scenarios {
  scanned = [first] + others.first_items(3)
  piped = Sim.below(scanned.size + 1)
  options = sim.one_of(["", "--lowest-first 4"]) + sim.one_of(["", " --area 0,0,9,9"])
  with_tool(() => {
    write_file("markers", marked.text)
    var names = "", input = ""
    var expected = if marked.count == 0 { empty_warning("markers") } else { "" }
    for n, contents in scanned {
      text = sim.one_of(["", "{contents.count}\n"]) + contents.text
      name = if n == piped { "standard input" } else { "part{n}" }
      if n == piped { input = text } else { write_file(name, text) }
      names += if n == piped { "- " } else { "{name} " }
      if contents.count == 0 { expected += empty_warning(name) }
      if contents is :cut { expected += cut_warning(name) }
    }

    result = run_command("{names} 1 --columns 2,3,4 -m markers -o sets {options}", input)
    expect result.exit_code == 0 and result.stderr == expected
  })
}

test "the saved sets are the model's" (
  marked: List<Sample>,
  scanned: List<Sample>,
  given: (Gap, Gap, Gap),
) with scenarios {
  (markers, scan) = (model.entries(marked, "m"), model.entries(scanned, "s"))
  gaps = model.coarsest_first([given.0, given.1, given.2])
  with_tool(() => {
    write_file("markers", model.text_of(markers))
    write_file("scan", model.text_of(scan))
    spacings = "{given.0}e-1 {given.1}e-1 {given.2}e-1"
    expect run_command("scan {spacings} -m markers -o sets").exit_code == 0
    for level, set in model.sets(markers, scan, gaps) {
      expect read_file("sets/spacing-{F64(gaps[level]) / 10.0}.xyz") == model.text_of(set)
    }
  })
}

type PlainWay = Way where it.has_stray

test "a scan that can't be packed gets the model's sets" (
  scanned: List<Sample>,
  gap: Gap,
  way: PlainWay,
) with scenarios {
  scan = model.entries(scanned, "s")
  with_tool(() => {
    write_file("scan", stray + model.text_of(scan))
    expect run_command("scan {gap}e-1 -o sets {way.option()}").exit_code == 0
    expect read_file("sets/spacing-{F64(gap) / 10.0}.xyz")
      == stray + model.text_of(model.sets([], way.ordered(scan), [gap])[0])
  })
}

fn summary_of(gap: Gap, point_count: Size, markers: [Entry]) -> Text {
  crowded = List
    .filled_by(markers.size, at => at)
    .count(at => markers[..at].any(earlier => model.is_within(earlier, markers[at], gap)))
  note = match crowded {
    0 => ""
    1 => " (1 marker crowds an earlier one)"
    else => " ({crowded} markers crowd an earlier one)"
  }

  "spacing-{F64(gap) / 10.0}.xyz: {point_count.with_noun("point", "points")}{note}\n"
}

test "either way, each set has the heading and the markers, and the summary is the model's" (
  marked: List<Sample>,
  scanned: List<Sample>,
  way: Way,
) with scenarios {
  (markers, scan) = (model.entries(marked, "m"), model.entries(scanned, "s"))
  heading = "# site\nx y z\n"
  gaps: List<Gap> = [12, 9, 6, 3, 1]
  with_tool(() => {
    write_file("markers", model.text_of(markers))
    write_file("scan", heading + way.stray() + model.text_of(scan))
    result = run_command("scan 1.2 0.9 0.6 0.3 0.1 -m markers -o sets {way.option()}")
    var summary = ""
    for level, set in model.sets(markers, way.ordered(scan), gaps) {
      summary += summary_of(gaps[level], set.size + Int(way.has_stray), markers)
      expect read_file("sets/spacing-{F64(gaps[level]) / 10.0}.xyz")
        == heading + model.text_of(markers) + way.stray() + model.text_of(set[markers.size..])
    }

    warnings = empty_warning("markers").repeat(Int(markers.is_empty()))
      + empty_warning("scan").repeat(Int(scan.is_empty() and not way.has_stray))
    expect result == CommandResult { stdout: summary, stderr: warnings }
  })
}

test "an area has its edges, at any height, and nothing beyond them" with scenarios {
  scan = "0 0 0\n10 5 900\n10.001 2 0\n5 -0.001 0\n5 2 -40\n-0.000000001 3 0\n5 5.001 0\n"
  with_tool(() => {
    write_file("scan.xyz", scan)
    expect run_command("scan.xyz 1 --area 0,0,10,5 --out sets")
      == CommandResult { stdout: "spacing-1.xyz: 3 points\n" }
    expect read_file("sets/spacing-1.xyz") == "0 0 0\n10 5 900\n5 2 -40\n"
  })
}

test "a point outside the area takes no point's place" with scenarios {
  with_tool(() => {
    write_file("scan.xyz", "-0.4 0 0\n0.2 0 0\n0.75 0 0\n1.3 0 0\n")
    expect run_command("scan.xyz 1 0.5 --area 0,-1,10,1 --out sets")
      == CommandResult { stdout: "spacing-1.xyz: 2 points\nspacing-0.5.xyz: 3 points\n" }
    expect read_file("sets/spacing-0.5.xyz") == "0.2 0 0\n1.3 0 0\n0.75 0 0\n"
  })
}

test "an area can be cut from a whole site, whose counts are of all its points" with scenarios {
  a = "4\n0 0 0 0\n512099.8 5412090.0 84.0 99\n512100.4 5412090.0 84.0 17\n512120.3 5412100.0 84.0 18\n"
  b = "3\n512101.0 5412090.0 84.0 20\n512101.6 5412090.0 84.0 19\n512140.0 5412130.0 84.0 21\n"
  control = "Point,Northing,Easting,Elevation\n\"#12\",5412100.000,512120.000,84.000\n"
  area = "--area 512100,5412080,512150,5412120"
  markers = "--markers control.csv --marker-columns 3,2,4"
  with_tool(() => {
    write_file("a.pts", a)
    write_file("b.pts", b)
    write_file("control.csv", control)
    expect run_command("a.pts b.pts 1 {area} --highest-first 4 {markers} --out sets")
      == CommandResult { stdout: "spacing-1.xyz: 2 points\n" }
    expect read_file("sets/spacing-1.xyz")
      == "512120.000 5412100.000 84.000 0\n512101.0 5412090.0 84.0 20\n"
  })
}

test "chosen columns say which are the area's easting and northing" with scenarios {
  heading = "Point,Northing,Easting,Elevation\n"
  with_tool(() => {
    write_file("scan.csv", heading + "1,0,-15,7\n2,-15,0,7\n3,-2.5,-20,7\n#4,2,-12,7\n5,3,-12,7\n")
    expect run_command("scan.csv 1 --columns 3,2,4 --area -20,-2.5,-10,2.5 --out sets")
      == CommandResult { stdout: "spacing-1.xyz: 2 points\n" }
    expect read_file("sets/spacing-1.xyz") == heading + "1,0,-15,7\n3,-2.5,-20,7\n"
  })
}

test "an area that has no points is no error, either way" with scenarios {
  way = each(Way.all)
  with_tool(() => {
    write_file("scan.xyz", "0 0 0\n5 150 0\n" + way.stray())
    expect run_command("scan.xyz 2 1 --area 100,100,100,200 --out sets {way.option()}")
      == CommandResult { stdout: "spacing-2.xyz: 0 points\nspacing-1.xyz: 0 points\n" }
    expect read_file("sets/spacing-1.xyz") == ""
  })
}

test "a line outside the area is still checked, and counted" with scenarios {
  (scan, option, message) = each(
    ("1 1 0 5\n50 50 0\n2 2 0 6\n", "--lowest-first 4", "2: {no_priority}"),
    ("1 1 0\n50 50\n", "", "2: {too_few}"),
    ("1\n1 1 0\n50 50 0\n", "", "1: this line's count is 1, but the file has 2 points"),
  )
  with_tool(() => {
    write_file("scan.xyz", scan)
    expect run_command("scan.xyz 1 --area 0,0,10,10 {option} --out sets")
      == failure("scan.xyz:{message}")
  })
}

test "the opening, the markers' layout and a cut go by points outside the area too" with scenarios {
  last = each("60 60 0", stray.trim_end())
  with_tool(() => {
    write_file("scan", "# site\n50;50;0;7;7\n# footing\n2 2 0\n" + last)
    write_file("markers", "5 6 7\n")
    expect run_command("scan 1 --area 1,1,9,9 -m markers --marker-columns 1,2,3 -o sets")
      == CommandResult { stdout: "spacing-1.xyz: 2 points\n", stderr: cut_warning("scan") }
    expect read_file("sets/spacing-1.xyz") == "# site\n5;6;7;0;0\n2 2 0\n"
  })
}

test "with an area, a heading that isn't x, y, z is refused, either way" with scenarios {
  heading = each("northing easting height", "//Y,X,Z", "x z y")
  way = each(Way.all)
  with_tool(() => {
    write_file("scan.xyz", "{heading}\n1 1 0\n{way.stray()}")
    write_file("later", "1\n50 50 0\n{heading}\n")
    expect run_command("scan.xyz 1 --area 0,0,10,10 --out sets {way.option()}")
      == failure("scan.xyz:1: {area_axes}")
    expect run_command("scan later 1 --area 0,0,10,10 --out sets {way.option()}")
      == failure("later:3: {area_axes}")
    expect run_command("scan.xyz later 1 --out sets {way.option()}").exit_code == 0
  })
}

test "with an area, the markers' heading has to be x, y, z, unless their columns are chosen"
    with scenarios {
  command = "scan 1 --area 0,0,2,0 -m markers -o sets"
  with_tool(() => {
    write_file("markers", "y x z\n0 1 0\n")
    expect run_command(command) == failure("markers:1: {area_axes}")
    expect run_command("{command} --marker-columns 2,1,3").exit_code == 0
    expect read_file("sets/spacing-1.xyz") == "1 0 0 0\n0 0 0 a\n2 0 0 c\n"
  })
}

test "a marker outside the area stays, and crowds the points inside, either way" with scenarios {
  (markers, way) = ("0.5 0 0 near\n900 900 0 far\n", each(Way.all))
  with_tool(() => {
    write_file("markers", markers)
    write_file("scan", row_of_five + way.stray())
    expect run_command("scan 1 --area 1,0,3,0 -m markers -o sets {way.option()}").exit_code == 0
    expect read_file("sets/spacing-1.xyz") == markers + "2 0 0 c\n3 0 0 d\n"
  })
}

test "an area's sets are the model's for the points inside it, either way" (
  marked: List<Sample>,
  scanned: List<Sample>,
  corners: Corners,
  way: Way,
) with scenarios {
  (markers, scan) = (model.entries(marked, "m"), model.entries(scanned, "s"))
  ordered = way.ordered(model.inside(scan, corners))
  with_tool(() => {
    write_file("markers", model.text_of(markers))
    write_file("scan", model.text_of(scan) + way.stray())
    result = run_command("scan 0.9 0.3 --area {corners.text()} -m markers -o sets {way.option()}")
    [coarse, fine] = model.sets(markers, ordered, [9, 3]) else panic("there are two gaps")
    expect result.stdout == summary_of(9, coarse.size, markers) + summary_of(3, fine.size, markers)
    expect read_file("sets/spacing-0.9.xyz") == model.text_of(coarse)
    expect read_file("sets/spacing-0.3.xyz") == model.text_of(fine)
  })
}

test "an area that takes in everything gives the same sets as none, either way" (
  scanned: List<Sample>,
  way: Way,
) with scenarios {
  scan = "x y z\n" + model.text_of(model.entries(scanned, "s")) + way.stray()
  command = "scan 0.9 0.3 {way.option()}"
  with_tool(() => {
    write_file("scan", scan)
    expected = run_command("{command} -o expected")
    expect expected.exit_code == 0
    expect run_command("{command} --area -4e9,-4e9,4e9,4e9 -o sets") == expected
    expect read_file("sets/spacing-0.3.xyz") == read_file("expected/spacing-0.3.xyz")
  })
}

test "bad input is reported, and nothing is saved" with scenarios {
  with_tool(() => {
    write_file("bad", "0 0 0\n1 2\n")
    expect run_command("bad 1 -o sets") == failure("bad:2: {too_few}")
    expect run_command("scan 1 -m bad -o sets") == failure("bad:2: {too_few}")
    expect run_command("scan 1 --highest-first 4 -o sets") == failure("scan:1: {no_priority}")
    expect run_command("missing 1 -o sets") == failure("missing: no such file or folder")
    expect read_file("sets/spacing-1.xyz") is none
  })
}

test "a scan that stops inside its last z is thinned, with a warning" with scenarios {
  opening = "# Columns: x y z\n  500.000   700.000\t123.456\n"
  with_tool(() => {
    write_file("scan", opening + "500.005 700.000 123.457\n500.010 700.000 1")
    expect run_command("scan 0.5 -o sets")
      == CommandResult { stdout: "spacing-0.5.xyz: 2 points\n", stderr: cut_warning("scan") }
    expect read_file("sets/spacing-0.5.xyz") == opening + "500.010 700.000 1\n"
  })
}

// What a scan can end with.
table Ending  | text: Str           | is_open_point: Bool | has_point: Bool {
  nothing     | ""                  | false               | false
  whole_point | "7 8 9\n"           | false               | true
  whole_crlf  | "7 8 9\r\n"         | false               | true
  blanks      | " \t"               | false               | false
  comment     | "\u{feff}# 7 8 9"   | false               | false
  heading     | "x y z"             | false               | false
  in_z        | "7 8 9."            | true                | true
  in_note     | "\u{feff}7,8,9,ker" | true                | true
  before_feed | "7 8 9\r"           | true                | true
}

test "there's one warning of a cut just if the scan's last line has a point and no LF, either way" (
  scanned: List<Sample>,
  ending: Ending,
  way: Way,
  is_piped: Bool,
) with scenarios {
  scan = way.stray() + model.text_of(model.entries(scanned, "s")) + ending.text
  options = "2 0.5 -m markers {way.option()}"
  with_tool(() => {
    write_file("markers", "1 2 3")
    write_file("scan", scan)
    write_file("ended", scan.lines().map(line => "{line}\n").join(""))
    ended = run_command("ended {options} -o expected")
    (result, name) = if is_piped {
      (run_command("- {options} -o sets", input: scan), "standard input")
    } else {
      (run_command("scan {options} -o sets"), "scan")
    }

    is_empty = scanned.is_empty() and not way.has_stray and not ending.has_point
    warning = cut_warning(name).repeat(Int(ending.is_open_point))
      + empty_warning(name).repeat(Int(is_empty))
    expect ended == CommandResult {
      stdout: ended.stdout,
      stderr: empty_warning("ended").repeat(Int(is_empty)),
    }

    expect result == CommandResult { stdout: ended.stdout, stderr: warning }
    expect read_file("sets/spacing-0.5.xyz") == read_file("expected/spacing-0.5.xyz")
  })
}

test "the last line is told from a comment, however long it is" with scenarios {
  (before, start, warning) = each(
    ("", "1 2 3 ", cut_warning("scan")),
    ("4 5 6\n", "1 2 3 ", cut_warning("scan")),
    ("", "# ", empty_warning("scan")),
    ("4 5 6\n", "# ", ""),
  )
  scan = before + start.pad_end(xyz.max_line_bytes - 1, '#')
  with_tool(() => {
    write_file("scan", scan)
    expect run_command("scan 1 -o sets").stderr == warning
  })
}

test "a run that fails gives no warning" with scenarios {
  with_tool(() => {
    write_file("bad", "1 2\n4 5 6")
    write_file("cut", "4 5 6")
    write_file("empty", "")
    expect run_command("bad 1 -o sets") == failure("bad:1: {too_few}")
    expect run_command("empty bad 1 -m empty -o sets") == failure("bad:1: {too_few}")
    main_host().edit_disk(disk => disk.free_bytes = 1)
    expect run_command("cut 1 -o sets") == failure("sets: the disk is full")
  })
}

test "a line is kept if it's under the limit, and else refused, either way" with scenarios {
  (extra, ending) = (each(0, 1), each("", "\n"))
  (first, way) = each(("9 9 9\n", Way.quick), (stray, Way.plain_lowest_first))
  long = "0 0 0 ".pad_end(xyz.max_line_bytes - 1 + extra, 'x')
  with_tool(() => {
    write_file("scan", first + long + ending)
    result = run_command("scan 1 -o sets {way.option()}")
    if extra == 0 {
      expect read_file("sets/spacing-1.xyz") == first + long + "\n"
    } else {
      expect result == failure("scan:2: a line has to be under 1 MiB long")
    }
  })
}

test "nothing that's already there is replaced" with scenarios {
  with_tool(() => {
    expect run_command("scan 2 -o sets").exit_code == 0
    expect run_command("scan 1 -o sets") == failure("sets: it already exists")
    expect run_command("scan 1 -o scan") == failure("scan: it already exists")
    expect read_file("sets/spacing-1.xyz") is none
    expect read_file("scan") == row_of_five
  })
}

const team = 50

fn make_folder(path: Path, group: Int, mode: Int, user: Int? = none) {
  main_host()
    .run_function(
      () => {
        io.make_folders(path)
        file_details.chown(path, user, group)
        file_details.chmod(path, mode)
      } catch e {
        panic("{e}")
      }
    )
}

fn group_and_mode(path: Path) -> (Int, Int)? {
  found = try main_host()
    .run_function(() => file_details.metadata(path, follow: false) catch e { panic("{e}") })
  (found.group, found.mode)
}

test "a team's folder is still the team's, and so are the sets" with scenarios {
  with_tool(() => {
    make_folder("sets", team, 0o2770)
    expect run_command("scan 4 -o sets") == CommandResult { stdout: "spacing-4.xyz: 2 points\n" }
    expect group_and_mode("sets") == (team, 0o2770)
    expect group_and_mode("sets/spacing-4.xyz") == (team, 0o644)
  })
}

fn names_in(folder: Path) -> List<Text> {
  main_host().run_function(() => io.list_names(folder) catch e { panic("{e}") })
}

// Why a folder's group and permissions may not be kept.
type Obstacle = nothing | not_in_group | not_the_owner | no_writing | a_mount

test "a folder keeps its group and mode, and has the sets unless a new one is asked for" (
  obstacle: Obstacle,
  way: Way,
) with scenarios {
  group = if obstacle is :not_in_group { team } else { sim.one_of([0, team]) }
  mode = Sim.below(4) << 9 | (if obstacle is :no_writing { 0o500 } else { 0o700 }) | Sim.below(64)
  with_tool(() => {
    write_file("scan", row_of_five + way.stray())
    make_folder("sets", group, mode, user: if obstacle is :not_the_owner { 1000 } else { none })
    if obstacle is :a_mount { main_host().edit_disk(disk => disk.mount("sets")) }
    if obstacle is :not_in_group { FileControl.chown_in.answer_next(:failed(:denied)) }

    names = names_in(".")
    result = run_command("scan 4 -o sets {way.option()}")
    expect group_and_mode("sets") == (group, mode) and names_in(".") == names
    if obstacle is :nothing {
      expect result.exit_code == 0
      expect group_and_mode("sets/spacing-4.xyz")
        == (if mode & 0o2000 == 0 { 0 } else { group }, 0o644)
    } else {
      expect result == failure("sets: {not_kept}") and names_in("sets") == []
    }
  })
}

test "whatever fails, a team's folder stays the team's, with all the sets or none" with scenarios {
  with_tool(() => {
    make_folder("sets", team, 0o2770)
    check_all_or_nothing("scan 4 1 -o sets")
    expect group_and_mode("sets") == (team, 0o2770)
  })
}

test "a folder that's shared while the run goes on isn't replaced" with scenarios {
  is_there_first = each(false, true)
  with_tool(() => {
    if is_there_first { make_folder("sets", 0, 0o755) }
    run = scenarios.start_command("- 4 -o sets")
    scenarios.wait(1s)
    make_folder("sets", team, 0o2770)
    run.close_input()
    expect run.wait_for_exit(1m) == 1 and run.stderr() == "thin: sets: {not_kept}\n"
    expect group_and_mode("sets") == (team, 0o2770)
  })
}

test "a wrong command line exits with 2" with scenarios {
  with_tool(() => {
    for spacing in ["0", "-1", "1e-10", "5e9", "1,5", "1m"] {
      result = run_command("scan {spacing} -o sets")
      expect result.exit_code == 2 and result.stderr.contains("a spacing is a number")
    }

    expect run_command("scan -o sets").exit_code == 2
    expect run_command("scan 1 -o sets --lowest-first 0").exit_code == 2
    expect run_command("scan 1 -o sets --lowest-first 3 --highest-first 3").exit_code == 2
    expect run_command("scan 1").exit_code == 2
    for columns in ["1,2", "1,2,3,4", "0,1,2", "1,2,2", "x,y,z", "1,2,3 --columns 1,2,3"] {
      expect run_command("scan 1 -o sets --columns {columns}").exit_code == 2
    }

    for area in ["10,0,0,10", "0,10,10,0", "0,0,10", "0,0,10,5e9", "0,0,1,1 --area 0,0,1,1"] {
      result = run_command("scan 1 --area {area} --out sets")
      expect result.exit_code == 2 and result.stderr.contains("--area")
    }

    expect run_command("scan 1 -m a -m b -o sets").exit_code == 2
    expect run_command("scan 1 -o sets --marker-columns 1,2,3").exit_code == 2
    expect run_command("scan 1 -o sets -m scan --marker-columns 1,2,1").exit_code == 2
  })
}

// Returns what's saved of a scan that keeps every point, if the disk has this much room beyond
// that. The output and the temporary files share the disk.
fn saved_with_room(scan: Str, spare_bytes: Int) -> Text? {
  write_file("scan", scan)
  main_host().edit_disk(disk => disk.free_bytes = scan.size + spare_bytes)
  _ = run_command("scan 1 -o sets")
  read_file("sets/spacing-1.xyz")
}

test "temporary files don't take the room that the sets need" with scenarios {
  scan = List.filled_by(100, n => "{n} 0 0 kerb on the north side\n").join("")
  with_tool(() => { expect saved_with_room(scan, scan.size / 2) == scan })
}

test "in the order of its lines, a scan needs just the room that its sets take" (
  line_count: u8,
  note_bytes: u8,
  spare_percent: u8,
) with scenarios {
  scan = List.filled_by(line_count, n => "{n} 0 0 {"x".repeat(note_bytes)}\n").join("")
  with_tool(() => {
    expect saved_with_room(scan, scan.size * spare_percent / 100) == scan
  })
}

test "a disk that's too small for the sets is reported" with scenarios {
  with_tool(() => {
    main_host().edit_disk(disk => disk.free_bytes = row_of_five.size - 1)
    expect run_command("scan 1 -o sets") == failure("sets: the disk is full")
    expect read_file("sets/spacing-1.xyz") is none
  })
}

test "whatever fails, all the sets are saved or none is" with scenarios {
  with_tool(() => check_all_or_nothing("scan 4 1 -o sets"))
}

test "whatever fails with a priority or the plain way, all the sets are saved or none is"
    with scenarios {
  (scan, option) = each((row_of_five, "--highest-first 1"), (row_of_five + stray, ""))
  with_tool(() => {
    write_file("scan", scan)
    check_all_or_nothing("scan 4 1 -o sets {option}")
  })
}

test "two runs at once never mix their sets" with scenarios {
  with_tool(() => check_concurrent("scan 4 1 -o sets", "scan 3 1 -o sets", busy: ["busy"]))
}
