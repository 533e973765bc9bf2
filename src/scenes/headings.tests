// Which headings are copied, and which are refused.
import sim
import server/scenarios { CommandResult, read_file, run_command, write_file }
import ../point_file
import ./generators { write_split }
import ./helpers { Way, row_of_five, station, with_tool }
import ./messages {
  area_axes, empty_warning, failure, not_first, other_axes, other_columns, unmatched_axes,
}

const north_first_control = "# control\nNorthing,Easting,Elevation\n5412189.0,512286.1,84.0\n"

test "each set begins with the scan's opening comments and heading" with scenarios {
  with_tool(() => {
    write_file("scan", "\u{feff}# EPSG:27700\r\nx,y,z\r\n0,0,0\r\n# second setup\r\n0,0,5")
    write_file("markers", "x,y,z\n9,9,9\n")
    expect run_command("scan 1 -m markers -o sets").exit_code == 0
    expect read_file("sets/spacing-1.xyz") == "# EPSG:27700\nx,y,z\n9,9,9\n0,0,0\n0,0,5\n"
    expect run_command("scan 1 --highest-first 3 -o sorted").exit_code == 0
    expect read_file("sorted/spacing-1.xyz") == "# EPSG:27700\nx,y,z\n0,0,5\n0,0,0\n"
  })
}

test "a later scan's heading has to agree with an earlier one's, even as a comment" with scenarios {
  with_tool(() => {
    write_file("a.csv", "x,y,z\n0,0,0\n")
    write_file("b.csv", "# second setup\n//Y,X,Z\n5,0,0\n")
    expect run_command("a.csv b.csv 1 --out sets") == failure("b.csv:2: {other_axes}")
  })
}

test "markers that have northing first don't go into a scan that has it second" with scenarios {
  with_tool(() => {
    write_file("scan", "X,Y,Z\n512000,5412000,30\n")
    write_file("markers", "Northing,Easting,Elevation\n5412000,512000,30\n")
    expect run_command("scan 1 -m markers -o sets") == failure("scan:1: {other_axes}")
  })
}

test "markers with northing first need chosen columns if the scan has no heading" with scenarios {
  command = "station.pts 1 --markers control.csv --out sets"
  with_tool(() => {
    write_file("station.pts", station)
    write_file("control.csv", north_first_control)
    expect run_command(command) == failure("control.csv:2: {unmatched_axes}")
    expect run_command("{command} --marker-columns 2,1,3")
      == CommandResult { stdout: "spacing-1.xyz: 2 points\n" }
  })
}

test "markers that have no heading don't go into a scan that has northing first" with scenarios {
  with_tool(() => {
    write_file("scan.csv", "# site\n\n//Y,X,Z\n5412189.0,512286.0,84.0\n")
    write_file("control.csv", "512286.1,5412189.0,84.0\n")
    expect run_command("scan.csv 1 --markers control.csv --out sets")
      == failure("scan.csv:3: {unmatched_axes}")
  })
}

test "northing can be first if the scans, as joined, start with that heading too" with scenarios {
  with_tool(() => {
    write_file("top.csv", "y,x,z\n")
    write_file("a.csv", "5412189.0,512286.0,84.0\n")
    write_file("b.csv", "5412189.0,512290.0,84.1\n5412189.0,512295.0,84.1\n")
    write_file("control.csv", north_first_control)
    expect run_command("top.csv a.csv b.csv 1 --markers control.csv --out sets")
      == CommandResult { stdout: "spacing-1.xyz: 3 points\n", stderr: empty_warning("top.csv") }
    expect run_command("a.csv top.csv b.csv 1 --markers control.csv --out other")
      == failure("control.csv:2: {unmatched_axes}")
  })
}

test "markers don't start with a heading that comes after their first point" with scenarios {
  with_tool(() => {
    write_file("scan.xyz", "y x z\n1 2 0\n")
    write_file("marks.xyz", "5 6 0\n\ny x z\n8 9 0\n")
    expect run_command("scan.xyz 1 --markers marks.xyz --out sets")
      == failure("marks.xyz:3: {unmatched_axes}")
  })
}

test "the markers' heading is found, and named, even in a later piece" with scenarios {
  note = "#".repeat(point_file.usual_piece_bytes) + "\n"
  with_tool(() => {
    write_file("turned", "y x z\n4 5 6\n")
    write_file("early", note + "y x z\n1 2 3\n")
    write_file("late", "1 2 3\n" + note + "y x z\n")
    expect run_command("turned 1 -m early -o sets").exit_code == 0
    expect run_command("turned 1 -m late -o other") == failure("late:3: {unmatched_axes}")
  })
}

table Title   | text: Str                              | order: Text? {
  absent      | ""                                     | none
  note        | "# x is east"                          | none
  letters     | "x y z"                                | "enu"
  words       | `"Easting","Northing","Height","Code"` | "enu"
  commented   | "//X,Y,Z"                              | "enu"
  north_first | "\u{feff}Northing;Easting;Elevation"   | "neu"
  y_first     | " # Y X Z"                             | "neu"
  y_up        | "x\tz\ty\r"                            | "eun"
}

// Each title is followed by the same place, written as the latest heading says, or else as x, y, z.
fn titled(titles: [Title]) -> Text {
  var text = "", order = "enu"
  for title in titles {
    order = title.order else order
    place = order.bytes.map(axis => "{"enu".find(axis) else panic("it's an axis")}")
    text.add("{title.text}\n{place.join(" ")}\n")
  }

  text
}

test "no set has the same place written in two orders, however the scans are split" (
  marked: List<Title>,
  scanned: List<Title>,
) with scenarios {
  with_tool(() => {
    write_file("markers", titled(marked.first_items(2)))
    names = write_split(titled(scanned.first_items(2)).lines().map(line => "{line}"))
    _ = run_command("{names} 1 -m markers -o sets")
    lines = (read_file("sets/spacing-1.xyz") else "").lines().map(line => "{line}")
    expect Set.of(lines.filter(line => line.get(0) is some('0'..='2'))).size <= 1
  })
}

test "points are only put together if all their headings agree, either way" (
  marked: List<Title>,
  scanned: List<Title>,
  way: Way,
) with scenarios {
  (in_markers, in_scan) = (marked.first_items(2), scanned.first_items(3))
  titles = in_markers + in_scan
  (order, message) = match (in_markers.first()?.order, in_scan.first()?.order) {
    (some(first), some(_)) => (first, other_axes)
    else => ("enu", unmatched_axes)
  }

  at_odds = titles.find_where(title => title.order is some(own) and own != order)
  with_tool(() => {
    write_file("markers", titled(in_markers))
    write_file("scan", titled(in_scan) + way.stray())
    result = run_command("scan 1 -m markers -o sets {way.option()}")
    match at_odds {
      none => expect result.exit_code == 0
      some(at) if at < in_markers.size =>
        expect result == failure("markers:{2 * at + 1}: {message}")
      some(at) => expect result == failure("scan:{2 * (at - in_markers.size) + 1}: {message}")
    }
  })
}

test "a heading with point numbers first is refused, in the scan or the markers" with scenarios {
  heading = each(",X,Y,Z", "\tX\tY\tZ", "#,X,Y,Z", "//Id,X,Y,Z")
  with_tool(() => {
    write_file("copies", "{heading}\n1,500.0,700.0,5.0\n2,500.0,700.0,5.0\n3,500.0,700.0,5.0\n")
    write_file("markers", "# control\n{heading}\n1,500.0,700.0,5.0\n")
    expect run_command("copies 0.5 -o sets") == failure("copies:1: {not_first}")
    expect run_command("scan 0.5 -m markers -o sets") == failure("markers:2: {not_first}")
    expect read_file("sets/spacing-0.5.xyz") is none
  })
}

test "a heading with point numbers first is refused on any line, either way" (
  before: u8,
  is_in_markers: Bool,
  way: Way,
) with scenarios {
  heading = sim.one_of([";X;Y;Z", "# Point Easting Northing Height"])
  joined = "1 2 3\n".repeat(before) + "{heading}\n4 5 6 7\n"
  (name, markers, scan) = if is_in_markers {
    ("markers", joined, row_of_five)
  } else {
    ("scan", "", joined)
  }

  with_tool(() => {
    write_file("markers", markers)
    write_file("scan", scan + way.stray())
    expect run_command("scan 1 -m markers -o sets {way.option()}")
      == failure("{name}:{Int(before) + 1}: {not_first}")
  })
}

test "a heading on any line has to agree with the chosen columns, either way" with scenarios {
  way = each(Way.all)
  heading = each("Point,Northing,Easting,Elevation", "# Id Y X Z")
  with_tool(() => {
    write_file("scan", "1 0 0 0\n{heading}\n{way.numbered_stray()}")
    expect run_command("scan 1 --columns 3,2,4 -o sets {way.option(4)}").exit_code == 0
    expect run_command("scan 1 --columns 2,3,4 -o other {way.option(4)}")
      == failure("scan:2: {other_columns}")
  })
}

test "with the markers' columns chosen, every heading has to agree with the choice" with scenarios {
  control = each("", "# control\nPoint,Northing,Easting,Elevation\n101,5412000.0,512000.4,84.0\n")
  options = "1 --markers control.csv --marker-columns"
  with_tool(() => {
    write_file("control.csv", control)
    write_file("turned", "1 2 3\ny x z\n")
    write_file("headed", "x y z\n1 2 3\n")
    expect run_command("headed {options} 3,2,4 -o sets").exit_code == 0
    expect run_command("turned {options} 3,2,4 -o other") == failure("turned:2: {other_axes}")
    if not control.is_empty() {
      expect run_command("scan {options} 2,3,4 -o other")
        == failure("control.csv:2: {other_columns}")
    }
  })
}

test "with an area, a heading that isn't x, y, z is refused, either way" with scenarios {
  heading = each("northing easting height", "//Y,X,Z", "x z y")
  way = each(Way.all)
  with_tool(() => {
    write_file("scan.xyz", "{heading}\n1 1 0\n{way.stray()}")
    write_file("later", "1\n50 50 0\n{heading}\n")
    expect run_command("scan.xyz 1 --area 0,0,10,10 --out sets {way.option()}")
      == failure("scan.xyz:1: {area_axes}")
    expect run_command("scan later 1 --area 0,0,10,10 --out sets {way.option()}")
      == failure("later:3: {area_axes}")
    expect run_command("scan.xyz later 1 --out sets {way.option()}").exit_code == 0
  })
}

test "with an area, the markers' heading has to be x, y, z, unless their columns are chosen"
    with scenarios {
  command = "scan 1 --area 0,0,2,0 -m markers -o sets"
  with_tool(() => {
    write_file("markers", "y x z\n0 1 0\n")
    expect run_command(command) == failure("markers:1: {area_axes}")
    expect run_command("{command} --marker-columns 2,1,3").exit_code == 0
    expect read_file("sets/spacing-1.xyz") == "1 0 0 0\n0 0 0 a\n2 0 0 c\n"
  })
}

test "with an area, northing can't be first even if the markers and the scan agree" with scenarios {
  with_tool(() => {
    write_file("scan.xyz", "y x z\n1 2 0\n")
    write_file("marks.xyz", "# control\ny x z\n5 6 0\n")
    expect run_command("scan.xyz 1 --area 0,0,10,10 --markers marks.xyz --out sets")
      == failure("marks.xyz:2: {area_axes}")
  })
}

test "only with an area is the markers' heading refused before a scan is opened" with scenarios {
  with_tool(() => {
    write_file("markers", "y x z\n5 6 0\n")
    expect run_command("lost 1 -m markers --area 0,0,9,9 -o sets")
      == failure("markers:1: {area_axes}")
    expect run_command("lost 1 -m markers -o sets") == failure("lost: no such file or folder")
  })
}
