// Thinning just an area.
import server/scenarios { CommandResult, read_file, run_command, write_file }
import ../model { Sample }
import ./helpers { Way, row_of_five, stray, with_tool }
import ./messages { cut_warning, failure, no_priority, too_few }

test "an area has its edges, at any height, and nothing beyond them" with scenarios {
  scan = "0 0 0\n10 5 900\n10.001 2 0\n5 -0.001 0\n5 2 -40\n-0.000000001 3 0\n5 5.001 0\n"
  with_tool(() => {
    write_file("scan.xyz", scan)
    expect run_command("scan.xyz 1 --area 0,0,10,5 --out sets")
      == CommandResult { stdout: "spacing-1.xyz: 3 points\n" }
    expect read_file("sets/spacing-1.xyz") == "0 0 0\n10 5 900\n5 2 -40\n"
  })
}

test "a point outside the area takes no point's place" with scenarios {
  with_tool(() => {
    write_file("scan.xyz", "-0.4 0 0\n0.2 0 0\n0.75 0 0\n1.3 0 0\n")
    expect run_command("scan.xyz 1 0.5 --area 0,-1,10,1 --out sets")
      == CommandResult { stdout: "spacing-1.xyz: 2 points\nspacing-0.5.xyz: 3 points\n" }
    expect read_file("sets/spacing-0.5.xyz") == "0.2 0 0\n1.3 0 0\n0.75 0 0\n"
  })
}

test "an area can be cut from a whole site, whose counts are of all its points" with scenarios {
  a = "4\n0 0 0 0\n512099.8 5412090.0 84.0 99\n512100.4 5412090.0 84.0 17\n512120.3 5412100.0 84.0 18\n"
  b = "3\n512101.0 5412090.0 84.0 20\n512101.6 5412090.0 84.0 19\n512140.0 5412130.0 84.0 21\n"
  control = "Point,Northing,Easting,Elevation\n\"#12\",5412100.000,512120.000,84.000\n"
  area = "--area 512100,5412080,512150,5412120"
  markers = "--markers control.csv --marker-columns 3,2,4"
  with_tool(() => {
    write_file("a.pts", a)
    write_file("b.pts", b)
    write_file("control.csv", control)
    expect run_command("a.pts b.pts 1 {area} --highest-first 4 {markers} --out sets")
      == CommandResult { stdout: "spacing-1.xyz: 2 points\n" }
    expect read_file("sets/spacing-1.xyz")
      == "512120.000 5412100.000 84.000 0\n512101.0 5412090.0 84.0 20\n"
  })
}

test "chosen columns say which are the area's easting and northing" with scenarios {
  heading = "Point,Northing,Easting,Elevation\n"
  with_tool(() => {
    write_file("scan.csv", heading + "1,0,-15,7\n2,-15,0,7\n3,-2.5,-20,7\n#4,2,-12,7\n5,3,-12,7\n")
    expect run_command("scan.csv 1 --columns 3,2,4 --area -20,-2.5,-10,2.5 --out sets")
      == CommandResult { stdout: "spacing-1.xyz: 2 points\n" }
    expect read_file("sets/spacing-1.xyz") == heading + "1,0,-15,7\n3,-2.5,-20,7\n"
  })
}

test "an area that has no points is no error, either way" with scenarios {
  way = each(Way.all)
  with_tool(() => {
    write_file("scan.xyz", "0 0 0\n5 150 0\n" + way.stray())
    expect run_command("scan.xyz 2 1 --area 100,100,100,200 --out sets {way.option()}")
      == CommandResult { stdout: "spacing-2.xyz: 0 points\nspacing-1.xyz: 0 points\n" }
    expect read_file("sets/spacing-1.xyz") == ""
  })
}

test "a line outside the area is still checked, and counted" with scenarios {
  (scan, option, message) = each(
    ("1 1 0 5\n50 50 0\n2 2 0 6\n", "--lowest-first 4", "2: {no_priority}"),
    ("1 1 0\n50 50\n", "", "2: {too_few}"),
    ("1\n1 1 0\n50 50 0\n", "", "1: this line's count is 1, but the file has 2 points"),
  )
  with_tool(() => {
    write_file("scan.xyz", scan)
    expect run_command("scan.xyz 1 --area 0,0,10,10 {option} --out sets")
      == failure("scan.xyz:{message}")
  })
}

test "the opening, the markers' layout and a cut go by points outside the area too" with scenarios {
  last = each("60 60 0", stray.trim_end())
  with_tool(() => {
    write_file("scan", "# site\n50;50;0;7;7\n# footing\n2 2 0\n" + last)
    write_file("markers", "5 6 7\n")
    expect run_command("scan 1 --area 1,1,9,9 -m markers --marker-columns 1,2,3 -o sets")
      == CommandResult { stdout: "spacing-1.xyz: 2 points\n", stderr: cut_warning("scan") }
    expect read_file("sets/spacing-1.xyz") == "# site\n5;6;7;0;0\n2 2 0\n"
  })
}

test "a marker outside the area stays, and crowds the points inside, either way" with scenarios {
  (markers, way) = ("0.5 0 0 near\n900 900 0 far\n", each(Way.all))
  with_tool(() => {
    write_file("markers", markers)
    write_file("scan", row_of_five + way.stray())
    expect run_command("scan 1 --area 1,0,3,0 -m markers -o sets {way.option()}").exit_code == 0
    expect read_file("sets/spacing-1.xyz") == markers + "2 0 0 c\n3 0 0 d\n"
  })
}

test "an area that takes in everything gives the same sets as none, either way" (
  scanned: List<Sample>,
  way: Way,
) with scenarios {
  scan = "x y z\n" + model.text_of(model.entries(scanned, "s")) + way.stray()
  command = "scan 0.9 0.3 {way.option()}"
  with_tool(() => {
    write_file("scan", scan)
    expected = run_command("{command} -o expected")
    expect expected.exit_code == 0
    expect run_command("{command} --area -4e9,-4e9,4e9,4e9 -o sets") == expected
    expect read_file("sets/spacing-0.3.xyz") == read_file("expected/spacing-0.3.xyz")
  })
}
