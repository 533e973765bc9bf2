// These tests run the real main on a simulated machine.
import file_details
import io
import sim
import server/scenarios {
  CommandResult, check_all_or_nothing, check_concurrent, main_host, read_file, run_command,
  write_file,
}
import ./model { Corners, Entry, Gap, Sample }
import ./scenes/helpers { Way, row_of_five, stray, with_tool }
import ./scenes/messages { cut_warning, empty_warning, failure, no_priority, not_kept, too_few }

test "there's a set for each spacing, however they're ordered or written" with scenarios {
  with_tool(() => {
    expect run_command("scan 0.50 4 2 2.0 -o sets") == CommandResult {
      stdout: "spacing-4.xyz: 2 points\nspacing-2.xyz: 3 points\nspacing-0.5.xyz: 5 points\n",
    }

    expect read_file("sets/spacing-4.xyz") == "0 0 0 a\n4 0 0 e\n"
    expect read_file("sets/spacing-2.xyz") == "0 0 0 a\n4 0 0 e\n2 0 0 c\n"
    expect read_file("sets/spacing-0.5.xyz") == "0 0 0 a\n4 0 0 e\n2 0 0 c\n1 0 0 b\n3 0 0 d\n"
  })
}

test "the scan can come from standard input" with scenarios {
  with_tool(() => {
    expect run_command("- 4 2 -o sets", input: row_of_five).exit_code == 0
    expect read_file("sets/spacing-2.xyz") == "0 0 0 a\n4 0 0 e\n2 0 0 c\n"
    expect run_command("- 1 -o other", input: "1 2") == failure("standard input:1: {too_few}")
  })
}

test "the first word is a scan, and so are the others until a number" with scenarios {
  with_tool(() => {
    for n, name in ["7", "2.pts", "20270109120000.pts"] { write_file(name, "{n} 0 0\n") }
    expect run_command("7 2.pts - 20270109120000.pts 1 -o sets", input: "9 0 0\n").exit_code == 0
    expect read_file("sets/spacing-1.xyz") == "0 0 0\n1 0 0\n9 0 0\n2 0 0\n"
    for words in ["scan scan", "scan 1 scan", "scan 5e9 1", "- - 1", "scan - - 1", "- scan - 1"] {
      expect run_command("{words} -o other").exit_code == 2
    }

    expect run_command("scan lost 1 -o other") == failure("lost: no such file or folder")
  })
}

test "the saved sets are the model's" (
  marked: List<Sample>,
  scanned: List<Sample>,
  given: (Gap, Gap, Gap),
) with scenarios {
  (markers, scan) = (model.entries(marked, "m"), model.entries(scanned, "s"))
  gaps = model.coarsest_first([given.0, given.1, given.2])
  with_tool(() => {
    write_file("markers", model.text_of(markers))
    write_file("scan", model.text_of(scan))
    spacings = "{given.0}e-1 {given.1}e-1 {given.2}e-1"
    expect run_command("scan {spacings} -m markers -o sets").exit_code == 0
    for level, set in model.sets(markers, scan, gaps) {
      expect read_file("sets/spacing-{F64(gaps[level]) / 10.0}.xyz") == model.text_of(set)
    }
  })
}

type PlainWay = Way where it.has_stray

test "a scan that can't be packed gets the model's sets" (
  scanned: List<Sample>,
  gap: Gap,
  way: PlainWay,
) with scenarios {
  scan = model.entries(scanned, "s")
  with_tool(() => {
    write_file("scan", stray + model.text_of(scan))
    expect run_command("scan {gap}e-1 -o sets {way.option()}").exit_code == 0
    expect read_file("sets/spacing-{F64(gap) / 10.0}.xyz")
      == stray + model.text_of(model.sets([], way.ordered(scan), [gap])[0])
  })
}

fn summary_of(gap: Gap, point_count: Size, markers: [Entry]) -> Text {
  crowded = List
    .filled_by(markers.size, at => at)
    .count(at => markers[..at].any(earlier => model.is_within(earlier, markers[at], gap)))
  note = match crowded {
    0 => ""
    1 => " (1 marker crowds an earlier one)"
    else => " ({crowded} markers crowd an earlier one)"
  }

  "spacing-{F64(gap) / 10.0}.xyz: {point_count.with_noun("point", "points")}{note}\n"
}

test "either way, each set has the heading and the markers, and the summary is the model's" (
  marked: List<Sample>,
  scanned: List<Sample>,
  way: Way,
) with scenarios {
  (markers, scan) = (model.entries(marked, "m"), model.entries(scanned, "s"))
  heading = "# site\nx y z\n"
  gaps: List<Gap> = [12, 9, 6, 3, 1]
  with_tool(() => {
    write_file("markers", model.text_of(markers))
    write_file("scan", heading + way.stray() + model.text_of(scan))
    result = run_command("scan 1.2 0.9 0.6 0.3 0.1 -m markers -o sets {way.option()}")
    var summary = ""
    for level, set in model.sets(markers, way.ordered(scan), gaps) {
      summary += summary_of(gaps[level], set.size + Int(way.has_stray), markers)
      expect read_file("sets/spacing-{F64(gaps[level]) / 10.0}.xyz")
        == heading + model.text_of(markers) + way.stray() + model.text_of(set[markers.size..])
    }

    warnings = empty_warning("markers").repeat(Int(markers.is_empty()))
      + empty_warning("scan").repeat(Int(scan.is_empty() and not way.has_stray))
    expect result == CommandResult { stdout: summary, stderr: warnings }
  })
}

test "an area has its edges, at any height, and nothing beyond them" with scenarios {
  scan = "0 0 0\n10 5 900\n10.001 2 0\n5 -0.001 0\n5 2 -40\n-0.000000001 3 0\n5 5.001 0\n"
  with_tool(() => {
    write_file("scan.xyz", scan)
    expect run_command("scan.xyz 1 --area 0,0,10,5 --out sets")
      == CommandResult { stdout: "spacing-1.xyz: 3 points\n" }
    expect read_file("sets/spacing-1.xyz") == "0 0 0\n10 5 900\n5 2 -40\n"
  })
}

test "a point outside the area takes no point's place" with scenarios {
  with_tool(() => {
    write_file("scan.xyz", "-0.4 0 0\n0.2 0 0\n0.75 0 0\n1.3 0 0\n")
    expect run_command("scan.xyz 1 0.5 --area 0,-1,10,1 --out sets")
      == CommandResult { stdout: "spacing-1.xyz: 2 points\nspacing-0.5.xyz: 3 points\n" }
    expect read_file("sets/spacing-0.5.xyz") == "0.2 0 0\n1.3 0 0\n0.75 0 0\n"
  })
}

test "an area can be cut from a whole site, whose counts are of all its points" with scenarios {
  a = "4\n0 0 0 0\n512099.8 5412090.0 84.0 99\n512100.4 5412090.0 84.0 17\n512120.3 5412100.0 84.0 18\n"
  b = "3\n512101.0 5412090.0 84.0 20\n512101.6 5412090.0 84.0 19\n512140.0 5412130.0 84.0 21\n"
  control = "Point,Northing,Easting,Elevation\n\"#12\",5412100.000,512120.000,84.000\n"
  area = "--area 512100,5412080,512150,5412120"
  markers = "--markers control.csv --marker-columns 3,2,4"
  with_tool(() => {
    write_file("a.pts", a)
    write_file("b.pts", b)
    write_file("control.csv", control)
    expect run_command("a.pts b.pts 1 {area} --highest-first 4 {markers} --out sets")
      == CommandResult { stdout: "spacing-1.xyz: 2 points\n" }
    expect read_file("sets/spacing-1.xyz")
      == "512120.000 5412100.000 84.000 0\n512101.0 5412090.0 84.0 20\n"
  })
}

test "chosen columns say which are the area's easting and northing" with scenarios {
  heading = "Point,Northing,Easting,Elevation\n"
  with_tool(() => {
    write_file("scan.csv", heading + "1,0,-15,7\n2,-15,0,7\n3,-2.5,-20,7\n#4,2,-12,7\n5,3,-12,7\n")
    expect run_command("scan.csv 1 --columns 3,2,4 --area -20,-2.5,-10,2.5 --out sets")
      == CommandResult { stdout: "spacing-1.xyz: 2 points\n" }
    expect read_file("sets/spacing-1.xyz") == heading + "1,0,-15,7\n3,-2.5,-20,7\n"
  })
}

test "an area that has no points is no error, either way" with scenarios {
  way = each(Way.all)
  with_tool(() => {
    write_file("scan.xyz", "0 0 0\n5 150 0\n" + way.stray())
    expect run_command("scan.xyz 2 1 --area 100,100,100,200 --out sets {way.option()}")
      == CommandResult { stdout: "spacing-2.xyz: 0 points\nspacing-1.xyz: 0 points\n" }
    expect read_file("sets/spacing-1.xyz") == ""
  })
}

test "a line outside the area is still checked, and counted" with scenarios {
  (scan, option, message) = each(
    ("1 1 0 5\n50 50 0\n2 2 0 6\n", "--lowest-first 4", "2: {no_priority}"),
    ("1 1 0\n50 50\n", "", "2: {too_few}"),
    ("1\n1 1 0\n50 50 0\n", "", "1: this line's count is 1, but the file has 2 points"),
  )
  with_tool(() => {
    write_file("scan.xyz", scan)
    expect run_command("scan.xyz 1 --area 0,0,10,10 {option} --out sets")
      == failure("scan.xyz:{message}")
  })
}

test "the opening, the markers' layout and a cut go by points outside the area too" with scenarios {
  last = each("60 60 0", stray.trim_end())
  with_tool(() => {
    write_file("scan", "# site\n50;50;0;7;7\n# footing\n2 2 0\n" + last)
    write_file("markers", "5 6 7\n")
    expect run_command("scan 1 --area 1,1,9,9 -m markers --marker-columns 1,2,3 -o sets")
      == CommandResult { stdout: "spacing-1.xyz: 2 points\n", stderr: cut_warning("scan") }
    expect read_file("sets/spacing-1.xyz") == "# site\n5;6;7;0;0\n2 2 0\n"
  })
}

test "a marker outside the area stays, and crowds the points inside, either way" with scenarios {
  (markers, way) = ("0.5 0 0 near\n900 900 0 far\n", each(Way.all))
  with_tool(() => {
    write_file("markers", markers)
    write_file("scan", row_of_five + way.stray())
    expect run_command("scan 1 --area 1,0,3,0 -m markers -o sets {way.option()}").exit_code == 0
    expect read_file("sets/spacing-1.xyz") == markers + "2 0 0 c\n3 0 0 d\n"
  })
}

test "an area's sets are the model's for the points inside it, either way" (
  marked: List<Sample>,
  scanned: List<Sample>,
  corners: Corners,
  way: Way,
) with scenarios {
  (markers, scan) = (model.entries(marked, "m"), model.entries(scanned, "s"))
  ordered = way.ordered(model.inside(scan, corners))
  with_tool(() => {
    write_file("markers", model.text_of(markers))
    write_file("scan", model.text_of(scan) + way.stray())
    result = run_command("scan 0.9 0.3 --area {corners.text()} -m markers -o sets {way.option()}")
    [coarse, fine] = model.sets(markers, ordered, [9, 3]) else panic("there are two gaps")
    expect result.stdout == summary_of(9, coarse.size, markers) + summary_of(3, fine.size, markers)
    expect read_file("sets/spacing-0.9.xyz") == model.text_of(coarse)
    expect read_file("sets/spacing-0.3.xyz") == model.text_of(fine)
  })
}

test "an area that takes in everything gives the same sets as none, either way" (
  scanned: List<Sample>,
  way: Way,
) with scenarios {
  scan = "x y z\n" + model.text_of(model.entries(scanned, "s")) + way.stray()
  command = "scan 0.9 0.3 {way.option()}"
  with_tool(() => {
    write_file("scan", scan)
    expected = run_command("{command} -o expected")
    expect expected.exit_code == 0
    expect run_command("{command} --area -4e9,-4e9,4e9,4e9 -o sets") == expected
    expect read_file("sets/spacing-0.3.xyz") == read_file("expected/spacing-0.3.xyz")
  })
}

test "bad input is reported, and nothing is saved" with scenarios {
  with_tool(() => {
    write_file("bad", "0 0 0\n1 2\n")
    expect run_command("bad 1 -o sets") == failure("bad:2: {too_few}")
    expect run_command("scan 1 -m bad -o sets") == failure("bad:2: {too_few}")
    expect run_command("scan 1 --highest-first 4 -o sets") == failure("scan:1: {no_priority}")
    expect run_command("missing 1 -o sets") == failure("missing: no such file or folder")
    expect read_file("sets/spacing-1.xyz") is none
  })
}

test "a line is kept if it's under the limit, and else refused, either way" with scenarios {
  (extra, ending) = (each(0, 1), each("", "\n"))
  (first, way) = each(("9 9 9\n", Way.quick), (stray, Way.plain_lowest_first))
  long = "0 0 0 ".pad_end(xyz.max_line_bytes - 1 + extra, 'x')
  with_tool(() => {
    write_file("scan", first + long + ending)
    result = run_command("scan 1 -o sets {way.option()}")
    if extra == 0 {
      expect read_file("sets/spacing-1.xyz") == first + long + "\n"
    } else {
      expect result == failure("scan:2: a line has to be under 1 MiB long")
    }
  })
}

test "nothing that's already there is replaced" with scenarios {
  with_tool(() => {
    expect run_command("scan 2 -o sets").exit_code == 0
    expect run_command("scan 1 -o sets") == failure("sets: it already exists")
    expect run_command("scan 1 -o scan") == failure("scan: it already exists")
    expect read_file("sets/spacing-1.xyz") is none
    expect read_file("scan") == row_of_five
  })
}

const team = 50

fn make_folder(path: Path, group: Int, mode: Int, user: Int? = none) {
  main_host()
    .run_function(
      () => {
        io.make_folders(path)
        file_details.chown(path, user, group)
        file_details.chmod(path, mode)
      } catch e {
        panic("{e}")
      }
    )
}

fn group_and_mode(path: Path) -> (Int, Int)? {
  found = try main_host()
    .run_function(() => file_details.metadata(path, follow: false) catch e { panic("{e}") })
  (found.group, found.mode)
}

test "a team's folder is still the team's, and so are the sets" with scenarios {
  with_tool(() => {
    make_folder("sets", team, 0o2770)
    expect run_command("scan 4 -o sets") == CommandResult { stdout: "spacing-4.xyz: 2 points\n" }
    expect group_and_mode("sets") == (team, 0o2770)
    expect group_and_mode("sets/spacing-4.xyz") == (team, 0o644)
  })
}

fn names_in(folder: Path) -> List<Text> {
  main_host().run_function(() => io.list_names(folder) catch e { panic("{e}") })
}

// Why a folder's group and permissions may not be kept.
type Obstacle = nothing | not_in_group | not_the_owner | no_writing | a_mount

test "a folder keeps its group and mode, and has the sets unless a new one is asked for" (
  obstacle: Obstacle,
  way: Way,
) with scenarios {
  group = if obstacle is :not_in_group { team } else { sim.one_of([0, team]) }
  mode = Sim.below(4) << 9 | (if obstacle is :no_writing { 0o500 } else { 0o700 }) | Sim.below(64)
  with_tool(() => {
    write_file("scan", row_of_five + way.stray())
    make_folder("sets", group, mode, user: if obstacle is :not_the_owner { 1000 } else { none })
    if obstacle is :a_mount { main_host().edit_disk(disk => disk.mount("sets")) }
    if obstacle is :not_in_group { FileControl.chown_in.answer_next(:failed(:denied)) }

    names = names_in(".")
    result = run_command("scan 4 -o sets {way.option()}")
    expect group_and_mode("sets") == (group, mode) and names_in(".") == names
    if obstacle is :nothing {
      expect result.exit_code == 0
      expect group_and_mode("sets/spacing-4.xyz")
        == (if mode & 0o2000 == 0 { 0 } else { group }, 0o644)
    } else {
      expect result == failure("sets: {not_kept}") and names_in("sets") == []
    }
  })
}

test "whatever fails, a team's folder stays the team's, with all the sets or none" with scenarios {
  with_tool(() => {
    make_folder("sets", team, 0o2770)
    check_all_or_nothing("scan 4 1 -o sets")
    expect group_and_mode("sets") == (team, 0o2770)
  })
}

test "a folder that's shared while the run goes on isn't replaced" with scenarios {
  is_there_first = each(false, true)
  with_tool(() => {
    if is_there_first { make_folder("sets", 0, 0o755) }
    run = scenarios.start_command("- 4 -o sets")
    scenarios.wait(1s)
    make_folder("sets", team, 0o2770)
    run.close_input()
    expect run.wait_for_exit(1m) == 1 and run.stderr() == "thin: sets: {not_kept}\n"
    expect group_and_mode("sets") == (team, 0o2770)
  })
}

test "a wrong command line exits with 2" with scenarios {
  with_tool(() => {
    for spacing in ["0", "-1", "1e-10", "5e9", "1,5", "1m"] {
      result = run_command("scan {spacing} -o sets")
      expect result.exit_code == 2 and result.stderr.contains("a spacing is a number")
    }

    expect run_command("scan -o sets").exit_code == 2
    expect run_command("scan 1 -o sets --lowest-first 0").exit_code == 2
    expect run_command("scan 1 -o sets --lowest-first 3 --highest-first 3").exit_code == 2
    expect run_command("scan 1").exit_code == 2
    for columns in ["1,2", "1,2,3,4", "0,1,2", "1,2,2", "x,y,z", "1,2,3 --columns 1,2,3"] {
      expect run_command("scan 1 -o sets --columns {columns}").exit_code == 2
    }

    for area in ["10,0,0,10", "0,10,10,0", "0,0,10", "0,0,10,5e9", "0,0,1,1 --area 0,0,1,1"] {
      result = run_command("scan 1 --area {area} --out sets")
      expect result.exit_code == 2 and result.stderr.contains("--area")
    }

    expect run_command("scan 1 -m a -m b -o sets").exit_code == 2
    expect run_command("scan 1 -o sets --marker-columns 1,2,3").exit_code == 2
    expect run_command("scan 1 -o sets -m scan --marker-columns 1,2,1").exit_code == 2
  })
}

// Returns what's saved of a scan that keeps every point, if the disk has this much room beyond
// that. The output and the temporary files share the disk.
fn saved_with_room(scan: Str, spare_bytes: Int) -> Text? {
  write_file("scan", scan)
  main_host().edit_disk(disk => disk.free_bytes = scan.size + spare_bytes)
  _ = run_command("scan 1 -o sets")
  read_file("sets/spacing-1.xyz")
}

test "temporary files don't take the room that the sets need" with scenarios {
  scan = List.filled_by(100, n => "{n} 0 0 kerb on the north side\n").join("")
  with_tool(() => { expect saved_with_room(scan, scan.size / 2) == scan })
}

test "in the order of its lines, a scan needs just the room that its sets take" (
  line_count: u8,
  note_bytes: u8,
  spare_percent: u8,
) with scenarios {
  scan = List.filled_by(line_count, n => "{n} 0 0 {"x".repeat(note_bytes)}\n").join("")
  with_tool(() => {
    expect saved_with_room(scan, scan.size * spare_percent / 100) == scan
  })
}

test "a disk that's too small for the sets is reported" with scenarios {
  with_tool(() => {
    main_host().edit_disk(disk => disk.free_bytes = row_of_five.size - 1)
    expect run_command("scan 1 -o sets") == failure("sets: the disk is full")
    expect read_file("sets/spacing-1.xyz") is none
  })
}

test "whatever fails, all the sets are saved or none is" with scenarios {
  with_tool(() => check_all_or_nothing("scan 4 1 -o sets"))
}

test "whatever fails with a priority or the plain way, all the sets are saved or none is"
    with scenarios {
  (scan, option) = each((row_of_five, "--highest-first 1"), (row_of_five + stray, ""))
  with_tool(() => {
    write_file("scan", scan)
    check_all_or_nothing("scan 4 1 -o sets {option}")
  })
}

test "two runs at once never mix their sets" with scenarios {
  with_tool(() => check_concurrent("scan 4 1 -o sets", "scan 3 1 -o sets", busy: ["busy"]))
}
