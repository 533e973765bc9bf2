// Whole runs on generated scans, compared with the slow model.
import server/scenarios { CommandResult, read_file, run_command, write_file }
import ../model { Corners, Entry, Gap, Sample }
import ./helpers { Way, stray, with_tool }
import ./messages { empty_warning }

test "the saved sets are the model's" (
  marked: List<Sample>,
  scanned: List<Sample>,
  given: (Gap, Gap, Gap),
) with scenarios {
  (markers, scan) = (model.entries(marked, "m"), model.entries(scanned, "s"))
  gaps = model.coarsest_first([given.0, given.1, given.2])
  with_tool(() => {
    write_file("markers", model.text_of(markers))
    write_file("scan", model.text_of(scan))
    spacings = "{given.0}e-1 {given.1}e-1 {given.2}e-1"
    expect run_command("scan {spacings} -m markers -o sets").exit_code == 0
    for level, set in model.sets(markers, scan, gaps) {
      expect read_file("sets/spacing-{F64(gaps[level]) / 10.0}.xyz") == model.text_of(set)
    }
  })
}

type PlainWay = Way where it.has_stray

test "a scan that can't be packed gets the model's sets" (
  scanned: List<Sample>,
  gap: Gap,
  way: PlainWay,
) with scenarios {
  scan = model.entries(scanned, "s")
  with_tool(() => {
    write_file("scan", stray + model.text_of(scan))
    expect run_command("scan {gap}e-1 -o sets {way.option()}").exit_code == 0
    expect read_file("sets/spacing-{F64(gap) / 10.0}.xyz")
      == stray + model.text_of(model.sets([], way.ordered(scan), [gap])[0])
  })
}

fn summary_of(gap: Gap, point_count: Size, markers: [Entry]) -> Text {
  crowded = List
    .filled_by(markers.size, at => at)
    .count(at => markers[..at].any(earlier => model.is_within(earlier, markers[at], gap)))
  note = match crowded {
    0 => ""
    1 => " (1 marker crowds an earlier one)"
    else => " ({crowded} markers crowd an earlier one)"
  }

  "spacing-{F64(gap) / 10.0}.xyz: {point_count.with_noun("point", "points")}{note}\n"
}

test "either way, each set has the heading and the markers, and the summary is the model's" (
  marked: List<Sample>,
  scanned: List<Sample>,
  way: Way,
) with scenarios {
  (markers, scan) = (model.entries(marked, "m"), model.entries(scanned, "s"))
  heading = "# site\nx y z\n"
  gaps: List<Gap> = [12, 9, 6, 3, 1]
  with_tool(() => {
    write_file("markers", model.text_of(markers))
    write_file("scan", heading + way.stray() + model.text_of(scan))
    result = run_command("scan 1.2 0.9 0.6 0.3 0.1 -m markers -o sets {way.option()}")
    var summary = ""
    for level, set in model.sets(markers, way.ordered(scan), gaps) {
      summary += summary_of(gaps[level], set.size + Int(way.has_stray), markers)
      expect read_file("sets/spacing-{F64(gaps[level]) / 10.0}.xyz")
        == heading + model.text_of(markers) + way.stray() + model.text_of(set[markers.size..])
    }

    warnings = empty_warning("markers").repeat(Int(markers.is_empty()))
      + empty_warning("scan").repeat(Int(scan.is_empty() and not way.has_stray))
    expect result == CommandResult { stdout: summary, stderr: warnings }
  })
}

test "an area's sets are the model's for the points inside it, either way" (
  marked: List<Sample>,
  scanned: List<Sample>,
  corners: Corners,
  way: Way,
) with scenarios {
  (markers, scan) = (model.entries(marked, "m"), model.entries(scanned, "s"))
  ordered = way.ordered(model.inside(scan, corners))
  with_tool(() => {
    write_file("markers", model.text_of(markers))
    write_file("scan", model.text_of(scan) + way.stray())
    result = run_command("scan 0.9 0.3 --area {corners.text()} -m markers -o sets {way.option()}")
    [coarse, fine] = model.sets(markers, ordered, [9, 3]) else panic("there are two gaps")
    expect result.stdout == summary_of(9, coarse.size, markers) + summary_of(3, fine.size, markers)
    expect read_file("sets/spacing-0.9.xyz") == model.text_of(coarse)
    expect read_file("sets/spacing-0.3.xyz") == model.text_of(fine)
  })
}
