// The output folder: its permissions, full disks, crashes and two runs at once.
import file_details
import io
import sim
import server/scenarios {
  CommandResult, check_all_or_nothing, check_concurrent, main_host, read_file, run_command,
  write_file,
}
import ./helpers { Way, row_of_five, stray, with_tool }
import ./messages { cut_warning, failure, not_kept }

test "nothing that's already there is replaced" with scenarios {
  with_tool(() => {
    expect run_command("scan 2 -o sets").exit_code == 0
    expect run_command("scan 1 -o sets") == failure("sets: it already exists")
    expect run_command("scan 1 -o scan") == failure("scan: it already exists")
    expect read_file("sets/spacing-1.xyz") is none
    expect read_file("scan") == row_of_five
  })
}

test "the folder's name is checked after the markers are read, and before a scan" with scenarios {
  with_tool(() => {
    expect run_command("scan 1 -m lost -o scan") == failure("lost: no such file or folder")
    expect run_command("lost 1 -o scan") == failure("scan: it already exists")
  })
}

const team = 50

fn make_folder(path: Path, group: Int, mode: Int, user: Int? = none) {
  main_host()
    .run_function(
      () => {
        io.make_folders(path)
        file_details.chown(path, user, group)
        file_details.chmod(path, mode)
      } catch e {
        panic("{e}")
      }
    )
}

fn group_and_mode(path: Path) -> (Int, Int)? {
  found = try main_host()
    .run_function(() => file_details.metadata(path, follow: false) catch e { panic("{e}") })
  (found.group, found.mode)
}

test "a team's folder is still the team's, and so are the sets" with scenarios {
  with_tool(() => {
    make_folder("sets", team, 0o2770)
    expect run_command("scan 4 -o sets") == CommandResult { stdout: "spacing-4.xyz: 2 points\n" }
    expect group_and_mode("sets") == (team, 0o2770)
    expect group_and_mode("sets/spacing-4.xyz") == (team, 0o644)
  })
}

fn names_in(folder: Path) -> List<Text> {
  main_host().run_function(() => io.list_names(folder) catch e { panic("{e}") })
}

// Why a folder's group and permissions may not be kept.
type Obstacle = nothing | not_in_group | not_the_owner | no_writing | a_mount

test "a folder keeps its group and mode, and has the sets unless a new one is asked for" (
  obstacle: Obstacle,
  way: Way,
) with scenarios {
  group = if obstacle is :not_in_group { team } else { sim.one_of([0, team]) }
  mode = Sim.below(4) << 9 | (if obstacle is :no_writing { 0o500 } else { 0o700 }) | Sim.below(64)
  with_tool(() => {
    write_file("scan", row_of_five + way.stray())
    make_folder("sets", group, mode, user: if obstacle is :not_the_owner { 1000 } else { none })
    if obstacle is :a_mount { main_host().edit_disk(disk => disk.mount("sets")) }
    if obstacle is :not_in_group { FileControl.chown_in.answer_next(:failed(:denied)) }

    names = names_in(".")
    result = run_command("scan 4 -o sets {way.option()}")
    expect group_and_mode("sets") == (group, mode) and names_in(".") == names
    if obstacle is :nothing {
      expect result.exit_code == 0
      expect group_and_mode("sets/spacing-4.xyz")
        == (if mode & 0o2000 == 0 { 0 } else { group }, 0o644)
    } else {
      expect result == failure("sets: {not_kept}") and names_in("sets") == []
    }
  })
}

test "whatever fails, a team's folder stays the team's, with all the sets or none" with scenarios {
  with_tool(() => {
    make_folder("sets", team, 0o2770)
    check_all_or_nothing("scan 4 1 -o sets")
    expect group_and_mode("sets") == (team, 0o2770)
  })
}

test "a folder that's shared while the run goes on isn't replaced" with scenarios {
  is_there_first = each(false, true)
  with_tool(() => {
    if is_there_first { make_folder("sets", 0, 0o755) }
    run = scenarios.start_command("- 4 -o sets")
    scenarios.wait(1s)
    make_folder("sets", team, 0o2770)
    run.close_input()
    expect run.wait_for_exit(1m) == 1 and run.stderr() == "thin: sets: {not_kept}\n"
    expect group_and_mode("sets") == (team, 0o2770)
  })
}

// Returns what's saved of a scan that keeps every point, if the disk has this much room beyond
// that. The output and the temporary files share the disk.
fn saved_with_room(scan: Str, spare_bytes: Int) -> Text? {
  write_file("scan", scan)
  main_host().edit_disk(disk => disk.free_bytes = scan.size + spare_bytes)
  _ = run_command("scan 1 -o sets")
  read_file("sets/spacing-1.xyz")
}

test "temporary files don't take the room that the sets need" with scenarios {
  scan = List.filled_by(100, n => "{n} 0 0 kerb on the north side\n").join("")
  with_tool(() => { expect saved_with_room(scan, scan.size / 2) == scan })
}

test "in the order of its lines, a scan needs just the room that its sets take" (
  line_count: u8,
  note_bytes: u8,
  spare_percent: u8,
) with scenarios {
  scan = List.filled_by(line_count, n => "{n} 0 0 {"x".repeat(note_bytes)}\n").join("")
  with_tool(() => {
    expect saved_with_room(scan, scan.size * spare_percent / 100) == scan
  })
}

test "a second try after a full disk has the piped scan, its warning and the markers"
    with scenarios {
  scan = List.filled_by(100, n => "{n} 0 0 kerb on the north side").join("\n")
  with_tool(() => {
    write_file("markers", "7,-5,0,0\n")
    main_host().edit_disk(disk => disk.free_bytes = 2 * scan.size + scan.size / 2)
    expect run_command("- 1 -m markers --marker-columns 2,3,4 -o sets", input: scan)
      == CommandResult {
        stdout: "spacing-1.xyz: 101 points\n",
        stderr: cut_warning("standard input"),
      }

    expect read_file("sets/spacing-1.xyz") == "-5 0 0 0 0 0 0 0\n{scan}\n"
  })
}

test "a disk that's too small for the sets is reported" with scenarios {
  with_tool(() => {
    main_host().edit_disk(disk => disk.free_bytes = row_of_five.size - 1)
    expect run_command("scan 1 -o sets") == failure("sets: the disk is full")
    expect read_file("sets/spacing-1.xyz") is none
  })
}

test "whatever fails, all the sets are saved or none is" with scenarios {
  with_tool(() => check_all_or_nothing("scan 4 1 -o sets"))
}

test "whatever fails with a priority or the plain way, all the sets are saved or none is"
    with scenarios {
  (scan, option) = each((row_of_five, "--highest-first 1"), (row_of_five + stray, ""))
  with_tool(() => {
    write_file("scan", scan)
    check_all_or_nothing("scan 4 1 -o sets {option}")
  })
}

test "two runs at once never mix their sets" with scenarios {
  with_tool(() => check_concurrent("scan 4 1 -o sets", "scan 3 1 -o sets", busy: ["busy"]))
}
