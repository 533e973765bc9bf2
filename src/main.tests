// The command line, and a run's first checks. The tests of each other subject are in scenes/.
import server/scenarios { CommandResult, read_file, run_command, write_file }
import ./scenes/helpers { Way, row_of_five, stray, with_tool }
import ./scenes/messages { failure, no_priority, too_few }

test "there's a set for each spacing, however they're ordered or written" with scenarios {
  with_tool(() => {
    expect run_command("scan 0.50 4 2 2.0 -o sets") == CommandResult {
      stdout: "spacing-4.xyz: 2 points\nspacing-2.xyz: 3 points\nspacing-0.5.xyz: 5 points\n",
    }

    expect read_file("sets/spacing-4.xyz") == "0 0 0 a\n4 0 0 e\n"
    expect read_file("sets/spacing-2.xyz") == "0 0 0 a\n4 0 0 e\n2 0 0 c\n"
    expect read_file("sets/spacing-0.5.xyz") == "0 0 0 a\n4 0 0 e\n2 0 0 c\n1 0 0 b\n3 0 0 d\n"
  })
}

test "a CSV's sets have its opening and its lines, and a second run leaves them" with scenarios {
  xs = ["0.1", "0.2", "0.3", "0.3999999996", "0.4999999994"]
  finer = "# EPSG:27700\nx;y;z\n0.1;0;0\n0.3;0;0\n0.2;0;0\n0.3999999996;0;0\n"
  with_tool(() => {
    write_file(
      "scan.csv",
      "\u{feff}# EPSG:27700\r\nx;y;z\r\n" + xs.map(x => "{x};0;0\r\n").join(""),
    )
    expect run_command("scan.csv 0.10 0.2 1e-1 --out sets")
      == CommandResult { stdout: "spacing-0.2.xyz: 2 points\nspacing-0.1.xyz: 4 points\n" }
    expect run_command("scan.csv 1 --out sets") == failure("sets: it already exists")
    expect read_file("sets/spacing-0.1.xyz") == finer
  })
}

test "the scan can come from standard input" with scenarios {
  with_tool(() => {
    expect run_command("- 4 2 -o sets", input: row_of_five).exit_code == 0
    expect read_file("sets/spacing-2.xyz") == "0 0 0 a\n4 0 0 e\n2 0 0 c\n"
    expect run_command("- 1 -o other", input: "1 2") == failure("standard input:1: {too_few}")
  })
}

test "the first word is a scan, and so are the others until a number" with scenarios {
  with_tool(() => {
    for n, name in ["7", "2.pts", "20270109120000.pts"] { write_file(name, "{n} 0 0\n") }
    expect run_command("7 2.pts - 20270109120000.pts 1 -o sets", input: "9 0 0\n").exit_code == 0
    expect read_file("sets/spacing-1.xyz") == "0 0 0\n1 0 0\n9 0 0\n2 0 0\n"
    for words in ["scan scan", "scan 1 scan", "scan 5e9 1", "- - 1", "scan - - 1", "- scan - 1"] {
      expect run_command("{words} -o other").exit_code == 2
    }

    expect run_command("scan lost 1 -o other") == failure("lost: no such file or folder")
  })
}

test "a later scan that's named by a number is written as a path" with scenarios {
  with_tool(() => {
    write_file("7", "0 0 0\n")
    write_file("2", "1 0 0\n5 0 0\n")
    expect run_command("7 ./2 2 --out sets")
      == CommandResult { stdout: "spacing-2.xyz: 2 points\n" }
    expect read_file("sets/spacing-2.xyz") == "0 0 0\n5 0 0\n"
  })
}

test "only one scan can be standard input" with scenarios {
  with_tool(() => {
    result = run_command("- scan - 1 --out sets", input: "5 0 0\n")
    expect result.exit_code == 2
      and result.stdout == ""
      and result.stderr.contains("standard input")
  })
}

test "bad input is reported, and nothing is saved" with scenarios {
  with_tool(() => {
    write_file("bad", "0 0 0\n1 2\n")
    expect run_command("bad 1 -o sets") == failure("bad:2: {too_few}")
    expect run_command("scan 1 -m bad -o sets") == failure("bad:2: {too_few}")
    expect run_command("scan 1 --highest-first 4 -o sets") == failure("scan:1: {no_priority}")
    expect run_command("missing 1 -o sets") == failure("missing: no such file or folder")
    expect read_file("sets/spacing-1.xyz") is none
  })
}

test "a line is kept if it's under the limit, and else refused, either way" with scenarios {
  (extra, ending) = (each(0, 1), each("", "\n"))
  (first, way) = each(("9 9 9\n", Way.quick), (stray, Way.plain_lowest_first))
  long = "0 0 0 ".pad_end(xyz.max_line_bytes - 1 + extra, 'x')
  with_tool(() => {
    write_file("scan", first + long + ending)
    result = run_command("scan 1 -o sets {way.option()}")
    if extra == 0 {
      expect read_file("sets/spacing-1.xyz") == first + long + "\n"
    } else {
      expect result == failure("scan:2: a line has to be under 1 MiB long")
    }
  })
}

test "a wrong command line exits with 2" with scenarios {
  with_tool(() => {
    for spacing in ["0", "-1", "1e-10", "5e9", "1,5", "1m"] {
      result = run_command("scan {spacing} -o sets")
      expect result.exit_code == 2 and result.stderr.contains("a spacing is a number")
    }

    expect run_command("scan -o sets").exit_code == 2
    expect run_command("scan 1 -o sets --lowest-first 0").exit_code == 2
    expect run_command("scan 1 -o sets --lowest-first 3 --highest-first 3").exit_code == 2
    expect run_command("scan 1").exit_code == 2
    for columns in ["1,2", "1,2,3,4", "0,1,2", "1,2,2", "x,y,z", "1,2,3 --columns 1,2,3"] {
      expect run_command("scan 1 -o sets --columns {columns}").exit_code == 2
    }

    for area in ["10,0,0,10", "0,10,10,0", "0,0,10", "0,0,10,5e9", "0,0,1,1 --area 0,0,1,1"] {
      result = run_command("scan 1 --area {area} --out sets")
      expect result.exit_code == 2 and result.stderr.contains("--area")
    }

    expect run_command("scan 1 -m a -m b -o sets").exit_code == 2
    expect run_command("scan 1 -o sets --marker-columns 1,2,3").exit_code == 2
    expect run_command("scan 1 -o sets -m scan --marker-columns 1,2,1").exit_code == 2
  })
}
