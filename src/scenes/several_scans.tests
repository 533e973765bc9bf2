// Scans in several files, and the counts that those may start with.
import server/scenarios { CommandResult, read_file, run_command, write_file }
import ../model { Sample }
import ../xyz
import ./generators { write_split }
import ./helpers { Way, with_tool }
import ./messages { cut_warning, failure, too_few }

test "several scans are thinned as though joined, and no line runs into the next" with scenarios {
  with_tool(() => {
    write_file("west.xyz", "0.8 0 0")
    write_file("east.xyz", "0 0 0\n1.6 0 0\n5 0 0\n")
    expect run_command("west.xyz east.xyz 1 0.5 --out sets") == CommandResult {
      stdout: "spacing-1.xyz: 2 points\nspacing-0.5.xyz: 4 points\n",
      stderr: cut_warning("west.xyz"),
    }

    expect read_file("sets/spacing-0.5.xyz") == "0.8 0 0\n5 0 0\n0 0 0\n1.6 0 0\n"
  })
}

test "a message has its line's own file and number, either way" with scenarios {
  way = each(Way.all)
  with_tool(() => {
    write_file("first", way.stray() + "1 2 3")
    write_file("bad", "0 0 0\n1 2\n")
    expect run_command("first scan bad - 1 -o sets {way.option()}", input: "1\n2\n")
      == failure("bad:2: {too_few}")
  })
}

test "a first line that's just digits is a count, and isn't copied" with scenarios {
  piped = "5\n0 0 0 7\n1.6 0 0 7\n# second sweep\n10.8 0 0 9\n11.6 0 0 5\n0.8 0 0 1\n"
  count = each("2", "\u{feff} \t002 ")
  with_tool(() => {
    write_file("a.pts", "{count}\r\n10 0 0 5\r\n0.8 0 0 7\r\n")
    expect run_command("a.pts - 1 --highest-first 4 --out sets", input: piped)
      == CommandResult { stdout: "spacing-1.xyz: 2 points\n" }
    expect read_file("sets/spacing-1.xyz") == "10.8 0 0 9\n0.8 0 0 7\n"
  })
}

test "a file with more or fewer points than its count is refused, either way" with scenarios {
  count = each("0", "1", "3", "18446744073709551618")
  way = each(Way.all)
  with_tool(() => {
    write_file("a.pts", "2\n0 0 0\n5 0 0\n")
    write_file("b.pts", "{count}\n10 0 0\n# note\n15 0 0\n")
    write_file("c.pts", "0 0 0\n" + way.stray())
    expect run_command("a.pts b.pts c.pts 1 -o sets {way.option()}")
      == failure("b.pts:1: this line's count is {count}, but the file has 2 points")
    expect read_file("sets/spacing-1.xyz") is none
  })
}

test "one file's extra point doesn't make up for one that another lacks" with scenarios {
  with_tool(() => {
    write_file("a.pts", "0\n0 0 0\n")
    write_file("b.pts", "1")
    expect run_command("a.pts b.pts 1 -o sets")
      == failure("a.pts:1: this line's count is 0, but the file has 1 point")
    expect run_command("scan b.pts 1 -o sets")
      == failure("b.pts:1: this line's count is 1, but the file has 0 points")
  })
}

test "a lone number is refused unless it's just digits on a scan's first line" with scenarios {
  (text, message) = each(
    ("\n1\n0 0 0\n", "2: {too_few}"),
    ("1\n0 0 0\n1\n5 0 0\n", "3: {too_few}"),
    ("+1\n0 0 0\n", "1: {too_few}"),
    ("1.0\n0 0 0\n", "1: {too_few}"),
    ("1\r0 0 0\r", "1: lines have to end with LF or CR LF, and not with CR alone"),
    ("0".repeat(xyz.max_line_bytes) + "\n", "1: {too_few}"),
  )
  with_tool(() => {
    write_file("a.pts", text)
    write_file("markers", "1\n0 0 0\n")
    expect run_command("a.pts 1 -o sets") == failure("a.pts:{message}")
    expect run_command("scan 1 -m markers -o sets") == failure("markers:1: {too_few}")
  })
}

test "splitting a scan between lines never changes its sets, either way" (
  scanned: List<Sample>,
  way: Way,
) with scenarios {
  whole = "# site\nx y z\n" + model.text_of(model.entries(scanned, "s")) + "# end\n" + way.stray()
  options = "0.9 0.3 {way.option()}"
  with_tool(() => {
    write_file("scan", whole)
    expected = run_command("scan {options} -o expected")
    names = write_split(whole.lines().map(line => "{line}"))
    expect expected.exit_code == 0
    expect run_command("{names} {options} -o sets").stdout == expected.stdout
    expect read_file("sets/spacing-0.3.xyz") == read_file("expected/spacing-0.3.xyz")
  })
}
