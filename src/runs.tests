import ./fixtures { disk_with_temp_folder }

with Fs, Disk, FileInfo, FileControl = disk_with_temp_folder()

// There are few of these, so that many lines tie. One has newlines among its bytes.
table Key  | value: Int {
  lowest   | Int.min_value()
  negative | -1
  newlines | 0x0a0a_0a0a_0a0a_0a0a
  highest  | Int.max_value()
}

type FanIn = Int where 2 <= it <= 4
type BufferBytes = Int where 1 <= it <= 40

test "the lines come out as a stable sort leaves them" (
  keys_of_runs: List<List<Key>>,
  fan_in: FanIn,
  buffer_bytes: BufferBytes,
) {
  var runs = Runs.new("/tmp"), all = List<(Int, Text)>()
  for keys in keys_of_runs {
    var run = List<u8>()
    for key in keys.map(key => key.value).sorted() {
      line = "{all.size}{"-".repeat(all.size % 7)}"
      add_record(edit run, key, line)
      all.push((key, "{line}\n"))
    }

    runs.add(run)
  }

  lines = runs.into_sorted_lines(Limits { fan_in, buffer_bytes }).read_all()
  expect lines.utf8() == all.sorted_by(entry => entry.0).map(entry => entry.1).join("")
  expect io.list_names("/tmp") == ["other"]
}

test "many runs are merged in several rounds" {
  var runs = Runs.new("/tmp")
  for n in reverse 0..20 {
    var run = List<u8>()
    add_record(edit run, n / 2, "{n}")
    runs.add(run)
  }

  expect runs.into_sorted_lines(Limits { fan_in: 2 }).read_all().utf8_lossy().lines().join(" ")
    == "1 0 3 2 5 4 7 6 9 8 11 10 13 12 15 14 17 16 19 18"
}
