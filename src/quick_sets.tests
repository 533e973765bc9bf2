import io
import sim
import system { FakeDisk }
import tasks
import ./area { Area }
import ./fixtures { block_of, blocks_of, scan_of }
import ./model { Corners, Gap, Sample }
import ./packing { DoesNotFit }
import ./priority { Direction }
import ./slabs
import ./thinning { Thinner }

with Fs, Disk, FileInfo, FileControl = FakeDisk.new()

const tenth = 100_000_000

type Small = Int where 1 <= it <= 8

fn small_sizes(given: [Small; 6]) -> Sizes {
  Sizes {
    reading: packed_scan.Sizes {
      run_bytes: 40 * given[0],
      window_bytes: 20 * given[1],
      chunk_size: given[2],
      sorting: slabs.Sizes {
        slab_bits: 1 + given[3] % 3,
        sorted_size: given[4],
        chunk_size: given[2],
      },
    },
    gathering: gathering.Sizes {
      piece_bytes: 30 * given[3],
      window_bytes: 20 * given[1],
      portion_lines: given[4],
    },
    sieving: sieve.Sizes { batch_size: given[5], part_count: given[0], cell_room: given[1] },
  }
}

// Returns the text of each set. The spacings are in tenths.
fn chosen(
  markers: Str,
  scan: Str,
  gaps: [Gap],
  sizes: Sizes,
  priority: Priority? = none,
  area: Area? = none,
) -> List<Text> {
  choice = choose(
    scan_of(scan, area),
    [block_of(markers)],
    gaps.map(gap => gap * tenth),
    priority,
    ".",
    sizes,
  )
  List.filled_by(gaps.size, level => {
    var text = List<u8>()
    choice.lines.write(level, lines => text.extend(lines))
    expect text.count(byte => byte == '\n') == choice.counts[..level + 1].sum()
    markers + text.utf8_lossy()
  })
}

// With a direction, the points are ordered by their heights.
fn expect_models_sets(
  marked: [Sample],
  scanned: [Sample],
  direction: Direction?,
  any_gaps: [Gap],
  sizes: Sizes,
  corners: Corners? = none,
) {
  (markers, scan) = (model.entries(marked, "m"), model.entries(scanned, "s"))
  gaps = model.coarsest_first(any_gaps)
  priority = direction.map(way => Priority { column: 3, direction: way })
  if markers.is_empty() and scan.is_empty() {
    expect chosen("", "", gaps, sizes, priority) fails DoesNotFit {}
    return
  }

  sign = match direction {
    none => 0
    some(:lowest_first) => 1
    some(:highest_first) => -1
  }

  area = Area.read(corners?.text() else "")
  wanted = if corners is some(given) { model.inside(scan, given) } else { copy scan }
  ordered = wanted.sorted_by(entry => sign * entry.sample.z)
  expect chosen(model.text_of(markers), model.text_of(scan), gaps, sizes, priority, area)
    == model.sets(markers, ordered, gaps).map(set => model.text_of(set))
}

test "the sets are the model's, whatever the sizes" (
  marked: List<Sample>,
  scanned: List<Sample>,
  any_gaps: List<Gap>,
  sizes: [Small; 6],
) {
  expect_models_sets(marked, scanned, none, any_gaps, small_sizes(sizes))
}

test "the sets are the model's in the order of a column" (
  marked: List<Sample>,
  scanned: List<Sample>,
  direction: Direction,
  any_gaps: List<Gap>,
  sizes: [Small; 6],
) {
  expect_models_sets(marked, scanned, direction, any_gaps, small_sizes(sizes))
}

test "the sets are the model's in an area, even one that has no points" (
  marked: List<Sample>,
  scanned: List<Sample>,
  direction: Direction?,
  any_gaps: List<Gap>,
  sizes: [Small; 6],
  corners: Corners,
) {
  expect_models_sets(marked, scanned, direction, any_gaps, small_sizes(sizes), corners)
}

// Sloping ground with some plants, written as a scanner writes it.
fn any_ground(count: Size) -> Text {
  List
    .filled_by(count, _ => {
      (x, y) = (Sim.below(900), Sim.below(600))
      z = x / 8 - 50 + if Sim.below(10) == 0 { Sim.below(500) } else { Sim.below(5) }
      columns =
        [512_000_000 + x, 5_412_000_000 + y, z].map(length => (F64(length) / 1000.0).to_fixed(3))
      "{columns.join(" ")} {Sim.below(12) * 10} 97 116 45\n"
    })
    .join("")
}

test "the sets are those that the plain way makes" (sizes: [Small; 6]) {
  (markers, scan) = (any_ground(Sim.below(3)), any_ground(1 + Sim.below(100)))
  order = sim.one_of([
    none,
    Priority { column: 3, direction: :lowest_first },
    Priority { column: 4, direction: :highest_first },
  ])
  quick = chosen(markers, scan, [5, 2, 1], sim.one_of([Sizes {}, small_sizes(sizes)]), order)

  var file = scan_of(scan), thinner = Thinner.new(5 * tenth, [block_of(markers)])
  if order is some(column) {
    file = priority.sort(file, column, ".", priority.usual_run_bytes)
  }

  for level, gap in [5, 2, 1] {
    thinner.refine(gap * tenth)
    for block in blocks_of(file) { thinner.offer(block) }
    expect thinner.lines.utf8() == quick[level]
  }
}

test "lines are copied as they were written, and end with LF" {
  scan = "\u{feff}0 0 0 a\r\n# note\n\n  1.0 0 0\n0.5 0 0 é\n\u{feff}2,0,0" + each("", "\r", "\r\n")
  expect chosen("", scan, [10, 5], each(Sizes {}, small_sizes([1; 6])))[1]
    == "0 0 0 a\n  1.0 0 0\n2,0,0\n0.5 0 0 é\n"
}

test "a scan that changes before its lines are fetched is refused" {
  scan = scan_of("1 2 3\n4 5 6\n")
  packed = packed_scan.read(scan, [], none, ".", packed_scan.Sizes {})
  levels = sieve_levels(packed, [], [tenth], Sizes {})
  io.open_to_write("scan").resize(each(6, 13))
  expect Lines.gather(scan, packed, levels, ".", gathering.Sizes {}) fails io.Error {
    reason: :changed,
    ..,
  }
}

const row_of_forty = List.filled_by(40, n => "{n} 0 0\n").join("")

// Retains every point, overwrites the scan, and returns how many bytes are then fetched from it.
fn bytes_fetched_after(rewritten: [u8], sizes: gathering.Sizes) -> Int {
  scan = scan_of(row_of_forty)
  packed = packed_scan.read(scan, [], none, ".", packed_scan.Sizes {})
  levels = sieve_levels(packed, [], [50 * tenth, tenth], Sizes {})
  _ = tasks.sleep(2s)
  io.open_to_write("scan").write_at(0, rewritten)
  before = Disk.write_at.calls.size
  expect Lines.gather(scan, packed, levels, ".", sizes) fails io.Error { reason: :changed, .. }
  Disk.write_at.calls[before..].sum(call => call.args.data.size)
}

test "a scan that's overwritten with zeros isn't fetched again for each of its lines" {
  zeros = List.filled(row_of_forty.size, u8(0))
  expect bytes_fetched_after(zeros, gathering.Sizes {}) <= row_of_forty.size + 1
}

// Each stroke has a start, a length and a byte. A last line without an ending is given one.
test "however a scan is overwritten, no more is fetched than it holds" (
  strokes: List<(u8, u8, u8)>,
  window_bytes: u8,
) {
  var rewritten = copy row_of_forty.bytes
  for (start, length, byte) in strokes {
    rewritten[start..min(Int(start) + length, rewritten.size)].fill(byte)
  }

  sizes = gathering.Sizes { window_bytes: Int(window_bytes) + 1 }
  expect bytes_fetched_after(rewritten, sizes) <= row_of_forty.size + 1
}
