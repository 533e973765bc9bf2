// Puts a scan's points in the order of one of its columns.
import ./area { Area }
import ./joined_scan { Scan }
import ./runs { Runs }
import ./xyz { Block, Column }

pub type Direction = highest_first | lowest_first
pub data Priority { column: Column, direction: Direction }

// How much of the scan each core sorts in memory at a time.
pub const usual_run_bytes = 4 * 1024 * 1024

data Ranked { key: Int, row: Size }

// Returns a sorted copy of the scan's area, in a temporary file in `folder`. Ties keep the scan's
// order.
pub fn sort(scan: Scan, priority: Priority, folder: Path, run_bytes: Size) -> Scan {
  unmerged = scan.fold(
    run_bytes,
    Runs.new(folder),
    block => sorted_run(block, priority, scan.area),
    (edit all, take run) => all.add(run),
  )

  scan.reordered(unmerged.into_sorted_lines(runs.Limits {}))
}

fn sorted_run(block: Block, priority: Priority, area: Area?) -> List<u8> {
  var ranked = List<Ranked>()
  for at, row in block.rows {
    // Even a point that's outside the area has to have a priority.
    key = key_of(block.number_in(row, priority.column), priority.direction)
    if area is some(wanted) and not wanted.has(row.point) { continue }
    ranked.push(Ranked { key, row: at })
  }

  ranked.sort_by_int(each => each.key)

  var run = List<u8>()
  for each in ranked {
    runs.add_record(edit run, each.key, block.line(block.rows[each.row]))
  }

  run
}

// Returns a key that's lower for the values that come first. A float's bits rise with its size, and
// leaving out its sign bit makes 0 and -0 tie.
fn key_of(value: F64, direction: Direction) -> Int {
  size = Int(value.bits() & 0x7fff_ffff_ffff_ffff)
  if (value < 0.0) == (direction is :lowest_first) { -size } else { size }
}

pub proof fn keys_follow_values(a: F64, b: F64) {
  require not a.is_nan(), not b.is_nan()

  claim (key_of(a, :lowest_first) < key_of(b, :lowest_first)) == (a < b)
  claim (key_of(a, :highest_first) < key_of(b, :highest_first)) == (a > b)
}
