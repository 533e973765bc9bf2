import ./fixtures { block_of }
import ./model { Entry, Gap, Sample }

const tenth = 100_000_000

// Returns the text of each set. The spacings are in tenths.
fn thin(markers: Str, scan: Str, gaps: [Gap]) -> List<Text> {
  var thinner = Thinner.new(12 * tenth, [block_of(markers)]), sets = List<Text>()
  for gap in gaps {
    thinner.refine(gap * tenth)
    thinner.offer(block_of(scan))
    sets.push(thinner.lines.utf8_lossy())
    expect thinner.point_count() == thinner.lines.count(byte => byte == '\n')
  }

  sets
}

test "points that are written one spacing apart all stay" {
  scan = "0.1 0 0\n0.2 0 0\n0.3 0 0\n5412345.6 0 0\n5412345.7 0 0\n"
  expect thin("", scan, [1]) == [scan]
}

test "a point that was dropped doesn't crowd out another" {
  expect thin("", "0 0 0\n0.6 0 0\n1.2 0 0\n", [10]) == ["0 0 0\n1.2 0 0\n"]
}

test "a coarse set's point beats an earlier one that only a finer set has room for" {
  expect thin("", "0 0 0\n0.9 0 0\n1 0 0\n0.5 0 0\n", [10, 5])
    == ["0 0 0\n1 0 0\n", "0 0 0\n1 0 0\n0.5 0 0\n"]
}

test "crowded markers all stay, and the scan gives way to them" {
  markers = "0 0 0 a\n0 0 0 b\n0.1 0 0 c\n"
  expect thin(markers, "1 0 0\n0 0 0\n1.1 0 0\n", [10]) == [markers + "1.1 0 0\n"]
}

test "the sets are the model's" (marked: List<Sample>, scanned: List<Sample>, any_gaps: List<Gap>) {
  (markers, scan) = (model.entries(marked, "m"), model.entries(scanned, "s"))
  gaps = model.coarsest_first(any_gaps)
  expect thin(model.text_of(markers), model.text_of(scan), gaps)
    == model.sets(markers, scan, gaps).map(set => model.text_of(set))
}

test "the sets are the model's with more markers than a cell has room for" (
  corner: Sample,
  scanned: List<Sample>,
  any_gaps: List<Gap>,
) {
  slab = List.filled_by(150, n => Sample { ..corner, x: n % 10, y: n / 10 % 3 })
  (markers, scan) = (model.entries(slab, "m"), model.entries(scanned, "s"))
  gaps = model.coarsest_first(any_gaps).first_items(3)
  expect thin(model.text_of(markers), model.text_of(scan), gaps)
    == model.sets(markers, scan, gaps).map(set => model.text_of(set))
}

test "leaving out the crowded rows first changes nothing" (
  marked: List<Sample>,
  scanned: List<Sample>,
  gap: Gap,
  are_in_tree: Bool,
) {
  (markers, scan) = (model.entries(marked, "m"), model.entries(scanned, "s"))
  marker_block = block_of(model.text_of(markers))
  var thinner = Thinner.new(gap * tenth, [marker_block])
  if are_in_tree {
    thinner.hash = SpatialHash.new(gap * tenth)
    thinner.tree = BoxTree.of(marker_block.rows.map(row => row.point))
  }

  block = block_of(model.text_of(scan))
  thinner.offer_rows(block, thinner.uncrowded(block.rows))
  expect thinner.lines.utf8() == model.text_of(model.sets(markers, scan, [gap])[0])
}

test "a sweep isn't scattered, and jumps are" {
  grid = Grid.new(tenth)
  expect not is_scattered(block_of("0 0 0\n0.1 0 0\n0.2 0 0\n").rows, grid)
  expect is_scattered(block_of("0 0 0\n0 50 0\n20 0 0\n").rows, grid)
}

// This looks only at the sets, and not at how they ought to be chosen.
test "the spec's promises hold" (marked: List<Sample>, scanned: List<Sample>, any_gaps: List<Gap>) {
  (markers, scan) = (model.entries(marked, "m"), model.entries(scanned, "s"))
  gaps = model.coarsest_first(any_gaps)
  var coarser = List<Entry>()
  for level, text in thin(model.text_of(markers), model.text_of(scan), gaps) {
    kept = (markers + scan).filter(entry => text.lines().has(model.text_of([entry]).trim()))
    expect kept.size == text.lines().size
    expect (markers + coarser).all(entry => kept.has(entry))
    for entry in scan {
      is_crowded = kept.any(other => other != entry and model.is_within(entry, other, gaps[level]))
      expect kept.has(entry) == not is_crowded
    }

    coarser = kept
  }
}
