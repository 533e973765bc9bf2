// Makes the sets, the quick way or the plain way, and adds them to a draft of the output folder.
import cores
import file_trees { TreeWriter }
import io
import ./decimal
import ./geometry { Spacing }
import ./joined_scan { Scan }
import ./packing { DoesNotFit }
import ./point_file { LongLine, usual_piece_bytes }
import ./priority { Priority }
import ./quick_sets { Choice }
import ./thinning { Thinner }
import ./xyz { Block }

// Coarsest first.
pub type Spacings = List<Spacing> where it.size > 0 and every n in 1..it.size { it[n - 1] > it[n] }

pub fn file_name(spacing: Spacing) -> Text { "spacing-{decimal.format(spacing)}.xyz" }

// Returns none if the scan can't be packed, or there's no room for that. The plain way then either
// manages, or meets the same trouble and reports it, with the number of a bad line.
pub fn choose_quickly(
  scan: Scan,
  markers: [Block],
  spacings: Spacings,
  order: Priority?,
) -> Choice? {
  quick_sets.choose(
    scan,
    markers,
    spacings,
    order,
    io.temp_folder(),
    quick_sets.Sizes.for_cores(cores.count()),
  ) catch failure {
    // Each kind is named, so that a new one isn't hidden without anyone choosing that.
    match failure {
      DoesNotFit(_) | LongLine(_) | io.Error(_) => none
    }
  }
}

// Returns the size of each set.
pub fn add_chosen(
  edit tree: TreeWriter,
  preamble: [u8],
  markers: [Block],
  spacings: Spacings,
  choice: Choice,
) -> List<Size> {
  var opening = copy preamble
  var count = markers.sum(block => block.rows.size)
  var counts = List<Size>()
  for block in markers {
    for row in block.rows { opening.extend(concat([block.line(row), "\n"])) }
  }

  for level, spacing in spacings {
    tree.add_file(file_name(spacing), fill: add => {
      add(opening)
      choice.lines.write(level, add)
    })

    count += choice.counts[level]
    counts.push(count)
  }

  counts
}

// The plain way works for any scan. Returns the size of each set.
pub fn add_plainly(
  edit tree: TreeWriter,
  scan: Scan,
  markers: [Block],
  spacings: Spacings,
  order: Priority?,
) -> List<Size> {
  column = order else return thin_and_add(edit tree, scan, markers, spacings)
  sorted = priority.sort(scan, column, io.temp_folder(), priority.usual_run_bytes)
  thin_and_add(edit tree, sorted, markers, spacings)
}

// Takes the points in the order of their lines, in one pass over the text for each set.
fn thin_and_add(
  edit tree: TreeWriter,
  scan: Scan,
  markers: [Block],
  spacings: Spacings,
) -> List<Size> {
  var thinner = Thinner.new(spacings[0], markers), counts = List<Size>()
  for spacing in spacings {
    thinner.refine(spacing)
    thinner = offer_scan(thinner, scan)
    tree.add_file(file_name(spacing), fill: add => {
      add(scan.preamble)
      add(thinner.lines)
    })

    counts.push(thinner.point_count())
  }

  counts
}

fn offer_scan(take initial: Thinner, scan: Scan) -> Thinner {
  scan.fold(
    usual_piece_bytes,
    initial,
    (take block) => block.within(scan.area),
    (edit thinner, take block) => thinner.offer(block),
  )
}
