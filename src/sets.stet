// Makes the sets, and saves them in a new folder.
import cores
import error
import file_trees { TreeWriter }
import io
import ./decimal
import ./geometry { Spacing }
import ./joined_scan { Scan }
import ./markers { Markers }
import ./output_folder
import ./packing { DoesNotFit }
import ./point_file { LongLine, usual_piece_bytes }
import ./priority { Priority }
import ./quick_sets { Choice }
import ./thinning { Thinner }
import ./xyz { Block }

// The status of an error.Error.
const disk_is_full = 507

// Coarsest first.
pub type Spacings = List<Spacing> where it.size > 0 and every n in 1..it.size { it[n - 1] > it[n] }

pub data SavedSet { spacing: Spacing, point_count: Size, crowded_markers: Size }

pub fn file_name(spacing: Spacing) -> Text { "spacing-{decimal.format(spacing)}.xyz" }

// `open_scan` can take minutes on a pipe, so it isn't called until the folder's name is known to be
// free.
pub fn save<E>(
  folder: Path,
  take given: Markers,
  spacings: Spacings,
  order: Priority?,
  open_scan: fn(Markers) -> Scan fails E,
) -> List<SavedSet> {
  // The quick way's temporary files may take room that the sets need. Without a priority, the plain
  // way has none, so the scan is kept for it to have a try.
  var to_retry: Scan? = none, markers = given
  counts = output_folder.save(folder, (edit tree) => {
    scan = open_scan(markers)
    markers.lay_out_like(scan)
    if choose_quickly(scan, markers.blocks, spacings, order) is some(choice) {
      preamble = copy scan.preamble
      if order is none { to_retry = scan }
      add_chosen(edit tree, preamble, markers.blocks, spacings, choice)
    } else if order is some(column) {
      sorted = priority.sort(scan, column, io.temp_folder(), priority.usual_run_bytes)
      thin_and_add(edit tree, sorted, markers.blocks, spacings)
    } else {
      thin_and_add(edit tree, scan, markers.blocks, spacings)
    }
  }) catch error.Error(failure) {
    if failure.status != disk_is_full { fail failure }
    scan = to_retry else fail failure
    output_folder.save(
      folder,
      (edit tree) => thin_and_add(edit tree, scan, markers.blocks, spacings),
    )
  }

  List.filled_by(spacings.size, level => SavedSet {
    spacing: spacings[level],
    point_count: counts[level],
    crowded_markers: thinning.count_crowded(markers.blocks, spacings[level]),
  })
}

// Returns none if the scan can't be packed, or there's no room for that. The plain way then either
// manages, or meets the same trouble and reports it, with the number of a bad line.
fn choose_quickly(scan: Scan, markers: [Block], spacings: Spacings, order: Priority?) -> Choice? {
  quick_sets.choose(
    scan,
    markers,
    spacings,
    order,
    io.temp_folder(),
    quick_sets.Sizes.for_cores(cores.count()),
  ) catch failure {
    // Each kind is named, so that a new one isn't hidden without anyone choosing that.
    match failure {
      DoesNotFit(_) | LongLine(_) | io.Error(_) => none
    }
  }
}

// Returns the size of each set.
fn add_chosen(
  edit tree: TreeWriter,
  preamble: [u8],
  markers: [Block],
  spacings: Spacings,
  choice: Choice,
) -> List<Size> {
  var opening = copy preamble
  var count = markers.sum(block => block.rows.size)
  var counts = List<Size>()
  for block in markers {
    for row in block.rows { opening.extend(concat([block.line(row), "\n"])) }
  }

  for level, spacing in spacings {
    tree.add_file(file_name(spacing), fill: add => {
      add(opening)
      choice.lines.write(level, add)
    })

    count += choice.counts[level]
    counts.push(count)
  }

  counts
}

// The plain way, for any scan, makes a pass over its text for each set. Returns their sizes.
fn thin_and_add(
  edit tree: TreeWriter,
  scan: Scan,
  markers: [Block],
  spacings: Spacings,
) -> List<Size> {
  var thinner = Thinner.new(spacings[0]), counts = List<Size>()
  for block in markers { thinner.mark(block) }
  for spacing in spacings {
    thinner.refine(spacing)
    thinner = offer_scan(thinner, scan)
    tree.add_file(file_name(spacing), fill: add => {
      add(scan.preamble)
      add(thinner.lines)
    })

    counts.push(thinner.point_count())
  }

  counts
}

fn offer_scan(take initial: Thinner, scan: Scan) -> Thinner {
  scan.fold(
    usual_piece_bytes,
    initial,
    (take block) => block.within(scan.area),
    (edit thinner, take block) => thinner.offer(block),
  )
}
