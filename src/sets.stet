// Makes the sets, with a pass over the scan for each, and saves them in a new folder.
import file_trees
import system
import ./decimal
import ./geometry { Spacing }
import ./point_file { PointFile, usual_piece_bytes }
import ./thinning { Thinner }
import ./xyz { Block }

// Coarsest first.
pub type Spacings = List<Spacing> where it.size > 0 and every n in 1..it.size { it[n - 1] > it[n] }

pub data SavedSet { spacing: Spacing, point_count: Size, crowded_markers: Size }

pub fn file_name(spacing: Spacing) -> Text { "spacing-{decimal.format(spacing)}.xyz" }

// The folder appears whole or not at all, and never replaces anything. Otherwise it could end up
// with sets from two runs, which wouldn't be nested.
//
// `prepare_scan` can take minutes, so it isn't called until the folder's name is known to be free.
pub fn save<E>(
  folder: Path,
  markers: [Block],
  spacings: Spacings,
  prepare_scan: fn() -> PointFile fails E,
) -> List<SavedSet> {
  options = system.TreeOptions {
    max_total_bytes: Size.largest(),
    mode: 0o666,
    allow_empty_target: true,
  }

  var saved = List<SavedSet>()
  file_trees.save_tree_with(folder, options, (edit tree) => {
    scan = prepare_scan()
    var thinner = Thinner.new(spacings[0])
    for block in markers { thinner.mark(block) }
    for spacing in spacings {
      thinner.refine(spacing)
      thinner = offer_scan(thinner, scan)
      tree.add_file(file_name(spacing), fill: add => {
        add(scan.preamble)
        add(thinner.lines)
      })

      crowded_markers = thinning.count_crowded(markers, spacing)
      saved.push(SavedSet { spacing, point_count: thinner.point_count(), crowded_markers })
    }
  })

  saved
}

fn offer_scan(take initial: Thinner, scan: PointFile) -> Thinner {
  scan.fold(
    usual_piece_bytes,
    initial,
    (take block) => block,
    (edit thinner, take block) => thinner.offer(block),
  )
}
