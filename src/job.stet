// What a run knows from one step to the next. It starts with the markers, is planned once the scans
// are open, and then adds the sets to a draft of the output folder. It outlives that draft, so that
// another can be tried.
import file_trees { TreeWriter }
import ./geometry { Spacing }
import ./joined_scan { Scan }
import ./markers { Markers }
import ./priority { Priority }
import ./quick_sets { Choice }
import ./sets { Spacings }
import ./thinning

pub type Job {
  pub readonly markers: Markers,
  pub readonly warnings: List<Text> = [],  // to print if the sets are saved
  spacings: Spacings,
  order: Priority?,
  plan: Plan? = none,
  point_counts: List<Size> = [],
}

// The way that the next draft gets its sets.
type Plan = quick(Scan, Choice) | plain(Scan)

pub data SavedSet { spacing: Spacing, point_count: Size, crowded_markers: Size }

pub fn Job.new(take markers: Markers, spacings: Spacings, order: Priority?) -> Job {
  Job { markers, spacings, order }
}

pub fn Job.make_plan(edit self, take scan: Scan) {
  // The scans' ends are looked at now, so that nothing can fail once the sets are saved.
  @warnings = warnings_about(@markers, scan)
  @markers.lay_out_like(scan)
  @plan = match sets.choose_quickly(scan, @markers.blocks, @spacings, @order) {
    some(choice) => :quick(scan, choice)
    none => :plain(scan)
  }
}

pub fn Job.has_plan(self) -> Bool { @plan is not none }

// Uses up the plan, but may leave another for use if the disk turns out to be full.
pub fn Job.add_sets(edit self, edit tree: TreeWriter) {
  plan = @plan.take() else panic("the job has a plan")
  @point_counts = match take plan {
    :plain(scan) => sets.add_plainly(edit tree, scan, @markers.blocks, @spacings, @order)
    :quick(scan, choice) => {
      // The quick way's temporary files may take room that the sets need. Without a priority, the
      // plain way has none.
      preamble = copy scan.preamble
      if @order is none { @plan = :plain(scan) }
      sets.add_chosen(edit tree, preamble, @markers.blocks, @spacings, choice)
    }
  }
}

// The sets have to have been added.
pub fn Job.saved_sets(self) -> List<SavedSet> {
  List.filled_by(@spacings.size, level => SavedSet {
    spacing: @spacings[level],
    point_count: @point_counts[level],
    crowded_markers: thinning.count_crowded(@markers.blocks, @spacings[level]),
  })
}

const no_points = "no points were found in it"

fn warnings_about(markers: Markers, scan: Scan) -> List<Text> {
  var warnings = List<Text>()
  if markers.file is some(file) and markers.count() == 0 {
    warnings.push("{file.name}: {no_points}")
  }

  for file in scan.files {
    if not file.has_points() {
      warnings.push("{file.name}: {no_points}")
    } else if file.may_be_cut_short() {
      warnings.push("{file.name}: the last line has no ending, so the scan may be cut short")
    }
  }

  warnings
}
