// Fits a run to the limit on open files. Failing to open a file is an ordinary failure, but some
// things can't do without descriptors: the runtime stops the program if a core can't get its own,
// and it takes some to remove a draft of the sets, or a temporary file's name.
import cores
import file_changes
import io
import system { OpenFile }
import unix { FileInfo, Process }

// The standard streams, and the first core's.
const open_at_start = 5

const per_core = 2

// The runtime takes these once a run has lasted a moment, if they're free.
const taken_later = 3

// Beside the scans, four hold the draft, and three sync or remove it.
const least_spare = 7 + taken_later

// A temporary file takes one descriptor, and removing its name another. The runtime's are left free
// as well, since there's no telling whether it has taken them yet.
const needed_to_create = 2 + taken_later

// Fails if there's no room for the scans. More than one core is used only if the run then can't
// reach the limit, so this has to be called before anything uses them.
pub fn make_room(scan_count: Size, most_temp_files: Size, out: Path) {
  least = scan_count + least_spare

  // `least` has the runtime's descriptors. Once it has taken them, `create_unnamed` still wants as
  // many free, so they're counted again.
  ample = least + most_temp_files + taken_later
  var wanted = ample + per_core * (cores.count() - 1)

  // Reaching the limit would print a message.
  if Process.resource_limit(:files) is :ok(limit, _) { wanted = min(wanted, limit - open_at_start) }

  room = count_free(wanted, out) else return
  if room < least { fail io.error(out, :too_many) }
  cores.at_most(1 + max(room - ample, 0) / per_core)
}

// Makes a temporary file that has no name.
pub fn create_unnamed(folder: Path) -> io.File {
  if count_free(needed_to_create, "{folder}/any") is some(room) and room < needed_to_create {
    fail io.error(folder, :too_many)
  }

  file_changes.create_unnamed(folder)
}

// The shell may have left any number open, so this tries opening the folder that has `path`, up to
// `wanted` times. Returns none if it can't for another reason, which is reported when that's used.
fn count_free(wanted: Int, path: Path) -> Size? {
  var opened = List<OpenFile>()
  while opened.size < wanted {
    match FileInfo.open_parent(path, :read) {
      :ok(handle) => opened.push(handle)
      :failed(:too_many) => break
      :failed(_) => return none
    }
  }

  opened.size
}
