// Saves the output folder. It's built as a draft, which then takes the place of any empty folder
// that has its name, so the draft is given that one's group and permissions first.
import error
import file_details
import file_trees { TreeWriter }
import io
import system { OpenFile }
import unix { FileControl, FileInfo }

pub data CannotReplace {}

CannotReplace is Shown {
  fn text(self) -> Text {
    "the sets can't take this folder's place with its group and permissions, so name a new folder"
  }
}

// The status of an error.Error, as in HTTP.
const insufficient_storage = 507

// These attributes say who else may use a folder, and the files that are made in it.
const acl_names: List<Text> = [
  "system.posix_acl_access", "system.posix_acl_default", "system.nfs4_acl",
]

// An ACL that a folder doesn't have is empty.
data Rights { group: Int, mode: Int, acls: List<List<u8>> }

// The folder appears whole or not at all, and never replaces anything but an empty one. Otherwise
// it could end up with sets from two runs, which wouldn't be nested.
pub fn save<E>(folder: Path, fill: fn(edit TreeWriter) fails E | error.Error) {
  options = system.TreeOptions {
    max_total_bytes: Size.largest(),
    mode: 0o666,
    allow_empty_target: true,
  }

  file_trees.save_tree_with(folder, options, (edit tree) => {
    // The sets then get the group and the ACL that any new file in the folder would.
    at_first = rights_at(folder)
    if at_first is some(rights) { give(rights, open_draft(edit tree, folder)) }
    fill(edit tree)

    // The folder may have been made, or shared, meanwhile.
    if rights_at(folder) is some(rights)
        and rights != at_first
        and rights != rights_of(open_draft(edit tree, folder)) {
      fail CannotReplace {}
    }
  }) catch error.Error(failure) {
    // That's what another user's folder gets, or a mount, or one that this user can't write.
    is_refused = failure.code is "exists" | "denied" | "cross_device"
    if is_refused and may_be_empty_folder(folder) { fail CannotReplace {} }
    fail failure
  }
}

pub fn is_disk_full(failure: error.Error) -> Bool { failure.status == insufficient_storage }

fn may_be_empty_folder(path: Path) -> Bool {
  {
    file_details.metadata(path, follow: false)?.kind is some(:folder)
      and io.list_names(path).is_empty()
  } catch failure {
    failure.reason is :denied
  }
}

fn give(wanted: Rights, draft: io.Folder) {
  had = rights_of(draft)
  {
    if had.group != wanted.group { file_details.set_metadata(draft, group: wanted.group) }
    for n, name in acl_names {
      if had.acls[n] != wanted.acls[n]
          and FileControl.set_attribute(draft.handle, name, wanted.acls[n]) is :failed(reason) {
        fail draft.error("", reason)
      }
    }

    if rights_of(draft).mode != wanted.mode { file_details.set_metadata(draft, mode: wanted.mode) }
  } catch io.Error { reason: :denied | :invalid | :unsupported, .. } {
    fail CannotReplace {}
  }

  // The system may drop a setgid bit, or ignore a whole change, without saying so.
  if rights_of(draft) != wanted { fail CannotReplace {} }
}

fn rights_at(path: Path) -> Rights? {
  rights_of(io.Folder.open_to_read(path) catch io.Error { reason: :missing, .. } { return none })
}

fn rights_of(folder: io.Folder) -> Rights {
  found = file_details.metadata_of(folder)
  acls = acl_names.map(name => match FileInfo.get_attribute(folder.handle, name) {
    :ok(acl) => acl
    :failed(:missing | :unsupported) => []
    :failed(reason) => fail folder.error("", reason)
  })

  Rights { group: found.group, mode: found.mode, acls }
}

// file_trees doesn't hand over its draft, but says which folder it's below. A killed run's can be
// there too, so this one is marked for a moment.
fn open_draft(edit tree: TreeWriter, folder: Path) -> io.Folder {
  (stage, mark) = (open_stage(folder), "mark-{Random.below(1 << 62)}")
  tree.add_folder(mark)
  for entry in stage.walk(enter: _ => true) {
    if entry.name.strip_suffix("/{mark}") is some(draft) {
      stage.remove(entry.name, durable: false)
      return stage.subfolder(draft)
    }
  }

  fail CannotReplace {}
}

// It has another name if this one would be too long.
fn open_stage(folder: Path) -> io.Folder {
  name = concat([".partial-tree-of-", (folder.name() else fail CannotReplace {}).bytes])
  parent = match FileInfo.open_parent(folder, :manage) {
    :ok(handle) => handle
    :failed(reason) => fail io.error(folder, reason)
  }

  match Disk.open(parent.entry(name), :manage, :private) {
    :ok(handle) => file_details.folder_of(io.File.of(handle, folder.display()))
    :failed(:missing | :invalid | :denied) => fail CannotReplace {}
    :failed(reason) => fail io.error(folder, reason)
  }
}
