// Refuses a file on the command line that has a name which something else needs. The database needs
// the names of its journals, its progress record and the record's draft, but each command has its
// own reason to care:
//
//     The file             Against a journal   Against the record or its draft
//     a patch to apply     not compared        the same file
//     a patch to make      the same file       the same file or the same place
//     an inventory         the same place      the same place
//
// A patch to apply already exists, and is only at risk where `apply` writes. An inventory's file
// doesn't exist yet, so only its place can clash. A patch to make may be either. That it may take
// the place of a journal that doesn't exist yet is a known gap, and not a choice (NOTES.md).
import io
import unix { Terminal }
import ./journals
import ./names
import ./patch_file { PatchFile, Refused }
import ./progress

// Two names may lead to the same file now, or to the same place once a file is saved there.
type Sameness = file | place | file_or_place

// Returns the first of the needed names that the file has.
fn find_clash(file: Path, needed: [Path], by: Sameness) -> Path? {
  for name in needed {
    is_same = match by {
      :file => names.leads_to(name, file)
      :place => names.would_lead_to(name, file)
      :file_or_place => names.leads_to(name, file) or could_be_saved_at(name, file)
    }

    if is_same { return name }
  }

  none
}

// `make` may read a file in /dev/fd, and nothing can be saved by a name that mayn't be followed.
fn could_be_saved_at(name: Path, file: Path) -> Bool {
  names.would_lead_to(name, file) catch io.Error { reason: :denied, .. } { false }
}

// Saving or removing a record would destroy a patch that has one of its names.
pub fn check_patch_to_apply(patch: PatchFile, database: Path) fails io.Error | Refused {
  claim never uses files except [files.read]
  claim if succeeds {
    was_found_apart(patch.path, progress.record_path(database))
      and was_found_apart(patch.path, progress.draft_path(database))
  }

  if find_clash(patch.path, progress.paths(database), by: :file) is some(name) {
    fail Refused { patch: patch.label, reason: :name_taken(name.display()) }
  }
}

spec fn was_found_apart(file: Path, name: Path) -> Bool {
  io.is_same_file(file, name) returned false
    or io.is_same_file(file, name) failed io.Error { reason: :invalid, .. }
}

// All that `make` won't save its patch over. An edition is the old file or the new one.
pub type Protected =
  | inventory(Path)
  | edition(Path)
  | standard_output
  | journals_of(edition: Path)
  | record_of(edition: Path)

pub data WouldReplace { protected: Protected }

pub fn check_patch_to_make(patch: Path, against: [Protected]) fails io.Error | WouldReplace {
  for protected in against {
    is_clash = match protected {
      :inventory(file) | :edition(file) => io.is_same_file(patch, file)
      :standard_output => is_standard_output(patch)
      :journals_of(edition) => find_clash(patch, journals.paths(edition), by: :file) is not none
      :record_of(edition) =>
        find_clash(patch, progress.paths(edition), by: :file_or_place) is not none
    }

    if is_clash { fail WouldReplace { protected } }
  }
}

// Nothing gets mixed up in /dev/null. /dev/tty is a file of its own, which stands for the terminal.
fn is_standard_output(path: Path) -> Bool {
  if io.is_same_file(path, "/dev/null") { return false }
  io.is_same_file(path, "/dev/stdout")
    or (io.is_same_file(path, "/dev/tty") and Terminal.is_terminal(:output))
}

// Why the inventory can't be saved where it was asked for.
pub type InventoryClash = exists | needed_name(Text)

pub fn check_inventory(inventory: Path, database: Path) fails io.Error | InventoryClash {
  if io.exists(inventory) { fail InventoryClash.exists }

  needed = journals.paths(database) + progress.paths(database)
  if find_clash(inventory, needed, by: :place) is some(name) {
    fail InventoryClash.needed_name(name.display())
  }
}
