// Finds the database by the name that it was given, and notices if that name stops leading to it.
//
// The progress record and the journals are beside the database itself, and not beside a link to it.
// So every command follows links, as far as it needs to:
// - `check`, `status` and `inventory` only look once, so they use `follow_link`. That leaves the
//   rest of the name as it was given, for their messages.
// - `apply` goes on saving records, so it uses `Location.new`, which follows linked folders too.
// - `make` changes neither of its files, so it uses `follow_every_link`.
//
// One difference is a known gap, and not a choice. Only `make` finds the journals and the record of
// a file that's named as /dev/stdin (README.md).
import file_details
import io
import system
import ./names

pub data Location {
  given: Path,
  path: Path,  // The progress record and the journals are beside this.
}

// The database's name no longer leads to the file that was opened.
pub data Replaced {}

// A link to one of its folders is followed now too. Otherwise the record would go to another folder
// if that link was changed during a patch.
pub fn Location.new(given: Path) -> Location {
  path = follow_link(given)
  Location { given, path: if has_linked_folder(path) { follow_every_link(path) } else { path } }
}

fn has_linked_folder(path: Path) -> Bool {
  folder = path.parent() else return false
  io.stat_no_follow(folder)?.kind == :link or has_linked_folder(folder)
}

// Follows the name if it's a link that a save would follow. It leaves names in /dev alone.
pub fn follow_link(database: Path) -> Path { file_details.resolve_link(database) }

// Returns the full path, even through a link that mayn't be written through, such as /dev/stdin. An
// open file that has been removed has no other name.
pub fn follow_every_link(path: Path) -> Path {
  system.any_path(io.real_path(path)) catch io.Error { reason: :missing, .. } { path }
}

// The lock is on the open file, but the record goes with the name. If another file has taken that
// name, the record may belong to another run, and finishing this file wouldn't patch that one.
pub fn Location.check(self, database: io.File) {
  claim if succeeds {
    was_found_at(database, @given) and was_found_at(database, @path)
  }

  if not names.leads_to_open(@path, database) or not names.leads_to_open(@given, database) {
    fail Replaced {}
  }
}

// Whether this name was looked up, and led to the open file.
pub spec fn was_found_at(database: io.File, name: Path) -> Bool {
  any io.stat(from) returned named {
    any io.File.stat(file) returned opened {
      from == name
        and file.name == database.name
        and named is some(found)
        and found.is_same_file(opened)
    }
  }
}
