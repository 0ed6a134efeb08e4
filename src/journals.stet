// SQLite keeps some of a database's changes in files beside it, and replays them onto whatever file
// has the database's name. We only look at those files. Each `database` here has had any symbolic
// link followed, as SQLite's has.
import file_details
import io
import ./names
import ./progress

// This journal holds changes that aren't in the database.
pub data Pending { journal: Text, is_patch_unfinished: Bool }

fn journals_of(database: Path) -> [Path; 2] { ["{database}-wal", "{database}-journal"] }

// Whether there was no such file, or it was read and had no first byte other than zero.
spec fn was_found_harmless(journal: Path) -> Bool {
  io.exists(journal) failed io.Error { reason: :invalid, .. }
    or io.exists(journal) returned false
    or file_details.open_regular_file(journal) failed io.Error { reason: :missing, .. }
    or any file_details.open_regular_file(path) returned file {
      path == journal and every contents: List<u8> {
        if io.holds(file.name, contents) { contents.is_empty() or contents[0] == 0 }
      }
    }
}

pub fn refuse_pending(database: Path) fails io.Error | Pending {
  claim never uses files except [files.read]
  claim if succeeds {
    every journal in journals_of(database) { was_found_harmless(journal) }
  }

  for journal in journals_of(database) {
    if is_pending(journal) {
      fail Pending { journal: journal.display(), is_patch_unfinished: progress.exists(database) }
    }
  }
}

fn is_pending(journal: Path) -> Bool {
  if not names.exists(journal) { return false }

  file = file_details.open_regular_file(journal) catch io.Error { reason: :missing, .. } {
    return false
  }

  file.read_exact(0, 1) is some(first) and first[0] != 0
}

// The names of the database's journals, and of their index.
pub fn paths(database: Path) -> List<Path> {
  [wal, journal] = journals_of(database)
  [wal, journal, "{database}-shm"]
}
