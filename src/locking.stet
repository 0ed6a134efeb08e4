// Keeps other programs away from a file while a command runs. There are two kinds of lock, and
// neither keeps the other out: an flock, and the kind that SQLite takes on ranges of bytes.
import io
import system { Disk }

// Another program has locked this file.
pub data InUse { name: Text = "the database" }

// `Disk.lock` takes up to this many bytes at a time, and can't reach past three such ranges.
const longest_range = 1 << 61
const lockable_size = 3 * longest_range

pub spec fn has_locked(database: io.File, shared: Bool) -> Bool {
  has_flock(database, shared) and has_locked_ranges(database, shared)
}

spec fn has_flock(database: io.File, shared: Bool) -> Bool {
  any io.File.lock(file, _, is_shared) returned _ {
    file.name == database.name and is_shared == shared
  }
}

spec fn has_locked_ranges(database: io.File, shared: Bool) -> Bool {
  every byte in 0..lockable_size {
    any Disk.lock(handle, at, count, mode) returned answer {
      answer is :done
        and identical(handle, database.handle)
        and at <= byte < at + count
        and mode == if shared { :shared } else { :exclusive }
    }
  }
}

// Whether it has taken a shared lock of each kind, but for any that the disk said it lacks.
pub spec fn has_barred_writers(edition: io.File) -> Bool {
  (has_flock(edition, shared: true) or any io.File.lock(file, _, _) failed problem {
    file.name == edition.name and problem.reason is :unsupported | :invalid
  })
    and (has_locked_ranges(edition, shared: true)
      or any Disk.lock(handle, _, _, _) returned :failed(reason) {
        identical(handle, edition.handle) and reason is :unsupported | :invalid
      })
}

// Takes both kinds of lock, even on bytes past the file's end. They last until the file is closed.
pub fn lock(database: io.File, shared: Bool) {
  flock(database, shared)
  lock_ranges(database, shared)
}

// Takes shared locks, of whichever kinds the disk has. `name` is what a refusal calls the file.
pub fn bar_writers(edition: io.File, name: Str) {
  {
    flock(edition, shared: true) catch io.Error(e) {
      if not means_no_locks(e.reason) { fail e }
    }

    lock_ranges(edition, shared: true) catch io.Error(e) {
      if not means_no_locks(e.reason) { fail e }
    }
  } catch InUse(_) {
    fail InUse { name }
  }
}

// POSIX has "invalid" for a file that can't be locked.
fn means_no_locks(reason: system.FsError) -> Bool { reason is :unsupported | :invalid }

fn flock(database: io.File, shared: Bool) {
  database.lock(wait: 0s, shared) catch io.Error { reason: :busy, .. } { fail InUse {} }
}

fn lock_ranges(database: io.File, shared: Bool) {
  mode: system.Lock = if shared { :shared } else { :exclusive }
  for at in 0..lockable_size by longest_range {
    match Disk.lock(database.handle, at, longest_range, mode) {
      :done => {}
      :failed(:busy) => fail InUse {}
      :failed(reason) => fail database.error(reason)
    }
  }
}
