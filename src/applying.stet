// The work on board: changes the database into the new file, a round at a time.
//
// A round builds pages until the progress record is full, saves the record, writes those of its
// pages that no later step reads, and syncs the database. Only the next record forgets them. So a
// page is durable in the record before it's written, and in the database before it leaves the
// record.
import io
import ./building
import ./patch { Digest, Fingerprint, Patch }
import ./progress { NewPage, Record }
import ./reading
import ./schedule { Schedule }

// Why a patch wasn't applied. Nothing has changed.
pub type Refusal = different_file(found: Fingerprint, expected: Fingerprint)

// Every step was taken, but the disk or another program has changed some bytes.
pub data WrongResult {}

pub type Outcome = already_new | patched

pub fn apply(database: io.File, record_path: Path, schedule: Schedule, id: Digest) -> Outcome {
  patch = schedule.patch
  found = reading.fingerprint(database, database.size())
  if found == patch.new_file { return :already_new }
  if found != patch.old_file { fail Refusal.different_file(found, expected: patch.old_file) }

  var record = Record { patch: id, step_count: patch.steps.size }
  progress.save(record_path, record)
  prepare(database, patch)

  while record.built < patch.steps.size {
    advance(edit record, database, schedule)
    commit(database, record_path, schedule, record)
  }

  database.resize(patch.new_file.size)
  database.sync()
  if reading.fingerprint(database, database.size()) != patch.new_file { fail WrongResult {} }
  io.remove(record_path)
  :patched
}

// Makes the old file durable, and grows it with zeros. All later writes are then to space that the
// file already has, so a full disk can't stop one halfway.
fn prepare(database: io.File, patch: Patch) {
  if patch.new_file.size > patch.old_file.size {
    zeros = List.filled(min(patch.new_file.size - patch.old_file.size, 1 << 20), u8(0))
    for at in patch.old_file.size..patch.new_file.size by zeros.size {
      database.write_at(at, zeros.first_items(patch.new_file.size - at))
    }
  }

  database.sync()
}

// Drops the pages that the last round wrote, and builds more in their place.
fn advance(edit record: Record, database: io.File, schedule: Schedule) {
  patch = schedule.patch
  built = record.built
  record.pages.retain(page => schedule.is_needed(page.number, built))
  if record.pages.size >= patch.room { panic("the schedule leaves room for a page in every round") }

  while record.pages.size < patch.room and record.built < patch.steps.size {
    record.pages.push(building.build(database, patch.page_size, patch.steps[record.built]))
    record.built += 1
  }
}

// Saves the record, and then writes those of its pages that needn't wait.
fn commit(database: io.File, record_path: Path, schedule: Schedule, record: Record) {
  progress.save(record_path, record)
  for page in record.pages {
    if not schedule.is_needed(page.number, record.built) {
      database.write_at(page.number * schedule.patch.page_size, page.contents)
    }
  }

  database.sync()
}
