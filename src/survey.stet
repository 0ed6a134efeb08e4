// Decides whether a patch may go ahead, and from where. It only reads.
import file_details
import io
import system { Disk }
import ./building { outcome }
import ./patch { Digest, ContentId }
import ./progress { Record }
import ./reading
import ./record_shape { is_possible_size, is_record_for }
import ./schedule { Schedule }
import ./space { Holes }

pub type Start = already_new | from_old_file | from_record(Record)

// Why a patch can't be applied. Nothing has changed.
pub type Refusal =
  | different_file(found: ContentId, expected: ContentId)
  | false_patch          // Its steps don't give the file that it names.
  | other_patch(Digest)  // That one is unfinished.
  | damaged_record
  | changed_since_record
  | hard_linked  // Another name, perhaps a backup's, would change too.
  | no_space(needed: Int, free: Int)

// Whether `disk` is the old file, and the patch turns it into the new one.
pub spec fn can_start(schedule: Schedule, disk: [u8]) -> Bool {
  schedule.patch.old_file.is_of(disk)
    and schedule.patch.new_file.is_of(outcome(schedule, 0, [], disk))
}

// Whether going on from this record turns `disk` into the new file.
pub spec fn can_resume(schedule: Schedule, record: Record, disk: [u8]) -> Bool {
  is_record_for(schedule, record)
    and is_possible_size(disk.size, schedule.patch, record.built)
    and schedule.patch.new_file.is_of(outcome(schedule, record.built, record.pages, disk))
}

// `path` is the database's, and `id` is the SHA-256 of the patch's file. With `abandon`, a record
// that's damaged or is another patch's counts as none.
pub fn survey(
  database: io.File,
  path: Path,
  schedule: Schedule,
  id: Digest,
  abandon: Bool,
) -> Start {
  claim never uses files except [files.read]

  // A patch only starts on a file that has the old one's size and hash.
  claim if succeeds and result is :from_old_file {
    any reading.content_id(_, size) returned found {
      found == schedule.patch.old_file and io.File.size returned size
    }
  }

  // And only if that file has no other name.
  claim if succeeds and result is :from_old_file {
    any file_details.metadata_of<io.File>(file) returned metadata {
      file.name == database.name and metadata.links <= 1
    }
  }

  // It only resumes from its own record, just as that was loaded from beside the database.
  claim if succeeds and result is :from_record(record) {
    record.patch == id and is_record_for(schedule, record)
  }

  claim if succeeds and result is :from_record(record) {
    last progress.load(path) returned loaded and loaded == record
  }

  // Either way, it has been rehearsed, and gave the new file.
  claim if succeeds and result is not :already_new {
    last building.forecast returned forecast and forecast == schedule.patch.new_file
  }

  claim if succeeds and result is :already_new {
    last reading.content_id returned found and found == schedule.patch.new_file
  }

  // The same, of the bytes that the database holds.
  claim every disk: List<u8> {
    if succeeds and io.holds(database.name, disk) {
      match result {
        :already_new => schedule.patch.new_file.is_of(disk)
        :from_old_file => can_start(schedule, disk)
        :from_record(record) => can_resume(schedule, record, disk)
      }
    }
  }

  // The right file is only refused for want of space or for a second name, and a patch that can
  // resume always does.
  claim every disk: List<u8> {
    if fails Refusal(refusal) and io.holds(database.name, disk) and can_start(schedule, disk) {
      refusal is :no_space(_, _)
        or (refusal is :hard_linked
          and any file_details.metadata_of<io.File>(_) returned metadata { metadata.links > 1 })
        or (not abandon
          and (progress.load returned some(_) or progress.load failed progress.Damaged(_)))
    }
  }

  // Unless it's asked to, it never passes over a record that isn't its own.
  claim if succeeds and not abandon {
    last progress.load(path) returned loaded
      and (loaded is not some(record) or (record.patch == id and is_record_for(schedule, record)))
  }

  // If it is, no record gets the finished file refused.
  claim every disk: List<u8> {
    if abandon and io.holds(database.name, disk) and schedule.patch.new_file.is_of(disk) {
      succeeds or fails io.Error(_)
    }
  }

  claim every disk: List<u8> {
    every progress.load(_) returned saved {
      if io.holds(database.name, disk)
          and saved is some(record)
          and record.patch == id
          and can_resume(schedule, record, disk) {
        fails io.Error(_) or (succeeds and result is :from_record(_))
      }
    }
  }

  patch = schedule.patch
  saved = load_own_record(path, schedule, id) catch Refusal(refusal) {
    if not abandon { fail refusal }
    none
  }

  // The record comes first, even if the database reads as the new file. After a failed sync, its
  // last pages may read back without being on the disk.
  if saved is some(record) and resumes(database, schedule, record) { return :from_record(record) }

  // If there's a record here, someone has replaced the database, perhaps from a backup.
  found = reading.content_id(database, database.size())
  if found == patch.new_file { return :already_new }
  if found != patch.old_file {
    if saved is not none { fail Refusal.changed_since_record }
    fail Refusal.different_file(found, expected: patch.old_file)
  }

  if building.forecast(database, schedule) != patch.new_file { fail Refusal.false_patch }
  refuse_hard_link(database)

  var holes = Holes()
  holes.add(database, patch.old_file.size, schedule)
  refuse_want_of_space(database, space.needed(path, patch.old_file.size, schedule, holes))
  :from_old_file
}

// Whether going on from this record would give the new file.
pub fn resumes(database: io.File, schedule: Schedule, record: Record) -> Bool {
  patch = schedule.patch
  record_shape.fits(record, schedule)
    and is_possible_size(database.size(), patch, record.built)
    and building.forecast(database, schedule, record.built, record.pages) == patch.new_file
}

fn load_own_record(path: Path, schedule: Schedule, id: Digest) -> Record? {
  saved = progress.load(path) catch progress.Damaged(_) { fail Refusal.damaged_record }
  if saved is some(record) {
    if record.patch != id { fail Refusal.other_patch(record.patch) }
    if not record_shape.fits(record, schedule) { fail Refusal.damaged_record }
  }

  saved
}

pub fn refuse_hard_link(database: io.File) {
  if file_details.metadata_of(database).links > 1 { fail Refusal.hard_linked }
}

// A disk that fills up does no lasting harm, but leaves the database unusable until there's room.
pub fn refuse_want_of_space(database: io.File, needed: Int) {
  claim if fails Refusal(refusal) { refusal is :no_space(wanted, free) and free < wanted }

  match Disk.free_space(database.handle) {
    :ok(free) => if free < needed { fail Refusal.no_space(needed, free) }
    :failed(:unsupported) => {}
    :failed(reason) => fail database.error(reason)
  }
}
