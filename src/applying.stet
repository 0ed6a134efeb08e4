// The work on board: changes the database into the new file, a round at a time.
//
// A round builds pages until the progress record is full, saves the record, writes those of its
// pages that no later step reads, and syncs the database. Only the next record forgets them. So a
// page is durable in the record before it's written, and in the database before it leaves the
// record. src/recovery.stet says how the claims here add up to surviving a stop.
import io
import ./building
import ./location { Location, was_found_at }
import ./patch { Digest, Patch }
import ./progress { Record }
import ./reading
import ./record_shape { is_record_for }
import ./recovery { is_spare, is_written, outcome_of }
import ./schedule { Schedule, reads }
import ./space
import ./survey { Refusal }

// Every step was taken, but the disk or another program has changed some bytes.
pub data WrongResult {}

// The disk failed partway, and the patch has to be applied again.
pub data Stopped { cause: io.Error }

pub type Outcome = already_new | patched

// Starts the patch, or resumes it. `id` is the SHA-256 of the patch's file. `abandon` lets it give
// up a record that's damaged or is another patch's. That record is replaced by this patch's first,
// so there's never a moment with none.
pub fn apply(
  database: io.File,
  location: Location,
  schedule: Schedule,
  id: Digest,
  abandon: Bool = false,
) -> Outcome {
  // Nothing changes until the survey has passed, and so a refusal changes nothing.
  claim never uses files except [files.read, io.File.sync, carry_on, finish]
  claim before carry_on(_, _, _, _) { survey.survey returned _ }
  claim before finish(_, _) { survey.survey returned _ }
  claim before io.File.sync(_) { survey.survey returned _ }
  claim if fails Refusal(_) { carry_on never called and finish never called }

  // It carries on from the record that the survey loaded, or else from the beginning. Each record
  // names this patch, and is saved where the next run looks for it.
  claim before carry_on(_, _, _, record) {
    last survey.survey returned start and match start {
      :from_record(loaded) => record == loaded
      :from_old_file => record.built == 0 and record.pages.is_empty()
      :already_new => false
    }
  }

  claim before progress.load(beside) { beside == location.path }
  claim before progress.save(beside, saved) { beside == location.path and saved.patch == id }
  claim before progress.remove(beside) { beside == location.path }

  // A record is only given up on request, and once the database is durable.
  claim before survey.survey(_, _, _, _, may_abandon) { may_abandon == abandon }
  claim before progress.save(_, _) {
    not abandon or survey.survey returned :from_record(_) or io.File.sync returned _
  }

  // There's a record until the database is the new file.
  claim before progress.remove(_) {
    last reading.content_id returned found and found == schedule.patch.new_file
  }

  // Success is durable, even if the database was already the new file.
  claim if succeeds { finish returned _ }

  // It only succeeds if the name that was given led to the database after all of that.
  claim if succeeds {
    after progress.remove(_) returned _ { was_found_at(database, location.given) }
  }

  // It leaves no record.
  claim if succeeds {
    progress.remove returned _
      and after progress.save(_, _) returned _ { progress.remove returned _ }
  }

  // A panic would leave the database half patched at every retry. The exceptions only add up disk
  // space before a patch starts, and would need exabytes to overflow.
  claim never panics except [
    space.needed,
    progress.scratch_for,
    progress.space_to_begin,
    progress.space_taken,
    prelude.Slice.sum,
  ]

  // No record has more pages than the patch allows.
  claim before progress.save(_, saved) { saved.pages.size <= schedule.patch.room }

  // It only succeeds if the database, as it last read it, had the new file's size and hash.
  claim if succeeds {
    last reading.content_id returned found and found == schedule.patch.new_file
  }

  record = match take survey.survey(database, location.path, schedule, id, abandon) {
    :from_old_file => {
      // If a power cut undid the other patch's last writes, only its record could mend them.
      if abandon { database.sync() }
      Record { patch: id, step_count: schedule.patch.steps.size }
    }
    :from_record(saved) => saved
    :already_new => {
      finish(database, location)
      return :already_new
    }
  }

  carry_on(database, location, schedule, record) catch io.Error(cause) { fail Stopped { cause } }
  :patched
}

spec fn may_write(schedule: Schedule, record: Record, at: Int, contents: [u8]) -> Bool {
  steps = schedule.patch.steps
  any page in record.pages {
    at == page.number * schedule.patch.page_size
      and contents == page.contents
      and every later in record.built..steps.size { not reads(steps[later], page.number) }
  }
}

// Before the first step, the part that the file gains may be filled with zeros.
spec fn may_fill(patch: Patch, record: Record, at: Int, contents: [u8]) -> Bool {
  record.built == 0
    and patch.old_file.size <= at
    and at + contents.size <= patch.new_file.size
    and every byte in contents { byte == 0 }
}

fn carry_on(database: io.File, location: Location, schedule: Schedule, take record: Record) {
  proved require is_record_for(schedule, record)

  claim never panics
  claim never uses files except [
    files.read,
    io.File.write_at,
    io.File.resize,
    io.File.sync,
    progress.save,
    finish,
  ]

  // The next run will accept each record that's saved as one that fits the patch.
  claim before progress.save(_, saved) { is_record_for(schedule, saved) }

  // Apart from new zeros, it only writes a page in the last record that was saved, and only if
  // none of the steps that this record has yet to build reads that page.
  claim before io.File.write_at(_, at, contents) {
    last progress.save(_, saved) returned _
      and (may_write(schedule, saved, at, contents)
        or may_fill(schedule.patch, saved, at, contents))
  }

  // Those are the only steps that are built from then on.
  claim before building.build(_, _, step) {
    last progress.save(_, saved) returned _
      and any later in saved.built..schedule.patch.steps.size {
        step == schedule.patch.steps[later]
      }
  }

  // The file is only cut to its old size before the first step, or to its new size after the last.
  claim before io.File.resize(_, size) {
    last progress.save(_, saved) returned _
      and ((size == schedule.patch.old_file.size and saved.built == 0)
        or (size == schedule.patch.new_file.size and saved.built >= schedule.patch.steps.size))
  }

  // No byte of a source, a finished page or a page that stays is ever overwritten or cut off.
  claim before io.File.write_at(_, at, contents) {
    last progress.save(_, saved) returned _ and is_spare(schedule, saved, at, at + contents.size)
  }

  claim before io.File.resize(_, size) {
    last progress.save(_, saved) returned _ and is_spare(schedule, saved, size, 1 << 62)
  }

  // The database never grows past the new file's size.
  claim before io.File.write_at(_, at, contents) {
    at + contents.size <= schedule.patch.new_file.size
  }

  // The first record that's saved is the one that it was given. Each of the others is made by one
  // `advance` from the one before, after that one's pages were written and synced.
  claim before progress.save(_, next) {
    (advance never called and next == old record)
      or (last advance(made, _, _) returned _ and next == made)
  }

  claim before advance(from, _, _) { last commit(_, _, _, written) returned _ and from == written }
  claim before verify(_, _) {
    last commit(_, _, _, written) returned _ and written.built == schedule.patch.steps.size
  }

  // The file has grown before the first step is built.
  claim before advance(from, _, _) { from.built > 0 or grow returned _ }

  // The records never go back.
  claim before progress.save(_, next) {
    next.built >= (old record).built
      and every progress.save(_, saved) returned _ { next.built >= saved.built }
  }

  // It only succeeds, or removes the record, if the file was right after its last change.
  claim if succeeds { finish returned _ }
  claim before finish(_, _) { verify returned _ }
  claim before io.File.write_at(_, _, _) { verify never called }
  claim before io.File.resize(_, _) { verify never called }

  patch = schedule.patch

  // The last run may have stopped anywhere in its round, even before its record was durable, so the
  // whole round is done again.
  commit(database, location, schedule, record)
  if record.built == 0 { grow(database, patch) }

  while record.built < patch.steps.size {
    invariant is_record_for(schedule, record) and record.built >= (old record).built
    invariant last commit(_, _, _, written) returned _ and written == record
    invariant last progress.save(_, saved) returned _ and saved == record
    invariant every progress.save(_, saved) returned _ { record.built >= saved.built }

    advance(edit record, database, schedule)
    commit(database, location, schedule, record)
  }

  database.resize(patch.new_file.size)
  verify(database, patch)
  finish(database, location)
}

fn verify(database: io.File, patch: Patch) {
  // It accepts a database that has the new file's size and hash, and no other.
  claim never uses files except [files.read]
  claim every disk: List<u8> {
    if io.holds(database.name, disk) and not fails io.Error(_) {
      succeeds == patch.new_file.is_of(disk)
    }
  }

  if reading.content_id(database, database.size()) != patch.new_file { fail WrongResult {} }
}

// Fills the new part of the file with zeros. Every page is then written to space that the file
// already has, so it's always enough to write one again.
fn grow(database: io.File, patch: Patch) {
  // When it returns, the file is durably as long as the new one.
  claim before io.File.resize(_, _) { io.File.write_at never called }
  claim if succeeds and patch.new_file.size > patch.old_file.size {
    last io.File.write_at(_, at, contents) returned _ and at + contents.size == patch.new_file.size
  }

  claim if succeeds {
    after io.File.write_at(_, _, _) returned _ { io.File.sync returned _ }
  }

  if patch.new_file.size <= patch.old_file.size { return }

  // Blocks that were added before a failed sync stay lost until they're cut off.
  database.resize(patch.old_file.size)
  zeros = List.filled(min(patch.new_file.size - patch.old_file.size, 1 << 20), u8(0))
  for at in patch.old_file.size..patch.new_file.size by zeros.size {
    database.write_at(at, zeros.first_items(patch.new_file.size - at))
  }

  database.sync()
}

// Drops the pages that the last round wrote, and builds more in their place.
fn advance(edit record: Record, database: io.File, schedule: Schedule) {
  proved require is_record_for(schedule, record)
  claim if succeeds { is_record_for(schedule, record) }
  claim record.built >= old record.built

  // The pages that wait always leave room, so every round gets further.
  claim if succeeds and old record.built < schedule.patch.steps.size {
    record.built > old record.built
  }

  // A page that's waiting is never dropped.
  claim every page in old record.pages {
    if schedule.is_needed(page.number, old record.built) { record.pages.has(page) }
  }

  // It only builds steps that the last record hadn't.
  claim before building.build(_, _, step) {
    any later in (old record).built..schedule.patch.steps.size {
      step == schedule.patch.steps[later]
    }
  }

  // If the last round's pages are in the database, the new record leads to the same file.
  claim never uses files except [building.build]
  claim every disk: List<u8> {
    if succeeds and io.holds(database.name, disk) and is_written(schedule, old record, disk) {
      outcome_of(schedule, record, disk) == outcome_of(schedule, old record, disk)
    }
  }

  patch = schedule.patch
  built = record.built
  record.pages.retain(page => schedule.is_needed(page.number, built))
  proof recovery.waiting_pages_leave_room(schedule, record.pages, built)
  proof recovery.dropping_keeps_outcome(schedule, old record, record)

  while record.pages.size < patch.room and record.built < patch.steps.size {
    invariant is_record_for(schedule, record)
    invariant every disk: List<u8> {
      if io.holds(database.name, disk) and is_written(schedule, old record, disk) {
        outcome_of(schedule, record, disk) == outcome_of(schedule, old record, disk)
      }
    }

    spec before = record
    record.pages.push(building.build(database, patch.page_size, patch.steps[record.built]))
    record.built += 1
    proof recovery.building_keeps_outcome(schedule, before, record)
  }
}

// Saves the record, and then writes those of its pages that needn't wait.
fn commit(database: io.File, location: Location, schedule: Schedule, record: Record) {
  proved require is_record_for(schedule, record)

  claim before progress.save(_, _) { Location.check(location, _) returned _ }
  claim if succeeds { last progress.save(_, saved) returned _ and saved == record }

  // It leaves out no such page, and they're all durable when it returns.
  claim if succeeds {
    every page in record.pages {
      schedule.is_needed(page.number, record.built)
        or any io.File.write_at(_, at, contents) returned _ {
          at == page.number * schedule.patch.page_size and contents == page.contents
        }
    }
  }

  claim if succeeds {
    after io.File.write_at(_, _, _) returned _ { io.File.sync returned _ }
  }

  location.check(database)
  progress.save(location.path, record)

  // If the database's folder was replaced meanwhile, the next run wouldn't find that record.
  location.check(database)
  for page in record.pages {
    if not schedule.is_needed(page.number, record.built) {
      proof recovery.page_is_spare(schedule, record, page)
      database.write_at(page.number * schedule.patch.page_size, page.contents)
    }
  }

  database.sync()
}

fn finish(database: io.File, location: Location) {
  // The record is only removed once the database is durable.
  claim never uses files except [files.read, io.File.sync, progress.remove]
  claim before progress.remove(_) {
    io.File.sync returned _ and Location.check(location, _) returned _
  }

  claim if succeeds { progress.remove returned _ }

  database.sync()
  location.check(database)
  progress.remove(location.path)
  location.check(database)  // The removal waits for the disk.
}
