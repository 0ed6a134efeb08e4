// Why a patch survives being stopped. This module has only terms for claims, and proofs.
//
// A record and the database together have an *outcome*, which is the file that finishing would
// leave. The survey finds that it's the new file, and nothing that a run does can change it:
// - A write or a cut only touches spare bytes (`carry_on`), which don't count (`stop_is_harmless`).
// - Once a round's pages are written (`commit`), the next record has the same outcome (`advance`).
// - After the last round, the outcome is the database itself (`last_round_finishes`).
import ./building { final_byte, joined, outcome }
import ./patch { Patch, Piece, is_in_its_page }
import ./progress { NewPage, Record }
import ./reading { bytes_at }
import ./record_shape { are_built_pages, is_possible_size, is_record_for }
import ./schedule { Schedule, waiting }
import ./survey { can_resume }

// Whether finishing the patch from this record depends on the database's byte at `at`. It does if a
// later step copies that byte, or if it's part of the new file and won't be written again.
pub spec fn is_in_use(schedule: Schedule, record: Record, at: Int) -> Bool {
  patch = schedule.patch
  (any index, step in patch.steps {
    index >= record.built and copies(step.pieces, patch.page_size, at)
  }) or (0 <= at < patch.new_file.size and not is_pending(schedule, record, at / patch.page_size))
}

spec fn copies(pieces: [Piece], page_size: Int, at: Int) -> Bool {
  any piece in pieces {
    piece is :copied(source) and 0 <= at - (source.page * page_size + source.offset) < source.size
  }
}

// Whether this page is in the record, or has yet to be built.
spec fn is_pending(schedule: Schedule, record: Record, page: Int) -> Bool {
  (any held in record.pages { held.number == page })
    or any index, step in schedule.patch.steps { index >= record.built and step.page == page }
}

// Whether the bytes from `start` up to `end` could be lost without harm.
pub spec fn is_spare(schedule: Schedule, record: Record, start: Int, end: Int) -> Bool {
  opaque
  every at in start..end { not is_in_use(schedule, record, at) }
}

// Whether the database has each of the record's pages that needn't wait.
pub spec fn is_written(schedule: Schedule, record: Record, disk: [u8]) -> Bool {
  every page in record.pages {
    schedule.is_needed(page.number, record.built)
      or appears_at(disk, page.contents, page.number * schedule.patch.page_size)
  }
}

pub spec fn outcome_of(schedule: Schedule, record: Record, disk: [u8]) -> [u8] {
  outcome(schedule, record.built, record.pages, disk)
}

// A kill or a power cut may leave anything at all in the spare bytes, and the patch can still
// resume.
pub proof fn stop_is_harmless(schedule: Schedule, record: Record, disk: [u8], torn: [u8]) {
  require can_resume(schedule, record, disk)
  require is_possible_size(torn.size, schedule.patch, record.built)
  require every at: Int {
    if is_in_use(schedule, record, at) { torn.get(at) == disk.get(at) }
  }

  claim can_resume(schedule, record, torn)
  claim outcome_of(schedule, record, torn) == outcome_of(schedule, record, disk)

  prove every at in 0..schedule.patch.new_file.size {
    final_byte(schedule, record.built, record.pages, torn, at)
      == final_byte(schedule, record.built, record.pages, disk, at)
  } by {
    if schedule.step_that_builds(at / schedule.patch.page_size) is some(step)
        and step >= record.built {
      same_sources(schedule.patch, schedule.patch.steps[step].pieces, disk, torn)
    }
  }
}

pub proof fn last_round_finishes(schedule: Schedule, record: Record, disk: [u8]) {
  require can_resume(schedule, record, disk), is_written(schedule, record, disk)
  require record.built == schedule.patch.steps.size
  claim schedule.patch.new_file.is_of(bytes_at(disk, 0, schedule.patch.new_file.size))

  prove every at in 0..schedule.patch.new_file.size {
    final_byte(schedule, record.built, record.pages, disk, at) == (disk.get(at) else 0)
  }
}

pub proof fn waiting_pages_leave_room(schedule: Schedule, pages: [NewPage], built: Size) {
  require built <= schedule.patch.steps.size, are_built_pages(schedule, pages, built)
  require every page in pages { schedule.is_needed(page.number, built) }
  claim pages.size < schedule.patch.room

  pigeonhole(
    pages,
    page => page.number,
    waiting(schedule.patch.steps, built).map(step => step.page),
  )
}

pub proof fn dropping_keeps_outcome(schedule: Schedule, before: Record, next: Record) {
  require is_record_for(schedule, before), next.built == before.built
  require next.pages == before.pages.filter(page => schedule.is_needed(page.number, before.built))
  claim every disk: List<u8> {
    if is_written(schedule, before, disk) {
      outcome_of(schedule, next, disk) == outcome_of(schedule, before, disk)
    }
  } by {
    prove every at in 0..schedule.patch.new_file.size {
      final_byte(schedule, next.built, next.pages, disk, at)
        == final_byte(schedule, before.built, before.pages, disk, at)
    }
  }
}

pub proof fn building_keeps_outcome(schedule: Schedule, before: Record, next: Record) {
  require is_record_for(schedule, before), before.built < schedule.patch.steps.size
  require next.built == before.built + 1, next.pages.size == before.pages.size + 1

  spec page = next.pages[before.pages.size]
  spec step = schedule.patch.steps[before.built]

  require next.pages == before.pages + [page], page.number == step.page

  claim every disk: List<u8> {
    if page.contents == joined(step.pieces, schedule.patch.page_size, disk) {
      outcome_of(schedule, next, disk) == outcome_of(schedule, before, disk)
    }
  } by {
    prove every at in 0..schedule.patch.new_file.size {
      final_byte(schedule, next.built, next.pages, disk, at)
        == final_byte(schedule, before.built, before.pages, disk, at)
    }
  }
}

proof fn same_sources(patch: Patch, pieces: [Piece], disk: [u8], torn: [u8]) {
  require every piece in pieces {
    if piece is :copied(source) { is_in_its_page(patch, source) }
  }

  require every at: Int {
    if copies(pieces, patch.page_size, at) { torn.get(at) == disk.get(at) }
  }

  claim joined(pieces, patch.page_size, torn) == joined(pieces, patch.page_size, disk)

  if pieces.last() is some(last) {
    same_sources(patch, pieces[..pieces.size - 1], disk, torn)
    if last is :copied(source) {
      start = source.page * patch.page_size + source.offset
      prove bytes_at(torn, start, source.size) == bytes_at(disk, start, source.size)
    }
  }
}

pub proof fn page_is_spare(schedule: Schedule, record: Record, page: NewPage) {
  require is_record_for(schedule, record), record.pages.has(page)
  require not schedule.is_needed(page.number, record.built)

  spec start = page.number * schedule.patch.page_size
  claim is_spare(schedule, record, start, start + page.contents.size)
}

pub proof fn growth_is_spare(schedule: Schedule, record: Record, start: Int, end: Int) {
  require record.built == 0, start >= schedule.patch.old_file.size

  about is_spare(schedule, record, start, end)
  claim is_spare(schedule, record, start, end)
}

pub proof fn tail_is_spare(schedule: Schedule, record: Record, start: Int, end: Int) {
  require record.built >= schedule.patch.steps.size, start >= schedule.patch.new_file.size

  about is_spare(schedule, record, start, end)
  claim is_spare(schedule, record, start, end)
}
