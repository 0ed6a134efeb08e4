// Why a patch survives being stopped. This module has only terms for claims, and proofs.
import ./patch { Step }
import ./progress { Record }
import ./schedule { Schedule }
import ./survey { is_record_for }

// Whether finishing the patch from this record depends on the database's byte at `at`. It does if a
// later step copies that byte, or if it's part of the new file and won't be written again.
pub spec fn is_in_use(schedule: Schedule, record: Record, at: Int) -> Bool {
  patch = schedule.patch
  (any index, step in patch.steps { index >= record.built and copies(step, patch.page_size, at) })
    or (0 <= at < patch.new_file.size and not is_pending(schedule, record, at / patch.page_size))
}

spec fn copies(step: Step, page_size: Int, at: Int) -> Bool {
  any piece in step.pieces {
    piece is :copied(source) and 0 <= at - (source.page * page_size + source.offset) < source.size
  }
}

// Whether this page is in the record, or has yet to be built.
spec fn is_pending(schedule: Schedule, record: Record, page: Int) -> Bool {
  (any held in record.pages { held.number == page })
    or any index, step in schedule.patch.steps { index >= record.built and step.page == page }
}

// Whether the bytes from `start` up to `end` could be lost without harm.
pub spec fn is_spare(schedule: Schedule, record: Record, start: Int, end: Int) -> Bool {
  opaque
  every at in start..end { not is_in_use(schedule, record, at) }
}

pub proof fn page_is_spare(schedule: Schedule, record: Record, page: progress.NewPage) {
  require is_record_for(schedule, record), record.pages.has(page)
  require not schedule.is_needed(page.number, record.built)

  spec start = page.number * schedule.patch.page_size
  claim is_spare(schedule, record, start, start + page.contents.size)
}

pub proof fn growth_is_spare(schedule: Schedule, record: Record, start: Int, end: Int) {
  require record.built == 0, start >= schedule.patch.old_file.size

  about is_spare(schedule, record, start, end)
  claim is_spare(schedule, record, start, end)
}

pub proof fn tail_is_spare(schedule: Schedule, record: Record, start: Int, end: Int) {
  require record.built >= schedule.patch.steps.size, start >= schedule.patch.new_file.size

  about is_spare(schedule, record, start, end)
  claim is_spare(schedule, record, start, end)
}
