// Says whether a progress record, and the database's size, could have come from running a patch. It
// doesn't look at the pages' bytes, which is the survey's job.
import ./patch { Patch, extent_of, is_whole_page }
import ./progress { NewPage, Record }
import ./schedule { Schedule }

// Whether the record holds only whole pages of steps that it has built, in their order.
pub spec fn is_record_for(schedule: Schedule, record: Record) -> Bool {
  record.built <= schedule.patch.steps.size
    and record.pages.size <= schedule.patch.room
    and are_built_pages(schedule, record.pages, record.built)
}

pub spec fn are_built_pages(schedule: Schedule, pages: [NewPage], built: Int) -> Bool {
  (every page in pages {
    0 <= step_of(schedule, page) < built
      and is_whole_page(schedule.patch, page.number, page.contents.size)
  })
    and every later in 0..pages.size {
      every earlier in 0..later {
        step_of(schedule, pages[earlier]) < step_of(schedule, pages[later])
      }
    }
}

pub spec fn step_of(schedule: Schedule, page: NewPage) -> Int {
  schedule.step_that_builds(page.number) else -1
}

pub fn fits(record: Record, schedule: Schedule) -> Bool {
  claim result == is_record_for(schedule, record)

  patch = schedule.patch
  if record.built > patch.steps.size or record.pages.size > patch.room { return false }

  var previous = -1
  for done, page in record.pages {
    invariant are_built_pages(schedule, record.pages[..done], record.built)
    invariant previous == if done == 0 { -1 } else { step_of(schedule, record.pages[done - 1]) }

    step = schedule.step_that_builds(page.number) else return false
    extent = extent_of(page.number, patch.page_size, patch.new_file.size) else return false
    if not previous < step < record.built or page.contents.size != extent.size { return false }
    previous = step
  }

  true
}

// The database grows before the first step, and shrinks after the last.
pub fn is_possible_size(size: Size, patch: Patch, built: Size) -> Bool {
  largest = max(patch.old_file.size, patch.new_file.size)
  size == largest
    or (built == 0 and patch.old_file.size <= size <= largest)
    or (built == patch.steps.size and size == patch.new_file.size)
}
