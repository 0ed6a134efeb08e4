// Says when each old page may be overwritten. The vessel works this out for itself from what the
// steps read, so no mistake in ordering them on shore can destroy a source.
//
// Steps are built in order. A new page that can't be written yet *waits* in the progress record,
// until the last step that reads its old bytes has been built.
part proofs/schedule

import ./patch { Patch, Step, is_well_formed }
import ./progress

pub type Unworkable = page_built_twice | page_never_built | scratch_too_small

// A patch whose steps can be taken within its scratch space.
pub type Schedule {
  pub readonly patch: Patch,
  pub readonly most_waiting: Int,  // the largest number of pages that ever wait at once
  step_of: Map<Size, Size>,        // for a page, the step that builds it
  last_reader: Map<Size, Size>,    // for an old page, the last step that reads it
}
  claim is_well_formed(@patch)
  claim is_index_of(@step_of, @patch.steps) and covers_growth(@step_of, @patch)
  claim are_last_readers(@last_reader, @patch.steps)

  // A round can only build a page if the pages that wait leave room for one.
  claim @most_waiting < @patch.room
  claim every built in 0..=@patch.steps.size { waiting(@patch.steps, built).size <= @most_waiting }

pub spec fn reads(step: Step, page: Int) -> Bool {
  any piece in step.pieces { piece is :copied(source) and source.page == page }
}

// Whether a step after the first `built` reads this old page.
pub spec fn is_still_read(steps: [Step], built: Int, page: Int) -> Bool {
  any later in max(built, 0)..steps.size { reads(steps[later], page) }
}

// The steps whose pages wait, once the first `built` have been built.
pub spec fn waiting(steps: [Step], built: Int) -> [Step] {
  require 0 <= built <= steps.size

  steps[..built].filter(step => is_still_read(steps, built, step.page))
}

spec fn is_index_of(step_of: Map<Size, Size>, steps: [Step]) -> Bool {
  (every page, index in step_of { index < steps.size and steps[index].page == page })
    and every index, step in steps { step_of.get(step.page) == index }
}

// Each byte that the file gains is in a page that has a step.
spec fn covers_growth(step_of: Map<Size, Size>, patch: Patch) -> Bool {
  every at in patch.old_file.size..patch.new_file.size { step_of.has(at / patch.page_size) }
}

spec fn are_last_readers(last_reader: Map<Size, Size>, steps: [Step]) -> Bool {
  (every page, last in last_reader { last < steps.size and reads(steps[last], page) })
    and every index, step in steps {
      every piece in step.pieces {
        if piece is :copied(source) { last_reader.get(source.page) is some(last) and index <= last }
      }
    }
}

pub fn Schedule.new(take patch: Patch) -> Schedule fails Unworkable {
  proved require is_well_formed(patch)
  claim if succeeds { result.patch == old patch }
  claim if fails :scratch_too_small {
    any built in 0..=patch.steps.size { waiting(patch.steps, built).size >= patch.room }
  }

  step_of = index_steps(patch)
  last_reader = find_last_readers(patch.steps)
  most_waiting = count_most_waiting(patch.steps, last_reader)
  if most_waiting >= patch.room { fail :scratch_too_small }
  Schedule { patch, most_waiting, step_of, last_reader }
}

fn index_steps(patch: Patch) -> Map<Size, Size> fails Unworkable {
  claim if succeeds {
    is_index_of(result, patch.steps) and covers_growth(result, patch)
  }

  var step_of = Map<Size, Size>()
  for index, step in patch.steps {
    if step_of.put(step.page, index) is not none { fail :page_built_twice }
  }

  if patch.new_file.size > patch.old_file.size {
    for page in patch.old_file.size / patch.page_size
        ..patch.new_file.size.ceil_div(patch.page_size) {
      if not step_of.has(page) { fail :page_never_built }
    }
  }

  step_of
}

fn find_last_readers(steps: [Step]) -> Map<Size, Size> {
  claim are_last_readers(result, steps)

  var last_reader = Map<Size, Size>()
  for index, step in steps {
    for piece in step.pieces {
      if piece is :copied(source) { last_reader[source.page] = index }
    }
  }

  last_reader
}

fn count_most_waiting(steps: [Step], last_reader: Map<Size, Size>) -> Int {
  proved require are_last_readers(last_reader, steps)
  claim every built in 0..=steps.size { waiting(steps, built).size <= result }
  claim any built in 0..=steps.size { waiting(steps, built).size == result }

  var released_by = List.filled(steps.size, 0), count = 0, most = 0
  for index, step in steps {
    invariant count == read_from(steps[..index], last_reader, index)
    invariant every later in index..steps.size {
      released_by[later] == last_read_by(steps[..index], last_reader, later)
    }

    invariant every built in 0..=index { waiting(steps, built).size <= most }

    proof one_more_is_built(steps[..index], last_reader, index)
    count -= released_by[index]
    if last_reader.get(step.page) is some(last) and last > index {
      count += 1
      released_by[last] += 1
    }

    proof counts_waiting(steps, last_reader, index + 1)
    most = max(most, count)
  }

  most
}

// Returns none for a page that the patch leaves as it is.
pub fn Schedule.step_that_builds(self, page: Size) -> Size? {
  claim if result is some(index) {
    index < @patch.steps.size and @patch.steps[index].page == page
  }

  claim every index, step in @patch.steps {
    if step.page == page { result == index }
  }

  @step_of.get(page)
}

// Whether this page has to keep its old bytes, once the first `built` steps have been built.
pub fn Schedule.is_needed(self, page: Size, built: Size) -> Bool {
  claim result == any later in built..@patch.steps.size { reads(@patch.steps[later], page) }

  @last_reader.get(page) is some(last) and last >= built
}

// The most disk that the progress records take.
pub fn Schedule.scratch_size(self) -> Int {
  progress.scratch_for(min(@patch.room, @patch.steps.size), @patch.page_size)
}
