// The work on shore: compares two files, and returns the patch from one to the other.
import cores
import io
import ./block_index { BlockIndex }
import ./building
import ./matcher { Matcher }
import ./old_file { OldFile }
import ./ordering
import ./patch { PageSize, Patch, Step }
import ./patch_format
import ./reading
import ./schedule { Schedule }

// The patch's file, and what the vessel will read from it.
pub data Made { bytes: List<u8>, schedule: Schedule }

// `room` is how many pages the vessel's progress record may hold.
pub fn make(old_file: io.File, new_file: io.File, page_size: PageSize, room: Size) -> Made {
  require room >= 1

  // The link is too dear to find a fault at the other end, so the patch is tried here first.
  (made, forecast) = old_file.fail_if_changed(() => new_file.fail_if_changed(() => {
    bytes = patch_format.encode(plan(old_file, new_file, page_size, room))
    schedule = Schedule(patch_format.decode(bytes)) catch e { panic("the patch is unusable: {e}") }
    outcome = building.forecast(old_file, schedule)
    (Made { bytes, schedule }, outcome)
  }))

  if forecast != made.schedule.patch.new_file { panic("the patch doesn't give the new file") }
  made
}

fn plan(old_file: io.File, new_file: io.File, page_size: PageSize, room: Size) -> Patch {
  claim if succeeds { result.page_size == page_size and result.room <= room }

  from = reading.fingerprint(old_file, old_file.size())
  to = reading.fingerprint(new_file, new_file.size())
  changes = find_changes(old_file, from.size, new_file, to.size, page_size)

  // Half of the room is kept for pages that pass straight through. With less, each round would save
  // all the waiting pages again in order to write only a few.
  steps = ordering.arrange(changes, room / 2, source => reading.source(old_file, page_size, source))
  Patch { page_size, room: min(room, max(steps.size, 1)), old_file: from, new_file: to, steps }
}

// Returns a step for each page that differs, in the file's order.
fn find_changes(
  old_file: io.File,
  old_size: Size,
  new_file: io.File,
  new_size: Size,
  page_size: PageSize,
) -> List<Step> {
  index = BlockIndex(old_file, old_size, page_size)
  chunk_size = reading.chunk_size(page_size)
  starts = List.filled_by(new_size.ceil_div(chunk_size), chunk => chunk * chunk_size)

  cores.fold(
    starts,
    :in_order,
    List<Step>(),
    start => {
      new_bytes = reading.exactly(new_file, start, min(chunk_size, new_size - start))
      old_bytes = reading.exactly(old_file, start, (old_size - start).clamp(0, new_bytes.size))

      var matcher = Matcher(index, OldFile(old_file, old_size), page_size), steps = List<Step>()
      for at in 0..new_bytes.size by page_size {
        end = min(at + page_size, new_bytes.size)
        if end <= old_bytes.size and old_bytes[at..end] == new_bytes[at..end] { continue }
        pieces = matcher.describe(start + at, new_bytes[at..end])
        steps.push(Step { page: (start + at) / page_size, pieces })
      }

      steps
    },
    (edit all, take steps) => all.append(steps),
  )
}
