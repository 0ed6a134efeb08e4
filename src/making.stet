// The work on shore: compares two files, and returns the patch from one to the other.
import cores
import io
import ./block_index { BlockIndex }
import ./building
import ./inventory { Inventory }
import ./known_file { KnownFile }
import ./matcher { Matcher }
import ./cached_file { CachedFile }
import ./ordering
import ./patch { ContentId, PageSize, Patch, Step }
import ./patch_format
import ./reading
import ./schedule { Schedule }

// The patch's file, and what the vessel will read from it.
pub data Made {
  bytes: List<u8>,
  schedule: Schedule,
  unknown_pages: Size,  // of the file that it starts from
}

// `room` is how many pages the vessel's progress record may hold.
pub fn make(old_file: io.File, new_file: io.File, page_size: PageSize, room: Size) -> Made {
  require room >= 1

  rehearsed(old_file, new_file, () => {
    from = reading.content_id(old_file, old_file.size())
    made = write(KnownFile.whole(old_file, from.size, page_size), from, new_file, room)
    forecast = building.forecast(old_file, made.schedule)
    (made, forecast)
  })
}

// The same, but the patch starts from the file that's on board.
pub fn repair(old_file: io.File, new_file: io.File, on_board: Inventory, room: Size) -> Made {
  require room >= 1

  // The patch that's returned was rehearsed, and gave the file that it names.
  claim if succeeds {
    last KnownFile.forecast(_, tried) returned found
      and tried.patch == result.schedule.patch
      and found == tried.patch.new_file
  }

  rehearsed(old_file, new_file, () => {
    known = KnownFile.listed(on_board, old_file, new_file)
    made = write(known, on_board.file, new_file, room)
    forecast = known.forecast(made.schedule)
    (made, forecast)
  })
}

// The link is too dear to find a fault at the other end, so the patch is tried here first.
// `attempt` returns a patch, and identifies the file that it gave.
fn rehearsed(
  old_file: io.File,
  new_file: io.File,
  attempt: fn() -> (Made, ContentId) fails io.Error,
) -> Made {
  (made, forecast) = old_file.fail_if_changed(() => new_file.fail_if_changed(attempt))
  if forecast != made.schedule.patch.new_file { panic("the patch doesn't give the new file") }
  made
}

fn write(known: KnownFile, from: ContentId, new_file: io.File, room: Size) -> Made {
  bytes = patch_format.encode(plan(known, from, new_file, room))
  schedule = Schedule(patch_format.decode(bytes)) catch e { panic("the patch is unusable: {e}") }
  Made { bytes, schedule, unknown_pages: from.size.ceil_div(known.page_size) - known.known_count() }
}

fn plan(known: KnownFile, from: ContentId, new_file: io.File, room: Size) -> Patch {
  claim if succeeds { result.page_size == known.page_size and result.room <= room }

  page_size = known.page_size
  to = reading.content_id(new_file, new_file.size())
  changes = find_changes(known, new_file, to.size)

  // Half of the room is kept for pages that pass straight through. With less, each round would save
  // all the waiting pages again in order to write only a few.
  steps = ordering.arrange(changes, room / 2, source => known.source(source))
  Patch { page_size, room: min(room, max(steps.size, 1)), old_file: from, new_file: to, steps }
}

// Returns a step for each page that differs or is unknown, in the file's order.
fn find_changes(known: KnownFile, new_file: io.File, new_size: Size) -> List<Step> {
  page_size = known.page_size
  index = BlockIndex(known)
  chunk_size = reading.chunk_size(page_size)
  starts = List.filled_by(new_size.ceil_div(chunk_size), chunk => chunk * chunk_size)

  cores.fold(
    starts,
    :in_order,
    List<Step>(),
    start => {
      new_bytes = reading.exactly(new_file, start, min(chunk_size, new_size - start))
      old_bytes = known.read(start, (known.size - start).clamp(0, new_bytes.size))

      var matcher = Matcher(index, CachedFile(known), page_size), steps = List<Step>()
      for at in 0..new_bytes.size by page_size {
        (page, end) = ((start + at) / page_size, min(at + page_size, new_bytes.size))
        is_same = end <= old_bytes.size and old_bytes[at..end] == new_bytes[at..end]
        if is_same and known.is_known(page) { continue }
        steps.push(Step { page, pieces: matcher.describe(start + at, new_bytes[at..end]) })
      }

      steps
    },
    (edit all, take steps) => all.append(steps),
  )
}
