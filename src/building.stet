// Builds new pages from the database, and works out what the whole file will be. It only reads.
import io
import sha256
import ./patch { Fingerprint, PageSize, Step }
import ./progress { NewPage }
import ./reading
import ./schedule { Schedule }

// The step's sources have to be intact.
pub fn build(database: io.File, page_size: PageSize, step: Step) -> NewPage {
  var contents = List<u8>()
  for piece in step.pieces {
    match piece {
      :copied(source) => contents.extend(reading.source(database, page_size, source))
      :fresh(bytes) => contents.extend(bytes)
      :zeros(size) => contents.grow_by(size, 0)
    }
  }

  NewPage { number: step.page, contents }
}

// Identifies the file that finishing the patch would leave, if the first `built` steps have been
// built, and their pages are either `held` or written. Every source that's still needed is intact
// at any such point, so each remaining page can be built now, in any order.
pub fn forecast(
  database: io.File,
  schedule: Schedule,
  built: Size = 0,
  held: [NewPage] = [],
) -> Fingerprint {
  patch = schedule.patch
  place_in_held = Map.of_pairs(List.filled_by(held.size, place => (held[place].number, place)))
  present = database.size()
  chunk_size = reading.chunk_size(patch.page_size)

  var hash = sha256.Sha256.new()
  for start in 0..patch.new_file.size by chunk_size {
    size = min(chunk_size, patch.new_file.size - start)
    var chunk = reading.exactly(database, start, (present - start).clamp(0, size))
    chunk.grow_to(size, 0)

    for at in 0..size by patch.page_size {
      page = (start + at) / patch.page_size
      edit contents = chunk[at..min(at + patch.page_size, size)]
      if place_in_held.get(page) is some(place) {
        contents.copy_from(held[place].contents)
      } else if schedule.step_that_builds(page) is some(step) and step >= built {
        contents.copy_from(build(database, patch.page_size, patch.steps[step]).contents)
      }
    }

    hash.add(chunk)
  }

  Fingerprint { size: patch.new_file.size, sha256: hash.digest() }
}
