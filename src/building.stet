// Builds new pages from the database, and works out what the whole file will be. It only reads.
import io
import sha256
import ./patch { Fingerprint, PageSize, Piece, Step, size_of }
import ./progress { NewPage }
import ./reading { bytes_at }
import ./schedule { Schedule }

// What these pieces stand for, while the database holds `disk`.
pub spec fn joined(pieces: [Piece], page_size: Int, disk: [u8]) -> [u8] {
  claim result.size == size_of(pieces)

  last = pieces.last() else return []
  joined(pieces[..pieces.size - 1], page_size, disk) + match last {
    :copied(source) => bytes_at(disk, source.page * page_size + source.offset, source.size)
    :fresh(bytes) => bytes
    :zeros(size) => repeated_byte(0, size)
  }
}

// The step's sources have to be intact.
pub fn build(database: io.File, page_size: PageSize, step: Step) -> NewPage {
  // It reads the step's sources, and nothing else.
  claim never uses files except [io.File.read_exact]
  claim before io.File.read_exact(file, at, size) {
    file.name == database.name and any piece in step.pieces {
      piece is :copied(source)
        and at == source.page * page_size + source.offset
        and size == source.size
    }
  }

  // The page is its pieces, joined.
  claim if succeeds {
    result.number == step.page and result.contents.size == size_of(step.pieces)
  }

  claim every disk: List<u8> {
    if succeeds and io.holds(database.name, disk) {
      result.contents == joined(step.pieces, page_size, disk)
    }
  }

  var contents = List<u8>()
  for done, piece in step.pieces {
    invariant contents.size == size_of(step.pieces[..done])
    invariant every disk: List<u8> {
      if io.holds(database.name, disk) { contents == joined(step.pieces[..done], page_size, disk) }
    }

    match piece {
      :copied(source) => contents.extend(reading.source(database, page_size, source))
      :fresh(bytes) => contents.extend(bytes)
      :zeros(size) => contents.grow_by(size, 0)
    }
  }

  NewPage { number: step.page, contents }
}

// Identifies the file that finishing the patch would leave, if the first `built` steps have been
// built, and their pages are either `held` or written. Every source that's still needed is intact
// at any such point, so each remaining page can be built now, in any order.
pub fn forecast(
  database: io.File,
  schedule: Schedule,
  built: Size = 0,
  held: [NewPage] = [],
) -> Fingerprint {
  patch = schedule.patch
  place_in_held = Map.of_pairs(List.filled_by(held.size, place => (held[place].number, place)))
  present = database.size()
  chunk_size = reading.chunk_size(patch.page_size)

  var hash = sha256.Sha256.new()
  for start in 0..patch.new_file.size by chunk_size {
    size = min(chunk_size, patch.new_file.size - start)
    var chunk = reading.exactly(database, start, (present - start).clamp(0, size))
    chunk.grow_to(size, 0)

    for at in 0..size by patch.page_size {
      page = (start + at) / patch.page_size
      edit contents = chunk[at..min(at + patch.page_size, size)]
      if place_in_held.get(page) is some(place) {
        contents.copy_from(held[place].contents)
      } else if schedule.step_that_builds(page) is some(step) and step >= built {
        contents.copy_from(build(database, patch.page_size, patch.steps[step]).contents)
      }
    }

    hash.add(chunk)
  }

  Fingerprint { size: patch.new_file.size, sha256: hash.digest() }
}
