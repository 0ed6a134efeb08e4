// Builds new pages from the database, and works out what the whole file will be. It only reads.
import io
import sha256
import ./patch { ContentId, PageSize, Piece, Step, is_whole_page, size_of }
import ./progress { NewPage }
import ./reading { bytes_at }
import ./schedule { Schedule }

// What these pieces stand for, while the database holds `disk`.
pub spec fn joined(pieces: [Piece], page_size: Int, disk: [u8]) -> [u8] {
  claim result.size == size_of(pieces)

  last = pieces.last() else return []
  joined(pieces[..pieces.size - 1], page_size, disk) + match last {
    :copied(source) => bytes_at(disk, source.page * page_size + source.offset, source.size)
    :fresh(bytes) => bytes
    :zeros(size) => repeated_byte(0, size)
  }
}

// The step's sources have to be intact.
pub fn build(database: io.File, page_size: PageSize, step: Step) -> NewPage {
  proved require every piece in step.pieces {
    if piece is :copied(source) { source.page * page_size <= 1 << 56 }
  }

  claim never panics

  // It reads the step's sources, and nothing else.
  claim never uses files except [io.File.read_exact]
  claim before io.File.read_exact(file, at, size) {
    file.name == database.name and any piece in step.pieces {
      piece is :copied(source)
        and at == source.page * page_size + source.offset
        and size == source.size
    }
  }

  // The page is its pieces, joined.
  claim if succeeds {
    result.number == step.page and result.contents.size == size_of(step.pieces)
  }

  claim every disk: List<u8> {
    if succeeds and io.holds(database.name, disk) {
      result.contents == joined(step.pieces, page_size, disk)
    }
  }

  var contents = List<u8>()
  for piece in step.pieces {
    match piece {
      :copied(source) => contents.extend(reading.source(database, page_size, source))
      :fresh(bytes) => contents.extend(bytes)
      :zeros(size) => contents.grow_by(size, 0)
    }
  }

  NewPage { number: step.page, contents }
}

// The file that finishing the patch would leave, if the database holds `disk`, the first `built`
// steps have been built, and their pages are either `held` or written.
pub spec fn outcome(schedule: Schedule, built: Int, held: [NewPage], disk: [u8]) -> [u8] {
  opaque

  claim result.size == schedule.patch.new_file.size
  claim every at, byte in result { byte == final_byte(schedule, built, held, disk, at) }

  range_list(0, schedule.patch.new_file.size).map(at => final_byte(schedule, built, held, disk, at))
}

pub spec fn final_byte(schedule: Schedule, built: Int, held: [NewPage], disk: [u8], at: Int) -> u8 {
  require 0 <= at < schedule.patch.new_file.size

  patch = schedule.patch
  (page, offset) = (at / patch.page_size, at % patch.page_size)
  if held.first_where(each => each.number == page) is some(found) {
    found.contents.get(offset) else 0
  } else if schedule.step_that_builds(page) is some(step) and step >= built {
    joined(patch.steps[step].pieces, patch.page_size, disk).get(offset) else 0
  } else {
    disk.get(at) else 0
  }
}

// Identifies that file. Every source that's still needed is intact at any such point, so each
// remaining page can be built now, in any order.
pub fn forecast(
  database: io.File,
  schedule: Schedule,
  built: Size = 0,
  held: [NewPage] = [],
) -> ContentId {
  proved require held.all_distinct(page => page.number)
  proved require every page in held {
    is_whole_page(schedule.patch, page.number, page.contents.size)
  }

  claim never panics
  claim never uses files except [files.read]
  claim every disk: List<u8> {
    if succeeds and io.holds(database.name, disk) {
      result.is_of(outcome(schedule, built, held, disk))
    }
  }

  patch = schedule.patch
  index_in_held = Map.of_pairs(List.filled_by(held.size, index => (held[index].number, index)))
  present = database.size()
  chunk_size = reading.chunk_size(patch.page_size)

  var hash = sha256.Sha256.new()
  spec var hashed: [u8] = []
  for start in 0..patch.new_file.size by chunk_size {
    invariant start % patch.page_size == 0
    invariant hash.has_input(hashed) and hashed.size == min(start, patch.new_file.size)
    invariant every disk: List<u8> {
      if io.holds(database.name, disk) {
        present == disk.size and appears_at(outcome(schedule, built, held, disk), hashed, 0)
      }
    }

    size = min(chunk_size, patch.new_file.size - start)
    var chunk = reading.exactly(database, start, (present - start).clamp(0, size))
    chunk.grow_to(size, 0)
    prove every disk: List<u8> {
      if io.holds(database.name, disk) { chunk == bytes_at(disk, start, size) }
    }

    for at in 0..size by patch.page_size {
      invariant at % patch.page_size == 0 and chunk.size == size
      invariant every disk: List<u8> {
        if io.holds(database.name, disk) {
          present == disk.size
            and appears_at(outcome(schedule, built, held, disk), hashed, 0)
            and every i, byte in chunk {
              byte
                == if i < at {
                  final_byte(schedule, built, held, disk, start + i)
                } else {
                  disk.get(start + i) else 0
                }
            }
        }
      }

      page = (start + at) / patch.page_size
      prove every i in at..min(at + patch.page_size, size) {
        (start + i) / patch.page_size == page and (start + i) % patch.page_size == i - at
      }

      edit contents = chunk[at..min(at + patch.page_size, size)]
      if index_in_held.get(page) is some(index) {
        contents.copy_from(held[index].contents)
      } else if schedule.step_that_builds(page) is some(step) and step >= built {
        contents.copy_from(build(database, patch.page_size, patch.steps[step]).contents)
      }
    }

    prove every disk: List<u8> {
      if io.holds(database.name, disk) {
        appears_at(outcome(schedule, built, held, disk), chunk, start)
      }
    }

    spec before = hash
    hash.add(chunk)
    proof hash.add_appends_input(before, hashed, chunk)
    spec hashed = hashed + chunk
  }

  prove every disk: List<u8> {
    if io.holds(database.name, disk) { hashed == outcome(schedule, built, held, disk) }
  }

  proof hash.digest_matches_spec(hashed)
  ContentId { size: patch.new_file.size, sha256: hash.digest() }
}
