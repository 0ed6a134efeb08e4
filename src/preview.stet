// Reads the file that several patches would leave, without writing it or the files on the way. Each
// patch is a layer, which says where each byte of its new file comes from.
import io
import sha256
import ./patch { Fingerprint }
import ./progress { NewPage }
import ./reading
import ./schedule { Schedule }

type Origin = below(at: Int) | bytes([u8]) | zeros

// The bytes from `start` up to `end`.
data Run { start: Int, end: Int, origin: Origin }

// The runs are in order, and cover the file.
pub type Layer { size: Size, runs: List<Run> }

// What's left to do of a patch, once the first `built` steps have been built, and their pages are
// either `held` or written.
pub fn Layer.new(schedule: Schedule, built: Size = 0, held: [NewPage] = []) -> Layer {
  patch = schedule.patch
  var changes = List<Run>()
  for page in held {
    start = page.number * patch.page_size
    changes.push(Run { start, end: start + page.contents.size, origin: :bytes(page.contents) })
  }

  for step in patch.steps[built..] {
    var start = step.page * patch.page_size
    for piece in step.pieces {
      origin: Origin = match piece {
        :copied(source) => :below(source.page * patch.page_size + source.offset)
        :fresh(bytes) => :bytes(bytes)
        :zeros(_) => :zeros
      }

      changes.push(Run { start, end: start + piece.size(), origin })
      start += piece.size()
    }
  }

  // The bytes between the changes stay where they are.
  changes.sort_by_int(run => run.start)
  size = patch.new_file.size
  var runs = List<Run>(), at = 0
  for change in changes {
    if at < change.start {
      runs.push(Run { start: at, end: change.start, origin: :below(at) })
    }

    runs.push(change)
    at = change.end
  }

  if at < size { runs.push(Run { start: at, end: size, origin: :below(at) }) }
  Layer { size, runs }
}

// Identifies the last layer's file. The first layer has to fit the database, and each of the others
// the file of the one before.
pub fn fingerprint(database: io.File, layers: [Layer]) -> Fingerprint {
  require layers.size > 0

  claim never uses files except [files.read]

  size = layers[layers.size - 1].size
  chunk_size = reading.chunk_size(1)
  var hash = sha256.Sha256.new(), chunk = List<u8>()
  for start in 0..size by chunk_size {
    chunk.clear()
    add_bytes(edit chunk, database, layers, start, min(start + chunk_size, size))
    hash.add(chunk)
  }

  Fingerprint { size, sha256: hash.digest() }
}

fn add_bytes(edit out: List<u8>, database: io.File, layers: [Layer], start: Int, end: Int)
    fails io.Error {
  top = layers.last() else return out.extend(reading.exactly(database, start, end - start))
  for run in top.runs[top.runs.partition_point(each => each.end <= start)..] {
    if run.start >= end { break }
    (from, to) = (max(start, run.start) - run.start, min(end, run.end) - run.start)
    match run.origin {
      :below(at) => add_bytes(edit out, database, layers[..layers.size - 1], at + from, at + to)
      :bytes(bytes) => out.extend(bytes[from..to])
      :zeros => out.grow_by(to - from, 0)
    }
  }
}
