// Reads the file that several patches would leave, without writing it or the files on the way. It
// keeps track of where each byte of that file comes from, a patch at a time.
import io
import sha256
import ./patch { ContentId, max_page_size }
import ./progress { NewPage }
import ./reading
import ./schedule { Schedule }

// An *address* says where a byte comes from. It's one number, since there may be millions of them.
// The offsets in the file below come first, then zeros, and then each of `Preview.fresh`. There are
// gaps between those, so no run goes from one to the next.
const first_zero = 1 << 57
const first_fresh = 1 << 58
const fresh_spacing = 2 * max_page_size

// The bytes from the previous run's end up to `end` have consecutive addresses.
data Run { end: Int, address: Int }

// Describes a file by the one below it. The runs are in order, and cover the file.
type Layer { runs: List<Run> = [] }

// Some bytes that belong at offset `at`.
data Part { at: Int, size: Int, address: Int }

pub type Preview {
  layers: List<Layer>,  // The database is below the first. There's usually just one.
  fresh: List<[u8]>,    // the bytes that the patches and the record hold
  runs_added: Int,
}

pub fn Preview.new() -> Preview { Preview { layers: [], fresh: [], runs_added: 0 } }

// Adds what's left to do of a patch, once the first `built` steps have been built, and their pages
// are either `held` or written. The first patch has to fit the database, and each of the others the
// file of the one before.
pub fn Preview.add(edit self, schedule: Schedule, built: Size = 0, held: [NewPage] = []) {
  from schedule, held

  patch = schedule.patch
  var changes = List<Part>()
  for page in held {
    address = @add_fresh(page.contents)
    changes.push(Part { at: page.number * patch.page_size, size: page.contents.size, address })
  }

  for step in patch.steps[built..] {
    var at = step.page * patch.page_size
    for piece in step.pieces {
      address = match piece {
        :copied(source) => source.page * patch.page_size + source.offset
        :fresh(bytes) => @add_fresh(bytes)
        :zeros(_) => first_zero + at
      }

      changes.push(Part { at, size: piece.size(), address })
      at += piece.size()
    }
  }

  @add_layer(Layer(changes, patch.new_file.size))
}

// Returns the bytes' address.
fn Preview.add_fresh(edit self, bytes: [u8]) -> Int {
  from bytes

  @fresh.push(bytes)
  first_fresh + (@fresh.size - 1) * fresh_spacing
}

// If no byte is copied twice, a merged layer has no more runs than were added to it. Ordinary
// patches do copy a few bytes twice, so a quarter more is allowed. The figure is a judgment: more
// would cost memory, and less would make more layers to read through.
fn max_merged_runs(runs_added: Int) -> Int { runs_added * 5 / 4 }

// Merges the layer into the top one, so that a read needn't go through every patch. But a patch
// that copies the same bytes many times could multiply the runs, so it gets a layer of its own.
fn Preview.add_layer(edit self, take layer: Layer) {
  @runs_added += layer.runs.size
  max_runs = max_merged_runs(@runs_added)
  if @layers.last() is some(top) and take top.merged(layer, max_runs) is some(merged) {
    @layers[@layers.size - 1] = merged
  } else {
    @layers.push(layer)
  }
}

// The bytes between the changes stay where they are.
fn Layer.new(take changes: List<Part>, size: Size) -> Layer {
  changes.sort_by_int(change => change.at)
  var layer = Layer {}
  for change in changes {
    layer.push(layer.size(), change.at - layer.size())
    layer.push(change.address, change.size)
  }

  layer.push(layer.size(), size - layer.size())
  layer
}

fn Layer.start_of(self, run: Size) -> Int {
  if run == 0 { 0 } else { @runs[run - 1].end }
}

fn Layer.size(self) -> Int { @start_of(@runs.size) }

fn Layer.push(edit self, address: Int, size: Int) {
  if size == 0 { return }
  (last, end) = (@runs.size - 1, @size())
  if last >= 0 and @runs[last].address + end - @start_of(last) == address {
    @runs[last].end += size
  } else {
    @runs.push(Run { end: end + size, address })
  }
}

// Visits the bytes from `start` up to `end`, in order, by each run's address and size.
fn Layer.each_run(self, start: Int, end: Int, visit: fn(Int, Int)) {
  var at = start, run = @runs.partition_point(each => each.end <= start)
  while at < end {
    visit(@runs[run].address + at - @start_of(run), min(@runs[run].end, end) - at)
    at = @runs[run].end
    run += 1
  }
}

// Describes `above`'s file by the one below this layer. Returns none if that takes too many runs.
fn Layer.merged(self, above: Layer, max_runs: Int) -> Layer? {
  var merged = Layer {}
  for run in above.runs {
    size = run.end - merged.size()
    if run.address < first_zero {
      @each_run(run.address, run.address + size, (address, count) => merged.push(address, count))
    } else {
      merged.push(run.address, size)
    }

    if merged.runs.size > max_runs { return none }
  }

  merged
}

// Identifies the file that the last patch would leave.
pub fn Preview.content_id(self, database: io.File) -> ContentId {
  claim never uses files except [files.read]

  size = (@layers.last() else panic("no patch has been added")).size()
  chunk_size = reading.chunk_size(1)
  var hash = sha256.Sha256.new(), chunk = List<u8>(), unread = List<Part>()
  for start in 0..size by chunk_size {
    chunk.clear()
    unread.clear()
    @add_bytes(edit chunk, edit unread, @layers.size, start, min(chunk_size, size - start))
    read_parts(edit chunk, edit unread, database)
    hash.add(chunk)
  }

  ContentId { size, sha256: hash.digest() }
}

// Adds the bytes at an address, where the file below is that of the first `depth` layers. It only
// leaves room for those that come from the database, and lists them in `unread`.
fn Preview.add_bytes(
  self,
  edit chunk: List<u8>,
  edit unread: List<Part>,
  depth: Size,
  address: Int,
  size: Int,
) {
  if address >= first_fresh {
    bytes = @fresh[(address - first_fresh) / fresh_spacing]
    chunk.extend(bytes[address % fresh_spacing..][..size])
  } else if address >= first_zero {
    chunk.grow_by(size, 0)
  } else if depth == 0 {
    unread.push(Part { at: chunk.size, size, address })
    chunk.grow_by(size, 0)
  } else {
    @layers[depth - 1].each_run(address, address + size, (below, count) => {
      @add_bytes(edit chunk, edit unread, depth - 1, below, count)
    })
  }
}

// It's quicker to read this many bytes for nothing than to make another call.
const max_gap = 4096

// Most parts are a few bytes long, so those that are near each other are read together.
fn read_parts(edit chunk: [u8], edit parts: [Part], database: io.File) {
  parts.sort_by_int(part => part.address)
  var first = 0
  while first < parts.size {
    start = parts[first].address
    var next = first, end = start
    while next < parts.size and parts[next].address < min(end + max_gap, start + chunk.size) {
      end = max(end, parts[next].address + parts[next].size)
      next += 1
    }

    bytes = reading.exactly(database, start, end - start)
    for part in parts[first..next] {
      chunk[part.at..][..part.size].copy_from(bytes[part.address - start..][..part.size])
    }

    first = next
  }
}
