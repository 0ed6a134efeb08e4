// Reads and hashes files' bytes. A database may be far larger than memory, so it's read in parts.
import io
import sha256
import ./patch { ContentId, PageSize, Source }

const usual_chunk_size = 1 << 20

// How many bytes to read at a time, so that each read is a whole number of units.
pub fn chunk_size(unit: Int) -> Int {
  require 1 <= unit <= 1 << 56

  max(usual_chunk_size / unit, 1) * unit
}

// Part of a file that holds `disk`, with zeros for whatever is past its end.
pub spec fn bytes_at(disk: [u8], at: Int, size: Int) -> [u8] {
  claim result.size == max(size, 0)
  claim every i in 0..size { result[i] == (disk.get(at + i) else 0) }

  range_list(0, size).map(i => disk.get(at + i) else 0)
}

// If the file ends first, something else has cut it since its size was taken.
pub fn exactly(file: io.File, at: Int, size: Int) -> List<u8> {
  claim if succeeds { result.size == size }
  claim every disk: List<u8> {
    if succeeds and io.holds(file.name, disk) { result == bytes_at(disk, at, size) }
  }

  file.read_exact(at, size) else fail file.error(:changed)
}

pub fn source(file: io.File, page_size: PageSize, source: Source) -> List<u8> {
  exactly(file, source.page * page_size + source.offset, source.size)
}

// Reads a whole file, or returns none if it doesn't begin with this tag. It looks at the tag first,
// since a database that's named by mistake may not fit in memory.
pub fn tagged(path: Path, tag: Str) -> List<u8>? {
  var input = io.reader(path)
  _ = input.fill(tag.size)
  if not input.buffered().starts_with(tag) { return none }
  input.read_all()
}

// Identifies the file's first `size` bytes.
pub fn content_id(file: io.File, size: Size) -> ContentId {
  claim never uses files except [files.read]
  claim every disk: List<u8> {
    if succeeds and io.holds(file.name, disk) { result.is_of(bytes_at(disk, 0, size)) }
  }

  var hash = sha256.Sha256.new()
  spec var hashed: [u8] = []
  for at in 0..size by usual_chunk_size {
    invariant hash.has_input(hashed) and hashed.size == min(at, size)
    invariant every disk: List<u8> {
      if io.holds(file.name, disk) { hashed == bytes_at(disk, 0, hashed.size) }
    }

    chunk = exactly(file, at, min(usual_chunk_size, size - at))
    hash.add(chunk)
    spec hashed = hashed + chunk
  }

  // Hashing in chunks gives the SHA-256 of the whole.
  proof hash.digest_matches_spec(hashed)
  ContentId { size, sha256: hash.digest() }
}
