// Compares new bytes with any known part of the file that a patch starts from, through a small
// cache. For a repair, those parts may be read from the new edition as well as the old one.
import ./known_file { KnownFile }

const line_size = 4096

// A line may be anywhere in its set. The matcher compares up to three places in turn, a byte at a
// time, and they mustn't push each other out, however far apart they are.
const set_size = 4
const set_count = 16

type Line { start: Int = -1, bytes: List<u8> = [] }

pub type CachedFile { file: read KnownFile, lines: List<Line> }

pub fn CachedFile.new(file: KnownFile) -> CachedFile {
  CachedFile { file, lines: List.filled(set_count * set_size, Line {}) }
}

// Returns the index in `lines` of the line that has this offset.
inline fn CachedFile.load(edit self, at: Int) -> Int {
  first = at / line_size % set_count * set_size
  start = at - at % line_size
  for slot in first..first + set_size {
    if @lines[slot].start == start { return slot }
  }

  // The new line goes first in its set, and the oldest drops out.
  for slot in reverse first + 1..first + set_size { @lines.swap(slot - 1, slot) }
  @lines[first] = Line { start, bytes: @file.read(start, min(line_size, @file.size - start)) }
  first
}

// How many of the first `bytes` are also in the file from `start` on. That may be outside it.
pub fn CachedFile.match_after(edit self, start: Int, bytes: [u8]) -> Int {
  count = @compare_after(start, bytes)
  @file.known_after(start, start + count)
}

// How many of the last `bytes` are also in the file just before `end`.
pub fn CachedFile.match_before(edit self, end: Int, bytes: [u8]) -> Int {
  count = @compare_before(end, bytes)
  @file.known_before(end - count, end)
}

// These two take an unknown page for zeros. Most comparisons fail at once, so it's quicker to ask
// what's known afterward.
inline fn CachedFile.compare_after(edit self, start: Int, bytes: [u8]) -> Int {
  var count = 0
  while count < bytes.size and 0 <= start + count < @file.size {
    slot = @load(start + count)
    for byte in @lines[slot].bytes[(start + count) % line_size..] {
      if count == bytes.size or bytes[count] != byte { return count }
      count += 1
    }
  }

  count
}

inline fn CachedFile.compare_before(edit self, end: Int, bytes: [u8]) -> Int {
  var count = 0
  while count < bytes.size and 0 < end - count <= @file.size {
    slot = @load(end - count - 1)
    for byte in reverse @lines[slot].bytes[..(end - count - 1) % line_size + 1] {
      if count == bytes.size or bytes[bytes.size - 1 - count] != byte { return count }
      count += 1
    }
  }

  count
}
