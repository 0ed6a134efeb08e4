// Adds up the free disk that a patch needs. It only reads.
import bitset { BitSet }
import file_details
import io
import ./progress
import ./reading
import ./schedule { Schedule }

// `path` is the database's, and `size` is its size now. `holes` has had this patch added, after any
// that come before it.
pub fn needed(path: Path, size: Size, schedule: Schedule, holes: Holes) -> Int {
  growth = max(schedule.patch.old_file.size, schedule.patch.new_file.size) - size
  at_most = growth + holes.filled + schedule.scratch_size() - progress.space_held(path)
  max(at_most, progress.space_to_begin(path))
}

// The usual unit in which a disk gives out space.
const disk_block_size = 4096

// A sparse file has holes, which take no disk until they're written. We can't ask where they are,
// but each reads as a block of zeros. This keeps track of them over one patch or several.
pub type Holes {
  // The most bytes of them that the patches so far could fill. A hole that an earlier patch cuts
  // off counts too, since that frees nothing.
  pub readonly filled: Int = 0,
  lost: BitSet,             // the blocks that the patches so far write or cut off
  zeroed: BitSet,           // those of them that are all zeros
  end: Size? = none,        // the size of the first patch's old file
  last_size: Size? = none,  // the size of the latest patch's new file
}

pub fn Holes.new() -> Holes { Holes { lost: BitSet(), zeroed: BitSet() } }

// Takes in the next patch. `size` is the database's now, before any of them.
pub fn Holes.add(edit self, database: io.File, size: Size, schedule: Schedule) {
  // The zeros that a stopped patch has added to the file aren't holes.
  end = @end else min(size, schedule.patch.old_file.size)
  (cut_at, new_size) = (@last_size else end, schedule.patch.new_file.size)
  (@end, @last_size) = (end, new_size)

  all_holes = size - i128(file_details.metadata_of(database).blocks) * 512
  if all_holes <= 0 {
    @filled = 0
    return
  }

  var zeros = 0
  for start in 0..end by disk_block_size {
    (block, count) = (start / disk_block_size, min(disk_block_size, end - start))
    is_lost =
      start >= cut_at or (start < new_size and writes_between(schedule, start, start + count))
    if is_lost and not @lost.has(block) {
      @lost.add(block)
      if reading.exactly(database, start, count).all(byte => byte == 0) { @zeroed.add(block) }
    }

    if @zeroed.has(block) { zeros += count }
  }

  @filled = Int(min(zeros, all_holes))
}

fn writes_between(schedule: Schedule, start: Size, end: Size) -> Bool {
  page_size = schedule.patch.page_size
  for page in start / page_size..end.ceil_div(page_size) {
    if schedule.step_that_builds(page) is not none { return true }
  }

  false
}
