// Sparse databases on a fake disk, for the tests of one patch and of several.
import file_details
import io
import random
import unix { FileInfo }
import ./making
import ./schedule { Schedule }

// What a block of the old file is. A hole reads as zeros too, but takes no disk until it's written.
pub type Block = hole | zeros | filled

pub const disk_block_size = 4096

// Saves the old file as db. In the new one, the blocks that `is_changed` picks are noise.
// Returns the new file, and the patch that gives it.
pub fn set_up(
  blocks: [Block],
  page_bytes: Int,
  is_changed: fn(Int) -> Bool,
) -> (List<u8>, Schedule) {
  var rng = random.new(1), new_bytes = List<u8>()
  database = io.open_to_write("db")
  database.resize(blocks.size * disk_block_size)
  for index, block in blocks {
    var bytes = List.filled(disk_block_size, u8(0))
    if block is :filled { bytes[rng.below(bytes.size)] = 1 }
    if block is not :hole { database.write_at(index * disk_block_size, bytes) }
    new_bytes.extend(if is_changed(index) { rng.bytes(disk_block_size) } else { bytes })
  }

  io.save("new", new_bytes)
  made = making.make(database, io.open("new"), page_bytes, room: 2)
  io.remove("new")
  (new_bytes, made.schedule)
}

// The fake disk gives holes no space, but counts them among a file's blocks. A real one doesn't.
pub fn report_holes(blocks: [Block], patches: Int = 1) {
  var metadata = file_details.metadata_of(io.open("db"))
  metadata.blocks = blocks.count(block => block is not :hole) * disk_block_size / 512

  // For each patch, a run asks once to count the file's names, and once to count its blocks. With
  // several, it counts the blocks for the first one again.
  for _ in 0..2 * patches + Int(patches > 1) { FileInfo.stat_of.answer_next(:ok(metadata)) }
}
