// Finds where some bytes of the new file were in the old one. As in rsync, the old file is cut into
// blocks, and a rolling hash looks for those blocks at every offset of the new file.
import ./known_file { KnownFile }
import ./patch { PageSize }
import ./reading

const min_block_size = 16

// Blocks grow with the file to keep to this number, for an index of 512 MiB.
const usual_max_blocks = 1 << 25

const multiplier: u64 = 0x9e37_79b9_7f4a_7c15

// A slot is 0 if it's empty. Otherwise it has a block's number plus one, above a tag from its hash.
const tag_bits = 24

pub type BlockIndex {
  pub readonly block_size: Int,
  leaving_factor: u64,  // what a byte has been multiplied by when it leaves the window
  slots: List<u64>,     // at most half full, with linear probing
}

// The block at `old_at` in the old file seems to be at `at` in the bytes that were searched.
pub data Hit { at: Int, old_at: Int }

// A block is at most half a page, so that any page's worth of old bytes has a whole one in it.
fn block_size_for(file_size: Size, page_size: PageSize) -> Int {
  min(max(file_size.ceil_div(usual_max_blocks), min_block_size), page_size.ceil_div(2))
}

pub fn BlockIndex.new(file: KnownFile) -> BlockIndex {
  size = file.size
  block_size = block_size_for(size, file.page_size)
  var leaving_factor = multiplier
  for _ in 0..block_size { leaving_factor *%= multiplier }

  slots = List.filled(size / block_size * 2 + 1, u64(0))
  var index = BlockIndex { block_size, leaving_factor, slots }
  end = size - size % block_size
  chunk_size = reading.chunk_size(block_size)
  for at in 0..end by chunk_size {
    chunk = file.read(at, min(chunk_size, end - at))
    index.add(at / block_size, chunk.chunks(block_size).map(hash_of))
  }

  index
}

// Of several equal blocks, only the first is kept.
fn BlockIndex.add(edit self, first_block: Int, hashes: [u64]) {
  for i, hash in hashes {
    if hashes.get(i + 16) is some(later) { @slots.prefetch(@home_of(later)) }
    slot = @slot_for(hash)
    if @slots[slot] == 0 {
      @slots[slot] = (u64(first_block + i + 1) << tag_bits) | tag_of(hash)
    }
  }
}

// Returns the first hit at or after `from`. Only hashes are compared, so it may be a false one, or
// be in a page that's unknown.
pub fn BlockIndex.next_hit(self, bytes: [u8], from: Int) -> Hit? {
  last = bytes.size - @block_size
  if from > last { return none }

  var hash = hash_of(bytes[from..from + @block_size])
  for at in from..=last {
    entry = @slots[@slot_for(hash)]
    if entry != 0 {
      return Hit { at, old_at: (Int(entry >> tag_bits) - 1) * @block_size }
    }

    if at < last {
      hash = roll_in(hash, bytes[at + @block_size]) -% (u64(bytes[at]) *% @leaving_factor)
    }
  }

  none
}

// The slot that has this hash's tag, or else the empty one where it would go.
inline fn BlockIndex.slot_for(self, hash: u64) -> Int {
  var slot = @home_of(hash)
  while @slots[slot] != 0 and @slots[slot] % (1 << tag_bits) != tag_of(hash) {
    slot = if slot + 1 == @slots.size { 0 } else { slot + 1 }
  }

  slot
}

fn BlockIndex.home_of(self, hash: u64) -> Int { Int(hash.mul_high(u64(@slots.size))) }

// The home uses the highest bits, and the lowest are poorly mixed.
fn tag_of(hash: u64) -> u64 { (hash >> 8) % (1 << tag_bits) }

fn roll_in(hash: u64, byte: u8) -> u64 { (hash +% u64(byte)) *% multiplier }

fn hash_of(block: [u8]) -> u64 {
  var hash = u64(0)
  for byte in block { hash = roll_in(hash, byte) }
  hash
}
