import io
import random
import system { FakeDisk }

with Fs, Disk, FileInfo, FileControl = FakeDisk.new()

fn index_of(contents: [u8]) -> BlockIndex {
  Fs.files["old"] = contents
  file = io.open("old")
  BlockIndex(KnownFile.whole(file, contents.size, page_size: 64))
}

fn tag_at(bytes: [u8], at: Int) -> u64 { tag_of(hash_of(bytes[at..at + 16])) }

fn expect_every_block_found(seed: u32, offset: u8) {
  var rng = random.new(seed)
  contents = rng.bytes(330)
  index = index_of(contents)
  for old_at in 0..320 by 16 {
    bytes = concat([rng.bytes(offset), contents[old_at..old_at + 16]])
    expect index.next_hit(bytes, from: offset) == Hit { at: offset, old_at }
    expect index.next_hit(bytes, from: 0) is some(hit)
      and hit.at <= offset
      and tag_at(bytes, hit.at) == tag_at(contents, hit.old_at)
    expect index.next_hit(bytes, from: Int(offset) + 1) is none
  }
}

test "every block is found, at any offset" (seed: u32, offset: u8) {
  expect_every_block_found(seed, offset)
}

test "a block is found even where noise before it has another block's tag" {
  expect_every_block_found(seed: 3734638280, offset: 41)
}

test "a repeated block is found where it first appears" {
  expect index_of("-".repeat(16) + "x".repeat(64)).next_hit("x".repeat(20), from: 0)
    == Hit { at: 0, old_at: 16 }
}

test "a file with no whole block has no hits" {
  expect index_of(each("", "short")).next_hit("short".repeat(9), from: 0) is none
}

test block_size_for {
  1000, 4096    => 16
  1 << 32, 4096 => 128
  1 << 40, 4096 => 2048
  1000, 1       => 1
}
