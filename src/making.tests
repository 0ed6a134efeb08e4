import random
import system { FakeDisk }

with Fs, Disk, FileInfo, FileControl = FakeDisk.new()

const page_size = 4096

// Makes a patch, and returns how many bytes that read.
fn bytes_read_to_make(old_bytes: [u8], new_bytes: [u8]) -> Int {
  Fs.files["old"] = old_bytes
  Fs.files["new"] = new_bytes
  _ = make(io.open("old"), io.open("new"), page_size, room: 100)
  Disk.read_at.calls.sum(call => if call.result is :ok(count) { count } else { 0 })
}

test "a page that moved by 256 KiB and was edited doesn't take a read for each edited byte" {
  var rng = random.new(1)
  old_bytes = rng.bytes(65 * page_size)
  new_bytes = concat([old_bytes[64 * page_size..][..2048], rng.bytes(2048)])
  expect bytes_read_to_make(old_bytes, new_bytes) < 3 * old_bytes.size
}

test "however far their parts moved, edited pages are matched in a few passes" {
  // Round distances are the likeliest in a real file, and the hardest on a cache.
  (first, second) = (1 << each(12..=20), 2 << each(12..=20))
  skew = each(0, 100)
  var rng = random.new(1), new_bytes = List<u8>()
  old_bytes = rng.bytes(max(first, second) + 3 * page_size)
  for start in 0..2 * page_size by page_size {
    new_bytes.extend(old_bytes[start + first + skew..][..100])
    new_bytes.extend(rng.bytes(page_size - 200))
    new_bytes.extend(old_bytes[start + page_size - 100 + second + skew..][..100])
  }

  // The old file is read through once for its hash, and once for the index.
  expect bytes_read_to_make(old_bytes, new_bytes) < 2 * old_bytes.size + 10 * new_bytes.size
}
