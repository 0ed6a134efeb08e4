import io
import random
import system { FakeDisk }
import ./inventory { Inventory }
import ./known_file { KnownFile }

with Fs, Disk, FileInfo, FileControl = FakeDisk.new()

fn noise(size: Size) -> List<u8> {
  var rng = random.new(1)
  rng.bytes(size)
}

// Describes `bytes` as page 1 of the new file, and checks that the pieces add up to them. On board,
// the `unknown` pages have been damaged.
fn describe(contents: [u8], bytes: [u8], unknown: [Int] = []) -> List<Piece> {
  Fs.files["old"] = contents
  Fs.files["db"] = contents
  for page in unknown { Fs.files["db"][page * 100] ^= 1 }
  file = io.open("old")
  known = KnownFile.listed(Inventory.of_file(io.open("db"), page_size: 100), file, file)
  index = BlockIndex(known)
  var matcher = Matcher(index, CachedFile(known), page_size: 100)
  pieces = matcher.describe(100, bytes)

  expect pieces.all(piece => piece.size() > 0)
  expect pieces.all(piece => piece is not :copied(source) or source.offset + source.size <= 100)
  expect pieces.all(piece => piece is not :copied(source) or not unknown.has(source.page))
  expect bytes == pieces.flat_map(piece => match piece {
    :copied(source) => copy contents[source.page * 100 + source.offset..][..source.size]
    :fresh(fresh) => copy fresh
    :zeros(size) => List.filled(size, u8(0))
  })

  pieces
}

fn copied(page: Size, offset: Int, size: Int) -> Piece { :copied(Source { page, offset, size }) }

test "bytes that moved are found, and split where the old pages are" {
  contents = noise(5000)
  expect describe(contents, contents[4030..4130]) == [copied(40, 30, 70), copied(41, 0, 30)]
}

test "only the edited bytes are fresh, even in a page that moved" {
  contents = noise(500)
  page = each(1, 3)
  var bytes = copy contents[page * 100..][..100]
  for at in [8, 90] { bytes[at] ^= 1 }
  expect describe(contents, bytes) == [
    copied(page, 0, 8),
    :fresh([bytes[8]]),
    copied(page, 9, 81),
    :fresh([bytes[90]]),
    copied(page, 91, 9),
  ]
}

test "zeros are neither sent nor copied" {
  contents = each(List<u8>(), List.filled(300, u8(0)))
  expect describe(contents, concat(["new", List.filled(97, u8(0))]))
    == [:fresh("new".bytes), :zeros(97)]
}

test "bytes that repeat are taken from the page's own place" {
  expect describe("x".repeat(300), "x".repeat(99) + "y") == [copied(1, 0, 99), :fresh("y".bytes)]
}

test "a longer match replaces one that was found first" {
  var contents = noise(500)
  contents.copy_items(203, 0, 16)
  expect describe(contents, contents[203..303]) == [copied(2, 3, 97), copied(3, 0, 3)]
}

test "a false hit isn't believed" {
  // Indexing the wrong file makes every hit a false one.
  bytes = noise(100)
  Fs.files["indexed"] = bytes
  Fs.files["old"] = bytes.reversed()
  (indexed, file) = (io.open("indexed"), io.open("old"))
  index = BlockIndex(KnownFile.whole(indexed, 100, page_size: 100))
  known = KnownFile.whole(file, 100, page_size: 100)
  var matcher = Matcher(index, CachedFile(known), page_size: 100)
  expect matcher.describe(0, bytes) == [:fresh(bytes)]
}

test "a run stops at either end of an unknown page, even at bytes that were zeros" {
  var contents = noise(500)
  for at in [299, 300] { contents[at] = 0 }
  bytes = contents[250..350]
  expect describe(contents, bytes, unknown: [2]) == [:fresh(bytes[..50]), copied(3, 0, 50)]
  expect describe(contents, bytes, unknown: [3]) == [copied(2, 50, 50), :fresh(bytes[50..])]
}

test "bytes of an unknown page are found in a later page that has them too" {
  page = noise(100)
  expect describe(concat([page, page, page]), page, unknown: [0, 1]) == [copied(2, 0, 100)]
}

test "any page is described exactly, whichever pages are unknown" (seed: u32) {
  // With few different bytes, there are many overlapping matches.
  var rng = random.new(seed), bytes = List<u8>()
  alphabet = 1 + rng.below(4)
  contents = List.filled_by(rng.below(400), _ => u8(rng.below(alphabet)))
  while bytes.size < 100 {
    bytes.extend(contents[rng.below(contents.size + 1)..].first_items(rng.below(60)))
    bytes.extend(rng.bytes(rng.below(3)))
  }

  bytes.truncate(1 + rng.below(100))
  _ = describe(contents, bytes)
  pages = List.filled_by(contents.size.ceil_div(100), page => page)
  _ = describe(contents, bytes, unknown: pages.filter(_ => rng.chance(0.4)))
}
