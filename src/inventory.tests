import codec
import random
import system { FakeDisk }

with Fs, Disk, FileInfo, FileControl = FakeDisk.new()

fn inventory_of(contents: [u8], page_size: PageSize) -> Inventory {
  Fs.files["db"] = contents
  Inventory.of_file(io.open("db"), page_size)
}

test "a page's fingerprint is the start of its SHA-256, even if the page is short" {
  expect inventory_of("abcabcabc\n", 3).fingerprints.chunks(8).map(page => codec.hex(page))
    == ["ba7816bf8f01cfea", "ba7816bf8f01cfea", "ba7816bf8f01cfea", "01ba4719c80b6fe9"]
}

test "an inventory reads back, and takes at most 8 bytes a page, plus 200" (seed: u32) {
  var rng = random.new(seed)
  contents = rng.bytes(rng.below(3) * rng.below(2000))
  page_size = if rng.chance(0.1) { 1 << 24 } else { 1 + rng.below(50) }
  inventory = inventory_of(contents, page_size)
  expect inventory.file == ContentId { size: contents.size, sha256: sha256.sha256(contents) }
  expect decode(encode(inventory)) == inventory
  expect encode(inventory).size <= 8 * contents.size.ceil_div(page_size) + 200
}

test "an inventory is refused if any byte is changed or missing" {
  var sealed = encode(inventory_of("Anemone.Bivalve.Cod", 8))
  at = each(0..sealed.size)
  if each(false, true) { sealed[at] ^= 1 } else { sealed.truncate(at) }
  if at < tag.size {
    expect decode(sealed) fails :not_an_inventory
  } else {
    expect decode(sealed) fails :damaged
  }
}

// An inventory without its rule.
data Forged { page_size: PageSize, file: ContentId, fingerprints: List<u8> }
Forged is Bytes

test "an inventory that has too few pages or too many is refused, though its checksum is right" {
  size = each(0, 16, 23, 24, 25, 32)
  file = ContentId { size: 20, sha256: [0; 32] }
  forged = Forged { page_size: 8, file, fingerprints: List.filled(size, u8(0)) }
  var sealed = concat([tag, bytes.encode(forged)])
  seal.close(edit sealed)
  if size == 24 { expect decode(sealed).file == file } else { expect decode(sealed) fails :damaged }
}
