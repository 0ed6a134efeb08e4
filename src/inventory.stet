// What a vessel sends ashore to say what its file holds: a short fingerprint of each page.
import bytes { Bytes }
import io
import sha256
import ./patch { ContentId, PageSize, extent_of }
import ./reading
import ./seal

const tag = "pagepatch inventory\n"

// A page's fingerprint is the start of its SHA-256. Two pages may share one, so it only guides
// `make`. The vessel goes by the hash of the whole file.
const fingerprint_size = 8

pub data Inventory {
  page_size: PageSize,
  file: ContentId,
  fingerprints: List<u8>,  // end to end, since a list of arrays would be saved with their sizes
} where fingerprints.size == fingerprint_size * file.size.ceil_div(page_size)

pub Inventory is Bytes { is_saved = true }

pub type BadInventory = not_an_inventory | damaged

pub fn Inventory.of_file(file: io.File, page_size: PageSize) -> Inventory {
  claim never uses files except [files.read]
  claim every disk: List<u8> {
    if succeeds and io.holds(file.name, disk) { result.file.is_of(disk) }
  }

  size = file.size()
  chunk_size = reading.chunk_size(page_size)
  var fingerprints = List<u8>()
  for start in 0..size by chunk_size {
    chunk = reading.exactly(file, start, min(chunk_size, size - start))
    for page in chunk.chunks(page_size) {
      fingerprints.extend(sha256.sha256(page)[..fingerprint_size])
    }
  }

  Inventory { page_size, file: reading.content_id(file, size), fingerprints }
}

pub fn Inventory.page_count(self) -> Size { @file.size.ceil_div(@page_size) }

// Whether both files have this page, with the same length and fingerprint.
pub fn Inventory.has_same_page(self, other: Inventory, page: Size) -> Bool {
  require other.page_size == @page_size

  extent = extent_of(page, @page_size, @file.size) else return false
  extent_of(page, @page_size, other.file.size) == extent
    and other.fingerprint_of(page) == @fingerprint_of(page)
}

fn Inventory.fingerprint_of(self, page: Size) -> [u8] {
  @fingerprints[page * fingerprint_size..][..fingerprint_size]
}

spec fn is_file_of(file: [u8], inventory: Inventory) -> Bool {
  any contents: List<u8> {
    bytes.spells(contents, inventory) and file == seal.sealed(tag, contents)
  }
}

pub fn encode(inventory: Inventory) -> List<u8> {
  claim is_file_of(result, inventory)

  var sealed = concat([tag, bytes.encode(inventory)])
  seal.close(edit sealed)
  sealed
}

pub fn load(path: Path) -> Inventory {
  decode(reading.tagged(path, tag) else fail BadInventory.not_an_inventory)
}

pub fn decode(sealed: [u8]) -> Inventory fails BadInventory {
  // An inventory reads back as it was written, and never with a wrong checksum.
  claim every inventory: Inventory {
    if is_file_of(sealed, inventory) { succeeds and result == inventory }
  }

  claim if succeeds { seal.open(sealed, tag) succeeds }

  contents = seal.open(sealed, tag) catch broken {
    fail if broken is :wrong_tag { BadInventory.not_an_inventory } else { BadInventory.damaged }
  }

  bytes.try_decode<Inventory>(contents) else fail BadInventory.damaged
}
