// What shore knows of the file that a patch starts from. Each of its pages is the one at the same
// place in the old file or in the new one, or else is unknown.
import io
import sha256
import ./building { joined, outcome }
import ./inventory { Inventory }
import ./patch { ContentId, PageSize, Piece, Source, size_of }
import ./reading { bytes_at }
import ./schedule { Schedule }

type Edition = old_file | new_file

pub type KnownFile {
  old_file: read io.File,
  new_file: read io.File,
  pub readonly page_size: PageSize,
  pub readonly size: Size,  // The file may be longer, but nothing is known past this.
  pages: List<Edition?>,
}

// The vessel has the file that it should.
pub fn KnownFile.whole(file: io.File, size: Size, page_size: PageSize) -> KnownFile {
  pages = List<Edition?>.filled(size.ceil_div(page_size), :old_file)
  KnownFile { old_file: file, new_file: file, page_size, size, pages }
}

// The vessel has sent an inventory of what it has instead.
pub fn KnownFile.listed(on_board: Inventory, old_file: io.File, new_file: io.File) -> KnownFile {
  page_size = on_board.page_size
  in_old = Inventory.of_file(old_file, page_size)
  in_new = Inventory.of_file(new_file, page_size)
  size = min(on_board.file.size, max(in_old.file.size, in_new.file.size))

  // The old file comes first, so that its own inventory gives the usual patch, even if fingerprints
  // collide.
  pages: List<Edition?> = List.filled_by(size.ceil_div(page_size), page => {
    if on_board.has_same_page(in_old, page) { return :old_file }
    if on_board.has_same_page(in_new, page) { :new_file } else { none }
  })

  KnownFile { old_file, new_file, page_size, size, pages }
}

pub fn KnownFile.is_known(self, page: Int) -> Bool { @pages.get(page) is some(some(_)) }

pub fn KnownFile.known_count(self) -> Size { @pages.count(edition => edition is not none) }

// How many of the bytes from `start` up to `end` come before the first unknown one.
pub fn KnownFile.known_after(self, start: Int, end: Int) -> Int {
  var at = start
  while at < end and @is_known(at / @page_size) { at += @page_size - at % @page_size }
  min(at, end) - start
}

// How many of them come after the last unknown one.
pub fn KnownFile.known_before(self, start: Int, end: Int) -> Int {
  var at = end
  while at > start and @is_known((at - 1) / @page_size) { at -= (at - 1) % @page_size + 1 }
  end - max(at, start)
}

// An unknown page reads as zeros, so ask which bytes are known before relying on them.
pub fn KnownFile.read(self, start: Int, size: Int) -> List<u8> {
  var bytes = List<u8>()
  while bytes.size < size {
    at = start + bytes.size
    var page = at / @page_size
    edition = @pages[page]

    // Neighboring pages of one edition take one read.
    while page * @page_size < start + size and @pages[page] == edition { page += 1 }
    count = min(page * @page_size, start + size) - at
    match edition {
      some(known) => bytes.append(reading.exactly(@file_of(known), at, count))
      none => bytes.grow_by(count, 0)
    }
  }

  bytes
}

// Whether each known page of `disk` is the same, in length and bytes, as the one that it's taken
// for. The other pages may hold anything.
pub spec fn KnownFile.could_be(self, disk: [u8]) -> Bool {
  any old_bytes: List<u8> {
    any new_bytes: List<u8> {
      io.holds(@old_file.name, old_bytes)
        and io.holds(@new_file.name, new_bytes)
        and every page, edition in @pages {
          every at in page * @page_size..(page + 1) * @page_size {
            match edition {
              some(:old_file) => disk.get(at) == old_bytes.get(at)
              some(:new_file) => disk.get(at) == new_bytes.get(at)
              none => true
            }
          }
        }
    }
  }
}

pub fn KnownFile.source(self, source: Source) -> List<u8> {
  claim if succeeds { result.size == source.size }
  claim every disk: List<u8> {
    if succeeds and @could_be(disk) and source.offset + source.size <= @page_size {
      result == bytes_at(disk, source.page * @page_size + source.offset, source.size)
    }
  }

  edition = @pages[source.page] else panic("a patch is only made of known pages")
  reading.source(@file_of(edition), @page_size, source)
}

// Identifies the file that the patch would leave on board. The vessel's own forecast would read
// whatever was there, but this one panics if the patch copies or keeps any of an unknown page.
pub fn KnownFile.forecast(self, schedule: Schedule) -> ContentId {
  require schedule.patch.page_size == @page_size

  // It's the vessel's forecast, whatever the unknown pages hold.
  claim never uses files except [files.read]
  claim every disk: List<u8> {
    if succeeds and @could_be(disk) { result.is_of(outcome(schedule, 0, [], disk)) }
  }

  size = schedule.patch.new_file.size
  var hash = sha256.Sha256.new()
  spec var hashed: [u8] = []
  for page in 0..size.ceil_div(@page_size) {
    invariant hash.has_input(hashed) and hashed.size == min(page * @page_size, size)
    invariant every disk: List<u8> {
      if @could_be(disk) { appears_at(outcome(schedule, 0, [], disk), hashed, 0) }
    }

    start = page * @page_size
    contents = match schedule.step_that_builds(page) {
      some(step) => @join(schedule.patch.steps[step].pieces)
      none => @source(Source { page, offset: 0, size: min(@page_size, size - start) })
    }

    prove contents.size == min(@page_size, size - start)
    prove every i in 0..contents.size {
      (start + i) / @page_size == page and (start + i) % @page_size == i
    }

    prove every disk: List<u8> {
      if @could_be(disk) { appears_at(outcome(schedule, 0, [], disk), contents, start) }
    }

    spec before = hash
    hash.add(contents)
    proof hash.add_appends_input(before, hashed, contents)
    spec hashed = hashed + contents
  }

  prove every disk: List<u8> {
    if @could_be(disk) { hashed == outcome(schedule, 0, [], disk) }
  }

  proof hash.digest_matches_spec(hashed)
  ContentId { size, sha256: hash.digest() }
}

fn KnownFile.join(self, pieces: [Piece]) -> List<u8> {
  proved require every piece in pieces {
    if piece is :copied(source) { source.offset + source.size <= @page_size }
  }

  claim if succeeds { result.size == size_of(pieces) }
  claim every disk: List<u8> {
    if succeeds and @could_be(disk) { result == joined(pieces, @page_size, disk) }
  }

  var contents = List<u8>()
  for piece in pieces {
    match piece {
      :copied(source) => contents.extend(@source(source))
      :fresh(bytes) => contents.extend(bytes)
      :zeros(size) => contents.grow_by(size, 0)
    }
  }

  contents
}

fn KnownFile.file_of(self, edition: Edition) -> read io.File {
  match edition {
    :old_file => @old_file
    :new_file => @new_file
  }
}
