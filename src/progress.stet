// The progress record, which is also the scratch space. It says how many steps have been built, and
// holds each page of theirs that may not be safely in the database yet.
//
// It's replaced whole, and never edited, so a crash leaves the old record or the new one. While
// it's being replaced, both are on the disk.
import bytes { Bytes }
import file_details
import io
import ./names
import ./patch { Digest, PageSize }
import ./seal

const tag = "pagepatch progress\n"

// Upper limits on what the format adds to a record, and to each page in it.
const record_overhead = 256
const page_overhead = 16

pub data NewPage { number: Size, contents: List<u8> }

pub data Record {
  patch: Digest,  // the SHA-256 of the patch file
  step_count: Size,
  built: Size = 0,
  pages: List<NewPage> = [],  // in the order that they were built
}

pub Record is Bytes { is_saved = true }

pub data Damaged {}

// The most disk that records of up to this many pages take.
pub fn scratch_for(room: Size, page_size: PageSize) -> Int {
  2 * (record_overhead + room * (page_size + page_overhead))
}

// The most pages that a record may hold in this much disk. It's none if not even one fits.
pub fn room_in(scratch: Size, page_size: PageSize) -> Size? {
  claim if result is some(room) { room >= 1 and scratch_for(room, page_size) <= scratch }
  claim (result is none) == (scratch < scratch_for(1, page_size))

  room = (scratch / 2 - record_overhead) / (page_size + page_overhead)
  if room >= 1 { room } else { none }
}

pub fn record_path(database: Path) -> Path { "{database}.progress" }

// The next record is written here. The name is fixed, so that what a crash leaves can be found.
pub fn draft_path(database: Path) -> Path { "{database}.progress.new" }

pub fn paths(database: Path) -> List<Path> { [record_path(database), draft_path(database)] }

// Whether these are the bytes of this record's file. `save` writes such bytes, and `load` reads
// them.
spec fn is_file_of(file: [u8], record: Record) -> Bool {
  any contents: List<u8> {
    bytes.spells(contents, record) and file == seal.sealed(tag, contents)
  }
}

// Whether there's a record, even a damaged one.
pub fn exists(database: Path) -> Bool fails io.Error {
  claim if succeeds and not result {
    io.exists(record_path(database)) returned false
      or io.exists(record_path(database)) failed io.Error { reason: :invalid, .. }
  }

  names.exists(record_path(database))
}

// Returns none if no patch of this database is in progress.
pub fn load(database: Path) -> Record? fails io.Error | Damaged {
  claim never uses files except [io.read]
  claim before io.read(path, _) { path == record_path(database) }

  // A record that was saved is the one that's loaded.
  claim every record: Record {
    every io.read(_, _) returned file {
      if is_file_of(file, record) { succeeds and result == record }
    }
  }

  // Only a missing file counts as no record, and a record that's loaded had the right checksum.
  claim if succeeds and result is none { io.read failed io.Error { reason: :missing, .. } }
  claim if succeeds and result is not none {
    any io.read(_, _) returned file { seal.open(file, tag) succeeds }
  }

  saved = io.read(record_path(database)) catch io.Error { reason: :missing, .. } { return none }
  contents = seal.open(saved, tag) catch _ { fail Damaged {} }
  bytes.try_decode<Record>(contents) else fail Damaged {}
}

// The record survives a power cut once this returns.
pub fn save(database: Path, record: Record) fails io.Error {
  claim if succeeds { io.rename returned _ }

  // The last record is only ever replaced whole, and durably, by a draft that holds this one.
  claim never uses files except [io.remove, io.stage, io.rename]
  claim before io.remove(path, _) { path == draft_path(database) and io.stage never called }
  claim before io.stage(_, file, at, _) { at == draft_path(database) and is_file_of(file, record) }
  claim before io.rename(from, to, durable) {
    last io.stage returned _
      and from == draft_path(database)
      and to == record_path(database)
      and durable
  }

  var sealed = concat([tag, bytes.encode(record)])
  seal.close(edit sealed)
  io.remove(draft_path(database), durable: false)

  // It holds the database's pages, so it gets the database's permissions.
  io.stage(database, sealed, at: draft_path(database))
  io.rename(draft_path(database), record_path(database))
}

pub fn remove(database: Path) fails io.Error {
  claim never uses files except [io.remove]
  claim before io.remove(path, _) {
    path == draft_path(database) or path == record_path(database)
  }

  claim if succeeds {
    any io.remove(path, durable) returned _ { path == record_path(database) and durable }
  }

  io.remove(draft_path(database), durable: false)
  io.remove(record_path(database))
}

// How much of the scratch space is already taken by what an earlier run left.
pub fn space_held(database: Path) -> Int fails io.Error { paths(database).sum(space_taken) }

// The free space that a patch's first record needs, which has no pages. An earlier record may be
// far larger, but it only frees its space once this one has replaced it.
pub fn space_to_begin(database: Path) -> Int fails io.Error {
  record_overhead - space_taken(draft_path(database))
}

fn space_taken(path: Path) -> Int fails io.Error {
  if file_details.metadata(path, follow: false) is some(file) { file.blocks * 512 } else { 0 }
}
