// What a patch says: which file it starts from, which it ends with, and how to build each page that
// differs. Nothing here refers to scratch space by address. A piece always names an old page, and
// the schedule keeps that page intact for as long as it's needed.

import sha256

pub const max_page_size = 1 << 24

pub type PageSize = Int where 1 <= it <= max_page_size

// An offset or a number of bytes within one page.
pub type InPage = Int where 0 <= it <= max_page_size

pub type Digest = [u8; 32]

// Identifies a whole file's contents.
pub data ContentId { size: Size, sha256: Digest }

pub spec fn ContentId.is_of(self, contents: [u8]) -> Bool {
  @size == contents.size and @sha256 == sha256.sha256_of(contents)
}

// Some bytes that lie within one page of the old file.
pub data Source { page: Size, offset: InPage, size: InPage }

pub type Piece = copied(Source) | fresh(List<u8>) | zeros(InPage)

// Builds one page of the new file, by joining its pieces.
pub data Step { page: Size, pieces: List<Piece> }

// A page that has no step is the same in both files.
pub data Patch {
  page_size: PageSize,
  room: Size,  // how many new pages the progress record may hold
  old_file: ContentId,
  new_file: ContentId,
  steps: List<Step>,  // in the order that they're built
}

pub fn Piece.size(self) -> Size {
  match self {
    :copied(source) => source.size
    :fresh(bytes) => bytes.size
    :zeros(size) => size
  }
}

// Each step fills one page of the new file exactly, from sources that lie in the pages they name.
pub spec fn is_well_formed(patch: Patch) -> Bool {
  every step in patch.steps { is_well_formed_step(patch, step) }
}

pub spec fn is_well_formed_step(patch: Patch, step: Step) -> Bool {
  is_whole_page(patch, step.page, size_of(step.pieces)) and every piece in step.pieces {
    if piece is :copied(source) { is_in_its_page(patch, source) }
  }
}

// Whether the new file has this page, and the page has this many bytes.
pub spec fn is_whole_page(patch: Patch, page: Int, size: Int) -> Bool {
  size > 0 and size == min(patch.page_size, patch.new_file.size - page * patch.page_size)
}

pub spec fn is_in_its_page(patch: Patch, source: Source) -> Bool {
  end = source.offset + source.size
  end <= patch.page_size and source.page * patch.page_size + end <= patch.old_file.size
}

pub spec fn size_of(pieces: [Piece]) -> Int { pieces.sum(piece => piece.size()) }

// Where a page begins, and how many bytes it has. Only a file's last page may be short.
pub data Extent { start: Size, size: InPage }

// Returns none if the file has no such page.
pub fn extent_of(page: Int, page_size: PageSize, file_size: Size) -> Extent? {
  claim (result is not none) == (0 <= page and page * page_size < file_size)
  claim if result is some(extent) {
    extent.start == page * page_size
      and extent.start + extent.size == min((page + 1) * page_size, file_size)
  }

  start = try page.checked_mul(page_size)
  if start < 0 or start >= file_size { return none }
  Extent { start, size: min(page_size, file_size - start) }
}

test extent_of {
  0, 16, 40       => Extent { start: 0, size: 16 }
  2, 16, 40       => Extent { start: 32, size: 8 }
  2, 16, 32       => none
  0, 16, 0        => none
  -1, 16, 40      => none
  1 << 62, 16, 40 => none
}
