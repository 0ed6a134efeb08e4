// The bytes of a patch file. It crosses a thin link, so it has a compact format of its own, in
// which every number is a varint. Inside the seal are:
//
//     page size, room, old size, old SHA-256, new size, new SHA-256
//     the steps, up to the end
//
// A step is its page less the previous step's (signed), and then pieces until that page is full. A
// piece begins with `size * 4 + kind`, where a size of 0 means the rest of the page.
import cursor
import leb128
import ./patch {
  ContentId, InPage, PageSize, Patch, Piece, Source, Step, extent_of, is_in_its_page,
  is_well_formed, is_well_formed_step, size_of,
}
import ./seal

pub const tag = "pagepatch 1\n"

const fresh_kind = 0  // The bytes follow.
const zeros_kind = 1
const unmoved_kind = 2  // It's copied from the same place in the old file.
const moved_kind = 3    // The change in `Context.shift` follows (signed).

pub type Unreadable = not_a_patch | damaged | malformed

// What the next numbers are written relative to. Neighboring pages tend to move by the same
// distance, so most differences take one byte.
type Context {
  page: Size = 0,  // the previous step's page
  shift: Int = 0,  // the last moved piece's place in the old file, less its place in the new one
}

pub fn encode(patch: Patch) -> List<u8> {
  var out = copy tag.bytes, context = Context {}
  leb128.put(edit out, u64(patch.page_size))
  leb128.put(edit out, u64(patch.room))
  for file in [patch.old_file, patch.new_file] {
    leb128.put(edit out, u64(file.size))
    out.extend(file.sha256)
  }

  for step in patch.steps { put_step(edit out, edit context, patch, step) }
  seal.close(edit out)
  out
}

fn put_step(edit out: List<u8>, edit context: Context, patch: Patch, step: Step) {
  leb128.put_zigzag(edit out, step.page - context.page)
  context.page = step.page

  var at = step.page * patch.page_size
  for index, piece in step.pieces {
    head = if index == step.pieces.size - 1 { 0 } else { piece.size() * 4 }
    match piece {
      :fresh(bytes) => {
        leb128.put(edit out, u64(head + fresh_kind))
        out.extend(bytes)
      }
      :zeros(_) => leb128.put(edit out, u64(head + zeros_kind))
      :copied(source) => {
        shift = source.page * patch.page_size + source.offset - at
        if shift == 0 {
          leb128.put(edit out, u64(head + unmoved_kind))
        } else {
          leb128.put(edit out, u64(head + moved_kind))
          leb128.put_zigzag(edit out, shift - context.shift)
          context.shift = shift
        }
      }
    }

    at += piece.size()
  }
}

// Whether the steps can be taken in their order is for the schedule to say.
pub fn decode(bytes: [u8]) -> Patch fails Unreadable {
  claim never panics
  claim if succeeds { seal.open(bytes, tag) succeeds and is_well_formed(result) }

  contents = seal.open(bytes, tag) catch broken {
    fail if broken is :wrong_tag { Unreadable.not_a_patch } else { Unreadable.damaged }
  }

  var input = cursor.new(contents)
  read_patch(edit input) catch cursor.Error(_) { fail Unreadable.malformed }
}

fn read_patch(edit input: cursor.Cursor) -> Patch {
  page_size = PageSize.of(input.varint_size()) else fail Unreadable.malformed
  room = input.varint_size()
  old_file = read_content_id(edit input)
  new_file = read_content_id(edit input)

  var patch = Patch { page_size, room, old_file, new_file, steps: [] }, context = Context {}
  while not input.is_at_end() { patch.steps.push(read_step(edit input, edit context, patch)) }
  patch
}

fn read_content_id(edit input: cursor.Cursor) -> ContentId {
  var file = ContentId { size: input.varint_size(), sha256: [0; 32] }
  file.sha256.copy_from(input.bytes(32))
  file
}

fn read_step(edit input: cursor.Cursor, edit context: Context, patch: Patch) -> Step {
  claim if succeeds { is_well_formed_step(patch, result) }

  number = input.zigzag_varint().checked_add(context.page) else fail Unreadable.malformed
  page = Size.of(number) else fail Unreadable.malformed
  extent = extent_of(page, patch.page_size, patch.new_file.size) else fail Unreadable.malformed
  context.page = page

  var pieces = List<Piece>(), filled = 0
  while filled < extent.size {
    invariant filled == size_of(pieces) and filled <= extent.size

    head = input.varint_size()
    size = if head < 4 { extent.size - filled } else { head / 4 }
    if size > extent.size - filled { fail Unreadable.malformed }

    at = extent.start + filled
    pieces.push(match head % 4 {
      patch_format.fresh_kind => :fresh(input.bytes(size))
      patch_format.zeros_kind => :zeros(size)
      patch_format.unmoved_kind => :copied(source_at(patch, at, size))
      else => {
        change = input.zigzag_varint()
        context.shift = context.shift.checked_add(change) else fail Unreadable.malformed
        from = at.checked_add(context.shift) else fail Unreadable.malformed
        :copied(source_at(patch, from, size))
      }
    })

    filled += size
  }

  Step { page, pieces }
}

// Fails unless these bytes are all in one page of the old file.
fn source_at(patch: Patch, from: Int, size: InPage) -> Source {
  claim if succeeds { is_in_its_page(patch, result) and result.size == size }

  if from < 0 or from > patch.old_file.size - size { fail Unreadable.malformed }
  offset = from % patch.page_size
  if offset + size > patch.page_size { fail Unreadable.malformed }
  Source { page: from / patch.page_size, offset, size }
}
