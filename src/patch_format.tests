import random

const header = concat([[16, 3, 40], [u8(0xaa); 32], [38], [u8(0xbb); 32]])

fn patch_with(take steps: List<Step>) -> Patch {
  Patch {
    page_size: 16,
    room: 3,
    old_file: ContentId { size: 40, sha256: [0xaa; 32] },
    new_file: ContentId { size: 38, sha256: [0xbb; 32] },
    steps,
  }
}

fn sealed(contents: [u8]) -> List<u8> {
  var bytes = concat([tag, contents])
  seal.close(edit bytes)
  bytes
}

fn decode_steps(steps: [u8]) -> List<Step> { decode(sealed(concat([header, steps]))).steps }

test "the format, worked by hand" {
  patch = patch_with([
    Step { page: 2, pieces: [:fresh(['h', 'i']), :copied(Source { page: 0, offset: 1, size: 4 })] },
    Step { page: 0, pieces: [:copied(Source { page: 0, offset: 0, size: 5 }), :zeros(11)] },
  ])

  bytes = sealed(concat([header, [4, 8, 'h', 'i', 3, 65], [3, 22, 1]]))
  expect encode(patch) == bytes
  expect decode(bytes) == patch
}

test "any patch reads back" (seed: u32) {
  var rng = random.new(seed), steps = List<Step>()
  for _ in 0..rng.below(6) {
    page = rng.below(3)
    var pieces = List<Piece>(), left = if page == 2 { 6 } else { 16 }
    while left > 0 {
      size = 1 + rng.below(left)
      pieces.push(match rng.below(3) {
        0 => :fresh(rng.bytes(size))
        1 => :zeros(size)
        else => :copied(Source { page: rng.below(2), offset: rng.below(17 - size), size })
      })

      left -= size
    }

    steps.push(Step { page, pieces })
  }

  expect decode(encode(patch_with(steps))) == patch_with(steps)
}

test "any header reads back" (
  page_size: PageSize,
  room: Size,
  old_file: ContentId,
  new_file: ContentId,
) {
  patch = Patch { page_size, room, old_file, new_file, steps: [] }
  expect decode(encode(patch)) == patch
}

test "another kind of file, or a patch that's cut short, is refused" {
  expect decode("") fails :not_a_patch
  expect decode("SQLite format 3") fails :not_a_patch
  bytes = encode(patch_with([]))
  expect decode(bytes[..bytes.size - 1]) fails :damaged
}

test "a patch with any bit changed is refused" {
  var bytes = encode(patch_with([Step { page: 2, pieces: [:fresh("sample".bytes)] }]))
  at = each(0..bytes.size)
  bytes[at] ^= 1 << each(0..8)
  expect decode(bytes) fails Unreadable(problem)
    and problem == if at < tag.size { :not_a_patch } else { :damaged }
}

test "a step that reaches outside a page or a file is refused, though its checksum is right" {
  expect decode_steps([0, 1]) == [Step { page: 0, pieces: [:zeros(16)] }]
  expect decode_steps([1, 1]) fails :malformed  // page -1
  expect decode_steps([6, 1]) fails :malformed  // page 3 of 3
  expect decode_steps([0, 69]) fails :malformed  // 17 bytes in a page of 16
  expect decode_steps([0, 61]) fails :malformed  // only 15
  expect decode_steps([0, 3, 1]) fails :malformed  // a source before the old file
  expect decode_steps([0, 3, 64]) fails :malformed  // one that runs past its end
  expect decode_steps([0, 3, 2]) fails :malformed  // one that lies in two pages
  expect decode(sealed(concat([[0], header[1..]]))) fails :malformed  // a page size of 0
}

test "a page or a shift that overflows is refused" {
  var largest = List<u8>()
  leb128.put_zigzag(edit largest, Int.max_value())
  expect decode_steps(concat([[2, 1], largest, [1]])) fails :malformed       // after page 1
  expect decode_steps(concat([[0, 3, 32, 0, 3], largest])) fails :malformed  // after a shift of 16
  expect decode_steps(concat([[2, 3], largest])) fails :malformed            // from offset 16
}
