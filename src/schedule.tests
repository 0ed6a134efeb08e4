import random
import ./patch { ContentId, Piece, Source }

// A step for a page of 8 bytes, which takes a byte from each of these old pages.
fn step(page: Size, sources: [Size]) -> Step {
  var pieces = sources.map(from => Piece.copied(Source { page: from, offset: 0, size: 1 }))
  pieces.push(:zeros(8 - sources.size))
  Step { page, pieces }
}

fn schedule_of(take steps: List<Step>, room: Size, new_size: Size = 60) -> Schedule {
  old_file = ContentId { size: 60, sha256: [0; 32] }
  new_file = ContentId { size: new_size, sha256: [0; 32] }
  Schedule(Patch { page_size: 8, room, old_file, new_file, steps })
}

test "a page that's built from its own old bytes doesn't wait" {
  schedule = schedule_of([step(0, [0])], room: 1)
  expect schedule.is_needed(0, built: 0) and not schedule.is_needed(0, built: 1)
}

test "two pages that swap need room for both" {
  steps = [step(0, [1]), step(1, [0])]
  expect schedule_of(steps, room: 2).is_needed(0, built: 1)
  expect schedule_of(steps, room: 1) fails :scratch_too_small
}

test "a chain only fits in one page if its readers come first" {
  expect schedule_of([step(2, [1]), step(1, [0]), step(0, [])], room: 1).most_waiting == 0
  expect schedule_of([step(0, []), step(1, [0]), step(2, [1])], room: 1) fails :scratch_too_small
}

test "a page has at most one step, and one that grows has to have one" {
  expect schedule_of([step(1, []), step(1, [])], room: 9) fails :page_built_twice
  expect schedule_of([step(8, [])], room: 9, new_size: 72) fails :page_never_built
  expect schedule_of([step(7, [])], room: 9, new_size: 72) fails :page_never_built
  expect schedule_of([step(8, []), step(7, [])], room: 9, new_size: 72).step_that_builds(7) == 1
}

test "the number of pages that wait agrees with a plain count" (seed: u32) {
  var rng = random.new(seed), pages: List<Size> = [0, 1, 2, 3, 4, 5, 6]
  rng.shuffle(edit pages)
  sources = pages.map(_ => List.filled_by(rng.below(4), _ => Size(rng.below(7))))

  var most = 0
  for built in 0..=pages.size {
    most = max(most, pages[..built].count(page => sources[built..].any(read => read.has(page))))
  }

  steps = List.filled_by(pages.size, index => step(pages[index], sources[index]))
  expect schedule_of(steps, room: most + 1).most_waiting == most
  expect schedule_of(steps, room: most) fails :scratch_too_small
}
