import random

// In these tests, every byte of an old page is that page's number.
fn old_bytes(source: Source) -> List<u8> { List.filled(source.size, u8(source.page)) }

// Each source is an old page and a number of bytes.
fn step(page: Size, sources: [(Int, Int)]) -> Step {
  Step {
    page,
    pieces: sources.map(((from, size)) => :copied(Source { page: from, offset: 0, size })),
  }
}

fn contents(step: Step) -> List<u8> {
  step.pieces.flat_map(piece => match piece {
    :copied(source) => old_bytes(source)
    :fresh(bytes) => copy bytes
    :zeros(size) => List.filled(size, u8(0))
  })
}

fn is_read_by(steps: [Step], page: Size) -> Bool {
  steps.any(later => later.pieces.any(piece => piece is :copied(source) and source.page == page))
}

// Checks the arranged steps the slow way, and returns how many bytes have to be sent.
fn bytes_sent(steps: [Step], max_waiting: Size) -> Int {
  arranged = arrange(steps, max_waiting, old_bytes)
  expect arranged.map(each => (each.page, contents(each))).sorted()
    == steps.map(each => (each.page, contents(each))).sorted()
  for built in 0..arranged.size {
    expect arranged[..built].count(done => is_read_by(arranged[built..], done.page)) <= max_waiting
  }

  arranged.sum(each => each.pieces.sum(piece => if piece is :fresh(bytes) {
    bytes.size
  } else {
    0
  }))
}

test "a chain is written from its far end" {
  steps = [step(0, []), step(1, [(0, 8)]), step(2, [(1, 8), (2, 8)])]
  expect arrange(steps, 0, old_bytes) == steps.reversed()
}

test "a cycle of any length takes one waiting page, or else one page in the patch" {
  length = each(2, 3, 50)
  steps = List.filled_by(length, page => step(page, [((page + 1) % length, 16)]))
  expect bytes_sent(steps, max_waiting: 1) == 0
  expect bytes_sent(steps, max_waiting: 0) == 16
}

test "a cycle is cut at its light edge" {
  steps = [step(0, [(1, 90)]), step(1, [(2, 3)]), step(2, [(0, 100)])]
  expect bytes_sent(steps, max_waiting: 0) == 3
}

test "a page that only feeds a cycle isn't sent" {
  steps = [step(0, []), step(1, [(2, 50), (0, 1)]), step(2, [(1, 60)])]
  expect bytes_sent(steps, max_waiting: 0) == 50
}

test "knots reuse the scratch space, however their pages are interleaved" {
  steps = List.filled_by(30, page => step(page, [((page + 10) % 30, 8), ((page + 20) % 30, 8)]))
  expect bytes_sent(steps, max_waiting: 2) == 0
  expect bytes_sent(steps, max_waiting: 1) == 80
}

test "nothing is sent without a cycle" (seed: u32) {
  var rng = random.new(seed), pages = List.filled_by(12, page => Size(page))
  rng.shuffle(edit pages)
  var steps = List.filled_by(12, at => {
    step(pages[at], List.filled_by(rng.below(4), _ => (pages[rng.below(at + 1)], 1 + rng.below(9))))
  })

  rng.shuffle(edit steps)
  expect bytes_sent(steps, max_waiting: 0) == 0
}

test "any tangle fits any scratch space, and costs nothing if there's enough" (seed: u32) {
  var rng = random.new(seed)
  steps = List.filled_by(10, page => {
    step(page, List.filled_by(rng.below(5), _ => (rng.below(12), 1 + rng.below(9))))
  })

  _ = bytes_sent(steps, max_waiting: rng.below(4))
  expect bytes_sent(steps, max_waiting: 9) == 0
}

// Whether the step for page `from` reads page `to`, or reads the page of a step that leads to it.
fn leads_to(steps: [Step], from: Size, to: Size) -> Bool {
  var reached = steps.filter(each => each.page == from)
  for _ in steps {
    reached = steps.filter(each => each.page == from or is_read_by(reached, each.page))
  }

  is_read_by(reached, to)
}

test "only bytes that lie on a cycle are sent, even where cycles and chains are mixed" (seed: u32) {
  var rng = random.new(seed)
  steps = List.filled_by(10, page => {
    step(page, List.filled_by(rng.below(3), _ => (rng.below(12), 1 + rng.below(9))))
  })

  for arranged in arrange(steps, rng.below(2), old_bytes) {
    for piece in arranged.pieces {
      if piece is :fresh(bytes) {
        expect bytes.all(
          source => source != arranged.page and leads_to(steps, source, arranged.page)
        )
      }
    }
  }
}
