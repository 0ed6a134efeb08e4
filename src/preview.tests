import random
import system { FakeDisk }
import ./building
import ./making
import ./patch { id_of }

with Fs, Disk, FileInfo, FileControl = FakeDisk.new()

// Keeps some stretches in place, and fills the rest from elsewhere, with fresh bytes or with zeros.
fn next_edition(edit rng: random.Rng, previous: [u8]) -> List<u8> {
  var bytes = List<u8>()
  for _ in 0..rng.below(12) {
    size = rng.below(80)
    match rng.below(4) {
      0 => bytes.extend(previous[min(bytes.size, previous.size)..].first_items(size))
      1 => bytes.extend(previous[rng.below(previous.size + 1)..].first_items(size))
      2 => bytes.extend(rng.bytes(size))
      else => bytes.grow_by(size, 0)
    }
  }

  bytes
}

fn schedule_between(old_bytes: [u8], new_bytes: [u8], page_size: Int, room: Int) -> Schedule {
  Fs.files["old"] = old_bytes
  Fs.files["new"] = new_bytes
  making.make(io.open("old"), io.open("new"), page_size, room).schedule
}

test "each later edition is previewed, from any point in the first patch" (seed: u32) {
  var rng = random.new(seed)
  var editions = [rng.bytes(rng.below(400))].map(bytes => bytes), schedules = List<Schedule>()
  for at in 0..1 + rng.below(5) {
    editions.push(next_edition(edit rng, editions[at]))
    schedules.push(
      schedule_between(editions[at], editions[at + 1], 1 + rng.below(50), 1 + rng.below(6))
    )
  }

  // A page that has been built is held, and then may be torn, or else is written.
  Fs.files["old"] = editions[0]
  first = schedules[0]
  built = rng.below(first.patch.steps.size + 1)
  var disk = copy editions[0], held = List<NewPage>()
  if built > 0 { disk.grow_to(max(disk.size, editions[1].size), 0) }
  for step in first.patch.steps[..built] {
    page = building.build(io.open("old"), first.patch.page_size, step)
    edit place = disk[page.number * first.patch.page_size..][..page.contents.size]
    if first.is_needed(page.number, built) {
      held.push(page)
    } else if rng.chance(0.5) {
      place.copy_from(rng.bytes(place.size))
      held.push(page)
    } else {
      place.copy_from(page.contents)
    }
  }

  Fs.files["db"] = disk
  var outcome = Preview()
  for at, schedule in schedules {
    if at == 0 { outcome.add(schedule, built, held) } else { outcome.add(schedule) }
    expect outcome.content_id(io.open("db")) == id_of(editions[at + 1])
  }
}

test "a preview follows the steps, and not the file that they name" {
  one = schedule_between("Anemone.Bivalve.Copepod.", "Bivalve.Anemone.Copepod.", 8, room: 2)
  two = schedule_between("Bivalve.Anemone.Copepod.", "Copepod.Anemone.", 8, room: 2)
  Fs.files["db"] = "AnemoneABivalveBCopepodC".bytes
  var outcome = Preview()
  outcome.add(one)
  outcome.add(two)
  expect outcome.content_id(io.open("db")) == id_of("CopepodCAnemoneA")
}

// Expects each edition to be previewed from the first. Returns how many runs each layer ends with.
fn expect_previews(editions: [List<u8>], page_size: Int) -> List<Int> {
  schedules = List.filled_by(editions.size - 1, at => {
    schedule_between(editions[at], editions[at + 1], page_size, room: 1000)
  })

  Fs.files["db"] = editions[0]
  var outcome = Preview()
  for at, schedule in schedules {
    outcome.add(schedule)
    expect outcome.content_id(io.open("db")) == id_of(editions[at + 1])
  }

  outcome.layers.map(layer => layer.runs.size)
}

test "a file of several chunks is previewed in one layer, from parts that are near and far" {
  var rng = random.new(1), editions = List<List<u8>>()
  editions.push(rng.bytes(reading.chunk_size(1) * 3 / 2))
  for at in 0..4 {
    var parts =
      editions[at].chunks(1000 + rng.below(9000)).map(part => concat([part, rng.bytes(3)]))
    if at > 0 { rng.shuffle(edit parts) }
    editions.push(parts.flatten())
  }

  expect expect_previews(editions, page_size: 4096).size == 1
}

test "patches that copy the same bytes many times don't multiply the runs" {
  var rng = random.new(1)
  page = rng.bytes(4096)
  var speckled = copy page
  for at in 0..page.size by 64 { speckled[at] ^= 1 }
  repeated = speckled.repeat(100)
  editions: List<List<u8>> = [page, speckled, repeated, concat(["fresh", repeated])]
  runs = expect_previews(editions, page_size: 4096)
  expect runs.size == 2 and runs.sum() < 300
}
