import random
import system { FakeDisk }
import ./making
import ./progress { Record }
import ./sparse_files { Block, disk_block_size, report_holes }

with Fs, Disk, FileInfo, FileControl = FakeDisk.new()

fn reads() -> Int { Disk.read_at.calls.size + Disk.read_at_yielding.calls.size }

// What each patch does, in a few places.
type Edit = overwrites | inserts | removes | moves

fn Edit.make(self, edit rng: random.Rng, edit bytes: List<u8>) {
  at = rng.below(bytes.size - 100)
  match self {
    :overwrites => bytes[at..][..4].copy_from(rng.bytes(4))
    :inserts => bytes = concat([bytes[..at], rng.bytes(4), bytes[at..]])
    :removes => bytes.remove_range(at, at + 4)
    :moves => bytes = concat([bytes[at..][..100], bytes[..at], bytes[at + 100..]])
  }
}

test "looking over many patches takes no more reads than checking them one by one" {
  (kind, is_rerun) = (each(Edit.all), each(false, true))
  var rng = random.new(each(1..=3)), patches = List<LoadedPatch>(), one_by_one = 0
  var bytes = rng.bytes(16_000)
  Fs.files["db"] = bytes
  for week in 0..26 {
    Fs.files["old"] = bytes
    for _ in 0..8 { kind.make(edit rng, edit bytes) }
    Fs.files["new"] = bytes
    made = making.make(io.open("old"), io.open("new"), page_size: 1024, room: 100)
    patches.push(LoadedPatch { schedule: made.schedule, id: [u8(week); 32] })

    before = reads()
    expect patches[week].survey(io.open("old"), "old", abandon: false) is :from_old_file
    one_by_one += reads() - before
  }

  if is_rerun {
    step_count = patches[0].schedule.patch.steps.size
    progress.save("db", Record { patch: patches[0].id, step_count })
  }

  before = reads()
  expect plan(io.open("db"), "db", patches, abandon: false) == 0
  expect reads() - before <= one_by_one
}

test "a later patch needs space for the holes that earlier ones fill or cut off, and no others" {
  blocks: List<Block> = [:hole, :hole, :hole, :filled, :hole]
  (new_bytes, first) = sparse_files.set_up(blocks, disk_block_size, index => index == 0)
  var rng = random.new(2), editions = List<List<u8>>()
  editions.push(new_bytes)
  editions.push(new_bytes[..4 * disk_block_size])
  editions.push(concat([editions[1], rng.bytes(3 * disk_block_size)]))
  editions[2][disk_block_size] = 1

  schedules = [0, 1].map(at => {
    io.save("old", editions[at])
    io.save("new", editions[at + 1])
    making.make(io.open("old"), io.open("new"), disk_block_size, room: 2).schedule
  })

  // The file ends up two blocks longer, and only its third block is still a hole.
  needed = (2 + 3) * disk_block_size + schedules[1].scratch_size()
  Fs.free_bytes = needed - 1
  patches = [("first", first), ("second", schedules[0]), ("third", schedules[1])].map(
    ((name, schedule)) => LoadedPatch { label: :named(name), schedule, id: [1; 32] }
  )
  report_holes(blocks, patches: 3)
  expect plan(io.open("db"), "db", patches, abandon: false) fails Refused {
    patch: :named("third"),
    reason: :surveyed(:no_space(needed, free: needed - 1)),
  }
}

test "however many patches there are, no block is read twice in looking for holes" {
  blocks = List.filled(20, Block.hole)
  (new_bytes, first) = sparse_files.set_up(blocks, disk_block_size, index => index == 0)
  var bytes = copy new_bytes, patches = List<LoadedPatch>()
  patches.push(LoadedPatch { schedule: first, id: [1; 32] })

  // Two blocks stay as they are, so a rehearsal never reads just one.
  for block in 1..blocks.size - 2 {
    io.save("old", bytes)
    bytes[block * disk_block_size] = 1
    io.save("new", bytes)
    made = making.make(io.open("old"), io.open("new"), disk_block_size, room: 2)
    patches.push(LoadedPatch { schedule: made.schedule, id: [1; 32] })
  }

  report_holes(blocks, patches: patches.size)
  before = Disk.read_at.calls.size
  expect plan(io.open("db"), "db", patches, abandon: false) == 0

  // The first patch's own survey reads its block once more.
  expect Disk.read_at.calls[before..].count(call => call.result == :ok(disk_block_size))
    == patches.size + 1
}
