import random
import system { FakeDisk }
import ./making
import ./progress { Record }

with Fs, Disk, FileInfo, FileControl = FakeDisk.new()

fn reads() -> Int { Disk.read_at.calls.size + Disk.read_at_yielding.calls.size }

// What each patch does, in a few places.
type Edit = overwrites | inserts | removes | moves

fn Edit.make(self, edit rng: random.Rng, edit bytes: List<u8>) {
  at = rng.below(bytes.size - 100)
  match self {
    :overwrites => bytes[at..][..4].copy_from(rng.bytes(4))
    :inserts => bytes = concat([bytes[..at], rng.bytes(4), bytes[at..]])
    :removes => bytes.remove_range(at, at + 4)
    :moves => bytes = concat([bytes[at..][..100], bytes[..at], bytes[at + 100..]])
  }
}

test "looking over many patches takes no more reads than checking them one by one" {
  (kind, is_rerun) = (each(Edit.all), each(false, true))
  var rng = random.new(each(1..=3)), patches = List<LoadedPatch>(), one_by_one = 0
  var bytes = rng.bytes(16_000)
  Fs.files["db"] = bytes
  for week in 0..26 {
    Fs.files["old"] = bytes
    for _ in 0..8 { kind.make(edit rng, edit bytes) }
    Fs.files["new"] = bytes
    made = making.make(io.open("old"), io.open("new"), page_size: 1024, room: 100)
    patches.push(LoadedPatch { schedule: made.schedule, id: [u8(week); 32] })

    before = reads()
    expect patches[week].survey(io.open("old"), "old", abandon: false) is :from_old_file
    one_by_one += reads() - before
  }

  if is_rerun {
    step_count = patches[0].schedule.patch.steps.size
    progress.save("db", Record { patch: patches[0].id, step_count })
  }

  before = reads()
  expect plan(io.open("db"), "db", patches, abandon: false) == 0
  expect reads() - before <= one_by_one
}
