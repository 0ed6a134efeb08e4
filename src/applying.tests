// These tests stop the patch at each of its changes to a simulated disk.
import random
import sha256
import system { FakeDisk }
import ./inventory { Inventory }
import ./location { Replaced }
import ./making
import ./patch { Piece, Source, Step, id_of }
import ./sparse_files { Block, disk_block_size, report_holes }

with Fs, Disk, FileInfo, FileControl = FakeDisk.new()

// A write of this size can be torn, and some pages share a block of the disk.
const page_size = 1536

type Resizing = grows | shrinks

data Update {
  old_bytes: List<u8>,
  new_bytes: List<u8>,
  schedule: Schedule,
  id: Digest,
  abandon: Bool = false,
}

// Saves the old file as db. The new file has a cycle of five pages, a page that's rotated in place,
// a page that stays, and a short last page.
fn set_up(resizing: Resizing, room: Size) -> Update {
  var rng = random.new(1)
  old_bytes = rng.bytes(9 * page_size + 100)
  var new_bytes = concat([
    old_bytes[page_size..5 * page_size],
    old_bytes[..page_size],
    old_bytes[5 * page_size + 700..6 * page_size],
    old_bytes[5 * page_size..][..700],
    old_bytes[6 * page_size..7 * page_size],
    old_bytes[8 * page_size..][..900],
  ])

  if resizing is :grows {
    new_bytes.extend(concat([rng.bytes(5000), old_bytes[..3000]]))
  }

  io.save("db", old_bytes)
  io.save("new", new_bytes)
  made = making.make(io.open("db"), io.open("new"), page_size, room)
  io.remove("new")
  Update { old_bytes, new_bytes, schedule: made.schedule, id: sha256.sha256(made.bytes) }
}

fn run(update: Update) -> Outcome {
  apply(
    io.open_to_write("db", create: false),
    Location("db"),
    update.schedule,
    update.id,
    update.abandon,
  )
}

// Returns false if the disk failed. A refusal fails the test.
fn try_run(update: Update) -> Bool {
  _ = run(update) catch e {
    expect e is io.Error(_) | Stopped(_)
    return false
  }

  true
}

// Checks that only the new file is left, and that it survives a power cut.
fn expect_finished(update: Update) {
  Disk.restart(0)
  expect Fs.files["db"] == update.new_bytes
  expect io.list_names(".") == ["db"]
}

// More than any of these runs makes.
const max_changes = 140

test "the faults in these tests reach the end of the longest run" {
  update = set_up(:grows, room: 1)
  before = Disk.changes_tried
  _ = run(update)
  expect Disk.changes_tried - before < max_changes
}

test "a power cut at any change is survived, whatever it tears" {
  update = set_up(each(Resizing.all), room: each(1, 3))
  Disk.garbles_torn_writes = true
  Disk.power_loss_after = each(0..max_changes)
  has_finished = try_run(update)
  Disk.restart(each(0..4))
  if not has_finished { _ = run(update) }
  expect_finished(update)
}

test "a failure at any change is mended by the next run, even if what it lost still reads back" {
  update = set_up(each(Resizing.all), room: each(1, 3))
  Disk.failing_changes = [each(0..max_changes)]
  if not try_run(update) {
    if each(false, true) { Disk.drop_cache() }
    _ = run(update)
  }

  expect_finished(update)
}

fn stop_many_times(edit rng: random.Rng, update: Update) {
  Disk.garbles_torn_writes = true
  for _ in 0..rng.below(25) {
    if rng.chance(0.5) {
      Disk.power_loss_after = rng.below(20)
      _ = try_run(update)
      Disk.restart(rng.below(1000))
    } else {
      Disk.failing_changes = [rng.below(20)]
      _ = try_run(update)
      Disk.failing_changes = []
    }
  }
}

test "the patch finishes however often it's stopped" (seed: u32, resizing: Resizing) {
  var rng = random.new(seed)
  update = set_up(resizing, room: 1 + rng.below(4))
  stop_many_times(edit rng, update)
  _ = run(update)
  expect_finished(update)
}

// Adds up to `most` bytes to the new file, and returns the piece that describes them.
fn add_any_piece(
  edit rng: random.Rng,
  old_bytes: [u8],
  edit new_bytes: List<u8>,
  most: Int,
) -> Piece {
  size = 1 + rng.below(most)
  if old_bytes.is_empty() or rng.chance(0.1) {
    bytes = rng.bytes(size)
    new_bytes.extend(bytes)
    return :fresh(bytes)
  }

  if rng.chance(0.1) {
    new_bytes.grow_by(size, 0)
    return :zeros(size)
  }

  from = rng.below(old_bytes.size)
  bytes = old_bytes[from..].first_items(min(size, page_size - from % page_size))
  new_bytes.extend(bytes)
  :copied(Source { page: from / page_size, offset: from % page_size, size: bytes.size })
}

// A patch that `make` wouldn't write. Its steps are in any order, and its room is the least that
// the schedule accepts, so the pages that wait leave room for just one more.
fn set_up_any_order(edit rng: random.Rng) -> Update {
  old_bytes = rng.bytes(rng.below(8) * page_size + rng.below(2) * rng.below(page_size))
  new_size = rng.below(8) * page_size + rng.below(2) * rng.below(page_size)
  var new_bytes = List<u8>(), steps = List<Step>()
  for start in 0..new_size by page_size {
    end = min(start + page_size, new_size)
    if end <= old_bytes.size and rng.chance(0.2) {
      new_bytes.extend(old_bytes[start..end])
      continue
    }

    var pieces = List<Piece>()
    while new_bytes.size < end {
      pieces.push(add_any_piece(edit rng, old_bytes, edit new_bytes, most: end - new_bytes.size))
    }

    steps.push(Step { page: start / page_size, pieces })
  }

  rng.shuffle(edit steps)
  (old_file, new_file) = (id_of(old_bytes), id_of(new_bytes))
  var patch = Patch { page_size, room: 99, old_file, new_file, steps }
  patch.room = Schedule(patch).most_waiting + 1
  io.save("db", old_bytes)
  Update { old_bytes, new_bytes, schedule: Schedule(patch), id: [1; 32] }
}

test "steps in any order finish in the least room, however often they're stopped" (seed: u32) {
  var rng = random.new(seed)
  update = set_up_any_order(edit rng)
  stop_many_times(edit rng, update)
  _ = run(update)
  expect_finished(update)
}

// The patch that shrinks the file, with room for two pages, has written some but not all of them at
// this change to the disk.
const halfway_change = 25

// Stops the patch when the database is neither the old file nor the new one.
fn stop_halfway() -> Update {
  update = set_up(:shrinks, room: 2)
  Disk.failing_changes = [halfway_change]
  expect not try_run(update)
  expect Fs.files["db"] != update.old_bytes and Fs.files["db"] != update.new_bytes
  update
}

fn refusal_of(update: Update) -> Refusal? {
  before = Disk.changes_tried
  _ = run(update) catch Refusal(refusal) {
    expect Disk.changes_tried == before
    return refusal
  }

  none
}

test "a database that's replaced by the old file or the new one needs no other repair" {
  update = stop_halfway()
  io.save("db", if each(false, true) { update.old_bytes } else { update.new_bytes })
  _ = run(update)
  expect_finished(update)
}

test "a database that changed while the patch was stopped is refused" {
  update = stop_halfway()
  at = each(6 * page_size, 8 * page_size, update.old_bytes.size)
  io.open_to_write("db").write_at(at, "a kept page, a source or the size")
  expect refusal_of(update) == :changed_since_record
}

test "another patch has to wait for the unfinished one" {
  update = stop_halfway()
  expect refusal_of(Update { ..update, id: [0; 32] }) == :other_patch(update.id)
}

test "a half-patched database is refused without its record" {
  update = stop_halfway()
  io.save("db.progress", Fs.files["db.progress"][..100].map(byte => byte))
  expect refusal_of(update) == :damaged_record
  io.remove("db.progress")
  expect refusal_of(update) is some(:different_file(_, _))
}

test "a record that doesn't fit the patch is refused, though its checksum is right" {
  update = stop_halfway()
  var record = progress.load("db") else panic("the patch was stopped halfway")
  match each(0..5) {
    0 => record.built = 99
    1 => record.built = 0
    2 => record.pages[0].number = 6
    3 => record.pages[0].contents.push(0)
    else => record.pages.reverse()
  }

  progress.save("db", record)
  expect refusal_of(update) == :damaged_record
}

test "a patch whose steps are wrong is refused before the first of them" {
  update = set_up(:grows, room: 2)
  var patch = copy update.schedule.patch
  patch.steps[3].pieces = [:zeros(page_size)]
  expect refusal_of(Update { ..update, schedule: Schedule(patch) }) == :false_patch
}

test "a patch fits in the space that it asks for, and is refused with a byte less" {
  update = set_up(each(Resizing.all), room: each(1, 3))
  needed = max(update.new_bytes.size - update.old_bytes.size, 0) + update.schedule.scratch_size()
  Fs.free_bytes = needed - 1
  expect refusal_of(update) == :no_space(needed, free: needed - 1)

  // What a power cut leaves behind mustn't take the space that the next run needs.
  Fs.free_bytes = needed
  Disk.power_loss_after = each(0..max_changes)
  _ = try_run(update)
  Disk.restart(1)
  _ = run(update)
  expect_finished(update)
}

fn set_up_sparse(blocks: [Block], page_bytes: Int, is_changed: fn(Int) -> Bool) -> Update {
  (new_bytes, schedule) = sparse_files.set_up(blocks, page_bytes, is_changed)
  Update { old_bytes: io.read("db"), new_bytes, schedule, id: [1; 32] }
}

test "a sparse database is refused if the disk hasn't room to fill its holes" {
  blocks = List.filled(10, Block.hole)
  update = set_up_sparse(blocks, page_size, _ => true)
  Fs.free_bytes = 20_000
  report_holes(blocks)
  expect refusal_of(update)
    == :no_space(needed: 40_960 + update.schedule.scratch_size(), free: 20_000)
}

test "wherever its holes are, a patch fits in the space that it asks for" (seed: u32) {
  var rng = random.new(seed)
  blocks = List.filled_by(1 + rng.below(12), _ => Block.all[rng.below(3)])
  changed = List.filled_by(blocks.size, index => index == 0 or rng.chance(0.5))
  update = set_up_sparse(blocks, 256 + rng.below(9000), index => changed[index])

  Fs.free_bytes = 0
  report_holes(blocks)
  some(:no_space(needed, _)) = refusal_of(update) else panic("a full disk is refused")
  holes = blocks.count(block => block is :hole) * disk_block_size
  expect needed <= holes + update.schedule.scratch_size()

  Fs.free_bytes = needed
  report_holes(blocks)
  _ = run(update)
  expect_finished(update)
}

test "holes that the patch leaves alone need no space" {
  blocks: List<Block> = [:hole, :filled, :filled, :hole, :hole]
  update = set_up_sparse(blocks, disk_block_size, index => blocks[index] is :filled)
  Fs.free_bytes = update.schedule.scratch_size()
  report_holes(blocks)
  _ = run(update)
  expect_finished(update)
}

test "a change by another program after the survey isn't reported as success" {
  update = set_up(:shrinks, room: 2)
  database = io.open_to_write("db")
  database.write_at(6 * page_size, "meddling")
  record = Record { patch: update.id, step_count: update.schedule.patch.steps.size }
  expect carry_on(database, Location("db"), update.schedule, record) fails WrongResult {}
  expect Fs.files.has("db.progress")
}

// Opens the database for a run, and then moves it aside and restores the old file under its name.
fn open_and_restore(update: Update) -> io.File {
  database = io.open_to_write("db", create: false)
  io.rename("db", "aside")
  io.save("db", update.old_bytes)
  database
}

test "a run whose database was moved aside doesn't report success" {
  update = set_up(:shrinks, room: 2)
  database = open_and_restore(update)
  expect apply(database, Location("db"), update.schedule, update.id) fails Replaced {}
  expect Fs.files["db"] == update.old_bytes
}

test "nor does it touch the record of a later run, on the file that took its place" {
  update = set_up(:shrinks, room: 2)
  if each(false, true) { io.save("db", update.new_bytes) }
  database = open_and_restore(update)
  Disk.failing_changes = [halfway_change]
  expect not try_run(update)

  record = copy Fs.files["db.progress"]
  expect apply(database, Location("db"), update.schedule, update.id) fails Replaced {}
  expect Fs.files.get("db.progress") == record

  _ = run(update)
  io.remove("aside")
  expect_finished(update)
}

// Makes the patch from db, as it now reads, to the update's new file.
fn repair_of(update: Update, room: Size) -> Update {
  io.save("old", update.old_bytes)
  io.save("new", update.new_bytes)
  on_board = Inventory.of_file(io.open("db"), page_size)
  made = making.repair(io.open("old"), io.open("new"), on_board, room)
  io.remove("old")
  io.remove("new")
  Update { ..update, schedule: made.schedule, id: sha256.sha256(made.bytes), abandon: true }
}

test "a repair finishes, wherever the first patch stopped and however often the repair does" (
  seed: u32,
  resizing: Resizing,
  is_record_damaged: Bool,
) {
  var rng = random.new(seed)
  update = set_up(resizing, room: 1 + rng.below(4))
  Disk.garbles_torn_writes = true
  Disk.power_loss_after = rng.below(60)
  _ = try_run(update)
  Disk.restart(rng.below(1000))
  if is_record_damaged { io.save("db.progress", "garbled") }

  had_record = progress.exists("db")
  repair = repair_of(update, room: 1 + rng.below(4))
  stop_many_times(edit rng, repair)
  if had_record {
    expect progress.exists("db") or Fs.files["db"] == update.new_bytes
  }

  _ = run(repair)
  expect_finished(repair)
}

test "a record isn't given up while a power cut could undo its patch's last writes" {
  update = stop_halfway()
  database = io.open_to_write("db")
  database.write_at(0, update.new_bytes)  // It was killed before it synced or cut the file.
  repair = repair_of(update, room: 2)
  record = copy Fs.files["db.progress"]

  Disk.power_loss_after = each(0..20)
  _ = try_run(repair)
  Disk.restart(each(0..4))
  if Fs.files["db.progress"] != record {
    _ = run(repair)
    expect_finished(repair)
  }
}

test "a large record that's given up makes room for the patch, but not for its first record" {
  update = Update { ..set_up(:grows, room: 1), abandon: true }
  io.save("db.progress", List.filled(100_000, u8(7)))
  Fs.free_bytes = 0
  expect refusal_of(update) == :no_space(needed: 256, free: 0)

  Fs.free_bytes = 256
  Disk.power_loss_after = each(0..20)
  _ = try_run(update)
  Disk.restart(each(0..4))
  _ = run(update)
  expect_finished(update)
}
