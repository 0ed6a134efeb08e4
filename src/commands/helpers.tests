// The tests in this folder run the real main on a simulated machine. This is what they share.
import file_details
import io
import random
import sha256
import sim
import system { Disk }
import unix { FileControl }
import server/scenarios { CommandResult, main_host, read_file_bytes, run_command, write_file }
import ../main
import ../patch { PageSize }
import ../progress

// With pages of 8 bytes: the first three rotate, the fourth is edited, the fifth stays, and the
// file grows.
pub const old_text = "Anemone.Bivalve.Copepod.Dugong..Eelgrass"
pub const new_text = "Bivalve.Copepod.Anemone.Dugong!!EelgrassFulmar"

// Runs a test's commands on a machine that has the files old and new, and db, a copy of old.
pub fn with_files(old_bytes: [u8], new_bytes: [u8], scene: fn()) {
  files: List<(Str, [u8])> = [("old", old_bytes), ("new", new_bytes), ("db", old_bytes)]
  scenarios.run(main.main, autostart: false, files: files, scene)
}

// Four editions, which grow, shrink and grow again.
pub const weekly_texts: List<Str> = [
  old_text,
  new_text,
  "Fulmar..Copepod.Bivalve.Grebe",
  "Copepod.Bivalve.Fulmar..Grebe...Halibut.Isopod..Jellyfish",
]

pub const weeks = "week1 week2 week3"

// Runs a test's commands with the editions v0 to v3, the patches between them, and db, a copy of
// v0. Each patch has its own page size and scratch size.
pub fn with_weeks(scene: fn()) {
  with_files(old_text, new_text, () => {
    for number, edition in weekly_texts { write_file("v{number}", edition) }
    for (week, page_size, room) in [(1, 8, 2), (2, 16, 1), (3, 12, 100)] {
      options = "--page-size {page_size} --scratch {progress.scratch_for(room, page_size)}"
      expect run_command("make v{week - 1} v{week} week{week} {options}").exit_code == 0
    }

    scene()
  })
}

// What `apply` prints for the weeks, if the first `done` had nothing left to do.
pub fn lines_after(done: Int) -> Text {
  [1, 2, 3]
    .map(week => "week{week}: {if week <= done { "already up to date" } else { "patched" }}\n")
    .join("")
}

pub fn make_patch(room: Size, page_size: PageSize = 8) -> Text {
  scratch = progress.scratch_for(room, page_size)
  made = run_command("make old new patch --page-size {page_size} --scratch {scratch}")
  expect made.exit_code == 0 and made.stderr == ""
  made.stdout
}

// Takes db's inventory, and makes the patch called repair from it. Returns what make printed.
pub fn make_repair(room: Size = 2, page_size: PageSize = 8, editions: Str = "old new") -> Text {
  expect run_command("inventory db inv --page-size {page_size}").exit_code == 0
  scratch = progress.scratch_for(room, page_size)
  made = run_command("make {editions} repair --inventory inv --scratch {scratch}")
  expect made.exit_code == 0 and made.stderr == ""
  made.stdout
}

// Joins slices of the old bytes from anywhere, with some fresh bytes and zeros between them.
pub fn rearranged(edit rng: random.Rng, old_bytes: [u8]) -> List<u8> {
  var new_bytes = List<u8>()
  for _ in 0..rng.below(16) {
    new_bytes.extend(old_bytes[rng.below(old_bytes.size + 1)..].first_items(rng.below(80)))
    if rng.chance(0.3) { new_bytes.extend(rng.bytes(rng.below(9))) }
    if rng.chance(0.1) { new_bytes.grow_by(rng.below(40), 0) }
  }

  new_bytes
}

// Unlike `read_file_bytes`, it follows a link.
pub fn read_database() -> List<u8> { main_host().run_function(() => io.read("db")) }

pub fn every_file() -> Map<Text, List<u8>> { main_host().edit_disk((edit disk) => copy disk.files) }

pub fn failure(exit_code: Int, message: Str) -> CommandResult {
  CommandResult { exit_code, stderr: "pagepatch: {message}\n" }
}

pub fn expect_patched(new_bytes: [u8]) {
  expect read_file_bytes("db") == new_bytes
  expect read_file_bytes("db.progress") is none
}

// Expects a refusal whose one line has these words, and that no file has changed.
pub fn expect_refusal(command: Str, words: Str) {
  before = every_file()
  result = run_command(command)
  expect result.exit_code == 1 and result.stdout == "" and result.stderr.contains(words)
  expect result.stderr.lines().size == 1
  expect every_file() == before
}

pub fn expect_usage(command: Str, words: Str) {
  before = every_file()
  result = run_command(command)
  expect result.exit_code == 2 and result.stdout == "" and result.stderr.contains(words)
  expect every_file() == before
}

// More than `apply` makes on these files.
pub const max_file_operations = 150

// With room for two pages, `apply` has saved a record by this file operation, and has pages left to
// write.
pub const halfway_operation = 70

// With that room, db is neither the old file nor the new one at this change to the disk.
const halfway_change = 28

// More than `apply` makes for the three weeks.
const max_weekly_operations = 470

// Pauses the command before this one of its file operations, and runs `meanwhile`. The second
// result is none if the command ended first.
pub fn pause_at<T>(
  operation: Int,
  command: Str,
  meanwhile: concurrent fn() -> T,
) -> (CommandResult, T?) {
  sim.pause_at_file_operation(operation, 1m, () => run_command(command), _ => meanwhile())
}

// Runs the rest of the test once for each file operation at which the command can be paused.
pub fn pause_anywhere<T>(
  command: Str,
  meanwhile: concurrent fn() -> T,
  max_operations: Int = max_file_operations,
) -> (CommandResult, T?) {
  operation = each(1..=max_operations)
  (result, seen) = pause_at(operation, command, meanwhile)

  // Otherwise the command has later moments, which no run tries.
  if operation == max_operations { expect seen is none }
  (result, seen)
}

pub fn pause_weeks_anywhere<T>(
  command: Str,
  meanwhile: concurrent fn() -> T,
) -> (CommandResult, T?) {
  pause_anywhere(command, meanwhile, max_weekly_operations)
}

// Returns what the command did when this one of its changes to the disk failed.
pub fn fail_at(change: Int, command: Str) -> CommandResult {
  main_host().edit_disk((edit disk) => disk.failing_changes = [change])
  result = run_command(command)
  main_host().edit_disk((edit disk) => disk.failing_changes = [])
  result
}

// Makes the disk fail when the database is neither the old file nor the new one.
pub fn stop_halfway() -> CommandResult {
  result = fail_at(halfway_change, "apply db patch")
  expect read_file_bytes("db") is some(mixed)
    and not mixed.starts_with(old_text)
    and mixed != new_text.bytes
  result
}

// How far the patch had got before a test's command.
pub type Stage = not_begun | stopped | record_damaged | finished | another_file

pub fn reach(stage: Stage) {
  _ = make_patch(room: 2)
  if stage is :stopped | :record_damaged { _ = stop_halfway() }
  if stage is :record_damaged { write_file("db.progress", "") }
  if stage is :finished { write_file("db", new_text) }
  if stage is :another_file { write_file("db", "something else") }
}

// Expects what `check` and then `apply` do at this stage, when nothing stands in their way.
pub fn expect_usual_outcome(stage: Stage, name: Str = "db") {
  (checked, applied) = match stage {
    :not_begun => ("ready to patch\n", "patched\n")
    :stopped => ("ready to resume, with 2 of 5 pages built\n", "patched\n")
    :finished => ("already up to date\n", "already up to date\n")
    :record_damaged | :another_file => {
      reason = if stage is :record_damaged { "record is damaged" } else { "is for a file of 40" }
      for command in ["check", "apply"] { expect_refusal("{command} {name} patch", reason) }
      return
    }
  }

  expect run_command("check {name} patch") == CommandResult { stdout: checked }
  expect run_command("apply {name} patch") == CommandResult { stdout: applied }
  expect_patched(new_text)
}

// Changes the page that stays, as a program that ignores the lock might. Returns what db held.
pub fn meddle() -> List<u8> {
  before = read_file_bytes("db") else panic("db is never removed")
  main_host().run_function(() => io.open_to_write("db").write_at(32, "?"))
  before
}

pub fn hard_link(file: Path, at: Path) {
  main_host().run_function(() => file_details.make_hard_link(file, at))
}

// Returns the name to give a command for this file. A link's own "journal" means nothing.
pub fn name_for(file: Path, by_link: Bool) -> Text {
  if not by_link { return file.display() }
  main_host().run_function(() => file_details.make_symlink(file, at: "link"))
  write_file("link-wal", "not its journal")
  "link"
}

// A lock that another program takes on the database.
pub type OtherLock = flock | range(at: Offset, count: Count)
pub type Offset = Int where 0 <= it <= 1 << 62
pub type Count = Int where 1 <= it <= 1 << 61

// Returns the file that holds the lock, or none if it's kept out.
pub fn OtherLock.try_to_take(self, shared: Bool, on: Path = "db") -> io.File? {
  main_host().run_function(() => {
    file = io.open_to_write(on, create: false)
    mode: system.Lock = if shared { :shared } else { :exclusive }
    is_taken = match self {
      :flock => FileControl.flock(file.handle, mode) is :done
      :range(at, count) => Disk.lock(file.handle, at, count, mode) is :done
    }

    if is_taken { file } else { none }
  })
}

// What a file beside the database may hold.
pub type Beside = absent | empty | zeroed(rest: List<u8>) | written(first: NotZero, rest: List<u8>)
pub type NotZero = u8 where it != 0

pub data Neighbors { wal: Beside, journal: Beside, shm: Beside }

// Saves these files beside `name`, and returns the names of the journals that are pending.
pub fn Neighbors.put_beside(self, name: Str) -> List<Text> {
  var pending = List<Text>()
  for (ending, beside) in [("wal", @wal), ("journal", @journal), ("shm", @shm)] {
    path = "{name}-{ending}"
    match beside {
      :absent => {}
      :empty => write_file(path, "")
      :zeroed(rest) => write_file(path, concat(["\0", rest]))
      :written(first, rest) => write_file(path, concat([[first], rest]))
    }

    if beside is :written(_, _) and ending != "shm" { pending.push(path) }
  }

  pending
}

pub fn files_beside(name: Str) -> List<List<u8>?> {
  ["wal", "journal", "shm"].map(ending => read_file_bytes("{name}-{ending}"))
}

// A record that isn't the patch's own.
pub type Blocking = garbled | other_patch | misfit

pub fn Blocking.put_in_the_way(self, patch: Str = "patch") {
  id = sha256.sha256(read_file_bytes(patch) else panic("the patch was made"))
  record = match self {
    :garbled => return write_file("db.progress", "garbled\n")
    :other_patch => progress.Record { patch: [0; 32], step_count: 5 }
    :misfit => progress.Record { patch: id, step_count: 5, built: 99 }
  }

  main_host().run_function(() => progress.save("db", record))
}
