// The command line: reads the arguments, runs a command, and gives its exit code.
import cli
import codec
import file_details
import io
import settings
import system { Disk, Stdout }
import ./applying { Stopped, WrongResult }
import ./catching_up { Interrupted }
import ./chain
import ./clashes { InventoryClash, WouldReplace }
import ./inventory { BadInventory, Inventory }
import ./journals { Pending }
import ./location { Location, Replaced, follow_every_link, follow_link }
import ./locking { InUse, has_barred_writers, has_locked }
import ./making
import ./patch { PageSize }
import ./patch_file { PatchFile, Refused }
import ./progress
import ./summary
import ./survey
import ./wording

// Patches a database in place, without room for a second copy.
type Command =
  | make(old_file: cli.File, new_file: cli.File, patch: cli.File, MakeOptions)  // compare two files
  | show(patch: cli.File)                                                       // describe a patch
  // say what apply would do, and change nothing
  | check(database: cli.File, patch: cli.File, ApplyOptions)
  // start or resume patching, with each patch in turn
  | apply(database: cli.File, patch: Patches, ApplyOptions)
  | status(database: cli.File)  // say whether a patch is unfinished
  | inventory(database: cli.File, file: cli.File, InventoryOptions)  // list its pages, for a repair

type Patches = List<cli.File> where it.size > 0

const usual_page_size = 4096

data MakeOptions {
  page_size: PageSize?,   // the size of the database's pages, 4096 by default
  scratch: Text = "16M",  // how much disk patching may use beside the database
  inventory: cli.File?,   // start from the vessel's file, which this inventory describes
} where page_size is none or inventory is none, "--page-size can't be given with --inventory"

data ApplyOptions {
  abandon: Bool,  // give up a progress record that's damaged or is another patch's
}

data InventoryOptions {
  page_size: PageSize = usual_page_size,  // the size of the database's pages
}

Command is cli.Cli
ApplyOptions is cli.Cli
InventoryOptions is cli.Cli { page_size as "--page-size BYTES" }

MakeOptions is cli.Cli {
  page_size as "--page-size BYTES", scratch as "--scratch SIZE", inventory as "--inventory FILE"
}

data Usage { message: Text }

// This file has a progress record, so it may be a mix of two editions.
data Unfinished { name: Text }

fn patch_files(patches: Patches) -> List<PatchFile> {
  patches.map(file => PatchFile {
    path: file.path(),
    label: if patches.size > 1 { :named(file.text()) } else { :alone },
  })
}

fn make(old_path: Path, new_path: Path, patch_path: Path, options: MakeOptions) {
  // It only writes the patch.
  claim never uses files except [files.read, io.File.lock, Disk.lock, io.save]
  claim before io.save(path, _, _) { path == patch_path }

  // Neither file is locked for writing.
  claim before making.make(from, to, _, _) { has_barred_writers(from) and has_barred_writers(to) }
  claim before making.repair(from, to, _, _) { has_barred_writers(from) and has_barred_writers(to) }

  // Neither file has changes that are still in a journal.
  claim before making.make(_, _, _, _) {
    has_no_pending_journal(old_path) and has_no_pending_journal(new_path)
  }

  claim before making.repair(_, _, _, _) {
    has_no_pending_journal(old_path) and has_no_pending_journal(new_path)
  }

  // The new file has no progress record.
  claim before io.save(_, _, _) { has_no_record(new_path) }

  // The first fault is the one that's reported, so the patch's path is checked against each thing
  // as that comes into use.
  if options.inventory is some(file) {
    clashes.check_patch_to_make(patch_path, against: [:inventory(file.path())])
  }

  on_board = options.inventory.map(file => inventory.load(file.path()))
  page_size = on_board?.page_size else options.page_size else usual_page_size
  room = room_for(options.scratch, page_size)
  clashes.check_patch_to_make(patch_path, against: [
    :edition(old_path),
    :edition(new_path),
    :standard_output,
  ])

  old_file = file_details.open_regular_file(old_path)
  new_file = file_details.open_regular_file(new_path)
  locking.bar_writers(old_file, name: old_path.display())
  locking.bar_writers(new_file, name: new_path.display())

  (real_old, real_new) = (follow_every_link(old_path), follow_every_link(new_path))
  for edition in [real_old, real_new] {
    journals.refuse_pending(edition)
    clashes.check_patch_to_make(patch_path, against: [:journals_of(edition)])
  }

  clashes.check_patch_to_make(patch_path, against: [:record_of(real_old), :record_of(real_new)])
  if progress.exists(real_new) { fail Unfinished { name: new_path.display() } }

  made = match on_board {
    some(listed) => making.repair(old_file, new_file, listed, room)
    none => making.make(old_file, new_file, page_size, room)
  }

  io.save(patch_path, made.bytes)
  Console.print(summary.of_patch(made.schedule, made.bytes.size))
  if on_board is some(listed) {
    Console.print(summary.of_unknown(made.unknown_pages, listed))
  }
}

spec fn has_no_pending_journal(path: Path) -> Bool {
  any follow_every_link(link) returned database {
    link == path and journals.refuse_pending(database) returned _
  }
}

spec fn has_no_record(path: Path) -> Bool {
  any follow_every_link(link) returned database {
    link == path and progress.exists(database) returned false
  }
}

fn room_for(scratch_option: Str, page_size: PageSize) -> Size {
  parsed = settings.SizeBase.binary.parse_size(scratch_option)
  some(some(scratch)) = parsed.map(size => Size.of(size))
    else fail Usage { message: "--scratch has to be a size, such as 65536, 64K or 16M" }

  progress.room_in(scratch, page_size) else {
    least = progress.scratch_for(1, page_size)
    fail Usage { message: "--scratch has to be at least {least} bytes for pages of this size" }
  }
}

fn show(file: PatchFile) {
  claim never uses files except [files.read]

  bytes = file.read()
  Console.print(summary.of_patch(file.decode(bytes), bytes.size))
}

fn check(database_path: Path, file: PatchFile, abandon: Bool = false) {
  // It changes nothing, and doesn't look at a database that's being patched.
  claim never uses files except [files.read, io.File.lock, Disk.lock]
  claim before survey.survey(opened, _, _, _, _) { has_locked(opened, shared: true) }
  claim before survey.survey(_, path, _, _, _) {
    journals.refuse_pending(path) returned _ and clashes.check_patch_to_apply(file, path) returned _
  }

  patch = file.load()
  database = file_details.open_regular_file(database_path)
  admit(database, database_path, [file], shared: true)
  Console.print(match patch.survey(database, database_path, abandon) {
    :already_new => "already up to date"
    :from_old_file => "ready to patch"
    :from_record(record) => "ready to resume, with {summary.of_progress(record)}"
  })
}

fn apply(location: Location, given: [PatchFile], abandon: Bool = false) {
  require given.size > 0

  // Nothing changes unless every patch can be read, and the database has been locked.
  claim never uses files except [
    files.read,
    io.open_to_write,
    io.File.lock,
    Disk.lock,
    applying.apply,
  ]

  claim before io.open_to_write(_, create, _) { not create }
  claim before applying.apply(opened, _, _, _, _) {
    has_locked(opened, shared: false) and every file in given {
      any PatchFile.load(from) returned _ { from.path == file.path }
    }
  }

  // It never loosens or lets go of a range.
  claim before Disk.lock(_, _, _, mode) { mode is :exclusive }

  // Nothing changes while a journal is pending, or if the record would take a patch's place.
  claim before applying.apply(_, to, _, _, _) {
    journals.refuse_pending(to.path) returned _
      and every file in given { clashes.check_patch_to_apply(file, to.path) returned _ }
  }

  // It applies those patches to that database, once they've all been looked over.
  claim before io.open_to_write(path, _, _) { path == location.path }
  claim before catching_up.apply_from(first, _, to, patches, may_abandon) {
    identical(to, location)
      and may_abandon == abandon
      and (last patch_file.load_all(given) returned loaded and identical(loaded, patches))
      and any chain.plan(_, _, planned, _) returned start {
        identical(planned, patches) and start == first
      }
  }

  claim before applying.apply(_, to, _, _, may_abandon) {
    identical(to, location) and may_abandon == abandon
  }

  // It only says so once it has succeeded.
  claim before Stdout.write(_) { applying.apply returned _ }
  claim if succeeds {
    catching_up.apply_from returned _ and applying.apply returned _
  }

  // A refusal of any patch comes before the first change.
  claim if fails Refused(_) {
    applying.carry_on never called and applying.finish never called
  }

  // A wrong result or a replaced file is never passed on as a lesser failure.
  claim if applying.apply failed WrongResult(_) { fails WrongResult(_) or fails Replaced(_) }
  claim if applying.apply failed Replaced(_) { fails Replaced(_) }

  patches = patch_file.load_all(given)
  database = io.open_to_write(location.path, create: false)
  {
    admit(database, location.path, given, shared: false)
    first = chain.plan(database, location.path, patches, abandon)
    catching_up.apply_from(first, database, location, patches, abandon)
  } catch e {
    // If the database has been moved or replaced, that may be what went wrong.
    location.check(database) catch io.Error(_) {}
    fail e
  }
}

// It takes no lock, so that it can watch a patch that's running. Returns the exit code.
fn status(database_path: Path) -> u8 {
  claim never uses files except [files.read]

  if not io.exists(database_path) { fail io.error(database_path, :missing) }

  // Anything else fails to open, as it does for `check`. A regular file needn't be readable.
  if io.stat(database_path)?.kind != :file { _ = file_details.open_regular_file(database_path) }

  record = progress.load(database_path) else {
    Console.print("no patch is in progress")
    return 0
  }

  Console.print("patch {codec.hex(record.patch)} is unfinished, with {summary.of_progress(record)}")
  1
}

// It never reads the progress record, so it works whatever has become of that.
fn take_inventory(database_path: Path, inventory_path: Path, page_size: PageSize) {
  // It only creates the inventory's file, and replaces nothing.
  claim never uses files except [files.read, io.File.lock, Disk.lock, io.File.sync, io.save_new]
  claim before io.save_new(path, _, _) { path == inventory_path }

  // It doesn't look at a database that's being changed, or that has changes in a journal.
  claim before Inventory.of_file(file, _) {
    has_locked(file, shared: true) and journals.refuse_pending(database_path) returned _
  }

  clashes.check_inventory(inventory_path, database_path)
  database = file_details.open_regular_file(database_path)
  locking.lock(database, shared: true)
  journals.refuse_pending(database_path)

  // A power cut could still undo what a killed patch last wrote, and the repair would be refused.
  database.sync() catch io.Error { reason: :read_only | :unsupported, .. } {}

  taken = database.fail_if_changed(() => Inventory.of_file(database, page_size))
  io.save_new(inventory_path, inventory.encode(taken)) catch io.Error { reason: :exists, .. } {
    fail InventoryClash.exists
  }

  Console.print(summary.of_inventory(taken))
}

// Locks the database, and makes the refusals that don't depend on its bytes.
fn admit(database: io.File, database_path: Path, given: [PatchFile], shared: Bool) {
  // Once the lock is held, SQLite can't start a journal.
  claim before journals.refuse_pending(_) { locking.lock returned _ }

  locking.lock(database, shared)

  // A journal's advice depends on whether there's a record, and a patch mustn't pass for one.
  for done, file in given {
    invariant every earlier in given[..done] {
      clashes.check_patch_to_apply(earlier, database_path) returned _
    }

    clashes.check_patch_to_apply(file, database_path)
  }

  journals.refuse_pending(database_path)
}

fn main() -> u8 {
  // No other command changes a file, even on the way to its own function.
  claim never uses files except [files.read, io.File.lock, Disk.lock, make, apply, take_inventory]
  claim before make(_, _, _, _) { cli.read<Command> returned :make(_, _, _, _) }
  claim before apply(_, _, abandon) {
    any cli.read<Command> returned :apply(_, _, options) { abandon == options.abandon }
  }

  claim before take_inventory(_, _, _) { cli.read<Command> returned :inventory(_, _, _) }

  // `apply` exits with 0 only if `catching_up.apply_from` got through its whole list.
  claim if result == 0 {
    apply never called or (catching_up.apply_from returned _ and applying.apply returned _)
  }

  // It exits with 1 only if it changed nothing, and with 4 if a patch found that the file came out
  // wrong or was replaced.
  claim if result == 1 {
    applying.carry_on never called and applying.finish never called
  }

  claim if applying.apply failed WrongResult(_) { result == 4 }
  claim if applying.apply failed Replaced(_) { result == 4 }

  exit_code = run()
  if exit_code == 0 and Stdout.flush() is :failed(_) {
    return report(3, "the command finished, but couldn't write its standard output")
  }

  exit_code
}

// Runs the command that was given, and returns its exit code.
fn run() -> u8 {
  // `--help` has to come back to main too, in case it couldn't be written.
  command = cli.read<Command>("pagepatch", prints_help: false) catch e { return cli.report(e) }
  {
    match command {
      :make(old_file, new_file, patch, options) => {
        make(old_file.path(), new_file.path(), patch.path(), options)
      }
      :show(patch) => show(PatchFile { path: patch.path() })
      :check(database, patch, options) =>
        check(follow_link(database.path()), PatchFile { path: patch.path() }, options.abandon)
      :apply(database, patches, options) =>
        apply(Location(database.path()), patch_files(patches), options.abandon)
      :status(database) => return status(follow_link(database.path()))
      :inventory(database, file, options) => {
        take_inventory(follow_link(database.path()), file.path(), options.page_size)
      }
    }
  } catch e {
    return match e {
      Refused(refused) => refuse(wording.of_refused(refused))
      InUse(file) => refuse(wording.of_in_use(file))
      Pending(pending) => refuse(wording.of_pending(pending))
      Unfinished(file) => refuse(wording.of_unfinished(file.name))
      BadInventory(problem) => refuse(wording.of_bad_inventory(problem))
      progress.Damaged(_) => refuse(wording.damaged_record)
      Usage(usage) => report(2, usage.message)
      WouldReplace(clash) => report(2, wording.of_replacing(clash.protected))
      InventoryClash(clash) => report(2, wording.of_inventory_clash(clash))
      io.Error(problem) => io.report(3, "pagepatch: {problem}")
      Stopped(stop) => io.report(3, "pagepatch: {stop.cause}; apply the patch again to finish it")
      Interrupted(stop) => report_interruption(stop)
      WrongResult(_) => report(4, wording.wrong_result)
      Replaced(_) => report(4, wording.replaced)
    }
  }

  0
}

fn report(exit_code: u8, message: Str) -> u8 {
  io.report(exit_code, "pagepatch: {system.unquoted_line(message)}")
}

fn refuse(reason: Str) -> u8 { report(1, "refused: {reason}") }

// Every refusal was looked for before the first patch, so something has happened since.
fn report_interruption(stop: Interrupted) -> u8 {
  if stop.refusal is :hard_linked | :no_space(_, _) {
    report(3, wording.of_obstacle(stop.patch, stop.refusal))
  } else {
    report(4, wording.of_change_before(stop.patch))
  }
}
