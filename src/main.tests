// These tests run the real main on a simulated machine.
import random
import sha256
import system { Disk, FakeDisk }
import unix { FileControl }
import server/scenarios {
  CommandResult, main_host, power_loss, read_file_bytes, run_command, write_file,
}
import ./patch_format
import ./commands/helpers {
  Blocking, OtherLock, Stage, every_file, expect_patched, expect_refusal, expect_usage, fail_at,
  failure, hard_link, lines_after, make_patch, make_repair, meddle, new_text, old_text,
  pause_anywhere, reach, read_database, rearranged, weekly_texts, weeks, with_files, with_weeks,
}

fn bytes_read() -> Int {
  Fs.read.calls.sum(call => if call.result is :ok(bytes) { bytes.size } else { 0 })
    + Disk.read_at.calls.sum(call => if call.result is :ok(count) { count } else { 0 })
    + Disk.read_at_yielding.calls.sum(call => if call.result is :ok(count) { count } else { 0 })
}

const not_a_patch = Refused { patch: :alone, reason: :unreadable(:not_a_patch) }

test "a database that's given as the patch is refused without being read"
    with Fs, Disk, FileInfo, FileControl = FakeDisk.new() {
  Fs.files["patch"] = "pagepatch 1\n".bytes
  Fs.files["db"] = List.filled(1 << 20, u8(7))
  expect apply(Location("patch"), [PatchFile { path: "db" }]) fails main.not_a_patch
  expect bytes_read() <= 1 << 16
}

test "no command reads far into a file that doesn't begin as a patch does"
    with Fs, Disk, FileInfo, FileControl = FakeDisk.new() {
  Fs.files["db"] = old_text.bytes
  Fs.files["other"] = concat(["pagepatch 1\n"[..each(0..12)], List.filled(1 << 20, u8(7))])
  other = PatchFile { path: "other" }
  match each(0..3) {
    0 => expect show(other) fails main.not_a_patch
    1 => expect check("db", other) fails main.not_a_patch
    else => expect apply(Location("db"), [other]) fails main.not_a_patch
  }

  expect bytes_read() <= 1 << 16
}

test "make does without locks on ranges if the disk has none, but not if one fails"
    with Fs, Disk, FileInfo, FileControl = FakeDisk.new() {
  Fs.files["old"] = old_text.bytes
  reason: system.FsError = each(:unsupported, :invalid, :other)
  Disk.lock.answer_next(:failed(reason))
  options = MakeOptions { page_size: none, inventory: none }
  make("old", "old", "patch", options) catch io.Error(e) { expect e.reason == reason }
  expect Fs.files.has("patch") == (reason != :other)
}

test "a repair copies from pages of either edition, and sends what only an unknown page had"
    with scenarios {
  with_files(old_text, new_text, () => {
    // Page 0 is the new file's, and has what the old page 1 had.
    write_file("db", "Bivalve.????????Copepod.Dugong..Eelgrass")
    write_file("new", new_text.replace("Fulmar", "Bivalv"))
    printed = make_repair()
    expect printed.contains("4 of 6 change") and printed.contains("20 copied, 0 zeros, 10 sent")
    expect printed == run_command("show repair").stdout + "unknown  1 of 5 on board\n"
    expect run_command("apply db repair") == CommandResult { stdout: "patched\n" }
    expect read_file_bytes("db") == read_file_bytes("new")
  })
}

test "the inventory of the old file gives the usual patch" (seed: u32) with scenarios {
  var rng = random.new(seed)
  old_bytes = rearranged(edit rng, rng.bytes(rng.below(300)))
  new_bytes = rearranged(edit rng, old_bytes)
  (room, page_size) = (1 + rng.below(6), 1 + rng.below(50))
  with_files(old_bytes, new_bytes, () => {
    pages = old_bytes.size.ceil_div(page_size).with_commas()
    expect make_repair(room, page_size)
      == make_patch(room, page_size) + "unknown  0 of {pages} on board\n"
    expect read_file_bytes("repair") == read_file_bytes("patch")
  })
}

// A mix of the two files' pages, with some damage, zeros and any length.
fn mixed(edit rng: random.Rng, old_bytes: [u8], new_bytes: [u8], page_size: Int) -> List<u8> {
  var bytes = List<u8>()
  size = [old_bytes.size, new_bytes.size, rng.below(700)][rng.below(3)]
  for start in 0..size by page_size {
    edition = if rng.chance(0.5) { old_bytes } else { new_bytes }
    if rng.chance(0.9) {
      bytes.extend(edition[min(start, edition.size)..].first_items(page_size))
    }

    bytes.grow_to(start + page_size, 0)
    if rng.chance(0.2) { bytes[start + rng.below(page_size)] ^= 1 }
  }

  bytes.truncate(size)
  bytes
}

test "whatever the vessel has, its repair gives the new file, from known pages alone" (seed: u32)
    with scenarios {
  var rng = random.new(seed)
  old_bytes = rearranged(edit rng, rng.bytes(rng.below(300)))
  new_bytes = if rng.chance(0.2) { copy old_bytes } else { rearranged(edit rng, old_bytes) }
  (room, page_size) = (1 + rng.below(6), 1 + rng.below(50))
  on_board = mixed(edit rng, old_bytes, new_bytes, page_size)

  // Which pages are unknown and which are already new, going by their bytes and not by
  // fingerprints.
  (old_pages, new_pages) = (old_bytes.chunks(page_size).list(), new_bytes.chunks(page_size).list())
  var unknown = List<Int>(), finished = List<Int>()
  for page, bytes in on_board.chunks(page_size).list() {
    if new_pages.get(page) == bytes {
      finished.push(page)
    } else if old_pages.get(page) != bytes {
      unknown.push(page)
    }
  }

  with_files(old_bytes, new_bytes, () => {
    write_file("db", on_board)
    printed =
      make_repair(room, page_size, if old_bytes == new_bytes { "new new" } else { "old new" })
    pages = on_board.size.ceil_div(page_size)
    expect printed.ends_with(
      "unknown  {unknown.size.with_commas()} of {pages.with_commas()} on board\n"
    )

    patch = patch_format.decode(read_file_bytes("repair") else panic("the repair was made"))
    for step in patch.steps {
      expect not finished.has(step.page)
      expect step.pieces.all(piece => piece is not :copied(source) or not unknown.has(source.page))
    }

    expect run_command("apply db repair").exit_code == 0
    expect_patched(new_bytes)
  })
}

test "a repair is refused if the database has changed since, even in an unknown page"
    with scenarios {
  with_files(old_text, new_text, () => {
    write_file("db", old_text.replace("Cope", "????"))
    _ = make_repair()
    write_file("db", old_text.replace("Cope", each("!!!!", "Cope")))
    expect_refusal("apply db repair", "the patch is for a file of 40 bytes")
  })
}

test "a repair is refused if two fingerprints collided" with scenarios {
  with_files(old_text, new_text, () => {
    // A page that's copied, or one that stays, is damaged but has the old page's fingerprint.
    damaged = old_text.replace(each("Cope", "Eelg"), "????")
    _ = make_repair()
    var listed = inventory.decode(read_file_bytes("inv") else panic("the inventory was taken"))
    listed.file.sha256 = sha256.sha256(damaged)
    write_file("inv", inventory.encode(listed))
    write_file("db", damaged)

    expect run_command("make old new repair --inventory inv").exit_code == 0
    expect_refusal("apply db repair", "the patch's steps don't give the file that it names")
  })
}

test "a database that's given as the inventory is refused without being read"
    with Fs, Disk, FileInfo, FileControl = FakeDisk.new() {
  Fs.files["db"] = List.filled(1 << 20, u8(7))
  expect inventory.load("db") fails BadInventory.not_an_inventory
  expect bytes_read() <= 1 << 16
}

test "a record is only abandoned on request, and for the patch's starting file or its finished one"
    with scenarios {
  with_files(old_text, new_text, () => {
    stage = each(Stage.not_begun, :finished, :stopped, :another_file)
    reach(stage)
    blocking = each(Blocking.all)
    blocking.put_in_the_way()
    reason = if blocking is :other_patch { "another patch" } else { "record is damaged" }
    for command in ["check", "apply"] { expect_refusal("{command} db patch", reason) }

    (checked, applied) = match stage {
      :not_begun => ("ready to patch\n", "patched\n")
      :finished => ("already up to date\n", "already up to date\n")
      else => {
        for command in ["check", "apply"] {
          expect_refusal("{command} db patch --abandon", "is for a file of 40")
        }

        return
      }
    }

    before = every_file()
    expect run_command("check db patch --abandon") == CommandResult { stdout: checked }
    expect every_file() == before
    expect run_command("apply db patch --abandon") == CommandResult { stdout: applied }
    expect_patched(new_text)
  })
}

test "with no record or the patch's own, --abandon changes nothing" with scenarios {
  with_files(old_text, new_text, () => {
    reach(each(Stage.not_begun, :stopped))
    if each(false, true) { write_file("db", each(old_text, new_text, "something else")) }
    command = "{each("check", "apply")} db patch"
    start = every_file()
    usual = run_command(command)
    end = every_file()
    for name, contents in start { write_file(name, contents) }
    expect run_command("{command} --abandon") == usual
    expect every_file() == end
  })
}

test "every other refusal leaves the record that would have been abandoned" with scenarios {
  with_files(old_text, new_text, () => {
    reach(:not_begun)
    each(Blocking.all).put_in_the_way()
    var holder: io.File? = none
    reason = match each(0..5) {
      0 => {
        holder = OtherLock.flock.try_to_take(shared: false)
        "in use"
      }
      1 => {
        write_file("db-wal", "changes")
        "move the journal away"
      }
      2 => {
        hard_link("db", at: "backup")
        "hard link"
      }
      3 => {
        hard_link("patch", at: "db.progress.new")
        "rename"
      }
      else => {
        main_host().edit_disk((edit disk) => disk.free_bytes = 0)
        "only 0 are free"
      }
    }

    for command in ["check", "apply"] { expect_refusal("{command} db patch --abandon", reason) }
    expect (holder is not none) == (reason == "in use")
  })
}

test "whatever fails, status shows a patch until the same command has finished the repair"
    with scenarios {
  with_files(old_text, new_text, () => {
    reach(each(Stage.stopped, :record_damaged))
    _ = make_repair()
    if simulate(() => run_command("apply db repair --abandon")).exit_code != 0 {
      expect run_command("status db").exit_code == 1 or read_database() == new_text.bytes
      expect run_command("apply db repair --abandon").exit_code == 0
    }

    power_loss()
    expect_patched(new_text)
  })
}

test "status shows a patch at every moment of a repair" with scenarios {
  with_files(old_text, new_text, () => {
    reach(each(Stage.stopped, :record_damaged))
    _ = make_repair(room: 100)
    (result, seen) = pause_anywhere("apply db repair --abandon", () => {
      main_host().run_function(() => progress.exists("db") or io.read("db") == new_text.bytes)
    })

    expect seen != false and result == CommandResult { stdout: "patched\n" }
  })
}

test "a refusal that says to restore the database suggests an inventory, and that mends it"
    with scenarios {
  with_files(old_text, new_text, () => {
    reach(:stopped)
    if each(false, true) {
      _ = meddle()
    } else {
      write_file("db.progress", "")
      expect_refusal("status db", "or send an inventory")
    }

    for command in ["check db patch", "apply db patch"] {
      for words in ["so restore", "or send an inventory"] { expect_refusal(command, words) }
    }

    _ = make_repair()
    expect run_command("apply db repair --abandon") == CommandResult { stdout: "patched\n" }
    expect_patched(new_text)
  })
}

test "a database with two damaged pages and a damaged record is repaired" with scenarios {
  old_pages =
    "anchovy 0123456\nBARRACUDA 78 90\ncuttlefish,deep\nDOLPHIN;SURFACE\neel/migrating/w\n"
  new_pages =
    "anchovy 0123456\ncuttlefish,deep\nDOLPHIN;SURFACE\nkrill+swarm+big\neel/migrating/w\n"
  with_files(old_pages, new_pages, () => {
    write_file("db", old_pages.replace("anchovy", "anch#vy").replace("DOLPHIN", "DOL#HIN"))
    write_file("other", old_pages)
    for name in ["db", "other"] { write_file("{name}.progress", "garbled\n") }

    file = "80 bytes, SHA-256 76801d7e83dd9452ed640e2b96e325d54385dedc03bceebc87c27946bda90415"
    expect run_command("inventory db inv --page-size 16")
      == CommandResult { stdout: "file     {file}\npages    5, at 16 bytes each\n" }
    expect_usage("inventory db new", "exists")
    expect_refusal("make old new q --inventory db", "inventory")

    expected = """
      from     {file}
      to       80 bytes, SHA-256 b1baf8217b4a6de49f542cd73761af5560fea0870a019dc75f813897c11f0bff
      pages    4 of 5 change, at 16 bytes each
      bytes    16 copied, 0 zeros, 48 sent
      scratch  768 bytes, with up to 0 pages waiting
      patch    169 bytes
      unknown  2 of 5 on board

      """
    expect run_command("make old new p --inventory inv") == CommandResult { stdout: expected }
    expect_refusal("apply db p", "inventory")
    expect_refusal("apply other p --abandon", "refused")
    expect run_command("apply db p --abandon") == CommandResult { stdout: "patched\n" }
    expect run_command("check db p") == CommandResult { stdout: "already up to date\n" }
    expect_patched(new_pages)
  })
}

test "two weeks are applied with one command" with scenarios {
  with_files("alpha\n", "bravo\n", () => {
    files: List<(Str, Str)> = [
      ("newest", "delta\n"),
      ("half", "bravo\n"),
      ("stranger", "other\n"),
      ("stuck", "alpha\n"),
      ("stuck.progress", "garbled\n"),
    ]

    for (name, text) in files { write_file(name, text) }
    for arguments in ["old new week1", "new newest week2"] {
      expect run_command("make {arguments}").stdout.ends_with("patch    121 bytes\n")
    }

    both = CommandResult { stdout: "week1: patched\nweek2: patched\n" }
    expect run_command("apply db week1 week2") == both
    expect run_command("apply db week2") == CommandResult { stdout: "already up to date\n" }
    expect run_command("apply half week1 ./week2")
      == CommandResult { stdout: "week1: already up to date\n./week2: patched\n" }
    expect_refusal("apply stranger week1 week2", "refused: week1: the patch is for a file of")
    expect run_command("apply stuck week1 week2 --abandon") == both
    for name in ["db", "half", "stuck"] {
      expect read_file_bytes(name) == "delta\n".bytes and read_file_bytes("{name}.progress") is none
    }

    for command in ["apply db", "check db week1 week2", "show week1 week2"] {
      expect_usage(command, "")
    }
  })
}

test "patches of different page sizes are applied in order, under the names that were given"
    with scenarios {
  with_weeks(() => {
    expect run_command("apply db ././week1 /here/week2 week3")
      == CommandResult { stdout: "././week1: patched\n/here/week2: patched\nweek3: patched\n" }
    expect_patched(weekly_texts[3])
  })
}

test "whichever patch can't be read, or has the draft's name, it's refused by name before any starts"
    with scenarios {
  with_weeks(() => {
    name = "week{each(1..=3)}"
    bytes = read_file_bytes(name) else panic("the patch was made")
    reason = match each(0..4) {
      0 => {
        write_file(name, bytes[..bytes.size - 1])
        "the patch is damaged"
      }
      1 => {
        write_file(name, old_text)
        "this isn't a patch"
      }
      2 => {
        var patch = patch_format.decode(bytes)
        patch.steps.push(patch.steps[0])
        write_file(name, patch_format.encode(patch))
        "the patch builds a page twice"
      }
      else => {
        hard_link("./{name}", at: "db.progress.new")
        "the patch is at db.progress.new"
      }
    }

    expect_refusal("apply db {weeks}", "refused: {name}: {reason}")
  })
}

test "a missing patch stops the command before any starts" with scenarios {
  with_weeks(() => {
    before = every_file()
    expect run_command("apply db week1 gone") == failure(3, "\"gone\": no such file or folder")
    expect every_file() == before
  })
}

test "the weeks that the database already has may still be listed" with scenarios {
  with_weeks(() => {
    done = each(0..=3)
    write_file("db", weekly_texts[done])
    expect run_command("apply db {weeks} {each("", "--abandon")}")
      == CommandResult { stdout: lines_after(done) }
    expect_patched(weekly_texts[3])
  })
}

test "a week that's missing or out of order is refused, whichever edition the database is"
    with scenarios {
  with_weeks(() => {
    (before, after, edition) = each(
      ("week1", "week3", each(0..=3)),
      ("week2", "week1", each(0..=2)),
      ("week1 week2 week3", "week2", each(0..=3)),
    )

    write_file("db", weekly_texts[edition])
    for words in ["refused: {after}: the patch is for", "it comes after {before.last_bytes(5)},"] {
      expect_refusal("apply db {before} {after}", words)
    }
  })
}

test "a database that no patch fits is refused in the first one's name, even if they have a gap"
    with scenarios {
  with_weeks(() => {
    write_file("db", "something else")
    expect_refusal(
      "apply db week2 {each("week3", "week3 week1")} {each("", "--abandon")}",
      "refused: week2: the patch is for a file of 46 bytes",
    )
  })
}

test "a patch may be listed twice, or undo the one before" with scenarios {
  with_weeks(() => {
    expect run_command("make v1 v0 undo").exit_code == 0
    expect run_command("apply db week1 week1 undo week1 week2") == CommandResult {
      stdout: "week1: patched\nweek1: already up to date\nundo: patched\n"
        + "week1: patched\nweek2: patched\n",
    }

    expect_patched(weekly_texts[2])
  })
}

// More than `apply` makes for the three weeks.
const max_weekly_changes = 150

test "wherever the weeks stop, the same command finishes them for good" with scenarios {
  with_weeks(() => {
    abandon = each(false, true)
    if abandon { write_file("db.progress", "garbled\n") }
    command = "apply db {weeks} {if abandon { "--abandon" } else { "" }}"
    change = each(0..=max_weekly_changes)
    stopped = fail_at(change, command)
    expect stopped.exit_code == 0 or (stopped.exit_code == 3 and change < max_weekly_changes)
    expect lines_after(0).starts_with(stopped.stdout)

    // Only the patch that stopped may have finished without saying so.
    done = stopped.stdout.lines().size
    again = run_command(command)
    expect again.exit_code == 0 and [lines_after(done), lines_after(done + 1)].has(again.stdout)
    power_loss()
    expect_patched(weekly_texts[3])
  })
}

test "whatever fails, the same command finishes a repair and the weeks after it" with scenarios {
  with_weeks(() => {
    reach(each(Stage.stopped, :record_damaged))
    _ = make_repair()
    command = "apply db repair week2 week3 --abandon"
    if simulate(() => run_command(command)).exit_code != 0 {
      expect run_command("status db").exit_code == 1
        or weekly_texts[1..].any(text => read_database() == text.bytes)
      expect run_command(command).exit_code == 0
    }

    power_loss()
    expect_patched(weekly_texts[3])
  })
}

// Applies the patch to this file, and stops it at the first change where db is part old and part
// new.
fn stop_partway(patch: Str, start: Str) {
  for change in 0..max_weekly_changes {
    main_host().run_function(() => progress.remove("db"))
    write_file("db", start)
    if fail_at(change, "apply db {patch}").exit_code == 3 and read_database() != start.bytes {
      return
    }
  }

  panic("the patch never stopped")
}

fn stop_in_week2() {
  stop_partway("week2", weekly_texts[1])
  expect weekly_texts.all(text => read_database() != text.bytes)
}

test "a stopped week that's restored goes on from its own files, and needs --abandon from others"
    with scenarios {
  with_weeks(() => {
    stop_in_week2()
    done = each(0..=3)
    write_file("db", weekly_texts[done])
    var command = "apply db {weeks}"
    if done is 0 | 3 {
      expect_refusal(command, "refused: week{max(done, 1)}: another patch is unfinished")
      command += " --abandon"
    }

    expect run_command(command) == CommandResult { stdout: lines_after(done) }
    expect_patched(weekly_texts[3])
  })
}

test "a database that has changed since a week stopped is refused, with both names" with scenarios {
  with_weeks(() => {
    stop_in_week2()
    write_file("db", "something else")
    option = each("", "--abandon")
    expect_refusal(
      "apply db {weeks} {option}",
      "refused: week1: the database has changed since week2 stopped, so restore it, or send",
    )

    expect_refusal(
      "apply db week2 week3 {option}",
      "refused: week2: the database has changed since the patch stopped",
    )
  })
}

test "a record that's no listed patch's is only given up on request, whichever week is next"
    with scenarios {
  with_weeks(() => {
    done = each(0..=3)
    write_file("db", weekly_texts[done])
    blocking = each(Blocking.all)
    blocking.put_in_the_way("week{max(done, 1)}")
    reason = if blocking is :other_patch { "another patch" } else { "record is damaged" }
    expect_refusal("apply db {weeks}", reason)
    expect_refusal("apply db {weeks} week1 --abandon", "refused: week1: the patch is for")
    expect run_command("apply db {weeks} --abandon") == CommandResult { stdout: lines_after(done) }
    expect_patched(weekly_texts[3])
  })
}

test "a half-patched file that's the same as another edition is still resumed" with scenarios {
  with_files("Anemone.Bivalve.", "Copepod.Bivalve.", () => {
    write_file("last", "Anemone.Dugong..")
    _ = make_patch(room: 1)
    expect run_command("make new last next --page-size 8 --scratch 560").exit_code == 0
    stop_partway("next", "Copepod.Bivalve.")
    expect read_database() == "Anemone.Bivalve.".bytes
    expect run_command("apply db patch next {each("", "--abandon")}")
      == CommandResult { stdout: "patch: already up to date\nnext: patched\n" }
  })
}

test "whichever week's steps are wrong, it's refused by name before any starts or resumes"
    with scenarios {
  with_weeks(() => {
    is_stopped = each(false, true)
    if is_stopped { stop_partway("week1", old_text) }
    name = "week{if is_stopped { each(2, 3) } else { each(1, 2, 3) }}"
    var patch = patch_format.decode(read_file_bytes(name) else panic("the patch was made"))
    edit piece = patch.steps[0].pieces[0]
    piece = :zeros(piece.size())
    write_file(name, patch_format.encode(patch))
    expect_refusal("apply db {weeks}", "refused: {name}: the patch's steps don't give the file")
  })
}

test "a hard link is refused before any week changes anything, if one of them has yet to start"
    with scenarios {
  with_weeks(() => {
    next = match each(0..3) {
      0 => "week1"
      1 => {
        stop_partway("week1", old_text)
        "week2"
      }
      else => {
        write_file("db", weekly_texts[2])
        write_file("db.progress", "garbled\n")
        "week3"
      }
    }

    hard_link("db", at: "backup")
    expect_refusal("apply db {weeks} --abandon", "refused: {next}: the database has a hard link")
  })
}

test "a hard link doesn't stop the last week from resuming" with scenarios {
  with_weeks(() => {
    stop_in_week2()
    hard_link("db", at: "backup")
    expect run_command("apply db week1 week2 week2").stdout
      == "week1: already up to date\nweek2: patched\nweek2: already up to date\n"
  })
}

test "a disk that's too full for a later week is refused first, and a byte more is enough"
    with scenarios {
  with_weeks(() => {
    // The last week needs the most: 17 bytes more than v0, and two records of five pages.
    needed = 17 + progress.scratch_for(5, 12)
    main_host().edit_disk((edit disk) => disk.free_bytes = needed - 1)
    expect_refusal("apply db {weeks}", "refused: week3: the patch needs {needed} bytes of disk")
    main_host().edit_disk((edit disk) => disk.free_bytes = needed)

    // What a stop leaves behind mustn't take the space that the next run asks for.
    if fail_at(each(0..=max_weekly_changes), "apply db {weeks}").exit_code != 0 {
      expect run_command("apply db {weeks}").exit_code == 0
    }

    expect_patched(weekly_texts[3])
  })
}

test "any list of patches does what they would do one by one, or else changes nothing" (seed: u32)
    with scenarios {
  var rng = random.new(seed)
  var files = List<List<u8>>()
  files.push(rng.bytes(1 + rng.below(200)))
  for at in 0..3 { files.push(rearranged(edit rng, files[at])) }

  with_files(files[0], files[0], () => {
    for number, file in files { write_file("v{number}", file) }
    var names = "", lines = "", is_refused = false, from = 0
    var file = copy files[0]
    for number in 0..2 + rng.below(3) {
      if number > 0 and rng.chance(0.2) { from = rng.below(4) }
      (to, page_size) = (rng.below(4), 1 + rng.below(50))
      options =
        "--page-size {page_size} --scratch {progress.scratch_for(1 + rng.below(6), page_size)}"
      expect run_command("make v{from} v{to} p{number} {options}").exit_code == 0

      names += " p{number}"
      lines += "p{number}: {if file == files[to] { "already up to date" } else { "patched" }}\n"
      if file != files[from] and file != files[to] { is_refused = true }
      file = files[to]
      from = to
    }

    if is_refused { return expect_refusal("apply db{names}", "it comes after") }
    expect run_command("apply db{names}") == CommandResult { stdout: lines }
    expect_patched(file)
  })
}
