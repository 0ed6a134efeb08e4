// `apply`, with several patches.
import random
import server/scenarios {
  CommandResult, main_host, power_loss, read_file_bytes, run_command, write_file,
}
import ../patch_format
import ../progress
import ./helpers {
  Blocking, Stage, every_file, expect_patched, expect_refusal, expect_usage, fail_at, failure,
  hard_link, lines_after, make_patch, make_repair, old_text, reach, read_database, rearranged,
  weekly_texts, weeks, with_files, with_weeks,
}

// More than `apply` makes for the three weeks.
const max_weekly_changes = 150

// Applies the patch to this file, and stops it at the first change where db is part old and part
// new.
fn stop_partway(patch: Str, start: Str) {
  for change in 0..max_weekly_changes {
    main_host().run_function(() => progress.remove("db"))
    write_file("db", start)
    if fail_at(change, "apply db {patch}").exit_code == 3 and read_database() != start.bytes {
      return
    }
  }

  panic("the patch never stopped")
}

fn stop_in_week2() {
  stop_partway("week2", weekly_texts[1])
  expect weekly_texts.all(text => read_database() != text.bytes)
}

test "two weeks are applied with one command" with scenarios {
  with_files("alpha\n", "bravo\n", () => {
    files: List<(Str, Str)> = [
      ("newest", "delta\n"),
      ("half", "bravo\n"),
      ("stranger", "other\n"),
      ("stuck", "alpha\n"),
      ("stuck.progress", "garbled\n"),
    ]

    for (name, text) in files { write_file(name, text) }
    for arguments in ["old new week1", "new newest week2"] {
      expect run_command("make {arguments}").stdout.ends_with("patch    121 bytes\n")
    }

    both = CommandResult { stdout: "week1: patched\nweek2: patched\n" }
    expect run_command("apply db week1 week2") == both
    expect run_command("apply db week2") == CommandResult { stdout: "already up to date\n" }
    expect run_command("apply half week1 ./week2")
      == CommandResult { stdout: "week1: already up to date\n./week2: patched\n" }
    expect_refusal("apply stranger week1 week2", "refused: week1: the patch is for a file of")
    expect run_command("apply stuck week1 week2 --abandon") == both
    for name in ["db", "half", "stuck"] {
      expect read_file_bytes(name) == "delta\n".bytes and read_file_bytes("{name}.progress") is none
    }

    for command in ["apply db", "check db week1 week2", "show week1 week2"] {
      expect_usage(command, "")
    }
  })
}

test "patches of different page sizes are applied in order, under the names that were given"
    with scenarios {
  with_weeks(() => {
    expect run_command("apply db ././week1 /here/week2 week3")
      == CommandResult { stdout: "././week1: patched\n/here/week2: patched\nweek3: patched\n" }
    expect_patched(weekly_texts[3])
  })
}

test "the weeks that the database already has may still be listed" with scenarios {
  with_weeks(() => {
    done = each(0..=3)
    write_file("db", weekly_texts[done])
    expect run_command("apply db {weeks} {each("", "--abandon")}")
      == CommandResult { stdout: lines_after(done) }
    expect_patched(weekly_texts[3])
  })
}

test "a patch may be listed twice, or undo the one before" with scenarios {
  with_weeks(() => {
    expect run_command("make v1 v0 undo").exit_code == 0
    expect run_command("apply db week1 week1 undo week1 week2") == CommandResult {
      stdout: "week1: patched\nweek1: already up to date\nundo: patched\n"
        + "week1: patched\nweek2: patched\n",
    }

    expect_patched(weekly_texts[2])
  })
}

test "any list of patches does what they would do one by one, or else changes nothing" (seed: u32)
    with scenarios {
  var rng = random.new(seed)
  var files = List<List<u8>>()
  files.push(rng.bytes(1 + rng.below(200)))
  for at in 0..3 { files.push(rearranged(edit rng, files[at])) }

  with_files(files[0], files[0], () => {
    for number, file in files { write_file("v{number}", file) }
    var names = "", lines = "", is_refused = false, from = 0
    var file = copy files[0]
    for number in 0..2 + rng.below(3) {
      if number > 0 and rng.chance(0.2) { from = rng.below(4) }
      (to, page_size) = (rng.below(4), 1 + rng.below(50))
      options =
        "--page-size {page_size} --scratch {progress.scratch_for(1 + rng.below(6), page_size)}"
      expect run_command("make v{from} v{to} p{number} {options}").exit_code == 0

      names += " p{number}"
      lines += "p{number}: {if file == files[to] { "already up to date" } else { "patched" }}\n"
      if file != files[from] and file != files[to] { is_refused = true }
      file = files[to]
      from = to
    }

    if is_refused { return expect_refusal("apply db{names}", "it comes after") }
    expect run_command("apply db{names}") == CommandResult { stdout: lines }
    expect_patched(file)
  })
}

test "whichever patch can't be read, or has the draft's name, it's refused by name before any starts"
    with scenarios {
  with_weeks(() => {
    name = "week{each(1..=3)}"
    bytes = read_file_bytes(name) else panic("the patch was made")
    reason = match each(0..4) {
      0 => {
        write_file(name, bytes[..bytes.size - 1])
        "the patch is damaged"
      }
      1 => {
        write_file(name, old_text)
        "this isn't a patch"
      }
      2 => {
        var patch = patch_format.decode(bytes)
        patch.steps.push(patch.steps[0])
        write_file(name, patch_format.encode(patch))
        "the patch builds a page twice"
      }
      else => {
        hard_link("./{name}", at: "db.progress.new")
        "the patch is at db.progress.new"
      }
    }

    expect_refusal("apply db {weeks}", "refused: {name}: {reason}")
  })
}

test "a missing patch stops the command before any starts" with scenarios {
  with_weeks(() => {
    before = every_file()
    expect run_command("apply db week1 gone") == failure(3, "\"gone\": no such file or folder")
    expect every_file() == before
  })
}

test "a week that's missing or out of order is refused, whichever edition the database is"
    with scenarios {
  with_weeks(() => {
    (before, after, edition) = each(
      ("week1", "week3", each(0..=3)),
      ("week2", "week1", each(0..=2)),
      ("week1 week2 week3", "week2", each(0..=3)),
    )

    write_file("db", weekly_texts[edition])
    for words in ["refused: {after}: the patch is for", "it comes after {before.last_bytes(5)},"] {
      expect_refusal("apply db {before} {after}", words)
    }
  })
}

test "a database that no patch fits is refused in the first one's name, even if they have a gap"
    with scenarios {
  with_weeks(() => {
    write_file("db", "something else")
    expect_refusal(
      "apply db week2 {each("week3", "week3 week1")} {each("", "--abandon")}",
      "refused: week2: the patch is for a file of 46 bytes",
    )
  })
}

test "whichever week's steps are wrong, it's refused by name before any starts or resumes"
    with scenarios {
  with_weeks(() => {
    is_stopped = each(false, true)
    if is_stopped { stop_partway("week1", old_text) }
    name = "week{if is_stopped { each(2, 3) } else { each(1, 2, 3) }}"
    var patch = patch_format.decode(read_file_bytes(name) else panic("the patch was made"))
    edit piece = patch.steps[0].pieces[0]
    piece = :zeros(piece.size())
    write_file(name, patch_format.encode(patch))
    expect_refusal("apply db {weeks}", "refused: {name}: the patch's steps don't give the file")
  })
}

test "a hard link is refused before any week changes anything, if one of them has yet to start"
    with scenarios {
  with_weeks(() => {
    next = match each(0..3) {
      0 => "week1"
      1 => {
        stop_partway("week1", old_text)
        "week2"
      }
      else => {
        write_file("db", weekly_texts[2])
        write_file("db.progress", "garbled\n")
        "week3"
      }
    }

    hard_link("db", at: "backup")
    expect_refusal("apply db {weeks} --abandon", "refused: {next}: the database has a hard link")
  })
}

test "a hard link doesn't stop the last week from resuming" with scenarios {
  with_weeks(() => {
    stop_in_week2()
    hard_link("db", at: "backup")
    expect run_command("apply db week1 week2 week2").stdout
      == "week1: already up to date\nweek2: patched\nweek2: already up to date\n"
  })
}

test "a disk that's too full for a later week is refused first, and a byte more is enough"
    with scenarios {
  with_weeks(() => {
    // The last week needs the most: 17 bytes more than v0, and two records of five pages.
    needed = 17 + progress.scratch_for(5, 12)
    main_host().edit_disk((edit disk) => disk.free_bytes = needed - 1)
    expect_refusal("apply db {weeks}", "refused: week3: the patch needs {needed} bytes of disk")
    main_host().edit_disk((edit disk) => disk.free_bytes = needed)

    // What a stop leaves behind mustn't take the space that the next run asks for.
    if fail_at(each(0..=max_weekly_changes), "apply db {weeks}").exit_code != 0 {
      expect run_command("apply db {weeks}").exit_code == 0
    }

    expect_patched(weekly_texts[3])
  })
}

test "wherever the weeks stop, the same command finishes them for good" with scenarios {
  with_weeks(() => {
    abandon = each(false, true)
    if abandon { write_file("db.progress", "garbled\n") }
    command = "apply db {weeks} {if abandon { "--abandon" } else { "" }}"
    change = each(0..=max_weekly_changes)
    stopped = fail_at(change, command)
    expect stopped.exit_code == 0 or (stopped.exit_code == 3 and change < max_weekly_changes)
    expect lines_after(0).starts_with(stopped.stdout)

    // Only the patch that stopped may have finished without saying so.
    done = stopped.stdout.lines().size
    again = run_command(command)
    expect again.exit_code == 0 and [lines_after(done), lines_after(done + 1)].has(again.stdout)
    power_loss()
    expect_patched(weekly_texts[3])
  })
}

test "whatever fails, the same command finishes a repair and the weeks after it" with scenarios {
  with_weeks(() => {
    reach(each(Stage.stopped, :record_damaged))
    _ = make_repair()
    command = "apply db repair week2 week3 --abandon"
    if simulate(() => run_command(command)).exit_code != 0 {
      expect run_command("status db").exit_code == 1
        or weekly_texts[1..].any(text => read_database() == text.bytes)
      expect run_command(command).exit_code == 0
    }

    power_loss()
    expect_patched(weekly_texts[3])
  })
}

test "a stopped week that's restored goes on from its own files, and needs --abandon from others"
    with scenarios {
  with_weeks(() => {
    stop_in_week2()
    done = each(0..=3)
    write_file("db", weekly_texts[done])
    var command = "apply db {weeks}"
    if done is 0 | 3 {
      expect_refusal(command, "refused: week{max(done, 1)}: another patch is unfinished")
      command += " --abandon"
    }

    expect run_command(command) == CommandResult { stdout: lines_after(done) }
    expect_patched(weekly_texts[3])
  })
}

test "a database that has changed since a week stopped is refused, with both names" with scenarios {
  with_weeks(() => {
    stop_in_week2()
    write_file("db", "something else")
    option = each("", "--abandon")
    expect_refusal(
      "apply db {weeks} {option}",
      "refused: week1: the database has changed since week2 stopped, so restore it, or send",
    )

    expect_refusal(
      "apply db week2 week3 {option}",
      "refused: week2: the database has changed since the patch stopped",
    )
  })
}

test "a record that's no listed patch's is only given up on request, whichever week is next"
    with scenarios {
  with_weeks(() => {
    done = each(0..=3)
    write_file("db", weekly_texts[done])
    blocking = each(Blocking.all)
    blocking.put_in_the_way("week{max(done, 1)}")
    reason = if blocking is :other_patch { "another patch" } else { "record is damaged" }
    expect_refusal("apply db {weeks}", reason)
    expect_refusal("apply db {weeks} week1 --abandon", "refused: week1: the patch is for")
    expect run_command("apply db {weeks} --abandon") == CommandResult { stdout: lines_after(done) }
    expect_patched(weekly_texts[3])
  })
}

test "a half-patched file that's the same as another edition is still resumed" with scenarios {
  with_files("Anemone.Bivalve.", "Copepod.Bivalve.", () => {
    write_file("last", "Anemone.Dugong..")
    _ = make_patch(room: 1)
    expect run_command("make new last next --page-size 8 --scratch 560").exit_code == 0
    stop_partway("next", "Copepod.Bivalve.")
    expect read_database() == "Anemone.Bivalve.".bytes
    expect run_command("apply db patch next {each("", "--abandon")}")
      == CommandResult { stdout: "patch: already up to date\nnext: patched\n" }
  })
}
