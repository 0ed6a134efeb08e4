// A database that has a journal, or that another program has locked. make.tests has the same for
// the two files on shore.
import file_details
import io
import system { Disk }
import server/scenarios {
  CommandResult, check_concurrent, main_host, read_file_bytes, run_command, write_file,
}
import ./helpers {
  Neighbors, OtherLock, Stage, every_file, expect_refusal, expect_usual_outcome, failure,
  files_beside, lines_after, make_patch, name_for, new_text, old_text, pause_anywhere,
  pause_weeks_anywhere, reach, read_database, weekly_texts, weeks, with_files, with_weeks,
}

// Two patches start from the old file, and onward from the new one.
table Concurrent | arguments: Str {
  apply          | "apply db patch"
  apply_other    | "apply db other"
  abandon        | "apply db other --abandon"
  check          | "check db patch"
  inventory      | "inventory db inv"
  apply_both     | "apply db patch onward"
}

test "a journal with changes in it stops apply, check and make, and a quiet one doesn't"
    with scenarios {
  with_files("alpha\n", "bravo\n", () => {
    files: List<(Str, Str)> = [
      ("db-wal", "7 changes\n"),
      ("done", "bravo\n"),
      ("done-journal", "old pages\n"),
      ("quiet", "alpha\n"),
      ("quiet-wal", ""),
      ("quiet-shm", "index\n"),
      ("quiet-journal", "\0\0\0\0old pages\n"),
      ("fresh", "bravo\n"),
      ("fresh-wal", "7 changes\n"),
    ]

    for (name, text) in files { write_file(name, text) }
    expect run_command("make old new p").exit_code == 0
    expect_refusal("apply db p", "db-wal")
    expect_refusal("check done p", "done-journal")
    expect run_command("apply quiet p") == CommandResult { stdout: "patched\n" }
    expect_refusal("make old fresh q", "fresh-wal")
  })
}

test "a database is patched just when no journal is pending, and its journals are left alone" (
  stage: Stage,
  neighbors: Neighbors,
  by_link: Bool,
) with scenarios {
  with_files(old_text, new_text, () => {
    reach(stage)
    name = name_for("db", by_link)
    has_record = read_file_bytes("db.progress") is not none
    for journal in neighbors.put_beside("db") {
      for command in ["check {name} patch", "apply {name} patch", "inventory {name} inv"] {
        expect_refusal(command, journal)
        advice = run_command(command).stderr
        expect advice.contains("move the journal away") == has_record
        expect advice.contains("open and close") == not has_record
      }

      main_host().run_function(() => io.rename("./{journal}", "aside"))
    }

    before = files_beside("db")
    expect run_command("inventory {name} inv").exit_code == 0
    expect_usual_outcome(stage, name)
    expect files_beside("db") == before
  })
}

test "a journal that can't be read isn't taken for a harmless one" with scenarios {
  with_files(old_text, new_text, () => {
    _ = make_patch(room: 2)
    journal: Path = if each(false, true) { "db-wal" } else { "db-journal" }
    match each(0..4) {
      0 => main_host().edit_disk((edit disk) => disk.denied = [journal.display()])
      1 => main_host().run_function(() => io.make_folders(journal))
      2 => main_host().run_function(() => file_details.make_pipe(journal, 0o600))
      else => main_host().run_function(() => file_details.make_symlink(journal, at: journal))
    }

    before = every_file()
    result = run_command(
      each("apply db patch", "check db patch", "make db new p", "make old db p", "inventory db inv")
    )
    expect result.exit_code == 3 and result.stderr.contains(journal.display())
    expect every_file() == before
  })
}

test "any lock stops apply, and an exclusive one stops check and inventory, before any journal does" (
  stage: Stage,
  other: OtherLock,
  shared: Bool,
  has_journal: Bool,
) with scenarios {
  with_files(old_text, new_text, () => {
    reach(stage)
    if has_journal { write_file("db-wal", "changes") }
    unlocked = run_command("check db patch")

    holder = other.try_to_take(shared) else panic("nothing else is running")
    expect_refusal("apply db patch", "the database is in use")
    if shared {
      expect run_command("check db patch") == unlocked
      expect run_command("inventory db inv").stderr
        == if has_journal { unlocked.stderr } else { "" }
    } else {
      expect_refusal("check db patch", "the database is in use")
      expect_refusal("inventory db inv", "the database is in use")
    }

    expect main_host().run_function(() => Disk.close(holder.handle)) is :done
    write_file("db-wal", "")
    expect_usual_outcome(stage)
  })
}

test "whenever another program gets a lock, the database doesn't change under it" with scenarios {
  with_files(old_text, new_text, () => {
    _ = make_patch(room: 100)
    other: OtherLock = each(:flock, :range(0, 1), :range((1 << 30) + 2, 510), :range(1 << 62, 1))
    (result, paused) = pause_anywhere("apply db patch", () => {
      (other.try_to_take(shared: true), read_file_bytes("db"))
    })

    if paused is some((some(_), seen)) {
      expect read_file_bytes("db") == seen
      expect seen == new_text.bytes or result == failure(1, "refused: the database is in use")
    } else {
      expect result == CommandResult { stdout: "patched\n" }
    }
  })
}

test "no other program gets a lock between two patches" with scenarios {
  with_weeks(() => {
    other: OtherLock = each(:flock, :range((1 << 30) + 2, 510))
    (result, paused) = pause_weeks_anywhere("apply db {weeks}", () => {
      (other.try_to_take(shared: true), read_database())
    })

    if paused is some((some(_), seen)) and seen != weekly_texts[3].bytes {
      expect result == failure(1, "refused: the database is in use")
      expect read_database() == old_text.bytes
    } else {
      expect result == CommandResult { stdout: lines_after(0) }
    }
  })
}

test "two commands at once act as if one ran after the other" (
  first: Concurrent,
  second: Concurrent,
) with scenarios {
  with_files(old_text, new_text, () => {
    _ = make_patch(room: 3)
    write_file("third", "Eelgrass")
    expect run_command("make old third other").exit_code == 0
    expect run_command("make new third onward").exit_code == 0
    check_concurrent(first.arguments, second.arguments, busy: ["in use"])
  })
}
