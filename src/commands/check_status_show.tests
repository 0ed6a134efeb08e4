// The commands that only look: `check`, `status` and `show`.
import codec
import file_details
import io
import sha256
import server/scenarios { CommandResult, main_host, read_file_bytes, run_command, write_file }
import ./helpers {
  OtherLock, every_file, expect_refusal, failure, make_patch, name_for, new_text, old_text,
  stop_halfway, with_files,
}

test "check and status say how far the patch has got" with scenarios {
  with_files(old_text, new_text, () => {
    _ = make_patch(room: 2)
    expect run_command("check db patch") == CommandResult { stdout: "ready to patch\n" }
    expect run_command("status db") == CommandResult { stdout: "no patch is in progress\n" }
    expect read_file_bytes("db") == old_text.bytes

    _ = stop_halfway()
    id = codec.hex(sha256.sha256(read_file_bytes("patch") else panic("the patch was made")))
    expect run_command("check db patch")
      == CommandResult { stdout: "ready to resume, with 2 of 5 pages built\n" }
    expect run_command("status db") == CommandResult {
      exit_code: 1,
      stdout: "patch {id} is unfinished, with 2 of 5 pages built\n",
    }

    _ = run_command("apply db patch")
    expect run_command("check db patch") == CommandResult { stdout: "already up to date\n" }
    expect run_command("status db") == CommandResult { stdout: "no patch is in progress\n" }
    expect run_command("status gone") == failure(3, "\"gone\": no such file or folder")
  })
}

test "check refuses what apply would" with scenarios {
  with_files(old_text, new_text, () => {
    _ = make_patch(room: 2)
    _ = run_command("make old db other")
    _ = stop_halfway()
    for command in ["check", "apply"] {
      expect_refusal("{command} db other", "another patch is unfinished")
      expect_refusal("{command} db old", "this isn't a patch")
    }

    write_file("db", "something else")
    expect_refusal("check db patch", "the database has changed since the patch stopped")
    write_file("db.progress", "")
    expect_refusal("status db", "the progress record is damaged")
  })
}

test "check, status and show leave every file alone, even what apply would remove" with scenarios {
  with_files(old_text, new_text, () => {
    _ = make_patch(room: 2)
    if each(false, true) { _ = stop_halfway() }
    if each(false, true) { write_file("db", new_text) }
    write_file("db.progress.new", "a draft that a kill left")

    before = every_file()
    expect run_command(each("check db patch", "status db", "show patch")).stdout != ""
    expect every_file() == before
  })
}

test "status doesn't take a folder for a database" with scenarios {
  with_files(old_text, new_text, () => {
    write_file("charts/north", "depths\n")
    expect run_command("status charts") == failure(3, "\"./charts\": it's a folder")
  })
}

test "status says what check does of anything but a regular file" with scenarios {
  with_files(old_text, new_text, () => {
    _ = make_patch(room: 2)
    kind = each(0..4)
    main_host().run_function(() => match kind {
      0 => io.make_folders("odd")
      1 => file_details.make_pipe("odd", 0o600)
      2 => file_details.make_symlink("/dev/null", at: "odd")
      else => file_details.make_symlink("odd", at: "odd")
    })

    if each(false, true) { write_file("odd.progress", "garbled") }
    name = name_for("odd", by_link: each(false, true))
    checked = run_command("check {name} patch")
    expect run_command("status {name}") == CommandResult { exit_code: 3, stderr: checked.stderr }
  })
}

test "status needs neither a lock nor the right to read the database" with scenarios {
  with_files(old_text, new_text, () => {
    _holder = each(OtherLock.flock, :range(0, 1)).try_to_take(shared: false)
    main_host().run_function(() => file_details.chmod("db", 0))
    expect run_command("status db") == CommandResult { stdout: "no patch is in progress\n" }
  })
}

test "show refuses what isn't a whole patch" with scenarios {
  with_files(old_text, new_text, () => {
    expect run_command("show old")
      == failure(1, "refused: this isn't a patch, or it's from another version of pagepatch")
    write_file("patch", "pagepatch 1\n")
    expect run_command("show patch")
      == failure(1, "refused: the patch is damaged or incomplete, so send it again")
  })
}
