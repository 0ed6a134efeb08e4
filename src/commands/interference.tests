// Another program writes, moves or replaces the database while `apply` is running.
import file_details
import io
import unix { FileControl }
import server/scenarios { CommandResult, main_host, read_file_bytes, run_command, write_file }
import ./helpers {
  expect_patched, failure, halfway_operation, hard_link, lines_after, make_patch, meddle, new_text,
  old_text, pause_anywhere, pause_at, pause_weeks_anywhere, read_database, weekly_texts, weeks,
  with_files, with_weeks,
}

// The ways that another program might put the old file back.
type Restoring = in_place | by_rename | after_removal | after_moving_aside | by_link

// Returns what db held.
fn restore(restoring: Restoring) -> List<u8> {
  before = read_file_bytes("db") else panic("db is only restored once")
  main_host().run_function(() => {
    if restoring is :after_removal { io.remove("db") }
    if restoring is :after_moving_aside | :by_link { io.rename("db", "aside") }
    match restoring {
      :in_place => {
        database = io.open_to_write("db")
        database.resize(0)
        database.write_at(0, old_text)
      }
      :by_link => file_details.make_symlink("old", at: "db")
      else => io.save("db", old_text)
    }
  })

  before
}

// Like `ln -sfn`.
fn point(link: Path, to: Path) {
  main_host().run_function(() => {
    io.remove(link)
    file_details.make_symlink(to, at: link)
  })
}

const moved = "the database was moved or replaced, so the patch is unfinished"

type Interference = writes | links | fills_the_disk

// The ways that a name for ship/db may stop leading to it.
table Diversion    | given: Str {
  link_repointed   | "current"
  link_broken      | "current"
  link_looped      | "current"
  second_link      | "latest"
  folder_repointed | "aboard/db"
  folder_replaced  | "ship/db"
  file_moved       | "ship/db"
  file_replaced    | "current"
}

fn set_links() {
  point("current", to: "ship/db")
  point("latest", to: "current")
  point("aboard", to: "ship")
}

fn Diversion.begin(self) {
  match self {
    :link_repointed | :second_link => point("current", to: "backup/db")
    :link_broken => point("current", to: "nothing")
    :link_looped => point("current", to: "latest")
    :folder_repointed => point("aboard", to: "backup")
    :folder_replaced => expect main_host().run_function(() => io.swap("ship", "backup"))
    :file_moved => main_host().run_function(() => io.rename("ship/db", "aside"))
    :file_replaced => expect main_host().run_function(() => io.swap("ship/db", "backup/db"))
  }
}

fn Diversion.undo(self) {
  match self {
    :folder_replaced | :file_replaced => @begin()
    :file_moved => main_host().run_function(() => io.rename("aside", "ship/db"))
    else => set_links()
  }
}

test "another program's write is noticed, unless the file was already finished" with scenarios {
  with_files(old_text, new_text, () => {
    _ = make_patch(room: 100)
    (result, seen) = pause_anywhere("apply db patch", meddle)
    match result.exit_code {
      0 => expect seen is none or seen == new_text.bytes
      1 => {
        expect read_file_bytes("db") == old_text.replace("Eel", "?el").bytes
        expect read_file_bytes("db.progress") is none
      }
      else => {
        advice = "restore it, or send an inventory ashore and apply the repair with --abandon"
        expect result == failure(4, "the database was changed during the patch, so {advice}")
      }
    }
  })
}

test "however and whenever the old file is put back, success means that db was the new one"
    with scenarios {
  with_files(old_text, new_text, () => {
    _ = make_patch(room: 100)
    restoring = each(Restoring.all)
    (result, seen) = pause_anywhere("apply db patch", () => restore(restoring))
    if result.exit_code == 0 {
      expect seen == new_text.bytes or read_database() == new_text.bytes
    }

    // Whatever the run left, it doesn't stand in the way of patching a restored file.
    main_host().run_function(() => io.save("db", old_text))
    expect run_command("apply db patch") == CommandResult { stdout: "patched\n" }
    expect read_database() == new_text.bytes
  })
}

test "a database that's moved during the patch is finished once it's moved back" with scenarios {
  with_files(old_text, new_text, () => {
    _ = make_patch(room: 2)
    (result, _) = pause_at(halfway_operation, "apply db patch", () => {
      main_host().run_function(() => io.rename("db", "aside"))
    })

    expect result == failure(4, moved)
    main_host().run_function(() => io.rename("aside", "db"))
    expect run_command("status db").exit_code == 1
    expect run_command("apply db patch") == CommandResult { stdout: "patched\n" }
    expect_patched(new_text)
  })
}

test "a link that's pointed at a backup during the patch stops it" with scenarios {
  with_files(old_text, new_text, () => {
    _ = make_patch(room: 2)
    point("current", to: "db")
    (result, _) =
      pause_at(halfway_operation, "apply current patch", () => point("current", to: "old"))
    expect result == failure(4, moved)
    expect run_command("status db").exit_code == 1
    point("current", to: "db")
    expect run_command("apply current patch") == CommandResult { stdout: "patched\n" }
    expect_patched(new_text)
  })
}

test "whenever something interferes, 0 means that the weeks are done, and 1 that none began"
    with scenarios {
  with_weeks(() => {
    interference = each(Interference.all)
    (result, seen) = pause_weeks_anywhere("apply db {weeks}", () => {
      before = read_database()
      match interference {
        :writes => main_host().run_function(() => io.open_to_write("db").write_at(8, "?"))
        :links => hard_link("db", at: "backup")
        :fills_the_disk => main_host().edit_disk((edit disk) => disk.free_bytes = 0)
      }

      before
    })

    expect lines_after(0).starts_with(result.stdout)
    match result.exit_code {
      0 => expect seen == weekly_texts[3].bytes or read_database() == weekly_texts[3].bytes
      1 => {
        expect seen == old_text.bytes
          and result.stdout == ""
          and read_file_bytes("db.progress") is none
        expect read_database()
          == old_text.replace("B", if interference is :writes { "?" } else { "B" }).bytes
      }
      else => expect result.exit_code == if interference is :writes { 4 } else { 3 }
    }
  })
}

test "however and whenever its name is diverted, apply exits with 4, and finishes once it's back"
    with scenarios {
  set_time_limit(120s)
  with_weeks(() => {
    for name in ["ship/db", "backup/db"] { write_file(name, old_text) }
    set_links()
    diversion = each(Diversion.all)
    command = "apply {diversion.given} week1 week2"
    (result, paused) = pause_weeks_anywhere(command, () => {
      is_open = main_host().run_function(() => {
        FileControl.flock(io.open("ship/db").handle, :shared) is not :done
      })

      seen = (is_open, read_file_bytes("ship/db"), read_file_bytes("ship/db.progress"))
      diversion.begin()
      seen
    })

    some((true, contents, record)) = paused else return
    diversion.undo()

    // A run that had only to close its files has finished in time.
    is_finished = contents == weekly_texts[2].bytes and record is none
    expect (result.exit_code == 0 and is_finished)
      or (result.exit_code == 4 and result.stderr.contains(moved))
    expect read_file_bytes("backup/db") == old_text.bytes
    if diversion is not :folder_replaced { expect read_file_bytes("backup/db.progress") is none }
    expect run_command("status ship/db").exit_code == 1
      or weekly_texts.any(text => read_file_bytes("ship/db") == text.bytes)

    expect run_command(command).exit_code == 0
    expect read_file_bytes("ship/db") == weekly_texts[2].bytes
    expect main_host().run_function(() => io.list_names("ship")) == ["db"]
  })
}
