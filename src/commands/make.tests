// `make`: what it prints, where it may save the patch, and which files it refuses.
import file_details
import io
import system { Disk }
import server/scenarios { CommandResult, main_host, read_file_bytes, run_command, write_file }
import ./helpers {
  Neighbors, OtherLock, expect_patched, expect_refusal, expect_usage, fail_at, failure,
  files_beside, hard_link, make_patch, make_repair, max_file_operations, name_for, new_text,
  old_text, pause_anywhere, read_database, with_files,
}

// The option, if any, that has `make` write a repair for db.
fn inventory_option(is_repair: Bool) -> Str {
  if not is_repair { return "" }
  expect run_command("inventory db inv").exit_code == 0
  "--inventory inv"
}

test "make and show describe the patch" with scenarios {
  with_files(old_text, new_text, () => {
    expected = """
      from     40 bytes, SHA-256 14bb8580cbb8192a968cebfa2de38487eeb7be49fe3a97c587fca81ef31b70d6
      to       46 bytes, SHA-256 d8dd056200bc1330bb427ffda7a82f19106a01a9f248fc06ff9755d088ce6471
      pages    5 of 6 change, at 8 bytes each
      bytes    30 copied, 0 zeros, 8 sent
      scratch  608 bytes, with up to 1 page waiting
      patch    134 bytes

      """
    expect make_patch(room: 2) == expected
    expect run_command("show patch") == CommandResult { stdout: expected }
  })
}

test "with the least scratch space, a cycle is broken by sending a page" with scenarios {
  with_files(old_text, new_text, () => {
    expect make_patch(room: 1).contains("22 copied, 0 zeros, 16 sent")
  })
}

test "a swap is made with a page waiting or a page sent, and either patch finishes it"
    with scenarios {
  (before, after) = ("Anemone.Bivalve.Copepod.", "Bivalve.Anemone.Copepod.\0\0\0\0\0\0\0\0")
  with_files(before, after, () => {
    head = """
      from     24 bytes, SHA-256 8a693aa8942fb64231d2f830e21456b39a9c98b6a7b90edb437e0b39ba694a8e
      to       32 bytes, SHA-256 adb61a3fe6d2778e73da37c149c724a135328779e74f3ebdf7a5c4e32603e5bc
      pages    3 of 4 change, at 8 bytes each

      """
    waiting = """
      bytes    16 copied, 8 zeros, 0 sent
      scratch  656 bytes, with up to 1 page waiting
      patch    120 bytes

      """
    sent = """
      bytes    8 copied, 8 zeros, 8 sent
      scratch  560 bytes, with up to 0 pages waiting
      patch    127 bytes

      """
    expect run_command("make old new p --page-size 8") == CommandResult { stdout: head + waiting }
    expect run_command("make old new q --page-size 8 --scratch 560")
      == CommandResult { stdout: head + sent }
    expect_usage("make old new r --page-size 8 --scratch 559", "560")

    expect run_command("check db q") == CommandResult { stdout: "ready to patch\n" }
    expect run_command("apply db q p")
      == CommandResult { stdout: "q: patched\np: already up to date\n" }
    expect_patched(after)
    expect run_command("status db") == CommandResult { stdout: "no patch is in progress\n" }

    write_file("stuck", before)
    write_file("stuck.progress", "garbled\n")
    expect_refusal("status stuck", "damaged")
    expect run_command("apply old p gone") == failure(3, "\"gone\": no such file or folder")
  })
}

test "make refuses bad arguments, and writes no patch" with scenarios {
  with_files(old_text, new_text, () => {
    expect run_command("make old new {each("old", "./new")}")
      == failure(2, "the patch would replace one of the files that it compares")
    expect run_command("make old new patch --scratch 8K")
      == failure(2, "--scratch has to be at least 8736 bytes for pages of this size")
    expect run_command("make old new patch --scratch lots")
      == failure(2, "--scratch has to be a size, such as 65536, 64K or 16M")
    expect run_command("make old new patch --page-size 0").exit_code == 2
    expect run_command("make old gone patch") == failure(3, "\"./gone\": no such file or folder")
    expect read_file_bytes("patch") is none
  })
}

test "make refuses a bad inventory or bad arguments, and writes no repair" with scenarios {
  with_files(old_text, new_text, () => {
    _ = make_repair()
    whole = read_file_bytes("inv") else panic("the inventory was taken")
    hard_link("inv", at: "same")
    for name in ["inv", "./same"] {
      expect_usage("make old new {name} --inventory inv", "the patch would replace the inventory")
    }

    for size in [8, 4096] {
      expect_usage("make old new p --inventory inv --page-size {size}", "--page-size")
    }

    expect_usage("make old new p --inventory inv --scratch 559", "at least 560 bytes")
    for name in ["db", "repair"] {
      expect_refusal("make old new p --inventory {name}", "this isn't an inventory")
    }

    for bad in [copy whole[..whole.size - 1], concat([whole, "\n"]), copy whole[..5], []] {
      write_file("bad", bad)
      expect_refusal("make old new p --inventory bad", "inventory")
    }

    write_file("new-wal", "changes")
    expect_refusal("make old new p --inventory inv", "new-wal")
  })
}

test "of several things that are wrong, make reports the first that it looks for" with scenarios {
  with_files(old_text, new_text, () => {
    _ = inventory_option(is_repair: true)
    for name in ["old-shm", "new-shm", "new.progress"] { write_file(name, "") }
    write_file("new-wal", "changes")

    expect_usage("make old new old --inventory old", "would replace the inventory")
    expect_refusal("make old new old --inventory db --scratch 1", "this isn't an inventory")
    expect_usage("make old new old --inventory inv --scratch 1", "--scratch")
    expect_usage("make old gone old", "would replace one of the files")
    expect_usage("make old new old-shm", "would replace a journal")
    for patch in ["new-shm", "old.progress"] { expect_refusal("make old new {patch}", "new-wal") }

    write_file("new-wal", "")
    expect_usage("make old new old.progress", "would replace the progress record")
    _holder = OtherLock.flock.try_to_take(shared: false, on: "new")
    expect_refusal("make old new old-shm", "new is in use")
  })
}

test "make doesn't save its patch over a journal, even a harmless one" with scenarios {
  with_files(old_text, new_text, () => {
    journal = "{each("old", "new")}-{each("wal", "journal", "shm")}"
    write_file(journal, "")
    expect run_command("make old new {journal}")
      == failure(2, "the patch would replace a journal of one of the files that it compares")
    expect read_file_bytes(journal) == "".bytes
  })
}

test "a patch never takes the place of either file's record or draft, by any route" with scenarios {
  with_files(old_text, new_text, () => {
    option = inventory_option(each(false, true))
    name = name_for("db", by_link: each(false, true))
    editions = if each(false, true) { "{name} new" } else { "old {name}" }
    place: Path = if each(false, true) { "db.progress" } else { "db.progress.new" }
    main_host().run_function(() => {
      file_details.make_symlink(".", at: "near")
      file_details.make_symlink(place, at: "soft")
    })

    var routes: List<Text> = ["{place}", "/here/{place}", "near/{place}", "soft"]
    if each(false, true) {
      write_file(place.display(), "garbled")
      hard_link(place, at: "hard")
      routes.push("hard")
    } else {
      expect run_command("make {editions} {place}.patch {option}").exit_code == 0
    }

    for route in routes {
      expect_usage("make {editions} {route} {option}", "progress record")
    }
  })
}

test "make refuses a half-patched NEW, and keeps a half-patched OLD's record" with scenarios {
  with_files("alpha\n", "bravo\n", () => {
    write_file("mixed", "braha\n")
    write_file("mixed.progress", "garbled\n")
    write_file("old.progress.new", "draft\n")
    expect_refusal("make old mixed p", "mixed")
    expect_usage("make mixed new mixed.progress", "progress record")
    expect_refusal("show mixed.progress", "refused")
    expect_usage("make old new old.progress.new", "progress record")

    expected = """
      from     6 bytes, SHA-256 3b7f2c9d1cbbb143b90176f29c2106193b09074df562c944139472c53f55504d
      to       6 bytes, SHA-256 5da8f23decf397b13f4f55b6fb8a61936238bfe08ed9d901132974f1beccc45c
      pages    1 of 1 change, at 4,096 bytes each
      bytes    0 copied, 0 zeros, 6 sent
      scratch  8,736 bytes, with up to 0 pages waiting
      patch    121 bytes

      """
    expect run_command("make mixed new q") == CommandResult { stdout: expected }
  })
}

test "wherever a patch stops, make ships its file just if status calls it finished" with scenarios {
  with_files(old_text, new_text, () => {
    _ = make_patch(room: 2)
    option = inventory_option(each(false, true))
    _ = fail_at(each(0..max_file_operations), "apply db patch")
    name = name_for("db", by_link: each(false, true))
    expect run_command("make {name} new other {option}").exit_code == 0

    command = "make old {name} other {option}"
    if run_command("status db").exit_code == 0 {
      expect read_database() == old_text.bytes or read_database() == new_text.bytes
      expect run_command(command).exit_code == 0
    } else {
      expect_refusal(command, "refused: {name} has an unfinished patch")
      for journal in ["db-wal", "old-wal"] {
        write_file(journal, "changes")
        expect_refusal(command, journal)
      }
    }
  })
}

test "a patch is made just when neither file has a journal pending" (
  is_old: Bool,
  neighbors: Neighbors,
  by_link: Bool,
) with scenarios {
  with_files(old_text, new_text, () => {
    file: Path = if is_old { "old" } else { "new" }
    name = name_for(file, by_link)
    command = if is_old { "make {name} new patch" } else { "make old {name} patch" }
    for journal in neighbors.put_beside(file.display()) {
      expect_refusal(command, journal)
      main_host().run_function(() => io.rename("./{journal}", "aside"))
    }

    before = files_beside(file.display())
    expect run_command(command).exit_code == 0
    expect files_beside(file.display()) == before
  })
}

test "a file whose name leaves no room for a journal's has none" with scenarios {
  with_files(old_text, new_text, () => {
    name = "n".repeat(255)
    write_file(name, new_text)
    if each(false, true) { write_file("patch", "an earlier patch") }
    expect run_command("make old {name} patch").exit_code == 0
  })
}

test "an exclusive lock on either file stops make before any journal does, and a shared one doesn't" (
  other: OtherLock,
  shared: Bool,
  is_old: Bool,
  is_one_file: Bool,
  is_repair: Bool,
  has_journals: Bool,
) with scenarios {
  with_files(old_text, new_text, () => {
    file: Path = if is_old { "old" } else { "new" }
    editions: Text = if is_one_file { "{file} {file}" } else { "old new" }
    command = "make {editions} patch {inventory_option(is_repair)}"
    if has_journals {
      for journal in ["old-wal", "new-journal"] { write_file(journal, "changes") }
    }

    unlocked = run_command(command)
    expect unlocked.exit_code == Int(has_journals)
    write_file("patch", "an earlier patch")

    _holder = other.try_to_take(shared, on: file) else panic("nothing else is running")
    if shared {
      expect run_command(command) == unlocked
    } else {
      expect_refusal(command, "refused: {file} is in use")
    }
  })
}

test "whenever a writer gets its lock, make doesn't ship what it writes, and readers always get in"
    with scenarios {
  with_files(old_text, new_text, () => {
    option = inventory_option(each(false, true))
    usual = run_command("make old new usual {option}")
    file: Path = if each(false, true) { "old" } else { "new" }
    other: OtherLock = each(:flock, :range((1 << 30) + 2, 510))
    (result, paused) = pause_anywhere("make old new patch {option}", () => {
      reader = other.try_to_take(shared: true, on: file) else panic("a reader was kept out")
      expect main_host().run_function(() => Disk.close(reader.handle)) is :done
      writer = other.try_to_take(shared: false, on: file)
      if writer is some(held) {
        main_host().run_function(() => held.write_at(0, "uncommitted"))
      }

      writer
    })

    if result == usual {
      expect read_file_bytes("patch") == read_file_bytes("usual")
    } else {
      expect paused is some(some(_)) and result == failure(1, "refused: {file} is in use")
      expect read_file_bytes("patch") is none
    }
  })
}

test "on a disk without flock, make works, and still heeds a lock on a range" with scenarios {
  with_files(old_text, new_text, () => {
    main_host().edit_disk((edit disk) => disk.has_flock = false)
    _ = make_patch(room: 2)
    _holder = OtherLock.range(0, 1).try_to_take(shared: false, on: "new")
    expect_refusal("make old new patch", "new is in use")
  })
}
