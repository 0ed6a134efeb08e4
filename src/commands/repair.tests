// A repair, from its inventory to `apply --abandon`.
import io
import random
import sha256
import server/scenarios {
  CommandResult, main_host, power_loss, read_file_bytes, run_command, write_file,
}
import ../inventory
import ../patch_format
import ../progress
import ./helpers {
  Blocking, OtherLock, Stage, every_file, expect_patched, expect_refusal, expect_usage, hard_link,
  make_patch, make_repair, meddle, new_text, old_text, pause_anywhere, reach, read_database,
  rearranged, with_files,
}

// A mix of the two files' pages, with some damage, zeros and any length.
fn mixed(edit rng: random.Rng, old_bytes: [u8], new_bytes: [u8], page_size: Int) -> List<u8> {
  var bytes = List<u8>()
  size = [old_bytes.size, new_bytes.size, rng.below(700)][rng.below(3)]
  for start in 0..size by page_size {
    edition = if rng.chance(0.5) { old_bytes } else { new_bytes }
    if rng.chance(0.9) {
      bytes.extend(edition[min(start, edition.size)..].first_items(page_size))
    }

    bytes.grow_to(start + page_size, 0)
    if rng.chance(0.2) { bytes[start + rng.below(page_size)] ^= 1 }
  }

  bytes.truncate(size)
  bytes
}

test "a database with two damaged pages and a damaged record is repaired" with scenarios {
  old_pages =
    "anchovy 0123456\nBARRACUDA 78 90\ncuttlefish,deep\nDOLPHIN;SURFACE\neel/migrating/w\n"
  new_pages =
    "anchovy 0123456\ncuttlefish,deep\nDOLPHIN;SURFACE\nkrill+swarm+big\neel/migrating/w\n"
  with_files(old_pages, new_pages, () => {
    write_file("db", old_pages.replace("anchovy", "anch#vy").replace("DOLPHIN", "DOL#HIN"))
    write_file("other", old_pages)
    for name in ["db", "other"] { write_file("{name}.progress", "garbled\n") }

    file = "80 bytes, SHA-256 76801d7e83dd9452ed640e2b96e325d54385dedc03bceebc87c27946bda90415"
    expect run_command("inventory db inv --page-size 16")
      == CommandResult { stdout: "file     {file}\npages    5, at 16 bytes each\n" }
    expect_usage("inventory db new", "exists")
    expect_refusal("make old new q --inventory db", "inventory")

    expected = """
      from     {file}
      to       80 bytes, SHA-256 b1baf8217b4a6de49f542cd73761af5560fea0870a019dc75f813897c11f0bff
      pages    4 of 5 change, at 16 bytes each
      bytes    16 copied, 0 zeros, 48 sent
      scratch  768 bytes, with up to 0 pages waiting
      patch    169 bytes
      unknown  2 of 5 on board

      """
    expect run_command("make old new p --inventory inv") == CommandResult { stdout: expected }
    expect_refusal("apply db p", "inventory")
    expect_refusal("apply other p --abandon", "refused")
    expect run_command("apply db p --abandon") == CommandResult { stdout: "patched\n" }
    expect run_command("check db p") == CommandResult { stdout: "already up to date\n" }
    expect_patched(new_pages)
  })
}

test "a repair copies from pages of either edition, and sends what only an unknown page had"
    with scenarios {
  with_files(old_text, new_text, () => {
    // Page 0 is the new file's, and has what the old page 1 had.
    write_file("db", "Bivalve.????????Copepod.Dugong..Eelgrass")
    write_file("new", new_text.replace("Fulmar", "Bivalv"))
    printed = make_repair()
    expect printed.contains("4 of 6 change") and printed.contains("20 copied, 0 zeros, 10 sent")
    expect printed == run_command("show repair").stdout + "unknown  1 of 5 on board\n"
    expect run_command("apply db repair") == CommandResult { stdout: "patched\n" }
    expect read_file_bytes("db") == read_file_bytes("new")
  })
}

test "the inventory of the old file gives the usual patch" (seed: u32) with scenarios {
  var rng = random.new(seed)
  old_bytes = rearranged(edit rng, rng.bytes(rng.below(300)))
  new_bytes = rearranged(edit rng, old_bytes)
  (room, page_size) = (1 + rng.below(6), 1 + rng.below(50))
  with_files(old_bytes, new_bytes, () => {
    pages = old_bytes.size.ceil_div(page_size).with_commas()
    expect make_repair(room, page_size)
      == make_patch(room, page_size) + "unknown  0 of {pages} on board\n"
    expect read_file_bytes("repair") == read_file_bytes("patch")
  })
}

test "whatever the vessel has, its repair gives the new file, from known pages alone" (seed: u32)
    with scenarios {
  var rng = random.new(seed)
  old_bytes = rearranged(edit rng, rng.bytes(rng.below(300)))
  new_bytes = if rng.chance(0.2) { copy old_bytes } else { rearranged(edit rng, old_bytes) }
  (room, page_size) = (1 + rng.below(6), 1 + rng.below(50))
  on_board = mixed(edit rng, old_bytes, new_bytes, page_size)

  // Which pages are unknown and which are already new, going by their bytes and not by
  // fingerprints.
  (old_pages, new_pages) = (old_bytes.chunks(page_size).list(), new_bytes.chunks(page_size).list())
  var unknown = List<Int>(), finished = List<Int>()
  for page, bytes in on_board.chunks(page_size).list() {
    if new_pages.get(page) == bytes {
      finished.push(page)
    } else if old_pages.get(page) != bytes {
      unknown.push(page)
    }
  }

  with_files(old_bytes, new_bytes, () => {
    write_file("db", on_board)
    printed =
      make_repair(room, page_size, if old_bytes == new_bytes { "new new" } else { "old new" })
    pages = on_board.size.ceil_div(page_size)
    expect printed.ends_with(
      "unknown  {unknown.size.with_commas()} of {pages.with_commas()} on board\n"
    )

    patch = patch_format.decode(read_file_bytes("repair") else panic("the repair was made"))
    for step in patch.steps {
      expect not finished.has(step.page)
      expect step.pieces.all(piece => piece is not :copied(source) or not unknown.has(source.page))
    }

    expect run_command("apply db repair").exit_code == 0
    expect_patched(new_bytes)
  })
}

test "a repair is refused if the database has changed since, even in an unknown page"
    with scenarios {
  with_files(old_text, new_text, () => {
    write_file("db", old_text.replace("Cope", "????"))
    _ = make_repair()
    write_file("db", old_text.replace("Cope", each("!!!!", "Cope")))
    expect_refusal("apply db repair", "the patch is for a file of 40 bytes")
  })
}

test "a repair is refused if two fingerprints collided" with scenarios {
  with_files(old_text, new_text, () => {
    // A page that's copied, or one that stays, is damaged but has the old page's fingerprint.
    damaged = old_text.replace(each("Cope", "Eelg"), "????")
    _ = make_repair()
    var listed = inventory.decode(read_file_bytes("inv") else panic("the inventory was taken"))
    listed.file.sha256 = sha256.sha256(damaged)
    write_file("inv", inventory.encode(listed))
    write_file("db", damaged)

    expect run_command("make old new repair --inventory inv").exit_code == 0
    expect_refusal("apply db repair", "the patch's steps don't give the file that it names")
  })
}

test "a refusal that says to restore the database suggests an inventory, and that mends it"
    with scenarios {
  with_files(old_text, new_text, () => {
    reach(:stopped)
    if each(false, true) {
      _ = meddle()
    } else {
      write_file("db.progress", "")
      expect_refusal("status db", "or send an inventory")
    }

    for command in ["check db patch", "apply db patch"] {
      for words in ["so restore", "or send an inventory"] { expect_refusal(command, words) }
    }

    _ = make_repair()
    expect run_command("apply db repair --abandon") == CommandResult { stdout: "patched\n" }
    expect_patched(new_text)
  })
}

test "a record is only abandoned on request, and for the patch's starting file or its finished one"
    with scenarios {
  with_files(old_text, new_text, () => {
    stage = each(Stage.not_begun, :finished, :stopped, :another_file)
    reach(stage)
    blocking = each(Blocking.all)
    blocking.put_in_the_way()
    reason = if blocking is :other_patch { "another patch" } else { "record is damaged" }
    for command in ["check", "apply"] { expect_refusal("{command} db patch", reason) }

    (checked, applied) = match stage {
      :not_begun => ("ready to patch\n", "patched\n")
      :finished => ("already up to date\n", "already up to date\n")
      else => {
        for command in ["check", "apply"] {
          expect_refusal("{command} db patch --abandon", "is for a file of 40")
        }

        return
      }
    }

    before = every_file()
    expect run_command("check db patch --abandon") == CommandResult { stdout: checked }
    expect every_file() == before
    expect run_command("apply db patch --abandon") == CommandResult { stdout: applied }
    expect_patched(new_text)
  })
}

test "with no record or the patch's own, --abandon changes nothing" with scenarios {
  with_files(old_text, new_text, () => {
    reach(each(Stage.not_begun, :stopped))
    if each(false, true) { write_file("db", each(old_text, new_text, "something else")) }
    command = "{each("check", "apply")} db patch"
    start = every_file()
    usual = run_command(command)
    end = every_file()
    for name, contents in start { write_file(name, contents) }
    expect run_command("{command} --abandon") == usual
    expect every_file() == end
  })
}

test "every other refusal leaves the record that would have been abandoned" with scenarios {
  with_files(old_text, new_text, () => {
    reach(:not_begun)
    each(Blocking.all).put_in_the_way()
    var holder: io.File? = none
    reason = match each(0..5) {
      0 => {
        holder = OtherLock.flock.try_to_take(shared: false)
        "in use"
      }
      1 => {
        write_file("db-wal", "changes")
        "move the journal away"
      }
      2 => {
        hard_link("db", at: "backup")
        "hard link"
      }
      3 => {
        hard_link("patch", at: "db.progress.new")
        "rename"
      }
      else => {
        main_host().edit_disk((edit disk) => disk.free_bytes = 0)
        "only 0 are free"
      }
    }

    for command in ["check", "apply"] { expect_refusal("{command} db patch --abandon", reason) }
    expect (holder is not none) == (reason == "in use")
  })
}

test "whatever fails, status shows a patch until the same command has finished the repair"
    with scenarios {
  with_files(old_text, new_text, () => {
    reach(each(Stage.stopped, :record_damaged))
    _ = make_repair()
    if simulate(() => run_command("apply db repair --abandon")).exit_code != 0 {
      expect run_command("status db").exit_code == 1 or read_database() == new_text.bytes
      expect run_command("apply db repair --abandon").exit_code == 0
    }

    power_loss()
    expect_patched(new_text)
  })
}

test "status shows a patch at every moment of a repair" with scenarios {
  with_files(old_text, new_text, () => {
    reach(each(Stage.stopped, :record_damaged))
    _ = make_repair(room: 100)
    (result, seen) = pause_anywhere("apply db repair --abandon", () => {
      main_host().run_function(() => progress.exists("db") or io.read("db") == new_text.bytes)
    })

    expect seen != false and result == CommandResult { stdout: "patched\n" }
  })
}
