// `inventory`: what it prints, and where it may save its file.
import codec
import file_details
import io
import sha256
import server/scenarios {
  CommandResult, check_all_or_nothing, main_host, read_file_bytes, run_command, write_file,
}
import ./helpers {
  Stage, every_file, expect_usage, failure, make_repair, meddle, name_for, new_text, old_text,
  pause_anywhere, reach, read_database, with_files,
}

const saved_inventory =
  "70616765706174636820696e76656e746f72790a83522b65e9a9fd582824e5b3bbe3fe35ce93a03234edda81"
    + "4b4842106409196292a869a1c4e0df9a91b417861183fa2d9a08822ea9fcfa582014bb8580cbb8192a968ceb"
    + "fa2de38487eeb7be49fe3a97c587fca81ef31b70d6182830f4ef0ac2f973559ce0eb7074018670ab56d9f85a"
    + "602952f5b0deb3a891d154"

test "an inventory is taken whatever the record is, and adds only its own file" with scenarios {
  with_files(old_text, new_text, () => {
    reach(each(Stage.all))
    write_file("db.progress.new", "a draft that a kill left")
    contents = read_database()
    var expected = every_file()
    (option, pages) = each(("", "1, at 4,096"), ("--page-size 1", "{contents.size}, at 1"))
    expect run_command("inventory db inv {option}") == CommandResult {
      stdout: "file     {contents.size} bytes, SHA-256 {codec.hex(sha256.sha256(contents))}\n"
        + "pages    {pages} bytes each\n",
    }

    expected["inv"] = read_file_bytes("inv") else panic("the inventory was taken")
    expect every_file() == expected
  })
}

test "an inventory is still the one that an earlier release took" with scenarios {
  with_files(old_text, new_text, () => {
    _ = make_repair()
    expect read_file_bytes("inv") == codec.from_hex(saved_inventory)
  })
}

test "an inventory replaces nothing" with scenarios {
  with_files(old_text, new_text, () => {
    main_host().run_function(() => {
      io.make_folders("folder")
      file_details.make_symlink("nothing", at: "link")
    })

    for name in ["db", "new", "folder", "link"] { expect_usage("inventory db {name}", "exists") }
    expect_usage("inventory db inv --page-size 0", "--page-size")
  })
}

test "nor does it replace a file that appears while it's being taken" with scenarios {
  with_files(old_text, new_text, () => {
    (result, was_free) = pause_anywhere("inventory db inv", () => {
      main_host().run_function(() => {
        file = io.create_new("inv", replacing: none) catch _ { return false }
        file.add("mine")
        true
      })
    })

    if was_free == true {
      expect result == failure(2, "the inventory's file already exists")
      expect read_file_bytes("inv") == "mine".bytes
    } else {
      expect result.exit_code == 0
    }
  })
}

test "an inventory doesn't become a journal, the record or its draft, by any route" with scenarios {
  with_files(old_text, new_text, () => {
    name = "db{each("-wal", "-journal", "-shm", ".progress", ".progress.new")}"
    database = name_for("db", by_link: each(false, true))
    main_host().run_function(() => {
      io.make_folders("far")
      file_details.make_symlink(".", at: "near")
    })

    for folder in ["", "./", "far/../", "near/", "/here/"] {
      expect_usage("inventory {database} {folder}{name}", name)
    }

    expect run_command("inventory {database} far/{name}").exit_code == 0
    expect run_command("inventory {database} {name}.inv").exit_code == 0

    main_host().run_function(() => file_details.make_symlink("inv", at: "./{name}"))
    expect_usage("inventory {database} inv", name)
  })
}

test "an inventory is written whole or not at all" with scenarios {
  with_files(old_text, new_text, () => check_all_or_nothing("inventory db inv --page-size 8"))
}

test "a power cut after an inventory doesn't change the file that it describes" with scenarios {
  with_files(old_text, new_text, () => {
    _ = meddle()  // That write isn't synced.
    _ = make_repair()
    main_host().edit_disk((edit disk) => disk.restart(0))
    expect run_command("apply db repair") == CommandResult { stdout: "patched\n" }
  })
}
