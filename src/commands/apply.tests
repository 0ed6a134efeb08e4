// `apply`, with one patch.
import codec
import file_details
import io
import random
import system
import server/scenarios {
  CommandResult, main_host, power_loss, read_file_bytes, run_command, write_file,
}
import ../patch_format
import ./helpers {
  Stage, expect_patched, expect_refusal, expect_usual_outcome, fail_at, failure, hard_link,
  make_patch, max_file_operations, name_for, new_text, old_text, reach, read_database, rearranged,
  stop_halfway, with_files,
}

// How the name that a command is given leads to a file.
type Route = same_name | by_symlink | by_hard_link | linked_from_there

// A release saved these for `old_text` and `new_text`, with pages of 8 bytes. Vessels may have such
// files on board, so don't write them again with a later build.
const saved_patch =
  "70616765706174636820310a08022814bb8580cbb8192a968cebfa2de38487eeb7be49fe3a97c587fca81ef3"
    + "1b70d62ed8dd056200bc1330bb427ffda7a82f19106a01a9f248fc06ff9755d088ce64710003100203000203"
    + "2f021a002121040046756c6d6172110150f850948461743e8529de8b01be27e1b4d65062ad2857c4d2fe3a44"
    + "975e"

const saved_record =
  "7061676570617463682070726f67726573730a842f3ee86a01b8b9f3a202766bed820048426976616c76652e"
    + "0248416e656d6f6e652e030558209b14c2d36c2d967be66470d6c8e96e63a6184b8fcd01001915b3c227c2d5"
    + "73db1502983e658923ce6ee8efb3158a8f1d1f46c46c41e1027046255190dc393769"

fn write_hex(name: Str, hex: Str) {
  write_file(name, codec.from_hex(hex) else panic("the constant is hex"))
}

test "apply gives the new file, and a second apply changes nothing" with scenarios {
  with_files(old_text, new_text, () => {
    _ = make_patch(room: each(1, 2, 100))
    expect run_command("apply db patch") == CommandResult { stdout: "patched\n" }
    expect_patched(new_text)
    expect run_command("apply db patch") == CommandResult { stdout: "already up to date\n" }
    expect_patched(new_text)
  })
}

test "either file may be empty, or the start of the other" with scenarios {
  old_bytes = old_text.bytes[..each(0, 5, 16, 40)]
  new_bytes = old_text.bytes[..each(0, 5, 16, 40)]
  with_files(old_bytes, new_bytes, () => {
    _ = make_patch(room: 2)
    expect run_command("apply db patch").exit_code == 0
    expect_patched(new_bytes)
  })
}

test "any rearrangement is patched, at any page size and scratch size" (seed: u32) with scenarios {
  var rng = random.new(seed)
  old_bytes = rng.bytes(rng.below(300))
  new_bytes = rearranged(edit rng, old_bytes)
  (room, page_size) = (1 + rng.below(6), 1 + rng.below(50))
  with_files(old_bytes, new_bytes, () => {
    _ = make_patch(room, page_size)
    expect run_command("apply db patch").exit_code == 0
    expect_patched(new_bytes)
  })
}

test "a patch that an earlier release made and stopped is finished" with scenarios {
  with_files(old_text, new_text, () => {
    write_hex("patch", saved_patch)
    write_hex("db.progress", saved_record)
    write_file("db", "Biva????Copepod.Anemone.Dugong..Eelgrass\0\0\0\0\0\0")
    expect run_command("check db patch")
      == CommandResult { stdout: "ready to resume, with 3 of 5 pages built\n" }
    expect run_command("apply db patch") == CommandResult { stdout: "patched\n" }
    expect_patched(new_text)
  })
}

test "whatever fails, running apply again finishes the patch for good" with scenarios {
  new_bytes = new_text.bytes[..each(46, 27)]
  with_files(old_text, new_bytes, () => {
    _ = make_patch(room: 2)
    if simulate(() => run_command("apply db patch")).exit_code != 0 {
      expect run_command("apply db patch").exit_code == 0
    }

    power_loss()
    expect_patched(new_bytes)
  })
}

test "a failure partway says to apply the patch again" with scenarios {
  with_files(old_text, new_text, () => {
    _ = make_patch(room: 2)
    stopped = stop_halfway()
    expect stopped.exit_code == 3
      and stopped.stderr.ends_with("apply the patch again to finish it\n")
    expect run_command("apply db patch") == CommandResult { stdout: "patched\n" }
    expect_patched(new_text)
  })
}

test "a patch is resumed through a link to the database" with scenarios {
  with_files(old_text, new_text, () => {
    _ = make_patch(room: 2)
    _ = stop_halfway()
    main_host().run_function(() => file_details.make_symlink("db", at: "link"))
    expect run_command("status link").exit_code == 1
    expect run_command("apply link patch") == CommandResult { stdout: "patched\n" }
    expect_patched(new_text)
  })
}

test "a different starting file is refused, even if the patch doesn't read the difference"
    with scenarios {
  with_files(old_text, new_text, () => {
    _ = make_patch(room: 2)
    for other in ["", old_text + "?", old_text.replace("..", ".?"), old_text.replace("s", "z")] {
      write_file("db", other)
      expect_refusal("apply db patch", "the patch is for a file of 40 bytes")
    }
  })
}

test "a patch whose order would destroy a source is refused" with scenarios {
  with_files(old_text, new_text, () => {
    _ = make_patch(room: 2)
    var patch = patch_format.decode(read_file_bytes("patch") else panic("the patch was made"))
    patch.room = 1
    write_file("patch", patch_format.encode(patch))
    expect_refusal("apply db patch", "the patch's steps don't fit in its scratch space")
  })
}

test "a patch that's sealed but wrong is refused, with its reason" with scenarios {
  with_files(old_text, new_text, () => {
    _ = make_patch(room: 9)
    var patch = patch_format.decode(read_file_bytes("patch") else panic("the patch was made"))
    reason = match each(0..4) {
      0 => {
        patch.new_file.sha256[0] ^= 1
        "the patch's steps don't give the file that it names"
      }
      1 => {
        patch.steps.push(patch.steps[0])
        "the patch builds a page twice"
      }
      2 => {
        patch.steps.retain(step => step.page != 5)
        "the patch leaves out a page that the old file doesn't have"
      }
      else => {
        patch.old_file.size = 8
        "the patch is malformed"
      }
    }

    write_file("patch", patch_format.encode(patch))
    expect_refusal("apply db patch", reason)
  })
}

test "a disk that's too full is refused" with scenarios {
  with_files(old_text, new_text, () => {
    _ = make_patch(room: 2)
    main_host().edit_disk((edit disk) => disk.free_bytes = 600)
    expect_refusal("apply db patch", "the patch needs 614 bytes of disk, but only 600 are free")
  })
}

test "apply doesn't create a missing database" with scenarios {
  with_files(old_text, new_text, () => {
    _ = make_patch(room: 2)
    expect run_command("apply gone patch") == failure(3, "\"gone\": no such file or folder")
    expect read_file_bytes("gone") is none
  })
}

test "a backup that's a hard link keeps the old file" with scenarios {
  with_files(old_text, new_text, () => {
    _ = make_patch(room: 2)
    hard_link("db", at: "backup")
    expect_refusal("apply db patch", "hard link")
    expect main_host().run_function(() => io.read("backup")) == old_text.bytes
  })
}

test "by whichever name, a second name stops a patch from starting, and changes nothing else"
    with scenarios {
  with_files(old_text, new_text, () => {
    stage = each(Stage.all)
    reach(stage)
    main_host().run_function(() => io.make_folders("far"))
    hard_link("db", at: "far/backup")
    if each(false, true) { hard_link("db", at: "third") }
    name = name_for("db", by_link: each(false, true))

    if stage is :not_begun {
      for command in ["check", "apply"] {
        for by in [name, "far/backup"] { expect_refusal("{command} {by} patch", "hard link") }
      }

      main_host().run_function(() => {
        io.remove("far/backup")
        io.remove("third")
      })
    }

    expect_usual_outcome(stage, name)
  })
}

test "wherever a patch stopped, a hard link that's made then only stops it if it hadn't begun"
    with scenarios {
  with_files(old_text, new_text, () => {
    _ = make_patch(room: 2)
    _ = fail_at(each(0..max_file_operations), "apply db patch")
    hard_link("db", at: "backup")
    if read_file_bytes("db.progress") is none and read_database() == old_text.bytes {
      expect_refusal("apply db patch", "hard link")
    } else {
      expect run_command("apply db patch").exit_code == 0
      expect read_database() == new_text.bytes
    }
  })
}

test "a patch doesn't start again on a backup that was linked back in its place" with scenarios {
  with_files(old_text, new_text, () => {
    reach(:stopped)
    main_host().run_function(() => io.remove("db"))
    hard_link("old", at: "db")
    expect_refusal("apply db patch", "hard link")
  })
}

test "a patch that has the name of the record's draft is refused, and kept" with scenarios {
  with_files("alpha\n", "bravo\n", () => {
    made = run_command("make old new db.progress.new")
    expect made.exit_code == 0
    expect_refusal("apply db db.progress.new", "rename")
    expect run_command("show db.progress.new") == made
  })
}

test "apply never loses its patch, whatever that's called and however it's named" with scenarios {
  with_files(old_text, new_text, () => {
    stage = each(Stage.not_begun, :stopped, :finished)
    reach(stage)
    ending = each("progress", "progress.new", "progress.old", "new", "patch")
    if stage is :stopped and ending == "progress" { return }  // The record has that name.

    place: Path = "./db.{ending}"
    route = each(Route.all)
    main_host().run_function(() => {
      io.remove(place)
      match route {
        :same_name => io.rename("patch", place)
        :by_symlink => {
          io.rename("patch", place)
          file_details.make_symlink(system.any_path("db.{ending}"), at: "patch")
        }
        :by_hard_link => file_details.make_hard_link("patch", at: place)
        :linked_from_there => file_details.make_symlink("patch", at: place)
      }
    })

    arguments = "{name_for("db", by_link: each(false, true))} "
      + if route is :same_name { "db.{ending}" } else { "patch" }
    before = main_host().run_function(() => io.read(place))
    if ending is "progress" | "progress.new" {
      if each(false, true) { write_file("db-wal", "changes") }
      for command in ["check", "apply"] { expect_refusal("{command} {arguments}", "rename") }
    } else {
      expect run_command("apply {arguments}").exit_code == 0
      expect_patched(new_text)
    }

    expect main_host().run_function(() => io.read(place)) == before
  })
}

test "nobody is told to rename a real record, or a draft that isn't the patch" with scenarios {
  with_files(old_text, new_text, () => {
    reach(:stopped)
    expect_refusal("apply db db.progress", "this isn't a patch")
    main_host().run_function(() => {
      io.remove("db.progress.new")
      if each(false, true) {
        io.copy_file("patch", "db.progress.new")
      } else {
        file_details.make_symlink("db.progress.new", at: "db.progress.new")
      }
    })

    expect_usual_outcome(:stopped)
  })
}
