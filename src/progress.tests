import system { FakeDisk }

with Fs, Disk, FileInfo, FileControl = FakeDisk.new()

test "a record reads back" (record: Record) {
  expect load("db") is none
  save("db", record)
  expect load("db") == record
  remove("db")
  expect load("db") is none
}

test "a record is as private as its database" {
  io.save_private("db", "secret")
  save("db", Record { patch: [7; 32], step_count: 3 })
  expect file_details.metadata("db.progress", follow: false)?.mode == 0o600
}

test "a damaged record isn't taken for a missing one" {
  save("db", Record { patch: [7; 32], step_count: 3 })
  at = each(0, 30, 60)
  Fs.files["db.progress"][at] ^= 1
  expect load("db") fails Damaged {}
}

test "nor is a file that has the right checksum, but no record in it" {
  var file = concat([tag, "something else"])
  seal.close(edit file)
  Fs.files["db.progress"] = file
  expect load("db") fails Damaged {}
}

test "a power cut in a save leaves the last record or the next, and the next once it has returned" {
  page = NewPage { number: 1, contents: List.filled(5000, u8(9)) }
  first = Record { patch: [7; 32], step_count: 3, built: 1, pages: [page] }
  second = Record { ..first, built: 2, pages: [NewPage { ..page, number: 2 }] }
  save("db", first)

  Disk.garbles_torn_writes = true
  Disk.power_loss_after = each(0..20)
  var has_returned = true
  save("db", second) catch _ { has_returned = false }
  Disk.restart(each(0..4))
  expect load("db") == second or (not has_returned and load("db") == first)
}

test "two records with the largest numbers fit in their scratch space" {
  room = each(0, 1, 30)
  page_size = each(1, 70_000)
  pages = List.filled(room, NewPage { number: 1 << 56, contents: List.filled(page_size, u8(255)) })
  save("db", Record { patch: [255; 32], step_count: 1 << 56, built: 1 << 56, pages })
  expect 2 * Fs.files["db.progress"].size <= scratch_for(room, page_size)
}

test room_in {
  0, 4096       => none
  8735, 4096    => none
  8736, 4096    => 1
  1 << 24, 4096 => 2039
}
