import system { FakeDisk }

with Fs, Disk, FileInfo, FileControl = FakeDisk.new()

test "a record reads back" (record: Record) {
  expect load("record") is none
  save("record", record)
  expect load("record") == record
}

test "a damaged record isn't taken for a missing one" {
  save("record", Record { patch: [7; 32], step_count: 3 })
  at = each(0, 30, 60)
  Fs.files["record"][at] ^= 1
  expect load("record") fails Damaged {}
}

test "two records with the largest numbers fit in their scratch space" {
  room = each(0, 1, 30)
  page_size = each(1, 70_000)
  pages = List.filled(room, NewPage { number: 1 << 56, contents: List.filled(page_size, u8(255)) })
  save("record", Record { patch: [255; 32], step_count: 1 << 56, built: 1 << 56, pages })
  expect 2 * Fs.files["record"].size <= scratch_for(room, page_size)
}

test room_in {
  0, 4096       => none
  8735, 4096    => none
  8736, 4096    => 1
  1 << 24, 4096 => 2039
}
