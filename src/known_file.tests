import system { FakeDisk }

with Fs, Disk, FileInfo, FileControl = FakeDisk.new()

fn inventory_of(contents: Str) -> Inventory {
  Fs.files["db"] = contents.bytes
  Inventory.of_file(io.open("db"), page_size: 2)
}

// What shore reads as the vessel's file, with a dot for each byte of an unknown page.
fn seen_ashore(on_board: Inventory, old_text: Str, new_text: Str) -> Text {
  Fs.files["old"] = old_text.bytes
  Fs.files["new"] = new_text.bytes
  (old_file, new_file) = (io.open("old"), io.open("new"))
  known = KnownFile.listed(on_board, old_file, new_file)
  bytes = known.read(0, known.size)
  for start in 0..known.size {
    for end in start..=known.size { expect known.read(start, end - start) == bytes[start..end] }
  }

  bytes.utf8_lossy().replace("\0", ".")
}

test "a page is known if it has the length and bytes of the old or the new one at its place" {
  (on_board, seen) = each(
    ("aabbccd", "aabbccd"),
    ("AAbbCCDDE", "AAbbCCDDE"),
    ("aaBBccDD", "aaBBccDD"),
    ("aAbbaad", "..bb..d"),
    ("aabbc", "aabb."),
    ("aabbccd?", "aabbcc.."),
    ("aabbccDDE???", "aabbccDD."),
    ("", ""),
  )

  expect seen_ashore(inventory_of(on_board), "aabbccd", "AABBCCDDE") == seen
}

test "a page of another length is unknown, even if its fingerprint collides" {
  on_board = Inventory { ..inventory_of("aab"), file: inventory_of("aabb").file }
  expect seen_ashore(on_board, "aab", "AABB") == "aa.."
}
