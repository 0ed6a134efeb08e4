import system { FakeDisk }

with Fs, Disk, FileInfo, FileControl = FakeDisk.new()

test "a content id covers the bytes that it's asked to, and fails if they're gone" {
  Fs.files["file"] = "abcd".bytes
  file = io.open("file")
  expect content_id(file, 3) == ContentId { size: 3, sha256: sha256.sha256("abc") }
  expect content_id(file, 5) fails io.Error { reason: :changed, .. }
}

test chunk_size {
  4096    => 1_048_576
  1000    => 1_048_000
  1 << 24 => 16_777_216
}
