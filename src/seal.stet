// The envelope of a patch, a progress record or an inventory: a tag that names the format, the
// contents, and the SHA-256 of both.
import sha256

const digest_size = 32

pub type Broken = wrong_tag | wrong_checksum

pub spec fn sealed(tag: [u8], contents: [u8]) -> [u8] {
  tag + contents + sha256.sha256_of(tag + contents)
}

// Appends the checksum to bytes that already begin with their tag.
pub fn close(edit bytes: List<u8>) {
  claim bytes == old bytes + sha256.sha256_of(old bytes)

  bytes.extend(sha256.sha256(bytes))
}

// Returns the contents, without the tag or the checksum.
pub fn open(bytes: [u8], tag: Str) -> [u8] {
  from bytes

  // It accepts whatever was sealed with this tag, and nothing else.
  claim every contents: List<u8> {
    if bytes == sealed(tag, contents) { succeeds and result == contents }
  }

  claim if succeeds { bytes == sealed(tag, result) }

  if not bytes.starts_with(tag) { fail Broken.wrong_tag }
  end = bytes.size - digest_size
  if end < tag.size or sha256.sha256(bytes[..end]) != bytes[end..] { fail Broken.wrong_checksum }
  bytes[tag.size..end]
}

test "contents read back, unless a byte is changed or missing" {
  var bytes = copy "TAGcontents".bytes
  close(edit bytes)
  expect open(bytes, "TAG") == "contents".bytes
  expect open(bytes, "GAT") fails :wrong_tag

  at = each(3..43)
  expect open(bytes[..at], "TAG") fails :wrong_checksum
  bytes[at] ^= 1
  expect open(bytes, "TAG") fails :wrong_checksum
}
