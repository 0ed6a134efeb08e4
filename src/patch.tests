// Other modules' tests use this too.
pub fn id_of(contents: [u8]) -> ContentId {
  ContentId { size: contents.size, sha256: sha256.sha256(contents) }
}
