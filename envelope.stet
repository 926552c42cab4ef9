// What goes around a saved board, to say what it is and to show that it's whole.

import crc

// Why some bytes couldn't be loaded.
pub type Unloadable = not_a_board | unknown_version(u32) | damaged

Unloadable is Shown {
  fn text(self) -> Text {
    match self {
      :not_a_board => "this isn't a saved board"
      :unknown_version(found) => "this board was saved in version {found}, which isn't known here"
      :damaged => "this saved board is damaged"
    }
  }
}

// No text starts with the first byte, so no text is taken for a saved board.
const mark: [u8; 8] = [0x89, 'f', 'a', 'd', 'i', 'n', 'g', '\n']

// Every later release has to go on reading this version.
const version: u32 = 1

const version_at = 8
const size_at = 12
const checksum_at = 20
const contents_at = 24

internal fn seal(contents: [u8]) -> List<u8> {
  var bytes = List<u8>()
  bytes.reserve_exact(contents_at + contents.size)
  bytes.extend(mark)
  bytes.put_be32(version)
  bytes.put_be64(u64(contents.size))
  bytes.put_be32(crc.crc32(0, contents))
  bytes.extend(contents)
  bytes
}

// Returns the contents. The version is judged before the rest, which another version may change.
internal fn unseal(bytes: [u8]) -> [u8] fails Unloadable {
  if not bytes.starts_with(mark) { fail :not_a_board }

  found = bytes.be32(version_at) else fail :damaged
  if found != version { fail :unknown_version(found) }
  if bytes.size < contents_at { fail :damaged }

  contents = bytes[contents_at..]
  if bytes.load_be64(size_at) != u64(contents.size) { fail :damaged }
  if bytes.load_be32(checksum_at) != crc.crc32(0, contents) { fail :damaged }
  contents
}
