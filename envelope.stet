// What goes around a saved board, to say what it is and to show that it's whole.

import crc

// Why some bytes couldn't be loaded.
pub type Unloadable = not_a_board | unknown_version(u32) | damaged

Unloadable is Shown {
  fn text(self) -> Text {
    match self {
      :not_a_board => "this isn't a saved board"
      :unknown_version(found) => "this board was saved in version {found}, which isn't known here"
      :damaged => "this saved board is damaged"
    }
  }
}

// No text starts with the first byte, so no text is taken for a saved board.
const mark: [u8; 8] = [0x89, 'f', 'a', 'd', 'i', 'n', 'g', '\n']

// Every later release has to go on reading this version.
const version: u32 = 1

const version_at = 8
const size_at = 12
const checksum_at = 20
const contents_at = 24

internal fn seal(contents: [u8]) -> List<u8> {
  claim is_sealed(result) and contents_of(result) == contents

  var bytes = List<u8>()
  bytes.reserve_exact(contents_at + contents.size)
  bytes.extend(mark)
  bytes.put_be32(version)
  bytes.put_be64(u64(contents.size))
  bytes.put_be32(crc.crc32(0, contents))
  bytes.extend(contents)
  bytes
}

// Returns the contents. The version is judged before the rest, which another version may change.
internal fn unseal(bytes: [u8]) -> [u8] fails Unloadable {
  claim succeeds == is_sealed(bytes)
  claim if succeeds { result == contents_of(bytes) }

  if not bytes.starts_with(mark) { fail :not_a_board }

  found = bytes.be32(version_at) else fail :damaged
  if found != version { fail :unknown_version(found) }
  if bytes.size < contents_at { fail :damaged }

  contents = bytes[contents_at..]
  if bytes.load_be64(size_at) != u64(contents.size) { fail :damaged }
  if bytes.load_be32(checksum_at) != crc.crc32(0, contents) { fail :damaged }
  contents
}

internal spec fn is_sealed(bytes: [u8]) -> Bool {
  opaque
  bytes.size >= contents_at
    and bytes.starts_with(mark)
    and bytes.load_be32(version_at) == version
    and bytes.load_be64(size_at) == bytes.size - contents_at
    and bytes.load_be32(checksum_at) == crc.crc32_of(0, contents_of(bytes))
}

internal spec fn contents_of(bytes: [u8]) -> [u8] { bytes[min(contents_at, bytes.size)..] }

// The contents settle every other byte.
internal proof fn has_one_seal(a: [u8], b: [u8]) {
  require is_sealed(a), is_sealed(b), contents_of(a) == contents_of(b)
  claim a == b
}

// The second is the first cut short, with bytes added at the end, or with one byte changed.
internal spec fn is_damaged_copy(whole: [u8], damaged: [u8]) -> Bool {
  damaged != whole
    and (damaged.is_prefix_of(whole)
      or whole.is_prefix_of(damaged)
      or (damaged.size == whole.size
        and any at in 0..whole.size { damaged == whole.with_item_at(at, damaged[at]) }))
}

internal proof fn shows_damage(whole: [u8], damaged: [u8]) {
  require is_sealed(whole), is_damaged_copy(whole, damaged)
  claim not is_sealed(damaged)

  if is_sealed(damaged) and damaged.size == whole.size {
    prove every at in 0..whole.size { damaged != whole.with_item_at(at, damaged[at]) } by {
      if damaged == whole.with_item_at(at, damaged[at]) {
        // A change to the contents changes their CRC, and any other is to a byte that they settle.
        if at >= contents_at {
          prove contents_of(damaged)
            == contents_of(whole).with_item_at(at - contents_at, damaged[at])
          crc.crc32_shows_change(0, contents_of(whole), at - contents_at, damaged[at])
        } else {
          has_one_seal(whole, damaged)
        }
      }
    }
  }
}
