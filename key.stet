// A word in twelve bytes, which is all of a short one.
//
// UTF-8 has no byte above 0xf4. So a short word is kept as its bytes plus one, and then zeros. That
// needs no room for a size, and keys compare as their words do.

part proofs/key

import u128

internal const key_size = 12

// The first eight bytes and the last four, each highest first. A long word's head is `long_mark`
// plus where its bytes are kept, and its tail is their hash.
internal data Key { head: u64, tail: u32 }

internal const long_mark: u64 = 0xff << 56

const ones: u32 = 0x0101_0101
const odd: u64 = 0x9e37_79b9_7f4a_7c15

// By a word's size, what shifts out the bytes that an earlier load already has.
const middle_shifts: [u32; 13] = [0, 0, 0, 0, 0, 1 << 24, 1 << 16, 1 << 8, 1, 1, 1, 1, 1]
const last_shifts: [u32; 13] = [0, 0, 0, 0, 0, 0, 0, 0, 0, 1 << 24, 1 << 16, 1 << 8, 1]

// Returns a word's key. If the word is long, its head is just `long_mark`.
internal inline fn key_of(word: Str) -> Key {
  claim result.is_for(word) and result.word(word) == word.bytes
  claim not result.is_long() or result.head == long_mark

  proof text_has_text_bytes(word)
  key_of_bytes(word)
}

// The same for part of a word, which may end inside a character.
internal inline fn key_of_bytes(word: [u8]) -> Key {
  proved require has_text_bytes(word)
  claim if is_word(word) { result.is_for(word) and result.word(word) == word }
  claim if word.size <= key_size { result.packs(word) }
  claim if word.size > key_size { result.head == long_mark }

  size = word.size
  if 4 <= size <= key_size {
    // The loads overlap, so that no branch depends on the size.
    first = word.load_be32(0) + ones
    middle = (word.load_be32(min(4, size - 4)) + ones) *% middle_shifts[size]
    last = (word.load_be32(size - 4) + ones) *% last_shifts[size]
    Key { head: (u64(first) << 32) | u64(middle), tail: last }
  } else if size > key_size {
    Key { head: long_mark, tail: hash_long(word) }
  } else if size > 0 {
    Key { head: placed(word, 0) | placed(word, size / 2) | placed(word, size - 1), tail: 0 }
  } else {
    Key { head: 0, tail: 0 }
  }
}

internal inline fn Key.is_long(self) -> Bool { @head >= long_mark }

internal inline fn Key.hash(self) -> u32 {
  if @is_long() { @tail } else { mix(@head, @tail) }
}

// Returns the key to store for a word. A long word goes at the end of `long`, after its size in
// eight bytes, so that finding where it ends doesn't mean reading it.
internal inline fn Key.keep(self, word: [u8], edit long: List<u8>) -> Key {
  proved require @is_for(@word(word))
  claim is_kept(result, long) and kept_word(result, long) == @word(word)
  claim result.hash() == @hash() and result.is_long() == @is_long()
  claim (old long).is_prefix_of(long)

  if not @is_long() { return self }

  head = long_mark + u64(long.size)
  long.put_le64(u64(word.size))
  long.extend(word)
  Key { head, tail: @tail }
}

// Returns the bytes that `keep` put in `long`. A short word has none there.
internal inline fn Key.long_bytes(self, long: [u8]) -> [u8] {
  claim if is_kept(self, long) { result == kept_bytes(self, long) }

  if not @is_long() { return long[..0] }

  // With `load_le64` here, the prover can't show that a sort by spelling puts the words in order.
  at = Int(@head - long_mark)
  size = long.le64(at) else panic("a kept word has its size")
  long[at + 8..][..Int(size)]
}

// Returns the word, given its bytes if it's long.
internal inline fn Key.spelling(self, long: [u8]) -> Text {
  claim if @is_for(@word(long)) { result.bytes == @word(long) }

  if @is_long() { return as_text(long) }

  (bytes, size) = @unpacked()
  as_text(bytes[..size])
}

inline fn as_text(bytes: [u8]) -> Text { bytes.utf8() else panic("each word was added as text") }

// Returns a short word's bytes, and how many of them there are.
internal inline fn Key.unpacked(self) -> ([u8; key_size], Size) {
  claim if @packs(@short_word()) { result.0[..result.1] == @short_word() }

  var bytes = [u8(0); key_size]
  bytes.store_be64(0, @head -% 0x0101_0101_0101_0101 +% padding_of(@head))
  bytes.store_be32(8, @tail -% ones +% u32.wrap(padding_of(@tail)))
  spare = if @tail == 0 { 32 + @head.trailing_zeros() } else { @tail.trailing_zeros() }
  proof if @packs(@short_word()) {
    word = @short_word()
    digits_read_back(self, word)
    unpacks(self, word.size)
    prove every at in 0..12 {
      if at < word.size { bytes[at] == word[at] }
    }
  }

  (bytes, key_size - spare / 8)
}

// Returns a 1 in each of the zero bytes at the end.
inline fn padding_of(bits: u64) -> u64 { (((bits -% 1) & ~bits) >> 7) & 0x0101_0101_0101_0101 }

inline fn placed(word: [u8], at: Size) -> u64 { (u64(word[at]) + 1) << (56 - 8 * at) }

fn hash_long(word: [u8]) -> u32 {
  require word.size > key_size

  var state = u64(word.size)
  for at in 0..word.size - 8 by 8 { state = fold(state ^ word.load_le64(at), odd) }
  mix(state, word.load_le64(word.size - 8))
}

inline fn mix(a: u64, b: u64) -> u32 {
  u32((fold(a ^ 0xfe3f_6a88_85a3_08d3, b ^ odd) *% odd) >> 32)
}

inline fn fold(a: u64, b: u64) -> u64 {
  product = u128.mul_wide(a, b)
  product.high ^ product.low
}

// The word that a key stands for, given its bytes if it's long.
internal spec fn Key.word(self, long: [u8]) -> [u8] {
  if @is_long() { long } else { @short_word() }
}

// Says whether this is a word's key, wherever a long word's bytes are kept.
internal spec fn Key.is_for(self, word: [u8]) -> Bool {
  is_word(word)
    and @is_long() == (word.size > key_size)
    and if @is_long() { @tail == hash_long(word) } else { @packs(word) }
}

internal spec fn is_word(word: [u8]) -> Bool {
  word.size <= 1 << 48 and is_utf8(word) and has_text_bytes(word)
}

internal spec fn has_text_bytes(word: [u8]) -> Bool {
  every byte in word { byte <= 0xf4 }
}
