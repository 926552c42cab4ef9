// Each short word has its own key, from which it can be read back.

part of key

spec fn digit(word: [u8], at: Int) -> Int {
  if 0 <= at < word.size { word[at] + 1 } else { 0 }
}

// Four bytes of a short word's key.
spec fn quarter(word: [u8], at: Int) -> Int {
  digit(word, at) * (1 << 24)
    + digit(word, at + 1) * (1 << 16)
    + digit(word, at + 2) * (1 << 8)
    + digit(word, at + 3)
}

internal spec fn Key.packs(self, word: [u8]) -> Bool {
  word.size <= key_size
    and has_text_bytes(word)
    and @head == quarter(word, 0) * (1 << 32) + quarter(word, 4)
    and @tail == quarter(word, 8)
}

spec fn Key.digits(self) -> [Int] {
  [
    @head >> 56,
    (@head >> 48) % 256,
    (@head >> 40) % 256,
    (@head >> 32) % 256,
    (@head >> 24) % 256,
    (@head >> 16) % 256,
    (@head >> 8) % 256,
    @head % 256,
    @tail >> 24,
    (@tail >> 16) % 256,
    (@tail >> 8) % 256,
    @tail % 256,
  ]
}

internal spec fn Key.short_word(self) -> [u8] {
  opaque
  digits = @digits()
  size = digits.find_where(next => next == 0) else key_size
  digits[..size].map(next => u8((next - 1).floor_mod(256)))
}

proof fn digits_read_back(key: Key, word: [u8]) {
  require key.packs(word)
  claim every at in 0..key_size { key.digits()[at] == digit(word, at) }
}

internal proof fn reads_back(key: Key, word: [u8]) {
  require key.packs(word)
  claim key.short_word() == word and not key.is_long()

  digits_read_back(key, word)
}

internal proof fn text_has_text_bytes(text: [u8]) {
  require is_utf8(text)
  claim has_text_bytes(text)
  decreases text.size
}

// What `unpacked` makes of a key's head, and of its tail.
spec fn unpacked_head(key: Key) -> u64 { key.head -% 0x0101_0101_0101_0101 +% padding_of(key.head) }

spec fn unpacked_tail(key: Key) -> u32 { key.tail -% ones +% u32.wrap(padding_of(key.tail)) }

spec fn Key.has_size(self, size: Int) -> Bool {
  every at in 0..12 { (@digits()[at] != 0) == (at < size) }
}

proof fn unpacks(key: Key, size: Int) {
  require 0 <= size <= key_size, key.has_size(size)
  claim size
    == key_size
      - (if key.tail == 0 { 32 + key.head.trailing_zeros() } else { key.tail.trailing_zeros() }) / 8
  claim every at in 0..8 {
    if at < size {
      (unpacked_head(key) >> (56 - 8 * at)) % 256 + 1 == key.digits()[at]
    }
  }

  claim every at in 8..12 {
    if at < size {
      (unpacked_tail(key) >> (88 - 8 * at)) % 256 + 1 == key.digits()[at]
    }
  }

  cases size
}

// A short word has just one key, and a long one has just one hash.
internal proof fn keys_agree(a: Key, first: [u8], b: Key, second: [u8]) {
  require a.is_for(first), b.is_for(second)
  claim if first == second { a.hash() == b.hash() and a.tail == b.tail }
  claim if not a.is_long() { (a == b) == (first == second) and a.short_word() == first }

  if not a.is_long() { reads_back(a, first) }
  if not b.is_long() { reads_back(b, second) }
}

// The number that a word's first digits make.
internal spec fn leading(word: [u8], count: Int) -> Int {
  if count <= 0 { 0 } else { leading(word, count - 1) * 256 + digit(word, count - 1) }
}

internal proof fn leading_keeps_order(a: [u8], b: [u8], count: Int) {
  require has_text_bytes(a), has_text_bytes(b), count >= 0
  claim if leading(a, count) < leading(b, count) { a < b }
  claim if leading(a, count) == leading(b, count) {
    every at in 0..count { digit(a, at) == digit(b, at) }
  }

  decreases count

  if count > 0 {
    at = count - 1
    leading_keeps_order(a, b, at)
  }
}

internal proof fn keys_keep_order(a: Key, first: [u8], b: Key, second: [u8]) {
  require a.packs(first), b.packs(second)
  claim ((a.head, a.tail) < (b.head, b.tail)) == (first < second)

  leading_keeps_order(first, second, key_size)
  leading_keeps_order(second, first, key_size)
}

// The bytes that a key points to, among the long words that have been kept.
internal spec fn kept_bytes(key: Key, long: [u8]) -> [u8] {
  at = Int(key.head) - long_mark
  if at < 0 or at + 8 > long.size { return [] }
  long[at + 8..][..min(Int(long.load_le64(at)), long.size - at - 8)]
}

internal spec fn kept_word(key: Key, long: [u8]) -> [u8] {
  opaque
  key.word(kept_bytes(key, long))
}

internal spec fn is_kept(key: Key, long: [u8]) -> Bool {
  opaque
  at = Int(key.head) - long_mark
  key.is_for(kept_word(key, long))
    and (at < 0 or (at + 8 <= long.size and at + 8 + long.load_le64(at) <= long.size))
}

internal proof fn stays_kept(key: Key, long: [u8], longer: [u8]) {
  require is_kept(key, long), long.is_prefix_of(longer)
  claim is_kept(key, longer) and kept_word(key, longer) == kept_word(key, long)
}
