// Gives each different word a cell, and numbers them from 0.
//
// With millions of words, a lookup's time goes on waiting for memory. A short word takes two loads,
// one from the index and one of its cell, and each can be asked for before it's needed.

import ./cell { Cell }
import ./index { Index }
import ./key { Key, key_of, long_mark }

// UTF-8 never has this byte.
const terminator: u8 = 0xff

internal type Lexicon {
  // The lexicon sets each cell's key, and its user the rest.
  internal cells: List<Cell> = [],
  index: Index = Index.new(),

  // The bytes of the long words, each followed by `terminator`.
  long: List<u8> = [],

  // The words that the index had no room for.
  crowded: Map<Text, u32> = Map(),
}

internal fn Lexicon.new() -> Lexicon { Lexicon {} }

// Returns a word's number, or none if it was never added. Here and below, a key and a hash come
// with their word, whose bytes are only read if it's long.
internal inline fn Lexicon.find(self, key: Key, hash: u32, word: [u8]) -> u32? {
  match @index.find(hash, number => @has_word(number, key, word)) {
    :found(number) => number
    :absent => none
    :full => @find_crowded(key, word)
  }
}

// Returns a word's number. A new word gets the next one.
internal inline fn Lexicon.find_or_add(edit self, key: Key, hash: u32, word: [u8]) -> u32 {
  claim if (old self).find(key, hash, word) is some(number) {
    result == number and @cells.size == (old self).cells.size
  } else {
    result == (old self).cells.size and @cells.size == result + 1
  }

  @find(key, hash, word) else @add(key, hash, word)
}

// Starts to load the part of the index where a lookup will begin.
internal inline fn Lexicon.prefetch_index(self, hash: u32) { @index.prefetch(hash) }

// Returns the number that a word probably has, or that it would get, and starts to load that cell.
internal inline fn Lexicon.prefetch_cell(self, hash: u32) -> u32 {
  number = u32(min(Int(@index.guess(hash)), @cells.size))
  @cells.prefetch(number)
  number
}

// Starts to load the bytes of a long word.
internal inline fn Lexicon.prefetch_spelling(self, number: Size) {
  cell = @cells.get(number) else return
  at = Int(cell.head.saturating_sub(long_mark))
  @long.prefetch(at)
  @long.prefetch(at + 32)
}

// Returns the word that has this key.
internal inline fn Lexicon.spelling(self, key: Key) -> Text {
  key.spelling(if key.is_long() { @long_bytes(key) } else { @long[..0] })
}

// Returns a word's first eight bytes as a number, which is never larger for an earlier word.
internal inline fn Lexicon.first_bytes(self, key: Key) -> u64 {
  if not key.is_long() { return key.head }
  key_of(@long[Int(key.head - long_mark)..][..8]).head
}

// Says whether one word comes before another, byte by byte.
internal inline fn Lexicon.is_before(self, a: Key, b: Key) -> Bool {
  if not a.is_long() and not b.is_long() { return (a.head, a.tail) < (b.head, b.tail) }
  if a.is_long() and b.is_long() { return @long_bytes(a) < @long_bytes(b) }

  (bytes, size) = if a.is_long() { b.unpacked() } else { a.unpacked() }
  if a.is_long() { @long_bytes(a) < bytes[..size] } else { bytes[..size] < @long_bytes(b) }
}

inline fn Lexicon.has_word(self, number: Size, key: Key, word: [u8]) -> Bool {
  found = @cells[number].key()
  if not key.is_long() { return found == key }
  if found.tail != key.tail or not found.is_long() { return false }

  rest = @long[Int(found.head - long_mark)..]
  word.size < rest.size and rest[word.size] == terminator and rest[..word.size] == word
}

fn Lexicon.find_crowded(self, key: Key, word: [u8]) -> u32? { @crowded.get(key.spelling(word)) }

inline fn Lexicon.add(edit self, key: Key, hash: u32, word: [u8]) -> u32 {
  number = u32(@cells.size)
  if @index.is_too_small_for(number) { @grow() }

  var head = key.head
  if key.is_long() {
    head = long_mark + u64(@long.size)
    @long.extend(word)
    @long.push(terminator)
  }

  @cells.push(Cell { head, tail: key.tail })
  if not @index.insert(hash, number) { @add_crowded(number) }
  number
}

fn Lexicon.add_crowded(edit self, number: u32) {
  word = @spelling(@cells[number].key())
  @crowded[word] = number
}

simd fn Lexicon.grow(edit self) {
  @index = @index.doubled()
  @crowded.clear()
  for number in 0..@cells.size {
    if number + 32 < @cells.size { @index.prefetch(@cells[number + 32].key().hash()) }
    if not @index.insert(@cells[number].key().hash(), u32(number)) { @add_crowded(u32(number)) }
  }
}

inline fn Lexicon.long_bytes(self, key: Key) -> [u8] {
  rest = @long[Int(key.head - long_mark)..]
  rest[..rest.find_or_end(terminator)]
}
