// Gives each different word a cell, and numbers them from 0.
//
// With millions of words, a lookup's time goes on waiting for memory. A short word takes two loads,
// one from the index and one of its cell, and each can be asked for before it's needed.

part proofs/lexicon

import ./cell { Cell }
import ./index { Index }
import ./key {
  Key, is_kept, kept_word, key_of_bytes, keys_agree, keys_keep_order, leading, long_mark,
  stays_kept,
}

internal type Lexicon {
  // The lexicon sets each cell's key, and its user the rest.
  internal cells: List<Cell> = [],
  index: Index = Index.new(),

  // The bytes of the long words.
  long: List<u8> = [],

  // The words that the index had no room for.
  crowded: Map<Text, u32> = Map(),
}

internal fn Lexicon.new() -> Lexicon {
  claim result.catalog().is_valid() and result.cells.is_empty()

  Lexicon {}
}

// Returns a word's number, or none if it was never added. Here and below, a key and a hash come
// with their word, whose bytes are only read if it's long.
internal inline fn Lexicon.find(self, key: Key, hash: u32, word: [u8]) -> u32? {
  proved require @catalog().is_valid(), key.is_for(key.word(word)), hash == key.hash()
  claim if result is some(number) {
    number < @cells.size and @catalog().word(number) == key.word(word)
  } else {
    every number in 0..@cells.size { @catalog().word(number) != key.word(word) }
  }

  claim @catalog().number_of(key.word(word))
      == if result is some(number) { Int(number) } else { @cells.size } by {
    if result is some(number) { @catalog().numbers_its_word(number) }
  }

  proof @catalog().lists_every_word(key, key.word(word))
  match @index.find(hash, number => @has_word(number, key, word)) {
    :found(number) => number
    :absent => none
    :full => @find_crowded(key, word)
  }
}

// Returns a word's number. A new word gets the next one.
internal inline fn Lexicon.find_or_add(edit self, key: Key, hash: u32, word: [u8]) -> u32 {
  spec before = old self

  proved require before.catalog().is_valid(), key.is_for(key.word(word)), hash == key.hash()
  claim @catalog().is_valid() and result < @cells.size
  claim @catalog().word(result) == key.word(word)
  claim if result < before.cells.size {
    identical(self, before)
  } else {
    result == before.cells.size and @has_grown_from(before)
  }

  @find(key, hash, word) else @add(key, hash, word)
}

// Starts to load the part of the index where a lookup will begin.
internal inline fn Lexicon.prefetch_index(self, hash: u32) { @index.prefetch(hash) }

// Returns the number that a word probably has, or that it would get, and starts to load that cell.
internal inline fn Lexicon.prefetch_cell(self, hash: u32) -> u32 {
  number = u32(min(Int(@index.guess(hash)), @cells.size))
  @cells.prefetch(number)
  number
}

// Starts to load the bytes of a long word.
internal inline fn Lexicon.prefetch_spelling(self, number: Size) {
  cell = @cells.get(number) else return
  at = Int(cell.head.saturating_sub(long_mark))
  @long.prefetch(at)
  @long.prefetch(at + 32)
}

// Returns the word that has this key.
internal inline fn Lexicon.spelling(self, key: Key) -> Text {
  claim if is_kept(key, @long) { result.bytes == kept_word(key, @long) }

  key.spelling(key.long_bytes(@long))
}

// Returns a word's first eight bytes as a number, which is never larger for an earlier word.
internal inline fn Lexicon.first_bytes(self, key: Key) -> u64 {
  proved require is_kept(key, @long)
  claim result == leading(kept_word(key, @long), 8)

  if not key.is_long() { return key.head }
  key_of_bytes(key.long_bytes(@long)[..8]).head
}

// Says whether one word comes before another, byte by byte.
internal inline fn Lexicon.is_before(self, a: Key, b: Key) -> Bool {
  spec first = kept_word(a, @long)
  spec second = kept_word(b, @long)

  claim if is_kept(a, @long) and is_kept(b, @long) { result == (first < second) }

  proof if is_kept(a, @long) and is_kept(b, @long) {
    if not a.is_long() and not b.is_long() { keys_keep_order(a, first, b, second) }
  }

  if b.is_long() { return @is_before_bytes(a, b.long_bytes(@long)) }
  if not a.is_long() { return (a.head, a.tail) < (b.head, b.tail) }

  (bytes, size) = b.unpacked()
  a.long_bytes(@long) < bytes[..size]
}

// The same, for a word that may not be stored. It reads no further than where the two differ.
internal inline fn Lexicon.is_before_bytes(self, key: Key, word: [u8]) -> Bool {
  claim if is_kept(key, @long) { result == (kept_word(key, @long) < word) }

  if key.is_long() { return key.long_bytes(@long) < word }

  (bytes, size) = key.unpacked()
  bytes[..size] < word
}

inline fn Lexicon.has_word(self, number: Size, key: Key, word: [u8]) -> Bool {
  claim number < @cells.size
  claim if is_kept(@cells[number].key(), @long) and key.is_for(key.word(word)) {
    result == (kept_word(@cells[number].key(), @long) == key.word(word))
  }

  found = @cells[number].key()
  if not key.is_long() { return found == key }
  found.tail == key.tail and found.long_bytes(@long) == word
}

fn Lexicon.find_crowded(self, key: Key, word: [u8]) -> u32? { @crowded.get(key.spelling(word)) }

inline fn Lexicon.add(edit self, key: Key, hash: u32, word: [u8]) -> u32 {
  spec before = old self

  proved require before.catalog().is_valid(), key.is_for(key.word(word)), hash == key.hash()
  proved require every number in 0..before.cells.size {
    before.catalog().word(number) != key.word(word)
  }

  claim @catalog().is_valid() and result == before.cells.size and @has_grown_from(before)
  claim @catalog().word(result) == key.word(word)

  number = u32(@cells.size)
  if @index.is_too_small_for(number) { @grow() }

  spec grown = @catalog()
  kept = key.keep(word, edit @long)
  @cells.push(Cell { head: kept.head, tail: kept.tail })
  if not @index.insert(hash, number) { @add_crowded(number) }
  prove @catalog().keys == grown.keys + [@cells[number].key()]
  proof grown.takes_word(@catalog(), key.word(word))
  number
}

fn Lexicon.add_crowded(edit self, number: u32) {
  proved require number < @cells.size, is_kept(@cells[number].key(), @long)
  claim every word: Text {
    @crowded.get(word)
      == if word.bytes == kept_word(@cells[number].key(), @long) {
        some(number)
      } else {
        (old @crowded).get(word)
      }
  }

  word = @spelling(@cells[number].key())
  @crowded[word] = number
}

simd fn Lexicon.grow(edit self) {
  proved require @catalog().is_valid()
  claim @catalog().is_valid() and @index.limit() > (old @index).limit()
  claim @cells == old @cells and @long == old @long

  spec before = @catalog()
  @index = @index.doubled()
  @crowded.clear()
  for number in 0..@cells.size {
    invariant @index.limit() > before.index.limit() and @catalog().lists_up_to(number)

    if number + 32 < @cells.size { @index.prefetch(@cells[number + 32].key().hash()) }
    if not @index.insert(@cells[number].key().hash(), u32(number)) { @add_crowded(u32(number)) }
  }
}
