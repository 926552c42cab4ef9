// The words that a lexicon has, and why a lookup finds each of them.

part of lexicon

// All of a lexicon that a lookup depends on, which leaves out the totals in its cells.
internal spec data Catalog {
  keys: List<Key>,
  long: List<u8>,
  index: Index,
  crowded: Map<Text, u32>,
}

internal spec fn Lexicon.catalog(self) -> Catalog {
  Catalog { keys: @cells.map(cell => cell.key()), long: @long, index: @index, crowded: @crowded }
}

internal spec fn Catalog.word(self, number: Int) -> [u8] {
  if 0 <= number < @keys.size { kept_word(@keys[number], @long) } else { [] }
}

// Each word is stored once, and is listed where a lookup will find it.
internal spec fn Catalog.is_valid(self) -> Bool {
  opaque
  @keys.size <= @index.limit()
    and (every number in 0..@keys.size { is_kept(@keys[number], @long) })
    and @has_no_repeats()
    and @lists_up_to(@keys.size)
}

spec fn Catalog.has_no_repeats(self) -> Bool {
  every later in 0..@keys.size {
    every earlier in 0..later { @word(earlier) != @word(later) }
  }
}

spec fn Catalog.lists_up_to(self, size: Int) -> Bool {
  (every number in 0..min(size, @keys.size) { @lists(number) }) and every word: Text {
    if @crowded.get(word) is some(number) { number < @keys.size and @word(number) == word.bytes }
  }
}

spec fn Catalog.lists(self, number: Int) -> Bool {
  if not (0 <= number < min(@keys.size, 1 << 32)) { return false }
  hash = @keys[number].hash()
  @index.has(hash, u32(number))
    or (@index.is_full(hash)
      and @word(number).utf8() is some(word)
      and @crowded.get(word) == u32(number))
}

// It has one more word than it had, with an empty cell, and the others are as they were.
internal spec fn Lexicon.has_grown_from(self, before: Lexicon) -> Bool {
  size = before.cells.size
  @cells.size == size + 1
    and @cells[size] == Cell { head: @cells[size].head, tail: @cells[size].tail }
    and (every number in 0..size { @cells[number] == before.cells[number] })
    and every number in 0..size { @catalog().word(number) == before.catalog().word(number) }
}

// A word that's there is listed under the hash that it's looked up by.
proof fn Catalog.lists_every_word(self, key: Key, word: [u8]) {
  require @is_valid(), key.is_for(word)
  claim every number in 0..@keys.size {
    if @word(number) == word { @keys[number].hash() == key.hash() }
  } by {
    unfold @is_valid()
  }
}

proof fn Catalog.takes_word(self, next: Catalog, word: [u8]) {
  size = @keys.size

  require @is_valid(), every number in 0..size { @word(number) != word }
  require next.keys.size == size + 1, next.keys[..size] == @keys, @long.is_prefix_of(next.long)
  require is_kept(next.keys[size], next.long), next.word(size) == word
  require next.index.keeps_all_of(@index), size < next.index.limit(), next.lists(size)
  require every other: Text {
    next.crowded.get(other) == @crowded.get(other)
      or (other.bytes == word and next.crowded.get(other) == u32(size))
  }

  claim next.is_valid() and every number in 0..size { next.word(number) == @word(number) }

  prove every number in 0..size {
    is_kept(next.keys[number], next.long) and next.word(number) == @word(number)
  } by {
    stays_kept(@keys[number], @long, next.long)
  }

  prove next.has_no_repeats()
  prove every number in 0..size { next.lists(number) } by { prove @lists(number) }
}

// A word's number, or the next one if it has none.
internal spec fn Catalog.number_of(self, word: [u8]) -> Int {
  opaque

  claim 0 <= result <= @keys.size
  claim result == @keys.size or @word(result) == word
  claim every number in 0..result { @word(number) != word }

  range_list(0, @keys.size).find_where(number => @word(number) == word) else @keys.size
}

internal proof fn Catalog.numbers_its_word(self, number: Int) {
  require @is_valid(), 0 <= number < @keys.size
  claim @number_of(@word(number)) == number
}

// A short key that matches a cell's is for that cell's word.
internal proof fn Catalog.has_short_word(self, number: Int) {
  require 0 <= number < @keys.size, not @keys[number].is_long()
  claim @word(number) == @keys[number].short_word()
}

internal spec fn Lexicon.is_key_of(self, stored: Key, word: [u8]) -> Bool {
  is_kept(stored, @long) and kept_word(stored, @long) == word
}

internal proof fn Lexicon.can_compare(self, a: Key, b: Key) {
  require is_kept(a, @long), is_kept(b, @long)
  claim @is_before(a, b) returns _
}
