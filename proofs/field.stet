// What a field says of each number, and that each of its words has just one.

part of field

internal spec fn Field.size(self) -> Int { @ledger.size() + @changes.size }

// A word that has changed no longer goes by its number in the ledger.
internal spec fn Field.has(self, number: Int) -> Bool {
  0 <= number < @size() and every change in @changes { not is_change_of(change, number) }
}

internal spec fn is_change_of(change: Change, number: Int) -> Bool {
  change.number is some(was) and was == number
}

// A word's number, or -1 if it has never been mentioned.
internal spec fn Field.number_of(self, word: [u8]) -> Int {
  opaque
  if @changes.find_where(change => change.word.bytes == word) is some(i) {
    return @ledger.size() + i
  }

  number = @ledger.words.catalog().number_of(word)
  if number < @ledger.size() { number } else { -1 }
}

internal spec fn Field.units(self, number: Int) -> Units {
  if @changes.get(number - @ledger.size()) is some(change) {
    change.total.units()
  } else {
    @ledger.units_at(number)
  }
}

internal spec fn Field.most(self, number: Int) -> Int {
  opaque
  @units(number).most
}

// A sort or a search only promises its answer if no comparison panics. Making a word's ticket shows
// that its total can be read.
internal spec fn Field.has_most(self, number: u32) -> Bool { @most_at(number) returns _ }

internal spec fn Field.standing(self, number: Int) -> Standing {
  if @changes.get(number - @ledger.size()) is some(change) {
    standing_after(change)
  } else {
    standing_of(number, @ledger)
  }
}

internal spec fn standing_after(change: Change) -> Standing {
  Standing { most: change.most.units(), word: change.word.bytes }
}

internal spec fn Field.is_above(self, a: Int, b: Int) -> Bool {
  @standing(a).is_above(@standing(b))
}

internal spec fn Field.has_in_order(self, numbers: [u32]) -> Bool {
  (every number in numbers { @has(number) }) and every later in 0..numbers.size {
    every earlier in 0..later { @is_above(numbers[earlier], numbers[later]) }
  }
}

// These are the `wanted` highest words in order, or all of them if there are fewer.
internal spec fn Field.has_top(self, numbers: [u32], wanted: Int) -> Bool {
  0 < wanted and numbers.size <= wanted and @has_in_order(numbers) and every number in 0..@size() {
    not @has(number)
      or is_listed(numbers, number)
      or (numbers.size == wanted and @is_above(numbers[wanted - 1], number))
  }
}

// Each word has just one number.
internal proof fn Field.numbers_words_once(self, a: Int, b: Int) {
  require @has(a), @has(b)
  claim (@standing(a).word == @standing(b).word) == (a == b)
}

internal proof fn Field.shows(self, number: Int) {
  cell = @ledger.words.cells.get(number)

  claim if cell is some(found) {
    @ledger.words.is_key_of(found.key(), @standing(number).word) and is_word(@standing(number).word)
  }

  claim @standing(number).most == @units(number).most
}

internal proof fn Field.finds(self, word: [u8]) {
  number = @number_of(word)

  claim number < 0 or (@has(number) and @standing(number).word == word)
  claim (number >= @ledger.size()) == has_change(@changes, word)
  claim if number < @ledger.size() { @units(number) == @ledger.units_of(word) }
  claim every other in 0..@size() {
    if @has(other) and @standing(other).word == word { other == number }
  }
}

// One number for each word: its own in the ledger, if it has one.
spec fn first_numbers(size: Int, changes: [Change]) -> [Int] {
  require size >= 0
  claim result.size == size + changes.count(change => change.number is none)
  claim result.all_distinct(number => number)
  claim every number in result { is_first_number(number, size, changes) }
  claim every number in 0..size + changes.size {
    result.has(number) or not is_first_number(number, size, changes)
  }

  last = changes.last() else return range_list(0, size)
  earlier = first_numbers(size, changes[..changes.size - 1])
  if last.number is none { earlier + [size + changes.size - 1] } else { earlier }
}

spec fn is_first_number(number: Int, size: Int, changes: [Change]) -> Bool {
  0 <= number < size + changes.size and (number < size or changes[number - size].number is none)
}

spec fn Field.first_number(self, number: Int) -> Int {
  if @changes.get(number - @ledger.size()) is some(change) and change.number is some(was) {
    Int(was)
  } else {
    number
  }
}

// A ranking is as long as was wanted, or has each word once.
internal proof fn Field.counts(self, numbers: [u32], wanted: Int) {
  require @has_top(numbers, wanted)
  claim numbers.size
    == min(wanted, @ledger.size() + @changes.count(change => change.number is none))

  size = @ledger.size()
  firsts = first_numbers(size, @changes)

  pigeonhole(numbers, number => @first_number(number), firsts)
  if numbers.size < wanted {
    renumbered = numbers.map(number => @first_number(number))
    prove every first in firsts { renumbered.has(first) } by {
      now = if @changes.find_where(change => is_change_of(change, first)) is some(i) {
        size + i
      } else {
        first
      }

      prove @has(now) and @first_number(now) == first
    }

    pigeonhole(firsts, number => number, renumbered)
  }
}
