// What it means for a ranking to be right.

part of ranking

// Where a word stands in a ranking: by its upper bound, and then by its spelling.
internal spec data Standing { most: Int, word: List<u8> }

internal spec fn Standing.is_above(self, other: Standing) -> Bool {
  @most > other.most or (@most == other.most and @word < other.word)
}

spec fn standing_of(number: Int, ledger: Ledger) -> Standing {
  opaque
  Standing { most: ledger.units_at(number).most, word: ledger.words.catalog().word(number) }
}

spec fn is_above(a: Int, b: Int, ledger: Ledger) -> Bool {
  standing_of(a, ledger).is_above(standing_of(b, ledger))
}

spec fn is_ranked(numbers: [u32], ledger: Ledger) -> Bool {
  every later in 0..numbers.size {
    every earlier in 0..later { is_above(numbers[earlier], numbers[later], ledger) }
  }
}

spec fn is_top(numbers: [u32], wanted: Int, ledger: Ledger) -> Bool {
  numbers.size <= wanted
    and is_ranked(numbers, ledger)
    and every number in numbers { number < ledger.size() }
}

// The word is on the list, or else the list is full and it's below the last one there.
spec fn accounts_for(numbers: [u32], wanted: Int, number: Int, ledger: Ledger) -> Bool {
  is_listed(numbers, number)
    or (numbers.size == wanted and wanted > 0 and is_above(numbers[wanted - 1], number, ledger))
}

// All the words that there are to rank, numbered as `highest_with` numbers them.
internal spec data Field { ledger: Ledger, changes: List<Change> }

spec fn standing_after(change: Change) -> Standing {
  Standing { most: change.most.units(), word: change.word.bytes }
}

internal spec fn Field.standing(self, number: Int) -> Standing {
  if @changes.get(number - @ledger.size()) is some(change) {
    standing_after(change)
  } else {
    standing_of(number, @ledger)
  }
}

// A word that has changed no longer goes by its number in the ledger.
internal spec fn Field.has(self, number: Int) -> Bool {
  0 <= number < @ledger.size() + @changes.size
    and every change in @changes { not is_change_of(change, number) }
}

internal spec fn Field.is_above(self, a: Int, b: Int) -> Bool {
  @standing(a).is_above(@standing(b))
}

internal spec fn Field.has_in_order(self, numbers: [u32]) -> Bool {
  (every number in numbers { @has(number) }) and every later in 0..numbers.size {
    every earlier in 0..later { @is_above(numbers[earlier], numbers[later]) }
  }
}

// These are the `wanted` highest words in order, or all of them if there are fewer.
internal spec fn Field.has_top(self, numbers: [u32], wanted: Int) -> Bool {
  0 < wanted
    and numbers.size <= wanted
    and @has_in_order(numbers)
    and every number in 0..@ledger.size() + @changes.size {
      not @has(number)
        or is_listed(numbers, number)
        or (numbers.size == wanted and @is_above(numbers[wanted - 1], number))
    }
}

spec fn is_change_of(change: Change, number: Int) -> Bool {
  change.number is some(was) and was == number
}
