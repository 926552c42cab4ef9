// What it means for a ranking of the ledger's words to be right. Only the proofs use this.

import ./ledger { Ledger, is_listed }

// Where a word stands in a ranking: by its upper bound, and then by its spelling.
internal spec data Standing { most: Int, word: List<u8> }

internal spec fn Standing.is_above(self, other: Standing) -> Bool {
  @most > other.most or (@most == other.most and @word < other.word)
}

internal spec fn standing_of(number: Int, ledger: Ledger) -> Standing {
  opaque
  Standing { most: ledger.units_at(number).most, word: ledger.words.catalog().word(number) }
}

internal spec fn is_above(a: Int, b: Int, ledger: Ledger) -> Bool {
  standing_of(a, ledger).is_above(standing_of(b, ledger))
}

internal spec fn is_ranked(numbers: [u32], ledger: Ledger) -> Bool {
  every later in 0..numbers.size {
    every earlier in 0..later { is_above(numbers[earlier], numbers[later], ledger) }
  }
}

internal spec fn is_top(numbers: [u32], wanted: Int, ledger: Ledger) -> Bool {
  numbers.size <= wanted
    and is_ranked(numbers, ledger)
    and every number in numbers { number < ledger.size() }
}

// The word is on the list, or else the list is full and it's below the last one there.
internal spec fn accounts_for(numbers: [u32], wanted: Int, number: Int, ledger: Ledger) -> Bool {
  is_listed(numbers, number)
    or (numbers.size == wanted and wanted > 0 and is_above(numbers[wanted - 1], number, ledger))
}
