// All of the words that there are to rank: the ledger, with the changes that are waiting for it.
//
// Each word has a *number*. One that hasn't changed keeps the number that it has in the ledger. One
// that has is numbered by the ledger's size plus its position among the changes, and its old number
// then stands for no word.

part proofs/field

import ./backlog { Backlog, Change, are_changes_to, has_change }
import ./fixed { Fixed }
import ./key { is_word, key_of }
import ./ledger { Ledger, is_listed }
import ./standings { Standing, standing_of }
import ./timeline { Window }
import ./total { Total, Units }

internal type Field {
  internal readonly ledger: read Ledger,
  internal readonly changes: List<Change>,
}
  claim are_changes_to(@changes, @ledger)

internal inline fn Field.new(ledger: Ledger, backlog: Backlog, window: Window) -> Field {
  from ledger

  proved require window.period == ledger.period
  claim identical(result.ledger, ledger) and backlog.is_summed_up_by(result.changes, ledger, window)
  claim result.changes.count(change => change.number is none) == backlog.new_words(ledger)

  Field { ledger, changes: backlog.changes(ledger, window) }
}

// Every number is below this.
internal inline fn Field.number_count(self) -> Int {
  claim result == @size()

  @ledger.size() + @changes.size
}

// Returns the number of the word whose change is at this position.
internal inline fn Field.number_of_change(self, position: Int) -> u32 {
  u32(@ledger.size() + position)
}

inline fn Field.change_at(self, number: u32) -> read Change? {
  @changes.get(number - @ledger.size())
}

// Returns the numbers that the changed words had in the ledger.
internal inline fn Field.old_numbers(self) -> List<u32> {
  @changes.filter_map(change => change.number)
}

// Returns a word's number, or none if it was never mentioned.
internal inline fn Field.find(self, word: Str) -> u32? {
  claim @number_of(word) == if result is some(number) { Int(number) } else { -1 }

  key = key_of(word)
  stored = @ledger.words.find(key, key.hash(), word)
  changed = if stored is none {
    @changes.find_where(change => change.word == word)
  } else {
    @changes.find_where(change => change.number == stored)
  }

  if changed is some(position) { @number_of_change(position) } else { stored }
}

internal inline fn Field.word_at(self, number: u32) -> Text {
  claim result.bytes == @standing(number).word

  @change_at(number)?.word else @ledger.words.spelling(@ledger.words.cells[number].key())
}

internal inline fn Field.total_at(self, number: u32) -> Total {
  claim result.units() == @units(number) and result.most_units() == @most(number)
  claim result.period == @ledger.period

  @change_at(number)?.total else @ledger.total_at(number)
}

internal inline fn Field.most_at(self, number: u32) -> Fixed {
  claim result.units() == @most(number)

  @total_at(number).most()
}
