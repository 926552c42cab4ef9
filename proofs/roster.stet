// A roster has each of a board's words once.

part of fading

spec fn Board.has_roster(self, roster: Roster) -> Bool {
  opaque
  @has_field(roster.field) and every number in roster.numbers { roster.field.has(number) }
}

spec fn Board.words_of(self, roster: Roster) -> [List<u8>] {
  opaque

  claim result.size == roster.numbers.size

  roster.numbers.map(number => roster.field.standing(number).word)
}

proof fn Board.lists_every_word(self, roster: Roster, ranked: [u32]) {
  (field, words, last) = (roster.field, @words_of(roster), ranked.size - 1)

  require @has_field(field), field.has_top(ranked, @size() + 1), roster.numbers == ranked.reversed()
  require field.changes.count(change => change.number is none) == @backlog.new_words(@ledger)

  claim @has_roster(roster) and @is_listed_by(words)

  field.counts(ranked, @size() + 1)

  prove every place in 0..words.size {
    @standing(words[place]) == field.standing(ranked[last - place])
  } by {
    @has_word_for(ranked[last - place], field)
  }

  prove every later in 0..words.size {
    every earlier in 0..later { @standing(words[later]).is_above(@standing(words[earlier])) }
  }

  prove every word: Text { words.has(word.bytes) or @tally(word).units == Units {} } by {
    field.finds(word)
  }
}
