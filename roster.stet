// All of a board's words in turn, each with its whole total, including what's in the backlog.
//
// They go in the opposite order to the leaders. That depends on nothing but their totals and
// spellings. It also leaves the common words together in a ledger that they're added to, with the
// highest last, which is where a search for the leaders starts.

part of fading

data Roster { numbers: List<u32>, field: Field }

fn Board.roster(self) -> Roster {
  claim @has_roster(result) and @is_listed_by(@words_of(result))

  field = @field()
  var numbers = ranking.highest(field, @word_count() + 1)
  spec ranked = numbers
  numbers.reverse()
  proof @lists_every_word(Roster { numbers, field }, ranked)
  Roster { numbers, field }
}

inline fn Roster.size(self) -> Size { @numbers.size }

// Returns the word at this place, and starts to load a later one.
inline fn Board.entry(self, roster: Roster, place: Size) -> Entry {
  proved require @has_roster(roster), place < roster.size()
  claim result.word.bytes == @words_of(roster)[place] and @has_entry(result)

  if roster.numbers.get(place + 16) is some(later) { @ledger.words.cells.prefetch(later) }

  number = roster.numbers[place]
  proof @has_word_for(number, roster.field)
  Entry { word: roster.field.word_at(number), total: roster.field.total_at(number) }
}

// Adds an entry's total to its word's. It may be from before the landmark.
inline fn Board.add_entry(edit self, entry: Entry) {
  claim @has_added(old self, entry)

  @ledger.add_total(entry.word, entry.total)
}

spec fn Board.has_added(self, before: Board, entry: Entry) -> Bool {
  gain = entry.total.units().after(@period - entry.total.period)
  identical(self, Board { ..before, ledger: @ledger })
    and @ledger.size() == before.ledger.size() + Int(not before.ledger.stores(entry.word))
    and (every word: Text {
      @ledger.stores(word) == (before.ledger.stores(word) or word == entry.word)
    })
    and every word: Text {
      @tally(word).units
        == before.tally(word).units.plus(if word == entry.word { gain } else { Units {} })
    }
}

spec fn Board.has_entry(self, entry: Entry) -> Bool {
  entry.total.period == @period and entry.total.units() == @tally(entry.word).units
}

// These are all of the board's words, from the lowest to the highest.
spec fn Board.is_listed_by(self, words: [List<u8>]) -> Bool {
  words.size == @size()
    and (every later in 0..words.size {
      every earlier in 0..later { @standing(words[later]).is_above(@standing(words[earlier])) }
    })
    and every word: Text { words.has(word.bytes) or @tally(word).units == Units {} }
}
