// All of a board's words in turn, each with its whole total, including what's in the backlog.
//
// They go in the opposite order to the leaders. That depends on nothing but their totals and
// spellings. It also leaves the common words together in a ledger that they're added to, with the
// highest last, which is where a search for the leaders starts.

part of fading

// The words are numbered as a ranking numbers them.
data Roster { numbers: List<u32>, changes: List<Change> }

fn Board.roster(self) -> Roster {
  changes = @backlog.changes(@ledger, @window)
  var numbers = ranking.highest_with(@ledger, changes, @word_count() + 1)
  numbers.reverse()
  Roster { numbers, changes }
}

inline fn Roster.size(self) -> Size { @numbers.size }

// Returns the word at this place, and starts to load a later one. The ledger is the board's.
inline fn Roster.entry(self, place: Size, ledger: Ledger) -> Entry {
  if @numbers.get(place + 16) is some(later) { ledger.words.cells.prefetch(later) }

  number = @numbers[place]
  if @changes.get(number - ledger.size()) is some(change) {
    return Entry { word: change.word, total: change.total }
  }

  word = ledger.words.spelling(ledger.words.cells[number].key())
  Entry { word, total: ledger.total_at(number) }
}
