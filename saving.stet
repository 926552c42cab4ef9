// Saving a board as bytes, and loading it again.
//
// The words go in the opposite order to the leaders. That depends on nothing but their totals and
// spellings, and it leaves a loaded board's common words together in memory, with its highest words
// last, which is where a search for the leaders starts.

part of fading

// Returns the bytes that `load` reads. They're the same for any boards with the same half-life,
// cutoff, latest time and totals.
pub fn Board.save(self) -> List<u8> {
  changes = @backlog.changes(@ledger, @window)
  var numbers = ranking.highest_with(@ledger, changes, @word_count() + 1)
  numbers.reverse()

  var contents = List<u8>()
  records.put_heading(edit contents, Heading {
    half_life: @half_life,
    cutoff: @cutoff,
    latest: @latest,
    word_count: u32(numbers.size),
  })

  for i, number in numbers {
    if numbers.get(i + 16) is some(later) { @ledger.words.cells.prefetch(later) }
    records.put_entry(edit contents, entry_at(number, @ledger, changes))
  }

  envelope.seal(contents)
}

// Returns the board that was saved as these bytes. It refuses any that wouldn't save back the same.
pub fn Board.load(bytes: [u8]) -> Board fails Unloadable {
  var input = cursor.new(envelope.unseal(bytes))
  heading = records.read_heading(edit input)
  var board = Board.new(heading.half_life, heading.cutoff)
  if heading.latest > board.latest { board.advance_to(heading.latest) }

  var last: Entry? = none
  for _ in 0..heading.word_count {
    entry = records.read_entry(edit input, board.period)
    if not entry.total.is_loadable() or board.ledger.has(entry.word) { fail :damaged }
    if last is some(below) and not entry.is_above(below) { fail :damaged }
    board.ledger.add_total(entry.word, entry.total)
    last = entry
  }

  if not input.is_at_end() { fail :damaged }
  board
}

// Returns the word with this number, as a ranking numbers them, and all of its total.
inline fn entry_at(number: u32, ledger: Ledger, changes: [Change]) -> Entry {
  if changes.get(number - ledger.size()) is some(change) {
    return Entry { word: change.word, total: change.total }
  }

  word = ledger.words.spelling(ledger.words.cells[number].key())
  Entry { word, total: ledger.total_at(number) }
}
