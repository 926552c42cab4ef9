// Saving a board as bytes, and loading it again.

part of fading

// Returns the bytes that `load` reads. They're the same for any boards with the same half-life,
// cutoff, latest time and totals.
pub fn Board.save(self) -> List<u8> {
  roster = @roster()
  var contents = List<u8>()
  records.put_heading(edit contents, Heading {
    half_life: @half_life,
    cutoff: @cutoff,
    latest: @latest,
    word_count: u32(roster.size()),
  })

  for place in 0..roster.size() { records.put_entry(edit contents, @entry(roster, place)) }

  envelope.seal(contents)
}

// Returns the board that was saved as these bytes. It refuses any that wouldn't save back the same.
pub fn Board.load(bytes: [u8]) -> Board fails Unloadable {
  var input = cursor.new(envelope.unseal(bytes))
  heading = records.read_heading(edit input)
  var board = Board.new(heading.half_life, heading.cutoff)
  if heading.latest > board.latest { board.advance_to(heading.latest) }

  var last: Entry? = none
  for _ in 0..heading.word_count {
    entry = records.read_entry(edit input, board.period)
    if not entry.total.is_loadable() or board.ledger.has(entry.word) { fail :damaged }
    if last is some(below) and not entry.is_above(below) { fail :damaged }
    board.ledger.add_total(entry.word, entry.total)
    last = entry
  }

  if not input.is_at_end() { fail :damaged }
  board
}
