// Each word's place among all of a board's words.
//
// A better place declares a word ahead, so two words whose bounds overlap have to share one, and so
// does any word that overlaps either. Just counting the words that are certainly ahead of each
// would let a word with wide bounds pass one that scores more.

part of fading

// Returns each word's place, in the order that they're given, or none if it was never mentioned. A
// place is one more than the number of words that score more. Words that are equal or too close to
// call share one.
pub fn Board.places(self, words: [Str], now: Moment) -> List<Int?> fails TooEarly {
  point = @reading_point(now)

  // No word's place depends on those below it, so the ranking stops at the lowest that's wanted.
  mosts = words.map(word => @total(word).most())
  bar = mosts.filter(most => most != Fixed {}).min() else return List.filled(words.size, none)

  changes = @backlog.changes(@ledger, @window)
  numbers = ranking.down_to(@ledger, changes, bar)
  ahead = count_ahead(numbers, @ledger, changes, point)
  mosts.map(most => {
    if most == Fixed {} { return none }
    Int(ahead[ranking.count_above(numbers, @ledger, changes, most)]) + 1
  })
}

// Returns how many words have a better place than each word of a ranking.
simd fn count_ahead(numbers: [u32], ledger: Ledger, changes: [Change], now: Point) -> List<u32> {
  decay = scores.decay_at(now.exponent)
  var counts = List<u32>(), ahead: u32 = 0, lowest = Fixed {}
  counts.reserve_exact(numbers.size)
  for at, number in numbers {
    if numbers.get(at + 16) is some(later) { ledger.words.cells.prefetch(later) }

    // A new place starts at a word that's certainly behind all of those before it.
    total = ranking.total_of(number, ledger, changes)
    score = scores.decayed_score(total.moved_to(now.period), decay)
    if score.high < lowest { ahead = u32(at) }
    if at == 0 or score.low < lowest { lowest = score.low }
    counts.push(ahead)
  }

  counts
}
