// Each word's place among all of a board's words.
//
// A better place declares a word ahead, so two words whose bounds overlap have to share one, and so
// does any word that overlaps either. Just counting the words that are certainly ahead of each
// would let a word with wide bounds pass one that scores more.

part of fading

// A place, and how many of the board's words have it. Each of them is truly in some place from
// `number` to `number + shared_by - 1`.
pub data Place { number: Int, shared_by: Int }

// Returns each word's place, in the order that they're given, or none if it was never mentioned. A
// place is one more than the number of words that score more. Words that are equal or too close to
// call share one.
pub fn Board.places(self, words: [Str], now: Moment) -> List<Place?> fails TooEarly {
  claim fails == (now < @latest)
  claim if succeeds {
    result.size == words.size
      and every i, word in words { @is_place_of(result[i], word, locate(now, @half_life)) }
  }

  point = @reading_point(now)

  // No word's place depends on those below it, so the ranking stops at the lowest that's wanted.
  mosts = words.map(word => @total(word).most())
  prove every i, word in words { mosts[i].units() == @tally(word).units.most }
  bar = mosts.filter(most => most != Fixed {}).min() else return List.filled(words.size, none)

  changes = @backlog.changes(@ledger, @window)
  spec field = Field { ledger: @ledger, changes }
  numbers = ranking.down_to(@ledger, changes, bar)
  ahead = count_ahead(numbers, @ledger, changes, point)

  var places = List<Place?>()
  for i, most in mosts {
    invariant places.size == i and every k in 0..i { @is_place_of(places[k], words[k], point) }

    if most == Fixed {} {
      places.push(none)
      continue
    }

    at = ranking.count_above(numbers, @ledger, changes, most)
    proof @finds_level(words[i], at, numbers, bar, field, point)
    proof @gives_place(words[i], ahead[at], at, numbers, bar, field, point)
    places.push(Place { number: Int(ahead[at]) + 1, shared_by: 1 })
  }

  places
}

// Returns how many words have a better place than each word of a ranking.
simd fn count_ahead(numbers: [u32], ledger: Ledger, changes: [Change], now: Point) -> List<u32> {
  spec field = Field { ledger, changes }

  proved require are_changes_to(changes, ledger)
  claim result.size == numbers.size
  claim every at, ahead in result { is_start_for(ahead, at, numbers, field, now) }

  decay = scores.decay_at(now.exponent)
  var counts = List<u32>(), ahead: u32 = 0, lowest = Fixed {}
  counts.reserve_exact(numbers.size)
  for at, number in numbers {
    invariant counts.size == at and ahead == (counts.last() else 0)

    // `lowest` is the least of the lower bounds so far.
    invariant every k in 0..at { lowest.units() <= low_at(k, numbers, field, now) }
    invariant at == 0 or any k in 0..at { lowest.units() == low_at(k, numbers, field, now) }

    if numbers.get(at + 16) is some(later) { ledger.words.cells.prefetch(later) }

    // A new place starts at a word that's certainly behind all of those before it.
    total = ranking.total_of(number, ledger, changes)
    score = scores.decayed_score(total.moved_to(now.period), decay)
    prove score.low.units() == low_at(at, numbers, field, now)
    prove score.high.units() == high_at(at, numbers, field, now)
    prove starts_place(at, numbers, field, now) == (at == 0 or score.high < lowest)
    if score.high < lowest { ahead = u32(at) }
    if at == 0 or score.low < lowest { lowest = score.low }
    prove is_start_for(ahead, at, numbers, field, now)
    counts.push(ahead)
  }

  counts
}

spec fn Board.is_place_of(self, place: Place?, word: Str, now: Point) -> Bool {
  if place is some(found) {
    @tally(word).units.most > 0
      and @has_ahead(found.number - 1, word, now)
      and @has_up_to(found.number - 1 + found.shared_by, word, now)
  } else {
    @tally(word).units.most == 0
  }
}

// The largest front that leaves out the word has this many words.
spec fn Board.has_ahead(self, count: Int, word: Str, now: Point) -> Bool {
  opaque
  (any front: List<Text> {
    @is_front(front, now) and not front.has(word) and front.size == count
  })
    and every front: List<Text> {
      if @is_front(front, now) and not front.has(word) { front.size <= count }
    }
}

// The smallest front that has the word has this many words. If there's none, it's in the last place
// and this is all of the board's words.
spec fn Board.has_up_to(self, count: Int, word: Str, now: Point) -> Bool {
  opaque
  if any front: List<Text> { @is_front_with(front, word, now) } {
    (any front: List<Text> { @is_front_with(front, word, now) and front.size == count })
      and every front: List<Text> {
        if @is_front_with(front, word, now) { front.size >= count }
      }
  } else {
    count == @size()
  }
}

// A lower bound of 0 isn't ahead of anything, not even a word that was never mentioned.
spec fn Board.is_front_with(self, front: [Text], word: Str, now: Point) -> Bool {
  @is_front(front, now) and front.has(word) and every other in front { @tally(other).low(now) > 0 }
}

// A *front* is some different words that are each certainly ahead of every word that isn't one of
// them.
spec fn Board.is_front(self, front: [Text], now: Point) -> Bool {
  opaque
  front.all_distinct(word => word) and every word in front {
    every other: Text {
      front.has(other) or @tally(word).low(now) > @tally(other).high(now)
    }
  }
}
