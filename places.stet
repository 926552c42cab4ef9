// Each word's place among all of a board's words.
//
// A better place declares a word ahead, so two words whose bounds overlap have to share one, and so
// does any word that overlaps either. Just counting the words that are certainly ahead of each
// would let a word with wide bounds pass one that scores more.

part of fading

// A place, and how many of the board's words have it. Each of them is truly in some place from
// `number` to `number + shared_by - 1`.
pub data Place { number: Int, shared_by: Int }

// Returns each word's place, in the order that they're given, or none if it was never mentioned. A
// place's number is one more than the number of words that score more. Words that are equal or too
// close to call share one.
pub fn Board.places(self, words: [Str], now: Moment) -> List<Place?> fails TooEarly {
  claim fails == (now < @latest)
  claim if succeeds {
    result.size == words.size
      and every i, word in words { @is_place_of(result[i], word, locate(now, @half_life)) }
  }

  point = @reading_point(now)

  field = @field()
  (asked, lowest) = find_all(words, field)
  prove every i, word in words {
    if asked[i] is none {
      @tally(word).units.most == 0
    } else {
      @tally(word).units.most >= lowest.units() > 0
    }
  } by {
    @has_number_for(word, field)
  }

  if lowest == Fixed {} { return List.filled(words.size, none) }

  cut = cut_below(lowest, field, point)
  spec bar = cut.bar
  numbers = cuts.down_to(field, cut)
  chart = chart_of(numbers, @word_count(), field, point)
  places =
    asked.map(number => if number is some(found) { some(chart.place_of(found)) } else { none })
  prove every i, word in words { @is_place_of(places[i], word, point) } by {
    if places[i] is some(place) { @reads_chart(place, word, chart, numbers, bar, field, point) }
  }

  places
}

// Returns each word's number, and the lowest of their totals, which is 0 if none was mentioned.
simd fn find_all(words: [Str], field: Field) -> (List<u32?>, Fixed) {
  claim result.0.size == words.size
  claim every i, word in words { is_number_of(result.0[i], word, result.1, field) }

  var numbers = List<u32?>(), lowest = Fixed {}
  for i, word in words {
    // Each word so far has its number, and none with a total is below `lowest`.
    invariant numbers.size == i
      and every k in 0..i { is_number_of(numbers[k], words[k], lowest, field) }

    number = field.find(word)
    most = if number is some(found) { field.most_at(found) } else { Fixed {} }
    numbers.push(if most == Fixed {} { none } else { number })
    if lowest == Fixed {} or Fixed {} < most < lowest { lowest = most }
  }

  (numbers, lowest)
}

// The bars to try, as fractions of the lowest total that's wanted. The first is just below a short
// chain of close calls. The second is below most other chains, and the third is far enough down for
// one whose last words have faded away.
const bar_fractions = [
  U128 { high: u64.max_value() <<% 22 },  // 1 - 2^-42
  U128 { high: 15 << 60 },                // 15/16
  U128 { high: 1 << 40 },                 // 2^-24
]

// Picks the words to rank. No place depends on the words below it, so these needn't go much further
// down than `lowest`, but they can't end partway through a place unless that's known to be the
// last.
fn cut_below(lowest: Fixed, field: Field, now: Point) -> Cut {
  proved require lowest.units() > 0
  claim 0 < result.bar.units() <= lowest.units() and cuts.has_tickets_of(result, field)
  claim splits_no_place(result.bar, field, now)

  for fraction in bar_fractions {
    cut = cuts.cut_at(field, lowest.scaled(fraction))
    above = scores.read_score(Total { period: field.ledger.period, sum: cut.least }, now)
    below = scores.read_score(Total { period: field.ledger.period, sum: cut.next }, now)
    if above.low > below.high or above.low == Fixed {} {
      proof cuts_between_places(cut, field, now)
      return cut
    }
  }

  whole = cuts.cut_at(field, Fixed {})
  proof cuts_between_places(whole, field, now)
  whole
}

// The places of the words of such a cut.
data Chart {
  // Where each place starts in their ranking, and then where the last one ends.
  starts: List<u32>,

  // Which of those places each word is in, by its number.
  by_number: List<u32>,
}

inline fn Chart.place_of(self, number: u32) -> Place {
  at = Int(@by_number[number])
  Place { number: Int(@starts[at]) + 1, shared_by: Int(@starts[at + 1]) - @starts[at] }
}

simd fn chart_of(numbers: [u32], word_count: Size, field: Field, now: Point) -> Chart {
  proved require numbers.all_distinct(number => number)
  claim result.is_of(numbers, word_count, field, now)

  decay = scores.decay_at(now.exponent)
  var starts = List<u32>(), by_number = List.filled(field.number_count(), u32(0))
  var lowest = Fixed {}
  starts.reserve_exact(numbers.size + 1)
  for at, number in numbers {
    invariant are_starts(starts, at, numbers, field, now)
    invariant every k in 0..at { is_charted(k, numbers, starts, by_number) }

    // `lowest` is the least of the lower bounds so far.
    invariant every k in 0..at { lowest.units() <= low_at(k, numbers, field, now) }
    invariant at == 0 or any k in 0..at { lowest.units() == low_at(k, numbers, field, now) }

    field.ledger.prefetch_ahead(steps => numbers.get(at + steps))
    if numbers.get(at + 16) is some(later) { by_number.prefetch(later) }

    // A new place starts at a word that's certainly behind all of those before it.
    total = field.total_at(number)
    score = scores.decayed_score(total.moved_to(now.period), decay)
    prove score.low.units() == low_at(at, numbers, field, now)
    prove score.high.units() == high_at(at, numbers, field, now)
    prove starts_place(at, numbers, field, now) == (at == 0 or score.high < lowest)
    if at == 0 or score.high < lowest { starts.push(u32(at)) }
    if at == 0 or score.low < lowest { lowest = score.low }
    by_number[number] = u32(starts.size - 1)
  }

  // No word is certainly behind a lower bound of 0, so all the rest share that place.
  starts.push(u32(if lowest == Fixed {} { word_count } else { numbers.size }))
  Chart { starts, by_number }
}

spec fn Board.is_place_of(self, place: Place?, word: Str, now: Point) -> Bool {
  if place is some(found) {
    @tally(word).units.most > 0
      and @has_ahead(found.number - 1, word, now)
      and @has_up_to(found.number - 1 + found.shared_by, word, now)
  } else {
    @tally(word).units.most == 0
  }
}

// The largest front that leaves out the word has this many words.
spec fn Board.has_ahead(self, count: Int, word: Str, now: Point) -> Bool {
  opaque
  (any front: List<Text> {
    @is_front(front, now) and not front.has(word) and front.size == count
  })
    and every front: List<Text> {
      if @is_front(front, now) and not front.has(word) { front.size <= count }
    }
}

// The smallest front that has the word has this many words. If there's none, it's in the last place
// and this is all of the board's words.
spec fn Board.has_up_to(self, count: Int, word: Str, now: Point) -> Bool {
  opaque
  if any front: List<Text> { @is_front_with(front, word, now) } {
    (any front: List<Text> { @is_front_with(front, word, now) and front.size == count })
      and every front: List<Text> {
        if @is_front_with(front, word, now) { front.size >= count }
      }
  } else {
    count == @size()
  }
}

// A lower bound of 0 isn't ahead of anything, not even a word that was never mentioned.
spec fn Board.is_front_with(self, front: [Text], word: Str, now: Point) -> Bool {
  @is_front(front, now) and front.has(word) and every other in front { @tally(other).low(now) > 0 }
}

// A *front* is some different words that are each certainly ahead of every word that isn't one of
// them.
spec fn Board.is_front(self, front: [Text], now: Point) -> Bool {
  opaque
  front.all_distinct(word => word) and every word in front {
    every other: Text {
      front.has(other) or @tally(word).low(now) > @tally(other).high(now)
    }
  }
}
