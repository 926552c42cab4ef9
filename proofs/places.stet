// The places that are read off a ranking are those of the board's words.

part of fading

spec fn low_at(at: Int, numbers: [u32], field: Field, now: Point) -> Int {
  if numbers.get(at) is some(number) { tally_at(number, field).low(now) } else { 0 }
}

// The word at this position is certainly behind all of those before it.
spec fn starts_place(at: Int, numbers: [u32], field: Field, now: Point) -> Bool {
  opaque
  every earlier in 0..at {
    low_at(earlier, numbers, field, now) > high_at(at, numbers, field, now)
  }
}

// The last place to start, up to the position `at`, starts at `first`.
spec fn is_start_for(first: Int, at: Int, numbers: [u32], field: Field, now: Point) -> Bool {
  opaque
  0 <= first <= at
    and starts_place(first, numbers, field, now)
    and every later in first + 1..=at { not starts_place(later, numbers, field, now) }
}

// These are where the places start, among the words before `end`.
spec fn are_starts(starts: [u32], end: Int, numbers: [u32], field: Field, now: Point) -> Bool {
  (starts.size > 0) == (end > 0) and every i, start in starts {
    last = if i + 1 < starts.size { starts[i + 1] - 1 } else { end - 1 }
    last < end and is_start_for(start, last, numbers, field, now)
  }
}

// The word at this position is noted as being in the place that covers it.
spec fn is_charted(at: Int, numbers: [u32], starts: [u32], by_number: [u32]) -> Bool {
  numbers.get(at) is some(number)
    and by_number.get(number) is some(i)
    and i < starts.size
    and starts[i] <= at
    and (i + 1 == starts.size or at < starts[i + 1])
}

spec fn has_faded(numbers: [u32], field: Field, now: Point) -> Bool {
  any at in 0..numbers.size { low_at(at, numbers, field, now) == 0 }
}

spec fn Chart.is_of(self, numbers: [u32], word_count: Int, field: Field, now: Point) -> Bool {
  end = @starts.last() else return false
  starts = @starts[..@starts.size - 1]
  are_starts(starts, numbers.size, numbers, field, now)
    and (every at in 0..numbers.size { is_charted(at, numbers, starts, @by_number) })
    and (numbers.size == 0
      or end == if has_faded(numbers, field, now) { word_count } else { numbers.size })
}

// A word that has a total has its number, and that total is no lower than `lowest`.
spec fn is_number_of(found: u32?, word: Str, lowest: Fixed, field: Field) -> Bool {
  number = field.number_of(word)
  if found is some(given) {
    given == number and field.most(number) >= lowest.units() > 0
  } else {
    number < 0 or field.most(number) == 0
  }
}

// The words that reach the bar are certainly ahead of the rest, unless one has a lower bound of 0.
spec fn splits_no_place(bar: Fixed, field: Field, now: Point) -> Bool {
  opaque
  (any number in 0..field.size() {
    cuts.reaches(number, bar.units(), field) and tally_at(number, field).low(now) == 0
  })
    or every above in 0..field.size() {
      every below in 0..field.size() {
        if cuts.reaches(above, bar.units(), field) and field.most(below) < bar.units() {
          tally_at(above, field).low(now) > tally_at(below, field).high(now)
        }
      }
    }
}

proof fn cuts_between_places(cut: Cut, field: Field, now: Point) {
  period = field.ledger.period
  (least, next) = (sums.exactly(cut.least), sums.exactly(cut.next))
  low = scores.low_units(least, period, now)

  require cuts.has_edges_of(cut, field), period <= now.period
  require low <= 0 or low > scores.high_units(next, period, now)

  claim splits_no_place(cut.bar, field, now)

  scores.low_is_at_most_high(least, period, now)
  prove every above in 0..field.size() {
    not cuts.reaches(above, cut.bar.units(), field) or tally_at(above, field).low(now) >= low
  } by {
    if cuts.reaches(above, cut.bar.units(), field) {
      scores.low_keeps_order(least, field.units(above), period, now)
    }
  }

  prove every below in 0..field.size() {
    field.most(below) >= cut.bar.units()
      or tally_at(below, field).high(now) <= scores.high_units(next, period, now)
  } by {
    if field.most(below) < cut.bar.units() {
      scores.high_keeps_order(field.units(below), next, period, now)
    }
  }
}

spec fn Board.has_ranking(self, numbers: [u32], bar: Fixed, field: Field, now: Point) -> Bool {
  @has_field(field)
    and cuts.has_down_to(numbers, bar.units(), field)
    and bar.units() > 0
    and @period <= now.period
}

spec fn word_for(number: Int, field: Field) -> Text {
  opaque
  field.standing(number).word.utf8() else ""
}

proof fn Board.has_word_at(self, at: Int, numbers: [u32], bar: Fixed, field: Field, now: Point) {
  require @has_ranking(numbers, bar, field, now), 0 <= at < numbers.size
  claim @tally(word_for(numbers[at], field)) == tally_at(numbers[at], field)
  claim field.number_of(word_for(numbers[at], field)) == numbers[at]
  claim tally_at(numbers[at], field).units.most == field.most(numbers[at]) >= bar.units()

  @has_word_for(numbers[at], field)
}

// A word is either before this position, or no higher than the one that's there.
proof fn Board.is_before_or_below(
  self,
  word: Text,
  at: Int,
  numbers: [u32],
  bar: Fixed,
  field: Field,
  now: Point,
) {
  require @has_ranking(numbers, bar, field, now), 0 <= at < numbers.size
  claim (any earlier in 0..at { word_for(numbers[earlier], field) == word })
    or @tally(word).high(now) <= high_at(at, numbers, field, now)

  number = field.number_of(word)
  @has_number_for(word, field)
  @has_word_at(at, numbers, bar, field, now)
  if numbers.find_where(next => next == number) is some(found) {
    prove word_for(numbers[found], field) == word
    prove found <= at or field.most(numbers[found]) <= field.most(numbers[at])
  } else if number >= 0 {
    prove not cuts.reaches(number, bar.units(), field)
  }

  if @tally(word).units.most <= field.most(numbers[at]) {
    scores.high_keeps_order(@tally(word).units, field.units(numbers[at]), @period, now)
  }
}

// The words before the start of a place are a front.
proof fn Board.has_front_before(
  self,
  at: Int,
  numbers: [u32],
  bar: Fixed,
  field: Field,
  now: Point,
) {
  front = numbers[..at].map(number => word_for(number, field))

  require @has_ranking(numbers, bar, field, now), 0 <= at < numbers.size
  require starts_place(at, numbers, field, now)

  claim @is_front(front, now)

  prove every k in 0..at {
    field.number_of(front[k]) == numbers[k]
      and @tally(front[k]).low(now) > high_at(at, numbers, field, now)
  } by {
    @has_word_at(k, numbers, bar, field, now)
  }

  prove every other: Text {
    front.has(other) or @tally(other).high(now) <= high_at(at, numbers, field, now)
  } by {
    @is_before_or_below(other, at, numbers, bar, field, now)
  }
}

// The first word that a front leaves out starts a place.
proof fn Board.starts_after_front(
  self,
  front: [Text],
  at: Int,
  numbers: [u32],
  bar: Fixed,
  field: Field,
  now: Point,
) {
  require @has_ranking(numbers, bar, field, now), 0 <= at < numbers.size, @is_front(front, now)
  require every k in 0..at { front.has(word_for(numbers[k], field)) }
  require not front.has(word_for(numbers[at], field))
  claim starts_place(at, numbers, field, now)

  @has_word_at(at, numbers, bar, field, now)
  prove every word in front { @tally(word).low(now) > high_at(at, numbers, field, now) }
  prove every k in 0..at {
    low_at(k, numbers, field, now) > high_at(at, numbers, field, now)
  } by {
    @has_word_at(k, numbers, bar, field, now)
  }
}

// A front that leaves out the word at `at` ends no later than where that word's place starts.
proof fn Board.has_no_larger_front(
  self,
  front: [Text],
  first: Int,
  at: Int,
  numbers: [u32],
  bar: Fixed,
  field: Field,
  now: Point,
) {
  require @has_ranking(numbers, bar, field, now), 0 <= at < numbers.size
  require is_start_for(first, at, numbers, field, now)
  require @is_front(front, now), not front.has(word_for(numbers[at], field))
  claim front.size <= first

  // It ends at the first word that it leaves out.
  words = numbers.map(number => word_for(number, field))
  if words.find_where(word => not front.has(word)) is some(end) {
    @has_word_at(end, numbers, bar, field, now)
    prove every word in front { @tally(word).low(now) > high_at(end, numbers, field, now) }

    @starts_after_front(front, end, numbers, bar, field, now)
    prove every word in front { words[..end].has(word) } by {
      @is_before_or_below(word, end, numbers, bar, field, now)
      @has_bounds_in_order(word, now)
    }

    pigeonhole(front, word => word, words[..end])
  }
}

proof fn Board.has_bounds_in_order(self, word: Text, now: Point) {
  require @period <= now.period
  claim 0 <= @tally(word).low(now) <= @tally(word).high(now)

  @ledger.has_units_in_order(@ledger.words.catalog().number_of(word))
  @backlog.has_units_in_order(word, @window)
  scores.low_is_at_most_high(@tally(word).units, @period, now)
}

proof fn Board.gives_place(
  self,
  word: Text,
  first: Int,
  at: Int,
  numbers: [u32],
  bar: Fixed,
  field: Field,
  now: Point,
) {
  require @has_ranking(numbers, bar, field, now), 0 <= at < numbers.size
  require field.most(numbers[at]) == @tally(word).units.most
  require is_start_for(first, at, numbers, field, now)
  claim @has_ahead(first, word, now)

  level = word_for(numbers[at], field)
  @has_word_at(at, numbers, bar, field, now)
  prove @tally(level).high(now) == @tally(word).high(now)
  @has_bounds_in_order(word, now)

  ahead = numbers[..first].map(number => word_for(number, field))
  @has_front_before(first, numbers, bar, field, now)
  prove every k in 0..first { ahead[k] != level } by { @has_word_at(k, numbers, bar, field, now) }
  prove @is_front(ahead, now) and not ahead.has(word) and ahead.size == first
  prove every front: List<Text> {
    if @is_front(front, now) and not front.has(word) { front.size <= first }
  } by {
    @has_no_larger_front(front, first, at, numbers, bar, field, now)
  }
}

// A front that has the word at `at` has every word up to the end of that word's place.
proof fn Board.has_whole_place(
  self,
  front: [Text],
  first: Int,
  at: Int,
  end: Int,
  numbers: [u32],
  bar: Fixed,
  field: Field,
  now: Point,
) {
  words = numbers[..end].map(number => word_for(number, field))

  require @has_ranking(numbers, bar, field, now), 0 <= first <= at < end <= numbers.size
  require is_start_for(first, end - 1, numbers, field, now)
  require @is_front_with(front, word_for(numbers[at], field), now)

  claim front.size >= end and every k in 0..end { low_at(k, numbers, field, now) > 0 }

  // The first word that it left out would come after that one, and would start a place.
  if words.find_where(word => not front.has(word)) is some(gap) {
    prove every k in 0..gap { front.has(word_for(numbers[k], field)) } by {
      prove front.has(words[k])
    }

    @starts_after_front(front, gap, numbers, bar, field, now)
    if gap < at { @has_higher_word(front, gap, at, numbers, bar, field, now) }
  }

  prove every k in 0..end { front.has(words[k]) }
  prove every k in 0..end {
    field.number_of(words[k]) == numbers[k] and low_at(k, numbers, field, now) > 0
  } by {
    @has_word_at(k, numbers, bar, field, now)
  }

  pigeonhole(words, other => other, front)
}

// A front that has a word has those that are before it in the ranking.
proof fn Board.has_higher_word(
  self,
  front: [Text],
  earlier: Int,
  at: Int,
  numbers: [u32],
  bar: Fixed,
  field: Field,
  now: Point,
) {
  require @has_ranking(numbers, bar, field, now), 0 <= earlier < at < numbers.size
  require @is_front(front, now), front.has(word_for(numbers[at], field))
  claim front.has(word_for(numbers[earlier], field))

  @has_word_at(earlier, numbers, bar, field, now)
  @has_word_at(at, numbers, bar, field, now)
  @has_bounds_in_order(word_for(numbers[at], field), now)
  scores.high_keeps_order(field.units(numbers[at]), field.units(numbers[earlier]), @period, now)
}

// A ranking that splits no place is a front, unless one of its words has faded.
proof fn Board.has_front_of_all(self, numbers: [u32], bar: Fixed, field: Field, now: Point) {
  front = numbers.map(number => word_for(number, field))

  require @has_ranking(numbers, bar, field, now), splits_no_place(bar, field, now)
  require not has_faded(numbers, field, now)

  claim @is_front(front, now) and every word in front { @tally(word).low(now) > 0 }

  prove every k in 0..numbers.size {
    field.number_of(front[k]) == numbers[k]
      and @tally(front[k]).low(now) == low_at(k, numbers, field, now) > 0
  } by {
    @has_word_at(k, numbers, bar, field, now)
    @has_bounds_in_order(front[k], now)
  }

  prove every number in 0..field.size() {
    not cuts.reaches(number, bar.units(), field) or tally_at(number, field).low(now) > 0
  }

  prove every k in 0..numbers.size {
    every other: Text {
      front.has(other) or @tally(front[k]).low(now) > @tally(other).high(now)
    }
  } by {
    number = field.number_of(other)
    @has_number_for(other, field)
    if numbers.find_where(next => next == number) is some(found) {
      prove front[found] == other
    } else if number >= 0 {
      prove not cuts.reaches(number, bar.units(), field)
      prove field.most(number) < bar.units()
    }
  }
}

// The place that covers the word at `at` goes from `first` to `end` in the ranking.
proof fn Board.gives_end(
  self,
  first: Int,
  at: Int,
  end: Int,
  numbers: [u32],
  bar: Fixed,
  field: Field,
  now: Point,
) {
  word = word_for(numbers[at], field)
  is_last = end == numbers.size and has_faded(numbers, field, now)

  require @has_ranking(numbers, bar, field, now), 0 <= first <= at < end <= numbers.size
  require splits_no_place(bar, field, now), is_start_for(first, end - 1, numbers, field, now)
  require end == numbers.size or starts_place(end, numbers, field, now)

  claim @has_up_to(if is_last { @size() } else { end }, word, now)

  prove every front: List<Text> {
    if @is_front_with(front, word, now) { front.size >= end and not is_last }
  } by {
    @has_whole_place(front, first, at, end, numbers, bar, field, now)
  }

  if not is_last {
    front = numbers[..end].map(number => word_for(number, field))
    if end == numbers.size {
      @has_front_of_all(numbers, bar, field, now)
      prove numbers[..end] == numbers
    } else {
      @has_front_before(end, numbers, bar, field, now)
      @has_word_at(end, numbers, bar, field, now)
      @has_bounds_in_order(word_for(numbers[end], field), now)
      prove every k in 0..end { @tally(front[k]).low(now) > 0 } by {
        @has_word_at(k, numbers, bar, field, now)
      }
    }

    prove @is_front_with(front, word, now) and front.size == end
  }
}

proof fn Board.reads_chart(
  self,
  place: Place,
  word: Text,
  chart: Chart,
  numbers: [u32],
  bar: Fixed,
  field: Field,
  now: Point,
) {
  number = field.number_of(word)

  require @has_ranking(numbers, bar, field, now), splits_no_place(bar, field, now)
  require chart.is_of(numbers, @size(), field, now), @tally(word).units.most >= bar.units()
  require chart.by_number.get(number) is some(i)
    and i + 1 < chart.starts.size
    and place.number == chart.starts[i] + 1
    and place.shared_by == chart.starts[i + 1] - chart.starts[i]

  claim @is_place_of(place, word, now)

  @has_number_for(word, field)
  prove cuts.reaches(number, bar.units(), field) and is_listed(numbers, number)
  if numbers.find_where(next => next == number) is some(at) {
    starts = chart.starts[..chart.starts.size - 1]
    i = chart.by_number[number]
    end = if i + 1 < starts.size { Int(starts[i + 1]) } else { numbers.size }
    prove is_charted(at, numbers, starts, chart.by_number)
    prove word_for(number, field) == word
    @gives_place(word, starts[i], at, numbers, bar, field, now)
    @gives_end(starts[i], at, end, numbers, bar, field, now)
  }
}
