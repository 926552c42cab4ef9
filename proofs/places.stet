// The places that are read off a ranking are those of the board's words.

part of fading

spec fn low_at(at: Int, numbers: [u32], field: Field, now: Point) -> Int {
  if numbers.get(at) is some(number) { tally_at(number, field).low(now) } else { 0 }
}

// The word at this position is certainly behind all of those before it.
spec fn starts_place(at: Int, numbers: [u32], field: Field, now: Point) -> Bool {
  opaque
  every earlier in 0..at {
    low_at(earlier, numbers, field, now) > high_at(at, numbers, field, now)
  }
}

// The last place to start, up to the position `at`, starts at `first`.
spec fn is_start_for(first: Int, at: Int, numbers: [u32], field: Field, now: Point) -> Bool {
  opaque
  0 <= first <= at
    and starts_place(first, numbers, field, now)
    and every later in first + 1..=at { not starts_place(later, numbers, field, now) }
}

spec fn Board.has_ranking(self, numbers: [u32], bar: Fixed, field: Field, now: Point) -> Bool {
  @has_field(field)
    and field.has_down_to(numbers, bar.units())
    and bar.units() > 0
    and @period <= now.period
}

spec fn word_for(number: Int, field: Field) -> Text {
  opaque
  field.standing(number).word.utf8() else ""
}

proof fn Board.has_word_at(self, at: Int, numbers: [u32], bar: Fixed, field: Field, now: Point) {
  require @has_ranking(numbers, bar, field, now), 0 <= at < numbers.size
  claim @tally(word_for(numbers[at], field)) == tally_at(numbers[at], field)
  claim field.number_of(word_for(numbers[at], field)) == numbers[at]
  claim tally_at(numbers[at], field).units.most == field.most(numbers[at]) >= bar.units()

  @has_word_for(numbers[at], field)
}

// A word is either before this position, or no higher than the one that's there.
proof fn Board.is_before_or_below(
  self,
  word: Text,
  at: Int,
  numbers: [u32],
  bar: Fixed,
  field: Field,
  now: Point,
) {
  require @has_ranking(numbers, bar, field, now), 0 <= at < numbers.size
  claim (any earlier in 0..at { word_for(numbers[earlier], field) == word })
    or @tally(word).high(now) <= high_at(at, numbers, field, now)

  number = field.number_of(word)
  @has_number_for(word, field)
  @has_word_at(at, numbers, bar, field, now)
  if numbers.find_where(next => next == number) is some(found) {
    prove word_for(numbers[found], field) == word
    prove found <= at or field.most(numbers[found]) <= field.most(numbers[at])
  } else if number >= 0 {
    prove not field.reaches(number, bar.units())
  }

  if @tally(word).units.most <= field.most(numbers[at]) {
    scores.high_keeps_order(@tally(word).units, field.units(numbers[at]), @period, now)
  }
}

// The words before the start of a place are a front.
proof fn Board.has_front_before(
  self,
  at: Int,
  numbers: [u32],
  bar: Fixed,
  field: Field,
  now: Point,
) {
  front = numbers[..at].map(number => word_for(number, field))

  require @has_ranking(numbers, bar, field, now), 0 <= at < numbers.size
  require starts_place(at, numbers, field, now)

  claim @is_front(front, now)

  prove every k in 0..at {
    field.number_of(front[k]) == numbers[k]
      and @tally(front[k]).low(now) > high_at(at, numbers, field, now)
  } by {
    @has_word_at(k, numbers, bar, field, now)
  }

  prove every other: Text {
    front.has(other) or @tally(other).high(now) <= high_at(at, numbers, field, now)
  } by {
    @is_before_or_below(other, at, numbers, bar, field, now)
  }
}

// A front that leaves out the word at `at` ends no later than where that word's place starts.
proof fn Board.has_no_larger_front(
  self,
  front: [Text],
  first: Int,
  at: Int,
  numbers: [u32],
  bar: Fixed,
  field: Field,
  now: Point,
) {
  require @has_ranking(numbers, bar, field, now), 0 <= at < numbers.size
  require is_start_for(first, at, numbers, field, now)
  require @is_front(front, now), not front.has(word_for(numbers[at], field))
  claim front.size <= first

  // It ends at the first word that it leaves out, which then starts a place.
  words = numbers.map(number => word_for(number, field))
  prove not front.has(words[at])
  if words.find_where(word => not front.has(word)) is some(end) {
    @has_word_at(end, numbers, bar, field, now)
    prove every word in front { @tally(word).low(now) > high_at(end, numbers, field, now) }
    prove every k in 0..end {
      low_at(k, numbers, field, now) > high_at(end, numbers, field, now)
    } by {
      @has_word_at(k, numbers, bar, field, now)
      prove front.has(words[k])
    }

    prove starts_place(end, numbers, field, now)
    prove end <= first
    prove every word in front { words[..end].has(word) } by {
      @is_before_or_below(word, end, numbers, bar, field, now)
      @has_bounds_in_order(word, now)
    }

    pigeonhole(front, word => word, words[..end])
  }
}

proof fn Board.has_bounds_in_order(self, word: Text, now: Point) {
  require @period <= now.period
  claim 0 <= @tally(word).low(now) <= @tally(word).high(now)

  @ledger.has_units_in_order(@ledger.words.catalog().number_of(word))
  @backlog.has_units_in_order(word, @window)
  unfold @ledger.units_of(word)
  scores.low_is_at_most_high(@tally(word).units, @period, now)
}

// A search for a word's total ends at a word that has the same.
proof fn Board.finds_level(
  self,
  word: Text,
  at: Int,
  numbers: [u32],
  bar: Fixed,
  field: Field,
  now: Point,
) {
  most = @tally(word).units.most

  require @has_ranking(numbers, bar, field, now), most >= bar.units(), 0 <= at <= numbers.size
  require at == 0 or field.most(numbers[at - 1]) > most
  require at == numbers.size or field.most(numbers[at]) <= most

  claim at < numbers.size and field.most(numbers[at]) == most

  number = field.number_of(word)
  @has_number_for(word, field)
  prove field.most(number) == most and field.reaches(number, bar.units())
  prove any k in 0..numbers.size { numbers[k] == number }
}

proof fn Board.gives_place(
  self,
  word: Text,
  first: Int,
  at: Int,
  numbers: [u32],
  bar: Fixed,
  field: Field,
  now: Point,
) {
  require @has_ranking(numbers, bar, field, now), 0 <= at < numbers.size
  require field.most(numbers[at]) == @tally(word).units.most
  require is_start_for(first, at, numbers, field, now)
  claim @has_ahead(first, word, now)

  level = word_for(numbers[at], field)
  @has_word_at(at, numbers, bar, field, now)
  prove @tally(level).high(now) == @tally(word).high(now)
  @has_bounds_in_order(word, now)

  ahead = numbers[..first].map(number => word_for(number, field))
  @has_front_before(first, numbers, bar, field, now)
  prove every k in 0..first { ahead[k] != level } by { @has_word_at(k, numbers, bar, field, now) }
  prove @is_front(ahead, now) and not ahead.has(word) and ahead.size == first
  prove every front: List<Text> {
    if @is_front(front, now) and not front.has(word) { front.size <= first }
  } by {
    @has_no_larger_front(front, first, at, numbers, bar, field, now)
  }
}
