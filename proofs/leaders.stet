// The leaders that are made from a ranking's numbers are the board's highest words.

part of fading

spec fn tally_at(number: Int, field: Field) -> Tally {
  Tally { period: field.ledger.period, units: field.units(number) }
}

// The upper bound of the word at this place, or 0 if there's none.
spec fn high_at(place: Int, numbers: [u32], field: Field, now: Point) -> Int {
  if numbers.get(place) is some(number) { tally_at(number, field).high(now) } else { 0 }
}

spec fn is_described(leader: Leader, number: Int, below: Int, field: Field, now: Point) -> Bool {
  opaque
  leader.word.bytes == field.standing(number).word
    and tally_at(number, field).gives(leader.score, now)
    and leader.is_clear == (leader.score.low.units() > below)
}

spec fn are_described(
  leaders: [Leader],
  end: Int,
  numbers: [u32],
  field: Field,
  now: Point,
) -> Bool {
  every place in 0..min(end, min(leaders.size, numbers.size)) {
    is_described(
      leaders[place],
      numbers[place],
      high_at(place + 1, numbers, field, now),
      field,
      now,
    )
  }
}

spec fn Board.has_field(self, field: Field) -> Bool {
  identical(field.ledger, @ledger) and @backlog.is_summed_up_by(field.changes, @ledger, @window)
}

// A word has the same total in the field as on the board.
proof fn Board.has_number_for(self, word: Str, field: Field) {
  number = field.number_of(word)

  require @has_field(field)

  claim if number < 0 {
    @tally(word).units.most == 0
  } else {
    field.has(number)
      and field.standing(number) == @standing(word)
      and tally_at(number, field) == @tally(word)
  }

  field.finds(word)
}

proof fn Board.has_word_for(self, number: Int, field: Field) {
  word = field.standing(number).word

  require @has_field(field), field.has(number)

  claim is_word(word) and field.number_of(word) == number
  claim field.standing(number) == @standing(word) and tally_at(number, field) == @tally(word)

  field.shows(number)
  field.finds(word)
  if number >= @ledger.size() {
    text_has_text_bytes(field.changes[number - @ledger.size()].word)
  }

  if word.utf8() is some(text) { @has_number_for(text, field) }
}

// A word that isn't listed up to this place is no higher than the one at the next.
proof fn Board.is_further_down(
  self,
  word: Str,
  place: Int,
  numbers: [u32],
  wanted: Int,
  field: Field,
) {
  require @has_field(field),
    field.has_top(numbers, wanted),
    0 <= place < numbers.size,
    place + 1 < wanted
  require every at in 0..=place { field.standing(numbers[at]).word != word.bytes }
  claim @tally(word).units.most == 0
    or (place + 1 < numbers.size
      and field.standing(numbers[place]).is_above(@standing(word))
      and field.standing(numbers[place + 1]).most >= @tally(word).units.most)

  number = field.number_of(word)
  @has_number_for(word, field)
  if numbers.find_where(next => next == number) is some(at) {
    prove at == place + 1 or field.is_above(numbers[place + 1], numbers[at])
  } else if number >= 0 {
    prove field.is_above(numbers[place], numbers[wanted - 1])
  }
}

proof fn Board.describes_leader(
  self,
  place: Int,
  leaders: [Leader],
  numbers: [u32],
  field: Field,
  now: Point,
) {
  require @has_field(field), field.has_top(numbers, leaders.size + 1), @period <= now.period
  require 0 <= place < leaders.size <= numbers.size,
    are_described(leaders, leaders.size, numbers, field, now)
  claim @is_next_leader(leaders[place], leaders[..place], now)

  (leader, above) = (leaders[place], leaders[..place])
  below = high_at(place + 1, numbers, field, now)
  prove every at in 0..=place { field.standing(numbers[at]) == @standing(leaders[at].word) } by {
    @has_word_for(numbers[at], field)
  }

  @has_word_for(numbers[place], field)
  prove every at in 0..place { @standing(above[at].word).is_above(@standing(leader.word)) }

  if place + 1 < numbers.size { @has_word_for(numbers[place + 1], field) }
  prove below >= 0

  prove every other: Text {
    other == leader.word
      or has_word(above, other)
      or (@tally(other).high(now) <= below
        and (@tally(other).units.most == 0 or @standing(leader.word).is_above(@standing(other))))
  } by {
    if other != leader.word and not has_word(above, other) {
      @is_further_down(other, place, numbers, leaders.size + 1, field)
      if @tally(other).units.most > 0 {
        scores.high_keeps_order(@tally(other).units, field.units(numbers[place + 1]), @period, now)
      }
    }
  }

  // If it isn't clear, the next word is the reason.
  prove place + 1 == numbers.size or any other: Text {
    other != leader.word and not has_word(above, other) and @tally(other).high(now) == below
  } by {
    if place + 1 < numbers.size and field.standing(numbers[place + 1]).word.utf8() is some(next) {
      prove every at in 0..=place { leaders[at].word != next } by {
        prove field.is_above(numbers[at], numbers[place + 1])
      }

      prove next != leader.word and not has_word(above, next) and @tally(next).high(now) == below
    }
  }
}

proof fn Board.describes_leaders(
  self,
  leaders: [Leader],
  numbers: [u32],
  limit: Int,
  field: Field,
  now: Point,
) {
  require @has_field(field), field.has_top(numbers, leaders.size + 1), @period <= now.period
  require leaders.size
    == min(limit, @ledger.size() + field.changes.count(change => change.number is none))
  require are_described(leaders, leaders.size, numbers, field, now)
  claim @is_led_by(leaders, limit, now)

  field.counts(numbers, leaders.size + 1)
  prove every place in 0..leaders.size {
    @is_next_leader(leaders[place], leaders[..place], now)
  } by {
    @describes_leader(place, leaders, numbers, field, now)
  }

  if leaders.size < limit {
    prove every word: Text { has_word(leaders, word) or @tally(word).units.most == 0 } by {
      @has_number_for(word, field)
    }
  }
}
