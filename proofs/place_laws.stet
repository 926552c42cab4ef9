// The rules about places. As in laws.stet, each is a function that makes the calls and claims that
// the rule held, and nothing calls them.

part of fading

// A word only has a better place than another if it's certainly ahead, even in separate calls. The
// true scores are within the bounds, so no word has a worse place than one that scores less.
internal fn Board.places_fairly(
  self,
  words: [Str],
  i: Size,
  others: [Str],
  k: Size,
  now: Moment,
) -> Bool {
  require @latest <= now, i < words.size, k < others.size
  claim succeeds and result

  own = @places(words, now)[i]?.number else return true
  theirs = @places(others, now)[k]?.number else return true
  proof if own < theirs {
    @has_better_place(words[i], own - 1, others[k], theirs - 1, locate(now, @half_life))
  }

  own >= theirs or @score(words[i], now).versus(@score(others[k], now)) == :ahead
}

proof fn Board.has_better_place(self, word: Text, fewer: Int, other: Text, more: Int, now: Point) {
  require @has_ahead(fewer, word, now), @has_ahead(more, other, now), fewer < more
  claim @tally(word).low(now) > @tally(other).high(now)

  // The largest front that leaves out the other is too large to leave out the word.
  prove any front: List<Text> {
    @is_front(front, now) and front.has(word) and not front.has(other)
  }
}

// A word has the same place as when it's asked about alone, and has none just if it scores
// exactly 0.
internal fn Board.ignores_other_questions(self, words: [Str], i: Size, now: Moment) -> Bool {
  require @latest <= now, i < words.size
  claim succeeds and result

  (among, alone) = (@places(words, now)[i], @places([words[i]], now)[0])
  score = @score(words[i], now)
  proof {
    point = locate(now, @half_life)
    scores.high_keeps_order(Units {}, @tally(words[i]).units, @period, point)
    prove @is_place_of(among, words[i], point) and @is_place_of(alone, words[i], point)
  }

  among == alone and (among is none) == (score == Score {})
}

// A place is at most one more than the number of words that are certainly ahead. It's exactly that,
// unless a word with a higher upper bound is too close to call.
internal fn Board.counts_words_ahead(self, word: Str, now: Moment, ahead: [Text]) -> Int?
    fails TooEarly {
  spec point = locate(now, @half_life)
  spec high = @tally(word).high(point)

  proved require ahead.all_distinct(other => other), not ahead.has(word)
  proved require every other: Text { ahead.has(other) == (@tally(other).low(point) > high) }
  claim if succeeds and result is some(place) {
    1 <= place <= ahead.size + 1
      and (place == ahead.size + 1
        or any other: Text { @tally(other).low(point) <= high < @tally(other).high(point) })
  }

  place = try @places([word], now)[0]?.number
  proof @has_only_words_ahead(place - 1, word, ahead, point)
  place
}

proof fn Board.has_only_words_ahead(self, count: Int, word: Text, ahead: [Text], now: Point) {
  high = @tally(word).high(now)

  require @has_ahead(count, word, now), ahead.all_distinct(other => other), not ahead.has(word)
  require every other: Text { ahead.has(other) == (@tally(other).low(now) > high) }

  claim 0 <= count <= ahead.size
  claim count == ahead.size
    or any other: Text { @tally(other).low(now) <= high < @tally(other).high(now) }

  prove every front: List<Text> {
    if @is_front(front, now) and not front.has(word) { front.size <= ahead.size }
  } by {
    prove every other in front { ahead.has(other) }
    pigeonhole(front, other => other, ahead)
  }

  if every other: Text { ahead.has(other) or @tally(other).high(now) <= high } {
    prove @is_front(ahead, now)
  }
}

// A word's true place is one of those that its place covers. `better` is the words that truly score
// more, wherever the true scores are within their bounds.
internal fn Board.covers_true_place(self, word: Str, now: Moment, better: [Text]) -> Place?
    fails TooEarly {
  spec point = locate(now, @half_life)

  proved require @may_score_more(better, word, point)
  claim if succeeds and result is some(place) {
    place.number <= better.size + 1 <= place.number + place.shared_by - 1
  }

  place = try @places([word], now)[0]
  roster = @roster()
  proof @has_no_fewer_better(place.number - 1, word, better, point)
  proof @has_no_more_better(place.number - 1 + place.shared_by, word, better, roster, point)
  place
}

// These include each word that's certainly ahead, and none that can't score more.
spec fn Board.may_score_more(self, better: [Text], word: Str, now: Point) -> Bool {
  better.all_distinct(other => other)
    and not better.has(word)
    and (every other: Text {
      better.has(other) or @tally(other).low(now) <= @tally(word).high(now)
    })
    and every other in better { @tally(other).high(now) > @tally(word).low(now) }
}

proof fn Board.has_no_fewer_better(self, count: Int, word: Text, better: [Text], now: Point) {
  require @has_ahead(count, word, now), @may_score_more(better, word, now)
  claim count <= better.size

  prove every front: List<Text> {
    if @is_front(front, now) and not front.has(word) { front.size <= better.size }
  } by {
    pigeonhole(front, other => other, better)
  }
}

proof fn Board.has_no_more_better(
  self,
  count: Int,
  word: Text,
  better: [Text],
  roster: Roster,
  now: Point,
) {
  all = @words_of(roster)

  require @has_up_to(count, word, now), @may_score_more(better, word, now), @period <= now.period
  require @is_listed_by(all), @tally(word).units.most > 0

  claim better.size < count

  both = better + [word]
  @has_bounds_in_order(word, now)
  pigeonhole(both, other => other.bytes, all)
  prove every front: List<Text> {
    if @is_front_with(front, word, now) { better.size < front.size }
  } by {
    pigeonhole(both, other => other, front)
  }
}

// Ask about all of the board's words, and just as many have a word's place as that place says.
internal fn Board.counts_sharers(self, words: [Str], i: Size, all: [Str], now: Moment) -> Bool {
  require @latest <= now, i < words.size
  proved require all.all_distinct(word => word), all.size == @size()
  proved require every word: Text { all.has(word) == (@tally(word).units.most > 0) }
  claim succeeds and result

  own = @places(words, now)[i] else return true
  places = @places(all, now)
  proof @has_sharers(own, words[i], places, all, locate(now, @half_life))
  places.count(place => place?.number == own.number) == own.shared_by
}

// These are the places of all of the board's words.
spec fn Board.are_all_places(self, places: [Place?], all: [Text], now: Point) -> Bool {
  @period <= now.period
    and all.all_distinct(word => word)
    and places.size == all.size
    and (every word: Text { all.has(word) == (@tally(word).units.most > 0) })
    and every i, word in all { @is_place_of(places[i], word, now) }
}

spec fn is_within_first(count: Int, place: Place?) -> Bool {
  place is some(found) and found.number <= count
}

proof fn Board.has_sharers(
  self,
  own: Place,
  word: Text,
  places: [Place?],
  all: [Text],
  now: Point,
) {
  (ahead, end) = (own.number - 1, own.number - 1 + own.shared_by)

  require @is_place_of(own, word, now), @are_all_places(places, all, now), all.size == @size()

  claim places.count(place => place?.number == own.number) == own.shared_by

  // The words up to either end of the place are a front, unless it's the last.
  prove every front: List<Text> {
    if @is_front(front, now) and (not front.has(word) or @is_front_with(front, word, now)) {
      places.count(place => is_within_first(front.size, place)) == front.size
    }
  } by {
    @has_clear_front(front, word, now)
    @counts_front(front, places, all, now)
  }

  prove places.count(place => is_within_first(ahead, place)) == ahead

  // No other place starts between those ends.
  prove every i in 0..places.size {
    places[i] is some(place)
      and (place.number <= own.number
        or (place.number > end and any front: List<Text> { @is_front_with(front, word, now) }))
  } by {
    if places[i] is some(place) {
      @skips_sharers(word, ahead, end, all[i], place.number - 1, now)
    }
  }

  if any front: List<Text> { @is_front_with(front, word, now) } {
    prove places.count(place => is_within_first(end, place)) == end
    prove ahead < end by {
      prove every front: List<Text> {
        if @is_front_with(front, word, now) { ahead < front.size }
      } by {
        @is_in_front(front, word, ahead, now)
      }
    }

    // The sharers are the words up to the end of the place, less those that are ahead of it.
    counts_place(own.number, end, places)
  } else {
    counts_place(own.number, own.number, places)
  }
}

proof fn counts_place(number: Int, end: Int, places: [Place?]) {
  require number <= end
  require every place in places {
    is_within_first(number, place) == is_within_first(end, place)
  }

  claim places.count(place => place?.number == number)
    == places.count(place => is_within_first(end, place))
      - places.count(place => is_within_first(number - 1, place))
}

proof fn Board.has_clear_front(self, front: [Text], word: Text, now: Point) {
  require @is_front(front, now), @period <= now.period
  claim front.has(word) or every other in front { @tally(other).low(now) > 0 }

  @has_bounds_in_order(word, now)
}

// A worse place than a word's comes after all of those that share the word's.
proof fn Board.skips_sharers(
  self,
  word: Text,
  ahead: Int,
  end: Int,
  other: Text,
  more: Int,
  now: Point,
) {
  require @has_ahead(ahead, word, now), @has_up_to(end, word, now), @has_ahead(more, other, now)
  require @period <= now.period
  claim more <= ahead
    or (more >= end and any front: List<Text> { @is_front_with(front, word, now) })

  prove every front: List<Text> {
    if @is_front(front, now) and not front.has(other) and front.size > ahead {
      @is_front_with(front, word, now)
    }
  } by {
    @has_clear_front(front, other, now)
  }
}

// A front has just the words whose places are within it.
proof fn Board.is_in_front(self, front: [Text], word: Text, ahead: Int, now: Point) {
  require @is_front(front, now), @has_ahead(ahead, word, now), @period <= now.period
  claim front.has(word) == (ahead < front.size)

  prove every smaller: List<Text> {
    if @is_front(smaller, now) and not smaller.has(word) and front.has(word) {
      smaller.size < front.size
    }
  } by {
    @fronts_nest(smaller, front, word, now)
  }
}

proof fn Board.fronts_nest(self, smaller: [Text], larger: [Text], word: Text, now: Point) {
  require @is_front(smaller, now), @is_front(larger, now), @period <= now.period
  require larger.has(word), not smaller.has(word)
  claim smaller.size < larger.size

  prove every other in smaller { larger.has(other) } by { @has_bounds_in_order(other, now) }

  pigeonhole(smaller + [word], other => other, larger)
}

proof fn Board.counts_front(self, front: [Text], places: [Place?], all: [Text], now: Point) {
  require @is_front(front, now), @are_all_places(places, all, now)
  require every word in front { @tally(word).low(now) > 0 }
  claim places.count(place => is_within_first(front.size, place)) == front.size

  prove every word in front { all.has(word) } by { @has_bounds_in_order(word, now) }
  prove every i, word in all { front.has(word) == is_within_first(front.size, places[i]) } by {
    if places[i] is some(place) { @is_in_front(front, word, place.number - 1, now) }
  }

  found = all.filter(word => front.has(word))
  pigeonhole(front, word => word, found)
  pigeonhole(found, word => word, front)
}
