// The rules about places. As in laws.stet, each is a function that makes the calls and claims that
// the rule held, and nothing calls them.

part of fading

// A word only has a better place than another if it's certainly ahead, even in separate calls. The
// true scores are within the bounds, so no word has a worse place than one that scores less.
internal fn Board.places_fairly(
  self,
  words: [Str],
  i: Size,
  others: [Str],
  k: Size,
  now: Moment,
) -> Bool {
  require @latest <= now, i < words.size, k < others.size
  claim succeeds and result

  own = @places(words, now)[i]?.number else return true
  theirs = @places(others, now)[k]?.number else return true
  proof if own < theirs {
    @has_better_place(words[i], own - 1, others[k], theirs - 1, locate(now, @half_life))
  }

  own >= theirs or @score(words[i], now).versus(@score(others[k], now)) == :ahead
}

proof fn Board.has_better_place(self, word: Text, fewer: Int, other: Text, more: Int, now: Point) {
  require @has_ahead(fewer, word, now), @has_ahead(more, other, now), fewer < more
  claim @tally(word).low(now) > @tally(other).high(now)

  // The largest front that leaves out the other is too large to leave out the word.
  prove any front: List<Text> {
    @is_front(front, now) and front.has(word) and not front.has(other)
  }
}

// A word has the same place as when it's asked about alone, and has none just if it scores
// exactly 0.
internal fn Board.ignores_other_questions(self, words: [Str], i: Size, now: Moment) -> Bool {
  require @latest <= now, i < words.size
  claim succeeds and result

  (among, alone) = (@places(words, now)[i], @places([words[i]], now)[0])
  score = @score(words[i], now)
  proof {
    point = locate(now, @half_life)
    scores.high_keeps_order(Units {}, @tally(words[i]).units, @period, point)
    prove @is_place_of(among, words[i], point) and @is_place_of(alone, words[i], point)
  }

  among == alone and (among is none) == (score == Score {})
}

// A place is at most one more than the number of words that are certainly ahead. It's exactly that,
// unless a word with a higher upper bound is too close to call.
internal fn Board.counts_words_ahead(self, word: Str, now: Moment, ahead: [Text]) -> Int?
    fails TooEarly {
  spec point = locate(now, @half_life)
  spec high = @tally(word).high(point)

  proved require ahead.all_distinct(other => other), not ahead.has(word)
  proved require every other: Text { ahead.has(other) == (@tally(other).low(point) > high) }
  claim if succeeds and result is some(place) {
    1 <= place <= ahead.size + 1
      and (place == ahead.size + 1
        or any other: Text { @tally(other).low(point) <= high < @tally(other).high(point) })
  }

  place = try @places([word], now)[0]?.number
  proof @has_only_words_ahead(place - 1, word, ahead, point)
  place
}

proof fn Board.has_only_words_ahead(self, count: Int, word: Text, ahead: [Text], now: Point) {
  high = @tally(word).high(now)

  require @has_ahead(count, word, now), ahead.all_distinct(other => other), not ahead.has(word)
  require every other: Text { ahead.has(other) == (@tally(other).low(now) > high) }

  claim 0 <= count <= ahead.size
  claim count == ahead.size
    or any other: Text { @tally(other).low(now) <= high < @tally(other).high(now) }

  prove every front: List<Text> {
    if @is_front(front, now) and not front.has(word) { front.size <= ahead.size }
  } by {
    prove every other in front { ahead.has(other) }
    pigeonhole(front, other => other, ahead)
  }

  if every other: Text { ahead.has(other) or @tally(other).high(now) <= high } {
    prove @is_front(ahead, now)
  }
}
