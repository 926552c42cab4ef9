// What the plain model of a total says about any way of building a board.

part of fading

spec fn empty_tally(half_life: HalfLife) -> Tally {
  Tally { period: locate(start_of_time, half_life).period, units: Units {} }
}

spec fn Recipe.tally(self, word: Str, half_life: HalfLife) -> Tally {
  match self {
    :empty => empty_tally(half_life)
    :added(earlier, said, count, at) =>
      earlier.tally(word, half_life).hear(word, Mention { word: said, count, at }, half_life)
    :merged(mine, theirs) => mine.tally(word, half_life).plus(theirs.tally(word, half_life))
  }
}

spec fn Recipe.latest(self) -> Moment {
  match self {
    :empty => start_of_time
    :added(earlier, _, count, at) => if count == 0 {
      earlier.latest()
    } else {
      max(earlier.latest(), at)
    }
    :merged(mine, theirs) => max(mine.latest(), theirs.latest())
  }
}

proof fn Recipe.is_latest(self, now: Moment) {
  claim @latest() <= now or any mention in @mentions() { mention.count > 0 and mention.at > now }

  match self {
    :empty => {}
    :added(earlier, _, _, _) => earlier.is_latest(now)
    :merged(mine, theirs) => {
      mine.is_latest(now)
      theirs.is_latest(now)
    }
  }
}

proof fn truths_add_up(
  word: Str,
  a: [Mention],
  b: [Mention],
  now: Moment,
  half_life: HalfLife,
  scale: Int,
) {
  first = true_score(word, a, now, half_life, scale)
  second = true_score(word, b, now, half_life, scale)
  claim true_score(word, a + b, now, half_life, scale)
    == Truth { down: first.down + second.down, up: first.up + second.up }

  decreases b.size

  if b.size > 0 {
    truths_add_up(word, a, b[..b.size - 1], now, half_life, scale)
  }
}

proof fn Tally.sum_holds(self, first: Truth, other: Tally, second: Truth, now: Point, scale: Int) {
  require scale > 0, @holds(first, now, scale), other.holds(second, now, scale)
  claim @plus(other)
    .holds(Truth { down: first.down + second.down, up: first.up + second.up }, now, scale)

  period = max(@period, other.period)
  scores.move_holds(@units, @period, period, first, now, scale)
  scores.move_holds(other.units, other.period, period, second, now, scale)
  scores.sum_holds(
    @moved_to(period).units,
    first,
    other.moved_to(period).units,
    second,
    period,
    now,
    scale,
  )
}

proof fn Recipe.holds_true_score(self, word: Str, now: Moment, half_life: HalfLife, scale: Int) {
  point = locate(now, half_life)

  require @latest() <= now, scale > 0

  claim @tally(word, half_life)
    .holds(true_score(word, @mentions(), now, half_life, scale), point, scale)

  match self {
    :empty => {
      holds_true_score(empty_tally(half_life), word, [], now, half_life, scale)
    }
    :added(earlier, said, count, at) => {
      (middle, last) = (earlier.tally(word, half_life), Mention { word: said, count, at })
      earlier.holds_true_score(word, now, half_life, scale)
      middle.hearing_holds(word, earlier.mentions(), last, now, half_life, scale)
    }
    :merged(mine, theirs) => {
      mine.holds_true_score(word, now, half_life, scale)
      theirs.holds_true_score(word, now, half_life, scale)
      truths_add_up(word, mine.mentions(), theirs.mentions(), now, half_life, scale)
      mine.tally(word, half_life).sum_holds(
        true_score(word, mine.mentions(), now, half_life, scale),
        theirs.tally(word, half_life),
        true_score(word, theirs.mentions(), now, half_life, scale),
        point,
        scale,
      )
    }
  }
}

proof fn Recipe.drops_little(self, word: Str, half_life: HalfLife) {
  end = @tally(word, half_life)

  claim scores.drops_at_most(end.units, mention_count(word, @mentions()))
  claim (end.units.most > 0) == is_mentioned(word, @mentions())

  match self {
    :empty => {}
    :added(earlier, said, count, at) => {
      (middle, last) = (earlier.tally(word, half_life), Mention { word: said, count, at })
      earlier.drops_little(word, half_life)
      middle.hearing_drops_little(word, earlier.mentions(), last, half_life)
    }
    :merged(mine, theirs) => {
      mine.drops_little(word, half_life)
      theirs.drops_little(word, half_life)
      (first, second) = (mine.tally(word, half_life), theirs.tally(word, half_life))
      scores.move_drops_no_more(
        first.units,
        end.period - first.period,
        mention_count(word, mine.mentions()),
      )
      scores.move_drops_no_more(
        second.units,
        end.period - second.period,
        mention_count(word, theirs.mentions()),
      )
    }
  }
}

// The total of some mentions that are all from one period.
spec fn sum_within(word: Str, mentions: [Mention], period: Int, half_life: HalfLife) -> Tally {
  least = mentions.sum(mention => share_of(word, mention, period, half_life).least)
  most = mentions.sum(mention => share_of(word, mention, period, half_life).most)
  is_empty = mentions.sum(mention => mention.count) == 0
  Tally {
    period: if is_empty { empty_tally(half_life).period } else { period },
    units: Units { least, most },
  }
}

proof fn is_sum_within(word: Str, mentions: [Mention], period: Int, half_life: HalfLife) {
  require are_from(mentions, period, half_life), empty_tally(half_life).period <= period
  claim empty_tally(half_life).hear_all(word, mentions, half_life)
    == sum_within(word, mentions, period, half_life)
  claim if mentions.sum(mention => mention.count) == 0 {
    sum_within(word, mentions, period, half_life) == empty_tally(half_life)
  }

  adds_up(empty_tally(half_life), word, mentions, period, half_life)
}

proof fn Recipe.adds_up(self, word: Str, period: Int, half_life: HalfLife) {
  require are_from(@mentions(), period, half_life), empty_tally(half_life).period <= period
  claim @tally(word, half_life) == empty_tally(half_life).hear_all(word, @mentions(), half_life)

  match self {
    :empty => {}
    :added(earlier, _, _, _) => {
      prove @mentions()[..@mentions().size - 1] == earlier.mentions()
      earlier.adds_up(word, period, half_life)
    }
    :merged(mine, theirs) => {
      mine.adds_up(word, period, half_life)
      theirs.adds_up(word, period, half_life)
      is_sum_within(word, mine.mentions(), period, half_life)
      is_sum_within(word, theirs.mentions(), period, half_life)
      is_sum_within(word, mine.mentions() + theirs.mentions(), period, half_life)
    }
  }
}

proof fn Recipe.adds_up_in_any_order(
  self,
  word: Str,
  mentions: [Mention],
  period: Int,
  half_life: HalfLife,
) {
  start = empty_tally(half_life)

  require is_permutation(mentions, @mentions()), are_from(mentions, period, half_life)

  claim @tally(word, half_life) == start.hear_all(word, mentions, half_life)

  // A period before the start of time has no mentions, so any other does as well.
  within = max(period, start.period)

  @adds_up(word, within, half_life)
  order_is_ignored(start, word, mentions, @mentions(), within, half_life)
}
