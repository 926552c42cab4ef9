// What the plain model of a total says about a list of mentions.

part of fading

proof fn only_moves(start: Tally, word: Str, mentions: [Mention], half_life: HalfLife) {
  end = start.hear_all(word, mentions, half_life)
  claim is_mentioned(word, mentions) or end == start.moved_to(end.period)

  decreases mentions.size

  if mentions.size > 0 {
    earlier = mentions[..mentions.size - 1]
    middle = start.hear_all(word, earlier, half_life)
    only_moves(start, word, earlier, half_life)
    sums.moves_add_up(start.units, middle.period - start.period, end.period - middle.period)
  }
}

proof fn Board.has_only_moved(self, before: Board, word: Str) {
  require @period >= before.period, @tally(word) == before.tally(word).moved_to(@period)
  claim if before.total(word) returns was and @total(word) returns total {
    total == was.moved_to(@period)
  }
}

proof fn Board.has_gained(self, before: Board, word: Str, count: Count, at: Point) {
  require @tally(word).units
    == before.tally(word).moved_to(@period).units.plus(sums.weight_units(count, at, @period))
  claim if before.total(word) returns was
      and @total(word) returns total
      and sums.weigh(count, at) returns weight {
    total.is_sum_of(was, weight, @period)
  }
}

spec fn share_of(word: Str, mention: Mention, period: Int, half_life: HalfLife) -> Units {
  if mention.word != word or mention.count == 0 { return Units {} }
  sums.weight_units(mention.count, locate(mention.at, half_life), period)
}

// Within one period, a total is just a sum.
proof fn adds_up(start: Tally, word: Str, mentions: [Mention], period: Int, half_life: HalfLife) {
  gain = Units {
    least: mentions.sum(mention => share_of(word, mention, period, half_life).least),
    most: mentions.sum(mention => share_of(word, mention, period, half_life).most),
  }

  require start.period <= period
  require every mention in mentions { is_within(mention, start.period, period, half_life) }

  claim if mentions.sum(mention => mention.count) == 0 {
    gain == Units {} and start.hear_all(word, mentions, half_life) == start
  } else {
    start.hear_all(word, mentions, half_life)
      == Tally { period, units: start.moved_to(period).units.plus(gain) }
  }

  decreases mentions.size

  if mentions.size > 0 {
    adds_up(start, word, mentions[..mentions.size - 1], period, half_life)
  }
}

proof fn order_is_ignored(
  start: Tally,
  word: Str,
  a: [Mention],
  b: [Mention],
  period: Int,
  half_life: HalfLife,
) {
  require is_permutation(b, a), start.period <= period
  require every mention in a { is_within(mention, start.period, period, half_life) }
  claim start.hear_all(word, a, half_life) == start.hear_all(word, b, half_life)

  // Each is the same sum, in another order.
  permutation_sum(b, a, mention => share_of(word, mention, period, half_life).least)
  adds_up(start, word, a, period, half_life)
  adds_up(start, word, b, period, half_life)
}

proof fn latest_is_last(start: Moment, mentions: [Mention], now: Moment) {
  require start <= now
  claim (latest_of(start, mentions) > now)
    == any mention in mentions { mention.count > 0 and mention.at > now }
  decreases mentions.size

  if mentions.size > 0 { latest_is_last(start, mentions[..mentions.size - 1], now) }
}

spec fn Tally.holds(self, truth: Truth, now: Point, scale: Int) -> Bool {
  @period <= now.period and scores.holds(@units, @period, truth, now, scale)
}

// One more mention keeps the true score within a total's bounds.
proof fn Tally.hearing_holds(
  self,
  word: Str,
  earlier: [Mention],
  last: Mention,
  now: Moment,
  half_life: HalfLife,
  scale: Int,
) {
  (end, point) = (@hear(word, last, half_life), locate(now, half_life))
  truth = true_score(word, earlier, now, half_life, scale)

  require @holds(truth, point, scale), scale > 0, last.count == 0 or last.at <= now

  claim end.holds(true_score(word, earlier + [last], now, half_life, scale), point, scale)

  if last.count > 0 {
    scores.move_holds(@units, @period, end.period, truth, point, scale)
    scores.weight_holds(last.count, last.at, now, half_life, end.period, scale)
    scores.sum_holds(
      @moved_to(end.period).units,
      truth,
      sums.weight_units(last.count, locate(last.at, half_life), end.period),
      scores.true_worth(last.count, last.at, now, half_life, scale),
      end.period,
      point,
      scale,
    )
  }
}

proof fn holds_true_score(
  start: Tally,
  word: Str,
  mentions: [Mention],
  now: Moment,
  half_life: HalfLife,
  scale: Int,
) {
  end = start.hear_all(word, mentions, half_life)
  point = locate(now, half_life)

  require start.units == Units {}, start.period <= point.period, scale > 0
  require every mention in mentions { mention.count == 0 or mention.at <= now }

  claim end.period <= point.period
  claim scores.holds(
    end.units,
    end.period,
    true_score(word, mentions, now, half_life, scale),
    point,
    scale,
  )

  decreases mentions.size

  if mentions.last() is some(last) {
    earlier = mentions[..mentions.size - 1]
    holds_true_score(start, word, earlier, now, half_life, scale)
    start.hear_all(word, earlier, half_life)
      .hearing_holds(word, earlier, last, now, half_life, scale)
  }
}

// One more mention lets a total drop at most one more unit, and only if it's of that word.
proof fn Tally.hearing_drops_little(
  self,
  word: Str,
  earlier: [Mention],
  last: Mention,
  half_life: HalfLife,
) {
  (end, point) = (@hear(word, last, half_life), locate(last.at, half_life))

  require scores.drops_at_most(@units, mention_count(word, earlier))
  require (@units.most > 0) == is_mentioned(word, earlier)

  claim scores.drops_at_most(end.units, mention_count(word, earlier + [last]))
  claim (end.units.most > 0) == is_mentioned(word, earlier + [last])

  weight = last.count * powers.power_units(point.exponent)
  scores.move_drops_no_more(@units, end.period - @period, mention_count(word, earlier))
  scores.move_drops_no_more(Units { least: weight, most: weight }, end.period - point.period, 1)
}

proof fn drops_little(start: Tally, word: Str, mentions: [Mention], half_life: HalfLife) {
  end = start.hear_all(word, mentions, half_life)

  require start.units == Units {}

  claim scores.drops_at_most(end.units, mention_count(word, mentions))
  claim (end.units.most > 0) == is_mentioned(word, mentions)

  decreases mentions.size

  if mentions.last() is some(last) {
    earlier = mentions[..mentions.size - 1]
    drops_little(start, word, earlier, half_life)
    start.hear_all(word, earlier, half_life).hearing_drops_little(word, earlier, last, half_life)
  }
}
