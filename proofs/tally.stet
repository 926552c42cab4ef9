// What the plain model of a total says about a list of mentions.

part of fading

proof fn only_moves(start: Tally, word: Str, mentions: [Mention], half_life: HalfLife) {
  end = start.hear_all(word, mentions, half_life)
  claim is_mentioned(word, mentions) or end == start.moved_to(end.period)

  decreases mentions.size

  if mentions.size > 0 {
    earlier = mentions[..mentions.size - 1]
    middle = start.hear_all(word, earlier, half_life)
    only_moves(start, word, earlier, half_life)
    sums.moves_add_up(start.units, middle.period - start.period, end.period - middle.period)
  }
}

proof fn Board.reads_tally(self, word: Str) {
  claim if @total(word) returns total {
    total.period == @period and total.units() == @tally(word).units
  }
}

proof fn Board.has_only_moved(self, before: Board, word: Str) {
  require @period >= before.period, @tally(word) == before.tally(word).moved_to(@period)
  claim if before.total(word) returns was and @total(word) returns total {
    total == was.moved_to(@period)
  }

  @reads_tally(word)
  before.reads_tally(word)
  prove every was: Total {
    every total: Total {
      if was.period <= total.period
          and total.units() == was.units().after(total.period - was.period) {
        total == was.moved_to(total.period)
      }
    }
  }
}

proof fn Board.has_gained(self, before: Board, word: Str, count: Count, at: Point) {
  require @tally(word).units
    == before.tally(word).moved_to(@period).units.plus(sums.weight_units(count, at, @period))
  claim if before.total(word) returns was
      and @total(word) returns total
      and sums.weigh(count, at) returns weight {
    total.is_sum_of(was, weight, @period)
  }

  @reads_tally(word)
  before.reads_tally(word)
}

spec fn share_of(word: Str, mention: Mention, period: Int, half_life: HalfLife) -> Units {
  if mention.word != word or mention.count == 0 { return Units {} }
  sums.weight_units(mention.count, locate(mention.at, half_life), period)
}

// Within one period, a total is just a sum.
proof fn adds_up(start: Tally, word: Str, mentions: [Mention], period: Int, half_life: HalfLife) {
  gain = Units {
    least: mentions.sum(mention => share_of(word, mention, period, half_life).least),
    most: mentions.sum(mention => share_of(word, mention, period, half_life).most),
  }

  require start.period <= period
  require every mention in mentions { is_within(mention, start.period, period, half_life) }

  claim if mentions.sum(mention => mention.count) == 0 {
    gain == Units {} and start.hear_all(word, mentions, half_life) == start
  } else {
    start.hear_all(word, mentions, half_life)
      == Tally { period, units: start.moved_to(period).units.plus(gain) }
  }

  decreases mentions.size

  if mentions.size > 0 {
    adds_up(start, word, mentions[..mentions.size - 1], period, half_life)
  }
}

proof fn order_is_ignored(
  start: Tally,
  word: Str,
  a: [Mention],
  b: [Mention],
  period: Int,
  half_life: HalfLife,
) {
  require is_permutation(b, a), start.period <= period
  require every mention in a { is_within(mention, start.period, period, half_life) }
  claim start.hear_all(word, a, half_life) == start.hear_all(word, b, half_life)

  permutation_sum(b, a, mention => mention.count)
  permutation_sum(b, a, mention => share_of(word, mention, period, half_life).least)
  permutation_sum(b, a, mention => share_of(word, mention, period, half_life).most)
  adds_up(start, word, a, period, half_life)
  adds_up(start, word, b, period, half_life)
}
