// What the plain model of a total says about a list of mentions.

part of fading

proof fn only_moves(start: Tally, word: Str, mentions: [Mention], half_life: HalfLife) {
  end = start.hear_all(word, mentions, half_life)
  claim is_mentioned(word, mentions) or end == start.moved_to(end.period)

  decreases mentions.size

  if mentions.size > 0 {
    earlier = mentions[..mentions.size - 1]
    middle = start.hear_all(word, earlier, half_life)
    only_moves(start, word, earlier, half_life)
    sums.moves_add_up(start.units, middle.period - start.period, end.period - middle.period)
  }
}

proof fn Board.reads_tally(self, word: Str) {
  claim if @total(word) returns total {
    total.period == @period and total.units() == @tally(word).units
  }
}

proof fn Board.has_only_moved(self, before: Board, word: Str) {
  require @period >= before.period, @tally(word) == before.tally(word).moved_to(@period)
  claim if before.total(word) returns was and @total(word) returns total {
    total == was.moved_to(@period)
  }

  @reads_tally(word)
  before.reads_tally(word)
  prove every was: Total {
    every total: Total {
      if was.period <= total.period
          and total.units() == was.units().after(total.period - was.period) {
        total == was.moved_to(total.period)
      }
    }
  }
}

proof fn Board.has_gained(self, before: Board, word: Str, count: Count, at: Point) {
  require @tally(word).units
    == before.tally(word).moved_to(@period).units.plus(sums.weight_units(count, at, @period))
  claim if before.total(word) returns was
      and @total(word) returns total
      and sums.weigh(count, at) returns weight {
    total.is_sum_of(was, weight, @period)
  }

  @reads_tally(word)
  before.reads_tally(word)
}
