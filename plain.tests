// The plainest board that gives the same bits, for the tests to judge the fast one by. It keeps a
// Map of whole totals, adds each mention at once, and sorts every word to find the leaders.

import ./score { Score, read_score }
import ./timeline { HalfLife, Period, locate }
import ./total { Count, Total, weigh }

pub data PlainBoard {
  half_life: HalfLife,
  period: Period,
  cutoff: Moment = Moment.epoch() + (1 << 59) * 1us,
  totals: Map<Text, Total> = Map(),
}

pub fn PlainBoard.new(half_life: HalfLife) -> PlainBoard {
  PlainBoard { half_life, period: locate(Moment.epoch() - (1 << 59) * 1us, half_life).period }
}

pub fn PlainBoard.refuses(self, count: Count, at: Moment) -> Bool { count > 0 and at > @cutoff }

pub fn PlainBoard.add(edit self, word: Str, count: Count, at: Moment) {
  if count == 0 or @refuses(count, at) { return }

  point = locate(at, @half_life)
  @period = max(@period, point.period)
  @totals[word] = @total(word).plus(weigh(count, point), @period)
}

pub fn PlainBoard.total(self, word: Str) -> Total {
  (@totals.get(word) else Total { period: @period }).moved_to(@period)
}

pub fn PlainBoard.score(self, word: Str, now: Moment) -> Score {
  read_score(@total(word), locate(now, @half_life))
}

// Returns each leader's word, its score and whether it's clear.
pub fn PlainBoard.leaders(self, limit: Size, now: Moment) -> List<(Text, Score, Bool)> {
  var all = @totals.keys().sorted().map(word => (word, @total(word).most()))
  all.sort_with((a, b) => a.1 > b.1)
  List.filled_by(min(limit, all.size), place => {
    score = @score(all[place].0, now)
    below = if place + 1 < all.size { @score(all[place + 1].0, now) } else { Score {} }
    (all[place].0, score, score.low > below.high)
  })
}
