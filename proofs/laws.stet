// The rules that compare two calls. Each is a function that makes those calls and claims that the
// rule held. Nothing calls them.

part of fading

// A word's score never rises while time passes.
internal fn Board.fades(self, word: Str, earlier: Moment, later: Moment) -> Bool {
  require @latest <= earlier <= later
  claim succeeds and result

  proof timeline.locate_keeps_order(@latest, earlier, @half_life)
  proof timeline.locate_keeps_order(earlier, later, @half_life)
  first = @score(word, earlier)
  second = @score(word, later)
  proof scores.time_never_raises(
    @total(word),
    locate(earlier, @half_life),
    locate(later, @half_life),
  )
  second.low <= first.low and second.high <= first.high
}

// Under one landmark, two weights give the same bits in either order, even if they're from before
// that landmark. Any order can be reached by such swaps.
internal fn weights_commute(total: Total, a: Total, b: Total, period: Period) -> Bool {
  require total.period <= period, a.period <= period, b.period <= period
  claim result

  total.plus(a, period).plus(b, period) == total.plus(b, period).plus(a, period)
}
