// The rules that compare several calls. Each is a function that makes those calls and claims that
// the rule held. Nothing calls them.

part of fading

// A word's score never rises without a new mention of it, whatever else is mentioned in between and
// however far that moves the landmark. With no mentions, it says that time never raises a score.
internal fn Board.fades(
  take self,
  word: Str,
  earlier: Moment,
  mentions: [Mention],
  later: Moment,
) -> Bool {
  proved require not is_mentioned(word, mentions)
  proved require @latest <= earlier <= later, latest_of(@latest, mentions) <= later
  claim succeeds and result

  var board = self
  spec start = board.tally(word)
  proof timeline.locate_keeps_order(board.latest, earlier, board.half_life)
  first = board.score(word, earlier)
  board.add_all(mentions)
  second = board.score(word, later)
  proof {
    now = locate(later, board.half_life)
    timeline.locate_keeps_order(board.latest, later, board.half_life)
    timeline.locate_keeps_order(earlier, later, board.half_life)
    only_moves(start, word, mentions, board.half_life)
    sums.moves_add_up(start.units, board.period - start.period, now.period - board.period)
    prove start.gives(second, now)
    scores.time_never_raises(start.units, start.period, locate(earlier, board.half_life), now)
  }

  second.low <= first.low and second.high <= first.high
}

// Within one landmark period, any order of arrival gives each total the same bits. Either the
// mentions are all from that period, and any of them may be the one that moves the landmark there,
// or it's there already, and they may be from before it too.
internal fn Board.ignores_order(
  self,
  mentions: [Mention],
  shuffled: [Mention],
  period: Period,
  word: Str,
) -> Bool {
  proved require is_permutation(shuffled, mentions), @period <= period
  proved require every mention in mentions { is_within(mention, @period, period, @half_life) }
  claim result

  var board = copy self, other = copy self
  board.add_all(mentions)
  other.add_all(shuffled)
  proof order_is_ignored(@tally(word), word, mentions, shuffled, period, @half_life)
  board.total(word) == other.total(word)
}

spec fn is_within(mention: Mention, first: Int, last: Int, half_life: HalfLife) -> Bool {
  period = locate(mention.at, half_life).period
  mention.count == 0 or period == last or (period < last and first == last)
}

// A batch gives each total the same bits as its mentions do one by one. So what the other laws say
// of `add_all` is true of `add` too.
internal fn Board.ignores_batching(self, mentions: [Mention], word: Str) -> Bool {
  claim result

  var batched = copy self, single = copy self
  batched.add_all(mentions)
  for i, mention in mentions {
    invariant single.half_life == @half_life and single.latest == latest_of(@latest, mentions[..i])
    invariant single.tally(word) == @tally(word).hear_all(word, mentions[..i], @half_life)

    single.add(mention.word, mention.count, mention.at)
  }

  batched.latest == single.latest and batched.total(word) == single.total(word)
}

// Under one landmark, two weights give the same bits in either order, even if they're from before
// that landmark. Any order can be reached by such swaps.
internal fn weights_commute(total: Total, a: Total, b: Total, period: Period) -> Bool {
  require total.period <= period, a.period <= period, b.period <= period
  claim result

  total.plus(a, period).plus(b, period) == total.plus(b, period).plus(a, period)
}
