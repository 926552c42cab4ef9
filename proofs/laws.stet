// The rules that compare several calls. Each is a function that makes those calls and claims that
// the rule held. Nothing calls them.

part of fading

// A word's score never rises without a new mention of it, whatever else is mentioned in between and
// however far that moves the landmark. With no mentions, it says that time never raises a score.
internal fn Board.fades(
  take self,
  word: Str,
  earlier: Moment,
  mentions: [Mention],
  later: Moment,
) -> Bool {
  spec heard = accepted(mentions, old @cutoff)

  proved require not is_mentioned(word, heard)
  proved require @latest <= earlier <= later, latest_of(@latest, heard) <= later
  claim succeeds and result

  var board = self
  spec start = board.tally(word)
  proof timeline.locate_keeps_order(board.latest, earlier, board.half_life)
  first = board.score(word, earlier)
  _ = board.add_all(mentions)
  second = board.score(word, later)
  proof {
    now = locate(later, board.half_life)
    timeline.locate_keeps_order(board.latest, later, board.half_life)
    only_moves(start, word, heard, board.half_life)
    sums.moves_add_up(start.units, board.period - start.period, now.period - board.period)
    scores.time_never_raises(start.units, start.period, locate(earlier, board.half_life), now)
  }

  second.low <= first.low and second.high <= first.high
}

// Within one landmark period, any order of arrival gives each total the same bits. Either the
// mentions are all from that period, and any of them may be the one that moves the landmark there,
// or it's there already, and they may be from before it too.
internal fn Board.ignores_order(
  self,
  mentions: [Mention],
  shuffled: [Mention],
  period: Period,
  word: Str,
) -> Bool {
  proved require is_permutation(shuffled, mentions), @period <= period
  proved require every mention in accepted(mentions, @cutoff) {
    is_within(mention, @period, period, @half_life)
  }

  claim result

  var board = copy self, other = copy self
  _ = board.add_all(mentions)
  _ = other.add_all(shuffled)
  proof {
    (heard, reordered) = (accepted(mentions, @cutoff), accepted(shuffled, @cutoff))
    order_is_ignored(@tally(word), word, heard, reordered, period, @half_life)
  }

  board.total(word) == other.total(word)
}

spec fn is_within(mention: Mention, first: Int, last: Int, half_life: HalfLife) -> Bool {
  period = locate(mention.at, half_life).period
  mention.count == 0 or period == last or (period < last and first == last)
}

// A batch refuses the same mentions as `add` does one by one, and gives each total the same bits.
// So what the other laws say of `add_all` is true of `add` too.
internal fn Board.ignores_batching(self, mentions: [Mention], word: Str) -> Bool {
  claim result

  var batched = copy self, single = copy self, refused = List<Size>()
  reported = batched.add_all(mentions)
  for i, mention in mentions {
    invariant single.half_life == @half_life and single.cutoff == @cutoff
    invariant refused == refused_positions(mentions[..i], @cutoff)
    invariant single.latest == latest_of(@latest, accepted(mentions[..i], @cutoff))
    invariant single.tally(word)
      == @tally(word).hear_all(word, accepted(mentions[..i], @cutoff), @half_life)

    single.add(mention.word, mention.count, mention.at) catch _ { refused.push(i) }
  }

  reported == refused
    and batched.latest == single.latest
    and batched.total(word) == single.total(word)
}

// However the cutoff moves, a board ends up like one that trusts every timestamp, and was never
// given the refused mentions. So what the other laws say is true across a change of cutoff too.
internal fn Board.ignores_refusals(
  self,
  steps: [(Moment, Mention)],
  word: Str,
  now: Moment,
) -> Bool {
  claim succeeds and result

  var board = copy self, spared = copy self
  spared.set_cutoff(end_of_time)
  for (cutoff, mention) in steps {
    invariant board.latest == spared.latest and board.tally(word) == spared.tally(word)

    board.set_cutoff(cutoff)
    board.add(mention.word, mention.count, mention.at) catch _ { continue }
    spared.add(mention.word, mention.count, mention.at)
  }

  board.latest == spared.latest
    and board.period == spared.period
    and board.total(word) == spared.total(word)
    and (now < board.latest or board.score(word, now) == spared.score(word, now))
}

// The true score is between the bounds, whatever was mentioned and whatever bits were dropped. That
// score is irrational, so this works it out to any number of bits, rounded each way.
internal fn score_after(
  half_life: HalfLife,
  cutoff: Moment,
  mentions: [Mention],
  word: Str,
  now: Moment,
  bits: ProofOnly<Size>,
) -> Score fails TooEarly {
  spec heard = accepted(mentions, cutoff)
  spec scale = 1 << bits
  spec truth = true_score(word, heard, now, half_life, scale)

  claim fails == any mention in heard { mention.count > 0 and mention.at > now }
  claim if succeeds { result.low.units() * scale <= truth.up * (1 << 64) }
  claim if succeeds { result.high.units() * scale >= truth.down * (1 << 64) }

  // Just the words that were never mentioned score exactly 0.
  claim if succeeds { (result == Score {}) == not is_mentioned(word, heard) }

  // The bounds are close: a part in 2^47, a unit of 2^-64 for each mention of the word, and 5 more.
  claim if succeeds {
    result.high.units() - result.low.units()
      <= result.low.units() / (1 << 47) + mention_count(word, heard) + 5
  }

  var board = Board.new(half_life, cutoff)
  spec start = board.tally(word)
  proof timeline.locate_keeps_order(board.latest, now, half_life)
  proof latest_is_last(board.latest, heard, now)
  _ = board.add_all(mentions)
  proof if board.latest <= now {
    (tally, point) = (board.tally(word), locate(now, half_life))
    holds_true_score(start, word, heard, now, half_life, scale)
    scores.reading_holds(tally.units, tally.period, truth, point, scale)
    drops_little(start, word, heard, half_life)
    scores.bounds_are_close(tally.units, tally.period, point, mention_count(word, heard))
  }

  board.score(word, now)
}

// The sum of count * 2^(-age / half_life) over a word's mentions, times `scale`.
spec fn true_score(
  word: Str,
  mentions: [Mention],
  now: Moment,
  half_life: HalfLife,
  scale: Int,
) -> Truth {
  last = mentions.last() else return Truth {}
  earlier = true_score(word, mentions[..mentions.size - 1], now, half_life, scale)
  if last.word != word { return earlier }

  worth = scores.true_worth(last.count, last.at, now, half_life, scale)
  Truth { down: earlier.down + worth.down, up: earlier.up + worth.up }
}

spec fn mention_count(word: Str, mentions: [Mention]) -> Int {
  mentions.count(mention => mention.word == word and mention.count > 0)
}

// A list of leaders does no other word wrong, by the scores that a caller can read. No word that's
// lower on the list, or left off it, is ahead of a leader, and a clear leader is ahead of them all.
internal fn Board.wrongs_no_word(self, limit: Size, now: Moment, place: Size, other: Str) -> Bool {
  require @latest <= now
  claim succeeds and result

  leaders = @leaders(limit, now)
  leader = leaders.get(place) else return true
  if leader.word == other or leaders[..place].any(higher => higher.word == other) { return true }

  (own, theirs) = (@score(leader.word, now), @score(other, now))
  proof {
    point = locate(now, @half_life)
    timeline.locate_keeps_order(@latest, now, @half_life)
    prove @is_next_leader(leader, leaders[..place], point) and not has_word(leaders[..place], other)
    unfold @is_next_leader(leader, leaders[..place], point)
    scores.high_keeps_order(@tally(other).units, @tally(leader.word).units, @period, point)
  }

  verdict = own.versus(theirs)
  leader.score == own and verdict != :behind and (verdict == :ahead or not leader.is_clear)
}
