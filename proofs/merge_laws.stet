// The rules about merged boards. As in laws.stet, each is a function that makes the calls and
// claims that the rule held, and nothing calls them.

part of fading

// Any way of building a board. Each board trusts every timestamp, since `ignores_refusals` shows
// that a refused mention might as well not have been given.
internal type Recipe = empty | added(Recipe, Text, Count, Moment) | merged(Recipe, Recipe)

fn Recipe.board(self, half_life: HalfLife) -> Board fails HalfLivesDiffer | AfterCutoff | TooLarge {
  claim if fails { fails TooLarge(_) }
  claim if succeeds {
    result.half_life == half_life
      and result.cutoff == end_of_time
      and result.latest == @latest()
      and every word: Text { result.tally(word) == @tally(word, half_life) }
  }

  match self {
    :empty => Board.new(half_life, end_of_time)
    :added(earlier, word, count, at) => {
      var board = earlier.board(half_life)
      board.add(word, count, at)
      board
    }
    :merged(mine, theirs) => {
      var board = mine.board(half_life)
      board.merge(theirs.board(half_life))
      board
    }
  }
}

// All that went into the board. A mention that was merged in twice is here twice.
spec fn Recipe.mentions(self) -> [Mention] {
  match self {
    :empty => []
    :added(earlier, word, count, at) => earlier.mentions() + [Mention { word, count, at }]
    :merged(mine, theirs) => mine.mentions() + theirs.mentions()
  }
}

// However a board was built, the true score of all its mentions is between the bounds, and they're
// as close as `score_after` says.
internal fn Recipe.score(
  self,
  half_life: HalfLife,
  word: Str,
  now: Moment,
  bits: ProofOnly<Size>,
) -> Score {
  spec heard = @mentions()
  spec scale = 1 << bits
  spec truth = true_score(word, heard, now, half_life, scale)

  claim if fails TooEarly(_) {
    any mention in heard { mention.count > 0 and mention.at > now }
  }

  claim if succeeds { result.low.units() * scale <= truth.up * (1 << 64) }
  claim if succeeds { result.high.units() * scale >= truth.down * (1 << 64) }
  claim if succeeds { (result == Score {}) == not is_mentioned(word, heard) }
  claim if succeeds and mention_count(word, heard) <= 1 << 48 {
    result.high.units() - result.low.units()
      <= result.low.units() / (1 << 47) + mention_count(word, heard) + 5
  }

  board = @board(half_life)
  proof @is_latest(now)
  proof if board.latest <= now {
    (tally, point) = (board.tally(word), locate(now, half_life))
    @holds_true_score(word, now, half_life, scale)
    scores.reading_holds(tally.units, tally.period, truth, point, scale)
    @drops_little(word, half_life)
    if mention_count(word, heard) <= 1 << 48 {
      scores.bounds_are_close(tally.units, tally.period, point, mention_count(word, heard))
    }
  }

  board.score(word, now)
}

// If the mentions are all from one period, each total has the bits of one board that was given them
// in any order, however they were split and merged.
internal fn Recipe.ignores_splitting(
  self,
  half_life: HalfLife,
  mentions: [Mention],
  period: Period,
  word: Str,
) -> Bool {
  proved require is_permutation(mentions, @mentions()), are_from(mentions, period, half_life)
  claim if succeeds { result }

  var whole = Board.new(half_life, end_of_time)
  prove whole.tally(word) == empty_tally(half_life)
  _ = whole.add_all(mentions)
  prove accepted(mentions, end_of_time) == mentions
  proof @adds_up_in_any_order(word, mentions, period, half_life)
  @board(half_life).total(word) == whole.total(word)
}

spec fn are_from(mentions: [Mention], period: Int, half_life: HalfLife) -> Bool {
  every mention in mentions {
    mention.count == 0 or locate(mention.at, half_life).period == period
  }
}

// Either way round gives the same totals, whatever periods the boards are in.
internal fn Board.merges_either_way(self, other: Board, word: Str) -> Bool {
  claim result

  var mine = copy self, theirs = copy other
  mine.merge(other) catch _ { return true }
  theirs.merge(self) catch _ { return true }
  mine.latest == theirs.latest and mine.total(word) == theirs.total(word)
}

// A word that the other board doesn't have never rises, however far the merge moves the landmark.
internal fn Board.fades_through_merge(
  self,
  other: Board,
  word: Str,
  earlier: Moment,
  later: Moment,
) -> Bool {
  proved require other.tally(word).units == Units {}
  proved require @latest <= earlier <= later, other.latest <= later
  claim succeeds and result

  var board = copy self
  spec start = @tally(word)
  proof timeline.locate_keeps_order(@latest, earlier, @half_life)
  first = @score(word, earlier)
  board.merge(other) catch _ {}
  second = board.score(word, later)
  proof {
    now = locate(later, @half_life)
    timeline.locate_keeps_order(board.latest, later, @half_life)
    prove board.tally(word) == start.moved_to(board.period)
    sums.moves_add_up(start.units, board.period - start.period, now.period - board.period)
    scores.time_never_raises(start.units, start.period, locate(earlier, @half_life), now)
  }

  second.low <= first.low and second.high <= first.high
}
