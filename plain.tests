// The plainest board that gives the same bits, for the tests to judge the fast one by. It keeps a
// Map of whole totals, adds each mention at once, and sorts every word to find the leaders.

import crc
import leb128
import ./score { Score, read_score }
import ./timeline { HalfLife, Period, locate }
import ./total { Count, Total, weigh }

pub data PlainBoard {
  half_life: HalfLife,
  period: Period,
  cutoff: Moment = Moment.epoch() + (1 << 59) * 1us,
  latest: Moment = Moment.epoch() - (1 << 59) * 1us,
  totals: Map<Text, Total> = Map(),
}

pub fn PlainBoard.new(half_life: HalfLife) -> PlainBoard {
  PlainBoard { half_life, period: locate(Moment.epoch() - (1 << 59) * 1us, half_life).period }
}

pub fn PlainBoard.refuses(self, count: Count, at: Moment) -> Bool { count > 0 and at > @cutoff }

pub fn PlainBoard.add(edit self, word: Str, count: Count, at: Moment) {
  if count == 0 or @refuses(count, at) { return }

  point = locate(at, @half_life)
  @latest = max(@latest, at)
  @period = max(@period, point.period)
  @totals[word] = @total(word).plus(weigh(count, point), @period)
}

pub fn PlainBoard.merge(edit self, other: PlainBoard) {
  @latest = max(@latest, other.latest)
  @period = max(@period, other.period)
  for word, total in other.totals { @totals[word] = @total(word).plus(total, @period) }
}

pub fn PlainBoard.total(self, word: Str) -> Total {
  (@totals.get(word) else Total { period: @period }).moved_to(@period)
}

pub fn PlainBoard.score(self, word: Str, now: Moment) -> Score {
  read_score(@total(word), locate(now, @half_life))
}

// Returns each leader's word, its score and whether it's clear.
pub fn PlainBoard.leaders(self, limit: Size, now: Moment) -> List<(Text, Score, Bool)> {
  var all = @totals.keys().sorted().map(word => (word, @total(word).most()))
  all.sort_with((a, b) => a.1 > b.1)
  List.filled_by(min(limit, all.size), place => {
    score = @score(all[place].0, now)
    below = if place + 1 < all.size { @score(all[place + 1].0, now) } else { Score {} }
    (all[place].0, score, score.low > below.high)
  })
}

// Returns a word's place, and how many of the board's words have the same.
pub fn PlainBoard.place(self, word: Str, now: Moment) -> (Int, Int)? {
  if not @totals.has(word) { return none }

  // Starts with every word ahead of this one, and takes out any that isn't certainly ahead of all
  // the words that aren't.
  var ahead = @totals.keys().map(other => @score(other, now))
  var rest: List<Score> = [@score(word, now)]
  while rest.pop() is some(score) {
    rest.extend(ahead.filter(other => other.versus(score) != :ahead))
    ahead.retain(other => other.versus(score) == :ahead)
  }

  // It's shared by each word that a chain of close calls leads to.
  var apart = @totals.keys().map(other => @score(other, now))
  var chain: List<Score> = [@score(word, now)]
  while chain.pop() is some(score) {
    chain.extend(apart.filter(other => other.versus(score) == :too_close))
    apart.retain(other => other.versus(score) != :too_close)
  }

  (ahead.size + 1, @totals.size - apart.size)
}

// Writes the format as README.md describes it.
pub fn PlainBoard.save(self) -> List<u8> {
  var contents = List<u8>()
  for micros in [@half_life.micros(), @cutoff.micros(), @latest.micros()] {
    contents.put_be64(u64.wrap(micros))
  }

  contents.put_be32(u32(@totals.size))
  for (word, _, _) in @leaders(@totals.size, @latest).reversed() {
    leb128.put(edit contents, u64(word.size))
    contents.extend(word)
    total = @total(word)
    for number in [
      total.sum.word3,
      total.sum.word2,
      total.sum.word1,
      total.sum.word0,
      total.dropped,
    ] {
      leb128.put(edit contents, number)
    }
  }

  var bytes = concat([[0x89], "fading\n", [0, 0, 0, 1]])
  bytes.put_be64(u64(contents.size))
  bytes.put_be32(crc.crc32(0, contents))
  bytes + contents
}
