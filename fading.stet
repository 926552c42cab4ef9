// Counts that halve over time, kept in fixed point with error bounds.
//
//     var board = Board.new(half_life: 24h, cutoff: thursday)
//     board.add("rizz", 40, monday)
//     board.add("yeet", 15, wednesday)
//     score = board.score("rizz", wednesday)  // Its bounds are just either side of 10.

pub module

part merge
part places
part roster
part saving
part proofs/laws
part proofs/leaders
part proofs/merge_laws
part proofs/place_laws
part proofs/places
part proofs/recipes
part proofs/roster
part proofs/saved
part proofs/saving_laws
part proofs/tally

import cursor { Cursor }
import parallel
import u128 { U128 }
import ./backlog { Backlog }
import ./cuts { Cut }
import ./envelope
import ./field { Field }
import ./fixed
import ./key { Key, is_word, key_of, keys_agree, text_has_text_bytes }
import ./ledger { Ledger, is_listed }
import ./powers
import ./ranking
import ./records { Entry, Heading, entry_bytes, heading_bytes }
import ./score as scores { Truth }
import ./standings { Standing }
import ./timeline { Point, Window, locate }
import ./total as sums { Units }

pub type Fixed = fixed.Fixed
pub type HalfLife = timeline.HalfLife
pub type Period = timeline.Period
pub type Count = sums.Count
pub type Total = sums.Total
pub type Score = scores.Score
pub type Verdict = scores.Verdict
pub type Unloadable = envelope.Unloadable

// A score was asked for at a time before the latest mention, which can't be taken out again.
pub data TooEarly { now: Moment, latest: Moment }

TooEarly is Shown {
  fn text(self) -> Text {
    "can't read scores at {@now}, before the latest mention at {@latest}"
  }
}

// A mention was dated after the board's cutoff, so it wasn't counted.
pub data AfterCutoff { at: Moment, cutoff: Moment }

AfterCutoff is Shown {
  fn text(self) -> Text {
    "can't count a mention at {@at}, after the cutoff at {@cutoff}"
  }
}

// The arguments of one call of `add`, for `add_all`.
pub data Mention { word: Str, count: Count, at: Moment }

// A word in a ranking.
pub data Leader {
  word: Text,
  score: Score,

  // True if it's certainly ahead of every word that isn't listed above it, whether or not that word
  // made the list. Its place is certain only if the leader before it is clear too.
  is_clear: Bool,
}

// The last time there is. It's the cutoff for a caller who trusts every timestamp.
pub const end_of_time: Moment = Moment.epoch() + (1 << 59) * 1us

claim every at: Moment { at <= end_of_time }

// The first time there is. It's the latest time of a board that has had no mention.
const start_of_time: Moment = Moment.epoch() - (1 << 59) * 1us

const leaders_per_thread = 8192

// The fading scores of any number of words.
pub type Board {
  pub readonly half_life: HalfLife,

  // The latest time to believe a mention from. It doesn't limit readings.
  pub readonly cutoff: Moment,

  // The time of the latest mention, or the earliest Moment if there hasn't been one.
  pub readonly latest: Moment,

  // The period that `latest` is in. The landmark is at its start, `64 * period` half-lives after
  // the start of 1970.
  pub readonly period: Period,

  window: Window,
  ledger: Ledger,
  backlog: Backlog,

  // A board with fewer words than this fits in the cache, so its mentions don't need to wait.
  // It's a field only so that tests can shrink it.
  large_size: Size = 8192,
}
  claim @period == locate(@latest, @half_life).period
  claim @ledger.period == @period and @window.period == @period and @window.half_life == @half_life
  claim @backlog.suits(@window) and @ledger.has_every_contender()

  // No call puts readings off until after the cutoff, or takes the landmark past it.
  claim every pub method { @latest <= max(old @latest, old @cutoff) }

  // Only the caller moves the cutoff.
  claim every pub method except [set_cutoff] { @cutoff == old @cutoff }

// Returns a board with no words. A count is worth half as much after each `half_life`, and a
// mention that's dated after `cutoff` is refused.
pub fn Board.new(half_life: HalfLife, cutoff: Moment) -> Board {
  claim result.half_life == half_life and result.cutoff == cutoff
  claim every at: Moment { result.latest <= at }
  claim every word: Text { result.tally(word).units == Units {} }

  period = locate(start_of_time, half_life).period
  Board {
    half_life,
    cutoff,
    latest: start_of_time,
    period,
    window: Window.new(half_life, period),
    ledger: Ledger.new(period),
    backlog: Backlog.new(),
  }
}

// Sets the cutoff to any time, later or earlier. Mentions that are already counted stay.
pub fn Board.set_cutoff(edit self, cutoff: Moment) {
  claim identical(self, Board { ..old self, cutoff })
  claim every word: Text { @tally(word) == (old self).tally(word) }

  @cutoff = cutoff
}

// Returns how many different words have been mentioned.
pub fn Board.word_count(self) -> Size {
  claim result == @ledger.size() + @backlog.new_words(@ledger)

  @ledger.size() + if @backlog.is_empty() { 0 } else { @backlog.new_word_count(@ledger) }
}

// Records that a word was mentioned `count` times at one moment. Mentions may come in any order.
// One that's dated after the cutoff is refused, and changes nothing.
pub fn Board.add(edit self, word: Str, count: Count, at: Moment) fails AfterCutoff {
  spec before = old self

  claim fails == (count > 0 and at > before.cutoff)
  claim if fails AfterCutoff(refusal) { refusal == AfterCutoff { at, cutoff: before.cutoff } }
  claim if fails { identical(self, before) }

  claim @half_life == before.half_life
  claim if succeeds {
    @latest == if count == 0 { before.latest } else { max(before.latest, at) }
  }

  // The word's own total gains the mention's weight.
  claim if succeeds
      and count > 0
      and before.total(word) returns was
      and @total(word) returns total
      and sums.weigh(count, locate(at, @half_life)) returns weight {
    total.is_sum_of(was, weight, @period)
  } by {
    if succeeds and count > 0 { @has_gained(before, word, count, locate(at, @half_life)) }
  }

  // No other total changes by a bit, except that it's measured from the new landmark. That includes
  // the words that have never been mentioned.
  claim every other: Text {
    if (other != word or count == 0)
        and before.total(other) returns was
        and @total(other) returns total {
      total == was.moved_to(@period)
    }
  } by {
    if other != word or count == 0 { @has_only_moved(before, other) }
  }

  // The same two, in the terms that the laws use.
  claim if succeeds {
    every other: Text {
      @tally(other) == before.tally(other).hear(other, Mention { word, count, at }, @half_life)
    }
  }

  @record(word, count, at)
}

// Adds each mention in turn, a little faster than `add` does. Returns the positions of those that
// were refused for being after the cutoff, from 0 and in order. All the others are counted.
pub simd fn Board.add_all(edit self, mentions: [Mention]) -> List<Size> {
  spec before = old self
  spec heard = accepted(mentions, before.cutoff)

  claim result == refused_positions(mentions, before.cutoff)
  claim @half_life == before.half_life and @latest == latest_of(before.latest, heard)

  // Each total ends up as it would if `add` were called for each accepted mention in turn.
  claim every word: Text {
    @tally(word) == before.tally(word).hear_all(word, heard, @half_life)
  }

  // So the total of a word that isn't mentioned is only measured from the new landmark.
  claim every word: Text {
    if not is_mentioned(word, heard)
        and before.total(word) returns was
        and @total(word) returns total {
      total == was.moved_to(@period)
    }
  } by {
    only_moves(before.tally(word), word, heard, @half_life)
    if not is_mentioned(word, heard) { @has_only_moved(before, word) }
  }

  var refused = List<Size>()
  for i, mention in mentions {
    invariant @latest == latest_of(before.latest, accepted(mentions[..i], @cutoff))
    invariant every word: Text {
      @tally(word)
        == before.tally(word).hear_all(word, accepted(mentions[..i], @cutoff), @half_life)
    }

    if mentions.get(i + 16) is some(later) { later.word.bytes.prefetch(0) }
    @record(mention.word, mention.count, mention.at) catch _ { refused.push(i) }
  }

  refused
}

inline fn Board.record(edit self, word: Str, count: Count, at: Moment) fails AfterCutoff {
  spec before = old self

  claim fails == (count > 0 and at > before.cutoff)
  claim if fails AfterCutoff(refusal) { refusal == AfterCutoff { at, cutoff: before.cutoff } }
  claim if fails { identical(self, before) }

  claim @half_life == before.half_life and @cutoff == before.cutoff
  claim if succeeds {
    @latest == if count == 0 { before.latest } else { max(before.latest, at) }
  }

  claim if succeeds {
    every other: Text {
      @tally(other) == before.tally(other).hear(other, Mention { word, count, at }, @half_life)
    }
  }

  if count == 0 { return }
  if at > @cutoff { fail AfterCutoff { at, cutoff: @cutoff } }

  proof timeline.locate_keeps_order(min(@latest, at), max(@latest, at), @half_life)
  if not @window.has(at) and at > @latest { @advance_to(at) }
  @latest = max(@latest, at)
  prove @period == max(before.period, locate(at, @half_life).period)
  prove every other: Text { @tally(other) == before.tally(other).moved_to(@period) }

  key = key_of(word)
  hash = key.hash()
  if @ledger.size() < @large_size or word.size > backlog.longest_to_wait {
    @add_at_once(key, hash, word, count, at)
    return
  }

  @ledger.words.prefetch_index(hash)
  @backlog.push(key, hash, word, count, at, @window)
  if @backlog.is_full() { @backlog.flush(edit @ledger, @window) }
}

simd fn Board.add_at_once(edit self, key: Key, hash: u32, word: Str, count: Count, at: Moment) {
  proved require key.is_for(word), hash == key.hash()
  claim @ledger.has_gained(
    old @ledger,
    word,
    sums.weight_units(count, locate(at, @half_life), @period),
  )
  claim identical(self, Board { ..old self, ledger: @ledger })

  proof keys_agree(key, word, key, word)
  @ledger.add(key, hash, word, sums.weigh(count, @window.locate(at)))
}

// Makes this the latest time, and moves the landmark if it's in a later period.
fn Board.advance_to(edit self, at: Moment) {
  require at > @latest
  claim @latest == at and @half_life == old @half_life and @cutoff == old @cutoff
  claim every word: Text { @tally(word) == (old self).tally(word).moved_to(@period) }

  if not @backlog.is_empty() { @backlog.flush(edit @ledger, @window) }

  @latest = at
  @period = locate(at, @half_life).period
  @window = Window.new(@half_life, @period)
  @ledger.move_to(@period)
}

// Returns a word's total, measured from the current landmark.
pub inline fn Board.total(self, word: Str) -> Total {
  claim result.period == @period and result.units() == @tally(word).units

  key = key_of(word)
  @backlog.total(@ledger, @window, key, key.hash(), word)
}

// Returns bounds on the sum of count * 2^(-age / half_life) over all of a word's mentions.
pub simd fn Board.score(self, word: Str, now: Moment) -> Score fails TooEarly {
  claim fails == (now < @latest)
  claim if succeeds { @tally(word).gives(result, locate(now, @half_life)) }

  // The decay is worked out while the index is loading.
  key = key_of(word)
  hash = key.hash()
  @ledger.words.prefetch_index(hash)
  point = @reading_point(now)
  decay = scores.decay_at(point.exponent)
  total = @backlog.total(@ledger, @window, key, hash, word)
  prove total.units() == @tally(word).units
  scores.decayed_score(total.moved_to(point.period), decay)
}

// Says whether `word` is certainly ahead of `other`, certainly behind it, or too close to call.
pub fn Board.compare(self, word: Str, other: Str, now: Moment) -> Verdict fails TooEarly {
  claim fails == (now < @latest)
  claim if succeeds {
    (result == :ahead) == (@score(word, now).low > @score(other, now).high)
      and (result == :behind) == (@score(other, now).low > @score(word, now).high)
  }

  @score(word, now).versus(@score(other, now))
}

// Returns the `limit` words with the highest upper bounds, highest first, or all the words if there
// are fewer.
pub fn Board.leaders(self, limit: Size, now: Moment) -> List<Leader> fails TooEarly {
  claim fails == (now < @latest)
  claim if succeeds {
    result.size == min(limit, @word_count()) and @is_led_by(result, limit, locate(now, @half_life))
  }

  point = @reading_point(now)

  field = @field()
  size = min(limit, @word_count())
  blank = Leader { word: "", score: Score {}, is_clear: false }

  // The last leader is judged against the best word that's left out.
  if size <= leaders_per_thread {
    var leaders = List.filled(size, blank)
    numbers = ranking.highest(field, size + 1)
    describe(edit leaders, numbers, field, point)
    proof @describes_leaders(leaders, numbers, limit, field, point)
    return leaders
  }

  // Getting the memory for a long list takes about as long as the sort.
  var (numbers, leaders) =
    parallel.both_complete(() => ranking.highest(field, size + 1), () => List.filled(size, blank))
  leaders.parallel_chunks(leaders_per_thread, (start, edit chunk) => {
    describe(edit chunk, numbers[start..], field, point)
  })

  proof @describes_leaders(leaders, numbers, limit, field, point)
  leaders
}

// Fills in each leader from its number in the ranking, which may go on past them.
simd fn describe(edit leaders: [Leader], numbers: [u32], field: Field, now: Point) {
  claim leaders.size == old leaders.size
  claim are_described(leaders, leaders.size, numbers, field, now)

  decay = scores.decay_at(now.exponent)
  var below = Score {}
  for place in reverse 0..min(leaders.size + 1, numbers.size) {
    // The leaders further down are filled in, and `below` is the score of the next word.
    invariant place > leaders.size or below.high.units() == high_at(place, numbers, field, now)
    invariant every later in place..min(leaders.size, numbers.size) {
      is_described(
        leaders[later],
        numbers[later],
        high_at(later + 1, numbers, field, now),
        field,
        now,
      )
    }

    if place >= 16 { field.ledger.words.cells.prefetch(numbers[place - 16]) }
    if place >= 8 { field.ledger.words.prefetch_spelling(numbers[place - 8]) }

    number = numbers[place]
    score = scores.decayed_score(field.total_at(number).moved_to(now.period), decay)
    prove tally_at(number, field).gives(score, now)
    if place < leaders.size {
      word = field.word_at(number)
      leaders[place] = Leader { word, score, is_clear: score.versus(below) == :ahead }
    }

    below = score
  }
}

inline fn Board.field(self) -> Field {
  claim @has_field(result)
  claim result.changes.count(change => change.number is none) == @backlog.new_words(@ledger)

  Field.new(@ledger, @backlog, @window)
}

inline fn Board.reading_point(self, now: Moment) -> Point fails TooEarly {
  claim fails == (now < @latest)
  claim if succeeds {
    result == locate(now, @half_life) and result.period >= @period
  }

  if now < @latest { fail TooEarly { now, latest: @latest } }
  proof timeline.locate_keeps_order(@latest, now, @half_life)
  @window.locate(now)
}

// One word's total in exact numbers, and the period that it's measured in. This is the plain model
// that the claims judge a board by.
spec data Tally { period: Int, units: Units }

spec fn Board.tally(self, word: [u8]) -> Tally {
  opaque

  claim result.period == @period and result.units.most >= 0

  Tally { period: @period, units: @ledger.units_of(word).plus(@backlog.units_of(word, @window)) }
}

// What `word_count` returns.
spec fn Board.size(self) -> Int { @ledger.size() + @backlog.new_words(@ledger) }

spec fn Tally.moved_to(self, period: Int) -> Tally {
  Tally { period, units: @units.after(period - @period) }
}

// Says whether this is the score that the total has at that time.
spec fn Tally.gives(self, score: Score, now: Point) -> Bool {
  0 <= @units.least <= @units.most
    and score.low.units() == scores.low_units(@units, @period, now)
    and score.high.units() == @high(now)
}

spec fn Tally.low(self, now: Point) -> Int { scores.low_units(@units, @period, now) }

spec fn Tally.high(self, now: Point) -> Int { scores.high_units(@units, @period, now) }

// A mention of any word may move the landmark, and one of this word then adds its weight.
spec fn Tally.hear(self, word: Str, mention: Mention, half_life: HalfLife) -> Tally {
  if mention.count == 0 { return self }

  point = locate(mention.at, half_life)
  moved = @moved_to(max(@period, point.period))
  if mention.word != word { return moved }
  Tally { ..moved, units: moved.units.plus(sums.weight_units(mention.count, point, moved.period)) }
}

spec fn Tally.hear_all(self, word: Str, mentions: [Mention], half_life: HalfLife) -> Tally {
  claim result.period >= @period

  last = mentions.last() else return self
  @hear_all(word, mentions[..mentions.size - 1], half_life).hear(word, last, half_life)
}

spec fn is_refused(mention: Mention, cutoff: Moment) -> Bool {
  mention.count > 0 and mention.at > cutoff
}

spec fn accepted(mentions: [Mention], cutoff: Moment) -> [Mention] {
  mentions.filter(mention => not is_refused(mention, cutoff))
}

spec fn refused_positions(mentions: [Mention], cutoff: Moment) -> [Int] {
  claim every i in result { 0 <= i < mentions.size and is_refused(mentions[i], cutoff) }
  claim every i in 0..mentions.size {
    if is_refused(mentions[i], cutoff) { result.has(i) }
  }

  claim every n in 1..result.size { result[n - 1] < result[n] }

  last = mentions.last() else return []
  earlier = refused_positions(mentions[..mentions.size - 1], cutoff)
  if is_refused(last, cutoff) { earlier + [mentions.size - 1] } else { earlier }
}

spec fn is_mentioned(word: Str, mentions: [Mention]) -> Bool {
  any mention in mentions { mention.word == word and mention.count > 0 }
}

spec fn latest_of(start: Moment, mentions: [Mention]) -> Moment {
  last = mentions.last() else return start
  earlier = latest_of(start, mentions[..mentions.size - 1])
  if last.count == 0 { earlier } else { max(earlier, last.at) }
}

spec fn Board.standing(self, word: [u8]) -> Standing {
  Standing { most: @tally(word).units.most, word }
}

spec fn has_word(leaders: [Leader], word: [u8]) -> Bool {
  any leader in leaders { leader.word.bytes == word }
}

// Each leader is right, and if there was room for more, every word that has a total is there.
spec fn Board.is_led_by(self, leaders: [Leader], limit: Int, now: Point) -> Bool {
  (every place in 0..leaders.size { @is_next_leader(leaders[place], leaders[..place], now) })
    and (leaders.size == limit
      or every word: Text { has_word(leaders, word) or @tally(word).units.most == 0 })
}

// It has its word's score, and is the highest word that isn't listed above it. It's clear exactly
// when its lower bound is above 0, and above the upper bound of each of those other words.
spec fn Board.is_next_leader(self, leader: Leader, above: [Leader], now: Point) -> Bool {
  opaque
  low = leader.score.low.units()
  @tally(leader.word).gives(leader.score, now)
    and (every higher in above { @standing(higher.word).is_above(@standing(leader.word)) })
    and (every other: Text {
      other == leader.word
        or has_word(above, other)
        or @tally(other).units.most == 0
        or @standing(leader.word).is_above(@standing(other))
    })
    and leader.is_clear
      == (low > 0 and every other: Text {
        other == leader.word or has_word(above, other) or @tally(other).high(now) < low
      })
}
