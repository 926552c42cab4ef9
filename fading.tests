import random
import ./bounds { holds, is_about }
import ./cell { stamp_limit }
import ./histories { History, Offset, Said, ShortHalfLife, Word, exact_score, mentions_of, moment }
import ./plain { PlainBoard }
import ./samples { hour, nth_word, varied_word }

// These helpers are shared with merge.tests, places.tests and saving.tests. They have to be here,
// since only a module's own tests can add methods to it, or reach its private fields.

fn Board.standings(self, limit: Size) -> List<(Text, Bool)> {
  @leaders(limit, @latest).map(leader => (leader.word, leader.is_clear))
}

fn Board.hear(edit self, said: Said) {
  @add(said.word.name, said.count, moment(said.offset, @half_life))
}

fn Board.reloaded(self) -> Board { Board.load(@save()) }

type Vocabulary = Int where 1 <= it <= 300

// A board with many ties and near ties, and with totals from several periods.
fn crowded_board(vocabulary: Vocabulary, seed: u64) -> Board {
  var board = Board.new(1h, end_of_time), rng = random.new(seed)
  board.large_size = rng.below(400)
  board.ledger.contenders.kept = 1 + rng.below(60)
  for _ in 0..2 * vocabulary {
    count = [1, 2, 1 << 62][rng.below(3)] + rng.below(2)
    board.add(nth_word(rng.below(vocabulary)), count, hour([-150, -70, -1, 0, 1, 70][rng.below(6)]))
  }

  board
}

fn Board.expect_answers_of(self, other: Board, words: [Text]) {
  expect @latest == other.latest and @period == other.period
  expect @word_count() == other.word_count()
  for limit in [3, @word_count() + 1] {
    expect @leaders(limit, @latest) == other.leaders(limit, @latest)
  }

  for word in words {
    expect @total(word) == other.total(word) and @score(word, @latest) == other.score(word, @latest)
  }
}

// Reads the board in every way, as it is and as it fades and is given more.
fn Board.expect_readable(take self) {
  var board = self
  board.set_cutoff(end_of_time)
  for periods in 0..6 {
    now = board.latest + min(periods, 1) * 64 * board.half_life
    for leader in board.leaders(board.word_count(), now) {
      expect board.score(leader.word, now) == leader.score and leader.score.high > Fixed {}
      expect leader.score.estimate() > 0.0 and "{leader.score}" != ""
      board.add(leader.word, Int.max_value(), now)
      board.add(leader.word, 1, start_of_time)
    }
  }
}

fn Board.expect_leaders_of(self, plain: PlainBoard, limit: Size, now: Moment) {
  leaders = @leaders(limit, now).map(leader => (leader.word, leader.score, leader.is_clear))
  expect leaders == plain.leaders(limit, now)
}

fn Board.expect_places_of(self, plain: PlainBoard, words: [Str], now: Moment) {
  places = @places(words, now).map(place => place.map(found => (found.number, found.shared_by)))
  expect places == words.map(word => plain.place(word, now))
}

fn Board.expect_word_of(self, plain: PlainBoard, word: Str) {
  expect @word_count() == plain.totals.size and @period == plain.period
  expect @total(word) == plain.total(word)
  expect @score(word, @latest) == plain.score(word, @latest)
}

// The contenders are the cells that are marked so, and no other word is above the bar.
fn Ledger.expect_every_contender(self) {
  expect @contenders.numbers.size == @words.cells.count(cell => cell.is_contender())
  expect @contenders.numbers.all(number => @words.cells[number].is_contender())
  for number, cell in @words.cells {
    expect cell.is_contender() or @total_at(number).most() <= @contenders.bar
  }
}

fn Board.expect_same_as(self, plain: PlainBoard) {
  for word, _ in plain.totals { @expect_word_of(plain, word) }
  @ledger.expect_every_contender()
  for limit in [1, 100, plain.totals.size] { @expect_leaders_of(plain, limit, @latest + 1h) }
  for word in plain.totals.keys().last_items(2) { @expect_places_of(plain, [word], @latest + 1h) }

  bytes = @save()
  expect bytes == plain.save() and Board.load(bytes).save() == bytes
}

// The tests of scores and leaders.

test "a count halves with each half-life" {
  var board = Board.new(24h, end_of_time)
  board.add("rizz", 40, hour(7))
  expect is_about(board.score("rizz", hour(7)), 40.0)
  expect is_about(board.score("rizz", hour(31)), 20.0)
  expect is_about(board.score("rizz", hour(79)), 5.0)
}

test "a few recent mentions beat many old ones" {
  var board = Board.new(24h, end_of_time)
  board.add("yeet", 40, hour(0))
  board.add("rizz", 11, hour(48))
  expect board.compare("rizz", "yeet", hour(48)) == :ahead
  expect board.compare("yeet", "rizz", hour(500)) == :behind
}

test "scores that are truly equal are too close to call" {
  var board = Board.new(7h, end_of_time)
  board.add("yeet", 4, hour(1))
  board.add("rizz", 1, hour(15))
  expect board.compare("rizz", "yeet", hour(each(15, 16, 400, 9000))) == :too_close
}

test "one mention in ten trillion settles a lead" {
  var board = Board.new(7h, end_of_time)
  board.add("yeet", 10_000_000_000_000, hour(1))
  board.add("rizz", 10_000_000_000_001, hour(1))
  expect board.compare("rizz", "yeet", hour(3)) == :ahead
}

test "a word that was never mentioned scores exactly 0, and a count of 0 isn't a mention" {
  var board = Board.new(1h, end_of_time)
  board.add("rizz", 0, hour(9))
  expect board == Board.new(1h, end_of_time)
  expect board.score("rizz", hour(0)) == Score {}
}

test "a reading before the latest mention is refused" {
  var board = Board.new(1h, end_of_time)
  board.add("rizz", 1, hour(9))
  board.add("yeet", 1, hour(2))
  expect board.score("yeet", hour(8)) fails TooEarly { now: hour(8), latest: hour(9) }
  expect board.compare("yeet", "rizz", hour(8)) fails TooEarly { .. }
  expect board.leaders(each(0, 1), hour(8)) fails TooEarly { .. }
  expect "{TooEarly { now: hour(8), latest: hour(9) }}"
    == "can't read scores at {hour(8)}, before the latest mention at {hour(9)}"
}

test "moving the landmark doesn't visit the other words" {
  var board = Board.new(1h, end_of_time)
  board.add("yeet", 3, hour(1))
  stored = board.ledger.words.cells[0]
  board.add("rizz", 1, hour(64))
  expect board.period == 1 and board.ledger.words.cells[0] == stored
  expect board.total("yeet") == Total { period: 1, sum: Fixed { word0: 6 } }
}

test "mentions from before the landmark keep count of the bits that they drop" {
  var board = Board.new(1h, end_of_time)
  board.add("rizz", 1, hour(640))
  for _ in 0..3 { board.add("yeet", 1, hour(0)) }
  expect board.total("yeet") == Total { period: 10, dropped: 3 }
}

test "the largest counts fit at the ends of time, with the shortest and longest half-lives" {
  var board = Board.new(each(1us, (1 << 60) * 1us), end_of_time)
  first = board.latest
  last = Moment.epoch() + (1 << 59) * 1us
  for at in [first, last, last, last - 1us, first] { board.add("rizz", Int.max_value(), at) }
  expect board.score("rizz", last).low > Fixed { word2: 1 }
}

test "a leader isn't clear if it ties with a word that didn't make the list" {
  var board = Board.new(1h, end_of_time)
  expect board.standings(3) == []

  for (word, count) in [("yeet", 5), ("rizz", 9), ("slay", 5)] { board.add(word, count, hour(1)) }
  expect board.standings(0) == []
  expect board.standings(2) == [("rizz", true), ("slay", false)]
  expect board.standings(1 << 56) == [("rizz", true), ("slay", false), ("yeet", true)]
}

test "a leader isn't clear of a word whose dropped bits could overtake it" {
  var board = Board.new(1h, end_of_time)
  board.add("latest", 1, hour(64))
  board.add("rizz", 20, hour(0))
  board.add("slay", 10, hour(0))
  for _ in 0..60 { board.add("yeet", 1, hour(-1)) }
  expect board.standings(3) == [("latest", true), ("yeet", false), ("rizz", true)]
}

// The generated tests.

test "the true score is within the bounds, and they're close" (
  micros: ShortHalfLife,
  history: History,
  wait: Offset,
) {
  var board = Board.new(micros * 1us, end_of_time)
  for said in history { board.hear(said) }

  now = max(board.latest, moment(wait, board.half_life))
  for word in Word.all {
    truth = exact_score(history, word, board.half_life, now)
    expect holds(board.score(word.name, now), truth, mentions_of(word, history))
  }
}

test "a score rises only when its word is mentioned" (
  micros: ShortHalfLife,
  steps: List<(Said, u32)>,
) {
  var board = Board.new(micros * 1us, end_of_time), now = board.latest, before = Score {}
  for (said, wait) in steps {
    board.hear(said)
    now = max(now, board.latest) + wait * 1us
    after = board.score("rizz", now)
    if said.word != :rizz { expect after.low <= before.low and after.high <= before.high }
    before = after
  }
}

test "within a period, any order of arrival gives the same bits" (
  micros: ShortHalfLife,
  earlier: History,
  batch: History,
  seed: u64,
) {
  var board = Board.new(micros * 1us, end_of_time)
  for said in earlier { board.hear(said) }

  // The batch may reach back past the landmark, but it can't move it.
  board.add("latest", 1, moment(200_000, board.half_life))

  var other = copy board, shuffled = copy batch, rng = random.new(seed)
  rng.shuffle(edit shuffled)
  for said in batch { board.hear(said) }
  for said in shuffled { other.hear(said) }
  for word in Word.all { expect board.total(word.name) == other.total(word.name) }
}

test "the leaders agree with scoring and sorting every word" (
  vocabulary: Vocabulary,
  limit: u8,
  hours_later: u8,
  seed: u64,
) {
  board = crowded_board(vocabulary, seed)
  now = board.latest + hours_later * 1h
  words =
    List.filled_by(vocabulary, n => nth_word(n)).filter(word => board.score(word, now) != Score {})
  var all = words.sorted().map(word => (word, board.total(word).most()))
  all.sort_with((a, b) => a.1 > b.1)
  all_scores = all.map(((word, _)) => board.score(word, now))

  leaders = board.leaders(limit, now)
  expect leaders.map(leader => leader.word) == all.first_items(limit).map(((word, _)) => word)
  for place, leader in leaders {
    rest = all_scores[place + 1..]
    expect leader.score == all_scores[place]
    expect rest.all(other => other.low <= leader.score.high)
    expect leader.is_clear
      == (leader.score.low > Fixed {} and rest.all(other => other.high < leader.score.low))
  }
}

test "a ranking down to a bar has the leaders' totals, as far as that bar" (
  vocabulary: Vocabulary,
  n: u8,
  seed: u64,
) {
  board = crowded_board(vocabulary, seed)
  bar = board.total(nth_word(n % vocabulary)).most()
  field = board.field()
  numbers = cuts.down_to(field, cuts.cut_at(field, bar))
  mosts = board.leaders(vocabulary, board.latest).map(leader => board.total(leader.word).most())
  expect numbers.map(number => field.most_at(number)) == mosts.filter(most => most >= bar)
  expect Set.of(numbers).size == numbers.size
}

test "a batch gives the same board as its mentions one by one" (
  vocabulary: Vocabulary,
  size: u8,
  seed: u64,
) {
  var board = crowded_board(vocabulary, seed), rng = random.new(seed)
  words = List.filled_by(size, _ => nth_word(rng.below(2 * vocabulary)))
  var mentions = List<Mention>()
  for word in words {
    mentions.push(Mention { word, count: rng.below(3), at: hour(rng.below(400) - 200) })
  }

  var one_by_one = copy board
  for mention in mentions { one_by_one.add(mention.word, mention.count, mention.at) }
  expect board.add_all(mentions) == []
  expect board == one_by_one
}

test "mentions from one period give the same bits, whichever of them moves the landmark" (
  vocabulary: Vocabulary,
  mentions: List<(u8, Count, u32)>,
  seed: u64,
) {
  var board = crowded_board(vocabulary, seed), rng = random.new(seed)
  var other = copy board, shuffled = copy mentions
  rng.shuffle(edit shuffled)

  // The third period runs from hour 128 to hour 192, and these times fill most of it.
  for (n, count, ticks) in mentions { board.add(nth_word(n % 5), count, hour(128) + ticks * 53us) }
  for (n, count, ticks) in shuffled { other.add(nth_word(n % 5), count, hour(128) + ticks * 53us) }
  for n in 0..5 { expect board.total(nth_word(n)) == other.total(nth_word(n)) }
  expect board.leaders(20, hour(192)) == other.leaders(20, hour(192))
}

// Adds the mentions one at a time, and returns the positions of those that were refused.
fn Board.add_each(edit self, mentions: [Mention]) -> List<Size> {
  var refused = List<Size>()
  for i, mention in mentions {
    @add(mention.word, mention.count, mention.at) catch _ { refused.push(i) }
  }

  refused
}

// The cutoff moves both ways, and the mentions are on it, just either side of it and far from it.
test "a board answers as if it was never given the mentions after each cutoff" (
  vocabulary: Vocabulary,
  rounds: List<(Offset, u8)>,
  seed: u64,
) {
  var board = crowded_board(vocabulary, seed), rng = random.new(seed)
  var spared = copy board
  for (offset, size) in rounds {
    cutoff = moment(offset, 1h)
    board.set_cutoff(cutoff)
    words = List.filled_by(size % 50, _ => nth_word(rng.below(2 * vocabulary)))
    var mentions = List<Mention>()
    for word in words {
      distance = [0s, 1us, 1h, 64h, 400_000h, (1 << 60) * 1us][rng.below(6)]
      at = if rng.chance(0.5) { cutoff + distance } else { cutoff - distance }
      mentions.push(Mention { word, count: rng.below(3), at })
    }

    var disbelieved = List<Size>()
    for i, mention in mentions {
      if mention.at <= cutoff {
        spared.add(mention.word, mention.count, mention.at)
      } else if mention.count > 0 {
        disbelieved.push(i)
      }
    }

    refused = if rng.chance(0.5) { board.add_all(mentions) } else { board.add_each(mentions) }
    expect refused == disbelieved and board.cutoff == cutoff
    board.expect_answers_of(spared, words)
  }
}

// The tests against the plain board.

test "any mentions give the plain board's answers" (
  half_life: HalfLife,
  mentions: List<(Text, Count, Moment)>,
  large_size: u8,
) {
  var board = Board.new(half_life, end_of_time), plain = PlainBoard.new(half_life)
  board.large_size = large_size % 4
  board.ledger.contenders.kept = 1 + large_size / 4 % 4
  for (word, count, at) in mentions + mentions {
    board.add(word, count, at)
    plain.add(word, count, at)
    board.expect_word_of(plain, word)
  }

  board.expect_same_as(plain)
}

test "any cutoffs refuse what the plain board's do" (
  half_life: HalfLife,
  steps: List<(Moment?, Text, Count, Moment)>,
  large_size: u8,
) {
  var board = Board.new(half_life, end_of_time), plain = PlainBoard.new(half_life)
  board.large_size = large_size % 4
  for (new_cutoff, word, count, at) in steps + steps {
    if new_cutoff is some(cutoff) {
      board.set_cutoff(cutoff)
      plain.cutoff = cutoff
    }

    was_refused = board.add_each([Mention { word, count, at }]) == [0]
    expect was_refused == plain.refuses(count, at)
    plain.add(word, count, at)
    board.expect_word_of(plain, word)
  }

  board.expect_same_as(plain)
}

// Feeds both boards skewed words, some of them late, with reads in between. The seed also picks how
// large the counts are, how fast time passes and how late a mention may be.
fn expect_same_stream(size: Size, vocabulary: Size, seed: u64) {
  var board = Board.new(1h, end_of_time)
  var plain = PlainBoard.new(1h)
  var rng = random.new(seed)
  var now = hour(-30)
  most_count = [3, 3, 300, 1 << 40, Int.max_value()][rng.below(5)]
  most_gap = [0s, 1h, 300h, 300h, 3000h][rng.below(5)] / size
  most_late = [0s, 1h, 500h][rng.below(3)]
  board.large_size = [0, 20, 1000][rng.below(3)]
  board.ledger.contenders.kept = [2, 24, 1024][rng.below(3)]
  var done = 0
  while done < size {
    words = List.filled_by(1 + rng.below([2, size / 8][rng.below(2)]), _ => {
      varied_word(F64(vocabulary).pow(rng.float()).to_int_clamped(0, vocabulary))
    })

    var mentions = List<Mention>()
    for word in words {
      now += most_gap * rng.below(3)
      late = if rng.below(10) == 0 { rng.below(most_late.micros() + 1) * 1us } else { 0s }
      mentions.push(Mention { word, count: rng.below(most_count), at: now - late })
    }

    for mention in mentions { plain.add(mention.word, mention.count, mention.at) }
    if rng.below(2) == 0 {
      expect board.add_all(mentions) == []
    } else {
      for mention in mentions { board.add(mention.word, mention.count, mention.at) }
    }

    for word in words.last_items(4) { board.expect_word_of(plain, word) }
    board.expect_leaders_of(plain, rng.below(20), board.latest)
    done += words.size
  }

  board.expect_same_as(plain)
}

test "a generated stream gives the plain board's answers" (vocabulary: Vocabulary, seed: u64) {
  expect_same_stream(300, vocabulary, seed)
}

test "a long stream gives the plain board's answers" {
  set_time_limit(120s)
  expect_same_stream(20_000, 1_000_000, u64(each(0..8)))
}

test "words with the same hash are told apart while they wait" {
  prefix = each("", "a long one, number ")
  var seen = Map<u32, Text>(), n = 0
  while not seen.has(key_of("{prefix}{n}").hash()) {
    seen[key_of("{prefix}{n}").hash()] = "{prefix}{n}"
    n += 1
  }

  word = "{prefix}{n}"
  twin = seen.get(key_of(word).hash()) else panic("the search found it")
  var board = Board.new(1h, end_of_time), plain = PlainBoard.new(1h)
  board.large_size = 0
  for i in 0..70 {
    board.add(if i % 3 == 0 { word } else { twin }, i + 1, hour(1))
    plain.add(if i % 3 == 0 { word } else { twin }, i + 1, hour(1))
    board.expect_same_as(plain)
  }
}

test "a word that's too long to wait goes in ahead of those that are waiting" {
  var board = Board.new(1h, end_of_time), plain = PlainBoard.new(1h)
  board.large_size = 0
  words = ["rizz", "!".repeat(backlog.longest_to_wait), "!".repeat(backlog.longest_to_wait + 1)]
  for i in 0..70 {
    at = hour(if i % 5 == 0 { -1 } else { 2 * i })
    board.add(words[i % 3], i + 1, at)
    plain.add(words[i % 3], i + 1, at)
    board.expect_same_as(plain)
  }
}

test "a contender that fades to the bar doesn't push out a word that it then ties with" {
  var board = Board.new(1h, end_of_time)
  board.ledger.contenders.kept = 2
  for i, word in ["a", "b", "y", "z"] { board.add(word, i + 1, hour(0)) }
  expect board.standings(1) == [("z", true)]

  board.add("z", 1, hour(640))
  expect board.standings(2) == [("z", true), ("a", false)]

  board.ledger.contenders.kept = 3
  for i, word in ["w", "x", "y"] { board.add(word, i + 2, hour(640)) }
  board.add("z", 1, hour(6400))
  expect board.standings(2) == [("z", true), ("a", false)]
}

test "a ranking that's long enough to be split up agrees with the plain board" {
  var board = Board.new(1h, end_of_time), plain = PlainBoard.new(1h), rng = random.new(1)
  size = 2 * leaders_per_thread + 5
  for n in 0..size {
    // Words that have faded away, words that tie exactly, and words that nearly do.
    (count, at) = [(1, hour(-500)), (7, hour(1)), ((1 << 60) + n, hour(2))][rng.below(3)]
    board.add(varied_word(n), count, at)
    plain.add(varied_word(n), count, at)
  }

  expect not board.backlog.is_empty()
  board.expect_leaders_of(plain, each(3000, leaders_per_thread + 1, size), hour(3))
}

// The claims only cover calls that return, so this also shows that none panics in that state.
test "a board agrees with the plain one while its stamps run out" {
  set_time_limit(120s)
  var board = Board.new(1h, end_of_time), plain = PlainBoard.new(1h), rng = random.new(1)
  board.large_size = 20
  board.ledger.contenders.kept = 4

  // Each jump is of five periods, which uses up five stamps.
  jumps = stamp_limit / 5 - 4
  for jump in 0..jumps { board.add("early", 1, hour(320 * jump)) }
  plain.add("early", 1, hour(320 * (jumps - 2)))
  plain.add("early", 1, hour(320 * (jumps - 1)))
  expect board.ledger.words.cells[0].stamp() > stamp_limit - 30

  var now = board.latest
  for _ in 0..60 {
    now += rng.below(200) * 1h
    for _ in 0..rng.below(80) {
      word = varied_word(rng.below(60))
      count = [1, 1 << 62][rng.below(2)]
      at = now - [0h, 0h, 70h, 700h][rng.below(4)]
      board.add(word, count, at)
      plain.add(word, count, at)
    }

    board.expect_same_as(plain)
  }

  // Every word but the early one has changed since the stamps ran out.
  expect board.ledger.words.cells.count(cell => cell.is_spilled()) == 60
}
