import random
import ./bounds { is_about }
import ./histories { History, Offset, ShortHalfLife, Word, exact_score, moment }
import ./plain { PlainBoard }
import ./samples {
  entry_of, forged, friday, hour, largest_entry, monday, next_landmark, starting_board, thursday,
  tuesday, varied_word, wednesday,
}

const sunday = monday + 6 * 24h

// On Wednesday, these score 10, 1.5 and 15.
fn three_words() -> Board {
  var board = starting_board()
  board.add("aura", 3, tuesday)
  board
}

fn Board.numbers(self, words: [Str], now: Moment) -> List<Int?> {
  @places(words, now).map(place => place?.number)
}

test "places come in the order that's asked, and asking changes nothing" {
  board = three_words()
  saved = board.save()
  expect board.numbers(["aura", "yeet", "rizz", "aura"], each(wednesday, sunday)) == [3, 1, 2, 3]
  expect board.numbers(["aura"], wednesday) == [3]
  expect board.save() == saved
}

test "equal scores share a place, as in a race" {
  var board = three_words()
  board.add("mid", 10, wednesday)
  expect board.numbers(["yeet", "mid", "rizz", "aura"], wednesday) == [1, 2, 2, 4]

  board.add("aura", 20, wednesday)
  expect board.numbers(["aura", "yeet", "mid", "rizz"], wednesday) == [1, 2, 3, 3]
}

test "a word that was never mentioned has no place" {
  var board = three_words()
  board.add("mid", 0, monday)
  expect board.add("cap", 99, friday) fails AfterCutoff { .. }
  expect board.numbers(["Rizz", "mid", "cap", "rizz"], wednesday) == [none, none, none, 2]
  expect board.numbers([], wednesday) == []
  expect Board.new(24h, thursday).numbers(["rizz"], wednesday) == [none]
}

test "a time before the latest mention is too early, whatever words are asked about" {
  words: List<Str> = each(["rizz"], ["cap"], [])
  expect three_words().numbers(words, tuesday) fails TooEarly { now: tuesday, latest: wednesday }
}

test "a merged board has the places of both boards' mentions, and so has a loaded one" {
  var board = three_words(), other = Board.new(24h, thursday)
  other.add("rizz", 12, tuesday)
  other.add("aura", 29, tuesday)
  board.merge(other)
  expect board.numbers(["aura", "rizz", "yeet"], wednesday) == [1, 1, 3]
  expect board.reloaded().numbers(["aura", "rizz", "yeet"], wednesday) == [1, 1, 3]
}

test "words keep their places across a landmark" {
  var board = three_words()
  board.set_cutoff(next_landmark)
  board.add("mid", 3, next_landmark)
  board.add("rizz", 1, next_landmark)
  board.add("groovy", 1, Moment.epoch())
  expect board.period == three_words().period + 1
  expect board.numbers(["mid", "rizz", "yeet", "aura", "groovy"], next_landmark) == [1, 2, 3, 4, 5]
}

test "equal scores share a place even if their totals' bits differ" {
  var board = Board.new(7h, end_of_time)
  for word in ["yeet", "rizz"] { board.add(word, 3, hour(1)) }

  // Each mention from before the landmark is rounded by itself.
  board.add("yeet", 9, hour(-3))
  for _ in 0..9 { board.add("rizz", 1, hour(-3)) }
  expect board.total("yeet") != board.total("rizz")
  expect board.numbers(["yeet", "rizz"], hour(each(1, 400))) == [1, 1]
}

test "a word with wide bounds doesn't pass one that scores more" {
  var board = Board.new(1h, end_of_time)
  board.add("latest", 1, hour(64))
  board.add("rizz", 50, hour(0))
  board.add("slay", 40, hour(0))

  // These come to 30, but each could be worth 1 or nothing, for all that the board can tell.
  for _ in 0..60 { board.add("yeet", 1, hour(-1)) }
  expect board.compare("rizz", "slay", hour(64)) == :ahead
  expect board.numbers(["latest", "rizz", "slay", "yeet"], hour(64)) == [1, 2, 2, 2]
}

test "words that are each too close to the next share a place, whichever are asked about" {
  var board = Board.new(1h, end_of_time)
  for n in 0..100 { board.add("w{n}", (1 << 50) + 5 * n, hour(0)) }
  board.add("above", (1 << 50) + 520, hour(0))
  board.add("below", (1 << 50) - 20, hour(0))
  expect board.compare("w2", "w0", hour(0)) == :ahead
  expect board.numbers(["w{each(0, 50, 99)}"], hour(0)) == [2]
  expect board.numbers(["above", "w99", "w0", "below"], hour(0)) == [1, 2, 2, 102]
}

test "words share a place once they've faded too far to call" {
  board = three_words()
  later = wednesday + 100 * 24h
  expect board.compare("yeet", "aura", later) == :too_close
  expect board.numbers(["aura", "yeet", "mid"], each(later, end_of_time)) == [1, 1, none]
}

test "the largest and smallest totals that load have places" {
  board = Board.load(forged([entry_of("a", Fixed {}, 1), largest_entry("b")], 2))
  expect board.numbers(["a", "b"], hour(each(0, 63, 64))) == [2, 1]
}

// Checks each word's place and how many share it, when it's asked about with the others and alone.
fn Board.expect_places(self, now: Moment, expected: [(Str, Int, Int)]) {
  together = @places(expected.map(((word, _, _)) => word), now)
  for i, (word, number, shared_by) in expected {
    expect together[i] == Place { number, shared_by }
    expect @places([word], now) == [Place { number, shared_by }]
  }
}

test "a place says how many words share it" {
  var board = three_words()
  board.add("mid", 10, wednesday)
  board.expect_places(wednesday, [("yeet", 1, 1), ("mid", 2, 2), ("rizz", 2, 2), ("aura", 4, 1)])
  expect board.places(["cap"], wednesday) == [none]

  faded = monday + 82 * 24h  // 2027-03-27
  board.expect_places(faded, [("yeet", 1, 4), ("mid", 1, 4), ("rizz", 1, 4), ("aura", 1, 4)])
}

test "a place is shared by the whole of a chain, even by the words below the one that's asked" {
  var board = Board.new(24h, thursday)
  for (word, more) in [("a", 10_000), ("b", 5000), ("c", 0)] {
    board.add(word, (1 << 60) + more, monday)
  }

  board.add("d", 1, monday)
  expect board.compare("a", "c", monday) == :ahead
  expect board.compare("b", each("a", "c"), monday) == :too_close
  board.expect_places(monday, [("a", 1, 3), ("b", 1, 3), ("c", 1, 3), ("d", 4, 1)])
}

test "one word's late mentions can make a chain" {
  old_news = List.filled(100_000, Mention { word: "groovy", count: 1, at: Moment.epoch() })
  news = [
    Mention { word: "mid", count: 3, at: next_landmark },
    Mention { word: "rizz", count: 1000, at: next_landmark - 60 * 24h },
    Mention { word: "aura", count: 10, at: next_landmark - 60 * 24h },
  ]

  var board = Board.new(24h, next_landmark), late = copy board
  expect board.add_all(old_news) == [] and board.add_all(news) == []
  board.expect_places(next_landmark, [
    ("mid", 1, 1),
    ("rizz", 2, 1),
    ("aura", 3, 1),
    ("groovy", 4, 1),
  ])

  expect late.add_all(news) == [] and late.add_all(old_news) == []
  late.expect_places(next_landmark, [
    ("mid", 1, 1),
    ("rizz", 2, 3),
    ("aura", 2, 3),
    ("groovy", 2, 3),
  ])
}

test "words that look alike are different words, and their spelling plays no part in a place" {
  var board = Board.new(24h, end_of_time)
  for word in ["\u{e9}", "rizz", "e\u{301}", "Rizz", ""] { board.add(word, 1, monday) }
  expect board.word_count() == 5
  expect board.standings(10)
    == [("", false), ("Rizz", false), ("e\u{301}", false), ("rizz", false), ("\u{e9}", true)]
  board.expect_places(monday, board.standings(10).map(((word, _)) => (word, 1, 5)))
}

test "a faded word has a place, though it's too close to call against one that has none" {
  var board = Board.new(24h, end_of_time)
  board.add("rizz", 40, monday)
  board.add("groovy", 1, Moment.epoch())
  expect board.standings(10) == [("rizz", true), ("groovy", false)]
  expect board.compare("groovy", "cap", monday) == :too_close
  board.expect_places(monday, [("groovy", 2, 1)])
  expect board.places(["cap"], monday) == [none]
}

test "a tie can end at a landmark, and another can begin across it" {
  eve = next_landmark - 24h
  var board = Board.new(24h, end_of_time)
  for (word, count) in [("rizz", 1000), ("yeet", 1000), ("mid", 999)] {
    board.add(word, count, eve)
  }

  board.expect_places(eve, [("rizz", 1, 2), ("yeet", 1, 2), ("mid", 3, 1)])

  board.add("rizz", 1, next_landmark)
  board.add("aura", 500, next_landmark)
  for (word, value) in [("rizz", 501.0), ("yeet", 500.0), ("aura", 500.0), ("mid", 499.5)] {
    expect is_about(board.score(word, next_landmark), value)
  }

  board.expect_places(next_landmark, [
    ("rizz", 1, 1),
    ("yeet", 2, 2),
    ("aura", 2, 2),
    ("mid", 4, 1),
  ])
}

test "words that are waiting tie with one that was too long to wait, and still do once loaded" {
  (shorter, longer) = ("x".repeat(1024), "x".repeat(1025))
  var board = Board.new(24h, end_of_time)
  for n in 1..=10_000 { board.add("w{n}", n, monday) }
  board.add(longer, 20_000, monday)
  board.add(shorter, 20_000, monday)
  board.add("w1", 19_999, monday)
  expect not board.backlog.is_empty()

  if each(false, true) { board = board.reloaded() }
  expect board.word_count() == 10_002
  expect board.standings(4) == [("w1", false), (shorter, false), (longer, true), ("w10000", true)]
  board.expect_places(monday, [("w1", 1, 3), (shorter, 1, 3), (longer, 1, 3)])
  board.expect_places(monday, [("w10000", 4, 1), ("w2", 10_002, 1)])
}

// Some of the words are far apart, some tie and some nearly do, and some have wide bounds.
test "places agree with the plain board's" (vocabulary: Vocabulary, hours_later: u8, seed: u64) {
  var board = Board.new(1h, end_of_time), plain = PlainBoard.new(1h), rng = random.new(seed)
  board.large_size = rng.below(40)
  words = List.filled_by(1 + vocabulary / 5, n => varied_word(n))
  for _ in 0..2 * words.size {
    word = words[rng.below(words.size)]
    count = [0, 1 << 50][rng.below(2)] + rng.below([3, 100][rng.below(2)])
    at = hour([-70, -1, 0, 0, 1, 64][rng.below(6)])
    board.add(word, count, at)
    plain.add(word, count, at)
  }

  now = board.latest + hours_later / 2 * 1h
  asked = List.filled_by(rng.below(12), _ => words[rng.below(words.size)])
  board.expect_places_of(plain, asked, now)
}

// The chains are from a part in 2^47 of their scores long to many times those scores.
test "as many words have a place as it says, whichever are asked about" (seed: u64) {
  var board = Board.new(1h, end_of_time), rng = random.new(seed)
  board.large_size = rng.below(40)
  board.add("latest", 1, hour(64))
  var words = List.filled_by(1 + rng.below(100), n => varied_word(n))
  (least, spread) = [(1, 300), (1 << 30, 300), (1 << 50, 300), (1 << 62, 1 << 21)][rng.below(4)]
  for word in words {
    board.add(word, least + rng.below(spread), hour([0, 0, 64][rng.below(3)]))
    for _ in 0..[0, 0, 0, 20][rng.below(4)] { board.add(word, 1, hour(-1)) }
  }

  words.push("latest")
  now = hour(64 + [0, 0, rng.below(130)][rng.below(3)])
  places = board.places(words, now)
  for i, word in words {
    place = try places[i]
    expect places.count(other => other?.number == place.number) == place.shared_by
    expect board.places([word], now) == [place]
  }
}

test "a word with a better place is certainly ahead, and truly scores more" (
  micros: ShortHalfLife,
  history: History,
  wait: Offset,
) {
  var board = Board.new(micros * 1us, end_of_time)
  for said in history { board.hear(said) }

  now = max(board.latest, moment(wait, board.half_life))
  truths = Word.all.map(word => exact_score(history, word, board.half_life, now))
  for i, word in Word.all {
    for k, other in Word.all {
      [some(own), some(theirs)] = board.numbers([word.name, other.name], now) else continue
      if own >= theirs { continue }
      expect board.compare(word.name, other.name, now) == :ahead
      expect truths[i].compare(truths[k]) > 0
    }
  }
}

test "a word's true place is one of those that its place covers" (
  micros: ShortHalfLife,
  history: History,
  wait: Offset,
) {
  var board = Board.new(micros * 1us, end_of_time)
  for said in history { board.hear(said) }

  now = max(board.latest, moment(wait, board.half_life))
  truths = Word.all.map(word => exact_score(history, word, board.half_life, now))
  for i, word in Word.all {
    place = board.places([word.name], now)[0] else continue
    true_place = 1 + truths.count(other => other.compare(truths[i]) > 0)
    expect place.number <= true_place <= place.number + place.shared_by - 1
  }
}
