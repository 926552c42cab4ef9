import random
import ./plain { PlainBoard }

const sunday = monday + 6 * 24h

// On Wednesday, these score 10, 1.5 and 15.
fn three_words() -> Board {
  var board = starting_board()
  board.add("aura", 3, tuesday)
  board
}

test "places come in the order that's asked, and asking changes nothing" {
  board = three_words()
  saved = board.save()
  expect board.places(["aura", "yeet", "rizz", "aura"], each(wednesday, sunday)) == [3, 1, 2, 3]
  expect board.places(["aura"], wednesday) == [3]
  expect board.save() == saved
}

test "equal scores share a place, as in a race" {
  var board = three_words()
  board.add("mid", 10, wednesday)
  expect board.places(["yeet", "mid", "rizz", "aura"], wednesday) == [1, 2, 2, 4]

  board.add("aura", 20, wednesday)
  expect board.places(["aura", "yeet", "mid", "rizz"], wednesday) == [1, 2, 3, 3]
}

test "a word that was never mentioned has no place" {
  var board = three_words()
  board.add("mid", 0, monday)
  expect board.add("cap", 99, friday) fails AfterCutoff { .. }
  expect board.places(["Rizz", "mid", "cap", "rizz"], wednesday) == [none, none, none, 2]
  expect board.places([], wednesday) == []
  expect Board.new(24h, thursday).places(["rizz"], wednesday) == [none]
}

test "a time before the latest mention is too early, whatever words are asked about" {
  words: List<Str> = each(["rizz"], ["cap"], [])
  expect three_words().places(words, tuesday) fails TooEarly { now: tuesday, latest: wednesday }
}

test "a merged board has the places of both boards' mentions, and so has a loaded one" {
  var board = three_words(), other = Board.new(24h, thursday)
  other.add("rizz", 12, tuesday)
  other.add("aura", 29, tuesday)
  board.merge(other)
  expect board.places(["aura", "rizz", "yeet"], wednesday) == [1, 1, 3]
  expect board.reloaded().places(["aura", "rizz", "yeet"], wednesday) == [1, 1, 3]
}

test "words keep their places across a landmark" {
  var board = three_words()
  landmark = monday + 42 * 24h  // 2027-02-15
  board.set_cutoff(landmark)
  board.add("mid", 3, landmark)
  board.add("rizz", 1, landmark)
  board.add("groovy", 1, Moment.epoch())
  expect board.period == three_words().period + 1
  expect board.places(["mid", "rizz", "yeet", "aura", "groovy"], landmark) == [1, 2, 3, 4, 5]
}

test "equal scores share a place even if their totals' bits differ" {
  var board = Board.new(7h, end_of_time)
  for word in ["yeet", "rizz"] { board.add(word, 3, hour(1)) }

  // Each mention from before the landmark is rounded by itself.
  board.add("yeet", 9, hour(-3))
  for _ in 0..9 { board.add("rizz", 1, hour(-3)) }
  expect board.total("yeet") != board.total("rizz")
  expect board.places(["yeet", "rizz"], hour(each(1, 400))) == [1, 1]
}

test "a word with wide bounds doesn't pass one that scores more" {
  var board = Board.new(1h, end_of_time)
  board.add("latest", 1, hour(64))
  board.add("rizz", 50, hour(0))
  board.add("slay", 40, hour(0))

  // These come to 30, but each could be worth 1 or nothing, for all that the board can tell.
  for _ in 0..60 { board.add("yeet", 1, hour(-1)) }
  expect board.compare("rizz", "slay", hour(64)) == :ahead
  expect board.places(["latest", "rizz", "slay", "yeet"], hour(64)) == [1, 2, 2, 2]
}

test "words that are each too close to the next share a place, whichever are asked about" {
  var board = Board.new(1h, end_of_time)
  for n in 0..100 { board.add("w{n}", (1 << 50) + 5 * n, hour(0)) }
  board.add("above", (1 << 50) + 520, hour(0))
  board.add("below", (1 << 50) - 20, hour(0))
  expect board.compare("w2", "w0", hour(0)) == :ahead
  expect board.places(["w{each(0, 50, 99)}"], hour(0)) == [2]
  expect board.places(["above", "w99", "w0", "below"], hour(0)) == [1, 2, 2, 102]
}

test "words share a place once they've faded too far to call" {
  board = three_words()
  later = wednesday + 100 * 24h
  expect board.compare("yeet", "aura", later) == :too_close
  expect board.places(["aura", "yeet", "mid"], each(later, end_of_time)) == [1, 1, none]
}

test "the largest and smallest totals that load have places" {
  (ones, most) = (u64.max_value(), (u64(1) << 63) - 1)
  largest = Fixed { word3: most, word2: ones, word1: ones, word0: ones }
  board = Board.load(forged([entry_of("a", Fixed {}, 1), entry_of("b", largest, most)], 2))
  expect board.places(["a", "b"], hour(each(0, 63, 64))) == [2, 1]
}

// Some of the words are far apart, some tie and some nearly do, and some have wide bounds.
test "places agree with the plain board's" (vocabulary: Vocabulary, hours_later: u8, seed: u64) {
  var board = Board.new(1h, end_of_time), plain = PlainBoard.new(1h), rng = random.new(seed)
  board.large_size = rng.below(40)
  words = List.filled_by(1 + vocabulary / 5, n => varied_word(n))
  for _ in 0..2 * words.size {
    word = words[rng.below(words.size)]
    count = [0, 1 << 50][rng.below(2)] + rng.below([3, 100][rng.below(2)])
    at = hour([-70, -1, 0, 0, 1, 64][rng.below(6)])
    board.add(word, count, at)
    plain.add(word, count, at)
  }

  now = board.latest + hours_later / 2 * 1h
  asked = List.filled_by(rng.below(12), _ => words[rng.below(words.size)])
  expect board.places(asked, now) == asked.map(word => plain.place(word, now))
}

test "a word with a better place is certainly ahead, and truly scores more" (
  micros: ShortHalfLife,
  history: History,
  wait: Offset,
) {
  var board = Board.new(micros * 1us, end_of_time)
  for said in history { board.hear(said) }

  now = max(board.latest, moment(wait, board.half_life))
  truths = Word.all.map(word => exact_score(history, word, board.half_life, now))
  for i, word in Word.all {
    for k, other in Word.all {
      [some(own), some(theirs)] = board.places([word.name, other.name], now) else continue
      if own >= theirs { continue }
      expect board.compare(word.name, other.name, now) == :ahead
      expect truths[i].compare(truths[k]) > 0
    }
  }
}
