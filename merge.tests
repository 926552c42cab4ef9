import random
import ./bounds { holds, is_about }
import ./histories { History, Offset, ShortHalfLife, Word, exact_score, mentions_of, moment }
import ./plain { PlainBoard }
import ./samples {
  forged, friday, hour, largest_entry, monday, next_landmark, nth_word, starting_board, thursday,
  tuesday, varied_word, wednesday,
}

fn second_board() -> Board {
  var board = Board.new(24h, friday)
  board.add("rizz", 12, tuesday)
  board.add("aura", 8, thursday)
  board
}

fn Board.merged_with(self, other: Board) -> Board {
  var board = copy self
  board.merge(other)
  board
}

test "a merged board is one that was given both boards' mentions" {
  var board = starting_board()
  other = second_board()
  saved = other.save()
  board.merge(other)
  expect board.word_count() == 3 and board.cutoff == thursday and board.latest == thursday
  expect board.standings(10) == [("aura", false), ("rizz", true), ("yeet", true)]

  leaders = board.leaders(10, thursday)
  for place, value in [8.0, 8.0, 7.5] { expect is_about(leaders[place].score, value) }

  var whole = starting_board()
  whole.add("rizz", 12, tuesday)
  whole.add("aura", 8, thursday)
  expect board.save() == whole.save() and other.save() == saved
}

test "a refused merge changes nothing, and nor does one with an empty board" {
  var board = starting_board()
  board.set_cutoff(wednesday)
  saved = board.save()
  match each(0..3) {
    0 => expect board.merge(second_board()) fails AfterCutoff { at: thursday, cutoff: wednesday }
    1 => expect board.merge(Board.new(25h, friday)) fails HalfLivesDiffer { mine: 24h, other: 25h }
    else => board.merge(Board.new(24h, friday))
  }

  expect board.save() == saved and is_about(board.score("rizz", wednesday), 10.0)
}

test "a loaded board whose cutoff is before its latest mention refuses a copy of itself" {
  var board = Board.new(24h, end_of_time)
  board.add("rizz", 40, monday)
  board.add("yeet", 15, wednesday)
  board.set_cutoff(monday)
  saved = board.save()

  var loaded = Board.load(saved)
  expect loaded.cutoff == monday and loaded.latest == wednesday
  expect loaded.merge(copy loaded) fails AfterCutoff { at: wednesday, cutoff: monday }
  expect loaded.save() == saved
}

test "a merge across a landmark gives the same bytes either way round" {
  var first = starting_board(), third = Board.new(24h, next_landmark)
  first.set_cutoff(next_landmark)
  third.add("rizz", 1, next_landmark)
  third.add("mid", 3, next_landmark)
  expect third.period == first.period + 1

  board = first.merged_with(third)
  expect board.save() == third.merged_with(first).save()
  expect board.standings(10) == [("mid", true), ("rizz", true), ("yeet", true)]

  leaders = board.leaders(10, next_landmark)
  expect is_about(leaders[0].score, 3.0)
  expect is_about(leaders[1].score, 1.0 + 40.0 * 0.5.powi(42))
  expect is_about(leaders[2].score, 15.0 * 0.5.powi(40))
}

// Merges the board into itself until that's refused, and returns how many times it wasn't.
fn Board.double_until_refused(edit self) -> Int {
  for merges in 0..200 {
    before = copy self
    @merge(before) catch TooLarge {} {
      expect self == before and @save() == before.save()
      return merges
    }
  }

  panic("no merge was refused")
}

test "a board that's merged into itself doubles until it's too large" {
  var board = Board.new(24h, thursday)
  board.add("rizz", 1, monday)
  for _ in 0..10 { board.merge(copy board) }
  expect is_about(board.score("rizz", monday), 1024.0)

  // Monday is 22 half-lives after the landmark, and the limit is 2^190.
  expect 10 + board.double_until_refused() == 167
  expect is_about(board.score("rizz", monday), 2.0.powi(167))
  expect board.reloaded().score("rizz", monday) == board.score("rizz", monday)
}

test "what a faded word has dropped doubles too, until it's too large" {
  var board = Board.new(24h, next_landmark)
  board.add("groovy", 1, Moment.epoch())
  board.add("rizz", 1, next_landmark)
  expect board.double_until_refused() == 47
  expect board.total("groovy") == Total { period: board.period, dropped: 1 << 47 }
  expect is_about(board.score("groovy", next_landmark), 0.0, mentions: 1 << 47)

  // The word that had room, whether it's met before or after, wasn't doubled again.
  expect is_about(board.score("rizz", next_landmark), 2.0.powi(47))
}

// A board whose one word is as large as a merge can make it.
fn fullest_board() -> Board {
  var board = Board.new(24h, end_of_time), power = Board.new(24h, end_of_time)
  power.add("rizz", 1, monday)
  for _ in 0..167 {
    board.merge(power)
    power.merge(copy power)
  }

  board.merged_with(power)
}

test "a board at the limit can still be given mentions, saved, and merged with other words" {
  var board = fullest_board()
  expect board.merge(starting_board()) fails TooLarge {}

  board.add("rizz", Int.max_value(), next_landmark - 1us)
  board = board.reloaded()
  expect board.total("rizz").sum.word3 == 1 << 62
  expect Board.new(24h, end_of_time).merged_with(board) fails TooLarge {}
  board.expect_readable()

  var other = Board.new(24h, thursday)
  other.add("yeet", 1, monday)
  expect board.merged_with(other).total("rizz") == board.total("rizz")

  // From the next landmark, there's room again.
  other.set_cutoff(next_landmark)
  other.add("rizz", 1, next_landmark)
  expect board.merged_with(other).total("rizz") == other.merged_with(board).total("rizz")
}

test "the largest totals that load are refused, and don't overflow" {
  var board = Board.load(forged([largest_entry("a")], 1))
  board.add("a", Int.max_value(), hour(63))
  expect board.merge(copy board) fails TooLarge {}
}

test "the first reason that applies is the one that's given" {
  var board = fullest_board()
  board.set_cutoff(monday - 1us)
  expect board.merge(fullest_board()) fails AfterCutoff { at: monday, cutoff: monday - 1us }

  var other = Board.new(1h, end_of_time)
  other.add("rizz", 1, friday)
  expect board.merge(other) fails HalfLivesDiffer { mine: 24h, other: 1h }
  expect "{HalfLivesDiffer { mine: 2s, other: 1s }}"
    == "can't merge a board with a half-life of 1s into one with a half-life of 2s"
  expect "{TooLarge {}}" == "can't merge the boards, since a total would be too large"
}

test "the other board's cutoff plays no part" {
  var other = second_board()
  other.set_cutoff(each(monday, end_of_time))
  expect starting_board().merged_with(other).save()
    == starting_board().merged_with(second_board()).save()
}

test "a merge that moves the landmark doesn't visit the other words" {
  var board = starting_board(), other = Board.new(24h, end_of_time)
  board.set_cutoff(end_of_time)
  other.add("mid", 3, next_landmark)
  merged = board.merged_with(other)
  expect merged.period == board.period + 1
  expect merged.ledger.words.cells[..2] == board.ledger.words.cells[..]
}

test "within a period, any split and any order of merges gives the same bytes" (
  mentions: List<(u8, Count, u32)>,
  seed: u64,
) {
  var rng = random.new(seed), whole = Board.new(1h, end_of_time)
  var boards = List.filled(1 + rng.below(6), copy whole)
  for edit board in boards { board.large_size = rng.below(3) }
  for (n, count, ticks) in mentions {
    whole.add(nth_word(n % 9), count, hour(128) + ticks * 53us)
    boards[rng.below(boards.size)].add(nth_word(n % 9), count, hour(128) + ticks * 53us)
  }

  while boards.size > 1 {
    other = boards.swap_remove(rng.below(boards.size))
    boards[rng.below(boards.size)].merge(other)
  }

  expect boards[0].save() == whole.save()
}

test "across periods, a merged board's bounds hold the true score, and are close" (
  micros: ShortHalfLife,
  mine: History,
  theirs: History,
  wait: Offset,
) {
  var board = Board.new(micros * 1us, end_of_time), other = copy board
  for said in mine { board.hear(said) }
  for said in theirs { other.hear(said) }

  merged = board.merged_with(other)
  expect merged.save() == other.merged_with(board).save()

  now = max(merged.latest, moment(wait, board.half_life))
  for word in Word.all {
    score = merged.score(word.name, now)
    truth = exact_score(mine + theirs, word, board.half_life, now)
    expect holds(score, truth, mentions_of(word, mine + theirs))
    if other.score(word.name, now) == Score {} { expect score == board.score(word.name, now) }
  }
}

// Three boards are given mentions, merged with each other and themselves, and saved and loaded.
test "any merges and loads give the plain board's answers" (vocabulary: Vocabulary, seed: u64) {
  var rng = random.new(seed), now = hour(-100)
  var boards = List.filled(3, Board.new(1h, end_of_time))
  var plains = List.filled(3, PlainBoard.new(1h))
  for _ in 0..20 {
    (at, from) = (rng.below(3), rng.below(3))
    boards[at].large_size = rng.below(30)
    boards[at].ledger.contenders.kept = max(boards[at].ledger.contenders.numbers.size, 2)
    match rng.below(5) {
      0 => boards[at] = boards[at].reloaded()
      1 | 2 => {
        boards[at].merge(copy boards[from])
        plains[at].merge(copy plains[from])
      }
      else => for _ in 0..rng.below(50) {
        now += [0h, 0h, 1m, 10h][rng.below(4)]
        word = varied_word(rng.below(vocabulary))
        count = [1, 3, 1 << 62][rng.below(3)]
        time = now - [0h, 0h, 70h, 700h][rng.below(4)]
        boards[at].add(word, count, time)
        plains[at].add(word, count, time)
      }
    }

    boards[at].expect_same_as(plains[at])
  }
}
