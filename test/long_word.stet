// Checks that one very long word doesn't slow the work on all the others. A call may go through its
// bytes a few times, but not once for each word that it meets, and a reading that has no use for it
// may not at all.

import fading { Board, end_of_time }
import random { Rng }
import ./harness { Timing, best_time, check, check_speed, time }

const long_size = 8_000_000
const now = Moment.from_seconds(1_800_000_000)

// A board whose words nearly all tie, so that they have to be ranked by their spelling.
data Case {
  // The other words are this and a number.
  prefix: Str,
  others: Size,

  // The odd word is the one with this number and a long ending, so it sorts just after that one.
  rank: Size,

  // How many words are mentioned before it.
  arrival: Size,
  is_reversed: Bool = false,
  has_faded: Bool = false,

  // How many words are mentioned at the end. A large board still has the last few in its backlog.
  repeats: Size,
  limit: Size,
}

fn draw(edit rng: Rng) -> Case {
  others = [300, 3000, 8300, 12_000][rng.below(4)]
  rank = [0, 10, others / 2, others - 1][rng.below(4)]
  Case {
    prefix: ["", "word", "https://example.org/"][rng.below(3)],
    others,
    rank,
    arrival: [0, rng.below(others), others - 1][rng.below(3)],
    is_reversed: rng.chance(0.5),
    has_faded: rng.chance(0.5),
    repeats: rng.below(64),
    limit: [rank, rank + 1, rank + 2, 2 * rank, others + 1][rng.below(5)],
  }
}

fn Case.word(self, n: Int) -> Text { "{@prefix}{n.zero_pad(6)}" }

// Returns how long it takes to fill the board and read it in every way.
fn Case.time(self, odd_size: Size) -> Duration {
  odd = @word(@rank) + "!".repeat(odd_size)
  words = List.filled_by(@others, n => @word(if @is_reversed { @others - 1 - n } else { n }))

  time(() => {
    var board = Board.new(1h, end_of_time)
    for i, word in words {
      if i == @arrival { board.add(odd, 1, now) }
      board.add(word, 1, now)
    }

    // Only words that are above the odd one are mentioned again, so it keeps its place.
    later = if @has_faded { now + 1000h } else { now }
    board.add(@word(0), 1, later)
    for n in 0..@repeats { board.add(@word(n % max(@rank, 1)), 1, now - 1000h) }

    check(board.word_count() == @others + 1, "each word is counted")
    for word in words { _ = board.score(word, later) }
    _ = board.leaders(@limit, later)
  })
}

// Returns how long it takes to store a long word and get it back, with no other word to meet.
fn time_alone() -> Duration {
  word = "!".repeat(long_size)
  time(() => {
    var board = Board.new(1h, end_of_time)
    board.add(word, 1, now)
    _ = board.leaders(1, now)
  })
}

fn Case.check(self) {
  check_speed("{self}", 5, () => {
    apart = @time(20) + time_alone()
    Timing { taken: @time(long_size), limit: 4 * apart }
  })
}

fn time_top_ten(board: Board) -> Duration {
  expected = List.filled_by(10, n => "w{20_000 - n}")
  best_time(() => {
    for _ in 0..1000 {
      check(board.leaders(10, now).map(leader => leader.word) == expected, "the top ten are right")
    }
  })
}

fn check_top_ten() {
  var board = Board.new(24h, end_of_time)
  for n in 1..=20_000 { board.add("w{n}", n, now) }
  before = time_top_ten(board)
  board.add("!".repeat(long_size), 1, now)
  check_speed("the top ten", 1, () => Timing { taken: time_top_ten(board), limit: 3 * before })
}

type Reading = word_count | total | score | compare | leaders | places

// A board with an odd word that's either last or just left off the top ten.
data Bystander {
  prefix: Str,
  others: Size,
  is_eleventh: Bool,

  // Whether the odd word is mentioned before all the others, and how many times after them.
  is_known: Bool,
  mentions: Size,

  // How many mentions of other words come after that.
  since: Size,
}

fn Bystander.board(self, odd_size: Size) -> Board {
  odd = "{@prefix}9" + "!".repeat(odd_size)
  var board = Board.new(24h, end_of_time)
  if @is_known { board.add(odd, 1, now) }
  for n in 0..@others {
    board.add("{@prefix}{n}", if n < 10 { 1000 } else { 10 }, now)
  }

  for _ in 0..@mentions {
    board.add(odd, if @is_eleventh { 20 } else { 1 }, now)
  }

  for n in 0..@since { board.add("{@prefix}{n % 10}", 1, now) }
  board
}

fn Bystander.time(self, board: Board, reading: Reading) -> Duration {
  word = "{@prefix}3"
  best_time(() => {
    for _ in 0..20 {
      is_right = match reading {
        :word_count => board.word_count() == @others + 1
        :total => board.total(word).dropped == 0
        :score => board.score(word, now).estimate() > 999.0
        :compare => board.compare(word, "never mentioned", now) == :ahead
        :leaders => board.leaders(10, now).all(leader => leader.word.size == @prefix.size + 1)
        :places => board.places([word], now)[0] is not none
      }

      check(is_right, reading.name)
    }
  })
}

// Going through the long word's bytes twenty times would take several milliseconds. The shorter one
// is too long to wait as well, so that both boards have the same mentions in their backlogs.
fn Bystander.check(self) {
  (short, long) = (@board(2000), @board(long_size))
  for reading in Reading.all {
    check_speed("{reading} in {self}", 3, () => {
      Timing { taken: @time(long, reading), limit: 2 * @time(short, reading) + 100us }
    })
  }
}

fn main() {
  var rng = random.new(1)
  for _ in 0..60 {
    Bystander {
      prefix: ["", "https://example.org/"][rng.below(2)],
      others: [300, 3000, 9000, 12_000][rng.below(4)],
      is_eleventh: rng.chance(0.5),
      is_known: rng.chance(0.5),
      mentions: 1 + rng.below(3),
      since: [0, rng.below(40)][rng.below(2)],
    }.check()
  }

  check_top_ten()

  rng = random.new(1)
  for _ in 0..150 { draw(edit rng).check() }

  // The long word is the best that's left off a short list, so every other word is compared to it.
  Case {
    prefix: "word",
    others: 200_000,
    rank: 9,
    arrival: 199_999,
    repeats: 32,
    limit: 10,
  }.check()
}
