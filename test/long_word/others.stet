// Checks that filling a board and reading it in every way takes about as long with a long word
// among the others as it does to deal with them apart.

import fading { Board, end_of_time }
import random { Rng }
import /test/harness { Timing, check, check_speed, time }

const now = Moment.from_seconds(1_800_000_000)

pub fn check_others(long_size: Size) {
  var rng = random.new(1)
  for _ in 0..150 { draw(edit rng).check(long_size) }

  // The long word is the best that's left off a short list, so every other word is compared to it.
  Case { prefix: "word", others: 200_000, rank: 9, arrival: 199_999, repeats: 32, limit: 10 }.check(
    long_size
  )
}

// A board whose words nearly all tie, so that they have to be ranked by their spelling.
data Case {
  // The other words are this and a number.
  prefix: Str,
  others: Size,

  // The odd word is the one with this number and a long ending, so it sorts just after that one.
  rank: Size,

  // How many words are mentioned before it.
  arrival: Size,
  is_reversed: Bool = false,
  has_faded: Bool = false,

  // How many words are mentioned at the end. A large board still has the last few in its backlog.
  repeats: Size,
  limit: Size,
}

fn draw(edit rng: Rng) -> Case {
  others = [300, 3000, 8300, 12_000][rng.below(4)]
  rank = [0, 10, others / 2, others - 1][rng.below(4)]
  Case {
    prefix: ["", "word", "https://example.org/"][rng.below(3)],
    others,
    rank,
    arrival: [0, rng.below(others), others - 1][rng.below(3)],
    is_reversed: rng.chance(0.5),
    has_faded: rng.chance(0.5),
    repeats: rng.below(64),
    limit: [rank, rank + 1, rank + 2, 2 * rank, others + 1][rng.below(5)],
  }
}

fn Case.check(self, long_size: Size) {
  check_speed("{self}", 5, () => {
    apart = @time(20) + time_alone(long_size)
    Timing { taken: @time(long_size), limit: 4 * apart }
  })
}

fn Case.word(self, n: Int) -> Text { "{@prefix}{n.zero_pad(6)}" }

// Returns how long it takes to fill the board and read it in every way.
fn Case.time(self, odd_size: Size) -> Duration {
  odd = @word(@rank) + "!".repeat(odd_size)
  words = List.filled_by(@others, n => @word(if @is_reversed { @others - 1 - n } else { n }))

  time(() => {
    var board = Board.new(1h, end_of_time)
    for i, word in words {
      if i == @arrival { board.add(odd, 1, now) }
      board.add(word, 1, now)
    }

    // Only words that are above the odd one are mentioned again, so it keeps its place.
    later = if @has_faded { now + 1000h } else { now }
    board.add(@word(0), 1, later)
    for n in 0..@repeats { board.add(@word(n % max(@rank, 1)), 1, now - 1000h) }

    check(board.word_count() == @others + 1, "each word is counted")
    for word in words { _ = board.score(word, later) }
    _ = board.leaders(@limit, later)
  })
}

// Returns how long it takes to store a long word and get it back, with no other word to meet.
fn time_alone(long_size: Size) -> Duration {
  word = "!".repeat(long_size)
  time(() => {
    var board = Board.new(1h, end_of_time)
    board.add(word, 1, now)
    _ = board.leaders(1, now)
  })
}
