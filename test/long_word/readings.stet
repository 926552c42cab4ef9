// Checks that a long word doesn't slow any reading that neither asks about it nor returns it.

import fading { Board, end_of_time }
import random { Rng }
import /test/harness { Timing, best_time, check, check_speed }

const now = Moment.from_seconds(1_800_000_000)

pub fn check_readings(long_size: Size) {
  var rng = random.new(1)
  for _ in 0..60 { draw(edit rng).check(long_size) }
}

type Reading = word_count | total | score | compare | leaders | places

// A board with an odd word that's either last or just left off the top ten.
data Bystander {
  prefix: Str,
  others: Size,
  is_eleventh: Bool,

  // Whether the odd word is mentioned before all the others, and how many times after them.
  is_known: Bool,
  mentions: Size,

  // How many mentions of other words come after that.
  since: Size,
}

fn draw(edit rng: Rng) -> Bystander {
  Bystander {
    prefix: ["", "https://example.org/"][rng.below(2)],
    others: [300, 3000, 9000, 12_000][rng.below(4)],
    is_eleventh: rng.chance(0.5),
    is_known: rng.chance(0.5),
    mentions: 1 + rng.below(3),
    since: [0, rng.below(40)][rng.below(2)],
  }
}

// Going through the long word's bytes twenty times would take several milliseconds. The shorter one
// is too long to wait as well, so that both boards have the same mentions in their backlogs.
fn Bystander.check(self, long_size: Size) {
  (short, long) = (@board(2000), @board(long_size))
  for reading in Reading.all {
    check_speed("{reading} in {self}", 3, () => {
      Timing { taken: @time(long, reading), limit: 2 * @time(short, reading) + 100us }
    })
  }
}

fn Bystander.board(self, odd_size: Size) -> Board {
  odd = "{@prefix}9" + "!".repeat(odd_size)
  var board = Board.new(24h, end_of_time)
  if @is_known { board.add(odd, 1, now) }
  for n in 0..@others {
    board.add("{@prefix}{n}", if n < 10 { 1000 } else { 10 }, now)
  }

  for _ in 0..@mentions {
    board.add(odd, if @is_eleventh { 20 } else { 1 }, now)
  }

  for n in 0..@since { board.add("{@prefix}{n % 10}", 1, now) }
  board
}

fn Bystander.time(self, board: Board, reading: Reading) -> Duration {
  word = "{@prefix}3"
  best_time(() => {
    for _ in 0..20 {
      is_right = match reading {
        :word_count => board.word_count() == @others + 1
        :total => board.total(word).dropped == 0
        :score => board.score(word, now).estimate() > 999.0
        :compare => board.compare(word, "never mentioned", now) == :ahead
        :leaders => board.leaders(10, now).all(leader => leader.word.size == @prefix.size + 1)
        :places => board.places([word], now)[0] is not none
      }

      check(is_right, reading.name)
    }
  })
}
