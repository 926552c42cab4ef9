// Asks for places on boards of millions of words, checks the answers, and prints the times.

import fading { Board, Place }
import ./harness { Timing, best_time, check, check_speed, time, timed }

const monday = Moment.from_seconds(1_799_020_800)
const wednesday = monday + 48h
const thursday = monday + 72h

fn place(number: Int, shared_by: Int) -> Place? { Place { number, shared_by } }

fn check_a_million_counts() {
  var board = Board.new(24h, thursday)
  for n in 1..=1_000_000 { board.add("w{n}", n, monday) }
  check(
    board.places(["w1000000", "w500000", "w1"], wednesday)
      == [place(1, 1), place(500_001, 1), place(1_000_000, 1)],
    "each word has a place of its own",
  )

  board.add("w1", 999_999, monday)
  check(
    board.places(["w1", "w1000000", "w999999", "w2"], wednesday)
      == [place(1, 2), place(1, 2), place(3, 1), place(1_000_000, 1)],
    "two words share the first place",
  )
}

// Asks about every ten thousandth word, and returns how long that took.
fn time_places(board: Board, expected: fn(Int) -> Place?) -> Duration {
  words = List.filled_by(board.word_count() / 10_000, n => "word {10_000 * n}")
  (places, taken) = timed(() => board.places(words, board.latest))
  for n, word in words { check(places[n] == expected(10_000 * n), word) }
  taken
}

// Counting who shares the first place shouldn't mean ranking the words that are far below it.
fn check_chains_at_the_top() {
  var board = Board.new(24h, thursday)
  for n in 0..1_000_000 { board.add("w{n}", 1 + n * 7919 % 1_000_000, monday) }
  ranking =
    best_time(() => check(board.places(["w0"], monday) == [place(1_000_000, 1)], "w0 is last"))

  for size in [2, 10_000] {
    for n in 0..size {
      board.add("top {size} {n}", (1 << 50) + size * 1000 - n, monday)
    }

    top = best_time(
      () => check(board.places(["top {size} 0"], monday) == [place(1, size)], "a chain")
    )
    check(top < ranking, "a chain at the top is quicker than the whole board")
  }

  faded = best_time(() => {
    check(board.places(["top 2 0"], monday + 200 * 24h) == [place(1, 1_010_002)], "all have faded")
  })

  check(faded < ranking, "words that have faded away needn't be ranked to be counted")
}

fn main() {
  check_a_million_counts()
  check_chains_at_the_top()

  size = 3_750_000
  third = size / 3
  var board = Board.new(24h, thursday)
  adding = time(() => {
    for n in 0..size { board.add("word {n}", 1 + n % 3, monday) }
  })

  // Sorting these by spelling would take many times as long as adding them did.
  check_speed("millions that tie and start alike", 3, () => {
    taken = time_places(board, n => place(1 + (2 - n % 3) * third, third))
    Timing { taken, limit: 3 * adding }
  })

  // Now each word's bounds overlap those of just a few words on either side.
  board = Board.new(24h, thursday)
  for n in 0..size { board.add("word {n}", (1 << 50) + n * 7919 % size, monday) }
  chain = time_places(board, _ => place(1, size))
  Console.print("millions that are too close to call: {chain.ms()} ms")
}
