// Asks for places on boards of millions of words, checks the answers, and prints the times. This is
// a script because time is simulated in a test.

import fading { Board, Place }

const monday = Moment.from_seconds(1_799_020_800)
const wednesday = monday + 48h
const thursday = monday + 72h

fn check(holds: Bool, what: Str) {
  if holds { return }
  Log.line("not true: {what}")
  panic("a check failed")
}

fn place(number: Int, shared_by: Int) -> Place? { Place { number, shared_by } }

fn check_a_million_counts() {
  var board = Board.new(24h, thursday)
  for n in 1..=1_000_000 { board.add("w{n}", n, monday) }
  check(
    board.places(["w1000000", "w500000", "w1"], wednesday)
      == [place(1, 1), place(500_001, 1), place(1_000_000, 1)],
    "each word has a place of its own",
  )

  board.add("w1", 999_999, monday)
  check(
    board.places(["w1", "w1000000", "w999999", "w2"], wednesday)
      == [place(1, 2), place(1, 2), place(3, 1), place(1_000_000, 1)],
    "two words share the first place",
  )
}

// Asks about every ten thousandth word, and returns how long that took.
fn time_places(board: Board, expected: fn(Int) -> Place?) -> Duration {
  words = List.filled_by(board.word_count() / 10_000, n => "word {10_000 * n}")
  began = Clock.monotonic()
  places = board.places(words, board.latest)
  time = Clock.monotonic() - began
  for n, word in words { check(places[n] == expected(10_000 * n), word) }
  time
}

fn main() {
  check_a_million_counts()

  size = 3_750_000
  third = size / 3
  var board = Board.new(24h, thursday)
  began = Clock.monotonic()
  for n in 0..size { board.add("word {n}", 1 + n % 3, monday) }
  adding = Clock.monotonic() - began

  // Sorting these by spelling would take many times as long as adding them did. A busy machine can
  // slow any one run, so there are several tries.
  ties = List.filled_by(3, _ => time_places(board, n => place(1 + (2 - n % 3) * third, third)))
  Console.print("millions that tie and start alike: {ties[0].ms()} ms")
  check(ties.any(time => time < 3 * adding), "ties take no longer")

  // Now each word's bounds overlap those of just a few words on either side.
  board = Board.new(24h, thursday)
  for n in 0..size { board.add("word {n}", (1 << 50) + n * 7919 % size, monday) }
  chain = time_places(board, _ => place(1, size))
  Console.print("millions that are too close to call: {chain.ms()} ms")
}
