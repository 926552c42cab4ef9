// Checks that asking for every word's place takes at most four times as long as asking for every
// word's score.

import fading { Board, Place, end_of_time }
import random { Rng }
import ./harness { Timing, check, check_speed, timed }

const monday = Moment.from_seconds(1_799_020_800)

fn check_against_scores(board: Board, words: [Str], what: Str) {
  check_speed(what, 3, () => {
    (even, scoring) =
      timed(() => words.count(word => board.score(word, board.latest).high.word0 % 2 == 0))
    (placed, taken) = timed(() => board.places(words, board.latest).size)

    // Printing the counts keeps the work from being left out.
    Console.print("{placed} places, and {even} even scores")
    Timing { taken, limit: 4 * scoring }
  })
}

fn check_millions_of_counts() {
  size = 3_750_000
  var board = Board.new(24h, end_of_time), numbers = List.filled_by(size, n => n + 1)
  for n in numbers { board.add("w{n}", n, monday) }

  var rng = random.new(1)
  rng.shuffle(edit numbers)
  words = numbers.map(n => "w{n}")
  check_against_scores(board, words, "millions of counts")
  for i, place in board.places(words, monday) {
    check(place == Place { number: size + 1 - numbers[i], shared_by: 1 }, words[i])
  }
}

// A board on which few or many words tie, have faded away or came late.
data Case {
  size: Size,
  prefix: Str,
  counts: Int,
  span: Duration,

  // Whether each word is asked about twice, along with one that was never mentioned.
  asks_more: Bool,
}

fn draw(edit rng: Rng) -> Case {
  Case {
    size: [20_000, 200_000, 1_000_000][rng.below(3)],
    prefix: ["w", "https://example.org/"][rng.below(2)],
    counts: [1, 1000, 1 << 30][rng.below(3)],
    span: [1us, 24h, 365 * 24h][rng.below(3)],
    asks_more: rng.chance(0.5),
  }
}

fn Case.check(self, edit rng: Rng) {
  var board = Board.new(24h, end_of_time), words = List<Text>()
  for n in 0..@size {
    board.add("{@prefix}{n}", 1 + rng.below(@counts), monday - rng.below(@span.micros()) * 1us)
    words.push("{@prefix}{n}")
    if @asks_more { words.extend(["{@prefix}{n}", "{@prefix}{@size + n}"]) }
  }

  rng.shuffle(edit words)
  check_against_scores(board, words, "{self}")
}

fn main() {
  var rng = random.new(1)
  for _ in 0..12 { draw(edit rng).check(edit rng) }
  check_millions_of_counts()
}
