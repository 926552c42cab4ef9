// Checks that one very long word doesn't slow the work on all the others. It's a script because
// time is simulated in a test.

import fading { Board }

const now = Moment.from_seconds(1_800_000_000)

// Returns how long the top ten take, when this word is the first of many that tie for eleventh.
fn time_top_ten(word: Str) -> Duration {
  var board = Board.new(24h)
  for n in 0..200_000 { board.add("word{n}", 1, now) }
  board.add(word, 1, now)
  for n in 0..100 { board.add("hit{n % 10}", 1, now) }

  began = Clock.monotonic()
  if board.leaders(10, now).size != 10 { panic("there are ten leaders") }
  Clock.monotonic() - began
}

fn main() -> u8 {
  usual = time_top_ten("!".repeat(20))
  taken = time_top_ten("!".repeat(1_000_000))
  if taken <= usual * 10 + 200ms { return 0 }

  Log.line("a long word slowed the top ten from {usual.ms()} ms to {taken.ms()} ms")
  1
}
