// Checks that the top ten are about as quick just after a long word has been mentioned as before.

import fading { Board, end_of_time }
import /test/harness { Timing, best_time, check, check_speed }

const now = Moment.from_seconds(1_800_000_000)

pub fn check_top_ten(long_size: Size) {
  var board = Board.new(24h, end_of_time)
  for n in 1..=20_000 { board.add("w{n}", n, now) }
  before = time_top_ten(board)
  board.add("!".repeat(long_size), 1, now)
  check_speed("the top ten", 1, () => Timing { taken: time_top_ten(board), limit: 3 * before })
}

fn time_top_ten(board: Board) -> Duration {
  expected = List.filled_by(10, n => "w{20_000 - n}")
  best_time(() => {
    for _ in 0..1000 {
      check(board.leaders(10, now).map(leader => leader.word) == expected, "the top ten are right")
    }
  })
}
