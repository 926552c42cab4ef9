// Saves, loads and merges boards of a million words, checks the answers, and prints the times.

import fading { Board, Fixed, end_of_time }
import ./harness { best_time, check, time, timed }

const monday = Moment.from_seconds(1_799_020_800)
const tuesday = monday + 24h
const wednesday = monday + 48h
const thursday = monday + 72h
const period = 64 * 24h

// Returns a board with a million words from this number on, once it has been saved and loaded.
fn loaded_board(first: Int, count: Size, at: Moment) -> Board {
  var board = Board.new(24h, thursday)
  for n in first..first + 1_000_000 { board.add("w{n}", count, at) }

  (bytes, saving) = timed(() => board.save())
  Console.print("save: {saving.ms()} ms, {bytes.size} bytes")
  check(bytes.size <= 32 * board.word_count(), "the bytes take less room than the cells")

  (loaded, loading) = timed(() => Board.load(bytes))
  Console.print("load: {loading.ms()} ms")
  loaded
}

fn check_score(board: Board, word: Str, quarters: u64) {
  score = board.score(word, wednesday)
  truth = Fixed { word1: quarters / 4, word0: (quarters % 4) << 62 }
  check(score.low <= truth <= score.high, word)
  check(score.high.to_float() - score.low.to_float() < 1e-14, word)
}

// Merges in a thousand boards of two words, each a period after the last.
fn merge_small_boards(edit board: Board) {
  board.set_cutoff(end_of_time)
  for n in 0..1000 {
    var small = Board.new(24h, end_of_time)
    for word in ["w{n}", "new {n}"] { small.add(word, 1, board.latest + period) }
    board.merge(small)
  }
}

fn main() {
  var board = loaded_board(0, 1, monday)
  other = loaded_board(500_000, 2, tuesday)

  large = time(() => board.merge(other))
  Console.print("merge: {large.ms()} ms")

  check(board.word_count() == 1_500_000, "each word is counted once")
  for n in 0..1_500_000 { check_score(board, "w{n}", [u64(1), 5, 4][n / 500_000]) }

  top = board.leaders(3, wednesday)
  check(top.map(leader => leader.word) == ["w500000", "w500001", "w500002"], "ties go by spelling")
  check(top.all(leader => not leader.is_clear), "no leader is clear")

  // If each of these visited every word, they'd take many times as long as the large merge.
  small = best_time(() => merge_small_boards(edit board))
  Console.print("1,000 small merges that move the landmark: {small.ms()} ms")
  check(small < large, "a merge takes no time for the words that are already there")
}
