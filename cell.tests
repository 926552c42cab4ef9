test "a cell's total after some moves is what moving a whole total gives" (
  word2: u8,
  word1: u64,
  word0: u64,
  dropped: u8,
) {
  sum = Fixed {
    word2: u64(word2) % word2_limit,
    word1: each(word1, 0, u64.max_value()),
    word0: each(word0, 0, u64.max_value() - word0 % 32),
  }

  total = Total { period: 0, sum, dropped: u64(dropped) % dropped_limit }
  var cell = Cell { head: 0, tail: 0 }
  cell.set(0, sum, total.dropped, false)
  for moves in 0..7 {
    expect cell.total_after(moves, moves) == total.moved_to(moves)
  }
}

test "a cell that isn't a contender never passes the bar unnoticed" (
  sum: Fixed,
  bar: Fixed,
  near: u8,
) {
  var cell = Cell { head: 0, tail: 0 }
  cell.set(0, sum, dropped_limit - 1, false)
  close = cell.sum().plus(Fixed { word1: near % 4, word0: near })
  limit = each(bar, close)
  if cell.try_add(Fixed { word0: near }, ceilings(limit)) {
    expect cell.total_after(0, 0).most() <= limit
  }
}
