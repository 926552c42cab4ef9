import big { Nat }
import ./bounds { units }

const ones = u64.max_value()

test "a mention three half-lives after the landmark weighs eight times its count" {
  weight = weigh(5, Point { period: 7, exponent: 3 * powers.steps_per_halving })
  expect weight == Total { period: 7, sum: Fixed { word1: 40 } }
}

test "a move counts a dropped unit only if it loses a bit" {
  whole = Total { period: 0, sum: Fixed { word1: 9 } }
  expect whole.moved_to(1) == Total { period: 1, sum: Fixed { word0: 9 } }

  ragged = Total { period: 0, sum: Fixed { word1: 9, word0: 1 } }
  expect ragged.moved_to(1) == Total { period: 1, sum: Fixed { word0: 9 }, dropped: 1 }
}

test "the largest total fades to one dropped unit, however far it's moved" {
  sum = Fixed { word3: ones, word2: ones, word1: ones, word0: ones }
  largest = Total { period: -(1 << 53), sum, dropped: ones }
  expect largest.moved_to(largest.period + 4).dropped == 2
  expect largest.moved_to(1 << 53) == Total { period: 1 << 53, dropped: 1 }
}

type Periods = Int where 0 <= it <= 6

test "two moves give the same bits as one, and lose nothing that isn't counted" (
  sum: Fixed,
  dropped: u64,
  first: Periods,
  second: Periods,
) {
  total = Total { period: 0, sum, dropped }
  moved = total.moved_to(first + second)
  expect total.moved_to(first).moved_to(first + second) == moved

  halvings = 64 * (first + second)
  expect units(moved.sum) == units(sum).shr(halvings)

  most = units(moved.sum).add(Nat.from_u64(moved.dropped)).shl(halvings)
  expect most.compare(units(sum).add(Nat.from_u64(dropped))) >= 0
}
