// How the tests judge a number or a score against its true value.

import big { Nat }
import ./exact
import ./fixed { Fixed }
import ./score { Score }

// Returns the number as a count of 2^-64.
pub fn units(number: Fixed) -> Nat {
  Nat.from_limbs([number.word0, number.word1, number.word2, number.word3])
}

// Says whether the bounds hold the true score, and are as close as README.md promises for a word
// with this many mentions. The true score has `exact.precision` bits after the point.
pub fn holds(score: Score, truth: Nat, mentions: Size) -> Bool {
  (low, high) = (units(score.low), units(score.high))
  width = low.shr(47).add(Nat.from_u64(u64(mentions + 5)))
  low.shl(exact.precision - 64).compare(truth) <= 0
    and high.shl(exact.precision - 64).compare(truth) >= 0
    and high.compare(low.add(width)) <= 0
}

// The same, for a true score that a float holds exactly.
pub fn is_about(score: Score, truth: F64, mentions: Size = 2) -> Bool {
  holds(score, from_float(truth), mentions)
}

fn from_float(value: F64) -> Nat {
  if value == 0.0 { return Nat.zero() }

  significand = (value.bits() & ((1 << 52) - 1)) | (1 << 52)
  exponent = Int(value.bits() >> 52) - 1075
  Nat.from_u64(significand).shl(exact.precision + exponent)
}

test "bounds fail the check if they miss the score, or are a unit too far apart" {
  five = Fixed { word1: 5 }
  widest = (u64(5) << 17) + 7
  expect is_about(Score { low: five, high: Fixed { ..five, word0: widest } }, 5.0)
  expect not is_about(Score { low: five, high: Fixed { ..five, word0: widest + 1 } }, 5.0)
  expect not is_about(Score { low: five, high: five }, each(0.0, 4.75, 5.25))
}
