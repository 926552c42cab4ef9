// Scores with error bounds: reading one from a total, and comparing two.

part proofs/bounds, proofs/score

import u128 { U128 }
import ./fixed { Fixed }
import ./powers { Exponent, max_exponent, steps_per_halving }
import ./roots { is_at_most, two_to }
import ./timeline { HalfLife, Point, locate }
import ./total { Total, Units, halved_down, halved_up, weight_units }

// The true score is at least `low` and at most `high`.
pub data Score { low: Fixed = Fixed {}, high: Fixed = Fixed {} } where low <= high

// Returns about the middle of the bounds, for a chart or a table. Use `versus` to compare scores.
pub fn Score.estimate(self) -> F64 { (@low.to_float() + @high.to_float()) / 2.0 }

// Writes the bounds in decimal. They're rounded outward, so they still hold the true score.
pub fn Score.to_fixed(self, places: Size) -> Text {
  "{@low.to_fixed(places, :floor)} to {@high.to_fixed(places, :ceiling)}"
}

Score is Shown {
  fn text(self) -> Text { @to_fixed(6) }
}

// How one score stands against another. Equal scores are too close to call.
pub type Verdict = ahead | behind | too_close

// Declares a lead only if the two scores' bounds have no value in common.
pub fn Score.versus(self, other: Score) -> Verdict {
  claim (result == :ahead) == (@low.units() > other.high.units())
  claim (result == :behind) == (other.low.units() > @high.units())

  // Wherever the true scores are within their bounds, they bear the verdict out.
  claim every mine: Fixed {
    every theirs: Fixed {
      if @low <= mine <= @high and other.low <= theirs <= other.high {
        (result != :ahead or mine > theirs) and (result != :behind or mine < theirs)
      }
    }
  }

  if @low > other.high { :ahead } else if other.low > @high { :behind } else { :too_close }
}

// The upper bound is raised by 2^-47 of itself. A mention's weight and a reading's decay each round
// their exponent down by at most a step, which loses less than 0.7 * 2^-48, and the tables lose
// less than 2^-60 of each. Together that's less than 1.5 * 2^-48.
const margin_bits = 47

// What a moment does to every total that's measured from its period's landmark. In units of
// 2^-128, this is 2^-exponent, taken a step late so that it's never too large.
internal inline fn decay_at(exponent: Exponent) -> U128 {
  claim result.value() == powers.power_units(max_exponent - exponent)

  powers.power_of_two(max_exponent - exponent)
}

// Returns what a total is worth at a time that isn't before its landmark.
internal inline fn read_score(total: Total, now: Point) -> Score {
  require now.period >= total.period
  claim result.low.units() == low_units(total.units(), total.period, now)
  claim result.high.units() == high_units(total.units(), total.period, now)

  decayed_score(total.moved_to(now.period), decay_at(now.exponent))
}

// Returns what a total is worth after a decay within its period.
internal inline fn decayed_score(total: Total, decay: U128) -> Score {
  claim result.low.units() == total.sum.units() * decay.value() / (1 << 128)
  claim result.high.units()
    == if total.most_units() == 0 {
      0
    } else {
      widened(total.most_units() * decay.value() / (1 << 128))
    }

  most = total.most()
  if most == Fixed {} { return Score {} }

  // The two sides are the same, but in the first the compiler drops half of the multiplications.
  if most.word3 == 0 and most.word2 == 0 {
    bounds(total.sum.low_half().scaled(decay), most.low_half().scaled(decay))
  } else {
    bounds(total.sum.scaled(decay), most.scaled(decay))
  }
}

inline fn bounds(least: Fixed, most: Fixed) -> Score {
  claim result.low == least and result.high.units() == widened(most.units())

  // The product and the margin were each rounded down, by less than a unit.
  Score { low: least, high: most.plus(most.shifted_down(margin_bits)).plus(Fixed { word0: 2 }) }
}

// The bounds that `read_score` returns for a total from some period, in units of 2^-64.

internal spec fn low_units(total: Units, period: Int, now: Point) -> Int {
  decayed(halved_down(total.least, now.period - period), now.exponent)
}

internal spec fn high_units(total: Units, period: Int, now: Point) -> Int {
  if total.most == 0 { return 0 }
  widened(decayed(halved_up(total.most, now.period - period), now.exponent))
}

spec fn widened(most: Int) -> Int { most + most / (1 << 47) + 2 }

spec fn decayed(units: Int, exponent: Exponent) -> Int {
  units * powers.power_units(max_exponent - exponent) / (1 << 128)
}
