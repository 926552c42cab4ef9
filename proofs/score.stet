// Neither bound of a score rises as time passes.

part of score

internal proof fn time_never_raises(total: Total, earlier: Point, later: Point) {
  require total.period <= earlier.period, earlier.steps() <= later.steps()
  claim low_units(total, later) <= low_units(total, earlier)
  claim high_units(total, later) <= high_units(total, earlier)

  first = earlier.period - total.period
  last = later.period - total.period
  least = halved_down(total.sum.units(), first)
  most = halved_up(total.most_units(), first)
  if first == last {
    decay_falls(least, earlier.exponent, later.exponent)
    decay_falls(most, earlier.exponent, later.exponent)
  } else {
    // All that's left at the end of one period is at least all that the next one starts with.
    decay_is_within_a_period(least, earlier.exponent)
    decay_is_within_a_period(most, earlier.exponent)
    halving_falls(total.sum.units(), first + 1, last)
    halving_falls(total.most_units(), first + 1, last)

    // Within the later period, neither bound gets back above where it started.
    decay_is_within_a_period(halved_down(total.sum.units(), last), later.exponent)
    decay_is_within_a_period(halved_up(total.most_units(), last), later.exponent)
  }
}

proof fn decay_falls(units: Int, earlier: Exponent, later: Exponent) {
  require units >= 0, earlier <= later
  claim 0 <= decayed(units, later) <= decayed(units, earlier)

  powers.power_rises(max_exponent - later, max_exponent - earlier)
}

proof fn decay_is_within_a_period(units: Int, exponent: Exponent) {
  require units >= 0
  claim units / (1 << 64) <= decayed(units, exponent) <= max(units - 1, 0)

  powers.power_rises(max_exponent - exponent, max_exponent - exponent)
}

proof fn halving_falls(units: Int, fewer: Int, more: Int) {
  require units >= 0, 0 <= fewer <= more
  claim halved_down(units, more) <= halved_down(units, fewer)
  claim halved_up(units, more) <= halved_up(units, fewer)
}
