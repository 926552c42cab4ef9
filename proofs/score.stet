// Neither bound of a score rises as time passes.

part of score

internal proof fn time_never_raises(total: Units, period: Int, earlier: Point, later: Point) {
  require 0 <= total.least <= total.most, period <= earlier.period, earlier.steps() <= later.steps()
  claim low_units(total, period, later) <= low_units(total, period, earlier)
  claim high_units(total, period, later) <= high_units(total, period, earlier)

  first = earlier.period - period
  last = later.period - period
  least = halved_down(total.least, first)
  most = halved_up(total.most, first)
  if first == last {
    decay_falls(least, earlier.exponent, later.exponent)
    decay_falls(most, earlier.exponent, later.exponent)
  } else {
    // All that's left at the end of one period is at least all that the next one starts with.
    decay_is_within_a_period(least, earlier.exponent)
    decay_is_within_a_period(most, earlier.exponent)
    halving_falls(total.least, first + 1, last)
    halving_falls(total.most, first + 1, last)

    // Within the later period, neither bound gets back above where it started.
    decay_is_within_a_period(halved_down(total.least, last), later.exponent)
  }
}

proof fn decay_falls(units: Int, earlier: Exponent, later: Exponent) {
  require units >= 0, earlier <= later
  claim 0 <= decayed(units, later) <= decayed(units, earlier)

  powers.power_rises(max_exponent - later, max_exponent - earlier)
}

proof fn decay_is_within_a_period(units: Int, exponent: Exponent) {
  require units >= 0
  claim units / (1 << 64) <= decayed(units, exponent) <= max(units - 1, 0)

  powers.power_rises(max_exponent - exponent, max_exponent - exponent)
}

proof fn halving_falls(units: Int, fewer: Int, more: Int) {
  require units >= 0, 0 <= fewer <= more
  claim halved_down(units, more) <= halved_down(units, fewer)
  claim halved_up(units, more) <= halved_up(units, fewer)
}

// A larger total never has a lower upper bound.
internal proof fn high_keeps_order(a: Units, b: Units, period: Int, now: Point) {
  require 0 <= a.most <= b.most, period <= now.period
  claim 0 <= high_units(a, period, now) <= high_units(b, period, now)
  claim b.most == 0 or high_units(b, period, now) > 0

  periods = now.period - period
  total.halving_keeps_order(a.most, b.most, periods, periods)
  prove 0
    <= decayed(halved_up(a.most, periods), now.exponent)
    <= decayed(halved_up(b.most, periods), now.exponent)
}

// A larger sum never has a lower lower bound.
internal proof fn low_keeps_order(a: Units, b: Units, period: Int, now: Point) {
  require 0 <= a.least <= b.least
  claim low_units(a, period, now) <= low_units(b, period, now)

  periods = now.period - period
  total.halving_down_keeps_order(a.least, b.least, periods)
}

internal proof fn low_is_at_most_high(units: Units, period: Int, now: Point) {
  require 0 <= units.least <= units.most
  claim 0 <= low_units(units, period, now) <= high_units(units, period, now)

  periods = now.period - period
  total.rounding_keeps_order(units, periods)
  prove 0
    <= decayed(halved_down(units.least, periods), now.exponent)
    <= decayed(halved_up(units.most, periods), now.exponent)
}
