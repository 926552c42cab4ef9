// The true score stays between a total's bounds, as it gains weights and is moved and read.

part of score

// The true score, times some scale, is from `down` to `up`.
internal spec data Truth { down: Int = 0, up: Int = 0 }

// What a mention is truly worth at a later time: count * 2^(-age / half_life).
internal spec fn true_worth(
  count: Int,
  at: Moment,
  now: Moment,
  half_life: HalfLife,
  scale: Int,
) -> Truth {
  share = roots.rounded_down(scale, at.micros() - now.micros(), half_life.micros())
  Truth { down: count * share, up: count * (share + 1) }
}

// Worked out exactly, a total from this period decays to no more than the truth, and with the
// margin to no less.
internal spec fn holds(total: Units, period: Int, truth: Truth, now: Point, scale: Int) -> Bool {
  opaque
  factor = powers.power_units(max_exponent - now.exponent) * scale
  unit = (1 << 192) * two_to(64 * (now.period - period))
  0 <= total.least <= total.most
    and total.least * factor <= truth.up * unit
    and truth.down * unit * (1 << 47) <= total.most * factor * ((1 << 47) + 1)
}

internal proof fn sum_holds(
  a: Units,
  first: Truth,
  b: Units,
  second: Truth,
  period: Int,
  now: Point,
  scale: Int,
) {
  both = Truth { down: first.down + second.down, up: first.up + second.up }

  require holds(a, period, first, now, scale), holds(b, period, second, now, scale)

  claim holds(a.plus(b), period, both, now, scale)
}

internal proof fn move_holds(
  total: Units,
  from: Int,
  to: Int,
  truth: Truth,
  now: Point,
  scale: Int,
) {
  require from <= to <= now.period, scale > 0, holds(total, from, truth, now, scale)
  claim holds(total.after(to - from), to, truth, now, scale)
  decreases to - from

  if from < to {
    move_holds(total, from, to - 1, truth, now, scale)
    (last, next) = (total.after(to - 1 - from), total.after(to - from))
    factor = powers.power_units(max_exponent - now.exponent) * scale
    powers.power_is_true(max_exponent - now.exponent)
    power_of_sum(2, 64 * (now.period - to), 64)
    prove next.least * (1 << 64) * factor <= last.least * factor
    prove last.most * factor <= next.most * (1 << 64) * factor
  }
}

// A weight and a decay together are a step or so short of the true power.
proof fn factors_are_true(at: Point, now: Point) {
  product = powers.power_units(at.exponent) * powers.power_units(max_exponent - now.exponent)
  unit = (1 << 192) * two_to(64 * (now.period - at.period))
  steps = at.steps() - now.steps()

  require at.period <= now.period

  claim is_at_most(product, unit, steps - 1, steps_per_halving)
  claim is_at_most(unit * (1 << 47), product * ((1 << 47) + 1), -steps - 1, steps_per_halving)

  q = steps_per_halving
  decay = max_exponent - now.exponent
  (a, b) = (powers.power_units(at.exponent), powers.power_units(decay))
  halvings = 64 * (now.period - at.period) + 64
  whole = two_to(halvings)
  powers.power_is_true(at.exponent)
  powers.power_is_true(decay)
  roots.is_exact_when_whole(halvings, q)
  power_of_sum(2, halvings - 64, 64)

  roots.multiplies(a, 1 << 64, at.exponent, b, 1 << 64, decay, q)
  roots.multiplies(product, 1 << 128, at.exponent + decay, 1, whole, -halvings * q, q)

  slack = (1 << 55) + 1
  squared = (1 << 119) * (1 << 119)
  roots.multiplies(1 << 119, a * slack, -at.exponent, 1 << 119, b * slack, -decay, q)
  roots.multiplies(
    squared,
    product * slack * slack,
    -at.exponent - decay,
    whole,
    1,
    halvings * q,
    q,
  )
  powers.two_steps_are_small()
  roots.multiplies(
    squared * whole,
    product * slack * slack,
    1 - steps,
    1 << 49,
    (1 << 49) + 3,
    -2,
    q,
  )
  roots.lowers(
    squared * whole * (1 << 49),
    product * slack * slack * ((1 << 49) + 3),
    unit * (1 << 47),
    product * ((1 << 47) + 1),
    -steps - 1,
    q,
  )
}

internal proof fn weight_holds(
  count: Int,
  at: Moment,
  now: Moment,
  half_life: HalfLife,
  period: Int,
  scale: Int,
) {
  (point, reading) = (locate(at, half_life), locate(now, half_life))
  truth = true_worth(count, at, now, half_life, scale)

  require count >= 0, at <= now, point.period <= period <= reading.period, scale > 0

  claim holds(weight_units(count, point, period), period, truth, reading, scale)

  (p, q) = (at.micros() - now.micros(), half_life.micros())
  share = roots.rounded_down(scale, p, q)
  power = powers.power_units(point.exponent)
  decay = powers.power_units(max_exponent - reading.exponent)
  unit = (1 << 192) * two_to(64 * (reading.period - point.period))
  steps = point.steps() - reading.steps()
  factors_are_true(point, reading)
  roots.rounds_down(scale, p, q)
  roots.raises(power * decay, unit, steps - 1, steps_per_halving, p, q)
  roots.orders(power * decay, unit, share + 1, scale, p, q)
  roots.raises(
    unit * (1 << 47),
    power * decay * ((1 << 47) + 1),
    -steps - 1,
    steps_per_halving,
    -p,
    q,
  )
  roots.orders(share, scale, power * decay * ((1 << 47) + 1), unit * (1 << 47), p, q)

  weight = Units { least: count * power, most: count * power }
  powers.power_is_true(point.exponent)
  counts_each(count, power, decay, scale, share, unit)

  move_holds(weight, point.period, period, truth, reading, scale)
}

proof fn counts_each(count: Int, power: Int, decay: Int, scale: Int, share: Int, unit: Int) {
  require count >= 0, power * decay * scale <= unit * (share + 1)
  require share * (unit * (1 << 47)) <= scale * (power * decay * ((1 << 47) + 1))
  claim count * power * (decay * scale) <= count * (share + 1) * unit
  claim count * share * unit * (1 << 47) <= count * power * (decay * scale) * ((1 << 47) + 1)
}

internal proof fn reading_holds(total: Units, period: Int, truth: Truth, now: Point, scale: Int) {
  require period <= now.period, scale > 0, holds(total, period, truth, now, scale)
  claim low_units(total, period, now) * scale <= truth.up * (1 << 64)
  claim truth.down * (1 << 64) <= high_units(total, period, now) * scale

  moved = total.after(now.period - period)
  decay = powers.power_units(max_exponent - now.exponent)
  move_holds(total, period, now.period, truth, now, scale)
  (low, most) = (decayed(moved.least, now.exponent), decayed(moved.most, now.exponent))
  prove low * (1 << 128) * scale <= moved.least * decay * scale
  prove moved.most * decay * ((1 << 47) + 1) <= widened(most) * (1 << 47) * (1 << 128)
  prove moved.most * decay * ((1 << 47) + 1) * scale
    <= widened(most) * (1 << 47) * (1 << 128) * scale
}

// The total has dropped at most a unit for each of its mentions.
internal spec fn drops_at_most(total: Units, mentions: Int) -> Bool {
  0 <= total.least <= total.most <= total.least + mentions and (mentions > 0 or total.most == 0)
}

internal proof fn move_drops_no_more(total: Units, periods: Int, mentions: Int) {
  require drops_at_most(total, mentions)
  claim drops_at_most(total.after(periods), mentions)
  decreases periods

  if periods > 0 { move_drops_no_more(total, periods - 1, mentions) }
}

internal proof fn bounds_are_close(total: Units, period: Int, now: Point, mentions: Int) {
  low = low_units(total, period, now)

  require drops_at_most(total, mentions), mentions <= 1 << 48

  claim high_units(total, period, now) <= low + low / (1 << 47) + mentions + 5

  moved = total.after(now.period - period)
  decay = powers.power_units(max_exponent - now.exponent)
  move_drops_no_more(total, now.period - period, mentions)
  powers.power_rises(max_exponent - now.exponent, max_exponent - now.exponent)
  prove (moved.most - moved.least) * decay <= mentions * (1 << 128)
}
