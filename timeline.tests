fn after_1970(offset: Duration) -> Point { locate(Moment.epoch() + offset, 1h) }

test after_1970 {
  0s   => Point { period: 0, exponent: 0 }
  90m  => Point { period: 0, exponent: 3 * steps_per_halving / 2 }
  64h  => Point { period: 1, exponent: 0 }
  -30m => Point { period: -1, exponent: 127 * steps_per_halving / 2 }
  20m  => Point { period: 0, exponent: steps_per_halving / 3 }
}

test "the ends of time fit with the shortest half-life" {
  longest = 1us * (1 << 59)
  expect locate(Moment.epoch() + longest, 1us) == Point { period: 1 << 53, exponent: 0 }
  expect locate(Moment.epoch() - longest, 1us) == Point { period: -(1 << 53), exponent: 0 }
}

test "a window locates each time as the plain way does" (
  half_life: HalfLife,
  inside: Moment,
  other: Moment,
  step: i32,
) {
  window = Window.new(half_life, locate(inside, half_life).period)
  expect window.has(inside) or window.length == 0

  start = Moment.epoch() + window.start * 1us
  end = start + half_life * halvings_per_period
  for at in [inside, other, inside + step * 1us, start - 1us, start, end - 1us, end] {
    expect window.locate(at) == locate(at, half_life)
  }
}
