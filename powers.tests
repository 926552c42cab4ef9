import ./exact

fn units(exponent: Exponent) -> Nat {
  power = power_of_two(exponent)
  Nat.from_limbs([power.low, power.high])
}

fn is_accurate(exponent: Exponent) -> Bool {
  truth = exact.power(exponent, steps_per_halving).shr(exact.precision - 64)
  truth.checked_sub(units(exponent)) is some(shortfall) and shortfall.shl(60).compare(truth) < 0
}

// The square root of 2 is 1.6a09e667f3bcc908b2... in hexadecimal.
expect power_of_two(steps_per_halving / 2) == U128 { high: 1, low: 0x6a09_e667_f3bc_c908 }

test "whole halvings are exact" {
  for halvings in 0..64 {
    expect power_of_two(halvings * steps_per_halving) == U128 { high: u64(1) << halvings }
  }
}

test "every table entry is the true power, rounded down" {
  for level, table in tables {
    for digit, excess in table {
      truth = exact.power(digit << (8 * level), steps_per_halving).shr(exact.precision - 64)
      expect truth.limbs == [excess, 1]
    }
  }
}

test "a power is never too large, and is short by less than a part in 2^60" (exponent: Exponent) {
  expect is_accurate(exponent)

  // Generated numbers tend to be small, and these have bits in every byte.
  expect is_accurate(max_exponent - exponent)
  expect is_accurate((exponent *% 0x1e37_79b9_7f4a_7c15) & max_exponent)
}

test "the power rises wherever one table hands over to the next" {
  for level in 0..7 {
    for digit in 1..256 {
      exponent = digit << (8 * level)
      if exponent <= max_exponent { expect power_of_two(exponent - 1) < power_of_two(exponent) }
    }
  }
}

test "the build's check of a table refuses an entry that's too high or too low" {
  level = each(0..6)
  expect has_true_entries(tables[level], level)

  var entries = tables[level]
  digit = each(1, 128, 255)
  entries[digit] = each(entries[digit] + 1, entries[digit] - 2)
  expect not has_true_entries(entries, level)
}
