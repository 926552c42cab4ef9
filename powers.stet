// Fractional powers of two, from tables that are worked out when the program is built.
//
// A power from 1 up to 2 is kept as its *excess* over 1, in units of 2^-64, so that it fills a
// word. Every step rounds down, so no answer here is above the true power.

part proofs/accuracy, proofs/powers

import big { Nat }
import u128 { U128 }
import ./roots { is_at_most, two_to }

// An exponent is counted in steps of 2^-48 of a halving.
internal const steps_per_halving = 1 << 48

// An exponent from 0 up to 64, in steps.
internal type Exponent = Int where 0 <= it < 64 * steps_per_halving

internal const max_exponent: Exponent = 64 * steps_per_halving - 1

// There's a table for each byte of an exponent's fraction, lowest first. Together they take 12 KB,
// so they stay in the processor's nearest cache.
const tables: [[u64; 256]; 6] = [
  powers_of_root(48),
  powers_of_root(40),
  powers_of_root(32),
  powers_of_root(24),
  powers_of_root(16),
  powers_of_root(8),
]

// Returns 2^exponent in units of 2^-64. It's short by less than one part in 2^60, and it's exact
// for a whole number of halvings.
internal inline fn power_of_two(exponent: Exponent) -> U128 {
  claim result.value() == power_units(exponent)

  power_of_digits(digits_of(exponent))
}

// An exponent's bytes, lowest first. A loop that keeps them in memory gets each by one load.
internal type Digits = [u8; 8]

internal inline fn digits_of(exponent: Exponent) -> Digits {
  claim value_of(result, 6) == exponent % steps_per_halving
  claim result[6] == exponent / steps_per_halving

  u64(exponent).le_bytes()
}

// The same as `power_of_two`, given the exponent's digits.
internal inline fn power_of_digits(digits: Digits) -> U128 {
  claim result.value()
    == ((1 << 64) + excess_of_bytes(6, value_of(digits, 6))) * (1 << (digits[6] % 64))

  whole = u64(1) << (digits[6] % 64)
  fraction = u128.mul_wide(excess_of_power(digits), whole)
  U128 { high: whole + fraction.high, low: fraction.low }
}

// Returns the excess of 2 to the power of an exponent's fraction.
inline fn excess_of_power(digits: Digits) -> u64 {
  claim result == excess_of_bytes(6, value_of(digits, 6))

  // The first two excesses are so small that their product has no bit to keep.
  var excess = tables[0][digits[0]] + tables[1][digits[1]]
  for level in 2..6 {
    invariant excess == excess_of_bytes(level, value_of(digits, level))

    proof adds_digit(digits, level)
    excess = excess_of_product(tables[level][digits[level]], excess)
  }

  excess
}

// (1 + a) * (1 + b) is 1 + a + b + a * b.
inline fn excess_of_product(a: u64, b: u64) -> u64 { a + b + a.mul_high(b) }

// Returns the excess of 2^(i / 2^depth) for each i. It works with 128 bits after the point, so that
// the rounding of the roots and products is far below the last bit that's kept.
fn powers_of_root(depth: Int) -> [u64; 256] {
  var root = Nat.from_u64(2).shl(128)
  for _ in 0..depth { root = root.shl(128).sqrt() }

  var excesses = [u64(0); 256], power = Nat.from_u64(1).shl(128)
  for edit excess in excesses {
    excess = power.limbs[1]
    power = power.mul(root).shr(128)
  }

  excesses
}

// What `power_of_two` returns.
internal spec fn power_units(exponent: Exponent) -> Int {
  ((1 << 64) + excess_of_bytes(6, exponent % steps_per_halving))
    * (1 << (exponent / steps_per_halving))
}

// The excess that the lowest `count` tables give for an exponent of that many bytes.
spec fn excess_of_bytes(count: Int, steps: Int) -> Int {
  claim result >= 0

  if not (1 <= count <= 6) { return 0 }
  place = 1 << (8 * (count - 1))
  combined(
    tables[count - 1][(steps / place).floor_mod(256)],
    excess_of_bytes(count - 1, steps % place),
  )
}

spec fn combined(a: Int, b: Int) -> Int { a + b + a * b / (1 << 64) }

// The number that the lowest `count` digits make.
spec fn value_of(digits: Digits, count: Int) -> Int {
  if not (1 <= count <= 6) { return 0 }
  Int(digits[count - 1]) * (1 << (8 * (count - 1))) + value_of(digits, count - 1)
}
