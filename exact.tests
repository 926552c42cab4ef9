// Powers of two for the tests to judge the package by. They come from power series, and share no
// table, root or arithmetic with it.

import big { Nat }

// Numbers here have this many bits after the point. All but the last 20 are right.
pub const precision = 256

pub fn one() -> Nat { Nat.from_u64(1).shl(precision) }

fn divided(number: Nat, divisor: Int) -> Nat {
  (number.div_rem(Nat.from_u64(u64(divisor))) else panic("the divisor is 0")).quotient
}

// The natural logarithm of 2 is the sum of 1 / (n * 2^n).
fn logarithm_of_two() -> Nat {
  var sum = Nat.zero()
  for n in 1..=precision { sum = sum.add(divided(one().shr(n), n)) }
  sum
}

const ln_2: Nat = logarithm_of_two()

// Returns 2^(numerator / denominator), rounded down. It's exact for a whole exponent that fits.
pub fn power(numerator: Int, denominator: Int) -> Nat {
  x = divided(ln_2.mul(Nat.from_u64(u64(numerator.floor_mod(denominator)))), denominator)
  var sum = Nat.zero(), term = one(), n = 0
  while not term.is_zero() {
    sum = sum.add(term)
    n += 1
    term = divided(term.mul(x).shr(precision), n)
  }

  whole = numerator.floor_div(denominator)
  if whole >= 0 { sum.shl(whole) } else { sum.shr(min(-whole, precision + 1)) }
}
