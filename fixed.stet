// Unsigned fixed-point numbers of four words, with one word after the point.

part proofs/grade

import big { Nat }
import u128 { U128 }

// A number that's word0 / 2^64 + word1 + word2 * 2^64 + word3 * 2^128. Its *unit* is 2^-64.
// The highest word comes first, since that's the order in which `<` compares the fields.
pub data Fixed { word3: u64 = 0, word2: u64 = 0, word1: u64 = 0, word0: u64 = 0 }

pub Fixed is Ordered

// Returns an F64 within a part in 2^52 of the number. A larger number never gives a smaller one.
pub fn Fixed.to_float(self) -> F64 {
  words = [0, @word0, @word1, @word2, @word3]
  top = words.find_last_where(word => word != 0) else return 0.0

  // Adding up each word's float would round more than once, which could put two numbers out of
  // order. This takes the leading 64 bits, and rounds those.
  zeros = words[top].leading_zeros()
  leading = U128 { high: words[top], low: words[top - 1] }.shl(zeros).high
  F64(leading) * 2.0.powi(64 * (top - 2) - zeros)
}

// Writes the number in decimal. With 64 places or more, it's exact.
pub fn Fixed.to_fixed(self, places: Size, rounding: Round = :half_even) -> Text {
  units = Nat.from_limbs([@word0, @word1, @word2, @word3])
  scaled = units.mul(Nat.from_u64(10).pow(places)).to_integer()
  rounded = scaled.div_rounded(big.Integer.from_int(1).shl(64), rounding) else panic("2^64 isn't 0")
  digits = rounded.decimal().pad_start(places + 1, '0')
  point = digits.size - places
  if places == 0 { digits } else { "{digits[..point]}.{digits[point..]}" }
}

// Sums the number up in one word, as a float does: the place of its leading bit, and then the 56
// bits after that. A larger number never has a lower grade.
internal inline fn Fixed.grade(self) -> u64 {
  (below, high, low) = if @word3 != 0 {
    (192, @word3, @word2)
  } else if @word2 != 0 {
    (128, @word2, @word1)
  } else if @word1 != 0 {
    (64, @word1, @word0)
  } else {
    (0, @word0 | u64(Int(@word0 == 0)), u64(0))
  }

  zeros = high.leading_zeros()
  after = ((high <<% zeros) <<% 1) | (low >> (63 - zeros))
  (u64(below + 63 - zeros) << 56) | (after >> 8)
}

// The number as a whole count of units.
pub spec fn Fixed.units(self) -> Int {
  Int(@word0) + Int(@word1) * (1 << 64) + Int(@word2) * (1 << 128) + Int(@word3) * (1 << 192)
}

pub proof fn order_is_by_value(a: Fixed, b: Fixed) {
  claim (a < b) == (a.units() < b.units())
  claim (a == b) == (a.units() == b.units())
}

// Returns the exact sum, which has to fit.
internal inline fn Fixed.plus(self, other: Fixed) -> Fixed {
  claim result.units() == @units() + other.units()

  (carry0, word0) = add_words(@word0, other.word0, 0)
  (carry1, word1) = add_words(@word1, other.word1, carry0)
  (carry2, word2) = add_words(@word2, other.word2, carry1)
  Fixed { word3: @word3 + other.word3 + carry2, word2, word1, word0 }
}

// Divides by 2^64, and rounds down.
internal inline fn Fixed.without_last_word(self) -> Fixed {
  claim result.units() * (1 << 64) + @word0 == @units()

  Fixed { word2: @word3, word1: @word2, word0: @word1 }
}

// Divides by 2^bits, and rounds down.
internal inline fn Fixed.shifted_down(self, bits: Int) -> Fixed {
  require 0 < bits < 64
  claim result.units() == @units() / (1 << bits)

  Fixed {
    word3: @word3 >> bits,
    word2: (@word2 >> bits) | (@word3 <<% (64 - bits)),
    word1: (@word1 >> bits) | (@word2 <<% (64 - bits)),
    word0: (@word0 >> bits) | (@word1 <<% (64 - bits)),
  }
}

internal inline fn Fixed.low_half(self) -> Fixed { Fixed { word1: @word1, word0: @word0 } }

// Returns the exact product of a whole number and a count of units.
internal inline fn product(count: u64, units: U128) -> Fixed {
  claim result.units() == count * units.value()

  (carry, word0) = multiply_words(count, units.low, 0, 0)
  (word2, word1) = multiply_words(count, units.high, carry, 0)
  Fixed { word2, word1, word0 }
}

// Multiplies by fraction / 2^128, and rounds down.
internal inline fn Fixed.scaled(self, fraction: U128) -> Fixed {
  claim result.units() == @units() * fraction.value() / (1 << 128)

  @multiply_row(fraction.high, @multiply_row(fraction.low, Fixed {}))
}

// One row of a long multiplication. It adds the rows before it, and leaves off the lowest word.
inline fn Fixed.multiply_row(self, factor: u64, before: Fixed) -> Fixed {
  claim result.units() == (@units() * factor + before.units()) / (1 << 64)

  (carry0, _) = multiply_words(@word0, factor, before.word0, 0)
  (carry1, word0) = multiply_words(@word1, factor, before.word1, carry0)
  (carry2, word1) = multiply_words(@word2, factor, before.word2, carry1)
  (word3, word2) = multiply_words(@word3, factor, before.word3, carry2)
  Fixed { word3, word2, word1, word0 }
}

// Returns the high and low words of a + b + c.
inline fn add_words(a: u64, b: u64, c: u64) -> (u64, u64) {
  claim result.0 * (1 << 64) + result.1 == a + b + c

  sum = i128(a) + i128(b) + i128(c)
  (u64(sum >> 64), u64.wrap(sum))
}

// Returns the high and low words of a * b + c + d, which always fits in two.
inline fn multiply_words(a: u64, b: u64, c: u64, d: u64) -> (u64, u64) {
  claim result.0 * (1 << 64) + result.1 == a * b + c + d

  wide = u128.mul_wide(a, b)
  (carry, low) = add_words(wide.low, c, d)
  (wide.high + carry, low)
}
