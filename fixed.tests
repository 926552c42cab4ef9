import big { Nat }

const ones = u64.max_value()

fn Fixed.exact(self) -> Nat { Nat.from_limbs([@word0, @word1, @word2, @word3]) }

test "a carry runs through every word" {
  sum = Fixed { word2: ones, word1: ones, word0: ones }.plus(Fixed { word0: 1 })
  expect sum == Fixed { word3: 1 }
}

test "the largest number can be scaled by the largest fraction" {
  largest = Fixed { word3: ones, word2: ones, word1: ones, word0: ones }
  expect largest.scaled(u128.max_value) == Fixed { ..largest, word2: ones - 1 }
}

test "arithmetic agrees with big integers" (a: Fixed, b: Fixed, count: u64, factor: U128) {
  exact_factor = Nat.from_limbs([factor.low, factor.high])
  expect (a < b) == (a.exact().compare(b.exact()) < 0)
  expect a.without_last_word().exact() == a.exact().shr(64)
  expect a.scaled(factor).exact() == a.exact().mul(exact_factor).shr(128)
  expect product(count, factor).exact() == Nat.from_u64(count).mul(exact_factor)

  sum = a.exact().add(b.exact())
  if sum.bit_length() <= 256 { expect a.plus(b).exact() == sum }
}
