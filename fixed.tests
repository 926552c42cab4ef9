import ./bounds { units }

const ones = u64.max_value()

test "a carry runs through every word" {
  sum = Fixed { word2: ones, word1: ones, word0: ones }.plus(Fixed { word0: 1 })
  expect sum == Fixed { word3: 1 }
}

test "the largest number can be scaled by the largest fraction" {
  largest = Fixed { word3: ones, word2: ones, word1: ones, word0: ones }
  expect largest.scaled(u128.max_value) == Fixed { ..largest, word2: ones - 1 }
}

test "arithmetic agrees with big integers" (a: Fixed, b: Fixed, count: u64, factor: U128) {
  exact_factor = Nat.from_limbs([factor.low, factor.high])
  expect (a < b) == (units(a).compare(units(b)) < 0)
  expect units(a.without_last_word()) == units(a).shr(64)
  expect units(a.shifted_down(47)) == units(a).shr(47)
  expect units(a.scaled(factor)) == units(a).mul(exact_factor).shr(128)
  expect units(product(count, factor)) == Nat.from_u64(count).mul(exact_factor)

  sum = units(a).add(units(b))
  if sum.bit_length() <= 256 { expect units(a.plus(b)) == sum }
}

expect Fixed {}.to_float() == 0.0
expect Fixed { word0: 1 }.to_float() == 2.0.powi(-64)
expect Fixed { word1: 5, word0: 1 << 62 }.to_float() == 5.25
expect Fixed { word3: 1 << 63, word0: ones }.to_float() == 2.0.powi(191)

test "floats are close, and keep the order" (words: [u64; 4], fading: u8, step: u64) {
  var number = Fixed { word3: words[3] >> 1, word2: words[2], word1: words[1], word0: words[0] }
  for _ in 0..fading % 4 { number = number.without_last_word() }

  nearest = units(number).to_integer().to_float() else panic("256 bits fit in a float")
  expect (number.to_float() * 2.0.powi(64) - nearest).abs() <= nearest * F64.epsilon()
  expect number.to_float() <= number.plus(Fixed { word0: step }).to_float()
}

test "grades keep the order, and tell apart numbers that differ by a part in 2^56" (
  a: Fixed,
  b: Fixed,
  fading: u8,
) {
  var low = min(a, b), high = max(a, b)
  for _ in 0..fading % 4 {
    (low, high) = (low.without_last_word(), high.without_last_word())
  }

  expect low.grade() <= high.grade()
  if low > Fixed {} and units(low).add(units(low).shr(56)).compare(units(high)) < 0 {
    expect low.grade() < high.grade()
  }
}

test Fixed.to_fixed {
  Fixed {}, 2, :ceiling                          => "0.00"
  Fixed { word0: 1 }, 2, :ceiling                => "0.01"
  Fixed { word1: 9, word0: ones }, 3, :floor     => "9.999"
  Fixed { word1: 9, word0: ones }, 3, :half_even => "10.000"
  Fixed { word2: 1 }, 0, :floor                  => "18446744073709551616"
}
