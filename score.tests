fn between(low: u64, high: u64) -> Score {
  Score { low: Fixed { word0: low }, high: Fixed { word0: high } }
}

test "bounds that touch are too close to call" {
  expect between(5, 6).versus(between(3, 4)) == :ahead
  expect between(3, 4).versus(between(5, 6)) == :behind
  expect between(4, 6).versus(between(3, 4)) == :too_close
  expect between(3, 4).versus(between(4, 6)) == :too_close
  expect between(1, 9).versus(between(4, 5)) == :too_close
  expect Score {}.versus(Score {}) == :too_close
}

test "bounds are printed so that they still hold the true score" {
  third = between(0x5555_5555_5555_5555, 0x5555_5555_5555_5556)
  expect "{third}" == "0.333333 to 0.333334"
  expect third.to_fixed(0) == "0 to 1"
  expect between(1 << 62, 3 << 62).estimate() == 0.5
}

test "a total of 40 is worth 5 after three half-lives" {
  total = Total { period: 2, sum: Fixed { word1: 40 } }
  score = read_score(total, Point { period: 2, exponent: 3 * powers.steps_per_halving })
  expect Fixed { word1: 4, word0: 0xffff_ffff_fff0_0000 } < score.low <= Fixed { word1: 5 }
  expect Fixed { word1: 5 } <= score.high < Fixed { word1: 5, word0: 0x10_0000 }
}

test "dropped bits widen the upper bound" {
  score = read_score(Total { period: 0, dropped: 1000 }, Point { period: 0, exponent: 0 })
  expect score == between(0, 1001)
}

test "neither bound rises across a landmark" (word2: u64, word1: u64, word0: u64, dropped: u32) {
  total = Total { period: 0, sum: Fixed { word2, word1, word0 }, dropped }
  for period in 0..5 {
    before = read_score(total, Point { period, exponent: max_exponent })
    after = read_score(total, Point { period: period + 1, exponent: 0 })
    expect after.low <= before.low and after.high <= before.high
  }
}

test "moving the landmark changes no score" (word2: u64, word0: u64, dropped: u32, at: Exponent) {
  total = Total { period: 0, sum: Fixed { word2, word0 }, dropped }
  now = Point { period: 2, exponent: at }
  expect read_score(total.moved_to(each(1, 2)), now) == read_score(total, now)
}
