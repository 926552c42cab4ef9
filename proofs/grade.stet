// A larger number never has a lower grade.

part of fixed

internal proof fn grades_keep_order(a: Fixed, b: Fixed) {
  claim if a <= b { a.grade() <= b.grade() }

  if a <= b {
    (first, second) = (a.leading_words(), b.leading_words())
    a.grades_leading_words()
    if first.0 == second.0 { words_keep_order(first.1, first.2, second.1, second.2) }
  }
}

spec fn Fixed.leading_words(self) -> (Int, u64, u64) {
  if @word3 != 0 { return (192, @word3, @word2) }
  if @word2 != 0 { return (128, @word2, @word1) }
  if @word1 != 0 { (64, @word1, @word0) } else { (0, max(@word0, 1), 0) }
}

spec fn bits_after(high: u64, low: u64, zeros: Int) -> Int {
  opaque

  claim 0 <= result < 1 << 56

  if not (0 <= zeros < 64) { return 0 }
  Int((((high <<% zeros) <<% 1) | (low >> (63 - zeros))) >> 8)
}

spec fn grade_of_words(high: u64, low: u64) -> Int {
  (63 - high.leading_zeros()) * (1 << 56) + bits_after(high, low, high.leading_zeros())
}

proof fn Fixed.grades_leading_words(self) {
  words = @leading_words()
  claim @grade() == words.0 * (1 << 56) + grade_of_words(words.1, words.2)
}

proof fn words_keep_order(high: u64, low: u64, higher: u64, lower: u64) {
  require 0 < high, high < higher or (high == higher and low <= lower)
  claim grade_of_words(high, low) <= grade_of_words(higher, lower)

  zeros = high.leading_zeros()
  if higher.leading_zeros() == zeros {
    prove (((high <<% zeros) <<% 1) | (low >> (63 - zeros)))
      <= (((higher <<% zeros) <<% 1) | (lower >> (63 - zeros))) by bits
  }
}
