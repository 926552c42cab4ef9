// What a fractional power of two truly is, for claims to judge the tables and the scores by.
//
// It's irrational, so a claim can only say which fractions are on each side of it. That's settled
// with whole numbers, by raising both to the power of the exponent's denominator. None of this
// runs.

part proofs/roots

// Says whether top / bottom is at most 2^(p / q). A negative power counts as 1, so the 2^p is on
// whichever side keeps it whole. Swap top with bottom, and negate p, to say "at least".
internal spec fn is_at_most(top: Int, bottom: Int, p: Int, q: Int) -> Bool {
  opaque

  claim if result { top >= 0 and bottom >= 0 and q > 0 }

  top >= 0 and bottom >= 0 and q > 0 and top.power(q) * two_to(-p) <= bottom.power(q) * two_to(p)
}

// Returns scale * 2^(p / q) rounded down, where p isn't above 0.
internal spec fn rounded_down(scale: Int, p: Int, q: Int) -> Int {
  last_at_most(scale, scale, p, q)
}

// The definitions give the digits that everyone knows: 2^(-1/2) is 0.7071, and 2^(-4/3) is 0.3968.
claim is_at_most(707, 1000, -1, 2) and not is_at_most(708, 1000, -1, 2)
claim is_at_most(396, 1000, -4, 3) and not is_at_most(397, 1000, -4, 3)

spec fn last_at_most(top: Int, bottom: Int, p: Int, q: Int) -> Int {
  claim 0 <= result <= max(top, 0)
  claim result == 0 or is_at_most(result, bottom, p, q)
  claim result >= top or not is_at_most(result + 1, bottom, p, q)

  if top <= 0 { return 0 }
  if is_at_most(top, bottom, p, q) { top } else { last_at_most(top - 1, bottom, p, q) }
}

internal spec fn two_to(n: Int) -> Int {
  claim result >= 1

  Int(2).power(n)
}
