// The laws of exponents, for fractions that are below a power of two.

part of roots

proof fn power_keeps_order(a: Int, b: Int, n: Int) {
  require a >= 0, b >= 0, n > 0
  claim a.power(n) >= 0 and (a.power(n) <= b.power(n)) == (a <= b)

  power_grows_with_base(min(a, b), max(a, b), n - 1)
}

proof fn products_keep_order(a: Int, b: Int, c: Int, d: Int) {
  require 0 <= a <= b, 0 <= c <= d
  claim a * c <= b * d
}

// Both sides may be doubled any number of times.
proof fn doubles_both(top: Int, bottom: Int, p: Int, q: Int, times: Int) {
  require top >= 0, bottom >= 0, q > 0, times >= 0, times + p >= 0
  claim is_at_most(top, bottom, p, q)
    == (top.power(q) * two_to(times) <= bottom.power(q) * two_to(times + p))

  extra = min(times, times + p)
  power_of_sum(2, max(-p, 0), extra)
  power_of_sum(2, max(p, 0), extra)
  prove two_to(times) == two_to(-p) * two_to(extra)
  prove two_to(times + p) == two_to(p) * two_to(extra)
}

internal proof fn multiplies(a: Int, b: Int, p: Int, c: Int, d: Int, r: Int, q: Int) {
  require is_at_most(a, b, p, q), is_at_most(c, d, r, q)
  claim is_at_most(a * c, b * d, p + r, q)

  (m, n) = (max(-p, 0), max(-r, 0))
  doubles_both(a, b, p, q, m)
  doubles_both(c, d, r, q, n)
  products_keep_order(
    a.power(q) * two_to(m),
    b.power(q) * two_to(m + p),
    c.power(q) * two_to(n),
    d.power(q) * two_to(n + r),
  )
  power_of_product(a, c, q)
  power_of_product(b, d, q)
  power_of_sum(2, m, n)
  power_of_sum(2, m + p, n + r)
  doubles_both(a * c, b * d, p + r, q, m + n)
}

internal proof fn compares_with_one(top: Int, bottom: Int, q: Int) {
  require top >= 0, bottom >= 0, q > 0
  claim is_at_most(top, bottom, 0, q) == (top <= bottom)

  power_keeps_order(top, bottom, q)
}

// A smaller fraction is below the power too.
internal proof fn lowers(a: Int, b: Int, c: Int, d: Int, p: Int, q: Int) {
  require is_at_most(a, b, p, q), a > 0, b > 0, c >= 0, d >= 0, c * b <= d * a
  claim is_at_most(c, d, p, q)

  compares_with_one(c * b, d * a, q)
  multiplies(a, b, p, c * b, d * a, 0, q)
}

proof fn scales_exponent(top: Int, bottom: Int, p: Int, q: Int, k: Int) {
  require top >= 0, bottom >= 0, q > 0, k > 0
  claim is_at_most(top, bottom, p * k, q * k) == is_at_most(top, bottom, p, q)

  m = max(-p, 0)
  doubles_both(top, bottom, p, q, m)
  doubles_both(top, bottom, p * k, q * k, m * k)
  scales_side(top, q, m, k)
  scales_side(bottom, q, m + p, k)
  power_keeps_order(top.power(q) * two_to(m), bottom.power(q) * two_to(m + p), k)
}

proof fn scales_side(base: Int, q: Int, m: Int, k: Int) {
  require base >= 0, q > 0, m >= 0, k > 0
  claim base.power(q) * two_to(m) >= 0
  claim (base.power(q) * two_to(m)).power(k) == base.power(q * k) * two_to(m * k)

  power_of_product(base.power(q), two_to(m), k)
  power_of_power(base, q, k)
}

// A fraction is below any higher power too.
internal proof fn raises(top: Int, bottom: Int, p: Int, q: Int, r: Int, s: Int) {
  require is_at_most(top, bottom, p, q), s > 0, p * s <= r * q
  claim is_at_most(top, bottom, r, s)

  multiplies(top, bottom, p * s, 1, 1, r * q - p * s, q * s)
  scales_exponent(top, bottom, r, s, q)
}

internal proof fn takes_root(top: Int, bottom: Int, p: Int, q: Int) {
  require top >= 0, bottom >= 0, is_at_most(top * top, bottom * bottom, 2 * p, q)
  claim is_at_most(top, bottom, p, q)

  power_of_product(top, top, q)
  power_of_sum(top, q, q)
  power_of_sum(bottom, q, q)
  scales_exponent(top, bottom, p, q, 2)
}

internal proof fn is_exact_when_whole(halvings: Int, q: Int) {
  require halvings >= 0, q > 0
  claim is_at_most(two_to(halvings), 1, halvings * q, q)
  claim is_at_most(1, two_to(halvings), -halvings * q, q)

  doubles_both(two_to(halvings), 1, halvings, 1, 0)
  scales_exponent(1, two_to(halvings), -halvings, 1, q)
}

// A fraction that's below a power is below one that's above it.
internal proof fn orders(a: Int, b: Int, c: Int, d: Int, p: Int, q: Int) {
  require is_at_most(a, b, p, q), is_at_most(d, c, -p, q)
  claim a * d <= b * c

  multiplies(a, b, p, d, c, -p, q)
  compares_with_one(a * d, b * c, q)
}

// The power is at least `rounded_down`, and at most one more.
internal proof fn rounds_down(scale: Int, p: Int, q: Int) {
  require scale > 0, p <= 0, q > 0
  claim is_at_most(rounded_down(scale, p, q), scale, p, q)
  claim is_at_most(scale, rounded_down(scale, p, q) + 1, -p, q)

  top = rounded_down(scale, p, q)
  if top == scale { compares_with_one(scale, top + 1, q) }
}
