// No power from the tables is above the true one, or short of it by more than a part in 2^55.

part of powers

// The true 2^(steps / 2^48) is from low / scale to high / scale.
spec fn brackets(low: Int, high: Int, scale: Int, steps: Int) -> Bool {
  is_at_most(low, scale, steps, steps_per_halving)
    and is_at_most(scale, high, -steps, steps_per_halving)
    and low > 0
    and high > 0
    and scale > 0
}

spec fn is_entry_for(excess: Int, steps: Int) -> Bool {
  brackets((1 << 64) + excess, (1 << 64) + excess + 2, 1 << 64, steps)
}

type Level = Int where 0 <= it < 6

// The build checks each table as it works out `checked`, and the proofs then rely on that.
type TrueTables { entries: [[u64; 256]; 6] }
  claim every level in 0..6 { is_table_for(@entries[level], level) }

const checked: TrueTables = check_tables(tables)

fn check_tables(entries: [[u64; 256]; 6]) -> TrueTables {
  for level in 0..6 {
    if not has_true_entries(entries[level], level) { panic("a table has a wrong entry") }
  }

  TrueTables { entries }
}

spec fn is_table_for(entries: [u64; 256], level: Int) -> Bool {
  opaque
  level >= 0 and every digit in 0..256 { is_entry_for(entries[digit], digit * (1 << (8 * level))) }
}

// Keeps a bound on each side of the true power, with 128 bits after the point. A square root isn't
// trusted, so each is squared again.
fn has_true_entries(entries: [u64; 256], level: Level) -> Bool {
  claim if result { is_table_for(entries, level) }

  unit = Nat.from_u64(1)
  word = unit.shl(64)
  one = word.mul(word)
  prove word.value() == 1 << 64
  var low = one.add(one), high = one.add(one)
  proof starts_exactly(1 << 128)
  for done in 0..48 - 8 * level {
    invariant brackets(low.value(), high.value(), 1 << 128, 1 << (48 - done))

    lower = low.mul(one).sqrt()
    higher = high.mul(one).sqrt().add(unit)
    if lower.mul(lower).compare(low.mul(one)) > 0 or lower.compare(unit) < 0 { return false }
    if higher.mul(higher).compare(high.mul(one)) < 0 { return false }

    proof halves(
      low.value(),
      high.value(),
      lower.value(),
      higher.value(),
      1 << 128,
      1 << (47 - done),
    )
    (low, high) = (lower, higher)
  }

  spec step = 1 << (8 * level)
  var least = copy one, most = copy one
  for digit, entry in entries {
    // The two bounds keep pace with the entries.
    invariant brackets(least.value(), most.value(), 1 << 128, digit * step)

    power = word.add(Nat.from_u64(entry))
    if power.mul(word).compare(least) > 0 { return false }
    if power.add(Nat.from_u64(2)).mul(word).compare(most) < 0 { return false }
    proof widens(
      least.value(),
      most.value(),
      1 << 128,
      power.value(),
      power.value() + 2,
      1 << 64,
      digit * step,
    )

    next_least = least.mul(low).shr(128)
    next_most = most.mul(high).shr(128).add(unit)
    if next_least.compare(unit) < 0 { return false }
    prove next_most.value() == most.value() * high.value() / (1 << 128) + 1
    proof {
      joins(
        least.value(),
        most.value(),
        digit * step,
        low.value(),
        high.value(),
        step,
        1 << 128,
        next_least.value(),
        next_most.value(),
      )
    }

    (least, most) = (next_least, next_most)
  }

  true
}

proof fn starts_exactly(scale: Int) {
  require scale > 0
  claim brackets(scale, scale, scale, 0)
    and brackets(2 * scale, 2 * scale, scale, steps_per_halving)

  roots.is_exact_when_whole(1, steps_per_halving)
  widens(2, 2, 1, 2 * scale, 2 * scale, scale, steps_per_halving)
}

proof fn widens(low: Int, high: Int, scale: Int, lower: Int, higher: Int, other: Int, steps: Int) {
  require brackets(low, high, scale, steps), lower > 0, higher > 0, other > 0
  require lower * scale <= low * other, high * other <= higher * scale
  claim brackets(lower, higher, other, steps)

  roots.lowers(low, scale, lower, other, steps, steps_per_halving)
  roots.lowers(scale, high, other, higher, -steps, steps_per_halving)
}

proof fn halves(low: Int, high: Int, lower: Int, higher: Int, scale: Int, steps: Int) {
  require brackets(low, high, scale, 2 * steps), lower > 0, higher > 0
  require lower * lower <= low * scale, high * scale <= higher * higher
  claim brackets(lower, higher, scale, steps)

  widens(low, high, scale, lower * lower, higher * higher, scale * scale, 2 * steps)
  roots.takes_root(lower, scale, steps, steps_per_halving)
}

// Two powers multiply, and each bound of their product is rounded outward.
proof fn joins(a: Int, b: Int, p: Int, c: Int, d: Int, r: Int, scale: Int, low: Int, high: Int) {
  require brackets(a, b, scale, p), brackets(c, d, scale, r), low > 0, high > 0
  require low * scale <= a * c, b * d <= high * scale
  claim brackets(low, high, scale, p + r)

  roots.multiplies(a, scale, p, c, scale, r, steps_per_halving)
  roots.multiplies(scale, b, -p, scale, d, -r, steps_per_halving)
  widens(a * c, b * d, scale * scale, low, high, scale, p + r)
}

proof fn entry_is_true(level: Int, digit: Int) {
  require 0 <= level < 6, 0 <= digit < 256
  claim is_entry_for(tables[level][digit], digit * (1 << (8 * level)))

  prove is_table_for(checked.entries[level], level)
}

// Each factor is below 2, so it at most doubles what the other is short by.
proof fn excess_is_true(count: Int, steps: Int) {
  power = (1 << 64) + excess_of_bytes(count, steps)

  require 0 <= count <= 6, 0 <= steps < 1 << (8 * count)

  claim brackets(power, power + 6 * (1 << count) - 6, 1 << 64, steps)

  decreases count

  if count > 0 {
    level = count - 1
    place = 1 << (8 * level)
    excess_is_true(level, steps % place)
    entry_is_true(level, steps / place)
    excess_rises(level, steps % place, place - 1)
    combines(
      tables[level][steps / place],
      steps / place * place,
      excess_of_bytes(level, steps % place),
      6 * (1 << level) - 6,
      steps % place,
    )
  }
}

proof fn combines(entry: Int, p: Int, excess: Int, slack: Int, r: Int) {
  power = (1 << 64) + combined(entry, excess)

  require 0 <= entry < 1 << 64, 0 <= excess < 1 << 64, 0 <= slack < 512, is_entry_for(entry, p)
  require brackets((1 << 64) + excess, (1 << 64) + excess + slack, 1 << 64, r)

  claim brackets(power, power + 2 * slack + 6, 1 << 64, p + r)

  (a, c) = ((1 << 64) + entry, (1 << 64) + excess)
  joins(a, a + 2, p, c, c + slack, r, 1 << 64, power, power + 2 * slack + 6)
}

internal proof fn power_is_true(exponent: Exponent) {
  power = power_units(exponent)

  claim power > 0 and is_at_most(power, 1 << 64, exponent, steps_per_halving)
  claim is_at_most(1 << 119, power * ((1 << 55) + 1), -exponent, steps_per_halving)

  (whole, steps) = (exponent / steps_per_halving, exponent % steps_per_halving)
  fraction = (1 << 64) + excess_of_bytes(6, steps)
  excess_is_true(6, steps)
  shift_is_power(whole)
  roots.is_exact_when_whole(whole, steps_per_halving)
  roots.multiplies(
    fraction,
    1 << 64,
    steps,
    two_to(whole),
    1,
    whole * steps_per_halving,
    steps_per_halving,
  )
  roots.lowers(
    1 << 64,
    fraction + 378,
    1 << 119,
    fraction * ((1 << 55) + 1),
    -steps,
    steps_per_halving,
  )
  roots.multiplies(
    1 << 119,
    fraction * ((1 << 55) + 1),
    -steps,
    1,
    two_to(whole),
    -whole * steps_per_halving,
    steps_per_halving,
  )
}

// Two steps raise a power by less than 3/4 of 2^-47.
internal proof fn two_steps_are_small() {
  claim is_at_most(1 << 49, (1 << 49) + 3, -2, steps_per_halving)

  entry_is_true(0, 2)
  roots.lowers(1 << 64, (1 << 64) + tables[0][2] + 2, 1 << 49, (1 << 49) + 3, -2, steps_per_halving)
}
