// Rounding never makes a larger exponent give a smaller power.

part of powers

// For each table, the most that the tables below it can contribute.
const most_below: [u64; 6] = [
  largest_excess(0),
  largest_excess(1),
  largest_excess(2),
  largest_excess(3),
  largest_excess(4),
  largest_excess(5),
]

fn largest_excess(count: Int) -> u64 {
  var excess: u64 = 0
  for level in 0..count { excess = excess_of_product(tables[level][255], excess) }
  excess
}

// No entry reaches past the next one, even with the most from the tables below. The build checks
// that as it works out `spacings`, and the proofs then rely on it.
type Spacing { entries: [u64; 256], most: u64 }
  where every digit in 1..256 {
    excess_of_product(entries[digit - 1], most) <= entries[digit]
  }

const spacings: [Spacing; 6] = [
  spacing_of(0),
  spacing_of(1),
  spacing_of(2),
  spacing_of(3),
  spacing_of(4),
  spacing_of(5),
]

fn spacing_of(level: Int) -> Spacing { Spacing { entries: tables[level], most: most_below[level] } }

proof fn entry_leaves_room(level: Int, low: Int, high: Int) {
  require 0 <= level < 6, 0 <= low < high < 256
  claim combined(tables[level][low], most_below[level]) <= tables[level][high]
  decreases high

  spec spacing = spacings[level]
  prove spacing.entries == tables[level] and spacing.most == most_below[level]

  if low < high - 1 { entry_leaves_room(level, low, high - 1) }
}

proof fn excess_rises(count: Int, low: Int, high: Int) {
  require 0 <= count <= 6, 0 <= low <= high < 1 << (8 * count)
  claim excess_of_bytes(count, low) <= excess_of_bytes(count, high)
  decreases count

  if count > 0 {
    level = count - 1
    place = 1 << (8 * level)
    if low / place == high / place {
      excess_rises(level, low % place, high % place)
    } else {
      excess_rises(level, low % place, place - 1)
      prove excess_of_bytes(level, place - 1) == most_below[level]
      entry_leaves_room(level, low / place, high / place)
    }
  }
}

internal proof fn power_rises(low: Exponent, high: Exponent) {
  require low <= high
  claim 1 << 64 <= power_units(low) <= power_units(high) < 1 << 128

  excess_rises(6, low % steps_per_halving, steps_per_halving - 1)
  excess_rises(6, high % steps_per_halving, steps_per_halving - 1)
  if low / steps_per_halving == high / steps_per_halving {
    excess_rises(6, low % steps_per_halving, high % steps_per_halving)
  }
}

proof fn adds_digit(digits: Digits, level: Int) {
  require 0 <= level < 6
  claim 0 <= value_of(digits, level + 1) < 1 << (8 * (level + 1))
  claim excess_of_bytes(level + 1, value_of(digits, level + 1))
    == combined(tables[level][digits[level]], excess_of_bytes(level, value_of(digits, level)))
  decreases level

  if level > 0 { adds_digit(digits, level - 1) }
}
