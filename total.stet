// The weighted sum of a word's mentions, measured from a landmark.

import ./fixed { Fixed }
import ./powers
import ./timeline { Period, Point }

// A mention that comes n half-lives after the landmark weighs 2^n times its count. Weights are
// below 2^191 units, so it would take 2^65 mentions to overflow the sum.
pub data Total {
  // The period whose landmark this is measured from.
  period: Period,
  sum: Fixed = Fixed {},

  // The bits that fell off the end of the sum come to at most this many units of 2^-64.
  dropped: u64 = 0,
}

// How many times a word was mentioned at one moment.
pub type Count = Int where it >= 0

// Returns the weight of one mention, against the landmark just before it. No bit is dropped.
internal inline fn weigh(count: Count, at: Point) -> Total {
  claim result.period == at.period and result.dropped == 0
  claim result.sum.units() == count * powers.power_units(at.exponent)

  Total { period: at.period, sum: fixed.product(u64(count), powers.power_of_two(at.exponent)) }
}

// Adds a weight, and measures the answer from the given period's landmark. Each side is rounded
// before they meet, and the addition is exact, so the order of the weights can't matter.
internal inline fn Total.plus(self, weight: Total, period: Period) -> Total {
  require @period <= period, weight.period <= period
  claim result.is_sum_of(self, weight, period)

  mine = @moved_to(period)
  added = weight.moved_to(period)
  Total { period, sum: mine.sum.plus(added.sum), dropped: mine.dropped + added.dropped }
}

// Returns the most that the sum could be, had no bits been dropped.
internal inline fn Total.most(self) -> Fixed {
  claim result.units() == @most_units()

  @sum.plus(Fixed { word0: @dropped })
}

// Says whether a merge may add another total to this one, at the given period's landmark.
internal inline fn Total.has_room_for(self, other: Total, period: Period) -> Bool {
  claim result
    == @units()
      .after(period - @period)
      .plus(other.units().after(period - other.period))
      .is_mergeable()

  (mine, added) = (@moved_to(period), other.moved_to(period))

  // Each is tested by itself first, so that their sum can't overflow.
  mine.is_mergeable() and added.is_mergeable() and mine.plus(added, period).is_mergeable()
}

// These limits are so far below those of `is_loadable` that no later mentions could make up the
// gap. With more units dropped, the margin on them would make the bounds wider than is promised.
inline fn Total.is_mergeable(self) -> Bool { @sum.word3 < 1 << 62 and @dropped < 1 << 48 }

// Says whether a saved board may have this total. A word that was mentioned never has one of 0. The
// top bits are left free, so that any total that's loaded can be read, and given more mentions.
internal inline fn Total.is_loadable(self) -> Bool {
  claim result == @units().is_loadable()

  (@sum != Fixed {} or @dropped > 0) and @sum.word3 < 1 << 63 and @dropped < 1 << 63
}

// Measures the total from a later landmark. One long move gives the same bits as several short
// ones, which is why a total can be left alone until it's next needed.
internal inline fn Total.moved_to(self, period: Period) -> Total {
  require period >= @period
  claim result.period == period
  claim result.sum.units() == halved_down(@sum.units(), period - @period)
  claim result.most_units() == halved_up(@most_units(), period - @period)

  var sum = @sum, dropped = @dropped
  for passed in 0..period - @period {
    // The lower bound always rounds down, and the upper bound always rounds up.
    invariant sum.units() == halved_down(@sum.units(), passed)
    invariant sum.units() + dropped == halved_up(@most_units(), passed)

    // After five moves at most, nothing is left that another could change.
    if sum == Fixed {} and dropped <= 1 {
      proof faded_for_good(@sum.units(), @most_units(), passed, period - @period)
      break
    }

    dropped = u64((i128(sum.word0) + i128(dropped) + i128(u64.max_value())) >> 64)
    sum = sum.without_last_word()
  }

  Total { period, sum, dropped }
}

internal spec fn Total.most_units(self) -> Int { @sum.units() + @dropped }

// A total as two exact numbers: its sum, and its sum plus what it dropped. Along with the period,
// they settle every bit of it.
internal spec data Units { least: Int = 0, most: Int = 0 }

internal spec fn Total.units(self) -> Units { Units { least: @sum.units(), most: @most_units() } }

internal spec fn exactly(sum: Fixed) -> Units { Units { least: sum.units(), most: sum.units() } }

// What a mention weighs, measured from a period's landmark.
internal spec fn weight_units(count: Int, at: Point, period: Int) -> Units {
  claim count < 0 or result.most >= 0

  weight = count * powers.power_units(at.exponent)
  Units { least: weight, most: weight }.after(period - at.period)
}

internal spec fn Units.plus(self, other: Units) -> Units {
  Units { least: @least + other.least, most: @most + other.most }
}

internal spec fn Units.is_mergeable(self) -> Bool { @least < 1 << 254 and @most - @least < 1 << 48 }

internal spec fn Units.is_loadable(self) -> Bool {
  @most > 0 and @least < 1 << 255 and @most - @least < 1 << 63
}

// What's left once the landmark has moved on by some periods.
internal spec fn Units.after(self, periods: Int) -> Units {
  Units { least: halved_down(@least, periods), most: halved_up(@most, periods) }
}

internal spec fn Total.is_sum_of(self, a: Total, b: Total, period: Period) -> Bool {
  least =
    halved_down(a.sum.units(), period - a.period) + halved_down(b.sum.units(), period - b.period)
  most = halved_up(a.most_units(), period - a.period) + halved_up(b.most_units(), period - b.period)
  @period == period and @sum.units() == least and @most_units() == most
}

// A number after the 64 halvings of each of some periods, rounded down.
internal spec fn halved_down(units: Int, periods: Int) -> Int {
  claim if units >= 0 { 0 <= result <= units }

  if periods <= 0 { units } else { halved_down(units, periods - 1) / (1 << 64) }
}

// The same, rounded up.
internal spec fn halved_up(units: Int, periods: Int) -> Int {
  claim if units > 0 { 0 < result <= units }
  claim if units == 0 { result == 0 }

  if periods <= 0 { units } else { halved_up(units, periods - 1).ceil_div(1 << 64) }
}

// One long move gives the same as two short ones.
internal proof fn moves_add_up(units: Units, first: Int, second: Int) {
  require first >= 0, second >= 0
  claim units.after(first).after(second) == units.after(first + second)
  decreases second

  if second > 0 { moves_add_up(units, first, second - 1) }
}

internal proof fn faded_for_good(least: Int, most: Int, passed: Int, periods: Int) {
  require 0 <= passed <= periods, halved_down(least, passed) == 0, 0 <= halved_up(most, passed) <= 1
  claim halved_down(least, periods) == 0 and halved_up(most, periods) == halved_up(most, passed)
}

internal proof fn halving_keeps_order(low: Int, high: Int, more: Int, fewer: Int) {
  require 0 <= low <= high, 0 <= fewer <= more
  claim halved_up(low, more) <= halved_up(high, fewer)
  decreases more

  if more > 0 {
    halving_keeps_order(low, high, more - 1, min(fewer, more - 1))
  }
}

internal proof fn halving_down_keeps_order(low: Int, high: Int, periods: Int) {
  require 0 <= low <= high
  claim halved_down(low, periods) <= halved_down(high, periods)
  decreases periods

  if periods > 0 { halving_down_keeps_order(low, high, periods - 1) }
}

internal proof fn rounding_keeps_order(units: Units, periods: Int) {
  require 0 <= units.least <= units.most
  claim halved_down(units.least, periods) <= halved_up(units.most, periods)
  decreases periods

  if periods > 0 { rounding_keeps_order(units, periods - 1) }
}
