// A word and the low bits of its total, in 32 bytes, so that a mention touches one line of cache.
//
// A Total takes 48 bytes, but most use only the 134 lowest bits of the sum, and drop only a few
// units. The ledger keeps the rest of any that's larger.

import u128 { U128 }
import ./fixed { Fixed }
import ./key { Key }
import ./timeline { Period }
import ./total { Total, Units }

// The state's fields, lowest first. The stamp says which landmark the total is measured from.
const stamp_bits = 20
const dropped_bits = 4
const spilled_bit = stamp_bits + dropped_bits
const contender_bit = spilled_bit + 1
const word2_shift = contender_bit + 1

internal const stamp_limit = 1 << stamp_bits
internal const dropped_limit: u64 = 1 << dropped_bits
internal const word2_limit: u64 = 1 << (32 - word2_shift)

internal data Cell { head: u64, tail: u32, state: u32 = 0, word0: u64 = 0, word1: u64 = 0 }

internal inline fn Cell.key(self) -> Key { Key { head: @head, tail: @tail } }

internal inline fn Cell.stamp(self) -> Int { Int(@state) % stamp_limit }

internal inline fn Cell.dropped(self) -> u64 { u64(@state >> stamp_bits) % dropped_limit }

internal inline fn Cell.sum(self) -> Fixed {
  Fixed { word2: @state >> word2_shift, word1: @word1, word0: @word0 }
}

internal spec fn Cell.units(self) -> Units {
  Units { least: @sum().units(), most: @sum().units() + @dropped() }
}

// Returns the total after some moves of the landmark, as `moved_to` would. It picks from tables,
// since the number of moves comes from memory and a branch on it would hold up the next lookup.
internal inline fn Cell.total_after(self, moves: Size, period: Period) -> Total {
  claim result.period == period and result.units() == @units().after(moves)

  sum = @sum()
  dropped = @dropped()

  // Unless the dropped units carry out of the last word, all that falls off is at most one unit.
  if sum.word0 > u64.max_value() - dropped_limit {
    return Total { period: period - moves, sum, dropped }.moved_to(period)
  }

  proof if moves >= 3 {
    total.faded_for_good(sum.units(), sum.units() + dropped, 3, moves)
  }

  at = min(moves, 3)
  words = [sum.word0, sum.word1, sum.word2, 0, 0, 0]
  lost = [
    dropped,
    dropped | sum.word0,
    dropped | sum.word0 | sum.word1,
    dropped | sum.word0 | sum.word1 | sum.word2,
  ]
  most_dropped: [u64; 4] = [dropped_limit, 1, 1, 1]
  Total {
    period,
    sum: Fixed { word2: words[at + 2], word1: words[at + 1], word0: words[at] },
    dropped: min(lost[at], most_dropped[at]),
  }
}

// Says whether the ledger has more of this total.
internal inline fn Cell.is_spilled(self) -> Bool { (@state >> spilled_bit) & 1 == 1 }

internal inline fn Cell.is_contender(self) -> Bool { (@state >> contender_bit) & 1 == 1 }

internal inline fn Cell.set_contender(edit self, is_contender: Bool) {
  claim @is_contender() == is_contender and @is_spilled() == (old self).is_spilled()
  claim @key() == (old self).key() and @stamp() == (old self).stamp()
  claim @units() == (old self).units()

  @state = (@state & ~(1 << contender_bit)) | (u32(Int(is_contender)) << contender_bit)
}

// Keeps as many of the low bits of each as there's room for.
internal inline fn Cell.set(edit self, stamp: Int, sum: Fixed, dropped: u64, is_spilled: Bool) {
  claim @key() == (old self).key() and @is_contender() == (old self).is_contender()
  claim @stamp() == stamp.floor_mod(stamp_limit) and @is_spilled() == is_spilled
  claim @sum() == Fixed { word2: sum.word2 % word2_limit, word1: sum.word1, word0: sum.word0 }
  claim @dropped() == dropped % dropped_limit

  @word0 = sum.word0
  @word1 = sum.word1
  @state = u32(stamp.floor_mod(stamp_limit))
    | (u32(dropped % dropped_limit) << stamp_bits)
    | (u32(Int(is_spilled)) << spilled_bit)
    | (@state & (1 << contender_bit))
    | (u32(sum.word2 % word2_limit) << word2_shift)
}

// What the whole part of a cell's sum has to stay below, by its spilled and contender bits. Looking
// that up saves a branch on whether the word is a contender, which about half of all mentions are.
internal type Ceilings = [U128; 4]

// A contender only needs room. Any other word also has to stay below the bar, and if it has
// spilled, its cell can't tell whether it does.
internal fn ceilings(bar: Fixed) -> Ceilings {
  claim stay_below(result, bar)

  room = U128 { high: word2_limit }
  whole = if bar.word3 == 0 { min(U128 { high: bar.word2, low: bar.word1 }, room) } else { room }

  // A cell's fraction and its dropped units add less than 2 to the whole part of its sum.
  [whole.checked_sub(U128 { low: 1 }) else U128 {}, U128 {}, room, room]
}

// A word that isn't a contender can't pass the bar while its sum is under its ceiling.
internal spec fn stay_below(ceilings: Ceilings, bar: Fixed) -> Bool {
  ceilings[1].value() == 0
    and (ceilings[0].value() == 0 or (ceilings[0].value() + 1) * (1 << 64) <= bar.units())
}

inline fn whole_part(number: Fixed) -> i128 { (i128(number.word2) << 64) + i128(number.word1) }

// Adds a weight to the sum, or returns false and changes nothing if that would reach its ceiling.
internal inline fn Cell.try_add(edit self, weight: Fixed, ceilings: Ceilings) -> Bool {
  spec before = old self

  claim if result { @units() == before.units().plus(total.exactly(weight)) }

  claim result or self == before
  claim @key() == before.key() and @stamp() == before.stamp()
  claim @is_spilled() == before.is_spilled() and @is_contender() == before.is_contender()
  claim every bar: Fixed {
    if result and stay_below(ceilings, bar) and not @is_contender() {
      not @is_spilled() and @units().most <= bar.units()
    }
  }

  if weight.word3 != 0 or weight.word2 >= word2_limit { return false }

  fraction = i128(@word0) + i128(weight.word0)
  whole = whole_part(@sum()) + whole_part(weight) + (fraction >> 64)
  if not u128.wrap(whole).less(ceilings[(@state >> spilled_bit) & 3]) { return false }

  @word0 = u64.wrap(fraction)
  @word1 = u64.wrap(whole)
  @state = @state % (1 << word2_shift) + (u32(whole >> 64) << word2_shift)
  true
}
