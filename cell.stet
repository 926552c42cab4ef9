// A word and the low bits of its total, in 32 bytes, so that a mention touches one line of cache.
//
// A Total takes 48 bytes, but most use only the 134 lowest bits of the sum, and drop only a few
// units. The ledger keeps the rest of any that's larger.

import ./fixed { Fixed }
import ./key { Key }

// The state's fields, lowest first. The stamp says which landmark the total is measured from.
const stamp_bits = 20
const dropped_bits = 4
const spilled_bit = stamp_bits + dropped_bits
const word2_shift = 26

internal const stamp_limit = 1 << stamp_bits
internal const dropped_limit: u64 = 1 << dropped_bits
internal const word2_limit: u64 = 1 << (32 - word2_shift)

internal data Cell { head: u64, tail: u32, state: u32 = 0, word0: u64 = 0, word1: u64 = 0 }

internal inline fn Cell.key(self) -> Key { Key { head: @head, tail: @tail } }

internal inline fn Cell.stamp(self) -> Int { Int(@state) % stamp_limit }

internal inline fn Cell.dropped(self) -> u64 { u64(@state >> stamp_bits) % dropped_limit }

internal inline fn Cell.sum(self) -> Fixed {
  Fixed { word2: @state >> word2_shift, word1: @word1, word0: @word0 }
}

// Says whether the ledger has more of this total.
internal inline fn Cell.is_spilled(self) -> Bool { (@state >> spilled_bit) & 1 == 1 }

// Keeps as many of the low bits of each as there's room for.
internal inline fn Cell.set(edit self, stamp: Int, sum: Fixed, dropped: u64, is_spilled: Bool) {
  @word0 = sum.word0
  @word1 = sum.word1
  @state = u32(stamp.floor_mod(stamp_limit))
    | (u32(dropped % dropped_limit) << stamp_bits)
    | (u32(Int(is_spilled)) << spilled_bit)
    | (u32(sum.word2 % word2_limit) << word2_shift)
}

// Adds a weight to the sum, or returns false and changes nothing if there isn't room.
internal inline fn Cell.try_add(edit self, weight: Fixed) -> Bool {
  sum = @sum().plus(weight)
  if sum.word3 != 0 or sum.word2 >= word2_limit { return false }

  @word0 = sum.word0
  @word1 = sum.word1
  @state = @state % (1 << word2_shift) + (u32(sum.word2) << word2_shift)
  true
}
