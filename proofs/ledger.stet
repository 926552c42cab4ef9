// What each word's total is, however it's stored.

part of ledger

// A word's total at the current landmark.
internal spec fn Ledger.units_of(self, word: [u8]) -> Units {
  opaque
  @units_at(@words.catalog().number_of(word))
}

internal spec fn Ledger.units_at(self, number: Int) -> Units {
  cell = @words.cells.get(number) else return Units {}
  if cell.is_spilled() and rest_of(@spills, number) is some(rest) {
    rest.units().plus(cell.units()).after(@period - rest.period)
  } else {
    cell.units().after(@stamp - cell.stamp())
  }
}

spec fn rest_of(spills: Map<u32, Total>, number: Int) -> Total? {
  if 0 <= number <= u32.max_value() { spills.get(u32(number)) } else { none }
}

// One word's total has gained this much, and no other has changed.
internal spec fn Ledger.has_gained(self, before: Ledger, word: [u8], gain: Units) -> Bool {
  @period == before.period and every other: Text {
    @units_of(other)
      == before.units_of(other).plus(if other.bytes == word { gain } else { Units {} })
  }
}

spec fn Ledger.is_same_except(self, before: Ledger, changed: Int) -> Bool {
  @period == before.period
    and @size() == before.size()
    and identical(@words.catalog(), before.words.catalog())
    and every number in 0..@size() {
      number == changed or @units_at(number) == before.units_at(number)
    }
}

proof fn Ledger.gains_by_word(self, before: Ledger, number: Int, gain: Units) {
  require 0 <= number < @size(), @is_same_except(before, number)
  require @units_at(number) == before.units_at(number).plus(gain)
  claim @has_gained(before, @words.catalog().word(number), gain)

  @words.catalog().numbers_its_word(number)
}

// The periods that a stamp leaves out make no difference.
proof fn Ledger.ages_alike(self, before: Ledger, number: Int) {
  periods = @period - before.period

  require periods >= 0, @stamp == before.stamp + min(periods, periods_to_fade)
  require identical(@words, before.words), identical(@spills, before.spills)

  claim @units_at(number) == before.units_at(number).after(periods)

  if @words.cells.get(number) is some(cell) {
    if cell.is_spilled() and rest_of(@spills, number) is some(rest) {
      total.moves_add_up(rest.units().plus(cell.units()), before.period - rest.period, periods)
    } else {
      age = before.stamp - cell.stamp()
      total.moves_add_up(cell.units(), age, periods)
      if periods > periods_to_fade {
        fades_away(cell, age + periods_to_fade)
        fades_away(cell, age + periods)
      }
    }
  }
}

proof fn fades_away(cell: Cell, periods: Int) {
  require periods >= periods_to_fade
  claim cell.units().after(periods) == cell.units().after(periods_to_fade)

  total.faded_for_good(cell.units().least, cell.units().most, periods_to_fade, periods)
}
