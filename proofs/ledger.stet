// What each word's total is, however it's stored.

part of ledger

// A word's total at the current landmark.
internal spec fn Ledger.units_of(self, word: [u8]) -> Units {
  opaque

  claim result.most >= 0

  @units_at(@words.catalog().number_of(word))
}

internal spec fn Ledger.stores(self, word: [u8]) -> Bool {
  @words.catalog().number_of(word) < @size()
}

internal spec fn Ledger.units_at(self, number: Int) -> Units {
  cell = @words.cells.get(number) else return Units {}
  if cell.is_spilled() and rest_of(@spills, number) is some(rest) {
    rest.units().plus(cell.units()).after(@period - rest.period)
  } else {
    cell.units().after(@stamp - cell.stamp())
  }
}

internal proof fn Ledger.has_units_in_order(self, number: Int) {
  claim 0 <= @units_at(number).least <= @units_at(number).most

  if @words.cells.get(number) is some(cell) {
    total.rounding_keeps_order(cell.units(), @stamp - cell.stamp())
    if rest_of(@spills, number) is some(rest) {
      total.rounding_keeps_order(rest.units().plus(cell.units()), @period - rest.period)
    }
  }
}

spec fn rest_of(spills: Spills, number: Int) -> Total? {
  if 0 <= number <= u32.max_value() { spills.get(u32(number)) } else { none }
}

// One word's total has gained this much, and no other has changed.
internal spec fn Ledger.has_gained(self, before: Ledger, word: [u8], gain: Units) -> Bool {
  @period == before.period and @tracks_as(before) and every other: Text {
    @units_of(other)
      == before.units_of(other).plus(if other.bytes == word { gain } else { Units {} })
  }
}

// The contenders are the cells that are marked so, each listed once, and no other word is above
// the bar.
internal spec fn Ledger.has_every_contender(self) -> Bool {
  opaque
  @lists_contenders() and every number in 0..@size() { @is_covered(number) }
}

internal spec fn Ledger.tracks_as(self, before: Ledger) -> Bool {
  @has_every_contender() or not before.has_every_contender()
}

spec fn Ledger.lists_contenders(self) -> Bool {
  numbers = @contenders.numbers
  numbers.all_distinct(number => number)
    and (every number in numbers { number < @size() })
    and every number in 0..@size() { @is_marked(number) == is_listed(numbers, number) }
}

internal spec fn is_listed(numbers: [u32], number: Int) -> Bool {
  any listed in numbers { listed == number }
}

spec fn Ledger.is_marked(self, number: Int) -> Bool {
  @words.cells.get(number) is some(cell) and cell.is_contender()
}

spec fn Ledger.is_covered(self, number: Int) -> Bool {
  @is_marked(number) or @units_at(number).most <= @contenders.bar.units()
}

spec fn Ledger.has_same_contenders(self, before: Ledger) -> Bool {
  identical(@contenders, before.contenders)
    and every number in 0..@size() { @is_marked(number) == before.is_marked(number) }
}

// A change to one total keeps the contenders right, as long as that one is covered.
proof fn Ledger.keeps_tracking(self, before: Ledger, changed: Int) {
  require before.has_every_contender(),
    @is_same_except(before, changed),
    @has_same_contenders(before)
  claim @lists_contenders()
    and every number in 0..@size() { number == changed or @is_covered(number) }
  claim @has_every_contender() or not @is_covered(changed)
}

spec fn Ledger.is_same_except(self, before: Ledger, changed: Int) -> Bool {
  @period == before.period
    and @size() == before.size()
    and identical(@words.catalog(), before.words.catalog())
    and every number in 0..@size() {
      number == changed or @units_at(number) == before.units_at(number)
    }
}

proof fn Ledger.gains_by_word(self, before: Ledger, number: Int, gain: Units) {
  require 0 <= number < @size(), @is_same_except(before, number)
  require @units_at(number) == before.units_at(number).plus(gain), @tracks_as(before)
  claim @has_gained(before, @words.catalog().word(number), gain)
}

// The periods that a stamp leaves out make no difference.
proof fn Ledger.ages_alike(self, before: Ledger, number: Int) {
  periods = @period - before.period

  require periods >= 0, @stamp == before.stamp + min(periods, periods_to_fade)
  require identical(@words, before.words), identical(@spills, before.spills)

  claim @units_at(number) == before.units_at(number).after(periods)

  if @words.cells.get(number) is some(cell) {
    if cell.is_spilled() and rest_of(@spills, number) is some(rest) {
      total.moves_add_up(rest.units().plus(cell.units()), before.period - rest.period, periods)
    } else {
      age = before.stamp - cell.stamp()
      total.moves_add_up(cell.units(), age, periods)
      if periods > periods_to_fade { fades_away(cell, age + periods) }
    }
  }
}

proof fn fades_away(cell: Cell, periods: Int) {
  require periods >= periods_to_fade
  claim cell.units().after(periods) == cell.units().after(periods_to_fade)
}

// The bar fades no faster than the totals that are below it.
proof fn Ledger.tracks_after_move(self, before: Ledger) {
  periods = @period - before.period
  bar = before.contenders.bar.units()

  require periods >= 0, before.has_every_contender(), identical(@words, before.words)
  require @contenders.numbers == before.contenders.numbers
  require @contenders.bar.units() == total.halved_up(bar, min(periods, periods_to_fade))
  require every number in 0..@size() { @units_at(number) == before.units_at(number).after(periods) }

  claim @has_every_contender()

  prove every number in 0..@size() { @is_covered(number) } by {
    if not @is_marked(number) {
      total.halving_keeps_order(
        before.units_at(number).most,
        bar,
        periods,
        min(periods, periods_to_fade),
      )
    }
  }
}

proof fn Ledger.tracks_after_thinning(self, before: Ledger, mosts: [Fixed], losers: [u32]) {
  (was, numbers) = (before.contenders.numbers, @contenders.numbers)

  require before.has_every_contender(), @is_same_except(before, -1), mosts.size == was.size
  require is_permutation(numbers + losers, was), @contenders.bar >= before.contenders.bar
  require every i, number in was {
    mosts[i].units() == before.units_at(number).most
      and (numbers.has(number) or mosts[i] <= @contenders.bar)
  }

  require every number in 0..@size() {
    @is_marked(number) == (before.is_marked(number) and not is_listed(losers, number))
  }

  claim @has_every_contender()

  unfold before.has_every_contender()
  permutation_distinct(numbers + losers, was, number => number)
  prove every number in was { numbers.has(number) or losers.has(number) }
  prove @lists_contenders()
  prove every number in 0..@size() { @is_covered(number) } by { prove before.is_covered(number) }
}
