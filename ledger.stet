// Every word's total. Each stays at the landmark of its last change, and is moved as it's used.

part proofs/ledger

import ./cell { Cell, dropped_limit, stamp_limit, word2_limit }
import ./contenders { Contenders }
import ./fixed { Fixed }
import ./key { Key, key_of }
import ./lexicon { Lexicon }
import ./spills { Spills }
import ./timeline { Period }
import ./total { Total, Units, exactly }

// Once a total has been moved this many periods, another move can't change it.
const periods_to_fade = 5

internal type Ledger {
  internal readonly words: Lexicon,
  internal contenders: Contenders = Contenders.new(),

  // The period of the current landmark.
  internal readonly period: Period,

  // A cell has no room for a period, so it has this count of the periods that have passed, which
  // leaves out any that can't matter. If that outgrows a cell too, each total that changes spills.
  stamp: Size = 0,

  // What a cell had no room for, and the period that both parts are measured from.
  internal readonly spills: Spills = Spills.new(),
}
  claim @words.catalog().is_valid()

  // No stored total is from a later period than the ledger's, and one that has the ledger's stamp
  // is from the ledger's period.
  claim every number, cell in @words.cells {
    cell.stamp() <= @stamp
      and if cell.is_spilled() {
        rest_of(@spills, number) is some(rest)
          and rest.period <= @period
          and (rest.period == @period or cell.stamp() < @stamp)
      }
  }

internal fn Ledger.new(period: Period) -> Ledger {
  claim result.period == period and result.size() == 0 and result.has_every_contender()

  Ledger { words: Lexicon.new(), period }
}

internal inline fn Ledger.size(self) -> Size { @words.cells.size }

// Moves the landmark, without visiting any word.
internal fn Ledger.move_to(edit self, period: Period) {
  spec before = old self

  require period >= @period
  claim @period == period and @tracks_as(before)
  claim identical(@words, before.words) and identical(@spills, before.spills)
  claim every word: Text {
    @units_of(word) == before.units_of(word).after(period - before.period)
  }

  periods = min(period - @period, periods_to_fade)
  @stamp += periods
  @contenders.move_by(u8(periods))
  @period = period
  prove every number in 0..=@size() {
    @units_at(number) == before.units_at(number).after(period - before.period)
  } by {
    @ages_alike(before, number)
  }

  proof if before.has_every_contender() { @tracks_after_move(before) }
}

// Returns the total of the word with this number, measured from the current landmark.
internal inline fn Ledger.total_at(self, number: Size) -> Total {
  claim result.period == @period and result.units() == @units_at(number)
  claim number < @size()

  cell = @words.cells[number]
  if cell.is_spilled() { return @spilled_total(u32(number)) }

  cell.total_after(@stamp - cell.stamp(), @period)
}

// Starts to load the totals of the words that come a little later in a list. The function gives the
// number of the word that's some steps ahead.
internal inline fn Ledger.prefetch_ahead(self, number_after: fn(Int) -> u32?) {
  if number_after(32) is some(later) {
    @words.cells.prefetch(later)
    @spills.prefetch_slot(later)
  }

  if number_after(16) is some(later) { @spills.prefetch(later) }
}

// Returns a word's total, measured from the current landmark.
internal inline fn Ledger.total(self, key: Key, hash: u32, word: [u8]) -> Total {
  proved require key.is_for(key.word(word)), hash == key.hash()
  claim result.period == @period and result.units() == @units_of(key.word(word))

  if @words.find(key, hash, word) is some(number) {
    @total_at(number)
  } else {
    Total { period: @period }
  }
}

// Adds a weight, which may be from before the landmark, to a word's total.
internal inline fn Ledger.add(edit self, key: Key, hash: u32, word: [u8], weight: Total) {
  proved require key.is_for(key.word(word)), hash == key.hash()
  claim @has_gained(old self, key.word(word), weight.units().after(@period - weight.period))

  // A cell's own addition has no place for what a weight has dropped.
  proved require weight.dropped == 0

  number = @find_or_add(key, hash, word)
  spec found = self
  @add_at(number, weight)
  proof @gains_by_word(found, number, weight.units().after(@period - weight.period))
}

internal inline fn Ledger.has(self, word: Str) -> Bool {
  claim result == @stores(word)

  key = key_of(word)
  @words.find(key, key.hash(), word) is not none
}

// Adds a whole total, with what it has dropped, to a word's. It may be from before the landmark.
internal fn Ledger.add_total(edit self, word: Str, total: Total) {
  claim @has_gained(old self, word, total.units().after(@period - total.period))
  claim @size() == (old self).size() + Int(not (old self).stores(word))
  claim every other: Text {
    @stores(other) == ((old self).stores(other) or other == word)
  }

  key = key_of(word)
  number = @find_or_add(key, key.hash(), word)
  spec found = self
  @store(number, @total_at(number).plus(total, @period))
  proof @gains_by_word(found, number, total.units().after(@period - total.period))
}

// Returns a word's number. A new word starts with a total of 0.
inline fn Ledger.find_or_add(edit self, key: Key, hash: u32, word: [u8]) -> u32 {
  spec before = old self

  proved require key.is_for(key.word(word)), hash == key.hash()
  claim result < @size() and @words.catalog().word(result) == key.word(word)
  claim @size() == before.size() + Int(not before.stores(key.word(word)))
  claim every other: Text {
    @stores(other) == (before.stores(other) or other.bytes == key.word(word))
  }

  claim @tracks_as(before)
  claim @period == before.period
    and every other: Text { @units_of(other) == before.units_of(other) }

  size = @size()
  number = @words.find_or_add(key, hash, word)
  spec catalog = @words.catalog()
  if number == size { @words.cells[number].set(@stamp, Fixed {}, 0, false) }
  prove @words.catalog().keys == catalog.keys
  prove every other in 0..=@size() { @units_at(other) == before.units_at(other) }
  prove @has_same_contenders(before)
  proof if before.has_every_contender() {
    unfold before.has_every_contender()
    prove every other in 0..@size() { @is_covered(other) } by {
      prove other >= size or before.is_covered(other)
    }

    prove @lists_contenders()
  }

  number
}

inline fn Ledger.add_at(edit self, number: u32, weight: Total) {
  spec before = old self

  proved require weight.dropped == 0, number < before.size()
  claim @is_same_except(before, number) and @tracks_as(before)
  claim @units_at(number)
    == before.units_at(number).plus(weight.units().after(@period - weight.period))

  if weight.period == @period and @try_add_at(number, weight.sum) { return }
  @store(number, @total_at(number).plus(weight, @period))
}

// Adds a weight from this period if the cell is up to date and has room, and says whether it did.
inline fn Ledger.try_add_at(edit self, number: Size, weight: Fixed) -> Bool {
  spec before = old self

  claim @is_same_except(before, number) and @tracks_as(before)
  claim @units_at(number)
    == before.units_at(number).plus(if result { exactly(weight) } else { Units {} })

  is_added = @words.cells[number].stamp() == @stamp
    and @words.cells[number].try_add(weight, @contenders.ceilings)
  prove @words.catalog().keys == before.words.catalog().keys
  proof if before.has_every_contender() {
    unfold before.has_every_contender()
    prove before.is_covered(number)
    prove @is_covered(number)
    @keeps_tracking(before, number)
  }

  is_added
}

// Does the same for a weight from this period, but only in the common case: the word is short, its
// number was guessed right, and its cell is up to date and has room. Otherwise it returns false.
internal inline fn Ledger.try_add(edit self, guess: Size, key: Key, weight: Fixed) -> Bool {
  spec before = old self

  proved require not key.is_long()
  claim @has_gained(before, key.short_word(), if result { exactly(weight) } else { Units {} })

  if guess >= @size() or @words.cells[guess].key() != key { return false }
  is_added = @try_add_at(guess, weight)
  proof before.words.catalog().has_short_word(guess)
  proof @gains_by_word(before, guess, if is_added { exactly(weight) } else { Units {} })
  is_added
}

inline fn Ledger.store(edit self, number: u32, total: Total) {
  spec before = old self

  proved require total.period == before.period
  claim @is_same_except(before, number) and @units_at(number) == total.units()
  claim @tracks_as(before)

  fits = total.sum.word3 == 0
    and total.sum.word2 < word2_limit
    and total.dropped < dropped_limit
    and @stamp < stamp_limit
  if not fits {
    spill(edit @spills, number, total)
  } else if @words.cells[number].is_spilled() {
    @spills.remove(number)
  }

  @words.cells[number].set(@stamp, total.sum, total.dropped, not fits)
  prove @words.catalog().keys == before.words.catalog().keys
  prove @is_same_except(before, number) and @units_at(number) == total.units()
  proof if before.has_every_contender() { @keeps_tracking(before, number) }
  if not @words.cells[number].is_contender() and total.most() > @contenders.bar { @admit(number) }
}

fn Ledger.admit(edit self, number: u32) {
  spec before = old self

  claim @is_same_except(before, -1)
  claim if before.lists_contenders()
      and not before.is_marked(number)
      and every other in 0..before.size() { other == number or before.is_covered(other) } {
    @has_every_contender()
  }

  @set_contender(number, true)
  @contenders.admit(number)
  proof if before.lists_contenders()
      and not before.is_marked(number)
      and every other in 0..before.size() { other == number or before.is_covered(other) } {
    prove @lists_contenders()
    prove every other in 0..@size() { @is_covered(other) } by {
      prove other == number or before.is_covered(other)
    }
  }

  if @contenders.is_full() { @thin() }
}

fn Ledger.thin(edit self) {
  spec before = old self

  claim @is_same_except(before, -1) and @tracks_as(before)

  mosts = @contenders.numbers.map(contender => @total_at(contender).most())
  losers = @contenders.thin(mosts)
  for i, loser in losers {
    invariant every number in 0..@size() {
      @is_marked(number) == (before.is_marked(number) and not is_listed(losers[..i], number))
    }

    @set_contender(loser, false)
  }

  proof if before.has_every_contender() { @tracks_after_thinning(before, mosts, losers) }
}

inline fn Ledger.set_contender(edit self, number: u32, is_contender: Bool) {
  claim @is_same_except(old self, -1) and identical(@contenders, old @contenders)
  claim number < @size() and @is_marked(number) == is_contender
  claim every other in 0..@size() {
    other == number or @is_marked(other) == (old self).is_marked(other)
  }

  @words.cells[number].set_contender(is_contender)
  prove @words.catalog().keys == (old self).words.catalog().keys
}

fn spill(edit spills: Spills, number: u32, total: Total) {
  rest = Total {
    period: total.period,
    sum: Fixed { word3: total.sum.word3, word2: total.sum.word2.round_down(word2_limit) },
    dropped: total.dropped.round_down(dropped_limit),
  }

  spills.set(number, rest)
}

fn Ledger.spilled_total(self, number: u32) -> Total {
  claim result.period == @period
  claim if @words.cells[number].is_spilled() { result.units() == @units_at(number) }

  cell = @words.cells[number]
  rest = @spills.get(number) else panic("a spilled cell has its rest")
  total = Total { ..rest, sum: rest.sum.plus(cell.sum()), dropped: rest.dropped + cell.dropped() }
  total.moved_to(@period)
}
