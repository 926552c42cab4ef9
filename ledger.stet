// Every word's total. Each stays at the landmark of its last change, and is moved as it's used.

import ./cell { dropped_limit, stamp_limit, word2_limit }
import ./contenders { Contenders }
import ./fixed { Fixed }
import ./key { Key }
import ./lexicon { Lexicon }
import ./timeline { Period }
import ./total { Total }

// Once a total has been moved this many periods, another move can't change it.
const periods_to_fade = 5

internal type Ledger {
  internal readonly words: Lexicon,
  internal contenders: Contenders = Contenders.new(),

  // The period of the current landmark.
  internal readonly period: Period,

  // A cell has no room for a period, so it has this count of the periods that have passed, which
  // leaves out any that can't matter. If that outgrows a cell too, each total that changes spills.
  stamp: Size = 0,

  // What a cell had no room for, and the period that both parts are measured from.
  spills: Map<u32, Total> = Map(),
}

internal fn Ledger.new(period: Period) -> Ledger { Ledger { words: Lexicon.new(), period } }

internal inline fn Ledger.size(self) -> Size { @words.cells.size }

// Moves the landmark, without visiting any word.
internal fn Ledger.move_to(edit self, period: Period) {
  require period >= @period

  periods = min(period - @period, periods_to_fade)
  @stamp += periods
  @contenders.move_by(u8(periods))
  @period = period
}

// Returns the total of the word with this number, measured from the current landmark.
internal inline fn Ledger.total_at(self, number: Size) -> Total {
  claim result.period == @period

  cell = @words.cells[number]
  if cell.is_spilled() { return @spilled_total(u32(number)) }

  cell.total_after(@stamp - cell.stamp(), @period)
}

// Returns a word's total, measured from the current landmark.
internal inline fn Ledger.total(self, key: Key, hash: u32, word: [u8]) -> Total {
  if @words.find(key, hash, word) is some(number) {
    @total_at(number)
  } else {
    Total { period: @period }
  }
}

// Adds a weight, which may be from before the landmark, to a word's total.
internal inline fn Ledger.add(edit self, key: Key, hash: u32, word: [u8], weight: Total) {
  size = @size()
  number = @words.find_or_add(key, hash, word)
  if number == size { @words.cells[number].set(@stamp, Fixed {}, 0, false) }
  if weight.period == @period and @words.cells[number].stamp() == @stamp {
    if @words.cells[number].try_add(weight.sum, @contenders.ceilings) { return }
  }

  @store(number, @total_at(number).plus(weight, @period))
}

// Does the same for a weight from this period, but only in the common case: the word is short, its
// number was guessed right, and its cell is up to date and has room. Otherwise it returns false.
internal inline fn Ledger.try_add(edit self, guess: Size, key: Key, weight: Fixed) -> Bool {
  edit cell = @words.cells.get(guess) else return false
  cell.key() == key and cell.stamp() == @stamp and cell.try_add(weight, @contenders.ceilings)
}

inline fn Ledger.store(edit self, number: u32, total: Total) {
  fits = total.sum.word3 == 0
    and total.sum.word2 < word2_limit
    and total.dropped < dropped_limit
    and @stamp < stamp_limit
  if not fits {
    @spill(number, total)
  } else if @words.cells[number].is_spilled() {
    _ = @spills.swap_remove(number)
  }

  @words.cells[number].set(@stamp, total.sum, total.dropped, not fits)
  if not @words.cells[number].is_contender() and total.most() > @contenders.bar { @admit(number) }
}

fn Ledger.admit(edit self, number: u32) {
  @words.cells[number].set_contender(true)
  @contenders.admit(number)
  if not @contenders.is_full() { return }

  mosts = @contenders.numbers.map(contender => @total_at(contender).most())
  for loser in @contenders.thin(mosts) { @words.cells[loser].set_contender(false) }
}

fn Ledger.spill(edit self, number: u32, total: Total) {
  @spills[number] = Total {
    period: total.period,
    sum: Fixed { word3: total.sum.word3, word2: total.sum.word2.round_down(word2_limit) },
    dropped: total.dropped.round_down(dropped_limit),
  }
}

fn Ledger.spilled_total(self, number: u32) -> Total {
  cell = @words.cells[number]
  rest = @spills.get(number) else panic("a spilled cell has its rest")
  total = Total { ..rest, sum: rest.sum.plus(cell.sum()), dropped: rest.dropped + cell.dropped() }
  total.moved_to(@period)
}
