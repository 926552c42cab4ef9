// What's waiting for each word, and how that adds up as the mentions go in, in any order.

part of backlog

// What the mentions of a word that are waiting weigh, at the window's landmark.
internal spec fn Backlog.units_of(self, word: [u8], window: Window) -> Units {
  @units_among(@filled_slots(), @mentions.size, word, window)
}

// The same, for just those of the first `size` mentions that have a bit in `slots`.
spec fn Backlog.units_among(self, slots: u32, size: Int, word: [u8], window: Window) -> Units {
  claim result.most >= 0

  if not (0 < size <= @mentions.size) { return Units {} }
  earlier = @units_among(slots, size - 1, word, window)
  if has_bit32(slots, size - 1) { earlier.plus(@share(size - 1, word, window)) } else { earlier }
}

spec fn Backlog.share(self, i: Int, word: [u8], window: Window) -> Units {
  mention = @mentions.get(i) else return Units {}
  if kept_word(mention.key, @long) == word { mention.units(window) } else { Units {} }
}

spec fn Waiting.units(self, window: Window) -> Units {
  weight_units(@count, locate(@at, window.half_life), window.period)
}

// No mention is from after the window, and the usual ones are from within it.
internal spec fn Backlog.suits(self, window: Window) -> Bool {
  every i, mention in @mentions {
    locate(mention.at, window.half_life).period <= window.period
      and (has_bit32(@unusual, i) or window.has(mention.at))
  }
}

spec fn Waiting.has_factor(self, factor: U128, window: Window) -> Bool {
  if window.has(@at) {
    factor.value() == powers.power_units(locate(@at, window.half_life).exponent)
  }
}

spec fn Backlog.has_factors(self, factors: [U128; capacity], window: Window) -> Bool {
  every i, mention in @mentions { mention.has_factor(factors[i], window) }
}

// The ledger has gained the mentions at these slots, and nothing else.
spec fn Backlog.has_added(
  self,
  slots: u32,
  ledger: Ledger,
  before: Ledger,
  window: Window,
) -> Bool {
  ledger.period == before.period and ledger.tracks_as(before) and every word: Text {
    ledger.units_of(word)
      == before.units_of(word).plus(@units_among(slots, @mentions.size, word, window))
  }
}

proof fn Backlog.has_key_at(self, i: Int) {
  require 0 <= i < @mentions.size

  key = @mentions[i].key
  claim key.word(kept_bytes(key, @long)) == kept_word(key, @long)
    and key.is_for(kept_word(key, @long))
}

proof fn Backlog.starts_as(self, before: Backlog, size: Int, word: [u8], window: Window) {
  require 0 <= size <= before.mentions.size <= @mentions.size
  require every i in 0..size {
    @mentions[i] == before.mentions[i]
      and kept_word(@mentions[i].key, @long) == kept_word(@mentions[i].key, before.long)
  }

  claim @units_among(@filled_slots(), size, word, window)
    == before.units_among(before.filled_slots(), size, word, window)

  if size > 0 { @starts_as(before, size - 1, word, window) }
}

internal proof fn Backlog.has_units_in_order(self, word: [u8], window: Window) {
  claim 0 <= @units_of(word, window).least <= @units_of(word, window).most

  @has_shares_in_order(@mentions.size, word, window)
}

proof fn Backlog.has_shares_in_order(self, size: Int, word: [u8], window: Window) {
  units = @units_among(@filled_slots(), size, word, window)
  claim 0 <= units.least <= units.most

  if 0 < size <= @mentions.size {
    point = locate(@mentions[size - 1].at, window.half_life)
    weight = @mentions[size - 1].count * powers.power_units(point.exponent)
    @has_shares_in_order(size - 1, word, window)
    total.rounding_keeps_order(Units { least: weight, most: weight }, window.period - point.period)
  }
}

proof fn Backlog.has_nothing_at_no_slots(self, size: Int, word: [u8], window: Window) {
  claim @units_among(0, size, word, window) == Units {}

  if size > 0 { @has_nothing_at_no_slots(size - 1, word, window) }
}

// A mention with another hash is of another word.
proof fn Backlog.has_word_only_at(
  self,
  slots: u32,
  size: Int,
  key: Key,
  word: [u8],
  window: Window,
) {
  require 0 <= size <= @mentions.size, key.is_for(word)
  require every i in 0..size { has_bit32(slots, i) == (@hashes[i] == key.hash()) }
  claim @units_among(slots, size, word, window) == @units_among(@filled_slots(), size, word, window)

  if size > 0 {
    @has_word_only_at(slots, size - 1, key, word, window)
    @has_key_at(size - 1)
  }
}

proof fn Backlog.counts_both(self, a: u32, b: u32, size: Int, word: [u8], window: Window) {
  require a & b == 0, 0 <= size <= @mentions.size
  claim @units_among(a | b, size, word, window)
    == @units_among(a, size, word, window).plus(@units_among(b, size, word, window))

  if size > 0 { @counts_both(a, b, size - 1, word, window) }
}

proof fn Backlog.counts_one_more(self, slots: u32, i: Int, size: Int, word: [u8], window: Window) {
  require 0 <= i < capacity, not has_bit32(slots, i), 0 <= size <= @mentions.size
  claim @units_among(slots | (u32(1) << i), size, word, window)
    == @units_among(slots, size, word, window)
      .plus(if i < size { @share(i, word, window) } else { Units {} })

  if size > 0 { @counts_one_more(slots, i, size - 1, word, window) }
}

proof fn Backlog.adds_none(self, ledger: Ledger, window: Window) {
  claim @has_added(0, ledger, ledger, window)

  prove every word: Text { @units_among(0, @mentions.size, word, window) == Units {} } by {
    @has_nothing_at_no_slots(@mentions.size, word, window)
  }
}

proof fn Backlog.adds_one(
  self,
  slots: u32,
  i: Int,
  ledger: Ledger,
  earlier: Ledger,
  first: Ledger,
  window: Window,
) {
  require 0 <= i < @mentions.size,
    not has_bit32(slots, i),
    @has_added(slots, earlier, first, window)
  require ledger.has_gained(earlier, kept_word(@mentions[i].key, @long), @mentions[i].units(window))
  claim @has_added(slots | (u32(1) << i), ledger, first, window)

  prove every word: Text {
    ledger.units_of(word) == first.units_of(word)
      .plus(@units_among(slots | (u32(1) << i), @mentions.size, word, window))
  } by {
    @counts_one_more(slots, i, @mentions.size, word, window)
  }
}

proof fn Backlog.adds_both(
  self,
  a: u32,
  b: u32,
  ledger: Ledger,
  earlier: Ledger,
  first: Ledger,
  window: Window,
) {
  require a & b == 0, @has_added(a, earlier, first, window), @has_added(b, ledger, earlier, window)
  claim @has_added(a | b, ledger, first, window)

  prove every word: Text {
    ledger.units_of(word)
      == first.units_of(word).plus(@units_among(a | b, @mentions.size, word, window))
  } by {
    @counts_both(a, b, @mentions.size, word, window)
  }
}

spec fn Backlog.word_at(self, i: Int) -> [u8] {
  if @mentions.get(i) is some(mention) { kept_word(mention.key, @long) } else { [] }
}

spec fn Backlog.is_first_of_word(self, i: Int) -> Bool {
  every earlier in 0..i { @word_at(earlier) != @word_at(i) }
}

// How many different words are waiting that aren't in the ledger.
internal spec fn Backlog.new_words(self, ledger: Ledger) -> Int {
  @new_words_before(@mentions.size, ledger)
}

spec fn Backlog.new_words_before(self, end: Int, ledger: Ledger) -> Int {
  if end <= 0 { return 0 }
  is_new = @is_first_of_word(end - 1)
    and ledger.words.catalog().number_of(@word_at(end - 1)) == ledger.size()
  @new_words_before(end - 1, ledger) + Int(is_new)
}

internal spec fn has_change(changes: [Change], word: [u8]) -> Bool {
  any change in changes { change.word.bytes == word }
}

// It has its word's number, if there is one, and doesn't lower that word's total.
internal spec fn Change.is_to(self, ledger: Ledger) -> Bool {
  found = ledger.words.catalog().number_of(@word)
  @total.period == ledger.period
    and @most.units() == @total.most_units()
    and @most.units() >= ledger.units_of(@word).most
    and if @number is some(number) {
      number == found and found < ledger.size()
    } else {
      found == ledger.size()
    }
}

internal spec fn are_changes_to(changes: [Change], ledger: Ledger) -> Bool {
  changes.all_distinct(change => change.word) and every change in changes { change.is_to(ledger) }
}

spec fn Backlog.has_total_of(self, change: Change, ledger: Ledger, window: Window) -> Bool {
  change.total.units() == ledger.units_of(change.word).plus(@units_of(change.word, window))
}

// Each change has all of its word's total, and no other word is waiting.
internal spec fn Backlog.is_summed_up_by(
  self,
  changes: [Change],
  ledger: Ledger,
  window: Window,
) -> Bool {
  (every change in changes { @has_total_of(change, ledger, window) }) and every word: Text {
    has_change(changes, word) or @units_of(word, window) == Units {}
  }
}

proof fn Backlog.has_nothing_for(self, size: Int, word: [u8], window: Window) {
  require every i in 0..size { @word_at(i) != word }
  claim @units_among(@filled_slots(), size, word, window) == Units {}

  if size > 0 { @has_nothing_for(size - 1, word, window) }
}
