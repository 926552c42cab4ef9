// The last few mentions, which wait here so that the memory for all of them is fetched at once.
//
// Reading a board can't change it, so each reader adds what's waiting to what the ledger has. The
// backlog is emptied before the landmark moves, so that gives the bits that the ledger will get.

part proofs/backlog

import masks
import u128 { U128 }
import ./fixed { Fixed }
import ./key { Key, is_kept, kept_bytes, kept_word, keys_agree, stays_kept }
import ./ledger { Ledger }
import ./powers
import ./timeline { Window, locate }
import ./total { Count, Total, Units, exactly, weigh, weight_units }

const capacity = 32

// Readings go through the bytes of every word that's waiting, so one with more bytes than this
// mustn't wait. It would gain little anyway, since its time goes on hashing it.
internal const longest_to_wait = 1024

// Where a mention waits. A set of slots is a u32 with a bit for each.
type Slot = Int where 0 <= it < capacity

// A long word's head says where it is in the backlog's own bytes.
data Waiting { key: Key, count: Count, at: Moment }

internal type Backlog {
  mentions: List<Waiting> = [],

  // Each mention's hash, and then old ones that mean nothing.
  hashes: [u32; capacity] = [0; capacity],

  // The bytes of the long words, once for each mention.
  long: List<u8> = [],

  // A bit for each mention that's of a long word, or from before the landmark.
  unusual: u32 = 0,
} where mentions.size <= capacity
  claim @unusual < 1 << @mentions.size
  claim every i, mention in @mentions {
    is_kept(mention.key, @long)
      and @hashes[i] == mention.key.hash()
      and (has_bit32(@unusual, i) or not mention.key.is_long())
  }

// A word that's waiting, with all of its total and the most that could be. A new word has no number
// yet.
internal data Change { word: Text, number: u32?, total: Total, most: Fixed }

internal fn Backlog.new() -> Backlog {
  claim result.is_empty()

  Backlog {}
}

internal inline fn Backlog.is_empty(self) -> Bool { @mentions.is_empty() }

internal inline fn Backlog.is_full(self) -> Bool { @mentions.size == capacity }

internal inline fn Backlog.push(
  edit self,
  key: Key,
  hash: u32,
  word: [u8],
  count: Count,
  at: Moment,
  window: Window,
) {
  spec before = old self

  require @mentions.size < capacity
  proved require word.size <= longest_to_wait, key.is_for(word), hash == key.hash()
  proved require before.suits(window), locate(at, window.half_life).period <= window.period
  claim @suits(window)
  claim every other: Text {
    gain = if other.bytes == word {
      weight_units(count, locate(at, window.half_life), window.period)
    } else {
      Units {}
    }

    @units_of(other, window) == before.units_of(other, window).plus(gain)
  }

  proof keys_agree(key, word, key, word)
  if not window.has(at) or key.is_long() { @unusual |= u32(1) << @mentions.size }
  @hashes[@mentions.size] = hash
  @mentions.push(Waiting { key: key.keep(word, edit @long), count, at })

  spec size = before.mentions.size
  prove every i in 0..size {
    is_kept(@mentions[i].key, @long)
      and kept_word(@mentions[i].key, @long) == kept_word(@mentions[i].key, before.long)
  } by {
    stays_kept(@mentions[i].key, before.long, @long)
  }

  prove every other: Text {
    @units_among(@filled_slots(), size, other, window) == before.units_of(other, window)
  } by {
    @starts_as(before, size, other, window)
  }

  prove has_bit32(@filled_slots(), size)
}

// Moves every mention into the ledger. The window is that of the ledger's period.
internal simd fn Backlog.flush(edit self, edit ledger: Ledger, window: Window) {
  spec before = old self

  proved require before.suits(window), window.period == ledger.period
  claim @is_empty() and ledger.period == old ledger.period and ledger.tracks_as(old ledger)
  claim every word: Text {
    ledger.units_of(word) == (old ledger).units_of(word).plus(before.units_of(word, window))
  }

  var exponents = [[u8(0); 8]; capacity]
  for i, mention in @mentions {
    if window.has(mention.at) { exponents[i] = powers.digits_of(window.exponent(mention.at)) }
  }

  // Each cell is asked for, and the powers of two are worked out while they come.
  var guesses = [u32(0); capacity], factors = [U128 {}; capacity]
  for i in 0..@mentions.size {
    guesses[i] = ledger.words.prefetch_cell(@hashes[i])
    factors[i] = powers.power_of_digits(exponents[i])
    prove @mentions[i].has_factor(factors[i], window)
  }

  size = u32(ledger.size())
  known = @filled_slots() & masks.bitmask_x32(i => guesses[i] < size)

  // The mentions go in by kind, since a branch on each one's kind would often be mispredicted.
  var unusual = @unusual
  while unusual != 0 {
    ledger.words.prefetch_spelling(guesses[take_lowest_bit(edit unusual)])
  }

  missed = @try_add_each(known & ~@unusual, guesses, factors, edit ledger, proof_only(window))

  // What's left is mostly cells from before the landmark, then new words, and then long ones.
  kinds = [missed, @filled_slots() & ~known & ~@unusual, @unusual]
  spec var done = known & ~@unusual & ~missed
  for at, kind in kinds {
    invariant @has_added(done, ledger, old ledger, window)
    invariant done
      == (known & ~@unusual & ~missed)
        | (if at > 0 { kinds[0] } else { 0 })
        | (if at > 1 { kinds[1] } else { 0 })
        | (if at > 2 { kinds[2] } else { 0 })

    spec earlier = ledger
    @add_each(kind, factors, edit ledger, window)
    proof @adds_both(done, kind, ledger, earlier, old ledger, window)
    spec done |= kind
  }

  prove done == @filled_slots()
  @unusual = 0
  @mentions.clear()
  @long.clear()
}

// Tries the ledger's quick way for some usual mentions, and returns the ones that it refused.
inline fn Backlog.try_add_each(
  self,
  slots: u32,
  guesses: [u32; capacity],
  factors: [U128; capacity],
  edit ledger: Ledger,
  window: ProofOnly<Window>,
) -> u32 {
  proved require @suits(window), window.period == ledger.period, @has_factors(factors, window)
  proved require slots & ~@filled_slots() == 0, slots & @unusual == 0
  claim result & ~slots == 0 and @has_added(slots & ~result, ledger, old ledger, window)

  var left = slots, missed: u32 = 0
  proof @adds_none(ledger, window)
  while left != 0 {
    invariant left & ~slots == 0 and missed & ~slots == 0 and missed & left == 0
    invariant @has_added(slots & ~left & ~missed, ledger, old ledger, window)

    spec done = slots & ~left & ~missed
    spec earlier = ledger
    i = take_lowest_bit(edit left)
    prove i < @mentions.size and not has_bit32(@unusual, i)
    proof @has_key_at(i)
    weight = fixed.product(u64(@mentions[i].count), factors[i])
    if ledger.try_add(guesses[i], @mentions[i].key, weight) {
      prove exactly(weight) == @mentions[i].units(window)
      proof @adds_one(done, i, ledger, earlier, old ledger, window)
      prove slots & ~left & ~missed == done | (u32(1) << i)
    } else {
      missed |= u32(1) << i
      prove slots & ~left & ~missed == done
    }
  }

  missed
}

inline fn Backlog.add_each(
  self,
  slots: u32,
  factors: [U128; capacity],
  edit ledger: Ledger,
  window: Window,
) {
  proved require @suits(window), window.period == ledger.period, @has_factors(factors, window)
  proved require slots & ~@filled_slots() == 0
  claim @has_added(slots, ledger, old ledger, window)

  var left = slots
  proof @adds_none(ledger, window)
  while left != 0 {
    invariant left & ~slots == 0 and @has_added(slots & ~left, ledger, old ledger, window)

    spec done = slots & ~left
    spec earlier = ledger
    i = take_lowest_bit(edit left)
    mention = @mentions[i]
    weight = if window.has(mention.at) {
      Total { period: window.period, sum: fixed.product(u64(mention.count), factors[i]) }
    } else {
      mention.weight(window)
    }

    proof @has_key_at(i)
    prove weight.units().after(window.period - weight.period) == mention.units(window)
    ledger.add(mention.key, @hashes[i], mention.key.long_bytes(@long), weight)
    proof @adds_one(done, i, ledger, earlier, old ledger, window)
    prove slots & ~left == done | (u32(1) << i)
  }
}

// Returns a word's total in the ledger, plus any mentions of it that are waiting.
internal inline fn Backlog.total(
  self,
  ledger: Ledger,
  window: Window,
  key: Key,
  hash: u32,
  word: [u8],
) -> Total {
  proved require key.is_for(key.word(word)), hash == key.hash(), window.period == ledger.period
  claim result.period == ledger.period
  claim result.units() == ledger.units_of(key.word(word)).plus(@units_of(key.word(word), window))

  total = ledger.total(key, hash, word)
  slots = @slots_of(hash)
  proof @has_word_only_at(slots, @mentions.size, key, key.word(word), window)
  proof @has_nothing_at_no_slots(@mentions.size, key.word(word), window)
  if slots == 0 { total } else { @plus_mentions(total, slots, window, key, word) }
}

// Returns how many of the words that are waiting aren't in the ledger.
internal simd fn Backlog.new_word_count(self, ledger: Ledger) -> Size {
  claim result == @new_words(ledger)

  var count = 0
  for i, mention in @mentions {
    proof @has_key_at(i)
    if ledger.words.find(mention.key, @hashes[i], mention.key.long_bytes(@long)) is none {
      count += Int(@is_first(i))
    }
  }

  count
}

// Returns each word that's waiting, once.
internal fn Backlog.changes(self, ledger: Ledger, window: Window) -> List<Change> {
  proved require window.period == ledger.period
  claim are_changes_to(result, ledger) and @is_summed_up_by(result, ledger, window)
  claim result.count(change => change.number is none) == @new_words(ledger)

  var changes = List<Change>()
  for i, mention in @mentions {
    invariant are_changes_to(changes, ledger)
    invariant every change in changes { @has_total_of(change, ledger, window) }
    invariant every change in changes {
      any k in 0..i { @word_at(k) == change.word.bytes }
    }

    invariant every k in 0..i { has_change(changes, @word_at(k)) }
    invariant changes.count(change => change.number is none) == @new_words_before(i, ledger)

    if not @is_first(i) { continue }

    bytes = mention.key.long_bytes(@long)
    proof @has_key_at(i)
    total = @total(ledger, window, mention.key, @hashes[i], bytes)
    changes.push(Change {
      word: mention.key.spelling(bytes),
      number: ledger.words.find(mention.key, @hashes[i], bytes),
      total,
      most: total.most(),
    })

    prove changes[changes.size - 1].word.bytes == @word_at(i)
    prove changes[changes.size - 1].is_to(ledger)
  }

  prove every word: Text {
    has_change(changes, word) or @units_of(word, window) == Units {}
  } by {
    if not has_change(changes, word) { @has_nothing_for(@mentions.size, word, window) }
  }

  changes
}

fn Backlog.plus_mentions(
  self,
  start: Total,
  slots: u32,
  window: Window,
  key: Key,
  word: [u8],
) -> Total {
  proved require key.is_for(key.word(word)), start.period == window.period
  claim result.period == window.period
  claim result.units()
    == start.units().plus(@units_among(slots, @mentions.size, key.word(word), window))

  var total = start, left = slots
  proof @has_nothing_at_no_slots(@mentions.size, key.word(word), window)
  while left != 0 {
    invariant left & ~slots == 0 and total.period == window.period
    invariant total.units()
      == start.units().plus(@units_among(slots & ~left, @mentions.size, key.word(word), window))

    spec done = slots & ~left
    i = take_lowest_bit(edit left)
    mention = @mentions[i]
    if @is_of(mention, key, word) { total = total.plus(mention.weight(window), window.period) }
    proof @counts_one_more(done, i, @mentions.size, key.word(word), window)
    prove slots & ~left == done | (u32(1) << i)
  }

  total
}

// Says whether no earlier mention is of the same word.
inline fn Backlog.is_first(self, i: Size) -> Bool {
  proved require i < @mentions.size
  claim result == @is_first_of_word(i)

  proof @has_key_at(i)
  prove every k in 0..i { @word_at(k) != @word_at(i) or @hashes[k] == @hashes[i] } by {
    @has_key_at(k)
  }

  if @slots_of(@hashes[i]).trailing_zeros() == i { return true }

  key = @mentions[i].key
  not @mentions[..i].any(earlier => @is_of(earlier, key, key.long_bytes(@long)))
}

// Returns a bit for each mention that has this hash.
inline fn Backlog.slots_of(self, hash: u32) -> u32 {
  claim every k in 0..capacity {
    has_bit32(result, k) == (k < @mentions.size and @hashes[k] == hash)
  }

  var slots: u32 = 0
  for k in 0..capacity {
    slots |= if @hashes[k] == hash { u32(1) << k } else { 0 }
  }

  slots & @filled_slots()
}

inline fn Backlog.filled_slots(self) -> u32 {
  claim result == (1 << @mentions.size) - 1
  claim every k in 0..capacity { has_bit32(result, k) == (k < @mentions.size) }

  u32((u64(1) << @mentions.size) - 1)
}

inline fn take_lowest_bit(edit bits: u32) -> Slot {
  require bits != 0
  claim has_bit32(old bits, result) and bits == (old bits) & ~(u32(1) << result)

  slot = bits.trailing_zeros()
  bits &= bits - 1
  slot
}

inline fn Backlog.is_of(self, mention: Waiting, key: Key, word: [u8]) -> Bool {
  claim if is_kept(mention.key, @long) and key.is_for(key.word(word)) {
    result == (kept_word(mention.key, @long) == key.word(word))
  }

  if key.is_long() { mention.key.long_bytes(@long) == word } else { mention.key == key }
}

inline fn Waiting.weight(self, window: Window) -> Total {
  claim result.dropped == 0
  claim result.units().after(window.period - result.period) == @units(window)

  weigh(@count, window.locate(@at))
}
