// The last few mentions, which wait here so that the memory for all of them is fetched at once.
//
// Reading a board can't change it, so each reader adds what's waiting to what the ledger has. The
// backlog is emptied before the landmark moves, so that gives the bits that the ledger will get.

import masks
import u128 { U128 }
import ./fixed
import ./key { Key, long_mark }
import ./ledger { Ledger }
import ./powers
import ./timeline { Window }
import ./total { Count, Total, weigh }

const capacity = 32

type Place = Int where 0 <= it < capacity

// A long word's head says where it is in the backlog's own bytes.
data Waiting { key: Key, count: Count, at: Moment }

internal type Backlog {
  mentions: List<Waiting> = [],

  // Each mention's hash, and then old ones that mean nothing.
  hashes: [u32; capacity] = [0; capacity],

  // For each mention of a long word, its size in eight bytes and then the word.
  long: List<u8> = [],

  // A bit for each mention that's of a long word, or from before the landmark.
  unusual: u32 = 0,
} where mentions.size <= capacity

// A word that's waiting, with all of its total. A new word has no number yet.
internal data Change { word: Text, number: u32?, total: Total }

internal fn Backlog.new() -> Backlog { Backlog {} }

internal inline fn Backlog.is_empty(self) -> Bool { @mentions.is_empty() }

internal inline fn Backlog.is_full(self) -> Bool { @mentions.size == capacity }

internal inline fn Backlog.push(
  edit self,
  key: Key,
  hash: u32,
  word: [u8],
  count: Count,
  at: Moment,
  window: Window,
) {
  require @mentions.size < capacity

  if not window.has(at) { @unusual |= u32(1) << @mentions.size }
  var head = key.head
  if key.is_long() {
    @unusual |= u32(1) << @mentions.size
    head += u64(@long.size)
    @long.put_le64(u64(word.size))
    @long.extend(word)
  }

  @hashes[@mentions.size] = hash
  @mentions.push(Waiting { key: Key { head, tail: key.tail }, count, at })
}

// Moves every mention into the ledger. The window is that of the ledger's period.
internal simd fn Backlog.flush(edit self, edit ledger: Ledger, window: Window) {
  claim ledger.period == old ledger.period

  var exponents = [[u8(0); 8]; capacity]
  for i, mention in @mentions {
    if window.has(mention.at) { exponents[i] = powers.digits_of(window.exponent(mention.at)) }
  }

  // Each cell is asked for, and the powers of two are worked out while they come.
  var guesses = [u32(0); capacity], factors = [U128 {}; capacity]
  for i in 0..@mentions.size {
    guesses[i] = ledger.words.prefetch_cell(@hashes[i])
    factors[i] = powers.power_of_digits(exponents[i])
  }

  size = u32(ledger.size())
  known = @places() & masks.bitmask_x32(i => guesses[i] < size)

  // The mentions go in by kind, since a branch on each one's kind would often be mispredicted.
  for_each_bit(@unusual, i => ledger.words.prefetch_spelling(guesses[i]))

  var missed: u32 = 0
  for_each_bit(known & ~@unusual, i => {
    weight = fixed.product(u64(@mentions[i].count), factors[i])
    if not ledger.try_add(guesses[i], @mentions[i].key, weight) { missed |= u32(1) << i }
  })

  // What's left is mostly cells from before the landmark, then new words, and then long ones.
  for kind in [missed, @places() & ~known & ~@unusual, @unusual] {
    for_each_bit(kind, i => {
      mention = @mentions[i]
      weight = if window.has(mention.at) {
        Total { period: window.period, sum: fixed.product(u64(mention.count), factors[i]) }
      } else {
        mention.weight(window)
      }

      ledger.add(mention.key, @hashes[i], @long_word(mention.key), weight)
    })
  }

  @unusual = 0
  @mentions.clear()
  @long.clear()
}

// Returns a word's total in the ledger, plus any mentions of it that are waiting.
internal inline fn Backlog.total(
  self,
  ledger: Ledger,
  window: Window,
  key: Key,
  hash: u32,
  word: [u8],
) -> Total {
  claim result.period == ledger.period or result.period == window.period

  total = ledger.total(key, hash, word)
  places = @places_of(hash)
  if places == 0 { total } else { @plus_mentions(total, places, window, key, word) }
}

// Returns how many of the words that are waiting aren't in the ledger.
internal simd fn Backlog.new_word_count(self, ledger: Ledger) -> Size {
  var count = 0
  for i, mention in @mentions {
    if ledger.words.find(mention.key, @hashes[i], @long_word(mention.key)) is none {
      count += Int(@is_first(i))
    }
  }

  count
}

// Returns each word that's waiting, once.
internal fn Backlog.changes(self, ledger: Ledger, window: Window) -> List<Change> {
  var changes = List<Change>()
  for i, mention in @mentions {
    if not @is_first(i) { continue }

    bytes = @long_word(mention.key)
    changes.push(Change {
      word: mention.key.spelling(bytes),
      number: ledger.words.find(mention.key, @hashes[i], bytes),
      total: @total(ledger, window, mention.key, @hashes[i], bytes),
    })
  }

  changes
}

fn Backlog.plus_mentions(
  self,
  start: Total,
  places: u32,
  window: Window,
  key: Key,
  word: [u8],
) -> Total {
  claim result.period == start.period or result.period == window.period

  var total = start, left = places
  while left != 0 {
    mention = @mentions[left.trailing_zeros()]
    if @is_of(mention, key, word) { total = total.plus(mention.weight(window), window.period) }
    left &= left - 1
  }

  total
}

// Says whether no earlier mention is of the same word.
inline fn Backlog.is_first(self, i: Size) -> Bool {
  if @places_of(@hashes[i]).trailing_zeros() == i { return true }

  key = @mentions[i].key
  not @mentions[..i].any(earlier => @is_of(earlier, key, @long_word(key)))
}

// Returns a bit for each mention that has this hash.
inline fn Backlog.places_of(self, hash: u32) -> u32 {
  var places: u32 = 0
  for k in 0..capacity {
    places |= if @hashes[k] == hash { u32(1) << k } else { 0 }
  }

  places & @places()
}

inline fn Backlog.places(self) -> u32 { u32((u64(1) << @mentions.size) - 1) }

inline fn for_each_bit(bits: u32, visit: fn(Place)) {
  var left = bits
  while left != 0 {
    visit(left.trailing_zeros())
    left &= left - 1
  }
}

inline fn Backlog.is_of(self, mention: Waiting, key: Key, word: [u8]) -> Bool {
  if key.is_long() { @long_word(mention.key) == word } else { mention.key == key }
}

// Returns no bytes for a short word, whose key has them.
inline fn Backlog.long_word(self, key: Key) -> [u8] {
  if not key.is_long() { return @long[..0] }

  at = Int(key.head - long_mark)
  @long[at + 8..][..Int(@long.load_le64(at))]
}

inline fn Waiting.weight(self, window: Window) -> Total { weigh(@count, window.locate(@at)) }
