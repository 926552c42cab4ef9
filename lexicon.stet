// Gives each different word a number, counting from 0.
//
// With millions of words, a lookup's time goes on waiting for memory. A Map of Texts waits three
// times in a row, and allocates for each word. Here a short word is packed into two registers, and
// a batch can ask for each place in memory before it's needed.

internal type Lexicon {
  // An open-addressed table of the short words. Its size is a power of two, and it's at most half
  // full.
  slots: List<Slot> = List.filled(max_probes, Slot {}),

  // Each word's Key, in the order of their numbers.
  keys: List<u8> = [],

  // The words that don't fit in a Key.
  long: Map<Text, u32> = Map(),

  // The short words that found no free slot. The hash isn't secret, so someone could choose words
  // that all collide, and this keeps them from making lookups slow.
  crowded: Map<Key, u32> = Map(),
}

// The tag is some bits of the hash, which rule out most other words. It's 0 in a free slot.
data Slot { tag: u32 = 0, number: u32 = 0 }

// Sixteen bytes, lowest first. A short word has its bytes, zeros, and then its size in the last
// byte. A long word has its position in `long` in the low half, and `long_mark` in the last byte.
internal data Key { low: u64, high: u64 }

const key_size = 16
const long_mark = 255
const max_probes = 32

internal fn Lexicon.new() -> Lexicon { Lexicon {} }

internal fn Lexicon.size(self) -> Size { @keys.size / key_size }

// Returns a word's number, or none if it was never added.
internal inline fn Lexicon.find(self, word: Str) -> u32? {
  if word.size >= key_size { return @long.get(word) }
  @find_short(pack(word))
}

// Returns a word's number. A new word gets the next one.
internal inline fn Lexicon.find_or_add(edit self, word: Str) -> u32 {
  claim if (old self).find(word) is some(number) {
    result == number and @size() == (old self).size()
  } else {
    result == (old self).size() and @size() == result + 1
  }

  @find(word) else @add(word)
}

// Starts to load the slot where a lookup of this word will begin.
internal inline fn Lexicon.prefetch_slot(self, word: Str) {
  if word.size < key_size { @slots.prefetch(@position(pack(word).hash(), 0)) }
}

// Returns the number that a short word probably has, going by the slots alone, and starts to load
// the key that would confirm it.
internal inline fn Lexicon.prefetch_key(self, word: Str) -> u32? {
  if word.size >= key_size { return none }

  hash = pack(word).hash()
  for probe in 0..max_probes {
    slot = @slots[@position(hash, probe)]
    if slot.tag == tag_of(hash) {
      @keys.prefetch(Int(slot.number) * key_size)
      return slot.number
    }

    if slot.tag == 0 { break }
  }

  none
}

// Returns the word that has this number.
internal inline fn Lexicon.spelling(self, number: Size) -> [u8] {
  key = @keys[number * key_size..(number + 1) * key_size]
  size = key[key_size - 1]
  if size == long_mark { @long.key_at(Int(key.load_le64(0))).bytes } else { key[..size] }
}

inline fn Lexicon.find_short(self, key: Key) -> u32? {
  hash = key.hash()
  for probe in 0..max_probes {
    slot = @slots[@position(hash, probe)]
    if slot.tag == tag_of(hash) and @key_at(slot.number) == key { return slot.number }
    if slot.tag == 0 { return none }
  }

  @crowded.get(key)
}

fn Lexicon.add(edit self, word: Str) -> u32 {
  number = u32(@size())
  var key = Key { low: u64(@long.size), high: long_mark << 56 }
  if word.size >= key_size {
    @long[word] = number
  } else {
    if 2 * (number - @long.size) >= @slots.size { @grow() }
    key = pack(word)
    @place(key, number)
  }

  @keys.put_le64(key.low)
  @keys.put_le64(key.high)
  number
}

fn Lexicon.grow(edit self) {
  @slots = List.filled(2 * @slots.size, Slot {})
  @crowded.clear()
  for number in 0..@size() {
    if number + 16 < @size() { @slots.prefetch(@position(@key_at(number + 16).hash(), 0)) }
    key = @key_at(number)
    if key.high >> 56 != long_mark { @place(key, u32(number)) }
  }
}

inline fn Lexicon.place(edit self, key: Key, number: u32) {
  hash = key.hash()
  for probe in 0..max_probes {
    position = @position(hash, probe)
    if @slots[position].tag == 0 {
      @slots[position] = Slot { tag: tag_of(hash), number }
      return
    }
  }

  @crowded[key] = number
}

inline fn Lexicon.key_at(self, number: Size) -> Key {
  Key { low: @keys.load_le64(number * key_size), high: @keys.load_le64(number * key_size + 8) }
}

inline fn Lexicon.position(self, hash: u64, probe: Size) -> Size {
  Int((hash +% u64(probe)) & u64(@slots.size - 1))
}

inline fn tag_of(hash: u64) -> u32 { u32(hash >> 32) | 1 }

inline fn Key.hash(self) -> u64 { fold(fold(@low ^ 0x243f_6a88_85a3_08d3) ^ @high) }

inline fn fold(bits: u64) -> u64 {
  odd: u64 = 0x9e37_79b9_7f4a_7c15
  bits.mul_high(odd) ^ (bits *% odd)
}

// Packs a short word by loads that may overlap, so that it needs no loop.
inline fn pack(word: [u8]) -> Key {
  require word.size < key_size

  size = word.size
  high = u64(size) << 56
  if size >= 8 {
    rest = (word.load_le64(size - 8) >> 8) >> (8 * (15 - size))
    Key { low: word.load_le64(0), high: high | rest }
  } else if size >= 4 {
    rest = u64(word.load_le32(size - 4)) << (8 * (size - 4))
    Key { low: u64(word.load_le32(0)) | rest, high }
  } else if size > 0 {
    middle = u64(word[size / 2]) << (8 * (size / 2))
    Key { low: u64(word[0]) | middle | (u64(word[size - 1]) << (8 * (size - 1))), high }
  } else {
    Key { low: 0, high }
  }
}
