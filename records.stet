// The bytes of each part of a saved board, as README.md describes them. A value has just one
// spelling, and the readers accept no other.

part proofs/records

import cursor { Cursor }
import leb128
import ./envelope { Unloadable }
import ./fixed { Fixed }
import ./standings { Standing }
import ./timeline { HalfLife, Period }
import ./total { Total }

internal data Heading { half_life: HalfLife, cutoff: Moment, latest: Moment, word_count: u32 }

internal data Entry { word: Text, total: Total }

// Says whether it would be listed before the other among the leaders.
internal inline fn Entry.is_above(self, other: Entry) -> Bool {
  claim result == @standing().is_above(other.standing())

  (mine, theirs) = (@total.most(), other.total.most())
  mine > theirs or (mine == theirs and @word < other.word)
}

internal fn put_heading(edit out: List<u8>, heading: Heading) {
  claim out == old out + heading_bytes(heading)

  out.put_be64(u64(heading.half_life.micros()))
  out.put_be64(u64.wrap(heading.cutoff.micros()))
  out.put_be64(u64.wrap(heading.latest.micros()))
  out.put_be32(heading.word_count)
}

internal fn read_heading(edit input: Cursor) -> Heading fails Unloadable {
  claim if succeeds { old input.rest == heading_bytes(result) + input.rest }
  claim every heading: Heading {
    if (old input.rest).starts_with(heading_bytes(heading)) { succeeds and result == heading }
  }

  length = Duration.checked_from_micros(read_micros(edit input)) else fail :damaged
  half_life = HalfLife.of(length) else fail :damaged
  cutoff = Moment.checked_from_micros(read_micros(edit input)) else fail :damaged
  latest = Moment.checked_from_micros(read_micros(edit input)) else fail :damaged
  Heading { half_life, cutoff, latest, word_count: read_count(edit input) }
}

fn read_micros(edit input: Cursor) -> Int fails Unloadable {
  claim if succeeds { old input.rest == micros_bytes(result) + input.rest }
  claim every micros: Int {
    if (old input.rest).starts_with(micros_bytes(micros)) { succeeds and result == micros }
  }

  spec bytes = input.rest
  bits = input.be64() catch _ { fail :damaged }
  proof big_endian_order(bytes[..8], big_endian_bytes(bits, 8))
  Int.wrap(bits)
}

fn read_count(edit input: Cursor) -> u32 fails Unloadable {
  claim if succeeds { old input.rest == big_endian_bytes(result, 4) + input.rest }
  claim every count: u32 {
    if (old input.rest).starts_with(big_endian_bytes(count, 4)) { succeeds and result == count }
  }

  spec bytes = input.rest
  word_count = input.be32() catch _ { fail :damaged }
  proof big_endian_order(bytes[..4], big_endian_bytes(word_count, 4))
  word_count
}

// A total's period isn't saved, since the heading settles it.
internal fn put_entry(edit out: List<u8>, entry: Entry) {
  claim out == old out + entry_bytes(entry)

  cursor.put_length_prefixed(edit out, entry.word)
  leb128.put(edit out, entry.total.sum.word3)
  leb128.put(edit out, entry.total.sum.word2)
  leb128.put(edit out, entry.total.sum.word1)
  leb128.put(edit out, entry.total.sum.word0)
  leb128.put(edit out, entry.total.dropped)
}

internal fn read_entry(edit input: Cursor, period: Period) -> Entry fails Unloadable {
  claim if succeeds {
    old input.rest == entry_bytes(result) + input.rest and result.total.period == period
  }

  claim every entry: Entry {
    if (old input.rest).starts_with(entry_bytes(entry)) and entry.total.period == period {
      succeeds and result == entry
    }
  }

  word = read_word(edit input)
  word3 = read_number(edit input)
  word2 = read_number(edit input)
  word1 = read_number(edit input)
  word0 = read_number(edit input)
  dropped = read_number(edit input)
  Entry { word, total: Total { period, sum: Fixed { word3, word2, word1, word0 }, dropped } }
}

fn read_word(edit input: Cursor) -> Text fails Unloadable {
  claim if succeeds { old input.rest == word_bytes(result) + input.rest }
  claim every word: Text {
    if (old input.rest).starts_with(word_bytes(word)) { succeeds and result == word }
  }

  size = Int.of(read_number(edit input)) else fail :damaged
  bytes = input.bytes(size) catch _ { fail :damaged }
  copy (bytes.utf8() else fail :damaged)
}

fn read_number(edit input: Cursor) -> u64 fails Unloadable {
  claim if succeeds { old input.rest == leb128.encoding(result) + input.rest }
  claim every n: u64 {
    if (old input.rest).starts_with(leb128.encoding(n)) { succeeds and result == n }
  }

  bytes = input.rest
  prove every n: u64 {
    if bytes.starts_with(leb128.encoding(n)) { is_shortest(bytes) and leb128.first(bytes) == n }
  } by {
    encoding_is_shortest(bytes, n)
  }

  number = input.varint() catch _ { fail :damaged }

  // A number that's padded with zeros would save back shorter.
  size = bytes.size - input.remaining()
  if size > 1 and bytes[size - 1] == 0 { fail :damaged }
  proof shortest_is_encoding(bytes)
  number
}

internal spec fn Entry.standing(self) -> Standing {
  Standing { most: @total.most_units(), word: @word.bytes }
}

internal spec fn heading_bytes(heading: Heading) -> [u8] {
  opaque
  micros_bytes(heading.half_life.micros())
    + micros_bytes(heading.cutoff.micros())
    + micros_bytes(heading.latest.micros())
    + big_endian_bytes(heading.word_count, 4)
}

spec fn micros_bytes(micros: Int) -> [u8] { big_endian_bytes(micros.floor_mod(1 << 64), 8) }

internal spec fn entry_bytes(entry: Entry) -> [u8] {
  opaque
  word_bytes(entry.word)
    + leb128.encoding(entry.total.sum.word3)
    + leb128.encoding(entry.total.sum.word2)
    + leb128.encoding(entry.total.sum.word1)
    + leb128.encoding(entry.total.sum.word0)
    + leb128.encoding(entry.total.dropped)
}

spec fn word_bytes(word: Str) -> [u8] { leb128.encoding(word.size) + word.bytes }
