// The bytes of each part of a saved board, as README.md describes them. A value has just one
// spelling, and the readers accept no other.

import cursor { Cursor }
import leb128
import ./envelope { Unloadable }
import ./fixed { Fixed }
import ./timeline { HalfLife, Period }
import ./total { Total }

internal data Heading { half_life: HalfLife, cutoff: Moment, latest: Moment, word_count: u32 }

internal data Entry { word: Text, total: Total }

const heading_size = 28

// Says whether it would be listed before the other among the leaders.
internal inline fn Entry.is_above(self, other: Entry) -> Bool {
  (mine, theirs) = (@total.most(), other.total.most())
  mine > theirs or (mine == theirs and @word < other.word)
}

internal fn put_heading(edit out: List<u8>, heading: Heading) {
  out.put_be64(u64(heading.half_life.micros()))
  out.put_be64(u64.wrap(heading.cutoff.micros()))
  out.put_be64(u64.wrap(heading.latest.micros()))
  out.put_be32(heading.word_count)
}

internal fn read_heading(edit input: Cursor) -> Heading fails Unloadable {
  bytes = input.bytes(heading_size) catch _ { fail :damaged }
  length = Duration.checked_from_micros(Int.wrap(bytes.load_be64(0))) else fail :damaged
  Heading {
    half_life: HalfLife.of(length) else fail :damaged,
    cutoff: Moment.checked_from_micros(Int.wrap(bytes.load_be64(8))) else fail :damaged,
    latest: Moment.checked_from_micros(Int.wrap(bytes.load_be64(16))) else fail :damaged,
    word_count: bytes.load_be32(24),
  }
}

// A total's period isn't saved, since the heading settles it.
internal fn put_entry(edit out: List<u8>, entry: Entry) {
  cursor.put_length_prefixed(edit out, entry.word)
  leb128.put(edit out, entry.total.sum.word3)
  leb128.put(edit out, entry.total.sum.word2)
  leb128.put(edit out, entry.total.sum.word1)
  leb128.put(edit out, entry.total.sum.word0)
  leb128.put(edit out, entry.total.dropped)
}

internal fn read_entry(edit input: Cursor, period: Period) -> Entry fails Unloadable {
  word = read_word(edit input)
  word3 = read_number(edit input)
  word2 = read_number(edit input)
  word1 = read_number(edit input)
  word0 = read_number(edit input)
  dropped = read_number(edit input)
  Entry { word, total: Total { period, sum: Fixed { word3, word2, word1, word0 }, dropped } }
}

fn read_word(edit input: Cursor) -> Text fails Unloadable {
  size = Int.of(read_number(edit input)) else fail :damaged
  bytes = input.bytes(size) catch _ { fail :damaged }
  copy (bytes.utf8() else fail :damaged)
}

fn read_number(edit input: Cursor) -> u64 fails Unloadable {
  bytes = input.rest
  number = input.varint() catch _ { fail :damaged }

  // A number that's padded with zeros would save back shorter.
  size = bytes.size - input.remaining()
  if size > 1 and bytes[size - 1] == 0 { fail :damaged }
  number
}
