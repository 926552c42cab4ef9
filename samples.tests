// The times, words and boards that several files of tests start from.

import ./envelope
import ./fading { Board, end_of_time }
import ./fixed { Fixed }
import ./records { Entry, Heading }
import ./total { Total }

pub const monday = Moment.from_seconds(1_799_020_800)  // 2027-01-04
pub const tuesday = monday + 24h
pub const wednesday = monday + 48h
pub const thursday = monday + 72h
pub const friday = monday + 96h
pub const next_landmark = monday + 42 * 24h  // 2027-02-15

pub fn hour(n: Int) -> Moment { Moment.epoch() + n * 1h }

pub fn nth_word(n: Int) -> Text { "word {n}" + "!".repeat(n % 16) }

// Words of many sizes, of which the long ones start alike.
pub fn varied_word(n: Int) -> Text {
  if n % 7 == 0 { "a phrase that ends in {n}" } else { "{n}" + "é\0!!!!!!!!!!".first_bytes(n % 14) }
}

pub fn starting_board() -> Board {
  var board = Board.new(24h, thursday)
  board.add("rizz", 40, monday)
  board.add("yeet", 15, wednesday)
  board
}

// Returns any entries as a saved board, with the right size and checksum.
pub fn forged(entries: [Entry], word_count: Int) -> List<u8> {
  var contents = List<u8>()
  heading = Heading {
    half_life: 1h,
    cutoff: end_of_time,
    latest: hour(0),
    word_count: u32(word_count),
  }

  records.put_heading(edit contents, heading)
  for entry in entries { records.put_entry(edit contents, entry) }
  envelope.seal(contents)
}

pub fn entry_of(word: Str, sum: Fixed, dropped: u64 = 0) -> Entry {
  Entry { word, total: Total { period: 0, sum, dropped } }
}

// Returns an entry with the largest total that loads.
pub fn largest_entry(word: Str) -> Entry {
  (ones, most) = (u64.max_value(), (u64(1) << 63) - 1)
  entry_of(word, Fixed { word3: most, word2: ones, word1: ones, word0: ones }, most)
}
