// Short histories of mentions for the generated tests, and their true scores.

import big { Nat }
import ./exact
import ./total { Count }

// With three words, mentions often meet.
pub type Word = rizz | yeet | slay

// A time in thousandths of a half-life, which spans several periods on each side of 1970.
pub type Offset = Int where -200_000 <= it <= 200_000

pub type ShortHalfLife = Int where 1 <= it <= 1 << 50

pub data Said { word: Word, count: Count, offset: Offset }
pub type History = List<Said> where it.size <= 12

pub fn moment(offset: Int, half_life: Duration) -> Moment {
  Moment.epoch() + Int(i128(half_life.micros()) * offset / 1000) * 1us
}

// The plain version, which ages every mention one by one.
pub fn exact_score(history: [Said], word: Word, half_life: Duration, now: Moment) -> Nat {
  var sum = Nat.zero()
  for said in history {
    if said.word != word or said.count == 0 { continue }
    age = now - moment(said.offset, half_life)
    sum = sum.add(exact.power(-age.micros(), half_life.micros()).mul(Nat.from_u64(u64(said.count))))
  }

  sum
}

pub fn mentions_of(word: Word, history: [Said]) -> Size {
  history.count(said => said.word == word and said.count > 0)
}
