// Checks that places take at most five times as long on the day before a landmark, when totals are
// at their largest, as on a Monday weeks earlier. It has no main, since landmark_eve.sh runs it.

import fading { Board, Place, end_of_time }
import random { Rng }
import ./harness { Timing, check, check_speed, timed }

const monday = Moment.from_seconds(1_799_020_800)
const eve = monday + 41 * 24h  // 2027-02-14

// Returns a board of "w1" and so on, whose counts are all mentioned at one time.
fn board_of(counts: [Int], at: Moment) -> Board {
  var board = Board.new(24h, end_of_time)
  for i, count in counts { board.add("w{i + 1}", count, at) }
  board
}

// Returns the places, which have to be the same on both boards.
fn check_places(early: Board, late: Board, words: [Str], what: Str) -> List<Place?> {
  var agreed = List<Place?>()
  check_speed(what, 5, () => {
    (expected, usual) = timed(() => early.places(words, early.latest))
    (places, taken) = timed(() => late.places(words, late.latest))
    check(places == expected, "the date changes no place")
    agreed = places
    Timing { taken, limit: 5 * usual }
  })

  agreed
}

fn check_millions(edit rng: Rng) {
  size = 3_750_000
  third = size / 3
  asked = List.filled_by(300, _ => 1 + rng.below(size))
  words = asked.map(n => "w{n}")

  var counts = List.filled_by(size, i => 1000 + (i + 1) % 3)
  for i, place in check_places(board_of(counts, monday), board_of(counts, eve), words, "ties") {
    expected = Place { number: 1 + (2 - asked[i] % 3) * third, shared_by: third }
    check(place == expected, "a tie's place is right")
  }

  counts = List.filled_by(size, i => 1000 + i)
  rng.shuffle(edit counts)
  for i, place in check_places(board_of(counts, monday), board_of(counts, eve), words, "no order") {
    expected = Place { number: 1000 + size - counts[asked[i] - 1], shared_by: 1 }
    check(place == expected, "a count's place is right")
  }
}

// A board on which few or many words tie, and a few or all of them are large.
data Case {
  size: Size,
  spread: Int,
  large_share: F64,

  // Whether each word has had a small count first, and they then get the rest in another order.
  is_known: Bool,
  asks_for_top: Bool,
}

fn Case.board(self, at: Moment) -> Board {
  var board = board_of(List.filled(if @is_known { @size } else { 0 }, 1), at), rng = random.new(1)
  var numbers = List.filled_by(@size, i => i + 1)
  rng.shuffle(edit numbers)
  for n in numbers {
    board.add("w{n}", if rng.chance(@large_share) { 1000 + rng.below(@spread) } else { 1 }, at)
  }

  board
}

fn Case.check(self) {
  (early, late) = (@board(monday), @board(eve))
  words = if @asks_for_top {
    early.leaders(300, monday).map(leader => leader.word)
  } else {
    List.filled_by(300, n => "w{n + 1}")
  }

  _ = check_places(early, late, words, "{self}")
}

pub fn check_all() {
  var rng = random.new(1)
  for _ in 0..16 {
    Case {
      size: [50_000, 1_000_000][rng.below(2)],
      spread: [3, 1000, 1 << 30][rng.below(3)],
      large_share: [0.1, 1.0, 1.0][rng.below(3)],
      is_known: rng.chance(0.5),
      asks_for_top: rng.chance(0.5),
    }.check()
  }

  check_millions(edit rng)
}
