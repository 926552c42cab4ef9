import codec
import random
import ./bounds { is_about }
import ./histories { Offset, moment }
import ./key { key_size }
import ./samples {
  entry_of, forged, friday, largest_entry, monday, nth_word, starting_board, thursday, tuesday,
  wednesday,
}

test "a loaded board has the saved one's words, cutoff and latest time" {
  var board = starting_board(), loaded = starting_board().reloaded()
  expect loaded.word_count() == 2 and loaded.cutoff == thursday and loaded.latest == wednesday
  expect loaded.standings(10) == [("yeet", true), ("rizz", true)]

  leaders = loaded.leaders(10, wednesday)
  expect is_about(leaders[0].score, 15.0) and is_about(leaders[1].score, 10.0)
  expect loaded.score("rizz", tuesday) fails TooEarly { now: tuesday, latest: wednesday }
  expect loaded.add("mid", 6, friday) fails AfterCutoff { at: friday, cutoff: thursday }

  board.add("rizz", 4, monday)
  loaded.add("rizz", 4, monday)
  expect is_about(board.score("rizz", wednesday), 11.0)
  expect is_about(loaded.score("rizz", wednesday), 11.0)
  expect loaded.save() == board.save()
}

test "an empty board saves and loads" (half_life: HalfLife, cutoff: Moment) {
  board = Board.new(half_life, cutoff)
  expect board.reloaded() == board
}

test "a board whose only batch counted nothing saves as just a heading" {
  var board = Board.new(24h, monday)
  refused = board.add_all([
    Mention { word: "rizz", count: 1, at: tuesday },
    Mention { word: "mid", count: 0, at: monday },
  ])
  expect refused == [0]
  expect codec.hex(board.save())
    == "89666164696e670a00000001000000000000001cedffd1d0"
      + "000000141dd76000000664332bba4000f80000000000000000000000"
}

test "a board from before 1970 saves and loads" {
  new_year = Moment.epoch()
  var board = Board.new(24h, end_of_time)
  board.add("rizz", 8, new_year - 72h)
  board.add("yeet", 3, new_year - 24h)

  loaded = board.reloaded()
  expect loaded.latest == new_year - 24h
  expect is_about(loaded.score("yeet", new_year), 1.5)
  expect is_about(loaded.score("rizz", new_year), 1.0)
  expect loaded.places(["yeet", "rizz"], new_year)
    == [Place { number: 1, shared_by: 1 }, Place { number: 2, shared_by: 1 }]
}

test "the same totals save as the same bytes, and any word is kept however faded" {
  var board = Board.new(24h, thursday)
  board.add("yeet", 15, wednesday)
  board.add("rizz", 15, monday)
  board.add("rizz", 25, monday)
  expect board.save() == starting_board().save()

  odd_words: List<Text> = ["", "💀", "a".repeat(1_000_000)]
  for word in odd_words { board.add(word, 1, monday) }
  board.add("groovy", 1, Moment.epoch())

  loaded = board.reloaded()
  expect loaded.word_count() == 6
  for word in odd_words { expect is_about(loaded.score(word, wednesday), 0.25) }

  faded = loaded.score("groovy", wednesday)
  expect faded.low == Fixed {} and faded.high > Fixed {}
}

test "a saved board is refused if it's cut short, added to or has any one byte changed" {
  set_time_limit(120s)
  var bytes = starting_board().save()
  for size in 0..bytes.size { expect Board.load(bytes[..size]) fails _ }
  expect Board.load(bytes + [0]) fails :damaged

  for at in 0..bytes.size {
    for change in 1..256 {
      bytes[at] ^= u8(change)
      expect Board.load(bytes) fails _
      bytes[at] ^= u8(change)
    }
  }

  expect Board.load(bytes) succeeds
}

test "a text isn't a saved board" {
  expect Board.load("rizz 40, yeet 15, and nothing else to report for this week") fails :not_a_board
}

// Another program wrote these bytes, from the format's description. Never change them, since every
// later release has to load them.
const version_1: List<Text> = [
  "89666164696e670a0000000100000000000000884cbc6acf000000141dd760000006646f85406000",
  "0006645b67690000000000070667726f6f76790000000001036d6964000000808080808080808003",
  "0004f09f928000008080800200000000008080800200000472697a7a000080808050000004796565",
  "740000808080780000176120706872617365206f6620736f6d65206c656e67746800808040000000",
]

test "a board that was saved in version 1 still loads" {
  var board = starting_board()
  for word in ["", "💀"] { board.add(word, 1, monday) }
  board.add("groovy", 1, Moment.epoch())
  board.add("a phrase of some length", 1 << 62, monday)
  board.add("mid", 3, monday - 30 * 24h)

  bytes = codec.from_hex(version_1.join("")) else panic("the sample is in hex")
  Board.load(bytes).expect_answers_of(board, board.standings(10).map(((word, _)) => word))
  expect board.save() == bytes
}

test "a loaded board gives the saved one's answers, then and after later calls" (
  vocabulary: Vocabulary,
  later: List<(u8, Count, Offset)>,
  seed: u64,
) {
  var board = crowded_board(vocabulary, seed)
  var loaded = board.reloaded()
  words = List.filled_by(vocabulary + 1, n => nth_word(n))
  loaded.expect_answers_of(board, words)
  loaded.ledger.expect_every_contender()

  for (n, count, offset) in later {
    board.add(nth_word(n), count, moment(3 * offset, 1h))
    loaded.add(nth_word(n), count, moment(3 * offset, 1h))
  }

  loaded.expect_answers_of(board, words)
  expect loaded.save() == board.save()
}

// The tests of forged bytes, whose size and checksum are right.

test "words are refused if they're out of order, repeated, miscounted or have no total" {
  (one, two) = (Fixed { word0: 1 }, Fixed { word0: 2 })
  word = each("a", "a".repeat(key_size + 1))
  sound = [entry_of("b", one), entry_of(word, Fixed {}, 1), entry_of("c", two)]
  expect Board.load(forged(sound, 3)).save() == forged(sound, 3)
  for count in [0, 2, 4, Int(u32.max_value())] {
    expect Board.load(forged(sound, count)) fails :damaged
  }

  for entries in [
    [entry_of(word, two), entry_of("b", one)],
    [entry_of(word, one), entry_of("b", one)],
    [entry_of(word, one), entry_of(word, one)],
    [entry_of(word, one), entry_of(word, two)],
    [entry_of(word, Fixed {}), entry_of("b", one)],
  ] {
    expect Board.load(forged(entries, 2)) fails :damaged
  }
}

test "the largest total that loads can be read and added to, and a larger one is refused" {
  (largest, half) = (largest_entry("a"), u64(1) << 63)
  Board.load(forged([largest], 1)).expect_readable()
  expect Board.load(forged([entry_of("a", Fixed { word3: half })], 1)) fails :damaged
  expect Board.load(forged([entry_of("a", Fixed {}, half)], 1)) fails :damaged

  // These two would overflow if they were added up.
  twice = [entry_of("a", largest.total.sum, half - 2), largest]
  expect Board.load(forged(twice, 2)) fails :damaged
}

test "forged bytes are refused, or else save back the same and can be read" (seed: u64) {
  sample = codec.from_hex(version_1.join("")) else panic("the sample is in hex")
  var rng = random.new(seed)
  for _ in 0..20 {
    var contents = copy envelope.unseal(sample)
    for _ in 0..=rng.below(3) {
      at = rng.below(contents.size)
      byte = u8([0, 1, 0x7f, 0x80, 0xff, rng.below(256)][rng.below(6)])
      match rng.below(4) {
        0 => contents.insert(at, byte)
        1 => _ = contents.remove(at)
        else => contents[at] = byte
      }
    }

    bytes = envelope.seal(contents)
    board = Board.load(bytes) catch :damaged { continue }
    expect board.save() == bytes
    board.expect_readable()
  }
}
