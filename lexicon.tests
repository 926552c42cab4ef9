import ./index { max_collisions }
import ./key { key_of }

fn Lexicon.number_of(self, word: Str) -> Int? {
  @find(key_of(word), key_of(word).hash(), word).map(number => Int(number))
}

fn expect_numbers_in_order(words: [Text]) -> Lexicon {
  var lexicon = Lexicon.new(), model = Map<Text, Int>()
  for word in words {
    expect lexicon.number_of(word) == model.get(word)
    key = key_of(word)
    expect lexicon.find_or_add(key, key.hash(), word) == model.position_or_insert(word, model.size)
  }

  expect lexicon.cells.size == model.size
  for word, number in model {
    expect lexicon.number_of(word) == number
    expect lexicon.spelling(lexicon.cells[number].key()) == word
  }

  lexicon
}

test "it numbers words as a Map does" (words: List<Text>) {
  _ = expect_numbers_in_order(words + words)
}

test "words of every size are told apart by each byte, and by trailing zeros" {
  var words = List<Text>()
  for size in 0..=18 {
    words.push("\0".repeat(size))
    words.push("é".repeat(size))
    for at in 0..size { words.push("a".repeat(at) + "b" + "a".repeat(size - at - 1)) }
  }

  words += ["\u{10ffff}".repeat(3), "\u{10ffff}".repeat(4), "\u{7f}", "\u{7f}".repeat(9)]
  lexicon = expect_numbers_in_order(words)
  keys = lexicon.cells.map(cell => (cell.key(), lexicon.spelling(cell.key())))
  for (a, first) in keys {
    for (b, second) in keys { expect lexicon.is_before(a, b) == (first < second) }
  }
}

test "words that were chosen to collide are still found, even after the table grows" {
  prefix = each("", "a long one, number ")
  var words = List<Text>(), n = 0
  while words.size < 100 {
    if key_of("{prefix}{n}").hash() % 1024 == 0 { words.push("{prefix}{n}") }
    n += 1
  }

  expect expect_numbers_in_order(words + words).crowded.size == 100 - max_collisions
  _ = expect_numbers_in_order(words + List.filled_by(3000, i => "word {i}") + words)
}

test "long words with the same hash are told apart, even if one starts with the other" {
  // A search of some billions of words found these.
  words: List<Text> = ["dnbnfrfa long word", "dnbnfrfa long words", "jhsoyzia long word"]
  expect words.all(word => key_of(word) == key_of(words[0]))
  _ = expect_numbers_in_order(words + words)
  _ = expect_numbers_in_order(words.reversed() + words)
}
