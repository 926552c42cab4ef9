fn expect_numbers_in_order(words: [Text]) -> Lexicon {
  var lexicon = Lexicon.new(), model = Map<Text, Int>()
  for word in words {
    expect lexicon.find(word).map(number => Int(number)) == model.get(word)
    expect lexicon.find_or_add(word) == model.position_or_insert(word, model.size)
  }

  expect lexicon.size() == model.size
  for word, number in model {
    expect lexicon.find(word) == u32(number)
    expect lexicon.spelling(number) == word.bytes
  }

  lexicon
}

test "it numbers words as a Map does" (words: List<Text>) {
  _ = expect_numbers_in_order(words + words)
}

test "words of every size are told apart by each byte, and by trailing zeros" {
  var words = List<Text>()
  for size in 0..=18 {
    words.push("\0".repeat(size))
    words.push("é".repeat(size))
    for at in 0..size { words.push("a".repeat(at) + "b" + "a".repeat(size - at - 1)) }
  }

  _ = expect_numbers_in_order(words)
}

test "words that were chosen to collide are still found, even after the table grows" {
  var words = List<Text>(), n = 0
  while words.size < 100 {
    if pack("{n}").hash() % 1024 == 0 { words.push("{n}") }
    n += 1
  }

  expect expect_numbers_in_order(words + words).crowded.size == 100 - max_probes
  _ = expect_numbers_in_order(words + List.filled_by(3000, i => "word {i}") + words)
}
