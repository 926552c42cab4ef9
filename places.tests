const sunday = monday + 6 * 24h

// On Wednesday, these score 10, 1.5 and 15.
fn three_words() -> Board {
  var board = starting_board()
  board.add("aura", 3, tuesday)
  board
}

test "places come in the order that's asked, and asking changes nothing" {
  board = three_words()
  saved = board.save()
  expect board.places(["aura", "yeet", "rizz", "aura"], each(wednesday, sunday)) == [3, 1, 2, 3]
  expect board.places(["aura"], wednesday) == [3]
  expect board.save() == saved
}

test "equal scores share a place, as in a race" {
  var board = three_words()
  board.add("mid", 10, wednesday)
  expect board.places(["yeet", "mid", "rizz", "aura"], wednesday) == [1, 2, 2, 4]

  board.add("aura", 20, wednesday)
  expect board.places(["aura", "yeet", "mid", "rizz"], wednesday) == [1, 2, 3, 3]
}

test "a word that was never mentioned has no place" {
  var board = three_words()
  board.add("mid", 0, monday)
  expect board.add("cap", 99, friday) fails AfterCutoff { .. }
  expect board.places(["Rizz", "mid", "cap", "rizz"], wednesday) == [none, none, none, 2]
  expect board.places([], wednesday) == []
  expect Board.new(24h, thursday).places(["rizz"], wednesday) == [none]
}

test "a time before the latest mention is too early, whatever words are asked about" {
  words: List<Str> = each(["rizz"], ["cap"], [])
  expect three_words().places(words, tuesday) fails TooEarly { now: tuesday, latest: wednesday }
}

test "a merged board has the places of both boards' mentions, and so has a loaded one" {
  var board = three_words(), other = Board.new(24h, thursday)
  other.add("rizz", 12, tuesday)
  other.add("aura", 29, tuesday)
  board.merge(other)
  expect board.places(["aura", "rizz", "yeet"], wednesday) == [1, 1, 3]
  expect board.reloaded().places(["aura", "rizz", "yeet"], wednesday) == [1, 1, 3]
}

test "words keep their places across a landmark" {
  var board = three_words()
  landmark = monday + 42 * 24h  // 2027-02-15
  board.set_cutoff(landmark)
  board.add("mid", 3, landmark)
  board.add("rizz", 1, landmark)
  board.add("groovy", 1, Moment.epoch())
  expect board.period == three_words().period + 1
  expect board.places(["mid", "rizz", "yeet", "aura", "groovy"], landmark) == [1, 2, 3, 4, 5]
}
