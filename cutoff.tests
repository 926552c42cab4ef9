// Examples of what the cutoff refuses. The generated tests of it are in fading.tests.

import ./bounds { is_about }
import ./fading { AfterCutoff, Board, Mention, Score, TooEarly, end_of_time }
import ./samples { friday, monday, starting_board, thursday, tuesday, wednesday }

const mistyped = Moment.from_seconds(3_219_264_000)  // 2072-01-06

test "one mistyped year doesn't ruin a board" {
  var board = starting_board()
  expect board.add("aura", 1, mistyped) fails AfterCutoff { at: mistyped, cutoff: thursday }
  expect is_about(board.score("rizz", wednesday), 10.0)
  expect is_about(board.score("yeet", wednesday), 15.0)
  expect board.score("aura", wednesday) == Score {}
  expect board.leaders(10, wednesday).map(leader => (leader.word, leader.is_clear))
    == [("yeet", true), ("rizz", true)]
  expect board.word_count() == 2 and board.latest == wednesday
}

test "a mention exactly at the cutoff is counted, and one a microsecond later is refused" {
  var board = starting_board()
  expect board.add("aura", 8, thursday + 1us) fails AfterCutoff {
    at: thursday + 1us,
    cutoff: thursday,
  }

  expect board == starting_board()

  board.add("aura", 8, thursday)
  leaders = board.leaders(10, thursday)
  expect leaders.map(leader => leader.word) == ["aura", "yeet", "rizz"]
  for place, value in [8.0, 7.5, 5.0] { expect is_about(leaders[place].score, value) }
}

test "a refusal names both times" {
  expect "{AfterCutoff { at: mistyped, cutoff: thursday }}"
    == "can't count a mention at 2072-01-06T00:00:00.000Z, after the cutoff at 2027-01-07T00:00:00.000Z"
}

test "a count of 0 is never refused" {
  var board = starting_board()
  board.add("mid", 0, each(friday, end_of_time))
  expect board == starting_board()
}

test "a batch counts its other mentions, and gives the positions of the refused ones" {
  var board = Board.new(24h, thursday)
  refused = board.add_all([
    Mention { word: "rizz", count: 40, at: monday },
    Mention { word: "aura", count: 1, at: mistyped },
    Mention { word: "yeet", count: 15, at: wednesday },
    Mention { word: "rizz", count: 9, at: friday },
    Mention { word: "mid", count: 0, at: mistyped },
  ])
  expect refused == [1, 3]
  expect board.word_count() == 2 and board == starting_board()
}

test "a large batch refuses just its mistyped mentions" {
  set_time_limit(120s)
  words = List.filled_by(100_000, n => "word {n}")
  var board = Board.new(24h, thursday), mentions = List<Mention>()
  for n, word in words {
    mentions.push(Mention { word, count: 1, at: monday })
    if n % 1000 == 999 {
      mentions.push(Mention { word: "typo", count: 1, at: mistyped })
    }
  }

  expect mentions.size == 100_100
  expect board.add_all(mentions) == List.filled_by(100, n => 1001 * n + 1000)
  expect board.word_count() == 100_000 and board.score("typo", wednesday) == Score {}
  for word in words { expect is_about(board.score(word, wednesday), 0.25) }
}

test "a later cutoff lets in a mention that was refused" {
  var board = starting_board()
  expect board.add("mid", 6, friday) fails AfterCutoff { at: friday, cutoff: thursday }

  board.set_cutoff(friday)
  for word in ["rizz", "yeet", "mid"] { expect board.total(word) == starting_board().total(word) }

  board.add("mid", 6, friday)
  for (word, value) in [("mid", 6.0), ("yeet", 3.75), ("rizz", 2.5)] {
    expect is_about(board.score(word, friday), value)
  }
}

test "an earlier cutoff keeps what was counted, and refuses even what's before the latest mention" {
  var board = starting_board()
  board.set_cutoff(monday)
  expect is_about(board.score("yeet", wednesday), 15.0)
  expect board.add("rizz", 4, tuesday) fails AfterCutoff { at: tuesday, cutoff: monday }

  board.add("rizz", 4, monday)
  expect is_about(board.score("rizz", wednesday), 11.0)
}

test "the cutoff can be read, and set to any time without changing a total" (cutoff: Moment) {
  var board = starting_board()
  expect board.cutoff == thursday

  board.set_cutoff(cutoff)
  expect board.cutoff == cutoff
  expect board.leaders(10, wednesday) == starting_board().leaders(10, wednesday)
  for word in ["rizz", "yeet"] { expect board.total(word) == starting_board().total(word) }
}

test "the cutoff doesn't limit readings" {
  board = starting_board()
  expect is_about(board.score("rizz", friday), 2.5)
  expect board.score("rizz", tuesday) fails TooEarly { now: tuesday, latest: wednesday }
}
