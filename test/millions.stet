// Runs the package at the size that it's meant for, checks its answers, and prints the times.

import fading { Board, Mention }
import random
import ./harness { check, time, timed }

const vocabulary = 5_000_000
const batch_size = 100_000
const batches = 200

// The mentions are a second apart, so they span 5,555 half-lives and over 80 landmarks.
const half_life = 1h
const start = Moment.from_seconds(1_800_000_000)
const now = start + batches * batch_size * 1s

// Feeds the board, and returns each word's score as floats work it out, by aging every mention.
fn feed(edit board: Board, words: [Text]) -> List<F64> {
  var expected = List.filled(vocabulary, 0.0), rng = random.new(1)
  var batched = 0s, single = 0s
  for batch in 0..batches {
    // A caller's words come from a text that it has just read, and not from all over memory.
    picks = List.filled_by(batch_size, _ => rng.below(vocabulary))
    text = picks.map(pick => words[pick]).join(" ")
    var mentions = List<Mention>()
    for i, word in text.words().list() {
      mention = Mention { word, count: 1 + rng.below(9), at: start + (batch * batch_size + i) * 1s }
      age = (now - mention.at).float_seconds() / half_life.float_seconds()
      expected[picks[i]] += F64(mention.count) * 0.5.pow(age)
      mentions.push(mention)
    }

    if batch % 2 == 0 {
      batched += time(() => check(board.add_all(mentions).is_empty(), "no mention is refused"))
    } else {
      single += time(() => {
        for mention in mentions { board.add(mention.word, mention.count, mention.at) }
      })
    }
  }

  half = batches * batch_size / 2
  Console.print("add_all: {batched.micros() * 1000 / half} ns a mention")
  Console.print("add: {single.micros() * 1000 / half} ns a mention")
  expected
}

fn main() {
  words = List.filled_by(vocabulary, n => "word{n}")
  var board = Board.new(half_life, cutoff: now)

  // These are so old that they'll add nothing to a float.
  adding = time(() => {
    for word in words { board.add(word, 1, start - 2000 * half_life) }
  })

  Console.print("{vocabulary} new words: {adding.ms()} ms")

  expected = feed(edit board, words)
  check(board.word_count() == vocabulary, "each word is counted once")
  for n, word in words {
    error = (board.score(word, now).estimate() - expected[n]).abs()
    check(error <= expected[n] * 1e-13 + 1e-18, word)
  }

  (top, picking) = timed(() => board.leaders(10, now))
  Console.print("the top 10: {picking.ms()} ms")

  (all, ranking) = timed(() => board.leaders(vocabulary, now))
  Console.print("all in order: {ranking.ms()} ms")

  best = expected.find_max_by(score => score) else panic("there are words")
  check(top[0].word == words[best] and top[0].is_clear, "the best word leads")
  check(all.size == vocabulary and all[..10] == top[..], "the rankings agree")
  for place in 1..all.size {
    check(all[place].score.high <= all[place - 1].score.high, "the ranking is in order")
  }
}
