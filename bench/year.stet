// Times a year of slang, as an ordinary caller would feed and read it. Only the package's calls
// are timed. The times go to standard error, and a digest of every answer to standard output.

import fading { Board, Leader, Mention, Score }
import random { Rng }

const vocabulary = 5_000_000
const days = 365
const mentions_a_day = 137_000
const batch_size = 4000
const lookups_a_day = 10_000
const new_year = Moment.from_seconds(1_798_761_600)

// The words by how common they are this week, most common first.
type Speakers { by_rank: List<u32>, rng: Rng }

// The nth most common word comes about 1/n as often as the first.
fn Speakers.say(edit self) -> u32 {
  rank = F64(vocabulary + 1).pow(@rng.float()).to_int_clamped(1, vocabulary)
  @by_rank[rank - 1]
}

// About a fifth of the favorites trade places with any other word.
fn Speakers.drift(edit self) {
  for rank in 0..100_000 {
    if @rng.chance(0.2) { @by_rank.swap(rank, @rng.below(vocabulary)) }
  }
}

// A word starts with its number in letters, so no two are the same.
fn spell(edit text: Text, number: u32) {
  bits = (u64(number) +% 1) *% 0x9e37_79b9_7f4a_7c15
  dice = Int(((bits ^ (bits >> 29)) *% 0xbf58_476d_1ce4_e5b9) >> 32)
  end = text.size + if dice % 20 == 0 { 16 + dice / 20 % 25 } else { 2 + dice / 20 % 11 }
  var rest = Int(number) + 26
  while rest > 0 {
    text.push_char(Char(u8(97 + rest % 26)))
    rest /= 26
  }

  while text.size < end {
    text.push_char(Char(u8(65 + (dice >> ((end - text.size) % 24)) % 26)))
  }
}

fn spell_all(numbers: [u32]) -> Text {
  var text = ""
  for number in numbers {
    spell(edit text, number)
    text.push(' ')
  }

  text
}

type Run {
  board: Board,
  digest: u64 = 0,
  batched: Duration = 0s,
  single: Duration = 0s,
  top: Duration = 0s,
  scores: Duration = 0s,
}

fn Run.note(edit self, bits: u64) {
  @digest = (@digest.rotate_left(23) ^ bits) *% 0x100_0000_01b3
}

fn Run.note_score(edit self, score: Score) {
  for bound in [score.low, score.high] {
    @note(bound.word0 ^ bound.word1.rotate_left(16) ^ bound.word2.rotate_left(32) ^ bound.word3)
  }
}

fn Run.note_leaders(edit self, leaders: [Leader]) {
  for leader in leaders {
    for byte in leader.word.bytes { @note(byte) }
    @note_score(leader.score)
    @note(u64(Int(leader.is_clear)))
  }
}

fn Run.hear_day(edit self, edit speakers: Speakers, morning: Moment) {
  for first in 0..mentions_a_day by batch_size {
    text = spell_all(List.filled_by(min(batch_size, mentions_a_day - first), _ => speakers.say()))
    var mentions = List<Mention>()
    for i, word in text.words().list() {
      delay = if speakers.rng.below(50) == 0 { speakers.rng.below(48h.micros()) * 1us } else { 0s }
      at = morning + 24h * (first + i) / mentions_a_day - delay
      mentions.push(Mention { word, count: 1 + speakers.rng.below(3), at })
    }

    began = Clock.monotonic()
    if first / batch_size % 2 == 0 {
      if not @board.add_all(mentions).is_empty() { panic("every mention is in the year") }
      @batched += Clock.monotonic() - began
    } else {
      for mention in mentions { @board.add(mention.word, mention.count, mention.at) }
      @single += Clock.monotonic() - began
    }
  }
}

// Half of the words that are asked about are as common as mentions, and half are any word at all.
fn Run.read_day(edit self, edit speakers: Speakers, night: Moment) {
  var began = Clock.monotonic()
  leaders = @board.leaders(100, night)
  @top += Clock.monotonic() - began
  @note_leaders(leaders)

  text = spell_all(List.filled_by(lookups_a_day, _ => {
    if speakers.rng.chance(0.5) { speakers.say() } else { u32(speakers.rng.below(vocabulary)) }
  }))

  words = text.words().list()
  began = Clock.monotonic()
  for word in words { @note_score(@board.score(word, night)) }
  @scores += Clock.monotonic() - began
}

// Asks for the places of 300 words that are as common as mentions, and then of any 300 at all.
fn time_places(board: Board, edit speakers: Speakers) {
  for is_common in [true, false] {
    text = spell_all(List.filled_by(300, _ => {
      if is_common { speakers.say() } else { u32(speakers.rng.below(vocabulary)) }
    }))

    began = Clock.monotonic()
    places = board.places(text.words().list(), board.latest)
    time = Clock.monotonic() - began
    lowest = places.filter_map(place => place?.number).max() else 0
    Log.line("places {time.ms()} ms, down to {lowest}")
  }
}

// Saves the board, loads it, and merges it into an empty board and then into the one that it
// loaded.
fn time_keeping(board: Board) {
  var began = Clock.monotonic()
  bytes = board.save()
  Log.line("save {(Clock.monotonic() - began).ms()} ms, {bytes.size} bytes")

  began = Clock.monotonic()
  var loaded = Board.load(bytes)
  Log.line("load {(Clock.monotonic() - began).ms()} ms")

  var empty = Board.new(board.half_life, board.cutoff)
  began = Clock.monotonic()
  empty.merge(board)
  Log.line("merge of new words {(Clock.monotonic() - began).ms()} ms")
  if loaded.save() != bytes or empty.save() != bytes { panic("all three boards are the same") }

  began = Clock.monotonic()
  loaded.merge(board)
  Log.line("merge of known words {(Clock.monotonic() - began).ms()} ms")
}

fn main() {
  var speakers = Speakers { by_rank: List.filled_by(vocabulary, n => u32(n)), rng: random.new(1) }
  var run = Run { board: Board.new(half_life: 72h, cutoff: new_year + days * 24h) }
  for day in 0..days {
    if day % 7 == 6 { speakers.drift() }
    run.hear_day(edit speakers, new_year + day * 24h)
    run.read_day(edit speakers, new_year + (day + 1) * 24h)
  }

  began = Clock.monotonic()
  all = run.board.leaders(vocabulary, new_year + days * 24h)
  ranking = Clock.monotonic() - began
  run.note_leaders(all)

  sum = run.batched + run.single + run.top + run.scores + ranking
  Log.line("add_all {run.batched.ms()} ms, add {run.single.ms()} ms, top 100 {run.top.ms()} ms")
  Log.line("scores {run.scores.ms()} ms, ranking {ranking.ms()} ms, in all {sum.ms()} ms")
  Console.print("{all.size} words, digest {run.digest.hex(16)}")
  time_places(run.board, edit speakers)
  time_keeping(run.board)
}
