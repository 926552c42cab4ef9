// Times tiny and unusual loads, so that tuning for year.stet doesn't slow them unnoticed. The times
// go to standard error, and a digest of each load's answers to standard output.

import fading { Board, end_of_time }
import random

const start = Moment.from_seconds(1_798_761_600)

data Load {
  name: Str,
  boards: Int = 1,
  mentions: Int = 4_000_000,
  vocabulary: Int = 500_000,
  prefix: Str = "w",
  half_life: Duration = 72h,
  gap: Duration = 8s,
  most_late: Duration = 1us,
  count: Int = 1,
  reads_each: Bool = false,
}

const loads = [
  Load { name: "tiny boards", boards: 200_000, mentions: 8, vocabulary: 5 },
  Load { name: "a thousand words", vocabulary: 1000 },
  Load { name: "a read after each mention, of 3 words", vocabulary: 3, reads_each: true },
  Load { name: "a read after each mention, of many words", reads_each: true },
  Load { name: "long words", prefix: "a phrase of some length " },
  Load { name: "words of 13 to 15 bytes", prefix: "longword-" },
  Load { name: "huge counts", count: 1 << 60 },
  Load { name: "no order in time", half_life: 1h, most_late: 10_000h },
  Load { name: "a landmark at each mention", half_life: 1ms },
  Load { name: "every word ties", gap: 0s, mentions: 500_000 },
]

fn run(load: Load) -> u64 {
  words = List.filled_by(load.vocabulary, n => "{load.prefix}{n}")
  var rng = random.new(1), digest: u64 = 0
  for _ in 0..load.boards {
    var board = Board.new(load.half_life, end_of_time)
    for i in 0..load.mentions {
      word = words[rng.below(words.size)]
      board.add(word, load.count, start + i * load.gap - rng.below(load.most_late.micros()) * 1us)
      if load.reads_each {
        digest +%= board.score(word, board.latest).high.word0 +% u64(board.word_count())
      }
    }

    for limit in [10, words.size] {
      for leader in board.leaders(limit, board.latest) {
        digest = digest.rotate_left(7) +% leader.score.high.word0
        for byte in leader.word.bytes { digest = digest *% 31 +% u64(byte) }
      }
    }
  }

  digest
}

fn main() {
  for load in loads {
    began = Clock.monotonic()
    digest = run(load)
    Log.line("{(Clock.monotonic() - began).ms()} ms: {load.name}")
    Console.print(digest.hex(16))
  }
}
