# fading

Counts that halve over time. Give a board timestamped counts of words, in any order, and it returns
each word's score with error bounds, and says which words lead. A word's score is the sum of
`count * 2^(-age / half_life)` over its mentions.

Add it to a Stet project with `stet add PATH_TO_THIS_FOLDER slang/fading`, and then:

```stet
import slang/fading { Board }

fn main() {
  monday = Moment.from_seconds(1_799_020_800)
  wednesday = monday + 48h

  var board = Board.new(half_life: 24h)
  board.add("rizz", 40, monday)
  board.add("yeet", 15, wednesday)

  Console.print("{board.score("rizz", wednesday)}")  // 9.999999 to 10.000001
  Console.print("{board.compare("yeet", "rizz", wednesday)}")  // ahead
  for leader in board.leaders(10, wednesday) {
    Console.print("{leader.word} {leader.is_clear}")  // yeet true, and then rizz true
  }
}
```

demo/main.stet is a longer example. Build it with `stet build demo/main.stet -o tmp/demo`.

| Call | What it does |
|-|-|
| `Board.new(half_life)` | Makes an empty board. The half-life can be any Duration above 0. |
| `add(word, count, at)` | Records a mention. The count can be any Int from 0 up, and the time any Moment. |
| `add_all(mentions)` | Does the same for a batch, and is faster on a large board. |
| `score(word, now)` | Returns the bounds `low` and `high`. `estimate()` gives one float, and `to_fixed(places)` prints the bounds, rounded outward. |
| `compare(word, other, now)` | Returns `:ahead`, `:behind` or `:too_close`. |
| `leaders(limit, now)` | Lists the words with the highest upper bounds. `is_clear` says that a word is certainly ahead of every word that isn't listed above it. |
| `total(word)` | Returns the raw sum at the current landmark, and how much it has dropped. |

Reading changes nothing, so `now` may be in the future. It fails with `TooEarly` if `now` is before
the latest mention, so **check timestamps that you don't trust**: one mistyped year would put every
reading off until then. A board lives in memory, and never forgets a word.

## How it works
Nothing is aged. Instead, a mention that comes `n` half-lives after the *landmark* is weighted by
`2^n`, using six tables of fractional powers of two, and added exactly to a 256-bit total that has
64 bits after the point. Reading a score scales that total down to the present.

Every 64 half-lives, counting from 1970, is a landmark, and a board uses the last one up to its
latest mention. A move to the next shifts a total by one word, and counts what falls off. It's done
to each total when that's next used, so a move takes no time, however many words there are.

The bounds are at most a part in 2^46 apart (about 14 digits), plus 2^-64 for each mention from
before the landmark, and a few more for rounding. So words that have faded below about 10^-19 are
all too close to call.

## Speed
test/millions.stet adds 20 million mentions, at random, to 5 million words. On one core of a
server's Xeon:

| | |
|-|-|
| `add_all` | 80 ns a mention |
| `add` | 225 ns a mention, or 35 ns on a board of a thousand words |
| The top 10 | 60 ms |
| All 5 million in order | 1.7 s |

A word takes about 80 to 100 bytes. One of more than 15 bytes takes more, and is slower to look up.

## What's proved
These hold for every call that returns.
- **Scores don't rise.** Neither bound of a word's score rises as time passes, even across
  landmarks. A mention changes no stored total but the one that's looked up for its word.
- **Order doesn't matter.** `add` adds the mention's weight to that total, and under one landmark,
  two weights give the same bits in either order.
- **No false leads.** `compare` and `Score.versus` say `:ahead` or `:behind` exactly when the two
  scores' bounds don't overlap.
- **No bit is lost unnoticed.** Additions are exact. Moving a total to a later landmark rounds its
  sum down, and its sum plus what it dropped up.

## What's only tested
- That the true score is within the bounds, and that they're as close as it says above. The tests
  compare scores, and every table entry, with a 256-bit power series.
- That looking up a word finds its own total and no other. The first two proofs need this to be
  true of words, and not only of totals.
- `leaders` and its `is_clear`, against scoring and sorting every word.
- `add_all`, printing, floats, and that moving the landmark doesn't visit the other words.

A negative count, a half-life that isn't above 0, and overflow are checked at run time, and panic.
Overflow would take about 2^64 mentions of one word, or 2^32 different words.
