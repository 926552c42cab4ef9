# fading

This Stet package keeps counts that halve over time, so that recent mentions of a word count for
more than old ones. It was written to track slang, and it handles millions of words.

You give a *board* timestamped counts of words, in any order. It returns each word's score, says
which words lead, and says what place any word is in. A word's score is the sum of
`count * 2^(-age / half_life)` over its mentions. It comes as a lower and an upper bound, and one
word is only declared ahead of another when their bounds don't overlap.

The main rules are proved, such as that the true score is always between the bounds. That valid
calls don't panic is only tested, and so is their speed. "What's proved" and "What's only tested"
give the details.

## An example
Make a project and add the package to it, giving the path of the folder that this page is in:

```sh
mkdir trends
cd trends
echo 'stet 55' > package.stet
stet add PATH_TO_THIS_FOLDER slang/fading
```

Save this program there as main.stet:

```stet
import slang/fading { Board }

fn main() {
  monday = Moment.from_seconds(1_799_020_800)
  wednesday = monday + 48h
  mistyped = Moment.from_seconds(3_219_264_000)  // This is in 2072, and not 2027.

  var board = Board.new(half_life: 24h, cutoff: wednesday)
  for (word, count, at) in [("rizz", 40, monday), ("aura", 1, mistyped), ("yeet", 15, wednesday)] {
    board.add(word, count, at) catch refusal {
      Console.print("Skipped {word}: {refusal}")  // Only "aura" is after the cutoff.
    }
  }

  Console.print("rizz scores {board.score("rizz", wednesday)}")
  Console.print("yeet against rizz: {board.compare("yeet", "rizz", wednesday)}")
  for leader in board.leaders(10, wednesday) {
    Console.print("{leader.word} is a leader, and is clear: {leader.is_clear}")
  }

  words: List<Str> = ["rizz", "aura"]
  for i, place in board.places(words, wednesday) {
    Console.print(match place {
      some(found) => "{words[i]} is in place {found.number}, shared by {found.shared_by}"
      none => "{words[i]} has no place"
    })
  }
}
```

Run it with `stet run main.stet`, and it prints:

```text
Skipped aura: can't count a mention at 2072-01-06T00:00:00.000Z, after the cutoff at 2027-01-06T00:00:00.000Z
rizz scores 9.999999 to 10.000001
yeet against rizz: ahead
yeet is a leader, and is clear: true
rizz is a leader, and is clear: true
rizz is in place 2, shared by 1
aura has no place
```

The 40 mentions of "rizz" have halved twice by Wednesday, so the 15 of "yeet" lead.

demo/main.stet is a longer example. To build it, run `stet build demo/main.stet -o tmp/demo` in this
folder.

## The calls
These make or change a board:

- `Board.new(half_life, cutoff)` makes an empty board. The half-life can be any Duration above 0.
  The cutoff is the latest time to believe.
- `add(word, count, at)` records a mention. The count can be any Int from 0 up, and the time any
  Moment. It fails with `AfterCutoff { at, cutoff }` if the time is after the cutoff, unless the
  count is 0.
- `add_all(mentions)` does the same for a batch, but never fails. It returns the positions of the
  refused mentions, from 0 and in order, and counts all the others.
- `set_cutoff(cutoff)` sets the cutoff to any time, later or earlier, and `cutoff` reads it.
- `merge(other)` adds all of another board's words to this one. It fails with
  `HalfLivesDiffer { mine, other }`, `AfterCutoff { at, cutoff }` or `TooLarge {}`, and then changes
  nothing.
- `Board.load(bytes)` returns the board that was saved. It fails with an `Unloadable`, which is
  `:not_a_board`, `:unknown_version(version)` or `:damaged`.

These read a board, and change nothing:

- `score(word, now)` returns the bounds `low` and `high`. On that, `estimate()` gives one float, and
  `to_fixed(places)` prints the bounds, rounded outward.
- `compare(word, other, now)` returns `:ahead`, `:behind` or `:too_close`.
- `leaders(limit, now)` lists the words with the highest upper bounds. Equal totals go by spelling.
  A leader's `is_clear` says that it's certainly ahead of every word that isn't listed above it.
- `places(words, now)` returns each word's `Place { number, shared_by }` among all of the board's
  words, in the order that you asked, or `none` if it was never mentioned.
- `word_count()` returns how many different words have been mentioned.
- `total(word)` returns the raw sum that the board stores for a word, and how much that has dropped,
  as the next section explains.
- `save()` returns the board as bytes.

`now` may be in the future, even past the cutoff. A reading fails with `TooEarly` if `now` is before
the latest mention. A board lives in memory, and never forgets a word.

**These are checked at run time, and panic:** a negative count, a half-life that isn't above 0, a
`limit` that isn't from 0 to 2^56, and overflow. Overflow would take about 2^64 mentions of one
word, or 2^32 different words.

## Landmarks, and how close the bounds are
A board never ages its words one by one. Instead it measures every mention from one fixed time, its
*landmark*. A mention that comes `n` half-lives after the landmark is weighted by `2^n`, using six
tables of fractional powers of two. That weight is added exactly to the word's *total*, which has
256 bits, with 64 of them after the point. Reading a score scales the total down to the present.

There's a landmark every 64 half-lives, counting from 1970, and the time from one to the next is a
*landmark period*. A board uses the last landmark up to its latest mention. So the landmark moves by
the times of the counted mentions alone, and never by the size of the totals, or else arrival order
would decide where the periods end. A move to the next shifts each total down by 64 bits, and counts
what falls off as *dropped*. That's done to a total when it's next used, so a move takes no time,
however many words there are.

The bounds are at most a part in 2^47 apart (about 14 digits), plus 2^-64 for each mention of the
word, and five more for rounding. So words that have faded below about 10^-19 are all too close to
call. Each mention that arrives from before the landmark can add its own 2^-64, so 100,000 of them
blur their word's score by about 5 * 10^-15, and may list it above words that truly score more.

## Places
A word's place is one more than the number of the board's words that score more. So the top word is
in place 1, and equal scores share a place, as in a race: 1, 2, 2, 4. Spelling plays no part, and
nor does which other words you ask about. You may ask about a word twice, or about none. Ask about
all your words in one call, since each call looks at the whole board.

**Read a place's `number` together with its `shared_by`,** which is how many of the board's words
have it. That counts the word itself and those that you didn't ask about, so it's 1 for a word
that's alone. The word's true place is from `number` to `number + shared_by - 1`, so you can print
"joint 2nd of 2", or "2 to 3".

**Words that are too close to call share a place too,** since a better place would declare one of
them ahead. So does any word that's too close to call against either, and so on, even if `compare`
can tell the two ends of that chain apart. They all get the best of their places. So a word with a
better place is always certainly ahead, and no word has a worse place than one that scores less.

That takes scores that agree to about 14 digits, or that have nearly faded away. In the year of
slang that "Speed" describes, the 1.2 million words that score under about 6 * 10^-16 share the last
place. One word with many mentions from before the landmark can make a chain too, since they widen
its bounds. Places don't otherwise change as time passes, but if you read far enough ahead, every
word shares place 1.

## The cutoff
The package has no clock, so you say which dates to believe. A mention that's dated after the cutoff
is refused, and changes nothing. One that's dated exactly at it is counted. The cutoff never moves
by itself, so for a live feed, call `board.set_cutoff(Clock.now())` before each batch. Setting it
only decides what's refused from then on, and mentions that are already counted stay.

**A wrong date at or before the cutoff can't be told from a true one, and is counted.** A mention
can't be taken back, and puts every reading off until its date, so keep the cutoff as early as you
can. If you trust your data, give the last time there is:

```stet
import slang/fading { Board, end_of_time }

fn trusting_board() -> Board { Board.new(half_life: 24h, cutoff: end_of_time) }
```

## Saving and loading
The package only makes and reads bytes, so the files are up to you. This is a daily job, which
you can run as you did the first example:

```stet
import io
import slang/fading { Board }

fn main() {
  var report = List<Text>()

  // Runs that overlap take turns here. If the file won't load, the job fails and leaves it alone.
  io.update("slang.board", saved => {
    now = Clock.now()  // An earlier time could be before the mentions of a run that went first.

    // Only the first run starts afresh. A link to a missing file exists, and won't load.
    var board = if io.exists("slang.board") {
      Board.load(saved else [])
    } else {
      Board.new(half_life: 24h, cutoff: now)
    }

    report.clear()  // This is called again if something else replaces the file meanwhile.
    board.set_cutoff(now)  // A loaded board still has the cutoff that it was saved with.
    for (word, count, at) in [("rizz", 40, now - 24h), ("yeet", 15, now)] {
      board.add(word, count, at) catch refusal { report.push("Skipped {word}: {refusal}") }
    }

    for leader in board.leaders(10, now) { report.push("{leader.word} {leader.score}") }
    board.save()
  })

  for line in report { Console.print(line) }
}
```

**Change the file only through `io.update`.** With `io.read` and then `io.save`, two runs that
overlap both succeed, and one's mentions are lost. A run waits for its turn however long that takes,
and says so on standard error after 10 s. It prints once it has saved, since `io.update` allows no
other output.

The bytes keep the half-life, the cutoff, the latest time, and every word's total, however faded,
with what it has dropped. Boards that agree on those save as the very same bytes, however they were
built and on any machine, so you can publish a checksum of them. Mentions from several landmark
periods may give different last bits if they arrive in another order, and so different bytes.

Loading always refuses a saved board that's cut short, has bytes added at the end or has one byte
changed, and any bytes that wouldn't save back the same. **Carefully forged bytes can't be told from
true ones,** since anyone can work out the CRC. They can make a board with any scores, but can't
make loading or reading it panic, or take memory out of proportion to their size.

The format, which is given below, limits how large a total can be. To pass its limits would take a
forged board, or about 2^63 mentions of one word. **A forged board at the limit may not load again
once it has been added to and saved,** so the daily job could replace such a file with one that it
can't read. Ordinary data never comes near.

## Merging
`board.merge(other)` gives `board` all of the other's words, as if it had been given the mentions
that the other counted. Its latest time becomes the later of the two, and its cutoff stays. The
other board is unchanged, and its cutoff plays no part. **A mention that's on both boards counts
twice,** and that can't be detected.

If all the mentions are from one landmark period, each total has the bits of one board that was
given them all, however they were split and merged. Across periods the last bits may differ from
that, but the bounds hold the true score just as closely, and either way round gives the same
totals.

A merge is refused whole, for the first of these that applies:
1. `HalfLivesDiffer { mine, other }`, even if a board is empty.
2. `AfterCutoff { at, cutoff }`, if the other's latest mention is after this board's cutoff.
3. `TooLarge {}`, if a word of the other's would get a total whose sum is 2^190 or more (2^254
   units of 2^-64), or that has dropped 2^48 units or more. The first takes a score of 2^126 or
   more, and the second about 2^48 mentions of one word. Merging a board into itself again and again
   gets there, but ordinary data never comes near.

## What's proved
These rules are proved of the code that runs, for every call that returns. **Nothing here proves
that a call doesn't panic, or that it ends.** A word is *certainly ahead* of another if its lower
bound is above the other's upper bound. A refused mention doesn't count as a mention.

One gap runs through them: **it's only tested that a board stores no word that wasn't mentioned.**
Such a word would score 0 and have no place. But it would count in `word_count`, and as sharing a
last place whose words have faded away. It could end a long list of leaders, and would stop the
saved board from loading.

### Mentions
- **A mention is refused exactly when** its count is above 0 and it's dated after the cutoff. `add`
  then gives both times, and `add_all` gives just those positions, in order.
- **A refused `add` changes nothing.** A batch with refusals leaves the same totals, scores, latest
  time and landmark as one without the refused mentions. That holds however the cutoff moves.
- **Only `set_cutoff` changes the cutoff,** and it changes nothing else. No call moves the latest
  time past the cutoff.
- **A mention adds its weight to its own word's total, and to no other.** If it moves the landmark,
  every total is measured from the new one. `add_all` gives the same totals as a run of `add`s.
- **Arrival order changes no bit of a total,** if the mentions are all from one landmark period, or
  if none of them moves the landmark. Otherwise the last bits may differ.
- **The step that moves the landmark rewrites no word's total.** Each is converted when it's next
  used. That the whole call is quick is only measured.

### Scores
- **The true score is between the bounds,** after any mentions and merges, whatever bits were
  dropped. The proof works out the true score without the tables (roots.stet). The build checks each
  entry of the tables, by a check that's proved.
- **The bounds are as close as "Landmarks, and how close the bounds are" says,** for a word with up
  to 2^48 mentions.
- **A word scores exactly 0 if it was never mentioned,** and only then.
- **Neither bound of a score ever rises** without a new mention of its word, or a merge with a board
  that has it. That holds however much time passes, and however far the landmark moves.
- **No false leads.** `compare` and `Score.versus` say `:ahead` or `:behind` exactly when one of the
  two is certainly ahead.
- **`score`, `compare`, `leaders` and `places` fail exactly when** the time is before the latest
  mention.

### Leaders and places
- **The leaders are the words with the highest upper bounds,** in order, each once, and each with
  the score that `score` gives. No word that's lower down or left off is certainly ahead of a
  leader, though one that's too close to call may truly score more.
- **The list has `limit` words,** or `word_count()` if that's fewer. If it's shorter than `limit`,
  no mentioned word is missing.
- **`is_clear` is true exactly when** the leader's lower bound is above 0, and it's certainly ahead
  of every other word that isn't listed above it.
- **A word has a better place than another only if it's certainly ahead.** So it never has a worse
  place than one that truly scores less. The reverse doesn't hold: a word that's certainly ahead of
  another may still share its place, as "Places" explains.
- **A word's place is one more than the number of words that are certainly ahead of it,** unless
  it's too close to call against a word with a higher upper bound. Then its place may be better than
  that, but never worse.
- **Places are only shared where the bounds force it.** If some words are each certainly ahead of
  all the rest, then the rest are placed after all of them.
- **A word's true place is from `number` to `number + shared_by - 1`,** wherever the true scores are
  within their bounds. Its true place is one more than the number of words that truly score more.
- **Exactly `shared_by` of the board's words have that place.**
- **A word has no place if it was never mentioned,** and only then.
- **Neither a word's place nor how many share it depends on which other words you ask about,** and
  asking changes nothing.

### Merges
- **A merge adds each word's two totals exactly,** once both are measured from the later landmark.
  Either way round gives the same totals, and the later of the two latest times.
- **Splitting one period's mentions among boards and merging them changes no bit of a total.**
- **A refused merge changes nothing.** `HalfLivesDiffer` and `AfterCutoff` come exactly when
  "Merging" says, with those values. `TooLarge` comes only if some total would be past the limit,
  and a merge that succeeds takes none of the other board's words past it.

### Saving
The first three rules are for boards whose totals are within the format's limits.

- **What's saved loads,** with the same half-life, cutoff, latest time, word count and totals.
- **Boards that agree on those five save as the same bytes.**
- **A loaded board goes on as the saved one would.** Given the same later calls, the two refuse the
  same mentions, and keep the same totals and scores. That they refuse the same merges is only
  tested.
- **Loading refuses a saved board that's cut short, added to at the end or changed in one byte.**
  Any bytes that it accepts save back the same.

The rules that span several calls are in proofs/laws.stet, proofs/merge_laws.stet,
proofs/place_laws.stet and proofs/saving_laws.stet, and the rest are on `Board`, `Score` and
`Ledger.move_to`.

The proofs take the claims of Stet's own libraries as given, such as those of its sorts, its big
integers and its CRC.

## What's only tested
The tests check these, but nothing proves them:

- Valid calls don't panic. The tests go to the ends of time and the largest counts, through a
  million periods, and in test/millions.stet to five million words.
- A board stores no word that wasn't mentioned, even after a batch with refusals or a merge.
- No bytes make loading or reading panic. That's tried with forged ones, up to the format's limits.
- Loading gives the right one of its three errors, and the bytes are laid out as "The saved format"
  says. A sample of version 1 in saving.tests keeps later releases loading it.
- A loaded board lists the same leaders as the saved one, and refuses the same merges.
- Printing, `estimate` and `to_float` give the right numbers.
- The tables are right to their last bit. The proof only needs a part in 2^55.
- The first example prints what's shown, the daily job runs as shown, and runs of it that overlap
  all count (test/readme.sh).
- A small merge into a large board is quick, even if it moves the landmark (test/two_boards.stet).
- Places are quick when millions of words tie or have faded (test/places.stet).
- Every word's place takes at most four times as long as every word's score (test/every_place.stet).
- Places take at most five times as long on the day before a landmark (test/landmark_eve.sh).
- One very long word doesn't slow the work on the others, or a reading that has no use for it
  (test/long_word.stet).

The tests also compare the board bit for bit with a plain one (plain.tests), and its scores with a
256-bit power series (exact.tests). Other speeds and memory are only measured, by the programs in
bench/. That includes that a move takes the same time however many words there are.

To check it all yourself, run `stet prove` and then `stet test --scripts` in this folder.

## Speed
bench/year.stet runs a year of slang with a half-life of three days: 50 million mentions, of 3.9
million different words. On a server's Xeon with four cores, the package's calls take about 2.7 s:

| | |
|-|-|
| `add` or `add_all` | 35 ns a mention |
| `score` | 190 ns, mostly waiting for memory |
| The top 100 | 0.07 ms |
| Every word in order | 0.2 s, or 0.6 s on one core |

A short list of leaders takes tenths of a second if it ends in a tie of millions of words, as it may
when nearly all of them have faded away.

The places of a few hundred words take 0.3 s and about 50 MB, wherever they stand, and 0.04 s if
they're all near the top. Every word's place takes about as long as every word's score. That's on
one core, and exact ties don't slow it. On the day before a landmark it may take two or three times
as long. It does take about 7 s if millions of different scores all agree to ten digits, even for
the top word if they all share its place.

Saving that board takes 0.3 s and gives 83 MB, about half of what it takes in memory. Loading it
takes 0.9 s, and merging it into another about 1.5 s. A merge takes time only for the words that it
brings, except that it now and then grows the index or the list of spills, as `add` does. Saving and
merging both rank the words, which takes about 4 s more if millions tie and start alike.

A word takes about 40 bytes, or 48 plus its own bytes if it has more than 12. Each `Leader` that's
returned takes about 110, so ranking every word needs far more memory than the board does.

These details explain those figures:

- A word and its total share one 32-byte *cell*. A total that's too large for that *spills*, which
  takes about 60 bytes more, and is slower. On the day before a landmark, a count of 128 is enough.
  Every total that changes also spills once the landmark has moved about a million times, or 200,000
  if it jumps five periods or more at a time. A board that has had a spill takes up to 4 bytes more
  for each word.
- On a large board the last few mentions wait in a *backlog*, so that their memory is fetched
  together. Every reading includes them, which makes `word_count` take up to 32 lookups. A word of
  over 1,024 bytes never waits. So a long word doesn't slow a reading that neither asks about it nor
  returns it, unless that must tell two long words apart.
- The 1,000 to 2,000 highest words are tracked as *contenders*, so a shorter list of leaders looks
  only at them. A longer list, or one that ties with the words below them, looks at every word.
- Only listing, saving or merging thousands of words uses more than one core.

It's slowest when most mentions are of words that had faded away: test/millions.stet takes about
120 ns a mention. bench/odd.stet times other unusual loads. Build any of them as you would the demo.
A development build doesn't fetch memory ahead, so some of these times are several times as long.

## The saved format, version 1
Every later release will load this version. These numbers have their highest byte first, and the
times are microseconds since the start of 1970 (UTC), in two's complement.

| At | Bytes | What |
|-|-|-|
| 0 | 8 | The byte 0x89, `fading` and a line feed. Anything else is `:not_a_board`. |
| 8 | 4 | The version, which is 1. Any other is `:unknown_version`. Every other fault is `:damaged`. |
| 12 | 8 | How many bytes there are from byte 24 to the end |
| 20 | 4 | The CRC-32 of those bytes, as in gzip |
| 24 | 8 | The half-life in microseconds, from 1 to 2^60 |
| 32 | 8 | The cutoff, from -2^59 to 2^59 |
| 40 | 8 | The latest time, in the same range. It's -2^59 if there has been no mention. |
| 48 | 4 | How many words there are |
| 52 | | An entry for each word, and then nothing more |

An entry is the word's size in bytes, its UTF-8, the four 64-bit parts of its total's sum with the
highest first, and how much the total has dropped. Those six numbers are unsigned LEB128, in as few
bytes as they take. The sum and what was dropped are in units of 2^-64, measured from the last
landmark up to the latest time, as `total` gives them. The sum is below 2^255, what was dropped is
below 2^63, and they aren't both 0.

No word comes twice. The entries go from the lowest sum plus dropped to the highest, and equal ones
from the last spelling to the first, byte by byte. That's the opposite order to the leaders.
