// Picks the highest totals in one pass, without working out a score for each.
//
// Time scales every total by the same factor, so their order at the landmark is their order at any
// later time. They go by their upper bounds, because a word that's ahead of the next one is then
// ahead of all the rest. Ties go by spelling, so that arrival order has no say.

import ./backlog { Change }
import ./fixed { Fixed }
import ./ledger { Ledger }
import ./lexicon { Lexicon }

data Candidate { most: Fixed, number: Size }

// Returns the numbers of the `wanted` words with the highest totals, highest first, as they'll be
// after some changes. A word that changes is numbered by its place among them, plus the ledger's
// size.
internal fn highest_with(ledger: Ledger, changes: [Change], wanted: Size) -> List<Size> {
  require wanted > 0

  // A change only raises a total, so it can't bring any other word onto the list.
  numbers = highest(ledger, wanted)
  if changes.is_empty() { return numbers }

  var changed = Set.of(changes.filter_map(change => change.number)), merged = List<Size>(), done = 0
  order =
    changes.sorted_indexes((a, b) => (b.total.most(), a.word[..]) < (a.total.most(), b.word[..]))
  for i in order {
    most = changes[i].total.most()
    end = numbers.partition_point(number => {
      other = ledger.total_at(number).most()
      other > most
        or (other == most
          and ledger.words.spelling(ledger.words.cells[number].key()) < changes[i].word)
    })

    for number in numbers[done..end] {
      if not changed.has(u32(number)) { merged.push(number) }
    }

    merged.push(ledger.size() + i)
    done = end
  }

  for number in numbers[done..] {
    if not changed.has(u32(number)) { merged.push(number) }
  }

  merged.truncate(wanted)
  merged
}

fn highest(ledger: Ledger, wanted: Size) -> List<Size> {
  require wanted > 0

  contenders = ledger.contenders.numbers
  if wanted <= contenders.size < ledger.size() {
    // A word that's level with the bar could tie with one that isn't a contender.
    best = highest_of(ledger, wanted, contenders.size, i => contenders[i])
    if ledger.total_at(best[wanted - 1]).most() > ledger.contenders.bar { return best }
  }

  highest_of(ledger, wanted, ledger.size(), i => i)
}

// Looks only at `count` words, whose numbers `number_at` gives.
fn highest_of(
  ledger: Ledger,
  wanted: Size,
  count: Size,
  number_at: fn(Size) -> Size,
) -> List<Size> {
  require wanted > 0

  // Candidates collect until they're worth sorting, and the last to survive then sets the bar.
  words = ledger.words
  room = 2 * wanted + 64
  var kept = List<Candidate>(), bar: Candidate? = none

  // Newer words tend to score higher, so starting with them raises the bar sooner.
  for i in reverse 0..count {
    number = number_at(i)
    candidate = Candidate { most: ledger.total_at(number).most(), number }
    if bar is some(last) and not comes_before(candidate, last, words) { continue }

    kept.push(candidate)
    if kept.size == room {
      keep_highest(edit kept, wanted, words)
      bar = kept[wanted - 1]
    }
  }

  keep_highest(edit kept, wanted, words)
  kept.map(candidate => candidate.number)
}

fn keep_highest(edit candidates: List<Candidate>, wanted: Size, words: Lexicon) {
  candidates.sort_with((a, b) => comes_before(a, b, words))
  candidates.truncate(wanted)
}

inline fn comes_before(a: Candidate, b: Candidate, words: Lexicon) -> Bool {
  if a.most != b.most { return a.most > b.most }
  words.is_before(words.cells[a.number].key(), words.cells[b.number].key())
}
