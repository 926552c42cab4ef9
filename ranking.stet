// Picks the highest totals in one pass, without working out a score for each.
//
// Time scales every total by the same factor, so their order at the landmark is their order at any
// later time. They go by their upper bounds, because a word that's ahead of the next one is then
// ahead of all the rest. Ties go by spelling, so that arrival order has no say.

import ./fixed { Fixed }
import ./lexicon { Lexicon }
import ./timeline { Period }
import ./total { Total }

data Candidate { most: Fixed, number: Size }

// Returns the numbers of the `wanted` words with the highest totals, highest first.
internal fn highest(totals: [Total], words: Lexicon, period: Period, wanted: Size) -> List<Size> {
  require wanted > 0

  // Candidates collect until they're worth sorting, and the last to survive then sets the bar.
  room = 2 * wanted + 64
  var kept = List<Candidate>(), bar: Candidate? = none

  // Newer words tend to score higher, so starting with them raises the bar sooner.
  for number, total in reverse totals {
    candidate = Candidate { most: total.moved_to(period).most(), number }
    if bar is some(last) and not comes_before(candidate, last, words) { continue }

    kept.push(candidate)
    if kept.size == room {
      keep_highest(edit kept, wanted, words)
      bar = kept[wanted - 1]
    }
  }

  keep_highest(edit kept, wanted, words)
  kept.map(candidate => candidate.number)
}

fn keep_highest(edit candidates: List<Candidate>, wanted: Size, words: Lexicon) {
  candidates.sort_with((a, b) => comes_before(a, b, words))
  candidates.truncate(wanted)
}

inline fn comes_before(a: Candidate, b: Candidate, words: Lexicon) -> Bool {
  if a.most != b.most { return a.most > b.most }
  words.spelling(a.number) < words.spelling(b.number)
}
