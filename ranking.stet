// Picks the highest totals, without working out a score for each.
//
// Time scales every total by the same factor, so their order at the landmark is their order at any
// later time. They go by their upper bounds, because a word that's ahead of the next one is then
// ahead of all the rest. Ties go by spelling, so that arrival order has no say.

import parallel
import sorted/numbers { sort_u64s }
import ./backlog { Change }
import ./fixed { Fixed }
import ./key { Key }
import ./ledger { Ledger }
import ./lexicon { Lexicon }

// A word's number in the low bits, under as many of the bits that it's sorted by as there's room
// for. Sorting these as plain numbers leaves only a few runs that need a closer look.
type Ticket = u64

// Waking other threads takes about as long as making this many tickets.
const worth_threads = 8192

data Candidate { most: Fixed, key: Key, number: u32 }

// Returns the numbers of the `wanted` words with the highest totals, highest first, as they'll be
// after some changes. A word that changes is numbered by its place among them, plus the ledger's
// size.
internal fn highest_with(ledger: Ledger, changes: [Change], wanted: Size) -> List<u32> {
  require wanted > 0

  // A change only raises a total, so it can't bring any other word onto the list.
  numbers = highest(ledger, wanted)
  if changes.is_empty() { return numbers }

  order = changes.sorted_indexes((a, b) => {
    (b.total.most(), a.word[..]) < (a.total.most(), b.word[..])
  })

  // Each change goes in at its new place, and its word is left out at its old one.
  var moves = List<(Size, u32?)>()
  for i in order {
    place = count_before(numbers, ledger, changes[i].total.most(), changes[i].word)
    moves.push((place, u32(ledger.size() + i)))
  }

  for change in changes {
    number = change.number else continue
    place = count_before(numbers, ledger, ledger.total_at(number).most(), change.word)
    if place < numbers.size { moves.push((place, none)) }
  }

  moves.sort_by(move => move.0)
  var merged = List<u32>(), done: Size = 0
  merged.reserve_exact(numbers.size + changes.size)
  for (place, arrival) in moves {
    merged.extend(numbers[done..place])
    if arrival is some(number) { merged.push(number) }
    done = if arrival is none { place + 1 } else { place }
  }

  merged.extend(numbers[done..])
  merged.truncate(wanted)
  merged
}

// Returns how many words of a ranking come before one with this upper bound.
fn count_before(numbers: [u32], ledger: Ledger, most: Fixed, word: Str) -> Size {
  numbers.partition_point(number => {
    other = candidate(ledger, number)
    other.most > most or (other.most == most and ledger.words.spelling(other.key) < word)
  })
}

fn highest(ledger: Ledger, wanted: Size) -> List<u32> {
  require wanted > 0

  contenders = ledger.contenders.numbers
  if wanted <= contenders.size < ledger.size() {
    // A word that's level with the bar could tie with one that isn't a contender.
    best = highest_of(ledger, wanted, contenders.size, i => contenders[i])
    if ledger.total_at(best[wanted - 1]).most() > ledger.contenders.bar { return best }
  }

  highest_of(ledger, wanted, ledger.size(), i => u32(i))
}

// Looks only at `count` words, whose numbers `number_at` gives.
inline fn highest_of(
  ledger: Ledger,
  wanted: Size,
  count: Size,
  number_at: pure fn(Size) -> u32,
) -> List<u32> {
  require wanted > 0

  mask = (u64(1) << u64(ledger.size()).bit_width()) - 1

  // Tickets collect until they're worth sorting, and the last to survive then sets the bar.
  room = 2 * wanted + 64
  var kept = List<Ticket>()
  if count <= min(room, worth_threads) {
    kept = List.filled_by(count, i => ticket(ledger, number_at(i), mask))
  } else if count <= room {
    kept = parallel.filled_by(count, i => ticket(ledger, number_at(i), mask))
  } else {
    var bar = u64.max_value(), last: Candidate? = none

    // Newer words tend to score higher, so starting with them raises the bar sooner.
    for i in reverse 0..count {
      next = ticket(ledger, number_at(i), mask)
      if next > bar { continue }
      if (next | mask) == bar and last is some(other) {
        if not comes_before(candidate(ledger, number_at(i)), other, ledger.words) { continue }
      }

      kept.push(next)
      if kept.size == room {
        keep_highest(edit kept, wanted, ledger, mask)
        bar = kept[wanted - 1] | mask
        last = candidate(ledger, u32(kept[wanted - 1] & mask))
      }
    }
  }

  keep_highest(edit kept, wanted, ledger, mask)
  kept.map(next => u32(next & mask))
}

inline fn ticket(ledger: Ledger, number: u32, mask: u64) -> Ticket {
  (~ledger.total_at(number).most().grade() & ~mask) | u64(number)
}

fn keep_highest(edit tickets: List<Ticket>, wanted: Size, ledger: Ledger, mask: u64) {
  sort_u64s(edit tickets)
  for_each_run(edit tickets, wanted, mask, (edit run) => sort_close(edit run, ledger, mask))
  tickets.truncate(wanted)
}

// Visits each run of tickets that differ only in their numbers, if it starts before `limit`.
inline fn for_each_run(edit tickets: [Ticket], limit: Size, mask: u64, visit: fn(edit [Ticket])) {
  var start = 0
  while start < min(limit, tickets.size) {
    var end = start + 1
    while end < tickets.size and (tickets[end] ^ tickets[start]) <= mask { end += 1 }
    if end - start > 1 { visit(edit tickets[start..end]) }
    start = end
  }
}

// Sorts words whose totals are nearly the same. Often they're just the same, as when they've faded
// away, and then their first bytes settle most of the order.
fn sort_close(edit run: [Ticket], ledger: Ledger, mask: u64) {
  most = ledger.total_at(Int(run[0] & mask)).most()
  var by_spelling = List<Ticket>()
  for i, next in run {
    if run.get(i + 16) is some(later) { ledger.words.cells.prefetch(Int(later & mask)) }
    word = candidate(ledger, u32(next & mask))
    if word.most != most {
      sort_exactly(edit run, ledger, mask)
      return
    }

    by_spelling.push((ledger.words.first_bytes(word.key) & ~mask) | (next & mask))
  }

  sort_u64s(edit by_spelling)
  for_each_run(
    edit by_spelling,
    run.size,
    mask,
    (edit alike) => sort_exactly(edit alike, ledger, mask),
  )
  for i, next in by_spelling { run[i] = (run[i] & ~mask) | (next & mask) }
}

fn sort_exactly(edit run: [Ticket], ledger: Ledger, mask: u64) {
  var candidates = run.map(next => candidate(ledger, u32(next & mask)))
  candidates.sort_with((a, b) => comes_before(a, b, ledger.words))
  for i, sorted in candidates { run[i] = (run[i] & ~mask) | u64(sorted.number) }
}

inline fn candidate(ledger: Ledger, number: u32) -> Candidate {
  Candidate { most: ledger.total_at(number).most(), key: ledger.words.cells[number].key(), number }
}

inline fn comes_before(a: Candidate, b: Candidate, words: Lexicon) -> Bool {
  if a.most != b.most { a.most > b.most } else { words.is_before(a.key, b.key) }
}
