// Picks the words with the highest totals, without working out a score for each. The leaders are
// listed in this order, and a saved board in its reverse.
//
// Time scales every total by the same factor, so their order at the landmark is their order at any
// later time. They go by their upper bounds, because a word that's ahead of the next one is then
// ahead of all the rest. Ties go by spelling, so that arrival order has no say.

part sorting, proofs/sifting, proofs/sorting

import parallel
import ./field { Field }
import ./fixed { Fixed }
import ./folding
import ./key { Key, is_word, leading, leading_keeps_order }
import ./ledger { Ledger }
import ./standings { accounts_for, is_above, is_ranked, is_top, standing_of }
import ./tickets {
  Order, Ticket, compares, is_in_order_up_to, is_mask, is_run, joins, mask_for, number_in,
  numbers_in, rank_in, renumbers, sort_tickets, splits, ticket_for,
}

// Waking other threads takes about as long as making this many tickets.
const worth_threads = 8192

// Returns the numbers of the `wanted` words with the highest totals, highest first.
internal fn highest(field: Field, wanted: Size) -> List<u32> {
  require wanted > 0
  proved require field.ledger.has_every_contender()
  claim field.has_top(result, wanted)

  // A change only raises a total, so it can't bring any other word onto the list.
  numbers = highest_stored(field.ledger, wanted)
  if field.changes.is_empty() { numbers } else { folding.fold_in(numbers, field, wanted) }
}

// Returns the numbers of the `wanted` highest words in the ledger, highest first.
fn highest_stored(ledger: Ledger, wanted: Size) -> List<u32> {
  require wanted > 0
  proved require ledger.has_every_contender()
  claim is_top(result, wanted, ledger)
  claim every number in 0..ledger.size() { accounts_for(result, wanted, number, ledger) }

  contenders = ledger.contenders.numbers
  if wanted <= contenders.size < ledger.size() {
    // A word that's level with the bar could tie with one that isn't a contender.
    best = highest_of(ledger, wanted, :contenders)
    if ledger.total_at(best[wanted - 1]).most() > ledger.contenders.bar {
      proof contenders_are_enough(best, wanted, ledger)
      return best
    }
  }

  highest_of(ledger, wanted, :everyone)
}

// The words to look at.
type Pool = contenders | everyone

inline fn Pool.size(self, ledger: Ledger) -> Size {
  if self is :contenders { ledger.contenders.numbers.size } else { ledger.size() }
}

inline fn Pool.number_at(self, i: Size, ledger: Ledger) -> u32 {
  claim result == @number(i, ledger)

  if self is :contenders { ledger.contenders.numbers[i] } else { u32(i) }
}

inline fn highest_of(ledger: Ledger, wanted: Size, pool: Pool) -> List<u32> {
  require wanted > 0
  proved require ledger.has_every_contender()
  claim is_top(result, wanted, ledger)
  claim every i in 0..pool.size(ledger) {
    accounts_for(result, wanted, pool.number(i, ledger), ledger)
  }

  count = pool.size(ledger)
  mask = mask_for(u32(ledger.size()))
  proof pool.has_no_repeats(ledger)

  // Tickets collect until they're worth sorting, and the last to survive then sets the bar.
  room = 2 * wanted + 64
  var kept = if count <= min(room, worth_threads) {
    List.filled_by(count, i => ticket(ledger, pool.number_at(i, ledger), mask))
  } else if count <= room {
    parallel.filled_by(count, i => ticket(ledger, pool.number_at(i, ledger), mask))
  } else {
    sift(ledger, wanted, pool, room, mask)
  }

  prove every i in 0..count {
    survives_or_loses(pool.number(i, ledger), kept, wanted, ledger, mask)
  }

  keep_highest(edit kept, wanted, ledger, mask)
  kept.map(next => u32(next & mask))
}

// Returns fewer than `room` tickets, among which are those of the `wanted` highest words.
inline fn sift(ledger: Ledger, wanted: Size, pool: Pool, room: Int, mask: u64) -> List<Ticket> {
  proved require 0 < wanted <= room, is_mask_for(mask, ledger), pool.is_distinct(ledger)
  claim are_tickets(result, ledger, mask)
  claim every i in 0..pool.size(ledger) {
    survives_or_loses(pool.number(i, ledger), result, wanted, ledger, mask)
  }

  var kept = List<Ticket>(), bar = u64.max_value(), last: Candidate? = none

  // Newer words tend to score higher, so starting with them raises the bar sooner.
  for i in reverse 0..pool.size(ledger) {
    invariant every k in 0..i { not has_number(kept, pool.number(k, ledger), mask) }
    invariant if last is some(other) {
      other.is_in(ledger)
        and kept.size >= wanted
        and is_bar_of(bar, other.number, ledger, mask)
        and every next in kept { not is_above(other.number, number_in(next, mask), ledger) }
    } else {
      bar == u64.max_value()
    }

    invariant every k in i..pool.size(ledger) {
      has_number(kept, pool.number(k, ledger), mask)
        or (last is some(other) and is_above(other.number, pool.number(k, ledger), ledger))
    }

    number = pool.number_at(i, ledger)
    next = ticket(ledger, number, mask)
    proof if last is some(other) {
      meets_bar(next, bar, other.number, ledger, mask)
      breaks_ties(number, other.number, ledger)
    }

    if next > bar { continue }
    if (next | mask) == bar and last is some(other) {
      if comes_before(other, candidate(ledger, number), ledger) { continue }
    }

    kept.push(next)
    if kept.size == room {
      keep_highest(edit kept, wanted, ledger, mask)
      bar = kept[wanted - 1] | mask
      last = candidate(ledger, u32(kept[wanted - 1] & mask))
      prove is_bar_of(bar, number_in(kept[wanted - 1], mask), ledger, mask)
      prove every k in 0..wanted - 1 {
        is_above(numbers_in(kept, mask)[k], numbers_in(kept, mask)[wanted - 1], ledger)
      }
    }
  }

  kept
}
