// Sorts the tickets of a ledger's words by their upper bounds, and those that tie by spelling.

part of ranking

data Candidate { most: Fixed, key: Key, number: u32 }

// These are the same order. They differ in how they sort a run.
data CloseOrder { ledger: read Ledger }
data ExactOrder { ledger: read Ledger }

CloseOrder is Order {
  spec fn is_above(self, a: u32, b: u32) -> Bool { standings.is_above(a, b, @ledger) }
  fn sort_run(self, edit run: [Ticket], mask: u64) { sort_close(edit run, @ledger, mask) }
}

ExactOrder is Order {
  spec fn is_above(self, a: u32, b: u32) -> Bool { standings.is_above(a, b, @ledger) }
  fn sort_run(self, edit run: [Ticket], mask: u64) { sort_exactly(edit run, @ledger, mask) }
}

inline fn ticket(ledger: Ledger, number: u32, mask: u64) -> Ticket {
  claim if is_mask_for(mask, ledger) {
    is_ticket(result, ledger, mask) and number_in(result, mask) == number
  }

  most = ledger.total_at(number).most()
  next = ticket_for(number, most, mask)
  proof if is_mask_for(mask, ledger) {
    joins(~most.grade(), number, mask)
    prove is_graded(next, most, ledger, mask)
  }

  next
}

fn keep_highest(edit tickets: List<Ticket>, wanted: Size, ledger: Ledger, mask: u64) {
  spec before = old tickets

  proved require wanted > 0, is_mask_for(mask, ledger), are_tickets(tickets, ledger, mask)
  claim tickets.size == min(wanted, before.size) and every next in tickets { before.has(next) }
  claim are_tickets(tickets, ledger, mask) and is_ranked(numbers_in(tickets, mask), ledger)
  claim every next in before {
    tickets.has(next)
      or (tickets.size == wanted
        and is_above(number_in(tickets[wanted - 1], mask), number_in(next, mask), ledger))
  }

  proof tickets_are_coarse(tickets, ledger, mask)
  sort_tickets(edit tickets, wanted, CloseOrder { ledger }, mask)
  proof keeps_first(wanted, tickets, before, ledger, mask)
  tickets.truncate(wanted)
}

// Sorts words whose totals are nearly the same. Often they're just the same, as when they've faded
// away, and then their first bytes settle most of the order.
fn sort_close(edit run: [Ticket], ledger: Ledger, mask: u64) {
  spec before = old run

  proved require is_mask(mask), is_run(run, mask)
  claim is_permutation(run, before) and is_in_order(run, ledger, mask)

  most = ledger.total_at(Int(run[0] & mask)).most()
  var by_spelling = List<Ticket>()
  for i, next in run {
    invariant run == before and by_spelling.size == i
    invariant every k in 0..i {
      number_in(by_spelling[k], mask) == number_in(run[k], mask)
        and is_spelled(by_spelling[k], most, ledger, mask)
    }

    if run.get(i + 16) is some(later) { ledger.words.cells.prefetch(Int(later & mask)) }
    word = candidate(ledger, u32(next & mask))
    if word.most != most {
      sort_exactly(edit run, ledger, mask)
      return
    }

    first_bytes = ledger.words.first_bytes(word.key)
    proof joins(first_bytes, next & mask, mask)
    by_spelling.push((first_bytes & ~mask) | (next & mask))
  }

  spec unsorted = by_spelling
  proof spellings_are_coarse(unsorted, most, ledger, mask)
  sort_tickets(edit by_spelling, by_spelling.size, ExactOrder { ledger }, mask)
  for i, next in by_spelling {
    invariant every k in 0..i {
      number_in(run[k], mask) == number_in(by_spelling[k], mask)
        and rank_in(run[k], mask) == rank_in(before[k], mask)
    }

    proof joins(run[i], next & mask, mask)
    run[i] = (run[i] & ~mask) | (next & mask)
  }

  prove numbers_in(run, mask) == numbers_in(by_spelling, mask)
  prove numbers_in(unsorted, mask) == numbers_in(before, mask)
  proof renumbers(run, before, mask)
}

fn sort_exactly(edit run: [Ticket], ledger: Ledger, mask: u64) {
  spec before = old run

  proved require is_mask(mask), is_run(run, mask)
  claim is_permutation(run, before) and is_in_order(run, ledger, mask)

  var candidates = run.map(next => candidate(ledger, u32(next & mask)))
  spec unsorted = candidates
  prove unsorted.map(next => next.number) == numbers_in(before, mask)
  sort_candidates(edit candidates, ledger)
  for i, sorted in candidates {
    invariant every k in 0..i {
      number_in(run[k], mask) == candidates[k].number
        and rank_in(run[k], mask) == rank_in(before[k], mask)
    }

    proof joins(run[i], sorted.number, mask)
    run[i] = (run[i] & ~mask) | u64(sorted.number)
  }

  prove numbers_in(run, mask) == candidates.map(next => next.number)
  proof renumbers(run, before, mask)
}

inline fn sort_candidates(edit candidates: [Candidate], ledger: Ledger) {
  spec before = old candidates

  proved require every next in candidates { next.is_in(ledger) }
  claim is_permutation(candidates, before) and candidates.size == before.size
  claim every next in candidates { next.number < ledger.size() }
  claim every later in 0..candidates.size {
    every earlier in 0..later {
      not is_above(candidates[later].number, candidates[earlier].number, ledger)
    }
  }

  prove every a in before {
    every b in before {
      comes_before(a, b, ledger) == is_above(a.number, b.number, ledger)
    }
  } by {
    ledger.words.can_compare(a.key, b.key)
  }

  prove every a in before {
    every b in before { comes_before(a, b, ledger) returns _ }
  } by {
    ledger.words.can_compare(a.key, b.key)
  }

  prove is_strict_weak_order(before, (a, b) => comes_before(a, b, ledger))
  candidates.sort_with((a, b) => comes_before(a, b, ledger))
  prove every next in candidates { before.has(next) }
  prove candidates.sorted((a, b) => comes_before(a, b, ledger))
}

inline fn candidate(ledger: Ledger, number: u32) -> Candidate {
  claim result.number == number and result.is_in(ledger)

  most = ledger.total_at(number).most()
  Candidate { most, key: ledger.words.cells[number].key(), number }
}

inline fn comes_before(a: Candidate, b: Candidate, ledger: Ledger) -> Bool {
  claim if a.is_in(ledger) and b.is_in(ledger) { result == is_above(a.number, b.number, ledger) }

  if a.most != b.most { a.most > b.most } else { ledger.words.is_before(a.key, b.key) }
}
