// Ranks the words whose totals reach a bar, which is what places are read from.
//
// They go by their upper bounds, as the leaders do. But words that tie share a place, so they're
// left in any order, which is far quicker if millions tie.

part proofs/cuts

import sorted/numbers { sort_u64s }
import ./field { Field }
import ./fixed { Fixed }
import ./ledger { is_listed }
import ./tickets {
  Ticket, compares, end_of_run, has_rising_ranks, is_mask, is_run, joins, mask_for, number_in,
  numbers_in, rank_in, ticket_for,
}

// The words whose upper bounds reach a bar, and how near they come to the others.
internal data Cut {
  bar: Fixed,
  tickets: List<Ticket>,

  // The lowest of their sums.
  least: Fixed,

  // None of the others has a higher upper bound than this.
  next: Fixed,
}

// Returns the cut at a bar. A bar of 0 is raised by a unit, which any word that was mentioned
// reaches.
internal simd fn cut_at(field: Field, wanted: Fixed) -> Cut {
  claim result.bar.units() == max(wanted.units(), 1)
  claim has_tickets_of(result, field) and has_edges_of(result, field)

  bar = max(wanted, Fixed { word0: 1 })
  mask = mask_for(u32(field.size()))
  changed = field.old_numbers()
  var tickets = List<Ticket>(), least = Fixed {}, next = Fixed {}
  for number in 0..u32(field.size()) {
    invariant lists_reaching(numbers_in(tickets, mask), bar.units(), number, field)
    invariant every made in tickets { has_ticket(made, mask, field) }
    invariant every listed in numbers_in(tickets, mask) { field.has_most(listed) }
    invariant has_next(next.units(), bar.units(), number, field)
    invariant has_least(least.units(), bar.units(), number, field)

    field.ledger.spills.prefetch(Int(number) + 16)
    total = field.total_at(number)
    most = total.most()
    prove reaches(number, bar.units(), field) == (most >= bar and not changed.has(number))
    proof joins(~most.grade(), number, mask)
    if most <= next { continue }
    if most < bar {
      next = most
    } else if not changed.has(number) {
      if tickets.is_empty() or total.sum < least { least = total.sum }
      tickets.push(ticket_for(number, most, mask))
    }
  }

  Cut { bar, tickets, least, next }
}

// Returns the numbers of a cut's words, highest first.
internal fn down_to(field: Field, take cut: Cut) -> List<u32> {
  spec bar = (old cut).bar.units()

  proved require has_tickets_of(cut, field)
  claim has_down_to(result, bar, field)

  mask = mask_for(u32(field.size()))
  var tickets = take cut.tickets
  spec unsorted = tickets
  sort_u64s(edit tickets)
  proof starts_runs(tickets, unsorted, mask, field)

  var numbers = tickets.map(next => u32(next & mask)), start: Size = 0
  prove numbers == numbers_in(tickets, mask)
  while start < tickets.size {
    invariant start <= tickets.size and has_sorted_runs(start, numbers, tickets, mask, field)
    invariant every number in numbers { field.has_most(number) }

    spec earlier = numbers
    end = end_of_run(tickets, start, mask)
    if end - start > 1 { sort_by_total(edit numbers[start..end], field) }
    proof sorts_next_run(start, end, numbers, earlier, tickets, mask, field)
    start = end
  }

  proof ends_runs(numbers, tickets, unsorted, bar, mask, field)
  numbers
}

fn sort_by_total(edit numbers: [u32], field: Field) {
  proved require every number in numbers { field.has_most(number) }
  claim is_permutation(numbers, old numbers) and descends_to(numbers.size, numbers, field)

  if are_level(numbers, field) { return }
  numbers.sort_with((a, b) => is_higher(a, b, field))
  prove numbers.sorted((a, b) => is_higher(a, b, field))
}

// Says whether the words all tie, which is quicker to check than to sort them.
simd fn are_level(numbers: [u32], field: Field) -> Bool {
  claim if result {
    every number in numbers { field.most(number) == field.most(numbers[0]) }
  }

  first = field.most_at(numbers[0])
  for at, number in numbers {
    field.ledger.prefetch_after(at, numbers)
    if field.most_at(number) != first { return false }
  }

  true
}

inline fn is_higher(a: u32, b: u32, field: Field) -> Bool {
  claim result == (field.most(a) > field.most(b))

  field.most_at(a) > field.most_at(b)
}
