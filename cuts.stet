// Ranks the words whose totals reach a bar, which is what places are read from.
//
// They go by their upper bounds, as the leaders do. But words that tie share a place, so they're
// left in any order, which is far quicker if millions tie.

part proofs/cuts

import ./field { Field }
import ./fixed { Fixed }
import ./ledger { is_listed }
import ./tickets {
  Order, Ticket, are_comparable, compares, is_in_order_up_to, is_mask, joins, mask_for, number_in,
  numbers_in, rank_in, ranks_suit, sort_tickets, ticket_for, word_number,
}

// The words whose upper bounds reach a bar, and how near they come to the others.
internal data Cut {
  bar: Fixed,
  tickets: List<Ticket>,

  // The lowest of their sums.
  least: Fixed,

  // None of the others has a higher upper bound than this.
  next: Fixed,
}

// Returns the cut at a bar. A bar of 0 is raised by a unit, which any word that was mentioned
// reaches.
internal simd fn cut_at(field: Field, wanted: Fixed) -> Cut {
  claim result.bar.units() == max(wanted.units(), 1)
  claim has_tickets_of(result, field) and has_edges_of(result, field)

  bar = max(wanted, Fixed { word0: 1 })
  mask = mask_for(u32(field.number_count()))
  changed = field.old_numbers()
  var tickets = List<Ticket>(), least = Fixed {}, next = Fixed {}
  for number in 0..u32(field.number_count()) {
    invariant lists_reaching(numbers_in(tickets, mask), bar.units(), number, field)
    invariant every made in tickets { has_ticket(made, mask, field) }
    invariant every listed in numbers_in(tickets, mask) { field.has_most(listed) }
    invariant has_next(next.units(), bar.units(), number, field)
    invariant has_least(least.units(), bar.units(), number, field)

    field.ledger.spills.prefetch(Int(number) + 16)
    total = field.total_at(number)
    most = total.most()
    prove reaches(number, bar.units(), field) == (most >= bar and not changed.has(number))
    proof joins(~most.grade(), number, mask)
    if most <= next { continue }
    if most < bar {
      next = most
    } else if not changed.has(number) {
      if tickets.is_empty() or total.sum < least { least = total.sum }
      tickets.push(ticket_for(number, most, mask))
    }
  }

  Cut { bar, tickets, least, next }
}

// Returns the numbers of a cut's words, highest first.
internal fn down_to(field: Field, take cut: Cut) -> List<u32> {
  spec bar = (old cut).bar.units()

  proved require has_tickets_of(cut, field)
  claim has_down_to(result, bar, field)

  mask = mask_for(u32(field.number_count()))
  var tickets = take cut.tickets
  spec unsorted = tickets
  proof tickets_are_coarse(tickets, mask, field)
  sort_tickets(edit tickets, tickets.size, CutOrder { field }, mask)
  numbers = tickets.map(next => word_number(next, mask))
  prove numbers == numbers_in(tickets, mask)
  proof permutation_distinct(numbers, numbers_in(unsorted, mask), number => number)
  numbers
}

data CutOrder { field: read Field }

CutOrder is Order {
  spec fn is_above(self, a: u32, b: u32) -> Bool { @field.most(a) > @field.most(b) }
  spec fn can_compare(self, number: u32) -> Bool { @field.has_most(number) }
  fn sort_run(self, edit run: [Ticket], mask: u64) { sort_by_total(edit run, mask, @field) }
}

fn sort_by_total(edit run: [Ticket], mask: u64, field: Field) {
  proved require are_comparable(run, CutOrder { field }, mask)
  claim is_permutation(run, old run) and is_in_order_up_to(run.size, run, CutOrder { field }, mask)

  if are_level(run, mask, field) { return }
  run.sort_with((a, b) => is_higher(a, b, mask, field))
}

// Says whether the words all tie, which is quicker to check than to sort them.
simd fn are_level(run: [Ticket], mask: u64, field: Field) -> Bool {
  claim if result {
    every next in run {
      field.most(number_in(next, mask)) == field.most(number_in(run[0], mask))
    }
  }

  first = field.most_at(word_number(run[0], mask))
  for at, next in run {
    field.ledger.prefetch_ahead(steps => run.get(at + steps).map(later => word_number(later, mask)))
    if field.most_at(word_number(next, mask)) != first { return false }
  }

  true
}

inline fn is_higher(a: Ticket, b: Ticket, mask: u64, field: Field) -> Bool {
  claim result == (field.most(number_in(a, mask)) > field.most(number_in(b, mask)))

  field.most_at(word_number(a, mask)) > field.most_at(word_number(b, mask))
}
