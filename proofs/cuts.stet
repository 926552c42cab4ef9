// A ranking down to a bar has each word that reaches it, once, and none after a lower one.

part of cuts

// The words before `end` are no lower than any that come after them.
internal spec fn descends_to(end: Int, numbers: [u32], field: Field) -> Bool {
  every later in 0..numbers.size {
    every earlier in 0..min(later, end) {
      field.most(numbers[earlier]) >= field.most(numbers[later])
    }
  }
}

internal spec fn reaches(number: Int, bar: Int, field: Field) -> Bool {
  opaque
  field.has(number) and field.most(number) >= bar
}

// These are the words that reach the bar, among those that are numbered below `end`.
spec fn lists_reaching(numbers: [u32], bar: Int, end: Int, field: Field) -> Bool {
  numbers.all_distinct(number => number)
    and (every number in numbers { number < end and reaches(number, bar, field) })
    and every number in 0..end {
      is_listed(numbers, number) or not reaches(number, bar, field)
    }
}

internal spec fn has_down_to(numbers: [u32], bar: Int, field: Field) -> Bool {
  lists_reaching(numbers, bar, field.size(), field) and descends_to(numbers.size, numbers, field)
}

// The cut has a ticket for each word that reaches its bar.
internal spec fn has_tickets_of(cut: Cut, field: Field) -> Bool {
  opaque
  if field.size() > u32.max_value() { return false }
  mask = mask_for(u32(field.size()))
  lists_reaching(numbers_in(cut.tickets, mask), cut.bar.units(), field.size(), field)
    and (every next in cut.tickets { has_ticket(next, mask, field) })
    and every number in numbers_in(cut.tickets, mask) { field.has_most(number) }
}

internal spec fn has_edges_of(cut: Cut, field: Field) -> Bool {
  has_next(cut.next.units(), cut.bar.units(), field.size(), field)
    and has_least(cut.least.units(), cut.bar.units(), field.size(), field)
}

// Of the words that are numbered below `end`, none is between `next` and the bar.
spec fn has_next(next: Int, bar: Int, end: Int, field: Field) -> Bool {
  next < bar and every number in 0..end { field.most(number) <= next or field.most(number) >= bar }
}

// This is the lowest sum of those that reach the bar, if any do.
spec fn has_least(least: Int, bar: Int, end: Int, field: Field) -> Bool {
  (every number in 0..end {
    not reaches(number, bar, field) or field.units(number).least >= least
  })
    and ((every number in 0..end { not reaches(number, bar, field) }) or any number in 0..end {
      reaches(number, bar, field) and field.units(number).least == least
    })
}

spec fn has_ticket(next: Ticket, mask: u64, field: Field) -> Bool {
  opaque
  any most: Fixed {
    most.units() == field.most(number_in(next, mask))
      and rank_in(next, mask) == rank_in(~most.grade(), mask)
  }
}

proof fn orders_tickets(a: Ticket, b: Ticket, mask: u64, field: Field) {
  is_ordered = rank_in(a, mask) >= rank_in(b, mask)
    or field.most(number_in(a, mask)) >= field.most(number_in(b, mask))

  require is_mask(mask), has_ticket(a, mask, field), has_ticket(b, mask, field)

  claim is_ordered

  prove every first: Fixed {
    every second: Fixed {
      if first.units() == field.most(number_in(a, mask))
          and rank_in(a, mask) == rank_in(~first.grade(), mask)
          and second.units() == field.most(number_in(b, mask))
          and rank_in(b, mask) == rank_in(~second.grade(), mask) {
        is_ordered
      }
    }
  } by {
    fixed.grades_keep_order(first, second)
    compares(~second.grade(), ~first.grade(), mask)
  }
}

// Each word is no lower than those in the later runs.
spec fn descends_by_runs(numbers: [u32], tickets: [Ticket], mask: u64, field: Field) -> Bool {
  numbers.size == tickets.size and every later in 0..numbers.size {
    every earlier in 0..later {
      rank_in(tickets[earlier], mask) == rank_in(tickets[later], mask)
        or field.most(numbers[earlier]) >= field.most(numbers[later])
    }
  }
}

// The runs before `end` have been put in order.
spec fn has_sorted_runs(
  end: Int,
  numbers: [u32],
  tickets: [Ticket],
  mask: u64,
  field: Field,
) -> Bool {
  opaque

  claim if result { numbers.size == tickets.size }

  is_permutation(numbers, numbers_in(tickets, mask))
    and has_rising_ranks(tickets, mask)
    and descends_by_runs(numbers, tickets, mask, field)
    and descends_to(end, numbers, field)
    and (not (0 < end < tickets.size)
      or rank_in(tickets[end - 1], mask) != rank_in(tickets[end], mask))
}

proof fn starts_runs(tickets: [Ticket], unsorted: [Ticket], mask: u64, field: Field) {
  require is_mask(mask), is_permutation(tickets, unsorted)
  require every next in unsorted { has_ticket(next, mask, field) }
  require every i in 1..tickets.size { tickets[i - 1] <= tickets[i] }
  claim has_sorted_runs(0, numbers_in(tickets, mask), tickets, mask, field)

  prove has_rising_ranks(tickets, mask)
  prove every later in 0..tickets.size {
    every earlier in 0..later {
      rank_in(tickets[earlier], mask) == rank_in(tickets[later], mask)
        or field.most(number_in(tickets[earlier], mask))
          >= field.most(number_in(tickets[later], mask))
    }
  } by {
    orders_tickets(tickets[earlier], tickets[later], mask, field)
  }
}

proof fn sorts_next_run(
  start: Int,
  end: Int,
  numbers: [u32],
  before: [u32],
  tickets: [Ticket],
  mask: u64,
  field: Field,
) {
  require 0 <= start < end <= numbers.size, numbers.size == before.size
  require has_sorted_runs(start, before, tickets, mask, field), is_run(tickets[start..end], mask)
  require end == tickets.size or rank_in(tickets[end], mask) != rank_in(tickets[start], mask)
  require numbers[..start] == before[..start], numbers[end..] == before[end..]
  require is_permutation(numbers[start..end], before[start..end])
  require descends_to(end - start, numbers[start..end], field)
  claim has_sorted_runs(end, numbers, tickets, mask, field)

  prove every i in 0..numbers.size {
    (rank_in(tickets[i], mask) == rank_in(tickets[start], mask)) == (start <= i < end)
  }

  prove every i in 0..numbers.size { start <= i < end or numbers[i] == before[i] }
  prove every i in start..end {
    every k in 0..start { field.most(before[k]) >= field.most(numbers[i]) }
  }

  prove every i in start..end {
    every k in end..numbers.size { field.most(numbers[i]) >= field.most(before[k]) }
  }
}

proof fn ends_runs(
  numbers: [u32],
  tickets: [Ticket],
  unsorted: [Ticket],
  bar: Int,
  mask: u64,
  field: Field,
) {
  listed = numbers_in(unsorted, mask)

  require has_sorted_runs(tickets.size, numbers, tickets, mask, field),
    is_permutation(tickets, unsorted)
  require lists_reaching(listed, bar, field.size(), field)

  claim has_down_to(numbers, bar, field)

  permutation_map(tickets, unsorted, next => number_in(next, mask))
  permutation_distinct(numbers, listed, number => number)
}
