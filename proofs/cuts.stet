// A ranking down to a bar has each word that reaches it, once, and none after a lower one.

part of cuts

// No word is lower than one that comes after it.
spec fn descends(numbers: [u32], field: Field) -> Bool {
  every later in 0..numbers.size {
    every earlier in 0..later { field.most(numbers[earlier]) >= field.most(numbers[later]) }
  }
}

internal spec fn reaches(number: Int, bar: Int, field: Field) -> Bool {
  opaque
  field.has(number) and field.most(number) >= bar
}

// These are the words that reach the bar, among those that are numbered below `end`.
spec fn lists_reaching(numbers: [u32], bar: Int, end: Int, field: Field) -> Bool {
  numbers.all_distinct(number => number)
    and (every number in numbers { number < end and reaches(number, bar, field) })
    and every number in 0..end {
      is_listed(numbers, number) or not reaches(number, bar, field)
    }
}

internal spec fn has_down_to(numbers: [u32], bar: Int, field: Field) -> Bool {
  lists_reaching(numbers, bar, field.size(), field) and descends(numbers, field)
}

// The cut has a ticket for each word that reaches its bar.
internal spec fn has_tickets_of(cut: Cut, field: Field) -> Bool {
  opaque
  if field.size() > u32.max_value() { return false }
  mask = mask_for(u32(field.size()))
  lists_reaching(numbers_in(cut.tickets, mask), cut.bar.units(), field.size(), field)
    and (every next in cut.tickets { has_ticket(next, mask, field) })
    and every number in numbers_in(cut.tickets, mask) { field.has_most(number) }
}

internal spec fn has_edges_of(cut: Cut, field: Field) -> Bool {
  has_next(cut.next.units(), cut.bar.units(), field.size(), field)
    and has_least(cut.least.units(), cut.bar.units(), field.size(), field)
}

// Of the words that are numbered below `end`, none is between `next` and the bar.
spec fn has_next(next: Int, bar: Int, end: Int, field: Field) -> Bool {
  next < bar and every number in 0..end { field.most(number) <= next or field.most(number) >= bar }
}

// This is the lowest sum of those that reach the bar, if any do.
spec fn has_least(least: Int, bar: Int, end: Int, field: Field) -> Bool {
  (every number in 0..end {
    not reaches(number, bar, field) or field.units(number).least >= least
  })
    and ((every number in 0..end { not reaches(number, bar, field) }) or any number in 0..end {
      reaches(number, bar, field) and field.units(number).least == least
    })
}

spec fn has_ticket(next: Ticket, mask: u64, field: Field) -> Bool {
  opaque
  any most: Fixed {
    most.units() == field.most(number_in(next, mask))
      and rank_in(next, mask) == rank_in(~most.grade(), mask)
  }
}

proof fn orders_tickets(a: Ticket, b: Ticket, mask: u64, field: Field) {
  is_ordered = rank_in(a, mask) >= rank_in(b, mask)
    or field.most(number_in(a, mask)) >= field.most(number_in(b, mask))

  require is_mask(mask), has_ticket(a, mask, field), has_ticket(b, mask, field)

  claim is_ordered

  prove every first: Fixed {
    every second: Fixed {
      if first.units() == field.most(number_in(a, mask))
          and rank_in(a, mask) == rank_in(~first.grade(), mask)
          and second.units() == field.most(number_in(b, mask))
          and rank_in(b, mask) == rank_in(~second.grade(), mask) {
        is_ordered
      }
    }
  } by {
    fixed.grades_keep_order(first, second)
    compares(~second.grade(), ~first.grade(), mask)
  }
}

proof fn tickets_are_coarse(tickets: [Ticket], mask: u64, field: Field) {
  require is_mask(mask), every next in tickets { has_ticket(next, mask, field) }
  claim every a in tickets {
    every b in tickets { ranks_suit(a, b, CutOrder { field }, mask) }
  } by {
    orders_tickets(a, b, mask, field)
  }
}
