// A ranking down to a bar has each word that reaches it, once, and none after a lower one.

part of ranking

internal spec fn Field.most(self, number: Int) -> Int {
  opaque
  @units(number).most
}

// The words before `end` are no lower than any that come after them.
internal spec fn Field.descends_to(self, end: Int, numbers: [u32]) -> Bool {
  every later in 0..numbers.size {
    every earlier in 0..min(later, end) { @most(numbers[earlier]) >= @most(numbers[later]) }
  }
}

internal spec fn Field.reaches(self, number: Int, bar: Int) -> Bool {
  opaque
  @has(number) and @most(number) >= bar
}

// These are the words that reach the bar, among those that are numbered below `end`.
spec fn Field.lists_reaching(self, numbers: [u32], bar: Int, end: Int) -> Bool {
  numbers.all_distinct(number => number)
    and (every number in numbers { number < end and @reaches(number, bar) })
    and every number in 0..end { is_listed(numbers, number) or not @reaches(number, bar) }
}

internal spec fn Field.has_down_to(self, numbers: [u32], bar: Int) -> Bool {
  @lists_reaching(numbers, bar, @size()) and @descends_to(numbers.size, numbers)
}

internal spec fn Field.size(self) -> Int { @ledger.size() + @changes.size }

// The cut has a ticket for each word that reaches its bar.
internal spec fn Field.has_tickets_of(self, cut: Cut) -> Bool {
  opaque
  if @size() > u32.max_value() { return false }
  mask = mask_for(u32(@size()))
  @lists_reaching(numbers_in(cut.tickets, mask), cut.bar.units(), @size())
    and (every next in cut.tickets { @has_ticket(next, mask) })
    and every number in numbers_in(cut.tickets, mask) { has_most(number, @ledger, @changes) }
}

internal spec fn Field.has_edges_of(self, cut: Cut) -> Bool {
  @has_next(cut.next.units(), cut.bar.units(), @size())
    and @has_least(cut.least.units(), cut.bar.units(), @size())
}

// Of the words that are numbered below `end`, none is between `next` and the bar.
spec fn Field.has_next(self, next: Int, bar: Int, end: Int) -> Bool {
  next < bar and every number in 0..end { @most(number) <= next or @most(number) >= bar }
}

// This is the lowest sum of those that reach the bar, if any do.
spec fn Field.has_least(self, least: Int, bar: Int, end: Int) -> Bool {
  (every number in 0..end { not @reaches(number, bar) or @units(number).least >= least })
    and ((every number in 0..end { not @reaches(number, bar) })
      or any number in 0..end { @reaches(number, bar) and @units(number).least == least })
}

spec fn Field.has_ticket(self, next: Ticket, mask: u64) -> Bool {
  opaque
  any most: Fixed {
    most.units() == @most(number_in(next, mask))
      and rank_in(next, mask) == rank_in(~most.grade(), mask)
  }
}

proof fn Field.orders_tickets(self, a: Ticket, b: Ticket, mask: u64) {
  is_ordered =
    rank_in(a, mask) >= rank_in(b, mask) or @most(number_in(a, mask)) >= @most(number_in(b, mask))

  require is_mask(mask), @has_ticket(a, mask), @has_ticket(b, mask)

  claim is_ordered

  prove every first: Fixed {
    every second: Fixed {
      if first.units() == @most(number_in(a, mask))
          and rank_in(a, mask) == rank_in(~first.grade(), mask)
          and second.units() == @most(number_in(b, mask))
          and rank_in(b, mask) == rank_in(~second.grade(), mask) {
        is_ordered
      }
    }
  } by {
    fixed.grades_keep_order(first, second)
    compares(~second.grade(), ~first.grade(), mask)
  }
}

// Each word is no lower than those in the later runs.
spec fn Field.descends_by_runs(self, numbers: [u32], tickets: [Ticket], mask: u64) -> Bool {
  numbers.size == tickets.size and every later in 0..numbers.size {
    every earlier in 0..later {
      rank_in(tickets[earlier], mask) == rank_in(tickets[later], mask)
        or @most(numbers[earlier]) >= @most(numbers[later])
    }
  }
}

// The runs before `end` have been put in order.
spec fn Field.has_sorted_runs(
  self,
  end: Int,
  numbers: [u32],
  tickets: [Ticket],
  mask: u64,
) -> Bool {
  opaque

  claim if result { numbers.size == tickets.size }

  is_permutation(numbers, numbers_in(tickets, mask))
    and has_rising_ranks(tickets, mask)
    and @descends_by_runs(numbers, tickets, mask)
    and @descends_to(end, numbers)
    and (not (0 < end < tickets.size)
      or rank_in(tickets[end - 1], mask) != rank_in(tickets[end], mask))
}

proof fn Field.starts_runs(self, tickets: [Ticket], unsorted: [Ticket], mask: u64) {
  require is_mask(mask), is_permutation(tickets, unsorted)
  require every next in unsorted { @has_ticket(next, mask) }
  require every i in 1..tickets.size { tickets[i - 1] <= tickets[i] }
  claim @has_sorted_runs(0, numbers_in(tickets, mask), tickets, mask)

  prove has_rising_ranks(tickets, mask)
  prove every later in 0..tickets.size {
    every earlier in 0..later {
      rank_in(tickets[earlier], mask) == rank_in(tickets[later], mask)
        or @most(number_in(tickets[earlier], mask)) >= @most(number_in(tickets[later], mask))
    }
  } by {
    @orders_tickets(tickets[earlier], tickets[later], mask)
  }
}

proof fn Field.sorts_next_run(
  self,
  start: Int,
  end: Int,
  numbers: [u32],
  before: [u32],
  tickets: [Ticket],
  mask: u64,
) {
  require 0 <= start < end <= numbers.size, numbers.size == before.size
  require @has_sorted_runs(start, before, tickets, mask), is_run(tickets[start..end], mask)
  require end == tickets.size or rank_in(tickets[end], mask) != rank_in(tickets[start], mask)
  require numbers[..start] == before[..start], numbers[end..] == before[end..]
  require is_permutation(numbers[start..end], before[start..end])
  require @descends_to(end - start, numbers[start..end])
  claim @has_sorted_runs(end, numbers, tickets, mask)

  prove every i in 0..numbers.size {
    (rank_in(tickets[i], mask) == rank_in(tickets[start], mask)) == (start <= i < end)
  }

  prove every i in 0..numbers.size { start <= i < end or numbers[i] == before[i] }
  prove every i in start..end {
    every k in 0..start { @most(before[k]) >= @most(numbers[i]) }
  }

  prove every i in start..end {
    every k in end..numbers.size { @most(numbers[i]) >= @most(before[k]) }
  }
}

proof fn Field.ends_runs(
  self,
  numbers: [u32],
  tickets: [Ticket],
  unsorted: [Ticket],
  bar: Int,
  mask: u64,
) {
  listed = numbers_in(unsorted, mask)

  require @has_sorted_runs(tickets.size, numbers, tickets, mask), is_permutation(tickets, unsorted)
  require @lists_reaching(listed, bar, @size())

  claim @has_down_to(numbers, bar)

  permutation_map(tickets, unsorted, next => number_in(next, mask))
  permutation_distinct(numbers, listed, number => number)
}

// A sort or a search only promises its answer if no comparison panics. Making a word's ticket shows
// that its total can be read.
internal spec fn has_most(number: u32, ledger: Ledger, changes: [Change]) -> Bool {
  most_of(number, ledger, changes) returns _
}
