// Sorting tickets as plain numbers, and then each run of close ones, puts their words in order.

part of tickets

internal spec fn is_mask(mask: u64) -> Bool { mask <= u32.max_value() and mask & (mask +% 1) == 0 }

internal spec fn number_in(next: Ticket, mask: u64) -> u32 { u32.wrap(next & mask) }

internal spec fn rank_in(next: Ticket, mask: u64) -> u64 { next & ~mask }

internal spec fn numbers_in(tickets: [Ticket], mask: u64) -> [u32] {
  tickets.map(next => number_in(next, mask))
}

internal proof fn splits(next: Ticket, mask: u64) {
  require is_mask(mask)
  claim number_in(next, mask) == next & mask and number_in(next, mask) <= mask
  claim next == rank_in(next, mask) + number_in(next, mask)
}

internal proof fn joins(rank: u64, number: u64, mask: u64) {
  require is_mask(mask), number <= mask
  claim number_in((rank & ~mask) | number, mask) == number
  claim rank_in((rank & ~mask) | number, mask) == rank_in(rank, mask)
}

internal proof fn compares(a: Ticket, b: Ticket, mask: u64) {
  require is_mask(mask)
  claim ((a ^ b) <= mask) == (rank_in(a, mask) == rank_in(b, mask))
  claim ((a | mask) == (b | mask)) == (rank_in(a, mask) == rank_in(b, mask))
  claim (a > (b | mask)) == (rank_in(a, mask) > rank_in(b, mask))
  claim if a <= b { rank_in(a, mask) <= rank_in(b, mask) }
}

internal spec fn is_run(tickets: [Ticket], mask: u64) -> Bool {
  every next in tickets { rank_in(next, mask) == rank_in(tickets[0], mask) }
}

spec fn has_rising_ranks(tickets: [Ticket], mask: u64) -> Bool {
  every later in 0..tickets.size {
    every earlier in 0..later {
      rank_in(tickets[earlier], mask) <= rank_in(tickets[later], mask)
    }
  }
}

// Wherever two tickets differ above their numbers, that puts their words in the right order.
internal spec fn is_coarse<O: Order>(tickets: [Ticket], order: O, mask: u64) -> Bool {
  every a in tickets {
    every b in tickets { ranks_suit(a, b, order, mask) }
  }
}

internal spec fn ranks_suit<O: Order>(a: Ticket, b: Ticket, order: O, mask: u64) -> Bool {
  rank_in(a, mask) >= rank_in(b, mask) or not order.is_above(number_in(b, mask), number_in(a, mask))
}

internal spec fn are_comparable<O: Order>(tickets: [Ticket], order: O, mask: u64) -> Bool {
  every next in tickets { order.can_compare(number_in(next, mask)) }
}

// No word is above one of those before it, as far as `end`.
internal spec fn is_in_order_up_to<O: Order>(
  end: Int,
  tickets: [Ticket],
  order: O,
  mask: u64,
) -> Bool {
  every later in 0..tickets.size {
    every earlier in 0..min(later, end) {
      not order.is_above(number_in(tickets[later], mask), number_in(tickets[earlier], mask))
    }
  }
}

// The runs before `end` have been put in order, since the tickets were sorted as numbers.
spec fn is_sorted_up_to<O: Order>(
  end: Int,
  tickets: [Ticket],
  sorted: [Ticket],
  order: O,
  mask: u64,
) -> Bool {
  opaque

  claim if result { tickets.size == sorted.size }

  tickets.size == sorted.size
    and is_permutation(tickets, sorted)
    and is_coarse(tickets, order, mask)
    and has_rising_ranks(tickets, mask)
    and is_in_order_up_to(end, tickets, order, mask)
}

proof fn starts_sorting<O: Order>(sorted: [Ticket], unsorted: [Ticket], order: O, mask: u64) {
  require is_mask(mask), is_permutation(sorted, unsorted), is_coarse(unsorted, order, mask)
  require every i in 1..sorted.size { sorted[i - 1] <= sorted[i] }
  claim is_sorted_up_to(0, sorted, sorted, order, mask)
}

proof fn sorts_run<O: Order>(
  start: Int,
  end: Int,
  tickets: [Ticket],
  earlier: [Ticket],
  sorted: [Ticket],
  order: O,
  mask: u64,
) {
  require 0 <= start < end <= tickets.size, tickets.size == earlier.size
  require is_sorted_up_to(start, earlier, sorted, order, mask), is_run(earlier[start..end], mask)
  require end == earlier.size or rank_in(earlier[end], mask) != rank_in(earlier[start], mask)
  require tickets[..start] == earlier[..start], tickets[end..] == earlier[end..]
  require is_permutation(tickets[start..end], earlier[start..end])
  require is_in_order_up_to(end - start, tickets[start..end], order, mask)
  claim is_sorted_up_to(end, tickets, sorted, order, mask)

  prove is_permutation(tickets, earlier)

  prove every i in 0..tickets.size { rank_in(tickets[i], mask) == rank_in(earlier[i], mask) }
  prove has_rising_ranks(tickets, mask)
  prove every later in 0..tickets.size {
    every i in 0..min(later, end) {
      not order.is_above(number_in(tickets[later], mask), number_in(tickets[i], mask))
    }
  } by {
    if i >= start and later >= end {
      prove rank_in(earlier[i], mask) == rank_in(earlier[start], mask)
      prove rank_in(earlier[start], mask)
        < rank_in(earlier[end], mask)
        <= rank_in(earlier[later], mask)
      prove ranks_suit(tickets[i], tickets[later], order, mask)
    } else if i < start {
      prove tickets[i] == earlier[i]
      prove any k in i + 1..earlier.size { tickets[later] == earlier[k] }
    } else {
      run = tickets[start..end]
      prove run[i - start] == tickets[i] and run[later - start] == tickets[later]
    }
  }
}

// A run whose numbers have only changed places has the same tickets.
internal proof fn renumbers(run: [Ticket], before: [Ticket], mask: u64) {
  require is_mask(mask), is_run(before, mask), run.size == before.size
  require every i in 0..run.size { rank_in(run[i], mask) == rank_in(before[i], mask) }
  require is_permutation(numbers_in(run, mask), numbers_in(before, mask))
  claim is_permutation(run, before)

  if run.size > 0 {
    rank = rank_in(before[0], mask)
    prove every i in 0..run.size {
      run[i] == rank +% u64(number_in(run[i], mask))
        and before[i] == rank +% u64(number_in(before[i], mask))
    } by {
      splits(run[i], mask)
    }

    permutation_map(numbers_in(run, mask), numbers_in(before, mask), number => rank +% u64(number))
    prove numbers_in(run, mask).map(number => rank +% u64(number)) == run
  }
}
