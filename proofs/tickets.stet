// How a ticket's bits divide into its rank and its number.

part of tickets

internal spec fn is_mask(mask: u64) -> Bool { mask <= u32.max_value() and mask & (mask +% 1) == 0 }

internal spec fn number_in(next: Ticket, mask: u64) -> u32 { u32.wrap(next & mask) }

internal spec fn rank_in(next: Ticket, mask: u64) -> u64 { next & ~mask }

internal spec fn numbers_in(tickets: [Ticket], mask: u64) -> [u32] {
  tickets.map(next => number_in(next, mask))
}

internal proof fn splits(next: Ticket, mask: u64) {
  require is_mask(mask)
  claim number_in(next, mask) == next & mask and number_in(next, mask) <= mask
  claim next == rank_in(next, mask) + number_in(next, mask)
}

internal proof fn joins(rank: u64, number: u64, mask: u64) {
  require is_mask(mask), number <= mask
  claim number_in((rank & ~mask) | number, mask) == number
  claim rank_in((rank & ~mask) | number, mask) == rank_in(rank, mask)
}

internal proof fn compares(a: Ticket, b: Ticket, mask: u64) {
  require is_mask(mask)
  claim ((a ^ b) <= mask) == (rank_in(a, mask) == rank_in(b, mask))
  claim ((a | mask) == (b | mask)) == (rank_in(a, mask) == rank_in(b, mask))
  claim (a > (b | mask)) == (rank_in(a, mask) > rank_in(b, mask))
  claim if a <= b { rank_in(a, mask) <= rank_in(b, mask) }
}

internal spec fn is_run(tickets: [Ticket], mask: u64) -> Bool {
  every next in tickets { rank_in(next, mask) == rank_in(tickets[0], mask) }
}

internal spec fn has_rising_ranks(tickets: [Ticket], mask: u64) -> Bool {
  every later in 0..tickets.size {
    every earlier in 0..later {
      rank_in(tickets[earlier], mask) <= rank_in(tickets[later], mask)
    }
  }
}

// A run whose numbers have only changed places has the same tickets.
internal proof fn renumbers(run: [Ticket], before: [Ticket], mask: u64) {
  require is_mask(mask), is_run(before, mask), run.size == before.size
  require every i in 0..run.size { rank_in(run[i], mask) == rank_in(before[i], mask) }
  require is_permutation(numbers_in(run, mask), numbers_in(before, mask))
  claim is_permutation(run, before)

  if run.size > 0 {
    rank = rank_in(before[0], mask)
    prove every i in 0..run.size {
      run[i] == rank +% u64(number_in(run[i], mask))
        and before[i] == rank +% u64(number_in(before[i], mask))
    } by {
      splits(run[i], mask)
    }

    permutation_map(numbers_in(run, mask), numbers_in(before, mask), number => rank +% u64(number))
    prove numbers_in(run, mask).map(number => rank +% u64(number)) == run
  }
}
