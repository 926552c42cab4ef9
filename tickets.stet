// A ticket stands for a word in a sort. It has the word's number in its low bits, under as many of
// the bits that it's sorted by as there's room for. Sorting tickets as plain numbers is quick, and
// leaves only a few *runs* that differ just in their numbers, and so need a closer look.

part proofs/tickets

import sorted/numbers { sort_u64s }
import ./fixed { Fixed }

internal type Ticket = u64

// Returns the low bits of a ticket, which have room for the numbers of this many words.
internal inline fn mask_for(size: u32) -> u64 {
  claim is_mask(result) and size <= result

  (u64(1) << u64(size).bit_width()) - 1
}

internal inline fn ticket_for(number: u32, most: Fixed, mask: u64) -> Ticket {
  (~most.grade() & ~mask) | u64(number)
}

internal inline fn word_number(next: Ticket, mask: u64) -> u32 {
  claim result == number_in(next, mask)

  u32.wrap(next & mask)
}

// An order of words, and the closer look that puts a run of their tickets in that order.
internal trait Order {
  spec is_above(self, a: u32, b: u32) -> Bool

  // For a sort that only promises its answer if no comparison panics.
  spec can_compare(self, _number: u32) -> Bool { true }

  sort_run(self, edit run: [Ticket], mask: u64)
    proved require is_mask(mask), is_run(run, mask), are_comparable(run, self, mask)
    claim is_permutation(run, old run) and is_in_order_up_to(run.size, run, self, mask)
}

// Sorts the tickets, though those after the first `wanted` may be left out of order.
internal inline fn sort_tickets<O: Order>(
  edit tickets: [Ticket],
  wanted: Size,
  order: O,
  mask: u64,
) {
  spec before = old tickets

  proved require is_mask(mask),
    is_coarse(tickets, order, mask),
    are_comparable(tickets, order, mask)
  claim is_permutation(tickets, before) and is_in_order_up_to(wanted, tickets, order, mask)
  claim is_permutation(numbers_in(tickets, mask), numbers_in(before, mask))

  sort_u64s(edit tickets)
  spec sorted = tickets
  proof starts_sorting(sorted, before, order, mask)
  var start: Size = 0
  while start < min(wanted, tickets.size) {
    // Each ticket before `start` is in its final position.
    invariant is_sorted_up_to(start, tickets, sorted, order, mask)

    spec earlier = tickets
    end = end_of_run(tickets, start, mask)
    if end - start > 1 { order.sort_run(edit tickets[start..end], mask) }
    proof sorts_run(start, end, tickets, earlier, sorted, order, mask)
    start = end
  }
}

// Returns the end of the run that begins at `start`.
inline fn end_of_run(tickets: [Ticket], start: Size, mask: u64) -> Size {
  require start < tickets.size
  claim start < result <= tickets.size
  claim if is_mask(mask) {
    is_run(tickets[start..result], mask)
      and (result == tickets.size
        or rank_in(tickets[result], mask) != rank_in(tickets[start], mask))
  }

  var end = start + 1
  while end < tickets.size and (tickets[end] ^ tickets[start]) <= mask { end += 1 }
  end
}
