// A ticket stands for a word in a sort. It has the word's number in its low bits, under as many of
// the bits that it's sorted by as there's room for. Sorting tickets as plain numbers is quick, and
// leaves only a few *runs* that differ just in their numbers, and so need a closer look.

part proofs/tickets

import ./fixed { Fixed }

internal type Ticket = u64

// Returns the low bits of a ticket, which have room for the numbers of this many words.
internal inline fn mask_for(size: u32) -> u64 {
  claim is_mask(result) and size <= result

  (u64(1) << u64(size).bit_width()) - 1
}

internal inline fn ticket_for(number: u32, most: Fixed, mask: u64) -> Ticket {
  (~most.grade() & ~mask) | u64(number)
}

// Returns the end of a run of tickets that differ only in their numbers.
internal inline fn end_of_run(tickets: [Ticket], start: Size, mask: u64) -> Size {
  require start < tickets.size
  claim start < result <= tickets.size
  claim if is_mask(mask) {
    is_run(tickets[start..result], mask)
      and (result == tickets.size
        or rank_in(tickets[result], mask) != rank_in(tickets[start], mask))
  }

  var end = start + 1
  while end < tickets.size and (tickets[end] ^ tickets[start]) <= mask { end += 1 }
  end
}
