// A ticket that's made from a word's total, or from its first bytes, agrees with its standing.

part of ranking

spec fn is_mask_for(mask: u64, ledger: Ledger) -> Bool { is_mask(mask) and ledger.size() <= mask }

spec fn Candidate.is_in(self, ledger: Ledger) -> Bool {
  standing = standing_of(@number, ledger)
  @number < ledger.size()
    and @most.units() == standing.most
    and ledger.words.is_key_of(@key, standing.word)
    and is_word(standing.word)
}

spec fn is_graded(next: Ticket, most: Fixed, ledger: Ledger, mask: u64) -> Bool {
  most.units() == standing_of(number_in(next, mask), ledger).most
    and rank_in(next, mask) == rank_in(~most.grade(), mask)
}

spec fn is_ticket(next: Ticket, ledger: Ledger, mask: u64) -> Bool {
  opaque

  claim if result { number_in(next, mask) < ledger.size() }

  number_in(next, mask) < ledger.size() and any most: Fixed { is_graded(next, most, ledger, mask) }
}

// Each is a ticket, and no word has two.
spec fn are_tickets(tickets: [Ticket], ledger: Ledger, mask: u64) -> Bool {
  tickets.all_distinct(next => number_in(next, mask))
    and every next in tickets { is_ticket(next, ledger, mask) }
}

// A ticket for one of some words that have the same total, made from its first bytes.
spec fn is_spelled(next: Ticket, most: Fixed, ledger: Ledger, mask: u64) -> Bool {
  standing = standing_of(number_in(next, mask), ledger)
  bytes = leading(standing.word, 8)
  standing.most == most.units()
    and is_word(standing.word)
    and 0 <= bytes <= u64.max_value()
    and rank_in(next, mask) == rank_in(u64(bytes), mask)
}

spec fn are_in_order(a: Ticket, b: Ticket, ledger: Ledger, mask: u64) -> Bool {
  rank_in(a, mask) >= rank_in(b, mask) or is_above(number_in(a, mask), number_in(b, mask), ledger)
}

proof fn tickets_keep_order(a: Ticket, b: Ticket, ledger: Ledger, mask: u64) {
  require is_mask(mask), is_ticket(a, ledger, mask), is_ticket(b, ledger, mask)
  claim are_in_order(a, b, ledger, mask)

  prove every first: Fixed {
    every second: Fixed {
      if is_graded(a, first, ledger, mask) and is_graded(b, second, ledger, mask) {
        are_in_order(a, b, ledger, mask)
      }
    }
  } by {
    fixed.grades_keep_order(first, second)
    compares(~second.grade(), ~first.grade(), mask)
  }
}

proof fn tickets_are_coarse(tickets: [Ticket], ledger: Ledger, mask: u64) {
  require is_mask(mask), are_tickets(tickets, ledger, mask)
  claim every a in tickets {
    every b in tickets { are_in_order(a, b, ledger, mask) }
  } by {
    tickets_keep_order(a, b, ledger, mask)
  }
}

proof fn spellings_are_coarse(tickets: [Ticket], most: Fixed, ledger: Ledger, mask: u64) {
  require is_mask(mask), every next in tickets { is_spelled(next, most, ledger, mask) }
  claim every a in tickets {
    every b in tickets { are_in_order(a, b, ledger, mask) }
  } by {
    first = standing_of(number_in(a, mask), ledger).word
    second = standing_of(number_in(b, mask), ledger).word
    leading_keeps_order(first, second, 8)
    compares(u64(leading(second, 8)), u64(leading(first, 8)), mask)
  }
}

spec fn is_in_order(tickets: [Ticket], ledger: Ledger, mask: u64) -> Bool {
  is_in_order_up_to(tickets.size, tickets, ExactOrder { ledger }, mask)
}

// Of two different words, one is above the other.
proof fn breaks_ties(a: Int, b: Int, ledger: Ledger) {
  require 0 <= a < ledger.size(), 0 <= b < ledger.size()
  claim a == b or is_above(a, b, ledger) or is_above(b, a, ledger)
}

proof fn keeps_first(wanted: Int, tickets: [Ticket], before: [Ticket], ledger: Ledger, mask: u64) {
  kept = tickets[..wanted.clamp(0, tickets.size)]

  require wanted > 0, are_tickets(before, ledger, mask), is_permutation(tickets, before)
  require is_in_order_up_to(wanted, tickets, CloseOrder { ledger }, mask)

  claim tickets.size == before.size and every next in kept { before.has(next) }
  claim are_tickets(kept, ledger, mask) and is_ranked(numbers_in(kept, mask), ledger)
  claim every next in before {
    kept.has(next)
      or (kept.size == wanted
        and is_above(number_in(kept[wanted - 1], mask), number_in(next, mask), ledger))
  }

  prove every later in 0..tickets.size {
    every earlier in 0..min(later, kept.size) {
      is_above(number_in(tickets[earlier], mask), number_in(tickets[later], mask), ledger)
    }
  }
}
