// A word that isn't looked at, or whose ticket is thrown away, is below enough others.

part of ranking

spec fn Pool.number(self, i: Int, ledger: Ledger) -> Int {
  if self is :contenders { Int(ledger.contenders.numbers.get(i) else 0) } else { i }
}

spec fn Pool.is_distinct(self, ledger: Ledger) -> Bool {
  every later in 0..@size(ledger) {
    every earlier in 0..later { @number(earlier, ledger) != @number(later, ledger) }
  }
}

proof fn Pool.has_no_repeats(self, ledger: Ledger) {
  require ledger.has_every_contender()
  claim @is_distinct(ledger)
}

proof fn contenders_are_enough(best: [u32], wanted: Int, ledger: Ledger) {
  require ledger.has_every_contender(), 0 < wanted, best.size == wanted
  require ledger.units_at(best[wanted - 1]).most > ledger.contenders.bar.units()
  require every i in 0..ledger.contenders.numbers.size {
    accounts_for(best, wanted, Pool.contenders.number(i, ledger), ledger)
  }

  claim every number in 0..ledger.size() { accounts_for(best, wanted, number, ledger) }
}

spec fn has_number(tickets: [Ticket], number: Int, mask: u64) -> Bool {
  any next in tickets { number_in(next, mask) == number }
}

// The word has one of the tickets, or else there are enough of them and it's below them all.
spec fn survives_or_loses(
  number: Int,
  tickets: [Ticket],
  wanted: Int,
  ledger: Ledger,
  mask: u64,
) -> Bool {
  has_number(tickets, number, mask)
    or (tickets.size >= wanted
      and every next in tickets { is_above(number_in(next, mask), number, ledger) })
}

spec fn is_bar_of(bar: u64, number: u32, ledger: Ledger, mask: u64) -> Bool {
  any last: u64 {
    is_ticket(last, ledger, mask) and number_in(last, mask) == number and bar == last | mask
  }
}

proof fn meets_bar(next: Ticket, bar: u64, number: u32, ledger: Ledger, mask: u64) {
  require is_mask(mask), is_ticket(next, ledger, mask), is_bar_of(bar, number, ledger, mask)
  claim if next > bar { is_above(number, number_in(next, mask), ledger) }
  claim if next <= bar and (next | mask) != bar { is_above(number_in(next, mask), number, ledger) }

  prove every last: u64 {
    if is_ticket(last, ledger, mask) and number_in(last, mask) == number and bar == last | mask {
      if next > bar {
        is_above(number, number_in(next, mask), ledger)
      } else {
        (next | mask) == bar or is_above(number_in(next, mask), number, ledger)
      }
    }
  } by {
    compares(next, last, mask)
    tickets_keep_order(next, last, ledger, mask)
    tickets_keep_order(last, next, ledger, mask)
  }
}
