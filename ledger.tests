fn Ledger.add_to(edit self, word: Str, weight: Total) {
  @add(key_of(word), key_of(word).hash(), word, weight)
}

fn Ledger.total_of(self, word: Str) -> Total { @total(key_of(word), key_of(word).hash(), word) }

test "a total that outgrows its cell spills, and comes back once it has faded" {
  var ledger = Ledger.new(0)
  ledger.add_to("rizz", Total { period: 0, sum: Fixed { word2: word2_limit - 1, word1: 1 << 63 } })
  expect ledger.spills.size() == 0

  ledger.add_to("rizz", Total { period: 0, sum: Fixed { word1: 1 << 63 } })
  ledger.add_to("rizz", Total { period: 0, sum: Fixed { word2: 1 } })
  expect ledger.spills.size() == 1
  expect ledger.total_of("rizz") == Total { period: 0, sum: Fixed { word2: word2_limit + 1 } }

  ledger.move_to(1)
  ledger.add_to("rizz", Total { period: 1, sum: Fixed { word1: 1 } })
  expect ledger.spills.size() == 0
  expect ledger.total_of("rizz") == Total { period: 1, sum: Fixed { word1: word2_limit + 2 } }
}

data Weight { word3: u32, word2: u8, word1: u64, word0: u64, periods_late: u8 }

test "totals stay exact through any moves, and as the stamps run out" (
  is_old: Bool,
  steps: List<(u8, Bool, Weight)>,
) {
  var ledger = Ledger.new(0), model = [Total { period: 0 }; 2]
  if is_old { ledger.stamp = stamp_limit - 8 }
  for (jump, is_second, drawn) in steps {
    ledger.move_to(ledger.period + if jump % 2 == 0 { 0 } else { jump / 2 % 8 })
    sum = Fixed {
      word3: drawn.word3 / 4,
      word2: drawn.word2,
      word1: drawn.word1,
      word0: drawn.word0,
    }

    weight = Total { period: ledger.period - drawn.periods_late / 4, sum }
    ledger.add_to("{Int(is_second)}", weight)
    model[Int(is_second)] = model[Int(is_second)].plus(weight, ledger.period)
    for n, total in model {
      expect ledger.total_of("{n}") == total.moved_to(ledger.period)
    }
  }
}

test "mentions from long ago are counted past what a cell holds" {
  var ledger = Ledger.new(9)
  for count in 1..=3 * dropped_limit {
    ledger.add_to("yeet", Total { period: 0, sum: Fixed { word1: 1 } })
    expect ledger.total_of("yeet") == Total { period: 9, dropped: count }
  }
}
