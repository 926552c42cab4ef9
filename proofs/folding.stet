// Folding the changes into the ledger's ranking gives the ranking of all the words.

part of folding

// Just the words before this position are above the standing.
spec fn is_position_of(position: Int, standing: Standing, numbers: [u32], ledger: Ledger) -> Bool {
  0 <= position <= numbers.size and every at in 0..numbers.size {
    standing_of(numbers[at], ledger).is_above(standing) == (at < position)
  }
}

proof fn divides(position: Int, standing: Standing, numbers: [u32], ledger: Ledger) {
  require 0 <= position <= numbers.size, is_ranked(numbers, ledger)
  require position == 0 or standing_of(numbers[position - 1], ledger).is_above(standing)
  require position == numbers.size or not standing_of(numbers[position], ledger).is_above(standing)
  claim is_position_of(position, standing, numbers, ledger)
}

spec fn is_move(move: Move, numbers: [u32], field: Field) -> Bool {
  if move.1 is some(number) {
    field.ledger.size() <= number < field.size()
      and is_position_of(move.0, field.standing(number), numbers, field.ledger)
  } else {
    move.0 < numbers.size and not field.has(numbers[move.0])
  }
}

spec fn has_arrival(moves: [Move], number: Int) -> Bool {
  any move in moves { move.1 is some(arrival) and arrival == number }
}

spec fn has_departure(moves: [Move], position: Int) -> Bool {
  any move in moves { move.1 is none and move.0 == position }
}

spec fn are_moves(moves: [Move], numbers: [u32], field: Field) -> Bool {
  (every move in moves { is_move(move, numbers, field) })
    and (every i in 0..field.changes.size { has_arrival(moves, field.ledger.size() + i) })
    and every position in 0..numbers.size {
      field.has(numbers[position]) or has_departure(moves, position)
    }
}

spec fn arrives_first(a: Move, b: Move, field: Field) -> Bool {
  if a.1 is some(first) and b.1 is some(second) { field.is_above(first, second) }
}

spec fn has_arrivals_in_order(moves: [Move], field: Field) -> Bool {
  every later in 0..moves.size {
    every earlier in 0..later { arrives_first(moves[earlier], moves[later], field) }
  }
}

proof fn finds_old_position(
  position: Int,
  change: Change,
  number: u32,
  numbers: [u32],
  wanted: Int,
  ledger: Ledger,
) {
  require change.is_to(ledger), change.number == number, is_top(numbers, wanted, ledger)
  require accounts_for(numbers, wanted, number, ledger)
  require is_position_of(
    position,
    Standing { most: ledger.units_at(number).most, word: change.word.bytes },
    numbers,
    ledger,
  )
  claim every at in 0..numbers.size { (numbers[at] == number) == (at == position) }

  prove is_position_of(position, standing_of(number, ledger), numbers, ledger)

  if numbers.find(number) is some(at) {
    prove at == 0 or is_above(numbers[at - 1], numbers[at], ledger)
  }
}

proof fn orders_arrivals(moves: [Move], numbers: [u32], field: Field) {
  require every move in moves { is_move(move, numbers, field) }
  require every later in 0..moves.size {
    every earlier in 0..later {
      moves[earlier].0 < moves[later].0 or arrives_first(moves[earlier], moves[later], field)
    }
  }

  claim every later in 0..moves.size {
    every earlier in 0..later { arrives_first(moves[earlier], moves[later], field) }
  } by {
    if moves[earlier].0 < moves[later].0
        and moves[earlier].1 is some(first)
        and moves[later].1 is some(second) {
      between = standing_of(numbers[moves[earlier].0], field.ledger)
      prove between.is_above(field.standing(second)) and not between.is_above(field.standing(first))
    }
  }
}

spec fn can_fold(numbers: [u32], moves: [Move], field: Field) -> Bool {
  is_ranked(numbers, field.ledger)
    and (every number in numbers { number < field.ledger.size() })
    and are_moves(moves, numbers, field)
    and has_arrivals_in_order(moves, field)
    and every later in 0..moves.size {
      every earlier in 0..later { moves[earlier].0 <= moves[later].0 }
    }
}

// It comes before each word that's still to be folded.
spec fn precedes_rest(
  number: Int,
  done: Int,
  at: Int,
  numbers: [u32],
  moves: [Move],
  field: Field,
) -> Bool {
  (every position in max(done, 0)..numbers.size {
    not field.has(numbers[position]) or field.is_above(number, numbers[position])
  })
    and every later in max(at, 0)..moves.size {
      if moves[later].1 is some(arrival) { field.is_above(number, arrival) }
    }
}

// The first `done` numbers and the first `at` moves have been folded.
spec fn has_folded(
  folded: [u32],
  done: Int,
  at: Int,
  numbers: [u32],
  moves: [Move],
  field: Field,
) -> Bool {
  opaque
  0 <= done <= numbers.size
    and 0 <= at <= moves.size
    and can_fold(numbers, moves, field)
    and field.has_in_order(folded)
    and (every number in folded { precedes_rest(number, done, at, numbers, moves, field) })
    and (every position in 0..done {
      not field.has(numbers[position]) or folded.has(numbers[position])
    })
    and every earlier in 0..at {
      if moves[earlier].1 is some(arrival) { folded.has(arrival) } else { moves[earlier].0 < done }
    }
}

// The numbers up to the next move haven't changed, so they can be copied.
proof fn copies(
  folded: [u32],
  done: Int,
  end: Int,
  at: Int,
  numbers: [u32],
  moves: [Move],
  field: Field,
) {
  require has_folded(folded, done, at, numbers, moves, field), 0 <= done <= end <= numbers.size
  require 0 <= at <= moves.size, at == moves.size or end <= moves[at].0
  claim has_folded(folded + numbers[done..end], end, at, numbers, moves, field)
  decreases end

  if done < end {
    copies(folded, done, end - 1, at, numbers, moves, field)
    copies_one(folded + numbers[done..end - 1], end - 1, at, numbers, moves, field)
  }
}

proof fn copies_one(
  folded: [u32],
  done: Int,
  at: Int,
  numbers: [u32],
  moves: [Move],
  field: Field,
) {
  require has_folded(folded, done, at, numbers, moves, field), 0 <= done < numbers.size
  require 0 <= at <= moves.size, at == moves.size or done < moves[at].0
  claim has_folded(folded + [numbers[done]], done + 1, at, numbers, moves, field)
}

proof fn folds(
  folded: [u32],
  done: Int,
  earlier: [u32],
  start: Int,
  at: Int,
  numbers: [u32],
  moves: [Move],
  field: Field,
) {
  require 0 <= at < moves.size, 0 <= start <= moves[at].0 <= numbers.size
  require has_folded(earlier, start, at, numbers, moves, field)
  require if moves[at].1 is some(number) {
    folded == earlier + numbers[start..moves[at].0] + [number] and done == moves[at].0
  } else {
    folded == earlier + numbers[start..moves[at].0] and done == moves[at].0 + 1
  }

  claim has_folded(folded, done, at + 1, numbers, moves, field)

  copies(earlier, start, moves[at].0, at, numbers, moves, field)
}

// It has each change, and each number that hasn't changed, in order.
spec fn is_fold_of(folded: [u32], numbers: [u32], field: Field) -> Bool {
  field.has_in_order(folded)
    and (every number in numbers { not field.has(number) or folded.has(number) })
    and every i in 0..field.changes.size { is_listed(folded, field.ledger.size() + i) }
}

// Where the word that had this number in the ledger is now.
spec fn position_of(number: Int, folded: [u32], field: Field) -> Int {
  opaque
  folded.find_where(next => field.standing(next).word == standing_of(number, field.ledger).word)
    else folded.size
}

// Each word of the ledger's ranking is still there, and stands no lower.
proof fn keeps_word(number: u32, folded: [u32], numbers: [u32], field: Field) {
  position = position_of(number, folded, field)
  was = standing_of(number, field.ledger)

  require is_fold_of(folded, numbers, field)
  require numbers.has(number), number < field.ledger.size()

  claim 0 <= position < folded.size
    and field.standing(folded[position]).word == was.word
    and field.standing(folded[position]).most >= was.most

  changed = field.changes.find_where(change => is_change_of(change, number))
  now = if changed is some(i) { field.ledger.size() + i } else { Int(number) }

  prove is_listed(folded, now) and field.has(now)
  prove field.standing(now).word == was.word and field.standing(now).most >= was.most
  field.numbers_words_once(folded[position], now)
}

// So a word that was below all of a full ranking is below as many words now.
proof fn keeps_out(number: Int, folded: [u32], numbers: [u32], field: Field) {
  wanted = numbers.size

  require is_fold_of(folded, numbers, field)
  require wanted > 0, is_top(numbers, wanted, field.ledger), 0 <= number < field.ledger.size()
  require is_above(numbers[wanted - 1], number, field.ledger)

  claim folded.size >= wanted and field.is_above(folded[wanted - 1], number)

  prove every next in numbers {
    position = position_of(next, folded, field)
    0 <= position < folded.size
      and field.standing(folded[position]).word == standing_of(next, field.ledger).word
      and field.is_above(folded[position], number)
  } by {
    keeps_word(next, folded, numbers, field)
  }

  prove every later in 0..wanted {
    every earlier in 0..later {
      position_of(numbers[earlier], folded, field) != position_of(numbers[later], folded, field)
    }
  } by {
    prove is_above(numbers[earlier], numbers[later], field.ledger)
    field.ledger.words.catalog().numbers_its_word(numbers[earlier])
    field.ledger.words.catalog().numbers_its_word(numbers[later])
    unfold standing_of(numbers[earlier], field.ledger)
  }

  if numbers.first_where(next => position_of(next, folded, field) >= wanted - 1) is some(next) {
    position = position_of(next, folded, field)
    prove position == wanted - 1 or field.is_above(folded[wanted - 1], folded[position])
  } else {
    pigeonhole_in_range(numbers, next => position_of(next, folded, field), 0, wanted - 1)
  }
}

proof fn keeps_top(folded: [u32], numbers: [u32], wanted: Int, field: Field) {
  top = folded[..wanted.clamp(0, folded.size)]

  require wanted > 0, is_fold_of(folded, numbers, field)
  require is_top(numbers, wanted, field.ledger)
  require every number in 0..field.ledger.size() {
    accounts_for(numbers, wanted, number, field.ledger)
  }

  claim field.has_top(top, wanted)

  prove every number in 0..field.size() {
    not field.has(number)
      or is_listed(top, number)
      or (top.size == wanted and field.is_above(top[wanted - 1], number))
  } by {
    if folded.find_where(next => next == number) is none
        and number < field.ledger.size()
        and field.has(number) {
      prove accounts_for(numbers, wanted, number, field.ledger)
      keeps_out(number, folded, numbers, field)
    }
  }
}
