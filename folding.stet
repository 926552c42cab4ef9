// Folds a field's changes into a ranking of its ledger, without sorting that again.

part proofs/folding

import ./backlog { Change }
import ./field { Field, is_change_of, standing_after }
import ./fixed { Fixed }
import ./ledger { Ledger, is_listed }
import ./standings { Standing, accounts_for, is_above, is_ranked, is_top, standing_of }

// Returns the numbers of the field's `wanted` highest words, given those of its ledger's.
internal inline fn fold_in(numbers: [u32], field: Field, wanted: Size) -> List<u32> {
  proved require wanted > 0, is_top(numbers, wanted, field.ledger)
  proved require every number in 0..field.ledger.size() {
    accounts_for(numbers, wanted, number, field.ledger)
  }

  claim field.has_top(result, wanted)

  moves = moves_for(numbers, field, proof_only(wanted))
  var folded = List<u32>(), done: Size = 0
  folded.reserve_exact(numbers.size + field.changes.size)
  for at, (position, arrival) in moves {
    // What's folded is in order, and above all that's still to come.
    invariant has_folded(folded, done, at, numbers, moves, field)

    spec (earlier, start) = (folded, done)
    folded.extend(numbers[done..position])
    if arrival is some(number) { folded.push(number) }
    done = if arrival is none { position + 1 } else { position }
    proof folds(folded, done, earlier, start, at, numbers, moves, field)
  }

  folded.extend(numbers[done..])
  proof keeps_top(folded, numbers, wanted, field)
  folded.truncate(wanted)
  folded
}

// A position in a ranking, and the word that goes in there, or none if the one there leaves.
type Move = (Size, u32?)

// Each change goes in at its new position, and its word is left out at its old one.
inline fn moves_for(numbers: [u32], field: Field, wanted: ProofOnly<Size>) -> List<Move> {
  proved require is_top(numbers, wanted, field.ledger)
  proved require every number in 0..field.ledger.size() {
    accounts_for(numbers, wanted, number, field.ledger)
  }

  claim are_moves(result, numbers, field) and has_arrivals_in_order(result, field)
  claim every later in 0..result.size {
    every earlier in 0..later { result[earlier].0 <= result[later].0 }
  }

  // The arrivals are listed from the highest down, and the sort below is stable.
  order = order_of(field.changes)
  var moves = List<Move>()
  for at, i in order {
    invariant every k in 0..at {
      moves[k].1 is some(number)
        and number == field.ledger.size() + order[k]
        and is_move(moves[k], numbers, field)
    }

    position = count_before(numbers, field.ledger, field.changes[i].most, field.changes[i].word)
    moves.push((position, field.number_of_change(i)))
  }

  spec arrivals = moves
  for at, change in field.changes {
    invariant arrivals.is_prefix_of(moves)
    invariant every k in arrivals.size..moves.size {
      moves[k].1 is none and is_move(moves[k], numbers, field)
    }

    invariant every k in 0..at {
      every position in 0..numbers.size {
        field.changes[k].number != numbers[position] or has_departure(moves, position)
      }
    }

    number = change.number else continue
    position =
      count_before(numbers, field.ledger, field.ledger.total_at(number).most(), change.word)
    proof finds_old_position(position, change, number, numbers, wanted, field.ledger)
    if position < numbers.size { moves.push((position, none)) }
  }

  prove are_moves(moves, numbers, field)
  moves.sort_by(move => move.0)
  prove are_moves(moves, numbers, field)
  proof orders_arrivals(moves, numbers, field)
  moves
}

// Returns the positions of the changes, from the highest to the lowest.
inline fn order_of(changes: [Change]) -> List<Int> {
  proved require changes.all_distinct(change => change.word)
  claim result.size == changes.size and every i in 0..changes.size { result.has(i) }
  claim every i in result { 0 <= i < changes.size }
  claim every later in 0..result.size {
    every earlier in 0..later {
      standing_after(changes[result[earlier]]).is_above(standing_after(changes[result[later]]))
    }
  }

  changes.sorted_indexes((a, b) => goes_before(a, b))
}

inline fn goes_before(a: Change, b: Change) -> Bool {
  if a.most != b.most { a.most > b.most } else { a.word < b.word }
}

// Returns how many words of a ranking come before one with this upper bound.
fn count_before(numbers: [u32], ledger: Ledger, most: Fixed, word: Str) -> Size {
  proved require is_ranked(numbers, ledger)
  claim is_position_of(result, Standing { most: most.units(), word }, numbers, ledger)

  spec standing = Standing { most: most.units(), word }
  position = numbers.partition_point(number => is_ahead(number, ledger, most, word))
  proof divides(position, standing, numbers, ledger)
  position
}

inline fn is_ahead(number: u32, ledger: Ledger, most: Fixed, word: Str) -> Bool {
  claim result == standing_of(number, ledger).is_above(Standing { most: most.units(), word })

  (other, key) = (ledger.total_at(number).most(), ledger.words.cells[number].key())
  other > most or (other == most and ledger.words.is_before_bytes(key, word))
}
