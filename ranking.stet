// Picks the highest totals, without working out a score for each.
//
// Time scales every total by the same factor, so their order at the landmark is their order at any
// later time. They go by their upper bounds, because a word that's ahead of the next one is then
// ahead of all the rest. Ties go by spelling, so that arrival order has no say.

part proofs/descent, proofs/merging, proofs/sifting, proofs/tickets

import parallel
import sorted/numbers { sort_u64s }
import ./backlog { Change }
import ./field { Field, is_change_of, standing_after }
import ./fixed { Fixed }
import ./key { Key, is_word, leading, leading_keeps_order }
import ./ledger { Ledger, is_listed }
import ./standings { Standing, accounts_for, is_above, is_ranked, is_top, standing_of }

// A word's number in the low bits, under as many of the bits that it's sorted by as there's room
// for. Sorting these as plain numbers leaves only a few runs that need a closer look.
type Ticket = u64

// Waking other threads takes about as long as making this many tickets.
const worth_threads = 8192

data Candidate { most: Fixed, key: Key, number: u32 }

// Returns the numbers of the `wanted` words with the highest totals, highest first.
internal fn highest_with(field: Field, wanted: Size) -> List<u32> {
  require wanted > 0
  proved require field.ledger.has_every_contender()
  claim field.has_top(result, wanted)

  // A change only raises a total, so it can't bring any other word onto the list.
  numbers = highest(field.ledger, wanted)
  if field.changes.is_empty() { return numbers }

  moves = moves_for(numbers, field, proof_only(wanted))
  var merged = List<u32>(), done: Size = 0
  merged.reserve_exact(numbers.size + field.changes.size)
  for at, (position, arrival) in moves {
    // What's merged is in order, and above all that's still to come.
    invariant has_merged(merged, done, at, numbers, moves, field)

    spec (earlier, start) = (merged, done)
    merged.extend(numbers[done..position])
    if arrival is some(number) { merged.push(number) }
    done = if arrival is none { position + 1 } else { position }
    proof merges(merged, done, earlier, start, at, numbers, moves, field)
  }

  spec earlier = merged
  merged.extend(numbers[done..])
  proof ends_merging(merged, earlier, done, numbers, moves, field)
  proof cuts(merged, numbers, wanted, field)
  merged.truncate(wanted)
  merged
}

// A position in a ranking, and the word that goes in there, or none if the one there leaves.
type Move = (Size, u32?)

// Each change goes in at its new position, and its word is left out at its old one.
inline fn moves_for(numbers: [u32], field: Field, wanted: ProofOnly<Size>) -> List<Move> {
  proved require is_top(numbers, wanted, field.ledger)
  proved require every number in 0..field.ledger.size() {
    accounts_for(numbers, wanted, number, field.ledger)
  }

  claim are_moves(result, numbers, field) and has_arrivals_in_order(result, field)
  claim every later in 0..result.size {
    every earlier in 0..later { result[earlier].0 <= result[later].0 }
  }

  // The arrivals are listed from the highest down, and the sort below is stable.
  order = order_of(field.changes)
  var moves = List<Move>()
  for at, i in order {
    invariant moves.size == at
    invariant every k in 0..at {
      moves[k].1 is some(number)
        and number == field.ledger.size() + order[k]
        and is_move(moves[k], numbers, field)
    }

    position = count_before(numbers, field.ledger, field.changes[i].most, field.changes[i].word)
    moves.push((position, field.number_of_change(i)))
    prove field.standing(field.ledger.size() + i) == standing_after(field.changes[i])
  }

  spec arrivals = moves
  prove every i in 0..field.changes.size { has_arrival(moves, field.ledger.size() + i) } by {
    if order.find(i) is some(k) {
      prove moves[k].1 is some(number) and number == field.ledger.size() + i
    }
  }

  for at, change in field.changes {
    invariant arrivals.is_prefix_of(moves)
    invariant every k in arrivals.size..moves.size {
      moves[k].1 is none and is_move(moves[k], numbers, field)
    }

    invariant every k in 0..at {
      every position in 0..numbers.size {
        field.changes[k].number != numbers[position] or has_departure(moves, position)
      }
    }

    number = change.number else continue
    position =
      count_before(numbers, field.ledger, field.ledger.total_at(number).most(), change.word)
    proof finds_old_position(position, change, number, numbers, wanted, field.ledger)
    if position < numbers.size { moves.push((position, none)) }
    prove position >= numbers.size or moves[moves.size - 1].0 == position
  }

  spec unsorted = moves
  prove every k in 0..arrivals.size { moves[k] == arrivals[k] }
  prove are_moves(unsorted, numbers, field)
  prove every later in 0..moves.size {
    every earlier in 0..later { arrives_first(moves[earlier], moves[later], field) }
  }

  moves.sort_by(move => move.0)
  prove every move in unsorted { moves.has(move) }
  prove are_moves(moves, numbers, field)
  prove every later in 0..moves.size {
    every earlier in 0..later {
      moves[earlier].0 < moves[later].0 or arrives_first(moves[earlier], moves[later], field)
    }
  }

  proof orders_arrivals(moves, numbers, field)
  moves
}

// Returns the positions of the changes, from the highest to the lowest.
inline fn order_of(changes: [Change]) -> List<Int> {
  proved require changes.all_distinct(change => change.word)
  claim result.size == changes.size and every i in 0..changes.size { result.has(i) }
  claim every i in result { 0 <= i < changes.size }
  claim every later in 0..result.size {
    every earlier in 0..later {
      standing_after(changes[result[earlier]]).is_above(standing_after(changes[result[later]]))
    }
  }

  changes.sorted_indexes((a, b) => goes_before(a, b))
}

inline fn goes_before(a: Change, b: Change) -> Bool {
  if a.most != b.most { a.most > b.most } else { a.word < b.word }
}

// Returns how many words of a ranking come before one with this upper bound.
fn count_before(numbers: [u32], ledger: Ledger, most: Fixed, word: Str) -> Size {
  proved require is_ranked(numbers, ledger)
  claim is_position_of(result, Standing { most: most.units(), word }, numbers, ledger)

  spec standing = Standing { most: most.units(), word }
  position = numbers.partition_point(number => is_ahead(number, ledger, most, word))
  proof divides(position, standing, numbers, ledger)
  position
}

inline fn is_ahead(number: u32, ledger: Ledger, most: Fixed, word: Str) -> Bool {
  claim result == standing_of(number, ledger).is_above(Standing { most: most.units(), word })

  other = candidate(ledger, number)
  other.most > most or (other.most == most and ledger.words.is_before_bytes(other.key, word))
}

// Returns the numbers of the `wanted` highest words in the ledger, highest first.
fn highest(ledger: Ledger, wanted: Size) -> List<u32> {
  require wanted > 0
  proved require ledger.has_every_contender()
  claim is_top(result, wanted, ledger)
  claim every number in 0..ledger.size() { accounts_for(result, wanted, number, ledger) }

  contenders = ledger.contenders.numbers
  if wanted <= contenders.size < ledger.size() {
    // A word that's level with the bar could tie with one that isn't a contender.
    best = highest_of(ledger, wanted, :contenders)
    if ledger.total_at(best[wanted - 1]).most() > ledger.contenders.bar {
      proof contenders_are_enough(best, wanted, ledger)
      return best
    }
  }

  highest_of(ledger, wanted, :everyone)
}

// The words whose upper bounds reach a bar, and how near they come to the others.
internal data Cut {
  bar: Fixed,
  tickets: List<Ticket>,

  // The lowest of their sums.
  least: Fixed,

  // None of the others has a higher upper bound than this.
  next: Fixed,
}

// Returns the cut at a bar. A bar of 0 is raised by a unit, which any word that was mentioned
// reaches.
internal simd fn cut_at(field: Field, wanted: Fixed) -> Cut {
  claim result.bar.units() == max(wanted.units(), 1)
  claim has_tickets_of(result, field) and has_edges_of(result, field)

  bar = max(wanted, Fixed { word0: 1 })
  mask = mask_for(u32(field.size()))
  changed = field.old_numbers()
  var tickets = List<Ticket>(), least = Fixed {}, next = Fixed {}
  for number in 0..u32(field.size()) {
    invariant lists_reaching(numbers_in(tickets, mask), bar.units(), number, field)
    invariant every made in tickets { has_ticket(made, mask, field) }
    invariant every listed in numbers_in(tickets, mask) { field.has_most(listed) }
    invariant has_next(next.units(), bar.units(), number, field)
    invariant has_least(least.units(), bar.units(), number, field)

    field.ledger.spills.prefetch(Int(number) + 16)
    total = field.total_at(number)
    most = total.most()
    prove reaches(number, bar.units(), field) == (most >= bar and not changed.has(number))
    proof joins(~most.grade(), number, mask)
    if most <= next { continue }
    if most < bar {
      next = most
    } else if not changed.has(number) {
      if tickets.is_empty() or total.sum < least { least = total.sum }
      tickets.push(ticket_for(number, most, mask))
    }
  }

  Cut { bar, tickets, least, next }
}

// Returns the numbers of a cut's words, highest first. Ties are left in any order, which is far
// quicker if millions tie.
internal fn down_to(field: Field, take cut: Cut) -> List<u32> {
  spec bar = (old cut).bar.units()

  proved require has_tickets_of(cut, field)
  claim has_down_to(result, bar, field)

  mask = mask_for(u32(field.size()))
  var tickets = take cut.tickets
  spec unsorted = tickets
  sort_u64s(edit tickets)
  proof starts_runs(tickets, unsorted, mask, field)

  var numbers = tickets.map(next => u32(next & mask)), start: Size = 0
  prove numbers == numbers_in(tickets, mask)
  while start < tickets.size {
    invariant start <= tickets.size and has_sorted_runs(start, numbers, tickets, mask, field)
    invariant every number in numbers { field.has_most(number) }

    spec earlier = numbers
    end = end_of_run(tickets, start, mask)
    if end - start > 1 { sort_by_total(edit numbers[start..end], field) }
    proof sorts_next_run(start, end, numbers, earlier, tickets, mask, field)
    start = end
  }

  proof ends_runs(numbers, tickets, unsorted, bar, mask, field)
  numbers
}

fn sort_by_total(edit numbers: [u32], field: Field) {
  proved require every number in numbers { field.has_most(number) }
  claim is_permutation(numbers, old numbers) and descends_to(numbers.size, numbers, field)

  if are_level(numbers, field) { return }
  numbers.sort_with((a, b) => is_higher(a, b, field))
  prove numbers.sorted((a, b) => is_higher(a, b, field))
}

// Says whether the words all tie, which is quicker to check than to sort them.
simd fn are_level(numbers: [u32], field: Field) -> Bool {
  claim if result {
    every number in numbers { field.most(number) == field.most(numbers[0]) }
  }

  first = field.most_at(numbers[0])
  for at, number in numbers {
    field.ledger.prefetch_after(at, numbers)
    if field.most_at(number) != first { return false }
  }

  true
}

inline fn is_higher(a: u32, b: u32, field: Field) -> Bool {
  claim result == (field.most(a) > field.most(b))

  field.most_at(a) > field.most_at(b)
}

// The words to look at.
type Pool = contenders | everyone

inline fn Pool.size(self, ledger: Ledger) -> Size {
  if self is :contenders { ledger.contenders.numbers.size } else { ledger.size() }
}

inline fn Pool.number_at(self, i: Size, ledger: Ledger) -> u32 {
  claim result == @number(i, ledger)

  if self is :contenders { ledger.contenders.numbers[i] } else { u32(i) }
}

inline fn highest_of(ledger: Ledger, wanted: Size, pool: Pool) -> List<u32> {
  require wanted > 0
  proved require ledger.has_every_contender()
  claim is_top(result, wanted, ledger)
  claim every i in 0..pool.size(ledger) {
    accounts_for(result, wanted, pool.number(i, ledger), ledger)
  }

  count = pool.size(ledger)
  mask = mask_for(u32(ledger.size()))
  proof pool.has_no_repeats(ledger)

  // Tickets collect until they're worth sorting, and the last to survive then sets the bar.
  room = 2 * wanted + 64
  var kept = if count <= min(room, worth_threads) {
    List.filled_by(count, i => ticket(ledger, pool.number_at(i, ledger), mask))
  } else if count <= room {
    parallel.filled_by(count, i => ticket(ledger, pool.number_at(i, ledger), mask))
  } else {
    sift(ledger, wanted, pool, room, mask)
  }

  prove if count <= room {
    kept.size == count and every i in 0..count {
      is_ticket(kept[i], ledger, mask) and number_in(kept[i], mask) == pool.number(i, ledger)
    }
  }

  prove every i in 0..count {
    survives_or_loses(pool.number(i, ledger), kept, wanted, ledger, mask)
  }

  keep_highest(edit kept, wanted, ledger, mask)
  kept.map(next => u32(next & mask))
}

// Returns fewer than `room` tickets, among which are those of the `wanted` highest words.
inline fn sift(ledger: Ledger, wanted: Size, pool: Pool, room: Int, mask: u64) -> List<Ticket> {
  proved require 0 < wanted <= room, is_mask_for(mask, ledger), pool.is_distinct(ledger)
  claim are_tickets(result, ledger, mask)
  claim every i in 0..pool.size(ledger) {
    survives_or_loses(pool.number(i, ledger), result, wanted, ledger, mask)
  }

  var kept = List<Ticket>(), bar = u64.max_value(), last: Candidate? = none

  // Newer words tend to score higher, so starting with them raises the bar sooner.
  for i in reverse 0..pool.size(ledger) {
    invariant every k in 0..i { not has_number(kept, pool.number(k, ledger), mask) }
    invariant if last is some(other) {
      other.is_in(ledger)
        and kept.size >= wanted
        and is_bar_of(bar, other.number, ledger, mask)
        and every next in kept { not is_above(other.number, number_in(next, mask), ledger) }
    } else {
      bar == u64.max_value()
    }

    invariant every k in i..pool.size(ledger) {
      has_number(kept, pool.number(k, ledger), mask)
        or (last is some(other) and is_above(other.number, pool.number(k, ledger), ledger))
    }

    number = pool.number_at(i, ledger)
    next = ticket(ledger, number, mask)
    proof if last is some(other) {
      meets_bar(next, bar, other.number, ledger, mask)
      breaks_ties(number, other.number, ledger)
    }

    if next > bar { continue }
    if (next | mask) == bar and last is some(other) {
      if comes_before(other, candidate(ledger, number), ledger) { continue }
    }

    kept.push(next)
    if kept.size == room {
      keep_highest(edit kept, wanted, ledger, mask)
      bar = kept[wanted - 1] | mask
      last = candidate(ledger, u32(kept[wanted - 1] & mask))
      prove is_bar_of(bar, number_in(kept[wanted - 1], mask), ledger, mask)
      prove every k in 0..wanted - 1 {
        is_above(numbers_in(kept, mask)[k], numbers_in(kept, mask)[wanted - 1], ledger)
      }
    }
  }

  kept
}

// Returns the low bits of a ticket, which have room for the numbers of this many words.
inline fn mask_for(size: u32) -> u64 {
  claim is_mask(result) and size <= result

  (u64(1) << u64(size).bit_width()) - 1
}

inline fn ticket(ledger: Ledger, number: u32, mask: u64) -> Ticket {
  claim if is_mask_for(mask, ledger) {
    is_ticket(result, ledger, mask) and number_in(result, mask) == number
  }

  most = ledger.total_at(number).most()
  next = ticket_for(number, most, mask)
  proof if is_mask_for(mask, ledger) {
    joins(~most.grade(), number, mask)
    prove is_graded(next, most, ledger, mask)
  }

  next
}

inline fn ticket_for(number: u32, most: Fixed, mask: u64) -> Ticket {
  (~most.grade() & ~mask) | u64(number)
}

fn keep_highest(edit tickets: List<Ticket>, wanted: Size, ledger: Ledger, mask: u64) {
  spec before = old tickets

  proved require wanted > 0, is_mask_for(mask, ledger), are_tickets(tickets, ledger, mask)
  claim tickets.size == min(wanted, before.size) and every next in tickets { before.has(next) }
  claim are_tickets(tickets, ledger, mask) and is_ranked(numbers_in(tickets, mask), ledger)
  claim every next in before {
    tickets.has(next)
      or (tickets.size == wanted
        and is_above(number_in(tickets[wanted - 1], mask), number_in(next, mask), ledger))
  }

  proof tickets_are_coarse(tickets, ledger, mask)
  sort_u64s(edit tickets)
  spec sorted = tickets
  proof starts_sorting(sorted, before, ledger, mask)
  var start: Size = 0
  while start < min(wanted, tickets.size) {
    // Each ticket before `start` is in its final position.
    invariant is_sorted_up_to(start, tickets, sorted, ledger, mask)

    spec earlier = tickets
    end = end_of_run(tickets, start, mask)
    if end - start > 1 { sort_close(edit tickets[start..end], ledger, mask) }
    proof sorts_run(start, end, tickets, earlier, sorted, ledger, mask)
    start = end
  }

  proof keeps_first(wanted, start, tickets, sorted, before, ledger, mask)
  tickets.truncate(wanted)
}

// Returns the end of a run of tickets that differ only in their numbers.
inline fn end_of_run(tickets: [Ticket], start: Size, mask: u64) -> Size {
  require start < tickets.size
  claim start < result <= tickets.size
  claim if is_mask(mask) {
    is_run(tickets[start..result], mask)
      and (result == tickets.size
        or rank_in(tickets[result], mask) != rank_in(tickets[start], mask))
  }

  var end = start + 1
  while end < tickets.size and (tickets[end] ^ tickets[start]) <= mask { end += 1 }
  end
}

// Sorts words whose totals are nearly the same. Often they're just the same, as when they've faded
// away, and then their first bytes settle most of the order.
fn sort_close(edit run: [Ticket], ledger: Ledger, mask: u64) {
  spec before = old run

  proved require is_mask_for(mask, ledger), is_run(run, mask)
  claim is_permutation(run, before) and is_in_order(run, ledger, mask)

  most = ledger.total_at(Int(run[0] & mask)).most()
  var by_spelling = List<Ticket>()
  for i, next in run {
    invariant run == before and by_spelling.size == i
    invariant every k in 0..i {
      number_in(by_spelling[k], mask) == number_in(run[k], mask)
        and is_spelled(by_spelling[k], most, ledger, mask)
    }

    if run.get(i + 16) is some(later) { ledger.words.cells.prefetch(Int(later & mask)) }
    word = candidate(ledger, u32(next & mask))
    if word.most != most {
      sort_exactly(edit run, ledger, mask)
      return
    }

    first_bytes = ledger.words.first_bytes(word.key)
    proof joins(first_bytes, next & mask, mask)
    proof splits(next, mask)
    by_spelling.push((first_bytes & ~mask) | (next & mask))
  }

  spec unsorted = by_spelling
  proof spellings_are_coarse(unsorted, most, ledger, mask)
  sort_u64s(edit by_spelling)
  spec sorted = by_spelling
  proof starts_sorting(sorted, unsorted, ledger, mask)
  var start: Size = 0
  while start < by_spelling.size {
    // Each ticket before `start` is in its final position.
    invariant is_sorted_up_to(start, by_spelling, sorted, ledger, mask)

    spec earlier = by_spelling
    end = end_of_run(by_spelling, start, mask)
    if end - start > 1 { sort_exactly(edit by_spelling[start..end], ledger, mask) }
    proof sorts_run(start, end, by_spelling, earlier, sorted, ledger, mask)
    start = end
  }

  proof ends_sorting(start, by_spelling, sorted, unsorted, ledger, mask)
  for i, next in by_spelling {
    invariant every k in 0..i {
      number_in(run[k], mask) == number_in(by_spelling[k], mask)
        and rank_in(run[k], mask) == rank_in(before[k], mask)
    }

    proof joins(run[i], next & mask, mask)
    run[i] = (run[i] & ~mask) | (next & mask)
  }

  prove numbers_in(run, mask) == numbers_in(by_spelling, mask)
  prove numbers_in(unsorted, mask) == numbers_in(before, mask)
  proof renumbers(run, before, mask)
}

fn sort_exactly(edit run: [Ticket], ledger: Ledger, mask: u64) {
  spec before = old run

  proved require is_mask_for(mask, ledger), is_run(run, mask)
  claim is_permutation(run, before) and is_in_order(run, ledger, mask)

  var candidates = run.map(next => candidate(ledger, u32(next & mask)))
  spec unsorted = candidates
  prove unsorted.map(next => next.number) == numbers_in(before, mask)
  sort_candidates(edit candidates, ledger)
  for i, sorted in candidates {
    invariant every k in 0..i {
      number_in(run[k], mask) == candidates[k].number
        and rank_in(run[k], mask) == rank_in(before[k], mask)
    }

    proof joins(run[i], sorted.number, mask)
    run[i] = (run[i] & ~mask) | u64(sorted.number)
  }

  prove numbers_in(run, mask) == candidates.map(next => next.number)
  proof renumbers(run, before, mask)
}

inline fn sort_candidates(edit candidates: [Candidate], ledger: Ledger) {
  spec before = old candidates

  proved require every next in candidates { next.is_in(ledger) }
  claim is_permutation(candidates, before) and candidates.size == before.size
  claim every next in candidates { next.number < ledger.size() }
  claim every later in 0..candidates.size {
    every earlier in 0..later {
      not is_above(candidates[later].number, candidates[earlier].number, ledger)
    }
  }

  prove every a in before {
    every b in before {
      comes_before(a, b, ledger) == is_above(a.number, b.number, ledger)
    }
  } by {
    ledger.words.can_compare(a.key, b.key)
  }

  prove every a in before {
    every b in before { comes_before(a, b, ledger) returns _ }
  } by {
    ledger.words.can_compare(a.key, b.key)
  }

  prove is_strict_weak_order(before, (a, b) => comes_before(a, b, ledger))
  candidates.sort_with((a, b) => comes_before(a, b, ledger))
  prove every next in candidates { before.has(next) }
  prove candidates.sorted((a, b) => comes_before(a, b, ledger))
}

inline fn candidate(ledger: Ledger, number: u32) -> Candidate {
  claim result.number == number and result.is_in(ledger)

  most = ledger.total_at(number).most()
  Candidate { most, key: ledger.words.cells[number].key(), number }
}

inline fn comes_before(a: Candidate, b: Candidate, ledger: Ledger) -> Bool {
  claim if a.is_in(ledger) and b.is_in(ledger) { result == is_above(a.number, b.number, ledger) }

  if a.most != b.most { a.most > b.most } else { ledger.words.is_before(a.key, b.key) }
}
