// Merging the changes into the ledger's ranking gives the ranking of all the words.

part of ranking

// Just the words before this position are above the standing.
spec fn is_position_of(position: Int, standing: Standing, numbers: [u32], ledger: Ledger) -> Bool {
  0 <= position <= numbers.size and every at in 0..numbers.size {
    standing_of(numbers[at], ledger).is_above(standing) == (at < position)
  }
}

proof fn divides(position: Int, standing: Standing, numbers: [u32], ledger: Ledger) {
  require 0 <= position <= numbers.size, is_ranked(numbers, ledger)
  require position == 0 or standing_of(numbers[position - 1], ledger).is_above(standing)
  require position == numbers.size or not standing_of(numbers[position], ledger).is_above(standing)
  claim is_position_of(position, standing, numbers, ledger)
}

spec fn Field.is_move(self, move: Move, numbers: [u32]) -> Bool {
  if move.1 is some(number) {
    @ledger.size() <= number < @ledger.size() + @changes.size
      and is_position_of(move.0, @standing(number), numbers, @ledger)
  } else {
    move.0 < numbers.size and not @has(numbers[move.0])
  }
}

spec fn has_arrival(moves: [Move], number: Int) -> Bool {
  any move in moves { move.1 is some(arrival) and arrival == number }
}

spec fn has_departure(moves: [Move], position: Int) -> Bool {
  any move in moves { move.1 is none and move.0 == position }
}

spec fn Field.are_moves(self, moves: [Move], numbers: [u32]) -> Bool {
  (every move in moves { @is_move(move, numbers) })
    and (every i in 0..@changes.size { has_arrival(moves, @ledger.size() + i) })
    and every position in 0..numbers.size {
      @has(numbers[position]) or has_departure(moves, position)
    }
}

spec fn Field.arrives_first(self, a: Move, b: Move) -> Bool {
  if a.1 is some(first) and b.1 is some(second) { @is_above(first, second) }
}

spec fn Field.has_arrivals_in_order(self, moves: [Move]) -> Bool {
  every later in 0..moves.size {
    every earlier in 0..later { @arrives_first(moves[earlier], moves[later]) }
  }
}

proof fn finds_old_position(
  position: Int,
  change: Change,
  number: u32,
  numbers: [u32],
  wanted: Int,
  ledger: Ledger,
) {
  require change.is_to(ledger), change.number == number, is_top(numbers, wanted, ledger)
  require accounts_for(numbers, wanted, number, ledger)
  require is_position_of(
    position,
    Standing { most: ledger.units_at(number).most, word: change.word.bytes },
    numbers,
    ledger,
  )
  claim every at in 0..numbers.size { (numbers[at] == number) == (at == position) }

  prove is_position_of(position, standing_of(number, ledger), numbers, ledger)

  if numbers.find(number) is some(at) {
    prove at == 0 or is_above(numbers[at - 1], numbers[at], ledger)
  }
}

proof fn Field.orders_arrivals(self, moves: [Move], numbers: [u32]) {
  require every move in moves { @is_move(move, numbers) }
  require every later in 0..moves.size {
    every earlier in 0..later {
      moves[earlier].0 < moves[later].0 or @arrives_first(moves[earlier], moves[later])
    }
  }

  claim every later in 0..moves.size {
    every earlier in 0..later { @arrives_first(moves[earlier], moves[later]) }
  } by {
    if moves[earlier].0 < moves[later].0
        and moves[earlier].1 is some(first)
        and moves[later].1 is some(second) {
      between = standing_of(numbers[moves[earlier].0], @ledger)
      prove between.is_above(@standing(second)) and not between.is_above(@standing(first))
    }
  }
}

// Each word has just one number.
internal proof fn Field.numbers_words_once(self, a: Int, b: Int) {
  require are_changes_to(@changes, @ledger), @has(a), @has(b)
  claim (@standing(a).word == @standing(b).word) == (a == b)
}

spec fn Field.can_merge(self, numbers: [u32], moves: [Move]) -> Bool {
  are_changes_to(@changes, @ledger)
    and is_ranked(numbers, @ledger)
    and (every number in numbers { number < @ledger.size() })
    and @are_moves(moves, numbers)
    and @has_arrivals_in_order(moves)
    and every later in 0..moves.size {
      every earlier in 0..later { moves[earlier].0 <= moves[later].0 }
    }
}

// It comes before each word that's still to be merged.
spec fn Field.precedes_rest(
  self,
  number: Int,
  done: Int,
  at: Int,
  numbers: [u32],
  moves: [Move],
) -> Bool {
  (every position in max(done, 0)..numbers.size {
    not @has(numbers[position]) or @is_above(number, numbers[position])
  })
    and every later in max(at, 0)..moves.size {
      if moves[later].1 is some(arrival) { @is_above(number, arrival) }
    }
}

// The first `done` numbers and the first `at` moves have been merged.
spec fn Field.has_merged(
  self,
  merged: [u32],
  done: Int,
  at: Int,
  numbers: [u32],
  moves: [Move],
) -> Bool {
  opaque
  0 <= done <= numbers.size
    and 0 <= at <= moves.size
    and @can_merge(numbers, moves)
    and @has_in_order(merged)
    and (every number in merged { @precedes_rest(number, done, at, numbers, moves) })
    and (every position in 0..done { not @has(numbers[position]) or merged.has(numbers[position]) })
    and every earlier in 0..at {
      if moves[earlier].1 is some(arrival) { merged.has(arrival) } else { moves[earlier].0 < done }
    }
}

// The numbers up to the next move haven't changed, so they can be copied.
proof fn Field.copies(
  self,
  merged: [u32],
  done: Int,
  end: Int,
  at: Int,
  numbers: [u32],
  moves: [Move],
) {
  require @has_merged(merged, done, at, numbers, moves), 0 <= done <= end <= numbers.size
  require 0 <= at <= moves.size, at == moves.size or end <= moves[at].0
  claim @has_merged(merged + numbers[done..end], end, at, numbers, moves)
  decreases end

  if done < end {
    @copies(merged, done, end - 1, at, numbers, moves)
    @copies_one(merged + numbers[done..end - 1], end - 1, at, numbers, moves)
  }
}

proof fn Field.copies_one(self, merged: [u32], done: Int, at: Int, numbers: [u32], moves: [Move]) {
  require @has_merged(merged, done, at, numbers, moves), 0 <= done < numbers.size
  require 0 <= at <= moves.size, at == moves.size or done < moves[at].0
  claim @has_merged(merged + [numbers[done]], done + 1, at, numbers, moves)
}

proof fn Field.merges(
  self,
  merged: [u32],
  done: Int,
  earlier: [u32],
  start: Int,
  at: Int,
  numbers: [u32],
  moves: [Move],
) {
  require 0 <= at < moves.size, 0 <= start <= moves[at].0 <= numbers.size
  require @has_merged(earlier, start, at, numbers, moves)
  require if moves[at].1 is some(number) {
    merged == earlier + numbers[start..moves[at].0] + [number] and done == moves[at].0
  } else {
    merged == earlier + numbers[start..moves[at].0] and done == moves[at].0 + 1
  }

  claim @has_merged(merged, done, at + 1, numbers, moves)

  @copies(earlier, start, moves[at].0, at, numbers, moves)
}

// It has each change, and each number that hasn't changed, in order.
spec fn Field.is_merge_of(self, merged: [u32], numbers: [u32]) -> Bool {
  @has_in_order(merged)
    and (every number in numbers { not @has(number) or merged.has(number) })
    and every i in 0..@changes.size { is_listed(merged, @ledger.size() + i) }
}

proof fn Field.ends_merging(
  self,
  merged: [u32],
  earlier: [u32],
  done: Int,
  numbers: [u32],
  moves: [Move],
) {
  require 0 <= done <= numbers.size, @has_merged(earlier, done, moves.size, numbers, moves)
  require merged == earlier + numbers[done..]
  claim @is_merge_of(merged, numbers)
}

// Where the word that had this number in the ledger is now.
spec fn Field.position_of(self, number: Int, merged: [u32]) -> Int {
  opaque
  merged.find_where(next => @standing(next).word == standing_of(number, @ledger).word)
    else merged.size
}

// Each word of the ledger's ranking is still there, and stands no lower.
proof fn Field.keeps_word(self, number: u32, merged: [u32], numbers: [u32]) {
  position = @position_of(number, merged)
  was = standing_of(number, @ledger)

  require are_changes_to(@changes, @ledger), @is_merge_of(merged, numbers)
  require numbers.has(number), number < @ledger.size()

  claim 0 <= position < merged.size
    and @standing(merged[position]).word == was.word
    and @standing(merged[position]).most >= was.most

  changed = @changes.find_where(change => is_change_of(change, number))
  now = if changed is some(i) { @ledger.size() + i } else { Int(number) }

  prove is_listed(merged, now) and @has(now)
  prove @standing(now).word == was.word and @standing(now).most >= was.most
  @numbers_words_once(merged[position], now)
}

// So a word that was below all of a full ranking is below as many words now.
proof fn Field.keeps_out(self, number: Int, merged: [u32], numbers: [u32]) {
  wanted = numbers.size

  require are_changes_to(@changes, @ledger), @is_merge_of(merged, numbers)
  require wanted > 0, is_top(numbers, wanted, @ledger), 0 <= number < @ledger.size()
  require is_above(numbers[wanted - 1], number, @ledger)

  claim merged.size >= wanted and @is_above(merged[wanted - 1], number)

  prove every next in numbers {
    position = @position_of(next, merged)
    0 <= position < merged.size
      and @standing(merged[position]).word == standing_of(next, @ledger).word
      and @is_above(merged[position], number)
  } by {
    @keeps_word(next, merged, numbers)
  }

  prove every later in 0..wanted {
    every earlier in 0..later {
      @position_of(numbers[earlier], merged) != @position_of(numbers[later], merged)
    }
  } by {
    prove is_above(numbers[earlier], numbers[later], @ledger)
    @ledger.words.catalog().numbers_its_word(numbers[earlier])
    @ledger.words.catalog().numbers_its_word(numbers[later])
    unfold standing_of(numbers[earlier], @ledger)
  }

  if numbers.first_where(next => @position_of(next, merged) >= wanted - 1) is some(next) {
    position = @position_of(next, merged)
    prove position == wanted - 1 or @is_above(merged[wanted - 1], merged[position])
  } else {
    pigeonhole_in_range(numbers, next => @position_of(next, merged), 0, wanted - 1)
  }
}

proof fn Field.cuts(self, merged: [u32], numbers: [u32], wanted: Int) {
  top = merged[..wanted.clamp(0, merged.size)]

  require wanted > 0, are_changes_to(@changes, @ledger), @is_merge_of(merged, numbers)
  require is_top(numbers, wanted, @ledger)
  require every number in 0..@ledger.size() { accounts_for(numbers, wanted, number, @ledger) }

  claim @has_top(top, wanted)

  prove every number in 0..@ledger.size() + @changes.size {
    not @has(number)
      or is_listed(top, number)
      or (top.size == wanted and @is_above(top[wanted - 1], number))
  } by {
    if merged.find_where(next => next == number) is none
        and number < @ledger.size()
        and @has(number) {
      prove accounts_for(numbers, wanted, number, @ledger)
      @keeps_out(number, merged, numbers)
    }
  }
}

internal spec fn Field.units(self, number: Int) -> Units {
  if @changes.get(number - @ledger.size()) is some(change) {
    change.total.units()
  } else {
    @ledger.units_at(number)
  }
}

internal proof fn Field.shows(self, number: Int) {
  cell = @ledger.words.cells.get(number)

  claim if cell is some(found) {
    @ledger.words.is_key_of(found.key(), @standing(number).word) and is_word(@standing(number).word)
  }

  claim if are_changes_to(@changes, @ledger) { @standing(number).most == @units(number).most }
}

// A word's number, or -1 if it has never been mentioned.
internal spec fn Field.number_of(self, word: [u8]) -> Int {
  opaque
  if @changes.find_where(change => change.word.bytes == word) is some(i) {
    return @ledger.size() + i
  }

  number = @ledger.words.catalog().number_of(word)
  if number < @ledger.size() { number } else { -1 }
}

internal proof fn Field.finds(self, word: [u8]) {
  number = @number_of(word)

  require are_changes_to(@changes, @ledger)

  claim number < 0 or (@has(number) and @standing(number).word == word)
  claim (number >= @ledger.size()) == has_change(@changes, word)
  claim if number < @ledger.size() { @units(number) == @ledger.units_of(word) }
  claim every other in 0..@ledger.size() + @changes.size {
    if @has(other) and @standing(other).word == word { other == number }
  }
}

// One number for each word: its own in the ledger, if it has one.
spec fn first_numbers(size: Int, changes: [Change]) -> [Int] {
  require size >= 0
  claim result.size == size + changes.count(change => change.number is none)
  claim result.all_distinct(number => number)
  claim every number in result { is_first_number(number, size, changes) }
  claim every number in 0..size + changes.size {
    result.has(number) or not is_first_number(number, size, changes)
  }

  last = changes.last() else return range_list(0, size)
  earlier = first_numbers(size, changes[..changes.size - 1])
  if last.number is none { earlier + [size + changes.size - 1] } else { earlier }
}

spec fn is_first_number(number: Int, size: Int, changes: [Change]) -> Bool {
  0 <= number < size + changes.size and (number < size or changes[number - size].number is none)
}

spec fn Field.first_number(self, number: Int) -> Int {
  if @changes.get(number - @ledger.size()) is some(change) and change.number is some(was) {
    Int(was)
  } else {
    number
  }
}

// A ranking is as long as was wanted, or has each word once.
internal proof fn Field.counts(self, numbers: [u32], wanted: Int) {
  require are_changes_to(@changes, @ledger), @has_top(numbers, wanted)
  claim numbers.size
    == min(wanted, @ledger.size() + @changes.count(change => change.number is none))

  size = @ledger.size()
  firsts = first_numbers(size, @changes)

  pigeonhole(numbers, number => @first_number(number), firsts)
  if numbers.size < wanted {
    renumbered = numbers.map(number => @first_number(number))
    prove every first in firsts { renumbered.has(first) } by {
      now = if @changes.find_where(change => is_change_of(change, first)) is some(i) {
        size + i
      } else {
        first
      }

      prove @has(now) and @first_number(now) == first
    }

    pigeonhole(firsts, number => number, renumbered)
  }
}
