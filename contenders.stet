// The words that could be leaders, so that a short list of leaders needn't look at every word.
//
// A word that isn't a contender has an upper bound no higher than the *bar*. Time scales every
// total alike, so a word can only pass the bar when it's mentioned.

import sorted/numbers { sort_u64s }
import ./cell { Ceilings }
import ./fixed { Fixed }
import ./total { Total }

internal type Contenders {
  // When there are twice this many, the bar is raised to leave at most this many. It's a field only
  // so that tests can shrink it.
  internal kept: Size where it > 0 = 1024,
  internal readonly numbers: List<u32> = [],
  internal readonly bar: Fixed = Fixed {},

  // How high a cell's sum can go before it has to be compared with the bar.
  internal readonly ceilings: Ceilings = cell.ceilings(Fixed {}),
}
  claim cell.stay_below(@ceilings, @bar)

internal fn Contenders.new() -> Contenders {
  claim result.numbers.is_empty()

  Contenders {}
}

internal inline fn Contenders.admit(edit self, number: u32) { @numbers.push(number) }

internal inline fn Contenders.is_full(self) -> Bool { @numbers.size >= 2 * @kept }

// Raises the bar, given each contender's upper bound, and returns the words that are now out.
internal simd fn Contenders.thin(edit self, mosts: [Fixed]) -> List<u32> {
  require mosts.size == @numbers.size, mosts.size > @kept
  spec before = old @numbers

  claim is_permutation(@numbers + result, before) and @bar >= old @bar
  claim every i, number in before { @numbers.has(number) or mosts[i] <= @bar }

  grades = mosts.map(most => most.grade())
  var sorted = copy grades
  sort_u64s(edit sorted)
  cut = sorted[mosts.size - @kept - 1]

  // Each number is written to both lists, since a branch on which it's in would be a coin toss.
  var leaving = copy @numbers, stayed: Size = 0, bar = @bar
  for i, grade in grades {
    invariant every k in i..before.size { @numbers[k] == before[k] }
    invariant is_permutation(@numbers[..stayed] + leaving[..i - stayed], before[..i])
    invariant every k in 0..i { grades[k] <= cut or @numbers[..stayed].has(before[k]) }
    invariant bar >= old @bar and every k in 0..i { grades[k] != cut or mosts[k] <= bar }

    spec (staying, left) = (@numbers[..stayed], leaving[..i - stayed])
    number = @numbers[i]
    @numbers[stayed] = number
    leaving[i - stayed] = number
    stayed += Int(grade > cut)
    if grade == cut { bar = max(bar, mosts[i]) }
    prove @numbers[..stayed] == if grade > cut { staying + [number] } else { staying }
    prove leaving[..i + 1 - stayed] == if grade > cut { left } else { left + [number] }
  }

  prove grades.has(cut)
  prove every k in 0..mosts.size { grades[k] > cut or mosts[k] <= bar } by {
    if grades.find(cut) is some(at) { fixed.grades_keep_order(mosts[at], mosts[k]) }
  }

  @numbers.truncate(stayed)
  leaving.truncate(mosts.size - stayed)
  @set_bar(bar)
  leaving
}

// Lowers the bar as a move of the landmark lowers each upper bound.
internal fn Contenders.move_by(edit self, periods: u8) {
  claim @bar.units() == total.halved_up((old @bar).units(), periods) and @numbers == old @numbers

  @set_bar(Total { period: 0, sum: @bar }.moved_to(periods).most())
}

fn Contenders.set_bar(edit self, bar: Fixed) {
  @bar = bar
  @ceilings = cell.ceilings(bar)
}
