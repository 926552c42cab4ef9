// Time, measured in half-lives from the start of 1970.
//
// Every 64th half-life is a landmark, and a *period* runs from one landmark to the next. So moving
// the landmark is a shift by whole words, and where it stands doesn't depend on what arrived first.

import u128 { U128 }
import ./powers { Exponent, steps_per_halving }

pub type HalfLife = Duration where it > 0s

internal const halvings_per_period = 64

// The number of a period. The one that starts in 1970 is 0.
pub type Period = Int where -(1 << 53) <= it <= 1 << 53

// A time as its period, and the halvings since that period's landmark.
internal data Point { period: Period, exponent: Exponent }

internal spec fn Point.steps(self) -> Int {
  @period * halvings_per_period * steps_per_halving + @exponent
}

// Returns the last point that isn't after the given time.
internal inline fn locate(at: Moment, half_life: HalfLife) -> Point {
  claim result.steps() == (at.micros() * steps_per_halving).floor_div(half_life.micros())

  halvings = at.micros().floor_div(half_life.micros())
  rest = u64(at.micros().floor_mod(half_life.micros()))
  (fraction, _) = rest.div_wide(0, u64(half_life.micros()))
  steps = Int(fraction >> 16)
  proof joins_quotients(at.micros(), half_life.micros(), halvings, rest, steps)
  Point {
    period: halvings.floor_div(halvings_per_period),
    exponent: halvings.floor_mod(halvings_per_period) * steps_per_halving + steps,
  }
}

internal proof fn locate_keeps_order(earlier: Moment, later: Moment, half_life: HalfLife) {
  require earlier <= later
  claim locate(earlier, half_life).steps() <= locate(later, half_life).steps()
  claim locate(earlier, half_life).period <= locate(later, half_life).period
}

proof fn joins_quotients(micros: Int, half_life: Int, halvings: Int, rest: Int, steps: Int) {
  require half_life > 0, micros == halvings * half_life + rest
  require steps * half_life <= rest * steps_per_halving < (steps + 1) * half_life
  claim (micros * steps_per_halving).floor_div(half_life) == halvings * steps_per_halving + steps
}

// One period as a range of microseconds, which locates a time within it by multiplying.
internal type Window {
  internal readonly half_life: HalfLife,
  internal readonly period: Period,
  start: Int = 0,

  // This is 0 if the half-life is too long for the range to fit in an Int.
  length: u64 = 0,

  // An offset is shifted up by `scale` to fill a word. Its product with `reciprocal` then has the
  // exponent, or one less, as its high word.
  scale: Int where 0 <= it < 64 = 0,
  reciprocal: u64 = 0,
}
  claim if @length > 0 {
    @length == @half_life.micros() * halvings_per_period
      and @length <= 1 << 61
      and @start == @period * @length
      and @length * (1 << @scale) < 1 << 64
      and @reciprocal == (1 << (112 - @scale)) / @half_life.micros()
  }

internal fn Window.new(half_life: HalfLife, period: Period) -> Window {
  claim result.half_life == half_life and result.period == period

  micros = u64(half_life.micros())
  if micros > 1 << 55 { return Window { half_life, period } }

  length = micros * halvings_per_period
  scale = length.leading_zeros()
  numerator = U128 { high: steps_per_halving }.shr(scale)
  (reciprocal, _) = numerator.high.div_wide(numerator.low, micros)
  Window { half_life, period, start: period * Int(length), length, scale, reciprocal }
}

internal inline fn Window.has(self, at: Moment) -> Bool {
  claim if result { locate(at, @half_life).period == @period }

  @offset(at) < @length
}

// Returns the exponent of a time that's in the window.
internal inline fn Window.exponent(self, at: Moment) -> Exponent {
  require @has(at)
  claim result == locate(at, @half_life).exponent

  offset = @offset(at)
  micros = u64(@half_life.micros())
  estimate = (offset <<% @scale).mul_high(@reciprocal)

  spec exact = offset * steps_per_halving / micros
  proof estimate_is_close(offset, micros, 1 << @scale, 1 << (112 - @scale), @reciprocal, estimate)
  proof splits_period(at.micros(), micros, @period, offset)

  // The remainder is below two half-lives, so the low words are enough to find it.
  remainder = offset *% steps_per_halving -% estimate *% micros
  prove remainder == offset * steps_per_halving - estimate * micros
  prove estimate + Int(remainder >= micros) == exact
  Int(estimate + u64(Int(remainder >= micros)))
}

internal inline fn Window.locate(self, at: Moment) -> Point {
  claim result == locate(at, @half_life)

  if @has(at) { Point { period: @period, exponent: @exponent(at) } } else { locate(at, @half_life) }
}

// A time before the start wraps around, to an offset that's past the end.
inline fn Window.offset(self, at: Moment) -> u64 { u64.wrap(at.micros() -% @start) }

proof fn estimate_is_close(
  offset: Int,
  micros: Int,
  up: Int,
  numerator: Int,
  reciprocal: Int,
  estimate: Int,
) {
  require offset >= 0, micros > 0, up > 0, offset * up < 1 << 64, up * numerator == 1 << 112
  require reciprocal == numerator / micros, estimate == offset * up * reciprocal / (1 << 64)
  claim 0 <= offset * steps_per_halving - estimate * micros < 2 * micros

  spec scaled = offset * up
  prove scaled * reciprocal * micros <= scaled * numerator <= scaled * (reciprocal + 1) * micros
  prove estimate * (1 << 64) <= scaled * reciprocal
  prove scaled * (reciprocal + 1) < (estimate + 2) * (1 << 64)
}

proof fn splits_period(at: Int, micros: Int, period: Int, offset: Int) {
  require micros > 0, offset >= 0, offset == at - period * halvings_per_period * micros
  claim (at * steps_per_halving).floor_div(micros)
    == period * halvings_per_period * steps_per_halving + offset * steps_per_halving / micros
}
