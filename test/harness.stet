// What the timed scripts share. They're scripts because time is simulated in a test.

pub fn check(holds: Bool, what: Str) {
  if holds { return }
  Log.line("not true: {what}")
  panic("a check failed")
}

// Returns the work's result, and how long it took.
pub fn timed<T, E>(work: fn() -> T fails E) -> (T, Duration) fails E {
  began = Clock.monotonic()
  answer = work()
  (answer, Clock.monotonic() - began)
}

pub fn time<E>(work: fn() fails E) -> Duration fails E { timed(work).1 }

// A busy machine can slow any one run, so the two functions below make several.

// Returns how long the quickest of five runs takes.
pub fn best_time<E>(work: fn() fails E) -> Duration fails E {
  var best = 1h
  for _ in 0..5 { best = min(best, time(work)) }
  best
}

pub data Timing { taken: Duration, limit: Duration }

// Checks that one of the tries comes in under its limit, and prints their times.
pub fn check_speed<E>(what: Str, tries: Int, measure: fn() -> Timing fails E) fails E {
  for _ in 0..tries {
    timing = measure()
    Console.print("{what}: {timing.taken.micros()} us, with a limit of {timing.limit.micros()} us")
    if timing.taken < timing.limit { return }
  }

  Log.line("too slow: {what}")
  panic("a check failed")
}
