// Ranks a year of slang, with a half-life of 30 days.

import fading { Board }
import time

// The sightings are in no particular order, and the last has a mistyped year.
const sightings = [
  ("yeet", 900, "2026-01-10T12:00:00Z"),
  ("rizz", 120, "2026-11-20T18:30:00Z"),
  ("aura", 40, "2026-12-28T09:15:00Z"),
  ("rizz", 300, "2026-06-01T08:00:00Z"),
  ("slay", 20, "2026-11-01T00:00:00Z"),
  ("mid", 10, "2026-12-01T00:00:00Z"),
  ("yeet", 1, "2062-12-30T00:00:00Z"),
]

fn moment(stamp: Str) -> Moment {
  time.parse(stamp) else panic("the demo's timestamps are valid")
}

fn main() {
  now = moment("2026-12-31T00:00:00Z")
  var board = Board.new(half_life: 30 * 24h, cutoff: now)
  for (word, count, stamp) in sightings {
    board.add(word, count, moment(stamp)) catch _ {
      Console.print("Skipped {word} at {stamp}, which is in the future.")
    }
  }

  for leader in board.leaders(4, now) {
    standing = if leader.is_clear { "ahead of all below" } else { "too close to call" }
    Console.print("{leader.word}: {leader.score}, {standing}")
  }

  Console.print("A month on, rizz will be at {board.score("rizz", now + 30 * 24h)}.")
}
