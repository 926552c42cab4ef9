// Checks that one very long word doesn't slow the work on all the others. A call may go through its
// bytes a few times, but not once for each word that it meets, and a reading that has no use for it
// may not at all.

import ./long_word/others { check_others }
import ./long_word/readings { check_readings }
import ./long_word/top_ten { check_top_ten }

const long_size = 8_000_000

// The three run in turn, so that they don't disturb each other's times.
fn main() {
  check_readings(long_size)
  check_top_ten(long_size)
  check_others(long_size)
}
