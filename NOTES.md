# Notes

## Open questions about the spec
- **What is a score at a time before the latest mention?** A total can't be taken apart again, so
  that mention would count for more than it ever did. Such a reading is refused.
- **Should a timestamp far in the future be refused?** The package has no clock, so it takes every
  timestamp as true. After a wrong one, each reading at the real time is refused and names that
  timestamp. Only a new board cures that, since the landmark has moved past every real mention.
  Callers check timestamps that they don't trust, as the demo does. The alternative is for `add` to
  take the latest time that it should believe, and fail after that.
- **When does the landmark move?** The spec says "as the totals grow". Here it moves by 64 halvings
  whenever a mention's weight has grown by 2^64, which depends on the timestamps alone. If it went
  by the size of the sums, arrival order would decide where the periods end.
- **May arrival order change the order of words that are too close to call?** Here it can, across a
  move of the landmark. A mention that arrives after the move is rounded by itself, so its word gets
  wider bounds and is listed above one with the same mentions that came in time. Neither is declared
  ahead. Ruling that out would mean keeping each word's sums for earlier periods too.

## What must always hold
1. A word's score never rises without a new mention of that word. Neither of its bounds does.
2. Within one landmark period, arrival order makes no difference to any bit of a total.
3. One word is declared ahead of another only when their error bounds don't overlap.
4. The true score is always between the bounds, whatever bits were dropped, and the bounds are close.
5. No word is left off the list of leaders in favor of one that's behind it.
6. Nothing ages the words one by one: neither passing time nor a move of the landmark visits them.

## Other rules
- Words are compared byte for byte, so "Rizz" and "rizz" are two words. The empty text is a word.
- A word may be of any length, and a long one costs time only for its own bytes.
- A count of 0 isn't a mention, and changes nothing.
- A word that was never mentioned scores exactly 0. One that was keeps an upper bound above 0.
