# Notes

## What must always hold
1. A word's score never rises without a new mention of that word, or a merge with a board that has
   it. Neither of its bounds does.
2. Within one landmark period, no bit of a total depends on the order in which the mentions arrive,
   or on how they're split among boards that are then merged.
3. One word is declared ahead of another only when their error bounds don't overlap. Giving it a
   better place declares it ahead.
4. The true score is always between the bounds, whatever bits were dropped, and the bounds are
   close. On a merged board, that's the true score of both boards' mentions.
5. No word is left off the list of leaders in favor of one that's behind it.
6. Nothing ages the words one by one: neither passing time nor a move of the landmark visits them,
   even if a merge moves it.
7. A mention is refused exactly when its count is above 0 and it's dated after the cutoff then in
   force.
8. A refusal leaves no trace. Every answer is, bit for bit, that of a board that was never given the
   refused mentions or merges.
9. For a board within the format's limits, saving and loading changes no bit of any answer, then or
   after any later calls.
10. Boards with the same half-life, cutoff, latest time and totals save as the same bytes, and only
    bytes that would save back the same are loaded. No bytes make loading or reading panic.
11. A board within the format's limits that any release has saved loads in every later one.
12. Places are true to the scores, whichever words are asked about, and asking changes nothing. A
    word never has a worse place than one that scores less, and equal scores share a place. If a
    word is in place P, which N words share, then exactly N of the board's words are in that place,
    and its true place is from P to P + N - 1. That's one more than the number of words that truly
    score more.
13. No run of README.md's daily job that succeeds loses its mentions, and none fails because it had
    to wait for another.

## Other rules
- Words are compared byte for byte, so "Rizz" and "rizz" are two words. The empty text is a word.
- A word may be of any length, and a long one costs time only for its own bytes.
- A count of 0 isn't a mention, so it changes nothing.
- Across a move of the landmark, arrival order may change the listed order of words that are too
  close to call, so long as neither is declared ahead.
- The limit that makes a merge too large is measured from the merged board's landmark. The error
  doesn't name the word, since which is met first depends on how the board was built.
