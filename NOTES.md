# Notes

## Open questions about the spec
None.

## What must always hold
1. A word's score never rises without a new mention of that word, or a merge with a board that has
   it. Neither of its bounds does.
2. Within one landmark period, arrival order makes no difference to any bit of a total.
3. One word is declared ahead of another only when their error bounds don't overlap. Giving it a
   better place declares it ahead.
4. The true score is always between the bounds, whatever bits were dropped, and the bounds are
   close. On a merged board, that's the true score of both boards' mentions.
5. No word is left off the list of leaders in favor of one that's behind it.
6. Nothing ages the words one by one: neither passing time nor a move of the landmark visits them,
   even if a merge moves it.
7. A mention is refused exactly when its count is above 0 and it's dated after the cutoff then in
   force.
8. Every answer is, bit for bit, that of a board that was never given the refused mentions.
9. Saving and loading changes no bit of any answer, then or after any later calls.
10. Boards with the same half-life, cutoff, latest time and totals save as the same bytes, and only
    bytes that would save back the same are loaded. No bytes make loading or reading panic.
11. What any release has saved loads in every later one.
12. Within one landmark period, splitting mentions among boards and merging them changes no bit.
13. A refused merge changes nothing.
14. A word never has a worse place than one that scores less, and equal scores share a place.
15. A word's place doesn't depend on which other words are asked about, and asking changes nothing.
16. No run of README.md's daily job that succeeds loses its mentions, and none fails because it had
    to wait for another.
17. If a word is in place P, which N words share, then its true place is from P to P + N - 1. That's
    one more than the number of words that truly score more.
18. Exactly N of the board's words are in that place, whichever words are asked about.

## Other rules
- Words that are too close to call share a place, and so do whole chains of them, even where one
  word's late mentions make the chain.
- Words are compared byte for byte, so "Rizz" and "rizz" are two words. The empty text is a word.
- A word may be of any length, and a long one costs time only for its own bytes. It doesn't slow a
  reading that neither asks about it nor returns it, however lately it was mentioned, unless that
  must tell two long words apart.
- A count of 0 isn't a mention, so it changes nothing and is never refused.
- A word that was never mentioned scores exactly 0. One that was keeps an upper bound above 0.
- The landmark moves by the timestamps of the counted mentions alone, and not by the size of the
  totals. Otherwise arrival order would decide where the periods end.
- Across a move of the landmark, arrival order may change the listed order of words that are too
  close to call, so long as neither is declared ahead.
- A merge is only refused as too large for a word that the other board has, measured from the merged
  board's landmark. The error doesn't name the word, since which is met first depends on how the
  board was built.
