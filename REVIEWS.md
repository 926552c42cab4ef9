# Reviews

## 2027-01-07, after places were added
**No bug found.** I tried the package from another project, added as README.md says.

- 642 random histories of adds, batches, cutoffs, merges (into itself too) and reloads, checked
  against true scores to 150 digits. That covered bounds, leaders, places, word counts, refusals and
  the saved heading. They had half-lives from 1 to 2^60 microseconds, both ends of time, the largest
  counts, many ties, thousands of words, and words that were empty, long or not ASCII.
- 20,000 forged boards with a right CRC, at and past the format's limits. None panicked when loaded,
  read, added to or merged. The 14,532 that loaded saved back the same, and printed the right
  digits.
- The benchmark's year with half-lives of 1, 3 and 30 days, and with its days in reverse. The lowest
  word's place took 0.3 to 0.75 s. On another board of 3.9 million words it took 31 MB.

### For the owner to decide
README.md or NOTES.md allows each of these, but they could hurt a user. The worst is first.

1. **Words that the board can tell apart may share a place, and nothing marks it.** This is the open
   question in NOTES.md.
   - With the ticket's half-life of 24 hours, 2.56 million of the year's 3.94 million words share
     place 1,381,676. Of those, 205,392 are certainly ahead of the lowest. With three days, 1.23
     million share the last place, and 302,262 are certainly ahead of the lowest.
   - The shared place is the best of them, so a word that's truly last is published as over two
     million places higher. Read 66 days after Wednesday, the ticket's three words are all first.
2. **One word's late mentions can change other words' places.** With a half-life of 24 hours, give
   "mid" 3 on 2027-02-15, "rizz" 1,000 and "aura" 10 sixty days earlier, and "groovy" 1 on
   1970-01-01, 100,000 times, as a feed with missing dates might. Read it on 2027-02-15. If "groovy"
   arrives first, their places are 1, 2, 3 and 4. If it arrives last they're 1, 2, 2 and 2, though
   "rizz" scores 100 times as much as "aura" and is certainly ahead of it.
3. **Some boards of 3.75 million words miss the ticket's one second for 300 places.** With a
   half-life of 24 hours, it took 2 to 2.7 s if every word had a count of 1,000 or more on
   2027-02-14, the day before a landmark, even with exact ties. It took about 2.5 s if every word
   had one mention today, and one at a different time 40 to 83 days ago. The year took 0.45 s here.
4. **A very long word slows `leaders` while it's among the last few mentions,** even if it isn't
   listed. On a board of 20,000 words, 1,000 calls for the top ten took 9 ms, and 880 ms once a word
   of 8 MB had been added.

README.md also said that only a long list of leaders uses more than one core. Saving or merging a
large board starts threads too.
