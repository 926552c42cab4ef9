# Reviews

## 2027-01-07, after places were added
**No bug found.** I tried the package from another project, added as README.md says.

- 642 random histories of adds, batches, cutoffs, merges (into itself too) and reloads, checked
  against true scores to 150 digits. That covered bounds, leaders, places, word counts, refusals and
  the saved heading. They had half-lives from 1 to 2^60 microseconds, both ends of time, the largest
  counts, many ties, thousands of words, and words that were empty, long or not ASCII.
- 20,000 forged boards with a right CRC, at and past the format's limits. None panicked when loaded,
  read, added to or merged. The 14,532 that loaded saved back the same, and printed the right
  digits.
- The benchmark's year with half-lives of 1, 3 and 30 days, and with its days in reverse. The lowest
  word's place took 0.3 to 0.75 s. On another board of 3.9 million words it took 31 MB.

### For the owner to decide
README.md or NOTES.md allows each of these, but they could hurt a user. The worst is first.

1. **Words that the board can tell apart may share a place, and nothing marks it.** This is the open
   question in NOTES.md.
   - With the ticket's half-life of 24 hours, 2.56 million of the year's 3.94 million words share
     place 1,381,676. Of those, 205,392 are certainly ahead of the lowest. With three days, 1.23
     million share the last place, and 302,262 are certainly ahead of the lowest.
   - The shared place is the best of them, so a word that's truly last is published as over two
     million places higher. Read 66 days after Wednesday, the ticket's three words are all first.
2. **One word's late mentions can change other words' places.** With a half-life of 24 hours, give
   "mid" 3 on 2027-02-15, "rizz" 1,000 and "aura" 10 sixty days earlier, and "groovy" 1 on
   1970-01-01, 100,000 times, as a feed with missing dates might. Read it on 2027-02-15. If "groovy"
   arrives first, their places are 1, 2, 3 and 4. If it arrives last they're 1, 2, 2 and 2, though
   "rizz" scores 100 times as much as "aura" and is certainly ahead of it.
3. **Some boards of 3.75 million words miss the ticket's one second for 300 places.** With a
   half-life of 24 hours, it took 2 to 2.7 s if every word had a count of 1,000 or more on
   2027-02-14, the day before a landmark, even with exact ties. It took about 2.5 s if every word
   had one mention today, and one at a different time 40 to 83 days ago. The year took 0.45 s here.
4. **A very long word slows `leaders` while it's among the last few mentions,** even if it isn't
   listed. On a board of 20,000 words, 1,000 calls for the top ten took 9 ms, and 880 ms once a word
   of 8 MB had been added.

README.md also said that only a long list of leaders uses more than one core. Saving or merging a
large board starts threads too.

## 2027-01-07, a second review
**No bug found.** I looked where the review above didn't, again from another project.

- **Other builds.** 400 random histories of up to 60,000 words, with lists whose limits sit at the
  sizes where the code changes its method, and some with over 200,000 moves of the landmark. None
  panicked or stored an unmentioned word, and loaded boards listed the same leaders. The first ones
  gave the same bytes and answers as WebAssembly (60), on one core (60), in a development build (40)
  and as JavaScript (12).
- **Other callers.** One board read and saved by 16 tasks or threads at once, in an isolated task,
  and in a task that was past its deadline. A program that imports the package releases.
- **Sizes.** 20 million words, and a saved board of 4.4 GB, whose CRC matched zlib's. 300,000 words
  that were built to share one hash stayed quick and got the right places.
- **Times.** 14 shapes of two million words, such as rising, falling, tied, faded and long with one
  beginning, each with ten limits for `leaders`, and with places, saving, loading and merging.
- **Text.** The errors at both ends of time and a microsecond apart, and 30,000 numbers against
  exact fractions, as floats and printed to as many as 4,000 places.
- **README.md's three examples.** The daily job also ran on a board of 84 MB, through a link, and on
  a broken link, an empty file and one that was cut short. It refused the last three.

### For the owner to decide
README.md or a ticket allows each of these, but they could hurt a user. The worst is first.

1. **Two runs of README.md's daily job that overlap lose one run's mentions, with no warning.** On a
   board of 3.75 million words a run takes about 2 s. I started two 0.3 s apart, and both succeeded.
   After a third, "rizz" scored about 40, where three runs in turn give about 60. That happened in
   all three tries. Files are the caller's job, but callers will copy the example, and nothing
   beside it says to run one at a time.
2. **Asking for every word's place takes over 30 times as long as listing every word.** Give each of
   3.75 million words its own number as its count, all at one time. Their places, asked in a
   scattered order, took 19 s, and `leaders` listed them all in 0.6 s. 100,000 places took 0.8 s.
   The ticket only asks for a few hundred, but README.md doesn't say when to list them instead.
3. **A short list of leaders is thousands of times slower if it ends in a large tie.** With 3.75
   million words that each have a count of 1 at one time, the top 100 took 0.3 s, against under
   0.1 ms with different counts. README.md says that such a list looks at every word, but gives no
   time. A board whose words have nearly all faded away is slow like that too.
4. **A forged board can load, and then save as bytes that don't load.** I forged one with a
   half-life of 24 hours whose only word had a sum of 2^255 - 1 units. After one more mention of
   that word, `save` succeeded, and `load` refused its bytes as `:damaged`. So a daily job that was
   given that file would replace it with one that it can't read. Ordinary data never comes near.
