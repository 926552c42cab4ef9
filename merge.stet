// Merging one board into another.

part of fading

// Two boards can't be merged, since their counts fade at different rates.
pub data HalfLivesDiffer { mine: HalfLife, other: HalfLife }

HalfLivesDiffer is Shown {
  fn text(self) -> Text {
    "can't merge a board with a half-life of {@other} into one with a half-life of {@mine}"
  }
}

// Two boards can't be merged, since a word's total would pass the limit that README.md gives.
pub data TooLarge {}

TooLarge is Shown {
  fn text(self) -> Text { "can't merge the boards, since a total would be too large" }
}

// Adds each of the other board's totals to this one's, and takes the later of their latest times.
// A mention that's on both boards counts twice. A merge that's refused changes nothing.
pub fn Board.merge(edit self, other: Board) fails HalfLivesDiffer | AfterCutoff | TooLarge {
  spec before = old self
  spec is_alike = other.half_life == before.half_life
  spec is_believed = other.latest <= before.cutoff

  claim if fails { identical(self, before) }
  claim (fails HalfLivesDiffer(_)) == not is_alike
  claim if fails HalfLivesDiffer(refusal) {
    refusal == HalfLivesDiffer { mine: before.half_life, other: other.half_life }
  }

  claim (fails AfterCutoff(_)) == (is_alike and not is_believed)
  claim if fails AfterCutoff(refusal) {
    refusal == AfterCutoff { at: other.latest, cutoff: before.cutoff }
  }

  // It's only too large if some total would be past the limit, and no word of the other's gets
  // there.
  claim if fails TooLarge(_) {
    any word: Text {
      not before.tally(word).plus(other.tally(word)).units.is_mergeable()
    }
  }

  claim if succeeds {
    every word: Text {
      other.tally(word).units == Units {} or @tally(word).units.is_mergeable()
    }
  }

  claim @half_life == before.half_life
  claim if succeeds {
    @latest == max(before.latest, other.latest)
      and every word: Text { @tally(word) == before.tally(word).plus(other.tally(word)) }
  }

  if other.half_life != @half_life {
    fail HalfLivesDiffer { mine: @half_life, other: other.half_life }
  }

  if other.latest > @cutoff { fail AfterCutoff { at: other.latest, cutoff: @cutoff } }

  roster = other.roster()
  if not @has_room_for(other, roster) { fail TooLarge {} }

  proof timeline.locate_keeps_order(
    min(@latest, other.latest),
    max(@latest, other.latest),
    @half_life,
  )
  if other.latest > @latest { @advance_to(other.latest) }
  prove @period == max(before.period, other.period)
  prove every word: Text { @tally(word) == before.tally(word).moved_to(@period) }
  @add_totals(other, roster)
}

fn Board.has_room_for(self, other: Board, roster: Roster) -> Bool {
  spec words = other.words_of(roster)

  proved require other.has_roster(roster)
  claim result or any word: Text {
    not @tally(word).plus(other.tally(word)).units.is_mergeable()
  }

  claim if result {
    every word in words { @tally(word).plus(other.tally(word)).units.is_mergeable() }
  }

  period = max(@period, other.period)
  for place in 0..roster.size() {
    invariant every at in 0..place {
      @tally(words[at]).plus(other.tally(words[at])).units.is_mergeable()
    }

    entry = other.entry(roster, place)
    if not @total(entry.word).has_room_for(entry.total, period) { return false }
  }

  true
}

fn Board.add_totals(edit self, other: Board, roster: Roster) {
  spec before = old self
  spec words = other.words_of(roster)

  proved require other.has_roster(roster), other.is_listed_by(words), other.period <= before.period
  claim identical(self, Board { ..before, ledger: @ledger })
  claim every word: Text { @tally(word) == before.tally(word).plus(other.tally(word)) }

  for place in 0..roster.size() {
    invariant every word: Text {
      @tally(word)
        == if words[..place].has(word.bytes) {
          before.tally(word).plus(other.tally(word))
        } else {
          before.tally(word)
        }
    }

    entry = other.entry(roster, place)
    prove not words[..place].has(entry.word.bytes)
    @add_entry(entry)
  }
}

// Each total is measured from the later landmark, and then they're added exactly.
spec fn Tally.plus(self, other: Tally) -> Tally {
  period = max(@period, other.period)
  Tally { period, units: @moved_to(period).units.plus(other.moved_to(period).units) }
}
