// Merging one board into another.

part of fading

// Two boards can't be merged, since their counts fade at different rates.
pub data HalfLivesDiffer { mine: HalfLife, other: HalfLife }

HalfLivesDiffer is Shown {
  fn text(self) -> Text {
    "can't merge a board with a half-life of {@other} into one with a half-life of {@mine}"
  }
}

// Two boards can't be merged, since a word's total would pass the limit that README.md gives.
pub data TooLarge {}

TooLarge is Shown {
  fn text(self) -> Text { "can't merge the boards, since a total would be too large" }
}

// Adds each of the other board's totals to this one's, and takes the later of their latest times.
// A mention that's on both boards counts twice. A merge that's refused changes nothing.
pub fn Board.merge(edit self, other: Board) fails HalfLivesDiffer | AfterCutoff | TooLarge {
  if other.half_life != @half_life {
    fail HalfLivesDiffer { mine: @half_life, other: other.half_life }
  }

  if other.latest > @cutoff { fail AfterCutoff { at: other.latest, cutoff: @cutoff } }

  roster = other.roster()
  period = max(@period, other.period)
  for place in 0..roster.size() {
    entry = roster.entry(place, other.ledger)
    if not @total(entry.word).has_room_for(entry.total, period) { fail TooLarge {} }
  }

  if other.latest > @latest { @advance_to(other.latest) }
  for place in 0..roster.size() {
    entry = roster.entry(place, other.ledger)
    @ledger.add_total(entry.word, entry.total)
  }
}
