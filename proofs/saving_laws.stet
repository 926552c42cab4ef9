// The rules about saved boards. As in laws.stet, each is a function that makes the calls and claims
// that the rule held, and nothing calls them.

part of fading

// The two have the same half-life, cutoff, latest time and totals.
spec fn Board.agrees_with(self, other: Board) -> Bool {
  @half_life == other.half_life
    and @cutoff == other.cutoff
    and @latest == other.latest
    and every word: Text { @tally(word) == other.tally(word) }
}

// Each word that it counts has a total above 0, and within the format's limits. That a board stores
// no word with a total of 0 is only tested.
spec fn Board.is_loadable(self) -> Bool {
  any saved: Saved {
    saved.describes(self) and every entry in saved.entries { entry.total.units().is_loadable() }
  }
}

// What's saved loads, as a board that agrees with the one that was saved.
internal fn Board.saved_and_loaded(self) -> Board {
  proved require @is_loadable()
  claim succeeds and result.agrees_with(self) and result.size() == @size()

  bytes = @save()
  prove every saved: Saved {
    if saved.describes(self) { saved.is_sound() }
  } by {
    saved.is_sound_for(self)
  }

  loaded = Board.load(bytes)
  prove every saved: Saved {
    if saved.describes(self) and saved.describes(loaded) {
      loaded.agrees_with(self) and loaded.size() == @size()
    }
  } by {
    saved.settles(loaded, self)
  }

  loaded
}

internal type Call =
  | set_cutoff(Moment)
  | add(Text, Count, Moment)
  | merge(Board)
  | merge_into(Board)

// Says whether the call was accepted.
fn Board.make(edit self, call: Call) -> Bool {
  match call {
    :set_cutoff(cutoff) => @set_cutoff(cutoff)
    :add(word, count, at) => @add(word, count, at) catch _ { return false }
    :merge(other) => @merge(other) catch _ { return false }
    :merge_into(other) => {
      var merged = copy other
      merged.merge(self) catch _ { return false }
      self = merged
    }
  }

  true
}

// A loaded board refuses the same mentions as the saved one, and has the same totals and scores,
// then and after any later calls. This leaves out whether the two refuse the same merges.
internal fn Board.ignores_reloading(self, calls: [Call], word: Str, now: Moment) -> Bool {
  proved require @is_loadable()
  claim succeeds and result

  var board = copy self, loaded = @saved_and_loaded()
  for call in calls {
    invariant board.agrees_with(loaded)

    if board.make(call) != loaded.make(call) { return call is :merge(_) | :merge_into(_) }
  }

  board.latest == loaded.latest
    and board.cutoff == loaded.cutoff
    and board.total(word) == loaded.total(word)
    and (now < board.latest or board.score(word, now) == loaded.score(word, now))
}

// Boards that agree save as the same bytes, however they were built.
internal fn Board.saves_as(self, other: Board) -> Bool {
  proved require @is_loadable(), @agrees_with(other), @size() == other.size()
  claim result

  (mine, theirs) = (@save(), other.save())
  prove every saved: Saved {
    every twin: Saved {
      if saved.describes(self)
          and saved.is_spelled_by(mine)
          and twin.describes(other)
          and twin.is_spelled_by(theirs) {
        mine == theirs
      }
    }
  } by {
    saved.is_sound_for(self)
    saved.has_one_spelling(self, mine, twin, other, theirs)
  }

  mine == theirs
}

// Any bytes that load, even forged ones, save back the same.
internal fn saves_back(bytes: [u8]) -> Bool {
  claim result

  board = Board.load(bytes) catch _ { return true }
  again = board.save()
  prove every saved: Saved {
    every twin: Saved {
      if saved.describes(board)
          and saved.is_sound()
          and saved.is_spelled_by(bytes)
          and twin.describes(board)
          and twin.is_spelled_by(again) {
        again == bytes
      }
    }
  } by {
    saved.has_one_spelling(board, bytes, twin, board, again)
  }

  again == bytes
}

// A saved board is refused if it's cut short, has bytes added at the end or has one byte changed.
internal fn Board.shows_damage(self, damaged: [u8]) -> ProofOnly<Bool> {
  claim result

  bytes = @save()
  proof if envelope.is_damaged_copy(bytes, damaged) { envelope.shows_damage(bytes, damaged) }
  _ = Board.load(damaged) catch _ { return proof_only(true) }
  proof_only(not envelope.is_damaged_copy(bytes, damaged))
}
