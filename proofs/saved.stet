// A board gets just the words that it loads, and only one list of entries describes it.

part of fading

spec fn has_entry_for(entries: [Entry], word: Str) -> Bool {
  any entry in entries { entry.word == word }
}

spec fn Board.has_loaded(self, entries: [Entry]) -> Bool {
  opaque
  @backlog.is_empty()
    and @ledger.size() == entries.size
    and are_sound(entries, @period)
    and (every entry in entries { @has_entry(entry) })
    and (every word: Text { @ledger.stores(word) == has_entry_for(entries, word) })
    and every word: Text { @ledger.stores(word) or @tally(word).units == Units {} }
}

spec fn Board.can_load(self, entry: Entry, entries: [Entry]) -> Bool {
  entry.total.period == @period
    and entry.total.units().is_loadable()
    and not @ledger.stores(entry.word)
    and if entries.last() is some(last) { entry.standing().is_above(last.standing()) }
}

proof fn Board.loads_one_more(self, before: Board, entries: [Entry], entry: Entry) {
  require before.has_loaded(entries), before.can_load(entry, entries), @has_added(before, entry)
  claim @has_loaded(entries + [entry])

  prove every below in entries { entry.standing().is_above(below.standing()) }
}

proof fn Board.has_loaded_all(self, saved: Saved) {
  (entries, words) = (saved.entries, words_in(saved.entries))

  require @has_heading(saved.heading),
    @has_loaded(entries),
    saved.heading.word_count == entries.size

  claim saved.is_sound() and saved.describes(self)

  prove every at, entry in entries { @standing(words[at]) == entry.standing() }
  prove every word: Text { words.has(word.bytes) or not has_entry_for(entries, word) } by {
    if entries.find_where(entry => entry.word == word) is some(at) { prove words[at] == word.bytes }
  }
}

// After some of a sound list's entries, the next one's bytes follow, and it passes each test.
proof fn Saved.goes_on(self, bytes: [u8], place: Int, rest: [u8], board: Board) {
  require @is_spelled_by(bytes), @is_sound(), 0 <= place < @entries.size
  require board.has_heading(@heading), board.has_loaded(@entries[..place])
  require envelope.contents_of(bytes)
    == heading_bytes(@heading) + @entries[..place].flat_map(entry_bytes) + rest
  claim rest.starts_with(entry_bytes(@entries[place]))
  claim board.can_load(@entries[place], @entries[..place])
}

proof fn Board.has_rising_entries(self, entries: [Entry]) {
  require @has_entries(entries)
  claim are_rising(entries)
}

// Of two lists that rise, one that has all of the other's entries is longer, or else the same.
proof fn rises_one_way(some_of: [Entry], all: [Entry]) {
  require are_rising(some_of), are_rising(all), every entry in some_of { all.has(entry) }
  claim some_of.size < all.size or some_of == all
  decreases all.size

  if some_of.last() is some(last) and all.find(last) is some(at) {
    earlier = some_of[..some_of.size - 1]

    rises_one_way(earlier, all[..at])
  }
}

proof fn Saved.is_the_only_one(self, board: Board, other: Saved, twin: Board) {
  require @describes(board),
    other.describes(twin),
    board.agrees_with(twin),
    board.size() == twin.size()
  require every entry in @entries { entry.total.units().is_loadable() }
  claim self == other

  prove every entry in @entries { other.entries.has(entry) } by {
    if words_in(other.entries).find(entry.word.bytes) is some(at) {
      prove other.entries[at].word == entry.word and twin.has_entry(other.entries[at])
    }
  }

  board.has_rising_entries(@entries)
  rises_one_way(@entries, other.entries)
}

proof fn Saved.is_sound_for(self, board: Board) {
  require @describes(board), board.is_loadable()
  claim @is_sound()

  prove every saved: Saved {
    if saved.describes(board)
        and every entry in saved.entries { entry.total.units().is_loadable() } {
      saved == self
    }
  } by {
    saved.is_the_only_one(board, self, board)
  }

  board.has_rising_entries(@entries)
  prove every later in 0..@entries.size {
    every earlier in 0..later { @entries[earlier].word != @entries[later].word }
  }
}

proof fn Saved.settles(self, board: Board, twin: Board) {
  require @describes(board), @describes(twin)
  claim board.agrees_with(twin) and board.size() == twin.size()

  prove every word: Text { board.tally(word) == twin.tally(word) }
}

proof fn Saved.has_one_spelling(
  self,
  board: Board,
  mine: [u8],
  other: Saved,
  twin: Board,
  theirs: [u8],
) {
  require @is_sound(), @describes(board), @is_spelled_by(mine)
  require other.describes(twin), other.is_spelled_by(theirs)
  require board.agrees_with(twin), board.size() == twin.size()
  claim mine == theirs

  @is_the_only_one(board, other, twin)
}
