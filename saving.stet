// Saving a board as bytes, and loading it again.

part of fading

// Returns the bytes that `load` reads. They're the same for any boards with the same half-life,
// cutoff, latest time and totals.
pub fn Board.save(self) -> List<u8> {
  claim any saved: Saved { saved.is_spelled_by(result) and saved.describes(self) }

  roster = @roster()
  heading = Heading {
    half_life: @half_life,
    cutoff: @cutoff,
    latest: @latest,
    word_count: u32(roster.size()),
  }

  var contents = List<u8>()
  records.put_heading(edit contents, heading)
  spec var entries = List<Entry>()
  for place in 0..roster.size() {
    invariant entries.size == place
      and contents == heading_bytes(heading) + entries.flat_map(entry_bytes)
    invariant every at, entry in entries {
      entry.word.bytes == @words_of(roster)[at] and @has_entry(entry)
    }

    entry = @entry(roster, place)
    records.put_entry(edit contents, entry)
    spec entries = entries + [entry]
  }

  bytes = envelope.seal(contents)
  prove words_in(entries) == @words_of(roster)
  spec saved = Saved { heading, entries }
  prove saved.is_spelled_by(bytes) and saved.describes(self)
  bytes
}

// Returns the board that was saved as these bytes. It refuses any that wouldn't save back the same.
pub fn Board.load(bytes: [u8]) -> Board fails Unloadable {
  claim if succeeds {
    any saved: Saved {
      saved.is_spelled_by(bytes) and saved.is_sound() and saved.describes(result)
    }
  }

  claim every saved: Saved {
    if saved.is_spelled_by(bytes) and saved.is_sound() { succeeds and saved.describes(result) }
  }

  contents = envelope.unseal(bytes)
  var input = cursor.new(contents)
  heading = records.read_heading(edit input)
  var board = Board.headed_by(heading), last: Entry? = none
  spec var entries = List<Entry>()
  for place in 0..Int(heading.word_count) {
    invariant entries.size == place and last == entries.last()
    invariant contents == heading_bytes(heading) + entries.flat_map(entry_bytes) + input.rest
    invariant board.has_heading(heading) and board.has_loaded(entries)
    invariant every saved: Saved {
      if saved.is_spelled_by(bytes) and saved.is_sound() {
        saved.heading == heading and entries == saved.entries[..place]
      }
    }

    prove every saved: Saved {
      if saved.is_spelled_by(bytes) and saved.is_sound() {
        input.rest.starts_with(entry_bytes(saved.entries[place]))
          and board.can_load(saved.entries[place], entries)
      }
    } by {
      saved.goes_on(bytes, place, input.rest, board)
    }

    entry = records.read_entry(edit input, board.period)
    if not entry.total.is_loadable() or board.ledger.has(entry.word) { fail :damaged }
    if last is some(below) and not entry.is_above(below) { fail :damaged }

    spec before = board
    board.add_entry(entry)
    proof board.loads_one_more(before, entries, entry)
    spec entries = entries + [entry]
    last = entry
  }

  if not input.is_at_end() { fail :damaged }
  spec whole = Saved { heading, entries }
  proof board.has_loaded_all(whole)
  prove whole.is_spelled_by(bytes)
  board
}

// Returns a board that has no words yet.
fn Board.headed_by(heading: Heading) -> Board {
  claim result.has_heading(heading) and result.has_loaded([])

  var board = Board.new(heading.half_life, heading.cutoff)
  if heading.latest > board.latest { board.advance_to(heading.latest) }
  board
}

// What a saved board says.
spec data Saved { heading: Heading, entries: List<Entry> }

spec fn Saved.is_spelled_by(self, bytes: [u8]) -> Bool {
  envelope.is_sealed(bytes)
    and envelope.contents_of(bytes) == heading_bytes(@heading) + @entries.flat_map(entry_bytes)
}

// It has the board's times, and each of its words in order with its total.
spec fn Saved.describes(self, board: Board) -> Bool {
  board.has_heading(@heading)
    and @heading.word_count == @entries.size
    and board.has_entries(@entries)
}

// It keeps the format's rules.
spec fn Saved.is_sound(self) -> Bool {
  @heading.word_count == @entries.size
    and are_sound(@entries, locate(@heading.latest, @heading.half_life).period)
}

spec fn are_sound(entries: [Entry], period: Int) -> Bool {
  opaque
  (every entry in entries {
    entry.total.period == period and entry.total.units().is_loadable()
  })
    and are_rising(entries)
    and every later in 0..entries.size {
      every earlier in 0..later { entries[earlier].word != entries[later].word }
    }
}

spec fn are_rising(entries: [Entry]) -> Bool {
  every later in 0..entries.size {
    every earlier in 0..later {
      entries[later].standing().is_above(entries[earlier].standing())
    }
  }
}

spec fn Board.has_heading(self, heading: Heading) -> Bool {
  @half_life == heading.half_life and @cutoff == heading.cutoff and @latest == heading.latest
}

spec fn Board.has_entries(self, entries: [Entry]) -> Bool {
  @is_listed_by(words_in(entries)) and every entry in entries { @has_entry(entry) }
}

spec fn words_in(entries: [Entry]) -> [List<u8>] { entries.map(entry => entry.word.bytes) }
