// What some words' cells have no room for, found by their numbers.
//
// Just before a landmark, that may be nearly every word. So this uses no hash: a reading that goes
// through the words can then ask for each part before it's needed.

import ./total { Total }

data Spill { number: u32, rest: Total }

internal type Spills {
  entries: List<Spill> = [],

  // Where each word's entry is. For a word that has none, this means nothing.
  slots: List<u32> = [],
}
  claim every at, entry in @entries { entry.number < @slots.size and @slots[entry.number] == at }

internal fn Spills.new() -> Spills { Spills {} }

internal inline fn Spills.size(self) -> Size { @entries.size }

internal inline fn Spills.get(self, number: u32) -> Total? { @entries[try @find(number)].rest }

internal fn Spills.set(edit self, number: u32, rest: Total) {
  claim every other: u32 {
    @get(other) == if other == number { some(rest) } else { (old self).get(other) }
  }

  if @find(number) is some(at) {
    @entries[at].rest = rest
    return
  }

  if number >= @slots.size { @slots.grow_to(Int(number) + 1, 0) }
  @slots[number] = u32(@entries.size)
  @entries.push(Spill { number, rest })
}

internal fn Spills.remove(edit self, number: u32) {
  claim every other: u32 {
    @get(other) == if other == number { none } else { (old self).get(other) }
  }

  at = @find(number) else return
  _ = @entries.swap_remove(at)
  if @entries.get(at) is some(moved) { @slots[moved.number] = u32(at) }
}

// Starts to load a word's slot.
internal inline fn Spills.prefetch_slot(self, number: Size) { @slots.prefetch(number) }

// Reads a word's slot, and starts to load its entry.
internal inline fn Spills.prefetch(self, number: Size) {
  if @slots.get(number) is some(at) { @entries.prefetch(at) }
}

inline fn Spills.find(self, number: u32) -> Size? {
  at = Int(try @slots.get(number))
  if @entries.get(at)?.number == number { at } else { none }
}
