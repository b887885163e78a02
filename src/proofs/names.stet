// Where a search of the table looks.

part of names

spec fn Slot.is_for(self, text: Text) -> Bool { @size != vacant and @text == text }

// The slot that a search for a name looks at after `steps` others.
spec fn probed(text: Text, size: Size, steps: Int) -> Int {
  claim 0 <= result < max(size, 1)

  if steps <= 0 { return home_of(hash_of_name(text), size) }
  next = probed(text, size, steps - 1) + 1
  if next >= size { 0 } else { next }
}

// Whether a search for a name finds no vacant slot in its first `steps`.
spec fn is_blocked(slots: [Slot], text: Text, steps: Int) -> Bool {
  1 <= slots.size <= Size.max_items()
    and every step in 0..steps { slots[probed(text, slots.size, step)].size != vacant }
}

spec fn is_reached(slots: [Slot], text: Text, at: Int) -> Bool {
  any steps in 0..most_probes {
    is_blocked(slots, text, steps) and probed(text, slots.size, steps) == at
  }
}
