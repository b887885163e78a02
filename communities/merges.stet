// Merges 10,000 of the most used tags in a crowd's day.

import moods { Tally }
import ./crowd { typed }

pub const merge_count = 10_000

// In `chain` they all end up in one group.
pub type Merging = pairs | chain

pub fn Merging.apply(self, edit tally: Tally) {
  for at in 0..merge_count {
    (tag, into) = if self is :pairs { (2 * at, 2 * at + 1) } else { (at, at + 1) }
    tally.merge(typed(tag, at % 4), typed(into, at % 3))
  }
}

// Returns the name of a tag's group, once the merges are made.
pub fn Merging.name_of(self, tag: Int) -> Text {
  name = match self {
    :pairs => if tag < 2 * merge_count { tag | 1 } else { tag }
    :chain => max(tag, merge_count)
  }

  typed(name, 0)
}
