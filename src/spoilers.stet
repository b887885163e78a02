// Works out which tags are spoilers, from the marks and the groups.

import ./groups { Groups }
import ./spelling { letters_and_digits, tidy, without_lettered_emoji }

// What a mark and a tag are compared by. One with no letters or digits stands for itself, or else
// marking one emoji would hide them all.
pub fn spoiler_key(tidied: Str) -> Text {
  letters = letters_and_digits(tidied)
  if letters.is_empty() { tidied } else { letters }
}

// Takes the keys of the marks, and a tidy spelling. "Spoiler free" counts too, since hiding too
// much does little harm.
pub fn is_covered(marks: Set<Text>, tag: Str) -> Bool {
  claim if marks.has(spoiler_key(tag)) { result }
  claim if tag.contains("spoiler") { result }
  claim if letters_and_digits(tag).contains("spoiler") { result }

  key = spoiler_key(tag)
  marks.has(key) or key.contains("spoiler") or tag.contains("spoiler")
}

// A tag is hidden if any of its readings is covered. It always reads as its tidy spelling.
pub data Reading { tag: Text, spelling: Text }

// Reads a tag without the emoji that tidy into letters or digits, as "the dog dies™" has. Returns
// none if it has no such emoji or nothing else.
pub fn undisguised(typed: Str) -> Reading? {
  letters = letters_and_digits(tidy(try without_lettered_emoji(typed)))
  if letters.is_empty() { none } else { Reading { tag: tidy(typed), spelling: letters } }
}

// All that's hidden while the marks and the groups stay as they are.
pub type Spoilers {
  // The keys of the real marks, and of every tag in a group that has a spoiler.
  marks: Set<Text>,
  // The tags that have another reading which those cover.
  disguised: Set<Text>,
}

// `disguises` has each reading of a tag other than its tidy spelling.
pub fn Spoilers.new(marked: Set<Text>, groups: Groups, disguises: [Reading]) -> Spoilers {
  claim every tag: Text {
    if is_covered(marked, tag) { result.hides(tag) }
  }

  claim every reading in disguises {
    if is_covered(marked, reading.spelling) { result.hides(reading.tag) }
  }

  claim result.has_spread_through(groups)

  // Without a merge, there are no marks but the real ones.
  claim if groups.merged_tags().is_empty() { result.marks == marked }

  // A lone tag doesn't count as marked.
  readings = groups.merged_tags().map(tag => Reading { tag, spelling: tag })
    + disguises.filter(reading => groups.is_merged(reading.tag))
  marks = spread(marked, groups, readings)

  var disguised = Set<Text>()
  for reading in disguises {
    if is_covered(marks, reading.spelling) { disguised.add(reading.tag) }
  }

  Spoilers { marks, disguised }
}

// Marks the whole group of each tag that has a covered reading, until those marks cover no more.
fn spread(marked: Set<Text>, groups: Groups, readings: [Reading]) -> Set<Text> {
  claim result.has_all(marked) and (readings.size > 0 or result == marked)
  claim every reading in readings {
    if is_covered(result, reading.spelling) {
      has_group(result, groups, groups.name_of(reading.tag))
    }
  }

  // The tags that are known to be spoilers, and those that a mark with each key would make so.
  var pending = List<Text>(), waiting = Map<Text, List<Text>>()
  for at, reading in readings {
    invariant every done in readings[..at] {
      if is_covered(marked, done.spelling) {
        pending.has(done.tag)
      } else {
        is_waiting(waiting, done)
      }
    }

    if is_covered(marked, reading.spelling) {
      pending.push(reading.tag)
    } else {
      waiting.get_or_insert(spoiler_key(reading.spelling), []).push(reading.tag)
    }
  }

  var marks = copy marked, marked_groups = Set<Text>()
  while pending.pop() is some(spoiler) {
    invariant marks.has_all(marked)
      and (readings.size > 0 or (pending.is_empty() and marks == marked))
    invariant every name in marked_groups { has_group(marks, groups, name) }
    invariant every reading in readings {
      if is_covered(marks, reading.spelling) {
        pending.has(reading.tag) or marked_groups.has(groups.name_of(reading.tag))
      } else {
        is_waiting(waiting, reading)
      }
    }

    if marked_groups.add(groups.name_of(spoiler)) {
      mark_all(groups.tags_with(spoiler), waiting, edit marks, edit pending)
    }
  }

  marks
}

// Marks some tags, and adds to `pending` those that were waiting for the new marks.
fn mark_all(
  tags: [Text],
  waiting: Map<Text, List<Text>>,
  edit marks: Set<Text>,
  edit pending: List<Text>,
) {
  claim marks.has_all(old marks) and every tag in tags { marks.has(spoiler_key(tag)) }
  claim every tag in old pending { pending.has(tag) }
  claim every key, covered in waiting {
    (old marks).has(key) or not marks.has(key) or every tag in covered { pending.has(tag) }
  }

  for tag in tags {
    key = spoiler_key(tag)
    if marks.add(key) and waiting.get(key) is some(covered) { pending.extend(covered) }
  }
}

spec fn is_waiting(waiting: Map<Text, List<Text>>, reading: Reading) -> Bool {
  waiting.get(spoiler_key(reading.spelling)) is some(tags) and tags.has(reading.tag)
}

// Whether every tag of the group with this name has a mark.
spec fn has_group(marks: Set<Text>, groups: Groups, name: Text) -> Bool {
  every tag: Text { groups.name_of(tag) != name or marks.has(spoiler_key(tag)) }
}

// Whether each tag that's merged with a hidden one counts as marked, so that it hides any tag with
// its letters and digits.
pub spec fn Spoilers.has_spread_through(self, groups: Groups) -> Bool {
  every spoiler: Text, tag: Text {
    if @hides(spoiler)
        and groups.is_merged(spoiler)
        and groups.name_of(tag) == groups.name_of(spoiler) {
      @marks.has(spoiler_key(tag))
    }
  }
}

// Takes a tidy spelling.
pub fn Spoilers.hides(self, tag: Str) -> Bool { is_covered(@marks, tag) or @disguised.has(tag) }

// Whether a tag would be hidden if a member typed it this way.
pub fn Spoilers.hides_as_typed(self, typed: Str) -> Bool {
  claim if @hides(tidy(typed)) { result }

  @hides(tidy(typed))
    or (undisguised(typed) is some(reading) and is_covered(@marks, reading.spelling))
}
