// The rule on spoilers. A tag is hidden if:
// - it has "spoiler" in it.
// - it has several emoji such as ™, which could be read in too many ways to check.
// - one of its readings is also one of a marked tag's.
//
// If a merged tag is hidden, every tag of its group counts as marked, and may hide others in turn.
// A theme's name or label is judged as a tag would be. All tags here are tidy spellings.

import ./groups { Groups, names_are_tags }
import ./readings { Pattern, Readings, letters_and_digits, readings_of }

// Every reading of some marked tags.
pub type Spoilers { keys: Set<Text> = Set(), patterns: List<Pattern> = [] }

pub fn Spoilers.new() -> Spoilers { Spoilers {} }

pub fn Spoilers.mark(edit self, tag: Str) {
  claim has_keys(@keys, tag) and @has_all(old self) and @hides_all(old self)

  readings = readings_of(tag)
  @keys.extend(readings.keys)
  if readings.pattern is some(pattern) { @patterns.push_unique(pattern) }
}

pub fn Spoilers.hides(self, tag: Str) -> Bool {
  claim if readings_of(tag).keys.any(key => @keys.has(key)) { result }
  claim if tag.contains("spoiler") { result }
  claim if letters_and_digits(tag).contains("spoiler") { result }

  readings = readings_of(tag)
  says_spoiler(tag, readings) or readings.pattern is not none or @marks_any(readings)
}

// "Spoiler free" counts too, since hiding too much does little harm. The readings find "spoℹler"
// and "spoi™ler". The spelling can have the word though they don't, since a reading drops a keycap
// after the r, and may then put the next accent on that letter.
fn says_spoiler(tag: Str, readings: Readings) -> Bool {
  readings.keys.any(key => key.contains("spoiler")) or tag.contains("spoiler")
}

fn Spoilers.marks_any(self, readings: Readings) -> Bool {
  readings.keys.any(key => @keys.has(key)) or readings.match_any(@patterns)
}

pub spec fn Spoilers.has_all(self, other: Spoilers) -> Bool {
  @keys.has_all(other.keys) and other.patterns.is_prefix_of(@patterns)
}

spec fn Spoilers.hides_all(self, other: Spoilers) -> Bool {
  every tag: Text { @hides(tag) or not other.hides(tag) }
}

// Whether some words have the letters and digits of a tag that's been merged with a hidden one.
pub spec fn Spoilers.spells_merged(self, groups: Groups, words: Text) -> Bool {
  any spoiler: Text, tag: Text {
    @hides(spoiler)
      and tag != spoiler
      and groups.name_of(tag) == groups.name_of(spoiler)
      and readings_of(tag).keys.first() == readings_of(words).keys.first()
  }
}

// Marks the whole group of each merged tag that's hidden, until those marks hide no more.
pub fn Spoilers.spread_through(self, groups: Groups) -> Spoilers {
  claim result.hides_all(self) and result.has_spread_through(groups)
  claim every words: Text {
    if @spells_merged(groups, words) { result.hides(words) }
  }

  // Without a merge, there are no marks but the real ones.
  claim if groups.merged_tags().is_empty() { result == self }

  proof names_are_tags(groups)

  // A tag with a pattern is always hidden, so only keys have to spread.
  merged = groups.merged_tags()
  var spread = copy self
  spread.patterns.append(merged.filter_map(tag => readings_of(tag).pattern))

  // The tags that are known to be spoilers, and those that a mark with each key would make so.
  var pending = List<Text>(), waiting = Map<Text, List<Text>>()
  for at, tag in merged {
    invariant every done in merged[..at] {
      if spread.hides(done) { pending.has(done) } else { is_waiting(waiting, done) }
    }

    if spread.hides(tag) { pending.push(tag) } else { add_waiting(edit waiting, tag) }
  }

  var marked_groups = Set<Text>()
  while pending.pop() is some(spoiler) {
    invariant spread.keys.has_all(@keys)
      and (merged.size > 0 or (pending.is_empty() and spread.keys == @keys))
    invariant every name in marked_groups { has_group(spread.keys, groups, name) }
    invariant every tag in merged {
      if spread.hides(tag) {
        pending.has(tag) or marked_groups.has(groups.name_of(tag))
      } else {
        is_waiting(waiting, tag)
      }
    }

    if marked_groups.add(groups.name_of(spoiler)) {
      mark_all(groups.tags_with(spoiler), waiting, edit spread.keys, edit pending)
    }
  }

  spread
}

fn add_waiting(edit waiting: Map<Text, List<Text>>, tag: Str) {
  claim is_waiting(waiting, tag)
  claim every key, tags in old waiting {
    waiting.get(key) is some(now) and every each in tags { now.has(each) }
  }

  for key in readings_of(tag).keys { waiting.get_or_insert(key, []).push(tag) }
}

// Marks some tags, and adds to `pending` those that were waiting for the new keys.
fn mark_all(
  tags: [Text],
  waiting: Map<Text, List<Text>>,
  edit keys: Set<Text>,
  edit pending: List<Text>,
) {
  claim keys.has_all(old keys) and every tag in tags { has_keys(keys, tag) }
  claim every tag in old pending { pending.has(tag) }
  claim every key, covered in waiting {
    (old keys).has(key) or not keys.has(key) or every tag in covered { pending.has(tag) }
  }

  for key in tags.flat_map(tag => readings_of(tag).keys) {
    if keys.add(key) and waiting.get(key) is some(covered) { pending.extend(covered) }
  }
}

spec fn has_keys(keys: Set<Text>, tag: Text) -> Bool {
  every key in readings_of(tag).keys { keys.has(key) }
}

spec fn is_waiting(waiting: Map<Text, List<Text>>, tag: Text) -> Bool {
  every key in readings_of(tag).keys { waiting.get(key) is some(tags) and tags.has(tag) }
}

// Whether every tag of the group with this name has a mark.
spec fn has_group(keys: Set<Text>, groups: Groups, name: Text) -> Bool {
  every tag: Text { groups.name_of(tag) != name or has_keys(keys, tag) }
}

// Whether each tag that's merged with a hidden one counts as marked, so that it hides any tag with
// its letters and digits.
pub spec fn Spoilers.has_spread_through(self, groups: Groups) -> Bool {
  every spoiler: Text, tag: Text {
    if @hides(spoiler)
        and groups.is_merged(spoiler)
        and groups.name_of(tag) == groups.name_of(spoiler) {
      has_keys(@keys, tag)
    }
  }
}
