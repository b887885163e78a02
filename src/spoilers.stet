// Works out which tags are spoilers, from the marks and the groups. All tags here are tidy
// spellings.

import unicode
import ./groups { Groups }
import ./spelling { Piece, emoji_pieces, letters_and_digits }

// What a mark and a tag are compared by. One with no letters or digits stands for itself, or else
// marking one emoji would hide them all.
pub fn spoiler_key(tag: Str) -> Text {
  letters = letters_and_digits(tag)
  if letters.is_empty() { tag } else { letters }
}

// They're also compared with emoji such as ™ read as nothing, unless that leaves nothing.
fn bare_key(tag: Str) -> Text {
  pieces = emoji_pieces(tag) else return spoiler_key(tag)
  letters = pieces.filter(piece => not piece.is_emoji).map(piece => piece.letters).join("")
  if letters.is_empty() { spoiler_key(tag) } else { unicode.nfc(letters) }
}

// With several such emoji, a tag has more readings than its two keys, and too many to list.
type Pattern = List<Piece>

fn pattern_of(tag: Str) -> Pattern? {
  pieces = try emoji_pieces(tag)
  if pieces.count(piece => piece.is_emoji) >= 2 { pieces } else { none }
}

// Whether some of a pattern's emoji can be left out so that the rest spells these letters.
fn can_spell(pattern: Pattern, letters: [u8]) -> Bool {
  claim never panics
  claim terminates

  // Whether the pieces so far can spell nothing, and the letters as far as each byte.
  var can_be_empty = true, can_end = List.filled(letters.size, false)
  for piece in pattern {
    for last in reverse 0..can_end.size {
      start = last + 1 - piece.letters.size
      can_start = if start == 0 { can_be_empty } else { can_end.get(start - 1) == true }
      can_end[last] = (can_start and letters[start..last + 1] == piece.letters.bytes)
        or (piece.is_emoji and can_end[last])
    }

    can_be_empty = can_be_empty and piece.is_emoji
    if not (can_be_empty or can_end.has(true)) { return false }
  }

  can_end.last() == true
}

// Every reading of some marked tags.
pub type Spoilers { keys: Set<Text> = Set(), patterns: List<Pattern> = [] }

pub fn Spoilers.new() -> Spoilers { Spoilers {} }

pub fn Spoilers.mark(edit self, tag: Str) {
  claim has_keys(@keys, tag) and @has_all(old self) and @hides_all(old self)

  @keys.add(spoiler_key(tag))
  @keys.add(bare_key(tag))
  if pattern_of(tag) is some(pattern) { @patterns.push_unique(pattern) }
}

pub spec fn Spoilers.has_all(self, other: Spoilers) -> Bool {
  @keys.has_all(other.keys) and other.patterns.is_prefix_of(@patterns)
}

// "Spoiler free" counts too, as does any tag with several emoji such as ™, since hiding too much
// does little harm.
pub fn Spoilers.hides(self, tag: Str) -> Bool {
  claim if @keys.has(spoiler_key(tag)) or @keys.has(bare_key(tag)) { result }
  claim if tag.contains("spoiler") { result }
  claim if letters_and_digits(tag).contains("spoiler") { result }

  @covers(spoiler_key(tag))
    or @covers(bare_key(tag))
    or tag.contains("spoiler")
    or pattern_of(tag) is not none
    or fits_any(@patterns, tag)
}

fn Spoilers.covers(self, key: Str) -> Bool { @keys.has(key) or key.contains("spoiler") }

fn fits_any(patterns: [Pattern], tag: Str) -> Bool {
  if patterns.is_empty() { return false }
  (key, bare) = (unicode.nfd(spoiler_key(tag)), unicode.nfd(bare_key(tag)))
  patterns.any(pattern => can_spell(pattern, key) or (bare != key and can_spell(pattern, bare)))
}

spec fn Spoilers.hides_all(self, other: Spoilers) -> Bool {
  every tag: Text { @hides(tag) or not other.hides(tag) }
}

// Marks the whole group of each merged tag that's hidden, until those marks hide no more.
pub fn Spoilers.spread_through(self, groups: Groups) -> Spoilers {
  claim result.hides_all(self) and result.has_spread_through(groups)

  // Without a merge, there are no marks but the real ones.
  claim if groups.merged_tags().is_empty() { result == self }

  // A tag with a pattern is always hidden, so only keys have to spread.
  merged = groups.merged_tags()
  var spread = copy self
  spread.patterns.append(merged.filter_map(tag => pattern_of(tag)))

  // The tags that are known to be spoilers, and those that a mark with each key would make so.
  var pending = List<Text>(), waiting = Map<Text, List<Text>>()
  for at, tag in merged {
    invariant every done in merged[..at] {
      if spread.hides(done) { pending.has(done) } else { is_waiting(waiting, done) }
    }

    if spread.hides(tag) {
      pending.push(tag)
    } else {
      waiting.get_or_insert(spoiler_key(tag), []).push(tag)
      waiting.get_or_insert(bare_key(tag), []).push(tag)
    }
  }

  var marked_groups = Set<Text>()
  while pending.pop() is some(spoiler) {
    invariant spread.keys.has_all(@keys)
      and (merged.size > 0 or (pending.is_empty() and spread.keys == @keys))
    invariant every name in marked_groups { has_group(spread.keys, groups, name) }
    invariant every tag in merged {
      if spread.hides(tag) {
        pending.has(tag) or marked_groups.has(groups.name_of(tag))
      } else {
        is_waiting(waiting, tag)
      }
    }

    if marked_groups.add(groups.name_of(spoiler)) {
      mark_all(groups.tags_with(spoiler), waiting, edit spread.keys, edit pending)
    }
  }

  spread
}

// Marks some tags, and adds to `pending` those that were waiting for the new keys.
fn mark_all(
  tags: [Text],
  waiting: Map<Text, List<Text>>,
  edit keys: Set<Text>,
  edit pending: List<Text>,
) {
  claim keys.has_all(old keys) and every tag in tags { has_keys(keys, tag) }
  claim every tag in old pending { pending.has(tag) }
  claim every key, covered in waiting {
    (old keys).has(key) or not keys.has(key) or every tag in covered { pending.has(tag) }
  }

  for key in tags.map(tag => spoiler_key(tag)) + tags.map(tag => bare_key(tag)) {
    if keys.add(key) and waiting.get(key) is some(covered) { pending.extend(covered) }
  }
}

spec fn has_keys(keys: Set<Text>, tag: Text) -> Bool {
  keys.has(spoiler_key(tag)) and keys.has(bare_key(tag))
}

spec fn is_waiting(waiting: Map<Text, List<Text>>, tag: Text) -> Bool {
  (waiting.get(spoiler_key(tag)) is some(tags) and tags.has(tag))
    and (waiting.get(bare_key(tag)) is some(others) and others.has(tag))
}

// Whether every tag of the group with this name has a mark.
spec fn has_group(keys: Set<Text>, groups: Groups, name: Text) -> Bool {
  every tag: Text { groups.name_of(tag) != name or has_keys(keys, tag) }
}

// Whether each tag that's merged with a hidden one counts as marked, so that it hides any tag with
// its letters and digits.
pub spec fn Spoilers.has_spread_through(self, groups: Groups) -> Bool {
  every spoiler: Text, tag: Text {
    if @hides(spoiler)
        and groups.is_merged(spoiler)
        and groups.name_of(tag) == groups.name_of(spoiler) {
      has_keys(@keys, tag)
    }
  }
}
