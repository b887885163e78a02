// Collects the tags that members give to books, with any marks, merges, ignores and labels.

part counting

import ./groups { Groups, names_are_tags }
import ./keys { Name }
import ./labels { is_invisible }
import ./names { Names, are_distinct, next_id }
import ./readings { letters_and_digits }
import ./sparse { Sparse }
import ./spelling { tidy }
import ./spoilers { Spoilers }
import ./totals { Totals, different_count, goes_in, is_valid_row, members_in, rise_within }
import ./votes { Given, Votes }

// Who gave which tag to which book. Members and books are ids of your own, which are compared
// exactly. Tags are compared by their tidy spellings.
pub type Tally {
  // Numbers the tidy spellings from 0, in the order that they're first seen.
  tags: Map<Text, u32> = Map(),
  // The id of each tag as it was typed, which saves tidying it again.
  typed_tags: Names = Names(),
  votes: Votes = Votes(),
  // The real marks, which spread through the groups at each find.
  marked_spoilers: Spoilers = Spoilers(),
  // Votes are kept by their own tags, and only put together by group when they're counted.
  groups: Groups = Groups(),
  // The group that each of these is in is left out.
  ignored: Set<Text> = Set(),
  // Each label as it was typed, by its own tag, whatever group that's in.
  labels: Map<Text, Text> = Map(),
}
  claim every id, entry in @tags.entry_list() { entry.value == id and not entry.key.is_empty() }
  claim every vote in @votes.given { vote.tag < @tags.size }
  claim every typed: Text, id: u32 {
    if @typed_tags.gives(typed, id) { @tags.get(tidy(typed)) == id }
  }
  // Nothing is forgotten, so a repeat is still a repeat however much is added in between.
  claim every pub method {
    every member: Text, book: Text, tag: Text {
      if (old self).has_vote(member, book, tag) { @has_vote(member, book, tag) }
    }
  }
  claim every pub method except [add] { @votes.given == old @votes.given }
  claim every pub method { @marked_spoilers.has_all(old @marked_spoilers) }
  claim every pub method {
    every tag: Text {
      if is_spoiler(old self, tag) { is_spoiler(self, tag) }
    }
  }
  claim every pub method except [mark_spoiler] { identical(@marked_spoilers, old @marked_spoilers) }
  claim every pub method except [merge, separate] { identical(@groups, old @groups) }
  claim every pub method except [ignore, stop_ignoring] { identical(@ignored, old @ignored) }
  claim every pub method except [label] { identical(@labels, old @labels) }

pub fn Tally.new() -> Tally {
  claim result.votes.given.is_empty()
  claim every member: Text, book: Text, tag: Text { not result.has_vote(member, book, tag) }

  Tally {}
}

// What became of a tag that was added. A blank one has nothing but spaces and punctuation.
pub type Outcome = counted | repeated | blank

// Records that a member gave a tag to a book.
pub fn Tally.add(edit self, member: Str, book: Str, tag: Str) -> ignorable Outcome {
  spec tidied = tidy(tag)

  // A tag that isn't blank is counted the first time that a member gives it to a book, and never
  // again, however it's spelled.
  claim (result is :blank) == tidied.is_empty()
  claim (result is :repeated) == (old self).has_vote(member, book, tidied)
  claim result is :blank or @has_vote(member, book, tidied)
  claim @votes.given.size == old @votes.given.size + Int(result is :counted)

  // No other vote is made up.
  claim every who: Text, title: Text, other: Text {
    if @has_vote(who, title, other) {
      (old self).has_vote(who, title, other)
        or (who == member and title == book and other == tidied)
    }
  }

  // What a member types hides no tag.
  claim every other: Text {
    spoilers_of(self).hides(other) == spoilers_of(old self).hides(other)
  }

  tag_id = @typed_tags.get(Name(tag)) else @learn_spelling(tag) else return :blank
  if @votes.add(member, book, tag_id) { :counted } else { :repeated }
}

// Returns the id of a tag that's never been typed this way, or none if it's blank.
fn Tally.learn_spelling(edit self, typed: Str) -> u32? {
  claim result == @tags.get(tidy(typed)) and (result is none) == tidy(typed).is_empty()
  claim @votes.given == old @votes.given and identical(@marked_spoilers, old @marked_spoilers)
  claim identical(@groups, old @groups) and identical(@ignored, old @ignored)
  claim identical(@labels, old @labels)
  claim every member: Text, book: Text, other: Text {
    @has_vote(member, book, other) == (old self).has_vote(member, book, other)
  }

  tag = tidy(typed)
  if tag.is_empty() { return none }
  id = @tags.get_or_insert(tag, next_id(@tags.size))
  @typed_tags.add(Name(typed), id)
  id
}

pub spec fn Tally.has_vote(self, member: Text, book: Text, tidied: Text) -> Bool {
  tag_id = @tags.get(tidied) else return false
  @votes.given.has(Given { member, book, tag: tag_id })
}

// The number of tags that have been counted, over all members and books.
pub fn Tally.size(self) -> Size {
  claim result == @votes.given.size

  @votes.size()
}

// Makes a spoiler of a tag, and of any with the same letters and digits, on every book, whether or
// not it's been used yet. Themes that were found earlier don't change, so find them again.
pub fn Tally.mark_spoiler(edit self, tag: Str) {
  claim if tidy(tag).is_empty() { identical(self, old self) } else { is_spoiler(self, tidy(tag)) }

  // Reading `other` isn't proved free of panics, so this is about the calls of `hides` that return.
  claim every other: Text {
    if letters_and_digits(other) == letters_and_digits(tidy(tag))
        and @marked_spoilers.hides(other) returns is_hidden {
      letters_and_digits(other).is_empty() or is_hidden
    }
  }

  // A blank mark would hide no tag, but every label that's all punctuation.
  tidied = tidy(tag)
  if not tidied.is_empty() { @marked_spoilers.mark(tidied) }
}

// A call was given a tag with nothing but spaces and punctuation, and changed nothing.
pub data BlankTag { typed: Text }

pub BlankTag is Shown {
  fn text(self) -> Text {
    "the tag \"{@typed}\" has nothing but spaces and punctuation"
  }
}

fn read_tag(typed: Str) -> Text fails BlankTag {
  tag = tidy(typed)
  if tag.is_empty() { fail BlankTag { typed } }
  tag
}

// Joins two tags' whole groups, under the name of the second's, whether or not they've been used
// yet. If either group has a spoiler, all of its tags are hidden. It takes effect at the next find.
pub fn Tally.merge(edit self, tag: Str, into: Str) fails BlankTag {
  claim fails == (tidy(tag).is_empty() or tidy(into).is_empty())
  claim if succeeds {
    @groups.is_after_merging(old @groups, tidy(tag), tidy(into))
  } else {
    identical(self, old self)
  }

  (first, second) = (read_tag(tag), read_tag(into))
  @groups.merge(first, second)
}

// Takes a tag out of its group, with its own votes. If it names the group, every tag is left alone.
pub fn Tally.separate(edit self, tag: Str) fails BlankTag {
  claim fails == tidy(tag).is_empty()
  claim if succeeds {
    @groups.is_after_separating(old @groups, tidy(tag))
  } else {
    identical(self, old self)
  }

  @groups.separate(read_tag(tag))
}

// Leaves out a tag's group for as long as the tag is in it, as if nobody had given those tags. It
// goes by the tidy spelling alone, makes nothing a spoiler, and takes effect at the next find.
pub fn Tally.ignore(edit self, tag: Str) fails BlankTag {
  claim fails == tidy(tag).is_empty()
  claim if fails { identical(self, old self) }
  claim identical(self, Tally { ..old self, ignored: @ignored })
  claim if succeeds {
    every other: Text {
      @ignored.has(other) == ((old @ignored).has(other) or other == tidy(tag))
    }
  }

  @ignored.add(read_tag(tag))
}

// Stops ignoring every tag of this one's present group.
pub fn Tally.stop_ignoring(edit self, tag: Str) fails BlankTag {
  claim fails == tidy(tag).is_empty()
  claim if fails { identical(self, old self) }
  claim identical(self, Tally { ..old self, ignored: @ignored })
  claim if succeeds {
    every other: Text {
      @ignored.has(other) == ((old @ignored).has(other) and not are_grouped(self, other, tidy(tag)))
    }
  }

  for each in @groups.tags_with(read_tag(tag)) { @ignored.swap_remove(each) }
}

// Gives a tag a label, to be the name of a theme that it leads, whether or not it's been used yet.
// A label with nothing that can be seen removes the tag's. It takes effect at the next find,
// unless it then spells a spoiler, or another theme has that name.
pub fn Tally.label(edit self, tag: Str, label: Str) fails BlankTag {
  claim fails == tidy(tag).is_empty()
  claim if fails { identical(self, old self) }
  claim identical(self, Tally { ..old self, labels: @labels })
  claim if succeeds {
    if is_invisible(label) {
      label_of(self, tidy(tag)) is none
    } else {
      label_of(self, tidy(tag)) == label
    }
  }

  claim every other: Text {
    other == tidy(tag) or label_of(self, other) == label_of(old self, other)
  }

  tidied = read_tag(tag)
  if is_invisible(label) { @labels.swap_remove(tidied) } else { @labels[tidied] = label }
}

pub fn label_of(tally: Tally, tag: Str) -> Text? { tally.labels.get(tag) }

pub spec fn differ_only_in_labels(tally: Tally, other: Tally) -> Bool {
  identical(tally, Tally { ..other, labels: tally.labels })
}

pub fn groups_of(tally: Tally) -> read Groups { tally.groups }

pub spec fn are_grouped(tally: Tally, tag: Text, other: Text) -> Bool {
  tally.groups.name_of(tag) == tally.groups.name_of(other)
}

pub spec fn is_ignored(tally: Tally, tag: Text) -> Bool {
  any other in tally.ignored { are_grouped(tally, tag, other) }
}

// Whether a tidy spelling is a spoiler by itself, whatever it's been merged with.
pub spec fn is_spoiler(tally: Tally, tag: Str) -> Bool { tally.marked_spoilers.hides(tag) }

pub spec fn spells_merged_spoiler(tally: Tally, words: Text) -> Bool {
  tally.marked_spoilers.spells_merged(tally.groups, words)
}

// Returns all that a find has to hide.
pub fn spoilers_of(tally: Tally) -> Spoilers {
  claim every tag: Text {
    if is_spoiler(tally, tag) { result.hides(tag) }
  }

  claim every words: Text {
    if spells_merged_spoiler(tally, words) { result.hides(words) }
  }

  claim result.has_spread_through(tally.groups)

  tally.marked_spoilers.spread_through(tally.groups)
}
