// Collects the tags that members give to books, and counts them.

import ./groups { Groups, names_are_tags }
import ./keys { Name }
import ./labels { is_invisible }
import ./names { Names, are_distinct, next_id }
import ./readings { letters_and_digits }
import ./sparse { Sparse }
import ./spelling { tidy }
import ./spoilers { Spoilers }
import ./totals { Totals, different_count, goes_in, is_tidy_row, members_in, rise_within }
import ./votes { Given, Votes }

// Who gave which tag to which book. Members and books are ids of your own, which are compared
// exactly. Tags are compared by their tidy spellings.
pub type Tally {
  // Numbers the tidy spellings from 0, in the order that they're first seen.
  tags: Map<Text, u32> = Map(),
  // The id of each tag as it was typed, which saves tidying it again.
  typed_tags: Names = Names(),
  votes: Votes = Votes(),
  // The real marks, which spread through the groups at each find.
  marked_spoilers: Spoilers = Spoilers(),
  // Votes are kept by their own tags, and only put together by group when they're counted.
  groups: Groups = Groups(),
  // The group that each of these is in is left out.
  ignored: Set<Text> = Set(),
  // Each label as it was typed, by its own tag, whatever group that's in.
  labels: Map<Text, Text> = Map(),
}
  claim every id, entry in @tags.entry_list() { entry.value == id and not entry.key.is_empty() }
  claim every vote in @votes.given { vote.tag < @tags.size }
  claim every typed: Text, id: u32 {
    if @typed_tags.gives(typed, id) { @tags.get(tidy(typed)) == id }
  }
  // Nothing is forgotten, so a repeat is still a repeat however much is added in between.
  claim every pub method {
    every member: Text, book: Text, tag: Text {
      if (old self).has_vote(member, book, tag) { @has_vote(member, book, tag) }
    }
  }
  claim every pub method except [add] { @votes.given == old @votes.given }
  claim every pub method { @marked_spoilers.has_all(old @marked_spoilers) }
  claim every pub method {
    every tag: Text {
      if is_spoiler(old self, tag) { is_spoiler(self, tag) }
    }
  }
  claim every pub method except [mark_spoiler] { identical(@marked_spoilers, old @marked_spoilers) }
  claim every pub method except [merge, separate] { identical(@groups, old @groups) }
  claim every pub method except [ignore, stop_ignoring] { identical(@ignored, old @ignored) }
  claim every pub method except [label] { identical(@labels, old @labels) }

pub fn Tally.new() -> Tally {
  claim result.votes.given.is_empty()
  claim every member: Text, book: Text, tag: Text { not result.has_vote(member, book, tag) }

  Tally {}
}

// What became of a tag that was added. A blank one has nothing but spaces and punctuation.
pub type Outcome = counted | repeated | blank

// Records that a member gave a tag to a book.
pub fn Tally.add(edit self, member: Str, book: Str, tag: Str) -> ignorable Outcome {
  spec tidied = tidy(tag)

  // A tag that isn't blank is counted the first time that a member gives it to a book, and never
  // again, however it's spelled.
  claim (result is :blank) == tidied.is_empty()
  claim (result is :repeated) == (old self).has_vote(member, book, tidied)
  claim result is :blank or @has_vote(member, book, tidied)
  claim @votes.given.size == old @votes.given.size + Int(result is :counted)

  // No other vote is made up.
  claim every who: Text, title: Text, other: Text {
    if @has_vote(who, title, other) {
      (old self).has_vote(who, title, other)
        or (who == member and title == book and other == tidied)
    }
  }

  // What a member types hides no tag.
  claim every other: Text {
    spoilers_of(self).hides(other) == spoilers_of(old self).hides(other)
  }

  tag_id = @typed_tags.get(Name(tag)) else @learn_spelling(tag) else return :blank
  if @votes.add(member, book, tag_id) { :counted } else { :repeated }
}

// Returns the id of a tag that's never been typed this way, or none if it's blank.
fn Tally.learn_spelling(edit self, typed: Str) -> u32? {
  claim result == @tags.get(tidy(typed)) and (result is none) == tidy(typed).is_empty()
  claim @votes.given == old @votes.given and identical(@marked_spoilers, old @marked_spoilers)
  claim identical(@groups, old @groups) and identical(@ignored, old @ignored)
  claim identical(@labels, old @labels)
  claim every member: Text, book: Text, other: Text {
    @has_vote(member, book, other) == (old self).has_vote(member, book, other)
  }

  tag = tidy(typed)
  if tag.is_empty() { return none }
  id = @tags.get_or_insert(tag, next_id(@tags.size))
  @typed_tags.add(Name(typed), id)
  id
}

pub spec fn Tally.has_vote(self, member: Text, book: Text, tidied: Text) -> Bool {
  tag_id = @tags.get(tidied) else return false
  @votes.given.has(Given { member, book, tag: tag_id })
}

// The number of tags that have been counted, over all members and books.
pub fn Tally.size(self) -> Size {
  claim result == @votes.given.size

  @votes.size()
}

// Makes a spoiler of a tag, and of any with the same letters and digits, on every book, whether or
// not it's been used yet. Themes that were found earlier don't change, so find them again.
pub fn Tally.mark_spoiler(edit self, tag: Str) {
  claim if tidy(tag).is_empty() { identical(self, old self) } else { is_spoiler(self, tidy(tag)) }

  // Reading `other` isn't proved free of panics, so this is about the calls of `hides` that return.
  claim every other: Text {
    if letters_and_digits(other) == letters_and_digits(tidy(tag))
        and @marked_spoilers.hides(other) returns is_hidden {
      letters_and_digits(other).is_empty() or is_hidden
    }
  }

  // A blank mark would hide no tag, but every label that's all punctuation.
  tidied = tidy(tag)
  if not tidied.is_empty() { @marked_spoilers.mark(tidied) }
}

// A call was given a tag with nothing but spaces and punctuation, and changed nothing.
pub data BlankTag { typed: Text }

pub BlankTag is Shown {
  fn text(self) -> Text {
    "the tag \"{@typed}\" has nothing but spaces and punctuation"
  }
}

fn read_tag(typed: Str) -> Text fails BlankTag {
  tag = tidy(typed)
  if tag.is_empty() { fail BlankTag { typed } }
  tag
}

// Joins two tags' whole groups, under the name of the second's, whether or not they've been used
// yet. If either group has a spoiler, all of its tags are hidden. It takes effect at the next find.
pub fn Tally.merge(edit self, tag: Str, into: Str) fails BlankTag {
  claim fails == (tidy(tag).is_empty() or tidy(into).is_empty())
  claim if succeeds {
    @groups.is_after_merging(old @groups, tidy(tag), tidy(into))
  } else {
    identical(self, old self)
  }

  (first, second) = (read_tag(tag), read_tag(into))
  @groups.merge(first, second)
}

// Takes a tag out of its group, with its own votes. If it names the group, every tag is left alone.
pub fn Tally.separate(edit self, tag: Str) fails BlankTag {
  claim fails == tidy(tag).is_empty()
  claim if succeeds {
    @groups.is_after_separating(old @groups, tidy(tag))
  } else {
    identical(self, old self)
  }

  @groups.separate(read_tag(tag))
}

// Leaves out a tag's group for as long as the tag is in it, as if nobody had given those tags. It
// goes by the tidy spelling alone, makes nothing a spoiler, and takes effect at the next find.
pub fn Tally.ignore(edit self, tag: Str) fails BlankTag {
  claim fails == tidy(tag).is_empty()
  claim if fails { identical(self, old self) }
  claim identical(self, Tally { ..old self, ignored: @ignored })
  claim if succeeds {
    every other: Text {
      @ignored.has(other) == ((old @ignored).has(other) or other == tidy(tag))
    }
  }

  @ignored.add(read_tag(tag))
}

// Stops ignoring every tag of this one's present group.
pub fn Tally.stop_ignoring(edit self, tag: Str) fails BlankTag {
  claim fails == tidy(tag).is_empty()
  claim if fails { identical(self, old self) }
  claim identical(self, Tally { ..old self, ignored: @ignored })
  claim if succeeds {
    every other: Text {
      @ignored.has(other) == ((old @ignored).has(other) and not are_grouped(self, other, tidy(tag)))
    }
  }

  for each in @groups.tags_with(read_tag(tag)) { @ignored.swap_remove(each) }
}

// Gives a tag a label, to be the name of a theme that it leads, whether or not it's been used yet.
// A label with nothing that can be seen removes the tag's. It takes effect at the next find,
// unless it then spells a spoiler, or another theme has that name.
pub fn Tally.label(edit self, tag: Str, label: Str) fails BlankTag {
  claim fails == tidy(tag).is_empty()
  claim if fails { identical(self, old self) }
  claim identical(self, Tally { ..old self, labels: @labels })
  claim if succeeds {
    if is_invisible(label) {
      label_of(self, tidy(tag)) is none
    } else {
      label_of(self, tidy(tag)) == label
    }
  }

  claim every other: Text {
    other == tidy(tag) or label_of(self, other) == label_of(old self, other)
  }

  tidied = read_tag(tag)
  if is_invisible(label) { @labels.swap_remove(tidied) } else { @labels[tidied] = label }
}

pub fn label_of(tally: Tally, tag: Str) -> Text? { tally.labels.get(tag) }

pub spec fn differ_only_in_labels(tally: Tally, other: Tally) -> Bool {
  identical(tally, Tally { ..other, labels: tally.labels })
}

pub fn groups_of(tally: Tally) -> read Groups { tally.groups }

pub spec fn are_grouped(tally: Tally, tag: Text, other: Text) -> Bool {
  tally.groups.name_of(tag) == tally.groups.name_of(other)
}

pub spec fn is_ignored(tally: Tally, tag: Text) -> Bool {
  any other in tally.ignored { are_grouped(tally, tag, other) }
}

// Whether a tidy spelling is a spoiler by itself, whatever it's been merged with.
pub spec fn is_spoiler(tally: Tally, tag: Str) -> Bool { tally.marked_spoilers.hides(tag) }

pub spec fn spells_merged_spoiler(tally: Tally, words: Text) -> Bool {
  tally.marked_spoilers.spells_merged(tally.groups, words)
}

// Returns all that a find has to hide.
pub fn spoilers_of(tally: Tally) -> Spoilers {
  claim every tag: Text {
    if is_spoiler(tally, tag) { result.hides(tag) }
  }

  claim every words: Text {
    if spells_merged_spoiler(tally, words) { result.hides(words) }
  }

  claim result.has_spread_through(tally.groups)

  tally.marked_spoilers.spread_through(tally.groups)
}

// How many members gave each group of tags to each book, with a row for each book. A group goes by
// its name. Both lists are sorted, so nothing that's worked out from this depends on the order in
// which the tags were added.
pub data Counts { books: List<Text>, tags: List<Text>, members: Sparse<u32> }

// How many different members gave a book any tag of the group that has this name.
pub spec fn voters(tally: Tally, book: Text, name: Text) -> Int {
  different_count(
    tally.votes.given
      .filter(vote => vote.book == book and tally.is_in_group(vote.tag, name))
      .map(vote => vote.member)
  )
}

spec fn Tally.is_in_group(self, id: u32, name: Text) -> Bool {
  @tags.keys().get(id) is some(tag) and @groups.name_of(tag) == name
}

// Leaves out spoilers, ignored groups, groups that are on fewer than `min_books` books, and books
// with no other tags.
pub fn count(tally: Tally, min_books: Int) -> Counts {
  claim every tag in result.tags { is_shown_name(tally, spoilers_of(tally), tag) }
  claim are_distinct(result.books) and are_in_order(result.tags)
  claim result.members.row_count() == result.books.size
  claim result.members.column_count == result.tags.size

  // Each number is how many members gave that tag to that book, and no book with one is left out.
  claim every row, book in result.books {
    is_tidy_row(result.members.row(row), result.tags.size) and every column, tag in result.tags {
      members_in(result.members.row(row), column) == voters(tally, book, tag)
    }
  }

  claim every book: Text {
    result.books.has(book) or every tag in result.tags { voters(tally, book, tag) == 0 }
  }

  visible = visible_tags(tally)
  totals = totals_of(tally, visible)
  kept = widespread(totals, min_books)
  (books, members) = totals.sorted(kept)
  tags = kept.map(column => visible[column])
  Counts { books, tags, members }
}

// Whether a tag names its group, and that's neither hidden nor ignored.
pub spec fn is_shown_name(tally: Tally, spoilers: Spoilers, tag: Text) -> Bool {
  tally.groups.name_of(tag) == tag and not spoilers.hides(tag) and not is_ignored(tally, tag)
}

pub spec fn are_in_order(tags: [Text]) -> Bool {
  every later in 0..tags.size {
    every earlier in 0..later { tags[earlier] < tags[later] }
  }
}

// Lists the name of each group that has been used, and that may be shown.
fn visible_tags(tally: Tally) -> List<Text> {
  claim every tag in result { is_shown_name(tally, spoilers_of(tally), tag) }
  claim are_in_order(result)

  spoilers = spoilers_of(tally)
  ignored = Set.of(tally.ignored.map(tag => copy tally.groups.name_of(tag)))
  var names = tally.tags.map((tag, _) => copy tally.groups.name_of(tag))
  prove every name in names { tally.groups.name_of(name) == name } by {
    names_are_tags(tally.groups)
  }

  names.sort()
  names.dedup()
  prove are_in_order(names)
  names.filter(name => not spoilers.hides(name) and not ignored.has(name))
}

// Adds up the votes, with a column for the group that each of `tags` names.
fn totals_of(tally: Tally, tags: [Text]) -> Totals {
  proved require are_in_order(tags)
  claim result.column_count == tags.size
  claim every book: Text {
    result.titles.has(book) or every tag in tags { voters(tally, book, tag) == 0 }
  }

  claim every book, title in result.titles {
    every column, tag in tags {
      members_in(result.row(book), column) == voters(tally, title, tag)
    }
  }

  places = Names.of(tags)
  columns = tally.tags.map((tag, _) => places.get(Name(tally.groups.name_of(tag))))
  prove every column, tag in tags {
    every vote in tally.votes.given {
      goes_in(vote.tag, columns, column) == tally.is_in_group(vote.tag, tag)
    }
  }

  Totals(tally.votes, columns, tags.size)
}

// Lists the columns that at least `min_books` books have.
fn widespread(totals: Totals, min_books: Int) -> List<u32> {
  claim rise_within(result, totals.column_count)

  books = totals.books_by_column()
  List
    .filled_by(totals.column_count, column => u32(column))
    .filter(column => books[column] >= min_books)
}

pub proof fn labels_are_not_counted(tally: Tally, relabeled: Tally, min_books: Int) {
  require differ_only_in_labels(tally, relabeled)
  claim identical(count(tally, min_books), count(relabeled, min_books))
}
