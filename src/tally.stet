// Collects the tags that members give to books, and counts them.

import hint
import ./names { Name, Names, next_id }
import ./spelling { letters_and_digits, tidy, without_lettered_emoji }
import ./votes { Votes }

// Who gave which tag to which book. Members and books are ids of your own, which are compared
// exactly. Tags are compared by their tidy spellings.
pub type Tally {
  // Numbers the tidy spellings from 0, in the order that they're first seen.
  tags: Map<Text, u32> = Map(),
  // The id of each tag as it was typed, which saves tidying it again.
  typed_tags: Names = Names(),
  // For each tag that was typed with emoji that tidy into letters, as "the dog dies™" is, its id
  // and its letters and digits without them.
  disguises: List<(u32, Text)> = [],
  votes: Votes = Votes(),
  // The `spoiler_key` of each marked tag.
  marked_spoilers: Set<Text> = Set(),
}
  // Nothing is forgotten, so a repeat is still a repeat however much is added in between. For
  // `add`, that's tested.
  claim every pub method except [add] {
    every member: Text, book: Text, tag: Text {
      if (old self).has_vote(member, book, tag) { @has_vote(member, book, tag) }
    }
  }
  claim every pub method { @marked_spoilers.has_all(old @marked_spoilers) }
  claim every pub method {
    every tag: Text {
      if is_spoiler(old self, tag) { is_spoiler(self, tag) }
    }
  }

pub fn Tally.new() -> Tally { Tally {} }

// What became of a tag that was added. A blank one has nothing but spaces and punctuation.
pub type Outcome = counted | repeated | blank

// Records that a member gave a tag to a book.
pub fn Tally.add(edit self, member: Str, book: Str, tag: Str) -> ignorable Outcome {
  tag_id = @typed_tags.get(Name(tag)) else @learn_spelling(tag) else return :blank
  if @votes.add(member, book, tag_id) { :counted } else { :repeated }
}

// Returns the id of a tag that's never been typed this way, or none if it's blank.
fn Tally.learn_spelling(edit self, typed: Str) -> u32? {
  hint.no_inline()
  tag = tidy(typed)
  if tag.is_empty() { return none }
  id = @tags.get_or_insert(tag, next_id(@tags.size))
  @typed_tags.add(Name(typed), id)
  if without_lettered_emoji(typed) is some(bare) {
    @disguises.push((id, letters_and_digits(tidy(bare))))
  }

  id
}

spec fn Tally.has_vote(self, member: Str, book: Str, tidied: Str) -> Bool {
  tag_id = @tags.get(tidied) else return false
  @votes.has(member, book, tag_id)
}

// The number of tags that have been counted, over all members and books.
pub fn Tally.size(self) -> Size { @votes.size() }

// Makes a spoiler of a tag, and of any with the same letters and digits, on every book, whether or
// not it's been used yet. Themes that were found earlier don't change, so find them again.
pub fn Tally.mark_spoiler(edit self, tag: Str) {
  claim is_spoiler(self, tidy(tag))
  claim every other: Text {
    if letters_and_digits(other) == letters_and_digits(tidy(tag)) {
      letters_and_digits(other).is_empty() or is_spoiler(self, other)
    }
  }

  @marked_spoilers.add(spoiler_key(tidy(tag)))
}

// Takes a tidy spelling. "Spoiler free" counts too, since hiding too much does little harm.
pub fn is_spoiler(tally: Tally, tag: Str) -> Bool {
  claim if tally.marked_spoilers.has(spoiler_key(tag)) { result }
  claim if tag.contains("spoiler") { result }
  claim if letters_and_digits(tag).contains("spoiler") { result }

  key = spoiler_key(tag)
  tally.marked_spoilers.has(key) or key.contains("spoiler") or tag.contains("spoiler")
}

// What a mark and a tag are compared by. One with no letters or digits stands for itself, or else
// marking one emoji would hide them all.
fn spoiler_key(tidied: Str) -> Text {
  letters = letters_and_digits(tidied)
  if letters.is_empty() { tidied } else { letters }
}

// How many members gave a tag to a book. Those two are positions in the lists of a Counts.
pub data Count { book: u32, tag: u32, members: Int }

// The table of books and tags. All three lists are sorted, so nothing that's worked out from them
// depends on the order in which the tags were added.
pub data Counts { books: List<Text>, tags: List<Text>, cells: List<Count> }

// Leaves out spoilers, tags that are on fewer than `min_books` books, and books with no other tags.
pub fn count(tally: Tally, min_books: Int) -> Counts {
  claim every tag in result.tags { not is_spoiler(tally, tag) }

  (titles, pairs) = tally.votes.listed()
  var cells = count_votes(pairs), books_by_tag = List.filled(tally.tags.size, 0)
  for cell in cells { books_by_tag[cell.tag] += 1 }

  var disguised = Set<u32>()
  for (id, letters) in tally.disguises {
    if not letters.is_empty() and is_spoiler(tally, letters) { disguised.add(id) }
  }

  var book_ids = Map<Text, u32>()
  for id, title in titles { book_ids[title] = u32(id) }
  common = tally.tags.filter_map((tag, id) => {
    if books_by_tag[id] >= min_books and not disguised.has(id) { copy tag } else { none }
  })

  tags = common.sorted().filter(tag => not is_spoiler(tally, tag))
  tag_places = places_in(tally.tags, tags)
  cells.retain(cell => tag_places[cell.tag] is not none)

  var is_tagged = List.filled(book_ids.size, false)
  for cell in cells { is_tagged[cell.book] = true }
  books = book_ids.filter_map((book, id) => if is_tagged[id] { copy book } else { none }).sorted()
  book_places = places_in(book_ids, books)

  for edit cell in cells {
    cell.book = book_places[cell.book] else panic("each cell's book was kept")
    cell.tag = tag_places[cell.tag] else panic("each cell's tag was kept")
  }

  cells.sort_by_int(cell => Int(cell.book) * tags.size + cell.tag)
  Counts { books, tags, cells }
}

// Returns a count for each book and tag that have a vote, by their ids.
fn count_votes(votes: [(u32, u32)]) -> List<Count> {
  var pairs = votes.map(vote => (u64(vote.0) << 32) | u64(vote.1))
  pairs.sort_by_int(pair => Int.wrap(pair))

  var cells = List<Count>()
  for run in pairs.chunks_by(pair => pair) {
    cells.push(Count { book: u32(run[0] >> 32), tag: u32.wrap(run[0]), members: run.size })
  }

  cells
}

// Returns the position in `kept` of each id's name.
fn places_in(ids: Map<Text, u32>, kept: [Text]) -> List<u32?> {
  var places = List<u32?>.filled(ids.size, none)
  for place, name in kept {
    places[ids.get(name) else panic("the kept names are some of these")] = u32(place)
  }

  places
}
