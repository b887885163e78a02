// Collects the tags that members give to books, and counts them.

import ./spelling { letters_and_digits, tidy, without_lettered_emoji }

// Numbers names from 0, in the order that they're first seen.
type Names { ids: Map<Text, u32> = Map() }

fn Names.id_or_add(edit self, name: Str) -> u32 {
  claim @ids.get(name) == result
  claim if (old @ids).has(name) { identical(@ids, old @ids) }
  claim every known, id in old @ids { @ids.get(known) == id }

  if @ids.get(name) is some(id) { return id }
  id = u32.of(@ids.size) else panic("a tally can't number more than 2^32 names")
  @ids[name] = id
  id
}

data Vote { member: u32, book: u32, tag: u32 }

// Who gave which tag to which book. Members and books are ids of your own, which are compared
// exactly. Tags are compared by their tidy spellings.
pub type Tally {
  members: Names = Names {},
  books: Names = Names {},
  tags: Names = Names {},
  // The id of each tag as it was typed, which saves tidying it again.
  typed_tags: Map<Text, u32> = Map(),
  votes: Set<Vote> = Set(),
  // The `spoiler_key` of each marked tag.
  marked_spoilers: Set<Text> = Set(),
}
  claim every typed, id in @typed_tags { @tags.ids.get(tidy(typed)) == id }

  // Nothing is forgotten, so a repeat is still a repeat however much is added in between.
  claim every pub method {
    every member: Text, book: Text, tag: Text {
      if (old self).has_vote(member, book, tag) { @has_vote(member, book, tag) }
    }
  }
  claim every pub method { @marked_spoilers.has_all(old @marked_spoilers) }
  claim every pub method {
    every tag: Text {
      if is_spoiler(old self, tag) { is_spoiler(self, tag) }
    }
  }

pub fn Tally.new() -> Tally { Tally {} }

// What became of a tag that was added. A blank one has nothing but spaces and punctuation.
pub type Outcome = counted | repeated | blank

// Records that a member gave a tag to a book.
pub fn Tally.add(edit self, member: Str, book: Str, tag: Str) -> ignorable Outcome {
  claim if tidy(tag) returns tidied {
    if result is :blank { tidied.is_empty() } else { @has_vote(member, book, tidied) }
  }

  claim if (old self).has_vote(member, book, tidy(tag)) { result is not :counted }
  claim if result is :counted {
    @size() == (old self).size() + 1
  } else {
    identical(@votes, old @votes)
  }

  tag_id = @tag_id_or_add(tag) else return :blank
  vote = Vote { member: @members.id_or_add(member), book: @books.id_or_add(book), tag: tag_id }
  if @votes.add(vote) { :counted } else { :repeated }
}

fn Tally.tag_id_or_add(edit self, typed: Str) -> u32? {
  if @typed_tags.get(typed) is some(id) { return id }
  tag = tidy(typed)
  if tag.is_empty() { return none }
  id = @tags.id_or_add(tag)
  @typed_tags[typed] = id
  id
}

spec fn Tally.has_vote(self, member: Str, book: Str, tidied: Str) -> Bool {
  member_id = @members.ids.get(member) else return false
  book_id = @books.ids.get(book) else return false
  tag_id = @tags.ids.get(tidied) else return false
  @votes.has(Vote { member: member_id, book: book_id, tag: tag_id })
}

// The number of tags that have been counted, over all members and books.
pub fn Tally.size(self) -> Size { @votes.size }

// Makes a spoiler of a tag, and of any with the same letters and digits, on every book, whether or
// not it's been used yet. Themes that were found earlier don't change, so find them again.
pub fn Tally.mark_spoiler(edit self, tag: Str) {
  claim is_spoiler(self, tidy(tag))
  claim every other: Text {
    if letters_and_digits(other) == letters_and_digits(tidy(tag)) {
      letters_and_digits(other).is_empty() or is_spoiler(self, other)
    }
  }

  @marked_spoilers.add(spoiler_key(tidy(tag)))
}

// Takes a tidy spelling. "Spoiler free" counts too, since hiding too much does little harm.
pub fn is_spoiler(tally: Tally, tag: Str) -> Bool {
  claim if tally.marked_spoilers.has(spoiler_key(tag)) { result }
  claim if tag.contains("spoiler") { result }
  claim if letters_and_digits(tag).contains("spoiler") { result }

  key = spoiler_key(tag)
  tally.marked_spoilers.has(key) or key.contains("spoiler") or tag.contains("spoiler")
}

// What a mark and a tag are compared by. One with no letters or digits stands for itself, or else
// marking one emoji would hide them all.
fn spoiler_key(tidied: Str) -> Text {
  letters = letters_and_digits(tidied)
  if letters.is_empty() { tidied } else { letters }
}

// Says whether a typed tag is a spoiler with emoji that tidy into more letters, as "the dog dies™"
// is.
fn is_disguised_spoiler(tally: Tally, typed: Str) -> Bool {
  letters = letters_and_digits(tidy(without_lettered_emoji(typed) else return false))
  not letters.is_empty() and is_spoiler(tally, letters)
}

// How many members gave a tag to a book. Those two are positions in the lists of a Counts.
pub data Count { book: u32, tag: u32, members: Int }

// The table of books and tags. All three lists are sorted, so nothing that's worked out from them
// depends on the order in which the tags were added.
pub data Counts { books: List<Text>, tags: List<Text>, cells: List<Count> }

// Leaves out spoilers, tags that are on fewer than `min_books` books, and books with no other tags.
pub fn count(tally: Tally, min_books: Int) -> Counts {
  claim every tag in result.tags { not is_spoiler(tally, tag) }

  var cells = count_votes(tally.votes), books_by_tag = List.filled(tally.tags.ids.size, 0)
  for cell in cells { books_by_tag[cell.tag] += 1 }

  var disguised = Set<u32>()
  for typed, id in tally.typed_tags {
    if books_by_tag[id] >= min_books and is_disguised_spoiler(tally, typed) { disguised.add(id) }
  }

  common = tally.tags.ids.filter_map((tag, id) => {
    if books_by_tag[id] >= min_books and not disguised.has(id) { copy tag } else { none }
  })

  tags = common.sorted().filter(tag => not is_spoiler(tally, tag))
  tag_places = tally.tags.places_in(tags)
  cells.retain(cell => tag_places[cell.tag] is not none)

  var is_tagged = List.filled(tally.books.ids.size, false)
  for cell in cells { is_tagged[cell.book] = true }
  books =
    tally.books.ids.filter_map((book, id) => if is_tagged[id] { copy book } else { none }).sorted()
  book_places = tally.books.places_in(books)

  for edit cell in cells {
    cell.book = book_places[cell.book] else panic("each cell's book was kept")
    cell.tag = tag_places[cell.tag] else panic("each cell's tag was kept")
  }

  cells.sort_by_int(cell => Int(cell.book) * tags.size + cell.tag)
  Counts { books, tags, cells }
}

// Returns a count for each book and tag that have a vote, by their ids.
fn count_votes(votes: Set<Vote>) -> List<Count> {
  var pairs = votes.map(vote => (u64(vote.book) << 32) | u64(vote.tag))
  pairs.sort_by_int(pair => Int.wrap(pair))

  var cells = List<Count>()
  for run in pairs.chunks_by(pair => pair) {
    cells.push(Count { book: u32(run[0] >> 32), tag: u32.wrap(run[0]), members: run.size })
  }

  cells
}

// Returns the position in `kept` of each id's name.
fn Names.places_in(self, kept: [Text]) -> List<u32?> {
  var places = List<u32?>.filled(@ids.size, none)
  for place, name in kept {
    places[@ids.get(name) else panic("the kept names are some of these")] = u32(place)
  }

  places
}
