// Builds the table of books and groups that a find starts from.

part of tally

// How many members gave each group of tags to each book, with a row for each book. A group goes by
// its name. Both lists are sorted, so nothing that's worked out from this depends on the order in
// which the tags were added.
pub data Counts { books: List<Text>, tags: List<Text>, members: Sparse<u32> }

// How many different members gave a book any tag of the group that has this name.
pub spec fn voters(tally: Tally, book: Text, name: Text) -> Int {
  different_count(
    tally.votes.given
      .filter(vote => vote.book == book and tally.is_in_group(vote.tag, name))
      .map(vote => vote.member)
  )
}

spec fn Tally.is_in_group(self, id: u32, name: Text) -> Bool {
  @tags.keys().get(id) is some(tag) and @groups.name_of(tag) == name
}

// Leaves out spoilers, ignored groups, groups that are on fewer than `min_books` books, and books
// with no other tags.
pub fn count(tally: Tally, min_books: Int) -> Counts {
  claim every tag in result.tags { is_shown_name(tally, spoilers_of(tally), tag) }
  claim are_distinct(result.books) and are_in_order(result.tags)
  claim result.members.row_count() == result.books.size
  claim result.members.column_count == result.tags.size

  // Each number is how many members gave that tag to that book, and no book with one is left out.
  claim every row, book in result.books {
    is_valid_row(result.members.row(row), result.tags.size) and every column, tag in result.tags {
      members_in(result.members.row(row), column) == voters(tally, book, tag)
    }
  }

  claim every book: Text {
    result.books.has(book) or every tag in result.tags { voters(tally, book, tag) == 0 }
  }

  visible = visible_tags(tally)
  totals = totals_of(tally, visible)
  kept = widespread(totals, min_books)
  (books, members) = totals.sorted(kept)
  tags = kept.map(column => visible[column])
  Counts { books, tags, members }
}

// Whether a tag names its group, and that's neither hidden nor ignored.
pub spec fn is_shown_name(tally: Tally, spoilers: Spoilers, tag: Text) -> Bool {
  tally.groups.name_of(tag) == tag and not spoilers.hides(tag) and not is_ignored(tally, tag)
}

pub spec fn are_in_order(tags: [Text]) -> Bool {
  every later in 0..tags.size {
    every earlier in 0..later { tags[earlier] < tags[later] }
  }
}

// Lists the name of each group that has been used, and that may be shown.
fn visible_tags(tally: Tally) -> List<Text> {
  claim every tag in result { is_shown_name(tally, spoilers_of(tally), tag) }
  claim are_in_order(result)

  spoilers = spoilers_of(tally)
  ignored = Set.of(tally.ignored.map(tag => copy tally.groups.name_of(tag)))
  var names = tally.tags.map((tag, _) => copy tally.groups.name_of(tag))
  prove every name in names { tally.groups.name_of(name) == name } by {
    names_are_tags(tally.groups)
  }

  names.sort()
  names.dedup()
  prove are_in_order(names)

  // They're all still names, and `ignored` has the name of each ignored group.
  prove every name in names {
    tally.groups.name_of(name) == name and (ignored.has(name) or not is_ignored(tally, name))
  }

  names.filter(name => not spoilers.hides(name) and not ignored.has(name))
}

// Adds up the votes, with a column for the group that each of `tags` names.
fn totals_of(tally: Tally, tags: [Text]) -> Totals {
  proved require are_in_order(tags)
  claim result.column_count == tags.size
  claim every book: Text {
    result.titles.has(book) or every tag in tags { voters(tally, book, tag) == 0 }
  }

  claim every book, title in result.titles {
    every column, tag in tags {
      members_in(result.row(book), column) == voters(tally, title, tag)
    }
  }

  places = Names.of(tags)
  columns = tally.tags.map((tag, _) => places.get(Name(tally.groups.name_of(tag))))
  prove every column, tag in tags {
    every vote in tally.votes.given {
      goes_in(vote.tag, columns, column) == tally.is_in_group(vote.tag, tag)
    }
  }

  Totals(tally.votes, columns, tags.size)
}

// Lists the columns that at least `min_books` books have.
fn widespread(totals: Totals, min_books: Int) -> List<u32> {
  claim rise_within(result, totals.column_count)

  books = totals.books_by_column()
  List
    .filled_by(totals.column_count, column => u32(column))
    .filter(column => books[column] >= min_books)
}

pub proof fn labels_are_not_counted(tally: Tally, relabeled: Tally, min_books: Int) {
  require differ_only_in_labels(tally, relabeled)
  claim identical(count(tally, min_books), count(relabeled, min_books))
}
