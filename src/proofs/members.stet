// Why each way of counting a run gives the number of different members.

part of totals

spec fn book_run(ballots: Ballots, book: Int) -> [Vote] {
  require book >= 0

  run_of(read_by(ballots, book % part_count, batch_count), book / part_count)
}

proof fn distinct_items_all_count<T: Exact>(items: [T]) {
  require items.all_distinct(item => item)
  claim different_count(items) == items.size
}

proof fn renaming_keeps_count<T: Exact, U: Exact>(items: [T], renamed: [U], name_of: fn(T) -> U) {
  require every item in items { renamed.has(name_of(item)) }
  require every name in renamed {
    any item in items { name_of(item) == name }
  }

  require every item in items {
    every other in items { item == other or name_of(item) != name_of(other) }
  }

  claim different_count(items) == different_count(renamed)

  pigeonhole(without_repeats(items), name_of, without_repeats(renamed))
  pigeonhole(without_repeats(renamed), name => name, without_repeats(items).map(name_of))
}

// Whether no two tags go in one column.
spec fn are_unshared(columns: [u32?]) -> Bool {
  every later, column in columns {
    column is none or every earlier in 0..later { columns[earlier] != column }
  }
}

proof fn votes_count_members(given: [Given], book: Text, columns: [u32?], column: Int) {
  require are_unshared(columns), given.all_distinct(vote => vote)
  claim votes_for(given, book, columns, column) == members_for(given, book, columns, column)

  votes = given.filter(vote => vote.book == book and goes_in(vote.tag, columns, column))
  distinct_items_all_count(votes)
  renaming_keeps_count(votes, votes.map(vote => vote.member), vote => vote.member)
}

proof fn counting_by_votes_is_right(ballots: Ballots, book: Int, columns: [u32?], column: Int) {
  require 0 <= book < ballots.books().size, are_unshared(columns)
  claim book_run(ballots, book).map(vote => vote.tag).count(tag => goes_in(tag, columns, column))
    == members_for(ballots.given(), ballots.books()[book], columns, column)

  run_has_the_books_votes(ballots, book, columns, column)
  votes_count_members(ballots.given(), ballots.books()[book], columns, column)
}

// The member of each of a run's votes that goes in `column`.
spec fn members_of(run: [(u32, u32)], columns: [u32?], column: Int) -> [u32] {
  run.filter(vote => goes_in(vote.1, columns, column)).map(vote => vote.0)
}

spec fn has_members_of(
  row: [Cell<u32>],
  run: [(u32, u32)],
  columns: [u32?],
  column_count: Int,
) -> Bool {
  is_valid_row(row, column_count) and every column in 0..column_count {
    members_in(row, column) == different_count(members_of(run, columns, column))
  }
}

spec fn are_rising(keys: [u64]) -> Bool {
  every later in 0..keys.size {
    every earlier in 0..later { keys[earlier] < keys[later] }
  }
}

spec fn is_key_of(key: u64, vote: (u32, u32), columns: [u32?]) -> Bool {
  key % member_limit == vote.0 and goes_in(vote.1, columns, key / member_limit)
}

// Whether there's a key for each vote that has a column, and no other.
spec fn are_keys_of(keys: [u64], run: [(u32, u32)], columns: [u32?]) -> Bool {
  (every key in keys {
    any vote in run { is_key_of(key, vote, columns) }
  })
    and every vote in run {
      columns.get(vote.1) is not some(some(_)) or any key in keys { is_key_of(key, vote, columns) }
    }
}

proof fn keys_count_members(keys: [u64], run: [(u32, u32)], columns: [u32?], column: Int) {
  require are_rising(keys), are_keys_of(keys, run, columns)
  claim keys.count(key => key / member_limit == column)
    == different_count(members_of(run, columns, column))

  its_keys = keys.filter(key => key / member_limit == column)
  distinct_items_all_count(its_keys)
  renaming_keeps_count(its_keys, members_of(run, columns, column), key => u32(key % member_limit))
}

proof fn run_is_the_books_votes(ballots: Ballots, book: Int) {
  require book >= 0
  claim every vote in book_run(ballots, book) { vote.book == book and ballots.numbered().has(vote) }
  claim every vote in ballots.numbered() { vote.book != book or book_run(ballots, book).has(vote) }

  batches_hold_each_vote_once(ballots)
  prove read_by(ballots, book % part_count, batch_count)
    == in_part(ballots.batches_before(batch_count), book % part_count, part_count)
}

proof fn counting_by_members_is_right(ballots: Ballots, book: Int, columns: [u32?], column: Int) {
  require 0 <= book < ballots.books().size

  spec run = book_run(ballots, book).map(vote => (vote.member, vote.tag))
  claim different_count(members_of(run, columns, column))
    == members_for(ballots.given(), ballots.books()[book], columns, column)

  run_is_the_books_votes(ballots, book)
  ids_count_as_members(
    book_run(ballots, book),
    ballots.numbered(),
    ballots.given(),
    ballots.members(),
    ballots.books(),
    book,
    columns,
    column,
  )
}

proof fn ids_count_as_members(
  run: [Vote],
  votes: [Vote],
  given: [Given],
  members: [Text],
  titles: [Text],
  book: Int,
  columns: [u32?],
  column: Int,
) {
  require are_distinct(members),
    are_distinct(titles),
    0 <= book < titles.size,
    votes.size == given.size
  require every at, vote in votes { is_filed_as(given[at], vote, members, titles) }
  require every vote in run { vote.book == book and votes.has(vote) }
  require every vote in votes { vote.book != book or run.has(vote) }

  spec ids = members_of(run.map(vote => (vote.member, vote.tag)), columns, column)
  claim different_count(ids) == members_for(given, titles[book], columns, column)

  names = given
    .filter(vote => vote.book == titles[book] and goes_in(vote.tag, columns, column))
    .map(vote => vote.member)
  prove every vote in run {
    not goes_in(vote.tag, columns, column) or ids.has(vote.member)
  }

  prove every id in ids {
    any vote in run { vote.member == id and goes_in(vote.tag, columns, column) }
  }

  prove every id in ids { id < members.size and names.has(members[id]) }
  renaming_keeps_count(ids, names, id => members.get(id) else "")
}
