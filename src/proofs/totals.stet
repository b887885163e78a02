// Why sorting a part's votes into runs, and counting each run, loses and adds none.

part of totals

spec fn is_counted(
  row: [Cell<u32>],
  given: [Given],
  book: Text,
  columns: [u32?],
  column_count: Int,
) -> Bool {
  every column in 0..column_count {
    members_in(row, column) == members_for(given, book, columns, column)
  }
}

// How many of the votes are for a book, and have a tag that goes in `column`.
spec fn votes_for(given: [Given], book: Text, columns: [u32?], column: Int) -> Int {
  given.count(vote => vote.book == book and goes_in(vote.tag, columns, column))
}

spec fn is_count_of(row: [Cell<u32>], run: [u32], columns: [u32?], column_count: Int) -> Bool {
  is_valid_row(row, column_count) and every column in 0..column_count {
    members_in(row, column) == run.count(tag => goes_in(tag, columns, column))
  }
}

// The votes that a part has read after `count` batches.
spec fn read_by(ballots: Ballots, part: Int, count: Int) -> [Vote] {
  opaque

  require 0 <= count <= batch_count
  claim count > 0 or result.is_empty()

  in_part(ballots.batches_before(count), part, part_count)
}

// The votes for one of a part's rows.
spec fn run_of(votes: [Vote], row: Int) -> [Vote] {
  votes.filter(vote => vote.book / part_count == row)
}

proof fn reading_on(ballots: Ballots, part: Int, count: Int) {
  require 0 <= count < batch_count
  claim read_by(ballots, part, count + 1)
    == read_by(ballots, part, count) + in_part(ballots.whole_batch(count), part, part_count)
}

proof fn runs_only_grow(ballots: Ballots, part: Int, row: Int, count: Int, later: Int) {
  require 0 <= count <= later <= batch_count
  decreases later
  claim run_of(read_by(ballots, part, count), row).size
    <= run_of(read_by(ballots, part, later), row).size

  if later > count { runs_only_grow(ballots, part, row, count, later - 1) }
}

proof fn one_more_vote(earlier: [Vote], batch: [Vote], at: Int) {
  require 0 <= at < batch.size

  spec (done, next) = (earlier + batch[..at], earlier + batch[..at + 1])
  spec its_row = batch[at].book / part_count
  claim run_of(next, its_row) == run_of(done, its_row) + [batch[at]]
  claim every row: Int { row == its_row or run_of(next, row) == run_of(done, row) }
  claim run_of(next, its_row).size <= run_of(earlier + batch, its_row).size
}

// Whether each row's entries so far are at its start, and `next` is where they end.
spec fn are_placed<T: Exact>(
  votes: [Vote],
  entry_of: fn(Vote) -> T,
  entries: [T],
  starts: [Size],
  next: [Size],
) -> Bool {
  starts.size == next.size + 1
    and never_fall(starts)
    and starts[next.size] == entries.size
    and every row, end in next {
      starts[row] <= end <= starts[row + 1]
        and identical(entries[starts[row]..end], run_of(votes, row).map(entry_of))
    }
}

proof fn run_has_the_books_votes(ballots: Ballots, book: Int, columns: [u32?], column: Int) {
  require 0 <= book < ballots.books().size, are_distinct(ballots.books())

  spec run = run_of(read_by(ballots, book % part_count, batch_count), book / part_count)
  claim run.count(vote => goes_in(vote.tag, columns, column))
    == votes_for(ballots.given(), ballots.books()[book], columns, column)

  all = ballots.batches_before(batch_count)
  batches_hold_each_vote_once(ballots)
  run_counts_one_book(all, book, columns, column)
  ids_count_as_titles(ballots.numbered(), ballots.given(), ballots.books(), book, columns, column)
}

spec fn numbered_for(votes: [Vote], book: Int, columns: [u32?], column: Int) -> Int {
  votes.count(vote => vote.book == book and goes_in(vote.tag, columns, column))
}

proof fn run_counts_one_book(votes: [Vote], book: Int, columns: [u32?], column: Int) {
  require book >= 0

  spec run = run_of(in_part(votes, book % part_count, part_count), book / part_count)
  claim run.count(vote => goes_in(vote.tag, columns, column))
    == numbered_for(votes, book, columns, column)

  if votes.size > 0 {
    run_counts_one_book(votes[..votes.size - 1], book, columns, column)
  }
}

proof fn ids_count_as_titles(
  votes: [Vote],
  given: [Given],
  titles: [Text],
  book: Int,
  columns: [u32?],
  column: Int,
) {
  require are_distinct(titles), 0 <= book < titles.size, votes.size == given.size
  require every at, vote in votes {
    titles.get(vote.book) == given[at].book and vote.tag == given[at].tag
  }

  claim numbered_for(votes, book, columns, column)
    == votes_for(given, titles[book], columns, column)

  if votes.size > 0 {
    last = votes.size - 1
    ids_count_as_titles(votes[..last], given[..last], titles, book, columns, column)
  }
}

// Whether `used` has each column whose count isn't 0, once, and no other.
spec fn lists_used(used: [u32], members: [u32]) -> Bool {
  used.all_distinct(column => column)
    and (every column in used { column < members.size and members[column] > 0 })
    and every column, count in members { count == 0 or used.any(each => each == column) }
}

proof fn sorting_keeps_used(used: [u32], sorted: [u32], members: [u32]) {
  require lists_used(used, members), is_permutation(sorted, used)
  require every at in 1..sorted.size { sorted[at - 1] <= sorted[at] }
  claim lists_used(sorted, members) and rise_within(sorted, members.size)
}

spec fn are_places_of(places: [u32?], kept: [u32]) -> Bool {
  (every place, column in kept { goes_in(column, places, place) })
    and every column, place in places {
      if place is some(at) { at < kept.size and kept[at] == column }
    }
}
