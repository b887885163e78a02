// Adds up votes into a table of books and tags. They're sorted into a run for each book, and then
// each run is counted in one of two ways, which `count_part` chooses between.

part totals/by_members, totals/by_votes, proofs/members, proofs/totals

import parallel
import sorted/numbers
import ./names { are_distinct }
import ./section { Vote }
import ./sparse { Cell, Sparse, never_fall, starts_of }
import ./votes {
  Ballots, Given, Votes, batch_count, batches_hold_each_vote_once, in_part, is_filed_as,
}

// The books are dealt out to this many parts, each of which reads all of the votes.
const part_count = 4

// How many members a row has for a column.
pub spec fn members_in(row: [Cell<u32>], column: Int) -> Int {
  row.sum(cell => if cell.column == column { Int(cell.value) } else { 0 })
}

// Whether a row's columns are in order, with none twice, and no cell is 0.
pub spec fn is_valid_row(row: [Cell<u32>], column_count: Int) -> Bool {
  every at, cell in row {
    cell.value > 0
      and cell.column < column_count
      and every earlier in 0..at { row[earlier].column < cell.column }
  }
}

// How many different members gave a book any tag that goes in `column`.
pub spec fn members_for(given: [Given], book: Text, columns: [u32?], column: Int) -> Int {
  different_count(
    given
      .filter(vote => vote.book == book and goes_in(vote.tag, columns, column))
      .map(vote => vote.member)
  )
}

pub spec fn different_count<T: Exact>(items: [T]) -> Int { without_repeats(items).size }

spec fn without_repeats<T: Exact>(items: [T]) -> [T] {
  claim result.all_distinct(item => item)
  claim (every item in items { result.has(item) }) and every item in result { items.has(item) }

  last = items.last() else return []
  earlier = without_repeats(items[..items.size - 1])
  if earlier.has(last) { earlier } else { earlier + [last] }
}

pub spec fn goes_in(tag: u32, columns: [u32?], column: Int) -> Bool {
  columns.get(tag) is some(some(found)) and found == column
}

// How many members gave each tag to each book. Books are in the order of their ids.
pub type Totals {
  pub readonly titles: List<Text>,
  pub readonly column_count: Size,
  parts: List<Sparse<u32>>,
}
  claim are_distinct(@titles) and @parts.size == part_count
  claim every part in @parts {
    part.row_count() == @titles.size.ceil_div(part_count)
      and every row in 0..part.row_count() { is_valid_row(part.row(row), @column_count) }
  }

// `columns` has the column for each tag's id, or none to leave the tag out. If several tags go in
// one column, a member who gave a book more than one of them counts once.
pub fn Totals.new(votes: Votes, columns: [u32?], column_count: Size) -> Totals {
  claim result.column_count == column_count
  claim every vote in votes.given { result.titles.has(vote.book) }
  claim every book, title in result.titles {
    every column in 0..column_count {
      members_in(result.row(book), column) == members_for(votes.given, title, columns, column)
    }
  }

  ballots = votes.ballots()
  is_shared = has_shared_column(columns, column_count)
  (titles, parts) = parallel.both_complete(
    () => ballots.titles(),
    () => parallel.filled_by(
      part_count,
      part => count_part(ballots, part, columns, column_count, is_shared),
    ),
  )

  Totals { titles, column_count, parts }
}

fn has_shared_column(columns: [u32?], column_count: Size) -> Bool {
  claim result or are_unshared(columns)

  var is_taken = List.filled(column_count, false)
  for at, found in columns {
    invariant every done in columns[..at] {
      if done is some(taken) { is_taken.get(taken) == true }
    }

    column = found else continue
    if is_taken[column] { return true }
    is_taken[column] = true
  }

  false
}

// Returns a row for each book whose id leaves `part` when it's divided by `part_count`.
fn count_part(
  ballots: Ballots,
  part: Int,
  columns: [u32?],
  column_count: Size,
  is_shared: Bool,
) -> Sparse<u32> {
  require 0 <= part < part_count
  proved require is_shared or are_unshared(columns)
  claim result.row_count() == ballots.books().size.ceil_div(part_count)
  claim every row in 0..result.row_count() { is_valid_row(result.row(row), column_count) }
  claim every book, title in ballots.books() {
    book % part_count != part
      or is_counted(result.row(book / part_count), ballots.given(), title, columns, column_count)
  }

  // Unless tags share a column, each vote in a cell is another member's, and votes count quicker.
  rows = if is_shared {
    (votes, starts) = runs_by_book(ballots, part, (u32(0), u32(0)), vote => (vote.member, vote.tag))
    rows_by_members(votes, starts, columns, column_count)
  } else {
    (tags, starts) = runs_by_book(ballots, part, u32(0), vote => vote.tag)
    rows_by_votes(tags, starts, columns, column_count)
  }

  prove every book, title in ballots.books() {
    every column in 0..column_count {
      book % part_count != part
        or members_in(rows.row(book / part_count), column)
          == members_for(ballots.given(), title, columns, column)
    }
  } by {
    counting_by_members_is_right(ballots, book, columns, column)
    if not is_shared { counting_by_votes_is_right(ballots, book, columns, column) }
  }

  rows
}

// Returns a run for each of a part's books, with an entry for each vote, and where each run starts.
fn runs_by_book<T: Plain>(
  ballots: Ballots,
  part: Int,
  zero: T,
  entry_of: pure fn(Vote) -> T,
) -> (List<T>, List<Size>) {
  spec all = read_by(ballots, part, batch_count)

  claim result.1.size == ballots.books().size.ceil_div(part_count) + 1
  claim never_fall(result.1) and result.1[result.1.size - 1] == result.0.size
  claim every row in 0..result.1.size - 1 {
    identical(result.0[result.1[row]..result.1[row + 1]], run_of(all, row).map(entry_of))
  }

  var sizes = List<Size>.filled(ballots.book_count().ceil_div(part_count), 0)
  for number in 0..batch_count {
    invariant every row, size in sizes { size == run_of(read_by(ballots, part, number), row).size }

    batch = ballots.batch(number, part, part_count)
    proof reading_on(ballots, part, number)
    add_sizes(edit sizes, batch, proof_only(read_by(ballots, part, number)))
  }

  starts = starts_of(sizes)
  var next = copy starts[..sizes.size], entries = List.filled(starts[sizes.size], zero)
  for number in 0..batch_count {
    invariant are_placed(read_by(ballots, part, number), entry_of, entries, starts, next)

    batch = ballots.batch(number, part, part_count)
    prove every row in 0..sizes.size {
      run_of(read_by(ballots, part, number + 1), row).size <= starts[row + 1] - starts[row]
    } by {
      runs_only_grow(ballots, part, row, number + 1, batch_count)
    }

    place_entries(
      edit entries,
      edit next,
      batch,
      entry_of,
      proof_only(starts),
      proof_only(read_by(ballots, part, number)),
    )
  }

  (entries, starts)
}

fn add_sizes(edit sizes: [Size], batch: [Vote], earlier: ProofOnly<List<Vote>>) {
  proved require every row, size in sizes { size == run_of(earlier, row).size }
  claim every row, size in sizes { size == run_of(earlier + batch, row).size }

  for at, vote in batch {
    invariant every row, size in sizes { size == run_of(earlier + batch[..at], row).size }

    sizes[vote.book / part_count] += 1
  }
}

fn place_entries<T: Plain>(
  edit entries: [T],
  edit next: [Size],
  batch: [Vote],
  entry_of: pure fn(Vote) -> T,
  starts: ProofOnly<List<Size>>,
  earlier: ProofOnly<List<Vote>>,
) {
  proved require are_placed(earlier, entry_of, entries, starts, next)
  proved require every row in 0..next.size {
    run_of(earlier + batch, row).size <= starts[row + 1] - starts[row]
  }

  claim are_placed(earlier + batch, entry_of, entries, starts, next)

  for at, vote in batch {
    invariant are_placed(earlier + batch[..at], entry_of, entries, starts, next)

    proof one_more_vote(earlier, batch, at)
    row = vote.book / part_count
    entries[next[row]] = entry_of(vote)
    next[row] += 1
  }
}

pub fn Totals.books_by_column(self) -> List<Int> {
  sizes = parallel.map(@parts, part => part.column_sizes())
  List.filled_by(sizes[0].size, column => sizes.sum(part => Int(part[column])))
}

pub fn Totals.row(self, book: Int) -> [Cell<u32>] {
  require 0 <= book < @titles.size
  claim never panics
  claim is_valid_row(result, @column_count)

  @parts[book % part_count].row(book / part_count)
}

// Keeps the columns in `kept`, which must be in order.
// Returns the titles that still have tags, in order, and their rows.
pub fn Totals.sorted(self, kept: [u32]) -> (List<Text>, Sparse<u32>) {
  proved require rise_within(kept, @column_count)
  claim are_distinct(result.0)
  claim result.1.row_count() == result.0.size and result.1.column_count == kept.size
  claim every row, title in result.0 {
    any book, known in @titles {
      known == title and is_narrowed(result.1.row(row), @row(book), kept)
    }
  }

  claim every book, title in @titles {
    result.0.has(title) or every column in kept { members_in(@row(book), column) == 0 }
  }

  places = places_of(kept, @column_count)
  columns: ProofOnly<List<u32>> = proof_only(kept)
  sizes = parallel.filled_by(@titles.size, book => Size(narrowed(@row(book), places, columns).size))
  books = @by_title(sizes)
  table = Sparse.filled_by(
    kept.size,
    books.map(book => sizes[book]),
    u32(0),
    row => narrowed(@row(books[row]), places, columns),
  )

  titles = books.map(book => @titles[book])
  (titles, table)
}

// Lists the books whose size isn't 0.
fn Totals.by_title(self, sizes: [Size]) -> List<Int> {
  claim every book in result { 0 <= book < sizes.size }
  claim every book, size in sizes { size == 0 or result.has(book) }
  claim result.all_distinct(book => book)

  var books = List.filled_by(sizes.size, book => book).filter(book => sizes[book] > 0)
  books.sort_by(book => @titles[book][..])
  books
}

pub spec fn rise_within(columns: [u32], column_count: Int) -> Bool {
  every at, column in columns {
    column < column_count and every earlier in 0..at { columns[earlier] < column }
  }
}

fn places_of(kept: [u32], column_count: Size) -> List<u32?> {
  proved require rise_within(kept, column_count)
  claim result.size == column_count and are_places_of(result, kept)

  var places = List<u32?>.filled(column_count, none)
  for place, column in kept { places[column] = u32(place) }

  places
}

// Moves each of a row's columns to its place, or leaves it out.
fn narrowed(row: [Cell<u32>], places: [u32?], kept: ProofOnly<List<u32>>) -> List<Cell<u32>> {
  spec is_in_order = is_valid_row(row, places.size)
    and rise_within(kept, places.size)
    and are_places_of(places, kept)

  claim if is_in_order { is_narrowed(result, row, kept) }

  var cells = List<Cell<u32>>()
  cells.reserve(row.size)
  for at, cell in row {
    invariant if is_in_order {
      is_narrowed(cells, row[..at], kept)
        and every moved in cells { at > 0 and kept[moved.column] <= row[at - 1].column }
    }

    column = places[cell.column] else continue
    cells.push(Cell { column, value: cell.value })
  }

  cells
}

// Whether `cells` has just the columns of `row` that are in `kept`, each at its position there.
pub spec fn is_narrowed(cells: [Cell<u32>], row: [Cell<u32>], kept: [u32]) -> Bool {
  is_valid_row(cells, kept.size)
    and every place, column in kept { members_in(cells, place) == members_in(row, column) }
}
