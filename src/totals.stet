// Adds up votes into a table of books and tags.

part proofs/totals, proofs/members

import parallel
import sorted/numbers
import ./names { are_distinct }
import ./section { Vote }
import ./sparse { Cell, Sparse, never_fall, starts_of }
import ./votes {
  Ballots, Given, Votes, batch_count, batches_hold_each_vote_once, in_part, is_filed_as,
}

// The books are dealt out to this many parts, each of which reads all of the votes.
const part_count = 4

// How many members a row has for a column.
pub spec fn members_in(row: [Cell<u32>], column: Int) -> Int {
  row.sum(cell => if cell.column == column { Int(cell.value) } else { 0 })
}

// Whether a row's columns are in order, with none twice, and no cell is 0.
pub spec fn is_tidy_row(row: [Cell<u32>], column_count: Int) -> Bool {
  every at, cell in row {
    cell.value > 0
      and cell.column < column_count
      and every earlier in 0..at { row[earlier].column < cell.column }
  }
}

// How many different members gave a book any tag that goes in `column`.
pub spec fn members_for(given: [Given], book: Text, columns: [u32?], column: Int) -> Int {
  different_count(
    given
      .filter(vote => vote.book == book and goes_in(vote.tag, columns, column))
      .map(vote => vote.member)
  )
}

pub spec fn different_count<T: Exact>(items: [T]) -> Int { without_repeats(items).size }

spec fn without_repeats<T: Exact>(items: [T]) -> [T] {
  claim result.all_distinct(item => item)
  claim (every item in items { result.has(item) }) and every item in result { items.has(item) }

  last = items.last() else return []
  earlier = without_repeats(items[..items.size - 1])
  if earlier.has(last) { earlier } else { earlier + [last] }
}

pub spec fn goes_in(tag: u32, columns: [u32?], column: Int) -> Bool {
  columns.get(tag) is some(some(found)) and found == column
}

// How many members gave each tag to each book. Books are in the order of their ids.
pub type Totals {
  pub readonly titles: List<Text>,
  pub readonly column_count: Size,
  parts: List<Sparse<u32>>,
}
  claim are_distinct(@titles) and @parts.size == part_count
  claim every part in @parts {
    part.row_count() == @titles.size.ceil_div(part_count)
      and every row in 0..part.row_count() { is_tidy_row(part.row(row), @column_count) }
  }

// `columns` has the column for each tag's id, or none to leave the tag out. If several tags go in
// one column, a member who gave a book more than one of them counts once.
pub fn Totals.new(votes: Votes, columns: [u32?], column_count: Size) -> Totals {
  claim result.column_count == column_count
  claim every vote in votes.given { result.titles.has(vote.book) }
  claim every book, title in result.titles {
    every column in 0..column_count {
      members_in(result.row(book), column) == members_for(votes.given, title, columns, column)
    }
  }

  ballots = votes.ballots()

  // Unless tags share a column, each vote in a cell is another member's, and votes count quicker.
  is_shared = has_shared_column(columns, column_count)
  (titles, parts) = parallel.both_complete(
    () => ballots.titles(),
    () => parallel.filled_by(part_count, part => {
      if is_shared {
        count_members(ballots, part, columns, column_count)
      } else {
        count_votes(ballots, part, columns, column_count)
      }
    }),
  )

  Totals { titles, column_count, parts }
}

fn has_shared_column(columns: [u32?], column_count: Size) -> Bool {
  claim result or are_unshared(columns)

  var is_taken = List.filled(column_count, false)
  for at, found in columns {
    invariant every done in columns[..at] {
      if done is some(taken) { is_taken.get(taken) == true }
    }

    column = found else continue
    if is_taken[column] { return true }
    is_taken[column] = true
  }

  false
}

// Returns a row for each book whose id leaves `part` when it's divided by `part_count`.
fn count_votes(ballots: Ballots, part: Int, columns: [u32?], column_count: Size) -> Sparse<u32> {
  require 0 <= part < part_count
  proved require are_unshared(columns)
  claim result.row_count() == ballots.books().size.ceil_div(part_count)
  claim every row in 0..result.row_count() { is_tidy_row(result.row(row), column_count) }
  claim every book, title in ballots.books() {
    book % part_count != part
      or is_counted(result.row(book / part_count), ballots.given(), title, columns, column_count)
  }

  (tags, starts) = by_book(ballots, part, u32(0), vote => vote.tag)
  rows = count_rows(tags, starts, columns, column_count)
  prove every book, title in ballots.books() {
    every column in 0..column_count {
      book % part_count != part
        or members_in(rows.row(book / part_count), column)
          == members_for(ballots.given(), title, columns, column)
    }
  } by {
    tags_count_members(ballots, book, columns, column)
  }

  rows
}

// Returns the same rows, but counts the different members in each column.
fn count_members(ballots: Ballots, part: Int, columns: [u32?], column_count: Size) -> Sparse<u32> {
  require 0 <= part < part_count
  claim result.row_count() == ballots.books().size.ceil_div(part_count)
  claim every row in 0..result.row_count() { is_tidy_row(result.row(row), column_count) }
  claim every book, title in ballots.books() {
    book % part_count != part
      or is_counted(result.row(book / part_count), ballots.given(), title, columns, column_count)
  }

  (votes, starts) = by_book(ballots, part, (u32(0), u32(0)), vote => (vote.member, vote.tag))
  rows = count_member_rows(votes, starts, columns, column_count)
  prove every book, title in ballots.books() {
    every column in 0..column_count {
      book % part_count != part
        or members_in(rows.row(book / part_count), column)
          == members_for(ballots.given(), title, columns, column)
    }
  } by {
    pairs_count_members(ballots, book, columns, column)
  }

  rows
}

// Each book has a run of `votes`, with the member and the tag of each.
fn count_member_rows(
  votes: [(u32, u32)],
  starts: [Size],
  columns: [u32?],
  column_count: Size,
) -> Sparse<u32> {
  proved require starts.size >= 1 and never_fall(starts) and starts[starts.size - 1] == votes.size
  claim result.row_count() == starts.size - 1
  claim every book in 0..starts.size - 1 {
    has_members_of(result.row(book), votes[starts[book]..starts[book + 1]], columns, column_count)
  }

  var rows = Sparse<u32>(column_count), keys = List<u64>(), row = List<Cell<u32>>()
  for book in 0..starts.size - 1 {
    // The rows so far are right for their own runs.
    invariant rows.row_count() == book and every done in 0..book {
      has_members_of(rows.row(done), votes[starts[done]..starts[done + 1]], columns, column_count)
    }

    run = votes[starts[book]..starts[book + 1]]
    list_keys(run, columns, edit keys)
    count_keys(keys, edit row)
    prove every column in 0..column_count {
      members_in(row, column) == different_count(members_of(run, columns, column))
    } by {
      keys_count_members(keys, run, columns, column)
    }

    // allow(slow-guard): it looks at each cell once, beside a sort of the cells' votes
    rows.push_row(row)
  }

  rows
}

// A key has a member in the bits below this, and a column in those above.
const member_limit = 1 << 32

// Lists the keys of a run's votes in order, once each.
inline fn list_keys(run: [(u32, u32)], columns: [u32?], edit keys: List<u64>) {
  claim are_rising(keys) and are_keys_of(keys, run, columns)

  keys.clear()
  for at, (member, tag) in run {
    invariant are_keys_of(keys, run[..at], columns)

    column = columns[tag] else continue
    keys.push(u64(column) * member_limit + member)
  }

  numbers.sort_u64s(edit keys)
  keys.dedup()
}

inline fn count_keys(keys: [u64], edit row: List<Cell<u32>>) {
  proved require are_rising(keys)
  claim is_tidy_row(row, member_limit)
  claim every column: Int {
    members_in(row, column) == keys.count(key => key / member_limit == column)
  }

  row.clear()
  for at, key in keys {
    invariant every cell in row { at > 0 and cell.column <= keys[at - 1] / member_limit }
    invariant every each: Int {
      members_in(row, each) == keys[..at].count(done => done / member_limit == each)
    }

    column = u32(key / member_limit)
    if row.last()?.column == column {
      row[row.size - 1].value += 1
    } else {
      row.push(Cell { column, value: 1 })
    }
  }
}

// Returns a run for each of a part's books, with an entry for each vote, and where each run starts.
fn by_book<T: Plain>(
  ballots: Ballots,
  part: Int,
  zero: T,
  entry_of: pure fn(Vote) -> T,
) -> (List<T>, List<Size>) {
  spec all = read_by(ballots, part, batch_count)

  claim result.1.size == ballots.books().size.ceil_div(part_count) + 1
  claim never_fall(result.1) and result.1[result.1.size - 1] == result.0.size
  claim every row in 0..result.1.size - 1 {
    identical(result.0[result.1[row]..result.1[row + 1]], run_of(all, row).map(entry_of))
  }

  var sizes = List<Size>.filled(ballots.book_count().ceil_div(part_count), 0)
  for number in 0..batch_count {
    invariant every row, size in sizes { size == run_of(read_by(ballots, part, number), row).size }

    batch = ballots.batch(number, part, part_count)
    proof reading_on(ballots, part, number)
    add_sizes(edit sizes, batch, proof_only(read_by(ballots, part, number)))
  }

  starts = starts_of(sizes)
  var next = copy starts[..sizes.size], entries = List.filled(starts[sizes.size], zero)
  for number in 0..batch_count {
    invariant are_placed(read_by(ballots, part, number), entry_of, entries, starts, next)

    batch = ballots.batch(number, part, part_count)
    prove every row in 0..sizes.size {
      run_of(read_by(ballots, part, number + 1), row).size <= starts[row + 1] - starts[row]
    } by {
      runs_only_grow(ballots, part, row, number + 1, batch_count)
    }

    place_entries(
      edit entries,
      edit next,
      batch,
      entry_of,
      proof_only(starts),
      proof_only(read_by(ballots, part, number)),
    )
  }

  (entries, starts)
}

fn add_sizes(edit sizes: [Size], batch: [Vote], earlier: ProofOnly<List<Vote>>) {
  proved require every row, size in sizes { size == run_of(earlier, row).size }
  claim every row, size in sizes { size == run_of(earlier + batch, row).size }

  for at, vote in batch {
    invariant every row, size in sizes { size == run_of(earlier + batch[..at], row).size }

    sizes[vote.book / part_count] += 1
  }
}

fn place_entries<T: Plain>(
  edit entries: [T],
  edit next: [Size],
  batch: [Vote],
  entry_of: pure fn(Vote) -> T,
  starts: ProofOnly<List<Size>>,
  earlier: ProofOnly<List<Vote>>,
) {
  proved require are_placed(earlier, entry_of, entries, starts, next)
  proved require every row in 0..next.size {
    run_of(earlier + batch, row).size <= starts[row + 1] - starts[row]
  }

  claim are_placed(earlier + batch, entry_of, entries, starts, next)

  for at, vote in batch {
    invariant are_placed(earlier + batch[..at], entry_of, entries, starts, next)

    proof one_more_vote(earlier, batch, at)
    row = vote.book / part_count
    entries[next[row]] = entry_of(vote)
    next[row] += 1
  }
}

// Each book has a run of `tags`, with one for each of its votes.
fn count_rows(tags: [u32], starts: [Size], columns: [u32?], column_count: Size) -> Sparse<u32> {
  proved require starts.size >= 1 and never_fall(starts) and starts[starts.size - 1] == tags.size
  claim result.row_count() == starts.size - 1
  claim every book in 0..starts.size - 1 {
    is_count_of(result.row(book), tags[starts[book]..starts[book + 1]], columns, column_count)
  }

  var rows = Sparse<u32>(column_count), members = List.filled(column_count, u32(0))
  var used = List.filled(column_count + 1, u32(0)), row = List<Cell<u32>>()
  for book in 0..starts.size - 1 {
    invariant rows.row_count() == book and every done in 0..book {
      is_count_of(rows.row(done), tags[starts[done]..starts[done + 1]], columns, column_count)
    }

    run = tags[starts[book]..starts[book + 1]]
    used_count = count_run(run, columns, edit members, edit used)
    take_row(edit members, edit used[..used_count], edit row)
    rows.push_row(row)
  }

  rows
}

// Counts a run's tags by column. Lists in `used` the columns that have any, and returns how many.
inline fn count_run(run: [u32], columns: [u32?], edit members: [u32], edit used: [u32]) -> Int {
  proved require members.all(count => count == 0)
  claim every column, count in members { count == run.count(tag => goes_in(tag, columns, column)) }
  claim 0 <= result <= used.size and lists_used(used[..result], members)

  var used_count = 0
  for tag in run {
    column = columns[tag] else continue
    used[used_count] = column
    used_count += Int(members[column] == 0)
    members[column] += 1
  }

  used_count
}

// Moves the counts of the columns in `used` to `row`.
inline fn take_row(edit members: [u32], edit used: [u32], edit row: List<Cell<u32>>) {
  proved require lists_used(used, members)
  claim members.all(count => count == 0) and is_tidy_row(row, members.size)
  claim every column, count in old members { members_in(row, column) == count }

  spec (counts, unsorted) = (members, used)
  numbers.sort_u32s(edit used)
  proof sorting_keeps_used(unsorted, used, counts)
  row.clear()
  for at, column in used {
    invariant row.size == at
      and every k, cell in row { cell.column == used[k] and cell.value == counts[used[k]] }
    invariant every each, count in members {
      count == (if at > 0 and each <= used[at - 1] { 0 } else { counts[each] })
        and count + members_in(row, each) == counts[each]
    }

    row.push(Cell { column, value: replace(edit members[column], 0) })
  }
}

pub fn Totals.books_by_column(self) -> List<Int> {
  sizes = parallel.map(@parts, part => part.column_sizes())
  List.filled_by(sizes[0].size, column => sizes.sum(part => Int(part[column])))
}

pub fn Totals.row(self, book: Int) -> [Cell<u32>] {
  require 0 <= book < @titles.size
  claim never panics
  claim is_tidy_row(result, @column_count)

  @parts[book % part_count].row(book / part_count)
}

// Keeps the columns in `kept`, which must be in order.
// Returns the titles that still have tags, in order, and their rows.
pub fn Totals.sorted(self, kept: [u32]) -> (List<Text>, Sparse<u32>) {
  proved require rise_within(kept, @column_count)
  claim are_distinct(result.0)
  claim result.1.row_count() == result.0.size and result.1.column_count == kept.size
  claim every row, title in result.0 {
    any book, known in @titles {
      known == title and is_narrowed(result.1.row(row), @row(book), kept)
    }
  }

  claim every book, title in @titles {
    result.0.has(title) or every column in kept { members_in(@row(book), column) == 0 }
  }

  places = places_of(kept, @column_count)
  columns: ProofOnly<List<u32>> = proof_only(kept)
  sizes = parallel.filled_by(@titles.size, book => Size(narrowed(@row(book), places, columns).size))
  books = @by_title(sizes)
  table = Sparse.filled_by(
    kept.size,
    books.map(book => sizes[book]),
    u32(0),
    row => narrowed(@row(books[row]), places, columns),
  )

  titles = books.map(book => @titles[book])
  (titles, table)
}

// Lists the books whose size isn't 0.
fn Totals.by_title(self, sizes: [Size]) -> List<Int> {
  claim every book in result { 0 <= book < sizes.size }
  claim every book, size in sizes { size == 0 or result.has(book) }
  claim result.all_distinct(book => book)

  var books = List.filled_by(sizes.size, book => book).filter(book => sizes[book] > 0)
  books.sort_by(book => @titles[book][..])
  books
}

pub spec fn rise_within(columns: [u32], column_count: Int) -> Bool {
  every at, column in columns {
    column < column_count and every earlier in 0..at { columns[earlier] < column }
  }
}

fn places_of(kept: [u32], column_count: Size) -> List<u32?> {
  proved require rise_within(kept, column_count)
  claim result.size == column_count and are_places_of(result, kept)

  var places = List<u32?>.filled(column_count, none)
  for place, column in kept { places[column] = u32(place) }

  places
}

// Moves each of a row's columns to its place, or leaves it out.
fn narrowed(row: [Cell<u32>], places: [u32?], kept: ProofOnly<List<u32>>) -> List<Cell<u32>> {
  spec is_in_order =
    is_tidy_row(row, places.size) and rise_within(kept, places.size) and are_places_of(places, kept)

  claim if is_in_order { is_narrowed(result, row, kept) }

  var cells = List<Cell<u32>>()
  cells.reserve(row.size)
  for at, cell in row {
    invariant if is_in_order {
      is_narrowed(cells, row[..at], kept)
        and every moved in cells { at > 0 and kept[moved.column] <= row[at - 1].column }
    }

    column = places[cell.column] else continue
    cells.push(Cell { column, value: cell.value })
  }

  cells
}

// Whether `cells` has just the columns of `row` that are in `kept`, each at its position there.
pub spec fn is_narrowed(cells: [Cell<u32>], row: [Cell<u32>], kept: [u32]) -> Bool {
  is_tidy_row(cells, kept.size)
    and every place, column in kept { members_in(cells, place) == members_in(row, column) }
}
