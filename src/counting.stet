// Adds up votes into a table of books and tags.

import parallel
import sorted/numbers
import ./sparse { Cell, Sparse, starts_of }
import ./votes { Votes, batch_count }

// The books are dealt out to this many parts, each of which reads all of the votes.
const part_count = 4

// How many members gave each tag to each book. Books are in the order of their ids.
pub type Totals { pub readonly titles: List<Text>, parts: List<Sparse<u32>> }

// `columns` has the column for each tag's id, or none to leave the tag out.
pub fn Totals.new(votes: Votes, columns: [u32?], column_count: Size) -> Totals {
  ballots = votes.ballots()
  (titles, parts) = parallel.both_complete(
    () => ballots.titles(),
    () => parallel.filled_by(part_count, part => {
      var sizes = List<Size>.filled(ballots.book_count().ceil_div(part_count), 0)
      for batch in 0..batch_count {
        for (book, _) in ballots.batch(batch, part, part_count) { sizes[book / part_count] += 1 }
      }

      starts = starts_of(sizes)
      var next = copy starts, tags = List.filled(starts[sizes.size], u32(0))
      for batch in 0..batch_count {
        for (book, tag) in ballots.batch(batch, part, part_count) {
          tags[next[book / part_count]] = tag
          next[book / part_count] += 1
        }
      }

      count_rows(tags, starts, columns, column_count)
    }),
  )

  Totals { titles, parts }
}

// Each book has a run of `tags`, with one for each of its votes.
fn count_rows(tags: [u32], starts: [Size], columns: [u32?], column_count: Size) -> Sparse<u32> {
  var rows = Sparse<u32>(column_count), members = List.filled(column_count, u32(0))
  var used = List.filled(column_count + 1, u32(0)), row = List<Cell<u32>>()
  for book in 0..starts.size - 1 {
    var used_count = 0
    for tag in tags[starts[book]..starts[book + 1]] {
      column = columns[tag] else continue
      used[used_count] = column
      used_count += Int(members[column] == 0)
      members[column] += 1
    }

    numbers.sort_u32s(edit used[..used_count])
    row.clear()
    for column in used[..used_count] {
      row.push(Cell { column, value: replace(edit members[column], 0) })
    }

    rows.push_row(row)
  }

  rows
}

pub fn Totals.books_by_column(self) -> List<Int> {
  sizes = parallel.map(@parts, part => part.column_sizes())
  List.filled_by(sizes[0].size, column => sizes.sum(part => Int(part[column])))
}

fn Totals.row(self, book: Int) -> [Cell<u32>] { @parts[book % part_count].row(book / part_count) }

// Moves each column to its place in `places`, which must keep their order, or leaves it out.
// Returns the titles that still have tags, in order, and their rows.
pub fn Totals.sorted(self, places: [u32?], column_count: Size) -> (List<Text>, Sparse<u32>) {
  sizes = parallel.filled_by(@titles.size, book => {
    Size(@row(book).count(cell => places[cell.column] is not none))
  })

  var books = List.filled_by(sizes.size, book => book).filter(book => sizes[book] > 0)
  books.sort_by(book => @titles[book][..])
  table = Sparse.filled_by(
    column_count,
    books.map(book => sizes[book]),
    u32(0),
    (row, edit cells) => {
      var at = 0
      for cell in @row(books[row]) {
        column = places[cell.column] else continue
        cells[at] = Cell { column, value: cell.value }
        at += 1
      }
    },
  )

  (books.map(book => @titles[book]), table)
}
