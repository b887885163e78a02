// Counts the votes in each column. It needn't look at members, so it's the quicker way, but it's
// only right if no two tags share a column.

part of totals

// Each book has a run of `tags`, with one for each of its votes.
fn rows_by_votes(tags: [u32], starts: [Size], columns: [u32?], column_count: Size) -> Sparse<u32> {
  proved require starts.size >= 1 and never_fall(starts) and starts[starts.size - 1] == tags.size
  claim result.row_count() == starts.size - 1
  claim every book in 0..starts.size - 1 {
    is_count_of(result.row(book), tags[starts[book]..starts[book + 1]], columns, column_count)
  }

  var rows = Sparse<u32>(column_count), members = List.filled(column_count, u32(0))
  var used = List.filled(column_count + 1, u32(0)), row = List<Cell<u32>>()
  for book in 0..starts.size - 1 {
    invariant rows.row_count() == book and every done in 0..book {
      is_count_of(rows.row(done), tags[starts[done]..starts[done + 1]], columns, column_count)
    }

    run = tags[starts[book]..starts[book + 1]]
    used_count = add_up_votes(run, columns, edit members, edit used)
    take_vote_counts(edit members, edit used[..used_count], edit row)
    rows.push_row(row)
  }

  rows
}

// Counts a run's tags by column. Lists in `used` the columns that have any, and returns how many.
inline fn add_up_votes(run: [u32], columns: [u32?], edit members: [u32], edit used: [u32]) -> Int {
  proved require members.all(count => count == 0)
  claim every column, count in members { count == run.count(tag => goes_in(tag, columns, column)) }
  claim 0 <= result <= used.size and lists_used(used[..result], members)

  var used_count = 0
  for tag in run {
    column = columns[tag] else continue
    used[used_count] = column
    used_count += Int(members[column] == 0)
    members[column] += 1
  }

  used_count
}

// Moves the counts of the columns in `used` to `row`.
inline fn take_vote_counts(edit members: [u32], edit used: [u32], edit row: List<Cell<u32>>) {
  proved require lists_used(used, members)
  claim members.all(count => count == 0) and is_valid_row(row, members.size)
  claim every column, count in old members { members_in(row, column) == count }

  spec (counts, unsorted) = (members, used)
  numbers.sort_u32s(edit used)
  proof sorting_keeps_used(unsorted, used, counts)
  row.clear()
  for at, column in used {
    invariant row.size == at
      and every k, cell in row { cell.column == used[k] and cell.value == counts[used[k]] }
    invariant every each, count in members {
      count == (if at > 0 and each <= used[at - 1] { 0 } else { counts[each] })
        and count + members_in(row, each) == counts[each]
    }

    row.push(Cell { column, value: replace(edit members[column], 0) })
  }
}
