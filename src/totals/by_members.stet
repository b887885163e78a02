// Counts the different members in each column, by sorting a book's votes. It's right even if tags
// share a column.

part of totals

// Each book has a run of `votes`, with the member and the tag of each.
fn rows_by_members(
  votes: [(u32, u32)],
  starts: [Size],
  columns: [u32?],
  column_count: Size,
) -> Sparse<u32> {
  proved require starts.size >= 1 and never_fall(starts) and starts[starts.size - 1] == votes.size
  claim result.row_count() == starts.size - 1
  claim every book in 0..starts.size - 1 {
    has_members_of(result.row(book), votes[starts[book]..starts[book + 1]], columns, column_count)
  }

  var rows = Sparse<u32>(column_count), keys = List<u64>(), row = List<Cell<u32>>()
  for book in 0..starts.size - 1 {
    // The rows so far are right for their own runs.
    invariant rows.row_count() == book and every done in 0..book {
      has_members_of(rows.row(done), votes[starts[done]..starts[done + 1]], columns, column_count)
    }

    run = votes[starts[book]..starts[book + 1]]
    list_member_keys(run, columns, edit keys)
    count_member_keys(keys, edit row)
    prove every column in 0..column_count {
      members_in(row, column) == different_count(members_of(run, columns, column))
    } by {
      keys_count_members(keys, run, columns, column)
    }

    // allow(slow-guard): it looks at each cell once, beside a sort of the cells' votes
    rows.push_row(row)
  }

  rows
}

// A key has a member in the bits below this, and a column in those above.
const member_limit = 1 << 32

// Lists the keys of a run's votes in order, once each.
inline fn list_member_keys(run: [(u32, u32)], columns: [u32?], edit keys: List<u64>) {
  claim are_rising(keys) and are_keys_of(keys, run, columns)

  keys.clear()
  for at, (member, tag) in run {
    invariant are_keys_of(keys, run[..at], columns)

    column = columns[tag] else continue
    keys.push(u64(column) * member_limit + member)
  }

  numbers.sort_u64s(edit keys)
  keys.dedup()
}

inline fn count_member_keys(keys: [u64], edit row: List<Cell<u32>>) {
  proved require are_rising(keys)
  claim is_valid_row(row, member_limit)
  claim every column: Int {
    members_in(row, column) == keys.count(key => key / member_limit == column)
  }

  row.clear()
  for at, key in keys {
    invariant every cell in row { at > 0 and cell.column <= keys[at - 1] / member_limit }
    invariant every each: Int {
      members_in(row, each) == keys[..at].count(done => done / member_limit == each)
    }

    column = u32(key / member_limit)
    if row.last()?.column == column {
      row[row.size - 1].value += 1
    } else {
      row.push(Cell { column, value: 1 })
    }
  }
}
