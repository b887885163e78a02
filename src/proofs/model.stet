// Why the shelf has each book's tags, in order.

part of model

proof fn rows_list_given_tags(members: Sparse<u32>) {
  require every row in 0..members.row_count() {
    is_tidy_row(members.row(row), members.column_count)
  }

  spec (given, starts) = (members.cells.map(cell => cell.column), members.starts)
  claim every row in 0..members.row_count() {
    starts[row] <= starts[row + 1] <= given.size and given[starts[row]..starts[row + 1]].is_sorted()
  }

  prove every row in 0..members.row_count() {
    given[starts[row]..starts[row + 1]] == members.row(row).map(cell => cell.column)
  }
}

proof fn counted_tag_is_listed(members: Sparse<u32>, row: Int, column: Int) {
  require 0 <= row < members.row_count()
  claim members_in(members.row(row), column) == 0
    or any at in members.starts[row]..members.starts[row + 1] { members.cells[at].column == column }

  if members.row(row).find_where(cell => cell.column == column) is some(at) {
    prove members.cells[members.starts[row] + at].column == column
  }
}
