import random

test "a member counts once in a column, whether their votes are filed or queued" (seed: u32) {
  var rng = random.new(seed), votes = Votes(), plain = Set<(Text, Text, u32)>()
  (members, books, column_count) = (rng.between(1, 20), rng.between(1, 9), rng.between(1, 9))
  columns: List<u32?> = List.filled_by(rng.between(1, 9), _ => {
    if rng.chance(0.2) { none } else { u32(rng.below(column_count)) }
  })

  for _ in 0..rng.below(400) {
    (member, book) = ("member {rng.below(members)}", "book {rng.below(books)}")
    tag = rng.below(columns.size)
    _ = votes.add(member, book, u32(tag))
    if columns[tag] is some(column) { plain.add((member, book, column)) }
  }

  totals = Totals(votes, columns, column_count)
  for row, title in totals.titles {
    cells = List.filled_by(column_count, column => {
      Cell {
        column: u32(column),
        value: u32(plain.count(each => each.1 == title and each.2 == column)),
      }
    })

    expect totals.row(row) == cells.filter(cell => cell.value > 0)
  }

  expect plain.all(each => totals.titles.has(each.1))
}

test "the largest ids of members and columns are kept apart" {
  largest = u32.max_value()
  var keys = List<u64>(), row = List<Cell<u32>>()
  list_member_keys(
    [(largest, 0), (0, 1), (largest, 2), (largest, 1)],
    [largest - 1, largest, largest],
    edit keys,
  )
  count_member_keys(keys, edit row)
  expect row == [Cell { column: largest - 1, value: 1 }, Cell { column: largest, value: 2 }]
}
