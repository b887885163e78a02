test "a tag weighs more for more members, and less for being on every book" {
  var members = Sparse<u32>(3)
  members.push_row([
    Cell { column: 0, value: 3 },
    Cell { column: 1, value: 1 },
    Cell { column: 2, value: 1 },
  ])
  members.push_row([Cell { column: 2, value: 500 }])
  table = weigh(members)

  // Before scaling, these are ln 4 * ln 2, ln 2 * ln 2 and ln 2 * ln 1.2.
  expect table.row(0).map(cell => cell.value.to_fixed(3)) == ["0.888", "0.444", "0.117"]
  expect table.row(1) == [Cell { column: 2, value: 1.0 }]
}

// That the factors stay finite and not negative is proved, given this.
test "every weight is over 0 and at most 1, whatever the counts" (books: List<[u32; 3]>) {
  var members = Sparse<u32>(4)
  for counts in books + [[u32.max_value(), 0, 1]] {
    cells = List.filled_by(3, column => Cell { column: u32(column), value: counts[column] })
    members.push_row(cells.filter(cell => cell.value > 0) + [Cell { column: 3, value: 1 }])
  }

  expect weigh(members).cells.all(cell => 0.0 < cell.value <= 1.0)
}
