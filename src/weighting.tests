test "a tag weighs more for more members, and less for being on every book" {
  var members = Sparse<u32>(3)
  members.push_row([
    Cell { column: 0, value: 3 },
    Cell { column: 1, value: 1 },
    Cell { column: 2, value: 1 },
  ])
  members.push_row([Cell { column: 2, value: 500 }])
  table = weigh(members)

  // Before scaling, these are ln 4 * ln 2, ln 2 * ln 2 and ln 2 * ln 1.2.
  expect table.row(0).map(cell => cell.value.to_fixed(3)) == ["0.888", "0.444", "0.117"]
  expect table.row(1) == [Cell { column: 2, value: 1.0 }]
}
