import ./tally { Count }

test "a tag weighs more for more members, and less for being on every book" {
  table = weigh(Counts {
    books: ["Dune", "Emma"],
    tags: ["desert", "epic", "to read"],
    cells: [
      Count { book: 0, tag: 0, members: 3 },
      Count { book: 0, tag: 1, members: 1 },
      Count { book: 0, tag: 2, members: 1 },
      Count { book: 1, tag: 2, members: 500 },
    ],
  })

  // Before scaling, these are ln 4 * ln 2, ln 2 * ln 2 and ln 2 * ln 1.2.
  expect table.row(0).map(cell => cell.value.to_fixed(3)) == ["0.888", "0.444", "0.117"]
  expect table.row(1) == [Cell { column: 2, value: 1.0 }]
}
