test "a tag weighs more for more members, and less for being on every book" {
  var members = Sparse<u32>(3)
  members.push_row([
    Cell { column: 0, value: 3 },
    Cell { column: 1, value: 1 },
    Cell { column: 2, value: 1 },
  ])
  members.push_row([Cell { column: 2, value: 500 }])
  table = weigh(members)

  // Before scaling, these are ln 4 * ln 2, ln 2 * ln 2 and ln 2 * ln 1.2.
  expect table.row(0).map(cell => cell.value.to_fixed(3)) == ["0.888", "0.444", "0.117"]
  expect table.row(1) == [Cell { column: 2, value: 1.0 }]
}

// Weighs the first of four books. Its first tag is on one other, and the rest on none.
fn first_row(counts: [u32]) -> List<Text> {
  var members = Sparse<u32>(counts.size + 1)
  members.push_row(List.filled_by(counts.size, at => Cell { column: u32(at), value: counts[at] }))
  for column in [0, counts.size, counts.size] {
    members.push_row([Cell { column: u32(column), value: 1 }])
  }

  weigh(members).row(0).map(cell => cell.value.to_fixed(4))
}

test "a tag fades below its book's quorum" {
  // The quorum is 200 * 1/2 / 10. Before scaling, these are ln 201 * ln 2, and then ln 11, ln 6 / 4
  // and ln 2 / 100, each times ln 10/3.
  expect first_row([200, 10, 5, 1]) == ["0.7813", "0.6136", "0.1146", "0.0018"]
}

test "one member's tag counts for nothing once a thousand have given the book another" {
  expect first_row([999, 2, 1]) == ["1.0000", "0.0004", "0.0001"]
  expect first_row([1000, 2, 1]) == ["1.0000", "0.0004", "0.0000"]
}

// That the factors stay finite and not negative is proved, given this.
test "every weight is from 0 to 1, and only one member's beside a thousand is 0" (
  books: List<[u32; 3]>,
) {
  var members = Sparse<u32>(4)
  for counts in books + [[u32.max_value(), 0, 1]] {
    cells = List.filled_by(3, column => Cell { column: u32(column), value: counts[column] })
    members.push_row(cells.filter(cell => cell.value > 0) + [Cell { column: 3, value: 1 }])
  }

  table = weigh(members)
  expect table.cells.all(cell => 0.0 <= cell.value <= 1.0)
  for book in 0..table.row_count() {
    counts = members.row(book)
    expect table.row(book).map(cell => cell.value == 0.0)
      == counts.map(count => count.value == 1 and counts.any(other => other.value >= 1000))
  }
}
