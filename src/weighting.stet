// Turns counts of members into the weights that are factored. With raw counts, the themes would
// describe a few bestsellers, and "to read" would lead them all.

import ./sparse { Cell, Sparse }

// Returns a row for each book and a column for each tag. Each row has a length of 1, so every book
// has the same say in the themes.
pub fn weigh(take members: Sparse<u32>) -> Sparse<F32> {
  rarities = members.column_sizes().map(books => rarity(books, members.row_count()))
  small_dampings = List.filled_by(64, count => damped(u32(count)))

  Sparse.filled_by(members.column_count, members.row_sizes(), F32(0), book => {
    var row = List<Cell<F32>>(), squares = 0.0
    row.reserve(members.row(book).size)
    for count in members.row(book) {
      weight = (small_dampings.get(count.value) else damped(count.value)) * rarities[count.column]
      squares += weight * weight
      row.push(Cell { column: count.column, value: F32(weight) })
    }

    length = F32(squares.sqrt())
    for edit cell in row { cell.value /= length }
    row
  })
}

fn damped(members: u32) -> F64 { F64(1 + Int(members)).ln() }

// BM25's inverse document frequency. It's always positive, but tiny for a tag that's on every book.
fn rarity(books_with_tag: Int, books: Int) -> F64 {
  ((F64(books - books_with_tag) + 0.5) / (F64(books_with_tag) + 0.5)).log1p()
}
