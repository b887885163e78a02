// Turns counts of members into the weights that are factored. With raw counts, the themes would
// describe a few bestsellers, and "to read" would lead them all.

import ./sparse { Cell, Sparse }
import ./tally { Counts }

// Returns a row for each book and a column for each tag. Each row has a length of 1, so every book
// has the same say in the themes.
pub fn weigh(counts: Counts) -> Sparse {
  var books_by_tag = List.filled(counts.tags.size, 0)
  for count in counts.cells { books_by_tag[count.tag] += 1 }
  rarities = books_by_tag.map(books => rarity(books, counts.books.size))

  var table = Sparse(counts.tags.size), row = List<Cell>()
  for book in counts.cells.chunks_by(count => count.book) {
    row.clear()
    var squares = 0.0
    for count in book {
      weight = F64(1 + count.members).ln() * rarities[count.tag]
      squares += weight * weight
      row.push(Cell { column: count.tag, value: F32(weight) })
    }

    length = F32(squares.sqrt())
    for edit cell in row { cell.value /= length }
    table.push_row(row)
  }

  table
}

// BM25's inverse document frequency. It's always positive, but tiny for a tag that's on every book.
fn rarity(books_with_tag: Int, books: Int) -> F64 {
  ((F64(books - books_with_tag) + 0.5) / (F64(books_with_tag) + 0.5)).log1p()
}
