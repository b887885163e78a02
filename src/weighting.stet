// Turns counts of members into the weights that are factored. With raw counts, the themes would
// describe a few bestsellers, and "to read" would lead them all.

import ./sparse { Cell, Sparse }

// Returns a row for each book and a column for each tag. Each row has a length of 1, so every book
// has the same say in the themes.
pub fn weigh(take members: Sparse<u32>) -> Sparse<F32> {
  book_counts = members.column_sizes()
  rarities = book_counts.map(books => rarity(books, members.row_count()))
  absences = book_counts.map(books => 1.0 - F64(books) / F64(members.row_count()))
  small_dampings = List.filled_by(64, count => damped(u32(count)))

  Sparse.filled_by(members.column_count, members.row_sizes(), F32(0), book => {
    quorum = Quorum(members.row(book), absences)
    var row = List<Cell<F32>>(), squares = 0.0
    row.reserve(members.row(book).size)
    for count in members.row(book) {
      damping = small_dampings.get(count.value) else damped(count.value)
      weight = damping * rarities[count.column] * quorum.credit(count.value)
      squares += weight * weight
      row.push(Cell { column: count.column, value: F32(weight) })
    }

    length = F32(squares.sqrt())
    for edit cell in row { cell.value /= length }
    row
  })
}

fn damped(members: u32) -> F64 { F64(1 + Int(members)).ln() }

// BM25's inverse document frequency. It's always positive, but tiny for a tag that's on every book.
fn rarity(books_with_tag: Int, books: Int) -> F64 {
  ((F64(books - books_with_tag) + 0.5) / (F64(books_with_tag) + 0.5)).log1p()
}

// How many members have to give one book a tag for it to count in full. Damping brings a tag that
// one member gave near one that thousands did, so without this a few strays would outweigh it.
type Quorum { members: F64, has_crowd: Bool }

const quorum_fraction = 0.1

// Beside a tag that this many members gave, one member's tags count for nothing, since they could
// give enough of them to make up for any weight.
const crowd = 1000

// `absences` has the fraction of books that lack each tag, so "to read" hardly raises a quorum.
fn Quorum.new(counts: [Cell<u32>], absences: [F64]) -> Quorum {
  var most = 0.0
  for count in counts { most = max(most, F64(count.value) * absences[count.column]) }
  Quorum { members: quorum_fraction * most, has_crowd: counts.any(count => count.value >= crowd) }
}

// Returns the fraction of its weight that a tag keeps.
fn Quorum.credit(self, members: u32) -> F64 {
  if members == 1 and @has_crowd { return 0.0 }
  if F64(members) >= @members { 1.0 } else { (F64(members) / @members).powi(2) }
}
