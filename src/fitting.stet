// Measures how well the themes fit each book.

import parallel
import ./factor { Factor, Lanes, lanes }
import ./sparse { Cell, Sparse }

// A fit has nine digits, so that an exact one is 1 although the factors' weights are rounded.
const full_scale = 1e9

// Returns the fraction of each row's sum of squares that the themes account for, from 0 to 1. A
// search that's cut short can leave a row further from its themes than from nothing, and that's 0.
pub fn book_fits(table: Sparse<F32>, books: Factor, tags: Factor) -> List<F64> {
  require books.row_count == table.row_count(), tags.row_count == table.column_count
  require books.theme_count == tags.theme_count

  overlaps = overlaps_of(tags)
  parallel.filled_by(table.row_count(), row => {
    fit = row_fit(table.row(row), books.row(row), tags, overlaps)
    max((fit * full_scale).round() / full_scale, 0.0)
  })
}

// A block of sums, which F32 wouldn't give nine digits of.
type Sums = [F64; lanes]

inline fn add_row(edit sums: [Sums], row: [Lanes], scale: F32) {
  for at, edit sum in sums {
    block = row[at]
    for k in 0..lanes { sum[k] += F64(block[k]) * F64(scale) }
  }
}

inline fn dot(sums: [Sums], row: [Lanes]) -> F64 {
  var totals = [0.0; lanes]
  for at, sum in sums {
    block = row[at]
    for k in 0..lanes { totals[k] += sum[k] * F64(block[k]) }
  }

  totals.sum()
}

// Returns a row for each theme, with the dot products of its tag weights and each theme's.
simd fn overlaps_of(tags: Factor) -> List<Sums> {
  var overlaps = List.filled(tags.theme_count * tags.width, [0.0; lanes])
  for tag in 0..tags.row_count {
    for theme in 0..tags.theme_count {
      add_row(edit overlaps.chunk(theme, tags.width), tags.row(tag), tags.at(tag, theme))
    }
  }

  overlaps
}

// If the themes give a row x the weights y, the error's sum of squares is x·x - 2 x·y + y·y. So the
// fit can be found without visiting the tags that the book lacks.
simd fn row_fit(cells: [Cell<F32>], book: [Lanes], tags: Factor, overlaps: [Sums]) -> F64 {
  var products = List.filled(tags.width, [0.0; lanes]), own_squares = 0.0, given_squares = 0.0
  for cell in cells {
    add_row(edit products, tags.row(cell.column), cell.value)
    own_squares += F64(cell.value) * F64(cell.value)
  }

  for theme in 0..tags.theme_count {
    weight = F64(book[theme / lanes][theme % lanes])
    given_squares += weight * dot(overlaps.chunk(theme, tags.width), book)
  }

  (2.0 * dot(products, book) - given_squares) / own_squares
}
