// Rounds every profiled book's weights to whole percents, on every core.

import parallel
import ./choosing { theme_weight }
import ./factor { Factor, lanes, prefetch_all }
import ./shares { is_rounding_of, round_into, row_of, rows_total_100 }

const books_per_part = 1024

// Returns the percents of `themes`, for each of `rows`. A book's largest theme is always in use.
pub fn round_books(books: Factor, rows: [u32], totals: [F64], themes: [Size]) -> List<u8> {
  claim rows_total_100(result, rows.size, themes.size)
  claim every at, row in rows {
    is_rounded(row_of(result, at, themes.size), books, row, totals, themes)
  }

  var percents = List.filled(rows.size * themes.size, u8(0))
  part_size = books_per_part * themes.size
  parallel.each_index(rows.size.ceil_div(books_per_part), part => {
    invariant every at in 0..min(part * books_per_part, rows.size) {
      is_rounded(row_of(percents, at, themes.size), books, rows[at], totals, themes)
    }

    some_rows = rows.chunk_up_to(part, books_per_part)
    round_part(books, some_rows, totals, themes, edit percents.chunk_up_to(part, part_size))
  })

  percents
}

fn round_part(books: Factor, rows: [u32], totals: [F64], themes: [Size], edit percents: [u8]) {
  claim every at, row in rows {
    is_rounded(row_of(percents, at, themes.size), books, row, totals, themes)
  }

  var weights = List.filled(themes.size, 0.0), scratch = List.filled(themes.size, 0)
  for at, row in rows {
    invariant weights.size == themes.size
    invariant every done in 0..at {
      is_rounded(row_of(percents, done, themes.size), books, rows[done], totals, themes)
    }

    if rows.get(at + 4) is some(later) { prefetch_all(books.row(later)) }
    book = books.row(row)
    for rank, theme in themes { weights[rank] = theme_weight(book, theme, totals) }
    prove identical(weights, weights_of(books, row, totals, themes))
    round_into(weights, edit scratch, edit percents.chunk(at, themes.size))
  }
}

spec fn weights_of(books: Factor, row: u32, totals: [F64], themes: [Size]) -> [F64] {
  themes.map(theme => stored_weight(books, row, theme) * (totals.get(theme) else 0.0))
}

spec fn stored_weight(books: Factor, row: u32, theme: Size) -> F64 {
  block = books.blocks.get(row * books.width + theme / lanes) else return 0.0
  F64(block[theme % lanes])
}

// Whether the percents total 100, and each is within a point of the book's weight for its theme.
spec fn is_rounded(percents: [u8], books: Factor, row: u32, totals: [F64], themes: [Size]) -> Bool {
  opaque

  claim if result { percents.sum() == 100 }

  themes.size <= Size.max_items()
    and percents.sum() == 100
    and is_rounding_of(percents, weights_of(books, row, totals, themes))
}
