import random
import ./plain

fn random_factor(edit rng: random.Rng, rows: Size, themes: Size) -> Factor {
  var made = Factor.zeros(rows, themes)
  for row in 0..rows {
    for theme in 0..themes { made.at(row, theme) = F32(rng.float() / F64(themes).sqrt()) }
  }

  made
}

type Themes = Int where 1 <= it <= 35

test "each book's fit is what multiplying out the factors gives" (seed: u32, themes: Themes) {
  var rng = random.new(seed), table = Sparse<F32>(6)
  for _ in 0..10 {
    columns = List.filled_by(rng.between(1, 6), column => u32(column))
    table.push_row(columns.map(column => Cell { column, value: F32(0.1 + rng.float()) }))
  }

  (books, tags) = (random_factor(edit rng, 10, themes), random_factor(edit rng, 6, themes))
  fits = book_fits(table, books, tags)
  for row, values in plain.of_sparse(table) {
    left = plain.squared_error([plain.of_factor(books)[row]], [values], plain.of_factor(tags))
    expect fits[row].is_near(max(1.0 - left / values.sum(value => value * value), 0.0), 1e-9)
  }
}

test "a book that its themes make worse has a fit of 0, and so passes a bar of 0" {
  var table = Sparse<F32>(1), books = Factor.zeros(1, 1), tags = Factor.zeros(1, 1)
  table.push_row([Cell { column: 0, value: 1.0 }])
  books.at(0, 0) = 3.0
  tags.at(0, 0) = 1.0
  expect book_fits(table, books, tags) == [0.0]
}
