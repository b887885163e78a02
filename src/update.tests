import random
import ./plain
import ./sparse { Cell, Sparse }

fn random_table(edit rng: random.Rng, rows: Size, columns: Size, density: F64) -> Sparse<F32> {
  var table = Sparse<F32>(columns)
  for _ in 0..rows {
    var cells = List<Cell<F32>>()
    for column in 0..columns {
      if rng.chance(density) {
        cells.push(Cell { column: u32(column), value: F32(rng.float()) })
      }
    }

    table.push_row(cells)
  }

  table
}

// About a third of the weights are zero.
fn random_factor(edit rng: random.Rng, rows: Size, themes: Size) -> Factor {
  var made = Factor.zeros(rows, themes)
  for row in 0..rows {
    for theme in 0..themes {
      if rng.chance(0.7) { made.at(row, theme) = F32(0.1 + rng.float()) }
    }
  }

  made
}

fn expect_plain_result(take target: Factor, table: Sparse<F32>, fixed: Factor) {
  before = plain.of_factor(target)
  (dense, dense_fixed) = (plain.of_sparse(table), plain.of_factor(fixed))
  var updater = Updater(fixed)
  gain = updater.update(edit target, Plan(table.transposed()), fixed)
  after = plain.of_factor(target)
  plain.expect_close(after, plain.updated(before, dense, dense_fixed), before)

  error_before = plain.squared_error(before, dense, dense_fixed)
  fall = error_before - plain.squared_error(after, dense, dense_fixed)
  expect (gain - fall).abs() <= 1e-4 * error_before
}

type Side = Int where 0 <= it <= 40
type Themes = Int where 1 <= it <= 35

test "an update matches the plain version" (seed: u32, rows: Side, columns: Side, themes: Themes) {
  var rng = random.new(seed)
  density = rng.float()
  table = random_table(edit rng, rows, columns, density)
  fixed = random_factor(edit rng, columns, themes)
  expect_plain_result(random_factor(edit rng, rows, themes), table, fixed)
}

test "an update matches at the edges of blocks, groups, parts and runs" {
  (rows, columns) = each((15, 9), (16, 9), (17, 9), (64, 9), (65, 9), (130, 9), (2, 256), (2, 257))
  themes = each(1, 4, 5, 15, 16, 17, 32, 33)
  var rng = random.new(1)
  table = random_table(edit rng, rows, columns, 1.0)
  fixed = random_factor(edit rng, columns, themes)
  expect_plain_result(random_factor(edit rng, rows, themes), table, fixed)
}

// Equal terms all round the same way, which is the worst case for a long sum.
test "an update matches for a tag that's on 100,000 books" {
  books = 100_000
  var table = Sparse<F32>(books), fixed = Factor.zeros(books, 1)
  table.push_row(List.filled_by(books, book => Cell { column: u32(book), value: 0.1 }))
  for book in 0..books { fixed.at(book, 0) = 0.7 }
  expect_plain_result(Factor.zeros(1, 1), table, fixed)
}

// There are too many books for the plain version's lists, but with one theme it's just a ratio.
fn expect_ratio(books: Size, value: F32, weight: F32) {
  var by_book = Sparse<F32>(1), fixed = Factor.zeros(books, 1), target = Factor.zeros(1, 1)
  for book in 0..books {
    by_book.push_row([Cell { column: 0, value }])
    fixed.at(book, 0) = weight
  }

  var updater = Updater(fixed)
  _ = updater.update(edit target, Plan(by_book), fixed)
  expected = F64(value) / F64(weight)
  expect F64(target.at(0, 0)).is_near(expected, 1e-4 * expected)
}

test "an update matches for a tag that's on three million books" {
  set_time_limit(120s)
  expect_ratio(3_000_000, 0.93, 0.7)
}

// The last is too long for one bundle of a plan.
test "an update matches however many books a tag is on" {
  set_time_limit(120s)
  expect_ratio(each(1 << 18, (1 << 18) + 1, 1 << 20, 5_000_000), each(0.1, 0.45), 0.7)
}

test "transposing swaps rows and columns" (seed: u32, rows: Side, columns: Side) {
  var rng = random.new(seed)
  table = random_table(edit rng, rows, columns, 0.3)
  dense = plain.of_sparse(table)
  swapped = List.filled_by(columns, column => dense.map(row => row[column]))
  expect plain.of_sparse(table.transposed()) == swapped
}

// The second update takes its Gram matrix from the first one's runs.
test "two updates in turn match, over several runs of rows and more runs than parts" {
  (rows, columns, themes) = each((600, 30, 24), (17 * run_size + 1, 4, 3))
  var rng = random.new(1)
  table = random_table(edit rng, rows, columns, 0.5)
  flipped = table.transposed()
  var books = random_factor(edit rng, rows, themes), tags = random_factor(edit rng, columns, themes)
  (old_books, old_tags) = (plain.of_factor(books), plain.of_factor(tags))

  var updater = Updater(tags)
  _ = updater.update(edit books, Plan(flipped), tags)
  _ = updater.update(edit tags, Plan(table), books)
  new_books = plain.of_factor(books)
  plain.expect_close(
    new_books,
    plain.updated(old_books, plain.of_sparse(table), old_tags),
    old_books,
  )
  expected = plain.updated(old_tags, plain.of_sparse(flipped), new_books)
  plain.expect_close(plain.of_factor(tags), expected, old_tags)
}

test "the faintest theme makes the largest weight, which is far below the cap" {
  var table = Sparse<F32>(1), fixed = Factor.zeros(1, 1), target = Factor.zeros(1, 1)
  table.push_row([Cell { column: 0, value: 1.0 }])
  fixed.at(0, 0) = least_weight
  var updater = Updater(fixed)
  _ = updater.update(edit target, Plan(table.transposed()), fixed)
  expect F64(target.at(0, 0)).is_near(1e9, 1e3) and 1000.0 * target.at(0, 0) < greatest_weight
}

test "an update matches, however far apart its themes' scales were" (seed: u32, themes: Themes) {
  var rng = random.new(seed)
  table = random_table(edit rng, 20, 40, 0.5)
  var target = random_factor(edit rng, 20, themes), fixed = random_factor(edit rng, 40, themes)
  dense = plain.of_sparse(table)
  error = plain.squared_error(plain.of_factor(target), dense, plain.of_factor(fixed))
  for theme in 0..themes {
    scale = F32(10).powi(rng.between(-7, 7))
    for row in 0..20 { target.at(row, theme) /= scale }
    for row in 0..40 { fixed.at(row, theme) *= scale }
  }

  var updater = Updater(fixed)
  updater.balance(edit target, edit fixed)
  (before, dense_fixed) = (plain.of_factor(target), plain.of_factor(fixed))
  expect plain.squared_error(before, dense, dense_fixed).is_near(error, 1e-5 * error)

  _ = updater.update(edit target, Plan(table.transposed()), fixed)
  plain.expect_close(plain.of_factor(target), plain.updated(before, dense, dense_fixed), before)
}

// The themes' scales may be as far apart as `balance` allows.
test "an update matches, however faint a row is" (seed: u32, themes: Themes) {
  var rng = random.new(seed), table = Sparse<F32>(40)
  var target = random_factor(edit rng, 40, themes), fixed = random_factor(edit rng, 40, themes)
  for theme in 0..themes {
    scale = F32(2).powi(-rng.below(5))
    for row in 0..40 { fixed.at(row, theme) *= scale }
  }

  for row in 0..40 {
    faintness = F32(2).powi(-row)
    cells = random_table(edit rng, 1, 40, 0.5).cells
    table.push_row(cells.map(cell => Cell { ..cell, value: cell.value * faintness }))
    for theme in 0..themes { target.at(row, theme) *= faintness }
  }

  var updater = Updater(fixed)
  updater.balance(edit target, edit fixed)
  expect_plain_result(target, table, fixed)
}
