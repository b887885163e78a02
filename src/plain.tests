// The plain version of an update, for tests to compare with. It works from the definition, in F64
// on dense lists, and shares no arithmetic with the vector code.

import ./factor { Factor }
import ./sparse { Sparse }

pub type Matrix = List<List<F64>>

pub fn of_factor(factor: Factor) -> Matrix {
  List.filled_by(factor.row_count, row => {
    List.filled_by(factor.theme_count, theme => F64(factor.at(row, theme)))
  })
}

pub fn of_sparse(table: Sparse<F32>) -> Matrix {
  var rows = List.filled(table.row_count(), List.filled(table.column_count, 0.0))
  for row in 0..rows.size {
    for cell in table.row(row) { rows[row][cell.column] = F64(cell.value) }
  }

  rows
}

// Returns what the themes leave unexplained in each column of a row.
fn residuals(values: [F64], weights: [F64], fixed: Matrix) -> List<F64> {
  var left = copy values
  for column in 0..values.size {
    for theme, weight in weights { left[column] -= weight * fixed[column][theme] }
  }

  left
}

pub fn squared_error(target: Matrix, table: Matrix, fixed: Matrix) -> F64 {
  var total = 0.0
  for row, values in table {
    for left in residuals(values, target[row], fixed) { total += left * left }
  }

  total
}

pub fn updated(take target: Matrix, table: Matrix, fixed: Matrix) -> Matrix {
  for row, values in table {
    var left = residuals(values, target[row], fixed)
    for theme in 0..target[row].size {
      var along = 0.0, square = 0.0
      for column, weights in fixed {
        along += left[column] * weights[theme]
        square += weights[theme] * weights[theme]
      }

      if square == 0.0 { continue }
      change = max(along / square, -target[row][theme])
      target[row][theme] += change
      for column, weights in fixed { left[column] -= change * weights[theme] }
    }
  }

  target
}

// Expects each number to be within 1/10,000 of the largest in its row, before or after the update.
// The 2e-9 allows for the fast version's rounding of tiny weights to zero.
pub fn expect_close(fast: Matrix, plain: Matrix, before: Matrix) {
  expect fast.size == plain.size
  for row, weights in plain {
    largest = (weights + before[row]).max() else panic("there's at least one theme")
    for theme, weight in weights {
      expect fast[row][theme] >= 0.0
      expect (fast[row][theme] - weight).abs() <= 1e-4 * largest + 2e-9
    }
  }
}
