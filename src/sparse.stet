// A matrix that stores only some of its cells, row by row. The rest are zero, and a stored one may
// be too.

import parallel

pub data Cell<T: Plain> { column: u32, value: T }

// Row r is `cells[starts[r]..starts[r + 1]]`, in order of column.
pub type Sparse<T: Plain> {
  pub readonly column_count: Size,
  pub readonly starts: List<Size>,
  pub readonly cells: List<Cell<T>>,
} where starts.size >= 1
  claim @starts[0] == 0 and @starts[@starts.size - 1] == @cells.size and never_fall(@starts)

pub spec fn never_fall(starts: [Size]) -> Bool {
  every later in 0..starts.size {
    every earlier in 0..later { starts[earlier] <= starts[later] }
  }
}

// Makes a matrix with no rows.
pub fn Sparse.new(column_count: Size) -> Sparse<T> {
  claim result.row_count() == 0 and result.cells.is_empty() and result.column_count == column_count

  Sparse { column_count, starts: [0], cells: [] }
}

pub fn Sparse.push_row(edit self, row: [Cell<T>]) {
  require row.all(cell => cell.column < @column_count)

  spec rows = old @starts.size - 1

  claim @row_count() == rows + 1 and identical(@row(rows), row)
  claim every earlier in 0..rows { identical(@row(earlier), (old self).row(earlier)) }
  claim @column_count == old @column_count and identical(@cells, old @cells + row)

  @cells.extend(row)
  @starts.push(@cells.size)
}

const rows_per_part = 1024

// Makes each row by `cells_of`, on every core. They must have the given sizes.
pub inline fn Sparse.filled_by(
  column_count: Size,
  sizes: [Size],
  zero: T,
  cells_of: pure fn(Int) -> List<Cell<T>>,
) -> Sparse<T> {
  claim result.column_count == column_count and result.row_count() == sizes.size
  claim every row in 0..sizes.size { identical(result.row(row), cells_of(row)) }

  starts = starts_of(sizes)
  var cells = List.filled(starts[sizes.size], Cell { column: 0, value: zero })
  bounds = List.filled_by(sizes.size.ceil_div(rows_per_part) + 1, part => {
    Int(starts[min(part * rows_per_part, sizes.size)])
  })

  parallel.parts(edit cells, bounds, (part, edit some_cells) => {
    invariant every row in 0..min(part * rows_per_part, sizes.size) {
      identical(cells[starts[row]..starts[row + 1]], cells_of(row))
    }

    (first, base) = (part * rows_per_part, bounds[part])
    for row in first..min(first + rows_per_part, sizes.size) {
      invariant every done in first..row {
        identical(some_cells[starts[done] - base..starts[done + 1] - base], cells_of(done))
      }

      some_cells[starts[row] - base..starts[row + 1] - base].copy_from(cells_of(row))
    }
  })

  Sparse { column_count, starts, cells }
}

// Returns where each row would start, and then where the last would end.
pub fn starts_of(sizes: [Size]) -> List<Size> {
  claim result.size == sizes.size + 1 and result[0] == 0 and never_fall(result)
  claim every row, size in sizes { result[row + 1] == result[row] + size }
  claim result[sizes.size] == sizes.sum()

  var starts = List<Size>.filled(sizes.size + 1, 0)
  for row, size in sizes { starts[row + 1] = starts[row] + size }

  starts
}

pub fn Sparse.row_count(self) -> Size { @starts.size - 1 }

pub inline fn Sparse.row(self, row: Int) -> [Cell<T>] { @cells[@starts[row]..@starts[row + 1]] }

pub fn Sparse.row_sizes(self) -> List<Size> {
  List.filled_by(@row_count(), row => Size(@row(row).size))
}

pub fn Sparse.column_sizes(self) -> List<Size> {
  claim result.size == @column_count and result.sum() == @cells.size

  var sizes = List<Size>.filled(@column_count, 0)
  for cell in @cells { sizes[cell.column] += 1 }

  sizes
}

pub fn Sparse.transposed(self) -> Sparse<T> {
  starts = starts_of(@column_sizes())
  var next = copy starts, cells = copy @cells
  for row in 0..@row_count() {
    for cell in @row(row) {
      cells[next[cell.column]] = Cell { column: u32(row), value: cell.value }
      next[cell.column] += 1
    }
  }

  Sparse { column_count: @row_count(), starts, cells }
}
