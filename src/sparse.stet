// A matrix that stores only the cells that aren't zero, row by row.

import parallel

pub data Cell<T: Plain> { column: u32, value: T }

// Row r is `cells[starts[r]..starts[r + 1]]`, in order of column.
pub type Sparse<T: Plain> {
  pub readonly column_count: Size,
  starts: List<Size>,
  pub readonly cells: List<Cell<T>>,
} where starts.size >= 1

// Makes a matrix with no rows.
pub fn Sparse.new(column_count: Size) -> Sparse<T> {
  Sparse { column_count, starts: [0], cells: [] }
}

pub fn Sparse.push_row(edit self, row: [Cell<T>]) {
  require row.all(cell => cell.column < @column_count)

  @cells.extend(row)
  @starts.push(@cells.size)
}

const rows_per_part = 1024

// Makes rows of the given sizes, and has `fill` write them, on every core.
pub inline fn Sparse.filled_by(
  column_count: Size,
  sizes: [Size],
  zero: T,
  fill: pure fn(Int, edit [Cell<T>]),
) -> Sparse<T> {
  starts = starts_of(sizes)
  var cells = List.filled(starts[sizes.size], Cell { column: 0, value: zero })
  bounds = List.filled_by(sizes.size.ceil_div(rows_per_part) + 1, part => {
    Int(starts[min(part * rows_per_part, sizes.size)])
  })

  parallel.parts(edit cells, bounds, (part, edit some_cells) => {
    for row in part * rows_per_part..min((part + 1) * rows_per_part, sizes.size) {
      fill(row, edit some_cells[starts[row] - bounds[part]..starts[row + 1] - bounds[part]])
    }
  })

  Sparse { column_count, starts, cells }
}

// Returns where each row would start, and then where the last would end.
pub fn starts_of(sizes: [Size]) -> List<Size> {
  var starts = List<Size>.filled(sizes.size + 1, 0)
  for row, size in sizes { starts[row + 1] = starts[row] + size }
  starts
}

pub fn Sparse.row_count(self) -> Size { @starts.size - 1 }

pub inline fn Sparse.row(self, row: Int) -> [Cell<T>] { @cells[@starts[row]..@starts[row + 1]] }

pub fn Sparse.row_sizes(self) -> List<Size> {
  List.filled_by(@row_count(), row => Size(@row(row).size))
}

pub fn Sparse.column_sizes(self) -> List<Size> {
  var sizes = List<Size>.filled(@column_count, 0)
  for cell in @cells { sizes[cell.column] += 1 }
  sizes
}

pub fn Sparse.transposed(self) -> Sparse<T> {
  starts = starts_of(@column_sizes())
  var next = copy starts, cells = copy @cells
  for row in 0..@row_count() {
    for cell in @row(row) {
      cells[next[cell.column]] = Cell { column: u32(row), value: cell.value }
      next[cell.column] += 1
    }
  }

  Sparse { column_count: @row_count(), starts, cells }
}
