// A matrix that stores only the cells that aren't zero, row by row.

pub data Cell { column: u32, value: F32 }

// Row r is `cells[starts[r]..starts[r + 1]]`.
pub type Sparse { pub readonly column_count: Size, starts: List<Size>, cells: List<Cell> }
  where starts.size >= 1

// Makes a matrix with no rows.
pub fn Sparse.new(column_count: Size) -> Sparse { Sparse { column_count, starts: [0], cells: [] } }

pub fn Sparse.push_row(edit self, row: [Cell]) {
  require row.all(cell => cell.column < @column_count)

  @cells.extend(row)
  @starts.push(@cells.size)
}

pub fn Sparse.row_count(self) -> Size { @starts.size - 1 }

pub inline fn Sparse.row(self, row: Int) -> [Cell] { @cells[@starts[row]..@starts[row + 1]] }

pub fn Sparse.transposed(self) -> Sparse {
  var starts = List<Size>.filled(@column_count + 1, 0)
  for cell in @cells { starts[Int(cell.column) + 1] += 1 }
  for column in 0..@column_count { starts[column + 1] += starts[column] }

  var next = copy starts, cells = List.filled(@cells.size, Cell { column: 0, value: 0.0 })
  for row in 0..@row_count() {
    for cell in @row(row) {
      cells[next[cell.column]] = Cell { column: u32(row), value: cell.value }
      next[cell.column] += 1
    }
  }

  Sparse { column_count: @row_count(), starts, cells }
}
