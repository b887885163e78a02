// A dense matrix with a column for each theme, and the vector code that multiplies by it.

import parallel
import ./sparse { Cell, Sparse }

// This many F32s fill a cache line, and one, two or four vectors, depending on the processor.
pub const lanes = 16

pub type Lanes = [F32; lanes]

// Each row is `width` blocks. The lanes past the last theme are always zero.
pub type Factor {
  pub readonly row_count: Size,
  pub readonly theme_count: Size,
  pub readonly width: Size,
  pub blocks: List<Lanes>,
}

pub fn Factor.zeros(row_count: Size, theme_count: Size) -> Factor {
  require theme_count >= 1

  width = theme_count.ceil_div(lanes)
  Factor { row_count, theme_count, width, blocks: List.filled(row_count * width, [F32(0); lanes]) }
}

pub inline fn Factor.at(self, row: Int, theme: Size) -> edit F32 {
  require theme < @theme_count

  @blocks[row * @width + theme / lanes][theme % lanes]
}

// A long sum in F32 drifts, so sums are taken in runs of this many terms, which are then added up.
const run_size = 256

// Fills `products` with rows of `table` times this matrix, starting at `first_row`.
pub simd fn Factor.multiply(self, table: Sparse<F32>, first_row: Size, edit products: [Lanes]) {
  for row in 0..products.size / @width {
    cells = table.row(first_row + row)
    for block in 0..@width {
      // A literal width takes a multiplication out of the loop, for up to 16 themes.
      products[row * @width + block] = if @width == 1 {
        weighted_sum(@blocks, 1, 0, cells)
      } else {
        weighted_sum(@blocks, @width, block, cells)
      }
    }
  }
}

// With several sums, each multiply-add needn't wait for the one before.
const chains = 4

// Adds up `blocks[cell.column * width + block]`, each scaled by its cell's value.
inline fn weighted_sum(blocks: [Lanes], width: Size, block: Size, cells: [Cell<F32>]) -> Lanes {
  var total = [F32(0); lanes], start: Size = 0
  while start < cells.size {
    run = cells[start..min(start + run_size, cells.size)]
    var sums = [[F32(0); lanes]; chains], at: Size = 0
    while at + chains <= run.size {
      for i in 0..chains {
        add_scaled(edit sums[i], blocks[Int(run[at + i].column) * width + block], run[at + i].value)
      }

      at += chains
    }

    for cell in run[at..] {
      add_scaled(edit sums[0], blocks[Int(cell.column) * width + block], cell.value)
    }

    for k in 0..lanes {
      total[k] += (sums[0][k] + sums[1][k]) + (sums[2][k] + sums[3][k])
    }

    start += run.size
  }

  total
}

pub inline fn add_scaled(edit sum: Lanes, row: Lanes, scale: F32) {
  for k in 0..lanes { sum[k] = row[k].mul_add(scale, sum[k]) }
}

// It's fixed, so that the sums don't depend on the number of cores.
const gram_parts = 16

// Returns the dot product of each pair of columns, as a square matrix, row by row.
pub fn Factor.gram(self) -> List<F64> {
  parallel.fold(
    @row_count.ceil_div(run_size),
    gram_parts,
    List.filled(@theme_count * @theme_count, 0.0),
    (edit gram, run) => {
      add_gram(edit gram, @blocks.chunk_up_to(run, run_size * @width), @width, @theme_count)
    },
    (edit gram, take part) => {
      for at, value in part { gram[at] += value }
    },
  )
}

// The sums for this many themes stay in registers at once.
const gram_band = 4

simd fn add_gram(edit gram: [F64], rows: [Lanes], width: Size, theme_count: Size) {
  require width >= 1

  for band in 0..theme_count.ceil_div(gram_band) {
    first = band * gram_band
    first_lane = (band % (lanes / gram_band)) * gram_band
    for block in 0..width {
      var sums = [[F32(0); lanes]; gram_band]
      for row in 0..rows.size / width {
        for i in 0..gram_band {
          scale = rows[row * width + first / lanes][first_lane + i]
          add_scaled(edit sums[i], rows[row * width + block], scale)
        }
      }

      for i in 0..gram_band {
        if first + i < theme_count {
          sum = sums[i]
          for k in 0..min(lanes, theme_count - block * lanes) {
            gram[(first + i) * theme_count + block * lanes + k] += F64(sum[k])
          }
        }
      }
    }
  }
}
