// A dense matrix with a column for each theme.

import parallel

// This many F32s fill a vector of 32 bytes.
pub const lanes = 8

pub type Lanes = [F32; lanes]

// Each row is `width` blocks. The lanes past the last theme are always zero.
pub type Factor {
  pub readonly row_count: Size,
  pub readonly theme_count: Size,
  pub readonly width: Size,
  pub blocks: List<Lanes>,
}
  where theme_count >= 1
    and width == theme_count.ceil_div(lanes)
    and blocks.size == row_count * width

pub fn Factor.zeros(row_count: Size, theme_count: Size) -> Factor {
  require theme_count >= 1
  claim result.row_count == row_count and result.theme_count == theme_count
  claim every block in result.blocks {
    every k in 0..lanes { block[k] == 0.0 }
  }

  width = theme_count.ceil_div(lanes)
  Factor { row_count, theme_count, width, blocks: List.filled(row_count * width, [F32(0); lanes]) }
}

pub inline fn Factor.at(self, row: Int, theme: Size) -> edit F32 {
  require theme < @theme_count

  @blocks[row * @width + theme / lanes][theme % lanes]
}

pub inline fn Factor.row(self, row: Int) -> [Lanes] { @blocks.chunk(row, @width) }

// Two blocks fill a cache line.
pub inline fn prefetch_all(blocks: [Lanes]) {
  for line in 0..blocks.size.ceil_div(2) { blocks[2 * line].prefetch(0) }
}

pub inline fn add_scaled<n>(edit sum: [F32; n], row: [F32; n], scale: F32) {
  for k in 0..n { sum[k] = row[k].mul_add(scale, sum[k]) }
}

// A long sum in F32 drifts, so sums are taken in runs of this many terms, which are then added up.
pub const run_size = 256

// Returns the dot product of each pair of columns, as a square matrix, row by row.
pub fn Factor.gram(self) -> List<F32> {
  claim result.size == @theme_count * @theme_count

  runs = parallel.filled_by(@row_count.ceil_div(run_size), run => {
    gram_tiles(@blocks.chunk_up_to(run, run_size * @width), @width)
  })

  total_gram(runs, @theme_count)
}

// The dot products of one block's columns with another's.
pub type Tile = [Lanes; lanes]

// Returns a run of rows' tiles for each block, with itself and with each later one.
pub simd fn gram_tiles(rows: [Lanes], width: Size) -> List<Tile> {
  require 1 <= width <= rows.size, width <= widest
  claim never panics
  claim result.size == tiles_before(width, width)

  var tiles = List<Tile>()
  tiles.reserve_exact(tiles_before(width, width))
  for first in 0..width {
    for second in first..width {
      // This is where `total_gram` looks for the tile.
      invariant tiles.size == tiles_before(first, width) + second - first

      tiles.push(tile_of(rows[first..rows.size - (second - first)], rows[second..], width))
    }
  }

  tiles
}

// A Gram matrix of any more blocks than this would have more numbers than a list can.
pub const widest = 1 << 21

// How many tiles the blocks before `first` have.
pub inline fn tiles_before(first: Size, width: Size) -> Size {
  require first <= width <= widest
  claim never panics
  claim 2 * result == first * (2 * width + 1 - first)

  first * (2 * width + 1 - first) / 2
}

inline fn tile_of(firsts: [Lanes], seconds: [Lanes], width: Size) -> Tile {
  var sums = [[F32(0); lanes]; lanes], at: Size = 0
  while at < seconds.size {
    block = seconds[at]
    for i in 0..lanes { add_scaled(edit sums[i], block, firsts[at][i]) }
    at += width
  }

  // Returning `sums` itself would keep it in memory through the loop.
  var tile = [[F32(0); lanes]; lanes]
  for i in 0..lanes { tile[i] = sums[i] }
  tile
}

// It's fixed, so that the sums don't depend on the number of cores.
const gram_parts = 16

// Adds up each run's tiles into a Gram matrix.
pub fn total_gram(runs: [List<Tile>], theme_count: Size) -> List<F32> {
  spec blocks = theme_count.ceil_div(lanes)

  require theme_count <= widest * lanes
  proved require every tiles in runs { tiles.size == tiles_before(blocks, blocks) }
  claim never panics
  claim result.size == theme_count * theme_count

  width = theme_count.ceil_div(lanes)
  totals = add_runs(runs, tiles_before(width, width))
  var gram = List.filled(theme_count * theme_count, F32(0))
  for i in 0..theme_count {
    first = i / lanes
    for j in i..theme_count {
      tile = tiles_before(first, width) + j / lanes - first
      total = F32(totals[tile][(i % lanes) * lanes + j % lanes])
      gram[i * theme_count + j] = total
      gram[j * theme_count + i] = total
    }
  }

  gram
}

fn add_runs(runs: [List<Tile>], tile_count: Size) -> List<[F64; lanes * lanes]> {
  proved require every tiles in runs { tiles.size == tile_count }
  claim never panics
  claim result.size == tile_count

  part_size = max(runs.size.ceil_div(gram_parts), 1)
  parts = parallel.filled_by(runs.size.ceil_div(part_size), part => {
    add_part(runs.chunk_up_to(part, part_size), tile_count)
  })

  var sums = List.filled(tile_count, [0.0; lanes * lanes])
  for part in parts {
    for at, edit sum in sums {
      for k in 0..lanes * lanes { sum[k] += part[at][k] }
    }
  }

  sums
}

fn add_part(runs: [List<Tile>], tile_count: Size) -> List<[F64; lanes * lanes]> {
  claim result.size == tile_count

  var sums = List.filled(tile_count, [0.0; lanes * lanes])
  for tiles in runs { add_tiles(edit sums, tiles) }
  sums
}

simd fn add_tiles(edit sums: [[F64; lanes * lanes]], tiles: [Tile]) {
  for at, edit sum in sums {
    for i in 0..lanes {
      block = tiles[at][i]
      for k in 0..lanes { sum[i * lanes + k] += F64(block[k]) }
    }
  }
}
