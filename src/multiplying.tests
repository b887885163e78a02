import random
import ./sparse { Cell }

// Works out one number at a time, and adds its terms in the order that every plan has to keep.
fn plain_product(cells: [Cell<F32>], fixed: Factor, theme: Size) -> F32 {
  var total = 0.0
  for part in cells.chunks(1024 * 256) { total += F64(plain_sum(part, fixed, theme)) }
  F32(total)
}

fn plain_sum(cells: [Cell<F32>], fixed: Factor, theme: Size) -> F32 {
  var total = F32(0)
  for run in cells.chunks(256) {
    var sums = [F32(0); 4]
    for at, cell in run {
      chain = if at < run.size / 4 * 4 { at % 4 } else { 0 }
      sums[chain] = fixed.at(cell.column, theme).mul_add(cell.value, sums[chain])
    }

    total += (sums[0] + sums[1]) + (sums[2] + sums[3])
  }

  total
}

fn expect_plain_products(sizes: [Int], columns: Size, themes: Size) {
  var rng = random.new(themes), table = Sparse<F32>(columns), fixed = Factor.zeros(columns, themes)
  for size in sizes {
    table.push_row(List.filled_by(size, at => {
      column = at * (columns / size) + rng.below(columns / size)
      for theme in 0..themes { fixed.at(column, theme) = F32(rng.float()) }
      Cell { column: u32(column), value: F32(rng.float()) }
    }))
  }

  plan = Plan(table.transposed())
  var long_products = List<Lanes>(), products = Factor.zeros(band_size, themes)
  plan.long_products(fixed, edit long_products)
  for row in 0..sizes.size {
    if row % band_size == 0 {
      plan.band_products(row / band_size, fixed, long_products, edit products.blocks)
    }

    for theme in 0..themes {
      expect products.at(row % band_size, theme) == plain_product(table.row(row), fixed, theme)
    }
  }
}

test "products are exactly the plain version's, for short and long rows of every width" {
  sizes = [0, 1, 3, 4, 5, 63, 64, 65, 255, 256, 257, 259, 700]
  expect_plain_products(sizes, 700, each(1, 8, 9, 24, 32, 33))
}

test "products are exact for rows of any sizes" (sizes: List<u8>) {
  expect_plain_products(sizes.map(size => Int(size)), 300, 2)
}

test "products are exact across gaps that are too wide for a step" {
  expect_plain_products([1, 1, 1, 2, 3, 70], 300_000, 2)
}

test "products are exact for a row with more runs than one sum takes" {
  expect_plain_products([runs_per_sum * run_size + 300], 300_000, 2)
}

test "products are exact with more long rows than a bundle holds" {
  set_time_limit(120s)
  expect_plain_products(
    List.filled(fewest_long_bundles * most_long_rows + 99, shortest_long),
    99,
    1,
  )
}

test "a plan's check refuses a step past the last column, or past the last sum" {
  bundle = Bundle { start: 0, end: 2, run_count: 1 }
  first = Step { stride: 2, sum: 0, value: 1.0 }
  expect check_range(bundle, [first, Step { ..first, sum: chains - 1 }], 5)
  expect not check_range(bundle, [first, Step { ..first, stride: 3 }], 5)
  expect not check_range(bundle, [first, Step { ..first, sum: chains }], 5)
}
