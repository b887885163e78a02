// One update of nonnegative matrix factoring, by hierarchical alternating least squares (HALS).
//
// The aim is for `table` to be near `target` times the transpose of `fixed`. An update goes through
// the themes of each row of `target` in order, and sets each to the nonnegative number that leaves
// the least squared error. So the error never rises, and weights that aren't needed become zero.

import parallel
import ./factor { Factor, Lanes, add_scaled, lanes }
import ./sparse { Sparse }

// A smaller weight becomes zero. Otherwise it could dwindle to a subnormal float, which is slow.
const least_weight: F32 = 1e-9

// The rows that a thread takes at a time. It's small because a popular tag's row is long.
const rows_per_part = 4 * lanes

// Updates every row of `target`, and returns how much the squared error fell.
pub fn update(edit target: Factor, table: Sparse<F32>, fixed: Factor) -> F64 {
  require target.row_count == table.row_count(), fixed.row_count == table.column_count
  require target.theme_count == fixed.theme_count

  gram = fixed.gram().map(value => F32(value))
  part_size = rows_per_part * target.width
  var gains = List.filled(target.row_count.ceil_div(rows_per_part), 0.0)
  edit blocks = target.blocks[..]
  parallel.each_index(gains.size, part => {
    edit rows = blocks.chunk_up_to(part, part_size)
    gains[part] = update_rows(edit rows, part * rows_per_part, table, fixed, gram)
  })

  gains.sum()
}

// Within a row each theme waits for the one before, but rows are independent. So they're taken 16
// at a time, and turned on their side to put one row in each lane.
fn update_rows(
  edit rows: [Lanes],
  first_row: Size,
  table: Sparse<F32>,
  fixed: Factor,
  gram: [F32],
) -> F64 {
  width = fixed.width
  group_size = lanes * width
  var products = List.filled(group_size, [F32(0); lanes])
  var turned_products = copy products, turned_weights = copy products
  var gain = 0.0
  for group in 0..rows.size.ceil_div(group_size) {
    edit weights = rows.chunk_up_to(group, group_size)
    fixed.multiply(table, first_row + group * lanes, edit products[..weights.size])
    turn(products[..weights.size], width, edit turned_products)
    turn(weights, width, edit turned_weights)

    // The last group's spare lanes hold leftovers, which are worked on and then ignored.
    gains = sweep(edit turned_weights[..fixed.theme_count], turned_products, gram)
    for lane in 0..weights.size / width { gain += F64(gains[lane]) }
    turn_back(turned_weights, width, edit weights)
  }

  gain
}

// Copies up to 16 rows, each of `width` blocks, so that `turned[theme][row]` is that row's theme.
fn turn(rows: [Lanes], width: Size, edit turned: [Lanes]) {
  require width >= 1, rows.size <= lanes * width

  for block in 0..width {
    edit tile = turned.chunk(block, lanes)
    for row in 0..rows.size / width {
      for k, value in rows[row * width + block] { tile[k][row] = value }
    }
  }
}

fn turn_back(turned: [Lanes], width: Size, edit rows: [Lanes]) {
  require width >= 1, rows.size <= lanes * width

  for block in 0..width {
    tile = turned.chunk(block, lanes)
    for row in 0..rows.size / width {
      for k, edit value in rows[row * width + block] { value = tile[k][row] }
    }
  }
}

// Sets each theme's weight in turn, and returns how much each lane's squared error fell.
simd fn sweep(edit weights: [Lanes], products: [Lanes], gram: [F32]) -> Lanes {
  var gains = [F32(0); lanes]
  for theme in 0..weights.size {
    overlaps = gram.chunk(theme, weights.size)
    square = overlaps[theme]

    // Nothing in `fixed` has this theme, so no weight is better than another.
    if square == 0.0 { continue }

    before = weights[theme]
    weights[theme] = [F32(0); lanes]
    var others = [F32(0); lanes]
    for other in 0..weights.size { add_scaled(edit others, weights[other], overlaps[other]) }

    product = products[theme]
    var after = [F32(0); lanes]
    for k in 0..lanes {
      best = (product[k] - others[k]) / square
      after[k] = if best >= least_weight { best } else { 0.0 }
      gains[k] += square * (before[k] - after[k]) * (before[k] + after[k] - 2.0 * best)
    }

    weights[theme] = after
  }

  gains
}
