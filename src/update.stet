// One update of nonnegative matrix factoring, by hierarchical alternating least squares (HALS).
//
// The aim is for `table` to be near `target` times the transpose of `fixed`. An update goes through
// the themes of each row of `target` in order, and sets each to the nonnegative number that leaves
// the least squared error. So the error never rises, and weights that aren't needed become zero.

import parallel
import ./factor {
  Factor, Lanes, Tile, add_scaled, gram_tiles, lanes, prefetch_all, run_size, tiles_before,
  total_gram, widest,
}
import ./multiplying { Plan, band_size }

// A smaller weight becomes zero. Otherwise it could dwindle to a subnormal float, which is slow.
const least_weight: F32 = 1e-9

// No weight gets past a billion, since the table's are at most 1 and the other factor's are 0 or
// over `least_weight`. That can't be proved through the rounding, so a far higher cap stands in.
const greatest_weight: F32 = 1e15

pub spec fn is_weight(number: F32) -> Bool { 0.0 <= number <= greatest_weight }

// Whether every number is finite, and none is negative.
pub spec fn are_weights(blocks: [Lanes]) -> Bool {
  every block in blocks {
    every k in 0..lanes { is_weight(block[k]) }
  }
}

inline fn as_weight(number: F32) -> F32 {
  claim never panics
  claim is_weight(result)

  capped = if number > greatest_weight { greatest_weight } else { number }
  if capped >= least_weight { capped } else { 0.0 }
}

spec fn are_wide_weights(rows: [[F32; wide]]) -> Bool {
  every row in rows {
    every k in 0..wide { is_weight(row[k]) }
  }
}

spec fn are_turned_weights(strips: [Strip]) -> Bool {
  every strip in strips { are_wide_weights(strip) }
}

const bands_per_run = run_size / band_size

// What one update leaves for the next, whose `fixed` must be this one's `target`.
pub type Updater {
  pub readonly theme_count: Size,
  gram: List<F32>,
  long_products: List<Lanes> = [],
  // The target and the fixed factor, as `balance` last left them.
  balanced: ProofOnly<(Factor, Factor)?> = proof_only(none),
}
  claim @gram.size == @theme_count * @theme_count

pub spec fn Updater.has_balanced(self, target: Factor, fixed: Factor) -> Bool {
  @balanced is some(left) and identical(left.0, target) and identical(left.1, fixed)
}

// Takes the first update's `fixed`.
pub fn Updater.new(fixed: Factor) -> Updater {
  claim result.theme_count == fixed.theme_count

  Updater { theme_count: fixed.theme_count, gram: fixed.gram() }
}

// An update divides by each theme's sum of squares in `fixed`, so one that's far below the others
// would magnify their rounding errors. They may differ by up to this ratio.
const widest_spread: F32 = 16.0

// Comes before each update. If the themes' scales in `fixed` have drifted apart, it brings them all
// near 1, and scales `target` the other way, which leaves their product as it was.
pub fn Updater.balance(edit self, edit target: Factor, edit fixed: Factor) {
  require target.theme_count == @theme_count, fixed.theme_count == @theme_count
  claim if are_weights(old target.blocks) { are_weights(target.blocks) }
  claim if are_weights(old fixed.blocks) { are_weights(fixed.blocks) }
  claim @has_balanced(target, fixed)

  squares = List.filled_by(@theme_count, theme => @gram[theme * @theme_count + theme])
  largest = squares.max() else panic("there's a theme")
  if not squares.all(square => square == 0.0 or square * widest_spread >= largest) {
    // Scaling by a power of two loses no digits.
    lengths = squares.map(square => F32(1).ldexp(square.frexp().1 / 2))
    scale_themes(edit fixed.blocks, fixed.width, lengths.map(length => 1.0 / length))
    scale_themes(edit target.blocks, target.width, lengths)
    @gram = fixed.gram()
  }

  @balanced = proof_only((target, fixed))
}

simd fn scale_themes(edit blocks: [Lanes], width: Size, scales: [F32]) {
  claim are_weights(blocks)

  var padded = List.filled(width, [F32(0); lanes])
  for theme, scale in scales { padded[theme / lanes][theme % lanes] = scale }
  for at in 0..blocks.size {
    var block = blocks[at]
    factors = padded[at % width]
    for k in 0..lanes { block[k] = as_weight(block[k] * factors[k]) }
    blocks[at] = block
  }
}

// Updates every row of `target`, and returns how much the squared error fell.
pub fn Updater.update(edit self, edit target: Factor, table: Plan, fixed: Factor) -> F64 {
  require target.row_count == table.row_count, fixed.row_count == table.column_count
  require target.theme_count == @theme_count, fixed.theme_count == @theme_count

  // Otherwise the result could be far from the plain version's.
  proved require @has_balanced(target, fixed)

  // Every index is in range, and the weights stay finite and not negative.
  claim never panics
  claim if are_weights(old target.blocks) { are_weights(target.blocks) }

  table.long_products(fixed, edit @long_products)
  width = fixed.width
  (run_count, blocks_per_run) = (target.row_count.ceil_div(run_size), run_size * width)
  var gains = List.filled(run_count * bands_per_run, 0.0)
  var tiles = List.filled(run_count, List<Tile>())
  edit blocks = target.blocks[..]
  parallel.each_index(run_count, run => {
    invariant every done in 0..run { tiles[done].size == tiles_before(width, width) }

    proof run_has_rows(run, target.row_count, width)
    edit rows = blocks.chunk_up_to(run, blocks_per_run)
    edit run_gains = gains.chunk(run, bands_per_run)
    @update_run(edit rows, run, table, fixed, edit run_gains)

    // The next update needs these, and the rows are still in the cache.
    tiles[run] = gram_tiles(rows, width)
  })

  @gram = total_gram(tiles, target.theme_count)
  gains.sum()
}

proof fn run_has_rows(run: Int, row_count: Int, width: Int) {
  require run >= 0, run * run_size < row_count, width >= 1

  spec (start, size) = (run * (run_size * width), row_count * width)
  claim start + width <= size
  claim min(run_size * width, size - start) == min(run_size, row_count - run * run_size) * width
}

// Within a row each theme waits for the one before, but rows are independent. So a band of rows is
// turned on its side, which gives each theme a Strip with one row in each lane.
const wide = 16
const vectors = band_size / wide

type Strip = [[F32; wide]; vectors]

fn Updater.update_run(
  self,
  edit rows: [Lanes],
  run: Int,
  table: Plan,
  fixed: Factor,
  edit gains: [F64],
) {
  spec row_count = min(run_size, table.row_count - run * run_size)

  require fixed.theme_count == @theme_count, fixed.row_count == table.column_count
  require fixed.width <= widest, gains.size == bands_per_run
  proved require run >= 0 and row_count >= 1 and rows.size == row_count * fixed.width
  proved require @long_products.size >= table.long_run_count() * fixed.width
  claim never panics
  claim if are_weights(old rows) { are_weights(rows) }

  spec were_weights = are_weights(rows)
  width = fixed.width
  var products = List.filled(band_size * width, [F32(0); lanes])
  var turned_products = List.filled(lanes * width, [[F32(0); wide]; vectors])
  var turned_weights = List.filled(lanes * width, [[F32(0); wide]; vectors])
  for band in 0..(rows.size / width).ceil_div(band_size) {
    invariant if were_weights { are_weights(rows) and are_turned_weights(turned_weights) }

    prove rows.size / width == row_count
    edit weights = rows.chunk_up_to(band, products.size)
    prefetch_all(weights)
    table.band_products(run * bands_per_run + band, fixed, @long_products, edit products)
    turn(products, width, edit turned_products)

    // The last band may be short. It's padded with zeros, which are worked on and then ignored.
    is_short = weights.size < products.size
    if is_short {
      products.fill([F32(0); lanes])
      products[..weights.size].copy_from(weights)
    }

    turn(if is_short { products[..] } else { weights }, width, edit turned_weights)
    falls = sweep(edit turned_weights[..fixed.theme_count], turned_products, @gram)
    if is_short {
      turn_back(turned_weights, width, edit products)
      weights.copy_from(products[..weights.size])
    } else {
      turn_back(turned_weights, width, edit weights)
    }

    var gain = 0.0
    for row in 0..weights.size / width { gain += F64(falls[row / wide][row % wide]) }
    gains[band] = gain
  }
}

// Copies a band of rows, each of `width` blocks, into a Strip for each theme.
simd fn turn(rows: [Lanes], width: Size, edit turned: [Strip]) {
  spec were_weights = are_weights(rows) and are_turned_weights(old turned)

  require rows.size == band_size * width, turned.size == lanes * width
  claim never panics
  claim if were_weights { are_turned_weights(turned) }

  for vector in 0..vectors {
    some_rows = rows.chunk(vector, wide * width)
    for block in 0..width {
      var pairs = [[F32(0); wide]; lanes]
      for i in 0..lanes {
        invariant if were_weights { are_wide_weights(pairs) }

        (low, high) = (some_rows[i * width + block], some_rows[(i + lanes) * width + block])
        for k in 0..wide {
          pairs[i][k] = if k < lanes { low[k % lanes] } else { high[k % lanes] }
        }
      }

      transpose_halves(edit pairs)
      edit strips = turned.chunk(block, lanes)
      for i in 0..lanes { strips[i][vector] = pairs[i] }
    }
  }
}

simd fn turn_back(turned: [Strip], width: Size, edit rows: [Lanes]) {
  spec were_weights = are_weights(old rows) and are_turned_weights(turned)

  require rows.size == band_size * width, turned.size == lanes * width
  claim never panics
  claim if were_weights { are_weights(rows) }

  for vector in 0..vectors {
    invariant if were_weights { are_weights(rows) }

    edit some_rows = rows.chunk(vector, wide * width)
    for block in 0..width {
      var pairs = [[F32(0); wide]; lanes]
      strips = turned.chunk(block, lanes)
      for i in 0..lanes { pairs[i] = strips[i][vector] }
      transpose_halves(edit pairs)
      for i in 0..lanes {
        var low = [F32(0); lanes], high = [F32(0); lanes]
        for k in 0..lanes { low[k] = pairs[i][k] }
        for k in 0..lanes { high[k] = pairs[i][lanes + k] }
        some_rows[i * width + block] = low
        some_rows[(i + lanes) * width + block] = high
      }
    }
  }
}

// Transposes two 8 by 8 squares that lie side by side. Three perfect shuffles do that.
inline fn transpose_halves(edit rows: [[F32; wide]; lanes]) {
  rows = shuffled(shuffled(shuffled(rows)))
}

inline fn shuffled(rows: [[F32; wide]; lanes]) -> [[F32; wide]; lanes] {
  claim never panics
  claim if are_wide_weights(rows) { are_wide_weights(result) }

  var mixed = [[F32(0); wide]; lanes]
  for i in 0..4 {
    invariant if are_wide_weights(rows) { are_wide_weights(mixed) }

    (a, b) = (rows[i], rows[i + 4])
    for k in 0..wide {
      from = (k / 8) * 8 + (k % 8) / 2
      mixed[2 * i][k] = if k % 2 == 0 { a[from] } else { b[from] }
      mixed[2 * i + 1][k] = if k % 2 == 0 { a[from + 4] } else { b[from + 4] }
    }
  }

  mixed
}

// Sets each theme's weight in turn, and returns how much each lane's squared error fell.
simd fn sweep(edit weights: [Strip], products: [Strip], gram: [F32]) -> Strip {
  require products.size >= weights.size, gram.size == weights.size * weights.size
  claim never panics
  claim are_turned_weights(weights)

  var gains = [[F32(0); wide]; vectors]
  for theme in 0..weights.size {
    overlaps = gram.chunk(theme, weights.size)
    square = overlaps[theme]

    // Nothing in `fixed` has this theme, so no weight is better than another.
    if square == 0.0 { continue }

    old_weights = replace(edit weights[theme], [[F32(0); wide]; vectors])
    var others = [[F32(0); wide]; vectors]
    for other, overlap in overlaps {
      for i in 0..vectors { add_scaled(edit others[i], weights[other][i], overlap) }
    }

    for i in 0..vectors {
      (before, product) = (old_weights[i], products[theme][i])
      var after = [F32(0); wide]
      for k in 0..wide {
        best = (product[k] - others[i][k]) / square
        after[k] = if best > 0.0 { best } else { 0.0 }
        gains[i][k] += square * (before[k] - after[k]) * (before[k] + after[k] - 2.0 * best)
      }

      weights[theme][i] = after
    }
  }

  // Tiny weights only become zero now. Any sooner, and a later theme would make up for them, by
  // many times as much if it's on a smaller scale.
  for theme in 0..weights.size {
    invariant are_turned_weights(weights[..theme])

    var strip = weights[theme]
    for i in 0..vectors {
      for k in 0..wide { strip[i][k] = as_weight(strip[i][k]) }
    }

    weights[theme] = strip
  }

  gains
}
