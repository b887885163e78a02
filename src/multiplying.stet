// Multiplies a sparse table by a Factor.
//
// Going row by row would read the factor at random, and mispredict where each row ends. So rows are
// put in bundles whose sums fit in the cache, and each bundle's cells are laid out in order of
// column. The order of the terms within each sum doesn't depend on the bundles.

import parallel
import ./factor { Factor, Lanes, add_scaled, lanes, prefetch_all, run_size, widest }
import ./sparse { Sparse, never_fall, starts_of }

// Each run of a row's cells has this many sums, so that a multiply-add needn't wait for the one
// before. The cells take turns, and any that are left over go to the first.
const chains = 4

// Moves on by `stride` columns, and adds that row of the factor, times `value`, to a sum.
type Step { stride: u16, sum: u16, value: F32 }

// Its steps are `start..end` of the plan's.
type Bundle { start: Size = 0, end: Size = 0, run_count: Int = 0 }

// A row with this many cells is long. Long rows are bundled by size, and the rest by position.
const shortest_long = 64

// A short row's bundle is the band of this many rows that it's in.
pub const band_size = 64

// A bundle of long rows has at most this many rows, so that the sums in use stay in the cache. It
// also has at most this fraction of their cells, so that there's a bundle for each core.
const most_long_rows = 256
const fewest_long_bundles = 16

// A Step's `sum` can't number the chains of any more.
const most_runs = (1 << 16) / chains

// A long row's runs are consecutive, counting through all of the long bundles.
type LongRow { row: Int, first_run: Int, run_count: Int }

pub type Plan {
  pub readonly row_count: Size,
  pub readonly column_count: Size,
  steps: List<Step>,
  bands: List<Bundle>,
  long_bundles: List<Bundle>,
  // They're in order, and each band's start at its entry of `long_starts`.
  long_rows: List<LongRow>,
  long_starts: List<Size>,
  // Where each long bundle's runs start, and then where the last one's end.
  run_starts: List<Size>,
}
  claim @bands.size == @row_count.ceil_div(band_size) and @long_starts.size == @bands.size + 1
  claim never_fall(@long_starts) and @long_starts[@bands.size] == @long_rows.size
  claim every band in @bands { band.run_count == band_size }
  claim @run_starts.size == @long_bundles.size + 1
    and @run_starts[0] == 0
    and never_fall(@run_starts)
  claim every at, bundle in @long_bundles {
    @run_starts[at + 1] == @run_starts[at] + bundle.run_count
  }
  claim @run_starts[@long_bundles.size] <= u32.max_value()
  claim every each in @long_rows { each.is_within(@run_starts[@long_bundles.size]) }
  claim every bundle in @bands + @long_bundles { stays_in_range(bundle, @steps, @column_count) }

spec fn stays_in_range(bundle: Bundle, steps: [Step], column_count: Int) -> Bool {
  bundle.start <= bundle.end <= steps.size
    and are_in_range(steps[bundle.start..bundle.end], column_count, bundle.run_count)
}

// Whether each step reads a row that the factor has, and adds it to a sum that there is.
spec fn are_in_range(steps: [Step], column_count: Int, run_count: Int) -> Bool {
  every at, step in steps {
    step.sum < chains * run_count and travel(steps, at + 1) < column_count
  }
}

// The column that the first `count` steps get to.
spec fn travel(steps: [Step], count: Int) -> Int {
  claim result >= 0

  step = steps.get(count - 1) else return 0
  travel(steps, count - 1) + step.stride
}

fn LongRow.is_within(self, run_count: Size) -> Bool {
  @row >= 0 and 0 <= @first_run <= run_count and 0 <= @run_count <= run_count - @first_run
}

pub spec fn Plan.long_run_count(self) -> Int { @run_starts[@long_bundles.size] }

// A plan is made once and used in every round, so its layout is checked when it's made.
fn check_range(bundle: Bundle, steps: [Step], column_count: Size) -> Bool {
  claim if result { stays_in_range(bundle, steps, column_count) }

  own = steps[bundle.start..bundle.end]
  var column = 0
  for step in own {
    column += step.stride
    if column >= column_count or step.sum >= chains * bundle.run_count { return false }
  }

  true
}

// A bundle that's being filled.
type Draft { cell_count: Size = 0, run_count: Int = 0, end: Size = 0, column: Int = 0 }

// Where a row's next cell goes.
type Cursor { draft: u32, run: u16, turn: u16 = 0, cells_left: Size }

// It takes the table's transpose, which has the cells in order of column.
pub fn Plan.new(by_column: Sparse<F32>) -> Plan {
  claim result.row_count == by_column.column_count and result.column_count == by_column.row_count()

  sizes = by_column.column_sizes()
  band_count = sizes.size.ceil_div(band_size)
  var drafts = List.filled(band_count, Draft { run_count: band_size }), cursors = List<Cursor>()
  var long_counts = List<Size>.filled(band_count, 0)
  for row, size in sizes {
    band = row / band_size
    cursors.push(Cursor { draft: u32(band), run: u16(row % band_size), cells_left: size })
    if size < shortest_long { drafts[band].cell_count += size } else { long_counts[band] += 1 }
  }

  long_rows = bundle_long_rows(edit drafts, edit cursors)
  most_bridges = by_column.row_count() / longest_stride
  starts = starts_of(drafts.map(draft => Size(draft.cell_count + most_bridges)))
  steps = lay_out(by_column, starts, edit drafts, edit cursors)
  bundles = List.filled_by(drafts.size, at => Bundle {
    start: starts[at],
    end: drafts[at].end,
    run_count: drafts[at].run_count,
  })

  (bands, long_bundles) = (bundles[..band_count], bundles[band_count..])
  run_starts = starts_of(long_bundles.map(bundle => Size(bundle.run_count)))
  long_starts = starts_of(long_counts)
  run_count = run_starts[long_bundles.size]
  if not (bundles.all(bundle => check_range(bundle, steps, by_column.row_count()))
      and bands.all(band => band.run_count == band_size)
      and long_starts.size == band_count + 1
      and long_starts[band_count] == long_rows.size
      and run_count <= u32.max_value()
      and long_rows.all(each => each.is_within(run_count))) {
    panic("a plan's steps and runs are all in range")
  }

  Plan {
    row_count: sizes.size,
    column_count: by_column.row_count(),
    steps,
    bands,
    long_bundles,
    long_rows,
    long_starts,
    run_starts,
  }
}

// Adds bundles for the long rows, longest first, and moves their cursors there.
fn bundle_long_rows(edit drafts: List<Draft>, edit cursors: [Cursor]) -> List<LongRow> {
  var by_size = List<(Int, Int)>(), placed = List<LongRow>()
  for row, cursor in cursors {
    if cursor.cells_left >= shortest_long { by_size.push((row, cursor.cells_left)) }
  }

  by_size.sort_by_int(((_, size)) => -size)
  most_cells = by_size.sum(((_, size)) => size) / fewest_long_bundles
  var first_run = 0, rows_in_bundle = most_long_rows
  for (row, size) in by_size {
    run_count = size.ceil_div(run_size)
    for run in 0..run_count {
      full = drafts[drafts.size - 1]
      if rows_in_bundle == most_long_rows
          or full.cell_count > most_cells
          or full.run_count == most_runs {
        drafts.push(Draft {})
        rows_in_bundle = 0
      }

      last = drafts.size - 1
      if run == 0 {
        cursors[row] = Cursor {
          draft: u32(last),
          run: u16(drafts[last].run_count),
          cells_left: size,
        }
      }

      drafts[last].run_count += 1
      drafts[last].cell_count += min(size - run * run_size, run_size)
    }

    placed.push(LongRow { row, first_run, run_count })
    first_run += run_count
    rows_in_bundle += 1
  }

  placed.sort_by_int(each => each.row)
  placed
}

const longest_stride = 65_535

fn lay_out(
  by_column: Sparse<F32>,
  starts: [Size],
  edit drafts: [Draft],
  edit cursors: [Cursor],
) -> List<Step> {
  var steps = List.filled(starts[drafts.size], Step { stride: 0, sum: 0, value: 0.0 })
  for at, edit draft in drafts { draft.end = starts[at] }
  for column in 0..by_column.row_count() {
    for cell in by_column.row(column) {
      edit cursor = cursors[cell.column]
      if cursor.turn == run_size { cursor.start_run(drafts) }
      edit draft = drafts[cursor.draft]

      // A gap that's too wide for one step is bridged by steps that add nothing.
      while column - draft.column > longest_stride {
        steps[draft.end].stride = longest_stride
        draft.end += 1
        draft.column += longest_stride
      }

      steps[draft.end] = Step {
        stride: u16(column - draft.column),
        sum: cursor.next_sum(),
        value: cell.value,
      }

      draft.end += 1
      draft.column = column
    }
  }

  steps
}

fn Cursor.start_run(edit self, drafts: [Draft]) {
  @turn = 0
  @run += 1
  if @run == drafts[@draft].run_count { (@draft, @run) = (@draft + 1, 0) }
}

inline fn Cursor.next_sum(edit self) -> u16 {
  chain = @turn % chains
  is_left_over = @cells_left + chain < chains
  @turn += 1
  @cells_left -= 1
  @run * chains + chain * u16(not is_left_over)
}

// Works out the product of each run of each long row, for `band_products` to add up.
pub fn Plan.long_products(self, fixed: Factor, edit products: List<Lanes>) {
  require fixed.row_count == @column_count, fixed.width <= widest
  claim never panics
  claim products.size >= @long_run_count() * fixed.width

  bounds = @run_starts.map(start => Int(start) * fixed.width)
  products.grow_to(bounds[@long_bundles.size], [F32(0); lanes])

  parallel.parts(
    edit products,
    bounds,
    (at, edit part) => @multiply(@long_bundles[at], fixed, edit part),
  )
}

inline fn LongRow.runs(self, long_products: [Lanes], width: Size) -> [Lanes] {
  proved require @first_run >= 0 and @run_count >= 0 and width >= 1
  proved require (@first_run + @run_count) * width <= long_products.size
  claim never panics
  claim result.size == @run_count * width

  long_products[@first_run * width..(@first_run + @run_count) * width]
}

inline fn Plan.long_rows_in(self, band: Int) -> [LongRow] {
  @long_rows[@long_starts[band]..@long_starts[band + 1]]
}

// An F32 sum of many more runs than this would drift, so these sums are added up in F64.
const runs_per_sum = 1024

// Fills `products` with one band of the table's rows times `fixed`.
pub simd fn Plan.band_products(
  self,
  band: Int,
  fixed: Factor,
  long_products: [Lanes],
  edit products: [Lanes],
) {
  require 0 <= band < @row_count.ceil_div(band_size), fixed.row_count == @column_count
  require fixed.width <= widest, products.size == band_size * fixed.width
  proved require long_products.size >= @long_run_count() * fixed.width
  claim never panics

  width = fixed.width
  prove every each in @long_rows {
    (each.first_run + each.run_count) * width <= long_products.size
  }

  for each in @long_rows_in(band) { prefetch_all(each.runs(long_products, width)) }

  @multiply(@bands[band], fixed, edit products)
  for each in @long_rows_in(band) {
    runs = each.runs(long_products, width)
    for block, edit product in products.chunk(each.row % band_size, width) {
      var total = [0.0; lanes]
      for first in 0..each.run_count by runs_per_sum {
        var sum = [F32(0); lanes]
        for run in first..min(first + runs_per_sum, each.run_count) {
          term = runs[run * width + block]
          for k in 0..lanes { sum[k] += term[k] }
        }

        for k in 0..lanes { total[k] += F64(sum[k]) }
      }

      for k in 0..lanes { product[k] = F32(total[k]) }
    }
  }
}

// Fills `products` with a row for each of a bundle's runs.
simd fn Plan.multiply(self, bundle: Bundle, fixed: Factor, edit products: [Lanes]) {
  proved require stays_in_range(bundle, @steps, fixed.row_count)
  proved require products.size == bundle.run_count * fixed.width
  claim never panics

  steps = @steps[bundle.start..bundle.end]

  // A literal width unrolls the inner loops, for up to 32 themes.
  match fixed.width {
    1 => multiply_steps(steps, fixed.blocks, 1, edit products)
    2 => multiply_steps(steps, fixed.blocks, 2, edit products)
    3 => multiply_steps(steps, fixed.blocks, 3, edit products)
    4 => multiply_steps(steps, fixed.blocks, 4, edit products)
    else => multiply_steps(steps, fixed.blocks, fixed.width, edit products)
  }
}

const steps_ahead = 128

inline fn multiply_steps(steps: [Step], blocks: [Lanes], width: Size, edit products: [Lanes]) {
  proved require width >= 1 and products.size % width == 0 and blocks.size % width == 0
  proved require are_in_range(steps, blocks.size / width, products.size / width)
  claim never panics

  prove every at, step in steps {
    (travel(steps, at + 1) + 1) * width <= blocks.size
      and (step.sum + 1) * width <= chains * products.size
  }

  var start = 0, later_start = 0
  for at, step in steps.first_items(steps_ahead) {
    invariant later_start == travel(steps, at) * width

    later_start += Int(step.stride) * width
    prefetch_all(blocks[later_start..later_start + width])
  }

  var sums = List.filled(chains * products.size, [F32(0); lanes])
  for at, step in steps {
    invariant sums.size == chains * products.size and start == travel(steps, at) * width
    invariant later_start == travel(steps, min(at + steps_ahead, steps.size)) * width

    if steps.get(at + steps_ahead) is some(later) {
      later_start += Int(later.stride) * width
      prefetch_all(blocks[later_start..later_start + width])
    }

    steps.prefetch(at + 4 * steps_ahead)
    start += Int(step.stride) * width
    row = blocks[start..start + width]
    edit sum = sums.chunk(step.sum, width)
    for block in 0..width {
      var total = sum[block]
      add_scaled(edit total, row[block], step.value)
      sum[block] = total
    }
  }

  for run in 0..products.size / width {
    chained = sums.chunk(run, chains * width)
    for block in 0..width {
      var total = [F32(0); lanes]
      for k in 0..lanes {
        total[k] = (chained[block][k] + chained[width + block][k])
          + (chained[2 * width + block][k] + chained[3 * width + block][k])
      }

      products[run * width + block] = total
    }
  }
}
