// Puts books that are alike together in a tree, which knows each subtree's range of percents.

import parallel
import ./shares { row_of }

pub const fan_out = 16
const leaf_size = 64

// One theme's percent, for each of 16 books or subtrees.
pub type Column = [u8; fan_out]

// For proofs: each book's percents, by its place.
pub spec type Table { pub readonly rows: List<List<u8>>, pub readonly theme_count: Int }
  claim @rows.size <= Size.max_items()
  claim every row in @rows { row.size == @theme_count and row.sum() == 100 }

pub type Tree = leaf(Leaf) | branch(Branch)

pub spec fn Tree.places(self) -> [u32] {
  match self {
    :leaf(leaf) => leaf.places
    :branch(branch) => branch.places
  }
}

pub spec fn Tree.table(self) -> Table {
  match self {
    :leaf(leaf) => leaf.table
    :branch(branch) => branch.table
  }
}

// It has a column for each theme, for each 16 of its books.
pub type Leaf {
  pub readonly places: List<u32>,
  pub readonly columns: List<Column>,
  pub readonly table: ProofOnly<Table>,
}
  claim are_places_in(@places, @table)
  claim every at, place in @places { is_in_lane(@columns, at, @table.rows[place]) }

pub spec fn are_places_in(places: [u32], table: Table) -> Bool {
  places.all_distinct(place => place) and every place in places { place < table.rows.size }
}

// Whether the book at a position in a leaf has these percents.
pub spec fn is_in_lane(columns: [Column], at: Int, percents: [u8]) -> Bool {
  start = at / fan_out * percents.size
  0 <= at
    and start + percents.size <= columns.size
    and every theme, percent in percents { columns[start + theme][at % fan_out] == percent }
}

// It has each child's least and greatest percent of each theme, and its earliest place.
pub type Branch {
  pub readonly ranges: List<(Column, Column)>,
  pub readonly earliest: [u32; fan_out],
  pub readonly children: List<Tree>,
  pub readonly places: ProofOnly<List<u32>>,
  pub readonly table: ProofOnly<Table>,
}
  claim are_places_in(@places, @table) and @ranges.size == @table.theme_count
  claim @children.size <= fan_out and every child in @children { child.table() == @table }
  claim are_parts_of(@children.map(child => child.places()), @places)
  claim every k, child in @children {
    every place in child.places() {
      @earliest[k] <= place
        and place < @table.rows.size
        and is_in_ranges(@table.rows[place], @ranges, k)
    }
  }

// Whether each of `places` is in just one of the parts, which have nothing else.
pub spec fn are_parts_of(parts: [List<u32>], places: [u32]) -> Bool {
  (every part in parts {
    part.all_distinct(place => place) and every place in part { places.has(place) }
  })
    and (every place in places {
      any part in parts { part.has(place) }
    })
    and every later in 0..parts.size {
      every earlier in 0..later {
        every place in parts[earlier] { not parts[later].has(place) }
      }
    }
}

pub spec fn is_in_ranges(percents: [u8], ranges: [(Column, Column)], k: Int) -> Bool {
  0 <= k < fan_out
    and percents.size == ranges.size
    and every theme, percent in percents { ranges[theme].0[k] <= percent <= ranges[theme].1[k] }
}

// Whether `percents` has the table's rows, one after another.
pub spec fn is_table_of(table: Table, percents: [u8], theme_count: Int) -> Bool {
  table.theme_count == theme_count
    and every place, row in table.rows { row == row_of(percents, place, theme_count) }
}

// `percents` has a row for each book, which totals 100. A book's place is the number of its row.
pub fn Tree.new(percents: [u8], book_count: Size, theme_count: Size) -> Tree {
  require percents.size == book_count * theme_count
  proved require every place in 0..book_count { row_of(percents, place, theme_count).sum() == 100 }
  claim is_table_of(result.table(), percents, theme_count)
    and result.table().rows.size == book_count
  claim result.places().size == book_count and every at, place in result.places() { place == at }

  spec rows = range_list(0, book_count).map(place => row_of(percents, place, theme_count))
  places = List.filled_by(book_count, place => u32(place))
  table: ProofOnly<Table> = proof_only(Table { rows, theme_count })

  // Only this level is shared among cores, since the prover can't follow a recursion in a closure.
  parts = divide(places, percents, theme_count)
  subtrees = parallel.map(parts, part => subtree_of(part, percents, theme_count, table))
  branch_of(subtrees, theme_count, proof_only(parts), proof_only(places), table).tree
}

// A tree, with what its parent keeps about it.
type Subtree { tree: Tree, lows: List<u8>, highs: List<u8>, earliest: u32 }

spec fn Subtree.is_of(self, places: [u32], table: Table) -> Bool {
  @tree.places() == places
    and @tree.table() == table
    and @lows.size == table.theme_count == @highs.size
    and every place in places {
      @earliest <= place < table.rows.size and is_between(table.rows[place], @lows, @highs)
    }
}

spec fn is_between(percents: [u8], lows: [u8], highs: [u8]) -> Bool {
  lows.size == percents.size == highs.size
    and every theme, percent in percents { lows[theme] <= percent <= highs[theme] }
}

fn subtree_of(
  places: [u32],
  percents: [u8],
  theme_count: Size,
  table: ProofOnly<Table>,
) -> Subtree {
  proved require are_places_in(places, table) and is_table_of(table, percents, theme_count)
  claim result.is_of(places, table)

  if places.size <= leaf_size { return leaf_of(places, percents, theme_count, table) }
  parts = divide(places, percents, theme_count)
  var subtrees = List<Subtree>()
  for at, part in parts {
    invariant subtrees.size == at and every k, each in subtrees { each.is_of(parts[k], table) }

    // allow(may-not-terminate): `split` leaves books on both sides, so each part is smaller
    subtrees.push(subtree_of(part, percents, theme_count, table))
  }

  branch_of(subtrees, theme_count, proof_only(parts), proof_only(places), table)
}

// Splits the largest part until there are 16, or each fits in a leaf.
fn divide(places: [u32], percents: [u8], theme_count: Size) -> List<List<u32>> {
  claim result.size <= fan_out
  claim if places.all_distinct(place => place) { are_parts_of(result, places) }

  var parts: List<List<u32>> = [copy places]
  while parts.size < fan_out {
    largest = parts.find_max_by(part => part.size) else panic("there's at least one part")
    if parts[largest].size <= leaf_size { break }
    spec before = parts
    (below, above) = split(parts[largest], percents, theme_count)
    proof if places.all_distinct(place => place) {
      splitting_keeps_parts(before, places, largest, below, above)
    }

    parts[largest] = below
    parts.push(above)
  }

  parts
}

proof fn splitting_keeps_parts(
  parts: [List<u32>],
  places: [u32],
  at: Int,
  below: [u32],
  above: [u32],
) {
  require are_parts_of(parts, places),
    0 <= at < parts.size,
    is_permutation(below + above, parts[at])
  claim are_parts_of(parts.with_item_at(at, below) + [above], places)
}

fn branch_of(
  take subtrees: List<Subtree>,
  theme_count: Size,
  parts: ProofOnly<List<List<u32>>>,
  places: ProofOnly<List<u32>>,
  table: ProofOnly<Table>,
) -> Subtree {
  proved require are_places_in(places, table) and table.theme_count == theme_count
  proved require are_parts_of(parts, places) and subtrees.size == parts.size <= fan_out
  proved require every k, each in subtrees { each.is_of(parts[k], table) }
  claim result.is_of(places, table)

  ranges = List.filled_by(theme_count, theme => range_of(subtrees, theme))
  lows = ranges.map(range => least(range.0[..subtrees.size]))
  highs = ranges.map(range => greatest(range.1[..subtrees.size]))
  var earliest = [u32.max_value(); fan_out], first = u32.max_value(), children = List<Tree>()
  spec all = subtrees
  for k, each in take subtrees {
    invariant children.size == k and every done in 0..k {
      identical(children[done], all[done].tree) and first <= earliest[done] == all[done].earliest
    }

    earliest[k] = each.earliest
    first = min(first, each.earliest)
    children.push(each.tree)
  }

  prove children.map(child => child.places()) == parts
  prove every k, part in parts {
    every place in part {
      is_in_ranges(table.rows[place], ranges, k) and is_between(table.rows[place], lows, highs)
    }
  }

  Subtree {
    tree: :branch(Branch { ranges, earliest, children, places, table }),
    lows,
    highs,
    earliest: first,
  }
}

fn range_of(subtrees: [Subtree], theme: Int) -> (Column, Column) {
  require subtrees.size <= fan_out
  claim every k, each in subtrees {
    each.lows.get(theme) == result.0[k] and each.highs.get(theme) == result.1[k]
  }

  var lows = [u8(0); fan_out], highs = [u8(0); fan_out]
  for k, each in subtrees { (lows[k], highs[k]) = (each.lows[theme], each.highs[theme]) }
  (lows, highs)
}

fn least(percents: [u8]) -> u8 { percents.min() else 100 }

fn greatest(percents: [u8]) -> u8 { percents.max() else 0 }

fn leaf_of(places: [u32], percents: [u8], theme_count: Size, table: ProofOnly<Table>) -> Subtree {
  proved require are_places_in(places, table) and is_table_of(table, percents, theme_count)
  claim result.is_of(places, table)

  var columns = List.filled(places.size.ceil_div(fan_out) * theme_count, [u8(0); fan_out])
  var lows = List.filled(theme_count, u8(100)), highs = List.filled(theme_count, u8(0))
  for at, place in places {
    invariant every done in 0..at {
      is_in_lane(columns, done, table.rows[places[done]])
        and is_between(table.rows[places[done]], lows, highs)
    }

    book = percents.chunk(place, theme_count)
    put_in_lane(edit columns, at, book)
    widen(edit lows, edit highs, book)
  }

  earliest = places.min() else u32.max_value()
  Subtree { tree: :leaf(Leaf { places, columns, table }), lows, highs, earliest }
}

inline fn put_in_lane(edit columns: [Column], at: Size, percents: [u8]) {
  claim is_in_lane(columns, at, percents)
  claim every earlier in 0..at {
    every other: List<u8> {
      if other.size == percents.size and is_in_lane(old columns, earlier, other) {
        is_in_lane(columns, earlier, other)
      }
    }
  }

  edit block = columns.chunk(at / fan_out, percents.size)
  for theme, percent in percents { block[theme][at % fan_out] = percent }
}

inline fn widen(edit lows: [u8], edit highs: [u8], percents: [u8]) {
  require lows.size == percents.size, highs.size == percents.size
  claim every theme, percent in percents {
    lows[theme] == min((old lows)[theme], percent)
      and highs[theme] == max((old highs)[theme], percent)
  }

  for theme, percent in percents {
    lows[theme] = min(lows[theme], percent)
    highs[theme] = max(highs[theme], percent)
  }
}

const sample_size = 32

// Finds the theme that varies most, and parts the books with no more than its mean from the rest.
// Both sides stay in order, and neither is empty.
simd fn split(places: [u32], percents: [u8], theme_count: Size) -> (List<u32>, List<u32>) {
  claim is_permutation(result.0 + result.1, places)

  var sums = List.filled(theme_count, u32(0)), squares = List.filled(theme_count, u32(0))
  for sample in 0..sample_size {
    for theme, percent in percents.chunk(places[sample * places.size / sample_size], theme_count) {
      sums[theme] += percent
      squares[theme] += u32(percent) * percent
    }
  }

  var widest = 0, spread = 0
  for theme, sum in sums {
    variance = sample_size * Int(squares[theme]) - Int(sum) * sum
    if variance > spread { (widest, spread) = (theme, variance) }
  }

  if spread == 0 {
    return (copy places[..places.size / 2], copy places[places.size / 2..])
  }

  // Each place is written to both sides, since a branch couldn't be predicted.
  mean = sums[widest] / sample_size
  var below = List.filled(places.size, u32(0)), above = List.filled(places.size, u32(0))
  var below_count = 0
  for at, place in places {
    invariant 0 <= below_count <= at and below.size == places.size == above.size
    invariant is_permutation(below[..below_count] + above[..at - below_count], places[..at])

    below[below_count] = place
    above[at - below_count] = place
    below_count += Int(percents[Int(place) * theme_count + widest] <= mean)
  }

  below.truncate(below_count)
  above.truncate(places.size - below_count)
  (below, above)
}
