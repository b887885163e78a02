// Finds the books nearest to a mixture of themes, without looking at most of them. A subtree is
// skipped if its range of percents rules it out.

part proofs/nearby

import masks
import ./conditions {
  Condition, Test, at_least, book_tests, both, follow_from, is_within, lane, lane_meets_all,
  meets_all, passes, passing_books, passing_subtrees, with_implied,
}
import ./shortlist { Entry, Shortlist, is_worse, places_differ }
import ./tree { Branch, Column, Leaf, Table, Tree, fan_out, is_in_ranges }

// Up to this, a score fits in an Int. Each tag in a request adds at most 10,000.
const farthest_aim = 1 << 54

// The squared distance from a book to a target, in hundredths of a point, over `count` themes.
pub spec fn distance(percents: [u8], target: [Int], count: Int) -> Int {
  if count <= 0 { return 0 }
  gap = 100 * (percents.get(count - 1) else 0) - (target.get(count - 1) else 0)
  distance(percents, target, count - 1) + gap * gap
}

// Whether the book at one place is nearer than that at another, or as near and earlier.
pub spec fn is_nearer(table: Table, target: [Int], place: Int, other: Int) -> Bool {
  opaque

  if not (0 <= place < table.rows.size and 0 <= other < table.rows.size) { return false }
  near = distance(table.rows[place], target, target.size)
  far = distance(table.rows[other], target, target.size)
  near < far or (near == far and place < other)
}

// Returns the places of up to `count` books that meet the conditions, the nearest and then the
// earliest first. `target` has hundredths of a point for each theme, and none is negative.
pub fn nearest(tree: Tree, target: [Int], conditions: [Condition], count: Size) -> List<Int> {
  spec table = tree.table()

  require target.all(aim => 0 <= aim <= farthest_aim),
    conditions.all(each => each.weights.size == target.size)
  proved require target.size == table.theme_count
  claim result.size <= count
  claim every place in result {
    0 <= place < table.rows.size and meets_all(table.rows[place], conditions)
  }

  claim every later in 0..result.size {
    every earlier in 0..later { is_nearer(table, target, result[earlier], result[later]) }
  }

  // A book that meets the conditions is only left out if there are enough that are nearer.
  claim every place in tree.places() {
    if meets_all(table.rows[place], conditions) and not result.has(Int(place)) {
      result.size == count and every found in result { is_nearer(table, target, found, place) }
    }
  }

  if count == 0 { return [] }
  tests = book_tests(conditions, target.size)
  subtree_tests = with_implied(tests, conditions, target.size)
  search = Search { aims: Aims(target), conditions, tests, subtree_tests }
  var best = Shortlist(count, Int.min_value())
  search.visit(tree, edit best)

  spec (kept, bar) = (best.kept(), best.bar)
  prove every place in tree.places() {
    if meets_all(table.rows[place], conditions) {
      kept.has(entry_at(table, target, place))
        or (kept.size == count and not is_worse(bar, entry_at(table, target, place)))
    }
  } by {
    scores_are_bounded(table.rows[place], target, target.size)
  }

  prove every each in kept { not is_worse(each, bar) }
  entries = best.best_first()
  proof permutation_has_same_items(entries, kept)
  proof permutation_distinct(entries, kept, each => each.place)
  proof scores_go_by_distance(table, target)
  entries.map(entry => entry.place)
}

// A book's score is the sum of `percent * (2 * aim - 100 * percent)`, which rises as its squared
// distance falls. Candidates are picked out by rough scores in i32, which count in units of `scale`
// and are never too low. They're exact unless the target is enormous or has hundreds of themes.
type Aims { target: List<Int>, rough: List<Aim>, scale: Int, square_weight: i32 }
  claim @scale >= 1 and 0 <= @square_weight and @scale * @square_weight <= 100
  claim @rough.size == @target.size and reach(@rough, @square_weight) <= i32.max_value()
  claim every theme, aim in @target {
    0 <= aim <= farthest_aim
      and @rough[theme].ideal == min((aim + 50) / 100, 255)
      and @scale * @rough[theme].doubled >= 2 * aim
      and @rough[theme].doubled >= 0
  }

// A theme's term is greatest at the `ideal` percent.
type Aim { doubled: i32, ideal: u8 }

fn Aims.new(target: [Int]) -> Aims {
  require target.all(aim => 0 <= aim <= farthest_aim)
  claim result.target == target

  // This leaves room for rounding up, and for any percent that a byte can hold.
  scale = 1 + (510 * target.sum() + 100 * 255 * 255 * target.size) / 2_000_000_000
  square_weight = i32(100 / scale)
  var rough = List<Aim>(), most = 0
  rough.reserve(target.size)
  for theme, aim in target {
    invariant rough.size == theme and most == reach(rough, square_weight)

    doubled = i32((2 * aim).ceil_div(scale))
    rough.push(Aim { doubled, ideal: u8(min((aim + 50) / 100, 255)) })
    most += 255 * (Int(doubled) + 255 * square_weight)
  }

  if most > i32.max_value() { panic("there are fewer than 500,000 themes") }
  Aims { target, rough, scale, square_weight }
}

// The least rough score that a book with this score can have.
inline fn Aims.least_for(self, score: Int) -> i32 {
  claim every rough: i32 {
    if @scale * rough >= score { rough >= result }
  }

  least = if @scale == 1 { score } else { score.floor_div(@scale) }
  i32(least.clamp(i32.min_value(), i32.max_value()))
}

// The sums are proved not to wrap, and a guard on each would keep them out of vectors.
inline fn Aims.add_scores(self, edit sums: [i32; fan_out], percents: Column, theme: Int) {
  require 0 <= theme < @rough.size
  proved require every k in 0..fan_out {
    is_within(sums[k], reach(@rough[..theme], @square_weight))
  }

  claim every k in 0..fan_out {
    is_within(sums[k], reach(@rough[..theme + 1], @square_weight))
      and @scale * sums[k] >= @scale * (old sums)[k] + term(percents[k], @target[theme])
  }

  spec before = sums
  proof reach_grows(@rough, @square_weight, theme)
  (doubled, square_weight) = (@rough[theme].doubled, @square_weight)
  for k in 0..fan_out {
    invariant every left in k..fan_out { sums[left] == before[left] }
    invariant every done in 0..k {
      is_within(sums[done], reach(@rough[..theme + 1], square_weight))
        and @scale * sums[done] >= @scale * before[done] + term(percents[done], @target[theme])
    }

    proof rough_term_is_enough(percents[k], @target[theme], doubled, square_weight, @scale, sums[k])
    sums[k] = sums[k] +% rough_term(percents[k], doubled, square_weight)
  }
}

inline fn rough_term(percent: u8, doubled: i32, square_weight: i32) -> i32 {
  spec most = 255 * (Int(doubled) + 255 * square_weight)

  proved require doubled >= 0 and square_weight >= 0 and most <= i32.max_value()
  claim result == Int(percent) * (doubled - Int(square_weight) * percent)
    and is_within(result, most)

  i32(percent) *% (doubled -% square_weight *% i32(percent))
}

// Returns rough scores for 16 books.
inline fn Aims.of_books(self, columns: [Column]) -> [i32; fan_out] {
  require columns.size == @rough.size
  claim every k in 0..fan_out {
    @scale * result[k] >= score(lane(columns, k), @target, @target.size)
  }

  var sums = [i32(0); fan_out]
  for theme, column in columns { @add_scores(edit sums, column, theme) }

  sums
}

// Returns the best rough score that a book in each of 16 subtrees could have.
inline fn Aims.of_subtrees(self, ranges: [(Column, Column)]) -> [i32; fan_out] {
  require ranges.size == @rough.size
  claim every k in 0..fan_out {
    every percents: List<u8> {
      if is_in_ranges(percents, ranges, k) {
        @scale * result[k] >= score(percents, @target, @target.size)
      }
    }
  }

  var sums = [i32(0); fan_out]
  for theme, (lows, highs) in ranges {
    invariant every k in 0..fan_out {
      every percents: List<u8> {
        if is_in_ranges(percents, ranges, k) { @scale * sums[k] >= score(percents, @target, theme) }
      }
    }

    ideal = @rough[theme].ideal
    var closest = [u8(0); fan_out]
    for k in 0..fan_out { closest[k] = min(max(ideal, lows[k]), highs[k]) }
    prove every k in 0..fan_out {
      every percent: u8 {
        if lows[k] <= percent <= highs[k] {
          term(percent, @target[theme]) <= term(closest[k], @target[theme])
        }
      }
    }

    @add_scores(edit sums, closest, theme)
  }

  sums
}

inline fn Aims.exact(self, columns: [Column], k: Int) -> Int {
  require columns.size == @target.size, 0 <= k < fan_out
  claim result == score(lane(columns, k), @target, @target.size)

  var total = 0
  for theme, aim in @target {
    percent = Int(columns[theme][k])
    total += percent * (2 * aim - 100 * percent)
  }

  total
}

type Search { aims: Aims, conditions: [Condition], tests: List<Test>, subtree_tests: List<Test> }
  claim follow_from(@tests, @conditions, @aims.target.size)
  claim follow_from(@subtree_tests, @conditions, @aims.target.size)

fn Search.visit(self, tree: Tree, edit best: Shortlist<Int>) {
  proved require @can_visit(tree.places(), tree.table(), best)
  claim @has_visited(tree.places(), tree.table(), old best, best)

  match tree {
    :leaf(leaf) => @offer(leaf, edit best)
    :branch(branch) => @visit_children(branch, edit best)
  }
}

// Visits the most promising first, so that the bar soon rules the others out.
fn Search.visit_children(self, branch: Branch, edit best: Shortlist<Int>) {
  proved require @can_visit(branch.places, branch.table, best)
  claim @has_visited(branch.places, branch.table, old best, best)

  spec (start, table) = (best, branch.table)
  var scores = [i32(0); fan_out]
  var left = @promising(branch, best, edit scores)
  while left != 0 {
    invariant @has_only_added(branch.places, table, start, best)
    invariant every k in 0..64 {
      if has_bit(left, k) { k < branch.children.size }
    }

    invariant every k, child in branch.children {
      if has_bit(left, k) {
        has_none_of(best, child.places())
      } else {
        @has_weighed_all(child.places(), table, best)
      }
    }

    next = highest(left, scores)
    bound = Entry { score: @aims.scale * scores[next], place: branch.earliest[next] }
    if bound.score < best.bar.score {
      prove every k, child in branch.children { @has_weighed_all(child.places(), table, best) } by {
        if has_bit(left, k) { scaling_keeps_order(scores[k], scores[next], @aims.scale) }
      }

      return
    }

    left = without(left, next)
    if best.admits(bound) {
      spec before = best
      @visit(branch.children[next], edit best)
      proof visit_leaves_others(self, branch, next, start, before, best)
    }
  }
}

// Returns the lane in `among` with the highest score, or the first of several.
inline fn highest(among: u64, scores: [i32; fan_out]) -> Int {
  proved require among != 0 and every k in 0..64 {
    if has_bit(among, k) { k < fan_out }
  }

  claim 0 <= result < fan_out and has_bit(among, result)
  claim every k in 0..fan_out {
    if has_bit(among, k) { scores[k] <= scores[result] }
  }

  var best = masks.first_set_bit(among), others = masks.clear_first_set_bit(among)
  while others != 0 {
    invariant every k in 0..64 {
      if has_bit(others, k) {
        has_bit(among, k)
      } else {
        not has_bit(among, k) or scores[k] <= scores[best]
      }
    }

    other = masks.first_set_bit(others)
    if scores[other] > scores[best] { best = other }
    others = masks.clear_first_set_bit(others)
  }

  best
}

inline fn without(bits: u64, bit: Int) -> u64 {
  require 0 <= bit < 64
  claim every k in 0..64 { has_bit(result, k) == (has_bit(bits, k) and k != bit) }

  bits & ~(u64(1) << bit)
}

// Works out the best rough score that a book in each child could have. Returns a bit for each child
// that could reach the bar, and could pass each test.
simd fn Search.promising(
  self,
  branch: Branch,
  best: Shortlist<Int>,
  edit scores: [i32; fan_out],
) -> u64 {
  spec table = branch.table
  spec target = @aims.target

  proved require table.theme_count == target.size
  claim every k in 0..64 {
    if has_bit(result, k) { k < branch.children.size }
  }

  claim every k, child in branch.children {
    (has_bit(result, k) or @has_weighed_all(child.places(), table, best))
      and every place in child.places() {
        entry_at(table, target, place).score <= @aims.scale * scores[k]
      }
  }

  scores = @aims.of_subtrees(branch.ranges)
  reaching = at_least(scores, @aims.least_for(best.bar.score))
  passing = passing_subtrees(@subtree_tests, branch.children.size, branch.ranges)
  prove every k, child in branch.children {
    every place in child.places() {
      entry_at(table, target, place).score <= @aims.scale * scores[k]
        and (@has_weighed(place, table, best) or (has_bit(reaching, k) and has_bit(passing, k)))
    }
  } by {
    percents = table.rows[place]
    scores_are_bounded(percents, target, target.size)
  }

  both(reaching, passing)
}

simd fn Search.offer(self, leaf: Leaf, edit best: Shortlist<Int>) {
  proved require @can_visit(leaf.places, leaf.table, best)
  claim @has_visited(leaf.places, leaf.table, old best, best)

  spec (start, table) = (best, leaf.table)
  for number in 0..leaf.places.size.ceil_div(fan_out) {
    spec done = leaf.places[..min(number * fan_out, leaf.places.size)]

    places = leaf.places.chunk_up_to(number, fan_out)
    columns = leaf.columns.chunk(number, @aims.target.size)

    spec before = best
    @offer_block(places, columns, leaf.table, edit best)
    proof visits_add_up(self, done, places, table, start, before, best)
  }
}

inline fn Search.offer_block(
  self,
  places: [u32],
  columns: [Column],
  table: ProofOnly<Table>,
  edit best: Shortlist<Int>,
) {
  require places.size <= fan_out, columns.size == @aims.target.size
  proved require @can_visit(places, table, best) and places.all_distinct(place => place)
  proved require every k, place in places { table.rows.get(place) == lane(columns, k) }
  claim @has_visited(places, table, old best, best)

  spec start = best
  var left = passing_books(@tests, places.size, columns)
  prove every k, place in places {
    has_bit(left, k) or not meets_all(table.rows[place], @conditions)
  } by {
    percents = table.rows[place]
    prove if meets_all(percents, @conditions) { @tests.all(each => passes(percents, each)) }
  }

  if left == 0 { return }

  reaching = at_least(@aims.of_books(columns), @aims.least_for(best.bar.score))
  prove every k, place in places {
    has_bit(reaching, k) or not best.admits(entry_at(table, @aims.target, place))
  } by {
    scores_are_bounded(table.rows[place], @aims.target, @aims.target.size)
  }

  left = both(left, reaching)
  while left != 0 {
    invariant @has_only_added(places, table, start, best)
    invariant every k in 0..64 {
      if has_bit(left, k) { k < places.size }
    }

    invariant every k, place in places {
      if has_bit(left, k) {
        best.kept().all(each => each.place != place)
      } else {
        @has_weighed(place, table, best)
      }
    }

    k = masks.first_set_bit(left)
    left = masks.clear_first_set_bit(left)
    entry = Entry { score: @aims.exact(columns, k), place: places[k] }
    prove entry == entry_at(table, @aims.target, places[k])
    if best.admits(entry) and lane_meets_all(columns, k, @conditions) { best.offer(entry) }
  }
}
