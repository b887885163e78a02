// Finds the books nearest to a mixture of themes, without looking at most of them. Books that are
// alike are grouped in a tree, and a group is skipped if its range of percents rules it out.

import masks
import parallel
import ./shortlist { Entry, Shortlist }

const fan_out = 16
const leaf_size = 64

// One theme's percent, for each of 16 books or groups.
type Column = [u8; fan_out]

pub type Tree = leaf(Leaf) | branch(Branch)

// It has a column for each theme, for each 16 of its books.
type Leaf { places: List<u32>, columns: List<Column> }

// It has each child's least and greatest percent of each theme, and its earliest place.
type Branch { ranges: List<(Column, Column)>, earliest: [u32; fan_out], children: List<Tree> }

// `percents` has a row for each book, which totals 100. A book's place is the number of its row.
pub fn Tree.new(percents: [u8], book_count: Size, theme_count: Size) -> Tree {
  var places = List.filled_by(book_count, place => u32(place))
  group(edit places, percents, theme_count).tree
}

type Group { tree: Tree, lows: List<u8>, highs: List<u8> }

// The places must be in order.
fn group(edit places: [u32], percents: [u8], theme_count: Size) -> Group {
  if places.size <= leaf_size { return leaf_of(places, percents, theme_count) }

  var bounds: List<Int> = [0, places.size]
  while bounds.size <= fan_out {
    sizes = List.filled_by(bounds.size - 1, part => bounds[part + 1] - bounds[part])
    part = sizes.find_max_by(size => size) else panic("there's at least one part")
    if sizes[part] <= leaf_size { break }
    (start, end) = (bounds[part], bounds[part + 1])
    bounds.insert(part + 1, start + split(edit places[start..end], percents, theme_count))
  }

  var earliest = [u32(0); fan_out]
  for k in 0..bounds.size - 1 { earliest[k] = places[bounds[k]] }

  // allow(may-not-terminate): `split` leaves books on both sides, so each part is smaller
  var parts = parallel.map_parts(
    edit places,
    bounds,
    (_, edit part) => group(edit part, percents, theme_count),
  )

  var ranges = List.filled(theme_count, ([u8(0); fan_out], [u8(0); fan_out]))
  var children = List<Tree>()
  var lows = List.filled(theme_count, u8(100)), highs = List.filled(theme_count, u8(0))
  for k, part in take parts {
    for theme, edit range in ranges {
      (range.0[k], range.1[k]) = (part.lows[theme], part.highs[theme])
      lows[theme] = min(lows[theme], part.lows[theme])
      highs[theme] = max(highs[theme], part.highs[theme])
    }

    children.push(part.tree)
  }

  Group { tree: :branch(Branch { ranges, earliest, children }), lows, highs }
}

fn leaf_of(places: [u32], percents: [u8], theme_count: Size) -> Group {
  var columns = List.filled(places.size.ceil_div(fan_out) * theme_count, [u8(0); fan_out])
  var lows = List.filled(theme_count, u8(100)), highs = List.filled(theme_count, u8(0))
  for at, place in places {
    edit block = columns.chunk(at / fan_out, theme_count)
    for theme, percent in percents.chunk(place, theme_count) {
      block[theme][at % fan_out] = percent
      lows[theme] = min(lows[theme], percent)
      highs[theme] = max(highs[theme], percent)
    }
  }

  Group { tree: :leaf(Leaf { places, columns }), lows, highs }
}

const sample_size = 32

// Finds the theme that varies most, and moves the books with no more than its mean to the front.
// Both sides stay in order. Returns how many are in front, which is never none or all.
simd fn split(edit places: [u32], percents: [u8], theme_count: Size) -> Int {
  var sums = List.filled(theme_count, u32(0)), squares = List.filled(theme_count, u32(0))
  for sample in 0..sample_size {
    for theme, percent in percents.chunk(places[sample * places.size / sample_size], theme_count) {
      sums[theme] += percent
      squares[theme] += u32(percent) * percent
    }
  }

  var widest = 0, spread = 0
  for theme, sum in sums {
    variance = sample_size * Int(squares[theme]) - Int(sum) * sum
    if variance > spread { (widest, spread) = (theme, variance) }
  }

  if spread == 0 { return places.size / 2 }

  // Each place is written to both sides, since a branch couldn't be predicted.
  mean = sums[widest] / sample_size
  var above = List.filled(places.size, u32(0)), below_count = 0
  for at in 0..places.size {
    place = places[at]
    places[below_count] = place
    above[at - below_count] = place
    below_count += Int(percents[Int(place) * theme_count + widest] <= mean)
  }

  places[below_count..].copy_from(above[..places.size - below_count])
  below_count
}

// A book meets it if its percents, each times its theme's weight, total at least `least`.
pub data Condition { weights: List<Int>, least: Int }

// Scores in F32 only pick out candidates, and are off by at most `slack`.
type Search { aims: List<Aim>, tests: List<Test>, group_tests: List<Test>, slack: F32 }

// A book's score is the sum of `percent * (doubled - 100 * percent)`, which rises as its squared
// distance falls. A theme's term is greatest at the `ideal` percent.
type Aim { doubled: Int, rounded: F32, ideal: u8 }

// A Condition, with just the themes that have a weight. Its totals are too small to be rounded.
type Test { weights: List<(Int, F32)>, least: F32 }

// Percents total 100, so taking `shift` from every weight leaves the same books passing. It does
// change which groups are ruled out, since their ranges don't total 100.
fn Test.new(condition: Condition, shift: Int) -> Test {
  var weights = List<(Int, F32)>()
  weights.reserve(condition.weights.size)
  for theme, weight in condition.weights {
    if weight != shift { weights.push((theme, F32(weight - shift))) }
  }

  Test { weights, least: F32(condition.least - 100 * shift) }
}

fn median(weights: [Int]) -> Int { weights.sorted()[weights.size / 2] }

// Conditions are added up this many at a time, which keeps a Test's totals small.
const most_summed = 16

// Returns more tests that follow from the conditions. Without them, a request that no book meets,
// as for more of a tag and less of another in the same theme, would look at most of the books.
fn implied_tests(conditions: [Condition]) -> List<Test> {
  sums = conditions.chunks(most_summed).filter(batch => batch.size > 1).map(batch => Condition {
    weights: List.filled_by(batch[0].weights.size, theme => batch.sum(each => each.weights[theme])),
    least: batch.sum(each => each.least),
  })

  sums.map(each => Test(each, median(each.weights)))
    + (sums + conditions).map(each => Test(each, each.weights.max() else panic("there's a theme")))
}

// Returns the places of up to `count` books that meet the conditions, the nearest and then the
// earliest first. `target` has hundredths of a point for each theme, and none is negative.
pub fn Tree.nearest(self, target: [Int], conditions: [Condition], count: Size) -> List<Int> {
  aims = target.map(aim => Aim {
    doubled: 2 * aim,
    rounded: F32(2 * aim),
    ideal: u8(min((aim + 50) / 100, 100)),
  })

  tests = conditions.map(each => Test(each, median(each.weights)))
  group_tests = tests + implied_tests(conditions)

  // Whole numbers up to 2^24 are exact, so ties can be told unless the target is enormous.
  largest = 200 * target.sum() + 1_000_000
  slack = if largest <= 1 << 24 { 0 } else { (target.size + 4) * (largest >> 22) }

  var best = Shortlist(count, -F64.infinity())
  Search { aims, tests, group_tests, slack: F32(slack) }.visit(self, edit best)
  best.best_first().map(entry => entry.place)
}

fn Search.visit(self, tree: Tree, edit best: Shortlist) {
  match tree {
    :leaf(leaf) => @offer(leaf, edit best)
    :branch(branch) => {
      var scores = [F32(0); fan_out]
      var left = @promising(branch, F32(best.bar.score), edit scores)
      while left != 0 {
        var next = masks.first_set_bit(left), others = masks.clear_first_set_bit(left)
        while others != 0 {
          other = masks.first_set_bit(others)
          if scores[other] > scores[next] { next = other }
          others = masks.clear_first_set_bit(others)
        }

        if F64(scores[next]) < best.bar.score { return }
        left ^= u64(1) << next
        if best.admits(Entry { score: F64(scores[next]), place: branch.earliest[next] }) {
          @visit(branch.children[next], edit best)
        }
      }
    }
  }
}

// Works out the best score that a book in each child could have. Returns a bit for each child that
// could reach `bar`, and could pass each test.
simd fn Search.promising(self, branch: Branch, bar: F32, edit scores: [F32; fan_out]) -> u64 {
  var sums = [@slack; fan_out]
  for theme, aim in @aims {
    (lows, highs) = branch.ranges[theme]
    var closest = [u8(0); fan_out]
    for k in 0..fan_out { closest[k] = min(max(aim.ideal, lows[k]), highs[k]) }
    add_scores(edit sums, closest, aim)
  }

  scores = sums
  u64(masks.bitmask_x16(k => sums[k] >= bar))
    & passing(@group_tests, branch.children.size, (theme, weight) => {
      if weight > 0.0 { branch.ranges[theme].1 } else { branch.ranges[theme].0 }
    })
}

simd fn Search.offer(self, leaf: Leaf, edit best: Shortlist) {
  for number in 0..leaf.places.size.ceil_div(fan_out) {
    places = leaf.places.chunk_up_to(number, fan_out)
    columns = leaf.columns.chunk(number, @aims.size)
    var left = passing(@tests, places.size, (theme, _) => columns[theme])
    if left == 0 { continue }

    var sums = [@slack; fan_out]
    for theme, aim in @aims { add_scores(edit sums, columns[theme], aim) }
    bar = F32(best.bar.score)
    left &= masks.bitmask_x16(k => sums[k] >= bar)
    while left != 0 {
      k = masks.first_set_bit(left)
      var score = 0
      for theme, aim in @aims {
        percent = Int(columns[theme][k])
        score += percent * (aim.doubled - 100 * percent)
      }

      best.offer(Entry { score: F64(score), place: places[k] })
      left = masks.clear_first_set_bit(left)
    }
  }
}

inline fn add_scores(edit sums: [F32; fan_out], percents: Column, aim: Aim) {
  for k in 0..fan_out {
    percent = F32(percents[k])
    sums[k] += percent * (aim.rounded - 100.0 * percent)
  }
}

// Returns a bit for each of the first `count` lanes that passes every test. `column` is given a
// theme and its weight.
inline fn passing(tests: [Test], count: Int, column: fn(Int, F32) -> Column) -> u64 {
  var passed = (u64(1) << count) - 1
  for each in tests {
    var totals = [F32(0); fan_out]
    for (theme, weight) in each.weights {
      percents = column(theme, weight)
      for k in 0..fan_out { totals[k] += weight * F32(percents[k]) }
    }

    least = each.least
    passed &= masks.bitmask_x16(k => totals[k] >= least)
  }

  passed
}
