// What a request asks of a book's percents, and quick tests that rule books and subtrees out.

import masks
import ./tree { Column, fan_out, is_in_ranges }

// A book meets it if its percents, each times its theme's weight, total at least `least`.
pub data Condition { weights: List<Int>, least: Int }

// Adds up the first `count` percents, each times its weight.
pub spec fn weighted(percents: [u8], weights: [Int], count: Int) -> Int {
  if count <= 0 { return 0 }
  weighted(percents, weights, count - 1)
    + (percents.get(count - 1) else 0) * (weights.get(count - 1) else 0)
}

pub spec fn meets(percents: [u8], condition: Condition) -> Bool {
  weighted(percents, condition.weights, percents.size) >= condition.least
}

pub spec fn meets_all(percents: [u8], conditions: [Condition]) -> Bool {
  every condition in conditions { meets(percents, condition) }
}

// A Condition, with just the themes that have a weight. Its totals always fit in an i32.
pub type Test { weights: List<(Size, i32)>, least: i32 }
  claim 255 * extent(@weights) <= i32.max_value()

spec fn extent(weights: [(Size, i32)]) -> Int {
  weights.sum(each => max(Int(each.1), -Int(each.1)))
}

spec fn total(percents: [u8], weights: [(Size, i32)]) -> Int {
  weights.sum(each => Int(each.1) * (percents.get(each.0) else 0))
}

pub spec fn passes(percents: [u8], each: Test) -> Bool {
  opaque

  total(percents, each.weights) >= each.least
}

// Whether every book that meets the conditions passes the tests.
pub spec fn follow_from(tests: [Test], conditions: [Condition], theme_count: Int) -> Bool {
  every percents: List<u8> {
    if percents.size == theme_count and percents.sum() == 100 and meets_all(percents, conditions) {
      every each in tests { passes(percents, each) }
    }
  }
}

// Percents total 100, so taking `shift` from every weight leaves the same books passing. It does
// change which subtrees are ruled out, since their ranges don't total 100. It adds no test if the
// totals could be too large.
fn add_test(edit tests: List<Test>, condition: Condition, shift: Int) {
  claim (old tests).is_prefix_of(tests) and tests.size <= old tests.size + 1
  claim every percents: List<u8> {
    if percents.size == condition.weights.size
        and percents.sum() == 100
        and meets(percents, condition) {
      tests.size == old tests.size or passes(percents, tests[tests.size - 1])
    }
  }

  var weights = List<(Size, i32)>(), reach = 0
  weights.reserve(condition.weights.size)
  for theme, weight in condition.weights {
    invariant reach == extent(weights) and identical(tests, old tests)
    invariant every percents: List<u8> {
      percents.size != condition.weights.size
        or total(percents, weights)
          == weighted(percents, condition.weights, theme) - shift * percents[..theme].sum()
    }

    if weight == shift { continue }
    weights.push((theme, i32.of(weight - shift) else return))
    reach += (weight - shift).abs()
  }

  least = i32.of(condition.least - 100 * shift) else return
  if reach <= i32.max_value() / 255 { tests.push(Test { weights, least }) }
}

fn median(weights: [Int]) -> Int { weights.sorted()[weights.size / 2] }

fn greatest(weights: [Int]) -> Int { weights.max() else panic("there's a theme") }

// Returns tests for single books.
pub fn book_tests(conditions: [Condition], theme_count: Size) -> List<Test> {
  require conditions.all(each => each.weights.size == theme_count)
  claim follow_from(result, conditions, theme_count)

  var tests = List<Test>()
  for each in conditions { add_test(edit tests, each, median(each.weights)) }

  tests
}

// Conditions are added up this many at a time, which keeps a Test's totals small.
const most_summed = 16

// Adds more tests that follow from the conditions. Without them, a request that no book meets, as
// for more of a tag and less of another in the same theme, would look at most of the books.
pub fn with_implied(
  take tests: List<Test>,
  conditions: [Condition],
  theme_count: Size,
) -> List<Test> {
  require conditions.all(each => each.weights.size == theme_count)
  proved require follow_from(tests, conditions, theme_count)
  claim follow_from(result, conditions, theme_count)

  for first in 0..conditions.size - 1 by most_summed {
    sum = summed(conditions, first, min(first + most_summed, conditions.size), theme_count)
    add_test(edit tests, sum, median(sum.weights))
    add_test(edit tests, sum, greatest(sum.weights))
  }

  for each in conditions { add_test(edit tests, each, greatest(each.weights)) }

  tests
}

// Adds up the conditions in `first..end`.
fn summed(conditions: [Condition], first: Int, end: Int, theme_count: Size) -> Condition {
  require 0 <= first < end <= conditions.size,
    conditions.all(each => each.weights.size == theme_count)
  claim result.weights.size == theme_count
  claim every percents: List<u8> {
    if meets_all(percents, conditions) { meets(percents, result) }
  }

  var sum = copy conditions[first]
  for each in conditions[first + 1..end] {
    weights = List.filled_by(theme_count, theme => sum.weights[theme] + each.weights[theme])
    prove every percents: List<u8> {
      weighted(percents, weights, percents.size)
        == weighted(percents, sum.weights, percents.size)
          + weighted(percents, each.weights, percents.size)
    } by {
      weights_add_up(percents, sum.weights, each.weights, weights, percents.size)
    }

    sum = Condition { weights, least: sum.least + each.least }
  }

  sum
}

proof fn weights_add_up(percents: [u8], a: [Int], b: [Int], both: [Int], count: Int) {
  require a.size == b.size == both.size, every at, weight in both { weight == a[at] + b[at] }
  claim weighted(percents, both, count)
    == weighted(percents, a, count) + weighted(percents, b, count)

  if count > 0 { weights_add_up(percents, a, b, both, count - 1) }
}

// Returns a bit for each of the first `count` subtrees that could have a book that passes.
pub inline fn passing_subtrees(tests: [Test], count: Int, ranges: [(Column, Column)]) -> u64 {
  require 0 <= count <= fan_out
  claim every k in 0..64 {
    if has_bit(result, k) { k < count }
  }

  claim every k in 0..count {
    every percents: List<u8> {
      if is_in_ranges(percents, ranges, k) and tests.all(each => passes(percents, each)) {
        has_bit(result, k)
      }
    }
  }

  var passed = first_bits(count)
  for each in tests {
    invariant every k in 0..64 {
      if has_bit(passed, k) { k < count }
    }

    invariant every k in 0..count {
      every percents: List<u8> {
        if is_in_ranges(percents, ranges, k) and tests.all(other => passes(percents, other)) {
          has_bit(passed, k)
        }
      }
    }

    var totals = [i32(0); fan_out]
    for at, (theme, weight) in each.weights {
      invariant every k in 0..fan_out { is_within(totals[k], 255 * extent(each.weights[..at])) }
      invariant every k in 0..fan_out {
        every percents: List<u8> {
          if is_in_ranges(percents, ranges, k) { total(percents, each.weights[..at]) <= totals[k] }
        }
      }

      proof extent_grows(each.weights, at)
      column = if weight > 0 { ranges[theme].1 } else { ranges[theme].0 }
      add_weighted(edit totals, column, weight, proof_only(255 * extent(each.weights[..at])))
    }

    passed = both(passed, at_least(totals, each.least))
  }

  passed
}

// Does the same for single books, given a column for each theme.
pub inline fn passing_books(tests: [Test], count: Int, columns: [Column]) -> u64 {
  require 0 <= count <= fan_out
  claim every k in 0..64 {
    if has_bit(result, k) { k < count }
  }

  claim every k in 0..count {
    if tests.all(each => passes(lane(columns, k), each)) { has_bit(result, k) }
  }

  var passed = first_bits(count)
  for each in tests {
    invariant every k in 0..64 {
      if has_bit(passed, k) { k < count }
    }

    invariant every k in 0..count {
      if tests.all(other => passes(lane(columns, k), other)) { has_bit(passed, k) }
    }

    var totals = [i32(0); fan_out]
    for at, (theme, weight) in each.weights {
      invariant every k in 0..fan_out {
        is_within(totals[k], 255 * extent(each.weights[..at]))
          and total(lane(columns, k), each.weights[..at]) == totals[k]
      }

      proof extent_grows(each.weights, at)
      add_weighted(
        edit totals,
        columns[theme],
        weight,
        proof_only(255 * extent(each.weights[..at])),
      )
    }

    passed = both(passed, at_least(totals, each.least))
  }

  passed
}

// The percents of one of 16 books.
pub spec fn lane(columns: [Column], k: Int) -> [u8] {
  require 0 <= k < fan_out

  columns.map(column => column[k])
}

pub spec fn is_within(number: Int, limit: Int) -> Bool { -limit <= number <= limit }

proof fn extent_grows(weights: [(Size, i32)], at: Int) {
  require 0 <= at < weights.size
  claim extent(weights[..at + 1])
    == extent(weights[..at]) + max(Int(weights[at].1), -Int(weights[at].1))
  claim 0 <= extent(weights[..at]) and extent(weights[..at + 1]) <= extent(weights)
}

// The sums are proved not to wrap, and a guard on each would keep them out of vectors.
inline fn add_weighted(
  edit totals: [i32; fan_out],
  percents: Column,
  weight: i32,
  reach: ProofOnly<Int>,
) {
  spec step = 255 * max(Int(weight), -Int(weight))

  proved require reach + step <= i32.max_value()
    and every k in 0..fan_out { is_within(totals[k], reach) }
  claim every k in 0..fan_out {
    totals[k] == (old totals)[k] + Int(weight) * percents[k] and is_within(totals[k], reach + step)
  }

  for k in 0..fan_out { totals[k] = totals[k] +% weight *% i32(percents[k]) }
}

inline fn first_bits(count: Int) -> u64 {
  require 0 <= count <= fan_out
  claim every k in 0..64 { has_bit(result, k) == (k < count) }

  (u64(1) << count) - 1
}

pub inline fn at_least(totals: [i32; fan_out], least: i32) -> u64 {
  claim every k in 0..64 { has_bit(result, k) == (k < fan_out and totals[k] >= least) }

  u64(masks.bitmask_x16(k => totals[k] >= least))
}

pub inline fn both(a: u64, b: u64) -> u64 {
  claim every k in 0..64 { has_bit(result, k) == (has_bit(a, k) and has_bit(b, k)) }

  a & b
}

// Checks a book exactly, since a test may have been left out.
pub inline fn lane_meets_all(columns: [Column], k: Int, conditions: [Condition]) -> Bool {
  require 0 <= k < fan_out
  claim result == meets_all(lane(columns, k), conditions)

  for each in conditions {
    var sum = 0
    for theme, column in columns {
      invariant sum == weighted(lane(columns, k), each.weights, theme)

      sum += Int(column[k]) * each.weights[theme]
    }

    if sum < each.least { return false }
  }

  true
}
