// Rounds a mixture of themes to whole percents.

part proofs/shares

type Points = Decimal(0)

// A mixture, with a whole percent for each theme.
pub type Shares { pub readonly percents: List<Int> }
  claim every percent in @percents { percent >= 0 }
  claim @percents.sum() == 100

pub Shares is Equal

pub Shares is Shown {
  fn text(self) -> Text { "{@percents}" }
}

// Shares out 100 in proportion to the weights, one for each theme. Returns none if a weight is
// negative, or if none is positive.
pub fn Shares.of(weights: [Int]) -> Shares? {
  spec whole = weights.sum()

  claim (result is not none) == (weights.all(weight => weight >= 0) and whole > 0)
  claim if result is some(shares) { shares.percents.size == weights.size }

  // Each share is less than one point from its exact value, so a weight of 0 gets nothing.
  claim if result is some(shares) {
    every at, weight in weights { -whole < shares.percents[at] * whole - 100 * weight < whole }
  }

  points = try Points.units(100).split_by_weights(weights)
  Shares { percents: points.map(share => share.units) }
}

// The largest weight becomes this integer, which keeps more digits than an F32 has.
const full_scale = 1e9

// Does the same for finite floats.
pub fn from_floats(weights: [F64]) -> Shares? {
  require weights.all(weight => weight.is_finite() and weight >= 0.0)

  claim if result is some(shares) { shares.percents.size == weights.size }
  claim (result is not none) == weights.any(weight => weight > 0.0)

  // No share is more than a point over that of a largest weight.
  claim if result is some(shares) {
    every at, weight in weights {
      if weights.all(other => other <= weight) {
        shares.percents.all(percent => percent <= shares.percents[at] + 1)
      }
    }
  }

  largest = try weights.max()
  if largest == 0.0 { return none }
  parts = weights.map(weight => scaled(weight, largest) else panic("it's at most full_scale"))
  Shares.of(parts)
}

// Writes the percents that `from_floats` would give, for rounding many books. The largest weight
// must be positive. `scratch` is overwritten.
pub simd fn round_into(weights: [F64], edit scratch: [Int], edit percents: [u8]) {
  require scratch.size == weights.size, percents.size == weights.size, weights.size >= 1

  claim percents.sum() == 100
  claim is_rounding_of(percents, weights)

  largest = largest_of(weights)
  for theme, weight in weights {
    scratch[theme] = scaled(weight, largest) else panic("weights are finite, and not negative")
  }

  prove scratch == weights.map(weight => scaled(weight, largest) else 0)
  split_into(edit scratch, edit percents)
}

// Each percent is less than one point from its exact value, going by nine digits of the weights.
pub spec fn is_rounding_of(percents: [u8], weights: [F64]) -> Bool {
  is_fair(percents, weights.map(weight => scaled(weight, largest_of(weights)) else 0))
}

inline fn largest_of(weights: [F64]) -> F64 {
  claim never panics
  claim terminates
  claim not weights.any(weight => weight > result)
  claim result == 0.0 or weights.has(result)

  var largest = 0.0
  for weight in weights {
    largest = if weight > largest { weight } else { largest }
  }

  largest
}

inline fn scaled(weight: F64, largest: F64) -> Int? {
  claim if result is some(part) { (F64(part) - weight / largest * 1e9).abs() <= 0.501 }
  claim if weight == largest and largest > 0.0 and largest.is_finite() { result == 1_000_000_000 }

  prove if weight == largest and largest > 0.0 and largest.is_finite() { weight / largest == 1.0 }
  (weight / largest * full_scale).round().to_int(0, 1_000_000_000)
}

// Each percent is less than one point from its weight's part of 100.
spec fn is_fair(percents: [u8], weights: [Int]) -> Bool {
  whole = weights.sum()
  percents.size == weights.size
    and every at, weight in weights { -whole < percents[at] * whole - 100 * weight < whole }
}

// Shares out 100 by the weights in `parts`, and leaves there what each lost in rounding down.
inline fn split_into(edit parts: [Int], edit percents: [u8]) {
  require percents.size == parts.size
  proved require parts.all(part => part >= 0) and parts.size >= 1

  claim percents.sum() == 100
  claim is_fair(percents, old parts)

  spec weights = parts
  whole = parts.sum()
  var spare = 100
  for theme in 0..parts.size {
    invariant every at in 0..theme {
      0 <= parts[at] < whole and percents[at] * whole + parts[at] == 100 * weights[at]
    }

    invariant spare == 100 - percents[..theme].sum()

    // So in the end, what the themes lost adds up to the spare points.
    invariant (100 - spare) * whole + parts[..theme].sum() == 100 * weights[..theme].sum()

    percent = 100 * parts[theme] / whole
    parts[theme] = 100 * parts[theme] - percent * whole
    percents[theme] = u8(percent)
    spare -= percent
  }

  // The spare points go to the themes that lost the most, and then to the earlier.
  if spare == 0 { return }
  spec floors = percents
  proof spare_points_are_all_given(parts, whole, spare)
  for theme, lost in parts {
    invariant percents.sum() == floors.sum() + ranked_within(parts, theme, 0, spare)

    if lost == 0 { continue }
    var ahead = 0
    for other, other_lost in parts {
      invariant ahead == ahead_of(parts, theme, other)

      ahead += Int((other_lost > lost) | ((other_lost == lost) & (other < theme)))
    }

    percents[theme] += u8(ahead < spare)
  }
}

// Takes percents that were stored by `round_into`.
pub fn from_percents(stored: [u8]) -> Shares {
  proved require stored.sum() == 100
  claim never panics
  claim result.percents == stored.map(percent => Int(percent))

  Shares { percents: stored.map(percent => Int(percent)) }
}

// One book's percents, in a table that has a row for each book.
pub spec fn row_of(percents: [u8], place: Int, theme_count: Int) -> [u8] {
  (start, end) = (place * theme_count, (place + 1) * theme_count)
  if 0 <= start <= end <= percents.size { percents[start..end] } else { [] }
}

pub spec fn rows_total_100(percents: [u8], book_count: Int, theme_count: Int) -> Bool {
  percents.size == book_count * theme_count
    and every place in 0..book_count { row_of(percents, place, theme_count).sum() == 100 }
}
