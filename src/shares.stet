// Rounds a mixture of themes to whole percents.

type Points = Decimal(0)

// A mixture, with a whole percent for each theme.
pub type Shares { pub readonly percents: List<Int> }
  claim every percent in @percents { percent >= 0 }
  claim @percents.sum() == 100

pub Shares is Equal

pub Shares is Shown {
  fn text(self) -> Text { "{@percents}" }
}

// Shares out 100 in proportion to the weights, one for each theme. Returns none if a weight is
// negative, or if none is positive.
pub fn Shares.of(weights: [Int]) -> Shares? {
  spec whole = weights.sum()

  claim (result is not none) == (weights.all(weight => weight >= 0) and whole > 0)
  claim if result is some(shares) { shares.percents.size == weights.size }

  // Each share is less than one point from its exact value, so a weight of 0 gets nothing.
  claim if result is some(shares) {
    every at, weight in weights { -whole < shares.percents[at] * whole - 100 * weight < whole }
  }

  points = try Points.units(100).split_by_weights(weights)
  Shares { percents: points.map(share => share.units) }
}

// The largest weight becomes this integer, which keeps more digits than an F32 has.
const full_scale = 1e9

// Does the same for finite floats.
pub fn from_floats(weights: [F64]) -> Shares? {
  require weights.all(weight => weight.is_finite() and weight >= 0.0)

  claim if result is some(shares) { shares.percents.size == weights.size }

  largest = try weights.max()
  if largest == 0.0 { return none }
  Shares.of(weights.map(weight => {
    (weight / largest * full_scale).round().to_int() else panic("it's at most full_scale")
  }))
}
