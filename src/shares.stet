// Rounds a mixture of themes to whole percents.

type Points = Decimal(0)

// A mixture, with a whole percent for each theme.
pub type Shares { pub readonly percents: List<Int> }
  claim every percent in @percents { percent >= 0 }
  claim @percents.sum() == 100

pub Shares is Equal

pub Shares is Shown {
  fn text(self) -> Text { "{@percents}" }
}

// Shares out 100 in proportion to the weights, one for each theme. Returns none if a weight is
// negative, or if none is positive.
pub fn Shares.of(weights: [Int]) -> Shares? {
  spec whole = weights.sum()

  claim (result is not none) == (weights.all(weight => weight >= 0) and whole > 0)
  claim if result is some(shares) { shares.percents.size == weights.size }

  // Each share is less than one point from its exact value, so a weight of 0 gets nothing.
  claim if result is some(shares) {
    every at, weight in weights { -whole < shares.percents[at] * whole - 100 * weight < whole }
  }

  points = try Points.units(100).split_by_weights(weights)
  Shares { percents: points.map(share => share.units) }
}

// The largest weight becomes this integer, which keeps more digits than an F32 has.
const full_scale = 1e9

// Does the same for finite floats.
pub fn from_floats(weights: [F64]) -> Shares? {
  require weights.all(weight => weight.is_finite() and weight >= 0.0)

  claim if result is some(shares) { shares.percents.size == weights.size }

  largest = try weights.max()
  if largest == 0.0 { return none }
  Shares.of(weights.map(weight => {
    (weight / largest * full_scale).round().to_int() else panic("it's at most full_scale")
  }))
}

// Writes the percents that `from_floats` would give, for rounding many books. The largest weight
// must be positive. `scratch` is overwritten.
pub simd fn round_into(weights: [F64], edit scratch: [Int], edit percents: [u8]) {
  require scratch.size == weights.size, percents.size == weights.size

  var largest = 0.0, whole = 0, spare = 100
  for weight in weights {
    largest = if weight > largest { weight } else { largest }
  }

  for theme, weight in weights {
    scratch[theme] = (weight / largest * full_scale).round().to_int(0, 1_000_000_000)
      else panic("weights are finite, and not negative")
    whole += scratch[theme]
  }

  for theme, edit left in scratch {
    percent = 100 * left / whole
    left = 100 * left - percent * whole
    percents[theme] = u8(percent)
    spare -= percent
  }

  // The spare points go to the themes that lost the most, and then to the earlier.
  if spare == 0 { return }
  for theme, lost in scratch {
    if lost == 0 { continue }
    var ahead = 0
    for other, other_lost in scratch {
      ahead += Int((other_lost > lost) | ((other_lost == lost) & (other < theme)))
    }

    percents[theme] += u8(ahead < spare)
  }
}

pub fn totals_100(percents: [u8]) -> Bool { percents.sum(percent => Int(percent)) == 100 }

// Takes percents that were stored by `round_into`.
pub fn from_percents(stored: [u8]) -> Shares {
  percents = stored.map(percent => Int(percent))
  if percents.sum() != 100 { panic("stored percents total 100") }
  Shares { percents }
}
