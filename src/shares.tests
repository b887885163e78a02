fn percents(weights: [Int]) -> List<Int>? { Shares.of(weights)?.percents }

test percents {
  [7]                                => [100]
  [1, 1, 1]                          => [34, 33, 33]
  [0, 2, 1]                          => [0, 67, 33]
  [1, 1000]                          => [0, 100]
  [Int.max_value(), Int.max_value()] => [50, 50]
  []                                 => none
  [0, 0]                             => none
  [5, -1]                            => none
}

test "more than a hundred equal themes still total 100" {
  shares = Shares.of(List.filled(150, 1)) else panic("the weights are positive")
  expect shares.percents == List.filled(100, 1) + List.filled(50, 0)
}

test "floats of any size are shared out alike" {
  scale = each(5e-324, 1e-20, 1.0, 1e307)
  expect from_floats([3.0 * scale, 0.0, scale])?.percents == [75, 0, 25]
  expect from_floats([0.0, 0.0]) is none
}

test "round_into gives the percents that from_floats does, ties and all" (
  drawn: List<u16>,
  levels: u16,
  copies: u8,
) {
  some_weights =
    drawn.map(weight => F64(Int(weight) % (Int(levels) + 1)).powi(3) / 7.0) + [1.0 / 7.0]
  weights = some_weights.repeat(1 + copies / some_weights.size)
  var scratch = List.filled(weights.size, 0), percents = List.filled(weights.size, u8(0))
  round_into(weights, edit scratch, edit percents)
  expect from_percents(percents) == from_floats(weights)
}
