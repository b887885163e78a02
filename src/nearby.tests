import random

// Tests every book, and sorts them all.
fn plain_nearest(
  books: [List<u8>],
  target: [Int],
  conditions: [Condition],
  count: Size,
) -> List<Int> {
  themes = List.filled_by(target.size, theme => theme)
  var ranked = List<(Int, Int)>()
  for place, book in books {
    if conditions.all(
      each => themes.sum(theme => each.weights[theme] * book[theme]) >= each.least
    ) {
      ranked.push((themes.sum(theme => (100 * Int(book[theme]) - target[theme]).pow(2)), place))
    }
  }

  ranked.sorted().first_items(count).map(entry => entry.1)
}

// Large steps make many books the same.
fn any_percents(edit rng: random.Rng, themes: Size, step: u8) -> List<u8> {
  var percents = List.filled(themes, u8(0))
  for _ in 0..100 / step { percents[min(rng.below(themes), rng.below(themes))] += step }
  percents
}

const steps: [u8; 4] = [1, 10, 50, 100]

fn expect_plain_answers(seed: Int, themes: Size, size: Size, most_conditions: Int, heaviness: Int) {
  var rng = random.new(seed)
  step = steps[rng.below(4)]
  books = List.filled_by(size, _ => any_percents(edit rng, themes, step))
  indexed = Tree(books.flatten(), size, themes)

  scale = [0, 50, 100, 100, 137, 1_000_000][rng.below(6)]
  target = any_percents(edit rng, themes, steps[rng.below(4)]).map(percent => scale * percent)
  conditions = List.filled_by(rng.below(most_conditions + 1), _ => {
    sign = heaviness * (1 - 2 * rng.below(2))
    weights = any_percents(edit rng, themes, step).map(percent => sign * percent)
    Condition { weights, least: sign * 500 * rng.below(11) }
  })

  all = plain_nearest(books, target, conditions, size)
  for count in [0, 1, 5, size + 1] {
    expect nearest(indexed, target, conditions, count) == all.first_items(count)
  }
}

test "the nearest books are the plain version's, ties and all" (seed: u32) {
  var rng = random.new(seed)
  themes = if rng.chance(0.5) { rng.between(1, 9) } else { rng.between(10, 32) }
  size = [0, 1, 16, 17, 64, 65, 300, 1200][rng.below(8)]
  expect_plain_answers(rng.below(1 << 32), themes, size, 2, 1)
}

test "the nearest books are the plain version's where scores are too large to be exact" {
  expect_plain_answers(each(0..4), 400, 100, 1, 1)
}

test "conditions are met even if they're too heavy to test in vectors" {
  expect_plain_answers(each(0..12), 4, 100, 2, each(100_000, 1 << 40))
}
