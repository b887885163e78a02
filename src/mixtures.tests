import random

// Weighs every tag, and sorts them all.
fn plain_heaviest(
  themes: [List<F64>],
  percents: [u8],
  excluded: [u32],
  count: Size,
) -> List<Entry<F64>> {
  var entries = List.filled_by(themes[0].size, place => Entry { score: 0.0, place })
  for theme, percent in percents {
    for tag, weight in themes[theme] { entries[tag].score += F64(percent) / 100.0 * weight }
  }

  var belonging = Set<Int>()
  for theme, weights in themes {
    if percents[theme] == 0 { continue }
    for tag, weight in weights {
      is_main_tag = weights.all(other => weight >= 0.01 * other)
      is_main_theme = themes.all(other => weight >= 0.01 * other[tag])
      if weight > 0.0 and (is_main_tag or is_main_theme) { belonging.add(tag) }
    }
  }

  for tag in excluded { entries[tag].score = 0.0 }
  sorted = entries
    .filter(entry => entry.score > 0.0 and belonging.has(entry.place))
    .sorted_by(entry => -entry.score)
  copy sorted.first_items(count)
}

test "the heaviest tags are the plain version's, ties and all" (seed: u32, tags: u8, count: u8) {
  var rng = random.new(seed)
  levels = rng.between(1, 50)
  themes = List.filled_by(rng.between(1, 6), _ => {
    List.filled_by(tags, _ => if rng.chance(0.2) { 0.0 } else { 0.7.powi(1 + rng.below(levels)) })
  })

  var percents = List.filled(themes.size, u8(0))
  for _ in 0..10 { percents[rng.below(themes.size)] += 10 }
  excluded = List.filled_by(tags, tag => u32(tag)).filter(_ => rng.chance(0.3))

  mixtures = Mixtures(tags, themes.size, (tag, theme) => themes[theme][tag])
  for most in [0, 1, 5, count] {
    expect mixtures.heaviest(percents, excluded, most)
      == plain_heaviest(themes, percents, excluded, most)
  }

  leaders = themes.map(weights => weights.max() else 0.0)
  for tag in 0..tags {
    weights = themes.map(theme => theme[tag])
    fractions = List.filled_by(themes.size, theme => {
      if weights[theme] == 0.0 { 0.0 } else { weights[theme] / leaders[theme] }
    })

    expect mixtures.proportions_of(tag)
      == if fractions.all(each => each < 0.5) { weights } else { fractions }
  }
}
