import /bench/community { Shape }
import ./plain
import ./tally { Tally }
import ./weighting { weigh }

const shape = Shape { books: 60, themes: 4, tags_per_theme: 8, taggings_per_book: 30 }

fn made_up_counts(seed: Int) -> Sparse<u32> {
  var tags = Tally()
  community.tag_books(shape, seed, (member, book, tag) => { tags.add(member, book, tag) })
  tally.count(tags, 2).members
}

fn expect_plain_search(members: Sparse<u32>, themes: Size, seed: Int) {
  by_book = weigh(members)
  by_tag = by_book.transposed()
  var rng = random.new(seed)
  var tags = guessed_tags(first_guess(by_book, by_tag, themes, edit rng), themes)
  var books = Factor.zeros(by_book.row_count(), themes)
  var updater = Updater(tags)
  for _ in 0..8 {
    expect_plain_update(edit updater, edit books, by_book, edit tags)
    expect_plain_update(edit updater, edit tags, by_tag, edit books)
  }
}

fn expect_plain_update(
  edit updater: Updater,
  edit target: Factor,
  table: Sparse<F32>,
  edit fixed: Factor,
) {
  updater.balance(edit target, edit fixed)
  before = plain.of_factor(target)
  _ = updater.update(edit target, Plan(table.transposed()), fixed)
  expected = plain.updated(before, plain.of_sparse(table), plain.of_factor(fixed))
  plain.expect_close(plain.of_factor(target), expected, before)
}

test "each update of a search matches the plain version" (seed: u32) {
  expect_plain_search(made_up_counts(seed), 6, seed)
}

fn two_theme_counts() -> Sparse<u32> {
  var tags = Tally()
  for tag in ["gloom", "cozy", "tea"] { tags.add("ann", "Bittersweet", tag) }
  for tag in ["cozy", "tea"] { tags.add("ann", "Teapot", tag) }
  tags.add("ann", "Winter", "gloom")
  tally.count(tags, 2).members
}

test "each update matches when two themes leave nothing for a third" {
  expect_plain_search(two_theme_counts(), 3, each(0..8))
}

// Few such shelves leave a theme with nothing to do, so each run tries many.
test "each update matches on small shelves, with up to a theme for each tag" (seed: u32) {
  var rng = random.new(seed)
  for _ in 0..20 {
    var tags = Tally()
    tag_count = rng.between(2, 5)
    for book in 0..rng.between(3, 8) {
      for _ in 0..rng.between(1, 4) {
        tags.add("member {rng.below(3)}", "book {book}", "tag {rng.below(tag_count)}")
      }
    }

    members = tally.count(tags, 1).members
    expect_plain_search(members, rng.between(1, tag_count), seed)
  }
}

test "a search ends with its themes on one scale, even a theme that had nothing to do" {
  found = factorize(weigh(two_theme_counts()), Options {
    seed: each(0..8),
    tries: 1,
    max_rounds: each(1..4),
  })

  books = plain.of_factor(found.books)
  squares =
    [0, 1, 2].map(theme => books.sum(row => row[theme] * row[theme])).filter(sum => sum > 0.0)
  expect squares.all(square => squares.all(other => square <= 1025.0 * other))
}

test "the fit that's reported is the real one" (seed: u32) {
  table = weigh(made_up_counts(seed))
  found = factorize(table, Options { themes: 4, seed })
  (books, tags) = (plain.of_factor(found.books), plain.of_factor(found.tags))
  left = plain.squared_error(books, plain.of_sparse(table), tags) / F64(shape.books)
  expect found.fit.explained.is_near(1.0 - left, 1e-4)
}

test "a search says whether it settled, and more tries never fit worse" {
  table = weigh(made_up_counts(1))
  cut_short = factorize(table, Options { max_rounds: 2, tries: 1 }).fit
  expect cut_short.rounds == 2 and not cut_short.has_settled

  once = factorize(table, Options { tries: 1 }).fit
  expect once.has_settled and once.explained > cut_short.explained
  expect factorize(table, Options { tries: 4 }).fit.explained >= once.explained
}

test "the first guess picks the books that comparing them all would" (seed: u32) {
  table = weigh(made_up_counts(seed))
  var rng = random.new(seed)
  var plain_rng = random.new(seed)
  var distances = List.filled(shape.books, 1.0)
  guess = first_guess(table, table.transposed(), 6, edit rng)
  dense = plain.of_sparse(table)
  for theme in 0..6 {
    picked = plain_rng.weighted(distances) else panic("the books differ")
    expect guess.row(theme) == table.row(picked)
    for book, edit distance in distances {
      var likeness = F32(0)
      for tag, value in dense[book] { likeness += F32(value) * F32(dense[picked][tag]) }
      distance = if likeness > 0.9999 { 0.0 } else { min(distance, 1.0 - F64(likeness)) }
    }
  }
}
