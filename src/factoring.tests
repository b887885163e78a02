import /communities/even { Shape }
import ./model { Moods }
import ./plain
import ./tally { Tally }
import ./weighting { weigh }

const shape = Shape { books: 60, themes: 4, tags_per_theme: 8, taggings_per_book: 30 }

fn made_up_counts(seed: Int) -> Sparse<u32> {
  var tags = Tally()
  even.tag_books(shape, seed, (member, book, tag) => { tags.add(member, book, tag) })
  tally.count(tags, 2).members
}

fn expect_one_scale(factor: plain.Matrix) {
  squares = List.filled_by(factor[0].size, theme => factor.sum(row => row[theme] * row[theme]))
  expect squares.all(square => square == 0.0 or squares.all(other => other <= 16.1 * square))
}

// Checks each update of the real searches, which take the books and the tags in turn.
fn expect_plain_search(members: Sparse<u32>, options: Options) -> ignorable Fit {
  table = weigh(members)
  tables = [plain.of_sparse(table), plain.of_sparse(table.transposed())]
  var before = plain.Matrix(), updates = 0
  found = factorize(table, options, (stage, target, fixed) => match stage {
    :before_update => {
      expect_one_scale(plain.of_factor(fixed))
      before = plain.of_factor(target)
    }
    :after_update => {
      expected = plain.updated(before, tables[updates % 2], plain.of_factor(fixed))
      plain.expect_close(plain.of_factor(target), expected, before)
      updates += 1
    }
  })

  expect updates >= 2 * (found.fit.rounds + options.tries - 1)
  found.fit
}

test "each update of a search matches the plain version" (seed: u32) {
  expect_plain_search(made_up_counts(seed), Options { themes: 6, seed, tries: 1, max_rounds: 8 })
}

fn two_theme_tally() -> Tally {
  var tags = Tally()
  for tag in ["gloom", "cozy", "tea"] { tags.add("ann", "Bittersweet", tag) }
  for tag in ["cozy", "tea"] { tags.add("ann", "Teapot", tag) }
  tags.add("ann", "Winter", "gloom")
  tags
}

fn two_theme_counts() -> Sparse<u32> { tally.count(two_theme_tally(), 2).members }

test "each update of Moods.find matches when two themes leave nothing for a third" {
  options = Options { themes: 3, seed: each(0..8) }
  fit = expect_plain_search(two_theme_counts(), options)
  expect Moods.find(two_theme_tally(), options).fit == fit
}

// On the shelf above it's the books' weights that drift apart, and here it's the tags'.
test "each update matches when a spare theme's tags dwindle" {
  var tags = Tally()
  tags.add("ann", "Cranford", "cozy")
  for tag in ["cozy", "gloom", "sea", "tea"] { tags.add("ann", "Everything", tag) }
  tags.add("ann", "Kidnapped", "sea")
  for tag in ["gloom", "sea", "tea"] { tags.add("ann", "Wreck", tag) }
  expect_plain_search(tally.count(tags, 2).members, Options {})
}

// Few such shelves leave a theme with nothing to do, so each run tries many.
test "each update matches on small shelves, with up to a theme for each tag" (seed: u32) {
  var rng = random.new(seed)
  for _ in 0..20 {
    var tags = Tally()
    tag_count = rng.between(2, 5)
    for book in 0..rng.between(3, 8) {
      for _ in 0..rng.between(1, 4) {
        tags.add("member {rng.below(3)}", "book {book}", "tag {rng.below(tag_count)}")
      }
    }

    members = tally.count(tags, 1).members
    themes = rng.between(1, tag_count)
    expect_plain_search(members, Options { themes, seed, tries: 1, max_rounds: 8, min_gain: 0.0 })
  }
}

// Each genre has a number of books and their tags. Every book also has "to read".
fn genre_counts(genres: [(Int, Text)]) -> Sparse<u32> {
  var tags = Tally()
  for genre, (books, words) in genres {
    for book in 1..=books {
      for tag in "{words} to-read".words() { tags.add("ann", "genre {genre} book {book}", tag) }
    }
  }

  tally.count(tags, 2).members
}

test "each update matches for two genres of a hundred books beside three tiny ones" {
  set_time_limit(120s)
  members =
    genre_counts([(100, "horror"), (2, "romance"), (3, "space"), (100, "cozy space"), (2, "cozy")])
  for seed in 0..100 { expect_plain_search(members, Options { themes: 3, seed }) }
}

test "each update matches when themes on different scales have nearly the same books" {
  var tags = Tally()
  for genre, members in [9, 9, 6] {
    for book in 0..100 {
      title = "genre {genre} book {book}"
      for member in 0..members { tags.add("member {member}", title, "tea") }
      if genre == 1 { tags.add("ann", title, "cozy") }
      tags.add("ann", title, "to read")
    }
  }

  expect_plain_search(tally.count(tags, 2).members, Options { themes: 3, seed: 4921 })
}

// A few large genres have one tag or two, and each tag also has a tiny genre of its own.
test "each update matches for any genres of very uneven sizes" (seed: u32) {
  var rng = random.new(seed)
  for _ in 0..5 {
    large = List.filled_by(rng.between(1, 3), _ => {
      (rng.between(50, 300), "{rng.below(4)} {rng.below(4)}")
    })

    tiny = List.filled_by(5, tag => (rng.between(2, 3), "{tag}"))
    options = Options { themes: large.size + rng.below(3), seed }
    expect_plain_search(genre_counts(large + tiny), options)
  }
}

test "a search ends with its themes on one scale, even a theme that had nothing to do" {
  found = factorize(weigh(two_theme_counts()), Options {
    seed: each(0..8),
    tries: 1,
    max_rounds: each(1..4),
  })

  expect_one_scale(plain.of_factor(found.books))
}

test "the fit that's reported is the real one" (seed: u32) {
  table = weigh(made_up_counts(seed))
  found = factorize(table, Options { themes: 4, seed })
  (books, tags) = (plain.of_factor(found.books), plain.of_factor(found.tags))
  left = plain.squared_error(books, plain.of_sparse(table), tags) / F64(shape.books)
  expect found.fit.explained.is_near(1.0 - left, 1e-4)
}

test "a search says whether it settled, and more tries never fit worse" {
  table = weigh(made_up_counts(1))
  cut_short = factorize(table, Options { max_rounds: 2, tries: 1 }).fit
  expect cut_short.rounds == 2 and not cut_short.has_settled

  once = factorize(table, Options { tries: 1 }).fit
  expect once.has_settled and once.explained > cut_short.explained
  expect factorize(table, Options { tries: 4 }).fit.explained >= once.explained
}

test "the first guess picks the books that comparing them all would" (seed: u32) {
  table = weigh(made_up_counts(seed))
  var rng = random.new(seed)
  var plain_rng = random.new(seed)
  var needs = List.filled(shape.books, 1.0)
  guess = first_guess(table, table.transposed(), 6, edit rng)
  dense = plain.of_sparse(table)
  for theme in 0..6 {
    tag_needs = List.filled_by(table.column_count, tag => {
      List.filled_by(shape.books, book => dense[book][tag] * needs[book]).sum()
    })

    neediest = tag_needs.find_max_by(need => need) else panic("there are tags")
    books = List.filled_by(shape.books, book => book).filter(book => dense[book][neediest] > 0.0)
    picked = books[plain_rng.weighted(books.map(book => needs[book])) else panic("they differ")]
    expect guess.row(theme) == table.row(picked)
    for book, edit need in needs {
      var likeness = F32(0)
      for tag, value in dense[book] { likeness += F32(value) * F32(dense[picked][tag]) }
      need = min(need, (1.0 - F64(likeness)) / (1.0 + F64(likeness) / 0.05))
      if likeness > 0.9999 { need = 0.0 }
    }
  }
}
