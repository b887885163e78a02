import moods { Moods, Options, Problem, Profile, Request, Shares, Tally }
import random
import /src/factoring { factorize }
import /src/plain
import /src/tally { count }
import /src/weighting { weigh }
import ./helpers { numbered, titles, vote }

// One of the two tax books shares the tag "library" with two cozy books.
fn shelf_with_tax_books() -> Tally {
  var tally = Tally()
  vote(edit tally, numbered("Cozy", 20, first: 1), ["cozy", "tea"])
  vote(edit tally, numbered("Gloom", 15, first: 1), ["gloom", "grief"])
  vote(edit tally, ["Wills", "Tax Guide"], ["tax", "law"], 9)
  vote(edit tally, ["Cozy 1", "Cozy 2", "Tax Guide"], ["library"])
  tally
}

test "a book that the themes don't fit has no profile" {
  found = Moods.find(shelf_with_tax_books(), Options { themes: 2 })
  book = each("Wills", "Tax Guide")
  expect found.shares(book) is none
  expect found.profiles().size == 35 and not titles(found.profiles()).has(book)
  expect found.themes(book_count: 99).all(theme => not titles(theme.books).has(book))

  cozy = Shares.of([100, 0]) else panic("a weight is positive")
  expect not titles(found.nearest(cozy, 99)).has(book)
  expect titles(found.browse(Request { like: "Cozy 9", count: 3 }))
    == ["Cozy 1", "Cozy 2", "Cozy 10"]

  expect found.describe(book) fails :no_profile(book)
  expect found.suggest_tags(book) fails :no_profile(book)
  expect found.browse(Request { like: book }) fails :no_profile(book)
}

// "Tax Guide" does have a tag that belongs to a theme.
test "the refusal is true of a book that the themes fit only a little" {
  expect "{Problem.no_profile("Tax Guide")}"
    == "the themes account for too little of the book \"Tax Guide\" to give it a profile"
}

test "the same books have profiles once a theme fits them" {
  found = Moods.find(shelf_with_tax_books(), Options { themes: 3 })
  expect found.profiles().size == 37 and found.describe("Wills") == "100% law & tax"
}

test "the bar can be lowered or raised, and the themes stay the same" {
  tally = shelf_with_tax_books()
  themes = Moods.find(tally, Options { themes: 2 }).themes(99, 0)
  expect themes.map(theme => theme.name) == ["cozy & tea", "gloom & grief"]

  low = Moods.find(tally, Options { themes: 2, min_fit: 0.0 })
  expect low.describe("Tax Guide") == "100% cozy & tea" and low.themes(99, 0) == themes

  high = Moods.find(tally, Options { themes: 2, min_fit: 0.2 })
  expect high.shares("Cozy 1") is none and high.shares("Cozy 2") is none
  expect high.profiles().size == 33 and high.themes(99, 0) == themes
}

test "a bar of 1 keeps the books that fit exactly" {
  found = Moods.find(shelf_with_tax_books(), Options { themes: 2, min_fit: 1.0, seed: each(0..4) })
  expect found.profiles().size == 15 and found.describe("Gloom 1") == "100% gloom & grief"
}

test "the themes are still there if no book reaches the bar" {
  found = Moods.find(shelf_with_tax_books(), Options { themes: 1, min_fit: 1.0 })
  expect found.profiles().is_empty()
  expect found.themes().map(theme => (theme.name, theme.books.size)) == [("cozy & tea", 0)]
  expect found.nearest(found.blend([("cozy", 1)])).is_empty()
  expect found.browse(Request { like: "Cozy 9" }) fails :no_profile("Cozy 9")
}

test "books that are under the bar still count toward a theme's place" {
  var tally = Tally()
  vote(edit tally, numbered("Cozy", 20), ["cozy"])
  vote(edit tally, numbered("Gloom", 30), ["gloom"])
  for series in numbered("series", 20) { vote(edit tally, numbered(series, 2), ["cozy", series]) }

  (options, cozy_count) =
    each((Options { themes: 2 }, 60), (Options { themes: 2, min_fit: 0.5 }, 20))
  themes = Moods.find(tally, options).themes(1, 99)
  expect themes.map(theme => (theme.tags[0].tag, theme.books.size))
    == [("cozy", cozy_count), ("gloom", 30)]
}

// Each book has one subject's tags, and perhaps a stray one. Later subjects have fewer books.
fn drawn_shelf(edit rng: random.Rng) -> Tally {
  var tally = Tally()
  for subject in 0..4 {
    for book in 0..rng.between(2, 2 + 12 / (1 + subject)) {
      title = "book {subject} {book}"
      for tag in 0..2 {
        vote(edit tally, [title], ["{subject}.{tag}"], rng.between(1, 9))
      }

      if rng.chance(0.3) { tally.add("ann", title, "{rng.below(5)}.{rng.below(3)}") }
    }
  }

  tally
}

// Works out each book's fit from the definition, by multiplying out the factors.
fn plain_fits(tally: Tally, options: Options) -> Map<Text, F64> {
  counts = count(tally, options.min_books)
  table = weigh(counts.members)
  found = factorize(table, options)
  (books, tags) = (plain.of_factor(found.books), plain.of_factor(found.tags))
  var fits = Map<Text, F64>()
  for row, values in plain.of_sparse(table) {
    left = plain.squared_error([books[row]], [values], tags)
    fits[counts.books[row]] = 1.0 - left / values.sum(value => value * value)
  }

  fits
}

test "a book has a profile just if its fit reaches the bar" (seed: u32) {
  var rng = random.new(seed)
  tally = drawn_shelf(edit rng)
  options = Options { themes: rng.between(1, 4), seed, max_rounds: each(1, 200) }
  fits = plain_fits(tally, options)
  for min_fit in [0.005, 0.005 + 0.99 * rng.float()] {
    found = Moods.find(tally, Options { ..options, min_fit })
    for book, fit in fits { expect (found.shares(book) is not none) == (fit >= min_fit) }
  }
}

test "the bar changes no theme, and no other book's shares" (seed: u32) {
  var rng = random.new(seed)
  tally = drawn_shelf(edit rng)
  options = Options { themes: rng.between(1, 4), seed, min_fit: 0.0 }
  without_bar = Moods.find(tally, options)
  found = Moods.find(tally, Options { ..options, min_fit: rng.float() })
  expect found.themes(99, 0) == without_bar.themes(99, 0) and found.fit == without_bar.fit
  expect found.profiles()
    == without_bar.profiles().filter(profile => found.shares(profile.book) is not none)
}
