// Plainly separate genres each get a theme before anything else does.

import moods { Moods, Options, Tally }
import random
import ./helpers { vote }

const genres: List<Text> = [
  "cozy", "gloom", "adventure", "mystery", "romance", "horror", "space", "history",
]

// Each book has its genre's tag and, if there are any, one of its subgenres'.
fn add_genre(edit tally: Tally, genre: Str, books: Int, subgenres: Int = 0, others: [Text] = []) {
  for book in 0..books {
    title = "{genre} book {book}"
    vote(edit tally, [title], [genre])
    if subgenres > 0 { vote(edit tally, [title], ["{genre} {book % subgenres}"]) }
    vote(edit tally, [title], others)
  }
}

fn add_series(edit tally: Tally, count: Int, others: [Text] = []) {
  for series in 0..count { add_genre(edit tally, "series {series}", 2, others: others) }
}

// Expects one theme to be led by each genre's tags, and `books` books to have profiles.
fn expect_each_genre(tally: Tally, expected: [Text], books: Int, seed: Int) {
  found = Moods.find(tally, Options { themes: expected.size, seed })
  expect found.themes(1, 0).map(theme => copy theme.tags[0].tag.cut(' ').0).sorted()
    == expected.sorted()
  expect found.profiles().count(profile => not profile.book.starts_with("series")) == books
}

test "no two-book series takes a genre's theme" {
  set_time_limit(120s)
  (genre_count, series) = each((2, 100), (8, 200))
  var tally = Tally()
  for genre in genres[..genre_count] { add_genre(edit tally, genre, 100) }
  add_series(edit tally, series)
  for seed in 0..100 {
    expect_each_genre(tally, genres[..genre_count], 100 * genre_count, seed)
  }
}

test "no genre has two themes while another has none" {
  set_time_limit(120s)
  var tally = Tally()
  for genre in genres { add_genre(edit tally, genre, 100, subgenres: 5) }
  for seed in 0..100 { expect_each_genre(tally, genres, 800, seed) }
}

test "separate genres each get a theme, whatever small things there are beside them" (seed: u32) {
  var rng = random.new(seed), tally = Tally(), books = 0
  others: List<Text> = if rng.chance(0.5) { ["to read"] } else { [] }
  drawn = genres[..rng.between(4, 8)]
  for genre in drawn {
    size = rng.between(20, 40)
    add_genre(edit tally, genre, size, rng.below(6), others)
    books += size
  }

  add_series(edit tally, rng.below(1 << rng.below(10)), others)
  expect_each_genre(tally, drawn, books, seed)
}
