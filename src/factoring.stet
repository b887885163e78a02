// Factors a table by updating its books and its tags in turn.

import random
import ./factor { Factor }
import ./sparse { Sparse }
import ./update { update }

pub data Options {
  // The most themes to find. There are fewer if the tags don't support so many.
  themes: Int where it >= 1 = 8,
  // A tag is left out unless it's on this many books, since a tag on one book links it to nothing.
  min_books: Int = 2,
  // A search can get stuck with two themes merged, so the best of this many is kept.
  tries: Int where it >= 1 = 3,
  // A round updates every book and then every tag.
  max_rounds: Int where it >= 1 = 200,
  // A search ends when a round improves the fit by no more than this fraction.
  min_gain: F64 where it >= 0.0 = 1e-5,
  // The same seed and tags always give the same themes.
  seed: Int = 0,
}

// How the best search went.
pub data Fit {
  rounds: Int,
  // It's false if the search was still improving when it reached `max_rounds`.
  has_settled: Bool,
  // The fraction of the weighted table's sum of squares that the themes account for, from 0 to 1.
  explained: F64,
}

// The table is roughly `books` times the transpose of `tags`.
pub data Factoring { books: Factor, tags: Factor, fit: Fit }

// The table's rows must have a length of 1.
pub fn factorize(by_book: Sparse<F32>, options: Options) -> Factoring {
  require by_book.row_count() >= 1, by_book.column_count >= 1

  by_tag = by_book.transposed()
  var rng = random.new(options.seed)
  var best = search(by_book, by_tag, options, edit rng)
  for _ in 1..options.tries {
    found = search(by_book, by_tag, options, edit rng)
    if found.fit.explained > best.fit.explained { best = found }
  }

  best
}

fn search(
  by_book: Sparse<F32>,
  by_tag: Sparse<F32>,
  options: Options,
  edit rng: random.Rng,
) -> Factoring {
  theme_count = min(options.themes, min(by_book.row_count(), by_tag.row_count()))
  var books = Factor.zeros(by_book.row_count(), theme_count)
  var tags = first_guess(by_book, theme_count, edit rng)

  // The books start at zero and explain nothing, so the gains add up to all that's explained.
  var explained = 0.0, rounds = 0, has_settled = false
  while rounds < options.max_rounds and not has_settled {
    gain = update(edit books, by_book, tags) + update(edit tags, by_tag, books)
    explained += gain
    has_settled = gain <= options.min_gain * explained
    rounds += 1
  }

  fit = Fit { rounds, has_settled, explained: explained / F64(by_book.row_count()) }
  Factoring { books, tags, fit }
}

// Books this alike differ only by rounding, and mustn't start two themes.
const same_book: F32 = 0.9999

// Starts each theme as the tags of one book. As in k-means++, a book is likelier to be picked the
// less it's like those picked so far.
fn first_guess(by_book: Sparse<F32>, theme_count: Size, edit rng: random.Rng) -> Factor {
  var tags = Factor.zeros(by_book.column_count, theme_count)
  var distances = List.filled(by_book.row_count(), 1.0)
  for theme in 0..theme_count {
    picked = rng.weighted(distances) else break
    var values = List.filled(by_book.column_count, F32(0))
    for cell in by_book.row(picked) {
      tags.at(cell.column, theme) = cell.value
      values[cell.column] = cell.value
    }

    for book, edit distance in distances {
      var likeness = F32(0)
      for cell in by_book.row(book) { likeness += cell.value * values[cell.column] }
      distance = if likeness > same_book { 0.0 } else { min(distance, 1.0 - F64(likeness)) }
    }
  }

  tags
}
