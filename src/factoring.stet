// Factors a table by updating its books and its tags in turn.

import parallel
import random
import ./factor { Factor }
import ./multiplying { Plan }
import ./sparse { Sparse }
import ./update { Updater, are_weights, is_weight }

pub data Options {
  // The most themes to find. There are fewer if the tags don't support so many.
  themes: Int where it >= 1 = 8,
  // A tag is left out unless it's on this many books, since a tag on one book links it to nothing.
  min_books: Int = 2,
  // A search can get stuck with two themes merged, so the best of this many is kept.
  tries: Int where it >= 1 = 3,
  // A round updates every book and then every tag.
  max_rounds: Int where it >= 1 = 200,
  // A search ends when a round improves the fit by no more than this fraction.
  min_gain: F64 where it >= 0.0 = 1e-5,
  // The same seed and tags always give the same themes.
  seed: Int = 0,
  // A book has no profile if the themes account for less than this fraction of its own row's sum of
  // squares. It has no effect on the themes.
  min_fit: F64 where 0.0 <= it <= 1.0 = 0.005,
}

// How the best search went.
pub data Fit {
  rounds: Int,
  // It's false if the search was still improving when it reached `max_rounds`.
  has_settled: Bool,
  // The fraction of the weighted table's sum of squares that the themes account for, from 0 to 1,
  // give or take rounding.
  explained: F64,
}

// The table is roughly `books` times the transpose of `tags`.
pub data Factoring { books: Factor, tags: Factor, fit: Fit }

spec fn Factoring.has_weights(self) -> Bool {
  are_weights(@books.blocks) and are_weights(@tags.blocks)
}

spec fn has_weights(table: Sparse<F32>) -> Bool {
  every cell in table.cells { is_weight(cell.value) }
}

pub type Stage = before_update | after_update

pub fn unwatched(_stage: Stage, _target: Factor, _fixed: Factor) {}

// The table's rows must have a length of 1. `watch` is shown each update's target and fixed factor,
// so that tests can check the real searches.
pub fn factorize(
  table: Sparse<F32>,
  options: Options,
  watch: fn(Stage, Factor, Factor) = unwatched,
) -> Factoring {
  require table.row_count() >= 1, table.column_count >= 1

  // If the table's numbers are finite and not negative, so are those of both factors.
  claim if has_weights(table) { result.has_weights() }

  theme_count = min(options.themes, min(table.row_count(), table.column_count))
  (by_book, by_tag, guesses) = prepare(table, theme_count, options)
  var best = search(by_book, by_tag, guessed_tags(guesses[0], theme_count), options, watch)
  for guess in guesses[1..] {
    found = search(by_book, by_tag, guessed_tags(guess, theme_count), options, watch)
    if found.fit.explained > best.fit.explained { best = found }
  }

  best
}

// Returns the plans to multiply by book and by tag, and each try's first guess.
fn prepare(
  table: Sparse<F32>,
  theme_count: Size,
  options: Options,
) -> (Plan, Plan, List<Sparse<F32>>) {
  claim if has_weights(table) {
    every guess in result.2 { has_weights(guess) }
  }

  ((by_book, guesses), by_tag) = parallel.both_complete(
    () => {
      transposed = table.transposed()
      parallel.both_complete(
        () => Plan(transposed),
        () => first_guesses(table, transposed, theme_count, options),
      )
    },
    () => Plan(table),
  )

  (by_book, by_tag, guesses)
}

fn first_guesses(
  by_book: Sparse<F32>,
  by_tag: Sparse<F32>,
  theme_count: Size,
  options: Options,
) -> List<Sparse<F32>> {
  claim if has_weights(by_book) {
    every guess in result { has_weights(guess) }
  }

  var rng = random.new(options.seed), guesses = List<Sparse<F32>>()
  for _ in 0..options.tries {
    guesses.push(first_guess(by_book, by_tag, theme_count, edit rng))
  }

  guesses
}

fn guessed_tags(guess: Sparse<F32>, theme_count: Size) -> Factor {
  claim if has_weights(guess) { are_weights(result.blocks) }

  var tags = Factor.zeros(guess.column_count, theme_count)
  for theme in 0..guess.row_count() {
    invariant if has_weights(guess) { are_weights(tags.blocks) }

    for cell in guess.row(theme) { tags.at(cell.column, theme) = cell.value }
  }

  tags
}

fn search(
  by_book: Plan,
  by_tag: Plan,
  take tags: Factor,
  options: Options,
  watch: fn(Stage, Factor, Factor),
) -> Factoring {
  claim if are_weights(old tags.blocks) { result.has_weights() }

  var books = Factor.zeros(by_book.row_count, tags.theme_count), updater = Updater(tags)

  // The books start at zero and explain nothing, so the gains add up to all that's explained.
  var explained = 0.0, rounds = 0, has_settled = false
  while rounds < options.max_rounds and not has_settled {
    updater.balance(edit books, edit tags)
    watch(:before_update, books, tags)
    var gain = updater.update(edit books, by_book, tags)
    watch(:after_update, books, tags)

    updater.balance(edit tags, edit books)
    watch(:before_update, tags, books)
    gain += updater.update(edit tags, by_tag, books)
    watch(:after_update, tags, books)

    explained += gain
    has_settled = gain <= options.min_gain * explained
    rounds += 1
  }

  fit = Fit { rounds, has_settled, explained: explained / F64(by_book.row_count) }
  Factoring { books, tags, fit }
}

// Books this alike differ only by rounding, and mustn't start two themes.
const same_book: F32 = 0.9999

// Books of one genre may be only a little alike, so this much likeness halves a book's need.
const halving_likeness = 0.05

// Starts each theme as the tags of one book, drawn by need from those with the neediest tag. A book
// needs a theme less the more it's like one that's been picked. A theme can't move to a genre that
// shares no tag with it, so this is what gives each genre one.
fn first_guess(
  by_book: Sparse<F32>,
  by_tag: Sparse<F32>,
  theme_count: Size,
  edit rng: random.Rng,
) -> Sparse<F32> {
  claim if has_weights(by_book) { has_weights(result) }

  var guess = Sparse<F32>(by_book.column_count)
  var needs = List.filled(by_book.row_count(), 1.0)
  var tag_needs = List.filled(by_tag.row_count(), F64.infinity())
  var likenesses = List.filled(by_book.row_count(), F32(0))
  for _ in 0..theme_count {
    books = by_tag.row(neediest_tag(by_tag, needs, edit tag_needs) else break)
    drawn = rng.weighted(books.map(book => needs[book.column])) else panic("the tag has a need")
    picked = by_book.row(books[drawn].column)
    guess.push_row(picked)  // allow(slow-guard): it's one row for each theme
    likenesses.fill(0.0)
    for tag in picked {
      for book in by_tag.row(tag.column) { likenesses[book.column] += book.value * tag.value }
    }

    lower_needs(edit needs, likenesses)
  }

  guess
}

// A tag's need is the sum of its weight on each book times that book's need. Needs only fall, so
// `known` keeps each tag's last one, and most needn't be added up again.
fn neediest_tag(by_tag: Sparse<F32>, needs: [F64], edit known: [F64]) -> Int? {
  var neediest: Int? = none, most = 0.0
  for tag, edit need in known {
    if need <= most { continue }
    need = by_tag.row(tag).sum(book => F64(book.value) * needs[book.column])
    if need > most { (neediest, most) = (tag, need) }
  }

  neediest
}

simd fn lower_needs(edit needs: [F64], likenesses: [F32]) {
  require needs.size == likenesses.size

  for book in 0..needs.size {
    likeness = F64(likenesses[book])
    distance = if likeness > F64(same_book) { 0.0 } else { 1.0 - likeness }
    need = distance / (1.0 + likeness / halving_likeness)
    needs[book] = if need < needs[book] { need } else { needs[book] }
  }
}
