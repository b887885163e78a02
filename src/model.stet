// The themes that were found in a tally, and each book's shares of them.

part browsing, describing

import parallel
import ./factor { Factor }
import ./factoring { Factoring, Fit, Options }
import ./mixtures { Mixtures }
import ./nearby { Condition, Tree }
import ./shares { Shares, from_floats }
import ./shortlist { Entry, Shortlist }
import ./spelling { tidy }
import ./tally { Counts, Tally, count, is_spoiler }
import ./weighting { weigh }

pub type Problem = too_few_tags | no_profile(Text) | unknown_tag(Text) | empty_blend

pub Problem is Shown {
  fn text(self) -> Text {
    match self {
      :too_few_tags => "apart from spoilers, no tag is on as many books as min_books asks"
      :no_profile(book) => "the book \"{book}\" has no tags that belong to a theme"
      :unknown_tag(tag) => "no theme has the tag \"{tag}\""
      :empty_blend => "a blend needs at least one part of some tag"
    }
  }
}

pub data Profile { book: Text, shares: Shares }

type Book {
  profile: Profile,
  // How much tag weight the themes give this book. It's low if they hardly account for its tags.
  strength: F64,
  // The positions in `Moods.tags` of the tags that it has, in order.
  tags: List<u32>,
}

// It never changes, and holds nothing about members.
pub type Moods {
  // Every tag that was factored, in order. All tags that are shown come from here.
  pub readonly tags: List<Text>,
  pub readonly fit: Fit,
  // A theme's weights total 1.
  mixtures: Mixtures,
  names: List<Text>,
  // The most tagged books come first, so that they win ties.
  books: List<Book>,
  places: Map<Text, Int>,
  tree: Tree,
}

// Finds the themes, which are numbered from 0, largest first. Spoilers are taken out beforehand, so
// they can't even be guessed from which books are grouped together.
pub fn Moods.find(tally: Tally, options: Options = Options {}) -> Moods fails Problem {
  claim if succeeds {
    every tag in result.tags { not is_spoiler(tally, tag) }
  }

  counts = count(tally, options.min_books)
  if counts.books.is_empty() { fail :too_few_tags }

  found = factoring.factorize(weigh(counts.members), options)
  totals = column_totals(found.tags)
  themes = themes_in_use(found.books, totals)
  mixtures = Mixtures(counts.tags.size, themes.size, (tag, theme) => {
    F64(found.tags.at(tag, themes[theme])) / totals[themes[theme]]
  })

  names = List.filled_by(themes.size, theme => theme_name(counts.tags, mixtures, theme))
  books = profile_books(counts, found.books, totals, themes)
  var places = Map<Text, Int>()
  for place, book in books { places[book.profile.book] = place }
  percents = books.flat_map(book => book.profile.shares.percents.map(percent => u8(percent)))
  tree = Tree(percents, books.size, themes.size)
  Moods { tags: counts.tags, fit: found.fit, mixtures, names, books, places, tree }
}

pub fn Moods.theme_count(self) -> Size { @mixtures.theme_count }

// Returns none for a book that wasn't tagged, or whose tags belong to no theme.
pub fn Moods.shares(self, book: Str) -> Shares? { @books[try @places.get(book)].profile.shares }

// Returns every book that has shares, the most tagged first.
pub fn Moods.profiles(self) -> List<Profile> { @books.map(book => book.profile) }

fn Moods.book(self, book: Str) -> read Book fails Problem {
  place = @places.get(book) else fail :no_profile(book)
  @books[place]
}

fn column_totals(factor: Factor) -> List<F64> {
  var totals = List.filled(factor.theme_count, 0.0)
  for row in 0..factor.row_count {
    for theme, edit total in totals { total += F64(factor.at(row, theme)) }
  }

  totals
}

// A book's own tag weights total at least 1. Below this much, what the themes give it is just what
// the search hadn't yet rounded away, and scaling that up to 100 would invent a profile.
const least_strength = 1e-3

// Returns the tag weight that each theme gives a book. `totals` has the weight of each theme.
fn theme_weights(books: Factor, book: Int, totals: [F64]) -> List<F64> {
  List.filled_by(totals.size, theme => F64(books.at(book, theme)) * totals[theme])
}

// Lists the themes, largest first, without any that are a negligible part of every book.
fn themes_in_use(books: Factor, totals: [F64]) -> List<Size> {
  var sizes = List.filled(totals.size, 0.0)
  for book in 0..books.row_count {
    weights = theme_weights(books, book, totals)
    strength = weights.sum()
    if strength < least_strength { continue }
    largest = weights.max() else panic("there's at least one theme")
    for theme, weight in weights {
      if weight >= largest / 100.0 { sizes[theme] += weight / strength }
    }
  }

  themes = List.filled_by(totals.size, theme => Size(theme))
  themes.filter(theme => sizes[theme] > 0.0).sorted_by(theme => -sizes[theme])
}

fn profile_books(counts: Counts, books: Factor, totals: [F64], themes: [Size]) -> List<Book> {
  var rows = List.filled_by(counts.books.size, row => row)
  rows.sort_by_int(row => -counts.members.row(row).sum(cell => Int(cell.value)))
  var profiled = parallel.map(rows, row => {
    weights = theme_weights(books, row, totals)
    strength = weights.sum()
    if strength < least_strength { return none }
    shares = from_floats(themes.map(theme => weights[theme]))
      else panic("a book's largest theme is in use")
    profile = Profile { book: counts.books[row], shares }
    some(Book { profile, strength, tags: counts.members.row(row).map(cell => cell.column) })
  })

  var kept = List<Book>()
  for book in take profiled {
    if take book is some(found) { kept.push(found) }
  }

  kept
}
