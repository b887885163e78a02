// The themes that were found in a tally, and each book's shares of them.

part browsing, describing, proofs/browsing

import parallel
import ./conditions { Condition, meets_all, weighted }
import ./counting { is_tidy_row, members_in }
import ./factor { Factor, Lanes, lanes, prefetch_all }
import ./factoring { Factoring, Fit, Options }
import ./fitting { book_fits }
import ./groups { Groups }
import ./keys { Name }
import ./mixtures { Mixtures }
import ./names { Names, are_distinct }
import ./nearby { is_nearer }
import ./shares {
  Shares, from_floats, from_percents, is_rounding_of, round_into, row_of, rows_total_100,
}
import ./shortlist { Entry, Shortlist }
import ./sparse { Sparse }
import ./spelling { tidy }
import ./spoilers { Spoilers }
import ./tally {
  Counts, Tally, are_in_order, count, differ_only_in_labels, groups_of, is_shown_name, label_of,
  labels_are_not_counted, spoilers_of, voters,
}
import ./tree { Tree, is_table_of }
import ./weighting { weigh }

pub type Problem =
  | too_few_tags
  | no_profile(Text)
  | unknown_tag(Text)
  | empty_blend
  | wrong_share_count(shares: Size, themes: Size)

pub Problem is Shown {
  fn text(self) -> Text {
    match self {
      :too_few_tags =>
        "apart from spoilers and ignored tags, no tag is on as many books as min_books asks"
      :no_profile(book) =>
        "the themes account for too little of the book \"{book}\" to give it a profile"
      :unknown_tag(tag) => "no theme has the tag \"{tag}\""
      :empty_blend => "a blend needs at least one part of some tag"
      :wrong_share_count(shares, themes) => {
        counts = "{shares.with_noun("share")} and {themes.with_noun("theme")}"
        "there are {counts}, but a mixture needs a share for each theme"
      }
    }
  }
}

pub data Profile { book: Text, shares: Shares }

// The books that have profiles. The most tagged come first, so that they win ties.
type Shelf {
  titles: List<Text>,
  places: Names,
  // How much tag weight the themes give each book. It's low if they hardly account for its tags.
  strengths: List<F64>,
  // The positions in `Moods.tags` of the tags that each book has, in order.
  given: List<u32>,
  // Where each book's tags are in `given`.
  tag_ranges: List<(Size, Size)>,
}
  claim are_distinct(@titles) and @tag_ranges.size == @titles.size
  claim every (start, end) in @tag_ranges {
    start <= end <= @given.size and @given[start..end].is_sorted()
  }
  claim every title in @titles { @places.has(title) }
  claim every title: Text, place: u32 {
    if @places.gives(title, place) { @titles.get(place) == title }
  }

spec fn Shelf.has_tag(self, place: Int, tag: Int) -> Bool {
  (start, end) = @tag_ranges.get(place) else return false
  any at in start..end { @given[at] == tag }
}

// Shelves some rows of the table of books.
fn Shelf.new(
  rows: [u32],
  titles: [Text],
  strengths: [F64],
  take given: List<u32>,
  starts: [Size],
) -> Shelf {
  proved require are_distinct(titles) and rows.all_distinct(row => row)
  proved require starts.size == titles.size + 1 and every row in 0..titles.size {
    starts[row] <= starts[row + 1] <= given.size and given[starts[row]..starts[row + 1]].is_sorted()
  }

  claim result.titles.size == rows.size and result.given == old given
  claim every place, row in rows {
    titles.get(row) == result.titles[place]
      and result.tag_ranges[place] == (starts[row], starts[row + 1])
  }

  shelved = rows.map(row => titles[row])
  places = Names.of(shelved)
  Shelf {
    titles: shelved,
    places,
    strengths: rows.map(row => strengths[row]),
    given,
    tag_ranges: rows.map(row => (starts[row], starts[row + 1])),
  }
}

// It never changes, and holds nothing about members.
pub type Moods {
  // The name of every group that was factored, in order. All tags that are shown come from here.
  pub readonly tags: List<Text>,
  pub readonly fit: Fit,
  // The groups as they were when the themes were found.
  groups: Groups,
  // A theme's weights total 1.
  mixtures: Mixtures,
  theme_names: List<Text>,
  shelf: Shelf,
  // A row of shares for each book on the shelf.
  percents: List<u8>,
  tree: Tree,
}
  claim are_in_order(@tags)
  claim @theme_names.size == @mixtures.theme_count
  claim repeats_only(@theme_names, @tags)
  // Every profiled book's shares total exactly 100.
  claim rows_total_100(@percents, @shelf.titles.size, @mixtures.theme_count)
  claim is_table_of(@tree.table(), @percents, @mixtures.theme_count)
  claim @tree.table().rows.size == @shelf.titles.size == @tree.places().size
  claim every at, place in @tree.places() { place == at }

// Finds the themes, which are numbered from 0, largest first. Spoilers are taken out beforehand, so
// they can't even be guessed from which books are grouped together.
pub fn Moods.find(tally: Tally, options: Options = Options {}) -> Moods fails Problem {
  // Its tags are the names of groups that may be shown, and requests go by the same groups.
  claim if succeeds {
    identical(result.groups, groups_of(tally))
      and every tag in result.tags { is_shown_name(tally, spoilers_of(tally), tag) }
  }

  // A name is made of those tags, or is the label of one.
  claim if succeeds {
    every name in result.theme_names {
      is_name_from(name, result.tags) or is_label_from(tally, name, result.tags)
    }
  }

  // A name is one of those tags, or else it isn't a spoiler when it's read as one tag.
  claim if succeeds {
    every name in result.theme_names {
      result.tags.has(name) or not spoilers_of(tally).hides(tidy(name))
    }
  }

  // No book has a profile if its fit is under the bar.
  claim if succeeds {
    counts = count(tally, options.min_books)
    (_, measured) = factor_counts(counts.members, options)
    every book in result.shelf.titles {
      any row, title in counts.books {
        title == book and measured.get(row) is some(fit) and fit >= options.min_fit
      }
    }
  }

  // It knows each tag that a member has given to a profiled book.
  claim if succeeds {
    every book in result.shelf.titles {
      every tag in result.tags { voters(tally, book, tag) == 0 or result.has_tag(book, tag) }
    }
  }

  Counts { books: titles, tags, members } = take count(tally, options.min_books)
  if titles.is_empty() { fail :too_few_tags }

  by_taggings = most_tagged_first(members)
  given = members.cells.map(cell => cell.column)
  given_starts = copy members.starts
  spec table = members
  (found, fits) = factor_counts(members, options)
  totals = column_totals(found.tags)
  (themes, strengths) = themes_in_use(found.books, totals)
  mixtures = Mixtures(tags.size, themes.size, (tag, theme) => {
    F64(found.tags.at(tag, themes[theme])) / totals[themes[theme]]
  })

  theme_names = name_themes(tally, tags, mixtures)
  rows =
    by_taggings.filter(row => strengths[row] >= least_strength and fits[row] >= options.min_fit)
  ((percents, tree), shelf) = parallel.both_complete(
    () => {
      rounded = round_books(found.books, rows, totals, themes)
      grouped = Tree(rounded, rows.size, themes.size)
      (rounded, grouped)
    },
    () => Shelf(rows, titles, strengths, given, given_starts),
  )

  prove every place, book in shelf.titles {
    every column, tag in tags {
      voters(tally, book, tag) == 0 or shelf.has_tag(place, column)
    }
  } by {
    counted_tag_is_listed(table, rows[place], column)
  }

  groups = groups_of(tally)
  Moods { tags, fit: found.fit, groups, mixtures, theme_names, shelf, percents, tree }
}

// Labels change nothing in a result but the themes' names.
pub proof fn labels_change_only_names(tally: Tally, relabeled: Tally, options: Options) {
  require differ_only_in_labels(tally, relabeled)
  claim if Moods.find(tally, options) returns found {
    if Moods.find(relabeled, options) returns other {
      identical(found, Moods { ..other, theme_names: found.theme_names })
    }
  }

  labels_are_not_counted(tally, relabeled, options.min_books)
}

// Returns the factors and each book's fit. The weighted table is freed before the shelf is made.
fn factor_counts(take members: Sparse<u32>, options: Options) -> (Factoring, List<F64>) {
  weights = weigh(members)
  found = factoring.factorize(weights, options)
  fits = book_fits(weights, found.books, found.tags)
  (found, fits)
}

proof fn counted_tag_is_listed(members: Sparse<u32>, row: Int, column: Int) {
  require 0 <= row < members.row_count()
  claim members_in(members.row(row), column) == 0
    or any at in members.starts[row]..members.starts[row + 1] { members.cells[at].column == column }
}

pub spec fn Moods.has_tag(self, book: Text, tag: Text) -> Bool {
  any place, title in @shelf.titles {
    title == book and any column, known in @tags { known == tag and @shelf.has_tag(place, column) }
  }
}

pub fn Moods.theme_count(self) -> Size { @mixtures.theme_count }

// Returns none for a book that wasn't tagged, or that the themes don't fit.
pub fn Moods.shares(self, book: Str) -> Shares? {
  claim never panics
  claim (result is not none) == @shelf.titles.has(book)
  claim if result is some(shares) { @is_profile(Profile { book, shares }) }

  from_percents(@percents_at(try @shelf.places.get(Name(book))))
}

// Returns every book that has shares, the most tagged first.
pub fn Moods.profiles(self) -> List<Profile> {
  claim never panics
  claim result.map(profile => profile.book) == @shelf.titles
  claim every profile in result { @is_profile(profile) }

  List.filled_by(@shelf.titles.size, place => @profile_at(place))
}

// Whether it's a book on the shelf, with the shares that were stored for it.
spec fn Moods.is_profile(self, profile: Profile) -> Bool {
  any place, title in @shelf.titles { title == profile.book and @has_shares(place, profile.shares) }
}

spec fn Moods.has_shares(self, place: Int, shares: Shares) -> Bool {
  shares.percents == @percents_of(place)
}

spec fn Moods.percents_of(self, place: Int) -> [Int] {
  row_of(@percents, place, @theme_count()).map(percent => Int(percent))
}

fn Moods.place_of(self, book: Str) -> Int fails Problem {
  claim never panics
  claim succeeds == @shelf.titles.has(book)
  claim if succeeds { @shelf.titles.get(result) == book }

  @shelf.places.get(Name(book)) else fail :no_profile(book)
}

inline fn Moods.percents_at(self, place: Int) -> [u8] {
  require 0 <= place < @shelf.titles.size
  claim never panics
  claim result == row_of(@percents, place, @theme_count())
  claim result.sum() == 100 and result.size == @theme_count()

  @percents.chunk(place, @theme_count())
}

fn Moods.profile_at(self, place: Int) -> Profile {
  require 0 <= place < @shelf.titles.size
  claim never panics
  claim result.book == @shelf.titles[place] and @has_shares(place, result.shares)

  Profile { book: @shelf.titles[place], shares: from_percents(@percents_at(place)) }
}

fn Moods.profile(self, book: Str) -> Profile fails Problem { @profile_at(@place_of(book)) }

fn most_tagged_first(members: Sparse<u32>) -> List<u32> {
  claim result.all_distinct(row => row)

  var rows = parallel.filled_by(members.row_count(), row => {
    (u32(row), members.row(row).sum(cell => Int(cell.value)))
  })

  rows.sort_by_int(((_, taggings)) => -taggings)
  rows.map(((row, _)) => row)
}

fn column_totals(factor: Factor) -> List<F64> {
  var totals = List.filled(factor.theme_count, 0.0)
  for row in 0..factor.row_count {
    for theme, edit total in totals { total += F64(factor.at(row, theme)) }
  }

  totals
}

// A book's own tag weights total at least 1. Below this much, what the themes give it is just what
// the search hadn't yet rounded away, and scaling that up to 100 would invent a profile.
const least_strength = 1e-3

// Returns the tag weight that a theme gives a book. `totals` has the weight of each theme.
inline fn theme_weight(book: [Lanes], theme: Size, totals: [F64]) -> F64 {
  F64(book[theme / lanes][theme % lanes]) * totals[theme]
}

// Lists the themes, largest first, without any that are a negligible part of every book. It also
// returns each book's strength.
fn themes_in_use(books: Factor, totals: [F64]) -> (List<Size>, List<F64>) {
  extents = parallel.filled_by(books.row_count, row => {
    book = books.row(row)
    var strength = 0.0, largest = 0.0
    for theme in 0..totals.size {
      weight = theme_weight(book, theme, totals)
      strength += weight
      largest = max(largest, weight)
    }

    (strength, largest)
  })

  sizes = theme_sizes(books, totals, extents)
  themes = List.filled_by(totals.size, theme => Size(theme))
  in_use = themes.filter(theme => sizes[theme] > 0.0).sorted_by(theme => -sizes[theme])
  (in_use, extents.map(((strength, _)) => strength))
}

// Adds up each theme's part of the books. `extents` has each book's strength and largest weight.
simd fn theme_sizes(books: Factor, totals: [F64], extents: [(F64, F64)]) -> List<F64> {
  var padded_totals = List.filled(books.width, [0.0; lanes])
  var sizes = List.filled(books.width, [0.0; lanes])
  for theme, total in totals { padded_totals[theme / lanes][theme % lanes] = total }
  for row, (strength, largest) in extents {
    if strength < least_strength { continue }
    least = largest / 100.0
    for at, block in books.row(row) {
      scales = padded_totals[at]
      var sums = sizes[at]
      for k in 0..lanes {
        weight = F64(block[k]) * scales[k]
        sums[k] += if weight >= least { weight / strength } else { 0.0 }
      }

      sizes[at] = sums
    }
  }

  List.filled_by(totals.size, theme => sizes[theme / lanes][theme % lanes])
}

const books_per_part = 1024

// Returns the percents of `themes`, for each of `rows`. A book's largest theme is always in use.
fn round_books(books: Factor, rows: [u32], totals: [F64], themes: [Size]) -> List<u8> {
  claim rows_total_100(result, rows.size, themes.size)
  claim every at, row in rows {
    is_rounded(row_of(result, at, themes.size), books, row, totals, themes)
  }

  var percents = List.filled(rows.size * themes.size, u8(0))
  part_size = books_per_part * themes.size
  parallel.each_index(rows.size.ceil_div(books_per_part), part => {
    invariant every at in 0..min(part * books_per_part, rows.size) {
      is_rounded(row_of(percents, at, themes.size), books, rows[at], totals, themes)
    }

    some_rows = rows.chunk_up_to(part, books_per_part)
    round_part(books, some_rows, totals, themes, edit percents.chunk_up_to(part, part_size))
  })

  percents
}

fn round_part(books: Factor, rows: [u32], totals: [F64], themes: [Size], edit percents: [u8]) {
  claim every at, row in rows {
    is_rounded(row_of(percents, at, themes.size), books, row, totals, themes)
  }

  var weights = List.filled(themes.size, 0.0), scratch = List.filled(themes.size, 0)
  for at, row in rows {
    invariant weights.size == themes.size
    invariant every done in 0..at {
      is_rounded(row_of(percents, done, themes.size), books, rows[done], totals, themes)
    }

    if rows.get(at + 4) is some(later) { prefetch_all(books.row(later)) }
    book = books.row(row)
    for rank, theme in themes { weights[rank] = theme_weight(book, theme, totals) }
    prove identical(weights, weights_of(books, row, totals, themes))
    round_into(weights, edit scratch, edit percents.chunk(at, themes.size))
  }
}

spec fn weights_of(books: Factor, row: u32, totals: [F64], themes: [Size]) -> [F64] {
  themes.map(theme => stored_weight(books, row, theme) * (totals.get(theme) else 0.0))
}

spec fn stored_weight(books: Factor, row: u32, theme: Size) -> F64 {
  block = books.blocks.get(row * books.width + theme / lanes) else return 0.0
  F64(block[theme % lanes])
}

// Whether the percents total 100, and each is within a point of the book's weight for its theme.
spec fn is_rounded(percents: [u8], books: Factor, row: u32, totals: [F64], themes: [Size]) -> Bool {
  opaque

  claim if result { percents.sum() == 100 }

  themes.size <= Size.max_items()
    and percents.sum() == 100
    and is_rounding_of(percents, weights_of(books, row, totals, themes))
}
