// The themes that were found in a tally, and each book's shares of them.

part browsing, describing, proofs/browsing

import parallel
import ./choosing { column_totals, least_strength, themes_in_use }
import ./conditions { Condition, meets_all, weighted }
import ./factoring { Factoring, Fit, Options }
import ./fitting { book_fits }
import ./groups { Groups }
import ./keys { Name }
import ./mixtures { Mixtures }
import ./nearby { is_nearer }
import ./problem { Problem }
import ./rounding { round_books }
import ./shares { Shares, from_floats, from_percents, row_of, rows_total_100 }
import ./shelf { Shelf }
import ./shortlist { Entry, Shortlist }
import ./sparse { Sparse }
import ./spelling { tidy }
import ./tally {
  Counts, Tally, are_in_order, count, differ_only_in_labels, groups_of, is_shown_name,
  labels_are_not_counted, spoilers_of, voters,
}
import ./theme_names { is_label_from, is_name_from, name_themes, repeats_only }
import ./totals { members_in }
import ./tree { Tree, is_table_of }
import ./weighting { weigh }

pub data Profile { book: Text, shares: Shares }

// It never changes, and holds nothing about members.
pub type Moods {
  // The name of every group that was factored, in order. All tags that are shown come from here.
  pub readonly tags: List<Text>,
  pub readonly fit: Fit,
  // The groups as they were when the themes were found.
  groups: Groups,
  // A theme's weights total 1.
  mixtures: Mixtures,
  theme_names: List<Text>,
  shelf: Shelf,
  // A row of shares for each book on the shelf.
  percents: List<u8>,
  tree: Tree,
}
  claim are_in_order(@tags)
  claim @theme_names.size == @mixtures.theme_count
  claim repeats_only(@theme_names, @tags)
  // Every profiled book's shares total exactly 100.
  claim rows_total_100(@percents, @shelf.titles.size, @mixtures.theme_count)
  claim is_table_of(@tree.table(), @percents, @mixtures.theme_count)
  claim @tree.table().rows.size == @shelf.titles.size == @tree.places().size
  claim every at, place in @tree.places() { place == at }

// Finds the themes, which are numbered from 0, largest first. Spoilers are taken out beforehand, so
// they can't even be guessed from which books are grouped together.
pub fn Moods.find(tally: Tally, options: Options = Options {}) -> Moods fails Problem {
  // Its tags are the names of groups that may be shown, and requests go by the same groups.
  claim if succeeds {
    identical(result.groups, groups_of(tally))
      and every tag in result.tags { is_shown_name(tally, spoilers_of(tally), tag) }
  }

  // A name is made of those tags, or is the label of one.
  claim if succeeds {
    every name in result.theme_names {
      is_name_from(name, result.tags) or is_label_from(tally, name, result.tags)
    }
  }

  // A name is one of those tags, or else it isn't a spoiler when it's read as one tag.
  claim if succeeds {
    every name in result.theme_names {
      result.tags.has(name) or not spoilers_of(tally).hides(tidy(name))
    }
  }

  // No book has a profile if its fit is under the bar.
  claim if succeeds {
    counts = count(tally, options.min_books)
    (_, measured) = factor_counts(counts.members, options)
    every book in result.shelf.titles {
      any row, title in counts.books {
        title == book and measured.get(row) is some(fit) and fit >= options.min_fit
      }
    }
  }

  // It knows each tag that a member has given to a profiled book.
  claim if succeeds {
    every book in result.shelf.titles {
      every tag in result.tags { voters(tally, book, tag) == 0 or result.has_tag(book, tag) }
    }
  }

  Counts { books: titles, tags, members } = take count(tally, options.min_books)
  if titles.is_empty() { fail :too_few_tags }

  by_taggings = most_tagged_first(members)
  given = members.cells.map(cell => cell.column)
  given_starts = copy members.starts
  spec table = members
  (found, fits) = factor_counts(members, options)
  totals = column_totals(found.tags)
  (themes, strengths) = themes_in_use(found.books, totals)
  mixtures = Mixtures(tags.size, themes.size, (tag, theme) => {
    F64(found.tags.at(tag, themes[theme])) / totals[themes[theme]]
  })

  theme_names = name_themes(tally, tags, mixtures)
  rows =
    by_taggings.filter(row => strengths[row] >= least_strength and fits[row] >= options.min_fit)
  ((percents, tree), shelf) = parallel.both_complete(
    () => {
      rounded = round_books(found.books, rows, totals, themes)
      grouped = Tree(rounded, rows.size, themes.size)
      (rounded, grouped)
    },
    () => Shelf(rows, titles, strengths, given, given_starts),
  )

  prove every place, book in shelf.titles {
    every column, tag in tags {
      voters(tally, book, tag) == 0 or shelf.has_tag(place, column)
    }
  } by {
    counted_tag_is_listed(table, rows[place], column)
  }

  groups = groups_of(tally)
  Moods { tags, fit: found.fit, groups, mixtures, theme_names, shelf, percents, tree }
}

// Labels change nothing in a result but the themes' names.
pub proof fn labels_change_only_names(tally: Tally, relabeled: Tally, options: Options) {
  require differ_only_in_labels(tally, relabeled)
  claim if Moods.find(tally, options) returns found {
    if Moods.find(relabeled, options) returns other {
      identical(found, Moods { ..other, theme_names: found.theme_names })
    }
  }

  labels_are_not_counted(tally, relabeled, options.min_books)
}

// Returns the factors and each book's fit. The weighted table is freed before the shelf is made.
fn factor_counts(take members: Sparse<u32>, options: Options) -> (Factoring, List<F64>) {
  weights = weigh(members)
  found = factoring.factorize(weights, options)
  fits = book_fits(weights, found.books, found.tags)
  (found, fits)
}

proof fn counted_tag_is_listed(members: Sparse<u32>, row: Int, column: Int) {
  require 0 <= row < members.row_count()
  claim members_in(members.row(row), column) == 0
    or any at in members.starts[row]..members.starts[row + 1] { members.cells[at].column == column }
}

pub spec fn Moods.has_tag(self, book: Text, tag: Text) -> Bool {
  any place, title in @shelf.titles {
    title == book and any column, known in @tags { known == tag and @shelf.has_tag(place, column) }
  }
}

pub fn Moods.theme_count(self) -> Size { @mixtures.theme_count }

// Returns none for a book that wasn't tagged, or that the themes don't fit.
pub fn Moods.shares(self, book: Str) -> Shares? {
  claim never panics
  claim (result is not none) == @shelf.titles.has(book)
  claim if result is some(shares) { @is_profile(Profile { book, shares }) }

  from_percents(@percents_at(try @shelf.places.get(Name(book))))
}

// Returns every book that has shares, the most tagged first.
pub fn Moods.profiles(self) -> List<Profile> {
  claim never panics
  claim result.map(profile => profile.book) == @shelf.titles
  claim every profile in result { @is_profile(profile) }

  List.filled_by(@shelf.titles.size, place => @profile_at(place))
}

// Whether it's a book on the shelf, with the shares that were stored for it.
spec fn Moods.is_profile(self, profile: Profile) -> Bool {
  any place, title in @shelf.titles { title == profile.book and @has_shares(place, profile.shares) }
}

spec fn Moods.has_shares(self, place: Int, shares: Shares) -> Bool {
  shares.percents == @percents_of(place)
}

spec fn Moods.percents_of(self, place: Int) -> [Int] {
  row_of(@percents, place, @theme_count()).map(percent => Int(percent))
}

fn Moods.place_of(self, book: Str) -> Int fails Problem {
  claim never panics
  claim succeeds == @shelf.titles.has(book)
  claim if succeeds { @shelf.titles.get(result) == book }

  @shelf.places.get(Name(book)) else fail :no_profile(book)
}

inline fn Moods.percents_at(self, place: Int) -> [u8] {
  require 0 <= place < @shelf.titles.size
  claim never panics
  claim result == row_of(@percents, place, @theme_count())
  claim result.sum() == 100 and result.size == @theme_count()

  @percents.chunk(place, @theme_count())
}

fn Moods.profile_at(self, place: Int) -> Profile {
  require 0 <= place < @shelf.titles.size
  claim never panics
  claim result.book == @shelf.titles[place] and @has_shares(place, result.shares)

  Profile { book: @shelf.titles[place], shares: from_percents(@percents_at(place)) }
}

fn Moods.profile(self, book: Str) -> Profile fails Problem { @profile_at(@place_of(book)) }

fn most_tagged_first(members: Sparse<u32>) -> List<u32> {
  claim result.all_distinct(row => row)

  var rows = parallel.filled_by(members.row_count(), row => {
    (u32(row), members.row(row).sum(cell => Int(cell.value)))
  })

  rows.sort_by_int(((_, taggings)) => -taggings)
  rows.map(((row, _)) => row)
}
