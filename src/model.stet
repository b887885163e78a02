// The themes that were found in a tally, and each book's shares of them.

part browsing, describing, finding, proofs/browsing

import parallel
import ./choosing { ChosenThemes }
import ./conditions { Condition, meets_all, weighted }
import ./factor { Factor }
import ./factoring { Factoring, Fit, Options }
import ./fitting { book_fits }
import ./groups { Groups }
import ./keys { Name }
import ./mixtures { Mixtures }
import ./nearby { is_nearer }
import ./problem { Problem }
import ./rounding { round_books }
import ./shares { Shares, from_floats, from_percents, row_of, rows_total_100 }
import ./shelf { Catalog, Shelf }
import ./shortlist { Entry, Shortlist }
import ./sparse { Sparse }
import ./spelling { tidy }
import ./spoilers { Spoilers }
import ./tally {
  Counts, Tally, are_in_order, count, differ_only_in_labels, groups_of, is_shown_name,
  labels_are_not_counted, spoilers_of, voters,
}
import ./theme_names { is_label_from, is_name_from, name_themes, repeats_only }
import ./tree { Tree, is_table_of }
import ./weighting { weigh }

pub data Profile { book: Text, shares: Shares }

// It never changes, and holds nothing about members.
pub type Moods {
  // The name of every group that was factored, in order. All tags that are shown come from here.
  pub readonly tags: List<Text>,
  pub readonly fit: Fit,
  // The groups as they were when the themes were found.
  groups: Groups,
  // A theme's weights total 1.
  mixtures: Mixtures,
  theme_names: List<Text>,
  shelf: Shelf,
  // A row of shares for each book on the shelf.
  percents: List<u8>,
  tree: Tree,
}
  claim are_in_order(@tags)
  claim @theme_names.size == @mixtures.theme_count
  claim repeats_only(@theme_names, @tags)
  // Every profiled book's shares total exactly 100.
  claim rows_total_100(@percents, @shelf.titles.size, @mixtures.theme_count)
  claim is_table_of(@tree.table(), @percents, @mixtures.theme_count)
  claim @tree.table().rows.size == @shelf.titles.size == @tree.places().size
  claim every at, place in @tree.places() { place == at }

pub spec fn Moods.has_tag(self, book: Text, tag: Text) -> Bool {
  any place, title in @shelf.titles {
    title == book and any column, known in @tags { known == tag and @shelf.has_tag(place, column) }
  }
}

pub fn Moods.theme_count(self) -> Size { @mixtures.theme_count }

// Returns none for a book that wasn't tagged, or that the themes don't fit.
pub fn Moods.shares(self, book: Str) -> Shares? {
  claim never panics
  claim (result is not none) == @shelf.titles.has(book)
  claim if result is some(shares) { @is_profile(Profile { book, shares }) }

  from_percents(@percents_at(try @shelf.places.get(Name(book))))
}

// Returns every book that has shares, the most tagged first.
pub fn Moods.profiles(self) -> List<Profile> {
  claim never panics
  claim result.map(profile => profile.book) == @shelf.titles
  claim every profile in result { @is_profile(profile) }

  List.filled_by(@shelf.titles.size, place => @profile_at(place))
}

// Whether it's a book on the shelf, with the shares that were stored for it.
spec fn Moods.is_profile(self, profile: Profile) -> Bool {
  any place, title in @shelf.titles { title == profile.book and @has_shares(place, profile.shares) }
}

spec fn Moods.has_shares(self, place: Int, shares: Shares) -> Bool {
  shares.percents == @percents_of(place)
}

spec fn Moods.percents_of(self, place: Int) -> [Int] {
  row_of(@percents, place, @theme_count()).map(percent => Int(percent))
}

fn Moods.place_of(self, book: Str) -> Int fails Problem {
  claim never panics
  claim succeeds == @shelf.titles.has(book)
  claim if succeeds { @shelf.titles.get(result) == book }

  @shelf.places.get(Name(book)) else fail :no_profile(book)
}

inline fn Moods.percents_at(self, place: Int) -> [u8] {
  require 0 <= place < @shelf.titles.size
  claim never panics
  claim result == row_of(@percents, place, @theme_count())
  claim result.sum() == 100 and result.size == @theme_count()

  @percents.chunk(place, @theme_count())
}

fn Moods.profile_at(self, place: Int) -> Profile {
  require 0 <= place < @shelf.titles.size
  claim never panics
  claim result.book == @shelf.titles[place] and @has_shares(place, result.shares)

  Profile { book: @shelf.titles[place], shares: from_percents(@percents_at(place)) }
}

fn Moods.profile(self, book: Str) -> Profile fails Problem { @profile_at(@place_of(book)) }
