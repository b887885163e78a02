// Chooses which of a search's themes to keep, and their order.

import parallel
import ./factor { Factor, Lanes, lanes }
import ./factoring { Factoring }
import ./mixtures { Mixtures }

pub data ChosenThemes {
  // The search's numbers for the themes that are kept, largest first.
  in_use: List<Size>,
  // The weight of all the tags in each of the search's themes.
  totals: List<F64>,
  // How much tag weight the themes give each book.
  strengths: List<F64>,
}

pub fn ChosenThemes.new(found: Factoring) -> ChosenThemes {
  totals = column_totals(found.tags)
  (in_use, strengths) = themes_in_use(found.books, totals)
  ChosenThemes { in_use, totals, strengths }
}

// Scales each kept theme's tags so that their weights total 1.
pub fn ChosenThemes.mixtures(self, tags: Factor) -> Mixtures {
  claim result.theme_count == @in_use.size

  Mixtures(tags.row_count, @in_use.size, (tag, theme) => {
    F64(tags.at(tag, @in_use[theme])) / @totals[@in_use[theme]]
  })
}

// Whether the themes give a book enough weight to share out.
pub fn ChosenThemes.gives_weight(self, row: Int) -> Bool { @strengths[row] >= least_strength }

fn column_totals(factor: Factor) -> List<F64> {
  var totals = List.filled(factor.theme_count, 0.0)
  for row in 0..factor.row_count {
    for theme, edit total in totals { total += F64(factor.at(row, theme)) }
  }

  totals
}

// A book's own tag weights total at least 1. Below this much, what the themes give it is just what
// the search hadn't yet rounded away, and scaling that up to 100 would invent a profile.
const least_strength = 1e-3

// Returns the tag weight that a theme gives a book. `totals` has the weight of each theme.
pub inline fn theme_weight(book: [Lanes], theme: Size, totals: [F64]) -> F64 {
  F64(book[theme / lanes][theme % lanes]) * totals[theme]
}

// Lists the themes, largest first, without any that are a negligible part of every book. It also
// returns each book's strength.
fn themes_in_use(books: Factor, totals: [F64]) -> (List<Size>, List<F64>) {
  extents = parallel.filled_by(books.row_count, row => {
    book = books.row(row)
    var strength = 0.0, largest = 0.0
    for theme in 0..totals.size {
      weight = theme_weight(book, theme, totals)
      strength += weight
      largest = max(largest, weight)
    }

    (strength, largest)
  })

  sizes = theme_sizes(books, totals, extents)
  themes = List.filled_by(totals.size, theme => Size(theme))
  in_use = themes.filter(theme => sizes[theme] > 0.0).sorted_by(theme => -sizes[theme])
  (in_use, extents.map(((strength, _)) => strength))
}

// Adds up each theme's part of the books. `extents` has each book's strength and largest weight.
simd fn theme_sizes(books: Factor, totals: [F64], extents: [(F64, F64)]) -> List<F64> {
  var padded_totals = List.filled(books.width, [0.0; lanes])
  var sizes = List.filled(books.width, [0.0; lanes])
  for theme, total in totals { padded_totals[theme / lanes][theme % lanes] = total }
  for row, (strength, largest) in extents {
    if strength < least_strength { continue }
    least = largest / 100.0
    for at, block in books.row(row) {
      scales = padded_totals[at]
      var sums = sizes[at]
      for k in 0..lanes {
        weight = F64(block[k]) * scales[k]
        sums[k] += if weight >= least { weight / strength } else { 0.0 }
      }

      sizes[at] = sums
    }
  }

  List.filled_by(totals.size, theme => sizes[theme / lanes][theme % lanes])
}
