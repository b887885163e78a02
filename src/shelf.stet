// The books that have profiles, and the tags that members gave each.

import parallel
import ./names { Names, are_distinct }
import ./sparse { Sparse }
import ./totals { is_valid_row, members_in }

// The most tagged come first, so that they win ties.
pub type Shelf {
  pub readonly titles: List<Text>,
  pub readonly places: Names,
  // How much tag weight the themes give each book. It's low if they hardly account for its tags.
  pub readonly strengths: List<F64>,
  // The positions in `Moods.tags` of the tags that each book has, in order.
  pub readonly given: List<u32>,
  // Where each book's tags are in `given`.
  pub readonly tag_ranges: List<(Size, Size)>,
}
  claim are_distinct(@titles) and @tag_ranges.size == @titles.size
  claim every (start, end) in @tag_ranges {
    start <= end <= @given.size and @given[start..end].is_sorted()
  }
  claim every title in @titles { @places.has(title) }
  claim every title: Text, place: u32 {
    if @places.gives(title, place) { @titles.get(place) == title }
  }

pub spec fn Shelf.has_tag(self, place: Int, tag: Int) -> Bool {
  (start, end) = @tag_ranges.get(place) else return false
  any at in start..end { @given[at] == tag }
}

// Shelves some rows of the table of books.
pub fn Shelf.new(catalog: Catalog, rows: [u32], strengths: [F64]) -> Shelf {
  proved require rows.all_distinct(row => row)
  claim result.titles.size == rows.size and result.given == catalog.given
  claim every place, row in rows {
    catalog.titles.get(row) == result.titles[place]
      and result.tag_ranges[place] == (catalog.starts[row], catalog.starts[row + 1])
  }

  titles = rows.map(row => catalog.titles[row])
  places = Names.of(titles)
  Shelf {
    titles,
    places,
    strengths: rows.map(row => strengths[row]),
    given: catalog.given,
    tag_ranges: rows.map(row => (catalog.starts[row], catalog.starts[row + 1])),
  }
}

// What a shelf needs from the table of counts, which is freed before the search.
pub type Catalog {
  pub readonly titles: List<Text>,
  pub readonly most_tagged_first: List<u32>,
  // The column of each of the table's cells, and where each row's start.
  pub readonly given: List<u32>,
  pub readonly starts: List<Size>,
}
  claim are_distinct(@titles) and @most_tagged_first.all_distinct(row => row)
  claim @starts.size == @titles.size + 1 and every row in 0..@titles.size {
    @starts[row] <= @starts[row + 1] <= @given.size
      and @given[@starts[row]..@starts[row + 1]].is_sorted()
  }

pub fn Catalog.new(take titles: List<Text>, members: Sparse<u32>) -> Catalog {
  proved require are_distinct(titles) and members.row_count() == titles.size
  proved require every row in 0..titles.size {
    is_valid_row(members.row(row), members.column_count)
  }

  claim result.titles == old titles
  claim every row in 0..result.titles.size {
    every column in 0..members.column_count {
      members_in(members.row(row), column) == 0
        or any at in result.starts[row]..result.starts[row + 1] { result.given[at] == column }
    }
  }

  Catalog {
    titles,
    most_tagged_first: by_taggings(members),
    given: members.cells.map(cell => cell.column),
    starts: members.starts,
  }
}

fn by_taggings(members: Sparse<u32>) -> List<u32> {
  claim result.all_distinct(row => row)

  var rows = parallel.filled_by(members.row_count(), row => {
    (u32(row), members.row(row).sum(cell => Int(cell.value)))
  })

  rows.sort_by_int(((_, taggings)) => -taggings)
  rows.map(((row, _)) => row)
}
