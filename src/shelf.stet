// The books that have profiles, and the tags that members gave each.

import ./names { Names, are_distinct }

// The most tagged come first, so that they win ties.
pub type Shelf {
  pub readonly titles: List<Text>,
  pub readonly places: Names,
  // How much tag weight the themes give each book. It's low if they hardly account for its tags.
  pub readonly strengths: List<F64>,
  // The positions in `Moods.tags` of the tags that each book has, in order.
  pub readonly given: List<u32>,
  // Where each book's tags are in `given`.
  pub readonly tag_ranges: List<(Size, Size)>,
}
  claim are_distinct(@titles) and @tag_ranges.size == @titles.size
  claim every (start, end) in @tag_ranges {
    start <= end <= @given.size and @given[start..end].is_sorted()
  }
  claim every title in @titles { @places.has(title) }
  claim every title: Text, place: u32 {
    if @places.gives(title, place) { @titles.get(place) == title }
  }

pub spec fn Shelf.has_tag(self, place: Int, tag: Int) -> Bool {
  (start, end) = @tag_ranges.get(place) else return false
  any at in start..end { @given[at] == tag }
}

// Shelves some rows of the table of books.
pub fn Shelf.new(
  rows: [u32],
  titles: [Text],
  strengths: [F64],
  take given: List<u32>,
  starts: [Size],
) -> Shelf {
  proved require are_distinct(titles) and rows.all_distinct(row => row)
  proved require starts.size == titles.size + 1 and every row in 0..titles.size {
    starts[row] <= starts[row + 1] <= given.size and given[starts[row]..starts[row + 1]].is_sorted()
  }

  claim result.titles.size == rows.size and result.given == old given
  claim every place, row in rows {
    titles.get(row) == result.titles[place]
      and result.tag_ranges[place] == (starts[row], starts[row + 1])
  }

  shelved = rows.map(row => titles[row])
  places = Names.of(shelved)
  Shelf {
    titles: shelved,
    places,
    strengths: rows.map(row => strengths[row]),
    given,
    tag_ranges: rows.map(row => (starts[row], starts[row + 1])),
  }
}
