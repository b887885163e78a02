// Puts themes and books into words.

part of model

// The weight is the tag's part of a theme's or a book's mixture of tags, from 0 to 1.
pub data WeightedTag { tag: Text, weight: F64 }

pub data Theme {
  // Its two leading tags, as in "cozy & tea".
  name: Text,
  tags: List<WeightedTag>,
  books: List<Profile>,
}

// Returns each theme, with up to `tag_count` leading tags and `book_count` leading books.
pub fn Moods.themes(self, tag_count: Size = 5, book_count: Size = 5) -> List<Theme> {
  claim every theme in result {
    every weighted in theme.tags { @tags.has(weighted.tag) }
  }

  books = parallel.filled_by(@theme_count(), theme => @leading_books(theme, book_count))
  var themes = List<Theme>()
  for theme, name in @theme_names {
    tags = leading_tags(@tags, @mixtures, theme, tag_count)
    themes.push(Theme { name, tags, books: books[theme] })
  }

  themes
}

// Going by share alone would favor a book with one stray tag over one with all of the theme's.
fn Moods.leading_books(self, theme: Int, count: Size) -> List<Profile> {
  var best = Shortlist(count, 0.0)
  for place, strength in @shelf.strengths {
    best.offer(Entry { score: strength * F64(@percents_at(place)[theme]), place })
  }

  best.best_first().map(entry => @profile_at(entry.place))
}

// Describes a book, as in "70% gloom & grief, 30% adventure & ships".
pub fn Moods.describe(self, book: Str) -> Text fails Problem {
  percents = @percents_at(@place_of(book))
  themes = largest_first(percents)
  var words = ""
  words.reserve(themes.sum(theme => @theme_names[theme].size + "100% , ".size))
  for theme in themes {
    if not words.is_empty() { words.add(", ") }
    words.add("{percents[theme]}% {@theme_names[theme]}")
  }

  words
}

// Lists the themes that have a share, the largest and then the earliest first.
simd fn largest_first(percents: [u8]) -> List<Int> {
  var keys = List.filled(percents.size.round_up(8) + 8, Int.max_value()), count = 0
  for theme, percent in percents {
    keys[count] = ((100 - Int(percent)) << 32) | theme
    count += Int(percent > 0)
  }

  // Counting the smaller keys takes no branch, where a sort would mispredict several.
  var themes = List.filled(count, 0)
  for key in keys[..count] {
    var rank = 0
    for block in 0..count.ceil_div(8) {
      others = keys.chunk(block, 8)
      for k in 0..8 { rank += Int(others[k] < key) }
    }

    themes[rank] = key % (1 << 32)
  }

  themes
}

// Returns up to `count` tags that the book's themes call for but no member has given it, the
// likeliest first.
pub fn Moods.suggest_tags(self, book: Str, count: Size = 5) -> List<WeightedTag> fails Problem {
  claim succeeds == @shelf.titles.has(book)
  claim if succeeds {
    every suggested in result {
      @tags.has(suggested.tag) and not @has_tag(book, suggested.tag)
    }
  }

  place = @place_of(book)
  (start, end) = @shelf.tag_ranges[place]
  likeliest = @mixtures.heaviest(@percents_at(place), @shelf.given[start..end], count)
  prove every entry in likeliest { not @shelf.has_tag(place, entry.place) }
  spelled_out(@tags, likeliest)
}

fn theme_name(tags: [Text], mixtures: Mixtures, theme: Int) -> Text {
  leading_tags(tags, mixtures, theme, 2).map(weighted => weighted.tag).join(" & ")
}

fn leading_tags(tags: [Text], mixtures: Mixtures, theme: Int, count: Size) -> List<WeightedTag> {
  claim every weighted in result { tags.has(weighted.tag) }

  var percents = List.filled(mixtures.theme_count, u8(0))
  percents[theme] = 100
  spelled_out(tags, mixtures.heaviest(percents, [], count))
}

fn spelled_out(tags: [Text], entries: [Entry]) -> List<WeightedTag> {
  claim every weighted in result { tags.has(weighted.tag) }
  claim result.size == entries.size
    and every at, weighted in result { tags.get(entries[at].place) == weighted.tag }

  entries.map(entry => WeightedTag { tag: tags[entry.place], weight: entry.score })
}
