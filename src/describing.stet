// Puts themes and books into words.

part of model

// The weight is the tag's part of a theme's or a book's mixture of tags, from 0 to 1.
pub data WeightedTag { tag: Text, weight: F64 }

pub data Theme {
  // Its two leading tags, as in "cozy & tea".
  name: Text,
  tags: List<WeightedTag>,
  books: List<Profile>,
}

// Returns each theme, with up to `tag_count` leading tags and `book_count` leading books.
pub fn Moods.themes(self, tag_count: Size = 5, book_count: Size = 5) -> List<Theme> {
  claim every theme in result {
    every weighted in theme.tags { @tags.has(weighted.tag) }
  }

  var themes = List<Theme>()
  for theme, name in @names {
    tags = leading_tags(@tags, @mixtures, theme, tag_count)
    themes.push(Theme { name, tags, books: @leading_books(theme, book_count) })
  }

  themes
}

// Going by share alone would favor a book with one stray tag over one with all of the theme's.
fn Moods.leading_books(self, theme: Int, count: Size) -> List<Profile> {
  weights = @books.map(book => book.strength * F64(book.profile.shares.percents[theme]))
  leading(weights, count).map(place => @books[place].profile)
}

// Describes a book, as in "70% gloom & grief, 30% adventure & ships".
pub fn Moods.describe(self, book: Str) -> Text fails Problem {
  percents = @book(book).profile.shares.percents
  themes = leading(percents.map(percent => F64(percent)), percents.size)
  themes.map(theme => "{percents[theme]}% {@names[theme]}").join(", ")
}

// Returns up to `count` tags that the book's themes call for but no member has given it, the
// likeliest first.
pub fn Moods.suggest_tags(self, book: Str, count: Size = 5) -> List<WeightedTag> fails Problem {
  claim if succeeds {
    every suggested in result { @tags.has(suggested.tag) }
  }

  found = @book(book)
  percents = found.profile.shares.percents.map(percent => u8(percent))
  spelled_out(@tags, @mixtures.heaviest(percents, found.tags, count))
}

fn theme_name(tags: [Text], mixtures: Mixtures, theme: Int) -> Text {
  leading_tags(tags, mixtures, theme, 2).map(weighted => weighted.tag).join(" & ")
}

fn leading_tags(tags: [Text], mixtures: Mixtures, theme: Int, count: Size) -> List<WeightedTag> {
  claim every weighted in result { tags.has(weighted.tag) }

  var percents = List.filled(mixtures.theme_count, u8(0))
  percents[theme] = 100
  spelled_out(tags, mixtures.heaviest(percents, [], count))
}

fn spelled_out(tags: [Text], entries: [Entry]) -> List<WeightedTag> {
  claim every weighted in result { tags.has(weighted.tag) }

  entries.map(entry => WeightedTag { tag: tags[entry.place], weight: entry.score })
}

// Returns the positions of up to `count` positive weights, largest first. The earlier wins a tie.
fn leading(weights: [F64], count: Size) -> List<Int> {
  var best = Shortlist(count, 0.0)
  for place, score in weights { best.offer(Entry { score, place }) }
  best.best_first().map(entry => entry.place)
}
