// Answers questions about a result: what its themes are, and what a book is like or lacks.

part of model

// The weight is the tag's part of a theme's or a book's mixture of tags, from 0 to 1.
pub data WeightedTag { tag: Text, weight: F64 }

pub data Theme {
  // Its leading tag and the next that makes neither a spoiler nor a repeat, as in "cozy & tea". If
  // none of its main tags will do, it's the leading tag alone, which other themes may share. If
  // the leading tag has a label that's allowed, it's that instead.
  name: Text,
  tags: List<WeightedTag>,
  books: List<Profile>,
}

// Returns each theme, with up to `tag_count` leading tags and `book_count` leading books.
pub fn Moods.themes(self, tag_count: Size = 5, book_count: Size = 5) -> List<Theme> {
  claim every theme in result {
    every weighted in theme.tags { @tags.has(weighted.tag) }
  }

  claim result.map(theme => theme.name) == @theme_names
  claim every theme in result {
    every profile in theme.books { @is_profile(profile) }
  }

  books = parallel.filled_by(@theme_count(), theme => @leading_books(theme, book_count))
  var themes = List<Theme>()
  for theme, name in @theme_names {
    tags = leading_tags(@tags, @mixtures, theme, tag_count)
    themes.push(Theme { name, tags, books: books[theme] })
  }

  themes
}

// Going by share alone would favor a book with one stray tag over one with all of the theme's.
fn Moods.leading_books(self, theme: Int, count: Size) -> List<Profile> {
  claim every profile in result { @is_profile(profile) }

  if count == 0 { return [] }
  var best = Shortlist(count, 0.0)
  for place, strength in @shelf.strengths {
    best.offer(Entry { score: strength * F64(@percents_at(place)[theme]), place })
  }

  best.best_first().map(entry => @profile_at(entry.place))
}

// Describes a book, as in "70% gloom & grief, 30% adventure & ships".
pub fn Moods.describe(self, book: Str) -> Text fails Problem {
  claim succeeds == @shelf.titles.has(book)
  claim if succeeds { @is_description(result, book) }

  percents = @percents_at(@place_of(book))
  themes = largest_first(percents)
  var words = ""
  words.reserve(themes.sum(theme => @theme_names[theme].size + "100% , ".size))
  for at, theme in themes {
    invariant words.bytes == in_words(themes[..at], percents, @theme_names)

    if at > 0 { words.add(", ") }
    words.add("{percents[theme]}% {@theme_names[theme]}")
  }

  words
}

// Whether the words give each of a book's shares once, with its theme's name, and nothing else.
pub spec fn Moods.is_description(self, words: Text, book: Text) -> Bool {
  any place, title in @shelf.titles {
    percents = row_of(@percents, place, @theme_count())
    title == book and any themes: List<Int> {
      lists_shares(themes, percents) and words.bytes == in_words(themes, percents, @names())
    }
  }
}

pub spec fn Moods.names(self) -> [Text] { @theme_names }

spec fn in_words(themes: [Int], percents: [u8], names: [Text]) -> [u8] {
  last = themes.last() else return []
  percent = percents.get(last) else return []
  name = names.get(last) else return []
  before = if themes.size > 1 {
    in_words(themes[..themes.size - 1], percents, names) + ", "
  } else {
    []
  }

  before + signed_decimal(percent) + "% " + name.bytes
}

// Whether `themes` has each theme with a share once, and no other.
spec fn lists_shares(themes: [Int], percents: [u8]) -> Bool {
  themes.size == percents.count(percent => percent > 0)
    and every theme, percent in percents { percent == 0 or themes.has(theme) }
}

// Lists the themes that have a share, the largest and then the earliest first.
simd fn largest_first(percents: [u8]) -> List<Int> {
  require percents.size <= theme_limit
  proved require percents.all(percent => percent <= 100)
  claim lists_shares(result, percents)

  var keys = List.filled(percents.size.round_up(8) + 8, Int.max_value()), count = 0
  for theme, percent in percents {
    invariant count == percents[..theme].count(each => each > 0)
    invariant every at, key in keys {
      if at < count {
        0 <= key < 100 * theme_limit and key % theme_limit < theme
      } else {
        key >= 100 * theme_limit
      }
    }

    invariant every done in 0..theme {
      percents[done] == 0 or any at in 0..count { keys[at] % theme_limit == done }
    }

    keys[count] = (100 - Int(percent)) * theme_limit + theme
    count += Int(percent > 0)
  }

  var themes = List.filled(count, 0)
  for at, key in keys[..count] {
    invariant every done in keys[..at] {
      themes.get(rank_of(done, keys[..count])) == done % theme_limit
    }

    themes[smaller_keys(key, keys, count)] = key % theme_limit
  }

  themes
}

// A key has its theme in the bits below this.
const theme_limit = 1 << 32

spec fn rank_of(key: Int, keys: [Int]) -> Int { keys.count(other => other < key) }

// Counting the smaller keys takes no branch, where a sort would mispredict several.
inline fn smaller_keys(key: Int, keys: [Int], count: Int) -> Int {
  proved require 0 <= count <= keys.size and every other in keys[count..] { other >= key }
  claim result == rank_of(key, keys[..count])

  var rank = 0
  for block in 0..count.ceil_div(8) {
    others = keys.chunk(block, 8)
    for k in 0..8 {
      invariant rank == rank_of(key, keys[..8 * block + k])

      rank += Int(others[k] < key)
    }
  }

  rank
}

// Returns up to `count` tags that the book's themes call for but no member has given it, the
// likeliest first.
pub fn Moods.suggest_tags(self, book: Str, count: Size = 5) -> List<WeightedTag> fails Problem {
  claim succeeds == @shelf.titles.has(book)
  claim if succeeds {
    every suggested in result {
      @tags.has(suggested.tag) and not @has_tag(book, suggested.tag)
    }
  }

  place = @place_of(book)
  (start, end) = @shelf.tag_ranges[place]
  likeliest = @mixtures.heaviest(@percents_at(place), @shelf.given[start..end], count)
  spelled_out(@tags, likeliest)
}

fn leading_tags(tags: [Text], mixtures: Mixtures, theme: Int, count: Size) -> List<WeightedTag> {
  claim every weighted in result { tags.has(weighted.tag) }
  claim result.size <= count

  var percents = List.filled(mixtures.theme_count, u8(0))
  percents[theme] = 100
  spelled_out(tags, mixtures.heaviest(percents, [], count))
}

fn spelled_out(tags: [Text], entries: [Entry<F64>]) -> List<WeightedTag> {
  claim every weighted in result { tags.has(weighted.tag) }
  claim result.size == entries.size
    and every at, weighted in result { tags.get(entries[at].place) == weighted.tag }

  entries.map(entry => WeightedTag { tag: tags[entry.place], weight: entry.score })
}
