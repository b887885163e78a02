// Puts themes and books into words.

part of model

// The weight is the tag's part of a theme's or a book's mixture of tags, from 0 to 1.
pub data WeightedTag { tag: Text, weight: F64 }

pub data Theme {
  // Its leading tag and the next that makes neither a spoiler nor a repeat, as in "cozy & tea". If
  // none of its main tags will do, it's the leading tag alone, which other themes may share. If
  // the leading tag has a label that's allowed, it's that instead.
  name: Text,
  tags: List<WeightedTag>,
  books: List<Profile>,
}

// Returns each theme, with up to `tag_count` leading tags and `book_count` leading books.
pub fn Moods.themes(self, tag_count: Size = 5, book_count: Size = 5) -> List<Theme> {
  claim every theme in result {
    every weighted in theme.tags { @tags.has(weighted.tag) }
  }

  claim result.map(theme => theme.name) == @theme_names
  claim every theme in result {
    every profile in theme.books { @is_profile(profile) }
  }

  books = parallel.filled_by(@theme_count(), theme => @leading_books(theme, book_count))
  var themes = List<Theme>()
  for theme, name in @theme_names {
    tags = leading_tags(@tags, @mixtures, theme, tag_count)
    themes.push(Theme { name, tags, books: books[theme] })
  }

  themes
}

// Going by share alone would favor a book with one stray tag over one with all of the theme's.
fn Moods.leading_books(self, theme: Int, count: Size) -> List<Profile> {
  claim every profile in result { @is_profile(profile) }

  if count == 0 { return [] }
  var best = Shortlist(count, 0.0)
  for place, strength in @shelf.strengths {
    best.offer(Entry { score: strength * F64(@percents_at(place)[theme]), place })
  }

  best.best_first().map(entry => @profile_at(entry.place))
}

// Describes a book, as in "70% gloom & grief, 30% adventure & ships".
pub fn Moods.describe(self, book: Str) -> Text fails Problem {
  claim succeeds == @shelf.titles.has(book)
  claim if succeeds { @is_description(result, book) }

  percents = @percents_at(@place_of(book))
  themes = largest_first(percents)
  var words = ""
  words.reserve(themes.sum(theme => @theme_names[theme].size + "100% , ".size))
  for at, theme in themes {
    invariant words.bytes == in_words(themes[..at], percents, @theme_names)

    if at > 0 { words.add(", ") }
    words.add("{percents[theme]}% {@theme_names[theme]}")
  }

  words
}

// Whether the words give each of a book's shares once, with its theme's name, and nothing else.
pub spec fn Moods.is_description(self, words: Text, book: Text) -> Bool {
  any place, title in @shelf.titles {
    percents = row_of(@percents, place, @theme_count())
    title == book and any themes: List<Int> {
      lists_shares(themes, percents) and words.bytes == in_words(themes, percents, @names())
    }
  }
}

pub spec fn Moods.names(self) -> [Text] { @theme_names }

spec fn in_words(themes: [Int], percents: [u8], names: [Text]) -> [u8] {
  last = themes.last() else return []
  percent = percents.get(last) else return []
  name = names.get(last) else return []
  before = if themes.size > 1 {
    in_words(themes[..themes.size - 1], percents, names) + ", "
  } else {
    []
  }

  before + signed_decimal(percent) + "% " + name.bytes
}

// Whether `themes` has each theme with a share once, and no other.
spec fn lists_shares(themes: [Int], percents: [u8]) -> Bool {
  themes.size == percents.count(percent => percent > 0)
    and every theme, percent in percents { percent == 0 or themes.has(theme) }
}

// Lists the themes that have a share, the largest and then the earliest first.
simd fn largest_first(percents: [u8]) -> List<Int> {
  require percents.size <= theme_limit
  proved require percents.all(percent => percent <= 100)
  claim lists_shares(result, percents)

  var keys = List.filled(percents.size.round_up(8) + 8, Int.max_value()), count = 0
  for theme, percent in percents {
    invariant count == percents[..theme].count(each => each > 0)
    invariant every at, key in keys {
      if at < count {
        0 <= key < 100 * theme_limit and key % theme_limit < theme
      } else {
        key >= 100 * theme_limit
      }
    }

    invariant every done in 0..theme {
      percents[done] == 0 or any at in 0..count { keys[at] % theme_limit == done }
    }

    keys[count] = (100 - Int(percent)) * theme_limit + theme
    count += Int(percent > 0)
  }

  var themes = List.filled(count, 0)
  for at, key in keys[..count] {
    invariant every done in keys[..at] {
      themes.get(rank_of(done, keys[..count])) == done % theme_limit
    }

    themes[smaller_keys(key, keys, count)] = key % theme_limit
  }

  themes
}

// A key has its theme in the bits below this.
const theme_limit = 1 << 32

spec fn rank_of(key: Int, keys: [Int]) -> Int { keys.count(other => other < key) }

// Counting the smaller keys takes no branch, where a sort would mispredict several.
inline fn smaller_keys(key: Int, keys: [Int], count: Int) -> Int {
  proved require 0 <= count <= keys.size and every other in keys[count..] { other >= key }
  claim result == rank_of(key, keys[..count])

  var rank = 0
  for block in 0..count.ceil_div(8) {
    others = keys.chunk(block, 8)
    for k in 0..8 {
      invariant rank == rank_of(key, keys[..8 * block + k])

      rank += Int(others[k] < key)
    }
  }

  rank
}

// Returns up to `count` tags that the book's themes call for but no member has given it, the
// likeliest first.
pub fn Moods.suggest_tags(self, book: Str, count: Size = 5) -> List<WeightedTag> fails Problem {
  claim succeeds == @shelf.titles.has(book)
  claim if succeeds {
    every suggested in result {
      @tags.has(suggested.tag) and not @has_tag(book, suggested.tag)
    }
  }

  place = @place_of(book)
  (start, end) = @shelf.tag_ranges[place]
  likeliest = @mixtures.heaviest(@percents_at(place), @shelf.given[start..end], count)
  spelled_out(@tags, likeliest)
}

// Names the themes in order, so that the larger of two gets a name that both could have.
fn name_themes(tally: Tally, tags: [Text], mixtures: Mixtures) -> List<Text> {
  claim result.size == mixtures.theme_count
  claim every name in result { is_name_from(name, tags) or is_label_from(tally, name, tags) }
  claim every name in result { tags.has(name) or not spoilers_of(tally).hides(tidy(name)) }
  claim repeats_only(result, tags)

  spoilers = spoilers_of(tally)
  var names = List<Text>(), labels = List<Text?>(), pairs = Set<(u32, u32)>()
  for theme in 0..mixtures.theme_count {
    main_tags = mixtures.main_tags(theme)
    leader = main_tags.first() else panic("a theme in use has a tag")
    var name = tags[leader]
    for other in main_tags[1..] {
      both = "{tags[leader]} & {tags[other]}"
      pair = (min(leader, other), max(leader, other))

      // A tag can have " & " in it, so different pairs can read the same.
      if pairs.has(pair) or names.has(both) or spoilers.hides(tidy(both)) { continue }
      pairs.add(pair)
      name = both
      break
    }

    names.push(name)
    labels.push(label_of(tally, tags[leader]))
  }

  // Every label here is that of one of the tags.
  prove every wanted in labels {
    if wanted is some(label) { is_label_from(tally, label, tags) }
  }

  with_labels(names, labels, spoilers)
}

// Gives each theme in turn its leading tag's label, unless that's a spoiler or is some theme's name
// by then.
fn with_labels(usual: [Text], labels: [Text?], spoilers: Spoilers) -> List<Text> {
  proved require labels.size == usual.size
  claim result.size == usual.size
  claim every theme, name in result {
    name == name_in_turn(result[..theme], usual[theme], usual[theme + 1..], labels[theme], spoilers)
  }

  var names = copy usual
  for theme, wanted in labels {
    if wanted is some(label) and not names.has(label) and not spoilers.hides(tidy(label)) {
      names[theme] = label
    }
  }

  names
}

// A theme's name, given the final names of the larger themes and the usual ones of the smaller.
spec fn name_in_turn(
  larger: [Text],
  usual: Text,
  smaller: [Text],
  wanted: Text?,
  spoilers: Spoilers,
) -> Text {
  label = wanted else return usual
  if larger.has(label) or smaller.has(label) or spoilers.hides(tidy(label)) { usual } else { label }
}

// Whether each name that repeats an earlier one is just one of the tags.
pub spec fn repeats_only(names: [Text], tags: [Text]) -> Bool {
  every at, name in names { tags.has(name) or not names[..at].has(name) }
}

// Whether a name has nothing but one or two of the tags.
pub spec fn is_name_from(name: Text, tags: [Text]) -> Bool {
  tags.has(name) or any first in tags {
    any second in tags { name.bytes == first.bytes + " & " + second.bytes }
  }
}

pub spec fn is_label_from(tally: Tally, name: Text, tags: [Text]) -> Bool {
  any tag in tags { label_of(tally, tag) == name }
}

fn leading_tags(tags: [Text], mixtures: Mixtures, theme: Int, count: Size) -> List<WeightedTag> {
  claim every weighted in result { tags.has(weighted.tag) }
  claim result.size <= count

  var percents = List.filled(mixtures.theme_count, u8(0))
  percents[theme] = 100
  spelled_out(tags, mixtures.heaviest(percents, [], count))
}

fn spelled_out(tags: [Text], entries: [Entry<F64>]) -> List<WeightedTag> {
  claim every weighted in result { tags.has(weighted.tag) }
  claim result.size == entries.size
    and every at, weighted in result { tags.get(entries[at].place) == weighted.tag }

  entries.map(entry => WeightedTag { tag: tags[entry.place], weight: entry.score })
}
