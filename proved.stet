// Rules that take more than one call: what a reader can be shown, given what members have tagged.

import ./src/factoring { Options }
import ./src/model { Moods, Theme, WeightedTag, is_name_from, repeats_only }
import ./src/spelling { tidy }
import ./src/tally { Tally, is_spoiler, voters }

// I'm never told to add a spoiler, or a tag that some member had already given the book.
pub fn suggested(tally: Tally, options: Options, book: Str, count: Size) -> List<WeightedTag> {
  claim if succeeds {
    every each in result {
      voters(tally, book, each.tag) == 0 and not is_spoiler(tally, each.tag)
    }
  }

  Moods.find(tally, options).suggest_tags(book, count)
}

// A theme's name and its leading tags are made only of tags that aren't spoilers. Two tags never
// make a spoiler or an earlier name.
pub fn listed(tally: Tally, options: Options, tags: Size, books: Size) -> (Moods, List<Theme>) {
  claim if succeeds {
    every theme in result.1 {
      is_harmless_name(tally, theme.name, result.0.tags)
        and every each in theme.tags { not is_spoiler(tally, each.tag) }
    }
  }

  claim if succeeds {
    repeats_only(result.1.map(theme => theme.name), result.0.tags)
  }

  found = Moods.find(tally, options)
  themes = found.themes(tags, books)
  (found, themes)
}

// A description has nothing but the book's shares and the themes' names, which have no spoilers.
pub fn described(tally: Tally, options: Options, book: Str) -> (Moods, Text) {
  claim if succeeds {
    result.0.is_description(result.1, book)
      and every name in result.0.names() { is_harmless_name(tally, name, result.0.tags) }
  }

  found = Moods.find(tally, options)
  words = found.describe(book)
  (found, words)
}

spec fn is_harmless_name(tally: Tally, name: Text, tags: [Text]) -> Bool {
  harmless = tags.filter(tag => not is_spoiler(tally, tag))
  is_name_from(name, harmless) and (harmless.has(name) or not is_spoiler(tally, tidy(name)))
}
