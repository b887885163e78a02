// Rules that take more than one call: what a reader can be shown, given what members have tagged.

import ./src/factoring { Options }
import ./src/model { Moods, Theme, WeightedTag }
import ./src/spelling { tidy }
import ./src/tally { Tally, are_grouped, is_ignored, is_spoiler, spells_merged_spoiler, voters }
import ./src/theme_names { is_label_from, is_name_from, repeats_only }

// I'm never told to add a spoiler, or a tag that some member had already given the book.
pub fn suggested(tally: Tally, options: Options, book: Str, count: Size) -> List<WeightedTag> {
  claim if succeeds {
    every each in result {
      voters(tally, book, each.tag) == 0 and not is_spoiler(tally, each.tag)
    }
  }

  // Nor a group that the book has any tag of.
  claim if succeeds {
    every each in result {
      every member: Text, tag: Text {
        if are_grouped(tally, tag, each.tag) { not tally.has_vote(member, book, tag) }
      }
    }
  }

  Moods.find(tally, options).suggest_tags(book, count)
}

// A theme's name and its leading tags are made only of tags that aren't spoilers, or of such a
// tag's label. Neither two tags nor a label ever make a spoiler or an earlier name.
pub fn listed(tally: Tally, options: Options, tags: Size, books: Size) -> (Moods, List<Theme>) {
  claim if succeeds {
    every theme in result.1 {
      is_harmless_name(tally, theme.name, result.0.tags)
        and every each in theme.tags { not is_spoiler(tally, each.tag) }
    }
  }

  claim if succeeds {
    repeats_only(result.1.map(theme => theme.name), result.0.tags)
  }

  found = Moods.find(tally, options)

  // What a find hides includes all that the real marks do.
  prove every tag in found.tags { not is_spoiler(tally, tag) }
  prove every name in found.names() { is_harmless_name(tally, name, found.tags) }
  themes = found.themes(tags, books)
  (found, themes)
}

// A description has nothing but the book's shares and the themes' names, which have no spoilers.
pub fn described(tally: Tally, options: Options, book: Str) -> (Moods, Text) {
  claim if succeeds {
    result.0.is_description(result.1, book)
      and every name in result.0.names() { is_harmless_name(tally, name, result.0.tags) }
  }

  found = Moods.find(tally, options)

  // What a find hides includes all that the real marks do.
  prove every tag in found.tags { not is_spoiler(tally, tag) }
  words = found.describe(book)
  (found, words)
}

// Merging never shows a spoiler, under its own name or another, and no ignored group is shown. The
// rules above say that all I'm shown is made from these tags and names.
pub fn grouped(tally: Tally, options: Options) -> Moods {
  claim if succeeds {
    every tag in result.tags {
      not spells_merged_spoiler(tally, tag) and not is_ignored(tally, tag)
    }
  }

  claim if succeeds {
    every name in result.names() {
      result.tags.has(name) or not spells_merged_spoiler(tally, tidy(name))
    }
  }

  Moods.find(tally, options)
}

spec fn is_harmless_name(tally: Tally, name: Text, tags: [Text]) -> Bool {
  harmless = tags.filter(tag => not is_spoiler(tally, tag))
  (is_name_from(name, harmless) or is_label_from(tally, name, harmless))
    and (harmless.has(name) or not is_spoiler(tally, tidy(name)))
}
