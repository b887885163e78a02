// Rules that take more than one call: what a reader can be shown, given what members have tagged.

import ./src/factoring { Options }
import ./src/model { Moods, is_name_from }
import ./src/tally { Tally, is_spoiler, voters }

// I'm never told to add a spoiler, or a tag that some member had already given the book.
pub proof fn suggestions_are_new(tally: Tally, options: Options, book: Text, count: Size) {
  claim if Moods.find(tally, options) returns found {
    if found.suggest_tags(book, count) returns suggestions {
      every each in suggestions {
        voters(tally, book, each.tag) == 0 and not is_spoiler(tally, each.tag)
      }
    }
  }
}

// A theme's name and its leading tags are made only of tags that aren't spoilers.
pub proof fn themes_have_no_spoilers(tally: Tally, options: Options, tags: Size, books: Size) {
  claim if Moods.find(tally, options) returns found {
    if found.themes(tags, books) returns themes {
      every theme in themes {
        is_name_from(theme.name, shown(tally, found.tags))
          and every each in theme.tags { not is_spoiler(tally, each.tag) }
      }
    }
  }
}

// A description has nothing but the book's shares and the themes' names, which have no spoilers.
pub proof fn descriptions_have_no_spoilers(tally: Tally, options: Options, book: Text) {
  claim if Moods.find(tally, options) returns found {
    if found.describe(book) returns words {
      found.is_description(words, book)
        and every name in found.names() { is_name_from(name, shown(tally, found.tags)) }
    }
  }
}

spec fn shown(tally: Tally, tags: [Text]) -> [Text] {
  tags.filter(tag => not is_spoiler(tally, tag))
}
