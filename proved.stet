// Rules that take more than one call: what a reader can be shown, given what members have tagged.

import ./src/factoring { Options }
import ./src/model { Moods }
import ./src/tally { Tally, is_spoiler, voters }

// I'm never told to add a spoiler, or a tag that some member had already given the book.
pub proof fn suggestions_are_new(tally: Tally, options: Options, book: Text, count: Size) {
  claim if Moods.find(tally, options) returns found {
    if found.suggest_tags(book, count) returns suggestions {
      every each in suggestions {
        voters(tally, book, each.tag) == 0 and not is_spoiler(tally, each.tag)
      }
    }
  }
}
