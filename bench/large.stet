// Times each call, and the updates alone, on a community whose books are evenly tagged.
// Its arguments are the numbers of books and themes, which are 100,000 and 16 by default.

import moods { Moods, Options, Request, Tally }
import /src/factoring
import /src/multiplying { Plan }
import /src/tally { count }
import /src/update { Updater }
import /src/weighting { weigh }
import /communities/even { Shape }
import ./timing { timed }

fn main() -> u8 {
  shape = match Env.args().map(arg => arg.to_int()) {
    [] => shape_of(100_000, 16)
    [some(books), some(themes)] if books >= 1 and themes >= 2 => shape_of(books, themes)
    else => {
      Log.line("usage: large [BOOKS THEMES]")
      return 2
    }
  }

  var tally = Tally()
  timed("making up and adding the tags", () => {
    even.tag_books(shape, 1, (member, book, tag) => { tally.add(member, book, tag) })
  })

  options = Options { themes: shape.themes }
  found = timed("finding the themes", () => Moods.find(tally, options))
  Log.line("  {tally.size()} taggings of {shape.books} books with {found.tags.size} tags")
  Log.line("  {found.fit}")

  time_updates(tally, shape.themes)

  themes = timed("listing the themes", () => found.themes())
  request = Request { like: "book 0", more: [themes[1].tags[0].tag], less: [themes[0].tags[0].tag] }
  _ = timed("browsing", () => found.browse(request))
  _ = timed("finding the nearest", () => found.nearest(themes[0].books[0].shares))
  _ = timed("suggesting tags", () => found.suggest_tags("book 0"))
  0
}

// Times the hot loop alone, through the package's private modules.
fn time_updates(tags: Tally, themes: Int) {
  table = weigh(count(tags, 2).members)
  (by_book, by_tag) = (Plan(table.transposed()), Plan(table))
  var found = factoring.factorize(table, Options { themes, tries: 1, max_rounds: 5 })
  var updater = Updater(found.tags)
  timed("100 updates of the books and of the tags", () => {
    for _ in 0..100 {
      updater.balance(edit found.books, edit found.tags)
      _ = updater.update(edit found.books, by_book, found.tags)
      updater.balance(edit found.tags, edit found.books)
      _ = updater.update(edit found.tags, by_tag, found.books)
    }
  })
}

fn shape_of(books: Int, themes: Int) -> Shape {
  Shape { books, themes, tags_per_theme: 500, taggings_per_book: 50 }
}
