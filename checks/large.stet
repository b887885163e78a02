// Checks that the true themes of five million evenly spread taggings are found, and prints the fit.

import moods { Moods, Options, Request, Tally }
import /communities/even { Shape }

type WrongAnswer = themes_not_recovered | books_not_profiled | question_not_answered

const shape = Shape { books: 100_000, themes: 16, tags_per_theme: 500, taggings_per_book: 50 }

fn main() {
  var tally = Tally()
  even.tag_books(shape, 1, (member, book, tag) => { tally.add(member, book, tag) })
  found = Moods.find(tally, Options { themes: shape.themes })
  Console.print("{found.fit}")

  themes = found.themes()
  origins = Set.of(themes.map(theme => copy theme.tags[0].tag.cut_text(" tag").0))
  if origins.size != shape.themes { fail WrongAnswer.themes_not_recovered }
  if found.profiles().size != shape.books { fail WrongAnswer.books_not_profiled }

  request = Request { like: "book 0", more: [themes[1].tags[0].tag], less: [themes[0].tags[0].tag] }
  if found.browse(request).is_empty()
      or found.nearest(themes[0].books[0].shares).is_empty()
      or found.suggest_tags("book 0").is_empty() {
    fail WrongAnswer.question_not_answered
  }
}
