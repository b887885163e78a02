// Checks that a large community's hundred most tagged books are described by their main genres.

import moods { Moods, Options, Tally }
import /communities/crowd { Crowd }

type WrongAnswer = main_genres_are_faint | top_book_is_misdescribed

data Book { title: Text, votes: Int = 0, genre_votes: List<Int> }

fn main() {
  day = Crowd.of(1)
  numbers = day.tag_numbers()
  var tally = Tally(), books = Map<Text, Book>()
  day.tag_books(1, (member, title, tag) => {
    if tally.add(member, title, tag) is not :counted { return }
    edit book = books.get_or_insert_by(title, () => {
      Book { title, genre_votes: List.filled(day.genres, 0) }
    })

    book.votes += 1
    if day.genre_of(numbers[tag]) is some(genre) { book.genre_votes[genre] += 1 }
  })

  found = Moods.find(tally, Options { themes: 24 })
  genres = found.themes(1, 0).map(theme => day.genre_of(numbers[theme.tags[0].tag]))

  var main_shares = List<Int>()
  for rank, book in books.values().sorted_by(book => -book.votes).first_items(100) {
    main_theme = genres.find(book.genre_votes.find_max_by(votes => votes)) else continue
    percents = found.shares(book.title)?.percents else List.filled(genres.size, 0)
    main_shares.push(percents[main_theme])
    if rank == 0 {
      Log.line("{book.title}: {found.describe(book.title)}")
      if percents.max() != percents[main_theme] { fail WrongAnswer.top_book_is_misdescribed }
    }
  }

  median = main_shares.sorted()[(main_shares.size - 1) / 2]
  Log.line("{main_shares.size} have a theme for their main genre, with a median share of {median}%")
  if median < 30 { fail WrongAnswer.main_genres_are_faint }
}
