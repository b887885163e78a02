// Makes up a community of any size whose books are about evenly tagged, and whose tags are named
// after their true themes. It's for seeing whether those themes are found. For the skew and the
// untidy spellings of a real community, see crowd.stet.

import random

pub data Shape { books: Int, themes: Int, tags_per_theme: Int, taggings_per_book: Int }

// The theme that most of a book's tags come from. Later themes have fewer books.
fn main_theme(shape: Shape, book: Int) -> Int {
  place = F64(book) / F64(shape.books)
  (F64(shape.themes) * place * (1.0 + place) / 2.0).floor().to_int() else panic("it's under themes")
}

// Calls `add` with each member, book and tag. Tags are named like "theme 3 tag 14". Of a book's
// tags, 55% are from its main theme, 20% from a second, 15% from any, and 10% are "to read".
pub fn tag_books(shape: Shape, seed: Int, add: fn(Str, Str, Str)) {
  var rng = random.new(seed)
  for book in 0..shape.books {
    title = "book {book}"
    second_theme = rng.below(shape.themes)
    for _ in 0..rng.between(shape.taggings_per_book / 2, shape.taggings_per_book * 3 / 2) {
      member = "member {rng.below(shape.books)}"
      theme = match rng.below(100) {
        0..=54 => main_theme(shape, book)
        55..=74 => second_theme
        75..=89 => rng.below(shape.themes)
        else => {
          add(member, title, "To-Read")
          continue
        }
      }

      // By Zipf's law, a few of a theme's tags get most of the use.
      rank = F64(shape.tags_per_theme + 1).pow(rng.float()).floor()
      add(member, title, "theme {theme} tag {rank}")
    }
  }
}
