// Prints a made-up day's taggings for bench/day.stet, as lines of a member, a book and a tag with
// tabs between. Its arguments are a number to divide the day's size by, and the number of genres.

import /communities/crowd { Crowd }

fn main() -> u8 {
  [some(divisor), some(genres)] = Env.args().map(arg => arg.to_int()) else {
    Log.line("usage: make_day DIVISOR GENRES")
    return 2
  }

  Crowd.of(divisor, genres)
    .tag_books(1, (member, book, tag) => Console.print("{member}\t{book}\t{tag}"))
  0
}
