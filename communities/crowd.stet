// Makes up a large community's day, in which a few books, tags and members have most of the
// taggings, and most have only a handful. Tags are typed untidily, so it's for realistic times and
// for checks at full size. For a small community with plain themes, see even.stet.

import random

pub data Crowd { taggings: Int, members: Int, books: Int, tags: Int, genres: Int }

// With a divisor of 1, the day has 10 million taggings. With one genre, there are no true themes.
pub fn Crowd.of(divisor: Int, genres: Int = 30) -> Crowd {
  Crowd {
    taggings: 10_000_000 / divisor,
    members: 300_000 / divisor,
    books: 200_000 / divisor,
    tags: 50_000 / divisor,
    genres,
  }
}

// Calls `add` with each member, book and typed tag, in no order. One in twenty is a repeat.
pub fn Crowd.tag_books(self, seed: Int, add: fn(Str, Str, Str)) {
  var rng = random.new(seed), given = List<(Int, Int, Int)>(), seen = Set<(Int, Int, Int)>()
  genres = List.filled_by(@books, _ => [rng.below(@genres), rng.below(@genres)])
  for number in 0..@taggings {
    is_repeat = number % 20 == 19
    while not is_repeat {
      book = skewed(edit rng, @books, 1.05)
      drawn = (skewed(edit rng, @members, 1.05), book, @any_tag(edit rng, genres[book]))
      if seen.add(drawn) {
        given.push(drawn)
        break
      }
    }

    (member, book, tag) = given[if is_repeat { rng.below(given.size) } else { given.size - 1 }]
    add("{word(member)}{member % 100}", title(book), typed(tag, rng.below(4)))
  }
}

// The first few tags go on any book, and the rest are dealt out to the genres.
fn Crowd.any_tag(self, edit rng: random.Rng, genres: [Int; 2]) -> Int {
  general = @tags % @genres
  genre = match rng.below(100) {
    0..=49 => genres[0]
    50..=69 => genres[1]
    else => return skewed(edit rng, @tags, 1.2)
  }

  general + genre + @genres * skewed(edit rng, @tags / @genres, 1.6)
}

// The genre that a tag was dealt to, or none for one of the first few.
pub fn Crowd.genre_of(self, tag: Int) -> Int? {
  general = @tags % @genres
  if tag < general { none } else { (tag - general) % @genres }
}

// Gives each way that a tag is typed the tag's number. The first way is its tidy spelling.
pub fn Crowd.tag_numbers(self) -> Map<Text, Int> {
  var numbers = Map<Text, Int>()
  for tag in 0..@tags {
    for way in 0..4 { numbers[typed(tag, way)] = tag }
  }

  numbers
}

// Draws a number under `count`, where the chance of the nth falls as n to the power `-steepness`.
fn skewed(edit rng: random.Rng, count: Int, steepness: F64) -> Int {
  power = 1.0 - steepness
  drawn = (1.0 + rng.float() * (F64(count + 1).pow(power) - 1.0)).pow(1.0 / power)
  drawn.floor().to_int_clamped(1, count) - 1
}

pub fn title(book: Int) -> Text {
  match book % 3 {
    0 => word(book)
    1 => "The {word(book)}"
    else => "A {word(book % 1000)} of {word(book)}"
  }
}

// Each tag is typed in four ways, and one way in twenty isn't ASCII.
pub fn typed(tag: Int, way: Int) -> Text {
  (first, second) = (word(tag % 300), word(tag / 300))
  match way {
    0 => "{first} {second}"
    1 => "#{first}-{second}"
    2 => "{first.upper_ascii()}_{second}!!"
    else => if tag % 5 == 0 { "“{first}\u{2013}{second}…”" } else { " ({first}  {second})" }
  }
}

// Gives each number its own word, in an order that's unlike the alphabet's.
fn word(number: Int) -> Text {
  var spelled = "", left = number + 80
  while left > 0 {
    spelled.push_char(Char("tbmkrdvgzlnfpshw"[left % 16]))
    spelled.push_char(Char("oaiue"[left % 5]))
    left /= 80
  }

  spelled
}
