// Tallies and helpers for the tests to share.

import moods { Moods, Options, Profile, Tally }
import unicode
import /communities/even { Shape }

// Has the same `members` members give each of the books each of the tags.
pub fn vote(edit tally: Tally, books: [Text], tags: [Text], members: Int = 1) {
  for book in books {
    for tag in tags {
      for member in 0..members { tally.add("member {member}", book, tag) }
    }
  }
}

// Lists `count` titles or tags, such as "Cozy 0", "Cozy 1" and so on.
pub fn numbered(name: Str, count: Int, first: Int = 0) -> List<Text> {
  List.filled_by(count, at => "{name} {first + at}")
}

pub const sad_tags = numbered("sad", 20, first: 1)

pub fn find_two(tally: Tally) -> Moods { Moods.find(tally, Options { themes: 2 }) }

pub fn titles(profiles: [Profile]) -> List<Text> { profiles.map(profile => profile.book) }

pub fn names(found: Moods) -> List<Text> { found.themes().map(theme => theme.name) }

// Two books are "cozy", two are "cosy", and two are gloomy.
pub fn two_spellings() -> Tally {
  var tally = Tally()
  vote(edit tally, ["Emma", "Cranford"], ["cozy", "tea"])
  vote(edit tally, ["Heidi", "Matilda"], ["cosy", "tea"])
  vote(edit tally, ["Beloved", "The Road"], ["gloom", "grief"])
  tally
}

pub const cozy_books: List<Text> = ["Emma", "Cranford", "Heidi"]
pub const gloomy_books: List<Text> = ["The Road", "Old Yeller", "Sounder"]

// These are the gloomy books that the tests give spoilers to.
pub const dog_books: List<Text> = ["Old Yeller", "Sounder"]

// The first `cozy` of the cozy books have "cozy", and the first `gloomy` of the others have
// "gloom".
pub fn cozy_and_gloomy(cozy: Size = 3, gloomy: Size = 3, take tally: Tally = Tally()) -> Tally {
  vote(edit tally, cozy_books[..cozy], ["cozy"])
  vote(edit tally, gloomy_books[..gloomy], ["gloom"])
  tally
}

// Three plain themes, and some books that mix them.
pub fn small_shelf() -> Tally {
  books: List<(Text, List<(Text, Int)>)> = [
    ("Teapot", [("cozy", 3), ("tea", 2), ("cats", 1)]),
    ("Scones", [("cozy", 2), ("tea", 1), ("cats", 1)]),
    ("Kittens", [("cozy", 2), ("cats", 1)]),
    ("Quilts", [("cozy", 2), ("tea", 1)]),
    ("Parlor", [("cozy", 4), ("tea", 2), ("cats", 1)]),
    ("Ashes", [("gloom", 3), ("grief", 2), ("rain", 1)]),
    ("Winter", [("gloom", 2), ("grief", 1), ("rain", 1)]),
    ("Elegy", [("gloom", 2), ("grief", 1)]),
    ("Pirates", [("adventure", 3), ("ships", 2), ("maps", 1)]),
    ("Summit", [("adventure", 2), ("maps", 1)]),
    ("Wreck", [("gloom", 3), ("grief", 2), ("rain", 1), ("adventure", 1), ("ships", 1)]),
    ("Voyage", [("gloom", 1), ("grief", 1), ("adventure", 2), ("ships", 1), ("maps", 1)]),
  ]

  var tally = Tally()
  for (book, tags) in books {
    for (tag, members) in tags { vote(edit tally, [book], [tag], members) }
  }

  tally
}

pub fn small_moods() -> Moods { Moods.find(small_shelf(), Options { themes: 3 }) }

pub fn made_up(shape: Shape, seed: Int) -> Tally {
  var tally = Tally()
  even.tag_books(shape, seed, (member, book, tag) => { tally.add(member, book, tag) })
  tally
}

pub type Few = Int where 0 <= it < 6
pub data Tagging { member: Few, book: Few, tag: Few }

pub fn tally_of(taggings: [Tagging]) -> Tally {
  var tally = Tally()
  for each in taggings {
    tally.add("member {each.member}", "book {each.book}", "tag {each.tag}")
  }

  tally
}

// A book's share of the themes that a tag leads.
pub fn share_led_by(found: Moods, book: Str, tag: Str) -> Int {
  shares = found.shares(book) else return 0
  var total = 0
  for number, theme in found.themes(1, 0) {
    if theme.tags[0].tag == tag { total += shares.percents[number] }
  }

  total
}

pub fn chars_with(property: Str) -> List<Char> {
  ranges = unicode.property_ranges(property) else panic("it's a property")
  var all = List<Char>()
  for range in ranges.chunks(2) {
    for code in range[0]..=range[1] { all.push(Char.of(u32(code)) else panic("it's a character")) }
  }

  all
}
