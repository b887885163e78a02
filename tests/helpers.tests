// Tallies and helpers for the tests to share.

import moods { Moods, Options, Profile, Tally }
import unicode
import /bench/community { Shape }

// Has a different member give the book each tag, so a tag that's listed twice counts twice.
pub fn shelve(edit tally: Tally, book: Str, tags: Str) {
  for member, tag in tags.words().list() { tally.add("member {member}", book, tag) }
}

// Has one member give each of the books each of the tags.
pub fn tag_all(edit tally: Tally, books: [Str], tags: [Str], member: Str = "ann") {
  for book in books {
    for tag in tags { tally.add(member, book, tag) }
  }
}

pub fn find_two(tally: Tally) -> Moods { Moods.find(tally, Options { themes: 2 }) }

pub fn titles(profiles: [Profile]) -> List<Text> { profiles.map(profile => profile.book) }

pub fn names(found: Moods) -> List<Text> { found.themes().map(theme => theme.name) }

// Two books are "cozy", two are "cosy", and two are gloomy.
pub fn two_spellings() -> Tally {
  var tally = Tally()
  tag_all(edit tally, ["Emma", "Cranford"], ["cozy", "tea"])
  tag_all(edit tally, ["Heidi", "Matilda"], ["cosy", "tea"])
  tag_all(edit tally, ["Beloved", "The Road"], ["gloom", "grief"])
  tally
}

// Its two themes are "cozy & tea" and "gloom & grief".
pub fn cozy_and_gloomy(take tally: Tally = Tally()) -> Tally {
  tag_all(edit tally, ["Emma", "Cranford", "Heidi"], ["cozy", "tea"])
  tag_all(edit tally, ["Beloved", "The Road"], ["gloom", "grief"])
  tally
}

// Three plain themes, and some books that mix them.
pub fn small_shelf() -> Tally {
  var tally = Tally()
  shelve(edit tally, "Teapot", "cozy cozy cozy tea tea cats")
  shelve(edit tally, "Scones", "cozy cozy tea cats")
  shelve(edit tally, "Kittens", "cozy cozy cats")
  shelve(edit tally, "Quilts", "cozy cozy tea")
  shelve(edit tally, "Parlor", "cozy cozy cozy cozy tea tea cats")
  shelve(edit tally, "Ashes", "gloom gloom gloom grief grief rain")
  shelve(edit tally, "Winter", "gloom gloom grief rain")
  shelve(edit tally, "Elegy", "gloom gloom grief")
  shelve(edit tally, "Pirates", "adventure adventure adventure ships ships maps")
  shelve(edit tally, "Summit", "adventure adventure maps")
  shelve(edit tally, "Wreck", "gloom gloom gloom grief grief rain adventure ships")
  shelve(edit tally, "Voyage", "gloom grief adventure adventure ships maps")
  tally
}

pub fn small_moods() -> Moods { Moods.find(small_shelf(), Options { themes: 3 }) }

pub fn made_up(shape: Shape, seed: Int) -> Tally {
  var tally = Tally()
  community.tag_books(shape, seed, (member, book, tag) => { tally.add(member, book, tag) })
  tally
}

pub type Few = Int where 0 <= it < 6
pub data Tagging { member: Few, book: Few, tag: Few }

pub fn tally_of(taggings: [Tagging]) -> Tally {
  var tally = Tally()
  for each in taggings {
    tally.add("member {each.member}", "book {each.book}", "tag {each.tag}")
  }

  tally
}

// Has `members` members give the book a tag.
pub fn vote(edit tally: Tally, book: Str, tag: Str, members: Int = 1) {
  for member in 0..members { tally.add("member {member}", book, tag) }
}

// Has one member give the book the twenty tags "sad 1" to "sad 20".
pub fn add_sad_tags(edit tally: Tally, book: Str) {
  for tag in 1..=20 { tally.add("ann", book, "sad {tag}") }
}

// A book's share of the themes that a tag leads.
pub fn share_led_by(found: Moods, book: Str, tag: Str) -> Int {
  shares = found.shares(book) else return 0
  var total = 0
  for number, theme in found.themes(1, 0) {
    if theme.tags[0].tag == tag { total += shares.percents[number] }
  }

  total
}

pub fn chars_with(property: Str) -> List<Char> {
  ranges = unicode.property_ranges(property) else panic("it's a property")
  var all = List<Char>()
  for range in ranges.chunks(2) {
    for code in range[0]..=range[1] { all.push(Char.of(u32(code)) else panic("it's a character")) }
  }

  all
}
