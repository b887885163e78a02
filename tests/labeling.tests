import moods { BlankTag, Moods, Options, Request, Tally }
import /src/tally { label_of }
import ./helpers { chars_with, cozy_and_gloomy, cozy_books, find_two, gloomy_books, names, vote }

// Its two themes are "cozy & tea" and "gloom & grief".
fn tea_and_grief(take start: Tally = Tally()) -> Tally {
  var tally = cozy_and_gloomy(gloomy: 2, tally: start)
  vote(edit tally, cozy_books, ["tea"])
  vote(edit tally, gloomy_books[..2], ["grief"])
  tally
}

test "a label is a theme's whole name, and isn't a tag" {
  label = "Tear-Jerkers! 😭"
  var labeled = Tally()
  labeled.label("#GLOOM", label)
  var tally = tea_and_grief(labeled)
  found = find_two(tally)
  expect names(found) == ["cozy & tea", label]
  expect found.themes()[1].tags.map(each => each.tag) == ["gloom", "grief"]
  expect found.tags == ["cozy", "gloom", "grief", "tea"]
  expect found.describe("The Road") == "100% Tear-Jerkers! 😭"
  expect found.browse(Request { like: "Emma", more: [label] }) fails :unknown_tag(
    "Tear-Jerkers! 😭"
  )
  expect found.blend([(label, 1)]) fails :unknown_tag("Tear-Jerkers! 😭")

  vote(edit tally, ["Little Women"], ["cozy", "tea", "gloom", "grief"])
  expect find_two(tally).describe("Little Women") == "61% Tear-Jerkers! 😭, 39% cozy & tea"
}

test "a label is replaced or removed at the next find" {
  var tally = tea_and_grief()
  tally.label("cozy", "Snug")
  tally.label("cozy", "Comfort Reads")
  earlier = find_two(tally)
  expect earlier.describe("Emma") == "100% Comfort Reads"

  tally.label("Cozy!", "   ")
  expect earlier.describe("Emma") == "100% Comfort Reads"
  expect find_two(tally).describe("Emma") == "100% cozy & tea"
  expect tally.label("?!", each("Puzzles", "")) fails BlankTag { typed: "?!" }
  expect names(find_two(tally)) == ["cozy & tea", "gloom & grief"]
}

test "any white space removes a label" {
  var tally = tea_and_grief()
  tally.label("cozy", "Snug")
  tally.label("cozy", each("", "\t\r\n", "\u{b}\u{c}\u{85}", "\u{a0}\u{2028}\u{3000}", "\u{200b}"))
  expect names(find_two(tally)) == ["cozy & tea", "gloom & grief"]
}

test "a label that can't be seen removes the old one" {
  var tally = tea_and_grief()
  tally.label("cozy", "Snug")
  tally.label("cozy", each("\u{200e}", "\u{ad}", "\u{fe0f}"))
  expect find_two(tally).describe("Emma") == "100% cozy & tea"
}

// U+2800 is the Braille pattern with no dots.
test "any of Unicode's invisible characters removes a label, unless it's beside one that's seen" {
  var tally = Tally()
  property = each("White_Space", "Default_Ignorable_Code_Point", "Cc")
  for c in chars_with(property) + ['\u{2800}'] {
    tally.label("cozy", "{c}☕{c}")
    expect label_of(tally, "cozy") == "{c}☕{c}"
    tally.label("cozy", "{c} \u{200e}{c}")
    expect label_of(tally, "cozy") is none
  }
}

test "a label is kept just as it was typed" {
  label = each("  Snug,\tWARM  ", "???", "Cafe\u{301}™ ＆ ☕\u{fe0f}", "cozy", "gloom")
  var tally = tea_and_grief()
  tally.label("cozy", label)
  expect names(find_two(tally)) == [label, "gloom & grief"]
}

test "only the leading tag's label is used" {
  var tally = tea_and_grief()
  tally.label("grief", "Mourning")
  tally.label("pirates", "Ahoy")
  expect names(find_two(tally)) == ["cozy & tea", "gloom & grief"]
  tally.ignore("gloom")
  expect names(find_two(tally)) == ["cozy & tea", "Mourning"]
}

test "a group uses only the label of the tag that names it" {
  var tally = tea_and_grief()
  tally.label("cozy", "Comfort Reads")
  tally.merge("cozy", "snug")
  expect names(find_two(tally))[0] == "snug & tea"
  tally.label("snug", "Fireside")
  expect names(find_two(tally))[0] == "Fireside"
  tally.separate("cozy")
  expect names(find_two(tally))[0] == "Comfort Reads"
}

test "a label isn't used if another theme has that name by then" {
  var tally = tea_and_grief()
  tally.label("gloom", "Favorites")
  tally.label("cozy", "Favorites")
  expect names(find_two(tally)) == ["Favorites", "gloom & grief"]
  tally.label("gloom", "favorites")
  expect names(find_two(tally)) == ["Favorites", "favorites"]
  tally.label("cozy", "gloom & grief")
  expect names(find_two(tally)) == ["cozy & tea", "favorites"]
}

test "a theme can take the name that a larger one has given up" {
  var tally = tea_and_grief()
  tally.label("gloom", "cozy & tea")
  expect names(find_two(tally)) == ["cozy & tea", "gloom & grief"]
  tally.label("cozy", "Snug")
  expect names(find_two(tally)) == ["Snug", "cozy & tea"]
}

test "a tag that leads two themes labels the larger" {
  var tally = Tally()
  books: List<Text> = ["Emma", "Cranford", "Heidi", "Hobbit", "Redwall"]
  vote(edit tally, books, ["cozy"], 7)
  vote(edit tally, books[..3], ["tea"])
  vote(edit tally, books[3..], ["quest"])
  for book in 1..=6 { tally.add("ann", "Sad {book}", "gloom") }
  expect names(Moods.find(tally, Options { themes: 3 })) == ["gloom", "cozy & tea", "cozy & quest"]

  tally.label("cozy", "Comfort Reads")
  found = Moods.find(tally, Options { themes: 3 })
  expect names(found) == ["gloom", "Comfort Reads", "cozy & quest"]
  expect found.describe("Emma") == "99% Comfort Reads, 1% cozy & quest"
}

test "a label that spells a spoiler isn't used while it does" {
  label = each("The Dog Dies", "#TheDogDies 😭", "the dog & dies", "The Dog Dies™")
  var tally = tea_and_grief()
  tally.label("gloom", label)
  expect names(find_two(tally)) == ["cozy & tea", label]

  tally.mark_spoiler("the dog dies")
  found = find_two(tally)
  expect names(found) == ["cozy & tea", "gloom & grief"]
  expect found.describe("The Road") == "100% gloom & grief"
}

test "a label is a spoiler in each way that a typed tag is" {
  var tally = tea_and_grief()
  tally.mark_spoiler("💀")
  tally.label("gloom", each("Spoiler-Free Reads", "(💀)"))
  expect names(find_two(tally)) == ["cozy & tea", "gloom & grief"]
}

test "a label that's hidden by a merge comes back when the tags are separated" {
  var tally = tea_and_grief()
  tally.mark_spoiler("the dog dies")
  tally.label("gloom", "Pet Death!")
  tally.merge("petdeath", "the dog dies")
  expect names(find_two(tally)) == ["cozy & tea", "gloom & grief"]
  tally.separate("petdeath")
  expect names(find_two(tally)) == ["cozy & tea", "Pet Death!"]
}

test "a label that's no spoiler is used, whatever is marked or ignored" {
  label = each("???", "Dog Stories™", "Books Where the Dog Dies", "💀 😭", "To Read")
  var tally = tea_and_grief()
  for mark in ["the dog dies", "💀", "", "?!"] { tally.mark_spoiler(mark) }
  tally.ignore("to read")
  tally.label("gloom", label)
  expect names(find_two(tally)) == ["cozy & tea", label]
}
