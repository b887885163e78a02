import moods { BlankTag, Moods, Options, Problem, Request, Tally }
import ./helpers { names, two_spellings, vote }

const two_themes = Options { themes: 2 }

test "an ignored group makes no theme, until it's no longer ignored" {
  var tally = two_spellings()
  tally.merge("cosy", "cozy")
  for book in 1..=15 {
    tally.add("ann", "Unread {book}", if book <= 8 { "to read" } else { "TBR" })
  }

  expect names(Moods.find(tally, two_themes)) == ["to read", "tbr"]
  tally.merge("tbr", "to read")
  expect names(Moods.find(tally, two_themes)) == ["to read", "cozy & tea"]

  tally.ignore("#TBR")
  found = Moods.find(tally, two_themes)
  expect names(found) == ["cozy & tea", "gloom & grief"]
  for book in 1..=15 { expect found.describe("Unread {book}") fails :no_profile(_) }
  expect found.browse(Request { like: "Emma", more: ["to read"] }) fails :unknown_tag("to read")
  expect found.blend([("tbr", 1)]) fails :unknown_tag("tbr")

  tally.stop_ignoring("to read")
  expect names(Moods.find(tally, two_themes)) == ["to read", "cozy & tea"]
}

test "ignoring goes with the tag, and by its tidy spelling" {
  var tally = Tally()
  vote(edit tally, ["Emma", "Cranford"], ["to read", "tbr", "toread", "cozy"])
  tally.ignore("to read")
  tally.merge("to read", "tbr")
  expect Moods.find(tally).tags == ["cozy", "toread"]
  tally.separate("to read")
  expect Moods.find(tally).tags == ["cozy", "tbr", "toread"]
}

test "an ignored tag is still counted by add, and its votes come back" {
  var tally = Tally()
  tally.ignore("To-Read")
  for book in ["Emma", "Cranford"] { expect tally.add("ann", book, "to read") == :counted }
  expect tally.add("ann", "Emma", "to read") == :repeated and tally.size() == 2
  expect Moods.find(tally) fails :too_few_tags
  expect "{Problem.too_few_tags}"
    == "apart from spoilers and ignored tags, no tag is on as many books as min_books asks"

  tally.stop_ignoring("to read")
  expect Moods.find(tally).describe("Emma") == "100% to read"
}

test "a blank tag can't be ignored" {
  var tally = Tally()
  expect tally.ignore("?!") fails BlankTag { typed: "?!" }
  expect tally.stop_ignoring("?!") fails BlankTag { typed: "?!" }
  expect "{BlankTag { typed: "?!" }}" == "the tag \"?!\" has nothing but spaces and punctuation"
}
