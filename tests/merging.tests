import moods { BlankTag, Moods, Options, Request, Tally }
import ./helpers { names, two_spellings, vote }

// Lists the tags of a tally's one theme, with their weights to three places.
fn weights(tally: Tally) -> List<Text> {
  [theme] = Moods.find(tally).themes() else panic("there should be one theme")
  theme.tags.map(each => "{each.tag} {each.weight.to_fixed(3)}")
}

test "a member counts once for a group, and separating loses no vote" {
  var tally = Tally()
  vote(edit tally, ["Emma", "Cranford"], ["cozy", "Cosy!", "tea"])
  expect names(Moods.find(tally)) == ["cosy & cozy"]
  expect weights(tally) == ["cosy 0.333", "cozy 0.333", "tea 0.333"]

  tally.merge("cosy", "cozy")
  expect names(Moods.find(tally)) == ["cozy & tea"]
  expect weights(tally) == ["cozy 0.500", "tea 0.500"]
  expect tally.size() == 6

  for book in ["Emma", "Cranford"] { expect tally.add("bo", book, "cosy") == :counted }
  expect tally.size() == 8
  expect weights(tally) == ["cozy 0.613", "tea 0.387"]

  tally.separate("cosy")
  expect weights(tally) == ["cosy 0.442", "cozy 0.279", "tea 0.279"]
}

fn expect_both_snug(tally: Tally) {
  found = Moods.find(tally)
  expect found.describe("Emma") == "100% snug" and found.describe("Cranford") == "100% snug"
}

test "a chain of merges goes by the last name, until that tag is separated" {
  var tally = Tally()
  tally.add("ann", "Emma", "cosy")
  tally.add("ann", "Cranford", "comfy")
  expect Moods.find(tally) fails :too_few_tags

  tally.merge("cosy", "comfy")
  tally.merge("comfy", "Snug!")
  expect_both_snug(tally)
  tally.merge("snug", "cosy")
  expect_both_snug(tally)
  tally.merge("homely", "cosy")
  tally.separate("homely")
  expect_both_snug(tally)

  tally.separate("snug")
  expect Moods.find(tally) fails :too_few_tags
}

test "one book with two of a group's tags is still one book" {
  var tally = Tally()
  tally.add("ann", "Emma", "cozy")
  tally.add("bo", "Emma", "cosy")
  tally.merge("cosy", "cozy")
  expect Moods.find(tally) fails :too_few_tags

  expect tally.merge("cozy", "?!") fails BlankTag { typed: "?!" }
  expect tally.merge("~~~", "cozy") fails BlankTag { typed: "~~~" }
  expect tally.merge("~~~", "?!") fails BlankTag { typed: "~~~" }
  expect tally.separate("?!") fails BlankTag { typed: "?!" }
  expect Moods.find(tally, Options { min_books: 1 }).describe("Emma") == "100% cozy"
}

test "any tag of a group stands for it in a request, as the groups were at the find" {
  var tally = two_spellings()
  before = Moods.find(tally, Options { themes: 2 })
  tally.merge("cosy", "cozy")
  tally.merge("snug", "cozy")
  expect before.describe("Heidi") == "100% cosy & cozy"
  expect before.suggest_tags("Heidi").map(each => each.tag) == ["cozy"]
  expect before.blend([("snug", 1)]) fails :unknown_tag("snug")

  found = Moods.find(tally, Options { themes: 2 })
  expect found.tags == ["cozy", "gloom", "grief", "tea"]
  expect found.describe("Heidi") == "100% cozy & tea"
  expect found.suggest_tags("Heidi").is_empty()
  expect found.browse(Request { like: "The Road", more: ["#COSY"] }).map(each => each.book)
    == ["Cranford", "Emma", "Heidi", "Matilda"]
  expect found.browse(Request { like: "Emma", less: ["Snug!"] }).map(each => each.book)
    == ["Beloved", "The Road"]
  expect found.blend([("snug", 1)]).percents == [100, 0]

  tally.separate("snug")
  expect found.blend([("snug", 1)]).percents == [100, 0]
  expect Moods.find(tally, Options { themes: 2 }).blend([("snug", 1)]) fails :unknown_tag("snug")
}

test "a group that nobody has used isn't a tag, even with no minimum" {
  var tally = two_spellings()
  tally.merge("scary", "spooky")
  expect Moods.find(tally, Options { min_books: 0 }).tags
    == ["cosy", "cozy", "gloom", "grief", "tea"]
}
