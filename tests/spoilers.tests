import moods { Moods, Options, Tally }
import ./shelf { shelve }

// Two of the three gloomy books also have `tag`, so it's shown everywhere unless it's hidden.
fn five_books(tag: Str, marked_before: [Str] = [], marked_after: [Str] = []) -> Moods {
  var tally = Tally()
  for mark in marked_before { tally.mark_spoiler(mark) }
  for book in ["Old Yeller", "Sounder", "The Road"] { tally.add("ann", book, "gloom") }
  for book in ["Old Yeller", "Sounder"] { tally.add("ann", book, tag) }
  for book in ["Emma", "Cranford"] { tally.add("ann", book, "cozy") }
  for mark in marked_after { tally.mark_spoiler(mark) }
  Moods.find(tally, Options { themes: 2 })
}

fn expect_hidden(found: Moods) {
  expect found.describe("Old Yeller") == "100% gloom"
  expect found.suggest_tags("The Road").is_empty()
  expect found.tags == ["cozy", "gloom"]
  expect found.themes().map(theme => theme.name) == ["gloom", "cozy"]
  expect found.themes().flat_map(theme => theme.tags.map(each => each.tag)) == ["gloom", "cozy"]
}

test "a marked spoiler is hidden in brackets, as a hashtag or with an emoji" {
  tag = each("(the dog dies)", "[The Dog Dies]", "#TheDogDies", "the.dog.dies", "the dog dies 😭")
  expect_hidden(five_books(tag, marked_after: ["the dog dies"]))
}

test "a mark can be a hashtag, made before or after the tags are added" {
  expect_hidden(five_books("the dog dies", marked_before: ["#TheDogDies"]))
  expect_hidden(five_books("the dog dies", marked_after: ["#TheDogDies"]))
}

test "a tag whose letters have \"spoiler\" in them needs no mark" {
  expect_hidden(five_books("s.p.o.i.l.e.r: twins"))
}

test "other words need their own mark" {
  tag = each("the dog lives", "dog dies", "the dog dies twice")
  expect five_books(tag, marked_after: ["the dog dies"]).tags
    == ["cozy", "gloom", copy tag].sorted()
}

test "a mark with no letters or digits hides only its own tidy spelling" {
  var tally = Tally()
  for book in ["Old Yeller", "Sounder"] { shelve(edit tally, book, "💀 😭") }
  tally.mark_spoiler("💀")
  expect Moods.find(tally).tags == ["😭"]

  other = each("💀💀", "💀 ending")
  expect five_books(other, marked_after: ["💀"]).tags.has(other)
}
