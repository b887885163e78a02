import moods { Moods, Options, Tally }
import ./shelf { shelve }

fn names(found: Moods) -> List<Text> { found.themes().map(theme => theme.name) }

// Two books have the `tags`, each from that many members, and two others are cozy.
fn four_books(tags: [(Str, Int)], marks: [Str] = []) -> Moods {
  var tally = Tally()
  for book in ["Old Yeller", "Sounder"] {
    for (tag, members) in tags {
      for member in 0..members { tally.add("member {member}", book, tag) }
    }
  }

  for book in ["Emma", "Cranford"] { shelve(edit tally, book, "cozy") }
  for mark in marks { tally.mark_spoiler(mark) }
  Moods.find(tally, Options { themes: 2 })
}

test "a theme's name doesn't spell a spoiler" {
  tags: List<(Str, Int)> = [("the dog", 3), ("dies", 2), ("grief", 1)]
  expect four_books(tags).describe("Old Yeller") == "100% the dog & dies"
  expect four_books(tags, ["the dog dies"]).describe("Old Yeller") == "100% the dog & grief"
  expect four_books(tags[..2], ["the dog dies"]).describe("Old Yeller") == "100% the dog"
}

test "a theme's name doesn't repeat another's, and its tags stay as they are" {
  var tally = Tally()
  for book in 0..40 { shelve(edit tally, "cozy {book}", "cozy") }
  shared = "adventure ".repeat(9) + "maps ".repeat(7)
  for book in 0..6 { shelve(edit tally, "sea {book}", shared + "sea") }
  for book in 0..4 { shelve(edit tally, "desert {book}", shared + "desert") }
  found = Moods.find(tally, Options { themes: 3 })
  expect names(found) == ["cozy", "adventure & maps", "adventure & desert"]
  expect found.themes()[2].tags.map(each => each.tag) == ["adventure", "maps", "desert"]
}
