// Spoilers with the few emoji that stand for letters or digits, such as ™.

import moods { Moods, Options, Tally }
import ./shelf { tag_all }

const cozy_books: List<Str> = ["Emma", "Cranford", "Heidi"]
const gloomy_books: List<Str> = ["Old Yeller", "Sounder", "The Road"]

fn marked_shelf(mark: Str) -> Tally {
  var tally = Tally()
  tag_all(edit tally, cozy_books, ["cozy"])
  tag_all(edit tally, gloomy_books, ["gloom"])
  tally.mark_spoiler(mark)
  tally
}

fn find_two(tally: Tally) -> Moods { Moods.find(tally, Options { themes: 2 }) }

test "a spoiler is hidden when one of its emoji is a letter and another isn't" {
  var tally = marked_shelf("mom dies")
  tag_all(edit tally, gloomy_books[..2], ["Ⓜ️om dies™"])
  expect find_two(tally).tags == ["cozy", "gloom"]
}

test "nor is such a spoiler used as a label" {
  var tally = marked_shelf("mom dies")
  tally.label("cozy", "Ⓜ️om dies™")
  expect find_two(tally).describe("Emma") == "100% cozy"
}

test "a mark with an emoji hides the tag without it" {
  var tally = marked_shelf("the dog dies™")
  tag_all(edit tally, gloomy_books[..2], ["the dog dies"])
  expect find_two(tally).tags == ["cozy", "gloom"]
}

test "one member's emoji doesn't hide everybody's harmless tag" {
  var tally = marked_shelf("other")
  tag_all(edit tally, cozy_books, ["mother"])
  tally.add("bo", "Sounder", "Ⓜ️other")
  expect find_two(tally).tags == ["cozy", "gloom", "mother"]
}
