import moods { Moods, Tally }
import ./helpers { dog_books, names, vote }

// Both books have the tags, and "the dog dies" is marked.
fn marked_tally(tags: [Text]) -> Tally {
  var tally = Tally()
  vote(edit tally, dog_books, tags)
  tally.mark_spoiler("the dog dies")
  tally
}

fn expect_only_grief(tally: Tally) {
  found = Moods.find(tally)
  expect found.tags == ["grief"]
  for tag in ["the dog dies", "dog dies", "#DogDies", "pet death"] {
    expect found.tag_shares(tag) fails :unknown_tag(_)
  }
}

test "a spoiler spreads through groups and letters, for as long as they're grouped" {
  var tally = marked_tally(["dog dies", "#DogDies", "pet death", "grief"])
  expect Moods.find(tally).tags == ["dog dies", "dogdies", "grief", "pet death"]

  tally.merge("the dog dies", "dog dies")
  tally.merge("dogdies", "pet death")
  expect_only_grief(tally)
  tally.ignore("dog dies")
  expect_only_grief(tally)

  tally.stop_ignoring("dog dies")
  tally.separate("the dog dies")
  expect Moods.find(tally).tags == ["dog dies", "grief", "pet death"]

  // The real mark has stayed.
  vote(edit tally, dog_books, ["the dog dies"])
  expect Moods.find(tally).tags == ["dog dies", "grief", "pet death"]
}

test "no theme's name spells a tag that's merged with a spoiler" {
  var tally = marked_tally(["dog", "dies", "grief"])
  vote(edit tally, dog_books, ["dies"], 2)
  vote(edit tally, dog_books, ["dog"], 3)
  expect names(Moods.find(tally)) == ["dog & dies"]
  tally.ignore("dog dies")
  expect names(Moods.find(tally)) == ["dog & dies"]
  tally.merge("dog dies", "the dog dies")
  expect names(Moods.find(tally)) == ["dog & grief"]
}

test "any kind of spoiler hides its group, whichever way it's merged and whether or not it's used" {
  spoiler = each("#TheDogDies", "big SPOILER", "the dog dies™")
  var tally = marked_tally(["pet death", "grief"])
  if each(true, false) { vote(edit tally, dog_books, [spoiler]) }
  if each(true, false) {
    tally.merge(spoiler, "pet death")
  } else {
    tally.merge("pet death", spoiler)
  }

  expect_only_grief(tally)
}

test "a member's emoji hide no group that was merged without them" {
  var tally = marked_tally(["pet death", "grief"])
  tally.merge("the dog diestm", "pet death")
  expect Moods.find(tally).tags == ["grief", "pet death"]
  vote(edit tally, dog_books, ["the dog dies™"])
  expect Moods.find(tally).tags == ["grief", "pet death"]
}

test "emoji in a call hide nothing, unless they're in a merge that still holds" {
  var tally = marked_tally(["the dog diestm", "grief"])
  tally.ignore("the dog dies™")
  tally.stop_ignoring("the dog dies™")
  tally.merge("the dog dies™", "The Dog Dies™!")
  expect tally.merge("the dog dies™", "?!") fails _
  expect Moods.find(tally).tags == ["grief", "the dog diestm"]

  tally.merge("the dog dies™", "pet death")
  expect_only_grief(tally)
  tally.separate(each("the dog dies™", "pet death"))
  expect Moods.find(tally).tags == ["grief", "the dog diestm"]
  tally.merge("the dog diestm", "pet death")
  expect Moods.find(tally).tags == ["grief", "pet death"]
}

test "a lone spoiler doesn't count as marked" {
  var tally = marked_tally(["the dog dies™", "#TheDogDiesTM", "grief"])
  tally.merge("sadness", "grief")
  expect Moods.find(tally).tags == ["grief", "thedogdiestm"]
  tally.merge("the dog dies™", "pet death")
  expect_only_grief(tally)
}
