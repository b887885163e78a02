// How the books that many members have tagged are described.

import moods { Moods, Options, Tally }
import random
import ./helpers { numbered, sad_tags, share_led_by, vote }

fn cozy_and_sad(cozy_count: Int, sad_count: Int) -> Tally {
  var tally = Tally()
  vote(edit tally, numbered("Cozy", cozy_count), ["cozy"])
  vote(edit tally, numbered("Gloom", sad_count), ["gloom"])
  vote(edit tally, numbered("Gloom", sad_count), sad_tags)
  tally
}

test "one member's twenty sad tags don't overrule ten thousand who say cozy" {
  var tally = cozy_and_sad(100, 100)
  vote(edit tally, ["Hit"], ["cozy"], 10_000)
  vote(edit tally, ["Hit"], sad_tags)
  for seed in 0..100 {
    expect share_led_by(Moods.find(tally, Options { themes: 2, seed }), "Hit", "cozy") >= 90
  }
}

test "a thousand private shelves don't hide two bestsellers' moods" {
  set_time_limit(120s)
  var tally = Tally()
  vote(edit tally, ["Hit"], ["cozy"], 10_000)
  vote(edit tally, ["Sob"], ["gloom"], 10_000)
  for number in 0..1000 {
    vote(edit tally, ["Cozy {number}"], ["cozy"])
    vote(edit tally, ["Gloom {number}"], ["gloom"])
    for book in ["Hit", "Sob"] { tally.add("member {number}", book, "shelf {number}") }
  }

  themes = each(2, 8)
  for seed in 0..100 {
    found = Moods.find(tally, Options { themes, seed })
    expect share_led_by(found, "Hit", "cozy") > 50 and share_led_by(found, "Sob", "gloom") > 50
  }
}

test "ten thousand who mean to read a book don't drown its mood" {
  (without_to_read, least) = each((0, 90), (10, 51))
  var tally = Tally()
  for mood in ["cozy", "gloom"] {
    vote(edit tally, numbered(mood, 100), [mood])
    vote(edit tally, numbered(mood, 100)[without_to_read..], ["to read"])
  }

  vote(edit tally, ["New"], ["to read"], 10_000)
  vote(edit tally, ["New"], ["cozy"], 50)
  for seed in 0..100 {
    expect share_led_by(Moods.find(tally, Options { themes: 2, seed }), "New", "cozy") >= least
  }
}

// The mood may be on few of the books or on nearly all, and there may be themes to spare.
test "one member never outweighs thousands, however many tags they give" (seed: u32) {
  var rng = random.new(seed)
  var tally = cozy_and_sad(rng.between(2, 200), 1 << rng.between(1, 5))
  vote(edit tally, ["Hit"], ["cozy"], rng.between(2000, 4000))
  if rng.chance(0.5) { vote(edit tally, ["Hit"], sad_tags) }
  vote(edit tally, ["Hit", "Other"], numbered("shelf", 1 << rng.below(13)))

  found = Moods.find(tally, Options { themes: rng.between(3, 8), seed })
  expect share_led_by(found, "Hit", "cozy") >= 90
}

test "tags that a few in a thousand gave count for very little" (seed: u32) {
  var rng = random.new(seed)
  var tally = cozy_and_sad(rng.between(10, 40), 40)
  members = rng.between(300, 5000)
  vote(edit tally, ["Hit"], ["cozy"], members)
  for tag in sad_tags {
    vote(edit tally, ["Hit"], [tag], rng.between(1, members / 300))
  }

  expect share_led_by(Moods.find(tally, Options { themes: 2, seed }), "Hit", "cozy") >= 90
}

test "a tag that's on nine books in ten leads no theme, though it has most of the votes" (
  seed: u32,
) {
  var rng = random.new(seed), tally = Tally()
  for mood in ["cozy", "gloom"] {
    for book in 0..20 {
      members = rng.between(1, 3)
      vote(edit tally, ["{mood} {book}"], [mood], members)
      if book >= 2 {
        vote(edit tally, ["{mood} {book}"], ["to read"], members * rng.between(1, 40))
      }
    }
  }

  themes = Moods.find(tally, Options { themes: 2, seed }).themes()
  expect themes.map(theme => theme.tags[0].tag).sorted() == ["cozy", "gloom"]
}

fn new_book_beside_to_read(to_read: Int, cozy: Int) -> Tally {
  var tally = Tally()
  for mood in ["cozy", "gloom"] { vote(edit tally, numbered(mood, 100), [mood, "to read"]) }
  vote(edit tally, ["New"], ["to read"], to_read)
  vote(edit tally, ["New"], ["cozy"], cozy)
  tally
}

test "one member's mood counts for nothing beside a thousand who mean to read the book" {
  options = Options { themes: 2 }
  expect Moods.find(new_book_beside_to_read(999, 1), options).describe("New") == "100% cozy"
  expect Moods.find(new_book_beside_to_read(1000, 2), options).describe("New") == "100% cozy"

  var tally = new_book_beside_to_read(1000, 1)
  expect Moods.find(tally, options).describe("New") fails :no_profile("New")
  tally.ignore("to read")
  expect Moods.find(tally, options).describe("New") == "100% cozy"
}

test "a vote with no weight is still one of the book's tags" {
  options = Options { themes: 2 }
  var tally = Tally()
  vote(edit tally, numbered("Cozy", 3), ["cozy", "tea"])
  vote(edit tally, numbered("Gloom", 3), ["gloom"])
  vote(edit tally, ["Hit"], ["cozy"], 1000)
  expect Moods.find(tally, options).suggest_tags("Hit").map(each => each.tag) == ["tea"]
  vote(edit tally, ["Hit"], ["tea"])
  expect Moods.find(tally, options).suggest_tags("Hit").is_empty()

  vote(edit tally, ["Cozy 0"], ["cats"])
  expect not Moods.find(tally, options).tags.has("cats")
  vote(edit tally, ["Hit"], ["cats"])
  expect Moods.find(tally, options).tags.has("cats")
}
