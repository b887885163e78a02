// How the books that many members have tagged are described.

import moods { Moods, Options, Tally }
import ./shelf { add_sad_tags, share_led_by, vote }

test "one member's twenty sad tags don't overrule ten thousand who say cozy" {
  var tally = Tally()
  for book in 0..100 {
    vote(edit tally, "Cozy {book}", "cozy")
    vote(edit tally, "Gloom {book}", "gloom")
    add_sad_tags(edit tally, "Gloom {book}")
  }

  vote(edit tally, "Hit", "cozy", 10_000)
  add_sad_tags(edit tally, "Hit")
  for seed in 0..100 {
    expect share_led_by(Moods.find(tally, Options { themes: 2, seed }), "Hit", "cozy") >= 90
  }
}

test "a thousand private shelves don't hide two bestsellers' moods" {
  set_time_limit(120s)
  var tally = Tally()
  vote(edit tally, "Hit", "cozy", 10_000)
  vote(edit tally, "Sob", "gloom", 10_000)
  for number in 0..1000 {
    vote(edit tally, "Cozy {number}", "cozy")
    vote(edit tally, "Gloom {number}", "gloom")
    for book in ["Hit", "Sob"] { tally.add("member {number}", book, "shelf {number}") }
  }

  themes = each(2, 8)
  for seed in 0..100 {
    found = Moods.find(tally, Options { themes, seed })
    expect share_led_by(found, "Hit", "cozy") > 50 and share_led_by(found, "Sob", "gloom") > 50
  }
}

test "ten thousand who mean to read a book don't drown its mood" {
  (without_to_read, least) = each((0, 90), (10, 51))
  var tally = Tally()
  for mood in ["cozy", "gloom"] {
    for book in 0..100 {
      vote(edit tally, "{mood} {book}", mood)
      if book >= without_to_read { vote(edit tally, "{mood} {book}", "to read") }
    }
  }

  vote(edit tally, "New", "to read", 10_000)
  vote(edit tally, "New", "cozy", 50)
  for seed in 0..100 {
    expect share_led_by(Moods.find(tally, Options { themes: 2, seed }), "New", "cozy") >= least
  }
}
