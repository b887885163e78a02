// Spoilers with the few emoji that stand for letters or digits, such as ™.

import moods { Moods, Options, Tally }
import random
import unicode
import /src/tally { count }
import ./helpers { find_two, vote }

const cozy_books: List<Text> = ["Emma", "Cranford", "Heidi"]
const gloomy_books: List<Text> = ["Old Yeller", "Sounder", "The Road"]

fn marked_shelf(mark: Str) -> Tally {
  var tally = Tally()
  vote(edit tally, cozy_books, ["cozy"])
  vote(edit tally, gloomy_books, ["gloom"])
  tally.mark_spoiler(mark)
  tally
}

test "a spoiler is hidden when one of its emoji is a letter and another isn't" {
  var tally = marked_shelf("mom dies")
  vote(edit tally, gloomy_books[..2], ["Ⓜ️om dies™"])
  expect find_two(tally).tags == ["cozy", "gloom"]
}

test "nor is such a spoiler used as a label" {
  var tally = marked_shelf("mom dies")
  tally.label("cozy", "Ⓜ️om dies™")
  expect find_two(tally).describe("Emma") == "100% cozy"
}

test "a mark with an emoji hides the tag without it" {
  var tally = marked_shelf("the dog dies™")
  vote(edit tally, gloomy_books[..2], ["the dog dies"])
  expect find_two(tally).tags == ["cozy", "gloom"]
}

test "one member's emoji doesn't hide everybody's harmless tag" {
  var tally = marked_shelf("other")
  vote(edit tally, cozy_books, ["mother"])
  tally.add("bo", "Sounder", "Ⓜ️other")
  expect find_two(tally).tags == ["cozy", "gloom", "mother"]
}

// Each emoji and the letters that it stands for.
const emoji: List<(Text, Text)> = [("Ⓜ️", "m"), ("ℹ️", "i"), ("™", "tm"), ("2️⃣", "2"), ("㊙️", "秘")]

// The last two make one Korean syllable when they meet.
const letters: List<Text> = ["m", "i", "tm", "2", "秘", "t", "é", "ㅋ", "ㅠ"]

// Types some letters as emoji, and adds others for decoration.
fn with_emoji(edit rng: random.Rng, phrase: [Text]) -> List<Text> {
  var typed = List<Text>()
  chance = rng.float() / 2.0
  for piece in phrase {
    stand_in = emoji.first_where(each => each.1 == piece)
    typed.push(if stand_in is some(each) and rng.chance(chance) { each.0 } else { piece })
    if rng.chance(chance) { typed.push(emoji[rng.below(emoji.size)].0) }
  }

  typed
}

// Lists every way to read the pieces, with each emoji as its letters or as nothing.
fn readings(pieces: [Text]) -> List<Text> {
  var all: List<Text> = [""]
  for piece in pieces {
    all = match emoji.first_where(each => each.0 == piece) {
      some(each) => all + all.map(start => start + each.1)
      none => all.map(start => start + piece)
    }
  }

  all.map(reading => unicode.nfkc(reading)).filter(reading => reading != "")
}

fn drawn_phrase(edit rng: random.Rng) -> List<Text> {
  List.filled_by(rng.between(1, 5), _ => letters[rng.below(letters.size)])
}

test "a marked spoiler is hidden, whichever emoji are in the tag and the mark" (seed: u32) {
  var rng = random.new(seed)
  phrase = drawn_phrase(edit rng)
  var tally = marked_shelf(with_emoji(edit rng, phrase).join(""))
  typed = with_emoji(edit rng, phrase).join("")
  vote(edit tally, gloomy_books[..2], [typed])
  tally.label("cozy", typed)
  found = find_two(tally)
  expect found.tags == ["cozy", "gloom"] and found.describe("Emma") == "100% cozy"
}

// Each tag is on a book of its own, which is left out with it.
test "a tag is only hidden for its own readings, whatever other members type" (seed: u32) {
  var rng = random.new(seed), tally = Tally(), harmless = Set<Text>()
  mark = with_emoji(edit rng, drawn_phrase(edit rng))
  tally.mark_spoiler(mark.join(""))
  for _ in 0..20 {
    spoiler = (rng.choice(readings(mark)) else panic("it has letters")).char_list().map(c => "{c}")
    var phrase = copy spoiler
    if rng.chance(0.5) { phrase.push(letters[rng.below(letters.size)]) }
    if rng.chance(0.5) { phrase.remove(0) }
    for pieces in [copy phrase, with_emoji(edit rng, phrase)] {
      typed = pieces.join("")
      tally.add(typed, typed, typed)
      has_several = pieces.count(piece => emoji.any(each => each.0 == piece)) >= 2
      is_marked = Set.of(readings(pieces)).has_any(Set.of(readings(mark)))
      if typed != "" and not has_several and not is_marked { harmless.add(typed) }
    }
  }

  expect count(tally, 1).books == harmless.keys().sorted()
}

test "a tag with several such emoji needs no mark, and hides the group that it's merged into" {
  var tally = marked_shelf("")
  vote(edit tally, cozy_books[..2], ["Top 1️⃣0️⃣", "top 10", "best"])
  expect find_two(tally).tags == ["best", "cozy", "gloom", "top 10"]
  tally.merge("Top 1️⃣0️⃣", "best")
  expect find_two(tally).tags == ["cozy", "gloom"]
  tally.separate("best")
  expect find_two(tally).tags == ["best", "cozy", "gloom", "top 10"]
}

test "a reading with no letters or digits left matches nothing" {
  var tally = marked_shelf("💀™")
  vote(edit tally, gloomy_books[..2], ["💀", "💀™", "💀💀"])
  expect find_two(tally).tags == ["cozy", "gloom", "💀", "💀💀"]
}

test "a spoiler with other letters, digits or accents needs its own mark" {
  var tally = marked_shelf("the dog dies")
  typed: List<Text> = ["the dog dies", "the dog dies <3", "the dóg dies", "omg the dog dies"]
  vote(edit tally, gloomy_books[..2], typed)
  expect find_two(tally).tags
    == ["cozy", "gloom", "omg the dog dies", "the dog dies <3", "the dóg dies"]
}

// In turn, it's only there with the emoji as a letter, with it as nothing, and as it's spelled.
test "\"spoiler\" is found in either reading of a tag, or in its spelling" {
  var tally = marked_shelf("")
  vote(edit tally, gloomy_books[..2], [each("spoℹ️ler", "spoi™ler", "spoiler\u{20e3}\u{301}")])
  expect find_two(tally).tags == ["cozy", "gloom"]
}
