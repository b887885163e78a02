// Which tags a mark hides. merged_spoilers.tests has those that a merge does.

import moods { Moods, Tally }
import random
import unicode
import /src/tally { count }
import ./helpers { chars_with, cozy_and_gloomy, cozy_books, dog_books, find_two, vote }

// Two of the three gloomy books also have `tag`, so it's shown everywhere unless it's hidden.
fn find_with(tag: Str, marked_before: [Str] = [], marked_after: [Str] = []) -> Moods {
  var tally = cozy_and_gloomy(cozy: 2)
  for mark in marked_before { tally.mark_spoiler(mark) }
  vote(edit tally, dog_books, [tag])
  for mark in marked_after { tally.mark_spoiler(mark) }
  find_two(tally)
}

fn expect_hidden(found: Moods) {
  expect found.describe("Old Yeller") == "100% gloom"
  expect found.suggest_tags("The Road").is_empty()
  expect found.tags == ["cozy", "gloom"]
  expect found.themes().map(theme => theme.name) == ["gloom", "cozy"]
  expect found.themes().flat_map(theme => theme.tags.map(each => each.tag)) == ["gloom", "cozy"]
}

test "a marked spoiler is hidden in brackets, as a hashtag or with an emoji" {
  tag = each("(the dog dies)", "[The Dog Dies]", "#TheDogDies", "the.dog.dies", "the dog dies 😭")
  expect_hidden(find_with(tag, marked_after: ["the dog dies"]))
}

test "a mark can be a hashtag, made before or after the tags are added" {
  expect_hidden(find_with("the dog dies", marked_before: ["#TheDogDies"]))
  expect_hidden(find_with("the dog dies", marked_after: ["#TheDogDies"]))
}

test "a tag whose letters have \"spoiler\" in them needs no mark" {
  expect_hidden(find_with("s.p.o.i.l.e.r: twins"))
}

test "a spoiler is hidden in Turkish capitals" {
  tag = each("SPOİLER: köpek ölüyor", "KEDİ ÖLÜYOR", "KADIN ÖLÜYOR")
  expect_hidden(find_with(tag, marked_after: ["kedi ölüyor", "kadın ölüyor"]))
}

test "other words need their own mark" {
  tag = each("the dog lives", "dog dies", "the dog dies twice")
  expect find_with(tag, marked_after: ["the dog dies"]).tags == ["cozy", "gloom", copy tag].sorted()
}

test "a spoiler with other letters, digits or accents needs its own mark" {
  var tally = cozy_and_gloomy()
  tally.mark_spoiler("the dog dies")
  typed: List<Text> = ["the dog dies", "the dog dies <3", "the dóg dies", "omg the dog dies"]
  vote(edit tally, dog_books, typed)
  expect find_two(tally).tags
    == ["cozy", "gloom", "omg the dog dies", "the dog dies <3", "the dóg dies"]
}

test "a mark with no letters or digits hides only its own tidy spelling" {
  var tally = Tally()
  vote(edit tally, dog_books, ["💀", "😭"])
  tally.mark_spoiler("💀")
  expect Moods.find(tally).tags == ["😭"]

  other = each("💀💀", "💀 ending")
  expect find_with(other, marked_after: ["💀"]).tags.has(other)
}

// No two have the same letters and digits, though some differ only by a digit or an accent.
const phrases: List<Text> = [
  "the dog dies", "the dog lives", "dies in book 2", "dies in book 3", "il est tué", "il est tue",
  "пёс умирает", "犬が死ぬ", "मरता", "मरती", "يموت ٢", "يموت ٣", "二〇", "二", "ㅋㅠ",
]

// Spaces, punctuation and emoji, including emoji that have a joiner or a combining mark in them.
const fillers: List<Text> =
  " |\t|\u{3000}|\u{200c}|-|_|.|/|#|%|'|´|(|)|[|]|«|¡|。|+|😭|❤️|👍🏽|👩\u{200d}🚀|🇫🇷|#️⃣".split('|')
    .map(filler => copy filler)

type Phrase = Int where 0 <= it < phrases.size
data Insertion { place: u8, filler: Int where 0 <= it < fillers.size }

// Types fillers before, between and after the characters of a phrase.
fn cluttered(phrase: Str, insertions: [Insertion]) -> Text {
  var pieces = unicode.graphemes(phrase).map(piece => copy piece)
  for each in insertions {
    pieces.insert(Int(each.place) % (pieces.size + 1), fillers[each.filler])
  }

  pieces.join("")
}

test "a mark hides its own phrase and no other, whatever is typed in or around either" (
  marked: Phrase,
  in_mark: List<Insertion>,
  in_tags: List<Insertion>,
) {
  var tally = Tally()
  for phrase in phrases { tally.add("ann", phrase, cluttered(phrase, in_tags)) }
  tally.mark_spoiler(cluttered(phrases[marked], in_mark))

  // Each book is named after its only tag, and is left out with it.
  expect count(tally, 1).books == phrases.filter(phrase => phrase != phrases[marked]).sorted()
}

test "\"spoiler\" is hidden, whatever is typed in or around it" (insertions: List<Insertion>) {
  expect_hidden(find_with(cluttered("big SPOILERS", insertions)))
}

// Digits are listed as emoji for the sake of their keycaps.
fn as_emoji(c: Char) -> Text {
  if c.is_digit() { "{c}\u{fe0f}\u{20e3}" } else { "{c}" }
}

test "no space, punctuation or emoji in Unicode uncovers a spoiler" {
  var tally = Tally()
  tally.mark_spoiler("the dog dies")
  for c in chars_with(each("White_Space", "P", "Emoji")) {
    filler = as_emoji(c)
    tally.add("ann", "Sounder", "{filler}the dog{filler}dies {filler}")
    tally.add("ann", "Sounder", "spoi{filler}ler")
  }

  expect count(tally, 1).tags == []
}

test "a mark hides its tag in the other case, with any of Unicode's letters" {
  var tally = Tally()
  for number, letter in chars_with("Cased") {
    mark = "twist {number} {letter}"
    tally.mark_spoiler(mark)
    for tag in [unicode.upper(mark), unicode.lower(mark), unicode.lower_simple(mark)] {
      tally.add("ann", "Sounder", tag)
    }
  }

  expect count(tally, 1).tags == []
}

// The rest are about the few emoji that can stand for letters or digits, such as ™.

test "an emoji that stands for letters is read both with them and without" {
  expect_hidden(find_with("the dog dies™", marked_after: ["the dog dies"]))
  expect_hidden(find_with("Ⓜ️om dies", marked_after: ["mom dies"]))
  expect find_with("Angst™", marked_after: ["the dog dies"]).tags.has("angst™")
  expect find_with("💀™", marked_after: ["💀", ""]).tags.has("💀™")
}

test "a spoiler is hidden when its number is typed as a keycap" {
  expect_hidden(find_with("dies in book 2\u{fe0f}\u{20e3}", marked_after: ["dies in book 2"]))
}

test "any emoji that folds into letters or digits can stand for them, in a tag or in a mark" {
  for c in chars_with("Emoji") {
    emoji = as_emoji(c)
    read_as =
      unicode.nfkc(emoji).char_list().filter(each => unicode.is_letter(each) or each.is_digit())
    if read_as.is_empty() { continue }
    (typed, plain) = ("twist {emoji}", "twist {read_as.map(each => "{each}").join("")}")
    expect_hidden(find_with(typed, marked_after: [plain]))
    expect_hidden(find_with(plain, marked_after: [typed]))
    expect_hidden(find_with("twist", marked_after: [typed]))
  }
}

// In turn, it's only there with the emoji as a letter, with it as nothing, and as it's spelled.
test "\"spoiler\" is found in either reading of a tag, or in its spelling" {
  expect_hidden(find_with(each("spoℹ️ler", "spoi™ler", "spoiler\u{20e3}\u{301}")))
}

test "a spoiler is hidden when one of its emoji is a letter and another isn't" {
  var tally = cozy_and_gloomy()
  tally.mark_spoiler("mom dies")
  vote(edit tally, dog_books, ["Ⓜ️om dies™"])
  expect find_two(tally).tags == ["cozy", "gloom"]
}

test "nor is such a spoiler used as a label" {
  var tally = cozy_and_gloomy()
  tally.mark_spoiler("mom dies")
  tally.label("cozy", "Ⓜ️om dies™")
  expect find_two(tally).describe("Emma") == "100% cozy"
}

test "a mark with an emoji hides the tag without it" {
  var tally = cozy_and_gloomy()
  tally.mark_spoiler("the dog dies™")
  vote(edit tally, dog_books, ["the dog dies"])
  expect find_two(tally).tags == ["cozy", "gloom"]
}

test "one member's emoji doesn't hide everybody's harmless tag" {
  var tally = cozy_and_gloomy()
  tally.mark_spoiler("other")
  vote(edit tally, cozy_books, ["mother"])
  tally.add("bo", "Sounder", "Ⓜ️other")
  expect find_two(tally).tags == ["cozy", "gloom", "mother"]
}

test "a tag with several such emoji needs no mark, and hides the group that it's merged into" {
  var tally = cozy_and_gloomy()
  vote(edit tally, cozy_books[..2], ["Top 1️⃣0️⃣", "top 10", "best"])
  expect find_two(tally).tags == ["best", "cozy", "gloom", "top 10"]
  tally.merge("Top 1️⃣0️⃣", "best")
  expect find_two(tally).tags == ["cozy", "gloom"]
  tally.separate("best")
  expect find_two(tally).tags == ["best", "cozy", "gloom", "top 10"]
}

test "a reading with no letters or digits left matches nothing" {
  var tally = cozy_and_gloomy()
  tally.mark_spoiler("💀™")
  vote(edit tally, dog_books, ["💀", "💀™", "💀💀"])
  expect find_two(tally).tags == ["cozy", "gloom", "💀", "💀💀"]
}

// Each emoji and the letters that it stands for.
const stand_ins: List<(Text, Text)> = [
  ("Ⓜ️", "m"),
  ("ℹ️", "i"),
  ("™", "tm"),
  ("2️⃣", "2"),
  ("㊙️", "秘"),
]

// The last two make one Korean syllable when they meet.
const letters: List<Text> = ["m", "i", "tm", "2", "秘", "t", "é", "ㅋ", "ㅠ"]

// Types some letters as emoji, and adds others for decoration.
fn with_emoji(edit rng: random.Rng, phrase: [Text]) -> List<Text> {
  var typed = List<Text>()
  chance = rng.float() / 2.0
  for piece in phrase {
    stand_in = stand_ins.first_where(each => each.1 == piece)
    typed.push(if stand_in is some(each) and rng.chance(chance) { each.0 } else { piece })
    if rng.chance(chance) { typed.push(stand_ins[rng.below(stand_ins.size)].0) }
  }

  typed
}

// Lists every way to read the pieces, with each emoji as its letters or as nothing.
fn plain_readings(pieces: [Text]) -> List<Text> {
  var all: List<Text> = [""]
  for piece in pieces {
    all = match stand_ins.first_where(each => each.0 == piece) {
      some(each) => all + all.map(start => start + each.1)
      none => all.map(start => start + piece)
    }
  }

  all.map(reading => unicode.nfkc(reading)).filter(reading => reading != "")
}

fn drawn_phrase(edit rng: random.Rng) -> List<Text> {
  List.filled_by(rng.between(1, 5), _ => letters[rng.below(letters.size)])
}

test "a marked spoiler is hidden, whichever emoji are in the tag and the mark" (seed: u32) {
  var rng = random.new(seed)
  phrase = drawn_phrase(edit rng)
  var tally = cozy_and_gloomy()
  tally.mark_spoiler(with_emoji(edit rng, phrase).join(""))
  typed = with_emoji(edit rng, phrase).join("")
  vote(edit tally, dog_books, [typed])
  tally.label("cozy", typed)
  found = find_two(tally)
  expect found.tags == ["cozy", "gloom"] and found.describe("Emma") == "100% cozy"
}

// Each tag is on a book of its own, which is left out with it.
test "a tag is only hidden for its own readings, whatever other members type" (seed: u32) {
  var rng = random.new(seed), tally = Tally(), harmless = Set<Text>()
  mark = with_emoji(edit rng, drawn_phrase(edit rng))
  tally.mark_spoiler(mark.join(""))
  for _ in 0..20 {
    spoiler =
      (rng.choice(plain_readings(mark)) else panic("it has letters")).char_list().map(c => "{c}")
    var phrase = copy spoiler
    if rng.chance(0.5) { phrase.push(letters[rng.below(letters.size)]) }
    if rng.chance(0.5) { phrase.remove(0) }
    for pieces in [copy phrase, with_emoji(edit rng, phrase)] {
      typed = pieces.join("")
      tally.add(typed, typed, typed)
      has_several = pieces.count(piece => stand_ins.any(each => each.0 == piece)) >= 2
      is_marked = Set.of(plain_readings(pieces)).has_any(Set.of(plain_readings(mark)))
      if typed != "" and not has_several and not is_marked { harmless.add(typed) }
    }
  }

  expect count(tally, 1).books == harmless.keys().sorted()
}
