import moods { Moods, Options, Tally }
import unicode
import /src/tally { count }
import ./helpers { chars_with, vote }

// Two of the three gloomy books also have `tag`, so it's shown everywhere unless it's hidden.
fn five_books(tag: Str, marked_before: [Str] = [], marked_after: [Str] = []) -> Moods {
  var tally = Tally()
  for mark in marked_before { tally.mark_spoiler(mark) }
  for book in ["Old Yeller", "Sounder", "The Road"] { tally.add("ann", book, "gloom") }
  for book in ["Old Yeller", "Sounder"] { tally.add("ann", book, tag) }
  for book in ["Emma", "Cranford"] { tally.add("ann", book, "cozy") }
  for mark in marked_after { tally.mark_spoiler(mark) }
  Moods.find(tally, Options { themes: 2 })
}

fn expect_hidden(found: Moods) {
  expect found.describe("Old Yeller") == "100% gloom"
  expect found.suggest_tags("The Road").is_empty()
  expect found.tags == ["cozy", "gloom"]
  expect found.themes().map(theme => theme.name) == ["gloom", "cozy"]
  expect found.themes().flat_map(theme => theme.tags.map(each => each.tag)) == ["gloom", "cozy"]
}

test "a marked spoiler is hidden in brackets, as a hashtag or with an emoji" {
  tag = each("(the dog dies)", "[The Dog Dies]", "#TheDogDies", "the.dog.dies", "the dog dies 😭")
  expect_hidden(five_books(tag, marked_after: ["the dog dies"]))
}

test "a mark can be a hashtag, made before or after the tags are added" {
  expect_hidden(five_books("the dog dies", marked_before: ["#TheDogDies"]))
  expect_hidden(five_books("the dog dies", marked_after: ["#TheDogDies"]))
}

test "a tag whose letters have \"spoiler\" in them needs no mark" {
  expect_hidden(five_books("s.p.o.i.l.e.r: twins"))
}

test "a spoiler is hidden in Turkish capitals" {
  tag = each("SPOİLER: köpek ölüyor", "KEDİ ÖLÜYOR", "KADIN ÖLÜYOR")
  expect_hidden(five_books(tag, marked_after: ["kedi ölüyor", "kadın ölüyor"]))
}

test "other words need their own mark" {
  tag = each("the dog lives", "dog dies", "the dog dies twice")
  expect five_books(tag, marked_after: ["the dog dies"]).tags
    == ["cozy", "gloom", copy tag].sorted()
}

test "a mark with no letters or digits hides only its own tidy spelling" {
  var tally = Tally()
  vote(edit tally, ["Old Yeller", "Sounder"], ["💀", "😭"])
  tally.mark_spoiler("💀")
  expect Moods.find(tally).tags == ["😭"]

  other = each("💀💀", "💀 ending")
  expect five_books(other, marked_after: ["💀"]).tags.has(other)
}

// No two have the same letters and digits, though some differ only by a digit or an accent.
const phrases: List<Text> = [
  "the dog dies", "the dog lives", "dies in book 2", "dies in book 3", "il est tué", "il est tue",
  "пёс умирает", "犬が死ぬ", "मरता", "मरती", "يموت ٢", "يموت ٣", "二〇", "二", "ㅋㅠ",
]

// Spaces, punctuation and emoji, including emoji that have a joiner or a combining mark in them.
const fillers: List<Text> =
  " |\t|\u{3000}|\u{200c}|-|_|.|/|#|%|'|´|(|)|[|]|«|¡|。|+|😭|❤️|👍🏽|👩\u{200d}🚀|🇫🇷|#️⃣".split('|')
    .map(filler => copy filler)

type Phrase = Int where 0 <= it < phrases.size
data Insertion { place: u8, filler: Int where 0 <= it < fillers.size }

// Types fillers before, between and after the characters of a phrase.
fn cluttered(phrase: Str, insertions: [Insertion]) -> Text {
  var pieces = unicode.graphemes(phrase).map(piece => copy piece)
  for each in insertions {
    pieces.insert(Int(each.place) % (pieces.size + 1), fillers[each.filler])
  }

  pieces.join("")
}

test "a mark hides its own phrase and no other, whatever is typed in or around either" (
  marked: Phrase,
  in_mark: List<Insertion>,
  in_tags: List<Insertion>,
) {
  var tally = Tally()
  for phrase in phrases { tally.add("ann", phrase, cluttered(phrase, in_tags)) }
  tally.mark_spoiler(cluttered(phrases[marked], in_mark))

  // Each book is named after its only tag, and is left out with it.
  expect count(tally, 1).books == phrases.filter(phrase => phrase != phrases[marked]).sorted()
}

test "\"spoiler\" is hidden, whatever is typed in or around it" (insertions: List<Insertion>) {
  expect_hidden(five_books(cluttered("big SPOILERS", insertions)))
}

// Digits are listed as emoji for the sake of their keycaps.
fn as_emoji(c: Char) -> Text {
  if c.is_digit() { "{c}\u{fe0f}\u{20e3}" } else { "{c}" }
}

test "no space, punctuation or emoji in Unicode uncovers a spoiler" {
  var tally = Tally()
  tally.mark_spoiler("the dog dies")
  for c in chars_with(each("White_Space", "P", "Emoji")) {
    filler = as_emoji(c)
    tally.add("ann", "Sounder", "{filler}the dog{filler}dies {filler}")
    tally.add("ann", "Sounder", "spoi{filler}ler")
  }

  expect count(tally, 1).tags == []
}

test "a mark hides its tag in the other case, with any of Unicode's letters" {
  var tally = Tally()
  for number, letter in chars_with("Cased") {
    mark = "twist {number} {letter}"
    tally.mark_spoiler(mark)
    for tag in [unicode.upper(mark), unicode.lower(mark), unicode.lower_simple(mark)] {
      tally.add("ann", "Sounder", tag)
    }
  }

  expect count(tally, 1).tags == []
}

test "an emoji that stands for letters is read both with them and without" {
  expect_hidden(five_books("the dog dies™", marked_after: ["the dog dies"]))
  expect_hidden(five_books("Ⓜ️om dies", marked_after: ["mom dies"]))
  expect five_books("Angst™", marked_after: ["the dog dies"]).tags.has("angst™")
  expect five_books("💀™", marked_after: ["💀", ""]).tags.has("💀™")
}

test "a spoiler is hidden when its number is typed as a keycap" {
  expect_hidden(five_books("dies in book 2\u{fe0f}\u{20e3}", marked_after: ["dies in book 2"]))
}

test "any emoji that folds into letters or digits can stand for them, in a tag or in a mark" {
  for c in chars_with("Emoji") {
    emoji = as_emoji(c)
    read_as =
      unicode.nfkc(emoji).char_list().filter(each => unicode.is_letter(each) or each.is_digit())
    if read_as.is_empty() { continue }
    (typed, plain) = ("twist {emoji}", "twist {read_as.map(each => "{each}").join("")}")
    expect_hidden(five_books(typed, marked_after: [plain]))
    expect_hidden(five_books(plain, marked_after: [typed]))
    expect_hidden(five_books("twist", marked_after: [typed]))
  }
}
