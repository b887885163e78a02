import unicode
import /tests/helpers { chars_with }

// Lists the table as (book, tag, members).
fn listed(counts: Counts) -> List<(Text, Text, Int)> {
  var cells = List<(Text, Text, Int)>()
  for row, book in counts.books {
    for cell in counts.members.row(row) { cells.push((book, counts.tags[cell.column], cell.value)) }
  }

  cells
}

test "one member's repeated tag counts once, however it's spelled" {
  var tally = Tally()
  expect tally.add("ann", "Emma", "made me cry") == :counted
  expect tally.add("ann", "Emma", "made me cry") == :repeated
  expect tally.add("ann", "Emma", "#Made-Me-Cry!") == :repeated
  expect tally.add("bo", "Emma", "made_me_cry") == :counted
  expect tally.add("ann", "Dune", "made me cry") == :counted
  expect tally.add("ann", "Dune", " ?! ") == :blank
  expect tally.size() == 3
  expect listed(count(tally, 1)) == [("Dune", "made me cry", 1), ("Emma", "made me cry", 2)]
}

test "a spoiler is left out, whether it's marked before or after it's used" {
  var tally = Tally()
  tally.mark_spoiler("The Dog Dies")
  for tag in ["the-dog-dies", "twin did it", "SPOILER: a dream", "(spoilers)", "cozy"] {
    tally.add("ann", "Emma", tag)
  }

  tally.mark_spoiler("#twin_did_it")
  expect count(tally, 1).tags == ["cozy"]
}

// There are few of each, so that the steps often meet.
type Few = Int where 0 <= it < 3
type Word = Int where 0 <= it < 4
type Step = add(Few, Few, Word, Few) | mark(Word, Few)

const words: List<Text> = ["slow burn", "cozy", "dark", "big spoiler"]

fn typed(word: Word, style: Few) -> Text {
  match style {
    0 => words[word]
    1 => words[word].upper_ascii()
    else => "#{words[word].replace(" ", "-")}!"
  }
}

test "the counts agree with a plain list" (steps: List<Step>, min_books: Few) {
  var tally = Tally(), given = List<(Int, Int, Int)>(), hidden: List<Int> = [3]
  for step in steps {
    match step {
      :add(member, book, word, style) => {
        outcome = tally.add("member {member}", "book {book}", typed(word, style))
        expect outcome == if given.has((member, book, word)) { :repeated } else { :counted }
        given.push((member, book, word))
      }
      :mark(word, style) => {
        tally.mark_spoiler(typed(word, style))
        hidden.push(word)
      }
    }
  }

  var expected = List<(Text, Text, Int)>()
  for word in 0..4 {
    books = [0, 1, 2].filter(book => given.any(each => each.1 == book and each.2 == word))
    if hidden.has(word) or books.size < min_books { continue }
    for book in books {
      members = [0, 1, 2].count(member => given.has((member, book, word)))
      expected.push(("book {book}", words[word], members))
    }
  }

  expect listed(count(tally, min_books)) == expected.sorted()
}

test "a tag in brackets or quotes is a repeat, and punctuation alone is blank" {
  var tally = Tally()
  tally.add("ann", "Emma", "cozy")
  for tag in ["(cozy)", "[cozy]", "«cozy»", "¡cozy!", "cozy。", "(cozy", "((Cozy))!"] {
    expect tally.add("ann", "Emma", tag) == :repeated
  }

  for tag in ["()", "/", ":)"] { expect tally.add("ann", "Emma", tag) == :blank }
}

test "a tag in tildes is a repeat, and other symbols stay" {
  var tally = Tally()
  tally.add("ann", "Emma", "cozy")
  for tag in ["~cozy~", "cozy~", "(~Cozy~)!"] { expect tally.add("ann", "Emma", tag) == :repeated }
  expect tally.add("ann", "Emma", "~~~") == :blank
  for tag in ["1~2", "c++", "<3"] { expect tally.add("ann", "Emma", tag) == :counted }
  expect count(tally, 1).tags == ["1~2", "<3", "c++", "cozy"]
}

test "a point, a minus or a tilde before a number is dropped, but a plus isn't" {
  var tally = Tally()
  typed = ["5 stars", ".5 stars", "-5 stars", "~5 stars", "0.5 stars", "+5 stars"]
  expect typed.map(tag => tally.add("ann", "Emma", tag))
    == [:counted, :repeated, :repeated, :repeated, :counted, :counted]
}

test "a tag with a Turkish capital İ is a repeat" {
  var tally = Tally()
  tally.add("ann", "Emma", "ilginç")
  expect tally.add("ann", "Emma", "İlginç") == :repeated
}

test "a stray joiner, which can't be seen, doesn't make a new tag" {
  var tally = Tally()
  for tag in ["cozy", "عاشقانه"] {
    tally.add("ann", "Emma", tag)
    expect tally.add("ann", "Emma", "{tag}\u{200c}") == :repeated
  }

  expect tally.add("ann", "Emma", "\u{200d}") == :blank
}

test "punctuation that carries meaning is kept" {
  var tally = Tally()
  tags: List<Text> = [
    "c",
    "c#",
    "c++",
    "100%",
    "(re)read",
    "romance (slow burn)",
    "slow burn",
    "slowburn",
  ]
  for tag in tags { expect tally.add("ann", "Emma", tag) == :counted }
  expect count(tally, 1).tags == tags.sorted()
  expect tally.add("ann", "Emma", "(C#)") == :repeated
  expect tally.add("ann", "Emma", "[Romance (slow-burn)]!") == :repeated
}

// Each is a tidy spelling, and most have something at an end that has to stay.
const shown_tags: List<Text> = [
  "cozy", "c#", "c++", "100%", "(re)read", "[re]read (twice)", "books ([c#])", "<5 stars", "😭",
  "猫",
]

test "a tag counts once, whichever of Unicode's punctuation marks is around it" {
  var tally = Tally()
  for tag in shown_tags {
    expect tally.add("ann", "Emma", tag) == :counted
    for mark in chars_with("P") {
      // Straight after the tag, these two would be part of it.
      gap = if unicode.nfkc("{mark}") is "#" | "%" { " " } else { "" }
      expect tally.add("ann", "Emma", "{mark}{tag}{gap}{mark}") == :repeated
    }
  }

  expect count(tally, 1).tags == shown_tags.sorted()
}

// Spells out a text from a few characters, so that they often meet.
fn spelled(alphabet: Str, choices: [u8]) -> Text {
  chars = alphabet.char_list()
  choices.map(choice => "{chars[Int(choice) % chars.size]}").join("")
}

test "a tag counts once inside any run of brackets and quotes" (before: List<u8>, after: List<u8>) {
  alphabet = "()[]（）「」«»\"' .!-~～"
  var tally = Tally()
  for tag in shown_tags {
    tally.add("ann", "Emma", "{spelled(alphabet, before)}{tag}{spelled(alphabet, after)}")
    expect tally.add("ann", "Emma", tag) == :repeated
  }
}

test "a tag that's shown is the same tag when it's typed back" (drawn: List<List<u8>>) {
  var tally = Tally()
  for choices in drawn {
    tally.add("ann", "Emma", spelled("aß()[]#% !-’（＃⑴´‾\u{301}\u{200b}\u{200d}😭", choices))
  }

  for tag in count(tally, 1).tags {
    var again = Tally()
    again.add("ann", "Emma", tag)
    expect count(again, 1).tags == [tag]
  }
}

// Enough tags come first that some votes are filed, and the queue may fill at any step.
test "add records each new vote once, and forgets none" (
  earlier: u8,
  drawn: List<(Text, Text, Text)>,
) {
  var tally = Tally(), given = Set<(Text, Text, Text)>()
  first = List.filled_by(earlier, at => ("member {at % 7}", "book {at % 11}", "Tag-{at % 13}"))
  for (member, book, tag) in first + drawn + first.first_items(9) + drawn {
    tidied = tidy(tag)
    is_repeat = given.has((member, book, tidied))
    expect (tally.tags.get(tidied) is some(id) and tally.votes.has(member, book, id)) == is_repeat
    if tidied.is_empty() or is_repeat {
      before = copy tally.votes
      expect tally.add(member, book, tag) == if is_repeat { :repeated } else { :blank }
      claim identical(tally.votes, before)
    } else {
      expect tally.add(member, book, tag) == :counted
      given.add((member, book, tidied))
    }

    expect tally.size() == given.size
    expect tally.typed_tags.get(Name(tag)) == tally.tags.get(tidied)
  }

  for (member, book, tidied) in given { expect tally.votes.has(member, book, tally.tags[tidied]) }
}
