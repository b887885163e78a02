import moods { Moods, Options, Tally }
import random
import /src/tally { count }
import ./helpers { cozy_and_gloomy, dog_books, find_two, names, numbered, vote }

// Two books have the `tags`, each from that many members, and two others are cozy.
fn find_with(tags: [(Str, Int)], marks: [Str] = []) -> Moods {
  var tally = cozy_and_gloomy(cozy: 2, gloomy: 0)
  for (tag, members) in tags { vote(edit tally, dog_books, [tag], members) }
  for mark in marks { tally.mark_spoiler(mark) }
  find_two(tally)
}

test "a theme's name doesn't spell a spoiler" {
  tags: List<(Str, Int)> = [("the dog", 3), ("dies", 2), ("grief", 1)]
  expect find_with(tags).describe("Old Yeller") == "100% the dog & dies"
  expect find_with(tags, ["the dog dies"]).describe("Old Yeller") == "100% the dog & grief"
  expect find_with(tags[..2], ["the dog dies"]).describe("Old Yeller") == "100% the dog"
}

test "a name is a spoiler in each way that a typed tag is" {
  expect names(find_with([("wasp", 2), ("oiler", 1)])).has("wasp")
  expect names(find_with([("💀", 2), ("😭", 1)], ["💀 & 😭"])).has("💀")
  expect names(find_with([("the dog", 2), ("dies 2\u{20e3}", 1)], ["the dog dies"])).has("the dog")

  expect names(find_with([("the dog", 2), ("dies™", 1)], ["the dog dies"])).has("the dog")
  expect names(find_with([("Ⓜ️om", 2), ("dies™", 1)], ["mom dies"])).has("Ⓜom")
}

test "two tags that read as an earlier name aren't used" {
  var tally = Tally()
  vote(edit tally, numbered("old", 3), ["sword & sorcery"])
  for (tag, members) in [("sword", 3), ("sorcery", 2), ("quest", 1)] {
    vote(edit tally, numbered("new", 2), [tag], members)
  }

  expect names(find_two(tally)) == ["sword & sorcery", "sword & quest"]
}

test "a theme's name doesn't repeat another's, and its tags stay as they are" {
  var tally = Tally()
  vote(edit tally, numbered("cozy", 40), ["cozy"])
  (sea, desert) = (numbered("sea", 6), numbered("desert", 4))
  vote(edit tally, sea + desert, ["adventure"], 9)
  vote(edit tally, sea + desert, ["maps"], 7)
  vote(edit tally, sea, ["sea"])
  vote(edit tally, desert, ["desert"])
  found = Moods.find(tally, Options { themes: 3 })
  expect names(found) == ["cozy", "adventure & maps", "adventure & desert"]
  expect found.themes()[2].tags.map(each => each.tag) == ["adventure", "maps", "desert"]
}

// Many pairs of these spell a mark, "spoiler", or what another pair or tag spells.
const words: List<Text> = [
  "the dog",
  "dies",
  "dies 2\u{20e3}",
  "spoi",
  "ler",
  "a",
  "b",
  "c",
  "a & b",
  "b & c",
  "💀",
  "😭",
]

const spoilers: List<Text> = ["the dog dies", "#DiesTheDog", "a b", "(b, c)", "c", "💀 & 😭"]

// The books share a few neighboring words, so that several themes are led by the same ones.
fn drawn_tally(edit rng: random.Rng) -> Tally {
  var tally = Tally()
  first = rng.below(words.size)
  for book in 0..rng.between(2, 10) {
    for rank in 0..5 {
      if rank > 0 and rng.chance(0.5) { continue }
      vote(edit tally, ["book {book}"], [words[(first + rank) % words.size]], rng.between(1, 20))
    }
  }

  tally.add("ann", "Emma", "cozy")
  for mark in spoilers {
    if rng.chance(0.3) { tally.mark_spoiler(mark) }
  }

  tally
}

// Types the words as a new book's only tag, and sees whether the book is left out with it.
fn is_hidden_as_tag(take tally: Tally, typed: Str) -> Bool {
  tally.add("ann", "New", typed)
  not count(tally, 1).books.has("New")
}

test "no name is a spoiler, and only a leading tag alone is repeated" (seed: u32) {
  var rng = random.new(seed)
  tally = drawn_tally(edit rng)
  found = Moods.find(tally, Options { themes: rng.between(1, 6), min_books: 1, seed })
  for number, theme in found.themes() {
    expect not is_hidden_as_tag(tally, theme.name)
    expect theme.name == theme.tags[0].tag or not names(found)[..number].has(theme.name)
  }
}

test "a name has the heaviest second tag that's allowed" (seed: u32) {
  var rng = random.new(seed), pairs = List<Set<Text>>(), expected = List<Text>()
  tally = drawn_tally(edit rng)
  found = Moods.find(tally, Options { themes: rng.between(1, 6), min_books: 1, seed })
  for theme in found.themes(tag_count: 99) {
    leader = theme.tags[0]
    allowed = theme.tags[1..].filter(other => {
      name = "{leader.tag} & {other.tag}"
      other.weight >= 0.01 * leader.weight
        and not is_hidden_as_tag(tally, name)
        and not pairs.has(Set.of([leader.tag, other.tag]))
        and not expected.has(name)
    })

    in_name = [leader.tag] + allowed.first_items(1).map(other => other.tag)
    pairs.push(Set.of(in_name))
    expected.push(in_name.join(" & "))
  }

  expect names(found) == expected
}
