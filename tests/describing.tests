import moods { Moods, Options, Tally }
import ./helpers { Tagging, numbered, small_moods, small_shelf, tally_of, vote }

test "a theme has its leading tags and books" {
  themes = small_moods().themes(tag_count: 3, book_count: 2)
  expect themes.map(theme => theme.name) == ["cozy & tea", "gloom & grief", "adventure & maps"]
  expect themes[0].tags.map(weighted => weighted.tag) == ["cozy", "tea", "cats"]
  expect themes[0].tags.sum(weighted => weighted.weight).is_near(1.0, 1e-3)
  expect themes[1].books.map(profile => profile.book).sorted() == ["Ashes", "Winter"]
  expect small_moods().themes(0, 0).all(theme => theme.tags.is_empty() and theme.books.is_empty())
}

test "a book is described by its themes, largest first" {
  found = small_moods()
  expect found.describe("Teapot") == "100% cozy & tea"
  [0, gloom, adventure] = (found.shares("Voyage")?.percents else []) else panic("it isn't cozy")
  expect found.describe("Voyage") == "{adventure}% adventure & maps, {gloom}% gloom & grief"
  expect found.describe("Unread") fails :no_profile("Unread")
}

test "a book is offered the tags that books like it have" {
  found = small_moods()
  expect found.suggest_tags("Kittens").map(weighted => weighted.tag) == ["tea"]
  expect found.suggest_tags("Elegy", 1).map(weighted => weighted.tag) == ["rain"]
  expect found.suggest_tags("Teapot").is_empty()
  expect found.suggest_tags("Unread") fails :no_profile("Unread")
}

test "suggestions are new to the book, and likeliest first" (taggings: List<Tagging>) {
  if taggings.is_empty() { return }
  found = Moods.find(tally_of(taggings), Options { themes: 2, min_books: 1 })
  for profile in found.profiles() {
    suggested = found.suggest_tags(profile.book, 6)
    expect suggested.map(weighted => -weighted.weight).is_sorted()
    for given in taggings.filter(each => "book {each.book}" == profile.book) {
      expect suggested.all(weighted => weighted.tag != "tag {given.tag}")
    }
  }
}

test "a spoiler is never shown, even if it's the most popular tag" {
  var tally = small_shelf()
  books: List<Text> = ["Ashes", "Winter", "Wreck"]
  vote(edit tally, books, ["dog-dies", "Dog_Dies", "DOG-DIES!", "#dog-dies"], 36)
  vote(edit tally, books, ["spoiler:twins"], 9)

  // Until it's marked, it does show, so this test would see it.
  expect Moods.find(tally, Options { themes: 3 }).describe("Ashes").contains("dog dies")

  tally.mark_spoiler("dog dies")
  found = Moods.find(tally, Options { themes: 3 })
  var shown = "{found.themes(99, 99)} {found.tags}"
  for profile in found.profiles() {
    shown += "{found.describe(profile.book)} {found.suggest_tags(profile.book, 99)}"
  }

  expect shown.contains("gloom") and not shown.contains("dog") and not shown.contains("twins")
}

test "a theme isn't named after a tag that only rounding left in it" {
  var tally = Tally()
  vote(edit tally, ["Bittersweet"], ["gloom", "cozy", "tea"])
  vote(edit tally, ["Teapot"], ["cozy", "tea"])
  vote(edit tally, ["Winter"], ["gloom"])
  found = Moods.find(tally)
  expect found.describe("Winter") == "100% gloom"
  expect found.themes().map(theme => theme.tags.map(each => each.tag))
    == [["cozy", "tea"], ["gloom"]]
  expect found.suggest_tags("Winter").is_empty()
}

type Themes = Int where 1 <= it <= 6

test "no tag is shown for a trace of weight" (taggings: List<Tagging>, themes: Themes, seed: u8) {
  if taggings.is_empty() { return }
  found = Moods.find(tally_of(taggings), Options { themes, min_books: 1, seed })
  listed = found.themes(tag_count: 6)
  all = listed.flat_map(theme => theme.tags)

  // A tag in a name matters to its theme. So does a listed tag, or else the theme matters to it.
  for number, theme in listed {
    leader = theme.tags[0]
    seconds = theme.tags[1..].filter(each => {
      spellings = ["{leader.tag} & {each.tag}", "{each.tag} & {leader.tag}"]
      each.weight >= 0.01 * leader.weight
        and listed[..number].all(earlier => not spellings.has(earlier.name))
    })

    expect theme.name == ([leader] + seconds.first_items(1)).map(each => each.tag).join(" & ")
    for each in theme.tags {
      expect each.weight >= 0.0099 * theme.tags[0].weight
        or all.all(other => other.tag != each.tag or each.weight >= 0.0099 * other.weight)
    }
  }

  // A book is offered just the tags that its themes list and it lacks.
  for profile in found.profiles() {
    var expected = Set<Text>()
    for theme, percent in profile.shares.percents {
      if percent > 0 { expected.extend(listed[theme].tags.map(each => each.tag)) }
    }

    for given in taggings.filter(each => "book {each.book}" == profile.book) {
      _ = expected.swap_remove("tag {given.tag}")
    }

    expect Set.of(found.suggest_tags(profile.book, 6).map(each => each.tag)) == expected
  }
}

test "a rare tag is suggested for its own theme's books, but doesn't name the theme" {
  var tally = Tally()
  vote(edit tally, numbered("cozy", 2000), ["cozy"])
  vote(edit tally, numbered("bleak", 2000), ["gloom"])
  vote(edit tally, numbered("cozy", 2), ["knitting"])
  found = Moods.find(tally, Options { themes: 2 })
  [rare] = found.suggest_tags("cozy 7") else panic("there's one other cozy tag")
  expect rare.tag == "knitting" and rare.weight < 0.01
  expect found.describe("cozy 7") == "100% cozy"
}
