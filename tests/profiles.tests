import moods { Moods, Options, Tally }
import /communities/even { Shape }
import ./helpers { Tagging, made_up, numbered, small_shelf, tally_of, vote }

test "books are mixtures of the themes, which are numbered largest first" {
  found = Moods.find(small_shelf(), Options { themes: 3 })
  expect found.shares("Teapot")?.percents == [100, 0, 0]
  expect found.shares("Ashes")?.percents == [0, 100, 0]
  expect found.shares("Summit")?.percents == [0, 0, 100]
  expect found.shares("Wreck")?.percents is some([0, 60..=80, 20..=40])
  expect found.shares("Unread") is none
}

test "the themes that a community was made from are found again" {
  shape = Shape { books: 200, themes: 5, tags_per_theme: 20, taggings_per_book: 60 }
  seed = each(0..4)
  found = Moods.find(made_up(shape, seed), Options { themes: 5 })

  var drawn = Map<Text, List<List<Text>>>()
  even.tag_books(shape, seed, (_, book, tag) => {
    if tag.words().get(1)?.to_int() is some(theme) {
      drawn.get_or_insert(book, List.filled(5, List<Text>()))[theme].push(tag)
    }
  })

  // Each true theme has to go with one found theme, and a different one from the others. A book can
  // draw as much from its second theme as its first, in votes or in variety, and then either may
  // lead.
  var pairs = Set<(Int?, Int?)>()
  for book, tags in drawn {
    shares = found.shares(book) else panic("every book has tags from a theme")
    votes = tags.map(given => given.size).sorted()
    most_voted = tags.find_max_by(given => given.size)
    if votes[4] >= 2 * votes[3] and most_voted == tags.find_max_by(given => Set.of(given).size) {
      pairs.add((most_voted, shares.percents.find_max_by(percent => percent)))
    }
  }

  expect pairs.size == 5 and Set.of(pairs.map(pair => pair.1)).size == 5

  origins = found.themes(10).map(theme => Set.of(theme.tags.map(each => copy each.tag[..7])))
  expect origins.all(origin => origin.size == 1)
  expect Set.of(origins.flat_map(origin => origin.keys())).size == 5
}

test "a book whose tags belong to no theme has no profile" {
  var tally = small_shelf()
  vote(edit tally, ["Taxes"], ["forms"])
  vote(edit tally, ["Secret"], ["spoiler"])
  found = Moods.find(tally, Options { themes: 3, min_books: each(1, 2), seed: each(0..4) })
  expect found.shares("Taxes") is none and found.shares("Secret") is none
  expect found.profiles().size == 12
}

test "books that are all alike have one theme" {
  var tally = Tally()
  vote(edit tally, numbered("book", 20), ["cozy"], 2)
  vote(edit tally, numbered("book", 20), ["tea", "cats"])
  found = Moods.find(tally)
  expect found.theme_count() == 1 and found.shares("book 7")?.percents == [100]
}

test "one member's tag on a few books can become a theme, unless min_books is higher" {
  var tally = Tally()
  vote(edit tally, numbered("Cozy", 100), ["cozy"], 50)
  vote(edit tally, numbered("Gloom", 100), ["gloom"], 50)
  vote(edit tally, numbered("Cozy", 3), ["lent to my mother"])
  found = Moods.find(tally, Options { themes: 8 })
  expect found.theme_count() == 3
  expect found.describe("Cozy 0") == "86% cozy, 14% lent to my mother"
  expect found.describe("Cozy 3") == "100% cozy"
  expect Moods.find(tally, Options { themes: 8, min_books: 4 }).theme_count() == 2
}

test "there have to be tags to factor" {
  var tally = Tally()
  expect Moods.find(tally) fails :too_few_tags
  vote(edit tally, ["Teapot"], ["cozy"])
  expect Moods.find(tally) fails :too_few_tags
  expect Moods.find(tally, Options { min_books: 1 }).shares("Teapot")?.percents == [100]
}

type Themes = Int where it >= 1

test "every profile totals 100" (taggings: List<Tagging>, themes: Themes, seed: Int) {
  if taggings.is_empty() { return }
  found = Moods.find(tally_of(taggings), Options { themes, min_books: 1, seed })
  expect 1 <= found.theme_count() <= themes and not found.profiles().is_empty()
  expect 0.0 < found.fit.explained < 1.001
  for profile in found.profiles() {
    percents = profile.shares.percents
    expect percents.size == found.theme_count() and found.shares(profile.book) == profile.shares
    expect percents.all(percent => percent >= 0) and percents.sum() == 100
  }
}

test "repeats, spoilers and the order of the tags change nothing" (
  taggings: List<Tagging>,
  spoilers: List<Tagging>,
) {
  if taggings.is_empty() { return }
  var noisy = Tally()
  for each in spoilers {
    noisy.add("member {each.member}", "book {each.book}", "twist {each.tag}")
  }

  for each in taggings.reversed() + taggings {
    noisy.add("member {each.member}", "book {each.book}", "#TAG-{each.tag}")
  }

  for tag in 0..6 { noisy.mark_spoiler("Twist_{tag}") }
  options = Options { themes: 3, min_books: 1 }
  (found, expected) = (Moods.find(noisy, options), Moods.find(tally_of(taggings), options))
  expect found.profiles() == expected.profiles()
  expect found.tags == expected.tags and found.fit == expected.fit
}
