import moods { Moods, Options, Problem, Profile, Request, Shares, Tally }
import random
import /communities/even { Shape }
import ./helpers {
  Few, Tagging, made_up, numbered, sad_tags, small_moods, small_shelf, tally_of, titles, vote,
}

test "this book, with less gloom and more adventure" {
  found = small_moods()
  request = Request { like: "Ashes", less: ["Gloom"], more: ["#adventure"] }
  expect titles(found.browse(request)) == ["Wreck", "Voyage", "Pirates", "Summit"]
  expect titles(found.browse(Request { ..request, step: 100, count: 1 })) == ["Pirates"]
  expect titles(found.browse(Request { ..request, like: "Wreck" }))
    == ["Voyage", "Pirates", "Summit"]
}

test "with no wishes, the answers are the most alike, and the more tagged wins a tie" {
  answers = small_moods().browse(Request { like: "Scones", count: 4 })
  expect titles(answers) == ["Parlor", "Teapot", "Kittens", "Quilts"]
}

test "less of what a book lacks means none of it" {
  answers = small_moods().browse(Request { like: "Summit", less: ["cozy"], count: 99 })
  expect titles(answers).sorted() == ["Ashes", "Elegy", "Pirates", "Voyage", "Winter", "Wreck"]
}

test "a request that no book meets has no answers" {
  found = small_moods()
  expect found.browse(Request { like: "Pirates", more: ["adventure"] }).is_empty()
  expect found.browse(Request { like: "Wreck", more: ["gloom"], less: ["gloom"] }).is_empty()
}

test "unknown books and tags are refused, and a spoiler looks like any unknown tag" {
  var tally = small_shelf()
  vote(edit tally, ["Ashes", "Winter"], ["twist"])
  tally.mark_spoiler("twist")
  found = Moods.find(tally, Options { themes: 3 })
  expect found.browse(Request { like: "Unread" }) fails :no_profile("Unread")

  tag = each("twist", "aardvark", "zebra", "")
  expect found.browse(Request { like: "Ashes", more: [tag] }) fails :unknown_tag(tag)
  expect found.browse(Request { like: "Ashes", less: [tag] }) fails :unknown_tag(tag)
  expect found.blend([(tag, 1)]) fails :unknown_tag(tag)
}

test "books can be browsed by a mixture of tags or of themes" {
  found = small_moods()
  mixture = found.blend([("gloom", 2), ("maps", 1)])
  expect titles(found.nearest(mixture, 2)) == ["Wreck", "Ashes"]
  expect found.blend([("cats", 3), ("rain", 1)]).percents == [75, 25, 0]
  expect found.blend([("cats", 0)]) fails :empty_blend

  sliders = Shares.of([0, 1, 2]) else panic("the weights are positive")
  expect titles(found.nearest(sliders, 1)) == ["Voyage"]
}

test "a mixture with more shares than there are themes is refused" {
  var tally = Tally()
  vote(edit tally, ["Emma", "Cranford"], ["cozy"])
  found = Moods.find(tally, Options { themes: 2 })
  expect found.theme_count() == 1

  expect nearest_to(found, [60, 40]) fails :wrong_share_count(2, 1)
  expect "{Problem.wrong_share_count(2, 1)}"
    == "there are 2 shares and 1 theme, but a mixture needs a share for each theme"
  expect nearest_to(found, [100]) == ["Cranford", "Emma"]
}

fn nearest_to(found: Moods, weights: [Int], count: Size = 5) -> List<Text> fails Problem {
  mixture = Shares.of(weights) else fail :empty_blend
  titles(found.nearest(mixture, count))
}

test "nearest answers any mixture that has a share for each theme, and refuses the rest" (
  taggings: List<Tagging>,
  themes: Few,
  weight: u32,
  count: Size,
) {
  if taggings.is_empty() { return }
  found = Moods.find(tally_of(taggings), Options { themes: 1 + themes, min_books: 1 })
  for size in 1..=7 {
    weights = List.filled_by(size, at => 1 + at * weight)
    if size == found.theme_count() {
      expect nearest_to(found, weights, count).size == min(count, found.profiles().size)
    } else {
      expect nearest_to(found, weights, count) fails :wrong_share_count(size, found.theme_count())
    }
  }
}

fn plain_level(book: Shares, tag: Shares) -> Int {
  List.filled_by(book.percents.size, theme => book.percents[theme] * tag.percents[theme]).sum()
}

test "the answers are all the books that go the right way, nearest first" (seed: u32, book: Few) {
  shape = Shape { books: 40, themes: 4, tags_per_theme: 4, taggings_per_book: 30 }
  found = Moods.find(made_up(shape, seed), Options { themes: 4, tries: 1 })
  (wanted, unwanted) = (found.themes()[1].tags[0].tag, found.themes()[0].tags[0].tag)
  (more, less) = (found.tag_shares(wanted), found.tag_shares(unwanted))
  like = "book {book}"
  start = found.shares(like) else panic("every book has tags from a theme")

  right_way = found.profiles().filter(each => {
    fall = plain_level(start, less) - plain_level(each.shares, less)
    has_less = fall >= 300 or (fall >= 0 and plain_level(each.shares, less) <= 300)
    has_less and plain_level(each.shares, more) - plain_level(start, more) >= 300
  })

  expected = right_way.sorted_by(each => [0, 1, 2, 3].sum(theme => {
    aim = 100 * start.percents[theme] + 30 * (more.percents[theme] - less.percents[theme])
    (100 * each.shares.percents[theme] - max(aim, 0)).pow(2)
  }))

  expect found.browse(Request { like, more: [wanted], less: [unwanted], count: 99 }) == expected
}

test "a request may name a tag thousands of times, and ask for any number of books" {
  found = small_moods()
  request = Request {
    like: "Ashes",
    more: List<Text>.filled(5000, "adventure"),
    count: Size.max_items(),
  }

  expect titles(found.browse(request)) == ["Pirates", "Summit", "Voyage", "Wreck"]
  expect found.browse(Request { ..request, count: 0 }).is_empty()
}

// "Gloom" leads the Sad books' theme, among many tags, and comes last in the Quest books'.
fn sad_quest_and_cozy(sad_votes: Int) -> Tally {
  var tally = Tally()
  vote(edit tally, numbered("Sad", 100), ["gloom"], 50)
  vote(edit tally, numbered("Sad", 100), sad_tags, sad_votes)
  vote(edit tally, numbered("Quest", 100), ["adventure"], 5)
  vote(edit tally, numbered("Quest", 100), ["gloom"], 2)
  vote(edit tally, numbered("Cozy", 300), ["cozy"], 5)
  tally
}

fn kinds(profiles: [Profile]) -> Text { profiles.map(each => each.book.cut(' ').0).join(" ") }

test "less gloom leads away from the books whose theme gloom leads" {
  tally = sad_quest_and_cozy(each(1, 5))
  for seed in 0..100 {
    found = Moods.find(tally, Options { seed })
    expect kinds(found.browse(Request { like: "Quest 0", less: ["gloom"] }))
      == "Cozy Cozy Cozy Cozy Cozy"
    expect kinds(found.browse(Request { like: "Sad 0", less: ["gloom"], more: ["adventure"] }))
      == "Quest Quest Quest Quest Quest"
    expect kinds(found.browse(Request { like: "Sad 0", more: ["gloom"] })) == ""
    expect kinds(found.browse(Request { like: "Quest 0", more: ["gloom"] }))
      == "Sad Sad Sad Sad Sad"
    expect found.blend([("gloom", 1)]).percents.find_max_by(percent => percent)
      == found.shares("Sad 0")?.percents.find(100)
  }
}

// Each genre's books have a run of tags, which may be short or long, and overlap the others'.
fn overlapping_genres(edit rng: random.Rng) -> Tally {
  var tally = Tally()
  for genre in 0..rng.between(2, 5) {
    first = rng.below(4)
    for tag in first..=first + rng.below(1 << rng.below(6)) {
      vote(edit tally, numbered("genre {genre} book", 4), ["tag {tag}"], rng.between(1, 9))
    }
  }

  tally
}

test "no theme has more of a tag than one that it leads, but for a point of rounding" (seed: u32) {
  var rng = random.new(seed)
  found = Moods.find(overlapping_genres(edit rng), Options { themes: rng.between(2, 5), seed })
  for number, theme in found.themes() {
    leader = theme.tags[0].tag
    for shares in [found.tag_shares(leader), found.blend([(leader, 3)])] {
      expect shares.percents.all(percent => percent <= shares.percents[number] + 1)
    }
  }
}

test "a tag that's nearly a leader is divided as one is, and a faint one by its weights" {
  var tally = sad_quest_and_cozy(5)
  vote(edit tally, numbered("Sad", 100), ["grief"], 40)
  vote(edit tally, numbered("Quest", 100), ["grief"], 2)
  for kind in ["Sad", "Quest", "Cozy"] { vote(edit tally, numbered(kind, 100), ["owned"]) }

  found = Moods.find(tally, Options { themes: 3 })
  expect kinds(found.browse(Request { like: "Quest 0", more: ["grief"], count: 1 })) == "Sad"

  weights = found.themes(99, 0).map(theme => {
    theme.tags.first_where(each => each.tag == "owned")?.weight else 0.0
  })

  for theme, percent in found.tag_shares("owned").percents {
    expect F64(percent).is_near(100.0 * weights[theme] / weights.sum(), 1.0)
  }
}
