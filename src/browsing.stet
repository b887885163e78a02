// Finds books by their mixtures of themes. A spec function named `plain_f` is what `f` is proved to
// give, and shares no code with it.

part of model

// Asks for books like one that the reader knows, but with more of some tags and less of others.
pub data Request {
  like: Text,
  more: List<Text> = [],
  less: List<Text> = [],
  // How many points of the book's shares each of those tags moves.
  step: Int where 0 <= it <= 100 = 30,
  count: Size = 5,
}

// Returns up to `request.count` other books, the nearest to what was asked for first. Each has
// noticeably more of every tag in `more`. Of every tag in `less`, it has noticeably less, or else
// hardly any and no more than the first book.
pub fn Moods.browse(self, request: Request) -> List<Profile> fails Problem {
  claim if succeeds {
    every answer in result { answer.book != request.like }
  }

  claim if succeeds {
    every answer in result {
      every tag in request.more {
        if @tag_shares(tag) returns wanted {
          plain_level(answer.shares.percents, wanted)
            > plain_level(@profile(request.like).shares.percents, wanted)
        }
      }
    }
  }

  claim if succeeds {
    every answer in result {
      every tag in request.less {
        if @tag_shares(tag) returns unwanted {
          is_less(
            plain_level(answer.shares.percents, unwanted),
            plain_level(@profile(request.like).shares.percents, unwanted),
          )
        }
      }
    }
  }

  // If it knows the book and the tags, it gives the nearest books that go the right way.
  claim if @wish_of(request) returns wish { succeeds and @are_answers(result, wish, request.count) }

  wish = @wish_of(request)
  @answer(wish, request.count)
}

// A request whose book and tags have been looked up.
type Wish {
  place: Int,
  start: Shares,
  more: List<Shares>,
  less: List<Shares>,
  step: Int where 0 <= it <= 100,
}

fn Moods.wish_of(self, request: Request) -> Wish fails Problem {
  claim if succeeds {
    @is_wish(result)
      and @shelf.titles[result.place] == request.like
      and result.step == request.step
      and @are_shares_of(result.more, request.more)
      and @are_shares_of(result.less, request.less)
  }

  claim fails
    == not (@shelf.titles.has(request.like)
      and @knows_all(request.more)
      and @knows_all(request.less))

  place = @place_of(request.like)
  Wish {
    place,
    start: @profile_at(place).shares,
    more: @shares_of(request.more),
    less: @shares_of(request.less),
    step: request.step,
  }
}

fn Moods.shares_of(self, tags: [Text]) -> List<Shares> fails Problem {
  claim succeeds == @knows_all(tags)
  claim if succeeds {
    @are_shares_of(result, tags) and result.all(tag => @has_each_theme(tag))
  }

  var found = List<Shares>()
  for tag in tags { found.push(@tag_shares(tag)) }

  found
}

spec fn Moods.knows_all(self, tags: [Text]) -> Bool {
  every tag in tags { @knows(tidy(tag)) }
}

spec fn Moods.are_shares_of(self, shares: [Shares], tags: [Text]) -> Bool {
  shares.size == tags.size and every at, tag in tags {
    if @tag_shares(tag) returns its_shares { shares[at] == its_shares }
  }
}

spec fn Moods.has_each_theme(self, shares: Shares) -> Bool {
  shares.percents.size == @theme_count()
}

spec fn Moods.is_wish(self, wish: Wish) -> Bool {
  0 <= wish.place < @shelf.titles.size
    and @has_shares(wish.place, wish.start)
    and wish.more.all(tag => @has_each_theme(tag))
    and wish.less.all(tag => @has_each_theme(tag))
}

// Whether a book has noticeably more of each tag that's wanted, and of each that isn't, noticeably
// less, or else hardly any and no more.
spec fn Wish.is_met_by(self, book: [Int]) -> Bool {
  (every tag in @more {
    plain_level(book, tag) >= plain_level(@start.percents, tag) + 300
  })
    and every tag in @less {
      plain_level(book, tag) <= plain_level(@start.percents, tag) - 300
        or plain_level(book, tag) <= min(plain_level(@start.percents, tag), 300)
    }
}

// Whether these are the `count` other books that meet a wish and are nearest to its target, in
// order, or all of them if there are fewer.
spec fn Moods.are_answers(self, answers: [Profile], wish: Wish, count: Int) -> Bool {
  any places: List<Int> {
    @are_at(answers, places) and @are_nearest(places, wish.plain_target(), @eligible(wish), count)
  }
}

// Whether each book on the shelf would do.
spec fn Moods.eligible(self, wish: Wish) -> [Bool] {
  range_list(0, @shelf.titles.size)
    .map(place => place != wish.place and wish.is_met_by(@percents_of(place)))
}

spec fn Moods.are_at(self, profiles: [Profile], places: [Int]) -> Bool {
  profiles.size == places.size and every at, profile in profiles {
    @shelf.titles.get(places[at]) == profile.book and @has_shares(places[at], profile.shares)
  }
}

spec fn Moods.are_nearest(
  self,
  places: [Int],
  target: [Int],
  eligible: [Bool],
  count: Int,
) -> Bool {
  table = @tree.table()
  places.size <= count
    and (every at, place in places {
      eligible.get(place) == true
        and every earlier in 0..at { is_nearer(table, target, places[earlier], place) }
    })
    and every other, is_eligible in eligible {
      not is_eligible
        or places.has(other)
        or (places.size == count
          and every place in places { is_nearer(table, target, place, other) })
    }
}

fn Moods.answer(self, wish: Wish, count: Size) -> List<Profile> {
  proved require @is_wish(wish)
  claim @are_answers(result, wish, count)
  claim every answer in result {
    answer.book != @shelf.titles[wish.place] and wish.is_met_by(answer.shares.percents)
  }

  // The nearest book to the target may still be gloomier than the start, so each must meet these.
  conditions = wish.conditions()
  target = wish.target()
  spec meeting = @meeting(conditions)
  prove every place, is_eligible in @eligible(wish) {
    is_eligible == (meeting[place] and place != wish.place)
  } by {
    conditions_say_the_wish(wish, conditions, @tree.table().rows[place])
  }

  // One of these may be the book that the request starts from.
  most = min(count, @shelf.titles.size) + 1
  places = @nearest_places(target, conditions, most)
  others = without_place(places, wish.place, count)
  proof leaving_one_out(
    self,
    places,
    target,
    meeting,
    most,
    wish.place,
    others,
    @eligible(wish),
    count,
  )
  @profiles_at(others)
}

fn without_place(places: [Int], unwanted: Int, count: Size) -> List<Int> {
  claim result == first_others(places, unwanted, count)

  var others = copy places
  if places.find(unwanted) is some(at) { others.remove(at) }
  others.truncate(count)
  others
}

fn Moods.nearest_places(self, target: [Int], conditions: [Condition], count: Size) -> List<Int> {
  proved require target.size == @theme_count()
  claim @are_nearest(result, target, @meeting(conditions), count)

  nearby.nearest(@tree, target, conditions, count)
}

fn Moods.profiles_at(self, places: [Int]) -> List<Profile> {
  claim @are_at(result, places)

  places.map(place => @profile_at(place))
}

// The starting book's shares, in hundredths of a point, once each tag has moved them a step.
spec fn Wish.plain_target(self) -> [Int] {
  range_list(0, @start.percents.size).map(theme => {
    max(
      100 * @start.percents[theme]
        + @step * (plain_total_share(@more, theme) - plain_total_share(@less, theme)),
      0,
    )
  })
}

fn Wish.target(self) -> List<Int> {
  claim result == @plain_target()

  List.filled_by(@start.percents.size, theme => {
    max(
      100 * @start.percents[theme]
        + @step * (total_share(@more, theme) - total_share(@less, theme)),
      0,
    )
  })
}

spec fn plain_total_share(tags: [Shares], theme: Int) -> Int {
  tags.sum(tag => tag.percents.get(theme) else 0)
}

fn total_share(tags: [Shares], theme: Int) -> Int {
  claim result == plain_total_share(tags, theme)

  var total = 0
  for tag in tags { total += tag.percents[theme] }

  total
}

fn Wish.conditions(self) -> List<Condition> {
  claim are_conditions_of(result, self)

  @more.map(tag => wanting(@start, tag)) + @less.map(tag => avoiding(@start, tag))
}

// A book that had at most 3% of that 10,000 may stay as it was.
spec fn is_less(found: Int, start: Int) -> Bool { found < start or found == start <= 300 }

// The least change in a level that counts. Most tags have a trace in several themes, so without it,
// any book that's a little more of a mystery would be "more cozy".
const noticeable = 300

fn wanting(start: Shares, tag: Shares) -> Condition {
  claim is_wanting(result, start, tag)

  Condition { weights: tag.percents, least: level(start, tag) + noticeable }
}

fn avoiding(start: Shares, tag: Shares) -> Condition {
  claim is_avoiding(result, start, tag)

  before = level(start, tag)
  most = max(before - noticeable, min(before, noticeable))
  Condition { weights: tag.percents.map(percent => -percent), least: -most }
}

// How much of a tag a book has, going by their shares of the themes, from 0 to 10,000.
spec fn plain_level(book: [Int], tag: Shares) -> Int {
  range_list(0, book.size).sum(theme => book[theme] * (tag.percents.get(theme) else 0))
}

fn level(book: Shares, tag: Shares) -> Int {
  claim result == plain_level(book.percents, tag)

  var total = 0
  for theme, percent in book.percents { total += percent * tag.percents[theme] }
  total
}

// Returns how a tag's group is divided among the themes. A spoiler or an ignored tag fails just as
// a tag that nobody used does.
pub fn Moods.tag_shares(self, tag: Str) -> Shares fails Problem {
  claim succeeds == @knows(tidy(tag))
  claim if succeeds { @has_each_theme(result) }

  // But for a point of rounding, no theme has more of a tag than one that it leads.
  claim if succeeds {
    every theme, own in result.percents {
      if @leads(tidy(tag), theme) { result.percents.all(percent => percent <= own + 1) }
    }
  }

  tidied = tidy(tag)
  name = @groups.name_of(tidied)
  place = @tags.partition_point(known => known < name)
  if @tags.get(place) != name { fail :unknown_tag(tag) }
  from_floats(@mixtures.proportions_of(place)) else fail :unknown_tag(tag)
}

// Whether a tidy spelling's group was factored, and has some weight in a theme.
spec fn Moods.knows(self, tidied: Text) -> Bool {
  any place, tag in @tags {
    tag == @groups.name_of(tidied) and @mixtures.has_weight(place)
  }
}

spec fn Moods.leads(self, tidied: Text, theme: Int) -> Bool {
  any place, tag in @tags {
    tag == @groups.name_of(tidied) and @mixtures.leads(place, theme)
  }
}

// Mixes tags by their parts, such as two of "cozy" to one of "mystery", for `nearest` to search by.
pub fn Moods.blend(self, parts: [(Str, u32)]) -> Shares fails Problem {
  var weights = List.filled(@theme_count(), 0)
  for (tag, part_count) in parts {
    for theme, percent in @tag_shares(tag).percents { weights[theme] += percent * part_count }
  }

  Shares.of(weights) else fail :empty_blend
}

// Returns up to `count` books, the nearest to a mixture first. It's refused unless it has a share
// for each theme.
pub fn Moods.nearest(self, mixture: Shares, count: Size = 5) -> List<Profile> fails Problem {
  spec target = mixture.percents.map(percent => 100 * percent)

  claim if @has_each_theme(mixture) { succeeds } else { fails :wrong_share_count(_, _) }
  claim if succeeds {
    any places: List<Int> {
      @are_at(result, places) and @are_nearest(places, target, @meeting([]), count)
    }
  }

  if mixture.percents.size != @theme_count() {
    fail :wrong_share_count(mixture.percents.size, @theme_count())
  }

  @profiles_at(@nearest_places(mixture.percents.map(percent => 100 * percent), [], count))
}
