// Finds books by their mixtures of themes.

part of model

// Asks for books like one that the reader knows, but with more of some tags and less of others.
pub data Request {
  like: Text,
  more: List<Text> = [],
  less: List<Text> = [],
  // How many points of the book's shares each of those tags moves.
  step: Int where 0 <= it <= 100 = 30,
  count: Size = 5,
}

// Returns up to `request.count` other books, the nearest to what was asked for first. Each has
// noticeably more of every tag in `more`. Of every tag in `less`, it has noticeably less, or else
// hardly any and no more than the first book.
pub fn Moods.browse(self, request: Request) -> List<Profile> fails Problem {
  claim if succeeds {
    every answer in result { answer.book != @profile(request.like).book }
  }

  claim if succeeds {
    every answer in result {
      every tag in request.more {
        if @tag_shares(tag) returns wanted {
          amount(answer.shares, wanted) > amount(@profile(request.like).shares, wanted)
        }
      }
    }
  }

  claim if succeeds {
    every answer in result {
      every tag in request.less {
        if @tag_shares(tag) returns unwanted {
          is_less(amount(answer.shares, unwanted), amount(@profile(request.like).shares, unwanted))
        }
      }
    }
  }

  start = @profile(request.like)
  more = request.more.map(tag => @tag_shares(tag))
  less = request.less.map(tag => @tag_shares(tag))

  var target = start.shares.percents.map(percent => 100 * percent)
  for theme, edit aim in target {
    shift = more.sum(tag => tag.percents[theme]) - less.sum(tag => tag.percents[theme])
    aim = max(aim + request.step * shift, 0)
  }

  // The nearest book to the target may still be gloomier than the start, so each must meet these.
  conditions =
    more.map(tag => wanting(start.shares, tag)) + less.map(tag => avoiding(start.shares, tag))

  // One of these may be the book that the request starts from.
  places = nearby.nearest(@tree, target, conditions, min(request.count, @shelf.titles.size) + 1)
  var answers = places.map(place => @profile_at(place))
  answers.retain(found => found.book != start.book)
  answers.truncate(request.count)
  if not answers.all(found => {
    more.all(tag => has_more(found.shares, start.shares, tag))
      and less.all(tag => has_less(found.shares, start.shares, tag))
  }) {
    panic("the tree only gives books that meet the conditions")
  }

  answers
}

// How much of a tag a book has, going by their shares of the themes, from 0 to 10,000.
spec fn amount(book: Shares, tag: Shares) -> Int {
  range_list(0, book.percents.size)
    .sum(theme => book.percents[theme] * (tag.percents.get(theme) else 0))
}

// A book that had at most 3% of the greatest amount may stay as it was.
spec fn is_less(found: Int, start: Int) -> Bool { found < start or found == start <= 300 }

// The least change in a level that counts. Most tags have a trace in several themes, so without it,
// any book that's a little more of a mystery would be "more cozy".
const noticeable = 300

fn has_more(found: Shares, start: Shares, tag: Shares) -> Bool {
  claim if result { amount(found, tag) > amount(start, tag) }

  level(found, tag) >= least_wanted(start, tag)
}

fn least_wanted(start: Shares, tag: Shares) -> Int { level(start, tag) + noticeable }

fn wanting(start: Shares, tag: Shares) -> Condition {
  Condition { weights: tag.percents, least: least_wanted(start, tag) }
}

fn has_less(found: Shares, start: Shares, tag: Shares) -> Bool {
  claim if result { is_less(amount(found, tag), amount(start, tag)) }

  level(found, tag) <= most_allowed(start, tag)
}

fn most_allowed(start: Shares, tag: Shares) -> Int {
  before = level(start, tag)
  max(before - noticeable, min(before, noticeable))
}

fn avoiding(start: Shares, tag: Shares) -> Condition {
  Condition { weights: tag.percents.map(percent => -percent), least: -most_allowed(start, tag) }
}

fn level(book: Shares, tag: Shares) -> Int {
  claim result == amount(book, tag)

  var total = 0
  for theme, percent in book.percents { total += percent * tag.percents[theme] }
  total
}

// Returns how a tag is divided among the themes. A spoiler fails just as a tag that nobody used
// does.
pub fn Moods.tag_shares(self, tag: Str) -> Shares fails Problem {
  tidied = tidy(tag)
  place = @tags.partition_point(known => known < tidied)
  if @tags.get(place) != tidied { fail :unknown_tag(tag) }
  from_floats(@mixtures.weights_of(place)) else fail :unknown_tag(tag)
}

// Mixes tags by their parts, such as two of "cozy" to one of "mystery", for `nearest` to search by.
pub fn Moods.blend(self, parts: [(Str, u32)]) -> Shares fails Problem {
  var weights = List.filled(@theme_count(), 0)
  for (tag, amount) in parts {
    for theme, percent in @tag_shares(tag).percents { weights[theme] += percent * amount }
  }

  Shares.of(weights) else fail :empty_blend
}

// Returns up to `count` books, the nearest to a mixture first. It must have a share for each theme.
pub fn Moods.nearest(self, mixture: Shares, count: Size = 5) -> List<Profile> {
  require mixture.percents.size == @theme_count()

  target = mixture.percents.map(percent => 100 * percent)
  nearby.nearest(@tree, target, [], count).map(place => @profile_at(place))
}
