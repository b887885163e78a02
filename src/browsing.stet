// Finds books by their mixtures of themes.

part of model

// Asks for books like one that the reader knows, but with more of some tags and less of others.
pub data Request {
  like: Text,
  more: List<Text> = [],
  less: List<Text> = [],
  // How many points of the book's shares each of those tags moves.
  step: Int where 0 <= it <= 100 = 30,
  count: Size = 5,
}

// Returns up to `request.count` other books, the nearest to what was asked for first. Each has more
// of every tag in `more`, and less of every tag in `less`, or none at all.
pub fn Moods.browse(self, request: Request) -> List<Profile> fails Problem {
  start = @book(request.like).profile
  more = request.more.map(tag => @tag_shares(tag))
  less = request.less.map(tag => @tag_shares(tag))
  @vary(start, more, less, request.step, request.count)
}

fn Moods.vary(
  self,
  start: Profile,
  more: [Shares],
  less: [Shares],
  step: Int,
  count: Size,
) -> List<Profile> {
  claim every answer in result { is_answer(answer, start, more, less) }

  var target = start.shares.percents.map(percent => 100 * percent)
  for theme, edit aim in target {
    shift = more.sum(tag => tag.percents[theme]) - less.sum(tag => tag.percents[theme])
    aim = max(aim + step * shift, 0)
  }

  @closest(target, count, profile => is_answer(profile, start, more, less))
}

// The nearest book to the target may still be gloomier than the start, so each one is tested.
fn is_answer(found: Profile, start: Profile, more: [Shares], less: [Shares]) -> Bool {
  found.book != start.book
    and more.all(tag => level(found.shares, tag) > level(start.shares, tag))
    and less.all(tag => level(found.shares, tag) < max(level(start.shares, tag), 1))
}

// How much of a tag a book has, going by their shares of the themes, from 0 to 10,000.
fn level(book: Shares, tag: Shares) -> Int {
  var total = 0
  for theme, percent in book.percents { total += percent * tag.percents[theme] }
  total
}

// Returns how a tag is divided among the themes. A spoiler fails just as a tag that nobody used
// does.
pub fn Moods.tag_shares(self, tag: Str) -> Shares fails Problem {
  tidied = tidy(tag)
  place = @tags.partition_point(known => known < tidied)
  if @tags.get(place) != tidied { fail :unknown_tag(tag) }
  from_floats(@mixtures.map(mixture => mixture[place])) else fail :unknown_tag(tag)
}

// Mixes tags by their parts, such as two of "cozy" to one of "mystery", for `nearest` to search by.
pub fn Moods.blend(self, parts: [(Str, u32)]) -> Shares fails Problem {
  var weights = List.filled(@theme_count(), 0)
  for (tag, amount) in parts {
    for theme, percent in @tag_shares(tag).percents { weights[theme] += percent * amount }
  }

  Shares.of(weights) else fail :empty_blend
}

// Returns up to `count` books, the nearest to a mixture first. It must have a share for each theme.
pub fn Moods.nearest(self, mixture: Shares, count: Size = 5) -> List<Profile> {
  require mixture.percents.size == @theme_count()

  @closest(mixture.percents.map(percent => 100 * percent), count, _ => true)
}

// `target` is in hundredths of a point. Of two books that are as close, the more tagged is first.
fn Moods.closest(
  self,
  target: [Int],
  count: Size,
  accepts: pure fn(Profile) -> Bool,
) -> List<Profile> {
  claim every found in result { accepts(found) }

  var ranked = List<(Int, Int)>()
  for place, book in @books {
    if accepts(book.profile) {
      ranked.push((squared_distance(book.profile.shares, target), place))
    }
  }

  ranked.sort_by_int(entry => entry.0)
  ranked.first_items(count).map(entry => @books[entry.1].profile)
}

fn squared_distance(shares: Shares, target: [Int]) -> Int {
  var total = 0
  for theme, percent in shares.percents {
    gap = 100 * percent - target[theme]
    total += gap * gap
  }

  total
}
