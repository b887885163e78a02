// Checks the answers to a large community's requests against plain versions that try every book. It
// takes the number to divide the day's size by, and fails at the first answer that differs.

import moods { Moods, Options, Profile, Request, Shares, Tally }
import /communities/crowd { Crowd, typed }

data Mismatch { question: Text }

const requests = 150

fn main() -> u8 {
  [some(divisor)] = Env.args().map(arg => arg.to_int()) else {
    Log.line("usage: plain_day DIVISOR")
    return 2
  }

  var tally = Tally()
  Crowd.of(divisor).tag_books(2, (member, book, tag) => { tally.add(member, book, tag) })
  found = Moods.find(tally, Options { themes: 24, tries: 1 })
  profiles = found.profiles()

  var answered = 0
  for at in 0..requests {
    start = profiles[at * (profiles.size / requests)]
    request = Request {
      like: start.book,
      more: List.filled_by(at % 3, k => typed((at + 31 * k) % 97, 0)),
      less: List.filled_by(at / 3 % 3, k => typed((at + 17 * k) % 89, 0)),
      step: at % 101,
      count: 1 + at % 20,
    }

    answers = found.browse(request)
    if answers != plain_browse(found, profiles, start, request) {
      fail Mismatch { question: "{request}" }
    }

    target = start.shares.percents.map(percent => 100 * percent)
    if found.nearest(start.shares, request.count)
        != plain_nearest(profiles, target, request.count, _ => true) {
      fail Mismatch { question: "nearest to {start.book}" }
    }

    answered += Int(not answers.is_empty())
  }

  Console.print(
    "{profiles.size} books, {found.theme_count()} themes, {answered} requests had answers"
  )
  0
}

fn plain_browse(
  found: Moods,
  profiles: [Profile],
  start: Profile,
  request: Request,
) -> List<Profile> {
  more = request.more.map(tag => found.tag_shares(tag))
  less = request.less.map(tag => found.tag_shares(tag))
  target = List.filled_by(found.theme_count(), theme => {
    pull = more.sum(tag => tag.percents[theme]) - less.sum(tag => tag.percents[theme])
    max(100 * start.shares.percents[theme] + request.step * pull, 0)
  })

  plain_nearest(profiles, target, request.count, other => {
    other.book != start.book
      and more.all(tag => plain_level(other.shares, tag) - plain_level(start.shares, tag) >= 300)
      and less.all(tag => {
        fall = plain_level(start.shares, tag) - plain_level(other.shares, tag)
        fall >= 300 or (fall >= 0 and plain_level(other.shares, tag) <= 300)
      })
  })
}

fn plain_nearest(
  profiles: [Profile],
  target: [Int],
  count: Size,
  is_eligible: fn(Profile) -> Bool,
) -> List<Profile> {
  var ranked = List<(Int, Int)>()
  for place, profile in profiles {
    if not is_eligible(profile) { continue }
    var distance = 0
    for theme, aim in target {
      distance += (100 * profile.shares.percents[theme] - aim).pow(2)
    }

    ranked.push((distance, place))
  }

  ranked.sort_by_int(((distance, _)) => distance)
  ranked.first_items(count).map(((_, place)) => profiles[place])
}

fn plain_level(book: Shares, tag: Shares) -> Int {
  var total = 0
  for theme, percent in book.percents { total += percent * tag.percents[theme] }
  total
}
