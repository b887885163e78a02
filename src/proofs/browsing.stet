// Why the conditions that the tree is given say what the reader asked for.

part of model

// Whether each book on the shelf meets the conditions.
spec fn Moods.meeting(self, conditions: [Condition]) -> [Bool] {
  @tree.table().rows.map(percents => meets_all(percents, conditions))
}

spec fn is_wanting(condition: Condition, start: Shares, tag: Shares) -> Bool {
  condition.weights == tag.percents and condition.least == plain_level(start.percents, tag) + 300
}

spec fn is_avoiding(condition: Condition, start: Shares, tag: Shares) -> Bool {
  before = plain_level(start.percents, tag)
  condition.weights == tag.percents.map(percent => -percent)
    and -condition.least == max(before - 300, min(before, 300))
}

spec fn are_conditions_of(conditions: [Condition], wish: Wish) -> Bool {
  conditions.size == wish.more.size + wish.less.size
    and (every at, tag in wish.more { is_wanting(conditions[at], wish.start, tag) })
    and every at, tag in wish.less {
      is_avoiding(conditions[wish.more.size + at], wish.start, tag)
    }
}

proof fn conditions_say_the_wish(wish: Wish, conditions: [Condition], percents: [u8]) {
  require are_conditions_of(conditions, wish)

  spec book = percents.map(percent => Int(percent))
  claim meets_all(percents, conditions) == wish.is_met_by(book)

  prove every at, tag in wish.more {
    weighted(percents, conditions[at].weights, percents.size) == plain_level(book, tag)
  }

  prove every at, tag in wish.less {
    weighted(percents, conditions[wish.more.size + at].weights, percents.size)
      == -plain_level(book, tag)
  } by {
    weighing_gives_level(percents, tag, percents.size)
  }
}

proof fn weighing_gives_level(percents: [u8], tag: Shares, count: Int) {
  require 0 <= count <= percents.size

  spec book = percents.map(percent => Int(percent))
  spec total = range_list(0, count).sum(theme => book[theme] * (tag.percents.get(theme) else 0))
  claim weighted(percents, tag.percents, count) == total
  claim weighted(percents, tag.percents.map(percent => -percent), count) == -total

  if count > 0 { weighing_gives_level(percents, tag, count - 1) }
}

spec fn first_others(places: [Int], unwanted: Int, count: Size) -> [Int] {
  others = if places.find_where(place => place == unwanted) is some(at) {
    places.without(at)
  } else {
    places
  }

  others[..min(count, others.size)]
}

// Asking for one book too many makes up for leaving one out.
proof fn leaving_one_out(
  found: Moods,
  places: [Int],
  target: [Int],
  meeting: [Bool],
  most: Int,
  unwanted: Int,
  others: [Int],
  eligible: [Bool],
  count: Size,
) {
  require found.are_nearest(places, target, meeting, most), most == min(count, meeting.size) + 1
  require others == first_others(places, unwanted, count), eligible.size == meeting.size
  require every place, is_eligible in eligible {
    is_eligible == (meeting[place] and place != unwanted)
  }

  claim found.are_nearest(others, target, eligible, count)

  pigeonhole_in_range(places, place => place, 0, meeting.size)
}
