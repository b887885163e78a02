// Why rough scores are never too low, and what a visit to part of the tree has done.

part of nearby

spec fn term(percent: Int, aim: Int) -> Int { percent * (2 * aim - 100 * percent) }

// A book's score, over its first `count` themes.
spec fn score(percents: [u8], target: [Int], count: Int) -> Int {
  if count <= 0 { return 0 }
  score(percents, target, count - 1)
    + term(percents.get(count - 1) else 0, target.get(count - 1) else 0)
}

// Nothing is really cut off here, by `scores_are_bounded`.
spec fn entry_at(table: Table, target: [Int], place: Int) -> Entry<Int> {
  exact = score(table.rows.get(place) else [], target, target.size)
  Entry {
    score: min(max(exact, Int.min_value()), Int.max_value()),
    place: min(max(place, 0), Int.max_value()),
  }
}

// How far from 0 a rough score can get, over these themes.
spec fn reach(aims: [Aim], square_weight: Int) -> Int {
  aims.sum(aim => 255 * (Int(aim.doubled) + 255 * square_weight))
}

proof fn reach_grows(aims: [Aim], square_weight: Int, at: Int) {
  require 0 <= at < aims.size, square_weight >= 0, every aim in aims { aim.doubled >= 0 }

  spec (before, after) = (reach(aims[..at], square_weight), reach(aims[..at + 1], square_weight))
  claim after == before + 255 * (Int(aims[at].doubled) + 255 * square_weight)
  claim 0 <= before and after <= reach(aims, square_weight)
}

proof fn rough_term_is_enough(
  percent: Int,
  aim: Int,
  doubled: Int,
  square_weight: Int,
  scale: Int,
  sum: Int,
) {
  require percent >= 0, scale * doubled >= 2 * aim, scale * square_weight <= 100
  claim scale * (sum + percent * (doubled - square_weight * percent))
    >= scale * sum + term(percent, aim)
}

proof fn scores_are_bounded(percents: [u8], target: [Int], count: Int) {
  require 0 <= count <= percents.size, every aim in target { 0 <= aim <= farthest_aim }
  claim -25_500 * percents[..count].sum()
    <= score(percents, target, count)
    <= 2 * farthest_aim * percents[..count].sum()

  if count > 0 { scores_are_bounded(percents, target, count - 1) }
}

proof fn scores_go_by_distance(table: Table, target: [Int]) {
  require table.theme_count == target.size,
    table.rows.size <= Size.max_items(),
    every aim in target { 0 <= aim <= farthest_aim }
  claim every place in 0..table.rows.size {
    every other in 0..table.rows.size {
      is_nearer(table, target, place, other)
        == is_worse(entry_at(table, target, other), entry_at(table, target, place))
    }
  }

  prove every row in table.rows {
    distance(row, target, target.size)
      == distance([], target, target.size) - 100 * score(row, target, target.size)
  }

  prove every row in table.rows {
    is_within(score(row, target, target.size), 200 * farthest_aim)
  } by {
    scores_are_bounded(row, target, target.size)
  }
}

spec fn Search.can_visit(self, places: [u32], table: Table, best: Shortlist<Int>) -> Bool {
  table.theme_count == @aims.target.size
    and places_differ(best.kept())
    and has_none_of(best, places)
}

spec fn has_none_of(best: Shortlist<Int>, places: [u32]) -> Bool {
  every each in best.kept() {
    every place in places { each.place != place }
  }
}

// Whether a book is on the shortlist, has no chance of it, or doesn't meet the conditions.
spec fn Search.has_weighed(self, place: u32, table: Table, best: Shortlist<Int>) -> Bool {
  percents = table.rows.get(place) else return true
  not meets_all(percents, @conditions) or best.has_weighed(entry_at(table, @aims.target, place))
}

spec fn Search.has_weighed_all(self, places: [u32], table: Table, best: Shortlist<Int>) -> Bool {
  every place in places { @has_weighed(place, table, best) }
}

// Whether all that's new on the shortlist are books at these places that meet the conditions.
spec fn Search.has_only_added(
  self,
  places: [u32],
  table: Table,
  before: Shortlist<Int>,
  best: Shortlist<Int>,
) -> Bool {
  best.follows(before) and places_differ(best.kept()) and every each in best.kept() {
    before.kept().has(each)
      or (places.any(place => place == each.place) and @is_candidate(each, table))
  }
}

spec fn Search.is_candidate(self, entry: Entry<Int>, table: Table) -> Bool {
  percents = table.rows.get(entry.place) else return false
  meets_all(percents, @conditions) and entry == entry_at(table, @aims.target, entry.place)
}

spec fn Search.has_visited(
  self,
  places: [u32],
  table: Table,
  before: Shortlist<Int>,
  best: Shortlist<Int>,
) -> Bool {
  @has_only_added(places, table, before, best) and @has_weighed_all(places, table, best)
}

proof fn visits_add_up(
  search: Search,
  first: [u32],
  second: [u32],
  table: Table,
  start: Shortlist<Int>,
  middle: Shortlist<Int>,
  end: Shortlist<Int>,
) {
  require search.has_visited(first, table, start, middle),
    search.has_visited(second, table, middle, end)
  claim search.has_visited(first + second, table, start, end)
}

proof fn visit_leaves_others(
  search: Search,
  branch: Branch,
  visited: Int,
  start: Shortlist<Int>,
  before: Shortlist<Int>,
  after: Shortlist<Int>,
) {
  spec table = branch.table

  require 0 <= visited < branch.children.size,
    search.has_only_added(branch.places, table, start, before)
  require search.has_visited(branch.children[visited].places(), table, before, after)

  claim search.has_only_added(branch.places, table, start, after)
  claim every k, child in branch.children {
    if k != visited and has_none_of(before, child.places()) { has_none_of(after, child.places()) }
  }

  claim every child in branch.children {
    if search.has_weighed_all(child.places(), table, before) {
      search.has_weighed_all(child.places(), table, after)
    }
  }
}
