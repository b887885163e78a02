// Why ranking the themes by what they lost gives out exactly the spare points.

part of shares

spec fn is_ahead(lost: [Int], other: Int, theme: Int) -> Bool {
  require 0 <= other < lost.size, 0 <= theme < lost.size

  lost[other] > lost[theme] or (lost[other] == lost[theme] and other < theme)
}

// How many of the first `count` themes are ahead of `theme`. Over all of them, that's its rank.
spec fn ahead_of(lost: [Int], theme: Int, count: Int) -> Int {
  require 0 <= theme < lost.size, 0 <= count <= lost.size
  claim 0 <= result <= count - Int(theme < count)

  if count == 0 { return 0 }
  ahead_of(lost, theme, count - 1) + Int(is_ahead(lost, count - 1, theme))
}

// How many of the first `count` themes have a rank in `low..high`.
spec fn ranked_within(lost: [Int], count: Int, low: Int, high: Int) -> Int {
  require 0 <= count <= lost.size

  if count == 0 { return 0 }
  ranked_within(lost, count - 1, low, high)
    + Int(low <= ahead_of(lost, count - 1, lost.size) < high)
}

// No two themes have the same rank, so a range of ranks has at most its size in themes.
proof fn ranks_are_not_shared(lost: [Int], count: Int, low: Int, high: Int) {
  require 0 <= count <= lost.size, low <= high
  decreases count
  claim ranked_within(lost, count, low, high) <= high - low

  if count == 0 { return }
  last = count - 1
  rank = ahead_of(lost, last, lost.size)
  ranks_are_not_shared(lost, last, low, high)
  if low <= rank < high {
    ranks_split(lost, last, low, rank, high)
    ranks_are_not_shared(lost, last, low, rank)
    ranks_are_not_shared(lost, last, rank + 1, high)
  }
}

proof fn ranks_split(lost: [Int], count: Int, low: Int, rank: Int, high: Int) {
  require 0 <= count <= lost.size, low <= rank < high
  require every other in 0..count { ahead_of(lost, other, lost.size) != rank }
  claim ranked_within(lost, count, low, high)
    == ranked_within(lost, count, low, rank) + ranked_within(lost, count, rank + 1, high)
}

proof fn every_theme_is_ranked(lost: [Int], count: Int, middle: Int) {
  require 0 <= count <= lost.size
  claim ranked_within(lost, count, 0, middle) + ranked_within(lost, count, middle, lost.size)
    == count
}

// Each theme loses less than a point, so one that lost nothing is behind enough others.
proof fn losers_come_first(lost: [Int], whole: Int, theme: Int, count: Int) {
  require 0 <= theme < lost.size, 0 <= count <= lost.size, lost[theme] == 0
  require every each in lost { 0 <= each < whole }
  claim lost[..count].sum() <= ahead_of(lost, theme, count) * whole

  if count > 0 { losers_come_first(lost, whole, theme, count - 1) }
}

proof fn spare_points_are_all_given(lost: [Int], whole: Int, spare: Int) {
  require whole > 0, lost.sum() == spare * whole, every each in lost { 0 <= each < whole }
  claim ranked_within(lost, lost.size, 0, spare) == spare
  claim every theme in 0..lost.size { lost[theme] > 0 or ahead_of(lost, theme, lost.size) >= spare }

  prove 0 <= lost.sum() <= lost.size * whole

  ranks_are_not_shared(lost, lost.size, spare, lost.size)
  every_theme_is_ranked(lost, lost.size, spare)
  prove every theme in 0..lost.size {
    if lost[theme] == 0 { ahead_of(lost, theme, lost.size) >= spare }
  } by {
    losers_come_first(lost, whole, theme, lost.size)
  }
}
