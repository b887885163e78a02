// Keeps the best few of many candidates, without sorting them all.

pub data Entry<Score: Ordered + Plain> { score: Score, place: Int }

// The higher score wins, and then the earlier place.
pub inline fn is_worse<Score: Ordered + Plain>(a: Entry<Score>, b: Entry<Score>) -> Bool {
  a.score < b.score or (a.score == b.score and a.place > b.place)
}

// It's false of a NaN.
spec fn is_number<Score: Ordered + Plain>(score: Score) -> Bool { score == score }

pub type Shortlist<Score: Ordered + Plain> {
  pub readonly capacity: Size,
  entries: Heap<Entry<Score>>,
  // What a candidate has to beat.
  pub readonly bar: Entry<Score>,
  pub readonly floor: Score,
}
  claim @entries.size <= @capacity and is_heap(@entries.items(), is_worse)
  claim is_number(@bar.score) and is_number(@floor)
  claim every entry in @entries.items() { is_number(entry.score) and not is_worse(entry, @bar) }
  claim if @entries.size < @capacity {
    @bar.score == @floor and @bar.place == -1
  } else {
    @capacity >= 1 and identical(@bar, @entries.items()[0])
  }

pub spec fn Shortlist.kept(self) -> [Entry<Score>] { @entries.items() }

// Only scores above `floor` get in.
pub fn Shortlist.new(capacity: Size, floor: Score) -> Shortlist<Score> {
  require capacity >= 1, floor == floor
  claim result.kept().is_empty() and result.capacity == capacity and result.floor == floor

  Shortlist { capacity, entries: Heap(), bar: Entry { score: floor, place: -1 }, floor }
}

pub inline fn Shortlist.admits(self, entry: Entry<Score>) -> Bool { is_worse(@bar, entry) }

// Whether an entry is on the list, or has no chance of it.
pub spec fn Shortlist.has_weighed(self, entry: Entry<Score>) -> Bool {
  not @admits(entry) or @kept().has(entry)
}

// Whether all that was weighed before still is, and the bar is no lower.
pub spec fn Shortlist.follows(self, before: Shortlist<Score>) -> Bool {
  @capacity == before.capacity
    and @floor == before.floor
    and not is_worse(@bar, before.bar)
    and every each in before.kept() { @has_weighed(each) }
}

// Whether `entry` is all that can have got in since `before`.
pub spec fn Shortlist.is_after_offer(self, before: Shortlist<Score>, entry: Entry<Score>) -> Bool {
  @follows(before)
    and @has_weighed(entry)
    and (every each in @kept() {
      identical(each, entry) or before.kept().any(other => identical(other, each))
    })
    and (places_differ(@kept()) or not places_differ(before.kept() + [entry]))
}

pub spec fn places_differ<Score: Ordered + Plain>(entries: [Entry<Score>]) -> Bool {
  entries.all_distinct(each => each.place)
}

pub inline fn Shortlist.offer(edit self, entry: Entry<Score>) {
  claim @is_after_offer(old self, entry)

  if @admits(entry) { @add(entry) }
}

fn Shortlist.add(edit self, entry: Entry<Score>) {
  proved require @admits(entry)
  claim @is_after_offer(old self, entry)

  spec before = @kept()
  if @entries.size < @capacity {
    @entries.push(entry, is_worse)
    proof permutation_distinct(@entries.items(), before + [entry], each => each.place)
    proof permutation_has_same_items(@entries.items(), before + [entry])
  } else {
    @entries.replace_first(entry, is_worse)
    proof permutation_distinct(@entries.items(), before.with_item_at(0, entry), each => each.place)
    proof permutation_has_same_items(@entries.items(), before.with_item_at(0, entry))
  }

  spec heap = @entries.items()
  prove every at in 0..heap.size { not is_worse(heap[at], heap[0]) } by { first_is_worst(heap, at) }
  if @entries.size == @capacity and @entries.peek() is some(worst) { @bar = worst }
}

proof fn first_is_worst<Score: Ordered + Plain>(heap: [Entry<Score>], at: Int) {
  require is_heap(heap, is_worse), every entry in heap { is_number(entry.score) }
  require 0 <= at < heap.size
  claim not is_worse(heap[at], heap[0])

  if at > 0 { first_is_worst(heap, (at - 1) / 2) }
}

pub fn Shortlist.best_first(take self) -> List<Entry<Score>> {
  claim is_permutation(result, (old self).kept())
  claim every later in 0..result.size {
    every earlier in 0..later { not is_worse(result[earlier], result[later]) }
  }

  var entries = @entries.into_list()
  entries.sort_with((a, b) => is_worse(b, a))
  entries
}

test "a shortlist is the start of a stable sort" (scores: List<u8>, capacity: u8) {
  entries = List.filled_by(scores.size, place => Entry { score: F64(scores[place] % 8), place })
  var shortlist = Shortlist(1 + capacity % 8, 0.0)
  for entry in reverse entries { shortlist.offer(entry) }
  sorted = entries.filter(entry => entry.score > 0.0).sorted_by(entry => -entry.score)
  expect shortlist.best_first() == sorted.first_items(1 + capacity % 8)
}
