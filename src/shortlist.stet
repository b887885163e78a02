// Keeps the best few of many candidates, without sorting them all.

pub data Entry { score: F64, place: Int }

// The higher score wins, and then the earlier place.
pub inline fn is_worse(a: Entry, b: Entry) -> Bool {
  a.score < b.score or (a.score == b.score and a.place > b.place)
}

pub type Shortlist {
  pub readonly capacity: Size,
  entries: Heap<Entry>,
  // What a candidate has to beat.
  pub readonly bar: Entry,
}
  claim @entries.size <= @capacity and is_heap(@entries.items(), is_worse)
  claim not @bar.score.is_nan()
  claim every entry in @entries.items() { not entry.score.is_nan() and not is_worse(entry, @bar) }
  claim @capacity > 0 or @bar.score == F64.infinity()
  claim @capacity == 0 or @entries.size < @capacity or identical(@bar, @entries.items()[0])

pub spec fn Shortlist.kept(self) -> [Entry] { @entries.items() }

// Only scores above `floor` get in.
pub fn Shortlist.new(capacity: Size, floor: F64) -> Shortlist {
  require not floor.is_nan()
  claim result.kept().is_empty() and result.capacity == capacity
  claim capacity == 0 or result.bar.score == floor

  score = if capacity == 0 { F64.infinity() } else { floor }
  Shortlist { capacity, entries: Heap(), bar: Entry { score, place: -1 } }
}

pub inline fn Shortlist.admits(self, entry: Entry) -> Bool { is_worse(@bar, entry) }

// Whether an entry is on the list, or has no chance of it.
pub spec fn Shortlist.has_weighed(self, entry: Entry) -> Bool {
  not @admits(entry) or @kept().any(each => each.score == entry.score and each.place == entry.place)
}

// Whether `entry` is all that can have got in since `before`, and only the worst has dropped out.
pub spec fn Shortlist.is_after_offer(self, before: Shortlist, entry: Entry) -> Bool {
  @capacity == before.capacity
    and @has_weighed(entry)
    and not is_worse(@bar, before.bar)
    and (@kept().size == @capacity or identical(@bar, before.bar))
    and (every each in before.kept() { @has_weighed(each) })
    and (every each in @kept() {
      identical(each, entry) or before.kept().any(other => identical(other, each))
    })
    and (places_differ(@kept()) or not places_differ(before.kept() + [entry]))
}

pub spec fn places_differ(entries: [Entry]) -> Bool { entries.all_distinct(each => each.place) }

pub inline fn Shortlist.offer(edit self, entry: Entry) {
  claim @is_after_offer(old self, entry)

  if @admits(entry) { @add(entry) }
}

fn Shortlist.add(edit self, entry: Entry) {
  proved require @admits(entry)
  claim @is_after_offer(old self, entry)

  spec before = @kept()
  if @entries.size < @capacity {
    @entries.push(entry, is_worse)
    proof permutation_distinct(@entries.items(), before + [entry], each => each.place)
    proof permutation_has_same_items(@entries.items(), before + [entry])
  } else {
    @entries.replace_first(entry, is_worse)
    proof permutation_distinct(@entries.items(), before.with_item_at(0, entry), each => each.place)
    proof permutation_has_same_items(@entries.items(), before.with_item_at(0, entry))
  }

  proof first_is_worst(@entries.items())
  if @entries.size == @capacity and @entries.peek() is some(worst) { @bar = worst }
}

proof fn first_is_worst(heap: [Entry]) {
  require is_heap(heap, is_worse), every entry in heap { not entry.score.is_nan() }
  claim every at in 0..heap.size { not is_worse(heap[at], heap[0]) }

  prove every at in 0..heap.size { not is_worse(heap[at], heap[0]) } by { is_below_first(heap, at) }
}

proof fn is_below_first(heap: [Entry], at: Int) {
  require is_heap(heap, is_worse), every entry in heap { not entry.score.is_nan() }
  require 0 <= at < heap.size
  claim not is_worse(heap[at], heap[0])

  if at > 0 { is_below_first(heap, (at - 1) / 2) }
}

pub fn Shortlist.best_first(take self) -> List<Entry> {
  claim is_permutation(result, (old self).kept())
  claim every later in 0..result.size {
    every earlier in 0..later { not is_worse(result[earlier], result[later]) }
  }

  var entries = @entries.into_list()
  entries.sort_with((a, b) => is_worse(b, a))
  entries
}

test "a shortlist is the start of a stable sort" (scores: List<u8>, capacity: u8) {
  entries = List.filled_by(scores.size, place => Entry { score: F64(scores[place] % 8), place })
  var shortlist = Shortlist(capacity % 8, 0.0)
  for entry in reverse entries { shortlist.offer(entry) }
  sorted = entries.filter(entry => entry.score > 0.0).sorted_by(entry => -entry.score)
  expect shortlist.best_first() == sorted.first_items(capacity % 8)
}
