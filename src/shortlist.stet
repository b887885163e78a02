// Keeps the best few of many candidates, without sorting them all.

pub data Entry { score: F64, place: Int }

// The higher score wins, and then the earlier place.
inline fn is_worse(a: Entry, b: Entry) -> Bool {
  a.score < b.score or (a.score == b.score and a.place > b.place)
}

pub type Shortlist {
  capacity: Size,
  entries: Heap<Entry>,
  // What a candidate has to beat.
  pub readonly bar: Entry,
}

// Only scores above `floor` get in.
pub fn Shortlist.new(capacity: Size, floor: F64) -> Shortlist {
  score = if capacity == 0 { F64.infinity() } else { floor }
  Shortlist { capacity, entries: Heap(), bar: Entry { score, place: -1 } }
}

pub inline fn Shortlist.admits(self, entry: Entry) -> Bool { is_worse(@bar, entry) }

pub inline fn Shortlist.offer(edit self, entry: Entry) {
  if @admits(entry) { @add(entry) }
}

fn Shortlist.add(edit self, entry: Entry) {
  if @entries.size < @capacity {
    @entries.push(entry, is_worse)
  } else {
    @entries.replace_first(entry, is_worse)
  }

  if @entries.size == @capacity and @entries.peek() is some(worst) { @bar = worst }
}

pub fn Shortlist.best_first(take self) -> List<Entry> {
  var entries = @entries.into_list()
  entries.sort_with((a, b) => is_worse(b, a))
  entries
}

test "a shortlist is the start of a stable sort" (scores: List<u8>, capacity: u8) {
  entries = List.filled_by(scores.size, place => Entry { score: F64(scores[place] % 8), place })
  var shortlist = Shortlist(capacity % 8, 0.0)
  for entry in reverse entries { shortlist.offer(entry) }
  sorted = entries.filter(entry => entry.score > 0.0).sorted_by(entry => -entry.score)
  expect shortlist.best_first() == sorted.first_items(capacity % 8)
}
