// Times finding a large community's themes with 10,000 merges, and with none.

import moods { Moods, Options, Tally }
import /communities/crowd { Crowd }
import /communities/merges { Merging, merge_count }
import ./timing { timed }

fn main() -> u8 {
  [some(merging)] = Env.args().map(arg => Merging.from_name("{arg}")) else {
    Log.line("usage: merged_day pairs | chain")
    return 2
  }

  var tally = Tally()
  Crowd.of(1).tag_books(1, (member, book, tag) => { tally.add(member, book, tag) })
  time_finds("no merges", tally)
  merging.apply(edit tally)
  time_finds("{merge_count} merges", tally)
  0
}

// The rounds of a search depend on the table, so what merging costs shows best beside the shortest.
fn time_finds(label: Str, tally: Tally) {
  shortest = Options { themes: 1, tries: 1, max_rounds: 1 }
  _ = timed("one round with {label}", () => Moods.find(tally, shortest))
  found = timed("a whole find with {label}", () => Moods.find(tally))
  Log.line("  in {found.fit.rounds} rounds")
}
