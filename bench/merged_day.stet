// Times finding a large community's themes with 10,000 merges, and with none. It fails unless the
// merged answers are those for members who typed each group's name.

import moods { Moods, Options, Tally }
import /communities/crowd { Crowd, typed }

const merges = 10_000

// In each, the most used tags are the ones that are merged. In `chain` they all end up in one
// group.
type Pattern = pairs | chain

type WrongAnswer = differs_from_retyped

fn main() -> u8 {
  [word] = Env.args() else return usage()
  pattern = Pattern.from_name("{word}") else return usage()

  day = Crowd.of(1)
  numbers = day.tag_numbers()
  var tally = Tally(), retyped = Tally()
  day.tag_books(1, (member, book, tag) => {
    tally.add(member, book, tag)
    retyped.add(member, book, typed(name_of(numbers[tag], pattern), 0))
  })

  _ = timed_find("with no merges", tally)
  for at in 0..merges {
    (tag, into) = if pattern is :pairs { (2 * at, 2 * at + 1) } else { (at, at + 1) }
    tally.merge(typed(tag, at % 4), typed(into, at % 3))
  }

  found = timed_find("with {merges} merges", tally)
  expected = timed_find("retyped", retyped)
  if found.tags != expected.tags
      or found.themes() != expected.themes()
      or found.profiles() != expected.profiles() {
    fail WrongAnswer.differs_from_retyped
  }

  Console.print("{tally.size()} counted, {retyped.size()} by group, {found.tags.size} tags")
  0
}

fn usage() -> u8 {
  Log.line("usage: merged_day pairs | chain")
  2
}

// Returns the tag that names a tag's group, once the merges are made.
fn name_of(tag: Int, pattern: Pattern) -> Int {
  match pattern {
    :pairs => if tag < 2 * merges { tag | 1 } else { tag }
    :chain => max(tag, merges)
  }
}

// The rounds of a search depend on the table, so what merging costs shows best beside the shortest.
fn timed_find(label: Str, tally: Tally) -> Moods {
  start = Clock.monotonic()
  _ = Moods.find(tally, Options { themes: 1, tries: 1, max_rounds: 1 })
  middle = Clock.monotonic()
  found = Moods.find(tally)
  (shortest, whole) = ((middle - start).ms(), (Clock.monotonic() - middle).ms())
  Log.line("{label}: {whole} ms in {found.fit.rounds} rounds, or {shortest} ms in one")
  found
}
