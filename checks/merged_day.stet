// Checks that a large community's answers after 10,000 merges are those for members who typed each
// group's name.

import moods { Moods, Tally }
import /communities/crowd { Crowd }
import /communities/merges { Merging }

type WrongAnswer = differs_from_retyped

fn main() -> u8 {
  [some(merging)] = Env.args().map(arg => Merging.from_name("{arg}")) else {
    Log.line("usage: merged_day pairs | chain")
    return 2
  }

  day = Crowd.of(1)
  numbers = day.tag_numbers()
  var tally = Tally(), retyped = Tally()
  day.tag_books(1, (member, book, tag) => {
    tally.add(member, book, tag)
    retyped.add(member, book, merging.name_of(numbers[tag]))
  })

  merging.apply(edit tally)
  (found, expected) = (Moods.find(tally), Moods.find(retyped))
  if found.tags != expected.tags
      or found.themes() != expected.themes()
      or found.profiles() != expected.profiles() {
    fail WrongAnswer.differs_from_retyped
  }

  Console.print("{tally.size()} counted, {retyped.size()} by group, {found.tags.size} tags")
  0
}
