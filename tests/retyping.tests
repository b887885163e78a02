// Compares a tally that has merges and ignores with one whose members typed each group's name.

import moods { Moods, Options, Tally }
import random

// Each is a tidy spelling. Some have the same letters, so that a mark can pass between groups.
const tags: List<Text> = [
  "cozy", "cosy", "snug", "tea", "gloom", "grief", "to read", "toread", "tbr", "dog dies",
  "dogdies", "pet death", "petdeath",
]

// A plain version of a tally, written from the rules. Tags are positions in `tags`.
type PlainTally {
  votes: List<(Text, Text, Int)> = [],
  // The name of each tag's group.
  names: List<Int> = List.filled_by(tags.size, tag => tag),
  ignored: List<Int> = [],
  marked: List<Int> = [],
}

fn PlainTally.group(self, tag: Int) -> List<Int> {
  List.filled_by(tags.size, other => other).filter(other => @names[other] == @names[tag])
}

fn letters(tag: Int) -> Text { tags[tag].replace(" ", "") }

fn PlainTally.is_left_out(self, tag: Int) -> Bool {
  var hidden = Set.of(@marked)
  for _ in tags {
    for spoiler in hidden.keys() {
      hidden.extend(@group(spoiler))
      for other in 0..tags.size {
        if letters(other) == letters(spoiler) { hidden.add(other) }
      }
    }
  }

  hidden.has(tag) or @group(tag).any(other => @ignored.has(other))
}

fn PlainTally.retyped(self) -> Tally {
  is_left_out = List.filled_by(tags.size, tag => @is_left_out(tag))
  var tally = Tally()
  for (member, book, tag) in @votes {
    if not is_left_out[tag] { tally.add(member, book, tags[@names[tag]]) }
  }

  tally
}

fn typed(edit rng: random.Rng, tag: Int) -> Text {
  if rng.chance(0.5) { tags[tag] } else { "#{tags[tag].upper_ascii().replace(" ", "-")}!" }
}

fn take_step(edit rng: random.Rng, edit tally: Tally, edit plain: PlainTally) {
  tag = rng.below(tags.size)
  spelling = typed(edit rng, tag)
  match rng.below(100) {
    0..=7 => {
      into = rng.below(tags.size)
      tally.merge(spelling, typed(edit rng, into))
      name = plain.names[into]
      for other in plain.group(tag) { plain.names[other] = name }
    }
    8..=13 => {
      tally.separate(spelling)
      for other in if plain.names[tag] == tag { plain.group(tag) } else { [tag] } {
        plain.names[other] = other
      }
    }
    14..=16 => {
      tally.ignore(spelling)
      plain.ignored.push(tag)
    }
    17..=21 => {
      tally.stop_ignoring(spelling)
      group = plain.group(tag)
      plain.ignored.retain(other => not group.has(other))
    }
    22 => {
      tally.mark_spoiler(spelling)
      plain.marked.push(tag)
    }
    else => {
      (member, book) = ("member {rng.below(3)}", "book {rng.below(6)}")
      is_new = not plain.votes.has((member, book, tag))
      if is_new { plain.votes.push((member, book, tag)) }
      expect tally.add(member, book, spelling) == if is_new { :counted } else { :repeated }
    }
  }
}

test "the answers are those for members who typed each group's name" (seed: u32) {
  var rng = random.new(seed), tally = Tally(), plain = PlainTally {}
  for _ in 0..rng.below(200) { take_step(edit rng, edit tally, edit plain) }
  expect tally.size() == plain.votes.size

  options = Options { themes: rng.between(1, 4), min_books: rng.below(4), tries: 1, seed }
  expected = Moods.find(plain.retyped(), options) catch _ {
    expect Moods.find(tally, options) fails :too_few_tags
    return
  }

  found = Moods.find(tally, options)
  expect found.tags == expected.tags and found.fit == expected.fit
  expect found.profiles() == expected.profiles()
  expect found.themes(99, 99) == expected.themes(99, 99)
  for profile in found.profiles() {
    expect found.suggest_tags(profile.book, 99) == expected.suggest_tags(profile.book, 99)
  }

  for tag, name in plain.names {
    spelling = typed(edit rng, tag)
    shares = expected.tag_shares(tags[name]) catch _ {
      expect found.tag_shares(spelling) fails :unknown_tag(_)
      continue
    }

    expect found.tag_shares(spelling) == shares
  }
}
