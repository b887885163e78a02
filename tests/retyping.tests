// Compares a tally that has merges, ignores and labels with one that has none, and whose members
// typed each group's name.

import moods { Moods, Options, Request, Tally, Theme }
import random

// Each is a tidy spelling. Some have the same letters, so that a mark can pass between groups.
const tags: List<Text> = [
  "cozy", "cosy", "snug", "tea", "gloom", "grief", "to read", "toread", "tbr", "dog dies",
  "dogdies", "pet death", "petdeath",
]

// A plain version of a tally, written from the rules. Tags are positions in `tags`.
type PlainTally {
  votes: List<(Text, Text, Int)> = [],
  // The name of each tag's group.
  names: List<Int> = List.filled_by(tags.size, tag => tag),
  ignored: List<Int> = [],
  marked: List<Int> = [],
  // Each tag's label, which is empty if it has none.
  labels: List<Text> = List.filled(tags.size, ""),
}

fn PlainTally.group(self, tag: Int) -> List<Int> {
  List.filled_by(tags.size, other => other).filter(other => @names[other] == @names[tag])
}

fn letters(tag: Int) -> Text { tags[tag].replace(" ", "") }

fn PlainTally.hidden(self) -> Set<Int> {
  var hidden = Set.of(@marked)
  for _ in tags {
    for spoiler in hidden.keys() {
      hidden.extend(@group(spoiler))
      for other in 0..tags.size {
        if letters(other) == letters(spoiler) { hidden.add(other) }
      }
    }
  }

  hidden
}

fn PlainTally.is_left_out(self, tag: Int) -> Bool {
  @hidden().has(tag) or @group(tag).any(other => @ignored.has(other))
}

// Takes themes that have their usual names.
fn PlainTally.labeled(self, take themes: List<Theme>) -> List<Theme> {
  spoilers = @hidden().map(tag => letters(tag))
  for number in 0..themes.size {
    label = @labels[tags.find(themes[number].tags[0].tag) else panic("it's one of the tags")]
    is_taken = (themes[..number] + themes[number + 1..]).any(other => other.name == label)
    is_spoiler = spoilers.has(label.lower_ascii().words().list().join("").trim_chars(decoration))
    if label != "" and not is_taken and not is_spoiler { themes[number].name = label }
  }

  themes
}

fn PlainTally.retyped(self) -> Tally {
  is_left_out = List.filled_by(tags.size, tag => @is_left_out(tag))
  var tally = Tally()
  for (member, book, tag) in @votes {
    if not is_left_out[tag] { tally.add(member, book, tags[@names[tag]]) }
  }

  tally
}

fn typed(edit rng: random.Rng, tag: Int) -> Text {
  if rng.chance(0.5) { tags[tag] } else { "#{tags[tag].upper_ascii().replace(" ", "-")}!" }
}

const decoration = ascii_set("#!")

// These often repeat each other, a usual name, a tag or a spoiler.
fn drawn_label(edit rng: random.Rng) -> Text {
  (tag, other) = (rng.below(tags.size), rng.below(tags.size))
  match rng.below(6) {
    0 => ""
    1 => "Favorites"
    2 => " Shelf {tag} "
    3 => tags[tag]
    4 => "#{tags[tag].upper_ascii()}!"
    else => "{tags[tag]} & {tags[other]}"
  }
}

fn take_step(edit rng: random.Rng, edit tally: Tally, edit plain: PlainTally) {
  tag = rng.below(tags.size)
  spelling = typed(edit rng, tag)
  match rng.below(120) {
    0..=7 => {
      into = rng.below(tags.size)
      tally.merge(spelling, typed(edit rng, into))
      name = plain.names[into]
      for other in plain.group(tag) { plain.names[other] = name }
    }
    8..=13 => {
      tally.separate(spelling)
      for other in if plain.names[tag] == tag { plain.group(tag) } else { [tag] } {
        plain.names[other] = other
      }
    }
    14..=16 => {
      tally.ignore(spelling)
      plain.ignored.push(tag)
    }
    17..=21 => {
      tally.stop_ignoring(spelling)
      group = plain.group(tag)
      plain.ignored.retain(other => not group.has(other))
    }
    22 => {
      tally.mark_spoiler(spelling)
      plain.marked.push(tag)
    }
    23..=42 => {
      label = drawn_label(edit rng)
      tally.label(spelling, label)
      plain.labels[tag] = label
    }
    else => {
      (member, book) = ("member {rng.below(3)}", "book {rng.below(6)}")
      is_new = not plain.votes.has((member, book, tag))
      if is_new { plain.votes.push((member, book, tag)) }
      expect tally.add(member, book, spelling) == if is_new { :counted } else { :repeated }
    }
  }
}

test "the answers are those for members who typed each group's name, but for labels" (seed: u32) {
  var rng = random.new(seed), tally = Tally(), plain = PlainTally {}
  for _ in 0..rng.below(240) { take_step(edit rng, edit tally, edit plain) }
  expect tally.size() == plain.votes.size

  options = Options { themes: rng.between(1, 4), min_books: rng.below(4), tries: 1, seed }
  expected = Moods.find(plain.retyped(), options) catch _ {
    expect Moods.find(tally, options) fails :too_few_tags
    return
  }

  found = Moods.find(tally, options)
  expect found.tags == expected.tags and found.fit == expected.fit
  expect found.profiles() == expected.profiles()
  expect found.themes(99, 99) == plain.labeled(expected.themes(99, 99))
  for profile in found.profiles() {
    expect found.suggest_tags(profile.book, 99) == expected.suggest_tags(profile.book, 99)
    expect found.nearest(profile.shares) == expected.nearest(profile.shares)
    for tag in found.tags {
      request = Request { like: profile.book, more: [tag] }
      answers = expected.browse(request) catch _ {
        expect found.browse(request) fails :unknown_tag(_)
        continue
      }

      expect found.browse(request) == answers
    }
  }

  for tag, name in plain.names {
    spelling = typed(edit rng, tag)
    shares = expected.tag_shares(tags[name]) catch _ {
      expect found.tag_shares(spelling) fails :unknown_tag(_)
      continue
    }

    expect found.tag_shares(spelling) == shares
  }
}
