// Names the themes, during a find.

import ./labels { with_labels }
import ./mixtures { Mixtures }
import ./spelling { tidy }
import ./tally { Tally, label_of, spoilers_of }

// Names the themes in order, so that the larger of two gets a name that both could have.
pub fn name_themes(tally: Tally, tags: [Text], mixtures: Mixtures) -> List<Text> {
  claim result.size == mixtures.theme_count
  claim every name in result { is_name_from(name, tags) or is_label_from(tally, name, tags) }
  claim every name in result { tags.has(name) or not spoilers_of(tally).hides(tidy(name)) }
  claim repeats_only(result, tags)

  spoilers = spoilers_of(tally)
  var names = List<Text>(), labels = List<Text?>(), pairs = Set<(u32, u32)>()
  for theme in 0..mixtures.theme_count {
    main_tags = mixtures.main_tags(theme)
    leader = main_tags.first() else panic("a theme in use has a tag")
    var name = tags[leader]
    for other in main_tags[1..] {
      both = "{tags[leader]} & {tags[other]}"
      pair = (min(leader, other), max(leader, other))

      // A tag can have " & " in it, so different pairs can read the same.
      if pairs.has(pair) or names.has(both) or spoilers.hides(tidy(both)) { continue }
      pairs.add(pair)
      name = both
      break
    }

    names.push(name)
    labels.push(label_of(tally, tags[leader]))
  }

  // Every label here is that of one of the tags.
  prove every wanted in labels {
    if wanted is some(label) { is_label_from(tally, label, tags) }
  }

  with_labels(names, labels, spoilers)
}

// Whether each name that repeats an earlier one is just one of the tags.
pub spec fn repeats_only(names: [Text], tags: [Text]) -> Bool {
  every at, name in names { tags.has(name) or not names[..at].has(name) }
}

// Whether a name has nothing but one or two of the tags.
pub spec fn is_name_from(name: Text, tags: [Text]) -> Bool {
  tags.has(name) or any first in tags {
    any second in tags { name.bytes == first.bytes + " & " + second.bytes }
  }
}

pub spec fn is_label_from(tally: Tally, name: Text, tags: [Text]) -> Bool {
  any tag in tags { label_of(tally, tag) == name }
}
