// There are few tags, so that the steps often meet.
const tags: List<Text> = ["a", "b", "c", "d", "e", "f"]

type Tag = Int where 0 <= it < tags.size
type Step = merge(Tag, Tag) | separate(Tag)

test "the groups agree with a plain list of each tag's name" (steps: List<Step>) {
  var groups = Groups(), names = copy tags
  for step in steps {
    match step {
      :merge(tag, into) => {
        groups.merge(tags[tag], tags[into])
        names = names.map(name => if name == names[tag] { names[into] } else { name })
      }
      :separate(tag) => {
        groups.separate(tags[tag])
        names = List.filled_by(tags.size, at => {
          if at == tag or names[at] == tags[tag] { tags[at] } else { names[at] }
        })
      }
    }

    for at, tag in tags {
      together = tags.filter(other => tags.find(other) is some(k) and names[k] == names[at])
      expect groups.name_of(tag) == names[at]
      expect groups.tags_with(tag).sorted() == together
      expect groups.is_merged(tag) == (together.size > 1)
    }
  }
}

test "a long chain of merges is quick, whichever way it runs" {
  var groups = Groups()
  is_forward = each(true, false)
  for at in 0..20_000 {
    (tag, into) = if is_forward { (at, at + 1) } else { (at + 1, at) }
    groups.merge("tag {tag}", "tag {into}")
  }

  expect groups.name_of("tag 7") == if is_forward { "tag 20000" } else { "tag 0" }
  expect groups.tags_with("tag 7").size == 20_001
}
