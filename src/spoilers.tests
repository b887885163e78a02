// Several have the same letters, so that a mark can pass from one group to the next.
const tags: List<Text> = ["a b", "ab", "c d", "cd", "e f", "ef", "abtm", "ab tm", "💀", "a spoiler"]

type Tag = Int where 0 <= it < tags.size

test "the spoilers agree with marking whole groups until nothing changes" (
  merges: List<(Tag, Tag)>,
  mark: Tag?,
  is_disguised: Bool,
) {
  var groups = Groups()
  for (tag, into) in merges { groups.merge(tags[tag], tags[into]) }
  marked: List<Text> = if mark is some(at) { [tags[at]] } else { [] }
  disguises = [undisguised("ab™")].filter_map(reading => if is_disguised { reading } else { none })
  spoilers = Spoilers(Set.of(marked.map(tag => spoiler_key(tag))), groups, disguises)

  var letters = marked.map(tag => tag.replace(" ", "")), hidden = List<Text>()
  for _ in tags {
    hidden = tags.filter(tag => {
      tag == "a spoiler"
        or letters.has(tag.replace(" ", ""))
        or (tag == "abtm" and is_disguised and letters.has("ab"))
    })

    for tag in tags {
      group = tags.filter(other => groups.name_of(other) == groups.name_of(tag))
      if group.size > 1 and group.any(other => hidden.has(other)) {
        letters.push(tag.replace(" ", ""))
      }
    }
  }

  expect tags.filter(tag => spoilers.hides(tag)) == hidden
}

test "a mark passes quickly along a long chain of groups" {
  var groups = Groups()
  for at in 0..10_000 { groups.merge("twist {at}", "twist{at + 1}") }
  spoilers = Spoilers(Set.of([spoiler_key(each("twist 0", "twist 10000"))]), groups, [])
  expect spoilers.hides("twist0") and spoilers.hides("twist 10000")
  expect not spoilers.hides("twist 10001")
}
