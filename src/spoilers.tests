// Several have the same letters, so that a mark can pass from one group to the next.
const tags: List<Text> = [
  "a b", "ab", "c d", "cd", "e f", "ef", "ab™", "ab tm", "💀", "a spoiler", "™cdⓂ", "cdm",
]

type Tag = Int where 0 <= it < tags.size

fn plain_readings(tag: Str) -> List<Text> {
  match tag {
    "ab™" => ["ab", "abtm"]
    "™cdⓂ" => ["cd", "cdm", "tmcd", "tmcdm"]
    else => [tag.replace(" ", "")]
  }
}

test "the spoilers agree with marking whole groups until nothing changes" (
  merges: List<(Tag, Tag)>,
  mark: Tag?,
) {
  var groups = Groups(), marked = Spoilers(), letters = List<Text>(), hidden = List<Text>()
  for (tag, into) in merges { groups.merge(tags[tag], tags[into]) }
  if mark is some(at) {
    marked.mark(tags[at])
    letters = plain_readings(tags[at])
  }

  for _ in tags {
    hidden = tags.filter(tag => {
      tag is "a spoiler" | "™cdⓂ" or plain_readings(tag).any(reading => letters.has(reading))
    })

    for tag in tags {
      group = tags.filter(other => groups.name_of(other) == groups.name_of(tag))
      if group.size > 1 and group.any(other => hidden.has(other)) {
        letters.extend(plain_readings(tag))
      }
    }
  }

  spoilers = marked.spread_through(groups)
  expect tags.filter(tag => spoilers.hides(tag)) == hidden
}

test "a mark passes quickly along a long chain of groups" {
  var groups = Groups(), marked = Spoilers()
  for at in 0..10_000 { groups.merge("twist {at}", "twist{at + 1}") }
  marked.mark(each("twist 0", "twist 10000"))
  spoilers = marked.spread_through(groups)
  expect spoilers.hides("twist0") and spoilers.hides("twist 10000")
  expect not spoilers.hides("twist 10001")
}

test "a mark with hundreds of emoji is matched without trying each of its plain_readings" {
  var marked = Spoilers()
  marked.mark("Ⓜ".repeat(300) + "om")
  expect marked.hides("m".repeat(150) + "om") and not marked.hides("m".repeat(301) + "om")
}
