test "a name is told from any that differs by a byte or by its size" {
  var texts = List<Text>()
  for size in 0..=50 {
    texts.push("\u{0}".repeat(size))
    for at in 0..size { texts.push("{"a".repeat(at)}b{"a".repeat(size - at - 1)}") }
  }

  var numbering = Numbering()
  for _ in 0..2 {
    for id, text in texts { expect numbering.id_or_add(Name(text)) == id }
  }

  expect numbering.spelled() == texts
}

test "a batch of names is numbered as by a Map" (batches: List<List<Text>>) {
  var numbering = Numbering(), plain = Map<Text, u32>()
  for batch in batches {
    var texts = LongNames()
    twice = batch + batch
    keys = twice.map(text => texts.keep(Name(text)))
    expect numbering.ids_or_add(keys.size, texts, at => keys[at])
      == twice.map(text => plain.get_or_insert(text, u32(plain.size)))
  }

  expect numbering.spelled() == plain.keys()
}

test "names that were chosen to collide are still told apart" {
  var names = Names()
  texts = List.filled_by(3 * most_probes, id => "a name that is too long for its key: {id}")
  for id, text in texts {
    name = Name { key: Key(7, 0, 0, long), text }
    expect names.get(name) is none
    names.add(name, u32(id))
  }

  expect not names.crowded_out.is_empty()
  for id, text in texts {
    expect names.get(Name { key: Key(7, 0, 0, long), text }) == u32(id)
  }

  expect Numbering { ids: names, hashes: List.filled(texts.size, u32(7)) }.spelled() == texts
}
