import ./keys { longest_short }

test "a name is told from any that differs by a byte or by its size" {
  var texts = List<Text>()
  for size in 0..=50 {
    texts.push("\u{0}".repeat(size))
    for at in 0..size { texts.push("{"a".repeat(at)}b{"a".repeat(size - at - 1)}") }
  }

  var numbering = Numbering()
  for _ in 0..2 {
    for id, text in texts { expect numbering.id_or_add(Name(text)) == id }
  }

  expect numbering.spelled() == texts
}

test "a batch of names is numbered as by a Map" (batches: List<List<Text>>) {
  var numbering = Numbering(), plain = Map<Text, u32>()
  for batch in batches {
    var texts = LongNames()
    twice = batch + batch
    keys = twice.map(text => texts.keep(Name(text)))
    expect numbering.ids_or_add(keys.size, texts, at => keys[at])
      == twice.map(text => plain.get_or_insert(text, u32(plain.size)))
  }

  expect numbering.spelled() == plain.keys()
}

test "names that were chosen to collide are still told apart" {
  var texts = List<Text>(), number = 0
  while texts.size < 2 * most_probes {
    text = "{number}{"x".repeat(number % 2 * longest_short)}"
    if Name(text).key.hash < 1 << 27 { texts.push(text) }
    number += 1
  }

  var numbering = Numbering()
  for _ in 0..2 {
    for id, text in texts { expect numbering.id_or_add(Name(text)) == id }
  }

  expect not numbering.ids.crowded_out.is_empty()
  expect numbering.spelled() == texts
}
