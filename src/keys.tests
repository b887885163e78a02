test "long names with the same hash are told apart" {
  var texts = LongNames()
  name = Name("The Hitchhiker's Guide to the Galaxy")
  key = texts.keep(name)
  expect texts.matches(key, name)
  expect not texts.matches(key, Name {
    ..name,
    bytes: "The Hitchhiker's Guide to the Gulags".bytes,
  })
}
