test letters_and_digits {
  "book #2 (the end) 😭" => "book2theend"
  "Ⓜom dies™"            => "momdiestm"
  "tué"                  => "tué"
  "नहीं"                  => "नहीं"
  "र\u{200d}\u{94d}य"    => "र\u{94d}य"
  "end *\u{20e3}"        => "end"
  "👩\u{200d}🚀"         => ""
}

fn keys(tag: Str) -> List<Text> { readings_of(tag).keys }

test keys {
  "the dog dies 😭" => ["thedogdies"]
  "dies™"           => ["diestm", "dies"]
  "Ⓜom dies™"       => ["momdiestm", "omdies"]
  "💀™"             => ["tm"]
  "💀 😭"           => ["💀 😭"]
}

fn expect_same_as_unicode(tag: Str) {
  expect letters_and_digits(tag) == unicode_letters_and_digits(tag)
}

test "the quick path agrees with Unicode's on every ASCII character" {
  for code in 0..128 {
    c = Char(u8(code))
    for tag in ["{c}", "{c}A{c}{c}b{c}{c}", "a {c}", "(a{c}b)"] { expect_same_as_unicode(tag) }
  }
}

test "the quick path agrees with Unicode's on any ASCII tag" (drawn: List<u8>) {
  expect_same_as_unicode(Text.from_latin1(drawn.map(byte => byte % 128)))
  expect_same_as_unicode(Text.from_latin1(drawn.map(byte => "aZ1 -_\t#%!+'([])"[byte % 16])))
}
