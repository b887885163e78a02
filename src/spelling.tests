test tidy {
  "cozy"               => "cozy"
  "  Made   me\tCRY "  => "made me cry"
  "#made-me-cry!!"     => "made me cry"
  "made_me_cry…"       => "made me cry"
  "slow\u{2013}burn"   => "slow burn"
  "“Couldn’t stop”"    => "couldn't stop"
  "ＣＯＺＹ"           => "cozy"
  "co\u{200b}zy"       => "cozy"
  "CAFE\u{301}"        => "café"
  "C#"                 => "c#"
  "c++"                => "c++"
  "4.5 stars"          => "4.5 stars"
  "😭"                 => "😭"
  "👩\u{200d}🚀"       => "👩\u{200d}🚀"
  "~cozy~"             => "~cozy~"
  "c##"                => "c#"
  "100 %"              => "100"
  "（ｒｅ）ｒｅａｄ％" => "(re)read%"
  "( #re)read :)"      => "(re)read"
  "fun (really! )"     => "fun (really)"
  "fun (c#)%"          => "fun (c#)"
  "()1) fun"           => "1) fun"
  "[sad :( end]"       => "sad :( end"
  "(1) fun)"           => "(1) fun"
  "%"                  => ""
  ""                   => ""
  " #-?! "             => ""
}

test "a tag that's been tidied is left alone" (tag: Text) { expect tidy(tidy(tag)) == tidy(tag) }

test "capitals, a hash sign and exclamation marks make no difference" (tag: Text) {
  expect tidy(" #{tag.upper_ascii()} !!") == tidy(" {tag} ")
}

test "any of Unicode's letters is the same tag in lower case" {
  for code in 0..0x2_0000 {
    letter = Char.of(u32(code)) else continue
    lower = unicode.lower_char(letter)
    if lower == letter { continue }
    expect tidy("a{letter}") == tidy("a{lower}")
    expect tidy("a{letter}") == tidy(unicode.lower("a{letter}"))
  }
}

test letters_and_digits {
  "book #2 (the end) 😭" => "book2theend"
  "tué"                  => "tué"
  "नहीं"                  => "नहीं"
  "र\u{200d}\u{94d}य"    => "र\u{94d}य"
  "end *\u{20e3}"        => "end"
  "👩\u{200d}🚀"         => ""
}

fn expect_same_as_unicode(tag: Str) {
  expect tidy(tag) == tidy_folded(tag.lower_ascii())
  expect letters_and_digits(tag) == unicode_letters_and_digits(tag)
}

test "the quick paths agree with Unicode's on every ASCII character" {
  for code in 0..128 {
    c = Char(u8(code))
    for tag in ["{c}", "{c}A{c}{c}b{c}{c}", "a {c}", "(a{c}b)"] { expect_same_as_unicode(tag) }
  }
}

test "the quick paths agree with Unicode's on any ASCII tag" (drawn: List<u8>) {
  expect_same_as_unicode(Text.from_latin1(drawn.map(byte => byte % 128)))
  expect_same_as_unicode(Text.from_latin1(drawn.map(byte => "aZ1 -_\t#%!+'([])"[byte % 16])))
}
