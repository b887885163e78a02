test tidy {
  "cozy"               => "cozy"
  "  Made   me\tCRY "  => "made me cry"
  "#made-me-cry!!"     => "made me cry"
  "made_me_cry…"       => "made me cry"
  "slow\u{2013}burn"   => "slow burn"
  "“Couldn’t stop”"    => "couldn't stop"
  "ＣＯＺＹ"           => "cozy"
  "co\u{200b}zy"       => "cozy"
  "CAFE\u{301}"        => "café"
  "C#"                 => "c#"
  "c++"                => "c++"
  "4.5 stars"          => "4.5 stars"
  "😭"                 => "😭"
  "👩\u{200d}🚀"       => "👩\u{200d}🚀"
  "~cozy~"             => "~cozy~"
  "c##"                => "c#"
  "100 %"              => "100"
  "（ｒｅ）ｒｅａｄ％" => "(re)read%"
  "( #re)read :)"      => "(re)read"
  "fun (really! )"     => "fun (really)"
  "fun (c#)%"          => "fun (c#)"
  "()1) fun"           => "1) fun"
  "[sad :( end]"       => "sad :( end"
  "(1) fun)"           => "(1) fun"
  "%"                  => ""
  ""                   => ""
  " #-?! "             => ""
}

test "a tag that's been tidied is left alone" (tag: Text) { expect tidy(tidy(tag)) == tidy(tag) }

test "capitals, a hash sign and exclamation marks make no difference" (tag: Text) {
  expect tidy(" #{tag.upper_ascii()} !!") == tidy(" {tag} ")
}

test letters_and_digits {
  "book #2 (the end) 😭" => "book2theend"
  "tué"                  => "tué"
  "नहीं"                  => "नहीं"
  "र\u{200d}\u{94d}य"    => "र\u{94d}य"
  "end *\u{20e3}"        => "end"
  "👩\u{200d}🚀"         => ""
}
