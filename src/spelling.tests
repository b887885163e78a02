test tidy {
  "cozy"               => "cozy"
  "  Made   me\tCRY "  => "made me cry"
  "#made-me-cry!!"     => "made me cry"
  "made_me_cry…"       => "made me cry"
  "slow\u{2013}burn"   => "slow burn"
  "“Couldn’t stop”"    => "couldn't stop"
  "ＣＯＺＹ"           => "cozy"
  "co\u{200b}zy"       => "cozy"
  "CAFE\u{301}"        => "café"
  "İ\u{200d}\u{307}"   => "i"
  "C#"                 => "c#"
  "c++"                => "c++"
  "4.5 stars"          => "4.5 stars"
  "😭"                 => "😭"
  "👩\u{200d}🚀"       => "👩\u{200d}🚀"
  "Ⓜ️OTHER ⓜ™!"        => "Ⓜother m™"
  "~cozy~"             => "cozy"
  "c##"                => "c#"
  "100 %"              => "100"
  "（ｒｅ）ｒｅａｄ％" => "(re)read%"
  "( #re)read :)"      => "(re)read"
  "fun (really! )"     => "fun (really)"
  "fun (c#)%"          => "fun (c#)"
  "()1) fun"           => "1) fun"
  "[sad :( end]"       => "sad :( end"
  "(1) fun)"           => "(1) fun"
  "%"                  => ""
  ""                   => ""
  " #-?! "             => ""
}

test "a tag that's been tidied is left alone" (tag: Text) { expect tidy(tidy(tag)) == tidy(tag) }

test "capitals, a hash sign and exclamation marks make no difference" (tag: Text) {
  expect tidy(" #{tag.upper_ascii()} !!") == tidy(" {tag} ")
}

test "any of Unicode's letters is the same tag in lower case, except the emoji Ⓜ" {
  for code in 0..0x2_0000 {
    letter = Char.of(u32(code)) else continue
    lower = unicode.lower_char(letter)
    if lower == letter or letter == 'Ⓜ' { continue }
    expect tidy("a{letter}") == tidy("a{lower}")
    expect tidy("a{letter}") == tidy(unicode.lower("a{letter}"))
  }
}

fn invisible_chars() -> List<Char> {
  List.filled_by(0xe_1000, code => Char.of(u32(code)) else ' ').filter(unicode.is_default_ignorable)
}

test "no invisible character changes a tag at the edge of a word, or inside one that has case" {
  for c in invisible_chars() {
    for word in ["cozy", "café", "уют", "عاشقانه", "واقعاً", "कहानी", "猫", "💀"] {
      expect tidy("{c}{word}{c} {c}{word}{c}{c}") == "{word} {word}"
      expect tidy("{c}({c}{word}{c}){c}") == word
    }

    expect tidy("co{c}zy у{c}ют e{c}\u{301}{c}é") == "cozy уют éé"
    expect tidy("{c} {c}") == ""
  }
}

// In turn: Persian, a Hindi half letter, a Malayalam final letter, and two emoji.
test "a joiner that changes how a tag looks is kept" {
  tag = each("می\u{200c}خوانم", "क्\u{200d}ष", "അവന്\u{200d}", "👩🏽\u{200d}🚀", "🙂\u{200d}↔")
  expect tidy("({tag})") == tag
}

test "a tidy tag is left alone, wherever its joiners and marks were" (drawn: List<u8>) {
  alphabet =
    "\u{200c}\u{200d}\u{301}\u{307}\u{94d}\u{338} #()‾eİａ<←क\u{1100}\u{1161}👩ℹ🈁".char_list()
  shown = tidy(drawn.map(choice => "{alphabet[Int(choice) % alphabet.size]}").join(""))
  expect tidy(shown) == shown
}

fn expect_same_as_unicode(tag: Str) { expect tidy(tag) == tidy_folded(tag.lower_ascii()) }

test "the quick path agrees with Unicode's on every ASCII character" {
  for code in 0..128 {
    c = Char(u8(code))
    for tag in ["{c}", "{c}A{c}{c}b{c}{c}", "a {c}", "(a{c}b)"] { expect_same_as_unicode(tag) }
  }
}

test "the quick path agrees with Unicode's on any ASCII tag" (drawn: List<u8>) {
  expect_same_as_unicode(Text.from_latin1(drawn.map(byte => byte % 128)))
  expect_same_as_unicode(Text.from_latin1(drawn.map(byte => "aZ1 -_\t#%!+'([])"[byte % 16])))
}

// Each character is tried at the ends, inside, and beside punctuation that's kept or that folds.
test "every tilde is tidied as punctuation is, and every other symbol stays" {
  for code in 0..0x2_0000 {
    c = Char.of(u32(code)) else continue
    if unicode.category(c).label[0] != 'S' { continue }
    folded = unicode.nfkc("{c}")
    if folded == "~" {
      for tag in ["!", "!cozy!", "!‾café‾!", "1!2", "c#!", "c!#", "(!(re)read!)", "! 💀\u{200d}!"] {
        expect tidy(tag.replace("!", "{c}")) == tidy(tag).replace("!", "~")
      }
    } else if folded == "{c}" {
      expect tidy("{c}cozy{c}") == "{c}cozy{c}"
    }
  }
}
