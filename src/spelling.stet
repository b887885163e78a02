// Gives the many ways that members write a tag one spelling.

import unicode

// Returns the spelling that a tag is counted and shown under, so "#Made-Me-CRY!!" becomes
// "made me cry". It's empty if the tag has nothing but spaces and punctuation.
pub fn tidy(tag: Str) -> Text {
  // Most tags are ASCII, and have no need of Unicode's tables.
  folded = if tag.is_ascii() { tag.lower_ascii() } else { fold(tag) }

  var tidied = "", is_after_gap = false
  for c in folded.chars {
    if is_gap(c) {
      is_after_gap = true
    } else if not (tidied.is_empty() and (c == '#' or is_decoration(c))) {
      if is_after_gap and not tidied.is_empty() { tidied.push(' ') }
      tidied.push_char(if c is '‘' | '’' { '\'' } else { c })
      is_after_gap = false
    }
  }

  unicode.trim_where(tidied, c => c == ' ' or is_decoration(c))
}

// Returns just the letters and digits of a tidy spelling, with their accents and other marks.
pub fn letters_and_digits(tidied: Str) -> Text {
  var kept = "", is_kept = false
  for c in tidied.chars {
    if is_joiner(c) { continue }

    // A combining mark (M) goes with what it's on, which may be an emoji.
    kind = unicode.category(c).label[0]
    if kind != 'M' { is_kept = kind is 'L' | 'N' }
    if is_kept { kept.push_char(c) }
  }

  // Korean letters that were typed apart may now make a syllable.
  unicode.nfc(kept)
}

// Drops the few emoji that would be letters or digits once they're tidied, as ™ would be "tm".
// Returns none if there aren't any.
pub fn without_lettered_emoji(typed: Str) -> Text? {
  if typed.is_ascii() or not typed.char_list().any(is_in_lettered_emoji) { return none }
  unicode.graphemes(typed).filter(seen => not seen.char_list().any(is_in_lettered_emoji)).join("")
}

// U+20E3 makes a keycap of the digit before it.
fn is_in_lettered_emoji(c: Char) -> Bool {
  c is '\u{20e3}' | '™' | 'ℹ' | 'Ⓜ' | '㊗' | '㊙' | '🈁' | '🈂' | '🈚' | '🈯' | '🈲'..='🈺' | '🉐'
    | '🉑'
}

// Drops differences of case and appearance, and characters that can't be seen.
fn fold(tag: Str) -> Text {
  var visible = ""
  for c in tag.chars {
    if is_joiner(c) or not unicode.is_default_ignorable(c) { visible.push_char(c) }
  }

  unicode.nfkc(unicode.fold_full(unicode.nfkc(visible)))
}

// Joiners are invisible, but Persian words and many emoji are misspelled without them.
fn is_joiner(c: Char) -> Bool { c is '\u{200c}' | '\u{200d}' }

fn is_gap(c: Char) -> Bool {
  c.is_space() or unicode.category(c) is :dash_punctuation | :connector_punctuation | :control
}

// Says whether `c` means nothing at either end of a tag.
fn is_decoration(c: Char) -> Bool {
  c is '.' | ',' | '!' | '?' | ':' | ';' | '*' | '~' | '"' | '\'' | '‘' | '’' | '“' | '”'
}
