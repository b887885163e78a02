// Gives the many ways that members write a tag one spelling.

import unicode

// Returns the spelling that a tag is counted and shown under, so "#Made-Me-CRY!!" becomes
// "made me cry". It's empty if the tag has nothing but spaces and punctuation.
pub fn tidy(tag: Str) -> Text {
  // Most tags are ASCII, and have no need of Unicode's tables.
  if tag.is_ascii() { tidy_ascii(tag) } else { tidy_folded(fold(tag)) }
}

const ascii_gaps = ascii_set_where(byte => is_gap(Char(byte)))
const ascii_ends = ascii_set_where(byte => is_gap_or_punctuation(Char(byte)))
const brackets = ascii_set("()[]")

fn tidy_ascii(tag: Str) -> Text {
  rest = tag.trim_start_chars(ascii_ends)
  body = rest.trim_end_chars(ascii_ends)
  if body.bytes.find_in(brackets) is not none { return tidy_folded(tag.lower_ascii()) }

  kept = rest.bytes[..body.size + Int(rest.get(body.size) is some('#' | '%'))]
  var tidied = List.filled(kept.size, u8(0)), size = 0, is_after_gap = false
  for byte in kept {
    is_in_gap = ascii_gaps.has(byte)
    tidied[size] = if is_in_gap { ' ' } else { byte.lower_ascii() }
    size += Int(not (is_in_gap & is_after_gap))
    is_after_gap = is_in_gap
  }

  tidied.truncate(size)
  tidied.into_text() else panic("it's ASCII")
}

fn tidy_folded(folded: Str) -> Text {
  var tidied = "", is_after_gap = false
  for c in trim_ends(folded).chars {
    if is_gap(c) {
      is_after_gap = true
    } else {
      if is_after_gap { tidied.push(' ') }
      tidied.push_char(if c is '‘' | '’' { '\'' } else { c })
      is_after_gap = false
    }
  }

  tidied
}

// Drops all that's outside the body, except for a # or % straight after it, as in "c#", and
// brackets whose partners are inside it, as in "(re)read".
fn trim_ends(tag: Str) -> Text {
  (before, body, after) = split_at_body(tag)
  if body.size == tag.size { return tag }

  start = before.size
  end = start + body.size
  var is_kept = List.filled_by(tag.size, at => start <= at < end)
  if after.get(0) is some('#' | '%') { is_kept[end] = true }
  for (open, close) in partners(tag, '(', ')') + partners(tag, '[', ']') {
    if start <= open < end { is_kept[close] = true }
    if start <= close < end { is_kept[open] = true }
  }

  var trimmed = ""
  for (at, c) in unicode.char_indices(tag) {
    if is_kept[at] { trimmed.push_char(c) }
  }

  trimmed
}

// Returns what's before a tag's body, the body, and what's after it. The body runs from the first
// to the last character that's neither punctuation nor a space.
fn split_at_body(tag: Str) -> (Str, Str, Str) {
  (before, rest) = unicode.split_prefix_where(tag, is_gap_or_punctuation)
  (body, after) = unicode.split_suffix_where(rest, is_gap_or_punctuation)
  (before, body, after)
}

// Pairs the position of each closing bracket with that of the nearest one that's still open.
fn partners(tag: Str, opening: u8, closing: u8) -> List<(Int, Int)> {
  var pairs = List<(Int, Int)>(), unclosed = List<Int>()
  for at, byte in tag.bytes {
    if byte == opening { unclosed.push(at) }
    if byte == closing and unclosed.pop() is some(open) { pairs.push((open, at)) }
  }

  pairs
}

// It makes an emoji of the digit before it. Unicode calls it a mark, but it isn't an accent.
const keycap: Char = '\u{20e3}'

// Returns just the letters and digits of a tidy spelling, with their accents and other marks. An
// emoji such as ™ is read as its letters.
pub fn letters_and_digits(tidied: Str) -> Text {
  claim if tidied.is_empty() { result.is_empty() }

  if not tidied.is_ascii() {
    if not has_lettered_emoji(tidied) { return unicode_letters_and_digits(tidied) }
    return unicode_letters_and_digits(without_second_dots(fold_all(tidied)))
  }

  tidied.bytes.filter(byte => byte.is_letter() or byte.is_digit()).into_text()
    else panic("it's ASCII")
}

fn unicode_letters_and_digits(tidied: Str) -> Text {
  var kept = "", is_kept = false
  for c in tidied.chars {
    if is_joiner(c) or c == keycap { continue }

    // A combining mark (M) goes with what it's on, which may be an emoji.
    kind = unicode.category(c).label[0]
    if kind != 'M' { is_kept = kind is 'L' | 'N' }

    // The capital of the Turkish ı is I, which is tidied into i.
    if is_kept {
      kept.push_char(if c == 'ı' { 'i' } else { c })
    }
  }

  // Korean letters that were typed apart may now make a syllable.
  unicode.nfc(kept)
}

// One character of a tidy spelling, with its accents. Its letters and digits are decomposed, so
// that they can be joined to any others.
pub data Piece { letters: Text, is_emoji: Bool }

// Splits a tidy spelling into the pieces that have letters or digits. Returns none unless it has an
// emoji that could stand for some, as ™ could for "tm".
pub fn emoji_pieces(tidied: Str) -> List<Piece>? {
  if tidied.is_ascii() or not has_lettered_emoji(tidied) { return none }

  var characters: List<Text> = [""]
  for c in tidied.chars {
    if not (is_mark(c) or is_joiner(c)) { characters.push("") }
    characters[characters.size - 1].push_char(c)
  }

  characters
    .map(each => Piece {
      letters: unicode.nfd(letters_and_digits(each)),
      is_emoji: has_lettered_emoji(each),
    })
    .filter(piece => not piece.letters.is_empty())
}

fn has_lettered_emoji(text: Str) -> Bool { text.chars.any(c => c == keycap or folds_to_letters(c)) }

// These emoji are kept as they are. If they were folded, one member's spoiler could be the same tag
// as other members' harmless one.
fn folds_to_letters(c: Char) -> Bool {
  c is '™' | 'ℹ' | 'Ⓜ' | '㊗' | '㊙' | '🈁' | '🈂' | '🈚' | '🈯' | '🈲'..='🈺' | '🉐' | '🉑'
}

fn is_mark(c: Char) -> Bool { unicode.category(c).label[0] == 'M' }

const braille_blank: Char = '\u{2800}'

// Whether a text has nothing but white space and characters that can't be seen.
pub fn is_invisible(text: Str) -> Bool {
  text.chars.all(c => {
    c.is_space()
      or c == braille_blank
      or unicode.is_default_ignorable(c)
      or unicode.category(c) is :control
  })
}

// Drops differences of case and appearance, and characters that can't be seen.
fn fold(tag: Str) -> Text {
  var visible = ""
  for c in tag.chars {
    if is_joiner(c) or not unicode.is_default_ignorable(c) { visible.push_char(c) }
  }

  (before, body, after) = split_at_body(visible)
  folded = fold_around_emoji(body)
  fold_end(before) + without_second_dots(without_stray_joiners(folded)) + fold_end(after)
}

fn fold_around_emoji(body: Str) -> Text {
  var folded = "", start = 0
  for (at, c) in unicode.char_indices(body) {
    if not folds_to_letters(c) { continue }
    folded.add(fold_all(body[start..at]))
    folded.push_char(c)
    start = at + c.utf8_size()
  }

  folded + fold_all(body[start..])
}

fn fold_all(text: Str) -> Text { unicode.nfkc(unicode.fold_full(unicode.nfkc(text))) }

// Unicode folds the Turkish İ to an i with a second dot, but it's the capital of a plain i.
fn without_second_dots(folded: Str) -> Text {
  if not folded.contains("i\u{307}") { return folded }

  var kept = ""
  for c in folded.chars {
    if not (c == '\u{307}' and kept.ends_with("i")) { kept.push_char(c) }
  }

  unicode.nfc(kept)
}

// Some punctuation, such as ‾, folds to a combining mark, which mustn't become part of the body.
fn fold_end(outside: Str) -> Text {
  var folded = ""
  for c in unicode.nfkc(outside).chars {
    if is_gap_or_punctuation(c) { folded.push_char(c) }
  }

  folded
}

// Joiners are invisible, but Persian words and many emoji are misspelled without them.
fn is_joiner(c: Char) -> Bool { c is '\u{200c}' | '\u{200d}' }

// Keeps a joiner only where it could change how its neighbors look.
fn without_stray_joiners(folded: Str) -> Text {
  if not folded.chars.any(is_joiner) { return folded }

  // A combining mark goes with what it's on, which is its base.
  var kept = "", has_joinable_base = false, previous = ' ', waiting: Char? = none
  for c in folded.chars {
    if not is_joiner(c) {
      if waiting.take() is some(joiner) and is_joinable(c) { kept.push_char(joiner) }
      if not is_mark(c) { has_joinable_base = is_joinable(c) }
      kept.push_char(c)
    } else if has_joinable_base and not is_joiner(previous) {
      if makes_final_form(previous, c) { kept.push_char(c) } else { waiting = c }
    }

    previous = c
  }

  // A letter may now be next to its accent.
  unicode.nfc(kept)
}

// Joiners shape emoji and scripts such as Arabic, whose letters have no case.
fn is_joinable(c: Char) -> Bool {
  Int(c) >= 128 and not (is_gap_or_punctuation(c) or unicode.is_lower(c) or unicode.is_upper(c))
}

// After the virama of Devanagari, Bengali or Malayalam, U+200D changes even a word's last letter.
fn makes_final_form(previous: Char, joiner: Char) -> Bool {
  previous is '\u{94d}' | '\u{9cd}' | '\u{d4d}' and joiner == '\u{200d}'
}

fn is_gap(c: Char) -> Bool {
  c.is_space() or unicode.category(c) is :dash_punctuation | :connector_punctuation | :control
}

// Unicode calls a tilde a symbol, but members decorate tags with it, in either width.
fn is_gap_or_punctuation(c: Char) -> Bool {
  is_gap(c) or c is '~' | '～' or unicode.category(c).label[0] == 'P'
}
