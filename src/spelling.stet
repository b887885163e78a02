// Gives the many ways that members write a tag one spelling.

import unicode

// Returns the spelling that a tag is counted and shown under, so "#Made-Me-CRY!!" becomes
// "made me cry". It's empty if the tag has nothing but spaces and punctuation.
pub fn tidy(tag: Str) -> Text {
  // Most tags are ASCII, and have no need of Unicode's tables.
  if tag.is_ascii() { tidy_ascii(tag) } else { tidy_folded(fold(tag)) }
}

const ascii_gaps = ascii_set_where(byte => is_gap(Char(byte)))
const ascii_ends = ascii_set_where(byte => is_gap_or_punctuation(Char(byte)))
const brackets = ascii_set("()[]")

fn tidy_ascii(tag: Str) -> Text {
  rest = tag.trim_start_chars(ascii_ends)
  body = rest.trim_end_chars(ascii_ends)
  if body.bytes.find_in(brackets) is not none { return tidy_folded(tag.lower_ascii()) }

  kept = rest.bytes[..body.size + Int(rest.get(body.size) is some('#' | '%'))]
  var tidied = List.filled(kept.size, u8(0)), size = 0, is_after_gap = false
  for byte in kept {
    is_in_gap = ascii_gaps.has(byte)
    tidied[size] = if is_in_gap { ' ' } else { byte.lower_ascii() }
    size += Int(not (is_in_gap & is_after_gap))
    is_after_gap = is_in_gap
  }

  tidied.truncate(size)
  tidied.into_text() else panic("it's ASCII")
}

fn tidy_folded(folded: Str) -> Text {
  var tidied = "", is_after_gap = false
  for c in trim_ends(folded).chars {
    if is_gap(c) {
      is_after_gap = true
    } else {
      if is_after_gap { tidied.push(' ') }
      tidied.push_char(if c is '‘' | '’' { '\'' } else { c })
      is_after_gap = false
    }
  }

  tidied
}

// Drops all that's outside the body, except for a # or % straight after it, as in "c#", and
// brackets whose partners are inside it, as in "(re)read".
fn trim_ends(tag: Str) -> Text {
  (before, body, after) = split_at_body(tag)
  if body.size == tag.size { return tag }

  start = before.size
  end = start + body.size
  var is_kept = List.filled_by(tag.size, at => start <= at < end)
  if after.get(0) is some('#' | '%') { is_kept[end] = true }
  for (open, close) in partners(tag, '(', ')') + partners(tag, '[', ']') {
    if start <= open < end { is_kept[close] = true }
    if start <= close < end { is_kept[open] = true }
  }

  var trimmed = ""
  for (at, c) in unicode.char_indices(tag) {
    if is_kept[at] { trimmed.push_char(c) }
  }

  trimmed
}

// Returns what's before a tag's body, the body, and what's after it. The body runs from the first
// to the last character that's neither punctuation nor a space.
fn split_at_body(tag: Str) -> (Str, Str, Str) {
  (before, rest) = unicode.split_prefix_where(tag, is_gap_or_punctuation)
  (body, after) = unicode.split_suffix_where(rest, is_gap_or_punctuation)
  (before, body, after)
}

// Pairs the position of each closing bracket with that of the nearest one that's still open.
fn partners(tag: Str, opening: u8, closing: u8) -> List<(Int, Int)> {
  var pairs = List<(Int, Int)>(), unclosed = List<Int>()
  for at, byte in tag.bytes {
    if byte == opening { unclosed.push(at) }
    if byte == closing and unclosed.pop() is some(open) { pairs.push((open, at)) }
  }

  pairs
}

// These emoji are kept as they are, or one member's "Ⓜ️other" would be everybody's "mother".
pub fn folds_to_letters(c: Char) -> Bool {
  c is '™' | 'ℹ' | 'Ⓜ' | '㊗' | '㊙' | '🈁' | '🈂' | '🈚' | '🈯' | '🈲'..='🈺' | '🉐' | '🉑'
}

pub fn is_mark(c: Char) -> Bool { unicode.category(c).label[0] == 'M' }

// Drops differences of case and appearance, and characters that can't be seen.
fn fold(tag: Str) -> Text {
  var visible = ""
  for c in tag.chars {
    if is_joiner(c) or not unicode.is_default_ignorable(c) { visible.push_char(c) }
  }

  (before, body, after) = split_at_body(visible)
  folded = fold_around_emoji(body)
  fold_end(before) + without_second_dots(without_stray_joiners(folded)) + fold_end(after)
}

fn fold_around_emoji(body: Str) -> Text {
  var folded = "", start = 0
  for (at, c) in unicode.char_indices(body) {
    if not folds_to_letters(c) { continue }
    folded.add(fold_all(body[start..at]))
    folded.push_char(c)
    start = at + c.utf8_size()
  }

  folded + fold_all(body[start..])
}

pub fn fold_all(text: Str) -> Text { unicode.nfkc(unicode.fold_full(unicode.nfkc(text))) }

// Unicode folds the Turkish İ to an i with a second dot, but it's the capital of a plain i.
pub fn without_second_dots(folded: Str) -> Text {
  if not folded.contains("i\u{307}") { return folded }

  var kept = ""
  for c in folded.chars {
    if not (c == '\u{307}' and kept.ends_with("i")) { kept.push_char(c) }
  }

  unicode.nfc(kept)
}

// Some punctuation, such as ‾, folds to a combining mark, which mustn't become part of the body.
fn fold_end(outside: Str) -> Text {
  var folded = ""
  for c in unicode.nfkc(outside).chars {
    if is_gap_or_punctuation(c) { folded.push_char(c) }
  }

  folded
}

// Joiners are invisible, but Persian words and many emoji are misspelled without them.
pub fn is_joiner(c: Char) -> Bool { c is '\u{200c}' | '\u{200d}' }

// Keeps a joiner only where it could change how its neighbors look.
fn without_stray_joiners(folded: Str) -> Text {
  if not folded.chars.any(is_joiner) { return folded }

  // A combining mark goes with what it's on, which is its base.
  var kept = "", has_joinable_base = false, previous = ' ', waiting: Char? = none
  for c in folded.chars {
    if not is_joiner(c) {
      if waiting.take() is some(joiner) and is_joinable(c) { kept.push_char(joiner) }
      if not is_mark(c) { has_joinable_base = is_joinable(c) }
      kept.push_char(c)
    } else if has_joinable_base and not is_joiner(previous) {
      if makes_final_form(previous, c) { kept.push_char(c) } else { waiting = c }
    }

    previous = c
  }

  // A letter may now be next to its accent.
  unicode.nfc(kept)
}

// Joiners shape emoji and scripts such as Arabic, whose letters have no case.
fn is_joinable(c: Char) -> Bool {
  Int(c) >= 128 and not (is_gap_or_punctuation(c) or unicode.is_lower(c) or unicode.is_upper(c))
}

// After the virama of Devanagari, Bengali or Malayalam, U+200D changes even a word's last letter.
fn makes_final_form(previous: Char, joiner: Char) -> Bool {
  previous is '\u{94d}' | '\u{9cd}' | '\u{d4d}' and joiner == '\u{200d}'
}

fn is_gap(c: Char) -> Bool {
  c.is_space() or unicode.category(c) is :dash_punctuation | :connector_punctuation | :control
}

// Unicode calls a tilde a symbol, but members decorate tags with it, in either width.
fn is_gap_or_punctuation(c: Char) -> Bool {
  is_gap(c) or c is '~' | '～' or unicode.category(c).label[0] == 'P'
}
