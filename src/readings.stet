// Reads a tidy spelling as just its letters and digits, for spoilers.stet to compare. An emoji such
// as ™ can be read as its letters or as nothing, so a tag may have several readings.

import unicode
import ./spelling { fold_all, folds_to_letters, is_joiner, is_mark, without_second_dots }

// Every way to read one tag.
pub data Readings {
  // It's read with all of its emoji as letters, and then with none, if that's different. A tag with
  // no letters or digits stands for itself, or else marking one emoji would hide them all.
  keys: List<Text>,
  // With several such emoji there are more readings than those, and too many to list.
  pattern: Pattern?,
}

// A tag's characters in order, any of whose emoji may be left out.
pub type Pattern = List<Piece>

// One character, with its accents. Its letters and digits are decomposed, so that they can be
// joined to any others.
pub data Piece { letters: Text, is_emoji: Bool }

pub fn readings_of(tag: Str) -> Readings {
  claim result.keys.first()
    == if letters_and_digits(tag).is_empty() { tag } else { letters_and_digits(tag) }

  letters = letters_and_digits(tag)
  var keys: List<Text> = [if letters.is_empty() { tag } else { letters }]
  if tag.is_ascii() or not has_lettered_emoji(tag) { return Readings { keys, pattern: none } }

  pieces = pieces_of(tag)
  bare = pieces.filter(piece => not piece.is_emoji).map(piece => piece.letters).join("")
  if not bare.is_empty() { keys.push_unique(unicode.nfc(bare)) }
  has_several = pieces.count(piece => piece.is_emoji) >= 2
  Readings { keys, pattern: if has_several { pieces } else { none } }
}

// Whether one of the keys is a reading of one of the patterns.
pub fn Readings.match_any(self, patterns: [Pattern]) -> Bool {
  if patterns.is_empty() { return false }
  keys = decomposed(@keys)
  patterns.any(pattern => keys.any(key => can_spell(pattern, key)))
}

fn decomposed(keys: [Text]) -> List<Text> { keys.map(key => unicode.nfd(key)) }

// Whether some of a pattern's emoji can be left out so that the rest spells these letters.
fn can_spell(pattern: Pattern, letters: [u8]) -> Bool {
  claim never panics
  claim terminates

  // Whether the pieces so far can spell nothing, and the letters as far as each byte.
  var can_be_empty = true, can_end = List.filled(letters.size, false)
  for piece in pattern {
    for last in reverse 0..can_end.size {
      start = last + 1 - piece.letters.size
      can_start = if start == 0 { can_be_empty } else { can_end.get(start - 1) == true }
      can_end[last] = (can_start and letters[start..last + 1] == piece.letters.bytes)
        or (piece.is_emoji and can_end[last])
    }

    can_be_empty = can_be_empty and piece.is_emoji
    if not (can_be_empty or can_end.has(true)) { return false }
  }

  can_end.last() == true
}

// It makes an emoji of the digit before it. Unicode calls it a mark, but it isn't an accent.
const keycap: Char = '\u{20e3}'

// Returns just the letters and digits of a tidy spelling, with their accents and other marks. An
// emoji such as ™ is read as its letters.
pub fn letters_and_digits(tidied: Str) -> Text {
  claim if tidied.is_empty() { result.is_empty() }

  if not tidied.is_ascii() {
    if not has_lettered_emoji(tidied) { return unicode_letters_and_digits(tidied) }
    return unicode_letters_and_digits(without_second_dots(fold_all(tidied)))
  }

  tidied.bytes.filter(byte => byte.is_letter() or byte.is_digit()).into_text()
    else panic("it's ASCII")
}

fn unicode_letters_and_digits(tidied: Str) -> Text {
  var kept = "", is_kept = false
  for c in tidied.chars {
    if is_joiner(c) or c == keycap { continue }

    // A combining mark (M) goes with what it's on, which may be an emoji.
    kind = unicode.category(c).label[0]
    if kind != 'M' { is_kept = kind is 'L' | 'N' }

    // The capital of the Turkish ı is I, which is tidied into i.
    if is_kept {
      kept.push_char(if c == 'ı' { 'i' } else { c })
    }
  }

  // Korean letters that were typed apart may now make a syllable.
  unicode.nfc(kept)
}

// Splits a tidy spelling into the pieces that have letters or digits.
fn pieces_of(tidied: Str) -> List<Piece> {
  var characters: List<Text> = [""]
  for c in tidied.chars {
    if not (is_mark(c) or is_joiner(c)) { characters.push("") }
    characters[characters.size - 1].push_char(c)
  }

  characters
    .map(each => Piece {
      letters: unicode.nfd(letters_and_digits(each)),
      is_emoji: has_lettered_emoji(each),
    })
    .filter(piece => not piece.letters.is_empty())
}

fn has_lettered_emoji(text: Str) -> Bool { text.chars.any(c => c == keycap or folds_to_letters(c)) }
