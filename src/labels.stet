// Decides when a label is used as a theme's name.

import unicode
import ./spelling { tidy }
import ./spoilers { Spoilers }

// Gives each theme in turn its leading tag's label, unless that's a spoiler or is some theme's name
// by then.
pub fn with_labels(usual: [Text], labels: [Text?], spoilers: Spoilers) -> List<Text> {
  proved require labels.size == usual.size
  claim result.size == usual.size
  claim every theme, name in result {
    name == name_in_turn(result[..theme], usual[theme], usual[theme + 1..], labels[theme], spoilers)
  }

  var names = copy usual
  for theme, wanted in labels {
    if wanted is some(label) and not names.has(label) and not spoilers.hides(tidy(label)) {
      names[theme] = label
    }
  }

  names
}

// A theme's name, given the final names of the larger themes and the usual ones of the smaller.
spec fn name_in_turn(
  larger: [Text],
  usual: Text,
  smaller: [Text],
  wanted: Text?,
  spoilers: Spoilers,
) -> Text {
  label = wanted else return usual
  if larger.has(label) or smaller.has(label) or spoilers.hides(tidy(label)) { usual } else { label }
}

const braille_blank: Char = '\u{2800}'

// Whether a label has nothing but white space and characters that can't be seen, and so is none.
pub fn is_invisible(text: Str) -> Bool {
  text.chars.all(c => {
    c.is_space()
      or c == braille_blank
      or unicode.is_default_ignorable(c)
      or unicode.category(c) is :control
  })
}
