// Decides when a label is used as a theme's name.

import unicode

const braille_blank: Char = '\u{2800}'

// Whether a text has nothing but white space and characters that can't be seen.
pub fn is_invisible(text: Str) -> Bool {
  text.chars.all(c => {
    c.is_space()
      or c == braille_blank
      or unicode.is_default_ignorable(c)
      or unicode.category(c) is :control
  })
}
