// Checks that a tidy spelling is its own tidy spelling, with each of Unicode's characters in each
// kind of place in a tag.

import parallel
import /src/spelling { tidy }

fn main() -> u8 {
  changed = parallel
    .filled_by(0x11_0000, code => {
      c = Char.of(u32(code)) else return List<Text>()
      tags = ["{c}", "a{c}", "{c}a", "a{c}b", "{c}{c}", "a{c}\u{301}", "(a{c})b", "a#{c}", "a{c}#"]
      tags.map(tag => tidy(tag)).filter(shown => tidy(shown) != shown)
    })
    .flatten()

  for shown in changed.first_items(10) { Log.line("{shown} is typed back as {tidy(shown)}") }
  u8(not changed.is_empty())
}
