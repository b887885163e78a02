// Why a short name's pieces are enough to tell it from any other.

part of keys

proof fn pieces_tell_names_apart(a: [u8], b: [u8]) {
  require a.size == b.size <= longest_short
  claim if pieces_of(a) == pieces_of(b) { a == b }

  prove if pieces_of(a) == pieces_of(b) {
    every at in 0..a.size { a[at] == b[at] }
  } by {
    cases a.size < 4, a.size < 8
  }
}
