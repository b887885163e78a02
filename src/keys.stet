// Turns a name into a key that's quick to compare. A name of up to 24 bytes fits in its key.

part proofs/keys

import ./hashing { golden, joined, mix }

pub const longest_short = 24
const long = longest_short + 1

// A short name's bytes, in pieces that may overlap. For a long name, `size` is `long`, `first` is a
// hash, and `second..third` is its range in a LongNames. The pieces aren't an array, since that
// would be written one at a time and read as a vector, which stalls the processor.
pub type Key {
  pub readonly first: u64,
  pub readonly second: u64,
  pub readonly third: u64,
  pub readonly size: u32,
  pub readonly hash: u32,
  pub readonly text: ProofOnly<Text>,
}
  claim are_pieces_of(@text, @first, @second, @third, @size)
  claim @hash == hash_of_name(@text)

pub spec fn are_pieces_of(text: Str, first: u64, second: u64, third: u64, size: u32) -> Bool {
  if text.size > Size.max_items() { return false }
  pieces = pieces_of(text.bytes)
  size == min(text.size, long)
    and first == pieces.0
    and (size == long or (second == pieces.1 and third == pieces.2))
}

pub spec fn hash_of_name(text: Str) -> u32 {
  opaque

  if text.size > Size.max_items() { return 0 }
  (first, second, third) = pieces_of(text.bytes)
  hash_of_pieces(first, second, third, u32(min(text.size, long)))
}

pub inline fn Key.new(
  first: u64,
  second: u64,
  third: u64,
  size: u32,
  text: ProofOnly<Text>,
) -> Key {
  proved require are_pieces_of(text, first, second, third, size)

  Key { first, second, third, size, hash: hash_of_pieces(first, second, third, size), text }
}

inline fn hash_of_pieces(first: u64, second: u64, third: u64, size: u32) -> u32 {
  if size == long { return u32.wrap(first) }
  u32.wrap(mix(first, (second +% u64(size)) *% golden +% third.rotate_left(32)))
}

inline fn pieces_of(bytes: [u8]) -> (u64, u64, u64) {
  claim never panics
  claim terminates

  size = bytes.size
  if size < 4 {
    (bytes.load_le64_padded(), 0, 0)
  } else if size < 8 {
    (joined(bytes.load_le32(0), bytes.load_le32(size - 4)), 0, 0)
  } else if size <= longest_short {
    (bytes.load_le64(0), bytes.load_le64(size / 2 - 4), bytes.load_le64(size - 8))
  } else {
    (long_hash(bytes), 0, 0)
  }
}

fn long_hash(bytes: [u8]) -> u64 {
  require bytes.size >= 16

  var hash = u64(bytes.size), at: Size = 0
  while at + 16 < bytes.size {
    hash = mix(bytes.load_le64(at), bytes.load_le64(at + 8) ^ hash)
    at += 16
  }

  mix(bytes.load_le64(bytes.size - 16), bytes.load_le64(bytes.size - 8) ^ hash)
}

// A name that's ready to look up. Only a long one needs its `bytes`.
pub type Name { pub readonly key: Key, bytes: [u8] }
  claim @key.size != long or @bytes == @key.text.bytes

pub inline fn Name.new(text: Str) -> Name {
  claim result.key.text == text

  (first, second, third) = pieces_of(text.bytes)
  key = Key(first, second, third, u32(min(text.size, long)), proof_only(text))
  Name { key, bytes: text.bytes }
}

pub fn Name.spelled(self) -> Text {
  claim never panics
  claim result == @key.text

  size = Int(@key.size)
  if size > longest_short { return as_text(@bytes) }

  var bytes = [u8(0); longest_short]
  bytes.store_le64(0, @key.first)
  if size >= 8 {
    bytes.store_le64(size / 2 - 4, @key.second)
    bytes.store_le64(size - 8, @key.third)
  } else if size >= 4 {
    bytes.store_le32(size - 4, u32(@key.first >> 32))
  }

  prove every at in 0..size { bytes[at] == @key.text.bytes[at] }
  prove bytes[..size] == @key.text.bytes
  as_text(bytes[..size])
}

fn as_text(bytes: [u8]) -> Text { bytes.utf8() else panic("a name is made from text") }

// Holds the bytes of names that don't fit in their keys.
pub type LongNames { bytes: List<u8> = [] }

pub fn LongNames.new() -> LongNames { LongNames {} }

pub fn LongNames.clear(edit self) { @bytes.clear() }

// Whether a key with these pieces can get its text back from here.
pub spec fn LongNames.has_range(self, text: Str, start: u64, end: u64) -> Bool {
  opaque

  text.size < long or (start <= end <= @bytes.size and @bytes[Int(start)..Int(end)] == text.bytes)
}

pub spec fn LongNames.has(self, key: Key) -> Bool { @has_range(key.text, key.second, key.third) }

// Returns a key from which `name_of` gives the name back.
pub inline fn LongNames.keep(edit self, name: Name) -> Key {
  claim result.text == name.key.text and @has(result)
  claim every text: Text, start: u64, end: u64 {
    if (old self).has_range(text, start, end) { @has_range(text, start, end) }
  }

  if name.key.size != long { return name.key }
  start = @bytes.size
  @bytes.extend(name.bytes)
  Key { ..name.key, second: u64(start), third: u64(@bytes.size) }
}

pub inline fn LongNames.name_of(self, key: Key) -> Name {
  proved require @has(key)
  claim never panics
  claim identical(result.key, key)

  Name { key, bytes: if key.size == long { @bytes_of(key) } else { @bytes[..0] } }
}

inline fn LongNames.bytes_of(self, key: Key) -> [u8] { @bytes[Int(key.second)..Int(key.third)] }

pub inline fn LongNames.matches(self, key: Key, name: Name) -> Bool {
  proved require @has(key)
  claim never panics
  claim result == (key.text == name.key.text)

  if key.first != name.key.first or key.size != name.key.size { return false }
  if key.size == long { return @bytes_of(key) == name.bytes }
  proof pieces_tell_names_apart(key.text.bytes, name.key.text.bytes)
  key.second == name.key.second and key.third == name.key.third
}
