// A hash table of names. A name of up to 24 bytes is kept in its slot, so that looking it up waits
// for memory only once.

import ./hashing { golden, home, joined, mix }

const longest_short = 24
const long = longest_short + 1
const vacant = longest_short + 2

// A short name's bytes, in pieces that may overlap. For a long name, `size` is `long`, `first` is a
// hash, and `second..third` is its range in a LongNames. The pieces aren't an array, since that
// would be written one at a time and read as a vector, which stalls the processor.
pub type Key { first: u64, second: u64, third: u64, size: u32, pub readonly hash: u32 }

inline fn Key.new(first: u64, second: u64, third: u64, size: u32) -> Key {
  hash = if size == long {
    first
  } else {
    mix(first, (second +% u64(size)) *% golden +% third.rotate_left(32))
  }

  Key { first, second, third, size, hash: u32.wrap(hash) }
}

// A name that's ready to look up. Only a long one needs its `bytes`.
pub type Name { pub readonly key: Key, bytes: [u8] }

pub inline fn Name.new(text: Str) -> Name {
  bytes = text.bytes
  size = bytes.size
  key = if size < 4 {
    Key(bytes.load_le64_padded(), 0, 0, u32(size))
  } else if size < 8 {
    Key(joined(bytes.load_le32(0), bytes.load_le32(size - 4)), 0, 0, u32(size))
  } else if size <= longest_short {
    Key(bytes.load_le64(0), bytes.load_le64(size / 2 - 4), bytes.load_le64(size - 8), u32(size))
  } else {
    Key(long_hash(bytes), 0, 0, long)
  }

  Name { key, bytes }
}

fn long_hash(bytes: [u8]) -> u64 {
  require bytes.size >= 16

  var hash = u64(bytes.size), at: Size = 0
  while at + 16 < bytes.size {
    hash = mix(bytes.load_le64(at), bytes.load_le64(at + 8) ^ hash)
    at += 16
  }

  mix(bytes.load_le64(bytes.size - 16), bytes.load_le64(bytes.size - 8) ^ hash)
}

pub fn Name.spelled(self) -> Text {
  size = Int(@key.size)
  if size > longest_short { return as_text(@bytes) }

  var bytes = [u8(0); longest_short]
  bytes.store_le64(0, @key.first)
  if size >= 8 {
    bytes.store_le64(size / 2 - 4, @key.second)
    bytes.store_le64(size - 8, @key.third)
  } else if size >= 4 {
    bytes.store_le32(size - 4, u32(@key.first >> 32))
  }

  as_text(bytes[..size])
}

fn as_text(bytes: [u8]) -> Text { bytes.utf8() else panic("a name is made from text") }

// Holds the bytes of names that don't fit in their keys.
pub type LongNames { bytes: List<u8> = [] }

pub fn LongNames.new() -> LongNames { LongNames {} }

pub fn LongNames.clear(edit self) { @bytes.clear() }

// Returns a key from which `name_of` gives the name back.
pub inline fn LongNames.keep(edit self, name: Name) -> Key {
  if name.key.size != long { return name.key }
  start = @bytes.size
  @bytes.extend(name.bytes)
  Key { ..name.key, second: u64(start), third: u64(@bytes.size) }
}

pub inline fn LongNames.name_of(self, key: Key) -> Name {
  Name { key, bytes: if key.size == long { @bytes_of(key) } else { @bytes[..0] } }
}

inline fn LongNames.bytes_of(self, key: Key) -> [u8] { @bytes[Int(key.second)..Int(key.third)] }

pub inline fn LongNames.matches(self, key: Key, name: Name) -> Bool {
  if key.first != name.key.first or key.size != name.key.size { return false }
  if key.size == long { return @bytes_of(key) == name.bytes }
  key.second == name.key.second and key.third == name.key.third
}

// A Key with an id in place of its hash, so that two fit in a cache line.
type Slot { first: u64 = 0, second: u64 = 0, third: u64 = 0, size: u32 = vacant, id: u32 = 0 }

inline fn Slot.key(self) -> Key { Key(@first, @second, @third, @size) }

// The hash is the same in every run, so a member could choose names that collide. Those that find
// no room in this many slots go in a Map, which is safe from that.
const most_probes = 128

// Maps names to ids.
pub type Names {
  size: Size = 0,
  slots: List<Slot> = List.filled(8, Slot {}),
  long_names: LongNames = LongNames {},
  crowded_out: Map<Text, u32> = Map(),
}

pub fn Names.new() -> Names { Names {} }

// Gives each text its position. They must all differ.
pub fn Names.of(texts: [Text]) -> Names {
  var names = Names { slots: List.filled(texts.size * 3 / 2 + 8, Slot {}) }
  for at, text in texts {
    if texts.get(at + lookups_ahead) is some(later) { names.prefetch(Name(later).key) }
    names.add(Name(text), u32(at))
  }

  names
}

inline fn Names.home_of(self, key: Key) -> Int { home(u64(key.hash) << 32, @slots.size) }

pub inline fn Names.prefetch(self, key: Key) {
  @slots.prefetch(@home_of(key))
  @slots.prefetch(@home_of(key) + 1)
}

pub inline fn Names.get(self, name: Name) -> u32? {
  var at = @home_of(name.key)
  for _ in 0..most_probes {
    if @long_names.matches(@slots[at].key(), name) { return @slots[at].id }
    if @slots[at].size == vacant { return none }
    at = if at + 1 == @slots.size { 0 } else { at + 1 }
  }

  @crowded_out.get(name.spelled())
}

// The name must be new.
pub fn Names.add(edit self, name: Name, id: u32) {
  @size += 1
  if 4 * @size > 3 * @slots.size {
    larger = List.filled(@slots.size * 3 / 2, Slot {})
    for slot in replace(edit @slots, larger) {
      if slot.size != vacant { @place(slot.key(), slot.id) }
    }

    for text, its_id in replace(edit @crowded_out, Map()) {
      @place(@long_names.keep(Name(text)), its_id)
    }
  }

  @place(@long_names.keep(name), id)
}

inline fn Names.place(edit self, key: Key, id: u32) {
  var at = @home_of(key)
  for _ in 0..most_probes {
    if @slots[at].size == vacant {
      @slots[at] = Slot {
        first: key.first,
        second: key.second,
        third: key.third,
        size: key.size,
        id,
      }

      return
    }

    at = if at + 1 == @slots.size { 0 } else { at + 1 }
  }

  @crowded_out[@long_names.name_of(key).spelled()] = id
}

// Numbers names from 0, in the order that they're first seen, and keeps each one's hash by its id.
pub type Numbering { pub readonly ids: Names = Names {}, pub readonly hashes: List<u32> = [] }

pub fn Numbering.new() -> Numbering { Numbering {} }

pub fn next_id(count: Int) -> u32 {
  u32.of(count) else panic("a tally can't number more than 2^32 names")
}

fn Numbering.id_or_add(edit self, name: Name) -> u32 {
  if @ids.get(name) is some(id) { return id }
  id = next_id(@hashes.size)
  @ids.add(name, id)
  @hashes.push(name.key.hash)
  id
}

const lookups_per_part = 2048
const lookups_ahead = 24

// Returns the id of each of `count` keys, whose long names are in `texts`.
pub inline fn Numbering.ids_or_add(
  edit self,
  count: Size,
  texts: LongNames,
  key_at: pure fn(Int) -> Key,
) -> List<u32> {
  // Most names are known, and those can be looked up on every core.
  unknown = u32.max_value()
  var ids = List.filled(count, u32(0))
  ids.parallel_chunks(lookups_per_part, (start, edit part) => {
    for at in 0..part.size {
      if at + lookups_ahead < part.size { @ids.prefetch(key_at(start + at + lookups_ahead)) }
      part[at] = @ids.get(texts.name_of(key_at(start + at))) else unknown
    }
  })

  var missing = List<(Int, Key)>()
  for at, id in ids {
    if id == unknown { missing.push((at, key_at(at))) }
  }

  for turn, (at, key) in missing {
    if missing.get(turn + lookups_ahead) is some((_, later)) { @ids.prefetch(later) }
    ids[at] = @id_or_add(texts.name_of(key))
  }

  ids
}

// Lists the names by id.
pub fn Numbering.spelled(self) -> List<Text> {
  var names = List<Text>.filled(@hashes.size, "")
  for slot in @ids.slots {
    if slot.size != vacant {
      names[slot.id] = @ids.long_names.name_of(slot.key()).spelled()
    }
  }

  for name, id in @ids.crowded_out { names[id] = name }
  names
}
