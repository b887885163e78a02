// A hash table of names. A name of up to 24 bytes is kept in its slot, so that looking it up waits
// for memory only once.

part proofs/names

import ./hashing { home }
import ./keys { Key, LongNames, Name, are_pieces_of, hash_of_name }

// No key has this size.
const vacant = 255

// A Key with an id in place of its hash, so that two fit in a cache line.
type Slot {
  first: u64 = 0,
  second: u64 = 0,
  third: u64 = 0,
  size: u32 = vacant,
  id: u32 = 0,
  text: ProofOnly<Text> = proof_only(""),
}
  claim @size == vacant or are_pieces_of(@text, @first, @second, @third, @size)

inline fn Slot.key(self) -> Key {
  proved require @size != vacant

  Key(@first, @second, @third, @size, @text)
}

// The hash is the same in every run, so a member could choose names that collide. Those that find
// no room in this many slots go in a Map, which is safe from that.
const most_probes = 128

// Maps names to ids.
pub type Names {
  size: Size = 0,
  slots: List<Slot> = List.filled(8, Slot {}),
  long_names: LongNames = LongNames(),
  crowded_out: Map<Text, u32> = Map(),
}
  claim @slots.size >= 1
  claim every slot in @slots {
    slot.size == vacant or @long_names.has_range(slot.text, slot.second, slot.third)
  }
  // A search for a name that's here doesn't stop short of it.
  claim every at, slot in @slots { slot.size == vacant or is_reached(@slots, slot.text, at) }
  claim every text, _ in @crowded_out { is_blocked(@slots, text, most_probes) }

pub spec fn Names.gives(self, text: Text, id: u32) -> Bool {
  opaque

  @crowded_out.get(text) == id or any slot in @slots { slot.is_for(text) and slot.id == id }
}

pub spec fn Names.has(self, text: Text) -> Bool {
  opaque

  @crowded_out.has(text) or any slot in @slots { slot.is_for(text) }
}

pub fn Names.new() -> Names {
  claim every text: Text { not result.has(text) }
  claim every text: Text, id: u32 { not result.gives(text, id) }

  Names {}
}

// Gives each text its position. They must all differ.
pub fn Names.of(texts: [Text]) -> Names {
  claim every text in texts { result.has(text) }
  claim every text: Text, id: u32 {
    if result.gives(text, id) { texts.get(id) == text }
  }

  var names = Names { slots: List.filled(texts.size * 3 / 2 + 8, Slot {}) }
  for at, text in texts {
    if texts.get(at + lookups_ahead) is some(later) { names.prefetch(Name(later).key) }
    names.add(Name(text), u32(at))
  }

  names
}

inline fn home_of(hash: u32, size: Size) -> Int { home(u64(hash) << 32, size) }

pub inline fn Names.prefetch(self, key: Key) {
  @slots.prefetch(home_of(key.hash, @slots.size))
  @slots.prefetch(home_of(key.hash, @slots.size) + 1)
}

pub inline fn Names.get(self, name: Name) -> u32? {
  claim never panics
  claim (result is not none) == @has(name.key.text)
  claim if result is some(id) { @gives(name.key.text, id) }

  spec text = name.key.text
  var at = home_of(name.key.hash, @slots.size)
  for step in 0..most_probes {
    invariant at == probed(text, @slots.size, step)
    invariant every k in 0..step { not @slots[probed(text, @slots.size, k)].is_for(text) }

    if @slots[at].size == vacant { return none }
    if @long_names.matches(@slots[at].key(), name) { return @slots[at].id }
    at = if at + 1 == @slots.size { 0 } else { at + 1 }
  }

  @crowded_out.get(name.spelled())
}

// The name must be new.
pub fn Names.add(edit self, name: Name, id: u32) {
  claim @is_after_adding(old self, name.key.text, id)

  @size += 1
  if 4 * @size > 3 * @slots.size { @grow() }
  @keep_and_place(name, id)
}

pub spec fn Names.is_after_adding(self, before: Names, added: Text, its_id: u32) -> Bool {
  (every text: Text { @has(text) == (before.has(text) or text == added) })
    and every text: Text, id: u32 {
      if @gives(text, id) { before.gives(text, id) or (text == added and id == its_id) }
    }
}

fn Names.grow(edit self) {
  claim every text: Text { @has(text) == (old self).has(text) }
  claim every text: Text, id: u32 {
    if @gives(text, id) { (old self).gives(text, id) }
  }

  spec before = self
  larger = List.filled(@slots.size * 3 / 2, Slot {})
  slots = replace(edit @slots, larger)
  crowded_out = replace(edit @crowded_out, Map())
  for at, slot in slots {
    invariant identical(@long_names, before.long_names)
    invariant every done in slots[..at] { done.size == vacant or @has(done.text) }
    invariant every text: Text {
      if @has(text) { before.has(text) }
    }

    invariant every text: Text, id: u32 {
      if @gives(text, id) { before.gives(text, id) }
    }

    if slot.size != vacant { @place(slot.key(), slot.id) }
  }

  for crowded, its_id in crowded_out {
    invariant every text: Text {
      if before.has(text) { @has(text) or _rest.has(text) }
    }

    invariant every text: Text {
      if @has(text) { before.has(text) }
    }

    invariant every text: Text, id: u32 {
      if @gives(text, id) { before.gives(text, id) }
    }

    @keep_and_place(Name(crowded), its_id)
  }
}

inline fn Names.keep_and_place(edit self, name: Name, id: u32) {
  claim @is_after_adding(old self, name.key.text, id)

  key = @long_names.keep(name)
  @place(key, id)
}

inline fn Names.place(edit self, key: Key, id: u32) {
  proved require @long_names.has(key)
  claim @is_after_adding(old self, key.text, id)
  claim identical(@long_names, old @long_names)

  if @vacancy_for(key) is some(at) {
    @slots[at] = Slot {
      first: key.first,
      second: key.second,
      third: key.third,
      size: key.size,
      id,
      text: key.text,
    }
  } else {
    @crowded_out[@long_names.name_of(key).spelled()] = id
  }
}

inline fn Names.vacancy_for(self, key: Key) -> Int? {
  claim if result is some(at) {
    0 <= at < @slots.size and @slots[at].size == vacant and is_reached(@slots, key.text, at)
  } else {
    is_blocked(@slots, key.text, most_probes)
  }

  var at = home_of(key.hash, @slots.size)
  for step in 0..most_probes {
    invariant at == probed(key.text, @slots.size, step) and is_blocked(@slots, key.text, step)

    if @slots[at].size == vacant { return at }
    at = if at + 1 == @slots.size { 0 } else { at + 1 }
  }

  none
}

// Numbers names from 0, in the order that they're first seen, and keeps each one's hash by its id.
pub type Numbering {
  pub readonly ids: Names = Names(),
  pub readonly hashes: List<u32> = [],
  pub readonly texts: ProofOnly<List<Text>> = proof_only([]),
}
  claim @hashes.size == @texts.size
  claim every id, text in @texts { @ids.has(text) and @hashes[id] == hash_of_name(text) }
  claim every text: Text, id: u32 {
    if @ids.gives(text, id) { @texts.get(id) == text }
  }
  // No name has two ids.
  claim are_distinct(@texts)

pub spec fn are_distinct(texts: [Text]) -> Bool {
  every later in 0..texts.size {
    every earlier in 0..later { texts[earlier] != texts[later] }
  }
}

pub fn Numbering.new() -> Numbering {
  claim result.texts.is_empty()

  Numbering {}
}

pub fn next_id(count: Int) -> u32 {
  u32.of(count) else panic("a tally can't number more than 2^32 names")
}

fn Numbering.id_or_add(edit self, name: Name) -> u32 {
  claim @texts.get(result) == name.key.text
  claim @texts
    == if (old @texts).has(name.key.text) { old @texts } else { old @texts + [name.key.text] }

  if @ids.get(name) is some(id) { return id }
  id = next_id(@hashes.size)
  @ids.add(name, id)
  @hashes.push(name.key.hash)
  @texts = proof_only(@texts + [name.key.text])
  id
}

const lookups_per_part = 2048
const lookups_ahead = 24

// Returns the id of each of `count` keys, whose long names are in `long_names`.
pub inline fn Numbering.ids_or_add(
  edit self,
  count: Size,
  long_names: LongNames,
  key_at: pure fn(Int) -> Key,
) -> List<u32> {
  proved require every at in 0..count { long_names.has(key_at(at)) }
  claim result.size == count and every at in 0..count { @texts.get(result[at]) == key_at(at).text }
  claim (old @texts).is_prefix_of(@texts)

  // Most names are known, and those can be looked up on every core.
  spec known = @texts
  unknown = u32.max_value()
  var ids = List.filled(count, unknown)
  ids.parallel_chunks(lookups_per_part, (start, edit part) => {
    invariant every at, id in ids { id == unknown or known.get(id) == key_at(at).text }

    for at in 0..part.size {
      invariant every k, id in part { id == unknown or known.get(id) == key_at(start + k).text }

      if at + lookups_ahead < part.size { @ids.prefetch(key_at(start + at + lookups_ahead)) }
      part[at] = @ids.get(long_names.name_of(key_at(start + at))) else unknown
    }
  })

  var missing = List<(Int, Key)>()
  for at, id in ids {
    invariant every (k, key) in missing { 0 <= k < count and identical(key, key_at(k)) }
    invariant every k in 0..at { ids[k] != unknown or missing.any(each => each.0 == k) }

    if id == unknown { missing.push((at, key_at(at))) }
  }

  for turn, (at, key) in missing {
    invariant ids.size == count and known.is_prefix_of(@texts)
    invariant every k, id in ids {
      @texts.get(id) == key_at(k).text or any later in turn..missing.size { missing[later].0 == k }
    }

    if missing.get(turn + lookups_ahead) is some((_, later)) { @ids.prefetch(later) }
    ids[at] = @id_or_add(long_names.name_of(key))
  }

  ids
}

// Returns the ids that `ids_or_add` would, and the names that it would add.
pub inline fn Numbering.ids_if_added(
  self,
  count: Size,
  long_names: LongNames,
  key_at: pure fn(Int) -> Key,
) -> (List<u32>, List<Text>) {
  proved require every at in 0..count { long_names.has(key_at(at)) }
  claim result.0.size == count and are_distinct(@texts + result.1)
  claim every at in 0..count { (@texts + result.1).get(result.0[at]) == key_at(at).text }

  var unknown = Map<Text, u32>(), ids = List<u32>()
  for at in 0..count {
    invariant every k, entry in unknown.entry_list() {
      entry.value == @texts.size + k and not @texts.has(entry.key)
    }

    invariant every k, id in ids {
      @texts.get(id) == key_at(k).text or unknown.get(key_at(k).text) == id
    }

    name = long_names.name_of(key_at(at))
    id = @ids.get(name)
      else unknown.get_or_insert(name.spelled(), next_id(@hashes.size + unknown.size))
    ids.push(id)
  }

  (ids, unknown.keys())
}

// Lists the names by id.
pub fn Numbering.spelled(self) -> List<Text> {
  claim result == @texts

  var names = List<Text>.filled(@hashes.size, "")
  for at, slot in @ids.slots {
    invariant names.size == @texts.size
    invariant every id, text in @texts {
      names[id] == text or not any done in @ids.slots[..at] { done.is_for(text) }
    }

    if slot.size != vacant {
      prove @ids.gives(slot.text, slot.id)
      names[slot.id] = @ids.long_names.name_of(slot.key()).spelled()
    }
  }

  for name, its_id in @ids.crowded_out {
    invariant every id, text in @texts { names[id] == text or _rest.has(text) }

    prove @ids.gives(name, its_id)
    names[its_id] = name
  }

  names
}
