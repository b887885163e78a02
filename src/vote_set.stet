// A hash set of votes, which are added in batches on every core. It has a Bloom filter, which can
// tell from a hash alone that most new votes are new.

part proofs/vote_set

import masks
import parallel
import ./section { Section, Vote, all_differ, may_have, section_bits, set_bits }

// The table grows when its buckets would hold more than this on average.
const fullest = 14

// A hash picks a section by its high bits, so each core can be given its own.
pub const section_count = 1 << section_bits

inline fn section_of(hash: u64) -> Int { Int(hash >> (64 - section_bits)) }

pub type VoteSet {
  pub readonly size: Size = 0,
  pub readonly sections: List<Section> = List.filled(section_count, Section()),
  // Each section has this many buckets, and this many words of the filter.
  section_size: Size = 1,
  filter: List<u64> = List.filled(section_count, u64(0)),
  // Each vote that's been added, with its hash.
  pub readonly added: ProofOnly<List<(Vote, u64)>> = proof_only([]),
}
  claim @sections.size == section_count and @size == @added.size and all_differ(@added)
  claim every number, section in @sections { is_section_of(@added, number, section) }
  claim @section_size >= 1 and @filter.size == section_count * @section_size
  claim every (_, hash) in @added { is_noted(@filter, @section_size, hash) }

spec fn is_noted(filter: [u64], section_size: Int, hash: u64) -> Bool {
  opaque

  section_size >= 1
    and filter.size == section_count * section_size
    and may_have(words_of(filter, section_size, section_of(hash)), hash)
}

spec fn words_of(filter: [u64], section_size: Int, number: Int) -> [u64] {
  require 0 <= number < section_count, filter.size == section_count * section_size

  filter[number * section_size..(number + 1) * section_size]
}

spec fn is_section_of(added: [(Vote, u64)], number: Int, section: Section) -> Bool {
  (every vote, hash in section.hashes { section_of(hash) == number and added.has((vote, hash)) })
    and every (vote, hash) in added {
      section_of(hash) != number or section.hashes.get(vote) == hash
    }
}

pub fn VoteSet.new() -> VoteSet {
  claim result.added.is_empty()

  VoteSet {}
}

pub spec fn VoteSet.has_noted(self, hash: u64) -> Bool { is_noted(@filter, @section_size, hash) }

// Notes the hash of a vote that's going to be added. Returns false only if no vote with that hash
// has been added, or noted since the last batch.
pub inline fn VoteSet.note(edit self, hash: u64) -> Bool {
  claim @has_noted(hash) and @added == old @added
  claim every other: u64 {
    if (old self).has_noted(other) { @has_noted(other) }
  }

  claim result or not (old self).has_noted(hash)
  claim result or every (_, other) in @added { other != hash }

  spec before = @filter
  were_set = set_bits(edit @filter.chunk(section_of(hash), @section_size), hash)
  prove every number in 0..section_count {
    number == section_of(hash)
      or words_of(@filter, @section_size, number) == words_of(before, @section_size, number)
  }

  prove every other: u64 {
    if is_noted(before, @section_size, other) { is_noted(@filter, @section_size, other) }
  }

  were_set
}

pub inline fn VoteSet.prefetch(self, hash: u64) { @sections[section_of(hash)].prefetch(hash) }

pub fn VoteSet.has(self, vote: Vote, hash: u64) -> Bool {
  claim if @added.has((vote, hash)) { result }
  claim if result {
    any (other, _) in @added { other == vote }
  }

  section = @sections[section_of(hash)]
  section.has(vote, hash)
}

// Takes each vote with its hash, which must have been noted. They must all be new and different.
pub fn VoteSet.add_all(edit self, votes: [(Vote, u64)], hash_of: pure fn(Vote) -> u64) {
  proved require all_differ(@added + votes)
  proved require every (_, hash) in votes { @has_noted(hash) }
  proved require every (vote, hash) in @added { hash_of(vote) == hash }
  claim @added == old @added + votes

  size = @size + votes.size
  if size > fullest * @filter.size {
    @grow(size, hash_of)
    for (_, hash) in votes { _ = @note(hash) }
  }

  add_by_section(edit @sections, votes, @added)
  @size = size
  @added = proof_only(@added + votes)

  // The batch has pushed the filter out of the cache, and it's quickest to read it back in order.
  if @filter.size <= largest_cached_filter {
    for at in 0..@filter.size by 8 { @filter.prefetch(at) }
  }
}

// Moves to a table with room for half as many again as `size`.
fn VoteSet.grow(edit self, size: Size, hash_of: pure fn(Vote) -> u64) {
  require size >= 1
  proved require every (vote, hash) in @added { hash_of(vote) == hash }
  claim @added == old @added

  spec (before, added) = (@sections, @added)
  prove every section in before {
    every vote, hash in section.hashes { hash_of(vote) == hash }
  }

  section_size = (size * 3 / 2).ceil_div(fullest * section_count)
  var filter = List.filled(section_count * section_size, u64(0))
  edit sections = @sections[..]
  parallel.each_index(section_count, number => {
    invariant every each in 0..section_count {
      identical(sections[each].hashes, before[each].hashes)
    }

    invariant every done in 0..number {
      every _, hash in before[done].hashes { may_have(words_of(filter, section_size, done), hash) }
    }

    sections[number].resize(edit filter.chunk(number, section_size), hash_of)
  })

  prove every (vote, hash) in added { before[section_of(hash)].hashes.get(vote) == hash }
  (@section_size, @filter) = (section_size, filter)
}

fn add_by_section(
  edit sections: [Section],
  votes: [(Vote, u64)],
  added: ProofOnly<List<(Vote, u64)>>,
) {
  proved require sections.size == section_count and all_differ(added + votes)
  proved require every number, section in sections { is_section_of(added, number, section) }
  claim every number, section in sections { is_section_of(added + votes, number, section) }

  spec before = sections
  prove all_differ(votes) by { differing_parts(added, votes) }
  prove every section in before {
    every (vote, _) in votes { not section.hashes.has(vote) }
  } by {
    differing_parts(added, votes)
  }

  numbers = parallel.map(votes, ((_, hash)) => u8(section_of(hash)))
  parallel.each_index(section_count, number => {
    invariant every done in 0..number { is_section_of(added + votes, done, sections[done]) }
    invariant every left in number..section_count { identical(sections[left], before[left]) }

    add_to_section(edit sections[number], number, votes, numbers, added)
  })
}

fn add_to_section(
  edit section: Section,
  number: Int,
  votes: [(Vote, u64)],
  numbers: [u8],
  added: ProofOnly<List<(Vote, u64)>>,
) {
  proved require numbers == votes.map(((_, hash)) => u8(section_of(hash))) and all_differ(votes)
  proved require is_section_of(added, number, section)
  proved require every (vote, _) in votes { not section.hashes.has(vote) }
  claim is_section_of(added + votes, number, section)

  chosen = in_section(number, votes, numbers)
  section.add_all(chosen)
  prove every (vote, hash) in votes { section_of(hash) != number or chosen.has((vote, hash)) }
  prove every (vote, hash) in chosen { section.hashes.get(vote) == hash }
  prove every vote, hash in section.hashes {
    section_of(hash) == number and (added.has((vote, hash)) or votes.has((vote, hash)))
  }

  prove every (vote, hash) in votes {
    section_of(hash) != number or section.hashes.get(vote) == hash
  }

  prove every (vote, hash) in added {
    section_of(hash) != number or section.hashes.get(vote) == hash
  }
}

// This many words are 8 MB, and more wouldn't stay in the cache.
const largest_cached_filter = 1 << 20

// Picks out one section's votes. `numbers` has each vote's section.
fn in_section(number: Int, votes: [(Vote, u64)], numbers: [u8]) -> List<(Vote, u64)> {
  proved require numbers == votes.map(((_, hash)) => u8(section_of(hash))) and all_differ(votes)
  claim all_differ(result)
  claim every vote: Vote, hash: u64 {
    result.has((vote, hash)) == (section_of(hash) == number and votes.has((vote, hash)))
  }

  positions_of(u8(number), numbers).map(at => votes[at])
}

simd fn positions_of(wanted: u8, bytes: [u8]) -> List<Int> {
  claim lists_positions(result, wanted, bytes, bytes.size)

  var positions = List<Int>(), at: Size = 0
  while at + 64 <= bytes.size {
    invariant at <= bytes.size and lists_positions(positions, wanted, bytes, at)

    var found = masks.bitmask_x64(k => bytes[at + k] == wanted)
    spec var done = 0
    while found != 0 {
      invariant 0 <= done <= 64 and lists_positions(positions, wanted, bytes, at + done)
      invariant every k in 0..64 { has_bit(found, k) == (k >= done and bytes[at + k] == wanted) }

      positions.push(at + masks.first_set_bit(found))
      spec done = masks.first_set_bit(found) + 1
      found = masks.clear_first_set_bit(found)
    }

    at += 64
  }

  for last in at..bytes.size {
    if bytes[last] == wanted { positions.push(last) }
  }

  positions
}

// Whether `positions` has each place before `end` where the byte is, in order.
spec fn lists_positions(positions: [Int], wanted: u8, bytes: [u8], end: Int) -> Bool {
  (every at in positions { at < end and bytes.get(at) == wanted })
    and (every at in 0..end { bytes.get(at) != wanted or positions.has(at) })
    and every later in 0..positions.size {
      every earlier in 0..later { positions[earlier] < positions[later] }
    }
}

// The votes in the first `count` sections.
pub spec fn VoteSet.votes_before(self, count: Int) -> [Vote] {
  require 0 <= count <= section_count

  if count == 0 { [] } else { @votes_before(count - 1) + @sections[count - 1].votes() }
}

pub proof fn sections_hold_each_vote_once(set: VoteSet) {
  claim is_permutation(set.votes_before(section_count), set.added.map(each => each.0))

  prove every vote: Vote {
    set.votes_before(section_count).count_of(vote) == set.added.map(each => each.0).count_of(vote)
  } by {
    differing_votes_count_once(set.added, vote)
    if set.added.first_where(each => each.0 == vote) is some((_, hash)) {
      prove every number in 0..section_count {
        set.sections[number].hashes.has(vote) == (number == section_of(hash))
      }

      only_section_counts(set, vote, section_of(hash), section_count)
    } else {
      prove every number in 0..section_count { not set.sections[number].hashes.has(vote) }
      only_section_counts(set, vote, section_count, section_count)
    }
  }
}
