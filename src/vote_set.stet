// A hash set of votes, which are added in batches on every core. It has a Bloom filter, which can
// tell from a hash alone that most new votes are new.

import masks
import parallel
import ./hashing { home }

pub data Vote { member: u32, book: u32, tag: u32 }

// A vote is packed into 64 bits if its ids fit in these.
const member_bits = 23
const book_bits = 21
const tag_bits = 20

// Returns 0, which also stands for an empty slot, if the vote doesn't fit.
inline fn Vote.packed(self) -> u64 {
  member = u64(@member) + 1
  if ((member >> member_bits) | (@book >> book_bits) | (@tag >> tag_bits)) != 0 { return 0 }
  (u64(@book) << (tag_bits + member_bits)) | (u64(@tag) << member_bits) | member
}

inline fn unpacked(packed: u64) -> Vote {
  Vote {
    member: u32(packed % (1 << member_bits)) - 1,
    tag: u32((packed >> member_bits) % (1 << tag_bits)),
    book: book_of(packed),
  }
}

inline fn book_of(packed: u64) -> u32 { u32(packed >> (tag_bits + member_bits)) }

const bucket_size = 16

// It fills from the front, and then spills into the next.
type Bucket = [u64; bucket_size]

// The table grows when its buckets would hold more than this on average.
const fullest = 14
const most_probes = 128

// A hash picks a word of the filter and a bucket by its high bits, so each core can be given its
// own sections of both.
const section_count = 16

pub type VoteSet {
  pub readonly size: Size = 0,
  filter: List<u64> = List.filled(section_count, u64(0)),
  buckets: List<Bucket> = List.filled(section_count, [u64(0); bucket_size]),
  bucket_sizes: List<u8> = List.filled(section_count, u8(0)),
  // The votes that can't be packed, or that found no room within `most_probes` buckets.
  others: Set<Vote> = Set(),
}

pub fn VoteSet.new() -> VoteSet { VoteSet {} }

// Notes the hash of a vote that's going to be added. Returns false only if no vote with that hash
// has been added, or noted since the last batch.
pub inline fn VoteSet.note(edit self, hash: u64) -> Bool {
  set_bits(edit @filter[home(hash, @filter.size)], hash)
}

inline fn set_bits(edit word: u64, hash: u64) -> ignorable Bool {
  var bits = u64(0)
  for k in 0..3 { bits |= u64(1) << Int((hash >> (6 * k)) % 64) }
  were_set = (word & bits) == bits
  word |= bits
  were_set
}

inline fn home_in_section(hash: u64, section_size: Size) -> Int {
  home(hash *% section_count, section_size)
}

pub inline fn VoteSet.prefetch(self, hash: u64) {
  @buckets.prefetch(home(hash, @buckets.size))
  @buckets.prefetch(home(hash, @buckets.size) + 1)
}

pub simd fn VoteSet.has(self, vote: Vote, hash: u64) -> Bool {
  packed = vote.packed()
  if packed == 0 { return @others.has(vote) }

  buckets = @buckets.chunk(home(hash, section_count), @buckets.size / section_count)
  var at = home_in_section(hash, buckets.size)
  for _ in 0..most_probes {
    bucket = buckets[at]
    if masks.bitmask_x16(k => bucket[k] == packed) != 0 { return true }
    if bucket[bucket_size - 1] == 0 { break }
    at = if at + 1 == buckets.size { 0 } else { at + 1 }
  }

  not @others.is_empty() and @others.has(vote)
}

// Takes each vote with its hash, which must have been noted. They must all be new and different.
pub fn VoteSet.add_all(edit self, votes: [(Vote, u64)], hash_of: pure fn(Vote) -> u64) {
  @size += votes.size
  if @size > fullest * @buckets.size {
    @grow(hash_of)
    for (_, hash) in votes { _ = @note(hash) }
  }

  sections = parallel.map(votes, ((_, hash)) => u8(home(hash, section_count)))
  section_size = @buckets.size / section_count
  var left_out = List.filled(section_count, List<Vote>())
  edit all_buckets = @buckets[..]
  edit all_sizes = @bucket_sizes[..]
  parallel.each_index(section_count, section => {
    edit buckets = all_buckets.chunk(section, section_size)
    edit sizes = all_sizes.chunk(section, section_size)
    chosen = positions_of(u8(section), sections).map(at => votes[at])
    left_out[section] = place_all(edit buckets, edit sizes, chosen)
  })

  @others.extend(left_out.flatten())

  // The batch has pushed the filter out of the cache, and it's quickest to read it back in order.
  if @filter.size <= largest_cached_filter {
    for at in 0..@filter.size by 8 { @filter.prefetch(at) }
  }
}

// This many words are 8 MB, and more wouldn't stay in the cache.
const largest_cached_filter = 1 << 20

simd fn positions_of(wanted: u8, bytes: [u8]) -> List<Int> {
  var positions = List<Int>(), at: Size = 0
  while at + 64 <= bytes.size {
    var found = masks.bitmask_x64(k => bytes[at + k] == wanted)
    while found != 0 {
      positions.push(at + masks.first_set_bit(found))
      found = masks.clear_first_set_bit(found)
    }

    at += 64
  }

  for last in at..bytes.size {
    if bytes[last] == wanted { positions.push(last) }
  }

  positions
}

const votes_ahead = 24

// Puts votes in their section, and returns any that it can't hold.
fn place_all(edit buckets: [Bucket], edit sizes: [u8], votes: [(Vote, u64)]) -> List<Vote> {
  // One cache line of sizes serves several votes, unless the table is vast.
  if sizes.size < 64 * votes.size {
    for at in 0..sizes.size by 64 { sizes.prefetch(at) }
  }

  var left_out = List<Vote>()
  for turn, (vote, hash) in votes {
    if votes.get(turn + votes_ahead) is some((_, later)) {
      ahead = home_in_section(later, buckets.size)
      buckets[ahead].prefetch(sizes[ahead])
    }

    if not place(edit buckets, edit sizes, vote.packed(), hash) { left_out.push(vote) }
  }

  left_out
}

inline fn place(edit buckets: [Bucket], edit sizes: [u8], packed: u64, hash: u64) -> Bool {
  if packed == 0 { return false }
  var at = home_in_section(hash, buckets.size)
  for _ in 0..most_probes {
    size = sizes[at]
    if size < bucket_size {
      buckets[at][size] = packed
      sizes[at] = size + 1
      return true
    }

    at = if at + 1 == buckets.size { 0 } else { at + 1 }
  }

  false
}

// Moves to a table with room for half as many votes again.
fn VoteSet.grow(edit self, hash_of: pure fn(Vote) -> u64) {
  section_size = (@size * 3 / 2).ceil_div(fullest * section_count)
  count = section_size * section_count
  smaller = replace(edit @buckets, List.filled(count, [u64(0); bucket_size]))
  @bucket_sizes = List.filled(count, u8(0))
  @filter = List.filled(count, u64(0))

  var left_out = List.filled(section_count, List<Vote>())
  edit all_buckets = @buckets[..]
  edit all_sizes = @bucket_sizes[..]
  edit all_words = @filter[..]
  parallel.each_index(section_count, section => {
    edit buckets = all_buckets.chunk(section, section_size)
    edit sizes = all_sizes.chunk(section, section_size)
    edit words = all_words.chunk(section, section_size)
    edit unplaced = left_out[section]
    each_packed(
      smaller.chunk(section, smaller.size / section_count),
      packed => packed != 0,
      run => {
        for at, hash in run.map(packed => hash_of(unpacked(packed))) {
          set_bits(edit words[home_in_section(hash, words.size)], hash)
          if not place(edit buckets, edit sizes, run[at], hash) { unplaced.push(unpacked(run[at])) }
        }
      },
    )
  })

  for vote in @others {
    set_bits(edit @filter[home(hash_of(vote), @filter.size)], hash_of(vote))
  }

  @others.extend(left_out.flatten())
}

const buckets_per_run = 32

// Passes the slots that are wanted to `visit`, a run at a time. Collecting them takes no branch.
inline fn each_packed(buckets: [Bucket], is_wanted: fn(u64) -> Bool, visit: fn([u64])) {
  var run = [u64(0); buckets_per_run * bucket_size]
  for number in 0..buckets.size.ceil_div(buckets_per_run) {
    var count = 0
    for at, bucket in buckets.chunk_up_to(number, buckets_per_run) {
      buckets.prefetch((number + 1) * buckets_per_run + at)
      for packed in bucket {
        run[count] = packed
        count += Int(is_wanted(packed))
      }
    }

    visit(run[..count])
  }
}

pub inline fn VoteSet.each(self, wants_book: fn(u32) -> Bool, visit: fn(Vote)) {
  for vote in @others {
    if wants_book(vote.book) { visit(vote) }
  }

  each_packed(
    @buckets,
    packed => (packed != 0) & wants_book(book_of(packed)),
    run => {
      for packed in run { visit(unpacked(packed)) }
    },
  )
}
