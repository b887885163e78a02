// One section of a VoteSet, which has the votes whose hashes start with the same bits.

import ./buckets { Buckets }
import ./hashing { home }

pub data Vote { member: u32, book: u32, tag: u32 }

// A vote is packed into 64 bits if its ids fit in these.
pub const member_bits = 23
pub const book_bits = 21
pub const tag_bits = 20

// Returns 0 if the vote doesn't fit.
pub inline fn Vote.packed(self) -> u64 {
  claim never panics
  claim result == 0 or unpacked(result) == self

  member = u64(@member) + 1
  if ((member >> member_bits) | (@book >> book_bits) | (@tag >> tag_bits)) != 0 { return 0 }
  (u64(@book) << (tag_bits + member_bits)) | (u64(@tag) << member_bits) | member
}

inline fn unpacked(packed: u64) -> Vote {
  Vote {
    member: u32(packed % (1 << member_bits)) -% 1,
    tag: u32((packed >> member_bits) % (1 << tag_bits)),
    book: u32(packed >> (tag_bits + member_bits)),
  }
}

pub type Section {
  packed: Buckets,
  // The votes that can't be packed, or that found no room in the buckets.
  pub readonly others: Set<Vote> = Set(),
  pub readonly hashes: ProofOnly<SpecMap<Vote, u64>> = proof_only(SpecMap<Vote, u64>()),
}
  claim every vote, hash in @hashes {
    @others.has(vote) or @packed.finds(vote.packed(), rest_of(hash))
  }
  // Each vote is stored once, and nothing else is.
  claim every vote: Vote {
    votes_in(@packed).count_of(vote) + Int(@others.has(vote)) == Int(@hashes.has(vote))
  }

spec fn votes_in(packed: Buckets) -> [Vote] { packed.numbers().map(number => unpacked(number)) }

pub spec fn Section.votes(self) -> [Vote] {
  opaque

  claim every vote: Vote { result.count_of(vote) == Int(@hashes.has(vote)) }

  proof keys_count_once(@others)

  votes_in(@packed) + @others.keys()
}

proof fn keys_count_once(votes: Set<Vote>) {
  claim every vote: Vote { votes.keys().count_of(vote) == Int(votes.has(vote)) }
}

pub fn Section.new() -> Section {
  claim result.hashes.is_empty()

  Section { packed: Buckets(1) }
}

// The bits that picked the section are the same for all of its votes.
pub const section_bits = 4

inline fn rest_of(hash: u64) -> u64 { hash <<% section_bits }

inline fn bits_of(hash: u64) -> u64 {
  (u64(1) << Int(hash % 64))
    | (u64(1) << Int((hash >> 6) % 64))
    | (u64(1) << Int((hash >> 12) % 64))
}

// Each section has its own words of a Bloom filter.
pub spec fn may_have(filter: [u64], hash: u64) -> Bool {
  opaque

  1 <= filter.size <= Size.max_items()
    and (filter[home(rest_of(hash), filter.size)] & bits_of(hash)) == bits_of(hash)
}

// Notes a hash, and says whether it seemed to be noted already.
pub inline fn set_bits(edit filter: [u64], hash: u64) -> ignorable Bool {
  claim result == may_have(old filter, hash) and may_have(filter, hash)
  claim every other: u64 {
    if may_have(old filter, other) { may_have(filter, other) }
  }

  edit word = filter[home(rest_of(hash), filter.size)]
  bits = bits_of(hash)
  were_set = (word & bits) == bits
  prove every others: u64 {
    if (word & others) == others { ((word | bits) & others) == others }
  }

  word |= bits
  were_set
}

pub inline fn Section.prefetch(self, hash: u64) { @packed.prefetch(rest_of(hash)) }

pub inline fn Section.has(self, vote: Vote, hash: u64) -> Bool {
  claim if result { @hashes.has(vote) }
  claim if @hashes.get(vote) == hash { result }

  packed = vote.packed()
  if packed != 0 and @packed.has(packed, rest_of(hash)) {
    prove votes_in(@packed).has(vote)
    return true
  }

  not @others.is_empty() and @others.has(vote)
}

inline fn Section.add(edit self, vote: Vote, hash: u64) {
  proved require not @hashes.has(vote)
  claim @hashes == (old @hashes).with_entry(vote, hash)

  spec before = @packed
  packed = vote.packed()
  if packed != 0 and @packed.place(packed, rest_of(hash)) {
    proof permutation_map(
      @packed.numbers(),
      before.numbers() + [packed],
      number => unpacked(number),
    )
    prove is_permutation(votes_in(@packed), votes_in(before) + [vote])
  } else {
    @others.add(vote)
  }

  @hashes = proof_only(@hashes.with_entry(vote, hash))
}

// No two of these votes are the same.
pub spec fn all_differ(votes: [(Vote, u64)]) -> Bool {
  every later in 0..votes.size {
    every earlier in 0..later { votes[earlier].0 != votes[later].0 }
  }
}

const votes_ahead = 24

pub fn Section.add_all(edit self, votes: [(Vote, u64)]) {
  proved require all_differ(votes)
  proved require every (vote, _) in votes { not @hashes.has(vote) }
  claim every vote: Vote, hash: u64 {
    (@hashes.get(vote) == hash) == ((old @hashes).get(vote) == hash or votes.has((vote, hash)))
  }

  @packed.prefetch_sizes(votes.size)
  for turn, (vote, hash) in votes {
    if votes.get(turn + votes_ahead) is some((_, later)) {
      @packed.prefetch_vacancy(rest_of(later))
    }

    @add(vote, hash)
  }
}

// Moves to a table with a bucket for each word of `filter`, and notes every vote there.
pub fn Section.resize(edit self, edit filter: [u64], hash_of: pure fn(Vote) -> u64) {
  require filter.size >= 1
  proved require every vote, hash in @hashes { hash_of(vote) == hash }
  claim identical(@hashes, old @hashes)
  claim every _, hash in @hashes { may_have(filter, hash) }

  spec (known, unpackable, moving) = (@hashes, @others, votes_in(@packed))
  numbers = @packed.filter(_ => true)
  for vote in @others {
    invariant every done in unpackable { _rest.has(done) or may_have(filter, hash_of(done)) }

    set_bits(edit filter, hash_of(vote))
  }

  @packed = Buckets(filter.size)
  @hashes = proof_only(known.filter((vote, _) => unpackable.has(vote)))

  // The hashes are looked up first, so that those waits for memory overlap.
  hashes = numbers.map(number => hash_of(unpacked(number)))
  for at, number in numbers {
    invariant every vote: Vote {
      @hashes.get(vote)
        == if unpackable.has(vote) or moving[..at].has(vote) { known.get(vote) } else { none }
    }

    invariant every _, hash in @hashes { may_have(filter, hash) }

    prove moving[at] == unpacked(number) and moving.count_of(moving[at]) >= 1
    set_bits(edit filter, hashes[at])
    @add(unpacked(number), hashes[at])
  }

  prove every vote: Vote { @hashes.get(vote) == known.get(vote) }
  @hashes = proof_only(known)
}

// Returns the votes for the books that are wanted.
pub inline fn Section.votes_for(self, wants_book: pure fn(u32) -> Bool) -> List<Vote> {
  claim result == @votes().filter(vote => wants_book(vote.book))

  numbers = @packed.filter(number => wants_book(unpacked(number).book))
  var votes = numbers.map(number => unpacked(number))
  proof unpacking_keeps_books(@packed.numbers(), wants_book)
  votes.extend(@others.keys().filter(vote => wants_book(vote.book)))
  votes
}

proof fn unpacking_keeps_books(numbers: [u64], wants_book: fn(u32) -> Bool) {
  claim numbers.filter(number => wants_book(unpacked(number).book)).map(number => unpacked(number))
    == numbers.map(number => unpacked(number)).filter(vote => wants_book(vote.book))

  if numbers.size > 0 {
    unpacking_keeps_books(numbers[..numbers.size - 1], wants_book)
  }
}
