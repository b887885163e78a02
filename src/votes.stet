// Records who gave which tag to which book, and tells repeats.
//
// Looking up a member, a book and a vote would each wait for main memory. But a filter can tell
// from their hashes that most votes are new, and those just join a queue, which is filed in one
// batch.

part proofs/votes

import parallel
import ./hashing { golden, joined, mix }
import ./keys { Key, LongNames, Name, hash_of_name }
import ./names { Numbering, are_distinct }
import ./section { Vote, all_differ }
import ./vote_set { VoteSet, section_count, sections_hold_each_vote_once }

// The queued votes whose hashes share some bits. `latest` is a position in the queue, if `size`
// isn't 0.
type Chain { latest: u16 = 0, size: u16 = 0 }

type Queued { member: Key, book: Key, tag: u32, earlier: Chain }

const shortest_queue = 1 << 6
const longest_queue = 1 << 15

// Only names that were chosen to collide make a chain this long, and then the queue is filed early.
const longest_chain = 256

// A vote as a member gave it.
pub data Given { member: Text, book: Text, tag: u32 }

pub type Votes {
  members: Numbering = Numbering(),
  books: Numbering = Numbering(),
  filed: VoteSet = VoteSet(),
  queue: List<Queued> = [],
  queued_names: LongNames = LongNames(),
  // Its size is a power of two, and is also the most votes that are queued.
  chains: List<Chain> = List.filled(shortest_queue, Chain {}),
  // Every vote that's been counted. The filed ones come first, and then the queue.
  pub readonly given: ProofOnly<List<Given>> = proof_only([]),
}
  // No vote is counted twice.
  claim has_no_repeats(@given)
  claim @given.size == @filed.added.size + @queue.size
  claim every at, (vote, hash) in @filed.added {
    is_filed_as(@given[at], vote, @members.texts, @books.texts) and hash == hash_of_vote(@given[at])
  }
  claim every at, queued in @queue {
    queued.given() == @given[@filed.added.size + at]
      and @queued_names.has(queued.member)
      and @queued_names.has(queued.book)
      and @filed.has_noted(hash_of_vote(queued.given()))
  }
  claim are_chained(@queue, @chains)

pub fn Votes.new() -> Votes {
  claim result.given.is_empty()

  Votes {}
}

pub fn Votes.size(self) -> Size {
  claim result == @given.size

  @filed.size + @queue.size
}

inline fn vote_hash(member_hash: u32, book_hash: u32, tag: u32) -> u64 {
  mix(joined(member_hash, book_hash), u64(tag) *% golden)
}

inline fn chain_of(hash: u64, chain_count: Size) -> Int { Int(hash >> 32) & (chain_count - 1) }

// Returns false if the vote is a repeat.
pub inline fn Votes.add(edit self, member: Str, book: Str, tag: u32) -> Bool {
  spec vote = Given { member, book, tag }

  claim result == not (old @given).has(vote)
  claim @given == if result { old @given + [vote] } else { old @given }

  member_name = Name(member)
  book_name = Name(book)
  hash = vote_hash(member_name.key.hash, book_name.key.hash, tag)
  prove hash == hash_of_vote(vote)
  if @note(hash) and @has(member, book, tag) { return false }

  chain_size = @enqueue(member_name, book_name, tag, hash)
  if @queue.size == @chains.size or chain_size > longest_chain { @file() }
  true
}

inline fn Votes.note(edit self, hash: u64) -> Bool {
  claim @given == old @given and @filed.has_noted(hash)
  claim result or every vote in @given { hash_of_vote(vote) != hash }

  @filed.note(hash)
}

// Returns the size of the chain that the vote joined.
inline fn Votes.enqueue(edit self, member: Name, book: Name, tag: u32, hash: u64) -> Int {
  spec vote = Given { member: member.key.text, book: book.key.text, tag }

  proved require hash == hash_of_vote(vote) and @filed.has_noted(hash) and not @given.has(vote)
  claim @given == old @given + [vote]

  spec (queue, chains) = (@queue, @chains)
  chain = chain_of(hash, @chains.size)
  earlier = @chains[chain]
  @chains[chain] = Chain { latest: u16(@queue.size), size: earlier.size + 1 }
  @queue.push(Queued {
    member: @queued_names.keep(member),
    book: @queued_names.keep(book),
    tag,
    earlier,
  })

  @given = proof_only(@given + [vote])
  proof queueing_keeps_chains(queue, chains, @queue, @chains)
  Int(earlier.size) + 1
}

pub fn Votes.has(self, member: Str, book: Str, tag: u32) -> Bool {
  spec vote = Given { member, book, tag }

  claim result == @given.has(vote)

  member_name = Name(member)
  book_name = Name(book)
  hash = vote_hash(member_name.key.hash, book_name.key.hash, tag)
  @filed.prefetch(hash)
  @members.ids.prefetch(member_name.key)
  @books.ids.prefetch(book_name.key)

  @has_queued(member_name, book_name, tag, hash) or @has_filed(member_name, book_name, tag, hash)
}

inline fn Votes.has_queued(self, member: Name, book: Name, tag: u32, hash: u64) -> Bool {
  spec vote = Given { member: member.key.text, book: book.key.text, tag }

  proved require hash == hash_of_vote(vote)
  claim result == any at in @filed.added.size..@given.size { @given[at] == vote }

  var chain = @chains[chain_of(hash, @chains.size)]
  while chain.size > 0 {
    invariant every at, queued in @queue {
      queued.given() != vote or is_on_chain(@queue, chain, at)
    }

    decreases if chain.size == 0 { 0 } else { Int(chain.latest) + 1 }

    queued = @queue[chain.latest]
    if queued.tag == tag
        and @queued_names.matches(queued.member, member)
        and @queued_names.matches(queued.book, book) {
      return true
    }

    chain = queued.earlier
  }

  false
}

inline fn Votes.has_filed(self, member: Name, book: Name, tag: u32, hash: u64) -> Bool {
  spec vote = Given { member: member.key.text, book: book.key.text, tag }

  proved require hash == hash_of_vote(vote)
  claim result == any at in 0..@filed.added.size { @given[at] == vote }

  member_id = @members.ids.get(member) else return false
  book_id = @books.ids.get(book) else return false
  filed = Vote { member: member_id, book: book_id, tag }
  @filed.has(filed, hash)
}

fn Votes.file(edit self) {
  claim @given == old @given

  spec (earlier, known_members, known_books) = (@filed.added, @members.texts, @books.texts)
  members = @members.ids_or_add(@queue.size, @queued_names, at => @queue[at].member)
  books = @books.ids_or_add(@queue.size, @queued_names, at => @queue[at].book)
  votes = parallel.filled_by(@queue.size, at => {
    queued = @queue[at]
    vote = Vote { member: members[at], book: books[at], tag: queued.tag }
    (vote, vote_hash(queued.member.hash, queued.book.hash, queued.tag))
  })

  prove every at, (vote, hash) in earlier {
    is_filed_as(@given[at], vote, @members.texts, @books.texts) and hash == hash_of_vote(@given[at])
  }

  prove every at, (vote, hash) in votes {
    is_filed_as(@queue[at].given(), vote, @members.texts, @books.texts)
      and hash == hash_of_vote(@queue[at].given())
  }

  prove every at, (vote, hash) in earlier + votes {
    is_filed_as(@given[at], vote, @members.texts, @books.texts) and hash == hash_of_vote(@given[at])
  }

  prove all_differ(earlier + votes)
  @filed.add_all(votes, vote => {
    vote_hash(@members.hashes[vote.member], @books.hashes[vote.book], vote.tag)
  })

  @chains = List.filled(min(1 << @queue.size.bit_width(), longest_queue), Chain {})
  @queue.clear()
  @queued_names.clear()
}

// Every vote, whether it's filed or queued.
pub type Ballots {
  votes: read Votes,
  unfiled_members: ProofOnly<List<Text>>,
  unfiled_titles: List<Text>,
  queued: List<Vote>,
}
  claim are_distinct(@members()) and are_distinct(@books())
  claim @queued.size == @votes.queue.size
  claim every at, vote in @queued {
    is_filed_as(@votes.queue[at].given(), vote, @members(), @books())
  }

pub spec fn Ballots.given(self) -> [Given] { @votes.given }

pub spec fn Ballots.members(self) -> [Text] { @votes.members.texts + @unfiled_members }

pub spec fn Ballots.books(self) -> [Text] { @votes.books.texts + @unfiled_titles }

pub fn Votes.ballots(self) -> Ballots {
  claim result.given() == @given

  (members, unfiled_members) =
    @members.ids_if_added(@queue.size, @queued_names, at => @queue[at].member)
  (books, unfiled_titles) = @books.ids_if_added(@queue.size, @queued_names, at => @queue[at].book)
  queued = List.filled_by(@queue.size, at => {
    Vote { member: members[at], book: books[at], tag: @queue[at].tag }
  })

  Ballots { votes: self, unfiled_members: proof_only(unfiled_members), unfiled_titles, queued }
}

pub fn Ballots.book_count(self) -> Size {
  claim result == @books().size

  @votes.books.hashes.size + @unfiled_titles.size
}

// Lists the books by id.
pub fn Ballots.titles(self) -> List<Text> {
  claim result == @books() and are_distinct(result)

  @votes.books.spelled() + @unfiled_titles
}

// The votes are read a batch at a time: each section of those that are filed, and then the queue.
pub const batch_count = section_count + 1

// Returns the votes in a batch for which `book % part_count` is `part`. It's inline so that the
// divisor is a constant.
pub inline fn Ballots.batch(self, number: Int, part: Int, part_count: u32) -> List<Vote> {
  require 0 <= number < batch_count, part_count >= 1
  claim result == in_part(@whole_batch(number), part, part_count)

  if number == section_count {
    return @queued.filter(vote => vote.book % part_count == part)
  }

  @votes.filed.sections[number].votes_for(book => book % part_count == part)
}

pub spec fn in_part(votes: [Vote], part: Int, part_count: Int) -> [Vote] {
  require part_count >= 1

  votes.filter(vote => vote.book % part_count == part)
}

pub spec fn Ballots.whole_batch(self, number: Int) -> [Vote] {
  opaque

  require 0 <= number < batch_count

  if number == section_count { @queued } else { @votes.filed.sections[number].votes() }
}

pub spec fn Ballots.batches_before(self, count: Int) -> [Vote] {
  require 0 <= count <= batch_count

  if count == 0 { [] } else { @batches_before(count - 1) + @whole_batch(count - 1) }
}

// The ids of each vote, in the order that they were given.
pub spec fn Ballots.numbered(self) -> [Vote] {
  opaque

  claim result.size == @given().size
  claim every at, vote in result { is_filed_as(@given()[at], vote, @members(), @books()) }

  @votes.filed.added.map(each => each.0) + @queued
}

pub proof fn batches_hold_each_vote_once(ballots: Ballots) {
  claim is_permutation(ballots.batches_before(batch_count), ballots.numbered())

  sections_hold_each_vote_once(ballots.votes.filed)
  batches_are_sections(ballots, section_count)
}
