// Records who gave which tag to which book, and tells repeats.
//
// Looking up a member, a book and a vote would each wait for main memory. But a filter can tell
// from their hashes that most votes are new, and those just join a queue, which is filed in one
// batch.

import parallel
import ./hashing { golden, joined, mix }
import ./keys { Key, LongNames, Name }
import ./names { Numbering, next_id }
import ./vote_set { Vote, VoteSet }

// The queued votes whose hashes share some bits. `latest` is a position in the queue, if `size`
// isn't 0.
type Chain { latest: u16 = 0, size: u16 = 0 }

type Queued { member: Key, book: Key, tag: u32, earlier: Chain }

const shortest_queue = 1 << 6
const longest_queue = 1 << 15

// Only names that were chosen to collide make a chain this long, and then the queue is filed early.
const longest_chain = 256

pub type Votes {
  members: Numbering = Numbering(),
  books: Numbering = Numbering(),
  filed: VoteSet = VoteSet(),
  queue: List<Queued> = [],
  queued_names: LongNames = LongNames(),
  // Its size is a power of two, and is also the most votes that are queued.
  chains: List<Chain> = List.filled(shortest_queue, Chain {}),
}
  claim every queued in @queue {
    @queued_names.has(queued.member) and @queued_names.has(queued.book)
  }

pub fn Votes.new() -> Votes { Votes {} }

pub fn Votes.size(self) -> Size { @filed.size + @queue.size }

inline fn vote_hash(member_hash: u32, book_hash: u32, tag: u32) -> u64 {
  mix(joined(member_hash, book_hash), u64(tag) *% golden)
}

inline fn Votes.chain_of(self, hash: u64) -> Int { Int(hash >> 32) & (@chains.size - 1) }

// Returns false if the vote is a repeat.
pub inline fn Votes.add(edit self, member: Str, book: Str, tag: u32) -> Bool {
  member_name = Name(member)
  book_name = Name(book)
  hash = vote_hash(member_name.key.hash, book_name.key.hash, tag)
  if @filed.note(hash) and @has(member, book, tag) { return false }

  chain = @chain_of(hash)
  earlier = @chains[chain]
  @chains[chain] = Chain { latest: u16(@queue.size), size: earlier.size + 1 }
  @queue.push(Queued {
    member: @queued_names.keep(member_name),
    book: @queued_names.keep(book_name),
    tag,
    earlier,
  })

  if @queue.size == @chains.size or earlier.size == longest_chain { @file() }
  true
}

pub fn Votes.has(self, member: Str, book: Str, tag: u32) -> Bool {
  member_name = Name(member)
  book_name = Name(book)
  hash = vote_hash(member_name.key.hash, book_name.key.hash, tag)
  @filed.prefetch(hash)
  @members.ids.prefetch(member_name.key)
  @books.ids.prefetch(book_name.key)

  var chain = @chains[@chain_of(hash)]
  for _ in 0..chain.size {
    queued = @queue[chain.latest]
    if queued.tag == tag
        and @queued_names.matches(queued.member, member_name)
        and @queued_names.matches(queued.book, book_name) {
      return true
    }

    chain = queued.earlier
  }

  member_id = @members.ids.get(member_name) else return false
  book_id = @books.ids.get(book_name) else return false
  @filed.has(Vote { member: member_id, book: book_id, tag }, hash)
}

fn Votes.file(edit self) {
  members = @members.ids_or_add(@queue.size, @queued_names, at => @queue[at].member)
  books = @books.ids_or_add(@queue.size, @queued_names, at => @queue[at].book)
  votes = parallel.filled_by(@queue.size, at => {
    queued = @queue[at]
    vote = Vote { member: members[at], book: books[at], tag: queued.tag }
    (vote, vote_hash(queued.member.hash, queued.book.hash, queued.tag))
  })

  @filed.add_all(votes, vote => {
    vote_hash(@members.hashes[vote.member], @books.hashes[vote.book], vote.tag)
  })

  @chains = List.filled(min(1 << @queue.size.bit_width(), longest_queue), Chain {})
  @queue.clear()
  @queued_names.clear()
}

// Every vote's book and tag, whether it's filed or queued.
pub type Ballots { votes: read Votes, unfiled_titles: List<Text>, queued_books: List<u32> }

pub fn Votes.ballots(self) -> Ballots {
  var unfiled = Map<Text, u32>(), queued_books = List<u32>()
  for queued in @queue {
    name = @queued_names.name_of(queued.book)
    queued_books.push(
      @books.ids.get(name)
        else unfiled.get_or_insert(name.spelled(), next_id(@books.hashes.size + unfiled.size))
    )
  }

  Ballots { votes: self, unfiled_titles: unfiled.keys(), queued_books }
}

pub fn Ballots.book_count(self) -> Size { @votes.books.hashes.size + @unfiled_titles.size }

// Lists the books by id.
pub fn Ballots.titles(self) -> List<Text> { @votes.books.spelled() + @unfiled_titles }

// Gives `visit` the book and tag of each vote for which `book % part_count` is `part`.
pub inline fn Ballots.each(self, part: Int, part_count: u32, visit: fn(u32, u32)) {
  @votes.filed.each(book => book % part_count == part, vote => visit(vote.book, vote.tag))
  for at, book in @queued_books {
    if book % part_count == part { visit(book, @votes.queue[at].tag) }
  }
}
