// How the filed votes and the queue's chains stand for the votes that were given.

part of votes

spec fn has_no_repeats(given: [Given]) -> Bool {
  every later in 0..given.size {
    every earlier in 0..later { given[earlier] != given[later] }
  }
}

spec fn hash_of_vote(vote: Given) -> u64 {
  opaque

  vote_hash(hash_of_name(vote.member), hash_of_name(vote.book), vote.tag)
}

pub spec fn is_filed_as(given: Given, vote: Vote, members: [Text], books: [Text]) -> Bool {
  members.get(vote.member) == given.member
    and books.get(vote.book) == given.book
    and vote.tag == given.tag
}

spec fn Queued.given(self) -> Given { Given { member: @member.text, book: @book.text, tag: @tag } }

// Whether following a chain gets to a position in the queue.
spec fn is_on_chain(queue: [Queued], chain: Chain, at: Int) -> Bool {
  decreases chain.latest

  if chain.size == 0 or chain.latest >= queue.size { return false }
  earlier = queue[chain.latest].earlier
  chain.latest == at or (earlier.latest < chain.latest and is_on_chain(queue, earlier, at))
}

// Each chain leads back through the queue, and has every vote whose hash picks it.
spec fn are_chained(queue: [Queued], chains: [Chain]) -> Bool {
  1 <= chains.size <= Size.max_items()
    and (every chain in chains { chain.size == 0 or chain.latest < queue.size })
    and (every at, queued in queue { queued.earlier.size == 0 or queued.earlier.latest < at })
    and every at, queued in queue {
      is_on_chain(queue, chains[chain_of(hash_of_vote(queued.given()), chains.size)], at)
    }
}

proof fn chain_outlasts_queueing(queue: [Queued], added: Queued, chain: Chain, at: Int) {
  decreases chain.latest
  claim if is_on_chain(queue, chain, at) { is_on_chain(queue + [added], chain, at) }

  if chain.latest < queue.size and queue[chain.latest].earlier.latest < chain.latest {
    chain_outlasts_queueing(queue, added, queue[chain.latest].earlier, at)
  }
}

proof fn queueing_keeps_chains(queue: [Queued], chains: [Chain], longer: [Queued], after: [Chain]) {
  require are_chained(queue, chains), longer.size == queue.size + 1, after.size == chains.size

  spec added = longer[queue.size]
  spec joined = chain_of(hash_of_vote(added.given()), chains.size)

  require identical(longer, queue + [added]), added.earlier == chains[joined]
  require after[joined].size > 0, after[joined].latest == queue.size
  require every number, chain in chains { number == joined or after[number] == chain }

  claim are_chained(longer, after)

  prove every at, queued in queue {
    is_on_chain(longer, after[chain_of(hash_of_vote(queued.given()), chains.size)], at)
  } by {
    chain = chains[chain_of(hash_of_vote(queued.given()), chains.size)]
    chain_outlasts_queueing(queue, added, chain, at)
  }
}

proof fn batches_are_sections(ballots: Ballots, count: Int) {
  require 0 <= count <= section_count
  claim ballots.batches_before(count) == ballots.votes.filed.votes_before(count)

  if count > 0 { batches_are_sections(ballots, count - 1) }
}
