import random

// Names of every size, up to well past what a key holds.
fn any_name(edit rng: random.Rng, count: Int) -> Text {
  number = rng.below(count)
  "{number}{"é".repeat(number % 17)}"
}

test "repeats are told as by a Set, whether the first is queued or filed" (seed: u32) {
  var rng = random.new(seed), votes = Votes(), plain = Set<(Text, Text, u32)>()
  (members, books) = (rng.between(1, 60), rng.between(1, 60))
  for _ in 0..rng.below(1200) {
    (member, book, tag) =
      (any_name(edit rng, members), any_name(edit rng, books), u32(rng.below(3)))
    expect votes.add(member, book, tag) == plain.add((member, book, tag))
    expect votes.size() == plain.size
  }

  for (member, book, tag) in plain { expect not votes.add(member, book, tag) }
  ballots = votes.ballots()
  titles = ballots.titles()
  var listed = List<Vote>()
  for part in 0..3 {
    for batch in 0..batch_count { listed.extend(ballots.batch(batch, part, 3)) }
  }

  // Members are numbered in the order of their first votes.
  names = Set.of(plain.map(((member, _, _)) => member)).keys()
  expect listed.map(vote => (names[vote.member], titles[vote.book], vote.tag)).sorted()
    == plain.keys().sorted()
}

test "votes that were chosen to share a chain are filed early" {
  var votes = Votes { chains: List.filled(4 * longest_chain, Chain {}) }, tags = List<u32>()
  (member, book) = (Name("ann").key.hash, Name("Emma").key.hash)
  var tag = u32(0)
  while tags.size < longest_chain + 5 {
    if chain_of(vote_hash(member, book, tag), votes.chains.size) == 0 { tags.push(tag) }
    tag += 1
  }

  for chosen in tags { expect votes.add("ann", "Emma", chosen) }
  expect votes.queue.size == 4
  for chosen in tags { expect not votes.add("ann", "Emma", chosen) }
}
