import random
import ./hashing { golden, joined, mix }
import ./section { book_bits, member_bits, tag_bits }

fn hash_of(vote: Vote, kept_bits: u64) -> u64 {
  mix(joined(vote.member, vote.book), u64(vote.tag) *% golden) & kept_bits
}

// It's usually small, and otherwise at the edge of what can be packed, or far past it.
fn any_id(edit rng: random.Rng, bits: Int) -> u32 {
  match rng.below(12) {
    0 => u32((1 << bits) - 2 + rng.below(4))
    1 => u32.max_value()
    else => u32(rng.below(25))
  }
}

test "it agrees with a Set, for any ids and however many hashes collide" {
  kept_bits = each(u64.max_value(), u64(0xf000_0000_0000_0000), u64(0))
  var rng = random.new(1), votes = VoteSet(), plain = Set<Vote>()
  for batch_size in [0, 1, 200, 64, 700, 3000, 1500, 100] {
    var batch = Set<Vote>()
    for _ in 0..batch_size {
      vote = Vote {
        member: any_id(edit rng, member_bits),
        book: any_id(edit rng, book_bits),
        tag: any_id(edit rng, tag_bits),
      }

      hash = hash_of(vote, kept_bits)
      expect (votes.note(hash) and votes.has(vote, hash)) == plain.has(vote)
      if not plain.has(vote) { batch.add(vote) }
    }

    votes.add_all(
      batch.map(vote => (vote, hash_of(vote, kept_bits))),
      vote => hash_of(vote, kept_bits),
    )
    plain.add_all(batch)
  }

  listed = votes.sections.flat_map(section => section.votes_for(_ => true))
  expect votes.size == plain.size and listed.size == plain.size and Set.of(listed) == plain
  is_crowded = votes.sections.any(section => section.others.any(vote => vote.packed() != 0))
  expect is_crowded == (kept_bits == 0)
}
