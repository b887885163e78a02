// Why a vote is in just one section, and is there once.

part of vote_set

proof fn differing_parts(first: [(Vote, u64)], second: [(Vote, u64)]) {
  require all_differ(first + second)
  claim all_differ(second)
  claim every (vote, _) in first {
    every (other, _) in second { vote != other }
  }
}

proof fn differing_votes_count_once(votes: [(Vote, u64)], vote: Vote) {
  require all_differ(votes)
  claim votes.map(each => each.0).count_of(vote) == Int(votes.any(each => each.0 == vote))

  if votes.size > 0 { differing_votes_count_once(votes[..votes.size - 1], vote) }
}

proof fn only_section_counts(set: VoteSet, vote: Vote, only: Int, count: Int) {
  require 0 <= count <= section_count, only >= 0
  require every number in 0..section_count {
    set.sections[number].hashes.has(vote) == (number == only)
  }

  claim set.votes_before(count).count_of(vote) == Int(only < count)

  if count > 0 { only_section_counts(set, vote, only, count - 1) }
}
