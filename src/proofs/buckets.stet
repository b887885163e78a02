// Where a search of the buckets looks, and what filling a slot changes.

part of buckets

spec fn numbers_in(buckets: [Bucket]) -> [u64] {
  buckets.flat_map(bucket => bucket.filter(each => each != 0))
}

// The bucket that a search looks at after `steps` others.
spec fn probed(hash: u64, size: Size, steps: Int) -> Int {
  claim 0 <= result < max(size, 1)

  if steps <= 0 { return home(hash, size) }
  next = probed(hash, size, steps - 1) + 1
  if next >= size { 0 } else { next }
}

// Whether the first `steps` buckets of a search are full.
spec fn is_blocked(buckets: [Bucket], hash: u64, steps: Int) -> Bool {
  1 <= buckets.size <= Size.max_items() and every step in 0..steps {
    buckets[probed(hash, buckets.size, step)][bucket_size - 1] != 0
  }
}

spec fn is_filling(before: [Bucket], at: Int, k: Int, number: u64, after: [Bucket]) -> Bool {
  0 <= at < before.size == after.size
    and 0 <= k < bucket_size
    and before[at][k] == 0
    and number != 0
    and after[at][..] == before[at].with_item_at(k, number)
    and after == before.with_item_at(at, after[at])
}

proof fn filling_adds_one(before: [Bucket], at: Int, k: Int, number: u64, after: [Bucket]) {
  require is_filling(before, at, k, number, after)
  claim is_permutation(numbers_in(after), numbers_in(before) + [number])

  (left, right) = (numbers_in(before[..at]), numbers_in(before[at + 1..]))
  (was, now) = (before[at].filter(each => each != 0), after[at].filter(each => each != 0))
  prove before == before[..at] + [before[at]] + before[at + 1..]
  prove after == before[..at] + [after[at]] + before[at + 1..]
  prove numbers_in(before) == left + was + right
  prove numbers_in(after) == left + now + right
  prove is_permutation(now, was + [number])
}
