// A hash table of numbers, which are compared 16 at a time. It can't hold 0.

part proofs/buckets

import masks
import ./hashing { home }

const bucket_size = 16

// It fills from the front, and then spills into the next.
type Bucket = [u64; bucket_size]

const most_probes = 128

pub type Buckets { buckets: List<Bucket>, sizes: List<u8> }
  claim @buckets.size == @sizes.size >= 1
  claim every at, bucket in @buckets {
    every k in 0..bucket_size { (bucket[k] != 0) == (k < @sizes[at]) }
  }

// All that's stored, as often as it's stored.
pub spec fn Buckets.numbers(self) -> [u64] {
  opaque

  numbers_in(@buckets)
}

// Whether a search by this hash gets to the number.
pub spec fn Buckets.finds(self, number: u64, hash: u64) -> Bool {
  opaque

  number != 0 and any steps in 0..most_probes {
    is_blocked(@buckets, hash, steps) and @buckets[probed(hash, @buckets.size, steps)].has(number)
  }
}

pub fn Buckets.new(count: Size) -> Buckets {
  require count >= 1
  claim result.numbers().is_empty()

  buckets = List.filled(count, [u64(0); bucket_size])
  Buckets { buckets, sizes: List.filled(count, u8(0)) }
}

pub fn Buckets.count(self) -> Size { @buckets.size }

pub inline fn Buckets.prefetch(self, hash: u64) {
  @buckets.prefetch(home(hash, @buckets.size))
  @buckets.prefetch(home(hash, @buckets.size) + 1)
}

// Readies the table for `count` calls of `place`. One cache line of sizes serves several of them,
// unless the table is vast.
pub inline fn Buckets.prefetch_sizes(self, count: Size) {
  if @sizes.size < 64 * count {
    for at in 0..@sizes.size by 64 { @sizes.prefetch(at) }
  }
}

pub inline fn Buckets.prefetch_vacancy(self, hash: u64) {
  at = home(hash, @buckets.size)
  @buckets[at].prefetch(@sizes[at])
}

pub simd fn Buckets.has(self, number: u64, hash: u64) -> Bool {
  proved require number != 0
  claim if result { @numbers().has(number) }
  claim if @finds(number, hash) { result }

  var at = home(hash, @buckets.size)
  for step in 0..most_probes {
    invariant at == probed(hash, @buckets.size, step)
    invariant every k in 0..step { not @buckets[probed(hash, @buckets.size, k)].has(number) }

    bucket = @buckets[at]
    found = masks.bitmask_x16(k => bucket[k] == number)
    if found != 0 { return true }
    if bucket[bucket_size - 1] == 0 { return false }
    at = if at + 1 == @buckets.size { 0 } else { at + 1 }
  }

  false
}

// Returns false if there's no room within `most_probes` buckets.
pub inline fn Buckets.place(edit self, number: u64, hash: u64) -> Bool {
  proved require number != 0
  claim if result {
    @finds(number, hash) and is_permutation(@numbers(), (old self).numbers() + [number])
  } else {
    identical(self, old self)
  }

  claim every other: u64, its_hash: u64 {
    if (old self).finds(other, its_hash) { @finds(other, its_hash) }
  }

  spec before = @buckets
  var at = home(hash, @buckets.size)
  for step in 0..most_probes {
    invariant at == probed(hash, @buckets.size, step) and is_blocked(@buckets, hash, step)

    size = @sizes[at]
    if size < bucket_size {
      @buckets[at][size] = number
      @sizes[at] = size + 1
      proof filling_adds_one(before, at, size, number, @buckets)
      return true
    }

    at = if at + 1 == @buckets.size { 0 } else { at + 1 }
  }

  false
}

const buckets_per_run = 32

// Lists the numbers that are wanted. Collecting them takes no branch.
pub inline fn Buckets.filter(self, is_wanted: pure fn(u64) -> Bool) -> List<u64> {
  claim result == @numbers().filter(is_wanted)

  var wanted = List<u64>(), run = [u64(0); buckets_per_run * bucket_size], count = 0
  wanted.reserve(@buckets.size * bucket_size)
  for at, bucket in @buckets {
    invariant 0 <= count <= at % buckets_per_run * bucket_size
    invariant wanted + run[..count] == numbers_in(@buckets[..at]).filter(is_wanted)

    @buckets.prefetch(at + buckets_per_run)
    spec (earlier, start) = (run[..count], count)
    for k, number in bucket {
      invariant start <= count <= start + k
      invariant run[..count] == earlier + bucket[..k].filter(each => each != 0).filter(is_wanted)

      run[count] = number
      count += Int((number != 0) & is_wanted(number))
    }

    if (at + 1) % buckets_per_run == 0 {
      wanted.extend(run[..count])
      count = 0
    }
  }

  wanted.extend(run[..count])
  wanted
}
