// Why placing each key by the number of smaller ones loses none.

part of model

spec fn rank_of(key: Int, keys: [Int]) -> Int { keys.count(other => other < key) }

proof fn ranks_differ(a: Int, b: Int, keys: [Int]) {
  require keys.has(a), keys.has(b), a != b
  claim rank_of(a, keys) != rank_of(b, keys)

  ranks_rise(min(a, b), max(a, b), keys)
}

proof fn ranks_rise(low: Int, high: Int, keys: [Int]) {
  require low < high
  claim rank_of(low, keys) + Int(keys.has(low)) <= rank_of(high, keys)

  if keys.size > 0 { ranks_rise(low, high, keys[..keys.size - 1]) }
}
