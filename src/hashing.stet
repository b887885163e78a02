// The arithmetic that the hash tables share.

// 2^64 over the golden ratio. Multiplying by it spreads nearby numbers far apart.
pub const golden: u64 = 0x9e37_79b9_7f4a_7c15

pub inline fn joined(low: u32, high: u32) -> u64 { u64(low) | (u64(high) << 32) }

// Hashes two numbers by folding their 128-bit product. The constants are digits of pi.
pub inline fn mix(first: u64, second: u64) -> u64 {
  (a, b) = (first ^ 0xa409_3822_299f_31d0, second ^ 0xbe54_66cf_34e9_0c6d)
  (a *% b) ^ a.mul_high(b)
}

// Picks one of `size` places by a hash's high bits, so hashes stay in order as a table grows.
pub inline fn home(hash: u64, size: Size) -> Int {
  claim never panics
  claim 0 <= result < max(size, 1)

  Int(hash.mul_high(u64(size)))
}
