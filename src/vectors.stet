// Small pieces of vector code, which each become an instruction or two.
must only panic explicitly

import masks

pub spec fn low_half(word: u32) -> i16 { i16.wrap(word) }
pub spec fn high_half(word: u32) -> i16 { i16.wrap(word >> 16) }

pub spec fn sum_of_squares(a: i16, b: i16, c: i16, d: i16) -> i32 {
  (square(a) +% square(b)) +% (square(c) +% square(d))
}

// The same bits, as pairs of signed numbers with the low half first.
pub inline fn halves(words: [u32; 16]) -> [i16; 32] {
  claim every k in 0..16 {
    result[2 * k] == low_half(words[k]) and result[2 * k + 1] == high_half(words[k])
  }

  var bytes = [u8(0); 64], parts = [i16(0); 32]
  for k in 0..16 { bytes.store_le32(4 * k, words[k]) }
  for k in 0..32 { parts[k] = i16.wrap(bytes.load_le16(2 * k)) }
  parts
}

// Adds up the squares of each pair in `a` and the same pair in `b`.
pub inline fn paired_squares(a: [i16; 32], b: [i16; 32]) -> [i32; 16] {
  claim every k in 0..16 {
    result[k] == sum_of_squares(a[2 * k], a[2 * k + 1], b[2 * k], b[2 * k + 1])
  }

  var sums = [i32(0); 16]
  for k in 0..16 {
    sums[k] =
      (square(a[2 * k]) +% square(a[2 * k + 1])) +% (square(b[2 * k]) +% square(b[2 * k + 1]))
  }

  sums
}

inline fn square(length: i16) -> i32 { i32(length) * i32(length) }

pub inline fn both(a: u64, b: u64) -> u64 {
  claim every k in 0..64 { has_bit(result, k) == (has_bit(a, k) and has_bit(b, k)) } by bits

  a & b
}

pub inline fn either(a: u64, b: u64) -> u64 {
  claim every k in 0..64 { has_bit(result, k) == (has_bit(a, k) or has_bit(b, k)) } by bits

  a | b
}

// Clears the bits from `count` on.
pub inline fn first_bits(mask: u64, count: Int) -> u64 {
  require count > 0
  claim every k in 0..64 { has_bit(result, k) == (k < count and has_bit(mask, k)) } by bits

  mask & (u64.max_value() >> max(64 - count, 0))
}

// Sets each bit if the mask has an odd number of bits set up to there, counting that one.
pub inline fn running_parity(mask: u64) -> u64 {
  claim every k in 0..64 {
    has_bit(result, k) == (has_bit(mask, k) != (k > 0 and has_bit(result, k - 1)))
  } by bits

  var parity = mask
  for step in 0..6 { parity ^= parity <<% (1 << step) }
  parity
}

// The positions of the bits that are set, lowest first.
pub data SetBits { mask: u64 }

pub SetBits is Iterator {
  inline fn next(edit self) -> masks.Lane64? {
    if @mask == 0 { return none }
    bit = masks.first_set_bit(@mask)
    @mask = masks.clear_first_set_bit(@mask)
    bit
  }
}
