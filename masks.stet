// Sets of days within one month, each held in one word.

part proofs/masks

// Bit 0 is the 1st of the month, and bit 30 is the 31st.
pub type Mask = u32

// Says whether a bit is set.
pub inline fn has(mask: Mask, bit: Int) -> Bool { 0 <= bit < 32 and (mask >> bit) & 1 == 1 }

// Returns the bits below `end`, which may lie on either side of the month.
pub inline fn below(end: Int) -> Mask {
  claim every bit in 0..31 { has(result, bit) == (bit < end) }

  (u32(1) << end.clamp(0, 31)) - 1
}

// Returns the bits from `first` to `last`, including both.
pub inline fn span(first: Int, last: Int) -> Mask {
  require last < Int.max_value()

  below(last + 1) & ~below(first)
}

// Returns the position of the lowest bit that's set.
pub inline fn lowest(mask: Mask) -> Int {
  require mask != 0
  claim has(mask, result) and every bit in 0..32 { not (bit < result and has(mask, bit)) }

  mask.trailing_zeros()
}

// Returns the position of the highest bit that's set.
pub inline fn highest(mask: Mask) -> Int {
  require mask != 0
  claim has(mask, result) and every bit in 0..32 { not (bit > result and has(mask, bit)) }

  31 - mask.leading_zeros()
}

// Keeps only the set bit that has `skipped` others below it, if there is one.
pub inline fn nth_lowest(mask: Mask, skipped: Int) -> Mask {
  require skipped >= 0
  claim result == nth(mask, skipped, false)

  var rest = mask
  for _done in 0..skipped {
    invariant nth(rest, skipped - _done, false) == nth(mask, skipped, false)

    rest &= rest -% 1  // This clears the lowest bit that's set.
  }

  rest & ~(rest -% 1)
}

// Keeps only the set bit that has `skipped` others above it, if there is one.
pub inline fn nth_highest(mask: Mask, skipped: Int) -> Mask {
  require skipped >= 0
  claim result == nth(mask, skipped, true)

  var rest = mask
  for _done in 0..skipped {
    invariant nth(rest, skipped - _done, true) == nth(mask, skipped, true)

    rest ^= only_highest(rest)
  }

  only_highest(rest)
}

pub inline fn only_highest(mask: Mask) -> Mask { u32((u64(1) << mask.bit_width()) >> 1) }

// Returns the mask with one bit set or cleared.
pub inline fn with_bit(mask: Mask, bit: Int, is_set: Bool) -> Mask {
  require 0 <= bit < 32
  claim every other in 0..32 {
    has(result, other) == if other == bit { is_set } else { has(mask, other) }
  }

  claim if result == 0 { mask == 0 or (mask == u32(1) << bit and not is_set) }

  if is_set { mask | u32(1) << bit } else { mask & ~(u32(1) << bit) }
}
