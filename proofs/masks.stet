// Says what `nth_lowest` and `nth_highest` keep, and proves some facts about bits.

part of masks

// Keeps only the set bit that's reached by passing over `skipped` others, from one end.
pub spec fn nth(mask: Mask, skipped: Int, is_from_end: Bool) -> Mask {
  decreases max(skipped, 0)
  claim result & ~mask == 0

  if skipped < 0 { return 0 }

  first = first_of(mask, is_from_end)
  if skipped == 0 { first } else { nth(mask ^ first, skipped - 1, is_from_end) }
}

spec fn first_of(mask: Mask, is_from_end: Bool) -> Mask {
  if is_from_end { only_highest(mask) } else { mask & ~(mask -% 1) }
}

// Returns the bits that a count from one end passes on its way to this one.
pub spec fn ahead_of(bit: Int, is_from_end: Bool) -> Mask {
  require 0 <= bit < 32

  if is_from_end { ~u32(1) <<% bit } else { (u32(1) << bit) - 1 }
}

pub proof fn nth_counts(mask: Mask, skipped: Int, is_from_end: Bool, bit: Int) {
  require 0 <= bit < 32
  decreases max(skipped, 0)
  claim has(nth(mask, skipped, is_from_end), bit)
    == (has(mask, bit) and (mask & ahead_of(bit, is_from_end)).count_ones() == skipped)

  first = first_of(mask, is_from_end)
  ahead = ahead_of(bit, is_from_end)
  first_is_ahead(mask, is_from_end, bit)
  if skipped > 0 {
    nth_counts(mask ^ first, skipped - 1, is_from_end, bit)
    if has(mask ^ first, bit) { one_fewer(mask, first, ahead) }
  }
}

proof fn first_is_ahead(mask: Mask, is_from_end: Bool, bit: Int) {
  require 0 <= bit < 32

  first = first_of(mask, is_from_end)
  ahead = ahead_of(bit, is_from_end)

  claim has(first, bit) == (has(mask, bit) and (mask & ahead).count_ones() == 0) by bits
  claim has(mask ^ first, bit) == (has(mask, bit) and not has(first, bit)) by bits
  claim if has(mask ^ first, bit) { first & mask & ahead != 0 }
  claim first & (first -% 1) == 0 by bits
}

pub proof fn nth_runs_out(mask: Mask, skipped: Int, is_from_end: Bool) {
  require skipped >= mask.count_ones()
  decreases skipped
  claim nth(mask, skipped, is_from_end) == 0

  if mask != 0 {
    first = first_of(mask, is_from_end)
    prove (mask ^ first).count_ones() == mask.count_ones() - 1 by bits
    nth_runs_out(mask ^ first, skipped - 1, is_from_end)
  }
}

proof fn one_fewer(mask: Mask, one: Mask, among: Mask) {
  require one & (one -% 1) == 0, one & mask & among != 0
  claim ((mask ^ one) & among).count_ones() == (mask & among).count_ones() - 1 by bits
}

pub proof fn nth_lowest_step(mask: Mask, skipped: Int) {
  claim nth(mask, 0, false) == mask & (0 -% mask)
  claim if skipped > 0 {
    nth(mask, skipped, false) == nth(mask & (mask -% 1), skipped - 1, false)
  }

  prove mask ^ first_of(mask, false) == mask & (mask -% 1) by bits
}

pub proof fn is_unchanged_by(days: Mask, all_days: Mask) {
  require days & ~all_days == 0
  claim days & all_days == days by bits
}

pub proof fn have_the_same_bits(one: Mask, other: Mask) {
  require every bit in 0..32 { has(one, bit) == has(other, bit) }
  claim one == other by bits
}

pub proof fn agree_on(one: Mask, other: Mask, days: Mask) {
  require every bit in 0..32 { not has(days, bit) or has(one, bit) == has(other, bit) }
  claim one & days == other & days by bits
}

pub spec fn count_below(mask: Mask, end: Int) -> Int {
  require 0 <= end <= 32

  if end == 32 { mask.count_ones() } else { (mask & ahead_of(end, false)).count_ones() }
}

pub proof fn counts_one_more(mask: Mask, bit: Int) {
  require 0 <= bit < 32
  claim count_below(mask, bit + 1) == count_below(mask, bit) + Int(has(mask, bit)) by { cases bit }
}

pub proof fn splits_at(mask: Mask, bit: Int) {
  require 0 <= bit < 32
  claim mask.count_ones() == count_below(mask, bit + 1) + (mask & ahead_of(bit, true)).count_ones()
}

pub proof fn counts_none(mask: Mask) { claim (mask.count_ones() == 0) == (mask == 0) by bits }

pub proof fn is_subset(inner: Mask, middle: Mask, outer: Mask) {
  require inner & ~middle == 0, middle & ~outer == 0
  claim inner & ~outer == 0 by bits
}

pub proof fn is_no_larger(inner: Mask, outer: Mask) {
  require inner & ~outer == 0
  claim inner <= outer by bits
}
