// Answers questions about a month and the one beside it, which is all that most calls need.

import time { Date }
import ./block { Block }
import ./calendar { Calendar }
import ./masks
import ./months { usual_date }
import ./scan { Slot, slot_of }
import ./series { Series }

// Returns the days when the series meets in this month and the next, with 32 bits to each. Returns
// none if they have to be worked out a month at a time.
pub simd fn two_months(series: Series, calendar: Calendar, month: Int) -> u64? {
  claim if result is some(days) {
    1 <= month < months.last_month and every bit in 0..64 {
      is_set(days, bit) == series.meets_in(calendar, 32 * month + bit)
    }
  }

  claim if result is some(days) {
    1 <= month < months.last_month
      and u32.wrap(days) == series.held_in(calendar, month)
      and u32(days >> 32) == series.held_in(calendar, month + 1)
  }

  if not (1 <= month <= months.last_month - 2) { return none }

  parts = try series.simple_parts(calendar)
  days = Block<4>.new(month - 1).meeting_days(series, parts, calendar)
  u64(days[1]) | u64(days[2]) << 32
}

// Finds the first meeting after the day `after` of the date's month. Returns none if that takes a
// full search.
//
// The branches here and in `last` are worth their misses. They let the processor start on a
// caller's next search, whose month it has guessed, before this one has its day.
pub inline fn first(series: Series, calendar: Calendar, date: Date, after: Int) -> Date? {
  require 0 <= after <= 31
  claim if result is some(day) {
    slot_of(day) >= 32 * months.month_of(date) + after and series.meets_in(calendar, slot_of(day))
  }

  claim if result is some(day) {
    every slot: Slot {
      not (32 * months.month_of(date) + after <= slot < slot_of(day)
        and series.meets_in(calendar, slot))
    }
  }

  days = (try two_months(series, calendar, months.month_of(date))) & (u64.max_value() <<% after)
  spec start = 32 * months.month_of(date)
  prove every bit in 0..64 {
    is_set(days, bit) == (bit >= after and series.meets_in(calendar, start + bit))
  }

  prove every slot: Slot {
    if start + after <= slot < start + days.trailing_zeros() { not series.meets_in(calendar, slot) }
  } by {
    prove not is_set(days, slot - start)
  }

  if u32.wrap(days) != 0 {
    return usual_date(date.year, date.month, days.trailing_zeros() + 1)
  }

  if days == 0 { return none }

  day = (days >> 32).trailing_zeros() + 1
  prove days.trailing_zeros() == day + 31
  if date.month < 12 {
    usual_date(date.year, date.month + 1, day)
  } else {
    usual_date(date.year + 1, 1, day)
  }
}

// Finds the last meeting before the day `before` of the date's month.
pub inline fn last(series: Series, calendar: Calendar, date: Date, before: Int) -> Date? {
  require 1 <= before <= 32
  claim if result is some(day) {
    slot_of(day) < 32 * months.month_of(date) + before - 1
      and series.meets_in(calendar, slot_of(day))
  }

  claim if result is some(day) {
    every slot: Slot {
      not (slot_of(day) < slot < 32 * months.month_of(date) + before - 1
        and series.meets_in(calendar, slot))
    }
  }

  days =
    (try two_months(series, calendar, months.month_of(date) - 1)) & ((u64(1) << (31 + before)) - 1)
  spec start = 32 * months.month_of(date) - 32
  prove every bit in 0..64 {
    is_set(days, bit) == (bit < 31 + before and series.meets_in(calendar, start + bit))
  }

  prove every slot: Slot {
    if start + days.bit_width() <= slot < start + 31 + before {
      not series.meets_in(calendar, slot)
    }
  } by {
    prove not is_set(days, slot - start)
  }

  if days >> 32 != 0 {
    prove days.bit_width() == masks.highest(u32(days >> 32)) + 33
    return usual_date(date.year, date.month, masks.highest(u32(days >> 32)) + 1)
  }

  if days == 0 { return none }

  day = masks.highest(u32(days)) + 1
  if date.month > 1 {
    usual_date(date.year, date.month - 1, day)
  } else {
    usual_date(date.year - 1, 12, day)
  }
}

spec fn is_set(days: u64, bit: Int) -> Bool { 0 <= bit < 64 and (days >> bit) & 1 == 1 }
