// Finds the first or last set bit in a run of month masks.

import time { Date }
import ./masks { Mask }
import ./months { MonthNumber, last_month }

// A slot is a day's place among the bits of all the masks, laid end to end with 32 to a month.
// Slots are in the order of their dates, and one that has no date is never set.
pub const last_slot = 32 * last_month + 31
pub type Slot = Int where 0 <= it <= last_slot

// A Slot in half a word.
pub type PackedSlot = u32 where it <= last_slot

pub inline fn slot_of(date: Date) -> Slot { 32 * months.month_of(date) + date.day - 1 }

pub spec fn has_date(slot: Slot) -> Bool { slot % 32 < months.size_of(slot / 32) }

pub spec fn date_at(slot: Slot) -> Date {
  require has_date(slot)
  claim slot_of(result) == slot

  Date { year: slot / 32 / 12, month: slot / 32 % 12 + 1, day: slot % 32 + 1 }
}

pub proof fn keeps_order(one: Date, other: Date) {
  claim (one < other) == (slot_of(one) < slot_of(other))
  claim (one <= other) == (slot_of(one) <= slot_of(other))
  claim (one == other) == (slot_of(one) == slot_of(other))
}

pub inline fn date_of(slot: Slot) -> Date {
  proved require has_date(slot)
  claim slot_of(result) == slot

  (year, month, day) = (slot / 32 / 12, slot / 32 % 12 + 1, slot % 32 + 1)

  // For February 29, `with_day` saves a guard. The claim shows that it never has to clamp.
  months.usual_date(year, month, day) else Date { year, month, day: 1 }.with_day(day)
}

// The slots from `first` to `last`, including both. It's empty if `last` is the smaller.
pub data Window { first: Int where 0 <= it <= last_slot + 1, last: Int where -1 <= it <= last_slot }

pub spec fn Window.has(self, slot: Int) -> Bool { @first <= slot <= @last }

pub inline fn Window.starts_before(self, month: MonthNumber) -> Bool { @first < 32 * month }

pub inline fn Window.ends_after(self, month: MonthNumber) -> Bool { @last > 32 * month + 31 }

// Returns the part of the window that's in these months.
pub inline fn Window.within(self, first: MonthNumber, last: MonthNumber) -> Window {
  Window { first: max(@first, 32 * first), last: min(@last, 32 * last + 31) }
}

// Returns the slots of this month that are in the window.
pub inline fn Window.mask(self, month: MonthNumber) -> Mask {
  claim every bit in 0..32 {
    masks.has(result, bit) == (bit < 31 and @has(32 * month + bit))
  }

  masks.span(@first - 32 * month, @last - 32 * month)
}

pub inline fn Window.first_set(self, mask_of: fn(MonthNumber) -> Mask) -> Slot? {
  claim if result is some(slot) { @is_set(slot, mask_of) }
  claim every slot: Slot {
    if @is_set(slot, mask_of) { result is some(first) and first <= slot }
  }

  if @last < @first { return none }
  for month in @first / 32..@last / 32 + 1 {
    // Nothing is set in the months that have been passed.
    invariant every slot in @first..32 * month { not @is_set(slot, mask_of) }

    days = mask_of(month) & @mask(month)
    if days != 0 { return 32 * month + masks.lowest(days) }
  }

  none
}

pub inline fn Window.last_set(self, mask_of: fn(MonthNumber) -> Mask) -> Slot? {
  claim if result is some(slot) { @is_set(slot, mask_of) }
  claim every slot: Slot {
    if @is_set(slot, mask_of) { result is some(last) and last >= slot }
  }

  if @last < @first { return none }
  for month in reverse @first / 32..@last / 32 + 1 {
    // Nothing is set in the months that have been passed.
    invariant every slot in 32 * month..@last + 1 { not @is_set(slot, mask_of) }

    days = mask_of(month) & @mask(month)
    if days != 0 { return 32 * month + masks.highest(days) }
  }

  none
}

spec fn Window.is_set(self, slot: Int, mask_of: fn(MonthNumber) -> Mask) -> Bool {
  @has(slot) and slot % 32 < 31 and masks.has(mask_of(slot / 32), slot % 32)
}
