// A set of dates, which gives any month's mask in one lookup.

import ./masks { Mask }
import ./months { MonthNumber }
import ./scan { Slot }

// There's a mask for each month from the earliest that was used to the latest, which comes to 48
// bytes a year.
pub type DaySet { first_month: MonthNumber, by_month: List<Mask> }

pub fn DaySet.new() -> DaySet { DaySet { first_month: 0, by_month: [] } }

pub inline fn DaySet.mask(self, month: MonthNumber) -> Mask {
  @by_month.get(month - @first_month) else 0
}

pub spec fn DaySet.has(self, slot: Slot) -> Bool { masks.has(@mask(slot / 32), slot % 32) }

// Adds the date or removes it.
pub fn DaySet.set(edit self, slot: Slot, is_member: Bool) {
  claim @has(slot) == is_member
  claim every other: Slot { other == slot or @has(other) == (old self).has(other) }

  month = slot / 32
  bit = u32(1) << (slot % 32)
  if (@mask(month) & bit != 0) == is_member { return }

  @grow_to(month)
  @by_month[month - @first_month] ^= bit
}

fn DaySet.grow_to(edit self, month: MonthNumber) {
  claim 0 <= month - @first_month < @by_month.size
  claim every other: MonthNumber { @mask(other) == (old self).mask(other) }

  if @by_month.is_empty() { @first_month = month }
  if month < @first_month {
    // The list at least doubles, so that dates given in falling order don't each move all of it.
    first_month = max(min(month, @first_month - @by_month.size), 0)
    @by_month = List.filled(@first_month - first_month, u32(0)) + @by_month
    @first_month = first_month
  }

  @by_month.grow_to(month - @first_month + 1, 0)
}
