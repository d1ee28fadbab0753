// A set of dates, which gives any month's mask in one lookup.

import ./masks { Mask }
import ./month_masks { MonthMasks }
import ./months { MonthNumber }
import ./scan { Slot }

// A month has no days until they're added.
pub type DaySet { days: MonthMasks }

pub fn DaySet.new() -> DaySet {
  claim every slot: Slot { not result.has(slot) }

  DaySet { days: MonthMasks.new() }
}

pub inline fn DaySet.has(self, slot: Slot) -> Bool { masks.has(@mask(slot / 32), slot % 32) }

pub inline fn DaySet.mask(self, month: MonthNumber) -> Mask { @days.mask(month, _ => 0) }

// Returns two months that all of the dates lie between.
pub inline fn DaySet.span(self) -> (MonthNumber, MonthNumber)? { @days.span() }

pub inline fn DaySet.add(edit self, slot: Slot) {
  claim every other: Slot { @has(other) == (other == slot or (old self).has(other)) }

  @days.set(slot, true, _ => 0)
}

pub inline fn DaySet.remove(edit self, slot: Slot) {
  claim every other: Slot { @has(other) == (other != slot and (old self).has(other)) }

  @days.set(slot, false, _ => 0)
}
