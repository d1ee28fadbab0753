// A set of dates, which gives any month's mask in one lookup.

import time { Date }
import ./masks { Mask }
import ./months { MonthNumber, month_of }

// There's a mask for each month from the earliest that was used to the latest, which comes to 48
// bytes a year.
pub type DaySet { first_month: Int where 0 <= it <= months.last_month, by_month: Deque<Mask> }

pub fn DaySet.new() -> DaySet { DaySet { first_month: 0, by_month: Deque() } }

pub inline fn DaySet.mask(self, month: MonthNumber) -> Mask {
  @by_month.get(month - @first_month) else 0
}

// Adds the date or removes it.
pub fn DaySet.set(edit self, date: Date, is_member: Bool) {
  month = month_of(date)
  bit = u32(1) << (date.day - 1)
  if (@mask(month) & bit != 0) == is_member { return }

  @grow_to(month)
  @by_month[month - @first_month] ^= bit
}

fn DaySet.grow_to(edit self, month: MonthNumber) {
  if @by_month.is_empty() { @first_month = month }
  while month < @first_month {
    @by_month.push_front(0)
    @first_month -= 1
  }

  while month - @first_month >= @by_month.size { @by_month.push_back(0) }
}
