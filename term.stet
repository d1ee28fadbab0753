// Names each of a rule's meetings in a way that doesn't depend on the calendar.

import ./day_set { DaySet }
import ./masks { Mask }
import ./meetmask { Nth }
import ./months { MonthNumber }
import ./scan { Slot }

// The stretch of time that a rule has at most one meeting in. A quarter or a year has the month
// when a year starts, where January is 0.
pub type Term = day | month | quarter(MonthOfYear) | year(MonthOfYear)

type MonthOfYear = u8 where it < 12

pub fn Term.new(nth: Nth?, year_starts_in: Int) -> Term {
  require 1 <= year_starts_in <= 12

  match nth {
    none => :day
    some(:in_month(_)) => :month
    some(:in_quarter(_)) => :quarter(u8(year_starts_in - 1))
    some(:in_year(_)) => :year(u8(year_starts_in - 1))
  }
}

// Returns the first slot of the term that this one is in, which is what its meeting is known by. A
// term that begins before the year 0 is known by the first date.
pub inline fn Term.start(self, slot: Slot) -> Slot {
  month: MonthNumber = slot / 32
  match self {
    :day => slot
    :month => 32 * month
    :quarter(start) => 32 * max(month - (month + 12 - start) % 3, 0)
    :year(start) => 32 * max(month - (month + 12 - start) % 12, 0)
  }
}

// Returns the days of the month whose meeting, if they have one, is in the set.
pub inline fn Term.days_of(self, meetings: DaySet, month: MonthNumber) -> Mask {
  starts = meetings.mask(@start(32 * month) / 32)
  if self is :day { starts } else if masks.has(starts, 0) { u32.max_value() } else { 0 }
}
