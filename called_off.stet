// The meetings of one rule that have been called off.

import time { Date }
import ./day_set { DaySet }
import ./masks { Mask }
import ./months { MonthNumber }
import ./scan { Slot }
import ./term { Term }

// Each meeting is known by the start of its term. It's in `meetings`, for masks to be made from,
// and it's listed under the date that it was called off by.
pub type CalledOff { meetings: DaySet, by_date: Map<Date, List<Slot>> }

pub fn CalledOff.new() -> CalledOff { CalledOff { meetings: DaySet.new(), by_date: Map() } }

// Returns the days of the month whose meeting, if they have one, is called off.
pub fn CalledOff.mask(self, term: Term, month: MonthNumber) -> Mask {
  start = term.start(32 * month)
  meetings = @meetings.mask(start / 32, _ => 0)
  if term is :day { meetings } else if masks.has(meetings, 0) { u32.max_value() } else { 0 }
}

// Returns two months that all of the meetings' terms start between.
pub fn CalledOff.span(self) -> (MonthNumber, MonthNumber)? { @meetings.span() }

pub fn CalledOff.add(edit self, added: [Slot], date: Date) {
  for meeting in added { @meetings.set(meeting, true, _ => 0) }
  @by_date.get_or_insert(date, []).extend(added)
}

// Removes the meetings that were added with this date.
pub fn CalledOff.remove(edit self, date: Date) {
  listed = @by_date.swap_remove(date) else return
  for meeting in listed { @meetings.set(meeting, false, _ => 0) }
}
