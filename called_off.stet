// The meetings of one rule that have been called off.

import time { Date }
import ./day_set { DaySet }
import ./masks { Mask }
import ./months { MonthNumber }
import ./scan { Slot }
import ./term { Term }

// Each meeting is known by the start of its term. It's in `meetings`, for masks to be made from,
// and it's listed under the date that it was called off by. `dates` is what both of them stand for.
pub type CalledOff {
  meetings: DaySet,
  by_date: Map<Date, List<Slot>>,
  dates: ProofOnly<SpecMap<Slot, Date>>,
}
  claim every meeting: Slot { has(@meetings, meeting) == @dates.has(meeting) }
  claim every meeting: Slot {
    every date: Date {
      is_listed(@by_date, date, meeting) == (@dates.get(meeting) == date)
    }
  }

spec fn has(meetings: DaySet, meeting: Slot) -> Bool {
  masks.has(meetings.mask(meeting / 32, _ => 0), meeting % 32)
}

spec fn is_listed(by_date: Map<Date, List<Slot>>, date: Date, meeting: Slot) -> Bool {
  by_date.get(date) is some(listed) and listed.has(meeting)
}

pub fn CalledOff.new() -> CalledOff {
  claim every meeting: Slot { result.date_of(meeting) is none }

  CalledOff { meetings: DaySet.new(), by_date: Map(), dates: proof_only(SpecMap<Slot, Date>()) }
}

// Returns the date that the meeting was called off by, if it was.
pub spec fn CalledOff.date_of(self, meeting: Slot) -> Date? { @dates.get(meeting) }

// Returns the days of the month whose meeting, if they have one, is called off.
pub fn CalledOff.mask(self, term: Term, month: MonthNumber) -> Mask {
  claim every bit in 0..32 {
    masks.has(result, bit) == (@date_of(term.start(32 * month + bit)) is not none)
  }

  term.days_of(@meetings, month)
}

pub fn CalledOff.has(self, meeting: Slot) -> Bool {
  claim result == (@date_of(meeting) is not none)

  masks.has(@meetings.mask(meeting / 32, _ => 0), meeting % 32)
}

// Returns two months that all of the meetings' terms start between.
pub fn CalledOff.span(self) -> (MonthNumber, MonthNumber)? {
  claim every meeting: Slot {
    @date_of(meeting) is none or (result is some((first, last)) and first <= meeting / 32 <= last)
  }

  @meetings.span()
}

// A meeting that's already here keeps the date that it has.
pub fn CalledOff.add(edit self, added: Slot, date: Date) {
  claim every meeting: Slot {
    spec before = (old self).date_of(meeting)
    @date_of(meeting) == if meeting == added and before is none { date } else { before }
  }

  if @has(added) { return }

  @meetings.set(added, true, _ => 0)
  @dates = proof_only(@dates.with_entry(added, date))
  @by_date.get_or_insert(date, []).push(added)
}

// Removes the meetings that were added with this date.
pub fn CalledOff.remove(edit self, date: Date) {
  claim every meeting: Slot {
    @date_of(meeting)
      == if (old self).date_of(meeting) == date { none } else { (old self).date_of(meeting) }
  }

  listed = @by_date.swap_remove(date) else return
  for at, meeting in listed {
    invariant every other: Slot { has(@meetings, other) == @dates.has(other) }
    invariant every other: Slot {
      @dates.get(other) == if listed[..at].has(other) { none } else { (old @dates).get(other) }
    }

    @meetings.set(meeting, false, _ => 0)
    @dates = proof_only(@dates.without(meeting))
  }
}
