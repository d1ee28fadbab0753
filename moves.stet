// The meetings of one rule that have been moved.

import time { Date }
import ./day_set { DaySet }
import ./masks { Mask }
import ./months { MonthNumber }
import ./scan { Slot, slot_of }
import ./term { Term }

pub data Move {
  // The day when the meeting was due before its first move, and whether that was a working day.
  original: Date,
  was_working: Bool,

  // Where its latest move was to.
  to: Date,
}

// Each meeting is known by the start of its term. The other fields are indexes of `by_meeting`, so
// that no month's mask has to look at the moves of another.
pub type Moves {
  by_meeting: Map<Slot, Move>,
  by_new_day: Map<Slot, Set<Slot>>,
  meetings: DaySet,
  new_days: DaySet,
}

pub fn Moves.new() -> Moves {
  Moves { by_meeting: Map(), by_new_day: Map(), meetings: DaySet.new(), new_days: DaySet.new() }
}

pub fn Moves.get(self, meeting: Slot) -> Move? { @by_meeting.get(meeting) }

// Returns the meetings whose latest move was to this day.
pub inline fn Moves.meetings_on(self, day: Slot) -> read Set<Slot>? { @by_new_day.get(day) }

// Returns the days of the month whose meeting, if they have one, has been moved.
pub fn Moves.mask(self, term: Term, month: MonthNumber) -> Mask { term.days_of(@meetings, month) }

// Returns the days of the month that a meeting has been moved to.
pub inline fn Moves.new_days_in(self, month: MonthNumber) -> Mask { @new_days.mask(month, _ => 0) }

// Returns two months that all of the meetings' terms start between.
pub fn Moves.span(self) -> (MonthNumber, MonthNumber)? { @meetings.span() }

// Returns two months that all of their new dates lie between.
pub fn Moves.new_span(self) -> (MonthNumber, MonthNumber)? { @new_days.span() }

// A meeting that's already here only takes the move's new date.
pub fn Moves.add(edit self, meeting: Slot, move: Move) {
  first = @get(meeting) else move
  @remove(meeting)
  @by_meeting[meeting] = Move { ..first, to: move.to }
  @by_new_day.get_or_insert(slot_of(move.to), Set()).add(meeting)
  @meetings.set(meeting, true, _ => 0)
  @new_days.set(slot_of(move.to), true, _ => 0)
}

// Removes every meeting whose latest move was to this date.
pub fn Moves.put_back(edit self, date: Date) {
  meetings = copy (@meetings_on(slot_of(date)) else return)
  for meeting in meetings { @remove(meeting) }
}

fn Moves.remove(edit self, meeting: Slot) {
  move = @by_meeting.swap_remove(meeting) else return
  @meetings.set(meeting, false, _ => 0)

  day = slot_of(move.to)
  edit others = @by_new_day.get(day) else return
  others.swap_remove(meeting)
  if others.is_empty() {
    @by_new_day.swap_remove(day)
    @new_days.set(day, false, _ => 0)
  }
}
