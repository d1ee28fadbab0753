// The meetings of one rule that have been moved.

import time { Date }
import ./day_set { DaySet }
import ./masks { Mask }
import ./months { MonthNumber }
import ./scan { Slot, slot_of }
import ./term { Term }

pub data Move {
  // The day when the meeting was due before its first move.
  original: Date,

  // Where its latest move was to.
  to: Date,
}

// Each meeting is known by the start of its term. The other fields are indexes of `by_meeting`, so
// that no month's mask has to look at the moves of another.
pub type Moves {
  by_meeting: Map<Slot, Move>,
  by_new_day: Map<Slot, Set<Slot>>,
  meetings: DaySet,
  new_days: DaySet,
}
  claim every meeting: Slot { @meetings.has(meeting) == @by_meeting.has(meeting) }
  claim every meeting: Slot {
    every day: Slot {
      is_listed(@by_new_day, day, meeting) == goes_to(@by_meeting.get(meeting), day)
    }
  }
  claim every day: Slot { @new_days.has(day) or not @by_new_day.has(day) }

spec fn is_listed(by_new_day: Map<Slot, Set<Slot>>, day: Slot, meeting: Slot) -> Bool {
  by_new_day.get(day) is some(listed) and listed.has(meeting)
}

pub spec fn goes_to(move: Move?, day: Slot) -> Bool {
  move is some(made) and slot_of(made.to) == day
}

pub spec fn goes_before(move: Move?, day: Slot) -> Bool {
  move is some(made) and slot_of(made.to) < day
}

pub fn Moves.new() -> Moves {
  claim every meeting: Slot { result.get(meeting) is none }

  Moves { by_meeting: Map(), by_new_day: Map(), meetings: DaySet.new(), new_days: DaySet.new() }
}

pub fn Moves.get(self, meeting: Slot) -> Move? { @by_meeting.get(meeting) }

pub fn Moves.is_empty(self) -> Bool {
  claim if result {
    every meeting: Slot { @get(meeting) is none }
  }

  @by_meeting.is_empty()
}

// Returns the meetings whose latest move was to this day.
pub inline fn Moves.meetings_on(self, day: Slot) -> read Set<Slot>? {
  claim every meeting: Slot {
    (result is some(listed) and listed.has(meeting)) == goes_to(@get(meeting), day)
  }

  @by_new_day.get(day)
}

// Returns the days of the month whose meeting, if they have one, has been moved.
pub fn Moves.mask(self, term: Term, month: MonthNumber) -> Mask {
  claim every bit in 0..32 {
    masks.has(result, bit) == (@get(term.start(32 * month + bit)) is not none)
  }

  term.days_of(@meetings, month)
}

// Returns the days of the month that a meeting has been moved to.
pub inline fn Moves.new_days_in(self, month: MonthNumber) -> Mask {
  claim every bit in 0..32 {
    masks.has(result, bit) or every meeting: Slot { not goes_to(@get(meeting), 32 * month + bit) }
  } by {
    prove masks.has(result, bit) == @new_days.has(32 * month + bit)
  }

  @new_days.mask(month)
}

// Returns two months that all of the meetings' terms start between.
pub fn Moves.span(self) -> (MonthNumber, MonthNumber)? {
  claim every meeting: Slot {
    @get(meeting) is none or (result is some((first, last)) and first <= meeting / 32 <= last)
  }

  @meetings.span()
}

// Returns two months that all of their new dates lie between.
pub fn Moves.new_span(self) -> (MonthNumber, MonthNumber)? {
  claim every meeting: Slot {
    if @get(meeting) is some(move) {
      result is some((first, last)) and first <= slot_of(move.to) / 32 <= last
    }
  } by {
    if @get(meeting) is some(move) { prove is_listed(@by_new_day, slot_of(move.to), meeting) }
  }

  @new_days.span()
}

// A meeting that's already here only takes the move's new date.
pub fn Moves.add(edit self, meeting: Slot, move: Move) {
  claim @get(meeting) == Move { ..((old self).get(meeting) else move), to: move.to }
  claim every other: Slot { other == meeting or @get(other) == (old self).get(other) }

  first = @get(meeting) else move
  @remove(meeting)
  @by_meeting[meeting] = Move { ..first, to: move.to }
  @by_new_day.get_or_insert(slot_of(move.to), Set()).add(meeting)
  @meetings.add(meeting)
  @new_days.add(slot_of(move.to))
}

// Removes every meeting whose latest move was to this date.
pub fn Moves.put_back(edit self, date: Date) {
  claim every meeting: Slot {
    spec before = (old self).get(meeting)
    @get(meeting) == if before?.to == date { none } else { before }
  }

  meetings = copy (@meetings_on(slot_of(date)) else return)
  for meeting in meetings { @remove(meeting) }
}

// Lists the meetings whose new dates are before this day.
pub fn Moves.meetings_before(self, start: Slot) -> List<Slot> {
  claim every meeting: Slot { result.has(meeting) == goes_before(@get(meeting), start) }

  var meetings = List<Slot>()
  for meeting, move in @by_meeting {
    if slot_of(move.to) < start { meetings.push(meeting) }
  }

  meetings
}

// Returns the other moves. They're added afresh, so that they take no more memory than they need.
pub fn Moves.not_before(self, start: Slot) -> Moves {
  claim every meeting: Slot {
    result.get(meeting) == if goes_before(@get(meeting), start) { none } else { @get(meeting) }
  }

  var kept = Moves()
  for meeting, move in @by_meeting {
    invariant every other: Slot {
      kept.get(other)
        == if _rest.has(other) or goes_before(@get(other), start) { none } else { @get(other) }
    }

    if slot_of(move.to) >= start { kept.add(meeting, move) }
  }

  kept
}

fn Moves.remove(edit self, meeting: Slot) {
  claim every other: Slot {
    @get(other) == if other == meeting { none } else { (old self).get(other) }
  }

  move = @by_meeting.swap_remove(meeting) else return
  @meetings.remove(meeting)

  day = slot_of(move.to)
  edit others = @by_new_day.get(day) else return
  others.swap_remove(meeting)
  if others.is_empty() {
    @by_new_day.swap_remove(day)
    @new_days.remove(day)
  }
}
