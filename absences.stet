// The meetings of one rule that are absent, which is to say called off, or cleared out before they
// were due.

import time { Date }
import ./day_set { DaySet }
import ./masks { Mask }
import ./months { MonthNumber }
import ./scan { Slot }
import ./term { Term }

// Why a meeting isn't held with any calendar. Either it was called off by this date, or it had been
// moved into a past that's been cleared, and then it can't be reinstated.
pub type Absence = called_off(Date) | cleared

// Each meeting is known by the start of its term. It's in `meetings`, for masks to be made from,
// and it's listed under its absence. `by_meeting` is what both of them stand for.
pub type Absences {
  meetings: DaySet,
  by_absence: Map<Absence, List<Slot>>,
  by_meeting: ProofOnly<SpecMap<Slot, Absence>>,
}
  claim every meeting: Slot { @meetings.has(meeting) == @by_meeting.has(meeting) }
  claim every meeting: Slot {
    every absence: Absence {
      is_listed(@by_absence, absence, meeting) == (@by_meeting.get(meeting) == absence)
    }
  }

spec fn is_listed(by_absence: Map<Absence, List<Slot>>, absence: Absence, meeting: Slot) -> Bool {
  by_absence.get(absence) is some(listed) and listed.has(meeting)
}

pub fn Absences.new() -> Absences {
  claim every meeting: Slot { result.absence_of(meeting) is none }

  Absences {
    meetings: DaySet.new(),
    by_absence: Map(),
    by_meeting: proof_only(SpecMap<Slot, Absence>()),
  }
}

pub spec fn Absences.absence_of(self, meeting: Slot) -> Absence? { @by_meeting.get(meeting) }

// Returns the days of the month whose meeting, if they have one, is here.
pub fn Absences.mask(self, term: Term, month: MonthNumber) -> Mask {
  claim every bit in 0..32 {
    masks.has(result, bit) == (@absence_of(term.start(32 * month + bit)) is not none)
  }

  term.days_of(@meetings, month)
}

pub fn Absences.is_empty(self) -> Bool {
  claim if result {
    every meeting: Slot { @absence_of(meeting) is none }
  }

  @by_absence.is_empty()
}

pub fn Absences.has(self, meeting: Slot) -> Bool {
  claim result == (@absence_of(meeting) is not none)

  @meetings.has(meeting)
}

// Returns two months that all of the meetings' terms start between.
pub fn Absences.span(self) -> (MonthNumber, MonthNumber)? {
  claim every meeting: Slot {
    @absence_of(meeting) is none
      or (result is some((first, last)) and first <= meeting / 32 <= last)
  }

  @meetings.span()
}

// A meeting that's already here keeps the absence that it has.
pub fn Absences.add(edit self, added: Slot, absence: Absence) {
  claim every meeting: Slot {
    spec before = (old self).absence_of(meeting)
    @absence_of(meeting) == if meeting == added and before is none { absence } else { before }
  }

  if @has(added) { return }

  @meetings.add(added)
  @by_meeting = proof_only(@by_meeting.with_entry(added, absence))
  @by_absence.get_or_insert(absence, []).push(added)
}

// Adds those of the other's meetings that are wanted, in the same way.
pub fn Absences.add_from(edit self, other: Absences, is_wanted: pure fn(Slot) -> Bool) {
  claim every meeting: Slot {
    spec before = (old self).absence_of(meeting)
    @absence_of(meeting)
      == if before is none and is_wanted(meeting) { other.absence_of(meeting) } else { before }
  }

  for absence, listed in other.by_absence {
    invariant every meeting: Slot {
      spec before = (old self).absence_of(meeting)
      spec is_done = other.absence_of(meeting) is some(its) and not _rest.has(its)
      @absence_of(meeting)
        == if before is none and is_wanted(meeting) and is_done {
          other.absence_of(meeting)
        } else {
          before
        }
    }

    spec so_far = self
    for at, meeting in listed {
      invariant every one: Slot {
        spec before = so_far.absence_of(one)
        @absence_of(one)
          == if before is none and is_wanted(one) and listed[..at].has(one) {
            absence
          } else {
            before
          }
      }

      if is_wanted(meeting) { @add(meeting, absence) }
    }
  }
}

// Removes the meetings that were added with this absence.
pub fn Absences.remove(edit self, absence: Absence) {
  claim every meeting: Slot {
    @absence_of(meeting)
      == if (old self).absence_of(meeting) == absence {
        none
      } else {
        (old self).absence_of(meeting)
      }
  }

  listed = @by_absence.swap_remove(absence) else return
  for at, meeting in listed {
    invariant every other: Slot { @meetings.has(other) == @by_meeting.has(other) }
    invariant every other: Slot {
      @by_meeting.get(other)
        == if listed[..at].has(other) { none } else { (old @by_meeting).get(other) }
    }

    @meetings.remove(meeting)
    @by_meeting = proof_only(@by_meeting.without(meeting))
  }
}
