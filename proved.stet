// Laws that span several calls. Nothing imports this file, which is only here for its proofs.

import time { Date }
import ./calendar { Calendar }
import ./meetmask { Shift }
import ./moves { Move }
import ./rule { Rule }
import ./schedule { Schedule }
import ./scan { slot_of }
import ./series { Series }

// Stepping forward and stepping back go through the same meetings.
pub proof fn previous_undoes_next(schedule: Schedule, one: Date, other: Date) {
  require schedule.meets_on(one), schedule.meets_on(other)

  claim (schedule.next(one) == :found(other)) == (schedule.previous(other) == :found(one))
}

// It doesn't matter which of two series is asked about their clash.
pub proof fn clashes_are_mutual(one: Schedule, other: Schedule, start: Date, limit: Date) {
  claim one.first_clash(other, start, limit) == other.first_clash(one, start, limit)
}

// A meeting was due on the day when it's held, or on one from which only unavailable days lead
// there. So it never passes over a working day, in any month. One that's been moved is due on its
// new date.
pub proof fn no_meeting_passes_a_working_day(meetings: Series, calendar: Calendar, held: Date) {
  require Schedule(meetings, calendar).meets_on(held)

  claim any due: Date {
    (meetings.sends(calendar, due, held) or holds_one_moved_to(meetings, calendar, due, held))
      and is_closed_between(calendar, due, held)
  }

  prove every at in 0..meetings.parts.rules().size {
    every original: Date {
      if meetings.holds_moved(at, original, calendar, held) {
        any due: Date {
          holds_one_moved_to(meetings, calendar, due, held)
            and is_closed_between(calendar, due, held)
        }
      }
    }
  } by {
    if meetings.move_of(at, original) is some(move) {
      prove holds_one_moved_to(meetings, calendar, move.to, held)
    }
  }
}

spec fn holds_one_moved_to(meetings: Series, calendar: Calendar, due: Date, held: Date) -> Bool {
  any at in 0..meetings.parts.rules().size {
    any original: Date {
      meetings.holds_moved(at, original, calendar, held)
        and meetings.move_of(at, original)?.to == due
    }
  }
}

spec fn is_closed_between(calendar: Calendar, due: Date, held: Date) -> Bool {
  every day: Date {
    if day != held and (due <= day <= held or held <= day <= due) { not calendar.is_available(day) }
  }
}

// No meeting is lost to a closure in the months that are covered, however long, and none is held
// without being due.
pub fn one_rule_meets_where_it_lands(
  rule: Rule,
  shift: Shift,
  calendar: Calendar,
  held: Date,
) -> Bool {
  claim result == any due: Date {
    rule.is_due(calendar, due) and series.lands(calendar, shift, due, held)
  }

  var alone = Series()
  alone.add(rule, shift)
  Schedule(alone, calendar).meets_on(held)
}

// A meeting that's dropped doesn't turn up on another day, whichever way it would be displaced.
pub fn meets_despite_its_own_exception(
  rule: Rule,
  shift: Shift,
  calendar: Calendar,
  day: Date,
) -> Bool {
  claim not result

  var dropped = Series()
  dropped.add(rule, shift)
  dropped.except(rule)
  Schedule(dropped, calendar).meets_on(day)
}

// The meetings that were held on the date are then held on no day, with any calendar. Every other
// meeting is held just where it would have been.
pub fn calls_off_those_meetings_alone(before: Series, calendar: Calendar, date: Date) -> Series {
  claim every at: Int {
    every meeting: Date {
      every other: Calendar {
        every day: Date {
          result.holds(at, meeting, other, day)
            == (before.holds(at, meeting, other, day)
              and not before.holds(at, meeting, calendar, date))
        }
      }
    }
  }

  var after = copy before
  _ = after.call_off(calendar, date)
  after
}

// On the calendar that was given, calling off frees the date and changes no other day. Every rule
// that's compiled meets the condition.
pub fn meets_after_calling_off(before: Series, calendar: Calendar, date: Date, day: Date) -> Bool {
  claim if every (_, rule) in before.parts.rules() { rule.has_one_day_per_meeting(calendar) } {
    result == (day != date and before.meets(calendar, day))
  }

  var after = copy before
  _ = after.call_off(calendar, date)
  proof before.loses_only_the_date(after, calendar, date, day)
  Schedule(after, calendar).meets_on(day)
}

// Reinstating undoes calling off, unless it also brings back what that date called off earlier.
pub fn meets_after_reinstating(
  before: Series,
  calendar: Calendar,
  date: Date,
  other: Calendar,
  day: Date,
) -> Bool {
  claim if every at: Int {
    every meeting: Date { before.called_off_by(at, meeting) != date }
  } {
    result == before.meets(other, day)
  }

  var after = copy before
  _ = after.call_off(calendar, date)
  after.reinstate(date)
  prove every at: Int {
    every meeting: Date {
      before.called_off_by(at, meeting) == date
        or after.absence_of(at, meeting) == before.absence_of(at, meeting)
    }
  }

  proof if after.calls_off_the_same(before) { before.meets_the_same(after, other, day) }
  Schedule(after, other).meets_on(day)
}

// However the calendar changes, a moved meeting is held on one day at most. That's its new date, or
// the day that it's displaced to from there.
pub proof fn is_held_once_if_moved(
  meetings: Series,
  at: Int,
  meeting: Date,
  calendar: Calendar,
  day: Date,
  other: Date,
) {
  require meetings.holds(at, meeting, calendar, day)

  claim if meetings.move_of(at, meeting) is some(move) {
    series.lands(calendar, series.shift_of(meetings.parts.rules()[at].0), move.to, day)
      and (day == move.to or not calendar.is_available(move.to))
      and (other == day or not meetings.holds(at, meeting, calendar, other))
  }
}

// The meetings that were held on the first date are then held on the new one, if the move could be
// made. Every other meeting is held just where it would have been, with any calendar.
pub fn moves_those_meetings_alone(
  before: Series,
  calendar: Calendar,
  from: Date,
  to: Date,
) -> Series {
  claim every at: Int {
    every meeting: Date {
      if before.holds(at, meeting, calendar, from)
          and calendar.is_available(to)
          and not before.is_canceled(to) {
        result.holds(at, meeting, calendar, to)
      }
    }
  } by {
    before.meets_by_meeting(calendar, from)
    if result.move_of(at, meeting) is some(move) {
      before.holds_once_moved(result, at, meeting, move, calendar, from)
    }
  }

  claim every at: Int {
    every meeting: Date {
      every other: Calendar {
        every day: Date {
          if not before.holds(at, meeting, calendar, from) {
            result.holds(at, meeting, other, day) == before.holds(at, meeting, other, day)
          }
        }
      }
    }
  } by {
    before.holds_the_same(result, at, meeting, other, day)
  }

  var after = copy before
  _ = after.move(calendar, from, to)
  after
}

// Putting back changes no meeting but those whose latest move was to the date.
pub fn puts_back_those_meetings_alone(before: Series, date: Date) -> Series {
  claim every at: Int {
    every meeting: Date {
      every calendar: Calendar {
        every day: Date {
          if before.move_of(at, meeting)?.to != date {
            result.holds(at, meeting, calendar, day) == before.holds(at, meeting, calendar, day)
          }
        }
      }
    }
  } by {
    before.holds_the_same(result, at, meeting, calendar, day)
  }

  var after = copy before
  after.put_back(date)
  after
}

// A meeting that's moved and put back is as if it had never been moved.
pub fn moves_and_puts_back(before: Series, calendar: Calendar, from: Date, to: Date) -> Series {
  claim every at: Int {
    every meeting: Date {
      every other: Calendar {
        every day: Date {
          if before.move_of(at, meeting) is none {
            result.holds(at, meeting, other, day) == before.holds(at, meeting, other, day)
          }
        }
      }
    }
  } by {
    before.holds_the_same(result, at, meeting, other, day)
  }

  var after = copy before
  _ = after.move(calendar, from, to)
  after.put_back(to)
  after
}

// Marking a moved meeting's original date unavailable doesn't drop it, whatever its exceptions and
// limits count.
pub fn closes_the_original_date(before: Calendar, original: Date) -> Calendar {
  claim every meetings: Series {
    every at: Int {
      every day: Date {
        if meetings.holds_moved(at, original, before, day) and day != original {
          meetings.holds_moved(at, original, result, day)
        }
      }
    }
  } by {
    prove every (_, rule) in meetings.parts.rules() {
      rule.outlasts_closing(before, result, original)
    } by {
      rule.is_asked_as_before(before, result, original)
    }
  }

  var after = copy before
  after.mark_unavailable(original)
  after
}

// Whether that date is available never decides whether a limit drops the meeting. On any calendar,
// the limits keep it just if they name the date once it's made a working day.
pub fn opens_the_original_date(before: Calendar, move: Move) -> Calendar {
  claim every meetings: Series {
    meetings.allows_moved(before, move) == every (role, rule) in meetings.parts.rules() {
      (role is not :exception or not rule.is_due(before, move.original))
        and (role is not :limit or rule.is_due(result, move.original))
    }
  } by {
    prove every (_, rule) in meetings.parts.rules() {
      rule.would_be_due(before, move.original) == rule.is_due(result, move.original)
    } by {
      rule.is_due_once_opened(before, result, move.original)
    }
  }

  var after = copy before
  after.mark_available(move.original)
  after
}

// Calling off or moving a day's meetings never touches one that's due in a month that the calendar
// doesn't cover. It's held just where it would have been, with any calendar, such as that rota once
// it's filled in. A moved meeting goes by its new date.
pub fn spares_what_is_not_covered(before: Series, rota: Calendar, date: Date, to: Date?) -> Series {
  claim every at: Int {
    every meeting: Date {
      if is_due_outside(before, at, meeting, rota) {
        result.absence_of(at, meeting) == before.absence_of(at, meeting)
          and result.move_of(at, meeting) == before.move_of(at, meeting)
          and every other: Calendar {
            every day: Date {
              result.holds(at, meeting, other, day) == before.holds(at, meeting, other, day)
            }
          }
      }
    }
  } by {
    prove not before.holds(at, meeting, rota, date)
    prove every other: Calendar {
      every day: Date {
        result.holds(at, meeting, other, day) == before.holds(at, meeting, other, day)
      }
    } by {
      before.holds_the_same(result, at, meeting, other, day)
    }
  }

  var after = copy before
  if to is some(new) { _ = after.move(rota, date, new) } else { _ = after.call_off(rota, date) }
  after
}

// Every rule that's compiled has one day per meeting.
spec fn is_due_outside(meetings: Series, at: Int, due: Date, rota: Calendar) -> Bool {
  if not (0 <= at < meetings.parts.rules().size) { return false }
  if meetings.move_of(at, due) is some(move) { return not rota.covers(move.to) }

  rule = meetings.parts.rules()[at].1
  rule.has_one_day_per_meeting(rota) and rule.is_due(rota, due) and not rota.covers(due)
}

// Clearing drops the meetings that are over, with any calendar. Every other meeting is held just
// where it would have been.
pub fn clears_the_past_alone(before: Series, calendar: Calendar, date: Date) -> Series {
  claim every at: Int {
    every due: Date {
      every other: Calendar {
        every day: Date {
          result.holds_as(at, due, other, day)
            == (before.holds_as(at, due, other, day)
              and not before.is_over(at, due, calendar, date))
        }
      }
    }
  } by {
    before.holds_unless_over(result, calendar, date, at, due, other, day)
  }

  var after = copy before
  after.clear_past(calendar, date)
  after
}

// On the calendar that was given, no meeting is lost or gained from the date on.
pub fn clears_nothing_from_the_date_on(
  before: Series,
  calendar: Calendar,
  date: Date,
  day: Date,
) -> Series {
  claim if day >= date {
    every at: Int {
      every due: Date {
        result.holds_as(at, due, calendar, day) == before.holds_as(at, due, calendar, day)
      }
    }
  }

  claim if day >= date { result.meets(calendar, day) == before.meets(calendar, day) } by {
    before.meets_by_meeting(calendar, day)
    result.meets_by_meeting(calendar, day)
  }

  clears_the_past_alone(before, calendar, date)
}

// Clearing again with the same or an earlier date changes no rule, record or canceled date, which
// is all that any call's answer depends on.
pub fn clears_twice(
  before: Series,
  calendar: Calendar,
  date: Date,
  earlier: Date,
) -> (Series, Series) {
  claim if earlier <= date {
    spec (once, twice) = result
    twice.parts.rules() == once.parts.rules()
      and twice.cancels_the_same(once)
      and twice.calls_off_the_same(once)
      and twice.moves_the_same(once)
  }

  var once = copy before
  once.clear_past(calendar, date)
  var twice = copy once
  twice.clear_past(calendar, earlier)
  proof if earlier <= date {
    series.ends_the_past(calendar, earlier)
    if calendar.last_working_day_before(earlier) is some(again)
        and calendar.last_working_day_before(date) is some(last) {
      once.parts.stay_cleared(before.parts, twice.parts, slot_of(last) + 1, slot_of(again) + 1)
    }
  }

  (once, twice)
}

// A meeting that's gone is held on no day, and is still gone after reinstating or putting back. So
// no number of those brings it back.
pub fn tries_to_bring_back(before: Series, date: Date, is_reinstating: Bool) -> Series {
  claim every at in 0..before.parts.rules().size {
    every due: Date {
      if before.is_gone(at, due) {
        result.is_gone(at, due) and every calendar: Calendar {
          every day: Date { not result.holds_as(at, due, calendar, day) }
        }
      }
    }
  }

  var after = copy before
  if is_reinstating { after.reinstate(date) } else { after.put_back(date) }
  after
}
