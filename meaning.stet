// Says when a series meets, in dates and with no masks. The package's answers are proved against
// this, and the methods that change a series say what they do to it.

part of series

// A meeting is held unless it's dropped on the day when it's due, or either of its days is
// canceled. One that's been moved has its own conditions.
pub spec fn Series.meets(self, calendar: Calendar, day: Date) -> Bool {
  (not @is_canceled(day) and any due: Date {
    @sends(calendar, due, day) and @allows(calendar, due) and not @is_canceled(due)
  })
    or any at in 0..@parts.rules().size {
      any original: Date { @holds_moved(at, original, calendar, day) }
    }
}

// Says that one of the rules has a meeting that's due on one day and would be held on the other.
pub spec fn Series.sends(self, calendar: Calendar, due: Date, held: Date) -> Bool {
  any at in 0..@parts.rules().size { @rule_sends(at, calendar, due, held) }
}

// Says the same of the rule in this position. It sends no meeting that's absent or moved.
pub spec fn Series.rule_sends(self, at: Int, calendar: Calendar, due: Date, held: Date) -> Bool {
  if not (0 <= at < @parts.rules().size) { return false }

  (role, rule) = @parts.rules()[at]
  role.adds()
    and rule.is_due(calendar, due)
    and @absence_of(at, due) is none
    and @move_of(at, due) is none
    and lands(calendar, shift_of(role), due, held)
}

// Returns a meeting's absence, if it has one. The meeting is given by its rule's position and any
// day that it could be due on, and no calendar comes into it.
pub spec fn Series.absence_of(self, at: Int, meeting: Date) -> Absence? {
  if not (0 <= at < @parts.rules().size) { return none }

  @parts.absence_of(at, @parts.rules()[at].1.term.start(slot_of(meeting)))
}

// Returns the date that it was called off by, if it was.
pub spec fn Series.called_off_by(self, at: Int, meeting: Date) -> Date? {
  if @absence_of(at, meeting) is some(:called_off(date)) { date } else { none }
}

// Returns the move of a meeting that's given in the same way, if it has one.
pub spec fn Series.move_of(self, at: Int, meeting: Date) -> Move? {
  if not (0 <= at < @parts.rules().size) { return none }

  @parts.move_of(at, @parts.rules()[at].1.term.start(slot_of(meeting)))
}

// Says that this meeting, which is given in the same way, is held on the day.
pub spec fn Series.holds(self, at: Int, meeting: Date, calendar: Calendar, day: Date) -> Bool {
  any due: Date {
    @holds_as(at, due, calendar, day) and @parts.rules()[at].1.is_same_meeting(meeting, due)
  }
}

// Says the same of a meeting that's given by its due date, or its original date if it's moved.
pub spec fn Series.holds_as(self, at: Int, due: Date, calendar: Calendar, day: Date) -> Bool {
  @holds_moved(at, due, calendar, day)
    or (@rule_sends(at, calendar, due, day)
      and @allows(calendar, due)
      and not @is_canceled(due)
      and not @is_canceled(day))
}

// A moved meeting is due on its new date, whatever its rule names on this calendar.
pub spec fn Series.holds_moved(
  self,
  at: Int,
  original: Date,
  calendar: Calendar,
  day: Date,
) -> Bool {
  move = @move_of(at, original) else return false
  move.original == original
    and @absence_of(at, original) is none
    and @allows_moved(calendar, move)
    and lands(calendar, shift_of(@parts.rules()[at].0), move.to, day)
    and not @is_canceled(move.to)
    and not @is_canceled(day)
}

// Says that the list has every meeting that's held on the day, and nothing else.
pub spec fn Series.has_list(self, calendar: Calendar, day: Date, list: [Meeting]) -> Bool {
  (every meeting in list {
    any at in 0..@parts.rules().size {
      @holds_as(at, meeting.due, calendar, day) and @describes(meeting, at)
    }
  })
    and every at in 0..@parts.rules().size {
      every due: Date {
        if @holds_as(at, due, calendar, day) {
          any meeting in list { meeting.due == due and @describes(meeting, at) }
        }
      }
    }
}

pub spec fn Series.describes(self, meeting: Meeting, at: Int) -> Bool {
  require 0 <= at < @parts.rules().size

  meeting.rule == @parts.count_adding(at + 1) and meeting.moved_to == @move_of(at, meeting.due)?.to
}

// No two are the same, since each comes strictly before the next.
pub spec fn is_in_order(list: [Meeting]) -> Bool {
  every at in 1..list.size {
    list[at - 1].due < list[at].due
      or (list[at - 1].due == list[at].due and list[at - 1].rule < list[at].rule)
  }
}

// Says that no exception or limit drops the meetings that are due on this day.
pub spec fn Series.allows(self, calendar: Calendar, due: Date) -> Bool {
  every (role, rule) in @parts.rules() {
    (role is not :exception or not rule.is_due(calendar, due))
      and (role is not :limit or rule.is_due(calendar, due))
  }
}

// Says the same of a moved meeting's original date, which a limit counts as a working day.
pub spec fn Series.allows_moved(self, calendar: Calendar, move: Move) -> Bool {
  every (role, rule) in @parts.rules() {
    (role is not :exception or not rule.is_due(calendar, move.original))
      and (role is not :limit or rule.would_be_due(calendar, move.original))
  }
}

// A meeting is held on the nearest working day in its direction, which may be the day when it's
// due. It isn't held at all while it's due in a month that the calendar doesn't cover.
pub spec fn lands(calendar: Calendar, shift: Shift, due: Date, held: Date) -> Bool {
  calendar.covers(due) and calendar.is_available(held) and match shift {
    :skip => held == due
    :earlier => held <= due
      and every day: Date { not (held < day <= due and calendar.is_available(day)) }
    :later => due <= held
      and every day: Date { not (due <= day < held and calendar.is_available(day)) }
  }
}

// The past runs up to and including the last working day before the date.
pub spec fn is_past(calendar: Calendar, date: Date, day: Date) -> Bool {
  any working: Date { day <= working < date and calendar.is_available(working) }
}

// Says that a meeting is due in that past, by its new date if it's moved. It's given as for
// `holds_as`.
pub spec fn Series.is_over(self, at: Int, due: Date, calendar: Calendar, date: Date) -> Bool {
  is_past(calendar, date, @move_of(at, due)?.to else due)
}

// Says that no calendar has this meeting, and that it has no move to put back and no date to be
// reinstated by.
pub spec fn Series.is_gone(self, at: Int, due: Date) -> Bool {
  require 0 <= at < @parts.rules().size

  @lacks(at, due) or (@move_of(at, due) is none and @absence_of(at, due) == :cleared)
}

// Says that the meeting isn't moved, and that its rule doesn't have it due with any calendar.
pub spec fn Series.lacks(self, at: Int, due: Date) -> Bool {
  require 0 <= at < @parts.rules().size

  @move_of(at, due) is none and every calendar: Calendar {
    not (@parts.rules()[at].0.adds() and @parts.rules()[at].1.is_due(calendar, due))
  }
}

// Says that this series has the other's rules in the same places, and that those which make
// meetings have lost just their days in the past.
pub spec fn Series.starts_after_the_past(
  self,
  other: Series,
  calendar: Calendar,
  date: Date,
) -> Bool {
  @parts.rules().size == other.parts.rules().size and every at in 0..@parts.rules().size {
    spec (role, rule) = @parts.rules()[at]
    spec before = other.parts.rules()[at]
    role == before.0
      and rule.term == before.1.term
      and (role.adds() or rule == before.1)
      and every any_calendar: Calendar {
        every day: Date {
          if role.adds() {
            rule.is_due(any_calendar, day)
              == (before.1.is_due(any_calendar, day) and not is_past(calendar, date, day))
          }
        }
      }
  }
}

// Says that the other's meetings that are over are gone from this series. Any other keeps its move,
// and its absence too unless the series lacks it anyway.
pub spec fn Series.keeps_records_after_the_past(
  self,
  other: Series,
  calendar: Calendar,
  date: Date,
) -> Bool {
  every at in 0..@parts.rules().size {
    every due: Date {
      if other.is_over(at, due, calendar, date) {
        @is_gone(at, due)
      } else {
        @move_of(at, due) == other.move_of(at, due)
          and (@absence_of(at, due) == other.absence_of(at, due) or @lacks(at, due))
      }
    }
  }
}

pub spec fn Series.sends_the_same(self, other: Series) -> Bool {
  every calendar: Calendar {
    every due: Date {
      every held: Date {
        @sends(calendar, due, held) == other.sends(calendar, due, held)
      }
    }
  }
}

pub spec fn Series.cancels_the_same(self, other: Series) -> Bool {
  every day: Date { @is_canceled(day) == other.is_canceled(day) }
}

// Compares all of their absences, so the meetings that are cleared out as well as those called off.
pub spec fn Series.calls_off_the_same(self, other: Series) -> Bool {
  every at: Int {
    every meeting: Date { @absence_of(at, meeting) == other.absence_of(at, meeting) }
  }
}

pub spec fn Series.moves_the_same(self, other: Series) -> Bool {
  every at: Int {
    every meeting: Date { @move_of(at, meeting) == other.move_of(at, meeting) }
  }
}

// Says that this series has the other's rules, and then one that makes meetings with this shift.
pub spec fn Series.has_one_more(self, other: Series, rule: Rule, shift: Shift) -> Bool {
  (role, _) = @parts.rules().last() else return false
  @parts.rules() == other.parts.rules() + [(role, rule)] and role.adds() and shift_of(role) == shift
}

pub spec fn shift_of(role: Role) -> Shift {
  match role {
    :displacing_earlier | :working_or_earlier => :earlier
    :displacing_later | :working_or_later => :later
    :skipping | :exception | :limit => :skip
  }
}
