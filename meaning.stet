// Says when a series meets, in dates and with no masks. The package's answers are proved against
// this, and the methods that change a series say what they do to it.

part of series

// A meeting is held unless it's dropped on the day when it's due, or either of its days is
// canceled.
pub spec fn Series.meets(self, calendar: Calendar, day: Date) -> Bool {
  not @is_canceled(day) and any due: Date {
    @sends(calendar, due, day) and @allows(calendar, due) and not @is_canceled(due)
  }
}

// Says that one of the rules has a meeting that's due on one day and would be held on the other.
pub spec fn Series.sends(self, calendar: Calendar, due: Date, held: Date) -> Bool {
  any at in 0..@parts.rules().size { @rule_sends(at, calendar, due, held) }
}

// Says the same of the rule in this position. A meeting that's called off is sent nowhere.
pub spec fn Series.rule_sends(self, at: Int, calendar: Calendar, due: Date, held: Date) -> Bool {
  if not (0 <= at < @parts.rules().size) { return false }

  (role, rule) = @parts.rules()[at]
  role.adds()
    and rule.is_due(calendar, due)
    and @called_off_by(at, due) is none
    and lands(calendar, shift_of(role), due, held)
}

// Returns the date that a meeting was called off by, if it was. The meeting is given by its rule's
// position and any day that it could be due on, and no calendar comes into it.
pub spec fn Series.called_off_by(self, at: Int, meeting: Date) -> Date? {
  if not (0 <= at < @parts.rules().size) { return none }

  @parts.date_of(at, @parts.rules()[at].1.term.start(slot_of(meeting)))
}

// Says that this meeting, which is given in the same way, is held on the day.
pub spec fn Series.holds(self, at: Int, meeting: Date, calendar: Calendar, day: Date) -> Bool {
  not @is_canceled(day) and any due: Date {
    @rule_sends(at, calendar, due, day)
      and @parts.rules()[at].1.is_same_meeting(meeting, due)
      and @allows(calendar, due)
      and not @is_canceled(due)
  }
}

// Says that no exception or limit drops the meetings that are due on this day.
pub spec fn Series.allows(self, calendar: Calendar, due: Date) -> Bool {
  every (role, rule) in @parts.rules() {
    (role is not :exception or not rule.is_due(calendar, due))
      and (role is not :limit or rule.is_due(calendar, due))
  }
}

// A meeting is held on the nearest working day in its direction, which may be the day when it's
// due.
pub spec fn lands(calendar: Calendar, shift: Shift, due: Date, held: Date) -> Bool {
  calendar.is_available(held) and match shift {
    :skip => held == due
    :earlier => held <= due
      and every day: Date { not (held < day <= due and calendar.is_available(day)) }
    :later => due <= held
      and every day: Date { not (due <= day < held and calendar.is_available(day)) }
  }
}

pub spec fn Series.sends_the_same(self, other: Series) -> Bool {
  every calendar: Calendar {
    every due: Date {
      every held: Date {
        @sends(calendar, due, held) == other.sends(calendar, due, held)
      }
    }
  }
}

pub spec fn Series.cancels_the_same(self, other: Series) -> Bool {
  every day: Date { @is_canceled(day) == other.is_canceled(day) }
}

pub spec fn Series.calls_off_the_same(self, other: Series) -> Bool {
  every at: Int {
    every meeting: Date {
      @called_off_by(at, meeting) == other.called_off_by(at, meeting)
    }
  }
}

spec fn shift_of(role: Role) -> Shift {
  match role {
    :moving_earlier => :earlier
    :moving_later => :later
    :skipping | :working_or_earlier | :working_or_later | :exception | :limit => :skip
  }
}
