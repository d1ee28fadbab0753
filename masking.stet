// Builds the mask of the days when a series meets, a month at a time.

part of series

// Returns the series' rules if each is a stencil, and no meeting can cross a whole month.
internal inline fn Series.simple_parts(self, calendar: Calendar) -> [Part]? {
  if calendar.may_close_for_a_month { none } else { @parts.simple() }
}

// Returns the days when the series meets.
internal inline fn Series.meeting_days(self, calendar: Calendar, number: MonthNumber) -> Mask {
  claim result == @held_in(calendar, number)

  month = Month(number)
  working = calendar.working_days(month)

  // Without this, each month of a long closure would look through the rest for arriving meetings.
  if working == 0 { return 0 }

  due = @due(calendar, month, working, wanted: u32.max_value())
  var days = due.all & working
  if @flags.displaces_earlier {
    is_arriving = displace.arrives_from_after(
      calendar,
      month,
      (other, open) => @due(calendar, other, open, wanted: ~open).earlier,
    )
    prove is_arriving == @arrives_from_after(calendar, number)
    days |= displace.slide_down(due.earlier, working, is_arriving)
  }

  prove days
    == due.all & working
      | displace.slide_down(due.earlier, working, @arrives_from_after(calendar, number))
  spec so_far = days
  if @flags.displaces_later {
    is_arriving = displace.arrives_from_before(
      calendar,
      month,
      (other, open) => @due(calendar, other, open, wanted: ~open).later,
    )
    prove is_arriving == @arrives_from_before(calendar, number)
    days |= displace.slide_up(due.later, working, is_arriving)
  }

  prove days
    == so_far | displace.slide_up(due.later, working, @arrives_from_before(calendar, number))
  days & ~@canceled_days(month.number)
}

// One month's days when meetings are due, and those of them that would be displaced each way. A
// meeting is only held if its day is kept.
internal data Due { all: Mask = 0, earlier: Mask = 0, later: Mask = 0, kept: Mask }

inline fn Due.apply(edit self, role: Role, days: Mask) {
  if role.adds() { @all |= days }
  match role {
    :skipping | :working_or_earlier | :working_or_later => {}
    :displacing_earlier => @earlier |= days
    :displacing_later => @later |= days
    :exception => @kept &= ~days
    :limit => @kept &= days
  }
}

// `working` is the month's working days. Each day that has moved meetings takes a lookup, so those
// are only included on the days that are `wanted`.
inline fn Series.due(self, calendar: Calendar, month: Month, working: Mask, wanted: Mask) -> Due {
  claim if calendar.describes(month, working) {
    result.agrees(@due_in(calendar, month.number), wanted)
  }

  due = @due_by_rule(calendar, month, working)
  if @flags.has_moves { @with_moved(due, calendar, month.number, wanted) } else { due }
}

inline fn Series.due_by_rule(self, calendar: Calendar, month: Month, working: Mask) -> Due {
  claim if calendar.describes(month, working) { result == @ruled_in(calendar, month.number) }

  var due = Due { kept: ~@canceled_days(month.number) }
  if @parts is :as_entries(entries) {
    for at, entry in entries {
      invariant if calendar.describes(month, working) { due == @tally(calendar, month.number, at) }

      due.apply(entry.role, entry.due_days(calendar, month))
    }
  } else if @parts.simple() is some(parts) {
    for at, part in parts {
      invariant if calendar.describes(month, working) { due == @tally(calendar, month.number, at) }

      proof has_stencil_days(part, calendar, month.number)
      proof @parts.keeps_its_days(at, calendar, month.number)
      due.apply(part.role, part.stencil.due_days(calendar, month, working))
    }
  }

  // Either loop has gone through all of the rules.
  prove if calendar.describes(month, working) {
    due == @tally(calendar, month.number, @parts.rules().size)
  }

  Due {
    ..due,
    all: due.all & due.kept,
    earlier: due.earlier & due.kept,
    later: due.later & due.kept,
  }
}
