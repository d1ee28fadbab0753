// Describes a rule's days in terms of masks, for the proofs.

part of rule

// The month's days that `nth` would count.
spec fn Rule.matching_days(self, calendar: Calendar, month: Month) -> Mask {
  @matching_given(month, other => calendar.working_days(other))
}

// The same, if the `changed` month had these working days.
spec fn Rule.matching_with(
  self,
  calendar: Calendar,
  changed: MonthNumber,
  working: Mask,
  month: Month,
) -> Mask {
  @matching_given(month, other => if other.number == changed {
    working
  } else {
    calendar.working_days(other)
  })
}

// The days when a rule's meetings are due.
internal spec fn Rule.days(self, calendar: Calendar, month: MonthNumber) -> Mask {
  opaque

  claim result & ~@stencil.candidates(calendar, month) == 0
    and result & ~@stencil.running(month) == 0

  if @is_simple() { return @stencil.days(calendar, month) }

  days = match @position {
    some(position) => position.picked(month, other => @matching_days(calendar, other))
    none => @matching_days(calendar, Month(month))
  }

  days & @stencil.running(month)
}

// The same, if the month had these working days.
spec fn Rule.days_with(self, calendar: Calendar, month: MonthNumber, working: Mask) -> Mask {
  if @is_simple() { return @stencil.days_with(calendar, month, working) }

  days = match @position {
    some(position) =>
      position.picked(month, other => @matching_with(calendar, month, working, other))
    none => @matching_with(calendar, month, working, Month(month))
  }

  days & @stencil.running(month)
}

// Says that closing the day doesn't make the rule name it, or change whether it does as a limit.
internal spec fn Rule.outlasts_closing(self, before: Calendar, after: Calendar, day: Date) -> Bool {
  (@is_due(before, day) or not @is_due(after, day))
    and @would_be_due(after, day) == @would_be_due(before, day)
}

internal proof fn Rule.is_asked_as_before(self, before: Calendar, after: Calendar, day: Date) {
  (month, bit) = (months.month_of(day), day.day - 1)
  (open, closed) = (before.working_days(Month(month)), after.working_days(Month(month)))

  require before.differs_only_in(after, month), closed == masks.with_bit(open, bit, false)

  claim @outlasts_closing(before, after, day)

  reopened = masks.with_bit(open, bit, true)
  prove masks.with_bit(closed, bit, true) == reopened
  @has_days_with(before, month, open)
  @has_the_same_days_with(before, after, month, reopened, reopened)
  if @stencil.scope is :any_day { @has_the_same_days_with(before, after, month, open, closed) }
}

internal proof fn Rule.would_still_be_due(self, calendar: Calendar, day: Date) {
  claim if @is_due(calendar, day) { @would_be_due(calendar, day) }

  month = months.month_of(day)
  working = calendar.working_days(Month(month))
  opened = masks.with_bit(working, day.day - 1, true)
  prove not masks.has(working, day.day - 1) or opened == working
  @has_days_with(calendar, month, working)
  if @stencil.scope is :any_day {
    @has_the_same_days_with(calendar, calendar, month, working, opened)
  }
}

internal proof fn Rule.is_due_once_opened(self, before: Calendar, after: Calendar, day: Date) {
  month = months.month_of(day)
  opened = masks.with_bit(before.working_days(Month(month)), day.day - 1, true)

  require before.differs_only_in(after, month), after.working_days(Month(month)) == opened

  claim @would_be_due(before, day) == @is_due(after, day)

  @has_the_same_days_with(before, after, month, opened, opened)
  @has_days_with(after, month, opened)
}

// With a calendar's own working days, `days_with` is just `days`.
proof fn Rule.has_days_with(self, calendar: Calendar, month: MonthNumber, working: Mask) {
  require working == calendar.working_days(Month(month))
  claim @days_with(calendar, month, working) == @days(calendar, month)

  if @position is some(position) {
    position.picks_alike(
      month,
      near => @matching_with(calendar, month, working, near),
      near => @matching_days(calendar, near),
    )
  }
}

proof fn Rule.has_the_same_days_with(
  self,
  one: Calendar,
  other: Calendar,
  month: MonthNumber,
  working: Mask,
  other_working: Mask,
) {
  require one.differs_only_in(other, month), working == other_working or @stencil.scope is :any_day
  claim @days_with(one, month, working) == @days_with(other, month, other_working)

  @stencil.stands_in_alike(one, other, month, 1)
  if @position is some(position) {
    position.picks_alike(
      month,
      near => @matching_with(one, month, working, near),
      near => @matching_with(other, month, other_working, near),
    )
  }
}

// A rule with no cycle is due on the same days wherever its stencil finds the same for a year
// around.
internal proof fn Rule.repeats(self, calendar: Calendar, month: MonthNumber, gap: Int) {
  require not @has_cycle(), gap % 12 == 0
  require 11 <= month <= months.last_month - 11, 11 <= month + gap <= months.last_month - 11
  require @stencil.running(month) == @stencil.running(month + gap)
  require every near in month - 11..month + 12 {
    @stencil.candidates(calendar, near) == @stencil.candidates(calendar, near + gap)
  }

  require not @stencil.stands_in(calendar, month, 1),
    not @stencil.stands_in(calendar, month + gap, 1)
  claim @days(calendar, month) == @days(calendar, month + gap)

  prove every near in month - 11..month + 12 {
    @matching_days(calendar, Month(near)) == @matching_days(calendar, Month(near + gap))
  } by {
    @matches_its_stencil(calendar, near)
  }

  if @position is some(position) {
    position.repeats(month, gap, other => @matching_days(calendar, other))
  }
}

proof fn Rule.matches_its_stencil(self, calendar: Calendar, month: MonthNumber) {
  require not @has_cycle()
  claim @matching_days(calendar, Month(month))
    == if @stencil.is_in(month) { @stencil.candidates(calendar, month) } else { 0 }

  masks.is_unchanged_by(@stencil.candidates(calendar, month), Month(month).all_days())
}

// Says that the meeting's term has a day that the rule might be due on.
internal spec fn Rule.could_have(self, meeting: Slot) -> Bool {
  opaque

  if @term is :day { return meeting >= @stencil.starts }

  any number: MonthNumber {
    number >= @first_month()
      and meeting / 32 <= number < meeting / 32 + 12
      and @term.start(32 * number) == meeting
      and @possible_days(Month(number)) != 0
  }
}

internal proof fn Rule.could_have_what_is_due(self, calendar: Calendar, day: Date) {
  require @is_due(calendar, day)
  claim @could_have(@term.start(slot_of(day)))

  month = months.month_of(day)
  if @stencil.scope is :any_day { @ignores_the_calendar(calendar, Calendar(), month) }
  prove masks.has(@possible_days(Month(month)), day.day - 1)
}

proof fn Rule.ignores_the_calendar(self, one: Calendar, other: Calendar, month: MonthNumber) {
  require @stencil.scope is :any_day
  claim @days(one, month) == @days(other, month)

  if @position is some(position) {
    position.picks_alike(
      month,
      near => @matching_days(one, near),
      near => @matching_days(other, near),
    )
  }
}

// A later start drops the days before it, and doesn't change how the others are counted.
internal proof fn Rule.loses_only_the_start(self, start: Slot, calendar: Calendar, day: Date) {
  later = @not_before(start)

  claim later.is_due(calendar, day) == (@is_due(calendar, day) and slot_of(day) >= start)

  later.is_due_while_running(calendar, day)
}

// The days that the rule would have, if it had no start or end.
spec fn Rule.endless_days(self, calendar: Calendar, month: MonthNumber) -> Mask {
  opaque

  if @position is some(position) {
    position.picked(month, other => @matching_days(calendar, other))
  } else if @has_cycle() {
    @matching_days(calendar, Month(month))
  } else if @stencil.is_in(month) or @stencil.stands_in(calendar, month, 1) {
    @stencil.placed(@stencil.candidates(calendar, month))
  } else {
    0
  }
}

proof fn Rule.is_due_while_running(self, calendar: Calendar, day: Date) {
  (month, bit) = (months.month_of(day), day.day - 1)

  claim @is_due(calendar, day)
    == (masks.has(@endless_days(calendar, month), bit)
      and @stencil.starts <= slot_of(day) <= @stencil.ends)

  prove @days(calendar, month) == @endless_days(calendar, month) & @stencil.running(month)
}
