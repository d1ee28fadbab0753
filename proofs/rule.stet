// Describes a rule's days in terms of masks, for the proofs.

part of rule

// The days when a rule's meetings are due.
internal spec fn Rule.days(self, calendar: Calendar, month: MonthNumber) -> Mask {
  opaque

  claim result & ~@stencil.candidates(calendar, month) == 0
    and result & ~@stencil.running(month) == 0

  if @is_simple() { return @stencil.days(calendar, month) }

  days = match @position {
    some(position) => position.picked(month, other => @matching_days(calendar, other))
    none => @matching_days(calendar, Month(month))
  }

  days & @stencil.running(month)
}

// The same, if the month had these working days.
spec fn Rule.days_with(self, calendar: Calendar, month: MonthNumber, working: Mask) -> Mask {
  if @is_simple() { return @stencil.days_with(calendar, month, working) }

  days = match @position {
    some(position) =>
      position.picked(month, other => @matching_with(calendar, month, working, other))
    none => @matching_with(calendar, month, working, Month(month))
  }

  days & @stencil.running(month)
}

// A rule with no cycle is due on the same days wherever its stencil finds the same for a year
// around.
internal proof fn Rule.repeats(self, calendar: Calendar, month: MonthNumber, gap: Int) {
  require not @has_cycle(), gap % 12 == 0
  require 11 <= month <= months.last_month - 11, 11 <= month + gap <= months.last_month - 11
  require @stencil.running(month) == @stencil.running(month + gap)
  require every near in month - 11..month + 12 {
    @stencil.candidates(calendar, near) == @stencil.candidates(calendar, near + gap)
  }

  require not @stencil.stands_in(calendar, month, 1),
    not @stencil.stands_in(calendar, month + gap, 1)
  claim @days(calendar, month) == @days(calendar, month + gap)

  prove every near in month - 11..month + 12 {
    @matching_days(calendar, Month(near)) == @matching_days(calendar, Month(near + gap))
  } by {
    @matches_its_stencil(calendar, near)
  }

  if @position is some(position) {
    position.repeats(month, gap, other => @matching_days(calendar, other))
  }
}

proof fn Rule.matches_its_stencil(self, calendar: Calendar, month: MonthNumber) {
  require not @has_cycle()
  claim @matching_days(calendar, Month(month))
    == if @stencil.is_in(month) { @stencil.candidates(calendar, month) } else { 0 }

  masks.is_unchanged_by(@stencil.candidates(calendar, month), Month(month).all_days())
}
