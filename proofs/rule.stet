part of rule

// The days when a rule's meetings are due.
internal spec fn Rule.days(self, calendar: Calendar, month: MonthNumber) -> Mask {
  opaque

  claim result & ~@stencil.candidates(calendar, month) == 0
    and result & ~@stencil.running(month) == 0

  if @is_simple() { return @stencil.days(calendar, month) }

  days = match @position {
    some(position) => position.picked(month, other => @matching_days(calendar, other))
    none => @matching_days(calendar, Month(month))
  }

  days & @stencil.running(month)
}
