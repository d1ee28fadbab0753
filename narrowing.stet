// Narrows a search to the months that a series could meet in.

part of series

// Returns the first and last months when a meeting can be due. With no rules, there are no months
// between them.
inline fn Series.due_months(self) -> (MonthNumber, MonthNumber) {
  claim @is_due_between(result.0, result.1, @parts.rules().size)
  claim every entry in @parts.entries() { is_moved_between(entry, result.0, result.1) }

  var first: MonthNumber = months.last_month, last: MonthNumber = 0
  spec var done = 0
  @parts.each_outline((role, outline) => {
    // The rules that are done lie between the two months.
    invariant 0 <= done <= @parts.rules().size and @is_due_between(first, last, done)

    spec done += 1
    if role.adds() {
      (first, last) = (min(first, outline.first_month()), max(last, outline.last_month()))
    }
  })

  for entry in @parts.entries() {
    if entry.moves?.new_span() is some((start, end)) {
      (first, last) = (min(first, start), max(last, end))
    }
  }

  (first, last)
}

// Cuts a window down to the months that a meeting could be held in, so that a search jumps over the
// time before the series starts and after it ends, and the months that a rota doesn't cover. A
// displaced meeting may lie outside the months when it can be due, but no farther off than the
// nearest month that has a working day.
internal inline fn Series.narrow(self, calendar: Calendar, window: Window) -> Window {
  claim window.first <= result.first and result.last <= window.last
  claim every slot: Slot {
    if window.has(slot) and @meets_in(calendar, slot) { result.has(slot) }
  }

  var (first, last) = @due_months()

  // The look for a working day starts and ends among the months that could have one.
  covered = calendar.covered(window)
  (first, last) = (min(first, calendar.last_covered), max(last, calendar.first_covered))
  spec (first_due, last_due) = (first, last)
  while covered.starts_before(first) {
    first -= 1
    if not @flags.displaces_earlier or calendar.working_days(Month(first)) != 0 { break }
  }

  while covered.ends_after(last) {
    last += 1
    if not @flags.displaces_later or calendar.working_days(Month(last)) != 0 { break }
  }

  prove every slot: Slot {
    if covered.has(slot) and @meets_in(calendar, slot) { first <= slot / 32 <= last }
  } by {
    @stays_near(calendar, first_due, last_due, slot)
  }

  covered.within(first, last)
}
