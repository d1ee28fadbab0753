// Clears out the meetings that are over, and what the series knew of them.

part of series

// Drops the meetings that are due in the past, which runs up to and including the last working day
// before the date. A moved meeting goes by its new date. They're then gone with any calendar, and
// nothing brings them back.
pub fn Series.clear_past(edit self, calendar: Calendar, date: Date) {
  last = calendar.last_working_day_before(date) else return
  @parts.clear_before(last + 1)
}
