// Clears out the meetings that are over, and what the series knew of them.

part of series

// Drops the meetings that are due in the past, which runs up to and including the last working day
// before the date. A moved meeting goes by its new date. They're then gone with any calendar, and
// nothing brings them back.
pub fn Series.clear_past(edit self, calendar: Calendar, date: Date) {
  claim is_past(calendar, date, months.first_date) or identical(self, old self)
  claim @starts_after_the_past(old self, calendar, date) and @cancels_the_same(old self)
  claim @keeps_records_after_the_past(old self, calendar, date)
  claim if calendar.last_working_day_before(date) is some(last) {
    @parts.are_cleared(old @parts, slot_of(last) + 1)
  }

  proof ends_the_past(calendar, date)
  last = calendar.last_working_day_before(date) else return
  @parts.clear_before(slot_of(last) + 1)

  // A move that's gone no longer slows the series.
  var flags = Flags()
  for at in 0..@parts.size() {
    invariant every done in 0..at { is_flagged_in(@parts, done, flags) }

    has_moves = @parts.entries().get(at) is some(entry) and entry.moves is not none
    flags.set_for(@parts.role(at), has_moves)
  }

  @flags = flags
  proof @is_cleared_as_meant(old self, calendar, date, slot_of(last) + 1)
}
