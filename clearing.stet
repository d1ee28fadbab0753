// Clears out the meetings that are over, and what the series knew of them.

part of series

// Drops the meetings that are due in the past, which runs up to and including the last working day
// before the date. A moved meeting goes by its new date. They're then gone with any calendar, and
// nothing brings them back.
pub fn Series.clear_past(edit self, calendar: Calendar, date: Date) {
  claim is_past(calendar, date, months.first_date) or identical(self, old self)
  claim @starts_after_the_past(old self, calendar, date) and @cancels_the_same(old self)
  claim @keeps_records_after_the_past(old self, calendar, date)
  claim if calendar.last_working_day_before(date) is some(last) {
    @parts.are_cleared(old @parts, slot_of(last) + 1)
  }

  proof ends_the_past(calendar, date)
  last = calendar.last_working_day_before(date) else return
  @parts.clear_before(slot_of(last) + 1)

  // A move that's gone no longer slows the series.
  var has_moves = false, displaces_earlier = false, displaces_later = false
  for at in 0..@parts.size() {
    invariant every done in 0..at {
      is_flagged_in(@parts, done, has_moves, displaces_earlier, displaces_later)
    }

    role = @parts.role(at)
    is_moved = @parts.entries().get(at) is some(entry) and entry.moves is not none
    has_moves |= is_moved
    displaces_earlier |= role is :displacing_earlier or (is_moved and role.goes_earlier())
    displaces_later |= role is :displacing_later or (is_moved and role.goes_later())
  }

  (@has_moves, @displaces_earlier, @displaces_later) =
    (has_moves, displaces_earlier, displaces_later)
  proof @is_cleared_as_meant(old self, calendar, date, slot_of(last) + 1)
}
