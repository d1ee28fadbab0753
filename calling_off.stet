// Calls off single meetings, and reinstates them.

part of series

// Calls off the meetings that are held on this date, and says whether there were any. They then
// aren't held on any date, with any calendar. The date stays free for other meetings.
pub fn Series.call_off(edit self, calendar: Calendar, date: Date) -> Bool {
  claim result == (old self).meets(calendar, date)
  claim result or identical(self, old self)
  claim every at: Int {
    every meeting: Date {
      @absence_of(at, meeting)
        == if (old self).holds(at, meeting, calendar, date) {
          :called_off(date)
        } else {
          (old self).absence_of(at, meeting)
        }
    }
  }

  claim @parts.rules() == (old @parts).rules() and @cancels_the_same(old self)
  claim @moves_the_same(old self)

  // The mask is the quicker way to find that there's nothing.
  proof @meets_as_meant(calendar, date)
  if not masks.has(@meeting_days(calendar, months.month_of(date)), date.day - 1) { return false }

  meetings = @held_on(calendar, date)
  proof @lists_what_it_holds(calendar, date, meetings)
  for done, held in meetings {
    invariant are_called_off(old @parts, @parts, meetings[..done], date)

    @parts.call_off(held.at, held.due, date)
  }

  true
}

// Brings back every meeting that `call_off` dropped when it was given this date.
pub fn Series.reinstate(edit self, date: Date) {
  claim every at: Int {
    every meeting: Date {
      spec before = (old self).absence_of(at, meeting)
      @absence_of(at, meeting) == if before == :called_off(date) { none } else { before }
    }
  }

  claim @parts.rules() == (old @parts).rules() and @cancels_the_same(old self)
  claim @moves_the_same(old self)

  @parts.reinstate(date)
}
