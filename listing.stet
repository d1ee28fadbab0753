// Says which of a series' meetings are held on a date, one by one.

part of series

// One meeting, as a day's list gives it.
pub data Meeting {
  // Rules count from 1 in the order that they were added, without the exceptions and limits.
  rule: Int,

  // The date when it's due by its rule.
  due: Date,
}

// A meeting whose rule is given by its position among all of the parts.
data Held { at: Size, due: Date }

// Lists the meetings that are held on the date, by their due dates and then by their rules.
internal fn Series.meetings_on(self, calendar: Calendar, date: Date) -> List<Meeting> {
  var meetings =
    @held_on(calendar, date).map(held => Meeting { rule: @parts.number(held.at), due: held.due })
  meetings.sort_by(meeting => (meeting.due, meeting.rule))
  meetings
}

fn Series.held_on(self, calendar: Calendar, date: Date) -> List<Held> {
  var found = List<Held>()
  if not masks.has(@meeting_days(calendar, months.month_of(date)), date.day - 1) { return found }

  for slot in @days_due_in(calendar, calendar.surroundings(slot_of(date))) {
    due = scan.date_of(slot)
    for at in 0..@parts.size() {
      if @parts.role(at).can_send(slot, slot_of(date)) and @parts.is_due(at, calendar, due) {
        found.push(Held { at, due })
      }
    }
  }

  found
}

// Lists the days in the window when a meeting is due, and hasn't been dropped.
fn Series.days_due_in(self, calendar: Calendar, window: Window) -> List<Slot> {
  claim every slot: Slot {
    result.has(slot) == (window.has(slot) and @has_due(calendar, slot))
  }

  var found = List<Slot>()
  for number in window.first / 32..window.last / 32 + 1 {
    month = Month(number)
    days = @due(calendar, month, calendar.working_days(month)).all
    for bit in 0..32 {
      invariant @lists_days_due(calendar, found, window, 32 * number + bit)

      slot = 32 * number + bit
      if masks.has(days, bit) and window.first <= slot <= window.last { found.push(slot) }
    }
  }

  found
}
