// Says which of a series' meetings are held on a date, one by one.

part of series

// One meeting, as a day's list gives it.
pub data Meeting {
  // Rules count from 1 in the order that they were added, without the exceptions and limits.
  rule: Int,

  // The date when it's due by its rule. If it's moved, this is its original date.
  due: Date,

  // The date that it was last moved to.
  moved_to: Date? = none,
}

// A meeting whose rule is given by its position among all of the parts.
data Held { at: Size, due: Date, moved_to: Date? }

// Lists the meetings that are held on the date, by their due dates and then by their rules.
internal fn Series.meetings_on(self, calendar: Calendar, date: Date) -> List<Meeting> {
  var meetings = @held_on(calendar, date)
    .map(held => Meeting { rule: @parts.number(held.at), due: held.due, moved_to: held.moved_to })
  meetings.sort_by(meeting => (meeting.due, meeting.rule))
  meetings
}

fn Series.held_on(self, calendar: Calendar, date: Date) -> List<Held> {
  var found = List<Held>()
  if not calendar.is_available(date) or @cancels(date) { return found }

  for slot in @days_due_in(calendar, calendar.surroundings(slot_of(date))) {
    day = scan.date_of(slot)

    // A moved meeting may be due on a day when an exception drops all the others.
    is_kept = not @has_moves or @keeps(calendar, day, was_working: false)
    for at in 0..@parts.size() {
      if not @parts.role(at).can_send(slot, slot_of(date)) { continue }

      if is_kept and @parts.is_due(at, calendar, day) {
        found.push(Held { at, due: day, moved_to: none })
      }

      if @has_moves { @list_moved(edit found, at, calendar, day) }
    }
  }

  found
}

// Adds the meetings of the rule in this position that have been moved to the day.
fn Series.list_moved(self, edit found: List<Held>, at: Size, calendar: Calendar, day: Date) {
  entry = @parts.entries().get(at) else return
  moves = entry.moves else return
  meetings = moves.meetings_on(slot_of(day)) else return
  for meeting in meetings {
    if @live_move(entry, calendar, meeting) is some(move) {
      found.push(Held { at, due: move.original, moved_to: move.to })
    }
  }
}

// Lists the days in the window when a meeting is due, and hasn't been dropped.
fn Series.days_due_in(self, calendar: Calendar, window: Window) -> List<Slot> {
  claim every slot: Slot {
    result.has(slot) == (window.has(slot) and @has_due(calendar, slot))
  }

  var found = List<Slot>()
  for number in window.first / 32..window.last / 32 + 1 {
    month = Month(number)
    days = @due(calendar, month, calendar.working_days(month), window.mask(number)).all
    for bit in 0..32 {
      invariant @lists_days_due(calendar, found, window, 32 * number + bit)

      slot = 32 * number + bit
      if masks.has(days, bit) and window.first <= slot <= window.last { found.push(slot) }
    }
  }

  found
}
