// Says which of a series' meetings are held on a date, one by one.

part of series

// A meeting whose rule is given by its position among all of the parts.
data Held { at: Size, role: Role, due: Date, moved_to: Date? }

// Lists the meetings that are held on the date, by their due dates and then by their rules.
internal fn Series.meetings_on(self, calendar: Calendar, date: Date) -> List<Meeting> {
  claim @has_list(calendar, date, result) and is_in_order(result)
  claim result.is_empty() != @meets(calendar, date)

  all = @held_on(calendar, date)
  var meetings = all.map(held => {
    Meeting { rule: @parts.number(held.at), due: held.due, moved_to: held.moved_to }
  })

  proof @lists_what_it_holds(calendar, date, all)
  proof @numbers_each_once(calendar, date, all, meetings)
  meetings.sort_by(meeting => (meeting.due, meeting.rule))
  meetings
}

fn Series.held_on(self, calendar: Calendar, date: Date) -> List<Held> {
  claim every held: Held { result.count_of(held) == Int(@lists(calendar, date, held)) }

  var found = List<Held>()
  if not calendar.is_available(date) or @cancels(date) { return found }

  days = @days_due_in(calendar, calendar.surroundings(slot_of(date)))
  for done, slot in days {
    invariant every held: Held {
      found.count_of(held)
        == if @picks(calendar, date, held) { days[..done].count_of(slot_of(held.day())) } else { 0 }
    }

    @list_due(edit found, calendar, scan.date_of(slot), date)
  }

  prove every held: Held { found.count_of(held) == Int(@lists(calendar, date, held)) } by {
    @picks_what_it_lists(calendar, date, held)
  }

  found
}

// Adds the meetings that are due on the day, and would be displaced toward the date.
inline fn Series.list_due(self, edit found: List<Held>, calendar: Calendar, day: Date, date: Date) {
  claim every held: Held {
    found.count_of(held)
      == (old found).count_of(held) + Int(held.day() == day and @picks(calendar, date, held))
  }

  // A moved meeting may be due on a day when an exception drops all the others.
  is_kept = not @flags.has_moves or @keeps(calendar, day)
  for at in 0..@parts.size() {
    invariant every held: Held {
      found.count_of(held)
        == (old found).count_of(held)
          + Int(held.at < at and held.day() == day and @picks(calendar, date, held))
    }

    role = @parts.role(at)
    if not role.can_send(slot_of(day), slot_of(date)) { continue }

    if is_kept and @parts.is_due(at, calendar, day) {
      found.push(Held { at, role, due: day, moved_to: none })
    }

    if @flags.has_moves { @list_moved(edit found, at, calendar, day) }
  }
}

// Says whether the exceptions and limits keep the meetings that their rules have due on the day.
fn Series.keeps(self, calendar: Calendar, day: Date) -> Bool {
  claim result == @allows(calendar, day)

  for at in 0..@parts.size() {
    invariant every (role, rule) in @parts.rules()[..at] {
      (role is not :exception or not rule.is_due(calendar, day))
        and (role is not :limit or rule.is_due(calendar, day))
    }

    proof @leaves_as_meant(at, calendar, day)
    role = @parts.role(at)
    if role is :exception and @parts.is_due(at, calendar, day) { return false }
    if role is :limit and not @parts.is_due(at, calendar, day) { return false }
  }

  true
}

// Adds the meetings of the rule in this position that have been moved to the day.
fn Series.list_moved(self, edit found: List<Held>, at: Size, calendar: Calendar, day: Date) {
  claim every held: Held {
    found.count_of(held)
      == (old found).count_of(held)
        + Int(held.at == at and held.moved_to == day and @picks_moved(calendar, held))
  }

  entry = @parts.entries().get(at) else return
  moves = entry.moves else return
  meetings = moves.meetings_on(slot_of(day)) else return
  for meeting in meetings {
    invariant every held: Held {
      found.count_of(held)
        == (old found).count_of(held) + Int(
          held.at == at
            and held.moved_to == day
            and @picks_moved(calendar, held)
            and not _rest.has(@parts.meeting_on(at, held.due))
        )
    }

    if @live_move(entry, calendar, meeting) is some(move) {
      found.push(Held { at, role: entry.role, due: move.original, moved_to: move.to })
    }
  }
}

// Lists the days in the window when a meeting is due, and hasn't been dropped.
fn Series.days_due_in(self, calendar: Calendar, window: Window) -> List<Slot> {
  claim every slot: Slot {
    result.count_of(slot) == Int(window.has(slot) and @has_due(calendar, slot))
  }

  claim every slot in result { scan.has_date(slot) } by { count_of_positive(result, slot) }

  var found = List<Slot>()
  for number in window.first / 32..window.last / 32 + 1 {
    month = Month(number)
    wanted = window.mask(number)
    days = @due(calendar, month, calendar.working_days(month), wanted).all & wanted
    prove every bit in 0..32 {
      masks.has(days, bit)
        == (window.has(32 * number + bit) and @has_due(calendar, 32 * number + bit))
    } by {
      if @has_due(calendar, 32 * number + bit) { @is_due_on_dates(calendar, 32 * number + bit) }
    }

    for bit in 0..32 {
      invariant @lists_days_due(calendar, found, window, 32 * number + bit)

      if masks.has(days, bit) { found.push(32 * number + bit) }
    }
  }

  found
}
