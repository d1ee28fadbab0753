// Proves that a day's list has the meetings that meaning.stet says are held then.

part of series

// The day when the meeting is due now.
spec fn Held.day(self) -> Date { @moved_to else @due }

// Says that this belongs in the date's list.
spec fn Series.lists(self, calendar: Calendar, date: Date, held: Held) -> Bool {
  @holds_as(held.at, held.due, calendar, date)
    and held.role == @parts.rules()[held.at].0
    and held.moved_to == @move_of(held.at, held.due)?.to
}

// Says that `list_due` would take it, if it were given the meeting's day.
spec fn Series.picks(self, calendar: Calendar, date: Date, held: Held) -> Bool {
  held.at < @parts.rules().size
    and held.role == @parts.rules()[held.at].0
    and held.role.can_send(slot_of(held.day()), slot_of(date))
    and if held.moved_to is none {
      masks.has(@parts.days(held.at, calendar, months.month_of(held.due)), held.due.day - 1)
        and (not @flags.has_moves or @allows(calendar, held.due))
    } else {
      @picks_moved(calendar, held)
    }
}

spec fn Series.picks_moved(self, calendar: Calendar, held: Held) -> Bool {
  move = @move_of(held.at, held.due) else return false
  held.role == @parts.rules()[held.at].0
    and move.original == held.due
    and move.to == held.moved_to
    and @absence_of(held.at, held.due) is none
    and @allows_moved(calendar, move)
}

// Of the days around a date when meetings are due, just the meetings that it holds are picked.
proof fn Series.picks_what_it_lists(self, calendar: Calendar, date: Date, held: Held) {
  require calendar.is_available(date), not @is_canceled(date)

  (from, to) = (slot_of(held.day()), slot_of(date))

  claim @lists(calendar, date, held)
    == (@picks(calendar, date, held)
      and calendar.covers_month(from / 32)
      and calendar.is_closed(from, to - 1)
      and calendar.is_closed(to + 1, from)
      and @has_due(calendar, from))

  prove from / 32 == months.month_of(held.day()) and from % 32 == held.day().day - 1
  if held.at < @parts.rules().size {
    @leaves_as_meant(held.at, calendar, held.due)
    @due_as_meant(calendar, held.day())
    lands_by_slot(calendar, held.day(), date)
    if @picks_moved(calendar, held) and not @is_canceled(held.day()) {
      @is_brought(held.at, held.due, calendar)
    }
  }
}

// Says that the list has this meeting of the rule in this position.
spec fn has_meeting(parts: Parts, listed: [Held], at: Int, meeting: Slot) -> Bool {
  0 <= at < parts.rules().size
    and any held in listed { held.at == at and parts.meeting_on(at, held.due) == meeting }
}

proof fn Series.lists_what_it_holds(self, calendar: Calendar, date: Date, listed: [Held]) {
  require every held: Held { listed.count_of(held) == Int(@lists(calendar, date, held)) }
  claim every held in listed {
    @lists(calendar, date, held)
      and held.at < @parts.rules().size
      and held.role.adds()
      and held.role == @parts.rules()[held.at].0
  }

  claim every at in 0..@parts.rules().size {
    every due: Date {
      if @holds_as(at, due, calendar, date) {
        any held in listed { held.at == at and held.due == due }
      }
    }
  }

  claim listed.is_empty() != @meets(calendar, date)
  claim every at in 0..@parts.rules().size {
    every meeting: Date {
      has_meeting(@parts, listed, at, @parts.meeting_on(at, meeting))
        == @holds(at, meeting, calendar, date)
    }
  }

  prove every at in 0..@parts.rules().size {
    every due: Date {
      if @holds_as(at, due, calendar, date) {
        any held in listed { held.at == at and held.due == due }
      }
    }
  } by {
    prove listed.has(Held { at, role: @parts.rules()[at].0, due, moved_to: @move_of(at, due)?.to })
  }
}

proof fn Series.numbers_each_once(
  self,
  calendar: Calendar,
  date: Date,
  all: [Held],
  meetings: [Meeting],
) {
  require every held: Held { all.count_of(held) == Int(@lists(calendar, date, held)) }
  require meetings.size == all.size,
    every i in 0..all.size {
      all[i].at < @parts.rules().size
        and meetings[i].rule == @parts.count_adding(all[i].at + 1)
        and meetings[i].due == all[i].due
        and meetings[i].moved_to == all[i].moved_to
    }

  claim @has_list(calendar, date, meetings)
  claim every j in 0..meetings.size {
    every i in 0..j {
      meetings[i].due != meetings[j].due or meetings[i].rule != meetings[j].rule
    }
  } by {
    if all[i] == all[j] { count_of_repeated(all, i, j) }
    if all[i].at < all[j].at { @parts.counts_up(all[i].at + 1, all[j].at) }
    if all[j].at < all[i].at { @parts.counts_up(all[j].at + 1, all[i].at) }
  }

  @lists_what_it_holds(calendar, date, all)
  prove every i in 0..all.size {
    @holds_as(all[i].at, meetings[i].due, calendar, date) and @describes(meetings[i], all[i].at)
  }
}
