// Proves that clearing drops the meetings that meaning.stet says are over, and no others.

part of series

// Says that the past is the days before this one.
internal spec fn is_past_before(calendar: Calendar, date: Date, start: Int) -> Bool {
  every day: Date { is_past(calendar, date, day) == (slot_of(day) < start) }
}

internal proof fn ends_the_past(calendar: Calendar, date: Date) {
  last = calendar.last_working_day_before(date)
  start = if last is some(day) { slot_of(day) + 1 } else { 0 }

  claim is_past_before(calendar, date, start)

  prove every day: Date { is_past(calendar, date, day) == (slot_of(day) < start) } by {
    if last is some(working) {
      scan.keeps_order(day, working)
      scan.keeps_order(working, date)
    }

    prove every working: Date {
      if day <= working < date and calendar.is_available(working) { slot_of(day) < start }
    } by {
      scan.keeps_order(day, working)
      scan.keeps_order(working, date)
      prove calendar.is_open(slot_of(working))
    }
  }
}

proof fn Series.is_cleared_as_meant(
  self,
  before: Series,
  calendar: Calendar,
  date: Date,
  start: Slot,
) {
  require @parts.are_cleared(before.parts, start), is_past_before(calendar, date, start)
  claim @starts_after_the_past(before, calendar, date)
  claim @keeps_records_after_the_past(before, calendar, date)

  prove every at in 0..@parts.rules().size {
    every other: Calendar {
      every day: Date {
        if @parts.rules()[at].0.adds() {
          @parts.rules()[at].1.is_due(other, day)
            == (before.parts.rules()[at].1.is_due(other, day) and not is_past(calendar, date, day))
        }
      }
    }
  } by {
    before.parts.rules()[at].1.loses_only_the_start(start, other, day)
  }

  prove every at in 0..@parts.rules().size {
    every other: Calendar {
      every day: Date {
        if @parts.rules()[at].1.is_due(other, day) {
          @parts.rules()[at].1.could_have(@parts.meeting_on(at, day))
        }
      }
    }
  } by {
    @parts.rules()[at].1.could_have_what_is_due(other, day)
  }
}

// `after` is this series once its past has been cleared.
internal proof fn Series.holds_unless_over(
  self,
  after: Series,
  calendar: Calendar,
  date: Date,
  at: Int,
  due: Date,
  other: Calendar,
  day: Date,
) {
  require after.starts_after_the_past(self, calendar, date), after.cancels_the_same(self)
  require after.keeps_records_after_the_past(self, calendar, date)
  claim after.holds_as(at, due, other, day)
    == (@holds_as(at, due, other, day) and not @is_over(at, due, calendar, date))

  prove after.allows(other, due) == @allows(other, due)

  if @move_of(at, due) is some(move) {
    prove after.allows_moved(other, move) == @allows_moved(other, move)
  }
}
