// Proves that calling off drops the date's meetings, and no others.

part of series

// Says that these are the parts once the listed meetings have been called off by the date.
spec fn are_called_off(before: Parts, after: Parts, listed: [Held], date: Date) -> Bool {
  after.rules() == before.rules() and after.moves_the_same(before) and every at: Int {
    every meeting: Slot {
      spec earlier = before.absence_of(at, meeting)
      after.absence_of(at, meeting)
        == if has_meeting(before, listed, at, meeting) {
          earlier else :called_off(date)
        } else {
          earlier
        }
    }
  }
}

// `after` is this series once the date has been called off.
internal proof fn Series.loses_only_the_date(
  self,
  after: Series,
  calendar: Calendar,
  date: Date,
  day: Date,
) {
  require after.parts.rules() == @parts.rules(),
    after.cancels_the_same(self),
    after.moves_the_same(self)
  require every at: Int {
    every meeting: Date {
      after.absence_of(at, meeting)
        == if @holds(at, meeting, calendar, date) {
          :called_off(date)
        } else {
          @absence_of(at, meeting)
        }
    }
  }

  claim if every (_, rule) in @parts.rules() { rule.has_one_day_per_meeting(calendar) } {
    after.meets(calendar, day) == (day != date and @meets(calendar, day))
  }

  if every (_, rule) in @parts.rules() { rule.has_one_day_per_meeting(calendar) } {
    @meets_by_meeting(calendar, day)
    after.meets_by_meeting(calendar, day)
    prove every at in 0..@parts.rules().size {
      every due: Date {
        after.holds_as(at, due, calendar, day)
          == (day != date and @holds_as(at, due, calendar, day))
      }
    } by {
      if @holds_as(at, due, calendar, day) { @holds_once(at, calendar, due, day, date) }
      if not @holds(at, due, calendar, date) { @holds_as_before(after, at, due, calendar, day) }
    }
  }
}

proof fn Series.holds_once(self, at: Int, calendar: Calendar, due: Date, day: Date, date: Date) {
  require 0 <= at < @parts.rules().size, @parts.rules()[at].1.has_one_day_per_meeting(calendar)
  require @holds_as(at, due, calendar, day)
  claim @holds(at, due, calendar, date) == (day == date)
}
