// A plain version of the package, which steps through the days and uses no masks. It calls nothing
// of the package's, so that a mistake there can't be in both.

import meetmask { Interval, Pattern, Weekday }
import time { Date }

pub data PlainCalendar { work_week: List<Weekday>, marks: Map<Date, Bool> }

pub fn PlainCalendar.is_available(self, day: Date) -> Bool {
  @marks.get(day) else @work_week.has(weekday_of(day))
}

fn weekday_of(day: Date) -> Weekday { Weekday.all[day.weekday() - 1] }

pub fn is_due(pattern: Pattern, calendar: PlainCalendar, day: Date) -> Bool {
  if pattern.starts is some(starts) and day < starts { return false }
  if pattern.ends is some(ends) and day > ends { return false }
  matches(pattern, calendar, day)
}

fn matches(pattern: Pattern, calendar: PlainCalendar, day: Date) -> Bool {
  if pattern.weekdays is some(weekdays) and not weekdays.has(weekday_of(day)) { return false }
  if pattern.months is some(months) and not months.has(day.month) { return false }
  if pattern.interval is some(interval) and not is_in_cycle(interval, day) { return false }
  if pattern.days is some(days) {
    from_end = day.day - time.days_in_month(day.year, day.month) - 1
    if not days.has(day.day) and not days.has(from_end) { return false }
  }

  not pattern.working_days_only or calendar.is_available(day)
}

fn is_in_cycle(interval: Interval, day: Date) -> Bool {
  match interval {
    :days(count, anchor) => time.days_between(anchor, day) % count == 0
    :weeks(count, anchor) => time.days_between(anchor, day).floor_div(7) % count == 0
    :months(count, anchor) => anchor.months_until(day.year_month()) % count == 0
  }
}
