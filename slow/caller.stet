// Makes every call that the package offers, and rests claims of its own on the package's. So its
// release has to prove those again. importers.sh releases it from a project of its own.

must not panic

import meetmask { Calendar, Mask, Meeting, Pattern, Rule, Schedule, Series }
import time { Date }

const today = Date { year: 2027, month: 1, day: 7 }

fn first_due(pattern: Pattern, calendar: Calendar) -> Mask? {
  claim (result is not none) == pattern.is_valid()
  claim if result is some(days) {
    (days & 1 == 1) == pattern.names(calendar, Date { year: 2027, month: 1, day: 1 })
  }

  rule = Rule.compile(pattern) catch _ { return none }
  rule.mask(calendar, today.year_month())
}

// Says whether any search finds a meeting.
fn is_busy(series: Series, calendar: Calendar) -> Bool {
  claim result == any day: Date { series.meets(calendar, day) }

  schedule = Schedule(series, calendar)
  schedule.next(today) is :found(_)
    or schedule.previous(today) is :found(_)
    or schedule.on_or_after(today) is :found(_)
    or schedule.on_or_before(today) is :found(_)
}

fn clash(one: Schedule, other: Schedule) -> Date? {
  claim if result is some(day) { one.meets_on(day) and other.meets_on(day) }

  if one.first_clash(other, today) is :found(day) { day } else { none }
}

// Calls off the day's meeting and brings it back, and says whether there was one.
fn reconsider(edit series: Series, calendar: Calendar) -> Bool {
  claim result == (old series).meets(calendar, today)
  claim series.called_off_by(0, today) != today

  was_held = series.call_off(calendar, today)
  series.reinstate(today)
  was_held
}

// Moves the day's meetings to the same day and puts them back, and says whether they were listed.
fn pin(edit series: Series, calendar: Calendar) -> Bool {
  claim if result { (old series).meets(calendar, today) }
  claim series.move_of(0, today)?.to != today

  is_moved = series.move(calendar, today, today) is :moved
  listed = Schedule(series, calendar).meetings_on(today)
  series.put_back(today)
  is_moved and listed == [Meeting { rule: 1, due: today, moved_to: today }]
}

// Clears the past, and says whether the series still meets on the day.
fn look_ahead(edit series: Series, calendar: Calendar) -> Bool {
  claim series.starts_after_the_past(old series, calendar, today)
  claim series.keeps_records_after_the_past(old series, calendar, today)

  series.clear_past(calendar, today)
  Schedule(series, calendar).meets_on(today)
}

fn main() -> u8 {
  var calendar = Calendar()
  calendar.mark_unavailable(today)
  calendar.mark_available(today)

  daily = Rule.compile(Pattern {}) catch _ { return 1 }
  mondays = Rule.compile(Pattern { weekdays: [:monday] }) catch _ { return 1 }
  var series = Series()
  series.add(daily, :skip)
  series.limit_to(daily)
  series.except(mondays)
  series.cancel(today)
  series.restore(today)
  if not reconsider(edit series, calendar) or not pin(edit series, calendar) { return 1 }
  if not look_ahead(edit series, calendar) { return 1 }

  schedule = Schedule(series, calendar)
  is_right = calendar.is_available(today)
    and schedule.meets_on(today)
    and schedule.mask(today.year_month()) & ~calendar.mask(today.year_month()) == 0
    and first_due(Pattern { days: [1] }, calendar) == 1
    and is_busy(series, calendar)
    and clash(schedule, schedule) == today
  if is_right { 0 } else { 1 }
}
