// Runs the package on the most that it can be given, which is all 10,000 years of dates.

import meetmask { Calendar, Pattern, Rule, Schedule, Series, Shift }
import time { Date }

const first = Date { year: 0, month: 1, day: 1 }
const last = Date { year: 9999, month: 12, day: 31 }

fn series_of(pattern: Pattern, shift: Shift) -> Series {
  var series = Series()
  series.add(Rule.compile(pattern), shift)
  series
}

// Panics unless going forward and going backward both find exactly these meetings.
fn check(name: Str, schedule: Schedule, meetings: [Date]) {
  var search = schedule.on_or_after(first)
  for meeting in meetings {
    if search != :found(meeting) { panic("{name}: going forward missed {meeting}") }
    search = schedule.next(meeting)
  }

  if search != :nothing_as_far_as(last) { panic("{name}: going forward found too much") }

  search = schedule.on_or_before(last)
  for meeting in reverse meetings {
    if search != :found(meeting) { panic("{name}: going backward missed {meeting}") }
    search = schedule.previous(meeting)
  }

  if search != :nothing_as_far_as(first) { panic("{name}: going backward found too much") }
}

fn call_off(edit series: Series, calendar: Calendar, date: Date) {
  if not series.call_off(calendar, date) { panic("there was no meeting to call off on {date}") }
}

fn move(edit series: Series, calendar: Calendar, from: Date, to: Date) {
  if series.move(calendar, from, to) != :moved { panic("couldn't move {from} to {to}") }
}

fn check_list(name: Str, schedule: Schedule, day: Date, due: [Date]) {
  if schedule.meetings_on(day).map(meeting => meeting.due) != due {
    panic("{name}: {day} lists the wrong meetings")
  }
}

// Every meeting is moved to the day before, and then all of them onto one date.
fn check_moves(dates: [Date], open: Calendar, closed: Calendar) {
  var daily = series_of(Pattern {}, :later)
  for at in 1..dates.size { move(edit daily, open, dates[at], dates[at - 1]) }
  for month in first.year_month().through(last.year_month()) {
    expected = if month == last.year_month() { open.mask(month) >> 1 } else { open.mask(month) }
    if Schedule(daily, open).mask(month) != expected { panic("each moved: {month} is wrong") }
  }

  check_list("moved and displaced", Schedule(daily, closed), last, dates[2..])

  for date in dates[..dates.size - 1] { move(edit daily, open, date, last) }
  check("piled up", Schedule(daily, open), [last])
  move(edit daily, open, last, first)
  check_list("moved together", Schedule(daily, open), first, dates)
  daily.put_back(first)
  check("put back", Schedule(daily, open), dates)
}

// The later half's meetings are moved into the earlier half, whose own are moved to the last date
// and called off. So clearing the earlier half has to keep a record of every meeting.
fn check_clearing(dates: [Date], open: Calendar) {
  half = dates.size / 2
  var daily = series_of(Pattern {}, :later)
  for date in dates[half..] { move(edit daily, open, date, first) }
  for date in dates[1..half] { move(edit daily, open, date, last) }
  call_off(edit daily, open, last)
  daily.clear_past(open, dates[half])
  daily.put_back(first)
  check("half cleared", Schedule(daily, open), [])
  daily.reinstate(last)
  check_list("half cleared and reinstated", Schedule(daily, open), last, dates[1..half])

  daily.put_back(last)
  daily.clear_past(open, last)
  check("all cleared", Schedule(daily, open), [])
}

// A rota is filled in with one day a month, through all the dates. That day has just its own
// month's meetings, however many months are still to come.
fn check_rota() {
  daily = series_of(Pattern {}, :earlier)
  var rota = Calendar([]), filled_in = List<Date>()
  for month in first.year_month().through(last.year_month()) {
    day = month.first_day()
    rota.mark_available(day)
    filled_in.push(day)
    check_list("filling in", Schedule(daily, rota), day, day.through(month.last_day()))
  }

  check("filled in", Schedule(daily, rota), filled_in)
}

fn main() {
  dates = first.through(last)
  check("every day", Schedule(series_of(Pattern {}, :skip), Calendar(meetmask.Weekday.all)), dates)

  fridays = series_of(Pattern { weekdays: [:friday], interval: :weeks(2, first) }, :skip)
  check(
    "alternate Fridays",
    Schedule(fridays, Calendar()),
    dates.filter(date => date.weekday() == 5 and time.days_between(first, date) % 14 < 7),
  )

  // Every date but the two ends is marked, from the last to the first, which is the worst order.
  var closed = Calendar(meetmask.Weekday.all)
  for date in reverse dates[1..dates.size - 1] { closed.mark_unavailable(date) }
  second = Pattern { starts: dates[1], ends: dates[1] }
  second_last = Pattern { starts: dates[dates.size - 2], ends: dates[dates.size - 2] }
  check("displaced to the end", Schedule(series_of(second, :later), closed), [last])
  check("displaced to the start", Schedule(series_of(second_last, :earlier), closed), [first])
  check("never due", Schedule(series_of(Pattern { months: [2], days: [30] }, :later), closed), [])

  // Every meeting but the first is called off, one at a time and then all at once.
  open = Calendar(meetmask.Weekday.all)
  var daily = series_of(Pattern {}, :later)
  for date in reverse dates[1..] { call_off(edit daily, open, date) }
  check("each called off", Schedule(daily, open), [first])
  for date in dates { daily.reinstate(date) }
  check("each reinstated", Schedule(daily, open), dates)

  call_off(edit daily, closed, last)
  check("merged and called off", Schedule(daily, open), [first])
  daily.reinstate(last)
  check("merged and reinstated", Schedule(daily, open), dates)

  check_moves(dates, open, closed)
  check_clearing(dates, open)
  check_rota()
}
