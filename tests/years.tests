// Compares the package with the plain version over several years, anywhere in the dates. The
// questions are about the middle of those years, so meetings are also displaced in and out on both
// sides.

import meetmask { Calendar, Pattern, Schedule, Search, Shift }
import time { Date }
import ./dates { date }
import ./plain { PlainCalendar, PlainSeries }
import ./samples { Sampler }

// Even the middle of these is longer than the 30 months that a search covers at once.
const years = 7

fn any_calendar(edit sampler: Sampler) -> (Calendar, PlainCalendar) {
  if sampler.one_in(2) { sampler.sparse_calendar() } else { sampler.calendar() }
}

fn middle_days(edit sampler: Sampler) -> List<Date> {
  (before, after) = (sampler.below(500), sampler.below(500))
  copy sampler.days[before..sampler.days.size - after]
}

// Lists all that a search finds, by starting it again from each day that it found.
fn all_found(first: Search, limit: Date, again: fn(Date) -> Search) -> List<Date> {
  var found = List<Date>(), search = first
  while search is :found(day) {
    found.push(day)
    search = again(day)
  }

  expect search == :nothing_as_far_as(limit)
  found
}

test "the plain version follows a meeting in from years away" {
  var calendar = PlainCalendar([])
  for day in ["2020-01-01", "2027-06-15", "2035-01-01"] { calendar.mark(date(day), true) }

  (due, shift) = each((date("2020-01-02"), Shift.later), (date("2034-12-31"), Shift.earlier))
  series = PlainSeries { rules: [(Pattern { starts: due, ends: due }, shift)] }
  expect series.meetings(calendar, [date("2027-06-15")]) == [date("2027-06-15")]
}

test "masks and searches agree with the plain version for years" (seed: u32) {
  set_time_limit(120s)
  var sampler = Sampler.anywhere(seed, years)
  (calendar, plain_calendar) = any_calendar(edit sampler)
  (series, plain_series) = sampler.series()
  schedule = Schedule(series, calendar)
  days = middle_days(edit sampler)
  (first, last) = (days[0], days[days.size - 1])
  meetings = plain_series.meetings(plain_calendar, days)

  expect days.filter(day => schedule.meets_on(day)) == meetings
  expect all_found(schedule.on_or_after(first, last), last, day => schedule.next(day, last))
    == meetings
  expect all_found(schedule.on_or_before(last, first), first, day => schedule.previous(day, first))
    == meetings.reversed()
}

test "clashes agree with the plain version for years" (seed: u32) {
  set_time_limit(120s)
  var sampler = Sampler.anywhere(seed, years)
  (calendar, plain_calendar) = any_calendar(edit sampler)
  (other_calendar, other_plain_calendar) = sampler.calendar()
  (series, plain_series) = sampler.series()
  (other_series, other_plain_series) = sampler.series()
  (one, other) = (Schedule(series, calendar), Schedule(other_series, other_calendar))
  days = middle_days(edit sampler)
  (first, last) = (days[0], days[days.size - 1])
  others = Set.of(other_plain_series.meetings(other_plain_calendar, days))

  clashes = all_found(one.first_clash(other, first, last), last, day => {
    if day.plus_days(1) is some(start) {
      one.first_clash(other, start, last)
    } else {
      :nothing_as_far_as(last)
    }
  })

  expect clashes == plain_series.meetings(plain_calendar, days).filter(day => others.has(day))
}
