import meetmask { Calendar, Pattern, Rule, Schedule, Series }
import time { Date }
import ./dates { date }
import ./helpers {
  away, found, meetings, meetings_among, mondays, next, second_tuesdays, series_of,
}
import ./samples { Era, Sampler }

test "a quarter's last working day stays off when that becomes another day" {
  var series = series_of(Pattern { working_days_only: true, nth: :in_quarter(-1) })
  var calendar = Calendar()
  expect series.call_off(calendar, date("2027-03-31"))
  expect next(series, calendar, "2027-01-07") == found("2027-06-30")
  calendar.mark_unavailable(date("2027-03-31"))
  expect next(series, calendar, "2027-01-07") == found("2027-06-30")
  series.reinstate(date("2027-03-31"))
  expect next(series, calendar, "2027-01-07") == found("2027-03-30")
}

test "a displaced meeting is called off where it's held, and stays off wherever it would land" {
  var series = series_of(second_tuesdays, :later)
  var calendar = away("2027-01-12", "2027-01-12")
  expect not series.call_off(calendar, date("2027-01-12"))
  expect next(series, calendar, "2027-01-07") == found("2027-01-13")
  expect series.call_off(calendar, date("2027-01-13"))
  expect not series.call_off(calendar, date("2027-01-13"))
  expect next(series, calendar, "2027-01-07") == found("2027-02-09")
  calendar.mark_unavailable(date("2027-01-13"))
  expect next(series, calendar, "2027-01-07") == found("2027-02-09")
  calendar.mark_available(date("2027-01-12"))
  expect next(series, calendar, "2027-01-07") == found("2027-02-09")
}

test "meetings that have merged are all called off, on any calendar" {
  var series = series_of(mondays, :later)
  (calendar, unmarked) = (away("2027-01-11", "2027-01-29"), Calendar())
  expect next(series, calendar, "2027-01-07") == found("2027-02-01")
  expect series.call_off(calendar, date("2027-02-01"))
  expect next(series, unmarked, "2027-01-07") == found("2027-02-08")
  expect Schedule(series, unmarked).previous(date("2027-02-08")) == found("2027-01-04")
  series.reinstate(date("2027-02-01"))
  expect next(series, unmarked, "2027-01-07") == found("2027-01-11")
}

test "the date stays free for another meeting, and reinstating it brings back both" {
  var series = series_of(mondays, :later), calendar = Calendar()
  week = date("2027-01-11").through(date("2027-01-15"))
  expect series.call_off(calendar, date("2027-01-18"))
  for day in week { calendar.mark_unavailable(day) }
  expect meetings(series, calendar, "2027-01") == [4, 18, 25]
  expect series.call_off(calendar, date("2027-01-18"))
  for day in week { calendar.mark_available(day) }
  expect meetings(series, calendar, "2027-01") == [4, 25]
  series.reinstate(date("2027-01-18"))
  expect meetings(series, calendar, "2027-01") == [4, 11, 18, 25]
}

test "other rules keep their meetings, and so does one that's added afterward" {
  var series =
    series_of(Pattern { weekdays: [:thursday], working_days_only: true, nth: :in_month(-1) })
  series.add(Rule.compile(Pattern { days: [15] }), :skip)
  var calendar = Calendar()
  expect series.call_off(calendar, date("2027-01-28"))
  calendar.mark_unavailable(date("2027-01-28"))
  expect meetings(series, calendar, "2027-01") == [15]
  expect meetings(series, calendar, "2027-02") == [15, 25]
  series.add(Rule.compile(Pattern { days: [28] }), :earlier)
  expect meetings(series, calendar, "2027-01") == [15, 27]
}

test "a meeting that's called off clashes with nothing" {
  var closes = series_of(Pattern { working_days_only: true, nth: :in_month(-1) })
  fridays = series_of(Pattern { weekdays: [:friday], nth: :in_month(-1) }, :earlier)
  var calendar = Calendar()
  today = date("2027-01-07")
  expect Schedule(closes, calendar).first_clash(Schedule(fridays, calendar), today)
    == found("2027-01-29")

  expect closes.call_off(calendar, date("2027-01-29"))
  calendar.mark_unavailable(date("2027-01-29"))
  (one, other) = (Schedule(closes, calendar), Schedule(fridays, calendar))
  expect one.first_clash(other, today) == found("2027-02-26")
  expect one.first_clash(other, today, date("2027-01-31")) == :nothing_as_far_as(date("2027-01-31"))
}

test "a meeting belongs to the year that it's counted in, and not the one that it lands in" {
  var series = series_of(Pattern { weekdays: [:friday], nth: :in_year(1) }, :earlier)
  var calendar = away("2027-01-01", "2027-01-01")
  expect series.call_off(calendar, date("2026-12-31"))
  calendar.mark_available(date("2027-01-01"))
  expect next(series, calendar, "2026-01-02") == found("2028-01-07")
  expect Schedule(series, calendar).previous(date("2028-01-07")) == found("2026-01-02")
}

test "reinstating doesn't undo canceling, and restoring doesn't undo calling off" {
  var series = series_of(mondays)
  (calendar, day) = (Calendar(), date("2027-01-11"))
  expect series.call_off(calendar, day)
  series.cancel(day)
  series.reinstate(day)
  expect next(series, calendar, "2027-01-07") == found("2027-01-18")
  series.restore(day)
  expect next(series, calendar, "2027-01-07") == found("2027-01-11")
  expect series.call_off(calendar, day)
  series.restore(day)
  expect next(series, calendar, "2027-01-07") == found("2027-01-18")
}

test "a meeting stays off when it comes to fall in another month of its term" {
  pattern = each(
    Pattern { working_days_only: true, nth: :in_quarter(-1), year_starts_in: 2 },
    Pattern { weekdays: [:friday], working_days_only: true, nth: :in_year(-1), year_starts_in: 5 },
  )

  var series = series_of(pattern)
  closed = away("2027-04-01", "2027-04-30")
  expect series.call_off(Calendar(), date("2027-04-30"))
  expect meetings(series, closed, "2027-03") == []
  series.reinstate(date("2027-04-30"))
  expect meetings(series, closed, "2027-03").size == 1
}

test "a term that runs past a limit of the dates is called off apart from its neighbor" {
  (place, day, neighbor) = each((-1, "0000-03-31", "0001-03-31"), (1, "9999-04-01", "9998-04-01"))
  var series = series_of(Pattern { nth: :in_year(place), year_starts_in: 4 })
  calendar = Calendar(meetmask.Weekday.all)
  expect series.call_off(calendar, date(day))
  expect meetings_among(series, calendar, [date(day), date(neighbor)]) == [date(neighbor)]
}

test "a meeting that isn't held at the time isn't called off with those that it would join" {
  var series = series_of(mondays, :later)
  calendar = away("2027-01-11", "2027-01-15")
  series.cancel(date("2027-01-11"))
  expect series.call_off(calendar, date("2027-01-18"))
  series.restore(date("2027-01-11"))
  expect meetings(series, calendar, "2027-01") == [4, 18, 25]
}

test "a meeting stays under the date that it was first called off by" {
  var series = series_of(mondays, :later)
  expect series.call_off(Calendar(), date("2027-01-11"))
  expect series.call_off(away("2027-01-11", "2027-01-15"), date("2027-01-18"))
  series.reinstate(date("2027-01-18"))
  expect meetings(series, Calendar(), "2027-01") == [4, 18, 25]
}

test "a meeting that's called off in one work week is off in another, under the same date" {
  var series = series_of(Pattern { days: [15] }, :later)
  (from_sunday, from_monday) =
    (Calendar([:sunday, :monday, :tuesday, :wednesday, :thursday]), Calendar())
  expect meetings(series, from_sunday, "2027-01") == [17]
  expect meetings(series, from_monday, "2027-01") == [15]

  expect series.call_off(from_sunday, date("2027-01-17"))
  expect meetings(series, from_sunday, "2027-01") == []
  expect meetings(series, from_monday, "2027-01") == []

  series.reinstate(date("2027-01-15"))
  expect meetings(series, from_sunday, "2027-01") == []
  expect meetings(series, from_monday, "2027-01") == []

  series.reinstate(date("2027-01-17"))
  expect meetings(series, from_sunday, "2027-01") == [17]
  expect meetings(series, from_monday, "2027-01") == [15]
}

// Returns a day that's usually one of the meetings.
fn likely_meeting_anywhere(edit sampler: Sampler, series: Series, calendar: Calendar) -> Date {
  (day, last) = (sampler.day(), sampler.days[sampler.days.size - 1])
  if sampler.one_in(8) { return day }
  if Schedule(series, calendar).on_or_after(day, last) is :found(meeting) { meeting } else { day }
}

test "calling off frees that date alone, and reinstating undoes it" (seed: u32, era: Era) {
  var sampler = Sampler(seed, era), series = sampler.series().0
  calendar = sampler.calendar().0
  before = meetings_among(series, calendar, sampler.days)
  var freed = List<Date>()
  for _ in 0..6 {
    day = likely_meeting_anywhere(edit sampler, series, calendar)
    expect series.call_off(calendar, day) == (before.has(day) and not freed.has(day))
    freed.push(day)
    expect meetings_among(series, calendar, sampler.days)
      == before.filter(held => not freed.has(held))
  }

  for day in freed { series.reinstate(day) }
  expect meetings_among(series, calendar, sampler.days) == before
}
