// The words that worked examples share. Each takes a series, then a calendar, and then a date or a
// month that's written in full, as "2027-01-11" or "2027-01".

import meetmask { Calendar, Meeting, Pattern, Rule, Schedule, Search, Series, Shift }
import time { Date }
import ./dates { date, days, month }

pub const mondays = Pattern { weekdays: [:monday] }
pub const second_tuesdays = Pattern { weekdays: [:tuesday], nth: :in_month(2) }

pub fn series_of(pattern: Pattern, shift: Shift = :skip) -> Series {
  var series = Series()
  series.add(Rule.compile(pattern), shift)
  series
}

// Returns a series of one meeting.
pub fn once(day: Str, shift: Shift = :skip) -> Series {
  series_of(Pattern { starts: date(day), ends: date(day) }, shift)
}

// Returns a calendar of Monday to Friday, where these days and those between are unavailable.
pub fn away(first: Str, last: Str) -> Calendar {
  var calendar = Calendar()
  for day in date(first).through(date(last)) { calendar.mark_unavailable(day) }
  calendar
}

// Returns a rota that's filled in from the first of these days to the last.
pub fn rota_of(first: Str, last: Str) -> Calendar {
  var rota = Calendar([])
  fill_in(edit rota, first, last)
  rota
}

// Marks the Mondays to Fridays available.
pub fn fill_in(edit rota: Calendar, first: Str, last: Str) {
  for day in date(first).through(date(last)) {
    if day.weekday() <= 5 { rota.mark_available(day) }
  }
}

// Lists the days of the month when the series meets.
pub fn meetings(series: Series, calendar: Calendar, in_month: Str) -> List<Int> {
  days(Schedule(series, calendar).mask(month(in_month)))
}

// Keeps those of the dates when the series meets.
pub fn meetings_among(series: Series, calendar: Calendar, dates: [Date]) -> List<Date> {
  dates.filter(day => Schedule(series, calendar).meets_on(day))
}

pub fn next(series: Series, calendar: Calendar, after: Str) -> Search {
  Schedule(series, calendar).next(date(after))
}

pub fn found(day: Str) -> Search { :found(date(day)) }

pub fn list(series: Series, calendar: Calendar, day: Str) -> List<Meeting> {
  Schedule(series, calendar).meetings_on(date(day))
}

// These are the two kinds of item in a day's list.
pub fn unmoved(rule: Int, due: Str) -> Meeting { Meeting { rule, due: date(due) } }

pub fn moved(rule: Int, original: Str, to: Str) -> Meeting {
  Meeting { rule, due: date(original), moved_to: date(to) }
}
