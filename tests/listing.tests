import meetmask { Calendar, Pattern, Rule, Schedule, Series }
import ./dates { date }
import ./helpers { list, mondays, series_of, unmoved }
import ./samples { Era, Sampler }

test "merged meetings are listed by due date and then by rule, whichever way they came" {
  var series = series_of(Pattern { weekdays: [:wednesday] }, :earlier)
  series.add(Rule.compile(Pattern { days: [9, 12] }), :later)
  series.add(Rule.compile(Pattern { days: [11, 12] }), :skip)
  var calendar = Calendar()
  for day in ["2027-01-11", "2027-01-13"] { calendar.mark_unavailable(date(day)) }
  expect list(series, calendar, "2027-01-12") == [
    unmoved(2, "2027-01-09"),
    unmoved(2, "2027-01-12"),
    unmoved(3, "2027-01-12"),
    unmoved(1, "2027-01-13"),
  ]
  expect list(series, calendar, "2027-01-13") == []
}

test "exceptions and limits aren't counted as rules" {
  var series = Series()
  series.except(Rule.compile(Pattern { months: [8] }))
  series.add(Rule.compile(mondays), :skip)
  series.limit_to(Rule.compile(Pattern { months: [1] }))
  series.add(Rule.compile(Pattern { days: [25] }), :skip)
  expect list(series, Calendar(), "2027-01-25")
    == [unmoved(1, "2027-01-25"), unmoved(2, "2027-01-25")]
}

test "a meeting that isn't held isn't listed with those that it would join" {
  var series = series_of(mondays, :later), calendar = Calendar()
  expect series.call_off(calendar, date("2027-01-04"))
  series.cancel(date("2027-01-11"))
  series.except(Rule.compile(Pattern { days: [18] }))
  for day in date("2027-01-04").through(date("2027-01-22")) { calendar.mark_unavailable(day) }
  expect list(series, calendar, "2027-01-25") == [unmoved(1, "2027-01-25")]
}

test "each day's list agrees with the plain version" (seed: u32, era: Era) {
  var sampler = Sampler(seed, era)
  (calendar, plain_calendar) = sampler.calendar()
  (series, plain) = sampler.series()
  expect sampler.days.map(day => Schedule(series, calendar).meetings_on(day))
    == plain.lists(plain_calendar, sampler.days)
}
