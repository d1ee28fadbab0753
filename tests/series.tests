import meetmask { Calendar, Pattern, Rule, Schedule, Series }
import ./dates { date, days, month }
import ./samples { Era, Sampler }

const tuesdays = Pattern { weekdays: [:tuesday] }
const second_tuesday = Pattern { weekdays: [:tuesday], nth: :in_month(2) }

fn meetings(series: Series, in_month: Str, calendar: Calendar = Calendar()) -> List<Int> {
  days(Schedule(series, calendar).mask(month(in_month)))
}

test "a series meets on the days of any of its rules" {
  var series = Series()
  expect meetings(series, "2027-01") == []
  series.add(Rule.compile(second_tuesday), :skip)
  series.add(Rule.compile(Pattern { days: [12, 20] }), :skip)
  expect meetings(series, "2027-01") == [12, 20]
  expect meetings(series, "2027-04") == [12, 13, 20]
}

test "an exception applies to a rule that's added later" {
  var series = Series()
  series.except(Rule.compile(second_tuesday))
  series.add(Rule.compile(tuesdays), :skip)
  expect meetings(series, "2027-01") == [5, 19, 26]
}

test "a limit keeps the days that both rules name" {
  var series = Series()
  series.add(Rule.compile(second_tuesday), :skip)
  series.limit_to(Rule.compile(Pattern { interval: :weeks(2, date("2027-01-11")) }))
  expect meetings(series, "2027-01") == [12] and meetings(series, "2027-04") == []
}

test "one meeting is canceled and restored" {
  var series = Series()
  series.add(Rule.compile(tuesdays), :skip)
  series.cancel(date("2027-01-19"))
  expect meetings(series, "2027-01") == [5, 12, 26]
  series.restore(date("2027-01-19"))
  expect meetings(series, "2027-01") == [5, 12, 19, 26]
}

test "a series meets on the plain version's days" (seed: u32, era: Era) {
  var sampler = Sampler(seed, era)
  (calendar, plain_calendar) = sampler.calendar()
  (series, plain_series) = sampler.series()
  schedule = Schedule(series, calendar)
  expect sampler.days.filter(day => schedule.meets_on(day))
    == plain_series.meetings(plain_calendar, sampler.days)
}
