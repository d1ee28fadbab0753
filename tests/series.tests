import meetmask { Calendar, Pattern, Rule, Schedule, Series }
import time { Date }
import ./dates { date }
import ./helpers { meetings, second_tuesdays }
import ./samples { Era, Sampler }

const tuesdays = Pattern { weekdays: [:tuesday] }

test "a series meets on the days of any of its rules" {
  var series = Series()
  expect meetings(series, Calendar(), "2027-01") == []
  series.add(Rule.compile(second_tuesdays), :skip)
  series.add(Rule.compile(Pattern { days: [12, 20] }), :skip)
  expect meetings(series, Calendar(), "2027-01") == [12, 20]
  expect meetings(series, Calendar(), "2027-04") == [12, 13, 20]
}

test "an exception applies to a rule that's added later" {
  var series = Series()
  series.except(Rule.compile(second_tuesdays))
  series.add(Rule.compile(tuesdays), :skip)
  expect meetings(series, Calendar(), "2027-01") == [5, 19, 26]
}

test "a limit keeps the days that both rules name" {
  var series = Series()
  series.add(Rule.compile(second_tuesdays), :skip)
  series.limit_to(Rule.compile(Pattern { interval: :weeks(2, date("2027-01-11")) }))
  expect meetings(series, Calendar(), "2027-01") == [12]
    and meetings(series, Calendar(), "2027-04") == []
}

test "one meeting is canceled and restored" {
  var series = Series()
  series.add(Rule.compile(tuesdays), :skip)
  series.cancel(date("2027-01-19"))
  expect meetings(series, Calendar(), "2027-01") == [5, 12, 26]
  series.restore(date("2027-01-19"))
  expect meetings(series, Calendar(), "2027-01") == [5, 12, 19, 26]
}

test "a date is canceled until it's restored, however many there are" (steps: List<(u8, Bool)>) {
  var series = Series(), canceled = Set<Date>()
  series.add(Rule.compile(Pattern {}), :skip)
  calendar = Calendar(meetmask.Weekday.all)

  // Some of these are in one month, and some are a multiple of 32 months apart.
  dates = [0, 1, 30, 31, 974, 975, 1948, 5000, 5001, 900_000].filter_map(
    offset => date("2027-01-01").plus_days(offset)
  )
  for (choice, is_canceled) in steps {
    day = dates[choice % dates.size]
    if is_canceled {
      series.cancel(day)
      canceled.add(day)
    } else {
      series.restore(day)
      _ = canceled.swap_remove(day)
    }

    for other in dates {
      expect Schedule(series, calendar).meets_on(other) != canceled.has(other)
    }
  }
}

test "a series meets on the plain version's days" (seed: u32, era: Era) {
  var sampler = Sampler(seed, era)
  (calendar, plain_calendar) = sampler.calendar()
  (series, plain_series) = sampler.series()
  schedule = Schedule(series, calendar)
  expect sampler.days.filter(day => schedule.meets_on(day))
    == plain_series.meetings(plain_calendar, sampler.days)
}
