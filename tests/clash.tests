import meetmask { Calendar, Pattern, Schedule }
import ./dates { date }
import ./helpers { series_of }
import ./samples { Era, Sampler }

test "alternate Fridays meet the end of a quarter" {
  calendar = Calendar()
  fridays = series_of(Pattern { interval: :days(14, date("2027-01-01")) })
  closes = series_of(Pattern { working_days_only: true, nth: :in_quarter(-1) })
  (one, other) = (Schedule(fridays, calendar), Schedule(closes, calendar))
  (start, eve, clash) = (date("2027-01-01"), date("2027-12-30"), date("2027-12-31"))
  expect one.first_clash(other, start) == :found(clash)
  expect one.first_clash(other, clash, clash) == :found(clash)
  expect one.first_clash(other, start, eve) == :nothing_as_far_as(eve)
}

test "a displaced meeting can make a clash, on its own calendar" {
  open = Calendar()
  var away = Calendar()
  away.mark_unavailable(date("2027-03-01"))
  mondays = series_of(Pattern { weekdays: [:monday] }, :later)
  tuesdays = series_of(Pattern { weekdays: [:tuesday] }, :later)
  start = date("2027-01-01")
  expect Schedule(mondays, away).first_clash(Schedule(tuesdays, open), start)
    == :found(date("2027-03-02"))
  expect Schedule(mondays, open).first_clash(Schedule(tuesdays, away), start)
    == :nothing_as_far_as(date("9999-12-31"))
}

test "one marked day, thousands of years ahead, makes the only clash" {
  var calendar = Calendar()
  calendar.mark_unavailable(date("7027-03-05"))
  mondays = series_of(Pattern { weekdays: [:monday] }, :later)
  tuesdays = series_of(Pattern { weekdays: [:tuesday] })
  expect Schedule(mondays, calendar).first_clash(Schedule(tuesdays, calendar), date("2027-01-01"))
    == :found(date("7027-03-06"))
}

test "a clash isn't skipped between a calendar's first and last marked days" {
  var calendar = Calendar()
  for day in ["2027-03-05", "5027-03-05", "7027-03-07"] { calendar.mark_unavailable(date(day)) }
  mondays = series_of(Pattern { weekdays: [:monday] }, :later)
  tuesdays = series_of(Pattern { weekdays: [:tuesday] })
  expect Schedule(mondays, calendar).first_clash(Schedule(tuesdays, calendar), date("2027-01-01"))
    == :found(date("5027-03-06"))
}

test "the first clash is the plain version's first shared day" (seed: u32, era: Era) {
  var sampler = Sampler(seed, era)
  (calendar, plain_calendar) = sampler.calendar()
  (other_calendar, other_plain_calendar) = sampler.calendar()
  (series, plain_series) = sampler.series()
  (other_series, other_plain_series) = sampler.series()
  (one, other) = (Schedule(series, calendar), Schedule(other_series, other_calendar))
  others = Set.of(other_plain_series.meetings(other_plain_calendar, sampler.days))
  clashes = plain_series.meetings(plain_calendar, sampler.days).filter(day => others.has(day))
  for _ in 0..20 {
    (start, limit) = (sampler.day(), sampler.day())
    search = one.first_clash(other, start, limit)
    expect search == other.first_clash(one, start, limit)
    match clashes.first_where(day => start <= day <= limit) {
      some(day) => expect search == :found(day)
      none => expect search == :nothing_as_far_as(limit)
    }
  }
}
