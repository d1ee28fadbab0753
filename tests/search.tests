import meetmask { Calendar, Pattern, Rule, Schedule, Search, Series }
import time { Date }
import ./dates { date }
import ./helpers { once, series_of }
import ./samples { Era, Sampler }

test "next and previous leave out the day that they start from" {
  series = series_of(Pattern { weekdays: [:tuesday], nth: :in_month(2) })
  calendar = Calendar()
  schedule = Schedule(series, calendar)
  meeting = date("2027-01-12")
  expect schedule.next(meeting) == :found(date("2027-02-09"))
  expect schedule.previous(meeting) == :found(date("2026-12-08"))
  expect schedule.on_or_after(meeting) == :found(meeting)
  expect schedule.on_or_before(meeting) == :found(meeting)
}

test "a search includes its limit, and reports it if there's nothing" {
  series = once("2027-06-15")
  calendar = Calendar()
  schedule = Schedule(series, calendar)
  (before, meeting, after) = (date("2027-06-14"), date("2027-06-15"), date("2027-06-16"))
  expect schedule.next(date("2027-01-01"), meeting) == :found(meeting)
  expect schedule.next(date("2027-01-01"), before) == :nothing_as_far_as(before)
  expect schedule.previous(date("2028-01-01"), meeting) == :found(meeting)
  expect schedule.previous(date("2028-01-01"), after) == :nothing_as_far_as(after)
  expect schedule.next(after, before) == :nothing_as_far_as(before)
}

test "with no limit, a search covers every date" {
  calendar = Calendar()
  leap_monday = series_of(Pattern { months: [2], days: [29], weekdays: [:monday] })
  expect Schedule(leap_monday, calendar).next(date("2072-02-29")) == :found(date("2112-02-29"))

  impossible = series_of(Pattern { months: [2], days: [30] })
  schedule = Schedule(impossible, calendar)
  expect schedule.next(date("2027-01-01")) == :nothing_as_far_as(date("9999-12-31"))
  expect schedule.previous(date("2027-01-01")) == :nothing_as_far_as(date("0000-01-01"))
}

test "a search finds a meeting that's displaced far outside its rule's dates" {
  var calendar = Calendar()
  for day in date("2027-01-01").through(date("2027-12-31")) { calendar.mark_unavailable(day) }
  (earlier, later) = (once("2027-06-15", :earlier), once("2027-06-15", :later))
  (first, last) = (date("0000-01-01"), date("9999-12-31"))
  expect Schedule(earlier, calendar).next(first) == :found(date("2026-12-31"))
  expect Schedule(earlier, calendar).previous(last) == :found(date("2026-12-31"))
  expect Schedule(later, calendar).next(first) == :found(date("2028-01-03"))
  expect Schedule(later, calendar).previous(last) == :found(date("2028-01-03"))
  expect Schedule(later, calendar).next(date("2028-01-03")) == :nothing_as_far_as(last)
}

// A rule that never matches, and so keeps a search from jumping straight to another's dates.
const february_30 = Pattern { months: [2], days: [30] }

test "a meeting that crosses a month's end is found from any distance" {
  calendar = Calendar()
  var earlier = once("2030-06-01", :earlier), later = once("2030-08-31", :later)
  earlier.add(Rule.compile(february_30), :skip)
  later.add(Rule.compile(february_30), :skip)
  for distance in 1..70 {
    expect Schedule(earlier, calendar).next(try date("2030-05-15").plus_months(-distance))
      == :found(date("2030-05-31"))
    expect Schedule(later, calendar).previous(try date("2030-09-15").plus_months(distance))
      == :found(date("2030-09-02"))
  }
}

test "a search through empty centuries stops where a rule starts or ends" {
  calendar = Calendar()
  (change, first, last) = (date("7027-03-07"), date("0000-01-01"), date("9999-12-31"))
  var starting = series_of(february_30), ending = series_of(february_30)
  starting.add(Rule.compile(Pattern { starts: change }), :skip)
  ending.add(Rule.compile(Pattern { ends: change }), :skip)
  expect Schedule(starting, calendar).next(first) == :found(change)
  expect Schedule(ending, calendar).previous(last) == :found(change)
}

test "a series with no rules never meets" {
  (series, calendar) = (Series(), Calendar())
  expect Schedule(series, calendar).next(date("2027-01-01"))
    == :nothing_as_far_as(date("9999-12-31"))
}

test "a search from the first or last date" {
  series = series_of(Pattern {})
  calendar = Calendar([:friday, :saturday])
  schedule = Schedule(series, calendar)
  (first, last) = (date("0000-01-01"), date("9999-12-31"))
  expect schedule.on_or_after(first) == :found(first)
  expect schedule.previous(first) == :nothing_as_far_as(first)
  expect schedule.on_or_before(last) == :found(last)
  expect schedule.next(last) == :nothing_as_far_as(last)
}

test "going forward or backward finds each meeting once" (seed: u32, era: Era) {
  var sampler = Sampler(seed, era)
  (calendar, plain_calendar) = sampler.calendar()
  (series, plain_series) = sampler.series()
  schedule = Schedule(series, calendar)
  meetings = plain_series.meetings(plain_calendar, sampler.days)
  (first, last) = (date(era.first), date(era.last))

  var forward = List<Date>(), search = schedule.on_or_after(first, last)
  while search is :found(day) {
    forward.push(day)
    search = schedule.next(day, last)
  }

  expect forward == meetings and search == :nothing_as_far_as(last)

  var backward = List<Date>()
  search = schedule.on_or_before(last, first)
  while search is :found(day) {
    backward.push(day)
    search = schedule.previous(day, first)
  }

  expect backward == meetings.reversed() and search == :nothing_as_far_as(first)
}

fn expected(meeting: Date?, limit: Date) -> Search {
  if meeting is some(day) { :found(day) } else { :nothing_as_far_as(limit) }
}

test "a search between any two days agrees with the plain version" (seed: u32, era: Era) {
  var sampler = Sampler(seed, era)
  (calendar, plain_calendar) = sampler.calendar()
  (series, plain_series) = sampler.series()
  schedule = Schedule(series, calendar)
  meetings = plain_series.meetings(plain_calendar, sampler.days)
  for _ in 0..20 {
    (start, limit) = (sampler.day(), sampler.day())
    expect schedule.next(start, limit)
      == expected(meetings.first_where(day => start < day <= limit), limit)
    expect schedule.on_or_after(start, limit)
      == expected(meetings.first_where(day => start <= day <= limit), limit)
    expect schedule.previous(start, limit)
      == expected(meetings.last_where(day => limit <= day < start), limit)
    expect schedule.on_or_before(start, limit)
      == expected(meetings.last_where(day => limit <= day <= start), limit)
  }
}
