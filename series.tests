// A series that kept too much would give the same answers, so these look inside it.

import sim
import ./meetmask { Pattern }
import ./schedule { Schedule }
import ./tests/dates { date }
import ./tests/helpers { mondays, series_of }

const today = date("2027-01-07")

// A copy allocates what the series holds.
fn Series.heap_size(self) -> Int {
  var copies = [Series()]
  sim.bytes_allocated(() => { copies[0] = self })
}

// Expects the two to take the same memory, and the same way to their answers.
fn expect_as_lean(cleared: Series, fresh: Series) {
  expect cleared.heap_size() == fresh.heap_size()
  expect cleared.parts.simple() == fresh.parts.simple()
  expect cleared.flags == fresh.flags
}

test "once its records are all in the past, a series is just like a new one" {
  var series = series_of(mondays, :later)
  expect series.call_off(Calendar(), date("2026-01-05"))
  for day in date("2026-01-06").through(date("2026-12-31")).filter(day => day.weekday() == 1) {
    expect series.move(Calendar(), day, day.plus_days(1) else day) == :moved
  }

  expect series.heap_size() > 0
  series.clear_past(Calendar(), today)
  expect Schedule(series, Calendar()).next(date("2020-01-01")) == :found(date("2027-01-11"))
  expect_as_lean(series, series_of(Pattern { ..mondays, starts: today }, :later))
}

test "a record is dropped as soon as its term has no day left for the meeting" {
  (pattern, day) = each(
    (Pattern { weekdays: [:tuesday], nth: :in_month(1) }, "2027-01-05"),
    (Pattern { weekdays: [:monday], nth: :in_year(1) }, "2027-01-04"),
    (Pattern { weekdays: [:friday], nth: :in_year(20), year_starts_in: 4 }, "2026-08-14"),
    (Pattern { working_days_only: true, nth: :in_quarter(-1) }, "2026-12-31"),
    (Pattern { days: [4, 5, 6], working_days_only: true, nth: :in_month(1) }, "2027-01-04"),
    (Pattern { interval: :days(10, date("2027-01-06")) }, "2027-01-06"),
  )

  shift = each(Shift.all)
  var series = series_of(pattern, shift)
  if each(false, true) {
    expect series.move(Calendar(), date(day), date(day)) == :moved
  }

  if each(false, true) { expect series.call_off(Calendar(), date(day)) }
  series.clear_past(Calendar(), today)
  expect_as_lean(series, series_of(Pattern { ..pattern, starts: today }, shift))
}

test "clearing drops what's left of meetings that were reinstated or put back" {
  var series = series_of(mondays), fresh = series_of(Pattern { ..mondays, starts: today })
  august = Rule.compile(Pattern { months: [8] })
  series.except(august)
  fresh.except(august)

  later = date("2027-03-01")
  expect series.move(Calendar(), later, later) == :moved and series.call_off(Calendar(), later)
  series.reinstate(later)
  series.put_back(later)
  series.clear_past(Calendar(), today)
  expect_as_lean(series, fresh)
}

test "the records that are left take no room for the past" {
  var series = series_of(mondays), fresh = series_of(Pattern { ..mondays, starts: today })
  for day in [date("1900-01-01"), date("2027-03-01")] {
    expect series.move(Calendar(), day, day) == :moved and series.call_off(Calendar(), day)
  }

  later = date("2027-03-01")
  expect fresh.move(Calendar(), later, later) == :moved and fresh.call_off(Calendar(), later)
  series.clear_past(Calendar(), today)
  expect_as_lean(series, fresh)
}

test "a meeting that was moved into the past is forgotten once its own date is past too" {
  var series = series_of(mondays)
  expect series.move(Calendar(), date("2026-12-28"), date("2026-12-01")) == :moved
  series.clear_past(Calendar(), date("2026-12-15"))
  series.clear_past(Calendar(), today)
  expect_as_lean(series, series_of(Pattern { ..mondays, starts: today }))
}
