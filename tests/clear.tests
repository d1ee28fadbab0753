import meetmask { Calendar, Pattern, Rule, Schedule, Series }
import ./dates { date }
import ./helpers {
  away, found, list, meetings, mondays, moved, next, second_tuesdays, series_of, unmoved,
}

fn has_nothing_before(series: Series, calendar: Calendar, day: Str) -> Bool {
  Schedule(series, calendar).previous(date(day)) == :nothing_as_far_as(date("0000-01-01"))
}

test "clearing keeps the date's own meeting, and an earlier date brings nothing back" {
  var series = series_of(second_tuesdays, :later)
  series.clear_past(Calendar(), date("2027-02-09"))
  expect meetings(series, Calendar(), "2026-12") == []
  expect meetings(series, Calendar(), "2027-01") == []
  expect next(series, Calendar(), "2020-01-01") == found("2027-02-09")
  expect has_nothing_before(series, Calendar(), "2027-02-09")

  series.clear_past(Calendar(), date("2026-06-01"))
  expect next(series, Calendar(), "2020-01-01") == found("2027-02-09")
  series.clear_past(Calendar(), date("2027-02-10"))
  expect next(series, Calendar(), "2020-01-01") == found("2027-03-09")
}

test "the past ends on a working day, so a meeting that's displaced onto the date is kept" {
  var series = series_of(mondays, :later)
  calendar = away("2027-01-11", "2027-01-12")
  series.clear_past(calendar, date("2027-01-13"))
  expect next(series, calendar, "2020-01-01") == found("2027-01-13")
  expect list(series, calendar, "2027-01-13") == [unmoved(1, "2027-01-11")]
  expect next(series, Calendar(), "2020-01-01") == found("2027-01-11")

  series.clear_past(calendar, date("2027-01-14"))
  expect next(series, calendar, "2020-01-01") == found("2027-01-18")
  expect next(series, Calendar(), "2020-01-01") == found("2027-01-18")
}

test "a meeting that's due later is kept, even if it's displaced into the past" {
  var series = series_of(Pattern { days: [-1] }, :earlier)
  series.clear_past(Calendar(), date("2027-02-01"))
  expect next(series, Calendar(), "2020-01-01") == found("2027-01-29")
  expect list(series, Calendar(), "2027-01-29") == [unmoved(1, "2027-01-31")]
  series.clear_past(Calendar(), date("2027-02-02"))
  expect next(series, Calendar(), "2020-01-01") == found("2027-02-26")
}

test "rules keep their numbers and exceptions, and one that's added afterward has its past" {
  var series = series_of(Pattern { ..mondays, ends: date("2026-12-31") }, :skip)
  series.add(Rule.compile(second_tuesdays), :skip)
  series.except(Rule.compile(Pattern { months: [8] }))
  series.clear_past(Calendar(), date("2027-01-07"))
  expect next(series, Calendar(), "2020-01-01") == found("2027-01-12")
  expect list(series, Calendar(), "2027-01-12") == [unmoved(2, "2027-01-12")]
  expect next(series, Calendar(), "2027-07-13") == found("2027-09-14")

  series.add(Rule.compile(Pattern { days: [15] }), :skip)
  expect meetings(series, Calendar(), "2026-12") == [15]
  expect list(series, Calendar(), "2026-12-15") == [unmoved(3, "2026-12-15")]
}

test "exceptions, limits and canceled dates still apply in the past" {
  var series = series_of(second_tuesdays)
  series.except(Rule.compile(Pattern { days: [7] }))
  series.limit_to(Rule.compile(Pattern { days: [7, 14, 21] }))
  series.cancel(date("2026-12-14"))
  series.clear_past(Calendar(), date("2027-01-07"))
  series.add(Rule.compile(mondays), :skip)
  expect meetings(series, Calendar(), "2026-12") == [21]
}

test "clashes follow, and the other series keeps its past" {
  var close = series_of(Pattern { working_days_only: true, nth: :in_month(-1) })
  review = series_of(Pattern { weekdays: [:friday], nth: :in_month(-1) }, :earlier)
  calendar = Calendar()
  other = Schedule(review, calendar)
  expect Schedule(close, calendar).first_clash(other, date("2027-01-07")) == found("2027-01-29")
  close.clear_past(calendar, date("2027-03-01"))
  expect Schedule(close, calendar).first_clash(other, date("2027-01-07")) == found("2027-04-30")
  expect other.meets_on(date("2027-01-29"))
}

test "clearing works at both ends of the dates" {
  var series = series_of(Pattern {}, :later)
  series.clear_past(Calendar(), date("0000-01-01"))
  series.clear_past(Calendar(), date("0000-01-03"))
  expect list(series, Calendar(), "0000-01-03")
    == [unmoved(1, "0000-01-01"), unmoved(1, "0000-01-02"), unmoved(1, "0000-01-03")]

  series.clear_past(Calendar(), date("9999-12-31"))
  expect list(series, Calendar(), "9999-12-31") == [unmoved(1, "9999-12-31")]
  expect has_nothing_before(series, Calendar(), "9999-12-31")
}

test "a calendar with no working day has no past" {
  var series = series_of(mondays)
  series.clear_past(Calendar([]), date("9999-12-31"))
  expect next(series, Calendar(), "2020-01-01") == found("2020-01-06")
}

test "a moved meeting goes by its new date, and nothing brings back what's gone" {
  var series = series_of(mondays, :skip)
  expect series.call_off(Calendar(), date("2027-01-04"))
  expect series.call_off(Calendar(), date("2027-02-08"))
  expect series.move(Calendar(), date("2027-01-11"), date("2027-01-13")) == :moved
  expect series.move(Calendar(), date("2027-01-18"), date("2027-02-03")) == :moved
  series.cancel(date("2027-02-15"))
  series.clear_past(Calendar(), date("2027-02-01"))
  series.reinstate(date("2027-01-04"))
  series.put_back(date("2027-01-13"))
  expect meetings(series, Calendar(), "2027-01") == []
  expect meetings(series, Calendar(), "2027-02") == [1, 3, 22]
  expect list(series, Calendar(), "2027-02-03") == [moved(1, "2027-01-18", "2027-02-03")]

  series.reinstate(date("2027-02-08"))
  series.restore(date("2027-02-15"))
  series.put_back(date("2027-02-03"))
  expect meetings(series, Calendar(), "2027-01") == []
  expect meetings(series, Calendar(), "2027-02") == [1, 8, 15, 22]
}

test "a meeting that was moved into the past doesn't return to a date that's still to come" {
  var series = series_of(mondays, :skip)
  expect series.move(Calendar(), date("2027-02-08"), date("2027-01-13")) == :moved
  if each(false, true) { expect series.call_off(Calendar(), date("2027-01-13")) }
  for _ in 0..2 {
    series.clear_past(Calendar(), date("2027-02-01"))
    series.reinstate(date("2027-01-13"))
    series.put_back(date("2027-01-13"))
    expect meetings(series, Calendar(), "2027-01") == []
    expect meetings(series, Calendar(), "2027-02") == [1, 15, 22]
  }
}

test "a meeting that's moved out of the past and called off stays off until it's reinstated" {
  var series = series_of(mondays, :skip)
  expect series.move(Calendar(), date("2027-01-18"), date("2027-02-03")) == :moved
  expect series.call_off(Calendar(), date("2027-02-03"))
  series.clear_past(Calendar(), date("2027-02-01"))
  expect list(series, Calendar(), "2027-02-03") == []
  series.reinstate(date("2027-02-03"))
  expect list(series, Calendar(), "2027-02-03") == [moved(1, "2027-01-18", "2027-02-03")]
}

test "a meeting that's due later can be reinstated by a date in the past" {
  var series = series_of(Pattern { days: [-1] }, :earlier)
  expect series.call_off(Calendar(), date("2027-01-29"))
  series.clear_past(Calendar(), date("2027-02-01"))
  expect next(series, Calendar(), "2020-01-01") == found("2027-02-26")
  series.reinstate(date("2027-01-29"))
  expect next(series, Calendar(), "2020-01-01") == found("2027-01-29")
}

test "a meeting can still be moved into a past that's been cleared" {
  var series = series_of(mondays, :skip)
  series.clear_past(Calendar(), date("2027-02-01"))
  expect series.move(Calendar(), date("2027-02-08"), date("2027-01-13")) == :moved
  expect next(series, Calendar(), "2020-01-01") == found("2027-01-13")
  series.clear_past(Calendar(), date("2027-02-01"))
  expect next(series, Calendar(), "2020-01-01") == found("2027-02-01")
}

test "a meeting that another calendar makes due later stays off, or gone, on that one too" {
  var series = series_of(Pattern { working_days_only: true, nth: :in_quarter(1) })
  on_leave = away("2027-01-01", "2027-02-28")
  is_moved = each(false, true)
  if is_moved {
    expect series.move(Calendar(), date("2027-01-01"), date("2027-01-05")) == :moved
  } else {
    expect series.call_off(Calendar(), date("2027-01-01"))
  }

  series.clear_past(Calendar(), date("2027-02-01"))
  expect next(series, on_leave, "2020-01-01") == found("2027-04-01")

  series.reinstate(date("2027-01-01"))
  series.put_back(date("2027-01-05"))
  expect next(series, Calendar(), "2020-01-01") == found("2027-04-01")
  expect next(series, on_leave, "2020-01-01")
    == found(if is_moved { "2027-04-01" } else { "2027-03-01" })
}

test "a cleared meeting comes back if the calendar makes it due after the past" {
  var series = series_of(Pattern { working_days_only: true, nth: :in_month(1) })
  var calendar = Calendar()
  series.clear_past(calendar, date("2027-01-05"))
  expect meetings(series, calendar, "2027-01") == []

  for day in ["2027-01-01", "2027-01-04"] { calendar.mark_unavailable(date(day)) }
  expect meetings(series, calendar, "2027-01") == [5]
}
