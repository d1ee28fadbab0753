import meetmask { Calendar, Meeting, Pattern, Rule, Schedule, Search, Series }
import time { Date }
import ./dates { date, days, month }
import ./helpers { series_of }

const mondays = Pattern { weekdays: [:monday] }
const second_tuesdays = Pattern { weekdays: [:tuesday], nth: :in_month(2) }

// Reads a date, which is in 2027 if it has no year.
fn on(day: Str) -> Date {
  date(if day.size == 5 { "2027-{day}" } else { "{day}" })
}

fn found(day: Str) -> Search { :found(on(day)) }

fn first(series: Series, calendar: Calendar = Calendar()) -> Search {
  Schedule(series, calendar).next(on("2020-01-01"))
}

fn has_nothing_before(series: Series, day: Str) -> Bool {
  Schedule(series, Calendar()).previous(on(day)) == :nothing_as_far_as(on("0000-01-01"))
}

fn meetings(series: Series, in_month: Str, calendar: Calendar = Calendar()) -> List<Int> {
  days(Schedule(series, calendar).mask(month(in_month)))
}

fn list(series: Series, day: Str, calendar: Calendar = Calendar()) -> List<Meeting> {
  Schedule(series, calendar).meetings_on(on(day))
}

fn unmoved(rule: Int, due: Str) -> Meeting { Meeting { rule, due: on(due) } }

fn moved(rule: Int, due: Str, to: Str) -> Meeting {
  Meeting { rule, due: on(due), moved_to: on(to) }
}

fn away(first_day: Str, last_day: Str) -> Calendar {
  var calendar = Calendar()
  for day in on(first_day).through(on(last_day)) { calendar.mark_unavailable(day) }
  calendar
}

fn clear(edit series: Series, day: Str) { series.clear_past(Calendar(), on(day)) }

fn move(edit series: Series, from: Str, to: Str) {
  expect series.move(Calendar(), on(from), on(to)) == :moved
}

fn call_off(edit series: Series, day: Str) { expect series.call_off(Calendar(), on(day)) }

test "clearing keeps the date's own meeting, and an earlier date brings nothing back" {
  var series = series_of(second_tuesdays, :later)
  clear(edit series, "02-09")
  expect meetings(series, "2026-12") == [] and meetings(series, "2027-01") == []
  expect first(series) == found("02-09") and has_nothing_before(series, "02-09")

  clear(edit series, "2026-06-01")
  expect first(series) == found("02-09")
  clear(edit series, "02-10")
  expect first(series) == found("03-09")
}

test "the past ends on a working day, so a meeting that's displaced onto the date is kept" {
  var series = series_of(mondays, :later)
  calendar = away("01-11", "01-12")
  series.clear_past(calendar, on("01-13"))
  expect first(series, calendar) == found("01-13")
  expect list(series, "01-13", calendar) == [unmoved(1, "01-11")]
  expect first(series) == found("01-11")

  series.clear_past(calendar, on("01-14"))
  expect first(series, calendar) == found("01-18") and first(series) == found("01-18")
}

test "a meeting that's due later is kept, even if it's displaced into the past" {
  var series = series_of(Pattern { days: [-1] }, :earlier)
  clear(edit series, "02-01")
  expect first(series) == found("01-29") and list(series, "01-29") == [unmoved(1, "01-31")]
  clear(edit series, "02-02")
  expect first(series) == found("02-26")
}

test "rules keep their numbers and exceptions, and one that's added afterward has its past" {
  var series = series_of(Pattern { ..mondays, ends: on("2026-12-31") }, :skip)
  series.add(Rule.compile(second_tuesdays), :skip)
  series.except(Rule.compile(Pattern { months: [8] }))
  clear(edit series, "01-07")
  expect first(series) == found("01-12") and list(series, "01-12") == [unmoved(2, "01-12")]
  expect Schedule(series, Calendar()).next(on("07-13")) == found("09-14")

  series.add(Rule.compile(Pattern { days: [15] }), :skip)
  expect meetings(series, "2026-12") == [15]
  expect list(series, "2026-12-15") == [unmoved(3, "2026-12-15")]
}

test "exceptions, limits and canceled dates still apply in the past" {
  var series = series_of(second_tuesdays)
  series.except(Rule.compile(Pattern { days: [7] }))
  series.limit_to(Rule.compile(Pattern { days: [7, 14, 21] }))
  series.cancel(on("2026-12-14"))
  clear(edit series, "01-07")
  series.add(Rule.compile(mondays), :skip)
  expect meetings(series, "2026-12") == [21]
}

test "clashes follow, and the other series keeps its past" {
  var close = series_of(Pattern { working_days_only: true, nth: :in_month(-1) })
  review = series_of(Pattern { weekdays: [:friday], nth: :in_month(-1) }, :earlier)
  calendar = Calendar()
  other = Schedule(review, calendar)
  expect Schedule(close, calendar).first_clash(other, on("01-07")) == found("01-29")
  close.clear_past(calendar, on("03-01"))
  expect Schedule(close, calendar).first_clash(other, on("01-07")) == found("04-30")
  expect other.meets_on(on("01-29"))
}

test "clearing works at both ends of the dates" {
  var series = series_of(Pattern {}, :later)
  clear(edit series, "0000-01-01")
  clear(edit series, "0000-01-03")
  expect list(series, "0000-01-03")
    == [unmoved(1, "0000-01-01"), unmoved(1, "0000-01-02"), unmoved(1, "0000-01-03")]

  clear(edit series, "9999-12-31")
  expect list(series, "9999-12-31") == [unmoved(1, "9999-12-31")]
  expect has_nothing_before(series, "9999-12-31")
}

test "a calendar with no working day has no past" {
  var series = series_of(mondays)
  series.clear_past(Calendar([]), on("9999-12-31"))
  expect first(series) == found("2020-01-06")
}

test "a moved meeting goes by its new date, and nothing brings back what's gone" {
  var series = series_of(mondays, :skip)
  call_off(edit series, "01-04")
  call_off(edit series, "02-08")
  move(edit series, "01-11", "01-13")
  move(edit series, "01-18", "02-03")
  series.cancel(on("02-15"))
  clear(edit series, "02-01")
  series.reinstate(on("01-04"))
  series.put_back(on("01-13"))
  expect meetings(series, "2027-01") == [] and meetings(series, "2027-02") == [1, 3, 22]
  expect list(series, "02-03") == [moved(1, "01-18", "02-03")]

  series.reinstate(on("02-08"))
  series.restore(on("02-15"))
  series.put_back(on("02-03"))
  expect meetings(series, "2027-01") == [] and meetings(series, "2027-02") == [1, 8, 15, 22]
}

test "a meeting that was moved into the past doesn't return to a date that's still to come" {
  var series = series_of(mondays, :skip)
  move(edit series, "02-08", "01-13")
  if each(false, true) { call_off(edit series, "01-13") }
  for _ in 0..2 {
    clear(edit series, "02-01")
    series.reinstate(on("01-13"))
    series.put_back(on("01-13"))
    expect meetings(series, "2027-01") == [] and meetings(series, "2027-02") == [1, 15, 22]
  }
}

test "a meeting that's moved out of the past and called off stays off until it's reinstated" {
  var series = series_of(mondays, :skip)
  move(edit series, "01-18", "02-03")
  call_off(edit series, "02-03")
  clear(edit series, "02-01")
  expect list(series, "02-03") == []
  series.reinstate(on("02-03"))
  expect list(series, "02-03") == [moved(1, "01-18", "02-03")]
}

test "a meeting that's due later can be reinstated by a date in the past" {
  var series = series_of(Pattern { days: [-1] }, :earlier)
  call_off(edit series, "01-29")
  clear(edit series, "02-01")
  expect first(series) == found("02-26")
  series.reinstate(on("01-29"))
  expect first(series) == found("01-29")
}

test "a meeting can still be moved into a past that's been cleared" {
  var series = series_of(mondays, :skip)
  clear(edit series, "02-01")
  move(edit series, "02-08", "01-13")
  expect first(series) == found("01-13")
  clear(edit series, "02-01")
  expect first(series) == found("02-01")
}

test "a meeting that another calendar makes due later stays off, or gone, on that one too" {
  var series = series_of(Pattern { working_days_only: true, nth: :in_quarter(1) })
  on_leave = away("01-01", "02-28")
  is_moved = each(false, true)
  if is_moved { move(edit series, "01-01", "01-05") } else { call_off(edit series, "01-01") }
  clear(edit series, "02-01")
  expect first(series, on_leave) == found("04-01")

  series.reinstate(on("01-01"))
  series.put_back(on("01-05"))
  expect first(series) == found("04-01")
  expect first(series, on_leave) == found(if is_moved { "04-01" } else { "03-01" })
}
