import meetmask { Calendar, Meeting, Pattern, Schedule, Series }
import time { Date }
import ./dates { date, days, month }
import ./helpers { series_of }

const mondays = Pattern { weekdays: [:monday] }
const second_tuesdays = Pattern { weekdays: [:tuesday], nth: :in_month(2) }
const first_date = date("0000-01-01")
const last_date = date("9999-12-31")

fn on(day: Str) -> Date { date("2027-{day}") }

// Marks the Mondays to Fridays available.
fn fill_in(edit rota: Calendar, first: Str, last: Str) {
  for day in on(first).through(on(last)) {
    if day.weekday() <= 5 { rota.mark_available(day) }
  }
}

fn rota_until(last: Str) -> Calendar {
  var rota = Calendar([])
  fill_in(edit rota, "01-01", last)
  rota
}

fn meetings(series: Series, calendar: Calendar, in_month: Str) -> List<Int> {
  days(Schedule(series, calendar).mask(month("2027-{in_month}")))
}

// Lists the due dates of the meetings that are held on a day.
fn held_on(series: Series, calendar: Calendar, day: Str) -> List<Date> {
  Schedule(series, calendar).meetings_on(on(day)).map(meeting => meeting.due)
}

test "a rota's last day has no meeting from the months after it, which are held once filled in" {
  var rota = rota_until("03-31")
  var series = series_of(Pattern { ..mondays, starts: on("01-04") }, :earlier)
  expect meetings(series, rota, "03") == [1, 8, 15, 22, 29]
  expect held_on(series, rota, "03-31") == []
  expect not series.call_off(rota, on("03-31"))
  expect series.move(rota, on("03-31"), on("03-30")) == :no_meeting
  expect Schedule(series, rota).next(on("03-29")) == :nothing_as_far_as(last_date)

  fill_in(edit rota, "04-01", "06-30")
  expect Schedule(series, rota).next(on("03-29")) == :found(on("04-05"))
  expect meetings(series, rota, "06") == [7, 14, 21, 28]
}

test "two series don't clash on a rota's last day" {
  rota = rota_until("03-31")
  tuesdays = series_of(second_tuesdays, :earlier)
  thursdays = series_of(Pattern { weekdays: [:thursday], nth: :in_month(1) }, :earlier)
  expect Schedule(tuesdays, rota).first_clash(Schedule(thursdays, rota), on("01-07"))
    == :nothing_as_far_as(last_date)
}

test "a rota's first day has no meeting from the months before it" {
  (series, rota) = (series_of(mondays, :later), rota_until("03-31"))
  expect meetings(series, rota, "01") == [4, 11, 18, 25]
  expect Schedule(series, rota).previous(on("01-04")) == :nothing_as_far_as(first_date)
}

test "a rota covers the months between its available dates, whatever is then marked unavailable" {
  var rota = rota_until("01-31")
  series = series_of(Pattern { days: [-1] }, :earlier)
  expect held_on(series, rota, "01-29") == [on("01-31")]

  fill_in(edit rota, "03-01", "03-31")
  expect held_on(series, rota, "01-29") == [on("01-31"), on("02-28")]

  rota.mark_unavailable(on("12-24"))
  expect held_on(series, rota, "03-31") == [on("03-31")]

  for day in on("03-01").through(on("03-31")) { rota.mark_unavailable(day) }
  expect held_on(series, rota, "01-29") == [on("01-31"), on("02-28"), on("03-31")]
}

test "a moved meeting is held on a rota once its new date is covered" {
  var rota = rota_until("03-31"), series = series_of(second_tuesdays, :earlier)
  expect series.move(Calendar(), on("03-09"), on("04-06")) == :moved
  expect meetings(series, rota, "03") == []

  rota.mark_available(on("04-01"))
  expect Schedule(series, rota).meetings_on(on("04-01")) == [
    Meeting { rule: 1, due: on("03-09"), moved_to: on("04-06") },
    Meeting { rule: 1, due: on("04-13") },
  ]
}

test "a calendar that has a work week displaces meetings out of months that are closed" {
  var calendar = Calendar()
  for day in on("04-01").through(on("06-30")) { calendar.mark_unavailable(day) }
  due = held_on(series_of(mondays, :earlier), calendar, "03-31")
  expect due.size == 13
  expect due == on("04-05").through(on("06-28")).filter(day => day.weekday() == 1)
}
