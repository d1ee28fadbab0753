import meetmask { Calendar, Pattern, Schedule, Series }
import time { Date }
import ./dates { date }
import ./helpers {
  away, fill_in, found, list, meetings, mondays, moved, next, rota_of, second_tuesdays, series_of,
  unmoved,
}

const quarter_ends = Pattern { working_days_only: true, nth: :in_quarter(-1) }
const first_date = date("0000-01-01")
const last_date = date("9999-12-31")

// Lists the due dates of the meetings that are held on a day.
fn due_dates(series: Series, calendar: Calendar, day: Str) -> List<Date> {
  list(series, calendar, day).map(meeting => meeting.due)
}

test "a rota's last day has no meeting from the months after it, which are held once filled in" {
  var rota = rota_of("2027-01-01", "2027-03-31")
  var series = series_of(Pattern { ..mondays, starts: date("2027-01-04") }, :earlier)
  expect meetings(series, rota, "2027-03") == [1, 8, 15, 22, 29]
  expect due_dates(series, rota, "2027-03-31") == []
  expect not series.call_off(rota, date("2027-03-31"))
  expect series.move(rota, date("2027-03-31"), date("2027-03-30")) == :no_meeting
  expect next(series, rota, "2027-03-29") == :nothing_as_far_as(last_date)

  fill_in(edit rota, "2027-04-01", "2027-06-30")
  expect next(series, rota, "2027-03-29") == found("2027-04-05")
  expect meetings(series, rota, "2027-06") == [7, 14, 21, 28]
}

test "two series don't clash on a rota's last day" {
  rota = rota_of("2027-01-01", "2027-03-31")
  tuesdays = series_of(second_tuesdays, :earlier)
  thursdays = series_of(Pattern { weekdays: [:thursday], nth: :in_month(1) }, :earlier)
  expect Schedule(tuesdays, rota).first_clash(Schedule(thursdays, rota), date("2027-01-07"))
    == :nothing_as_far_as(last_date)
}

test "a rota's first day has no meeting from the months before it" {
  (series, rota) = (series_of(mondays, :later), rota_of("2027-01-01", "2027-03-31"))
  expect meetings(series, rota, "2027-01") == [4, 11, 18, 25]
  expect Schedule(series, rota).previous(date("2027-01-04")) == :nothing_as_far_as(first_date)
}

test "a rota covers the months between its available dates, whatever is then marked unavailable" {
  var rota = rota_of("2027-01-01", "2027-01-31")
  series = series_of(Pattern { days: [-1] }, :earlier)
  expect due_dates(series, rota, "2027-01-29") == [date("2027-01-31")]

  fill_in(edit rota, "2027-03-01", "2027-03-31")
  expect due_dates(series, rota, "2027-01-29") == [date("2027-01-31"), date("2027-02-28")]

  rota.mark_unavailable(date("2027-12-24"))
  expect due_dates(series, rota, "2027-03-31") == [date("2027-03-31")]

  for day in date("2027-03-01").through(date("2027-03-31")) { rota.mark_unavailable(day) }
  expect due_dates(series, rota, "2027-01-29")
    == [date("2027-01-31"), date("2027-02-28"), date("2027-03-31")]
}

test "a moved meeting is held on a rota once its new date is covered" {
  var rota = rota_of("2027-01-01", "2027-03-31"), series = series_of(second_tuesdays, :earlier)
  expect series.move(Calendar(), date("2027-03-09"), date("2027-04-06")) == :moved
  expect meetings(series, rota, "2027-03") == []

  rota.mark_available(date("2027-04-01"))
  expect list(series, rota, "2027-04-01")
    == [moved(1, "2027-03-09", "2027-04-06"), unmoved(1, "2027-04-13")]
}

test "a calendar that has a work week displaces meetings out of months that are closed" {
  calendar = away("2027-04-01", "2027-06-30")
  due = due_dates(series_of(mondays, :earlier), calendar, "2027-03-31")
  expect due.size == 13
  expect due == date("2027-04-05").through(date("2027-06-28")).filter(day => day.weekday() == 1)
}

test "a quarter's last working day is the last one that's filled in so far" {
  var rota = rota_of("2027-01-01", "2027-01-31")
  series = series_of(quarter_ends)
  expect next(series, rota, "2027-01-07") == found("2027-01-29")

  fill_in(edit rota, "2027-02-01", "2027-02-28")
  expect next(series, rota, "2027-01-07") == found("2027-02-26")
  expect meetings(series, rota, "2027-01") == []

  fill_in(edit rota, "2027-03-01", "2027-03-31")
  expect next(series, rota, "2027-01-07") == found("2027-03-31")
}

test "calling off the last day that's filled in calls off the quarter's meeting" {
  var rota = rota_of("2027-01-01", "2027-01-31"), series = series_of(quarter_ends)
  expect series.call_off(rota, date("2027-01-29"))
  fill_in(edit rota, "2027-02-01", "2027-06-30")
  expect next(series, rota, "2027-01-07") == found("2027-06-30")
}

test "clearing on a rota drops the meetings of the months before it begins" {
  var rota = rota_of("2027-02-01", "2027-02-28"), series = series_of(mondays)
  series.clear_past(rota, date("2027-02-03"))
  fill_in(edit rota, "2027-01-01", "2027-01-31")
  expect meetings(series, rota, "2027-01") == []
  expect meetings(series, rota, "2027-02") == [8, 15, 22]
}

test "a series on a rota only clashes in the months that are covered" {
  var rota = rota_of("2027-01-01", "2027-03-31")
  weekly = series_of(mondays, :later)
  (monthly, calendar) =
    (series_of(Pattern { working_days_only: true, nth: :in_month(1) }), Calendar())
  other = Schedule(monthly, calendar)
  expect Schedule(weekly, rota).first_clash(other, date("2027-01-01")) == found("2027-02-01")
  expect Schedule(weekly, rota).first_clash(other, date("2027-02-02")) == found("2027-03-01")
  expect Schedule(weekly, rota).first_clash(other, date("2027-03-02"))
    == :nothing_as_far_as(last_date)

  rota.mark_available(date("2027-05-03"))
  expect Schedule(weekly, rota).first_clash(other, date("2027-03-02")) == found("2027-05-03")
  expect due_dates(weekly, rota, "2027-05-03")
    == ["2027-04-05", "2027-04-12", "2027-04-19", "2027-04-26", "2027-05-03"].map(day => date(day))
}
