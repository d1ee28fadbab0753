import meetmask { Calendar, Meeting, Pattern, Rule, Schedule, Search, Series }
import ./dates { date, days }
import ./helpers {
  away, found, list, meetings, mondays, moved, next, second_tuesdays, series_of, unmoved,
}

test "a meeting moves past another, and is put back" {
  var series = series_of(second_tuesdays, :later)
  calendar = Calendar()
  expect series.move(calendar, date("2027-01-12"), date("2027-02-11")) == :moved
  expect meetings(series, calendar, "2027-01") == []
  expect meetings(series, calendar, "2027-02") == [9, 11]

  schedule = Schedule(series, calendar)
  expect schedule.next(date("2027-01-07")) == found("2027-02-09")
  expect schedule.next(date("2027-02-09")) == found("2027-02-11")
  expect schedule.next(date("2027-02-11")) == found("2027-03-09")
  expect schedule.previous(date("2027-03-09")) == found("2027-02-11")
  expect schedule.previous(date("2027-02-11")) == found("2027-02-09")
  expect schedule.previous(date("2027-02-09")) == found("2026-12-08")

  expect list(series, calendar, "2027-01-12") == []
  expect list(series, calendar, "2027-02-11") == [moved(1, "2027-01-12", "2027-02-11")]

  series.put_back(date("2027-02-11"))
  expect next(series, calendar, "2027-01-07") == found("2027-01-12")
  expect meetings(series, calendar, "2027-02") == [9]
}

test "a refusal gives the first reason, and a move to the same date counts" {
  var series = series_of(second_tuesdays, :later), calendar = away("2027-01-12", "2027-01-12")
  series.cancel(date("2027-01-16"))
  series.cancel(date("2027-01-20"))
  expect series.move(calendar, date("2027-01-12"), date("2027-01-16")) == :no_meeting
  expect series.move(calendar, date("2027-01-13"), date("2027-01-16")) == :unavailable
  expect series.move(calendar, date("2027-01-13"), date("2027-01-20")) == :canceled
  expect list(series, calendar, "2027-01-13") == [unmoved(1, "2027-01-12")]

  expect series.move(calendar, date("2027-01-13"), date("2027-01-13")) == :moved
  calendar.mark_available(date("2027-01-12"))
  expect meetings(series, calendar, "2027-01") == [13]
  expect list(series, calendar, "2027-01-13") == [moved(1, "2027-01-12", "2027-01-13")]
}

test "a rule of working days displaces a meeting from its new date" {
  var series = series_of(Pattern { working_days_only: true, nth: :in_quarter(-1) }, :earlier)
  var calendar = Calendar()
  expect series.move(calendar, date("2027-03-31"), date("2027-04-05")) == :moved
  calendar.mark_unavailable(date("2027-03-31"))
  series.cancel(date("2027-03-31"))
  expect next(series, calendar, "2027-01-07") == found("2027-04-05")

  calendar.mark_unavailable(date("2027-04-05"))
  expect next(series, calendar, "2027-01-07") == found("2027-04-02")
  expect list(series, calendar, "2027-04-02") == [moved(1, "2027-03-31", "2027-04-05")]
  expect next(series, Calendar(), "2027-01-07") == found("2027-04-05")

  series.put_back(date("2027-04-02"))
  expect next(series, calendar, "2027-01-07") == found("2027-04-02")
  series.put_back(date("2027-04-05"))
  expect next(series, calendar, "2027-01-07") == found("2027-03-30")
}

test "merged meetings move together, and each keeps its own rule's shift" {
  var series = series_of(mondays, :later), calendar = away("2027-01-11", "2027-01-22")
  series.except(Rule.compile(Pattern { months: [8] }))
  series.add(Rule.compile(Pattern { days: [25] }), :skip)
  four = [
    unmoved(1, "2027-01-11"),
    unmoved(1, "2027-01-18"),
    unmoved(1, "2027-01-25"),
    unmoved(2, "2027-01-25"),
  ]
  expect list(series, calendar, "2027-01-25") == four

  expect series.move(calendar, date("2027-01-25"), date("2027-02-01")) == :moved
  expect meetings(series, calendar, "2027-01") == [4]
  five = four.map(meeting => Meeting { ..meeting, moved_to: date("2027-02-01") })
    + [unmoved(1, "2027-02-01")]
  expect list(series, calendar, "2027-02-01") == five

  calendar.mark_unavailable(date("2027-02-01"))
  expect list(series, calendar, "2027-02-02") == five.filter(meeting => meeting.rule != 2)

  series.put_back(date("2027-02-01"))
  expect list(series, calendar, "2027-01-25") == four
  expect list(series, calendar, "2027-02-02") == [unmoved(1, "2027-02-01")]
}

test "exceptions look only at the original date, however often a meeting is moved" {
  var series = series_of(second_tuesdays, :later)
  calendar = Calendar()
  series.except(Rule.compile(Pattern { months: [8] }))
  expect series.move(calendar, date("2027-07-13"), date("2027-08-03")) == :moved
  expect next(series, calendar, "2027-07-01") == found("2027-08-03")

  expect series.move(calendar, date("2027-08-03"), date("2027-08-05")) == :moved
  series.put_back(date("2027-08-03"))
  expect meetings(series, calendar, "2027-08") == [5]
  expect list(series, calendar, "2027-08-05") == [moved(1, "2027-07-13", "2027-08-05")]

  series.except(Rule.compile(Pattern { months: [7] }))
  expect next(series, calendar, "2027-07-01") == found("2027-09-14")
}

test "a moved meeting is called off and canceled by its new date" {
  var series = series_of(mondays)
  calendar = Calendar()
  expect series.move(calendar, date("2027-01-11"), date("2027-01-13")) == :moved
  expect not series.call_off(calendar, date("2027-01-11"))
  expect series.call_off(calendar, date("2027-01-13"))
  expect next(series, calendar, "2027-01-07") == found("2027-01-18")
  series.reinstate(date("2027-01-13"))
  expect next(series, calendar, "2027-01-07") == found("2027-01-13")
  series.cancel(date("2027-01-13"))
  expect next(series, calendar, "2027-01-07") == found("2027-01-18")

  series.restore(date("2027-01-13"))
  expect series.call_off(calendar, date("2027-01-13"))
  series.put_back(date("2027-01-13"))
  expect next(series, calendar, "2027-01-07") == found("2027-01-18")
  series.reinstate(date("2027-01-13"))
  expect next(series, calendar, "2027-01-07") == found("2027-01-11")
}

test "a move settles one clash, and can make another" {
  var closes = series_of(Pattern { working_days_only: true, nth: :in_month(-1) })
  var fridays = series_of(Pattern { weekdays: [:friday], nth: :in_month(-1) }, :earlier)
  calendar = Calendar()
  expect clash(closes, fridays, "2027-01-07") == found("2027-01-29")
  expect closes.move(calendar, date("2027-01-29"), date("2027-01-28")) == :moved
  expect clash(closes, fridays, "2027-01-07") == found("2027-02-26")
  expect fridays.move(calendar, date("2027-02-26"), date("2027-01-28")) == :moved
  expect clash(closes, fridays, "2027-01-07") == found("2027-01-28")
  expect clash(closes, fridays, "2027-01-29") == found("2027-04-30")
}

fn clash(one: Series, other: Series, start: Str) -> Search {
  calendar = Calendar()
  Schedule(one, calendar).first_clash(Schedule(other, calendar), date(start))
}

test "a meeting is found 7,000 years after its rule has ended" {
  var series =
    series_of(Pattern { ..second_tuesdays, starts: date("2027-01-01"), ends: date("2027-01-31") })
  calendar = Calendar()
  expect series.move(calendar, date("2027-01-12"), date("9027-01-12")) == :moved

  (schedule, today) = (Schedule(series, calendar), date("2027-01-07"))
  expect schedule.next(today) == found("9027-01-12")
  expect schedule.next(today, date("9026-12-31")) == :nothing_as_far_as(date("9026-12-31"))
  expect schedule.previous(date("9999-12-31")) == found("9027-01-12")
  expect schedule.previous(date("9027-01-12")) == :nothing_as_far_as(date("0000-01-01"))
}

test "a meeting that's put back and moved again has a new original date" {
  var series = series_of(Pattern { working_days_only: true, nth: :in_month(-1) })
  calendar = away("2027-01-29", "2027-01-29")
  expect series.move(Calendar(), date("2027-01-29"), date("2027-02-03")) == :moved
  expect series.move(calendar, date("2027-02-03"), date("2027-02-04")) == :moved
  expect list(series, calendar, "2027-02-04") == [moved(1, "2027-01-29", "2027-02-04")]
  series.put_back(date("2027-02-04"))
  expect series.move(calendar, date("2027-01-28"), date("2027-02-04")) == :moved
  expect list(series, calendar, "2027-02-04") == [moved(1, "2027-01-28", "2027-02-04")]
}

test "a meeting that isn't held at the time isn't moved with those that it would join" {
  var series = series_of(mondays, :later)
  calendar = Calendar()
  expect series.move(calendar, date("2027-01-11"), date("2027-01-13")) == :moved
  expect series.call_off(calendar, date("2027-01-13"))
  expect series.move(calendar, date("2027-01-18"), date("2027-01-13")) == :moved
  expect series.move(calendar, date("2027-01-13"), date("2027-01-14")) == :moved
  series.reinstate(date("2027-01-13"))
  expect list(series, calendar, "2027-01-13") == [moved(1, "2027-01-11", "2027-01-13")]
  expect list(series, calendar, "2027-01-14") == [moved(1, "2027-01-18", "2027-01-14")]
}

test "a meeting that's moved into an exception doesn't bring back the one that it drops" {
  var series = series_of(mondays)
  calendar = Calendar()
  series.except(Rule.compile(Pattern { months: [8] }))
  expect series.move(calendar, date("2027-07-26"), date("2027-08-02")) == :moved
  expect list(series, calendar, "2027-08-02") == [moved(1, "2027-07-26", "2027-08-02")]
}

test "a limit to working days doesn't drop a meeting when its original date becomes unavailable" {
  limit = each(
    Pattern { working_days_only: true },
    Pattern { working_days_only: true, nth: :in_month(-1) },
    Pattern { working_days_only: true, nth: :in_quarter(-1), year_starts_in: 2 },
    Pattern { working_days_only: true, nth: :in_year(21) },
    Pattern { working_days_only: true, interval: :days(10, date("2027-01-29")) },
  )

  var series = series_of(Pattern { days: [29] })
  series.limit_to(Rule.compile(limit))
  calendar = away("2027-01-29", "2027-01-29")
  expect series.move(Calendar(), date("2027-01-29"), date("2027-02-03")) == :moved
  expect next(series, calendar, "2027-01-07") == found("2027-02-03")
  expect series.move(calendar, date("2027-02-03"), date("2027-02-04")) == :moved
  expect next(series, calendar, "2027-01-07") == found("2027-02-04")

  series.limit_to(Rule.compile(Pattern { working_days_only: true, months: [2] }))
  expect meetings(series, calendar, "2027-02") == []
}

test "a limit to working days keeps a meeting that was moved after it was displaced" {
  var series = series_of(mondays, :later), calendar = away("2027-01-11", "2027-01-11")
  expect series.move(calendar, date("2027-01-12"), date("2027-01-14")) == :moved
  series.limit_to(Rule.compile(Pattern { working_days_only: true }))
  expect meetings(series, calendar, "2027-01") == [4, 14, 18, 25]
  calendar.mark_available(date("2027-01-11"))
  expect meetings(series, calendar, "2027-01") == [4, 14, 18, 25]
  calendar.mark_unavailable(date("2027-01-11"))
  expect meetings(series, calendar, "2027-01") == [4, 14, 18, 25]

  series.put_back(date("2027-01-14"))
  expect meetings(series, calendar, "2027-01") == [4, 18, 25]
}

test "a limit counts a moved meeting's Saturday as a working day, but not as a weekday" {
  var series = series_of(Pattern { days: [16] }, :later)
  calendar = Calendar()
  expect series.move(calendar, date("2027-01-18"), date("2027-01-20")) == :moved
  series.limit_to(Rule.compile(Pattern { working_days_only: true }))
  expect list(series, calendar, "2027-01-20") == [moved(1, "2027-01-16", "2027-01-20")]
  expect next(series, calendar, "2027-04-16") == found("2027-06-16")

  weekdays = Pattern { weekdays: [:monday, :tuesday, :wednesday, :thursday, :friday] }
  series.limit_to(Rule.compile(weekdays))
  expect meetings(series, calendar, "2027-01") == []
}

test "moving a meeting back takes the one that it merged with, and putting back parts them" {
  var series = series_of(mondays)
  calendar = Calendar()
  expect series.move(calendar, date("2027-01-11"), date("2027-01-18")) == :moved
  expect series.move(calendar, date("2027-01-18"), date("2027-01-11")) == :moved
  both = [moved(1, "2027-01-11", "2027-01-11"), moved(1, "2027-01-18", "2027-01-11")]
  expect meetings(series, calendar, "2027-01") == [4, 11, 25]
  expect list(series, calendar, "2027-01-11") == both

  series.put_back(date("2027-01-18"))
  expect meetings(series, calendar, "2027-01") == [4, 11, 25]
  expect list(series, calendar, "2027-01-11") == both

  series.put_back(date("2027-01-11"))
  expect meetings(series, calendar, "2027-01") == [4, 11, 18, 25]
}

test "marking another date can make a limit that counts working days drop a moved meeting" {
  var series = series_of(mondays), calendar = Calendar()
  series.limit_to(Rule.compile(Pattern { ..mondays, working_days_only: true, nth: :in_month(2) }))
  expect series.move(calendar, date("2027-01-11"), date("2027-01-13")) == :moved
  expect meetings(series, calendar, "2027-01") == [13]
  calendar.mark_unavailable(date("2027-01-04"))
  expect meetings(series, calendar, "2027-01") == [18]
  calendar.mark_available(date("2027-01-04"))
  expect meetings(series, calendar, "2027-01") == [13]
}

test "an exception for working days spares a moved meeting whose original date isn't one" {
  var series = series_of(mondays), calendar = Calendar()
  expect series.move(calendar, date("2027-01-11"), date("2027-01-13")) == :moved
  week = Pattern { working_days_only: true, starts: date("2027-01-11"), ends: date("2027-01-15") }
  series.except(Rule.compile(week))
  expect meetings(series, calendar, "2027-01") == [4, 18, 25]
  calendar.mark_unavailable(date("2027-01-11"))
  expect meetings(series, calendar, "2027-01") == [4, 13, 18, 25]
}
