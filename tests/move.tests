import meetmask { Calendar, Meeting, MoveOutcome, Pattern, Rule, Schedule, Search, Series }
import time { Date }
import ./dates { date, days, month }
import ./helpers { series_of }

const mondays = Pattern { weekdays: [:monday] }
const second_tuesdays = Pattern { weekdays: [:tuesday], nth: :in_month(2) }
const today = date("2027-01-07")

// Reads a date, which is in 2027 if it has no year.
fn on(day: Str) -> Date {
  date(if day.size == 5 { "2027-{day}" } else { "{day}" })
}

fn found(day: Str) -> Search { :found(on(day)) }

fn next(series: Series, calendar: Calendar) -> Search { Schedule(series, calendar).next(today) }

fn move(edit series: Series, calendar: Calendar, from: Str, to: Str) -> MoveOutcome {
  series.move(calendar, on(from), on(to))
}

fn meetings(series: Series, calendar: Calendar, in_month: Str) -> List<Int> {
  days(Schedule(series, calendar).mask(month("2027-{in_month}")))
}

fn list(series: Series, calendar: Calendar, day: Str) -> List<Meeting> {
  Schedule(series, calendar).meetings_on(on(day))
}

fn unmoved(rule: Int, due: Str) -> Meeting { Meeting { rule, due: on(due) } }

fn moved(rule: Int, due: Str, to: Str) -> Meeting {
  Meeting { rule, due: on(due), moved_to: on(to) }
}

fn away(first: Str, last: Str) -> Calendar {
  var calendar = Calendar()
  for day in on(first).through(on(last)) { calendar.mark_unavailable(day) }
  calendar
}

test "a meeting moves past another, and is put back" {
  var series = series_of(second_tuesdays, :later)
  calendar = Calendar()
  expect move(edit series, calendar, "01-12", "02-11") == :moved
  expect meetings(series, calendar, "01") == [] and meetings(series, calendar, "02") == [9, 11]

  schedule = Schedule(series, calendar)
  for (from, to) in [("01-07", "02-09"), ("02-09", "02-11"), ("02-11", "03-09")] {
    expect schedule.next(on(from)) == found(to)
  }

  for (from, to) in [("03-09", "02-11"), ("02-11", "02-09"), ("02-09", "2026-12-08")] {
    expect schedule.previous(on(from)) == found(to)
  }

  expect list(series, calendar, "01-12") == []
  expect list(series, calendar, "02-11") == [moved(1, "01-12", "02-11")]

  series.put_back(on("02-11"))
  expect next(series, calendar) == found("01-12")
  expect meetings(series, calendar, "02") == [9]
}

test "a refusal gives the first reason, and a move to the same date counts" {
  var series = series_of(second_tuesdays, :later), calendar = away("01-12", "01-12")
  series.cancel(on("01-16"))
  series.cancel(on("01-20"))
  expect move(edit series, calendar, "01-12", "01-16") == :no_meeting
  expect move(edit series, calendar, "01-13", "01-16") == :unavailable
  expect move(edit series, calendar, "01-13", "01-20") == :canceled
  expect list(series, calendar, "01-13") == [unmoved(1, "01-12")]

  expect move(edit series, calendar, "01-13", "01-13") == :moved
  calendar.mark_available(on("01-12"))
  expect meetings(series, calendar, "01") == [13]
  expect list(series, calendar, "01-13") == [moved(1, "01-12", "01-13")]
}

test "a rule of working days displaces a meeting from its new date" {
  var series = series_of(Pattern { working_days_only: true, nth: :in_quarter(-1) }, :earlier)
  var calendar = Calendar()
  expect move(edit series, calendar, "03-31", "04-05") == :moved
  calendar.mark_unavailable(on("03-31"))
  series.cancel(on("03-31"))
  expect next(series, calendar) == found("04-05")

  calendar.mark_unavailable(on("04-05"))
  expect next(series, calendar) == found("04-02")
  expect list(series, calendar, "04-02") == [moved(1, "03-31", "04-05")]
  expect next(series, Calendar()) == found("04-05")

  series.put_back(on("04-02"))
  expect next(series, calendar) == found("04-02")
  series.put_back(on("04-05"))
  expect next(series, calendar) == found("03-30")
}

test "merged meetings move together, and each keeps its own rule's shift" {
  var series = series_of(mondays, :later), calendar = away("01-11", "01-22")
  series.except(Rule.compile(Pattern { months: [8] }))
  series.add(Rule.compile(Pattern { days: [25] }), :skip)
  four = [unmoved(1, "01-11"), unmoved(1, "01-18"), unmoved(1, "01-25"), unmoved(2, "01-25")]
  expect list(series, calendar, "01-25") == four

  expect move(edit series, calendar, "01-25", "02-01") == :moved
  expect meetings(series, calendar, "01") == [4]
  five = four.map(meeting => Meeting { ..meeting, moved_to: on("02-01") }) + [unmoved(1, "02-01")]
  expect list(series, calendar, "02-01") == five

  calendar.mark_unavailable(on("02-01"))
  expect list(series, calendar, "02-02") == five.filter(meeting => meeting.rule != 2)

  series.put_back(on("02-01"))
  expect list(series, calendar, "01-25") == four
  expect list(series, calendar, "02-02") == [unmoved(1, "02-01")]
}

test "exceptions look only at the original date, however often a meeting is moved" {
  var series = series_of(second_tuesdays, :later)
  calendar = Calendar()
  series.except(Rule.compile(Pattern { months: [8] }))
  expect move(edit series, calendar, "07-13", "08-03") == :moved
  expect Schedule(series, calendar).next(on("07-01")) == found("08-03")

  expect move(edit series, calendar, "08-03", "08-05") == :moved
  series.put_back(on("08-03"))
  expect meetings(series, calendar, "08") == [5]
  expect list(series, calendar, "08-05") == [moved(1, "07-13", "08-05")]

  series.except(Rule.compile(Pattern { months: [7] }))
  expect Schedule(series, calendar).next(on("07-01")) == found("09-14")
}

test "a moved meeting is called off and canceled by its new date" {
  var series = series_of(mondays)
  calendar = Calendar()
  expect move(edit series, calendar, "01-11", "01-13") == :moved
  expect not series.call_off(calendar, on("01-11"))
  expect series.call_off(calendar, on("01-13"))
  expect next(series, calendar) == found("01-18")
  series.reinstate(on("01-13"))
  expect next(series, calendar) == found("01-13")
  series.cancel(on("01-13"))
  expect next(series, calendar) == found("01-18")

  series.restore(on("01-13"))
  expect series.call_off(calendar, on("01-13"))
  series.put_back(on("01-13"))
  expect next(series, calendar) == found("01-18")
  series.reinstate(on("01-13"))
  expect next(series, calendar) == found("01-11")
}

test "a move settles one clash, and can make another" {
  var closes = series_of(Pattern { working_days_only: true, nth: :in_month(-1) })
  var fridays = series_of(Pattern { weekdays: [:friday], nth: :in_month(-1) }, :earlier)
  calendar = Calendar()
  expect clash(closes, fridays, "01-07") == found("01-29")
  expect move(edit closes, calendar, "01-29", "01-28") == :moved
  expect clash(closes, fridays, "01-07") == found("02-26")
  expect move(edit fridays, calendar, "02-26", "01-28") == :moved
  expect clash(closes, fridays, "01-07") == found("01-28")
  expect clash(closes, fridays, "01-29") == found("04-30")
}

fn clash(one: Series, other: Series, start: Str) -> Search {
  calendar = Calendar()
  Schedule(one, calendar).first_clash(Schedule(other, calendar), on(start))
}

test "a meeting is found 7,000 years after its rule has ended" {
  var series = series_of(Pattern { ..second_tuesdays, starts: on("01-01"), ends: on("01-31") })
  calendar = Calendar()
  expect move(edit series, calendar, "01-12", "9027-01-12") == :moved

  schedule = Schedule(series, calendar)
  expect schedule.next(today) == found("9027-01-12")
  expect schedule.next(today, on("9026-12-31")) == :nothing_as_far_as(on("9026-12-31"))
  expect schedule.previous(on("9999-12-31")) == found("9027-01-12")
  expect schedule.previous(on("9027-01-12")) == :nothing_as_far_as(on("0000-01-01"))
}

test "a meeting that's put back and moved again has a new original date" {
  var series = series_of(Pattern { working_days_only: true, nth: :in_month(-1) })
  calendar = away("01-29", "01-29")
  expect move(edit series, Calendar(), "01-29", "02-03") == :moved
  expect move(edit series, calendar, "02-03", "02-04") == :moved
  expect list(series, calendar, "02-04") == [moved(1, "01-29", "02-04")]
  series.put_back(on("02-04"))
  expect move(edit series, calendar, "01-28", "02-04") == :moved
  expect list(series, calendar, "02-04") == [moved(1, "01-28", "02-04")]
}

test "a meeting that isn't held at the time isn't moved with those that it would join" {
  var series = series_of(mondays, :later)
  calendar = Calendar()
  expect move(edit series, calendar, "01-11", "01-13") == :moved
  expect series.call_off(calendar, on("01-13"))
  expect move(edit series, calendar, "01-18", "01-13") == :moved
  expect move(edit series, calendar, "01-13", "01-14") == :moved
  series.reinstate(on("01-13"))
  expect list(series, calendar, "01-13") == [moved(1, "01-11", "01-13")]
  expect list(series, calendar, "01-14") == [moved(1, "01-18", "01-14")]
}

test "a meeting that's moved into an exception doesn't bring back the one that it drops" {
  var series = series_of(mondays)
  calendar = Calendar()
  series.except(Rule.compile(Pattern { months: [8] }))
  expect move(edit series, calendar, "07-26", "08-02") == :moved
  expect list(series, calendar, "08-02") == [moved(1, "07-26", "08-02")]
}

test "a limit to working days doesn't drop a meeting when its original date becomes unavailable" {
  limit = each(
    Pattern { working_days_only: true },
    Pattern { working_days_only: true, nth: :in_month(-1) },
    Pattern { working_days_only: true, nth: :in_quarter(-1), year_starts_in: 2 },
    Pattern { working_days_only: true, nth: :in_year(21) },
    Pattern { working_days_only: true, interval: :days(10, on("01-29")) },
  )

  var series = series_of(Pattern { days: [29] })
  series.limit_to(Rule.compile(limit))
  calendar = away("01-29", "01-29")
  expect move(edit series, Calendar(), "01-29", "02-03") == :moved
  expect next(series, calendar) == found("02-03")
  expect move(edit series, calendar, "02-03", "02-04") == :moved
  expect next(series, calendar) == found("02-04")

  series.limit_to(Rule.compile(Pattern { working_days_only: true, months: [2] }))
  expect meetings(series, calendar, "02") == []
}

test "a limit to working days keeps a meeting that was moved after it was displaced" {
  var series = series_of(mondays, :later), calendar = away("01-11", "01-11")
  expect move(edit series, calendar, "01-12", "01-14") == :moved
  series.limit_to(Rule.compile(Pattern { working_days_only: true }))
  expect meetings(series, calendar, "01") == [4, 14, 18, 25]
  calendar.mark_available(on("01-11"))
  expect meetings(series, calendar, "01") == [4, 14, 18, 25]
  calendar.mark_unavailable(on("01-11"))
  expect meetings(series, calendar, "01") == [4, 14, 18, 25]

  series.put_back(on("01-14"))
  expect meetings(series, calendar, "01") == [4, 18, 25]
}

test "a limit counts a moved meeting's Saturday as a working day, but not as a weekday" {
  var series = series_of(Pattern { days: [16] }, :later)
  calendar = Calendar()
  expect move(edit series, calendar, "01-18", "01-20") == :moved
  series.limit_to(Rule.compile(Pattern { working_days_only: true }))
  expect list(series, calendar, "01-20") == [moved(1, "01-16", "01-20")]
  expect Schedule(series, calendar).next(on("04-16")) == found("06-16")

  weekdays = Pattern { weekdays: [:monday, :tuesday, :wednesday, :thursday, :friday] }
  series.limit_to(Rule.compile(weekdays))
  expect meetings(series, calendar, "01") == []
}
