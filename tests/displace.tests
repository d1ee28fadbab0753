import meetmask { Calendar, Pattern, Rule, Series, Shift }
import ./dates { date }
import ./helpers { meetings_among, once, series_of }

// Lists the days when a series meets, from December 2026 to the end of 2027.
fn held_around_2027(series: Series, calendar: Calendar = Calendar()) -> Text {
  dates = date("2026-12-01").through(date("2027-12-31"))
  meetings_among(series, calendar, dates).map(day => "{day}").join(" ")
}

test "a meeting on a Saturday is displaced in its rule's direction" {
  expect held_around_2027(once("2027-01-09", :earlier)) == "2027-01-08"
  expect held_around_2027(once("2027-01-09", :later)) == "2027-01-11"
  expect held_around_2027(once("2027-01-09", :skip)) == ""
}

test "a meeting on a working day stays there" {
  expect held_around_2027(once("2027-01-08", each(Shift.all))) == "2027-01-08"
}

test "each of a series' rules keeps its own direction" {
  var series = once("2027-01-09", :later)
  series.add(Rule.compile(Pattern { days: [16], months: [1] }), :earlier)
  expect held_around_2027(series) == "2027-01-11 2027-01-15"
}

test "a meeting crosses months that are wholly unavailable" {
  var calendar = Calendar()
  for day in date("2027-01-01").through(date("2027-04-30")) { calendar.mark_unavailable(day) }
  day = each("2027-01-01", "2027-02-28", "2027-05-02")
  expect held_around_2027(once(day, :earlier), calendar) == "2026-12-31"
  expect held_around_2027(once(day, :later), calendar) == "2027-05-03"
}

test "a meeting crosses thousands of years to reach the only working day" {
  var calendar = Calendar([])
  for end in [date("0000-01-01"), date("9999-12-31")] {
    calendar.mark_available(end)  // The rota then covers every month.
    calendar.mark_unavailable(end)
  }

  calendar.mark_available(date("2027-06-15"))
  expect held_around_2027(once("0000-01-01", :later), calendar) == "2027-06-15"
  expect held_around_2027(once("9999-12-31", :earlier), calendar) == "2027-06-15"
  expect held_around_2027(once("0000-01-01", :earlier), calendar) == ""
}

test "meetings that land on one day become one" {
  pattern = Pattern { starts: date("2027-01-09"), ends: date("2027-01-12") }
  expect held_around_2027(series_of(pattern, :later)) == "2027-01-11 2027-01-12"
}

test "a displaced meeting is canceled by either of its dates" {
  var series = once("2027-01-31", :later)
  expect held_around_2027(series) == "2027-02-01"
  series.cancel(date(each("2027-01-31", "2027-02-01")))
  expect held_around_2027(series) == ""
}

test "canceling holds for a date, so a meeting that's displaced off it is held again" {
  var series = once("2027-01-12", :later), calendar = Calendar()
  calendar.mark_unavailable(date("2027-01-12"))
  series.cancel(date("2027-01-13"))
  expect held_around_2027(series, calendar) == ""
  calendar.mark_unavailable(date("2027-01-13"))
  expect held_around_2027(series, calendar) == "2027-01-14"
}

test "an exception goes by the day when a meeting was due" {
  var calendar = Calendar()
  calendar.mark_unavailable(date("2027-01-01"))
  var series = series_of(Pattern { days: [1], ends: date("2027-05-31") }, :earlier)
  series.except(Rule.compile(Pattern { months: [12, 5] }))  // May 1 would land on April 30.
  expect held_around_2027(series, calendar) == "2026-12-31 2027-02-01 2027-03-01 2027-04-01"
}
