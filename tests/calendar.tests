import meetmask { Calendar, Weekday }
import time { Date }
import ./dates { date, days, month }

test "weekends and marked days are unavailable" {
  var calendar = Calendar()
  calendar.mark_unavailable(date("2027-02-15"))
  calendar.mark_unavailable(date("2027-02-20"))  // This is a Saturday, and stays unavailable.
  expect days(calendar.mask(month("2027-02")))
    == [1, 2, 3, 4, 5, 8, 9, 10, 11, 12, 16, 17, 18, 19, 22, 23, 24, 25, 26]
}

test "a day outside the work week can be made a working day" {
  var calendar = Calendar([:sunday])
  calendar.mark_available(date("2027-02-01"))
  expect days(calendar.mask(month("2027-02"))) == [1, 7, 14, 21, 28]
}

test "the first and last dates can both be marked" {
  var calendar = Calendar([])
  calendar.mark_available(date("9999-12-31"))
  calendar.mark_available(date("0000-01-01"))
  expect days(calendar.mask(month("9999-12"))) == [31]
  expect days(calendar.mask(month("0000-01"))) == [1]
  expect calendar.mask(month("2027-01")) == 0
}

data Mark { day: u8, is_available: Bool }

test "a day follows its last mark, or else the work week" (week: List<Weekday>, marks: List<Mark>) {
  start = date("2027-11-01")
  var calendar = Calendar(week), marked = Map<Date, Bool>()
  for mark in marks {
    day = try start.plus_days(mark.day)
    if mark.is_available { calendar.mark_available(day) } else { calendar.mark_unavailable(day) }
    marked[day] = mark.is_available
  }

  for day in date("2027-10-01").through(date("2028-08-31")) {
    is_in_week = week.has(Weekday.all[day.weekday() - 1])
    expect calendar.is_available(day) == (marked.get(day) else is_in_week)
  }
}
