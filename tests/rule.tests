import meetmask { Calendar, Interval, Nth, Pattern, Rule }
import ./dates { date, days, month }
import ./plain
import ./samples { Era, Sampler }

fn due(pattern: Pattern, in_month: Str, calendar: Calendar = Calendar()) -> List<Int> {
  days(Rule.compile(pattern).mask(calendar, month(in_month)))
}

test "each field narrows the rule" {
  expect due(Pattern {}, "2027-02").size == 28
  expect due(Pattern { weekdays: [:friday] }, "2027-08") == [6, 13, 20, 27]
  expect due(Pattern { weekdays: [:friday], days: [13] }, "2027-08") == [13]
  expect due(Pattern { weekdays: [:friday], days: [13] }, "2027-09") == []
  expect due(Pattern { days: [1], months: [8] }, "2027-08") == [1]
  expect due(Pattern { days: [1], months: [8] }, "2027-09") == []
  expect due(Pattern { days: [1, 2], working_days_only: true }, "2027-08") == [2]
}

test "a day is counted from either end, and a short month may not have it" {
  expect due(Pattern { days: [-1, 30] }, "2027-02") == [28]
  expect due(Pattern { days: [-1, 30] }, "2028-02") == [29]
  expect due(Pattern { days: [-31, 31] }, "2027-03") == [1, 31]
  expect due(Pattern { days: [-31, 31] }, "2027-04") == []
}

test "a rule includes the days when it starts and ends" {
  pattern = Pattern { starts: date("2027-01-30"), ends: date("2027-02-02") }
  expect due(pattern, "2027-01") == [30, 31]
  expect due(pattern, "2027-02") == [1, 2]
}

test "alternate Fridays keep their rhythm across a year of 53 weeks" {
  fridays = Pattern { weekdays: [:friday], interval: :weeks(2, date("2026-12-14")) }
  expect due(fridays, "2026-12") == [4, 18]
  expect due(fridays, "2027-01") == [1, 15, 29]
  expect due(fridays, "2027-02") == [12, 26]
}

test "an interval's weeks begin on its date's weekday" {
  (anchor, expected) = each(("2027-01-04", [4, 8, 18, 22]), ("2027-01-08", [8, 11, 22, 25]))
  pattern = Pattern { weekdays: [:monday, :friday], interval: :weeks(2, date(anchor)) }
  expect due(pattern, "2027-01") == expected
}

test "every third month" {
  pattern = Pattern { days: [5], interval: :months(3, month("2026-11")) }
  expect due(pattern, each("2026-08", "2026-11", "2027-02")) == [5]
  expect due(pattern, each("2026-10", "2026-12", "2027-01")) == []
}

test "a cycle is right however its teeth lie over a month" {
  count = each(1..=40)
  calendar = plain.PlainCalendar([])
  january = date("2027-01-01").through(date("2027-01-31"))
  for anchor in date("2026-12-20").through(date("2027-02-10")) {
    for interval in [Interval.days(count, anchor), Interval.weeks(count, anchor)] {
      pattern = Pattern { interval }
      expected = january.filter(day => plain.is_due(pattern, calendar, day))
      expect due(pattern, "2027-01") == expected.map(day => Int(day.day))
    }
  }
}

test "an interval can span all the dates" {
  pattern = Pattern { interval: :days(3_652_424, date("0000-01-01")) }
  expect due(pattern, "0000-01") == [1] and due(pattern, "9999-12") == [31]
  expect due(Pattern { interval: :weeks(3_652_425, date("9999-12-30")) }, "9999-12") == [30, 31]
}

test "an interval that's out of range is refused" {
  count = each(0, -1, 3_652_426, Int.max_value())
  expect Rule.compile(Pattern { interval: :weeks(count, date("2027-01-01")) }) fails :bad_interval(
    _
  )
}

test "the second Tuesday, and a fifth Friday that most months lack" {
  expect due(Pattern { weekdays: [:tuesday], nth: :in_month(2) }, "2027-01") == [12]
  expect due(Pattern { weekdays: [:friday], nth: :in_month(5) }, "2027-01") == [29]
  expect due(Pattern { weekdays: [:friday], nth: :in_month(5) }, "2027-02") == []
}

test "a rule that starts late in a month still counts from the 1st" {
  pattern = Pattern { weekdays: [:tuesday], nth: :in_month(2), starts: date("2027-01-13") }
  expect due(pattern, "2027-01") == [] and due(pattern, "2027-02") == [9]
}

test "the last working Thursday is a week earlier when the last one is a holiday" {
  pattern = Pattern { weekdays: [:thursday], working_days_only: true, nth: :in_month(-1) }
  var calendar = Calendar()
  expect due(pattern, "2027-11", calendar) == [25]
  calendar.mark_unavailable(date("2027-11-25"))
  expect due(pattern, "2027-11", calendar) == [18]
}

test "a quarter's last working day is in February if all of March is unavailable" {
  pattern = Pattern { working_days_only: true, nth: :in_quarter(-1) }
  var calendar = Calendar()
  expect due(pattern, "2027-02", calendar) == [] and due(pattern, "2027-03", calendar) == [31]
  for day in date("2027-03-01").through(date("2027-03-31")) { calendar.mark_unavailable(day) }
  expect due(pattern, "2027-02", calendar) == [26] and due(pattern, "2027-03", calendar) == []
}

test "a year's first and last working days are in June if every other month is unavailable" {
  var calendar = Calendar()
  for day in date("2027-01-01").through(date("2027-12-31")) {
    if day.month != 6 { calendar.mark_unavailable(day) }
  }

  expect due(Pattern { working_days_only: true, nth: :in_year(1) }, "2027-06", calendar) == [1]
  expect due(Pattern { working_days_only: true, nth: :in_year(-1) }, "2027-06", calendar) == [30]
}

test "a fiscal year has its own quarters" {
  pattern = Pattern { working_days_only: true, nth: :in_quarter(-1), year_starts_in: 2 }
  expect due(pattern, "2027-01") == [29] and due(pattern, "2027-03") == []
}

test "the farthest places in a term" {
  expect due(Pattern { nth: :in_year(366) }, "2028-12") == [31]
  expect due(Pattern { nth: :in_year(366) }, "2027-12") == []
  expect due(Pattern { nth: :in_year(-366) }, "2028-01") == [1]
  expect due(Pattern { nth: :in_quarter(92) }, "2027-09") == [30]
  expect due(Pattern { nth: :in_month(-31) }, "2027-01") == [1]
}

test "a term isn't counted from an end that's beyond the dates" {
  expect due(Pattern { nth: :in_year(-1), year_starts_in: 4 }, "9999-12") == []
  expect due(Pattern { nth: :in_year(1), year_starts_in: 4 }, "0000-01") == []
  expect due(Pattern { nth: :in_year(-1) }, "9999-12") == [31]
  expect due(Pattern { nth: :in_year(1) }, "0000-01") == [1]
}

test "a place that no term has is refused" {
  nth = each(Nth.in_month(0), Nth.in_month(32), Nth.in_quarter(-93), Nth.in_year(Int.min_value()))
  expect Rule.compile(Pattern { nth }) fails :bad_nth(_)
  expect Rule.compile(Pattern { year_starts_in: 13 }) fails :no_such_month(13)
}

test "a pattern that makes no sense is refused" {
  day = each(0, 32, -32, Int.min_value())
  expect Rule.compile(Pattern { days: [1, day] }) fails :no_such_day(_)
  expect Rule.compile(Pattern { months: [0] }) fails :no_such_month(0)
  expect Rule.compile(Pattern { months: [13] }) fails :no_such_month(13)
  expect Rule.compile(Pattern { weekdays: [] }) fails :empty_list
  expect Rule.compile(Pattern { days: [] }) fails :empty_list
  expect Rule.compile(Pattern { months: [] }) fails :empty_list
  expect Rule.compile(Pattern {
    starts: date("2027-01-02"),
    ends: date("2027-01-01"),
  }) fails :ends_before_it_starts
}

// These are the patterns that compile to something shorter, and those just beyond them.
test "a common pattern is due on the plain version's days" (seed: u32, era: Era) {
  var sampler = Sampler(seed, era)
  (calendar, plain_calendar) = sampler.calendar()
  for _ in 0..8 {
    pattern = sampler.common_pattern()
    rule = Rule.compile(pattern)
    for first in sampler.days.filter(day => day.day == 1) {
      expected = first.through(first.year_month().last_day())
        .filter(day => plain.is_due(pattern, plain_calendar, day))

      expect days(rule.mask(calendar, first.year_month())) == expected.map(day => Int(day.day))
    }
  }
}

test "a rule is due on the plain version's days" (seed: u32, era: Era) {
  var sampler = Sampler(seed, era)
  (calendar, plain_calendar) = sampler.calendar()
  pattern = sampler.pattern()
  rule = Rule.compile(pattern)
  for first in sampler.days.filter(day => day.day == 1) {
    expected = first.through(first.year_month().last_day())
      .filter(day => plain.is_due(pattern, plain_calendar, day))

    expect days(rule.mask(calendar, first.year_month())) == expected.map(day => Int(day.day))
  }
}
