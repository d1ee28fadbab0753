// The plain data that callers pass in and get back.
//
// A type can only cross to Python, Rust or Go if it's declared in a `pub module`, and an alias
// there isn't enough. So declare any new one here, and mark what only the package needs as
// `internal`.

part of meetmask

// Describes a rule. It starts as every day, and each field that's given narrows it.
pub data Pattern {
  weekdays: List<Weekday>? = none,

  // Days of the month. 1 is the first, and -1 is the last. A month that's too short is passed over.
  days: List<Int>? = none,

  // January is 1.
  months: List<Int>? = none,

  interval: Interval? = none,
  working_days_only: Bool = false,

  // Keeps one of the days that the fields above leave, in each month, quarter or year.
  nth: Nth? = none,

  // The month when a year and its first quarter begin, for `nth`.
  year_starts_in: Int = 1,

  // The first and last days when a meeting can be due. They don't change how `nth` counts.
  starts: Date? = none,
  ends: Date? = none,
}

pub type PatternError =
  | empty_list
  | no_such_day(Int)
  | no_such_month(Int)
  | bad_interval(Int)
  | bad_nth(Int)
  | ends_before_it_starts

PatternError is Shown {
  fn text(self) -> Text {
    match self {
      :empty_list => "a list of weekdays, days or months is empty, so no day could match"
      :no_such_day(day) => "a day of the month is 1 to 31 or -1 to -31, and not {day}"
      :no_such_month(month) => "a month is 1 to 12, and not {month}"
      :bad_interval(count) => "an interval is 1 to {max_count}, and not {count}"
      :bad_nth(place) =>
        "nth counts from 1 or -1 to the most days that the term has, and not {place}"
      :ends_before_it_starts => "the rule ends before it starts"
    }
  }
}

pub type Weekday = monday | tuesday | wednesday | thursday | friday | saturday | sunday

// The cycle runs both ways from the day, week or month that's named, which is always in it.
pub type Interval =
  | days(Int, Date)
  | weeks(Int, Date)  // The date is the first day of a week, and may be any weekday.
  | months(Int, YearMonth)

// The number of days in 10,000 years. A longer interval couldn't repeat between two Dates.
internal const max_count = 3_652_425

pub fn Interval.count(self) -> Int {
  match self {
    :days(count, _) | :weeks(count, _) | :months(count, _) => count
  }
}

// 1 is the first of the days that match, and -1 is the last.
pub type Nth = in_month(Int) | in_quarter(Int) | in_year(Int)

pub fn Nth.place(self) -> Int {
  match self {
    :in_month(place) | :in_quarter(place) | :in_year(place) => place
  }
}

// What becomes of a meeting that's due on an unavailable day. It's skipped, or it's displaced to
// the nearest working day in one direction.
pub type Shift = skip | earlier | later

// What a search came to. If it found nothing, the date is the farthest that it covered.
pub type Search = found(Date) | nothing_as_far_as(Date)

// One meeting, as a day's list gives it.
pub data Meeting {
  // Rules count from 1 in the order that they were added, without the exceptions and limits.
  rule: Int,

  // The date when it's due by its rule. If it's moved, this is its original date.
  due: Date,

  // The date that it was last moved to.
  moved_to: Date? = none,
}

// What came of moving a date's meetings. `:unavailable` and `:canceled` are about the new date.
pub type MoveOutcome = moved | no_meeting | unavailable | canceled
