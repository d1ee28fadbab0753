// Compiles the description of a rule into a few words, and builds a month's mask from them.

import time { Date, YearMonth }
import ./calendar { Calendar }
import ./cycle { Cycle, Interval }
import ./masks { Mask }
import ./months { Beat, Month, MonthNumber, Weekday }
import ./position { Nth, Position }
import ./scan { Window, slot_of }

// Describes a rule. It starts as every day, and each field that's given narrows it.
pub data Pattern {
  weekdays: List<Weekday>? = none,

  // Days of the month. 1 is the first, and -1 is the last. A month that's too short is passed over.
  days: List<Int>? = none,

  // January is 1.
  months: List<Int>? = none,

  interval: Interval? = none,
  working_days_only: Bool = false,

  // Keeps one of the days that the fields above leave, in each month, quarter or year.
  nth: Nth? = none,

  // The month when a year and its first quarter begin, for `nth`.
  year_starts_in: Int = 1,

  // The first and last days when a meeting can be due. They don't change how `nth` counts.
  starts: Date? = none,
  ends: Date? = none,
}

pub type PatternError =
  | empty_list
  | no_such_day(Int)
  | no_such_month(Int)
  | bad_interval(Int)
  | bad_nth(Int)
  | ends_before_it_starts

PatternError is Shown {
  fn text(self) -> Text {
    match self {
      :empty_list => "a list of weekdays, days or months is empty, so no day could match"
      :no_such_day(day) => "a day of the month is 1 to 31 or -1 to -31, and not {day}"
      :no_such_month(month) => "a month is 1 to 12, and not {month}"
      :bad_interval(count) => "an interval is 1 to {cycle.max_count}, and not {count}"
      :bad_nth(place) =>
        "nth counts from 1 or -1 to the most days that the term has, and not {place}"
      :ends_before_it_starts => "the rule ends before it starts"
    }
  }
}

// A Slot in half a word.
type PackedSlot = u32 where it <= scan.last_slot

// A compiled Pattern. It holds no pointers, and works with any calendar.
pub type Rule {
  cycle: Cycle,
  days_from_start: Mask,
  days_from_end: Mask,  // These are placed as in a month of 31 days.
  starts: PackedSlot,
  ends: PackedSlot,
  position: Position?,
  months_of_year: u16,  // Bit 0 is January.
  weekdays: Beat,
  working_days_only: Bool,
}

pub fn Rule.compile(pattern: Pattern) -> Rule fails PatternError {
  starts = pattern.starts else months.first_date
  ends = pattern.ends else months.last_date
  if ends < starts { fail :ends_before_it_starts }

  (days_from_start, days_from_end) = compile_days(pattern.days)
  Rule {
    cycle: compile_interval(pattern.interval),
    days_from_start,
    days_from_end,
    starts: u32(slot_of(starts)),
    ends: u32(slot_of(ends)),
    position: compile_nth(pattern.nth, pattern.year_starts_in),
    months_of_year: compile_months(pattern.months),
    weekdays: compile_weekdays(pattern.weekdays),
    working_days_only: pattern.working_days_only,
  }
}

fn compile_interval(interval: Interval?) -> Cycle fails PatternError {
  given = interval else return :unbroken
  Cycle.compile(given) else fail :bad_interval(given.count())
}

fn compile_nth(nth: Nth?, year_starts_in: Int) -> Position? fails PatternError {
  year_start = time.Month.of(year_starts_in) else fail :no_such_month(year_starts_in)
  given = try nth
  Position.compile(given, year_start) else fail :bad_nth(given.place())
}

fn compile_weekdays(weekdays: List<Weekday>?) -> Beat fails PatternError {
  listed = weekdays else return months.every_day
  if listed.is_empty() { fail :empty_list }
  months.beat_of(listed)
}

fn compile_days(days: List<Int>?) -> (Mask, Mask) fails PatternError {
  listed = days else return (masks.below(31), 0)
  if listed.is_empty() { fail :empty_list }

  var from_start: Mask = 0, from_end: Mask = 0
  for day in listed {
    match day {
      1..=31 => from_start |= u32(1) << (day - 1)
      -31..=-1 => from_end |= u32(1) << (31 + day)
      else => fail :no_such_day(day)
    }
  }

  (from_start, from_end)
}

fn compile_months(months_of_year: List<Int>?) -> u16 fails PatternError {
  listed = months_of_year else return 0xfff
  if listed.is_empty() { fail :empty_list }

  var bits: u16 = 0
  for month in listed {
    if month is not 1..=12 { fail :no_such_month(month) }
    bits |= u16(1) << (month - 1)
  }

  bits
}

// Returns the days of the month when the rule's meetings are due, before any is displaced.
pub fn Rule.mask(self, calendar: Calendar, month: YearMonth) -> Mask {
  @due_days(calendar, Month(months.number_of(month)))
}

internal inline fn Rule.first_month(self) -> MonthNumber { @starts / 32 }

internal inline fn Rule.last_month(self) -> MonthNumber { @ends / 32 }

internal inline fn Rule.due_days(self, calendar: Calendar, month: Month) -> Mask {
  claim if result != 0 { @first_month() <= month.number <= @last_month() }

  days = match @position {
    some(position) => position.pick(month, other => @matching_days(calendar, other))
    none => @matching_days(calendar, month)
  }

  days & Window { first: @starts, last: @ends }.mask(month.number)
}

inline fn Rule.matching_days(self, calendar: Calendar, month: Month) -> Mask {
  if not masks.has(@months_of_year, month.number % 12) { return 0 }

  var days = month.on_beat(@weekdays) & @cycle.mask(month)
  days &= @days_from_start | (@days_from_end >> month.lacks)
  if @working_days_only { days &= calendar.working_days(month) }
  days
}
