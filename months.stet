// Numbers the months, and works out how each one lies over the days and the weeks.

import time { Date, DayNumber, YearMonth }
import ./masks { Mask }

// These are the limits of a Date.
pub const first_date = Date { year: 0, month: 1, day: 1 }
pub const last_date = Date { year: 9999, month: 12, day: 31 }

// January of the year 0 is month 0.
pub const last_month = 10_000 * 12 - 1
pub type MonthNumber = Int where 0 <= it <= last_month

pub type Weekday = monday | tuesday | wednesday | thursday | friday | saturday | sunday

// A set of weekdays. Bit 0 is Monday, and bit 6 is Sunday.
pub type Week = u8 where it < 128

pub fn week_of(weekdays: [Weekday]) -> Week {
  var week: u8 = 0
  for weekday in weekdays { week |= u8(1) << Int(weekday) }
  week
}

pub data Month {
  number: MonthNumber,
  first_day: DayNumber,
  first_weekday: Int where 0 <= it < 7,  // Monday is 0.
  size: Int where 28 <= it <= 31,
}

pub inline fn Month.new(number: MonthNumber) -> Month {
  first = Date { year: number / 12, month: number % 12 + 1, day: 1 }
  first_day = first.day_number()
  Month {
    number,
    first_day,
    first_weekday: (first_day + 3).floor_mod(7),  // Day 0 was a Thursday.
    size: time.days_in_month(first.year, first.month),
  }
}

pub inline fn number_of(month: YearMonth) -> MonthNumber { month.year * 12 + month.month - 1 }

pub inline fn month_of(date: Date) -> MonthNumber { date.year * 12 + date.month - 1 }

pub inline fn Month.all_days(self) -> Mask { masks.below(@size) }

// Returns the days that fall on any of these weekdays.
pub inline fn Month.on_weekdays(self, week: Week) -> Mask {
  claim every bit in 0..32 {
    masks.has(result, bit) == (bit < @size and masks.has(week, (@first_weekday + bit) % 7))
  }

  // The factor has every seventh bit set, so the product is six copies of the week in a row.
  six_weeks = u64(week) * 0x8_1020_4081
  u32.wrap(six_weeks >> @first_weekday) & @all_days()
}

// Returns the days from `first` to `last`, including both, that are in this month.
pub inline fn Month.between(self, first: DayNumber, last: DayNumber) -> Mask {
  masks.span(first - @first_day, last - @first_day) & @all_days()
}
