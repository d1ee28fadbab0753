// Numbers the months, and works out how each one lies over the days and the weeks.

import time { Date, DayNumber, YearMonth }
import ./masks { Mask }

// These are the limits of a Date.
pub const first_date = Date { year: 0, month: 1, day: 1 }
pub const last_date = Date { year: 9999, month: 12, day: 31 }

// January of the year 0 is month 0.
pub const last_month = 10_000 * 12 - 1
pub type MonthNumber = Int where 0 <= it <= last_month

pub type Weekday = monday | tuesday | wednesday | thursday | friday | saturday | sunday

// A set of weekdays. Bit 0 is Monday, and bit 6 is Sunday.
pub type Week = u8 where it < 128

pub fn week_of(weekdays: [Weekday]) -> Week {
  var week: u8 = 0
  for weekday in weekdays { week |= u8(1) << Int(weekday) }
  week
}

pub data Month {
  number: MonthNumber,
  first_day: DayNumber,
  first_weekday: Int where 0 <= it < 7,  // Monday is 0.
  size: Int where 28 <= it <= 31,
}

// Dates and their weekdays repeat every 400 years, so one table serves for every month.
const months_in_cycle = 400 * 12
const days_in_cycle = 146_097
const layouts = Layouts { by_month: lay_out_cycle() }

type Layouts { by_month: [Layout; months_in_cycle] }
  where every number in 0..months_in_cycle { by_month[number].size == size_of(number) }

data Layout {
  days_before: u32 where it < days_in_cycle,  // Since the cycle began.
  first_weekday: u8 where it < 7,
  size: u8 where 28 <= it <= 31,
}

fn lay_out_cycle() -> [Layout; months_in_cycle] {
  var by_month = [layout_of(0); months_in_cycle]
  for number in 1..months_in_cycle { by_month[number] = layout_of(number) }
  by_month
}

fn layout_of(number: MonthNumber) -> Layout {
  require number < months_in_cycle

  first = Date { year: number / 12, month: number % 12 + 1, day: 1 }
  Layout {
    days_before: u32(time.days_between(first_date, first)),
    first_weekday: u8(first.weekday() - 1),
    size: u8(size_of(number)),
  }
}

pub fn size_of(number: MonthNumber) -> Int { time.days_in_month(number / 12, number % 12 + 1) }

const first_day_number = first_date.day_number()

pub inline fn Month.new(number: MonthNumber) -> Month {
  claim result.number == number and result.size == size_of(number)

  layout = layouts.by_month[number % months_in_cycle]
  Month {
    number,
    first_day: first_day_number + number / months_in_cycle * days_in_cycle + layout.days_before,
    first_weekday: layout.first_weekday,
    size: layout.size,
  }
}

pub inline fn number_of(month: YearMonth) -> MonthNumber { month.year * 12 + month.month - 1 }

pub inline fn month_of(date: Date) -> MonthNumber { date.year * 12 + date.month - 1 }

pub inline fn Month.all_days(self) -> Mask { (u32(1) << @size) - 1 }

// Returns the days that fall on any of these weekdays.
pub inline fn Month.on_weekdays(self, week: Week) -> Mask {
  claim every bit in 0..32 {
    masks.has(result, bit) == (bit < @size and masks.has(week, (@first_weekday + bit) % 7))
  }

  // The factor has every seventh bit set, so the product is six copies of the week in a row.
  six_weeks = u64(week) * 0x8_1020_4081
  u32.wrap(six_weeks >> @first_weekday) & @all_days()
}
