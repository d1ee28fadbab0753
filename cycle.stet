// Finds the days that are in every nth day, week or month.

import time { Date, YearMonth }
import ./masks { Mask }
import ./months { Beat, Month, days_in_beat }
import ./stencil { Stencil }

// The cycle runs both ways from the day, week or month that's named, which is always in it.
pub type Interval =
  | days(Int, Date)
  | weeks(Int, Date)  // The date is the first day of a week, and may be any weekday.
  | months(Int, YearMonth)

// The number of days in 10,000 years. A longer interval couldn't repeat between two Dates.
pub const max_count = 3_652_425

type Period = u32 where it >= 1

// A compiled Interval.
pub type Cycle =
  | unbroken
  | of_days(Teeth)
  | of_months(Period, i32)  // The period, and the number of a month that's in the cycle.

// A tooth is one day or one week wide. The comb has enough of them to cover a month, so any month's
// mask is the comb slid into place.
data Teeth {
  comb: u64,
  period: Period,
  tooth_end: i32,  // The number of the last day of any one tooth.
}

// The last day of the comb's first tooth is this bit, which leaves room for a week to end there.
const first_tooth_end = 6

// Returns none if the count is out of range.
pub fn Cycle.compile(interval: Interval) -> Cycle? {
  if not (1 <= interval.count() <= max_count) { return none }

  match interval {
    :days(count, anchor) => :of_days(teeth(count, 1, anchor))
    :weeks(count, anchor) => :of_days(teeth(7 * count, 7, anchor))
    :months(count, anchor) => :of_months(u32(count), i32(months.number_of(anchor)))
  }
}

pub fn Interval.count(self) -> Int {
  match self {
    :days(count, _) | :weeks(count, _) | :months(count, _) => count
  }
}

fn teeth(period: Int, width: Int, first_day: Date) -> Teeth {
  require 1 <= width <= 7, width <= period <= 7 * max_count

  tooth = u64(masks.below(width)) << (first_tooth_end + 1 - width)
  var comb: u64 = 0
  for offset in 0..31 + first_tooth_end by period { comb |= tooth << offset }
  Teeth { comb, period: u32(period), tooth_end: i32(first_day.day_number() + width - 1) }
}

// Returns the stencil narrowed to the cycle, if the cycle repeats in four weeks or in a year.
pub fn Cycle.folded_into(self, base: Stencil) -> Stencil? {
  match self {
    :unbroken => base
    :of_days(teeth) => Stencil { ..base, beat: base.beat & try teeth.beat() }
    :of_months(period, anchor) => {
      in_cycle = try stencil.every_nth_month(period, anchor)
      Stencil { ..base, months_of_year: base.months_of_year & in_cycle }
    }
  }
}

fn Teeth.beat(self) -> Beat? {
  if days_in_beat % @period != 0 { return none }

  end = months.phase_of(@tooth_end) % Int(@period)
  four_weeks = u32.wrap((@comb <<% end) >> first_tooth_end) & masks.below(days_in_beat)
  four_weeks | four_weeks <<% days_in_beat
}

pub inline fn Cycle.mask(self, month: Month) -> Mask {
  match self {
    :unbroken => month.all_days()
    :of_days(teeth) => teeth.mask(month)
    :of_months(period, anchor) => {
      if (month.number - anchor) % Int(period) == 0 { month.all_days() } else { 0 }
    }
  }
}

inline fn Teeth.mask(self, month: Month) -> Mask {
  // Find the first tooth that ends in this month or later.
  end = (Int(@tooth_end) - month.first_day().day_number()).floor_mod(@period)
  if end >= 31 + first_tooth_end { return 0 }
  u32.wrap((@comb <<% end) >> first_tooth_end) & month.all_days()
}
