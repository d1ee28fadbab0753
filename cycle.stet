// Finds the days that are in every nth day, week or month.

part proofs/cycle

import time { Date }
import ./masks { Mask }
import ./meetmask { Interval, max_count }
import ./months { Beat, Month, days_in_beat }
import ./stencil { Stencil }

type Period = u32 where it >= 1

// A compiled Interval.
pub type Cycle =
  | unbroken
  | of_days(Teeth)
  | of_months(Period, i32)  // The period, and the number of a month that's in the cycle.

// A tooth is one day or one week wide. The comb has enough of them to cover a month, so any month's
// mask is the comb slid into place.
type Teeth {
  comb: u64,
  period: Period,
  tooth_end: i32,  // The number of the last day of any one tooth.
}
  claim width_of(@comb) <= @period
    and has_teeth(@comb, @period, width_of(@comb), 31 + first_tooth_end)

// The last day of the comb's first tooth is this bit, which leaves room for a week to end there.
const first_tooth_end = 6

// Returns none if the count is out of range.
pub fn Cycle.compile(interval: Interval) -> Cycle? {
  claim (result is not none) == interval.is_possible()
  claim every day: Date {
    if result is some(cycle) { cycle.has(day) == interval.has(day) }
  } by {
    has_its_days(result else :unbroken, interval, day)
  }

  if not (1 <= interval.count() <= max_count) { return none }

  match interval {
    :days(count, anchor) => :of_days(teeth(count, 1, anchor))
    :weeks(count, anchor) => :of_days(teeth(7 * count, 7, anchor))
    :months(count, anchor) => :of_months(u32(count), i32(months.number_of(anchor)))
  }
}

fn teeth(period: Int, width: Int, first_day: Date) -> Teeth {
  require width == 1 or width == 7, width <= period <= 7 * max_count
  claim result.period == period and width_of(result.comb) == width
  claim result.tooth_end == first_day.day_number() + width - 1

  tooth = u64(masks.below(width)) << (first_tooth_end + 1 - width)
  var comb: u64 = 0
  spec var end = 0
  for offset in 0..31 + first_tooth_end by period {
    // The comb has just the teeth that come before this one.
    invariant end == offset and offset % period == 0 and has_teeth(comb, period, width, offset)

    proof adds_a_tooth(comb, period, width, offset)
    comb |= tooth << offset
    spec end += period
  }

  proof is_complete(comb, period, width, end)
  Teeth { comb, period: u32(period), tooth_end: i32(first_day.day_number() + width - 1) }
}

// Returns the stencil narrowed to the cycle, if the cycle repeats in four weeks or in a year.
pub fn Cycle.folded_into(self, base: Stencil) -> Stencil? {
  claim if result is some(folded) {
    folded == Stencil { ..base, beat: folded.beat, months_of_year: folded.months_of_year }
      and (not months.is_beat(base.beat) or months.is_beat(folded.beat))
  }

  claim if result is some(folded) {
    every day: Date { folded.marks(day) == (base.marks(day) and @has(day)) }
  }

  match self {
    :unbroken => base
    :of_days(teeth) => Stencil { ..base, beat: base.beat & try teeth.beat() }
    :of_months(period, anchor) => {
      in_cycle = try stencil.every_nth_month(period, anchor)
      Stencil { ..base, months_of_year: base.months_of_year & in_cycle }
    }
  }
}

fn Teeth.beat(self) -> Beat? {
  claim if result is some(beat) { months.is_beat(beat) }
  claim if result is some(beat) {
    every day: Date {
      masks.has(beat, months.phase_of(i32(day.day_number()))) == @has(day.day_number())
    }
  }

  if days_in_beat % @period != 0 { return none }

  end = months.phase_of(@tooth_end) % Int(@period)
  four_weeks = u32.wrap((@comb <<% end) >> first_tooth_end) & masks.below(days_in_beat)
  prove every phase in 0..days_in_beat {
    masks.has(four_weeks | four_weeks <<% days_in_beat, phase)
      == ((end - phase).floor_mod(@period) < width_of(@comb))
  }

  prove every day: Date {
    (end - months.phase_of(i32(day.day_number()))).floor_mod(@period)
      == (Int(@tooth_end) - day.day_number()).floor_mod(@period)
  }

  four_weeks | four_weeks <<% days_in_beat
}

pub inline fn Cycle.mask(self, month: Month) -> Mask {
  match self {
    :unbroken => month.all_days()
    :of_days(teeth) => teeth.mask(month)
    :of_months(period, anchor) => {
      if (month.number - anchor) % Int(period) == 0 { month.all_days() } else { 0 }
    }
  }
}

inline fn Teeth.mask(self, month: Month) -> Mask {
  // Find the first tooth that ends in this month or later.
  end = (Int(@tooth_end) - month.first_day().day_number()).floor_mod(@period)
  if end >= 31 + first_tooth_end { return 0 }
  u32.wrap((@comb <<% end) >> first_tooth_end) & month.all_days()
}
