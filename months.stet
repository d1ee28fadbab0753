// Numbers the months, and works out how each one lies over the days and the weeks.

import time { Date, YearMonth }
import ./masks { Mask }

// These are the limits of a Date.
pub const first_date = Date { year: 0, month: 1, day: 1 }
pub const last_date = Date { year: 9999, month: 12, day: 31 }

// January of the year 0 is month 0.
pub const last_month = 10_000 * 12 - 1
pub type MonthNumber = Int where 0 <= it <= last_month

pub type Weekday = monday | tuesday | wednesday | thursday | friday | saturday | sunday

// A set of days that repeats every four weeks, as any set of weekdays does. Bit 0 is a Monday, and
// the top four bits repeat the lowest four.
pub type Beat = u32

pub const days_in_beat = 28
pub const every_day: Beat = 0xffff_ffff

// A day's place in a Beat.
pub type Phase = Int where 0 <= it < days_in_beat

pub spec fn is_beat(beat: Beat) -> Bool { beat >> days_in_beat == beat % 16 }

pub spec fn weekday_of(date: Date) -> Weekday { Weekday.all[date.weekday() - 1] }

// Day 0 is a Thursday.
pub fn phase_of(day_number: i32) -> Phase { (Int(day_number) + 3).floor_mod(days_in_beat) }

pub spec fn is_weekly(beat: Beat) -> Bool { beat >> 7 == beat % (1 << 25) }

pub fn beat_of(weekdays: [Weekday]) -> Beat {
  claim is_weekly(result)
  claim every weekday: Weekday { masks.has(result, Int(weekday)) == weekdays.has(weekday) }
  claim if weekdays.size == 1 { result == u32(0x1020_4081) <<% Int(weekdays[0]) }

  // The constant has every seventh bit set.
  var beat: Beat = 0
  for at, weekday in weekdays {
    invariant is_weekly(beat)
    invariant (at != 0 or beat == 0) and (at != 1 or beat == u32(0x1020_4081) <<% Int(weekdays[0]))
    invariant every other: Weekday { masks.has(beat, Int(other)) == weekdays[..at].has(other) }

    beat |= u32(0x1020_4081) <<% Int(weekday)
  }

  beat
}

// How a month lies over the weeks. The low five bits are the Phase of its first day, and the next
// two are the days that it lacks of 31.
pub type Shape = u8 where it < 128 and it % 32 < days_in_beat

// This takes 120 KB. A table of one 1,600-year cycle would put a division in every lookup.
const shapes = Shapes { by_month: lay_out_months() }

type Shapes { by_month: [Shape; last_month + 1] }
  where every number in 0..=last_month {
    31 - by_month[number] / 32 == size_of(number) and by_month[number] % 32 == first_phase(number)
  }

fn lay_out_months() -> [Shape; last_month + 1] {
  var by_month: [Shape; last_month + 1] = [0; last_month + 1]
  var phase = phase_of(i32(first_date.day_number()))
  for number in 0..=last_month {
    size = size_of(number)
    by_month[number] = u8(phase + 32 * (31 - size))
    phase = (phase + size) % days_in_beat
  }

  by_month
}

pub fn size_of(number: MonthNumber) -> Int { time.days_in_month(number / 12, number % 12 + 1) }

fn first_phase(number: MonthNumber) -> Phase {
  phase_of(i32(Date { year: number / 12, month: number % 12 + 1, day: 1 }.day_number()))
}

pub inline fn shape_of(number: MonthNumber) -> Shape { shapes.by_month[number] }

pub data Month { number: MonthNumber, phase: Phase, lacks: Int where 0 <= it <= 3 }

pub inline fn Month.new(number: MonthNumber) -> Month {
  claim result.number == number and 31 - result.lacks == size_of(number)

  shape = shape_of(number)
  Month { number, phase: shape % 32, lacks: shape / 32 }
}

pub inline fn number_of(month: YearMonth) -> MonthNumber { month.year * 12 + month.month - 1 }

pub inline fn month_of(date: Date) -> MonthNumber { date.year * 12 + date.month - 1 }

pub inline fn Month.first_day(self) -> Date {
  Date { year: @number / 12, month: @number % 12 + 1, day: 1 }
}

pub inline fn Month.all_days(self) -> Mask { u32(0x7fff_ffff) >> @lacks }

// Returns the days that are on the beat. It runs on past the month's end.
pub inline fn Month.on_beat(self, beat: Beat) -> Mask {
  claim if is_beat(beat) {
    every bit in 0..31 {
      masks.has(result, bit) == masks.has(beat, (@phase + bit) % days_in_beat)
    }
  }

  (beat >> @phase) | (beat <<% (days_in_beat - @phase))
}

// Does what Date.of does, but returns none for February 29 too. That way it needs no branch on the
// month, which a processor seldom guesses.
pub inline fn usual_date(year: Int, month: time.Month, day: Int) -> Date? {
  // Each month's days beyond 28 take two bits.
  size = 28 + ((0x3bb_eecc >> (2 * month)) & 3)
  if 0 <= year <= 9999 and 1 <= day <= size { Date { year, month, day } } else { none }
}

// The table agrees with the calendar of the time module.
pub proof fn lies_in_its_month(date: Date) {
  month = Month(month_of(date))

  claim 31 - month.lacks == time.days_in_month(date.year, date.month)
  claim date.day_number() == month.first_day().day_number() + date.day - 1
  claim (month.phase + date.day - 1) % days_in_beat
    == (date.day_number() + 3).floor_mod(days_in_beat)
  claim (month.phase + date.day - 1) % days_in_beat % 7 == date.weekday() - 1

  time.day_number_matches_epoch_day(date)
  time.day_number_matches_epoch_day(month.first_day())
}

// A weekly beat falls on the weekdays that its first seven bits name.
pub proof fn falls_by_weekday(beat: Beat, date: Date) {
  require is_weekly(beat)

  month = Month(month_of(date))

  claim masks.has(month.on_beat(beat), date.day - 1) == masks.has(beat, Int(weekday_of(date)))

  lies_in_its_month(date)
  has_its_weekday(beat, date)
}

proof fn repeats_each_week(beat: Beat, phase: Phase) {
  require is_weekly(beat)
  claim is_beat(beat) and masks.has(beat, phase) == masks.has(beat, phase % 7) by bits
}

// Each month starts where the one before it ends.
pub proof fn follows_on(number: MonthNumber) {
  require number < last_month

  (month, next) = (Month(number), Month(number + 1))

  claim next.phase == (month.phase + 31 - month.lacks) % days_in_beat

  time.day_number_matches_epoch_day(month.first_day())
  time.day_number_matches_epoch_day(next.first_day())
  prove next.first_day().day_number() == month.first_day().day_number() + 31 - month.lacks by {
    cases number % 12
  }
}

pub proof fn Month.wraps_around(self, beat: Beat, bit: Int) {
  require 0 <= bit < 32
  claim masks.has(@on_beat(beat), bit)
    == (masks.has(beat, @phase + bit) or masks.has(beat, @phase + bit - days_in_beat))
}

pub proof fn has_its_weekday(beat: Beat, date: Date) {
  require is_weekly(beat)
  claim is_beat(beat)
  claim masks.has(beat, phase_of(i32(date.day_number()))) == masks.has(beat, Int(weekday_of(date)))

  lies_in_its_month(date)
  repeats_each_week(beat, phase_of(i32(date.day_number())))
  prove Int(weekday_of(date)) == date.weekday() - 1
}

pub proof fn ends_with_its_month(days: Mask, month: YearMonth) {
  require days & ~Month(number_of(month)).all_days() == 0
  claim days >> time.days_in_month(month.year, month.month) == 0

  lies_in_its_month(Date { year: month.year, month: month.month, day: 1 })
  masks.ends_at(days, Month(number_of(month)).lacks)
}
