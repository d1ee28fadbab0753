// Numbers the months, and works out how each one lies over the days and the weeks.

part proofs/months

import time { Date, YearMonth }
import ./masks { Mask }
import ./meetmask { Weekday }

// These are the limits of a Date.
pub const first_date = Date { year: 0, month: 1, day: 1 }
pub const last_date = Date { year: 9999, month: 12, day: 31 }

// January of the year 0 is month 0.
pub const last_month = 10_000 * 12 - 1
pub type MonthNumber = Int where 0 <= it <= last_month

// A set of days that repeats every four weeks, as any set of weekdays does. Bit 0 is a Monday, and
// the top four bits repeat the lowest four.
pub type Beat = u32

pub const days_in_beat = 28
pub const every_day: Beat = 0xffff_ffff

// A day's place in a Beat.
pub type Phase = Int where 0 <= it < days_in_beat

pub spec fn is_beat(beat: Beat) -> Bool { beat >> days_in_beat == beat % 16 }

pub spec fn weekday_of(date: Date) -> Weekday { Weekday.all[date.weekday() - 1] }

// Day 0 is a Thursday.
pub fn phase_of(day_number: i32) -> Phase { (Int(day_number) + 3).floor_mod(days_in_beat) }

pub spec fn is_weekly(beat: Beat) -> Bool { beat >> 7 == beat % (1 << 25) }

pub fn beat_of(weekdays: [Weekday]) -> Beat {
  claim is_weekly(result)
  claim every weekday: Weekday { masks.has(result, Int(weekday)) == weekdays.has(weekday) }
  claim if weekdays.size == 1 { result == u32(0x1020_4081) <<% Int(weekdays[0]) }

  // The constant has every seventh bit set.
  var beat: Beat = 0
  for at, weekday in weekdays {
    invariant is_weekly(beat)
    invariant (at != 0 or beat == 0) and (at != 1 or beat == u32(0x1020_4081) <<% Int(weekdays[0]))
    invariant every other: Weekday { masks.has(beat, Int(other)) == weekdays[..at].has(other) }

    beat |= u32(0x1020_4081) <<% Int(weekday)
  }

  beat
}

// How a month lies over the weeks. The low five bits are the Phase of its first day, and the next
// two are the days that it lacks of 31.
pub type Shape = u8 where it < 128 and it % 32 < days_in_beat

// This takes 120 KB. A table of one 1,600-year cycle would put a division in every lookup.
const shapes = Shapes { by_month: lay_out_months() }

type Shapes { by_month: [Shape; last_month + 1] }
  where every number in 0..=last_month {
    31 - by_month[number] / 32 == size_of(number) and by_month[number] % 32 == first_phase(number)
  }

fn lay_out_months() -> [Shape; last_month + 1] {
  var by_month: [Shape; last_month + 1] = [0; last_month + 1]
  var phase = phase_of(i32(first_date.day_number()))
  for number in 0..=last_month {
    size = size_of(number)
    by_month[number] = u8(phase + 32 * (31 - size))
    phase = (phase + size) % days_in_beat
  }

  by_month
}

pub fn size_of(number: MonthNumber) -> Int { time.days_in_month(number / 12, number % 12 + 1) }

fn first_phase(number: MonthNumber) -> Phase {
  phase_of(i32(Date { year: number / 12, month: number % 12 + 1, day: 1 }.day_number()))
}

pub inline fn shape_of(number: MonthNumber) -> Shape { shapes.by_month[number] }

pub data Month { number: MonthNumber, phase: Phase, lacks: Int where 0 <= it <= 3 }

pub inline fn Month.new(number: MonthNumber) -> Month {
  claim result.number == number and 31 - result.lacks == size_of(number)

  shape = shape_of(number)
  Month { number, phase: shape % 32, lacks: shape / 32 }
}

pub inline fn number_of(month: YearMonth) -> MonthNumber { month.year * 12 + month.month - 1 }

pub inline fn month_of(date: Date) -> MonthNumber { date.year * 12 + date.month - 1 }

pub inline fn Month.first_day(self) -> Date {
  Date { year: @number / 12, month: @number % 12 + 1, day: 1 }
}

pub inline fn Month.all_days(self) -> Mask { u32(0x7fff_ffff) >> @lacks }

// Returns the days that are on the beat. It runs on past the month's end.
pub inline fn Month.on_beat(self, beat: Beat) -> Mask {
  claim if is_beat(beat) {
    every bit in 0..31 {
      masks.has(result, bit) == masks.has(beat, (@phase + bit) % days_in_beat)
    }
  }

  (beat >> @phase) | (beat <<% (days_in_beat - @phase))
}

// Does what Date.of does, but returns none for February 29 too. That way it needs no branch on the
// month, which a processor seldom guesses.
pub inline fn usual_date(year: Int, month: time.Month, day: Int) -> Date? {
  // Each month's days beyond 28 take two bits.
  size = 28 + ((0x3bb_eecc >> (2 * month)) & 3)
  if 0 <= year <= 9999 and 1 <= day <= size { Date { year, month, day } } else { none }
}
