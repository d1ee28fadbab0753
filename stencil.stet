// The part of a rule that takes only a few instructions a month. For most rules, that's all of it.

part proofs/stencil

import time { Date }
import ./calendar { Calendar }
import ./masks { Mask }
import ./months { Beat, Month, MonthNumber }
import ./scan { PackedSlot, Window }

// The days that a stencil picks from. With `:working_term`, it picks the first or last working day
// of a quarter or a year, and its months are the ones at that end of a term.
pub type Scope = any_day | working_days | working_term

// A set of months. Bit 0 is January.
pub type MonthsOfYear = u16
pub const every_month: MonthsOfYear = 0xfff

// Returns the months that are a multiple of `period` from this one, if they're the same each year.
pub fn every_nth_month(period: Int, month: Int) -> MonthsOfYear? {
  require period >= 1
  claim (result is not none) == (12 % period == 0)
  claim if result is some(found) {
    every bit in 0..12 {
      masks.has(found, bit) == (bit % period == month.floor_mod(period))
    }
  }

  if 12 % period != 0 { return none }
  var found: MonthsOfYear = 0
  for bit in month.floor_mod(period)..12 by period {
    invariant bit % period == month.floor_mod(period)
    invariant every other in 0..12 {
      masks.has(found, other) == (other < bit and other % period == month.floor_mod(period))
    }

    found |= u16(1) << bit
  }

  found
}

pub data Stencil {
  beat: Beat = months.every_day,
  days_from_start: Mask = masks.below(31),
  days_from_end: Mask = 0,  // These are placed as in a month of 31 days.
  starts: PackedSlot = 0,
  ends: PackedSlot = scan.last_slot,
  months_of_year: MonthsOfYear = every_month,
  scope: Scope = :any_day,

  // 1 keeps the first of a month's matching days, -1 keeps the last, and 0 keeps them all.
  place: i8 = 0,
}

pub inline fn Stencil.first_month(self) -> MonthNumber { @starts / 32 }

pub inline fn Stencil.last_month(self) -> MonthNumber { @ends / 32 }

// Says whether the beat and the days of the month are all that there is to it.
pub fn Stencil.is_plain(self) -> Bool {
  @months_of_year == every_month
    and @scope is :any_day
    and @place == 0
    and @starts == 0
    and @ends >= scan.slot_of(months.last_date)
}

// `working` is the month's working days.
pub inline fn Stencil.due_days(self, calendar: Calendar, month: Month, working: Mask) -> Mask {
  claim if calendar.describes(month, working) { result == @days(calendar, month.number) }
  claim if month == Month(month.number) { result == @days_with(calendar, month.number, working) }

  if not @is_in(month.number) {
    if not calendar.may_close_for_a_month or not @ends_term_early(calendar, month.number) {
      return 0
    }
  }

  var days = @matching_days(month, working)
  if @place > 0 { days = masks.nth_lowest(days, @place - 1) }
  if @place < 0 { days = masks.nth_highest(days, -1 - @place) }
  @while_running(days, month.number)
}

pub inline fn Stencil.is_in(self, month: MonthNumber) -> Bool {
  @months_of_year == every_month or masks.has(@months_of_year, month % 12)
}

// Returns the days that would match if this were one of the stencil's months.
pub inline fn Stencil.matching_days(self, month: Month, working: Mask) -> Mask {
  allowed = if @scope is :any_day { month.all_days() } else { working }
  month.on_beat(@beat) & (@days_from_start | @days_from_end >> month.lacks) & allowed
}

// Drops the days before the stencil starts and after it ends.
pub inline fn Stencil.while_running(self, days: Mask, month: MonthNumber) -> Mask {
  claim result == days & @running(month)

  if 32 * month >= @starts and 32 * month + 30 <= @ends { return days }
  days & Window { first: @starts, last: @ends }.mask(month)
}

// Says whether this month stands in for the one at the end of its term, which happens if that and
// any between them have no working day.
fn Stencil.ends_term_early(self, calendar: Calendar, month: MonthNumber) -> Bool {
  claim result == @stands_in(calendar, month, 1)

  if @scope is not :working_term { return false }
  for distance in 1..12 {
    invariant @stands_in(calendar, month, distance) == @stands_in(calendar, month, 1)

    other = MonthNumber.of(if @place < 0 { month + distance } else { month - distance }) else break
    if calendar.working_days(Month(other)) != 0 { break }
    if @is_in(other) { return true }
  }

  false
}
