// Proves that any long enough run of years has one that's like any other.

part of steady

// Two months are alike if they're the same size, and start on the same day of a beat that repeats
// every `period` days.
spec fn are_alike(one: MonthNumber, other: MonthNumber, period: Period) -> Bool {
  Month(one).lacks == Month(other).lacks
    and Month(one).phase % period == Month(other).phase % period
}

type Period = Int where it == 14 or it == 28

// A year that has two more after it.
const trios = 9998
type Trio = Int where 0 <= it < trios

// Numbers the ways that three years in a row can lie over a beat.
fn kind_of(trio: Trio, period: Period) -> Int {
  claim 0 <= result < 4 * period

  leap = if is_leap(trio) {
    0
  } else if is_leap(trio + 1) {
    1
  } else if is_leap(trio + 2) {
    2
  } else {
    3
  }

  4 * (Month(12 * trio).phase % period) + leap
}

fn is_leap(year: Int) -> Bool { year % 4 == 0 and (year % 100 != 0 or year % 400 == 0) }

spec fn has_kind(start: Int, years: Int, kind: Int, period: Period) -> Bool {
  any trio: Trio {
    start <= trio < start + years and kind_of(trio, period) == kind
  }
}

spec fn always_has_every_kind(years: Int, period: Period) -> Bool {
  every kind in 0..4 * period {
    every start in 0..trios - years + 1 { has_kind(start, years, kind, period) }
  }
}

// What came of going through all the years. A proof only knows a constant's value and its type, so
// the type has to say what the value means.
type Survey { period: Period, years: Size, has_every_kind: Bool }
  claim if @has_every_kind { always_has_every_kind(@years, @period) }

const two_week_survey = survey(years_for_two_weeks, 14)
const four_week_survey = survey(years_for_four_weeks, 28)

fn survey(years: Size, period: Period) -> Survey {
  Survey { period, years, has_every_kind: has_every_kind(years, period) }
}

fn has_every_kind(years: Size, period: Period) -> Bool {
  claim if result { always_has_every_kind(years, period) }

  var last_seen = [-1; 4 * 28]
  for trio in 0..trios {
    invariant every kind in 0..4 * period {
      every start in 0..last_seen[kind] + 1 { has_kind(start, years, kind, period) }
    }

    kind = kind_of(trio, period)
    if trio - last_seen[kind] > years { return false }
    last_seen[kind] = trio
  }

  every kind in 0..4 * period { trios - last_seen[kind] <= years }
}

spec fn years_for(period: Period) -> Int {
  if period == 14 { years_for_two_weeks } else { years_for_four_weeks }
}

proof fn recurs(trio: Trio, start: Int, period: Period) {
  require 0 <= start <= trios - years_for(period)
  claim has_kind(start, years_for(period), kind_of(trio, period), period)

  trust(if period == 14 { two_week_survey } else { four_week_survey })
}

proof fn trust(found: Survey) {
  require found.has_every_kind
  claim always_has_every_kind(found.years, found.period)
}

// Trios of one kind are alike month for month.
proof fn stay_alike(one: Trio, other: Trio, period: Period, months_in: Int) {
  require kind_of(one, period) == kind_of(other, period), 0 <= months_in < 36
  decreases months_in
  claim are_alike(12 * one + months_in, 12 * other + months_in, period)

  have_the_same_leap_year(one, other, period)
  has_its_size(one + months_in / 12, months_in % 12)
  has_its_size(other + months_in / 12, months_in % 12)
  if months_in > 0 {
    stay_alike(one, other, period, months_in - 1)
    months.follows_on(12 * one + months_in - 1)
    months.follows_on(12 * other + months_in - 1)
  }
}

proof fn have_the_same_leap_year(one: Trio, other: Trio, period: Period) {
  require kind_of(one, period) == kind_of(other, period)
  claim every years_in in 0..3 { is_leap(one + years_in) == is_leap(other + years_in) }
}

proof fn has_its_size(year: Int, month: Int) {
  require 0 <= year <= 9999, 0 <= month < 12
  claim Month(12 * year + month).lacks == match month {
    1 => if is_leap(year) { 2 } else { 3 }
    3 | 5 | 8 | 10 => 1
    else => 0
  }
}
