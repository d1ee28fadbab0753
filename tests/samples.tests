// Draws calendars, patterns and series that all concern the same few months, so that they meet
// often.

import meetmask { Calendar, Interval, Nth, Pattern, Rule, Series, Shift, Weekday }
import random { Rng }
import time { Date }
import ./dates { date }
import ./plain { PlainCalendar, PlainSeries }

// The days that a test looks at. The first and last eras touch the limits of a Date.
pub table Era | first: Str   | last: Str {
  earliest    | "0000-01-01" | "0001-02-28"
  leap_year   | "2027-11-01" | "2028-12-31"
  no_leap_day | "2099-11-01" | "2100-12-31"
  latest      | "9998-11-01" | "9999-12-31"
}

pub type Sampler { rng: Rng, pub readonly days: List<Date> }

pub fn Sampler.new(seed: u32, era: Era) -> Sampler {
  Sampler { rng: random.new(seed), days: date(era.first).through(date(era.last)) }
}

// Draws its own era of this many years. That's often at a limit of the dates, or across a century.
pub fn Sampler.anywhere(seed: u32, years: Int) -> Sampler {
  var rng = random.new(seed)
  year = match rng.below(6) {
    0 => 0
    1 => 10_000 - years
    2 => max(100 * (1 + rng.below(99)) - rng.below(years), 0)
    else => rng.below(10_000 - years)
  }

  last = Date { year: year + years - 1, month: 12, day: 31 }
  Sampler { rng, days: Date { year, month: 1, day: 1 }.through(last) }
}

pub fn Sampler.below(edit self, limit: Int) -> Int { @rng.below(limit) }

pub fn Sampler.one_in(edit self, times: Int) -> Bool { @below(times) == 0 }

pub fn Sampler.day(edit self) -> Date {
  at = @below(@days.size)
  @days[at]
}

// Returns 1 to `limit`, or the same below zero.
fn Sampler.signed(edit self, limit: Int) -> Int {
  (1 + @below(limit)) * if @one_in(2) { 1 } else { -1 }
}

fn Sampler.weekdays(edit self, most: Int) -> List<Weekday> {
  List.filled_by(1 + @below(most), _ => Weekday.all[@below(7)])
}

// Returns one calendar in both forms. In half of them, a run of marks may cover whole months.
pub fn Sampler.calendar(edit self) -> (Calendar, PlainCalendar) {
  work_week = @weekdays(14)
  var calendar = Calendar(work_week), plain = PlainCalendar(work_week)
  longest = if @one_in(2) { 100 } else { 25 }
  for _ in 0..@below(12) {
    is_available = @one_in(4)
    start = if @one_in(10) { 0 } else { @below(@days.size) }
    size = 1 + @below(if @one_in(4) { longest } else { 4 })
    for day in @days[start..].first_items(size) {
      if is_available { calendar.mark_available(day) } else { calendar.mark_unavailable(day) }
      plain.mark(day, is_available)
    }
  }

  (calendar, plain)
}

// Returns a calendar where meetings may have to go a long way. Either it closes for up to two years
// at a time, or it has no work week and only a few working days.
pub fn Sampler.sparse_calendar(edit self) -> (Calendar, PlainCalendar) {
  if @one_in(4) {
    var calendar = Calendar([]), plain = PlainCalendar([])

    // A working day beyond each end makes the rota cover the months between, so that their meetings
    // are displaced.
    ends = [@days[0].plus_days(-7), @days[@days.size - 1].plus_days(7)].filter_map(day => day)
    for day in ends + List.filled_by(@below(12), _ => @day()) {
      calendar.mark_available(day)
      plain.mark(day, true)
    }

    return (calendar, plain)
  }

  var (calendar, plain) = @calendar()
  for _ in 0..1 + @below(2) {
    (start, size) = (@below(@days.size), 20 + @below(710))
    for day in @days[start..].first_items(size) {
      calendar.mark_unavailable(day)
      plain.mark(day, false)
    }
  }

  (calendar, plain)
}

// Returns a rota that's filled in for a few runs of days, so that it usually begins and ends among
// the days that a test looks at. A run that's marked unavailable may empty a month at either end.
pub fn Sampler.rota(edit self) -> (Calendar, PlainCalendar) {
  var rota = Calendar([]), plain = PlainCalendar([]), start = @below(@days.size)
  for run in 0..@below(6) {
    is_available = run == 0 or @one_in(2)
    if @one_in(2) { start = @below(@days.size) }
    size = 1 + @below(if @one_in(3) { 3 } else { 90 })
    for day in copy @days[start..].first_items(size) {
      if is_available and @one_in(3) { continue }
      if is_available { rota.mark_available(day) } else { rota.mark_unavailable(day) }
      plain.mark(day, is_available)
    }
  }

  (rota, plain)
}

// Returns one series in both forms.
pub fn Sampler.series(edit self) -> (Series, PlainSeries) {
  var series = Series(), plain = PlainSeries {}
  for _ in 0..1 + @below(3) { plain.rules.push((@either_pattern(), Shift.all[@below(3)])) }
  while @one_in(4) { plain.exceptions.push(@either_pattern()) }
  while @one_in(10) { plain.limits.push(@either_pattern()) }
  for _ in 0..@below(if @one_in(2) { 30 } else { 6 }) { plain.canceled.push(@day()) }

  for (pattern, shift) in plain.rules { series.add(Rule.compile(pattern), shift) }
  for pattern in plain.exceptions { series.except(Rule.compile(pattern)) }
  for pattern in plain.limits { series.limit_to(Rule.compile(pattern)) }
  for day in plain.canceled { series.cancel(day) }
  (series, plain)
}

pub fn Sampler.either_pattern(edit self) -> Pattern {
  if @one_in(2) { @common_pattern() } else { @pattern() }
}

pub fn Sampler.pattern(edit self) -> Pattern {
  var pattern = Pattern { working_days_only: @one_in(4) }
  if @one_in(2) { pattern.weekdays = @weekdays(4) }
  if @one_in(3) {
    pattern.days = List.filled_by(1 + @below(6), _ => @signed(31))
  }

  if @one_in(4) {
    pattern.months = List.filled_by(1 + @below(8), _ => 1 + @below(12))
  }

  if @one_in(3) { pattern.interval = @interval() }
  if @one_in(2) { pattern.nth = @nth() }
  if @one_in(2) { pattern.year_starts_in = 1 + @below(12) }

  @bound(edit pattern)
  pattern
}

// Returns a pattern of the kind that people's meetings have.
pub fn Sampler.common_pattern(edit self) -> Pattern {
  var pattern = Pattern { working_days_only: @one_in(3), year_starts_in: 1 + @below(12) }
  if @one_in(5) {
    pattern.days = [if @one_in(2) { @signed(3) } else { @signed(31) }]
  } else {
    if not @one_in(4) {
      pattern.weekdays = @weekdays(if @one_in(4) { 3 } else { 1 })
    }

    place = @signed(if @one_in(2) { 1 } else { 6 })
    if @one_in(2) {
      pattern.nth = [Nth.in_month(place), Nth.in_quarter(place), Nth.in_year(place)][@below(3)]
    }
  }

  if @one_in(8) { pattern.months = [1 + @below(12)] }
  if @one_in(4) {
    anchor = @day()
    pattern.interval = match @below(4) {
      0 => :days([2, 4, 7, 14, 28][@below(5)], anchor)
      1 => :months([2, 3, 4, 6, 12][@below(5)], anchor.year_month())
      else => :weeks(1 + @below(4), anchor)
    }
  }

  @bound(edit pattern)
  pattern
}

// Sometimes gives the pattern a start or an end.
fn Sampler.bound(edit self, edit pattern: Pattern) {
  (one, other) = (@day(), @day())
  if @one_in(3) {
    pattern.starts = if one < other { one } else { other }
  }

  if @one_in(3) {
    pattern.ends = if one < other { other } else { one }
  }
}

fn Sampler.interval(edit self) -> Interval {
  count = 1 + @below(if @one_in(3) { 45 } else { 4 })
  anchor = @day()
  match @below(3) {
    0 => :days(count, anchor)
    1 => :weeks(count, anchor)
    else => :months(count, anchor.year_month())
  }
}

fn Sampler.nth(edit self) -> Nth {
  is_far = @one_in(8)
  match @below(4) {
    0 => :in_year(@signed(if is_far { 100 } else { 12 }))
    1 => :in_quarter(@signed(if is_far { 92 } else { 8 }))
    else => :in_month(@signed(if is_far { 31 } else { 4 }))
  }
}
