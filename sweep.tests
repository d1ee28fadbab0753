import time { Date }
import ./calendar { Calendar }
import ./meetmask { Interval, Pattern, Shift, Weekday }
import ./rule { Rule }
import ./scan { slot_of }
import ./series { Series }
import ./tests/helpers { series_of }
import ./tests/samples { Era, Sampler }

// Returns a window of up to `most` months on each side of one of the sampler's days.
fn any_window(edit sampler: Sampler, most: Int) -> Window {
  slot = slot_of(sampler.day())
  Window {
    first: max(slot - sampler.below(32 * most), 0),
    last: min(slot + sampler.below(32 * most), scan.last_slot),
  }
}

test "blocks find what a month at a time does" (seed: u32, era: Era) {
  var sampler = Sampler(seed, era)
  (calendar, other_calendar) = (sampler.calendar().0, sampler.calendar().0)
  (series, other_series) = (sampler.series().0, sampler.series().0)
  both = [Schedule(series, calendar), Schedule(other_series, other_calendar)]
  for _ in 0..8 {
    window = any_window(edit sampler, 70)
    for direction in Direction.all {
      expect nearest(both, window, direction) == nearest_by_month(both, window, direction)
      expect nearest(both[..1], window, direction) == nearest_by_month(both[..1], window, direction)
    }
  }
}

// Returns a series that meets once in decades, if ever. It may start, end or be canceled centuries
// after the year 2000.
fn rare_series(edit sampler: Sampler, calendar: Calendar) -> Series {
  var series = Series()
  for _ in 0..1 + sampler.below(2) {
    var pattern = if sampler.one_in(4) {
      Pattern {
        weekdays: [Weekday.all[sampler.below(7)]],
        nth: :in_year([53, -53][sampler.below(2)]),
        year_starts_in: 1 + sampler.below(12),
      }
    } else {
      Pattern {
        months: [2],
        days: [29],
        interval: :days([7, 14, 28, 21][sampler.below(4)], sampler.day()),
      }
    }

    if sampler.one_in(2) { pattern.starts = far_date(edit sampler) }
    series.add(Rule.compile(pattern), Shift.all[sampler.below(3)])
  }

  if sampler.one_in(2) {
    ends = far_date(edit sampler)
    series.except(Rule.compile(Pattern { ends }))
  }

  // Canceling the next meetings leaves a gap that a search mustn't take to be endless.
  for _ in 0..sampler.below(8) {
    window = Window { first: 32 * 12 * 2000, last: 32 * 12 * 2900 }
    if nearest_by_month([Schedule(series, calendar)], window, :forward) is some(slot) {
      series.cancel(scan.date_of(slot))
    }
  }

  series
}

fn far_date(edit sampler: Sampler) -> Date {
  Date { year: 2000 + sampler.below(900), month: 1 + sampler.below(12), day: 1 + sampler.below(28) }
}

test "skipping centuries misses nothing" (seed: u32) {
  var sampler = Sampler(seed, :leap_year)
  var calendar = sampler.calendar().0
  if sampler.one_in(3) { calendar.mark_available(far_date(edit sampler)) }
  (series, other_series) =
    (rare_series(edit sampler, calendar), rare_series(edit sampler, calendar))
  both = [Schedule(series, calendar), Schedule(other_series, calendar)]
  window = Window {
    first: 32 * 12 * 1900 + sampler.below(50_000),
    last: 32 * 12 * 3000 - sampler.below(50_000),
  }

  for direction in Direction.all {
    expect nearest(both, window, direction) == nearest_by_month(both, window, direction)
    expect nearest(both[..1], window, direction) == nearest_by_month(both[..1], window, direction)
  }
}

// Draws dates, and series that seldom meet, for a search of some centuries anywhere in the dates.
type Ages { sampler: Sampler, first_year: Int }

const years_in_ages = 800

fn Ages.new(seed: u32) -> Ages {
  var sampler = Sampler.anywhere(seed, 1)
  first_year =
    (sampler.days[0].year - sampler.below(years_in_ages)).clamp(0, 10_000 - years_in_ages)
  Ages { sampler, first_year }
}

fn Ages.window(self) -> Window {
  Window { first: 32 * 12 * @first_year, last: 32 * 12 * (@first_year + years_in_ages) - 1 }
}

fn Ages.day(edit self) -> Date {
  year = @first_year + @sampler.below(years_in_ages)
  Date { year, month: 1 + @sampler.below(12), day: 1 }.with_day(1 + @sampler.below(31))
}

fn Ages.beat(edit self) -> Interval {
  match @sampler.below(8) {
    0 => :weeks(3, @day())  // This one can't be skipped, and mustn't be.
    1 => :months([5, 24, 48][@sampler.below(3)], @day().year_month())
    2 => :weeks([2, 4][@sampler.below(2)], @day())
    else => :days([7, 14, 28][@sampler.below(3)], @day())
  }
}

fn Ages.rare_pattern(edit self) -> Pattern {
  weekdays = [Weekday.all[@sampler.below(7)]]
  sign = [1, -1][@sampler.below(2)]
  year_starts_in = 1 + @sampler.below(12)
  match @sampler.below(8) {
    0 => Pattern { weekdays, nth: :in_quarter(14 * sign), year_starts_in }
    1 => Pattern {
      weekdays,
      nth: :in_year(53 * sign),
      year_starts_in,
      working_days_only: @sampler.one_in(2),
    }
    2 => Pattern { nth: :in_year(366 * sign), year_starts_in }
    3 => Pattern { working_days_only: true, nth: :in_year(262 * sign), year_starts_in }
    4 => Pattern { interval: :days(28, @day()), nth: :in_year(14 * sign), year_starts_in }
    5 => Pattern { months: [2], nth: :in_month(5 * sign), weekdays }
    6 => Pattern { months: [[12, 1][@sampler.below(2)]], days: [sign], interval: @beat() }
    else => @sampler.common_pattern()
  }
}

// Any kind of rule is made rare here, by limits that leave it a day in decades.
fn Ages.series(edit self, calendar: Calendar) -> Series {
  var series = Series()
  for _ in 0..1 + @sampler.below(2) {
    var pattern = @rare_pattern()
    match @sampler.below(4) {
      0 => pattern = Pattern { ..pattern, starts: @day(), ends: none }
      1 => pattern = Pattern { ..pattern, starts: none, ends: @day() }
      else => {}
    }

    series.add(Rule.compile(pattern), Shift.all[@sampler.below(3)])
  }

  if @sampler.one_in(2) { series.limit_to(Rule.compile(Pattern { interval: @beat() })) }
  if @sampler.one_in(4) {
    series.limit_to(Rule.compile(Pattern { months: [2], days: [29] }))
  }

  if @sampler.one_in(4) { series.except(Rule.compile(Pattern { ends: @day() })) }
  if @sampler.one_in(4) { series.except(Rule.compile(Pattern { starts: @day() })) }

  // Canceling a run of meetings leaves a gap that a search mustn't take to be endless.
  direction = Direction.all[@sampler.below(2)]
  var rest = @window()
  for _ in 0..@sampler.below(12) {
    slot = nearest_by_month([Schedule(series, calendar)], rest, direction) else break
    series.cancel(scan.date_of(slot))
    rest = beyond(rest, slot, direction)
  }

  series
}

fn Ages.calendar(edit self) -> Calendar {
  var calendar = match @sampler.below(6) {
    0 => @sampler.calendar().0
    1 => Calendar([])
    2 => Calendar(Weekday.all)
    else => Calendar()
  }

  if @sampler.one_in(3) { calendar.mark_available(@day()) }
  if @sampler.one_in(4) {
    start = @day()
    for offset in 0..@sampler.below(70) {
      calendar.mark_unavailable(start.plus_days(offset) else break)
    }
  }

  calendar
}

fn beyond(window: Window, slot: Slot, direction: Direction) -> Window {
  if direction is :forward {
    Window { ..window, first: slot + 1 }
  } else {
    Window { ..window, last: slot - 1 }
  }
}

test "skipping centuries misses nothing, for any kind of rule and anywhere in the dates" (
  seed: u32,
) {
  set_time_limit(120s)
  var ages = Ages(seed)
  (calendar, other_calendar) = (ages.calendar(), ages.calendar())
  (series, other_series) = (ages.series(calendar), ages.series(other_calendar))
  both = [Schedule(series, calendar), Schedule(other_series, other_calendar)]
  for count in 1..=2 {
    for direction in Direction.all {
      var rest = ages.window()
      for _ in 0..5 {
        found = nearest(both[..count], rest, direction)
        expect found == nearest_by_month(both[..count], rest, direction)
        rest = beyond(rest, found else break, direction)
      }
    }
  }
}

// Calling off a run of rare meetings leaves a gap that a search mustn't take to be endless.
test "skipping centuries misses nothing beyond the meetings that are called off" (seed: u32) {
  set_time_limit(120s)
  var ages = Ages(seed)
  calendar = ages.calendar()
  var series = ages.series(calendar)
  direction = Direction.all[seed % 2]
  for _ in 0..12 {
    found = nearest([Schedule(series, calendar)], ages.window(), direction)
    expect found == nearest_by_month([Schedule(series, calendar)], ages.window(), direction)
    expect series.call_off(calendar, scan.date_of(found else break))
  }
}

// A move leaves a gap, and puts a meeting where its rule has none, perhaps centuries after it ends.
test "skipping centuries misses no meeting that's been moved" (seed: u32) {
  set_time_limit(120s)
  var ages = Ages(seed)
  calendar = ages.calendar()
  var series = ages.series(calendar)
  direction = Direction.all[seed % 2]
  for _ in 0..12 {
    found = nearest([Schedule(series, calendar)], ages.window(), direction)
    expect found == nearest_by_month([Schedule(series, calendar)], ages.window(), direction)
    expect series.move(calendar, scan.date_of(found else break), ages.day()) != :no_meeting
  }
}

// A search that skipped nothing would give the right answers too, so no claim says this.
test "an empty search does skip to the end of a steady stretch" {
  series = series_of(Pattern { months: [2], days: [30] }, :later)
  calendar = Calendar()
  schedules = [Schedule(series, calendar)]
  size = try steady.months_of_every_kind(schedules)
  direction = each(Direction.all)
  (sample, rest) = split(Window { first: 32 * 12, last: 32 * 12 * 9999 }, size, direction)
  left = without_repeats(schedules, sample, rest, direction)
  expect size < 12 * 100 and left.last / 32 - left.first / 32 <= steady.margin
}
