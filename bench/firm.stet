// Times a firm's calendars, all held at once: 2,000 people with 40 series each.
// The times go to standard error, and a checksum of each stage's answers to standard output.

import meetmask { Calendar, Pattern, Rule, Schedule, Search, Series, Shift, Weekday }
import random { Rng }
import time { Date, YearMonth }

const people_in_firm = 2000
const series_each = 40
const people_with_no_limit = 5

// The calendars cover ten years, and the questions are about five of them.
const first_year = 2025
const today = Date { year: 2027, month: 1, day: 7 }
const in_two_years = Date { year: 2029, month: 1, day: 6 }
const in_five_years = Date { year: 2032, month: 1, day: 6 }

data Person { calendar: Calendar, series: List<Series> }

fn days_after(date: Date, days: Int) -> Date { Date.from_day_number(date.day_number() + days) }

// Each year has about 40 unavailable days: 12 single ones, two weeks apart and two together.
fn any_calendar(edit rng: Rng) -> Calendar {
  var calendar = Calendar()
  for year in first_year..first_year + 10 {
    new_year = Date { year, month: 1, day: 1 }
    for _ in 0..12 {
      calendar.mark_unavailable(days_after(new_year, rng.below(365)))
    }

    for size in [7, 7, 14] {
      start = rng.below(365 - size)
      for day in start..start + size { calendar.mark_unavailable(days_after(new_year, day)) }
    }
  }

  calendar
}

fn any_pattern(edit rng: Rng) -> Pattern {
  weekday = Weekday.all[rng.below(5)]
  var pattern = match rng.below(40) {
    0..=9 => Pattern { weekdays: [weekday] }
    10..=17 => Pattern {
      weekdays: [weekday],
      interval: :weeks(2, days_after(today, rng.below(14))),
    }
    18..=20 => Pattern { weekdays: [weekday], nth: :in_month(1 + rng.below(4)) }
    21..=24 => Pattern {
      weekdays: [weekday],
      working_days_only: true,
      nth: :in_month(1 + rng.below(4)),
    }
    25..=27 => Pattern { weekdays: [weekday], working_days_only: true, nth: :in_month(-1) }
    28..=33 => Pattern { days: [1 + rng.below(31)] }
    34..=36 => Pattern { working_days_only: true, nth: :in_quarter(-1) }
    37..=38 => Pattern { months: [1 + rng.below(12)], days: [1 + rng.below(28)] }
    else => Pattern { weekdays: [weekday], nth: :in_year(1), year_starts_in: 1 + rng.below(12) }
  }

  if rng.below(3) == 0 {
    starts = days_after(today, rng.below(1460) - 730)
    pattern.starts = starts
    pattern.ends = days_after(starts, 365 + rng.below(1825))
  }

  pattern
}

fn any_exception(edit rng: Rng) -> Pattern {
  match rng.below(4) {
    0 => Pattern { months: [7 + rng.below(2)] }
    1 => Pattern { months: [12], days: [24, 25, 26, 27, 28, 29, 30, 31] }
    2 => Pattern { weekdays: [Weekday.all[rng.below(5)]], nth: :in_month(1) }
    else => {
      starts = days_after(today, rng.below(1825))
      Pattern { starts, ends: days_after(starts, 14 + rng.below(60)) }
    }
  }
}

fn any_series(edit rng: Rng, calendar: Calendar) -> Series {
  var series = Series()
  rules = match rng.below(20) {
    0 => 3
    1..=3 => 2
    else => 1
  }

  for _ in 0..rules {
    series.add(Rule.compile(any_pattern(edit rng)), Shift.all[rng.below(3)])
  }

  if rng.below(4) == 0 { series.except(Rule.compile(any_exception(edit rng))) }
  for _ in 0..rng.below(6) {
    around = days_after(today, rng.below(1825))
    search = Schedule(series, calendar).next(around, in_five_years)
    series.cancel(if search is :found(meeting) { meeting } else { around })
  }

  series
}

fn any_person(edit rng: Rng) -> Person {
  calendar = any_calendar(edit rng)
  series = List.filled_by(series_each, _ => any_series(edit rng, calendar))
  Person { calendar, series }
}

// Counts answers, and mixes them into a checksum.
type Tally { count: Int = 0, checksum: u64 = 0 }

fn Tally.add(edit self, answer: Int) {
  @count += 1
  @checksum = @checksum *% 31 +% u64.wrap(answer)
}

fn Tally.add_date(edit self, date: Date) { @add(512 * date.year + 32 * date.month + date.day) }

fn masks(people: [Person]) -> Tally {
  months = List.filled_by(60, at => YearMonth { year: today.year + at / 12, month: at % 12 + 1 })
  var tally = Tally {}
  for person in people {
    for series in person.series {
      schedule = Schedule(series, person.calendar)
      for month in months { tally.add(schedule.mask(month)) }
    }
  }

  tally
}

fn step_forward(people: [Person]) -> Tally {
  var tally = Tally {}
  for person in people {
    for series in person.series {
      schedule = Schedule(series, person.calendar)
      var day = today
      while schedule.next(day, in_five_years) is :found(meeting) {
        tally.add_date(meeting)
        day = meeting
      }
    }
  }

  tally
}

fn step_backward(people: [Person]) -> Tally {
  var tally = Tally {}
  for person in people {
    for series in person.series {
      schedule = Schedule(series, person.calendar)
      var day = in_five_years
      while schedule.previous(day, today) is :found(meeting) {
        tally.add_date(meeting)
        day = meeting
      }
    }
  }

  tally
}

fn clashes(people: [Person], search: fn(Schedule, Schedule) -> Search) -> Tally {
  var tally = Tally {}
  for person in people {
    for at, series in person.series {
      schedule = Schedule(series, person.calendar)
      for other in person.series[at + 1..] {
        if search(schedule, Schedule(other, person.calendar)) is :found(day) { tally.add_date(day) }
      }
    }
  }

  tally
}

fn report(stage: Str, work: fn() -> Tally) {
  start = Clock.monotonic()
  tally = work()
  Log.line("{stage}: {(Clock.monotonic() - start).ms()} ms")
  Console.print("{stage}: {tally.count} answers, checksum {tally.checksum.hex(16)}")
}

fn main() {
  start = Clock.monotonic()
  var rng = random.new(1)
  people = List.filled_by(people_in_firm, _ => any_person(edit rng))
  Log.line("build: {(Clock.monotonic() - start).ms()} ms")

  report("masks", () => masks(people))
  report("next", () => step_forward(people))
  report("previous", () => step_backward(people))
  report("clashes in two years", () => {
    clashes(people, (one, other) => one.first_clash(other, today, in_two_years))
  })

  report("clashes with no limit", () => {
    clashes(people[..people_with_no_limit], (one, other) => one.first_clash(other, today))
  })

  Log.line("total: {(Clock.monotonic() - start).ms()} ms")
}
