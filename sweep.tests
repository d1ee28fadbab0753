import time { Date }
import ./calendar { Calendar }
import ./months { Weekday }
import ./rule { Pattern, Rule }
import ./scan { slot_of }
import ./series { Series, Shift }
import ./tests/samples { Era, Sampler }

// Returns a window of up to `most` months on each side of one of the sampler's days.
fn any_window(edit sampler: Sampler, most: Int) -> Window {
  slot = slot_of(sampler.day())
  Window {
    first: max(slot - sampler.below(32 * most), 0),
    last: min(slot + sampler.below(32 * most), scan.last_slot),
  }
}

test "blocks find what a month at a time does" (seed: u32, era: Era) {
  var sampler = Sampler(seed, era)
  (calendar, other_calendar) = (sampler.calendar().0, sampler.calendar().0)
  (series, other_series) = (sampler.series().0, sampler.series().0)
  both = [Schedule(series, calendar), Schedule(other_series, other_calendar)]
  for _ in 0..8 {
    window = any_window(edit sampler, 70)
    for direction in Direction.all {
      expect nearest(both, window, direction) == nearest_by_month(both, window, direction)
      expect nearest(both[..1], window, direction) == nearest_by_month(both[..1], window, direction)
    }
  }
}

// Returns a series that meets once in decades, if ever. It may start, end or be canceled centuries
// after the year 2000.
fn rare_series(edit sampler: Sampler, calendar: Calendar) -> Series {
  var series = Series()
  for _ in 0..1 + sampler.below(2) {
    var pattern = if sampler.one_in(4) {
      Pattern {
        weekdays: [Weekday.all[sampler.below(7)]],
        nth: :in_year([53, -53][sampler.below(2)]),
        year_starts_in: 1 + sampler.below(12),
      }
    } else {
      Pattern {
        months: [2],
        days: [29],
        interval: :days([7, 14, 28, 21][sampler.below(4)], sampler.day()),
      }
    }

    if sampler.one_in(2) { pattern.starts = far_date(edit sampler) }
    series.add(Rule.compile(pattern), Shift.all[sampler.below(3)])
  }

  if sampler.one_in(2) {
    ends = far_date(edit sampler)
    series.except(Rule.compile(Pattern { ends }))
  }

  // Canceling the next meetings leaves a gap that a search mustn't take to be endless.
  for _ in 0..sampler.below(8) {
    window = Window { first: 32 * 12 * 2000, last: 32 * 12 * 2900 }
    if nearest_by_month([Schedule(series, calendar)], window, :forward) is some(slot) {
      series.cancel(scan.date_of(slot))
    }
  }

  series
}

fn far_date(edit sampler: Sampler) -> Date {
  Date { year: 2000 + sampler.below(900), month: 1 + sampler.below(12), day: 1 + sampler.below(28) }
}

test "skipping centuries misses nothing" (seed: u32) {
  var sampler = Sampler(seed, :leap_year)
  var calendar = sampler.calendar().0
  if sampler.one_in(3) { calendar.mark_available(far_date(edit sampler)) }
  (series, other_series) =
    (rare_series(edit sampler, calendar), rare_series(edit sampler, calendar))
  both = [Schedule(series, calendar), Schedule(other_series, calendar)]
  window = Window {
    first: 32 * 12 * 1900 + sampler.below(50_000),
    last: 32 * 12 * 3000 - sampler.below(50_000),
  }

  for direction in Direction.all {
    expect nearest(both, window, direction) == nearest_by_month(both, window, direction)
    expect nearest(both[..1], window, direction) == nearest_by_month(both[..1], window, direction)
  }
}
