// Times each kind of question, on a calendar that has a century of holidays.

import meetmask { Calendar, Pattern, Rule, Schedule, Series, Shift }
import random
import time { Date }
import extra/timing

const first_day = Date { year: 2000, month: 1, day: 7 }  // This is a Friday.

fn random_days(count: Size, seed: u32) -> List<Date> {
  var rng = random.new(seed)
  List.filled_by(count, _ => Date.from_day_number(first_day.day_number() + rng.below(36_500)))
}

fn series_of(pattern: Pattern, shift: Shift) -> Series {
  var series = Series()
  series.add(Rule.compile(pattern), shift)
  series
}

fn main() {
  var calendar = Calendar()
  for day in random_days(3000, 1) { calendar.mark_unavailable(day) }

  tuesdays = series_of(Pattern { weekdays: [:tuesday], nth: :in_month(2) }, :later)
  fridays = series_of(Pattern { interval: :days(14, first_day) }, :earlier)
  closes = series_of(Pattern { working_days_only: true, nth: :in_quarter(-1) }, :skip)
  ended = series_of(Pattern { weekdays: [:monday], ends: first_day }, :later)
  impossible = series_of(Pattern { months: [2], days: [30] }, :later)

  days = timing.inputs(random_days(4096, 2))
  few_days = timing.inputs(random_days(4, 3))
  report = timing.run((edit bench) => {
    bench.time("mask, second Tuesday", days, day => {
      Schedule(tuesdays, calendar).mask(day.year_month())
    })

    bench.time("next, second Tuesday", days, day => Schedule(tuesdays, calendar).next(day))
    bench.time("previous, alternate Friday", days, day => Schedule(fridays, calendar).previous(day))
    bench.time("next, end of quarter", days, day => Schedule(closes, calendar).next(day))
    bench.time("first clash", days, day => {
      Schedule(fridays, calendar).first_clash(Schedule(closes, calendar), day)
    })

    bench.time("next, series that ended", few_days, day => Schedule(ended, calendar).next(day))
    bench.time("next, February 30", few_days, day => Schedule(impossible, calendar).next(day))
  })

  Console.print(report.text())
}
