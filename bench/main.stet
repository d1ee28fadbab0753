// Times each kind of question, on a calendar that has a century of holidays.

import meetmask { Calendar, Pattern, Rule, Schedule, Series, Shift }
import random
import time { Date }
import extra/timing

const first_day = Date { year: 2000, month: 1, day: 7 }  // This is a Friday.

fn random_days(count: Size, seed: u32) -> List<Date> {
  var rng = random.new(seed)
  List.filled_by(count, _ => Date.from_day_number(first_day.day_number() + rng.below(36_500)))
}

fn series_of(pattern: Pattern, shift: Shift) -> Series {
  var series = Series()
  series.add(Rule.compile(pattern), shift)
  series
}

// Moves the first meeting after each of the days to the day before it, where that's available.
fn move_after(edit series: Series, calendar: Calendar, days: [Date]) {
  for day in days {
    if Schedule(series, calendar).next(day) is :found(meeting) {
      _ = series.move(calendar, meeting, meeting.plus_days(-1) else meeting)
    }
  }
}

fn main() {
  var calendar = Calendar()
  for day in random_days(3000, 1) { calendar.mark_unavailable(day) }

  tuesdays = series_of(Pattern { weekdays: [:tuesday], nth: :in_month(2) }, :later)
  fridays = series_of(Pattern { interval: :days(14, first_day) }, :earlier)
  closes = series_of(Pattern { working_days_only: true, nth: :in_quarter(-1) }, :skip)
  ended = series_of(Pattern { weekdays: [:monday], ends: first_day }, :later)
  impossible = series_of(Pattern { months: [2], days: [30] }, :later)

  // These are more than a stencil, and a closed month needs care too, so they go a month at a time.
  tenth_days = series_of(Pattern { interval: :days(10, first_day) }, :later)
  year_opens =
    series_of(Pattern { weekdays: [:monday], working_days_only: true, nth: :in_year(1) }, :skip)
  var on_leave = copy calendar
  for day in first_day.through(Date { year: 2000, month: 6, day: 30 }) {
    on_leave.mark_unavailable(day)
  }

  // So does a series that has had a meeting called off.
  var thinned = copy fridays
  for day in random_days(100, 4) {
    if Schedule(thinned, calendar).next(day) is :found(meeting) {
      _ = thinned.call_off(calendar, meeting)
    }
  }

  var changing = copy thinned

  // Or moved. The second has also moved about 200,000 meetings, in years that aren't asked about.
  var rearranged = copy fridays
  move_after(edit rearranged, calendar, random_days(100, 4))
  var crowded = copy rearranged, moving = copy rearranged
  later_days = Date { year: 2200, month: 1, day: 1 }.through(Date { year: 9999, month: 1, day: 1 })
  move_after(edit crowded, calendar, later_days.filter(day => day.day_number() % 14 == 1))

  // Clearing makes a series quick again, if that drops all of its records.
  var cleared = copy fridays, clearing = copy fridays
  move_after(edit cleared, calendar, [Date { year: 1999, month: 1, day: 1 }])
  cleared.clear_past(calendar, first_day)

  days = timing.inputs(random_days(4096, 2))
  few_days = timing.inputs(random_days(4, 3))
  report = timing.run((edit bench) => {
    bench.time("mask, second Tuesday", days, day => {
      Schedule(tuesdays, calendar).mask(day.year_month())
    })

    bench.time("next, second Tuesday", days, day => Schedule(tuesdays, calendar).next(day))
    bench.time("previous, alternate Friday", days, day => Schedule(fridays, calendar).previous(day))
    bench.time("next, end of quarter", days, day => Schedule(closes, calendar).next(day))
    bench.time("first clash", days, day => {
      Schedule(fridays, calendar).first_clash(Schedule(closes, calendar), day)
    })

    bench.time(
      "mask, every tenth day",
      days,
      day => Schedule(tenth_days, calendar).mask(day.year_month()),
    )
    bench.time("next, every tenth day", days, day => Schedule(tenth_days, calendar).next(day))
    bench.time("next, first working Monday", days, day => Schedule(year_opens, calendar).next(day))
    bench.time("next, after long leave", days, day => Schedule(tuesdays, on_leave).next(day))
    bench.time(
      "first clash, every tenth day",
      days,
      day => Schedule(tenth_days, calendar).first_clash(Schedule(closes, calendar), day),
    )
    bench.time(
      "first clash, after long leave",
      days,
      day => Schedule(fridays, on_leave).first_clash(Schedule(closes, on_leave), day),
    )
    bench.time(
      "mask, some called off",
      days,
      day => Schedule(thinned, calendar).mask(day.year_month()),
    )
    bench.time("next, some called off", days, day => Schedule(thinned, calendar).next(day))
    bench.time("first clash, some called off", days, day => {
      Schedule(thinned, calendar).first_clash(Schedule(closes, calendar), day)
    })

    bench.time("next, call off and reinstate", days, day => {
      :found(meeting) = Schedule(changing, calendar).next(day) else return false
      was_held = changing.call_off(calendar, meeting)
      changing.reinstate(meeting)
      was_held
    })

    bench.time(
      "mask, some moved",
      days,
      day => Schedule(rearranged, calendar).mask(day.year_month()),
    )
    bench.time(
      "mask, many moved in other years",
      days,
      day => Schedule(crowded, calendar).mask(day.year_month()),
    )
    bench.time("next, some moved", days, day => Schedule(rearranged, calendar).next(day))
    bench.time("first clash, some moved", days, day => {
      Schedule(rearranged, calendar).first_clash(Schedule(closes, calendar), day)
    })

    bench.time("next, move and put back", days, day => {
      :found(meeting) = Schedule(moving, calendar).next(day) else return false
      outcome = moving.move(calendar, meeting, meeting)
      moving.put_back(meeting)
      outcome is :moved
    })

    bench.time(
      "previous, moved and cleared",
      days,
      day => Schedule(cleared, calendar).previous(day),
    )
    bench.time("clear, with no records", days, day => {
      clearing.clear_past(calendar, day)
      day
    })

    bench.time("next, and its list", days, day => {
      :found(meeting) = Schedule(fridays, calendar).next(day) else return 0
      Schedule(fridays, calendar).meetings_on(meeting).size
    })

    bench.time(
      "new series, and its next",
      days,
      day => Schedule(
        series_of(Pattern { weekdays: [:tuesday], nth: :in_month(2) }, :later),
        Calendar(),
      ).next(day),
    )
    bench.time("next, series that ended", few_days, day => Schedule(ended, calendar).next(day))
    bench.time("next, February 30", few_days, day => Schedule(impossible, calendar).next(day))
  })

  Console.print(report.text())
}
