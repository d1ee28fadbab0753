// Checks that a rota's first and last months are about as quick as the one between them. A call
// that looked through the other years would give the same answers, and take thousands of times as
// long.

import meetmask { Calendar, Pattern, Rule, Schedule, Series, Shift }
import time { Date }

// This is far more than a busy machine's noise, and far less than any such look would cost.
const max_ratio = 30

type Call = mask | list | next | previous | first_clash | call_off | move | clear_past

// Returns whether the answer had a meeting, so that the call can't be optimized away.
fn Call.make(self, original: Series, rota: Calendar, day: Date) -> Bool {
  var series = copy original
  match self {
    :mask => Schedule(series, rota).mask(day.year_month()) != 0
    :list => not Schedule(series, rota).meetings_on(day).is_empty()
    :next => Schedule(series, rota).next(day) is :found(_)
    :previous => Schedule(series, rota).previous(day) is :found(_)
    :first_clash => Schedule(series, rota).first_clash(Schedule(series, rota), day) is :found(_)
    :call_off => series.call_off(rota, day)
    :move => series.move(rota, day, day) is :moved
    :clear_past => {
      series.clear_past(rota, day)
      Schedule(series, rota).meets_on(day)
    }
  }
}

// Returns the best of several times for making the call on each day of the month.
fn Call.time(self, series: Series, rota: Calendar, month: time.Month) -> Duration {
  first = Date { year: 2027, month, day: 1 }
  days = first.through(first.year_month().last_day())
  var best = 1h
  for _ in 0..10 {
    start = Clock.monotonic()
    var found = 0
    for _ in 0..10 { found += days.count(day => @make(series, rota, day)) }
    best = min(best, Clock.monotonic() - start)
    if found == 0 { panic("{self} found no meeting in month {month}") }
  }

  best
}

fn main() -> u8 {
  (first, last) = (Date { year: 2027, month: 1, day: 1 }, Date { year: 2027, month: 3, day: 31 })
  var rota = Calendar([])
  for day in first.through(last).filter(day => day.weekday() <= 5) { rota.mark_available(day) }

  var is_slow = false
  mondays = Pattern { weekdays: [:monday] }
  for pattern in [Pattern { ..mondays, starts: first, ends: last }, mondays] {
    for shift in Shift.all {
      var series = Series()
      series.add(Rule.compile(pattern), shift)
      for call in Call.all {
        between = call.time(series, rota, 2)
        edge = max(call.time(series, rota, 1), call.time(series, rota, 3))
        if edge > between * max_ratio {
          Console.print("{call}, with {shift}, took {edge} at an end and {between} between")
          is_slow = true
        }
      }
    }
  }

  u8(is_slow)
}
