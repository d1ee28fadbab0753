// Works out how much of a long search can be left out.
//
// Away from marked and canceled dates, from meetings that are absent or moved, and from the
// starts and ends of rules, a year's meetings depend only on its kind. That's the phase that it
// starts on, and whether it or a year beside it is a leap year. So once a search has met every kind
// and found nothing, there's nothing to find until the next of those dates.

part proofs/steady, proofs/years

import ./calendar { Calendar }
import ./entry { Entry }
import ./masks
import ./months { Beat, Month, MonthNumber }
import ./rule { Rule }
import ./scan { Slot }
import ./schedule { Schedule }
import ./series { Series }

// Any run of this many years has every kind, for beats that repeat in two weeks and in four.
const years_for_two_weeks = 68
const years_for_four_weeks = 248

// A month's meetings depend on no more than its own year and the two beside it.
pub const margin = 24

// Returns how many steady months in a row have every kind of year, or none if a rule has some other
// rhythm.
pub fn months_of_every_kind(schedules: [Schedule]) -> Int? {
  claim if result is some(size) { 0 < size < months.last_month }
  claim if result is some(size) { is_enough(schedules, size) }

  var is_slow = false
  for at, schedule in schedules {
    // No rule so far has a cycle, and until a slow beat is seen, they all repeat in two weeks.
    invariant every earlier in 0..at { has_no_cycle(schedules[earlier].series) }
    invariant is_slow or every earlier in 0..at {
      has_quick_beats(schedules[earlier].series, schedules[earlier].series.parts.rules().size)
    }

    if schedule.series.parts.entries().any(entry => entry.rule.has_cycle()) { return none }

    prove has_no_cycle(schedule.series)
    is_slow |= has_slow_beat(schedule.series)
  }

  // One more year is lost to the ends, and the first and last whole ones are only neighbors.
  12 * (3 + if is_slow { years_for_four_weeks } else { years_for_two_weeks })
}

inline fn has_slow_beat(series: Series) -> Bool {
  claim result or has_quick_beats(series, series.parts.rules().size)

  var is_slow = false
  spec var done = 0
  series.parts.each_outline((_, outline) => {
    // Until a slow beat is seen, the rules that are done all repeat in two weeks.
    invariant 0 <= done <= series.parts.rules().size and (is_slow or has_quick_beats(series, done))

    spec done += 1
    is_slow |= not repeats_in_two_weeks(outline.beat)
  })

  is_slow
}

fn repeats_in_two_weeks(beat: Beat) -> Bool { beat >> 14 == beat % (1 << 18) }

// A run of months. It's empty if `last` is the smaller.
pub data Stretch {
  first: Int where -1 <= it <= months.last_month + 1,
  last: Int where -1 <= it <= months.last_month + 1,
}

// Returns the steady months around this one. There are none if it isn't steady itself.
pub fn around(schedules: [Schedule], month: MonthNumber) -> Stretch {
  claim every schedule in schedules { result.is_steady_for(schedule) }

  // The first and last months have no neighbors, so they aren't like the others.
  var steady = Stretch { first: 1, last: months.last_month - 1 }
  for schedule in schedules { steady.leave_out_changes(schedule, month) }
  steady
}

// Cuts the stretch short of the schedule's marked and canceled dates, the meetings that are absent
// or moved, and its rules' starts and ends.
inline fn Stretch.leave_out_changes(edit self, schedule: Schedule, kept: MonthNumber) {
  claim @is_within(old self) and @is_steady_for(schedule)

  if schedule.calendar.working.span() is some((first, last)) { @leave_out(first, last, kept) }
  @leave_out_canceled(schedule.series, kept)
  @leave_out_absent(schedule.series, kept)
  @leave_out_moved(schedule.series, kept)
  @leave_out_ends(schedule.series, kept)
}

// A move changes both the month that the meeting left and the one that it went to.
inline fn Stretch.leave_out_moved(edit self, series: Series, kept: MonthNumber) {
  claim @is_within(old self) and @has_none_moved(series)

  for at, entry in series.parts.entries() {
    // The stretch only shrinks, so it stays clear of the rules that are done.
    invariant @is_within(old self)
      and every done in 0..at { @has_no_moves_of(series.parts.entries()[done]) }

    if entry.moves?.span() is some((first, last)) { @leave_out(first, last, kept) }
    if entry.moves?.new_span() is some((first, last)) { @leave_out(first, last, kept) }
  }
}

inline fn Stretch.leave_out_absent(edit self, series: Series, kept: MonthNumber) {
  claim @is_within(old self) and @has_none_absent(series)

  for at, entry in series.parts.entries() {
    // The stretch only shrinks, so it stays clear of the rules that are done.
    invariant @is_within(old self)
      and every done in 0..at { @has_no_absences_of(series.parts.entries()[done]) }

    if entry.absences?.span() is some((first, last)) { @leave_out(first, last, kept) }
  }
}

inline fn Stretch.leave_out_canceled(edit self, series: Series, kept: MonthNumber) {
  claim @is_within(old self) and @has_none_canceled(series)

  series.canceled.each_span((first, last) => @leave_out(first, last, kept))
}

inline fn Stretch.leave_out_ends(edit self, series: Series, kept: MonthNumber) {
  claim @is_within(old self) and @has_no_ends(series, series.parts.rules().size)

  spec var done = 0
  series.parts.each_outline((_, outline) => {
    // The stretch only shrinks, so it stays clear of the rules that are done.
    invariant 0 <= done <= series.parts.rules().size and @has_no_ends(series, done)

    spec done += 1
    @leave_out(outline.first_month(), outline.first_month(), kept)
    @leave_out(outline.last_month(), outline.last_month(), kept)
  })
}

// Cuts the stretch short of the months from `first` to `last`, and keeps the side that has `kept`.
fn Stretch.leave_out(edit self, first: MonthNumber, last: MonthNumber, kept: MonthNumber) {
  claim @is_within(old self) and (last < first or last < @first or @last < first)

  if first <= kept { @first = max(@first, last + 1) }
  if last >= kept { @last = min(@last, first - 1) }
}
