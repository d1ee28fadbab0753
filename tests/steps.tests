// Takes runs of random steps that change a series or its calendar. They call off and move meetings,
// undo that, cancel dates, add rules, clear the past, mark days and fill in rotas.

import meetmask { Calendar, Meeting, Pattern, Rule, Schedule, Series, Shift }
import time { Date }
import ./helpers { series_of }
import ./plain { PlainCalendar, PlainSeries }
import ./samples { Era, Sampler }

// A series and a calendar, each in both forms. The steps keep near the dates that have been
// `given` so far, so that each is likely to affect the next.
type Run {
  sampler: Sampler,
  series: Series,
  plain: PlainSeries,
  calendar: Calendar,
  plain_calendar: PlainCalendar,
  given: List<Date>,
}

fn Run.new(seed: u32, era: Era) -> Run {
  var sampler = Sampler(seed, era)
  (series, plain) = sampler.series()
  (calendar, plain_calendar) = sampler.calendar()
  start = sampler.day()
  Run { sampler, series, plain, calendar, plain_calendar, given: [start] }
}

fn Run.given_day(edit self) -> Date {
  at = @sampler.below(@given.size)
  @given[at]
}

fn Run.near_day(edit self) -> Date {
  day = @given_day()
  day.plus_days(@sampler.below(9) - 4) else day
}

fn Run.likely_meeting(edit self) -> Date {
  near = @near_day()
  search = Schedule(@series, @calendar).on_or_after(near, near.plus_days(400) else near)
  if search is :found(meeting) and not @sampler.one_in(8) { meeting } else { near }
}

fn Run.move(edit self) {
  from = @likely_meeting()
  to = if @sampler.one_in(3) { @sampler.day() } else { @near_day() }
  expect @series.move(@calendar, from, to) == @plain.move(@plain_calendar, from, to)
  @given.extend([from, to])
}

fn Run.put_back(edit self, day: Date) {
  @series.put_back(day)
  @plain.put_back(day)
}

fn Run.call_off(edit self) {
  day = @likely_meeting()
  expect @series.call_off(@calendar, day) == @plain.call_off(@plain_calendar, day)
  @given.push(day)
}

fn Run.reinstate(edit self, day: Date) {
  @series.reinstate(day)
  @plain.reinstate(day)
}

fn Run.cancel(edit self, day: Date) {
  @series.cancel(day)
  @plain.canceled.push(day)
}

// Restores the date that was canceled last, or this one if there's none.
fn Run.restore(edit self, otherwise: Date) {
  day = @plain.canceled.pop() else otherwise
  @series.restore(day)
  @plain.canceled.retain(canceled => canceled != day)
}

fn Run.add_rule(edit self, pattern: Pattern) {
  shift = Shift.all[@sampler.below(3)]
  @series.add(Rule.compile(pattern), shift)
  @plain.rules.push((pattern, shift))
}

fn Run.add_in_any_role(edit self, pattern: Pattern) {
  match @sampler.below(4) {
    0 => {
      @series.except(Rule.compile(pattern))
      @plain.exceptions.push(pattern)
    }
    1 => {
      @series.limit_to(Rule.compile(pattern))
      @plain.limits.push(pattern)
    }
    else => @add_rule(pattern)
  }
}

fn Run.clear(edit self) {
  day = if @sampler.one_in(4) { @sampler.day() } else { @near_day() }
  @series.clear_past(@calendar, day)
  @plain.clear_past(@plain_calendar, day)
}

fn Run.open(edit self, day: Date) {
  @calendar.mark_available(day)
  @plain_calendar.mark(day, true)
}

// Marks the day unavailable, along with this many after it, or before it if that's below zero.
fn Run.close(edit self, day: Date, more: Int = 0) {
  end = day.plus_days(more) else day
  for closed in if more < 0 { end.through(day) } else { day.through(end) } {
    @calendar.mark_unavailable(closed)
    @plain_calendar.mark(closed, false)
  }
}

fn Run.change_calendar(edit self) { (@calendar, @plain_calendar) = @sampler.calendar() }

// Returns a pattern that names the given dates often, and may count working days.
fn Run.likely_pattern(edit self) -> Pattern {
  match @sampler.below(4) {
    0 => Pattern { working_days_only: true }
    1 => Pattern { months: [@given_day().month], working_days_only: @sampler.one_in(2) }
    2 => Pattern { ..@plain.rules[0].0, working_days_only: true }
    else => @sampler.either_pattern()
  }
}

// Usually moves a meeting, and otherwise changes something that a moved meeting depends on.
fn Run.step(edit self) {
  (day, near) = (@given_day(), @near_day())
  match @sampler.below(20) {
    0..=6 => @move()
    7 | 8 => @put_back(day)
    9 => @call_off()
    10 => @reinstate(day)
    11 | 12 => @close(day)
    13 => @close(near, @sampler.below(70))
    14 => @change_calendar()
    15 | 16 => @cancel(if @sampler.one_in(2) { day } else { near })
    17 => @restore(day)
    else => @add_in_any_role(@likely_pattern())
  }
}

// Does the same for calling off. It never moves a meeting, since a series that has had one moved
// takes another way to its answers.
fn Run.step_without_moving(edit self) {
  (day, near) = (@given_day(), @near_day())
  match @sampler.below(12) {
    0..=3 => @call_off()
    4 => @reinstate(day)
    5 | 6 => @close(day, @sampler.below(81) - 40)
    7 => @open(near)
    8 => @change_calendar()
    9 => @cancel(near)
    10 => @restore(day)
    else =>
      @add_rule(if @sampler.one_in(2) { @plain.rules[0].0 } else { @sampler.either_pattern() })
  }
}

fn Run.lists(self) -> List<List<Meeting>> {
  @sampler.days.map(day => Schedule(@series, @calendar).meetings_on(day))
}

fn Run.compare_lists(self) {
  expect @lists() == @plain.lists(@plain_calendar, @sampler.days)
}

fn Run.compare_searches(self) {
  schedule = Schedule(@series, @calendar)
  meetings = @plain.meetings(@plain_calendar, @sampler.days)
  expect @sampler.days.filter(day => schedule.meets_on(day)) == meetings
  for at in 1..meetings.size {
    expect schedule.next(meetings[at - 1]) == :found(meetings[at])
    expect schedule.previous(meetings[at]) == :found(meetings[at - 1])
  }
}

test "a series follows the plain version as meetings are called off and calendars change" (
  seed: u32,
  era: Era,
) {
  set_time_limit(120s)
  var run = Run(seed, era)
  run.given = [run.likely_meeting()]
  for _ in 0..16 {
    run.step_without_moving()
    run.compare_searches()
  }
}

test "lists, masks and searches follow the plain version as meetings are moved" (
  seed: u32,
  era: Era,
) {
  set_time_limit(120s)
  var run = Run(seed, era)
  for _ in 0..20 {
    run.step()
    run.compare_lists()
  }

  run.compare_searches()
}

test "lists, masks and searches follow the plain version as the past is cleared" (
  seed: u32,
  era: Era,
) {
  set_time_limit(120s)
  var run = Run(seed, era)
  for _ in 0..4 {
    for _ in 0..6 { run.step() }
    run.compare_lists()
    run.clear()
    run.compare_lists()
    run.compare_searches()
  }

  // Whatever can be brought back is, and on another calendar.
  for day in copy run.given {
    run.reinstate(day)
    if run.sampler.one_in(2) { run.put_back(day) }
  }

  run.change_calendar()
  run.compare_lists()
  run.compare_searches()
}

fn Run.on_a_rota(seed: u32, era: Era) -> Run {
  var run = Run(seed, era)
  (run.calendar, run.plain_calendar) = run.sampler.rota()
  run.given.extend(run.working_ends())
  run
}

// Returns the first and last working days, if there are any.
fn Run.working_ends(self) -> List<Date> {
  working = @sampler.days.filter(day => @calendar.is_available(day))
  working.first_items(1) + working.last_items(1)
}

test "lists, masks and searches follow the plain version as a rota is filled in" (
  seed: u32,
  era: Era,
) {
  set_time_limit(120s)
  var run = Run.on_a_rota(seed, era)
  for _ in 0..4 {
    for _ in 0..3 {
      run.compare_lists()
      run.step()
    }

    if run.sampler.one_in(4) { run.clear() }
    run.compare_searches()
    run.open(run.given_day())
  }
}

// This one knows nothing of the plain version's beliefs.
test "a move takes one day's meetings to another, and changes no other" (seed: u32, era: Era) {
  var run = Run(seed, era)
  for _ in 0..8 { run.step() }

  (from, to) = (run.likely_meeting(), run.sampler.day())
  before = run.lists()
  leaving = Schedule(run.series, run.calendar).meetings_on(from)
  if run.series.move(run.calendar, from, to) != :moved {
    expect run.lists() == before
    return
  }

  after = run.lists()
  for at, day in run.sampler.days {
    var expected: List<Meeting> = if day == from { [] } else { before[at] }
    if day == to {
      expected.append(leaving.map(meeting => Meeting { ..meeting, moved_to: to }))
    }

    expect after[at] == expected.sorted_by(meeting => (meeting.due, meeting.rule))
  }
}

// Nor does this one. The series has no exception, since marking the date can change what one drops.
test "a moved meeting's original date being available never decides whether a limit drops it" (
  seed: u32,
  era: Era,
) {
  var run = Run(seed, era)
  rule = (run.sampler.either_pattern(), Shift.all[run.sampler.below(3)])
  (run.series, run.plain) = (series_of(rule.0, rule.1), PlainSeries { rules: [rule] })
  for _ in 0..6 {
    if run.sampler.one_in(2) { run.close(run.likely_meeting()) }
    run.move()
  }

  moved = run.lists().flat_map(list => list).filter(meeting => meeting.moved_to is not none)
  run.series.limit_to(Rule.compile(run.likely_pattern()))
  for meeting in moved {
    to = try meeting.moved_to
    if to == meeting.due or not run.calendar.is_available(to) { continue }

    var open = copy run.calendar, closed = copy run.calendar
    open.mark_available(meeting.due)
    closed.mark_unavailable(meeting.due)
    expect Schedule(run.series, open).meetings_on(to).has(meeting)
      == Schedule(run.series, closed).meetings_on(to).has(meeting)
  }
}

// Nor does this one.
test "clearing changes no list from its date on, and clearing again changes none" (
  seed: u32,
  era: Era,
) {
  set_time_limit(120s)
  var run = Run(seed, era)
  for _ in 0..12 { run.step() }

  day = run.near_day()
  before = run.lists()
  run.series.clear_past(run.calendar, day)
  after = run.lists()
  for at, listed in run.sampler.days {
    expect if listed < day {
      after[at].all(one => before[at].has(one))
    } else {
      after[at] == before[at]
    }
  }

  var again = copy run.series
  again.clear_past(
    run.calendar,
    day.plus_days(-run.sampler.below(2) * run.sampler.below(40)) else day,
  )
  for calendar in [run.calendar, run.sampler.calendar().0] {
    expect run.sampler.days.map(listed => Schedule(again, calendar).meetings_on(listed))
      == run.sampler.days.map(listed => Schedule(run.series, calendar).meetings_on(listed))
  }
}
