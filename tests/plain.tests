// A plain version of the package, which steps through the days and uses no masks. It calls nothing
// of the package's, so that a mistake there can't be in both.

import meetmask { Interval, Meeting, MoveOutcome, Nth, Pattern, Shift, Weekday }
import time { Date, YearMonth }

pub type PlainCalendar {
  work_week: List<Weekday>,
  marks: Map<Date, Bool> = Map(),
  filled_in: Set<YearMonth> = Set(),  // Each has had a date marked available.
}

pub fn PlainCalendar.new(work_week: [Weekday]) -> PlainCalendar { PlainCalendar { work_week } }

pub fn PlainCalendar.mark(edit self, day: Date, is_available: Bool) {
  @marks[day] = is_available
  if is_available { @filled_in.add(day.year_month()) }
}

fn PlainCalendar.covers(self, day: Date) -> Bool {
  not @work_week.is_empty()
    or (@filled_in.any(month => month <= day.year_month())
      and @filled_in.any(month => month >= day.year_month()))
}

pub fn PlainCalendar.is_available(self, day: Date) -> Bool {
  @marks.get(day) else @work_week.has(weekday_of(day))
}

fn weekday_of(day: Date) -> Weekday { Weekday.all[day.weekday() - 1] }

pub fn is_due(pattern: Pattern, calendar: PlainCalendar, day: Date) -> Bool {
  if pattern.starts is some(starts) and day < starts { return false }
  if pattern.ends is some(ends) and day > ends { return false }
  if not matches(pattern, calendar, day) { return false }
  if pattern.nth is some(nth) { is_nth(pattern, nth, calendar, day) } else { true }
}

// Walks from a matching day to the edge of its term, and counts the matches on the way.
fn is_nth(pattern: Pattern, nth: Nth, calendar: PlainCalendar, day: Date) -> Bool {
  (place, term_size) = match nth {
    :in_month(place) => (place, 1)
    :in_quarter(place) => (place, 3)
    :in_year(place) => (place, 12)
  }

  var count = 1, at = day
  while count <= place.abs() {
    months_in = (at.month - pattern.year_starts_in).floor_mod(term_size)
    is_first = months_in == 0 and at.day == 1
    is_last = months_in == term_size - 1 and at == at.year_month().last_day()
    if (place > 0 and is_first) or (place < 0 and is_last) { return count == place.abs() }

    at = at.plus_days(-place.sign()) else return false
    if matches(pattern, calendar, at) { count += 1 }
  }

  false
}

fn matches(pattern: Pattern, calendar: PlainCalendar, day: Date) -> Bool {
  if pattern.weekdays is some(weekdays) and not weekdays.has(weekday_of(day)) { return false }
  if pattern.months is some(months) and not months.has(day.month) { return false }
  if pattern.interval is some(interval) and not is_in_cycle(interval, day) { return false }
  if pattern.days is some(days) {
    from_end = day.day - time.days_in_month(day.year, day.month) - 1
    if not days.has(day.day) and not days.has(from_end) { return false }
  }

  not pattern.working_days_only or calendar.is_available(day)
}

fn is_in_cycle(interval: Interval, day: Date) -> Bool {
  match interval {
    :days(count, anchor) => time.days_between(anchor, day) % count == 0
    :weeks(count, anchor) => time.days_between(anchor, day).floor_div(7) % count == 0
    :months(count, anchor) => anchor.months_until(day.year_month()) % count == 0
  }
}

pub data PlainSeries {
  rules: List<(Pattern, Shift)> = [],
  exceptions: List<Pattern> = [],
  limits: List<Pattern> = [],
  canceled: List<Date> = [],
  called_off: Map<PlainMeeting, Date> = Map(),  // Each has the date that it was called off by.
  moved: Map<PlainMeeting, PlainMove> = Map(),

  // Clearing forgets nothing here. It notes the last day of each rule's past, by the rule's
  // position, and the meetings that had been moved into the past.
  past_ends: Map<Int, Date> = Map(),
  gone: Set<PlainMeeting> = Set(),
}

pub data PlainMove { original: Date, to: Date }

// A rule's position in the series, and the number of the day or the term that it's due in.
pub data PlainMeeting { rule: Int, number: Int }

fn number_of(pattern: Pattern, due: Date) -> Int {
  month = 12 * due.year + due.month - pattern.year_starts_in
  match pattern.nth {
    none => due.day_number()
    some(:in_month(_)) => month
    some(:in_quarter(_)) => month.floor_div(3)
    some(:in_year(_)) => month.floor_div(12)
  }
}

// Returns those of the days when the series meets. They have to be consecutive.
pub fn PlainSeries.meetings(self, calendar: PlainCalendar, days: [Date]) -> List<Date> {
  held = Set.of(@held_near(calendar, days).map(near => near.day))
  days.filter(day => held.has(day))
}

// Returns each day's list of meetings. The days have to be consecutive.
pub fn PlainSeries.lists(self, calendar: PlainCalendar, days: [Date]) -> List<List<Meeting>> {
  var by_day = Map<Date, List<Meeting>>()
  for held in @held_near(calendar, days).sorted_by(near => (near.due, near.meeting.rule)) {
    moved_to = @moved.get(held.meeting)?.to
    listed = Meeting { rule: held.meeting.rule + 1, due: held.due, moved_to }
    by_day.get_or_insert(held.day, []).push(listed)
  }

  days.map(day => by_day.get(day) else [])
}

data PlainHeld { meeting: PlainMeeting, due: Date, day: Date }

// Lists the meetings that are held on or near the days, each with its day. On each side it looks a
// week beyond them, and then on to a working day, which no meeting can cross, or to the end of a
// rota. Every moved meeting is listed, wherever it is.
fn PlainSeries.held_near(self, calendar: PlainCalendar, days: [Date]) -> List<PlainHeld> {
  var held = List<PlainHeld>()
  for day in calendar.horizon(days[0], -1).through(calendar.horizon(days[days.size - 1], 1)) {
    for at, (rule, shift) in @rules {
      if @is_due(rule, calendar, day) and calendar.landing(day, shift) is some(landing) {
        meeting = PlainMeeting { rule: at, number: number_of(rule, day) }
        if @gone.has(meeting) or (@past_ends.get(at) is some(end) and day <= end) { continue }
        if not @called_off.has(meeting) and not @moved.has(meeting) and not @canceled.has(landing) {
          held.push(PlainHeld { meeting, due: day, day: landing })
        }
      }
    }
  }

  for meeting, move in @moved {
    if @called_off.has(meeting) or @canceled.has(move.to) or @drops(move, calendar) { continue }
    if @gone.has(meeting) { continue }
    landing = calendar.landing(move.to, @rules[meeting.rule].1) else continue
    if not @canceled.has(landing) {
      held.push(PlainHeld { meeting, due: move.original, day: landing })
    }
  }

  held
}

// Exceptions and limits look at the original date, and a limit counts it as a working day.
fn PlainSeries.drops(self, move: PlainMove, calendar: PlainCalendar) -> Bool {
  var reopened = copy calendar
  reopened.mark(move.original, true)
  @exceptions.any(exception => is_due(exception, calendar, move.original))
    or not @limits.all(limit => is_due(limit, reopened, move.original))
}

pub fn PlainSeries.move(edit self, calendar: PlainCalendar, from: Date, to: Date) -> MoveOutcome {
  held = @held_near(calendar, [from]).filter(near => near.day == from)
  if held.is_empty() { return :no_meeting }
  if not calendar.is_available(to) { return :unavailable }
  if @canceled.has(to) { return :canceled }

  for one in held {
    @moved.get_or_insert(one.meeting, PlainMove { original: one.due, to }).to = to
  }

  :moved
}

pub fn PlainSeries.put_back(edit self, date: Date) { @moved.retain((_, move) => move.to != date) }

pub fn PlainSeries.call_off(edit self, calendar: PlainCalendar, date: Date) -> Bool {
  held = @held_near(calendar, [date]).filter(near => near.day == date)
  for one in held { @called_off[one.meeting] = date }
  not held.is_empty()
}

pub fn PlainSeries.reinstate(edit self, date: Date) { @called_off.retain((_, by) => by != date) }

pub fn PlainSeries.clear_past(edit self, calendar: PlainCalendar, date: Date) {
  day_before = date.plus_days(-1) else return
  end = calendar.nearest_working_day(day_before, -1) else return
  for at in 0..@rules.size {
    if @past_ends.get(at) is not some(earlier) or earlier < end { @past_ends[at] = end }
  }

  for meeting, move in @moved {
    if move.to <= end { @gone.add(meeting) }
  }
}

fn PlainCalendar.horizon(self, edge: Date, step: Int) -> Date {
  var day = edge, distance = 0
  while distance < 7 or (@covers(day) and not @is_available(day)) {
    day = day.plus_days(step) else break
    distance += 1
  }

  day
}

// Returns the day when a meeting is held, given the day when it's due.
fn PlainCalendar.landing(self, due: Date, shift: Shift) -> Date? {
  if not @covers(due) { return none }

  match shift {
    :skip => if @is_available(due) { due } else { none }
    :earlier => @nearest_working_day(due, -1)
    :later => @nearest_working_day(due, 1)
  }
}

fn PlainCalendar.nearest_working_day(self, start: Date, step: Int) -> Date? {
  // A rota's working days are all marked, which saves stepping through 10,000 years.
  if @work_week.is_empty()
      and not @marks.any((day, is_open) => is_open and time.days_between(start, day) * step >= 0) {
    return none
  }

  var day = start
  while not @is_available(day) { day = try day.plus_days(step) }
  day
}

fn PlainSeries.is_due(self, rule: Pattern, calendar: PlainCalendar, day: Date) -> Bool {
  is_due(rule, calendar, day)
    and not @exceptions.any(exception => is_due(exception, calendar, day))
    and @limits.all(limit => is_due(limit, calendar, day))
    and not @canceled.has(day)
}
