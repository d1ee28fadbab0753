// Combines rules and their exceptions into one series of meetings.

import time { Date }
import ./calendar { Calendar }
import ./day_set { DaySet }
import ./displace
import ./masks { Mask }
import ./months { Month, MonthNumber }
import ./rule { Rule }
import ./scan { Window }

// What becomes of a meeting that's due on an unavailable day. It's skipped, or it moves to the
// nearest working day in one direction.
pub type Shift = skip | earlier | later

// Exceptions and limits apply to all of a series' rules, in whatever order they were given.
pub type Series {
  // The rules are grouped by their Shift, so that each group's meetings can be moved at once.
  skipping: List<Rule> = [],
  moving_earlier: List<Rule> = [],
  moving_later: List<Rule> = [],
  exceptions: List<Rule> = [],
  limits: List<Rule> = [],
  canceled: DaySet,

  // No meeting is due outside these months. With no rules, there are no months between them.
  first_due: MonthNumber = months.last_month,
  last_due: MonthNumber = 0,
}
  claim are_within(@skipping, @first_due, @last_due)
  claim are_within(@moving_earlier, @first_due, @last_due)
  claim are_within(@moving_later, @first_due, @last_due)

spec fn are_within(rules: [Rule], first: Int, last: Int) -> Bool {
  every rule in rules { first <= rule.first_month() and rule.last_month() <= last }
}

// Returns a series with no meetings.
pub fn Series.new() -> Series { Series { canceled: DaySet.new() } }

// Makes a meeting due on each of the rule's days.
pub fn Series.add(edit self, rule: Rule, if_unavailable: Shift) {
  match if_unavailable {
    :skip => @skipping.push(rule)
    :earlier => @moving_earlier.push(rule)
    :later => @moving_later.push(rule)
  }

  @first_due = min(@first_due, rule.first_month())
  @last_due = max(@last_due, rule.last_month())
}

// Drops the meetings that are due on the rule's days. Others may still be displaced onto them.
pub fn Series.except(edit self, rule: Rule) { @exceptions.push(rule) }

// Drops the meetings that aren't due on the rule's days.
pub fn Series.limit_to(edit self, rule: Rule) { @limits.push(rule) }

// Drops any meeting that's due on this date or is displaced onto it.
pub fn Series.cancel(edit self, date: Date) {
  claim every day: Date {
    @is_canceled(day) == (day == date or (old self).is_canceled(day))
  }

  @canceled.set(date, true)
}

// Undoes `cancel`.
pub fn Series.restore(edit self, date: Date) {
  claim every day: Date {
    @is_canceled(day) == (day != date and (old self).is_canceled(day))
  }

  @canceled.set(date, false)
}

pub spec fn Series.is_canceled(self, date: Date) -> Bool { @canceled.has(date) }

// Cuts a window down to the months that a meeting could be held in, so that a search jumps over the
// time before the series starts and after it ends. A displaced meeting may lie outside the months
// when it can be due, but no farther off than the nearest month that has a working day.
internal inline fn Series.narrow(self, calendar: Calendar, window: Window) -> Window {
  claim window.first <= result.first and result.last <= window.last
  claim every slot: scan.Slot {
    if window.has(slot) and @can_reach(calendar, slot / 32) { result.has(slot) }
  }

  var first = @first_due, last = @last_due
  while window.starts_before(first) {
    // Each month that has been passed is wholly unavailable.
    invariant first <= @first_due and calendar.is_closed(first, @first_due)

    first -= 1
    if @moving_earlier.is_empty() or calendar.working_days(Month(first)) != 0 { break }
  }

  while window.ends_after(last) {
    invariant last >= @last_due and calendar.is_closed(@last_due + 1, last + 1)

    last += 1
    if @moving_later.is_empty() or calendar.working_days(Month(last)) != 0 { break }
  }

  window.within(first, last)
}

// Says that a meeting could get from the months when they're due to this one.
internal spec fn Series.can_reach(self, calendar: Calendar, month: Int) -> Bool {
  (month >= @first_due or (@moving_earlier.size > 0 and calendar.is_closed(month + 1, @first_due)))
    and (month <= @last_due
      or (@moving_later.size > 0 and calendar.is_closed(@last_due + 1, month)))
}

// Returns the days when the series meets.
internal fn Series.meeting_days(self, calendar: Calendar, month: Month) -> Mask {
  claim result & ~calendar.working_days(month) == 0
  claim result & @canceled.mask(month.number) == 0
  claim if result != 0 { @can_reach(calendar, month.number) }

  working = calendar.working_days(month)

  // Without this, each month of a long closure would look through the rest for arriving meetings.
  if working == 0 { return 0 }

  var days = @due_days(@skipping, calendar, month) & working
  if not @moving_earlier.is_empty() {
    days |= displace.earlier(calendar, month, working, m => @due_days(@moving_earlier, calendar, m))
  }

  if not @moving_later.is_empty() {
    days |= displace.later(calendar, month, working, m => @due_days(@moving_later, calendar, m))
  }

  days & ~@canceled.mask(month.number)
}

// Returns the days when a meeting is due by one of these rules, and hasn't been dropped.
// Don't mark this `inline`. The loops in displace.stet would be vectorized, and take twice as long.
fn Series.due_days(self, rules: [Rule], calendar: Calendar, month: Month) -> Mask {
  claim if result != 0 {
    any rule in rules { rule.first_month() <= month.number <= rule.last_month() }
  }

  var days: Mask = 0
  for rule in rules { days |= rule.due_days(calendar, month) }
  if days == 0 { return 0 }

  for rule in @exceptions { days &= ~rule.due_days(calendar, month) }
  for rule in @limits { days &= rule.due_days(calendar, month) }
  days & ~@canceled.mask(month.number)
}
