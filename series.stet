// Combines rules and their exceptions into one series of meetings.

import time { Date }
import ./calendar { Calendar }
import ./day_set { DaySet }
import ./masks { Mask }
import ./months { Month }
import ./rule { Rule }

// Exceptions and limits apply to all of a series' rules, in whatever order they were given.
pub type Series { rules: List<Rule>, exceptions: List<Rule>, limits: List<Rule>, canceled: DaySet }

// Returns a series with no meetings.
pub fn Series.new() -> Series {
  Series { rules: [], exceptions: [], limits: [], canceled: DaySet.new() }
}

// Makes a meeting due on each of the rule's days.
pub fn Series.add(edit self, rule: Rule) { @rules.push(rule) }

// Drops the meetings that are due on the rule's days.
pub fn Series.except(edit self, rule: Rule) { @exceptions.push(rule) }

// Drops the meetings that aren't due on the rule's days.
pub fn Series.limit_to(edit self, rule: Rule) { @limits.push(rule) }

// Drops the meeting on this date.
pub fn Series.cancel(edit self, date: Date) { @canceled.set(date, true) }

// Undoes `cancel`.
pub fn Series.restore(edit self, date: Date) { @canceled.set(date, false) }

// Returns the days when the series meets.
internal fn Series.meeting_days(self, calendar: Calendar, month: Month) -> Mask {
  @due_days(@rules, calendar, month) & calendar.working_days(month)
}

// Returns the days when a meeting is due by one of these rules, and hasn't been dropped.
fn Series.due_days(self, rules: [Rule], calendar: Calendar, month: Month) -> Mask {
  var days: Mask = 0
  for rule in rules { days |= rule.due_days(calendar, month) }
  if days == 0 { return 0 }

  for rule in @exceptions { days &= ~rule.due_days(calendar, month) }
  for rule in @limits { days &= rule.due_days(calendar, month) }
  days & ~@canceled.mask(month.number)
}
