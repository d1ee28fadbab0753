// Answers questions about when a series meets.

import time { Date, YearMonth }
import ./calendar { Calendar }
import ./masks { Mask }
import ./months { Month, MonthNumber, first_date, last_date }
import ./scan { Slot, Window, slot_of }
import ./series { Series }

// What a search came to. If it found nothing, the date is the farthest that it covered.
pub type Search = found(Date) | nothing_as_far_as(Date)

// A series as it falls on one calendar. It only borrows the two, so it costs nothing to make.
pub type Schedule { series: read Series, calendar: read Calendar }

pub fn Schedule.new(series: Series, calendar: Calendar) -> Schedule {
  Schedule { series, calendar }
}

// Returns the days of the month when the series meets.
pub fn Schedule.mask(self, month: YearMonth) -> Mask { @meeting_days(months.number_of(month)) }

pub fn Schedule.meets_on(self, date: Date) -> Bool {
  claim if result {
    @calendar.is_available(date) and not @series.is_canceled(date)
  }

  masks.has(@meeting_days(months.month_of(date)), date.day - 1)
}

// Finds the first meeting after a date. Each search goes as far as `limit`, and includes that day.
pub fn Schedule.next(self, after: Date, limit: Date = last_date) -> Search {
  outcome(@first_in(Window { first: slot_of(after) + 1, last: slot_of(limit) }), limit)
}

// Finds the last meeting before a date.
pub fn Schedule.previous(self, before: Date, limit: Date = first_date) -> Search {
  outcome(@last_in(Window { first: slot_of(limit), last: slot_of(before) - 1 }), limit)
}

// Does what `next` does, but includes the date itself.
pub fn Schedule.on_or_after(self, date: Date, limit: Date = last_date) -> Search {
  outcome(@first_in(Window { first: slot_of(date), last: slot_of(limit) }), limit)
}

// Does what `previous` does, but includes the date itself.
pub fn Schedule.on_or_before(self, date: Date, limit: Date = first_date) -> Search {
  outcome(@last_in(Window { first: slot_of(limit), last: slot_of(date) }), limit)
}

// Finds the first day, on or after `start`, when both series meet. They may have different
// calendars.
pub fn Schedule.first_clash(self, other: Schedule, start: Date, limit: Date = last_date) -> Search {
  window = other.narrow(@narrow(Window { first: slot_of(start), last: slot_of(limit) }))
  outcome(window.first_set(month => @shared_days(other, month)), limit)
}

fn Schedule.shared_days(self, other: Schedule, month: MonthNumber) -> Mask {
  days = @meeting_days(month)
  if days == 0 { 0 } else { days & other.meeting_days(month) }
}

fn Schedule.first_in(self, window: Window) -> Slot? {
  @narrow(window).first_set(month => @meeting_days(month))
}

fn Schedule.last_in(self, window: Window) -> Slot? {
  @narrow(window).last_set(month => @meeting_days(month))
}

fn Schedule.narrow(self, window: Window) -> Window { @series.narrow(@calendar, window) }

inline fn outcome(slot: Slot?, limit: Date) -> Search {
  if slot is some(found) { :found(scan.date_of(found)) } else { :nothing_as_far_as(limit) }
}

fn Schedule.meeting_days(self, month: MonthNumber) -> Mask {
  @series.meeting_days(@calendar, Month(month))
}
