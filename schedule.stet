// Answers questions about when a series meets.

import time { Date, YearMonth }
import ./calendar { Calendar }
import ./masks { Mask }
import ./meetmask { Meeting, Search }
import ./months { Month, MonthNumber, first_date, last_date }
import ./nearby
import ./scan { Slot, Window, slot_of }
import ./series { Series }
import ./sweep

// A series as it falls on one calendar. It only borrows the two, so it costs nothing to make.
pub type Schedule {
  internal readonly series: read Series,
  internal readonly calendar: read Calendar,
}

pub fn Schedule.new(series: Series, calendar: Calendar) -> Schedule {
  Schedule { series, calendar }
}

// Returns the days of the month when the series meets.
pub fn Schedule.mask(self, month: YearMonth) -> Mask {
  claim result >> time.days_in_month(month.year, month.month) == 0 by {
    @calendar.works_on_real_days(months.number_of(month))
    masks.is_subset(
      result,
      @calendar.working_days(Month(months.number_of(month))),
      Month(months.number_of(month)).all_days(),
    )
    months.ends_with_its_month(result, month)
  }

  claim every day: Date {
    if day.year_month() == month { masks.has(result, day.day - 1) == @meets_on(day) }
  }

  @quick_meeting_days(months.number_of(month))
}

pub fn Schedule.meets_on(self, date: Date) -> Bool {
  claim if result { @can_meet_on(date) }
  claim result == @meets_in(slot_of(date))
  claim result == @series.meets(@calendar, date) by { @series.meets_as_meant(@calendar, date) }

  masks.has(@quick_meeting_days(months.month_of(date)), date.day - 1)
}

// Lists the meetings that are held on the date, by their due dates and then by their rules.
pub fn Schedule.meetings_on(self, date: Date) -> List<Meeting> {
  claim @series.has_list(@calendar, date, result) and series.is_in_order(result)
  claim result.is_empty() != @meets_on(date)

  @series.meetings_on(@calendar, date)
}

// Finds the first meeting after a date. Each search goes as far as `limit`, and includes that day.
pub inline fn Schedule.next(self, after: Date, limit: Date = last_date) -> Search {
  claim never allocates
  claim terminates
  claim if result is :found(day) { after < day <= limit and @can_meet_on(day) }
  claim if result is :found(day) { @meets_on(day) }
  claim if result is :nothing_as_far_as(day) { day == limit }
  claim every day: Date {
    if after < day <= limit and @meets_on(day) { result is :found(first) and first <= day }
  }

  @search_forward(after, after.day, limit)
}

// Finds the last meeting before a date.
pub inline fn Schedule.previous(self, before: Date, limit: Date = first_date) -> Search {
  claim never allocates
  claim terminates
  claim if result is :found(day) { limit <= day < before and @can_meet_on(day) }
  claim if result is :found(day) { @meets_on(day) }
  claim if result is :nothing_as_far_as(day) { day == limit }
  claim every day: Date {
    if limit <= day < before and @meets_on(day) { result is :found(last) and last >= day }
  }

  @search_backward(before, before.day, limit)
}

// Does what `next` does, but includes the date itself.
pub fn Schedule.on_or_after(self, date: Date, limit: Date = last_date) -> Search {
  claim never allocates
  claim terminates
  claim if result is :found(day) { date <= day <= limit and @can_meet_on(day) }
  claim if result is :found(day) { @meets_on(day) }
  claim if result is :nothing_as_far_as(day) { day == limit }
  claim every day: Date {
    if date <= day <= limit and @meets_on(day) { result is :found(first) and first <= day }
  }

  @search_forward(date, date.day - 1, limit)
}

// Does what `previous` does, but includes the date itself.
pub fn Schedule.on_or_before(self, date: Date, limit: Date = first_date) -> Search {
  claim never allocates
  claim terminates
  claim if result is :found(day) { limit <= day <= date and @can_meet_on(day) }
  claim if result is :found(day) { @meets_on(day) }
  claim if result is :nothing_as_far_as(day) { day == limit }
  claim every day: Date {
    if limit <= day <= date and @meets_on(day) { result is :found(last) and last >= day }
  }

  @search_backward(date, date.day + 1, limit)
}

// Finds the first day, on or after `start`, when both series meet. They may have different
// calendars.
pub fn Schedule.first_clash(self, other: Schedule, start: Date, limit: Date = last_date) -> Search {
  claim never allocates
  claim terminates
  claim if result is :found(day) {
    start <= day <= limit and @can_meet_on(day) and other.can_meet_on(day)
  }

  claim if result is :found(day) { @meets_on(day) and other.meets_on(day) }
  claim if result is :nothing_as_far_as(day) { day == limit }
  claim every day: Date {
    if start <= day <= limit and @meets_on(day) and other.meets_on(day) {
      result is :found(first) and first <= day
    }
  } by {
    scan.keeps_order(start, day)
    scan.keeps_order(day, limit)
    prove all_meet([self, other], slot_of(day))
    if result is :found(first) { scan.keeps_order(first, day) }
  }

  window = Window { first: slot_of(start), last: slot_of(limit) }
  outcome(sweep.nearest([self, other], window, :forward), limit)
}

// Searches from just after this day of the date's month, which may be 0.
inline fn Schedule.search_forward(self, date: Date, after: Int, limit: Date) -> Search {
  spec first = 32 * months.month_of(date) + after

  require 0 <= after <= 31
  claim if result is :found(day) {
    first <= slot_of(day) <= slot_of(limit) and @meets_in(slot_of(day))
  }

  claim if result is :nothing_as_far_as(day) { day == limit }
  claim every slot: Slot {
    if first <= slot <= slot_of(limit) and @meets_in(slot) {
      result is :found(day) and slot_of(day) <= slot
    }
  }

  if nearby.first(@series, @calendar, date, after) is some(day) {
    return if slot_of(day) <= slot_of(limit) { :found(day) } else { :nothing_as_far_as(limit) }
  }

  window = Window { first: 32 * months.month_of(date) + after, last: slot_of(limit) }
  outcome(@search_far(window, :forward), limit)
}

// Searches from just before this day of the date's month, which may be 32.
inline fn Schedule.search_backward(self, date: Date, before: Int, limit: Date) -> Search {
  spec last = 32 * months.month_of(date) + before - 2

  require 1 <= before <= 32
  claim if result is :found(day) {
    slot_of(limit) <= slot_of(day) <= last and @meets_in(slot_of(day))
  }

  claim if result is :nothing_as_far_as(day) { day == limit }
  claim every slot: Slot {
    if slot_of(limit) <= slot <= last and @meets_in(slot) {
      result is :found(day) and slot_of(day) >= slot
    }
  }

  if nearby.last(@series, @calendar, date, before) is some(day) {
    return if slot_of(day) >= slot_of(limit) { :found(day) } else { :nothing_as_far_as(limit) }
  }

  window = Window { first: slot_of(limit), last: 32 * months.month_of(date) + before - 2 }
  outcome(@search_far(window, :backward), limit)
}

fn Schedule.search_far(self, window: Window, direction: sweep.Direction) -> Slot? {
  claim if result is some(slot) { window.has(slot) and @meets_in(slot) }
  claim every slot: Slot {
    if window.has(slot) and @meets_in(slot) {
      result is some(day) and if direction is :forward { day <= slot } else { day >= slot }
    }
  }

  sweep.nearest([self], window, direction)
}

internal fn Schedule.narrow(self, window: Window) -> Window {
  claim window.first <= result.first and result.last <= window.last
  claim every slot: Slot {
    if window.has(slot) and @meets_in(slot) { result.has(slot) }
  }

  @series.narrow(@calendar, window)
}

spec fn Schedule.can_meet_on(self, date: Date) -> Bool {
  @calendar.is_available(date) and not @series.is_canceled(date)
}

internal spec fn Schedule.meets_in(self, slot: Slot) -> Bool { @series.meets_in(@calendar, slot) }

internal spec fn all_meet(schedules: [Schedule], slot: Slot) -> Bool {
  slot % 32 < 31 and every schedule in schedules { schedule.meets_in(slot) }
}

inline fn outcome(slot: Slot?, limit: Date) -> Search {
  proved require if slot is some(found) { scan.has_date(found) }

  if slot is some(found) { :found(scan.date_of(found)) } else { :nothing_as_far_as(limit) }
}

internal fn Schedule.meeting_days(self, month: MonthNumber) -> Mask {
  claim result == @series.held_in(@calendar, month)

  @series.meeting_days(@calendar, month)
}

inline fn Schedule.quick_meeting_days(self, month: MonthNumber) -> Mask {
  claim result == @series.held_in(@calendar, month)

  if nearby.two_months(@series, @calendar, month) is some(days) {
    u32.wrap(days)
  } else {
    @meeting_days(month)
  }
}
