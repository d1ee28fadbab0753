// Says which days are working days.

part proofs/calendar

import time { Date, YearMonth }
import ./masks { Mask }
import ./meetmask { Weekday }
import ./month_masks { MonthMasks }
import ./months { Beat, Month, MonthNumber }
import ./scan { Slot, Window, slot_of }

// A day is either a working day or unavailable. It follows the work week, unless it's been marked.
pub type Calendar {
  internal readonly work_week: Beat,
  internal readonly working: MonthMasks,

  // While this is false, every month has a working day. It stays true if the month reopens.
  internal readonly may_close_for_a_month: Bool,

  // A calendar with a work week covers every month. One without is a rota, and covers those from
  // the first to the last that has ever had a working day. A new rota has none between these two.
  internal readonly first_covered: MonthNumber,
  internal readonly last_covered: MonthNumber,
}
  claim every slot: Slot {
    if @is_open(slot) { scan.has_date(slot) }
  }
  claim months.is_weekly(@work_week)
  claim @may_close_for_a_month or every number: MonthNumber { @working_days(Month(number)) != 0 }
  claim every number: MonthNumber { @covers_month(number) or @working_days(Month(number)) == 0 }
  claim @first_covered <= @last_covered
    or (@first_covered == months.last_month and @last_covered == 0)

// Says that the calendar covers the date's month. A meeting that's due in any other isn't held.
pub spec fn Calendar.covers(self, date: Date) -> Bool {
  claim result or not @is_available(date)

  @covers_month(months.month_of(date))
}

internal spec fn Calendar.covers_month(self, month: Int) -> Bool {
  @first_covered <= month <= @last_covered
}

internal spec fn Calendar.is_open(self, slot: Slot) -> Bool {
  masks.has(@working_days(Month(slot / 32)), slot % 32)
}

// Says that these are a month of the table and its working days.
internal spec fn Calendar.describes(self, month: Month, working: Mask) -> Bool {
  month == Month(month.number) and working == @working_days(Month(month.number))
}

// Says that there's no working day from `first` to `last`, including both.
internal spec fn Calendar.is_closed(self, first: Int, last: Int) -> Bool {
  every slot: Slot { not (first <= slot <= last and @is_open(slot)) }
}

// Says the same of whole months.
internal spec fn Calendar.is_closed_for(self, first: Int, last: Int) -> Bool {
  every month: MonthNumber {
    not (first <= month <= last and @working_days(Month(month)) != 0)
  }
}

pub fn Calendar.new(
  work_week: [Weekday] = [:monday, :tuesday, :wednesday, :thursday, :friday],
) -> Calendar {
  claim every date: Date {
    result.is_available(date) == work_week.has(months.weekday_of(date))
  } by {
    follows_the_week(result, date)
  }

  claim every date: Date { result.covers(date) != work_week.is_empty() }

  beat = months.beat_of(work_week)
  is_rota = beat == 0
  Calendar {
    work_week: beat,
    working: MonthMasks.new(),
    may_close_for_a_month: is_rota,
    first_covered: if is_rota { months.last_month } else { 0 },
    last_covered: if is_rota { 0 } else { months.last_month },
  }
}

// Marks a holiday, a day of travel or any other day when there can be no meeting.
pub fn Calendar.mark_unavailable(edit self, date: Date) {
  claim not @is_available(date)
  claim every other: Date {
    other == date or @is_available(other) == (old self).is_available(other)
  }

  claim every other: Date { @covers(other) == (old self).covers(other) }

  is_only_working_day = @mask(date.year_month()) == u32(1) << (date.day - 1)
  if is_only_working_day { @may_close_for_a_month = true }
  @working.set(slot_of(date), false, month => usual_days(@work_week, Month(month)))
}

// Makes this a working day, even if it's outside the work week.
pub fn Calendar.mark_available(edit self, date: Date) {
  claim @is_available(date)
  claim every other: Date {
    other == date or @is_available(other) == (old self).is_available(other)
  }

  // The calendar then covers the date's month, the months that it did, and just those between them.
  claim every other: Date {
    @covers(other)
      == (other.year_month() == date.year_month() or any known: Date {
        (old self).covers(known) and (date <= other <= known or known <= other <= date)
      })
  } by {
    spec first = Month(old @first_covered).first_day()
    prove (old self).covers(first) == (old @first_covered <= old @last_covered)
    prove (old self).covers(other) == (old self).covers_month(months.month_of(other))
  }

  @first_covered = min(@first_covered, months.month_of(date))
  @last_covered = max(@last_covered, months.month_of(date))
  @working.set(slot_of(date), true, month => usual_days(@work_week, Month(month)))
}

pub fn Calendar.is_available(self, date: Date) -> Bool {
  masks.has(@working_days(Month(months.month_of(date))), date.day - 1)
}

// Returns the month's working days.
pub fn Calendar.mask(self, month: YearMonth) -> Mask {
  claim result >> time.days_in_month(month.year, month.month) == 0 by {
    @works_on_real_days(months.number_of(month))
    months.ends_with_its_month(result, month)
  }

  claim every day: Date {
    if day.year_month() == month { masks.has(result, day.day - 1) == @is_available(day) }
  }

  @working_days(Month(months.number_of(month)))
}

internal inline fn Calendar.working_days(self, month: Month) -> Mask {
  @working.mask(month.number, _ => usual_days(@work_week, month))
}

// Returns the part of the window that the calendar covers, which has all of its working days.
internal inline fn Calendar.covered(self, window: Window) -> Window {
  claim every slot: Slot {
    result.has(slot) == (window.has(slot) and @covers_month(slot / 32))
  }

  window.within(@first_covered, @last_covered)
}

// Returns the day and the unavailable days on each side of it, as far as the calendar covers them.
// A meeting that's held on the day can only have been due on one of those.
internal fn Calendar.surroundings(self, slot: Slot) -> Window {
  claim every other: Slot {
    result.has(other)
      == (@covers_month(other / 32) and @is_closed(other, slot - 1) and @is_closed(slot + 1, other))
  }

  (first, last) = (32 * @first_covered, 32 * @last_covered + 31)
  before = Window { first, last: slot - 1 }.last_set(month => @working_days(Month(month)))
  after = Window { first: slot + 1, last }.first_set(month => @working_days(Month(month)))
  Window {
    first: if before is some(open) { open + 1 } else { first },
    last: if after is some(open) { open - 1 } else { last },
  }
}

internal fn Calendar.last_working_day_before(self, date: Date) -> Date? {
  claim if result is some(last) { slot_of(last) < slot_of(date) and @is_available(last) }
  claim @is_closed(if result is some(last) { slot_of(last) + 1 } else { 0 }, slot_of(date) - 1)

  before = @covered(Window { first: 0, last: slot_of(date) - 1 })
  scan.date_of(try before.last_set(month => @working_days(Month(month))))
}

inline fn usual_days(week: Beat, month: Month) -> Mask {
  claim every bit in 0..32 {
    if masks.has(result, bit) { bit < 31 - month.lacks }
  }

  claim if months.is_weekly(week) and week != 0 { result != 0 } by bits

  month.on_beat(week) & month.all_days()
}

// Says that no day from the first of these months to the last has been marked.
internal spec fn Calendar.is_unmarked(self, first: Int, last: Int) -> Bool {
  @working.by_month.is_empty()
    or last < @working.first_month
    or first >= @working.first_month + @working.by_month.size
}

internal proof fn Calendar.has_usual_days(self, month: MonthNumber) {
  require @is_unmarked(month, month)
  claim @working_days(Month(month)) == Month(month).on_beat(@work_week) & Month(month).all_days()
  claim (@working_days(Month(month)) == 0) == (@work_week == 0)

  prove @working_days(Month(month)) == usual_days(@work_week, Month(month))
}

proof fn follows_the_week(calendar: Calendar, date: Date) {
  require calendar.working.by_month.is_empty()
  claim calendar.is_available(date) == masks.has(calendar.work_week, Int(months.weekday_of(date)))

  month = Month(months.month_of(date))
  calendar.has_usual_days(month.number)
  prove masks.has(month.all_days(), date.day - 1)
  months.falls_by_weekday(calendar.work_week, date)
}
