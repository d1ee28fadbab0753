// Says which days a pattern names, a day at a time and with no masks. A compiled rule is proved
// against this, in proofs/compiling.stet. It's part of meetmask because only Pattern's own module
// can declare its methods.

part of meetmask

pub spec fn Pattern.names(self, calendar: Calendar, day: Date) -> Bool {
  (@starts else day) <= day <= (@ends else day)
    and @matches(calendar, day)
    and (@nth is not some(nth) or @is_nth(nth, calendar, day))
}

internal spec fn Pattern.matches(self, calendar: Calendar, day: Date) -> Bool {
  @falls_on(day) and (not @working_days_only or calendar.is_available(day))
}

internal spec fn Pattern.falls_on(self, day: Date) -> Bool {
  from_end = day.day - time.days_in_month(day.year, day.month) - 1
  (@weekdays is not some(weekdays) or weekdays.has(months.weekday_of(day)))
    and (@days is not some(days) or days.has(day.day) or days.has(from_end))
    and (@months is not some(listed) or listed.has(day.month))
    and (@interval is not some(interval) or interval.has(day))
}

// Counts the matching days from one end of the term as far as this one. If that end lies beyond the
// dates, no day has a place.
internal spec fn Pattern.is_nth(self, nth: Nth, calendar: Calendar, day: Date) -> Bool {
  (place, term_size) = match nth {
    :in_month(place) => (place, 1)
    :in_quarter(place) => (place, 3)
    :in_year(place) => (place, 12)
  }

  first_month = months.month_of(day) - (day.month - @year_starts_in).floor_mod(term_size)
  (start, end) = (32 * first_month, 32 * (first_month + term_size))
  if place > 0 {
    start >= 0 and @count(calendar, start, slot_of(day) + 1) == place
  } else {
    end <= scan.last_slot + 1 and @count(calendar, slot_of(day), end) == -place
  }
}

// Says that a meeting that's due on one day on some calendar, and on the other day on another, is
// the same meeting. With `nth`, that's if both are in one term.
pub spec fn Pattern.is_same_meeting(self, one: Date, other: Date) -> Bool {
  nth = @nth else return one == other
  @first_month_of_term(nth, one) == @first_month_of_term(nth, other)
}

internal spec fn Pattern.first_month_of_term(self, nth: Nth, day: Date) -> Int {
  term_size = match nth {
    :in_month(_) => 1
    :in_quarter(_) => 3
    :in_year(_) => 12
  }

  months.month_of(day) - (day.month - @year_starts_in).floor_mod(term_size)
}

// Counts the matching days from the slot `start` up to `end`, not including `end`.
internal spec fn Pattern.count(self, calendar: Calendar, start: Int, end: Int) -> Int {
  require 0 <= start, end <= scan.last_slot + 1
  decreases end - start
  claim result >= 0

  if end <= start { return 0 }
  @count(calendar, start, end - 1)
    + Int(scan.has_date(end - 1) and @matches(calendar, scan.date_at(end - 1)))
}

// These are the patterns that compile.
pub spec fn Pattern.is_valid(self) -> Bool {
  (@weekdays is not some(weekdays) or not weekdays.is_empty())
    and (@days is not some(days)
      or (not days.is_empty() and every day in days { day != 0 and -31 <= day <= 31 }))
    and (@months is not some(listed)
      or (not listed.is_empty() and every month in listed { 1 <= month <= 12 }))
    and (@interval is not some(interval) or interval.is_possible())
    and (@nth is not some(nth) or nth.is_possible())
    and 1 <= @year_starts_in <= 12
    and (@starts else months.first_date) <= (@ends else months.last_date)
}

// Says that the day is in one of the cycle's days, weeks or months.
pub spec fn Interval.has(self, day: Date) -> Bool {
  @is_possible() and match self {
    :days(count, anchor) => (day.day_number() - anchor.day_number()).floor_mod(count) == 0
    :weeks(count, anchor) =>
      (day.day_number() - anchor.day_number()).floor_div(7).floor_mod(count) == 0
    :months(count, anchor) => anchor.months_until(day.year_month()).floor_mod(count) == 0
  }
}

pub spec fn Interval.is_possible(self) -> Bool {
  match self {
    :days(count, _) | :weeks(count, _) | :months(count, _) => 1 <= count <= max_count
  }
}

pub spec fn Nth.months(self) -> Int {
  match self {
    :in_month(_) => 1
    :in_quarter(_) => 3
    :in_year(_) => 12
  }
}

// Says that some term has a day in this place.
pub spec fn Nth.is_possible(self) -> Bool {
  match self {
    :in_month(place) => place != 0 and -31 <= place <= 31
    :in_quarter(place) => place != 0 and -92 <= place <= 92
    :in_year(place) => place != 0 and -366 <= place <= 366
  }
}
