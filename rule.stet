// Compiles the description of a rule into a few words, and builds a month's mask from them.

part proofs/compiling, proofs/rule

import time { Date, YearMonth }
import ./calendar { Calendar }
import ./cycle { Cycle }
import ./masks { Mask }
import ./meetmask { Interval, Nth, Pattern, PatternError, Weekday }
import ./months { Beat, Month, MonthNumber }
import ./position { Position }
import ./scan { Slot, slot_of }
import ./stencil { MonthsOfYear, Stencil }
import ./term { Term }

// A compiled Pattern. It holds no pointers, and works with any calendar.
pub type Rule {
  internal readonly stencil: Stencil,
  internal readonly term: Term,

  // These are what the stencil can't express. Each only narrows the stencil's days.
  cycle: Cycle,
  position: Position?,
}

pub fn Rule.compile(pattern: Pattern) -> Rule fails PatternError {
  claim succeeds == pattern.is_valid()
  claim if succeeds {
    every calendar: Calendar {
      every day: Date { result.is_due(calendar, day) == pattern.names(calendar, day) }
    }
  }

  claim if succeeds {
    every one: Date {
      every other: Date {
        result.is_same_meeting(one, other) == pattern.is_same_meeting(one, other)
      }
    }
  }

  claim if succeeds {
    every calendar: Calendar { result.has_one_day_per_meeting(calendar) }
  }

  starts = pattern.starts else months.first_date
  ends = pattern.ends else months.last_date
  if ends < starts { fail :ends_before_it_starts }

  (days_from_start, days_from_end) = compile_days(pattern.days)
  var cycle = compile_interval(pattern.interval)
  var position = compile_nth(pattern.nth, pattern.year_starts_in)
  term = Term(pattern.nth, pattern.year_starts_in)
  var base = Stencil {
    days_from_start,
    days_from_end,
    starts: u32(slot_of(starts)),
    ends: u32(slot_of(ends)),
    months_of_year: compile_months(pattern.months),
    beat: compile_weekdays(pattern.weekdays),
    scope: if pattern.working_days_only { :working_days } else { :any_day },
  }

  if cycle.folded_into(base) is some(folded) { (base, cycle) = (folded, :unbroken) }

  // So far the rule is the pattern field for field, and folding its position in keeps its days.
  spec unfolded = Rule { stencil: base, term, cycle, position }
  prove unfolded.follows(pattern)
  if cycle is :unbroken and position?.folded_into(base) is some(folded) {
    (base, position) = (folded, none)
  }

  rule = Rule { stencil: base, term, cycle, position }
  prove every calendar: Calendar {
    every day: Date { rule.is_due(calendar, day) == pattern.names(calendar, day) }
  } by {
    rule.has_named_days(unfolded, pattern, calendar, day)
  }

  prove every one: Date {
    every other: Date {
      rule.is_same_meeting(one, other) == pattern.is_same_meeting(one, other)
    }
  } by {
    rule.knows_meetings_as_named(pattern, one, other)
  }

  prove every calendar: Calendar { rule.has_one_day_per_meeting(calendar) } by {
    rule.names_each_meeting_once(pattern, calendar)
  }

  rule
}

fn compile_interval(interval: Interval?) -> Cycle fails PatternError {
  claim succeeds == (interval is not some(given) or given.is_possible())
  claim if succeeds {
    every day: Date {
      result.has(day) == (interval is not some(given) or given.has(day))
    }
  }

  given = interval else return :unbroken
  Cycle.compile(given) else fail :bad_interval(given.count())
}

fn compile_nth(nth: Nth?, year_starts_in: Int) -> Position? fails PatternError {
  claim succeeds == (1 <= year_starts_in <= 12 and (nth is not some(given) or given.is_possible()))
  claim if succeeds { stands_for(result, nth, year_starts_in) }

  year_start = time.Month.of(year_starts_in) else fail :no_such_month(year_starts_in)
  given = try nth
  Position.compile(given, year_start) else fail :bad_nth(given.place())
}

fn compile_weekdays(weekdays: List<Weekday>?) -> Beat fails PatternError {
  claim succeeds == (weekdays is not some(listed) or not listed.is_empty())
  claim if succeeds { months.is_beat(result) }
  claim every day: Date {
    if succeeds {
      masks.has(result, months.phase_of(i32(day.day_number())))
        == (weekdays is not some(listed) or listed.has(months.weekday_of(day)))
    }
  } by {
    months.has_its_weekday(result, day)
  }

  listed = weekdays else return months.every_day
  if listed.is_empty() { fail :empty_list }
  months.beat_of(listed)
}

fn compile_days(days: List<Int>?) -> (Mask, Mask) fails PatternError {
  claim succeeds
    == (days is not some(listed)
      or (not listed.is_empty() and every day in listed { day != 0 and -31 <= day <= 31 }))
  claim if succeeds {
    every bit in 0..31 {
      masks.has(result.0, bit) == (days is not some(listed) or listed.has(bit + 1))
        and masks.has(result.1, bit) == (days is some(given) and given.has(bit - 31))
    }
  }

  listed = days else return (masks.below(31), 0)
  if listed.is_empty() { fail :empty_list }

  var from_start: Mask = 0, from_end: Mask = 0
  for day in listed {
    match day {
      1..=31 => from_start |= u32(1) << (day - 1)
      -31..=-1 => from_end |= u32(1) << (31 + day)
      else => fail :no_such_day(day)
    }
  }

  (from_start, from_end)
}

fn compile_months(months_of_year: List<Int>?) -> MonthsOfYear fails PatternError {
  claim succeeds
    == (months_of_year is not some(listed)
      or (not listed.is_empty() and every month in listed { 1 <= month <= 12 }))
  claim if succeeds {
    every bit in 0..12 {
      masks.has(result, bit) == (months_of_year is not some(listed) or listed.has(bit + 1))
    }
  }

  listed = months_of_year else return stencil.every_month
  if listed.is_empty() { fail :empty_list }

  var bits: u16 = 0
  for month in listed {
    if month is not 1..=12 { fail :no_such_month(month) }
    bits |= u16(1) << (month - 1)
  }

  bits
}

// Returns the days of the month when the rule's meetings are due, before any is displaced.
pub fn Rule.mask(self, calendar: Calendar, month: YearMonth) -> Mask {
  claim result >> time.days_in_month(month.year, month.month) == 0 by {
    masks.is_subset(
      result,
      @stencil.candidates(calendar, months.number_of(month)),
      Month(months.number_of(month)).all_days(),
    )
    months.ends_with_its_month(result, month)
  }

  claim every day: Date {
    if day.year_month() == month { masks.has(result, day.day - 1) == @is_due(calendar, day) }
  }

  @due_days(calendar, Month(months.number_of(month)))
}

pub spec fn Rule.is_due(self, calendar: Calendar, day: Date) -> Bool {
  claim if result and @stencil.scope is not :any_day { calendar.is_available(day) }

  masks.has(@days(calendar, months.month_of(day)), day.day - 1)
}

// Says that the rule would be due on the day, if that were made a working day.
pub spec fn Rule.would_be_due(self, calendar: Calendar, day: Date) -> Bool {
  opaque

  month = months.month_of(day)
  working = masks.with_bit(calendar.working_days(Month(month)), day.day - 1, true)
  masks.has(@days_with(calendar, month, working), day.day - 1)
}

pub spec fn Rule.is_same_meeting(self, one: Date, other: Date) -> Bool {
  @term.start(slot_of(one)) == @term.start(slot_of(other))
}

pub spec fn Rule.has_one_day_per_meeting(self, calendar: Calendar) -> Bool {
  every one: Date {
    every other: Date {
      if @is_due(calendar, one) and @is_due(calendar, other) and @is_same_meeting(one, other) {
        one == other
      }
    }
  }
}

internal inline fn Rule.first_month(self) -> MonthNumber { @stencil.first_month() }

internal inline fn Rule.last_month(self) -> MonthNumber { @stencil.last_month() }

internal fn Rule.of(simple: Stencil, term: Term) -> Rule {
  Rule { stencil: simple, term, cycle: :unbroken, position: none }
}

// Returns the rule as if it didn't start before this day. It may then end before it starts.
internal fn Rule.not_before(self, start: Slot) -> Rule {
  Rule { ..self, stencil: Stencil { ..@stencil, starts: max(@stencil.starts, u32(start)) } }
}

// Returns false only if no calendar makes this meeting due. It's known by the start of its term.
internal fn Rule.may_have(self, meeting: Slot) -> Bool {
  claim result == @could_have(meeting)

  if @term is :day { return meeting >= @stencil.starts }

  for number in max(meeting / 32, @first_month())..min(meeting / 32 + 12, months.last_month + 1) {
    if @term.start(32 * number) == meeting and @possible_days(Month(number)) != 0 { return true }
  }

  false
}

// Returns all the days of the month that the rule is due on with any calendar, and perhaps more. If
// it counts working days, that's every day that it could count.
fn Rule.possible_days(self, month: Month) -> Mask {
  if @stencil.scope is :any_day { return @due_days(Calendar(), month) }

  @stencil.while_running(@stencil.matching_days(month, month.all_days()), month.number)
}

internal inline fn Rule.has_cycle(self) -> Bool { @cycle is not :unbroken }

// Says whether the stencil is the whole rule.
internal inline fn Rule.is_simple(self) -> Bool { @cycle is :unbroken and @position is none }

internal fn Rule.due_days(self, calendar: Calendar, month: Month) -> Mask {
  claim if month == Month(month.number) { result == @days(calendar, month.number) }

  proof @has_days_with(calendar, month.number, calendar.working_days(Month(month.number)))
  @due_days_given(calendar, month, other => calendar.working_days(other))
}

// Says whether the rule would be due on the day, if that were made a working day.
internal fn Rule.is_due_if_working(self, calendar: Calendar, day: Date) -> Bool {
  claim result == @would_be_due(calendar, day)

  month = Month(months.month_of(day))
  opened = masks.with_bit(calendar.working_days(month), day.day - 1, true)
  days = @due_days_given(calendar, month, other => {
    if other.number == month.number { opened } else { calendar.working_days(other) }
  })

  masks.has(days, day.day - 1)
}

// `working` gives any month's working days, which only differ from the calendar's in this month.
inline fn Rule.due_days_given(
  self,
  calendar: Calendar,
  month: Month,
  working: pure fn(Month) -> Mask,
) -> Mask {
  proved require every number: MonthNumber {
    number == month.number or working(Month(number)) == calendar.working_days(Month(number))
  }

  claim if month == Month(month.number) {
    result == @days_with(calendar, month.number, working(month))
  }

  if @is_simple() { return @stencil.due_days(calendar, month, working(month)) }

  proof if month == Month(month.number) and @position is some(position) {
    position.picks_alike(
      month.number,
      other => @matching_given(other, working),
      other => @matching_with(calendar, month.number, working(month), other),
    )
  }

  days = match @position {
    some(position) => position.pick(month, other => @matching_given(other, working))
    none => @matching_given(month, working)
  }

  @stencil.while_running(days, month.number)
}

// Returns the month's days that `nth` would count.
inline fn Rule.matching_given(self, month: Month, working: pure fn(Month) -> Mask) -> Mask {
  if not @stencil.is_in(month.number) { return 0 }
  @stencil.matching_days(month, working(month)) & @cycle.mask(month)
}
