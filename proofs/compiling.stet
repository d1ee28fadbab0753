// Proves that a compiled rule has the days that naming.stet says. These lemmas look inside a Rule,
// so they're part of its module, and not of naming.stet's.

part of rule

// Says that the rule is the pattern field for field, with no position folded into its stencil.
spec fn Rule.follows(self, pattern: Pattern) -> Bool {
  @stencil.is_unplaced()
    and @stencil.starts == slot_of(pattern.starts else months.first_date)
    and @stencil.ends == slot_of(pattern.ends else months.last_date)
    and (@stencil.scope is :any_day) != pattern.working_days_only
    and stands_for(@position, pattern.nth, pattern.year_starts_in)
    and every day: Date {
      (@stencil.marks(day) and @cycle.has(day)) == pattern.falls_on(day)
    }
}

spec fn stands_for(position: Position?, nth: Nth?, year_starts_in: Int) -> Bool {
  if nth is some(given) {
    position is some(compiled) and compiled.is_of(given, year_starts_in)
  } else {
    position is none
  }
}

// Says that this is the other rule, or else that with its position folded into its stencil.
spec fn Rule.is_short_for(self, unfolded: Rule) -> Bool {
  self == unfolded
    or (@is_simple()
      and not unfolded.has_cycle()
      and unfolded.position is some(position)
      and position.is_folded(unfolded.stencil, @stencil))
}

proof fn Rule.has_named_days(
  self,
  unfolded: Rule,
  pattern: Pattern,
  calendar: Calendar,
  day: Date,
) {
  require unfolded.follows(pattern), @is_short_for(unfolded)
  claim @is_due(calendar, day) == pattern.names(calendar, day)

  (month, bit) = (months.month_of(day), day.day - 1)
  @keeps_its_days(unfolded, calendar, month)
  unfolded.matches_as_named(pattern, calendar, day)
  unfolded.runs_as_named(pattern, day)
  if pattern.nth is some(nth) and unfolded.position is some(position) {
    unfolded.picks_as_named(pattern, nth, position, calendar, day)
  }
}

proof fn Rule.knows_meetings_as_named(self, pattern: Pattern, one: Date, other: Date) {
  require 1 <= pattern.year_starts_in <= 12, @term == Term(pattern.nth, pattern.year_starts_in)
  claim @is_same_meeting(one, other) == pattern.is_same_meeting(one, other)

  @starts_as_named(pattern, one)
  @starts_as_named(pattern, other)
}

proof fn Rule.starts_as_named(self, pattern: Pattern, day: Date) {
  require 1 <= pattern.year_starts_in <= 12, @term == Term(pattern.nth, pattern.year_starts_in)
  claim if pattern.nth is some(nth) {
    spec first = pattern.first_month_of_term(nth, day)
    @term.start(slot_of(day)) == 32 * max(first, 0)
      and first + nth.months() > 0
      and (first + 13 - pattern.year_starts_in) % nth.months() == 0
  }

  prove slot_of(day) / 32 == months.month_of(day)
}

proof fn Rule.names_each_meeting_once(self, pattern: Pattern, calendar: Calendar) {
  require every day: Date { @is_due(calendar, day) == pattern.names(calendar, day) }
  require every one: Date {
    every other: Date {
      @is_same_meeting(one, other) == pattern.is_same_meeting(one, other)
    }
  }

  claim @has_one_day_per_meeting(calendar)

  prove every one: Date {
    every other: Date {
      if pattern.names(calendar, one)
          and pattern.names(calendar, other)
          and pattern.is_same_meeting(one, other) {
        one == other
      }
    }
  } by {
    if pattern.nth is some(nth) {
      if slot_of(one) < slot_of(other) { pattern.has_one_nth(nth, calendar, one, other) }
      if slot_of(other) < slot_of(one) { pattern.has_one_nth(nth, calendar, other, one) }
    }
  }
}

// The days that the rule would have if it had no start or end, worked out with no shortcut.
spec fn Rule.counted_days(self, calendar: Calendar, month: MonthNumber) -> Mask {
  match @position {
    some(position) => position.picked(month, other => @matching_days(calendar, other))
    none => @matching_days(calendar, Month(month))
  }
}

proof fn Rule.keeps_its_days(self, unfolded: Rule, calendar: Calendar, month: MonthNumber) {
  require unfolded.stencil.is_unplaced(), @is_short_for(unfolded)
  claim @days(calendar, month)
    == unfolded.counted_days(calendar, month) & unfolded.stencil.running(month)

  if unfolded.is_simple() {
    @matches_its_stencil(calendar, month)
    prove not @stencil.stands_in(calendar, month, 1)
  } else if self != unfolded and unfolded.position is some(position) {
    position.folds_exactly(
      unfolded.stencil,
      @stencil,
      calendar,
      month,
      other => unfolded.matching_days(calendar, other),
    )
  }
}

proof fn Rule.runs_as_named(self, pattern: Pattern, day: Date) {
  require @stencil.starts == slot_of(pattern.starts else months.first_date)
  require @stencil.ends == slot_of(pattern.ends else months.last_date)
  claim masks.has(@stencil.running(months.month_of(day)), day.day - 1)
    == ((pattern.starts else day) <= day <= (pattern.ends else day))
}

proof fn Rule.matches_as_named(self, pattern: Pattern, calendar: Calendar, day: Date) {
  require @follows(pattern)
  claim masks.has(@matching_days(calendar, Month(months.month_of(day))), day.day - 1)
    == pattern.matches(calendar, day)

  @cycle.masks_its_days(day)
  @stencil.masks_its_days(calendar, day)
}

proof fn Rule.picks_as_named(
  self,
  pattern: Pattern,
  nth: Nth,
  position: Position,
  calendar: Calendar,
  day: Date,
) {
  (month, bit) = (months.month_of(day), day.day - 1)

  require @follows(pattern), position.is_of(nth, pattern.year_starts_in)

  claim masks.has(position.picked(month, other => @matching_days(calendar, other)), bit)
    == (pattern.matches(calendar, day) and pattern.is_nth(nth, calendar, day))

  first = month - (day.month - pattern.year_starts_in).floor_mod(nth.months())
  end = first + nth.months()
  days = @matching_days(calendar, Month(month))
  position.picks_by_count(
    nth,
    pattern.year_starts_in,
    month,
    bit,
    other => @matching_days(calendar, other),
  )
  @matches_as_named(pattern, calendar, day)
  @counts_days(pattern, calendar, month, bit)
  @counts_days(pattern, calendar, month, bit + 1)
  masks.counts_one_more(days, bit)
  masks.splits_at(days, bit)
  if nth.place() > 0 and first >= 0 {
    @counts_months(pattern, calendar, first, month)
    pattern.adds_up(calendar, 32 * first, 32 * month, slot_of(day) + 1)
  }

  if nth.place() < 0 and end <= months.last_month + 1 {
    // The count is the rest of this month, and then the term's later months.
    @counts_days(pattern, calendar, month, 32)
    @counts_months(pattern, calendar, month + 1, end)
    pattern.adds_up(calendar, 32 * month, slot_of(day), 32 * month + 32)
    pattern.adds_up(calendar, slot_of(day), 32 * month + 32, 32 * end)
  }
}

proof fn Rule.counts_days(
  self,
  pattern: Pattern,
  calendar: Calendar,
  month: MonthNumber,
  end: Int,
) {
  require @follows(pattern), 0 <= end <= 32
  decreases end

  days = @matching_days(calendar, Month(month))

  claim pattern.count(calendar, 32 * month, 32 * month + end) == masks.count_below(days, end)

  if end > 0 {
    slot = 32 * month + end - 1
    @counts_days(pattern, calendar, month, end - 1)
    masks.counts_one_more(days, end - 1)
    if scan.has_date(slot) {
      @matches_as_named(pattern, calendar, scan.date_at(slot))
    } else {
      prove not masks.has(@stencil.candidates(calendar, month), end - 1)
    }
  }
}

proof fn Rule.counts_months(self, pattern: Pattern, calendar: Calendar, first: Int, end: Int) {
  require @follows(pattern), 0 <= first <= end <= months.last_month + 1
  decreases end - first
  claim pattern.count(calendar, 32 * first, 32 * end)
    == position.count_in(first, end, other => @matching_days(calendar, other))

  if first < end {
    @counts_months(pattern, calendar, first, end - 1)
    @counts_days(pattern, calendar, end - 1, 32)
    pattern.adds_up(calendar, 32 * first, 32 * (end - 1), 32 * end)
  }
}
