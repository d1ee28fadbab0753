// Proves that a steady stretch repeats itself, so that a search can leave most of it out.

part of steady

// Says that this many steady months in a row have every kind of year that matters to the schedules.
pub spec fn is_enough(schedules: [Schedule], size: Int) -> Bool {
  size == 12 * (3 + years_for(period_of(size)))
    and every schedule in schedules { has_rhythm(schedule.series, period_of(size)) }
}

spec fn period_of(size: Int) -> Period {
  if size == 12 * (3 + years_for_two_weeks) { 14 } else { 28 }
}

spec fn has_rhythm(series: Series, period: Period) -> Bool {
  has_no_cycle(series) and (period == 28 or has_quick_beats(series, series.parts.rules().size))
}

spec fn has_no_cycle(series: Series) -> Bool {
  every (_, rule) in series.parts.rules() { not rule.has_cycle() }
}

spec fn has_quick_beats(series: Series, count: Int) -> Bool {
  require 0 <= count <= series.parts.rules().size

  every at in 0..count {
    repeats_in_two_weeks(series.parts.rules()[at].1.stencil.beat)
  }
}

pub spec fn Stretch.is_steady_for(self, schedule: Schedule) -> Bool {
  schedule.calendar.is_unmarked(@first, @last)
    and @has_none_canceled(schedule.series)
    and @has_none_absent(schedule.series)
    and @has_none_moved(schedule.series)
    and @has_no_ends(schedule.series, schedule.series.parts.rules().size)
}

spec fn Stretch.has(self, month: Int) -> Bool { @first <= month <= @last }

spec fn Stretch.is_within(self, other: Stretch) -> Bool {
  other.first <= @first and @last <= other.last
}

spec fn Stretch.has_none_canceled(self, series: Series) -> Bool {
  every slot: Slot { not (@has(slot / 32) and series.canceled.has(slot)) }
}

spec fn Stretch.has_none_absent(self, series: Series) -> Bool {
  every entry in series.parts.entries() { @has_no_absences_of(entry) }
}

// Says that no meeting whose term starts in the stretch is absent.
spec fn Stretch.has_no_absences_of(self, entry: Entry) -> Bool {
  every meeting: Slot { not @has(meeting / 32) or entry.absence_of(meeting) is none }
}

spec fn Stretch.has_none_moved(self, meetings: Series) -> Bool {
  every entry in meetings.parts.entries() { @has_no_moves_of(entry) }
}

// Says that no meeting whose term starts in the stretch is moved, and that none is moved into it.
spec fn Stretch.has_no_moves_of(self, entry: Entry) -> Bool {
  series.is_moved_outside(entry, @first, @last)
    and every meeting: Slot { not @has(meeting / 32) or entry.move_of(meeting) is none }
}

// Says that none of the first `count` rules starts or ends in the stretch.
spec fn Stretch.has_no_ends(self, series: Series, count: Int) -> Bool {
  require 0 <= count <= series.parts.rules().size

  every at in 0..count {
    spec rule = series.parts.rules()[at].1
    not @has(rule.first_month()) and not @has(rule.last_month())
  }
}

// If the schedules all meet well inside a steady stretch, they do so in any `size` months of it.
pub proof fn Stretch.repeats(
  self,
  schedules: [Schedule],
  start: MonthNumber,
  size: Int,
  slot: Slot,
) {
  require is_enough(schedules, size), every each in schedules { @is_steady_for(each) }
  require @has(start), @has(start + size - 1), start + size - 1 <= months.last_month
  require @first + margin <= slot / 32 <= @last - margin, schedule.all_meet(schedules, slot)
  claim any other: Slot {
    start < other / 32 < start + size - 1 and schedule.all_meet(schedules, other)
  }

  (month, period) = (slot / 32, period_of(size))
  trio = month / 12 - 1
  recurs(trio, start / 12 + 1, period)
  prove every twin: Trio {
    if start / 12 + 1 <= twin < start / 12 + 1 + years_for(period)
        and kind_of(twin, period) == kind_of(trio, period) {
      any other: Slot {
        start < other / 32 < start + size - 1 and schedule.all_meet(schedules, other)
      }
    }
  } by {
    gap = 12 * (twin - trio)
    prove every near in month - 12..month + 13 { are_alike(near, near + gap, period) } by {
      stay_alike(trio, twin, period, near - 12 * trio)
    }

    // The twin year has the same meetings, since the months for a year on each side are alike.
    prove @has_twins(month, gap, 12, period)
    prove (slot + 32 * gap) / 32 == month + gap and (slot + 32 * gap) % 32 == slot % 32
    prove every each in schedules { each.meets_in(slot + 32 * gap) } by {
      @repeats_meetings(each, month, gap, period)
    }
  }
}

// Says that the months within `reach` of this one are like those that are `gap` later, and that all
// of them are in the stretch.
spec fn Stretch.has_twins(self, month: Int, gap: Int, reach: Int, period: Period) -> Bool {
  gap % 12 == 0
    and max(@first, 0) <= min(month, month + gap) - reach
    and max(month, month + gap) + reach <= min(@last, months.last_month)
    and every near in month - reach..month + reach + 1 { are_alike(near, near + gap, period) }
}

proof fn Stretch.repeats_meetings(
  self,
  one: Schedule,
  month: MonthNumber,
  gap: Int,
  period: Period,
) {
  (series, calendar) = (one.series, one.calendar)

  require @is_steady_for(one), has_rhythm(series, period), @has_twins(month, gap, 12, period)

  claim series.held_in(calendar, month) == series.held_in(calendar, month + gap)

  prove every near in month - 1..month + 2 {
    calendar.working_days(Month(near)) == calendar.working_days(Month(near + gap))
      and (calendar.working_days(Month(near)) == 0) == (calendar.work_week == 0)
  } by {
    repeats_working_days(calendar, near, near + gap, period)
  }

  if calendar.work_week != 0 {
    prove every near in month - 1..month + 2 {
      series.due_in(calendar, near) == series.due_in(calendar, near + gap)
    } by {
      @repeats_tally(one, near, gap, period, series.parts.rules().size)
      series.is_due_by_rule(calendar, near)
      series.is_due_by_rule(calendar, near + gap)
    }

    @cancels_nothing(series, month)
    @cancels_nothing(series, month + gap)
    series.depends_on_neighbors(calendar, month)
    series.depends_on_neighbors(calendar, month + gap)
  }
}

proof fn Stretch.cancels_nothing(self, series: Series, month: MonthNumber) {
  require @has_none_canceled(series), @has(month)
  claim series.canceled_days(month) == 0
}

proof fn Stretch.repeats_tally(
  self,
  one: Schedule,
  month: MonthNumber,
  gap: Int,
  period: Period,
  count: Int,
) {
  (series, calendar) = (one.series, one.calendar)

  require @is_steady_for(one), has_rhythm(series, period), @has_twins(month, gap, 11, period)
  require calendar.work_week != 0, 0 <= count <= series.parts.rules().size
  decreases count

  claim series.tally(calendar, month, count) == series.tally(calendar, month + gap, count)

  if count == 0 {
    @cancels_nothing(series, month)
  } else {
    @repeats_tally(one, month, gap, period, count - 1)
    @repeats_rule(series.parts.rules()[count - 1].1, calendar, month, gap, period)

    // Neither month loses any of the rule's days.
    @loses_nothing(series, count - 1, calendar, month)
    @loses_nothing(series, count - 1, calendar, month + gap)
  }
}

// A month's term starts no more than 11 months before it.
proof fn Stretch.loses_nothing(
  self,
  series: Series,
  at: Int,
  calendar: Calendar,
  month: MonthNumber,
) {
  require @has_none_absent(series),
    @has_none_moved(series),
    @has(month - 11),
    @has(month),
    0 <= at < series.parts.rules().size

  entry = series.parts.entry(at)

  claim series.parts.days(at, calendar, month) == series.parts.rules()[at].1.days(calendar, month)

  prove every bit in 0..32 {
    masks.has(entry.days(calendar, month), bit) == masks.has(entry.rule.days(calendar, month), bit)
  } by {
    entry.has_its_days(calendar, 32 * month + bit)
    prove @has(entry.rule.term.start(32 * month + bit) / 32)
  }

  masks.have_the_same_bits(entry.days(calendar, month), entry.rule.days(calendar, month))
}

proof fn Stretch.repeats_rule(
  self,
  rule: Rule,
  calendar: Calendar,
  month: MonthNumber,
  gap: Int,
  period: Period,
) {
  require @has_twins(month, gap, 11, period),
    calendar.is_unmarked(@first, @last),
    calendar.work_week != 0
  require not rule.has_cycle(), period == 28 or repeats_in_two_weeks(rule.stencil.beat)
  require not @has(rule.first_month()), not @has(rule.last_month())
  claim rule.days(calendar, month) == rule.days(calendar, month + gap)

  prove every near in month - 11..month + 12 {
    rule.stencil.candidates(calendar, near) == rule.stencil.candidates(calendar, near + gap)
  } by {
    repeats_working_days(calendar, near, near + gap, period)
    repeats_beat(rule.stencil.beat, Month(near), Month(near + gap), period)
  }

  rule.repeats(calendar, month, gap)
}

proof fn repeats_working_days(
  calendar: Calendar,
  one: MonthNumber,
  other: MonthNumber,
  period: Period,
) {
  require calendar.is_unmarked(one, one),
    calendar.is_unmarked(other, other),
    are_alike(one, other, period)
  claim calendar.working_days(Month(one)) == calendar.working_days(Month(other))
  claim (calendar.working_days(Month(one)) == 0) == (calendar.work_week == 0)

  calendar.has_usual_days(other)
  repeats_beat(calendar.work_week, Month(one), Month(other), period)
}

proof fn repeats_beat(beat: Beat, one: Month, other: Month, period: Period) {
  require period == 28 or repeats_in_two_weeks(beat), one.phase % period == other.phase % period
  claim one.on_beat(beat) == other.on_beat(beat)

  if period == 14 {
    prove every bit in 0..32 {
      masks.has(one.on_beat(beat), bit) == masks.has(other.on_beat(beat), bit)
    } by {
      falls_by_fortnight(beat, one, bit)
      falls_by_fortnight(beat, other, bit)
    }
  }
}

proof fn falls_by_fortnight(beat: Beat, month: Month, bit: Int) {
  require repeats_in_two_weeks(beat), 0 <= bit < 32
  claim masks.has(month.on_beat(beat), bit) == masks.has(beat, (month.phase + bit) % 14)

  at = month.phase + bit
  month.wraps_around(beat, bit)
  if at >= 14 { is_as_before(beat, at - 14) }
  if at >= 28 { is_as_before(beat, at - 28) }
  if at >= 42 { is_as_before(beat, at - 42) }
  if at >= 56 { is_as_before(beat, at - 56) }
}

proof fn is_as_before(beat: Beat, bit: Int) {
  require repeats_in_two_weeks(beat), bit >= 0
  claim if bit < 18 { masks.has(beat, bit + 14) == masks.has(beat, bit) }
}
