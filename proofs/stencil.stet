// Describes a stencil's days, for the proofs.

part of stencil

// The days when a stencil's meetings are due.
pub spec fn Stencil.days(self, calendar: Calendar, month: MonthNumber) -> Mask {
  opaque

  claim result & ~@candidates(calendar, month) == 0 and result & ~@running(month) == 0

  if not @is_in(month) and not @stands_in(calendar, month, 1) { return 0 }

  @placed(@candidates(calendar, month)) & @running(month)
}

// The same, if the month had these working days.
pub spec fn Stencil.days_with(self, calendar: Calendar, month: MonthNumber, working: Mask) -> Mask {
  opaque

  if not @is_in(month) and not @stands_in(calendar, month, 1) { return 0 }

  @placed(@matching_days(Month(month), working)) & @running(month)
}

pub spec fn Stencil.candidates(self, calendar: Calendar, month: MonthNumber) -> Mask {
  claim result & ~Month(month).all_days() == 0 by { calendar.works_on_real_days(month) }
  claim result < 1 << 31
  claim if @scope is not :any_day { result & ~calendar.working_days(Month(month)) == 0 }

  @matching_days(Month(month), calendar.working_days(Month(month)))
}

pub spec fn Stencil.running(self, month: MonthNumber) -> Mask {
  claim if month < @first_month() or month > @last_month() { result == 0 }

  if 32 * month >= @starts and 32 * month + 30 <= @ends { return u32.max_value() }
  masks.span(@starts - 32 * month, @ends - 32 * month)
}

// Says that the months from `distance` away, as far as the end of the term, have no working day.
pub spec fn Stencil.stands_in(self, calendar: Calendar, month: MonthNumber, distance: Int) -> Bool {
  decreases 12 - distance
  claim if result { calendar.may_close_for_a_month }

  other = if @place < 0 { month + distance } else { month - distance }
  @scope is :working_term
    and distance < 12
    and 0 <= other <= months.last_month
    and calendar.working_days(Month(other)) == 0
    and (@is_in(other) or @stands_in(calendar, month, distance + 1))
}

pub proof fn Stencil.stands_in_alike(
  self,
  one: Calendar,
  other: Calendar,
  month: MonthNumber,
  distance: Int,
) {
  require one.differs_only_in(other, month), distance >= 1
  decreases 12 - distance
  claim @stands_in(one, month, distance) == @stands_in(other, month, distance)

  if distance < 12 { @stands_in_alike(one, other, month, distance + 1) }
}

// The same as `days`, on a calendar where every month has a working day.
pub spec fn Stencil.usual_days(self, month: MonthNumber, working: Mask) -> Mask {
  @placed(@usual_candidates(month, working)) & @running(month)
}

pub spec fn Stencil.usual_candidates(self, month: MonthNumber, working: Mask) -> Mask {
  claim result < 1 << 31

  in_month = if @is_in(month) { @on_pattern(Month(month)) } else { 0 }
  if @scope is :any_day { in_month } else { in_month & working }
}

pub spec fn Stencil.on_pattern(self, month: Month) -> Mask {
  claim result < 1 << 31

  month.on_beat(@beat) & (@days_from_start | @days_from_end >> month.lacks) & month.all_days()
}

pub proof fn Stencil.matches_on_pattern(self, month: Month, working: Mask) {
  require working & ~month.all_days() == 0
  claim @matching_days(month, working)
    == if @scope is :any_day { @on_pattern(month) } else { @on_pattern(month) & working }
}

pub spec fn Stencil.placed(self, candidates: Mask) -> Mask {
  claim result & ~candidates == 0

  if @place == 0 {
    candidates
  } else if @place > 0 {
    masks.nth(candidates, @place - 1, false)
  } else {
    masks.nth(candidates, -1 - @place, true)
  }
}

// Says that the day is on the beat, and is one of the stencil's days in one of its months.
pub spec fn Stencil.marks(self, day: Date) -> Bool {
  lacks = 31 - time.days_in_month(day.year, day.month)
  masks.has(@beat, months.phase_of(i32(day.day_number())))
    and (masks.has(@days_from_start, day.day - 1) or masks.has(@days_from_end, day.day - 1 + lacks))
    and masks.has(@months_of_year, day.month - 1)
}

// A stencil as compiling first makes it, before a position is folded in.
pub spec fn Stencil.is_unplaced(self) -> Bool {
  @place == 0 and @scope is not :working_term and months.is_beat(@beat)
}

pub spec fn Stencil.matched(self, calendar: Calendar, month: MonthNumber) -> Mask {
  if @is_in(month) { @candidates(calendar, month) } else { 0 }
}

pub proof fn Stencil.masks_its_days(self, calendar: Calendar, day: Date) {
  require months.is_beat(@beat)

  month = months.month_of(day)

  claim (@is_in(month) and masks.has(@candidates(calendar, month), day.day - 1))
    == (@marks(day) and (@scope is :any_day or calendar.is_available(day)))

  months.lies_in_its_month(day)
}
