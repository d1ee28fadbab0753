part of stencil

// The days when a stencil's meetings are due.
pub spec fn Stencil.days(self, calendar: Calendar, month: MonthNumber) -> Mask {
  opaque

  claim result & ~@candidates(calendar, month) == 0 and result & ~@running(month) == 0

  if not @is_in(month) and not @stands_in(calendar, month, 1) { return 0 }

  candidates = @candidates(calendar, month)
  placed = if @place == 0 {
    candidates
  } else if @place > 0 {
    masks.nth(candidates, @place - 1, false)
  } else {
    masks.nth(candidates, -1 - @place, true)
  }

  placed & @running(month)
}

pub spec fn Stencil.candidates(self, calendar: Calendar, month: MonthNumber) -> Mask {
  claim result & ~Month(month).all_days() == 0 by { calendar.works_on_real_days(month) }
  claim result < 1 << 31
  claim if @scope is not :any_day { result & ~calendar.working_days(Month(month)) == 0 }

  @matching_days(Month(month), calendar.working_days(Month(month)))
}

pub spec fn Stencil.running(self, month: MonthNumber) -> Mask {
  claim if month < @first_month() or month > @last_month() { result == 0 }

  if 32 * month >= @starts and 32 * month + 30 <= @ends { return u32.max_value() }
  masks.span(@starts - 32 * month, @ends - 32 * month)
}

// Says that the months from `distance` away, as far as the end of the term, have no working day.
pub spec fn Stencil.stands_in(self, calendar: Calendar, month: MonthNumber, distance: Int) -> Bool {
  decreases 12 - distance
  claim if result { calendar.may_close_for_a_month }

  other = if @place < 0 { month + distance } else { month - distance }
  @scope is :working_term
    and distance < 12
    and 0 <= other <= months.last_month
    and calendar.working_days(Month(other)) == 0
    and (@is_in(other) or @stands_in(calendar, month, distance + 1))
}
