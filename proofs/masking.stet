// Describes a series' meetings in terms of masks and slots, for the proofs.

part of series

// Says that a series' flags allow for the rule in this position, and for its moved meetings.
spec fn is_flagged_in(parts: Parts, at: Int, flags: Flags) -> Bool {
  require 0 <= at < parts.rules().size

  role = parts.rules()[at].0
  (flags.displaces_earlier or role is not :displacing_earlier)
    and (flags.displaces_later or role is not :displacing_later)
    and every meeting: Slot {
      if parts.move_of(at, meeting) is not none {
        flags.has_moves
          and (flags.displaces_earlier or not role.goes_earlier())
          and (flags.displaces_later or not role.goes_later())
      }
    }
}

// What the first `count` rules make of a month.
internal spec fn Series.tally(self, calendar: Calendar, month: MonthNumber, count: Int) -> Due {
  require 0 <= count <= @parts.rules().size
  decreases count
  claim result.all & ~Month(month).all_days() == 0
  claim result.earlier & ~result.all == 0 and result.later & ~result.all == 0
  claim (@flags.displaces_earlier or result.earlier == 0)
    and (@flags.displaces_later or result.later == 0)

  if count == 0 { return Due { kept: ~@canceled_days(month) } }

  role = @parts.rules()[count - 1].0
  days = @parts.days(count - 1, calendar, month)
  before = @tally(calendar, month, count - 1)
  match role {
    :skipping | :working_or_earlier | :working_or_later => Due { ..before, all: before.all | days }
    :displacing_earlier => Due { ..before, all: before.all | days, earlier: before.earlier | days }
    :displacing_later => Due { ..before, all: before.all | days, later: before.later | days }
    :exception => Due { ..before, kept: before.kept & ~days }
    :limit => Due { ..before, kept: before.kept & days }
  }
}

// The meetings that are due in a month by their rules.
internal spec fn Series.ruled_in(self, calendar: Calendar, month: MonthNumber) -> Due {
  due = @tally(calendar, month, @parts.rules().size)
  Due {
    ..due,
    all: due.all & due.kept,
    earlier: due.earlier & due.kept,
    later: due.later & due.kept,
  }
}

// The same, with the meetings that have been moved there.
internal spec fn Series.due_in(self, calendar: Calendar, month: MonthNumber) -> Due {
  opaque

  claim result.all & Month(month).all_days() == result.all
  claim result.earlier & Month(month).all_days() == result.earlier
    and result.earlier & 0x7fff_ffff == result.earlier
  claim result.later & Month(month).all_days() == result.later
  claim (@flags.displaces_earlier or result.earlier == 0)
    and (@flags.displaces_later or result.later == 0)

  due = @ruled_in(calendar, month)
  earlier = @moved_in(calendar, month, :earlier, 32)
  later = @moved_in(calendar, month, :later, 32)
  Due {
    ..due,
    all: due.all | earlier | later | @moved_in(calendar, month, :skip, 32),
    earlier: due.earlier | earlier,
    later: due.later | later,
  }
}

// Says that the two have the same meetings on these days.
spec fn Due.agrees(self, other: Due, days: Mask) -> Bool {
  @all & days == other.all & days
    and @earlier & days == other.earlier & days
    and @later & days == other.later & days
}

spec fn Series.has_due(self, calendar: Calendar, slot: Slot) -> Bool {
  masks.has(@due_in(calendar, slot / 32).all, slot % 32)
}

proof fn Series.is_due_on_dates(self, calendar: Calendar, slot: Slot) {
  require @has_due(calendar, slot)
  claim scan.has_date(slot)
}

// Says that these are the window's days when a meeting is due, as far as the slot before `end`.
spec fn Series.lists_days_due(
  self,
  calendar: Calendar,
  days: [Slot],
  window: Window,
  end: Int,
) -> Bool {
  every slot: Slot {
    days.count_of(slot) == Int(window.has(slot) and slot < end and @has_due(calendar, slot))
  }
}

// Says that the day is a working day and hasn't been canceled.
internal spec fn Series.can_meet(self, calendar: Calendar, slot: scan.Slot) -> Bool {
  calendar.is_open(slot) and not @canceled.has(slot)
}

internal spec fn Series.meets_in(self, calendar: Calendar, slot: Slot) -> Bool {
  claim if result {
    @can_meet(calendar, slot) and scan.has_date(slot) and slot % 32 < 31
  }

  masks.has(@held_in(calendar, slot / 32), slot % 32)
}

// The days when the series meets.
internal spec fn Series.held_in(self, calendar: Calendar, month: MonthNumber) -> Mask {
  opaque

  claim result & ~calendar.working_days(Month(month)) == 0 and result & @canceled_days(month) == 0

  due = @due_in(calendar, month)
  working = calendar.working_days(Month(month))
  displaced_up = displace.slide_up(due.later, working, @arrives_from_before(calendar, month))
  displaced_down = displace.slide_down(due.earlier, working, @arrives_from_after(calendar, month))
  (due.all & working | displaced_down | displaced_up) & ~@canceled_days(month)
}

// Says that a meeting leaves an earlier month, and that only unavailable days lead here from there.
internal spec fn Series.arrives_from_before(self, calendar: Calendar, month: MonthNumber) -> Bool {
  claim if result { @flags.displaces_later }

  any other: MonthNumber {
    calendar.first_covered <= other < month
      and calendar.is_closed_for(other + 1, month - 1)
      and displace.leaves_up(@due_in(calendar, other).later, calendar.working_days(Month(other)))
  }
}

internal spec fn Series.arrives_from_after(self, calendar: Calendar, month: MonthNumber) -> Bool {
  claim if result { @flags.displaces_earlier }

  any other: MonthNumber {
    month < other <= calendar.last_covered
      and calendar.is_closed_for(month + 1, other - 1)
      and displace.leaves_down(
        @due_in(calendar, other).earlier,
        calendar.working_days(Month(other)),
      )
  }
}

// Where each month has a working day, a meeting can only come from the month on either side.
internal proof fn Series.depends_on_neighbors(self, calendar: Calendar, month: MonthNumber) {
  require 0 < month < months.last_month
  require calendar.working_days(Month(month - 1)) != 0, calendar.working_days(Month(month + 1)) != 0
  claim @held_in(calendar, month) == @held_among_neighbors(calendar, month)

  prove @arrives_from_before(calendar, month) == displace.leaves_up(
    @due_in(calendar, month - 1).later,
    calendar.working_days(Month(month - 1)),
  )
  prove @arrives_from_after(calendar, month) == displace.leaves_down(
    @due_in(calendar, month + 1).earlier,
    calendar.working_days(Month(month + 1)),
  )
}

internal spec fn Series.held_among_neighbors(self, calendar: Calendar, month: MonthNumber) -> Mask {
  require 0 < month < months.last_month

  due = @due_in(calendar, month)
  working = calendar.working_days(Month(month))
  from_before =
    displace.leaves_up(@due_in(calendar, month - 1).later, calendar.working_days(Month(month - 1)))
  from_after = displace.leaves_down(
    @due_in(calendar, month + 1).earlier,
    calendar.working_days(Month(month + 1)),
  )
  displaced_up = displace.slide_up(due.later, working, from_before)
  displaced_down = displace.slide_down(due.earlier, working, from_after)
  (due.all & working | displaced_down | displaced_up) & ~@canceled_days(month)
}

// A part is due on just its stencil's days.
proof fn has_stencil_days(part: Part, calendar: Calendar, month: MonthNumber) {
  claim part.rule().days(calendar, month) == part.stencil.days(calendar, month)
}
