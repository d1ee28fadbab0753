// Proves that a series' masks have the days that meaning.stet says.

part of series

internal proof fn Series.meets_as_meant(self, calendar: Calendar, day: Date) {
  claim @meets_in(calendar, slot_of(day)) == @meets(calendar, day)

  @meets_by_slot(calendar, slot_of(day))
  @moves_as_meant(calendar, day)
  prove every due: Date {
    if @comes_from(calendar, due, day) {
      calendar.is_open(slot_of(day)) and @reaches(calendar, slot_of(due), slot_of(day))
    }
  } by {
    @reaches_as_meant(calendar, due, day)
  }

  prove every from: Slot {
    if calendar.is_open(slot_of(day))
        and @reaches(calendar, from, slot_of(day))
        and not @is_canceled(day) {
      @meets(calendar, day)
    }
  } by {
    @reaches_as_meant(calendar, scan.date_at(from), day)
  }
}

// Says that a meeting that hasn't been dropped is due on one day, and lands on the other.
spec fn Series.comes_from(self, calendar: Calendar, due: Date, held: Date) -> Bool {
  (@sends(calendar, due, held) and @allows(calendar, due) and not @is_canceled(due))
    or @sends_moved(calendar, due, held)
}

spec fn Series.sends_moved(self, calendar: Calendar, due: Date, held: Date) -> Bool {
  any shift: Shift {
    @has_moved(calendar, @parts.entries().size, shift, slot_of(due))
      and lands(calendar, shift, due, held)
  }
}

proof fn Series.moves_as_meant(self, calendar: Calendar, day: Date) {
  is_held = any at in 0..@parts.rules().size {
    any original: Date { @holds_moved(at, original, calendar, day) }
  }

  claim is_held == (not @is_canceled(day) and any due: Date { @sends_moved(calendar, due, day) })

  prove every at in 0..@parts.rules().size {
    every original: Date {
      if @holds_moved(at, original, calendar, day) {
        any due: Date { @sends_moved(calendar, due, day) }
      }
    }
  } by {
    @is_brought(at, original, calendar)
  }

  prove every at in 0..@parts.entries().size {
    every meeting: Slot {
      spec entry = @parts.entries()[at]
      if entry.move_of(meeting) is some(move)
          and @is_live(entry, calendar, meeting)
          and lands(calendar, shift_of(entry.role), move.to, day)
          and not @is_canceled(move.to)
          and not @is_canceled(day) {
        is_held
      }
    }
  } by {
    if @parts.move_of(at, meeting) is some(move) {
      prove @holds_moved(at, move.original, calendar, day)
    }
  }
}

proof fn Series.is_brought(self, at: Int, original: Date, calendar: Calendar) {
  claim if @move_of(at, original) is some(move)
      and @absence_of(at, original) is none
      and @allows_moved(calendar, move)
      and not @is_canceled(move.to) {
    @flags.has_moves
      and @has_moved(
        calendar,
        @parts.entries().size,
        shift_of(@parts.rules()[at].0),
        slot_of(move.to),
      )
  }
}

proof fn sends_one_more(
  before: Series,
  after: Series,
  rule: Rule,
  shift: Shift,
  calendar: Calendar,
  due: Date,
  held: Date,
) {
  require after.has_one_more(before, rule, shift)
  require after.parts.has_the_same_absences(before.parts), after.parts.moves_the_same(before.parts)

  claim after.sends(calendar, due, held)
    == (before.sends(calendar, due, held)
      or (rule.is_due(calendar, due) and lands(calendar, shift, due, held)))

  added = before.parts.rules().size
  prove every at in 0..added {
    after.rule_sends(at, calendar, due, held) == before.rule_sends(at, calendar, due, held)
  }

  prove before.parts.absence_of(added, rule.term.start(slot_of(due))) is none
  prove after.rule_sends(added, calendar, due, held)
    == (rule.is_due(calendar, due) and lands(calendar, shift, due, held))
}

// Says that a meeting that's due in one slot is held in the other, if that's a working day.
spec fn Series.reaches(self, calendar: Calendar, from: Slot, to: Slot) -> Bool {
  (from == to and masks.has(@due_in(calendar, from / 32).all, from % 32))
    or @displaces_up(calendar, from, to)
    or @displaces_down(calendar, from, to)
}

spec fn Series.displaces_up(self, calendar: Calendar, from: Slot, to: Slot) -> Bool {
  32 * calendar.first_covered <= from <= to
    and masks.has(@due_in(calendar, from / 32).later, from % 32)
    and calendar.is_closed(from, to - 1)
}

spec fn Series.displaces_down(self, calendar: Calendar, from: Slot, to: Slot) -> Bool {
  to <= from <= 32 * calendar.last_covered + 31
    and masks.has(@due_in(calendar, from / 32).earlier, from % 32)
    and calendar.is_closed(to + 1, from)
}

proof fn Series.reaches_as_meant(self, calendar: Calendar, due: Date, held: Date) {
  claim (calendar.is_open(slot_of(held)) and @reaches(calendar, slot_of(due), slot_of(held)))
    == @comes_from(calendar, due, held)

  @due_as_meant(calendar, due)
  @sends_by_sliding(calendar, due, held)
  lands_by_slot(calendar, due, held)
  prove (due == held) == (slot_of(due) == slot_of(held))
  prove if lands(calendar, :skip, due, held) {
    lands(calendar, :earlier, due, held) and lands(calendar, :later, due, held)
  }
}

proof fn lands_by_slot(calendar: Calendar, due: Date, held: Date) {
  (from, to) = (slot_of(due), slot_of(held))
  (first, last) = (32 * calendar.first_covered, 32 * calendar.last_covered + 31)

  claim lands(calendar, :skip, due, held) == (calendar.is_open(to) and from == to)
  claim lands(calendar, :later, due, held)
    == (calendar.is_open(to) and first <= from <= to and calendar.is_closed(from, to - 1))
  claim lands(calendar, :earlier, due, held)
    == (calendar.is_open(to) and to <= from <= last and calendar.is_closed(to + 1, from))

  // Every open day is covered, so a meeting only has to be kept from coming in from outside.
  prove calendar.covers(due) == (first <= from <= last)
  prove if calendar.is_open(to) { first <= to <= last }
  prove every day: Date {
    calendar.is_available(day) == calendar.is_open(slot_of(day))
      and (due <= day < held) == (from <= slot_of(day) < to)
      and (held < day <= due) == (to < slot_of(day) <= from)
  }

  prove every slot: Slot {
    if calendar.is_open(slot) {
      calendar.is_available(scan.date_at(slot)) and slot_of(scan.date_at(slot)) == slot
    }
  }
}

// A rule that only names working days has nothing of its own to displace, so it might as well skip.
spec fn sliding(role: Role) -> Shift {
  if role is :working_or_earlier | :working_or_later { :skip } else { shift_of(role) }
}

proof fn Series.sends_by_sliding(self, calendar: Calendar, due: Date, held: Date) {
  count = @parts.rules().size

  claim @sends(calendar, due, held)
    == ((@names(calendar, count, :skip, due) and lands(calendar, :skip, due, held))
      or (@names(calendar, count, :earlier, due) and lands(calendar, :earlier, due, held))
      or (@names(calendar, count, :later, due) and lands(calendar, :later, due, held)))
}

// Says that one of the first `count` rules slides this way, and has a meeting due on this day that
// isn't absent or moved.
spec fn Series.names(self, calendar: Calendar, count: Int, shift: Shift, day: Date) -> Bool {
  require 0 <= count <= @parts.rules().size

  any at in 0..count {
    @parts.rules()[at].0.adds()
      and sliding(@parts.rules()[at].0) == shift
      and @parts.rules()[at].1.is_due(calendar, day)
      and @absence_of(at, day) is none
      and @move_of(at, day) is none
  }
}

// Says that a meeting with this shift is due on the day, by its rule or by a move, and isn't
// dropped.
spec fn Series.is_due_with(self, calendar: Calendar, shift: Shift, day: Date) -> Bool {
  (@allows(calendar, day)
      and not @is_canceled(day)
      and @names(calendar, @parts.rules().size, shift, day))
    or @has_moved(calendar, @parts.entries().size, shift, slot_of(day))
}

proof fn Series.due_as_meant(self, calendar: Calendar, day: Date) {
  due = @due_in(calendar, slot_of(day) / 32)
  bit = slot_of(day) % 32
  is_earlier = @is_due_with(calendar, :earlier, day)
  is_later = @is_due_with(calendar, :later, day)

  claim masks.has(due.all, bit) == (@is_due_with(calendar, :skip, day) or is_earlier or is_later)
  claim masks.has(due.earlier, bit) == is_earlier
  claim masks.has(due.later, bit) == is_later

  count = @parts.rules().size
  prove slot_of(day) / 32 == months.month_of(day) and bit == day.day - 1
  @tallies_as_meant(calendar, day, count)
  prove masks.has(@tally(calendar, months.month_of(day), count).kept, bit)
    == (@allows(calendar, day) and not @is_canceled(day))
  @has_both_kinds(calendar, slot_of(day))
}

proof fn Series.tallies_as_meant(self, calendar: Calendar, day: Date, count: Int) {
  require 0 <= count <= @parts.rules().size
  decreases count

  tally = @tally(calendar, months.month_of(day), count)
  bit = day.day - 1
  is_earlier = @names(calendar, count, :earlier, day)
  is_later = @names(calendar, count, :later, day)

  claim masks.has(tally.all, bit) == (@names(calendar, count, :skip, day) or is_earlier or is_later)
  claim masks.has(tally.earlier, bit) == is_earlier
  claim masks.has(tally.later, bit) == is_later
  claim masks.has(tally.kept, bit)
    == (not @is_canceled(day) and every at in 0..count {
      spec (role, rule) = @parts.rules()[at]
      (role is not :exception or not rule.is_due(calendar, day))
        and (role is not :limit or rule.is_due(calendar, day))
    })

  if count > 0 {
    @tallies_as_meant(calendar, day, count - 1)
    @leaves_as_meant(count - 1, calendar, day)
  }
}

// A rule is left with the days whose meetings aren't absent or moved, and an exception or a
// limit has none that are.
proof fn Series.leaves_as_meant(self, at: Int, calendar: Calendar, day: Date) {
  require 0 <= at < @parts.rules().size

  (role, rule) = (@parts.rules()[at].0, @parts.rules()[at].1)

  claim masks.has(@parts.days(at, calendar, months.month_of(day)), day.day - 1)
    == (rule.is_due(calendar, day) and @absence_of(at, day) is none and @move_of(at, day) is none)
  claim role.adds() or (@absence_of(at, day) is none and @move_of(at, day) is none)

  prove slot_of(day) / 32 == months.month_of(day) and slot_of(day) % 32 == day.day - 1
  @parts.entry(at).has_its_days(calendar, slot_of(day))
}

internal proof fn Series.meets_by_slot(self, calendar: Calendar, to: Slot) {
  claim @meets_in(calendar, to)
    == (calendar.is_open(to)
      and not @canceled.has(to)
      and any from: Slot { @reaches(calendar, from, to) })

  @slides_up(calendar, to)
  @slides_down(calendar, to)
}

proof fn Series.slides_up(self, calendar: Calendar, to: Slot) {
  (month, bit) = (to / 32, to % 32)
  due = @due_in(calendar, month).later
  working = calendar.working_days(Month(month))
  is_displaced_here = any from: Slot { @displaces_up(calendar, from, to) }

  claim masks.has(displace.slide_up(due, working, @arrives_from_before(calendar, month)), bit)
    == (calendar.is_open(to) and is_displaced_here)

  prove every from: Slot {
    if @displaces_up(calendar, from, to) {
      if from / 32 == month {
        displace.is_closed(working, from % 32, bit)
      } else {
        @arrives_from_before(calendar, month) and displace.is_closed(working, 0, bit)
      }
    }
  } by {
    splits_by_month(calendar, from, to - 1, from / 32, month)
  }

  prove every start in 0..32 {
    if calendar.covers_month(month)
        and start <= bit
        and masks.has(due, start)
        and displace.is_closed(working, start, bit) {
      is_displaced_here
    }
  } by {
    splits_by_month(calendar, 32 * month + start, to - 1, month, month)
  }

  prove every other: MonthNumber {
    if calendar.first_covered <= other < month
        and calendar.is_closed_for(other + 1, month - 1)
        and displace.is_closed(working, 0, bit)
        and displace.leaves_up(
          @due_in(calendar, other).later,
          calendar.working_days(Month(other)),
        ) {
      is_displaced_here
    }
  } by {
    prove every start in 0..32 {
      if masks.has(@due_in(calendar, other).later, start)
          and displace.is_closed(calendar.working_days(Month(other)), start, 32) {
        is_displaced_here
      }
    } by {
      splits_by_month(calendar, 32 * other + start, to - 1, other, month)
    }
  }
}

proof fn Series.slides_down(self, calendar: Calendar, to: Slot) {
  (month, bit) = (to / 32, to % 32)
  due = @due_in(calendar, month).earlier
  working = calendar.working_days(Month(month))
  is_displaced_here = any from: Slot { @displaces_down(calendar, from, to) }

  claim masks.has(displace.slide_down(due, working, @arrives_from_after(calendar, month)), bit)
    == (calendar.is_open(to) and is_displaced_here)

  prove every from: Slot {
    if @displaces_down(calendar, from, to) {
      if from / 32 == month {
        displace.is_closed(working, bit + 1, from % 32 + 1)
      } else {
        @arrives_from_after(calendar, month) and displace.is_closed(working, bit + 1, 32)
      }
    }
  } by {
    splits_by_month(calendar, to + 1, from, month, from / 32)
  }

  prove every start in 0..32 {
    if calendar.covers_month(month)
        and start >= bit
        and masks.has(due, start)
        and displace.is_closed(working, bit + 1, start + 1) {
      is_displaced_here
    }
  } by {
    splits_by_month(calendar, to + 1, 32 * month + start, month, month)
  }

  prove every other: MonthNumber {
    if month < other <= calendar.last_covered
        and calendar.is_closed_for(month + 1, other - 1)
        and displace.is_closed(working, bit + 1, 32)
        and displace.leaves_down(
          @due_in(calendar, other).earlier,
          calendar.working_days(Month(other)),
        ) {
      is_displaced_here
    }
  } by {
    prove every start in 0..32 {
      if masks.has(@due_in(calendar, other).earlier, start)
          and displace.is_closed(calendar.working_days(Month(other)), 0, start + 1) {
        is_displaced_here
      }
    } by {
      splits_by_month(calendar, to + 1, 32 * other + start, month, other)
    }
  }
}

// A run of slots is closed if its part of each month is.
proof fn splits_by_month(
  calendar: Calendar,
  first: Int,
  last: Int,
  one: MonthNumber,
  other: MonthNumber,
) {
  require one <= other, 0 <= first - 32 * one <= 32, -1 <= last - 32 * other < 32

  (start, end) = (first - 32 * one, last + 1 - 32 * other)

  claim calendar.is_closed(first, last)
    == if one == other {
      displace.is_closed(calendar.working_days(Month(one)), start, end)
    } else {
      displace.is_closed(calendar.working_days(Month(one)), start, 32)
        and calendar.is_closed_for(one + 1, other - 1)
        and displace.is_closed(calendar.working_days(Month(other)), 0, end)
    }

  prove every bit in 0..32 {
    masks.has(calendar.working_days(Month(one)), bit) == calendar.is_open(32 * one + bit)
  }

  prove every bit in 0..32 {
    masks.has(calendar.working_days(Month(other)), bit) == calendar.is_open(32 * other + bit)
  }

  prove every month: MonthNumber {
    if calendar.working_days(Month(month)) != 0 {
      calendar.is_open(32 * month + masks.lowest(calendar.working_days(Month(month))))
    }
  }
}

// A series meets when it holds one of its meetings.
internal proof fn Series.meets_by_meeting(self, calendar: Calendar, day: Date) {
  claim @meets(calendar, day) == any at in 0..@parts.rules().size {
    any due: Date { @holds_as(at, due, calendar, day) }
  }
}

// Says that this meeting has the same absence and move in the other series, which has the
// same rules and canceled dates.
internal spec fn Series.treats_alike(self, other: Series, at: Int, meeting: Date) -> Bool {
  other.parts.rules() == @parts.rules()
    and other.cancels_the_same(self)
    and other.absence_of(at, meeting) == @absence_of(at, meeting)
    and other.move_of(at, meeting) == @move_of(at, meeting)
}

internal proof fn Series.holds_as_before(
  self,
  other: Series,
  at: Int,
  due: Date,
  calendar: Calendar,
  day: Date,
) {
  require @treats_alike(other, at, due)
  claim other.holds_as(at, due, calendar, day) == @holds_as(at, due, calendar, day)
}

internal proof fn Series.holds_the_same(
  self,
  other: Series,
  at: Int,
  meeting: Date,
  calendar: Calendar,
  day: Date,
) {
  require @treats_alike(other, at, meeting)
  claim other.holds(at, meeting, calendar, day) == @holds(at, meeting, calendar, day)

  prove every due: Date {
    if 0 <= at < @parts.rules().size and @parts.rules()[at].1.is_same_meeting(meeting, due) {
      other.holds_as(at, due, calendar, day) == @holds_as(at, due, calendar, day)
    }
  } by {
    @holds_as_before(other, at, due, calendar, day)
  }
}

internal proof fn Series.meets_the_same(self, other: Series, calendar: Calendar, day: Date) {
  require other.parts.rules() == @parts.rules(),
    other.cancels_the_same(self),
    other.calls_off_the_same(self),
    other.moves_the_same(self)
  claim other.meets(calendar, day) == @meets(calendar, day)

  @meets_by_meeting(calendar, day)
  other.meets_by_meeting(calendar, day)
  prove every at in 0..@parts.rules().size {
    every due: Date {
      other.holds_as(at, due, calendar, day) == @holds_as(at, due, calendar, day)
    }
  } by {
    @holds_as_before(other, at, due, calendar, day)
  }
}
