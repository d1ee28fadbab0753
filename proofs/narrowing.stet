// Proves that a series only meets in or near the months when it can be due.

part of series

// Says that any of the first `count` rules that makes meetings starts and ends within these months.
spec fn Series.is_due_between(self, first: Int, last: Int, count: Int) -> Bool {
  require 0 <= count <= @parts.rules().size

  every at in 0..count {
    spec (role, rule) = @parts.rules()[at]
    if role.adds() { first <= rule.first_month() and rule.last_month() <= last }
  }
}

// A meeting is only held outside the months when it can be due by crossing unavailable days.
proof fn Series.stays_near(
  self,
  calendar: Calendar,
  first: MonthNumber,
  last: MonthNumber,
  slot: Slot,
) {
  require @is_due_between(first, last, @parts.rules().size), @meets_in(calendar, slot)
  require every entry in @parts.entries() { is_moved_between(entry, first, last) }
  claim if slot / 32 < first {
    @flags.displaces_earlier and calendar.is_closed_for(slot / 32 + 1, first - 1)
  }

  claim if slot / 32 > last {
    @flags.displaces_later and calendar.is_closed_for(last + 1, slot / 32 - 1)
  }

  @meets_by_slot(calendar, slot)
  prove every from: Slot {
    if @reaches(calendar, from, slot) {
      (slot / 32 >= first
          or (@flags.displaces_earlier and calendar.is_closed_for(slot / 32 + 1, first - 1)))
        and (slot / 32 <= last
          or (@flags.displaces_later and calendar.is_closed_for(last + 1, slot / 32 - 1)))
    }
  } by {
    @tallies_nothing(calendar, first, last, from / 32, @parts.rules().size)
    if not (first <= from / 32 <= last) { @is_due_by_rule(calendar, from / 32) }
    prove first <= from / 32 <= last
    if slot / 32 < from / 32 {
      splits_by_month(calendar, slot + 1, from, slot / 32, from / 32)
    }

    if slot / 32 > from / 32 {
      splits_by_month(calendar, from, slot - 1, from / 32, slot / 32)
    }
  }
}

proof fn Series.tallies_nothing(
  self,
  calendar: Calendar,
  first: Int,
  last: Int,
  month: MonthNumber,
  count: Int,
) {
  require 0 <= count <= @parts.rules().size, @is_due_between(first, last, count)
  decreases count
  claim first <= month <= last or @tally(calendar, month, count).all == 0

  if count > 0 {
    @tallies_nothing(calendar, first, last, month, count - 1)
    (role, rule) = @parts.rules()[count - 1]
    prove if role.adds() and not (first <= month <= last) { rule.days(calendar, month) == 0 }
    prove rule.days(calendar, month) != 0 or @parts.days(count - 1, calendar, month) == 0
  }
}
