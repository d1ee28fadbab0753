// Describes the meetings that have been moved in terms of masks and slots, for the proofs.

part of series

// Says that the meeting has been moved, isn't absent and is kept by the exceptions and limits.
spec fn Series.is_live(self, entry: Entry, calendar: Calendar, meeting: Slot) -> Bool {
  entry.move_of(meeting) is some(move)
    and entry.absence_of(meeting) is none
    and @allows_moved(calendar, move)
}

// Says that one rule has such a meeting on this new date.
spec fn Series.brings(self, entry: Entry, calendar: Calendar, day: Slot) -> Bool {
  any meeting: Slot {
    goes_to(entry.move_of(meeting), day) and @is_live(entry, calendar, meeting)
  }
}

// Says that one of the first `count` rules does, with this shift, and the date isn't canceled.
spec fn Series.has_moved(self, calendar: Calendar, count: Int, shift: Shift, day: Slot) -> Bool {
  require 0 <= count <= @parts.entries().size

  not @canceled.has(day) and any at in 0..count {
    shift_of(@parts.entries()[at].role) == shift and @brings(@parts.entries()[at], calendar, day)
  }
}

// Those of the month's first `size` days that have a moved meeting with this shift.
spec fn Series.moved_in(
  self,
  calendar: Calendar,
  month: MonthNumber,
  shift: Shift,
  size: Int,
) -> Mask {
  opaque

  require 0 <= size <= 32
  decreases size
  claim every bit in 0..32 {
    masks.has(result, bit)
      == (bit < size and @has_moved(calendar, @parts.entries().size, shift, 32 * month + bit))
  }

  claim result & ~Month(month).all_days() == 0
  claim result == 0
    or (@flags.has_moves
      and (@flags.displaces_earlier or shift is not :earlier)
      and (@flags.displaces_later or shift is not :later))

  if size == 0 { return 0 }

  is_moved = @has_moved(calendar, @parts.entries().size, shift, 32 * month + size - 1)
  prove if is_moved {
    size - 1 < months.size_of(month)
      and @flags.has_moves
      and (@flags.displaces_earlier or shift is not :earlier)
      and (@flags.displaces_later or shift is not :later)
  } by {
    @is_flagged(calendar, shift, 32 * month + size - 1)
  }

  before = @moved_in(calendar, month, shift, size - 1)
  if is_moved { masks.with_bit(before, size - 1, true) } else { before }
}

proof fn Series.is_flagged(self, calendar: Calendar, shift: Shift, day: Slot) {
  require @has_moved(calendar, @parts.entries().size, shift, day)
  claim scan.has_date(day) and @flags.has_moves
  claim (@flags.displaces_earlier or shift is not :earlier)
    and (@flags.displaces_later or shift is not :later)

  prove every at in 0..@parts.entries().size {
    @parts.entries()[at].role == @parts.rules()[at].0 and every meeting: Slot {
      @parts.entries()[at].move_of(meeting) == @parts.move_of(at, meeting)
    }
  }
}

// Says that `after` is `before` with the first `count` rules' moved meetings, as far as this day.
spec fn Series.adds_moved(
  self,
  before: Due,
  after: Due,
  calendar: Calendar,
  day: Slot,
  wanted: Mask,
  count: Int,
) -> Bool {
  require 0 <= count <= @parts.entries().size

  bit = day % 32
  is_earlier = masks.has(wanted, bit) and @has_moved(calendar, count, :earlier, day)
  is_later = masks.has(wanted, bit) and @has_moved(calendar, count, :later, day)
  is_skipping = masks.has(wanted, bit) and @has_moved(calendar, count, :skip, day)
  masks.has(after.all, bit) == (masks.has(before.all, bit) or is_earlier or is_later or is_skipping)
    and masks.has(after.earlier, bit) == (masks.has(before.earlier, bit) or is_earlier)
    and masks.has(after.later, bit) == (masks.has(before.later, bit) or is_later)
}

proof fn Series.has_both_kinds(self, calendar: Calendar, day: Slot) {
  (ruled, due) = (@ruled_in(calendar, day / 32), @due_in(calendar, day / 32))

  claim @adds_moved(ruled, due, calendar, day, u32.max_value(), @parts.entries().size)
}

proof fn Series.has_all_moved(
  self,
  found: Due,
  calendar: Calendar,
  month: MonthNumber,
  wanted: Mask,
) {
  (ruled, due) = (@ruled_in(calendar, month), @due_in(calendar, month))

  require every bit in 0..32 {
    @adds_moved(ruled, found, calendar, 32 * month + bit, wanted, @parts.entries().size)
  }

  claim found.agrees(due, wanted)

  prove every bit in 0..32 {
    if masks.has(wanted, bit) {
      masks.has(found.all, bit) == masks.has(due.all, bit)
        and masks.has(found.earlier, bit) == masks.has(due.earlier, bit)
        and masks.has(found.later, bit) == masks.has(due.later, bit)
    }
  } by {
    @has_both_kinds(calendar, 32 * month + bit)
  }

  masks.agree_on(found.all, due.all, wanted)
  masks.agree_on(found.earlier, due.earlier, wanted)
  masks.agree_on(found.later, due.later, wanted)
}

// Says that all of a rule's moves are to these months.
internal spec fn is_moved_between(entry: Entry, first: Int, last: Int) -> Bool {
  every meeting: Slot {
    if entry.move_of(meeting) is some(move) { first <= slot_of(move.to) / 32 <= last }
  }
}

// Says that none of them is to these months.
internal spec fn is_moved_outside(entry: Entry, first: Int, last: Int) -> Bool {
  every meeting: Slot {
    if entry.move_of(meeting) is some(move) { not (first <= slot_of(move.to) / 32 <= last) }
  }
}

// A month that no meeting has been moved to has only what the rules put there.
internal proof fn Series.is_due_by_rule(self, calendar: Calendar, month: MonthNumber) {
  require every entry in @parts.entries() { is_moved_outside(entry, month, month) }
  claim @due_in(calendar, month) == @ruled_in(calendar, month)

  prove every shift: Shift { @moved_in(calendar, month, shift, 32) == 0 } by {
    prove every bit in 0..32 {
      not @has_moved(calendar, @parts.entries().size, shift, 32 * month + bit)
    } by {
      prove (32 * month + bit) / 32 == month
      prove every entry in @parts.entries() { not @brings(entry, calendar, 32 * month + bit) }
    }

    masks.have_the_same_bits(@moved_in(calendar, month, shift, 32), 0)
  }
}

// Says that these are the parts once the listed meetings have been moved to the date.
spec fn are_moved(before: Parts, after: Parts, listed: [Held], to: Date) -> Bool {
  after.rules() == before.rules() and after.has_the_same_absences(before) and every at: Int {
    every meeting: Slot {
      spec earlier = before.move_of(at, meeting)
      if has_meeting(before, listed, at, meeting) {
        after.move_of(at, meeting) is some(move)
          and move.to == to
          and if earlier is some(first) {
            move.original == first.original
          } else {
            any held in listed { held.at == at and held.due == move.original }
          }
      } else {
        after.move_of(at, meeting) == earlier
      }
    }
  }
}

// To move the meetings that are listed for a date is to move those that are held on it.
proof fn Series.moves_what_it_held(
  self,
  before: Series,
  calendar: Calendar,
  from: Date,
  listed: [Held],
  to: Date,
) {
  require every held: Held {
    listed.count_of(held) == Int(before.lists(calendar, from, held))
  }

  require are_moved(before.parts, @parts, listed, to)
  claim every at: Int {
    every meeting: Date {
      spec earlier = before.move_of(at, meeting)
      if before.holds(at, meeting, calendar, from) {
        @move_of(at, meeting) is some(move)
          and move.to == to
          and before.holds_as(at, move.original, calendar, from)
      } else {
        @move_of(at, meeting) == earlier
      }
    }
  } by {
    if 0 <= at < @parts.rules().size {
      slot = before.parts.meeting_on(at, meeting)
      prove @move_of(at, meeting) == @parts.move_of(at, slot)
      prove has_meeting(before.parts, listed, at, slot) == before.holds(at, meeting, calendar, from)
    }
  }

  before.lists_what_it_holds(calendar, from, listed)
}

// `after` is this series once a meeting that it held has been moved to a date that's free.
internal proof fn Series.holds_once_moved(
  self,
  after: Series,
  at: Int,
  meeting: Date,
  move: Move,
  calendar: Calendar,
  from: Date,
) {
  require after.parts.rules() == @parts.rules(),
    after.cancels_the_same(self),
    after.calls_off_the_same(self)
  require after.move_of(at, meeting) == move, @holds_as(at, move.original, calendar, from)
  require calendar.is_available(move.to), not @is_canceled(move.to)
  claim after.holds(at, meeting, calendar, move.to)

  prove every (_, rule) in @parts.rules() {
    if rule.is_due(calendar, move.original) { rule.would_be_due(calendar, move.original) }
  } by {
    rule.would_still_be_due(calendar, move.original)
  }

  // The new date is a working day, so the meeting isn't displaced from it.
  prove lands(calendar, shift_of(@parts.rules()[at].0), move.to, move.to)
  prove after.holds_moved(at, move.original, calendar, move.to)
}
