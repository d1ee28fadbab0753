// Describes a series' rules by their positions, whichever form they're kept in, for the proofs.

part of parts

// Returns the rule in this position as an entry, however it's kept.
pub spec fn Parts.entry(self, at: Int) -> Entry {
  require 0 <= at < @rules().size
  claim (result.role, result.rule) == @rules()[at]

  if self is :as_entries(list) { list[at] } else { Entry(@rules()[at].0, @rules()[at].1) }
}

// The days of the rule in this position, less those whose meetings are absent or moved.
pub spec fn Parts.days(self, at: Int, calendar: Calendar, month: MonthNumber) -> Mask {
  opaque

  require 0 <= at < @rules().size
  claim result & ~@rules()[at].1.days(calendar, month) == 0

  @entry(at).days(calendar, month)
}

pub proof fn Parts.keeps_its_days(self, at: Int, calendar: Calendar, month: MonthNumber) {
  require 0 <= at < @rules().size, self is not :as_entries(_)
  claim @days(at, calendar, month) == @rules()[at].1.days(calendar, month)
}

pub spec fn Parts.has_the_same_absences(self, other: Parts) -> Bool {
  every at: Int {
    every meeting: Slot { @absence_of(at, meeting) == other.absence_of(at, meeting) }
  }
}

pub spec fn Parts.moves_the_same(self, other: Parts) -> Bool {
  every at: Int {
    every meeting: Slot { @move_of(at, meeting) == other.move_of(at, meeting) }
  }
}

// Returns what a meeting is known by, if the rule in this position has it due on the day.
pub spec fn Parts.meeting_on(self, at: Int, day: Date) -> Slot {
  require 0 <= at < @rules().size

  @rules()[at].1.term.start(slot_of(day))
}

pub proof fn Parts.counts_up(self, first: Int, last: Int) {
  require 0 <= first <= last <= @rules().size
  decreases last - first
  claim @count_adding(first) <= @count_adding(last)

  if first < last { @counts_up(first, last - 1) }
}

// Says that these are the other parts, with the days before `start` cleared.
pub spec fn Parts.are_cleared(self, before: Parts, start: Slot) -> Bool {
  @rules().size == before.rules().size and every at in 0..@rules().size {
    spec (role, rule) = before.rules()[at]
    @rules()[at] == (role, if role.adds() { rule.not_before(start) } else { rule })
      and every meeting: Slot {
        spec move = before.move_of(at, meeting)
        @move_of(at, meeting) == (if goes_before(move, start) { none } else { move })
          and @absence_of(at, meeting)
            == absence_after(@rules()[at].1, meeting, move, before.absence_of(at, meeting), start)
      }
  }
}

// Once they're cleared, clearing them up to the same day or an earlier one changes nothing.
pub proof fn Parts.stay_cleared(self, before: Parts, again: Parts, start: Slot, earlier: Slot) {
  require earlier <= start, @are_cleared(before, start), again.are_cleared(self, earlier)
  claim again.rules() == @rules()
    and again.has_the_same_absences(self)
    and again.moves_the_same(self)

  prove every at in 0..@rules().size { again.rules()[at] == @rules()[at] }
}
