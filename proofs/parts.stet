// Describes what's left of a rule once meetings are absent or moved, for the proofs.

part of parts

pub spec fn Entry.absence_of(self, meeting: Slot) -> Absence? {
  if @absences is some(absences) { absences.absence_of(meeting) } else { none }
}

// The rule's days, less those whose meetings are absent or moved.
pub spec fn Entry.days(self, calendar: Calendar, month: MonthNumber) -> Mask {
  opaque

  claim result & ~@rule.days(calendar, month) == 0
  claim if @absences is none and @moves is none { result == @rule.days(calendar, month) }

  var days = @rule.days(calendar, month)
  if @absences is some(absences) { days &= ~absences.mask(@rule.term, month) }
  if @moves is some(moves) { days &= ~moves.mask(@rule.term, month) }
  days
}

pub proof fn Entry.has_its_days(self, calendar: Calendar, slot: Slot) {
  claim masks.has(@days(calendar, slot / 32), slot % 32)
    == (masks.has(@rule.days(calendar, slot / 32), slot % 32)
      and @absence_of(@rule.term.start(slot)) is none
      and @move_of(@rule.term.start(slot)) is none)
}

// Returns the rule in this position as it is, or would be, when it's kept whole.
pub spec fn Parts.entry(self, at: Int) -> Entry {
  require 0 <= at < @rules().size
  claim (result.role, result.rule) == @rules()[at]

  if self is :irregular(list) {
    list[at]
  } else {
    Entry { role: @rules()[at].0, rule: @rules()[at].1 }
  }
}

// The days of the rule in this position, less those whose meetings are absent or moved.
pub spec fn Parts.days(self, at: Int, calendar: Calendar, month: MonthNumber) -> Mask {
  opaque

  require 0 <= at < @rules().size
  claim result & ~@rules()[at].1.days(calendar, month) == 0

  @entry(at).days(calendar, month)
}

pub proof fn Parts.keeps_its_days(self, at: Int, calendar: Calendar, month: MonthNumber) {
  require 0 <= at < @rules().size, self is not :irregular(_)
  claim @days(at, calendar, month) == @rules()[at].1.days(calendar, month)
}

pub spec fn Parts.has_the_same_absences(self, other: Parts) -> Bool {
  every at: Int {
    every meeting: Slot { @absence_of(at, meeting) == other.absence_of(at, meeting) }
  }
}

pub spec fn Parts.moves_the_same(self, other: Parts) -> Bool {
  every at: Int {
    every meeting: Slot { @move_of(at, meeting) == other.move_of(at, meeting) }
  }
}

// Returns what a meeting is known by, if the rule in this position has it due on the day.
pub spec fn Parts.meeting_on(self, at: Int, day: Date) -> Slot {
  require 0 <= at < @rules().size

  @rules()[at].1.term.start(slot_of(day))
}

pub proof fn Parts.counts_up(self, first: Int, last: Int) {
  require 0 <= first <= last <= @rules().size
  decreases last - first
  claim @count_adding(first) <= @count_adding(last)

  if first < last { @counts_up(first, last - 1) }
}

// Returns a meeting's absence once the days before `start` are cleared. `rule` has been cleared.
pub spec fn absence_after(
  rule: Rule,
  meeting: Slot,
  move: Move?,
  absence: Absence?,
  start: Slot,
) -> Absence? {
  if move is not none and not goes_before(move, start) { return absence }
  if not rule.could_have(meeting) { return none }

  if move is none { absence } else { :cleared }
}

// Says that this is the other entry, with the days before `start` cleared.
spec fn Entry.is_cleared(self, before: Entry, start: Slot) -> Bool {
  @role == before.role
    and @rule == (if @role.adds() { before.rule.not_before(start) } else { before.rule })
    and every meeting: Slot {
      spec move = before.move_of(meeting)
      @move_of(meeting) == (if goes_before(move, start) { none } else { move })
        and @absence_of(meeting)
          == absence_after(@rule, meeting, move, before.absence_of(meeting), start)
    }
}

// Says the same of all the rules.
pub spec fn Parts.are_cleared(self, before: Parts, start: Slot) -> Bool {
  @rules().size == before.rules().size and every at in 0..@rules().size {
    spec (role, rule) = before.rules()[at]
    @rules()[at] == (role, if role.adds() { rule.not_before(start) } else { rule })
      and every meeting: Slot {
        spec move = before.move_of(at, meeting)
        @move_of(at, meeting) == (if goes_before(move, start) { none } else { move })
          and @absence_of(at, meeting)
            == absence_after(@rules()[at].1, meeting, move, before.absence_of(at, meeting), start)
      }
  }
}

// Once they're cleared, clearing them up to the same day or an earlier one changes nothing.
pub proof fn Parts.stay_cleared(self, before: Parts, again: Parts, start: Slot, earlier: Slot) {
  require earlier <= start, @are_cleared(before, start), again.are_cleared(self, earlier)
  claim again.rules() == @rules()
    and again.has_the_same_absences(self)
    and again.moves_the_same(self)

  prove every at in 0..@rules().size { again.rules()[at] == @rules()[at] }
}
