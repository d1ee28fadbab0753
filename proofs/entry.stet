// Describes what's left of a rule once meetings are absent or moved, for the proofs.

part of entry

pub spec fn Entry.absence_of(self, meeting: Slot) -> Absence? {
  if @absences is some(absences) { absences.absence_of(meeting) } else { none }
}

// The rule's days, less those whose meetings are absent or moved.
pub spec fn Entry.days(self, calendar: Calendar, month: MonthNumber) -> Mask {
  opaque

  claim result & ~@rule.days(calendar, month) == 0
  claim if @absences is none and @moves is none { result == @rule.days(calendar, month) }

  var days = @rule.days(calendar, month)
  if @absences is some(absences) { days &= ~absences.mask(@rule.term, month) }
  if @moves is some(moves) { days &= ~moves.mask(@rule.term, month) }
  days
}

pub proof fn Entry.has_its_days(self, calendar: Calendar, slot: Slot) {
  claim masks.has(@days(calendar, slot / 32), slot % 32)
    == (masks.has(@rule.days(calendar, slot / 32), slot % 32)
      and @absence_of(@rule.term.start(slot)) is none
      and @move_of(@rule.term.start(slot)) is none)
}

// Returns a meeting's absence once the days before `start` are cleared. `rule` has been cleared.
pub spec fn absence_after(
  rule: Rule,
  meeting: Slot,
  move: Move?,
  absence: Absence?,
  start: Slot,
) -> Absence? {
  if move is not none and not goes_before(move, start) { return absence }
  if not rule.could_have(meeting) { return none }

  if move is none { absence } else { :cleared }
}

// Says that this is the other entry, with the days before `start` cleared.
pub spec fn Entry.is_cleared(self, before: Entry, start: Slot) -> Bool {
  @role == before.role
    and @rule == (if @role.adds() { before.rule.not_before(start) } else { before.rule })
    and every meeting: Slot {
      spec move = before.move_of(meeting)
      @move_of(meeting) == (if goes_before(move, start) { none } else { move })
        and @absence_of(meeting)
          == absence_after(@rule, meeting, move, before.absence_of(meeting), start)
    }
}
