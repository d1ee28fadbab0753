// One of a series' rules in its general form, with any of its meetings that are absent or moved.

part proofs/entry

import time { Date }
import ./absences { Absence, Absences }
import ./calendar { Calendar }
import ./masks { Mask }
import ./months { Month, MonthNumber }
import ./moves { Move, Moves, goes_before }
import ./role { Role }
import ./rule { Rule }
import ./scan { Slot, slot_of }

pub type Entry {
  pub readonly role: Role,
  pub readonly rule: Rule,
  pub readonly absences: Box<Absences>? = none,
  pub readonly moves: Box<Moves>? = none,
}
  claim @role.adds() or (@absences is none and @moves is none)
  claim every meeting: Slot {
    if @moves?.get(meeting) is some(move) { @rule.term.start(slot_of(move.original)) == meeting }
  }

pub inline fn Entry.new(role: Role, rule: Rule) -> Entry { Entry { role, rule } }

// Returns the rule's days, less those whose meetings are absent or moved.
pub inline fn Entry.due_days(self, calendar: Calendar, month: Month) -> Mask {
  claim if month == Month(month.number) { result == @days(calendar, month.number) }

  var days = @rule.due_days(calendar, month)
  if @absences is some(absences) { days &= ~absences.mask(@rule.term, month.number) }
  if @moves is some(moves) { days &= ~moves.mask(@rule.term, month.number) }
  days
}

pub fn Entry.is_absent(self, meeting: Slot) -> Bool {
  claim result == (@absence_of(meeting) is not none)

  @absences is some(absences) and absences.has(meeting)
}

pub fn Entry.move_of(self, meeting: Slot) -> Move? { @moves?.get(meeting) }

pub fn Entry.move(edit self, move: Move) {
  spec meeting = (old @rule).term.start(slot_of(move.original))

  proved require @role.adds()
  claim @role == old @role and @rule == old @rule and identical(@absences, old @absences)
  claim @move_of(meeting) == Move { ..((old self).move_of(meeting) else move), to: move.to }
  claim every other: Slot {
    other == meeting or @move_of(other) == (old self).move_of(other)
  }

  if @moves is none { @moves = Box.of(Moves()) }
  if edit @moves is some(moves) { moves.add(@rule.term.start(slot_of(move.original)), move) }
}

pub fn Entry.call_off(edit self, due: Date, date: Date) {
  proved require @role.adds()
  claim @role == old @role and @rule == old @rule and identical(@moves, old @moves)
  claim every meeting: Slot {
    @absence_of(meeting)
      == if meeting == @rule.term.start(slot_of(due)) {
        (old self).absence_of(meeting) else :called_off(date)
      } else {
        (old self).absence_of(meeting)
      }
  }

  if @absences is none { @absences = Box.of(Absences()) }
  if edit @absences is some(absences) {
    absences.add(@rule.term.start(slot_of(due)), :called_off(date))
  }
}

pub fn Entry.reinstate(edit self, date: Date) {
  claim @role == old @role and @rule == old @rule and identical(@moves, old @moves)
  claim every meeting: Slot {
    spec before = (old self).absence_of(meeting)
    @absence_of(meeting) == if before == :called_off(date) { none } else { before }
  }

  if edit @absences is some(absences) { absences.remove(:called_off(date)) }
}

pub fn Entry.put_back(edit self, date: Date) {
  claim @role == old @role and @rule == old @rule and identical(@absences, old @absences)
  claim every meeting: Slot {
    spec before = (old self).move_of(meeting)
    @move_of(meeting) == if before?.to == date { none } else { before }
  }

  if edit @moves is some(moves) { moves.put_back(date) }
}

// Only keeps a record of a meeting that's still moved, or that the rule may still have due.
pub fn Entry.clear_before(edit self, start: Slot) {
  claim @is_cleared(old self, start)

  if not @role.adds() { return }

  rule = @rule.not_before(start)
  var absences = Absences(), moves = Moves()

  // A meeting that loses its move mustn't go back to its rule, even if it's also called off and
  // then reinstated. So those are added first.
  if @moves is some(all) {
    moves = all.not_before(start)
    gone = all.meetings_before(start)
    for at, meeting in gone {
      invariant every other: Slot {
        absences.absence_of(other)
          == if gone[..at].has(other) and rule.could_have(other) { :cleared } else { none }
      }

      if rule.may_have(meeting) { absences.add(meeting, :cleared) }
    }
  }

  if @absences is some(all) {
    absences.add_from(all, meeting => moves.get(meeting) is not none or rule.may_have(meeting))
  }

  self = Entry {
    role: @role,
    rule,
    absences: if absences.is_empty() { none } else { Box.of(absences) },
    moves: if moves.is_empty() { none } else { Box.of(moves) },
  }
}

pub fn Entry.is_simple(self) -> Bool { @rule.is_simple() and @absences is none and @moves is none }
