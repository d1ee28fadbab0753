// The rules of one series, each with what it does there.

part proofs/parts

import time { Date }
import ./absences { Absence }
import ./calendar { Calendar }
import ./entry { Entry, absence_after }
import ./masks { Mask }
import ./months { Month, MonthNumber }
import ./moves { Move, goes_before }
import ./role { Role }
import ./rule { Rule }
import ./scan { Slot, slot_of }
import ./stencil { Stencil }
import ./term { Term }

// A simple rule in its compact form, which has no meeting that's absent or moved. `is_plain` saves
// asking the stencil. It and `term` take bytes that would otherwise be padding.
pub type Part {
  pub readonly role: Role,
  pub readonly is_plain: Bool,
  pub readonly stencil: Stencil,
  pub readonly term: Term,
}
  claim @is_plain == @stencil.is_plain()

// The rule has to be simple for this to be all of it.
inline fn Part.new(role: Role, rule: Rule) -> Part {
  Part { role, is_plain: rule.stencil.is_plain(), stencil: rule.stencil, term: rule.term }
}

pub inline fn Part.rule(self) -> Rule { Rule.of(@stencil, @term) }

// Most series have one simple rule, which takes no allocation. If any rule isn't simple, or has had
// a meeting called off or moved that clearing hasn't dropped, all of them are kept as entries.
pub type Parts = one([Part; 1]) | several(List<Part>) | as_entries(List<Entry>)

pub fn Parts.new() -> Parts { :several([]) }

// Lists the rules and their roles, in the order that they were added.
pub spec fn Parts.rules(self) -> [(Role, Rule)] {
  match self {
    :one(only) => [(only[0].role, only[0].rule())]
    :several(list) => list.map(part => (part.role, part.rule()))
    :as_entries(list) => list.map(entry => (entry.role, entry.rule))
  }
}

// Returns the absence of a meeting of the rule in this position, if it has one. The meeting is
// known by the start of its term.
pub spec fn Parts.absence_of(self, at: Int, meeting: Slot) -> Absence? {
  if self is :as_entries(list) and 0 <= at < list.size {
    list[at].absence_of(meeting)
  } else {
    none
  }
}

// Returns the meeting's move in the same way, if it has one.
pub spec fn Parts.move_of(self, at: Int, meeting: Slot) -> Move? {
  claim if result is some(move) {
    0 <= at < @rules().size
      and @rules()[at].0.adds()
      and @rules()[at].1.term.start(slot_of(move.original)) == meeting
  }

  if self is :as_entries(list) and 0 <= at < list.size { list[at].move_of(meeting) } else { none }
}

// Says that these parts are all of the rules, and all that there is to them.
pub spec fn Parts.are(self, parts: [Part]) -> Bool {
  self is not :as_entries(_)
    and parts.size == @rules().size
    and every at in 0..parts.size { @rules()[at] == (parts[at].role, parts[at].rule()) }
}

// Returns none if the rules are kept as entries.
pub inline fn Parts.simple(self) -> [Part]? {
  claim (result is none) == (self is :as_entries(_))
  claim if result is some(parts) { @are(parts) }

  match self {
    :one(only) => only
    :several(list) => list
    :as_entries(_) => none
  }
}

pub fn Parts.add(edit self, role: Role, rule: Rule) {
  claim @rules() == (old self).rules() + [(role, rule)]
  claim @has_the_same_absences(old self) and @moves_the_same(old self)

  if not rule.is_simple() { @keep_as_entries() }

  part = Part(role, rule)
  match edit self {
    :one(only) => self = :several([only[0], part])
    :several(list) if list.is_empty() => self = :one([part])
    :several(list) => {
      // Few series have many rules, so a short list keeps no spare room.
      if list.size < 4 { list.reserve_exact(1) }
      list.push(part)
    }
    :as_entries(list) => list.push(Entry(role, rule))
  }
}

fn Parts.keep_as_entries(edit self) {
  claim self is :as_entries(_)
    and @rules() == (old self).rules()
    and @has_the_same_absences(old self)
    and @moves_the_same(old self)

  parts = @simple() else return
  self = :as_entries(parts.map(part => Entry(part.role, part.rule())))
}

// Undoes `keep_as_entries`, if no rule needs it.
fn Parts.simplify(edit self) {
  claim @rules() == (old self).rules()
    and @has_the_same_absences(old self)
    and @moves_the_same(old self)

  :as_entries(list) = self else return
  if not list.all(entry => entry.is_simple()) { return }

  self = match list {
    [only] => :one([Part(only.role, only.rule)])
    else => :several(list.map(entry => Part(entry.role, entry.rule)))
  }
}

// Returns nothing if the rules are kept in their compact form.
pub inline fn Parts.entries(self) -> [Entry] {
  if self is :as_entries(list) { list } else { [] }
}

pub inline fn Parts.size(self) -> Size {
  claim result == @rules().size

  match self {
    :one(_) => 1
    :several(list) => list.size
    :as_entries(list) => list.size
  }
}

// Returns the rule in this position.
pub fn Parts.rule(self, at: Int) -> Rule {
  require 0 <= at < @size()
  claim result == @rules()[at].1

  match self {
    :one(only) => only[0].rule()
    :several(list) => list[at].rule()
    :as_entries(list) => list[at].rule
  }
}

pub inline fn Parts.role(self, at: Int) -> Role {
  require 0 <= at < @size()
  claim result == @rules()[at].0

  match self {
    :one(only) => only[0].role
    :several(list) => list[at].role
    :as_entries(list) => list[at].role
  }
}

// Counts the rules that make meetings, up to and including the one in this position.
pub fn Parts.number(self, at: Int) -> Int {
  claim if 0 <= at < @rules().size { result == @count_adding(at + 1) }

  var count = 0
  for other in 0..@size() {
    invariant count <= other and (at < 0 or count == @count_adding(min(other, at + 1)))

    if other <= at and @role(other).adds() { count += 1 }
  }

  count
}

// Counts the rules before this position that make meetings.
pub spec fn Parts.count_adding(self, end: Int) -> Int {
  require 0 <= end <= @rules().size
  decreases end

  if end == 0 { 0 } else { @count_adding(end - 1) + Int(@rules()[end - 1].0.adds()) }
}

// Says whether this rule is due on the day, with a meeting that isn't absent or moved.
pub fn Parts.is_due(self, at: Int, calendar: Calendar, day: Date) -> Bool {
  require 0 <= at < @size()
  claim result == masks.has(@days(at, calendar, months.month_of(day)), day.day - 1)

  month = Month(months.month_of(day))
  days = match self {
    :one(only) => only[0].rule().due_days(calendar, month)
    :several(list) => list[at].rule().due_days(calendar, month)
    :as_entries(list) => list[at].due_days(calendar, month)
  }

  masks.has(days, day.day - 1)
}

// Calls off the meeting that's due on this day by the rule in this position.
pub fn Parts.call_off(edit self, at: Int, due: Date, date: Date) {
  proved require 0 <= at < @rules().size and @rules()[at].0.adds()
  claim @rules() == (old self).rules() and @moves_the_same(old self)
  claim every other: Int {
    every meeting: Slot {
      spec before = (old self).absence_of(other, meeting)
      @absence_of(other, meeting)
        == if other == at and meeting == @meeting_on(at, due) {
          before else :called_off(date)
        } else {
          before
        }
    }
  }

  @keep_as_entries()
  if edit self is :as_entries(list) and edit list.get(at) is some(entry) {
    entry.call_off(due, date)
  }
}

pub fn Parts.reinstate(edit self, date: Date) {
  claim @rules() == (old self).rules() and @moves_the_same(old self)
  claim every at in 0..@rules().size {
    every meeting: Slot {
      spec before = (old self).absence_of(at, meeting)
      @absence_of(at, meeting) == if before == :called_off(date) { none } else { before }
    }
  }

  if edit self is :as_entries(list) {
    for edit entry in list { entry.reinstate(date) }
  }
}

// Moves the meeting that the rule in this position has on the original date.
pub fn Parts.move(edit self, at: Int, move: Move) {
  proved require 0 <= at < @rules().size and @rules()[at].0.adds()
  claim @rules() == (old self).rules() and @has_the_same_absences(old self)
  claim every other: Int {
    every meeting: Slot {
      spec before = (old self).move_of(other, meeting)
      @move_of(other, meeting)
        == if other == at and meeting == @meeting_on(at, move.original) {
          Move { ..(before else move), to: move.to }
        } else {
          before
        }
    }
  }

  @keep_as_entries()
  if edit self is :as_entries(list) and edit list.get(at) is some(entry) { entry.move(move) }
}

pub fn Parts.put_back(edit self, date: Date) {
  claim @rules() == (old self).rules() and @has_the_same_absences(old self)
  claim every at: Int {
    every meeting: Slot {
      spec before = (old self).move_of(at, meeting)
      @move_of(at, meeting) == if before?.to == date { none } else { before }
    }
  }

  if edit self is :as_entries(list) {
    for edit entry in list { entry.put_back(date) }
  }
}

// Drops the meetings that are due before this day.
pub fn Parts.clear_before(edit self, start: Slot) {
  claim @are_cleared(old self, start)

  @keep_as_entries()
  if edit self is :as_entries(list) {
    for edit entry in list { entry.clear_before(start) }
  }

  @simplify()
}

// Visits each rule's role, and a stencil that has all of the rule's days.
pub inline fn Parts.each_outline(self, visit: fn(Role, Stencil)) {
  if self is :as_entries(list) {
    for entry in list { visit(entry.role, entry.rule.stencil) }
  } else if @simple() is some(parts) {
    for part in parts { visit(part.role, part.stencil) }
  }
}
