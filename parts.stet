// The rules of one series, each with what it does there.

import ./rule { Rule }
import ./stencil { Stencil }

pub type Role = skipping | moving_earlier | moving_later | exception | limit

// Says whether a rule in this role makes meetings, as opposed to dropping them.
pub inline fn Role.adds(self) -> Bool { self is not :exception | :limit }

// `is_plain` saves asking the stencil, in a byte that would otherwise be padding.
pub type Part {
  pub readonly role: Role,
  pub readonly is_plain: Bool,
  pub readonly stencil: Stencil,
}
  claim @is_plain == @stencil.is_plain()

// Most series have one simple rule, which takes no allocation. If any rule isn't simple, all of
// them are kept whole.
pub type Parts = one([Part; 1]) | several(List<Part>) | irregular(List<(Role, Rule)>)

pub fn Parts.new() -> Parts { :several([]) }

// Lists the rules and their roles, in the order that they were added.
pub spec fn Parts.rules(self) -> [(Role, Rule)] {
  match self {
    :one(only) => [only[0].whole()]
    :several(list) => list.map(part => part.whole())
    :irregular(list) => list
  }
}

// Says that these parts are all of the rules.
pub spec fn Parts.are(self, parts: [Part]) -> Bool {
  parts.size == @rules().size and every at in 0..parts.size { @rules()[at] == parts[at].whole() }
}

pub spec fn Part.whole(self) -> (Role, Rule) { (@role, Rule.of(@stencil)) }

// Returns none if any rule is more than its stencil.
pub inline fn Parts.simple(self) -> [Part]? {
  claim (result is none) == (self is :irregular(_))
  claim if result is some(parts) { @are(parts) }

  match self {
    :one(only) => only
    :several(list) => list
    :irregular(_) => none
  }
}

pub fn Parts.add(edit self, role: Role, rule: Rule) {
  claim @rules() == (old self).rules() + [(role, rule)]

  if not rule.is_simple() and @simple() is some(parts) {
    self = :irregular(parts.map(part => (part.role, Rule.of(part.stencil))))
  }

  part = Part { role, is_plain: rule.stencil.is_plain(), stencil: rule.stencil }
  match edit self {
    :one(only) => self = :several([only[0], part])
    :several(list) if list.is_empty() => self = :one([part])
    :several(list) => {
      // Few series have many rules, so a short list keeps no spare room.
      if list.size < 4 { list.reserve_exact(1) }
      list.push(part)
    }
    :irregular(list) => list.push((role, rule))
  }
}

// Visits each rule's role, and a stencil that has all of the rule's days.
pub inline fn Parts.each_outline(self, visit: fn(Role, Stencil)) {
  if self is :irregular(list) {
    for (role, rule) in list { visit(role, rule.stencil) }
  } else if @simple() is some(parts) {
    for part in parts { visit(part.role, part.stencil) }
  }
}
