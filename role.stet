// What a rule does in a series.

import ./scan { Slot }

// A rule that only names working days has nothing to displace until one of its meetings is moved.
// So its role is as cheap as `:skipping`, but remembers the way that such a meeting would go.
pub type Role =
  | skipping
  | displacing_earlier
  | displacing_later
  | working_or_earlier
  | working_or_later
  | exception
  | limit

// Says whether a rule in this role makes meetings, as opposed to dropping them.
pub inline fn Role.adds(self) -> Bool { self is not :exception | :limit }

// These say which way the rule was to displace its meetings, when it was added.
pub inline fn Role.goes_earlier(self) -> Bool { self is :displacing_earlier | :working_or_earlier }

pub inline fn Role.goes_later(self) -> Bool { self is :displacing_later | :working_or_later }

// Says whether a rule in this role would displace a meeting that way, if it had to at all.
pub fn Role.can_send(self, due: Slot, held: Slot) -> Bool {
  if held == due { @adds() } else if held < due { @goes_earlier() } else { @goes_later() }
}
