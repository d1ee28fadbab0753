// Describes what's left of a rule once meetings are called off, for the proofs.

part of parts

// Returns the date that the meeting was called off by, if it was.
pub spec fn Entry.date_of(self, meeting: Slot) -> Date? {
  if @called_off is some(called_off) { called_off.date_of(meeting) } else { none }
}

// The rule's days, less those whose meetings are called off.
pub spec fn Entry.days(self, calendar: Calendar, month: MonthNumber) -> Mask {
  opaque

  claim result & ~@rule.days(calendar, month) == 0
  claim if @called_off is none { result == @rule.days(calendar, month) }

  days = @rule.days(calendar, month)
  if @called_off is some(called_off) { days & ~called_off.mask(@rule.term, month) } else { days }
}

pub proof fn Entry.has_its_days(self, calendar: Calendar, slot: Slot) {
  claim masks.has(@days(calendar, slot / 32), slot % 32)
    == (masks.has(@rule.days(calendar, slot / 32), slot % 32)
      and @date_of(@rule.term.start(slot)) is none)
}

// Returns the rule in this position as it is, or would be, when it's kept whole.
pub spec fn Parts.entry(self, at: Int) -> Entry {
  require 0 <= at < @rules().size
  claim (result.role, result.rule) == @rules()[at]

  if self is :irregular(list) {
    list[at]
  } else {
    Entry { role: @rules()[at].0, rule: @rules()[at].1 }
  }
}

// The days of the rule in this position, less those whose meetings are called off.
pub spec fn Parts.days(self, at: Int, calendar: Calendar, month: MonthNumber) -> Mask {
  opaque

  require 0 <= at < @rules().size
  claim result & ~@rules()[at].1.days(calendar, month) == 0

  @entry(at).days(calendar, month)
}

pub proof fn Parts.keeps_its_days(self, at: Int, calendar: Calendar, month: MonthNumber) {
  require 0 <= at < @rules().size, self is not :irregular(_)
  claim @days(at, calendar, month) == @rules()[at].1.days(calendar, month)
}

pub spec fn Parts.calls_off_the_same(self, other: Parts) -> Bool {
  every at: Int {
    every meeting: Slot { @date_of(at, meeting) == other.date_of(at, meeting) }
  }
}
