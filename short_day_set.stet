// A set of dates that usually has very few, and then needs no memory of its own.

import ./day_set { DaySet }
import ./masks { Mask }
import ./months { MonthNumber }
import ./scan { Slot }

// Five slots and the case's tag fill the three words that `many` would round up to.
pub type ShortDaySet = few([u32; 5]) | many(Box<DaySet>)

// This is in no month.
const unused: u32 = 0xffff_ffff

pub fn ShortDaySet.new() -> ShortDaySet { :few([unused; 5]) }

pub inline fn ShortDaySet.mask(self, month: MonthNumber) -> Mask {
  claim every bit in 0..32 { masks.has(result, bit) == @has(32 * month + bit) }

  match self {
    :few(slots) => {
      var days: Mask = 0
      for slot in slots { days |= u32(slot / 32 == u32(month)) << (slot % 32) }
      days
    }
    :many(set) => set.mask(month)
  }
}

pub spec fn ShortDaySet.has(self, slot: Slot) -> Bool {
  match self {
    :few(slots) => any at in 0..5 { slots[at] == slot }
    :many(set) => set.has(slot)
  }
}

// Visits the first and last months of some runs that hold all the dates between them.
pub inline fn ShortDaySet.each_span(self, visit: fn(MonthNumber, MonthNumber)) {
  match self {
    :few(slots) => {
      for slot in slots {
        if Slot.of(slot) is some(used) { visit(used / 32, used / 32) }
      }
    }
    :many(set) => {
      if set.span() is some((first, last)) { visit(first, last) }
    }
  }
}

pub fn ShortDaySet.add(edit self, slot: Slot) {
  claim every other: Slot { @has(other) == (other == slot or (old self).has(other)) }

  match edit self {
    :few(slots) => {
      if slots.has(u32(slot)) { return }
      if slots.find(unused) is some(at) {
        slots[at] = u32(slot)
        return
      }

      var set = DaySet.new()
      for held in slots {
        if Slot.of(held) is some(used) { set.add(used) }
      }

      set.add(slot)
      self = :many(Box.of(set))
    }
    :many(set) => set.add(slot)
  }
}

pub fn ShortDaySet.remove(edit self, slot: Slot) {
  claim every other: Slot { @has(other) == (other != slot and (old self).has(other)) }

  match edit self {
    :few(slots) => {
      for edit held in slots {
        if held == slot { held = unused }
      }
    }
    :many(set) => set.remove(slot)
  }
}
