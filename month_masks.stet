// A mask of days for every month, which only stores those that may differ from the usual.

import ./masks { Mask }
import ./months { MonthNumber }
import ./scan { Slot }

// There's a mask for each month from the earliest that was changed to the latest, which comes to 48
// bytes a year. Any other month has its `usual` days, which the owner supplies to each call.
pub type MonthMasks { pub readonly first_month: MonthNumber, pub readonly by_month: List<Mask> }
  where first_month + by_month.size <= months.last_month + 1

pub fn MonthMasks.new() -> MonthMasks { MonthMasks { first_month: 0, by_month: [] } }

pub inline fn MonthMasks.mask(self, month: MonthNumber, usual: fn(MonthNumber) -> Mask) -> Mask {
  @by_month.get(month - @first_month) else usual(month)
}

// Returns the first and last months that may not have their usual days.
pub fn MonthMasks.span(self) -> (MonthNumber, MonthNumber)? {
  if @by_month.is_empty() { none } else { (@first_month, @first_month + @by_month.size - 1) }
}

// Adds the date or removes it.
pub fn MonthMasks.set(edit self, slot: Slot, is_member: Bool, usual: pure fn(MonthNumber) -> Mask) {
  claim @mask(slot / 32, usual)
    == masks.with_bit((old self).mask(slot / 32, usual), slot % 32, is_member)
  claim every other: Slot {
    masks.has(@mask(other / 32, usual), other % 32)
      == if other == slot {
        is_member
      } else {
        masks.has((old self).mask(other / 32, usual), other % 32)
      }
  }

  claim every other: MonthNumber {
    other == slot / 32 or @mask(other, usual) == (old self).mask(other, usual)
  }

  month = slot / 32
  before = @mask(month, usual)
  after = masks.with_bit(before, slot % 32, is_member)
  if after == before { return }

  @grow_to(month, usual)
  @by_month[month - @first_month] = after
}

inline fn MonthMasks.grow_to(edit self, month: MonthNumber, usual: pure fn(MonthNumber) -> Mask) {
  claim 0 <= month - @first_month < @by_month.size
  claim every other: MonthNumber { @mask(other, usual) == (old self).mask(other, usual) }

  if @by_month.is_empty() { @first_month = month }
  if month < @first_month {
    // The list at least doubles, so that dates given in falling order don't each copy all of it.
    first_month = max(min(month, @first_month - @by_month.size), 0)
    @by_month =
      List.filled_by(@first_month - first_month, at => usual(first_month + at)) + @by_month
    @first_month = first_month
  }

  for added in @first_month + @by_month.size..month + 1 { @by_month.push(usual(added)) }
}
