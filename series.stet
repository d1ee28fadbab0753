// Combines rules and their exceptions into one series of meetings.

part calling_off
part clearing
part listing
part masking
part meaning
part moving
part narrowing
part proofs/calling_off
part proofs/clearing
part proofs/listing
part proofs/masking
part proofs/meaning
part proofs/moving
part proofs/narrowing

import time { Date }
import ./absences { Absence }
import ./calendar { Calendar }
import ./displace
import ./entry { Entry }
import ./flags { Flags }
import ./masks { Mask }
import ./meetmask { Meeting, MoveOutcome, Shift }
import ./months { Month, MonthNumber }
import ./moves { Move, goes_before, goes_to }
import ./parts { Part, Parts }
import ./role { Role }
import ./rule { Rule }
import ./scan { Slot, Window, slot_of }
import ./short_day_set { ShortDaySet }

// Exceptions and limits apply to all of a series' rules, in whatever order they were given.
pub type Series {
  internal readonly parts: Parts,
  internal readonly canceled: ShortDaySet,

  // A month that has a canceled date has its bit set here, with its number taken modulo 32.
  internal readonly canceled_months: u32 = 0,

  internal readonly flags: Flags = Flags(),
}
  claim every slot: scan.Slot {
    if @canceled.has(slot) { masks.has(@canceled_months, slot / 32 % 32) }
  }
  claim every (role, rule) in @parts.rules() {
    role is not :working_or_earlier | :working_or_later or rule.stencil.scope is not :any_day
  }
  claim every at in 0..@parts.rules().size { is_flagged_in(@parts, at, @flags) }

// Returns a series with no meetings.
pub fn Series.new() -> Series {
  claim result.parts.rules().is_empty()
  claim every day: Date { not result.is_canceled(day) }

  Series { parts: Parts(), canceled: ShortDaySet.new() }
}

// Makes a meeting due on each of the rule's days.
pub fn Series.add(edit self, rule: Rule, if_unavailable: Shift) {
  claim every calendar: Calendar {
    every due: Date {
      every held: Date {
        @sends(calendar, due, held)
          == ((old self).sends(calendar, due, held)
            or (rule.is_due(calendar, due) and lands(calendar, if_unavailable, due, held)))
      }
    }
  } by {
    sends_one_more(old self, self, rule, if_unavailable, calendar, due, held)
  }

  claim every calendar: Calendar {
    every due: Date { @allows(calendar, due) == (old self).allows(calendar, due) }
  }

  claim @has_one_more(old self, rule, if_unavailable)
  claim @cancels_the_same(old self) and @calls_off_the_same(old self) and @moves_the_same(old self)

  is_any_day = rule.stencil.scope is :any_day
  role: Role = match if_unavailable {
    :skip => :skipping
    :earlier => if is_any_day { :displacing_earlier } else { :working_or_earlier }
    :later => if is_any_day { :displacing_later } else { :working_or_later }
  }

  @flags.set_for(role, has_moves: false)
  @parts.add(role, rule)
}

// Drops the meetings that are due on the rule's days. Others may still be displaced onto them.
pub fn Series.except(edit self, rule: Rule) {
  claim every calendar: Calendar {
    every due: Date {
      @allows(calendar, due)
        == ((old self).allows(calendar, due) and not rule.is_due(calendar, due))
    }
  }

  claim @sends_the_same(old self) and @cancels_the_same(old self) and @calls_off_the_same(old self)
  claim @parts.rules() == (old @parts).rules() + [(:exception, rule)] and @moves_the_same(old self)

  @parts.add(:exception, rule)
}

// Drops the meetings that aren't due on the rule's days.
pub fn Series.limit_to(edit self, rule: Rule) {
  claim every calendar: Calendar {
    every due: Date {
      @allows(calendar, due) == ((old self).allows(calendar, due) and rule.is_due(calendar, due))
    }
  }

  claim @sends_the_same(old self) and @cancels_the_same(old self) and @calls_off_the_same(old self)
  claim @parts.rules() == (old @parts).rules() + [(:limit, rule)] and @moves_the_same(old self)

  @parts.add(:limit, rule)
}

// Drops any meeting that's due on this date or is displaced onto it.
pub fn Series.cancel(edit self, date: Date) {
  claim every day: Date {
    @is_canceled(day) == (day == date or (old self).is_canceled(day))
  }

  claim @parts.rules() == (old @parts).rules() and @calls_off_the_same(old self)
  claim @moves_the_same(old self)

  @canceled.add(slot_of(date))
  @canceled_months |= u32(1) << (months.month_of(date) % 32)
}

// Undoes `cancel`.
pub fn Series.restore(edit self, date: Date) {
  claim every day: Date {
    @is_canceled(day) == (day != date and (old self).is_canceled(day))
  }

  claim @parts.rules() == (old @parts).rules() and @calls_off_the_same(old self)
  claim @moves_the_same(old self)

  @canceled.remove(slot_of(date))
}

pub spec fn Series.is_canceled(self, date: Date) -> Bool { @canceled.has(slot_of(date)) }

fn Series.cancels(self, date: Date) -> Bool {
  claim result == @is_canceled(date)

  masks.has(@canceled_days(months.month_of(date)), date.day - 1)
}

internal inline fn Series.canceled_days(self, month: MonthNumber) -> Mask {
  claim every bit in 0..32 { masks.has(result, bit) == @canceled.has(32 * month + bit) }

  if masks.has(@canceled_months, month % 32) { @canceled.mask(month) } else { 0 }
}
