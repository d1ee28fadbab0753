// Combines rules and their exceptions into one series of meetings.

part clearing
part listing
part meaning
part moving
part proofs/clearing
part proofs/listing
part proofs/meaning
part proofs/moving
part proofs/series

import time { Date }
import ./absences { Absence }
import ./calendar { Calendar }
import ./displace
import ./entry { Entry }
import ./masks { Mask }
import ./meetmask { Meeting, MoveOutcome, Shift }
import ./months { Month, MonthNumber }
import ./moves { Move, goes_before, goes_to }
import ./parts { Part, Parts }
import ./role { Role }
import ./rule { Rule }
import ./scan { Slot, Window, slot_of }
import ./short_day_set { ShortDaySet }

// Exceptions and limits apply to all of a series' rules, in whatever order they were given.
pub type Series {
  internal readonly parts: Parts,
  internal readonly canceled: ShortDaySet,

  // A month that has a canceled date has its bit set here, with its number taken modulo 32.
  internal readonly canceled_months: u32 = 0,

  // These say whether any meeting can be displaced that way.
  internal readonly displaces_earlier: Bool = false,
  internal readonly displaces_later: Bool = false,

  // While this is false, no meeting is moved to another date.
  has_moves: Bool = false,
}
  claim every slot: scan.Slot {
    if @canceled.has(slot) { masks.has(@canceled_months, slot / 32 % 32) }
  }
  claim every (role, _) in @parts.rules() {
    (@displaces_earlier or role is not :displacing_earlier)
      and (@displaces_later or role is not :displacing_later)
  }
  claim every (role, rule) in @parts.rules() {
    role is not :working_or_earlier | :working_or_later or rule.stencil.scope is not :any_day
  }
  claim are_flagged(@parts, @has_moves, @displaces_earlier, @displaces_later)

// Returns a series with no meetings.
pub fn Series.new() -> Series {
  claim result.parts.rules().is_empty()
  claim every day: Date { not result.is_canceled(day) }

  Series { parts: Parts(), canceled: ShortDaySet.new() }
}

// Makes a meeting due on each of the rule's days.
pub fn Series.add(edit self, rule: Rule, if_unavailable: Shift) {
  claim every calendar: Calendar {
    every due: Date {
      every held: Date {
        @sends(calendar, due, held)
          == ((old self).sends(calendar, due, held)
            or (rule.is_due(calendar, due) and lands(calendar, if_unavailable, due, held)))
      }
    }
  } by {
    sends_one_more(old self, self, rule, if_unavailable, calendar, due, held)
  }

  claim every calendar: Calendar {
    every due: Date { @allows(calendar, due) == (old self).allows(calendar, due) }
  }

  claim @has_one_more(old self, rule, if_unavailable)
  claim @cancels_the_same(old self) and @calls_off_the_same(old self) and @moves_the_same(old self)

  is_any_day = rule.stencil.scope is :any_day
  role: Role = match if_unavailable {
    :skip => :skipping
    :earlier => if is_any_day { :displacing_earlier } else { :working_or_earlier }
    :later => if is_any_day { :displacing_later } else { :working_or_later }
  }

  if role is :displacing_earlier { @displaces_earlier = true }
  if role is :displacing_later { @displaces_later = true }
  @parts.add(role, rule)
}

// Drops the meetings that are due on the rule's days. Others may still be displaced onto them.
pub fn Series.except(edit self, rule: Rule) {
  claim every calendar: Calendar {
    every due: Date {
      @allows(calendar, due)
        == ((old self).allows(calendar, due) and not rule.is_due(calendar, due))
    }
  }

  claim @sends_the_same(old self) and @cancels_the_same(old self) and @calls_off_the_same(old self)
  claim @parts.rules() == (old @parts).rules() + [(:exception, rule)] and @moves_the_same(old self)

  @parts.add(:exception, rule)
}

// Drops the meetings that aren't due on the rule's days.
pub fn Series.limit_to(edit self, rule: Rule) {
  claim every calendar: Calendar {
    every due: Date {
      @allows(calendar, due) == ((old self).allows(calendar, due) and rule.is_due(calendar, due))
    }
  }

  claim @sends_the_same(old self) and @cancels_the_same(old self) and @calls_off_the_same(old self)
  claim @parts.rules() == (old @parts).rules() + [(:limit, rule)] and @moves_the_same(old self)

  @parts.add(:limit, rule)
}

// Drops any meeting that's due on this date or is displaced onto it.
pub fn Series.cancel(edit self, date: Date) {
  claim every day: Date {
    @is_canceled(day) == (day == date or (old self).is_canceled(day))
  }

  claim @parts.rules() == (old @parts).rules() and @calls_off_the_same(old self)
  claim @moves_the_same(old self)

  @canceled.add(slot_of(date))
  @canceled_months |= u32(1) << (months.month_of(date) % 32)
}

// Undoes `cancel`.
pub fn Series.restore(edit self, date: Date) {
  claim every day: Date {
    @is_canceled(day) == (day != date and (old self).is_canceled(day))
  }

  claim @parts.rules() == (old @parts).rules() and @calls_off_the_same(old self)
  claim @moves_the_same(old self)

  @canceled.remove(slot_of(date))
}

// Calls off the meetings that are held on this date, and says whether there were any. They then
// aren't held on any date, with any calendar. The date stays free for other meetings.
pub fn Series.call_off(edit self, calendar: Calendar, date: Date) -> Bool {
  claim result == (old self).meets(calendar, date)
  claim result or identical(self, old self)
  claim every at: Int {
    every meeting: Date {
      @absence_of(at, meeting)
        == if (old self).holds(at, meeting, calendar, date) {
          :called_off(date)
        } else {
          (old self).absence_of(at, meeting)
        }
    }
  }

  claim @parts.rules() == (old @parts).rules() and @cancels_the_same(old self)
  claim @moves_the_same(old self)

  // The mask is the quicker way to find that there's nothing.
  proof @meets_as_meant(calendar, date)
  if not masks.has(@meeting_days(calendar, months.month_of(date)), date.day - 1) { return false }

  meetings = @held_on(calendar, date)
  proof @lists_what_it_holds(calendar, date, meetings)
  for done, held in meetings {
    invariant are_called_off(old @parts, @parts, meetings[..done], date)

    @parts.call_off(held.at, held.due, date)
  }

  true
}

// Brings back every meeting that `call_off` dropped when it was given this date.
pub fn Series.reinstate(edit self, date: Date) {
  claim every at: Int {
    every meeting: Date {
      spec before = (old self).absence_of(at, meeting)
      @absence_of(at, meeting) == if before == :called_off(date) { none } else { before }
    }
  }

  claim @parts.rules() == (old @parts).rules() and @cancels_the_same(old self)
  claim @moves_the_same(old self)

  @parts.reinstate(date)
}

pub spec fn Series.is_canceled(self, date: Date) -> Bool { @canceled.has(slot_of(date)) }

fn Series.cancels(self, date: Date) -> Bool {
  claim result == @is_canceled(date)

  masks.has(@canceled_days(months.month_of(date)), date.day - 1)
}

internal inline fn Series.canceled_days(self, month: MonthNumber) -> Mask {
  claim every bit in 0..32 { masks.has(result, bit) == @canceled.has(32 * month + bit) }

  if masks.has(@canceled_months, month % 32) { @canceled.mask(month) } else { 0 }
}

// Returns the first and last months when a meeting can be due. With no rules, there are no months
// between them.
inline fn Series.due_months(self) -> (MonthNumber, MonthNumber) {
  claim @is_due_between(result.0, result.1, @parts.rules().size)
  claim every entry in @parts.entries() { is_moved_between(entry, result.0, result.1) }

  var first: MonthNumber = months.last_month, last: MonthNumber = 0
  spec var done = 0
  @parts.each_outline((role, outline) => {
    // The rules that are done lie between the two months.
    invariant 0 <= done <= @parts.rules().size and @is_due_between(first, last, done)

    spec done += 1
    if role.adds() {
      (first, last) = (min(first, outline.first_month()), max(last, outline.last_month()))
    }
  })

  for entry in @parts.entries() {
    if entry.moves?.new_span() is some((start, end)) {
      (first, last) = (min(first, start), max(last, end))
    }
  }

  (first, last)
}

// Cuts a window down to the months that a meeting could be held in, so that a search jumps over the
// time before the series starts and after it ends, and the months that a rota doesn't cover. A
// displaced meeting may lie outside the months when it can be due, but no farther off than the
// nearest month that has a working day.
internal inline fn Series.narrow(self, calendar: Calendar, window: Window) -> Window {
  claim window.first <= result.first and result.last <= window.last
  claim every slot: Slot {
    if window.has(slot) and @meets_in(calendar, slot) { result.has(slot) }
  }

  var (first, last) = @due_months()

  // The look for a working day starts and ends among the months that could have one.
  covered = calendar.covered(window)
  (first, last) = (min(first, calendar.last_covered), max(last, calendar.first_covered))
  spec (first_due, last_due) = (first, last)
  while covered.starts_before(first) {
    first -= 1
    if not @displaces_earlier or calendar.working_days(Month(first)) != 0 { break }
  }

  while covered.ends_after(last) {
    last += 1
    if not @displaces_later or calendar.working_days(Month(last)) != 0 { break }
  }

  prove every slot: Slot {
    if covered.has(slot) and @meets_in(calendar, slot) { first <= slot / 32 <= last }
  } by {
    @stays_near(calendar, first_due, last_due, slot)
  }

  covered.within(first, last)
}

// Returns the series' rules if each is a stencil, and no meeting can cross a whole month.
internal inline fn Series.simple_parts(self, calendar: Calendar) -> [Part]? {
  if calendar.may_close_for_a_month { none } else { @parts.simple() }
}

// Says that the day is a working day and hasn't been canceled.
internal spec fn Series.can_meet(self, calendar: Calendar, slot: scan.Slot) -> Bool {
  calendar.is_open(slot) and not @canceled.has(slot)
}

// Returns the days when the series meets.
internal inline fn Series.meeting_days(self, calendar: Calendar, number: MonthNumber) -> Mask {
  claim result == @held_in(calendar, number)

  month = Month(number)
  working = calendar.working_days(month)

  // Without this, each month of a long closure would look through the rest for arriving meetings.
  if working == 0 { return 0 }

  due = @due(calendar, month, working, wanted: u32.max_value())
  var days = due.all & working
  if @displaces_earlier {
    is_arriving = displace.arrives_from_after(
      calendar,
      month,
      (other, open) => @due(calendar, other, open, wanted: ~open).earlier,
    )
    days |= displace.slide_down(due.earlier, working, is_arriving)
  }

  prove days
    == due.all & working
      | displace.slide_down(due.earlier, working, @arrives_from_after(calendar, number))
  spec so_far = days
  if @displaces_later {
    is_arriving = displace.arrives_from_before(
      calendar,
      month,
      (other, open) => @due(calendar, other, open, wanted: ~open).later,
    )
    prove is_arriving == @arrives_from_before(calendar, number)
    days |= displace.slide_up(due.later, working, is_arriving)
  }

  prove days
    == so_far | displace.slide_up(due.later, working, @arrives_from_before(calendar, number))
  days & ~@canceled_days(month.number)
}

// One month's days when meetings are due, and those of them that would be displaced each way. A
// meeting is only held if its day is kept.
internal data Due { all: Mask = 0, earlier: Mask = 0, later: Mask = 0, kept: Mask }

inline fn Due.apply(edit self, role: Role, days: Mask) {
  if role.adds() { @all |= days }
  match role {
    :skipping | :working_or_earlier | :working_or_later => {}
    :displacing_earlier => @earlier |= days
    :displacing_later => @later |= days
    :exception => @kept &= ~days
    :limit => @kept &= days
  }
}

// `working` is the month's working days. Each day that has moved meetings takes a lookup, so those
// are only included on the days that are `wanted`.
inline fn Series.due(self, calendar: Calendar, month: Month, working: Mask, wanted: Mask) -> Due {
  claim if calendar.describes(month, working) {
    result.agrees(@due_in(calendar, month.number), wanted)
  }

  due = @due_by_rule(calendar, month, working)
  if @has_moves { @with_moved(due, calendar, month.number, wanted) } else { due }
}

inline fn Series.due_by_rule(self, calendar: Calendar, month: Month, working: Mask) -> Due {
  claim if calendar.describes(month, working) { result == @ruled_in(calendar, month.number) }

  var due = Due { kept: ~@canceled_days(month.number) }
  if @parts is :as_entries(entries) {
    for at, entry in entries {
      invariant if calendar.describes(month, working) { due == @tally(calendar, month.number, at) }

      due.apply(entry.role, entry.due_days(calendar, month))
    }
  } else if @parts.simple() is some(parts) {
    for at, part in parts {
      invariant if calendar.describes(month, working) { due == @tally(calendar, month.number, at) }

      proof has_stencil_days(part, calendar, month.number)
      proof @parts.keeps_its_days(at, calendar, month.number)
      due.apply(part.role, part.stencil.due_days(calendar, month, working))
    }
  }

  // Either loop has gone through all of the rules.
  prove if calendar.describes(month, working) {
    due == @tally(calendar, month.number, @parts.rules().size)
  }

  Due {
    ..due,
    all: due.all & due.kept,
    earlier: due.earlier & due.kept,
    later: due.later & due.kept,
  }
}
