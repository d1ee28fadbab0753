// Displaces meetings from unavailable days, a whole month of them at a time.

import ./calendar { Calendar }
import ./masks { Mask, has }
import ./months { Month, MonthNumber }

// Slides each bit of `due` up to the nearest bit of `working`. If `is_arriving`, one more comes in
// from below.
pub inline fn slide_up(due: Mask, working: Mask, is_arriving: Bool) -> Mask {
  claim every day in 0..32 {
    has(result, day)
      == (has(working, day)
        and ((is_arriving and is_closed(working, 0, day)) or any start in 0..32 {
          start <= day and has(due, start) and is_closed(working, start, day)
        }))
  } by bits

  claim result & ~working == 0 and (due != 0 or is_arriving or result == 0) by bits

  // A run of unavailable days is a run of ones. Adding any of its own bits to it sends a single
  // carry out of its top, onto the next working day. A carry that leaves the word is another
  // month's to find.
  carried = ~working +% (due & ~working) +% u32(is_arriving)
  (carried | due) & working
}

// Does the same in the other direction.
pub inline fn slide_down(due: Mask, working: Mask, is_arriving: Bool) -> Mask {
  claim every day in 0..32 {
    has(result, day)
      == (has(working, day)
        and ((is_arriving and is_closed(working, day + 1, 32)) or any start in 0..32 {
          start >= day and has(due, start) and is_closed(working, day + 1, start + 1)
        }))
  } by bits

  claim result & ~working == 0 and (due != 0 or is_arriving or result == 0) by bits

  // Carries only run upward, so this copies each stuck bit down through the unavailable days below
  // it and onto the next day, by distances that double.
  var reached = (due & ~working) >> 1 | u32(is_arriving) << 31, passable = ~working >> 1
  for step in 0..5 {
    reached |= (reached >> (1 << step)) & passable
    passable &= passable >> (1 << step)
  }

  (reached | due) & working
}

// Says whether a meeting is due after the month's last working day.
pub inline fn leaves_up(due: Mask, working: Mask) -> Bool {
  claim result == any day in 0..32 { has(due, day) and is_closed(working, day, 32) } by bits

  due & ~working > working
}

// Says whether a meeting is due before the month's first working day.
pub inline fn leaves_down(due: Mask, working: Mask) -> Bool {
  claim result == any day in 0..32 { has(due, day) and is_closed(working, 0, day + 1) } by bits

  due & ~working & (working -% 1) != 0
}

// Says that there's no working day from `first` up to `end`, not including `end`.
pub spec fn is_closed(working: Mask, first: Int, end: Int) -> Bool {
  every day in 0..32 { not (first <= day < end and has(working, day)) }
}

// Says whether a meeting is due between the last working day before this month and the month's
// start. That only looks past one month if the whole of it is unavailable, and never past those
// that the calendar covers. `due` is given a month and its working days.
pub inline fn arrives_from_before(
  calendar: Calendar,
  month: Month,
  due: fn(Month, Mask) -> Mask,
) -> Bool {
  claim result == any number: MonthNumber {
    spec working = calendar.working_days(Month(number))
    calendar.first_covered <= number < month.number
      and calendar.is_closed_for(number + 1, month.number - 1)
      and leaves_up(due(Month(number), working) & Month(number).all_days(), working)
  }

  for number in reverse calendar.first_covered..month.number {
    invariant calendar.is_closed_for(number, month.number - 1)
    invariant every passed: MonthNumber {
      spec open = calendar.working_days(Month(passed))
      if number <= passed < month.number {
        not leaves_up(due(Month(passed), open) & Month(passed).all_days(), open)
      }
    }

    other = Month(number)
    working = calendar.working_days(other)
    closing_days = other.all_days() & ~masks.below(working.bit_width())
    prove leaves_up(due(other, working) & other.all_days(), working)
        == (due(other, working) & closing_days != 0) by {
      leaves_by_closing_days(due(other, working), other.all_days(), working)
    }

    if closing_days != 0 and due(other, working) & closing_days != 0 { return true }
    if working != 0 { break }
  }

  false
}

// Says whether a meeting is due between this month's end and the first working day after it.
pub inline fn arrives_from_after(
  calendar: Calendar,
  month: Month,
  due: fn(Month, Mask) -> Mask,
) -> Bool {
  claim result == any number: MonthNumber {
    spec working = calendar.working_days(Month(number))
    month.number < number <= calendar.last_covered
      and calendar.is_closed_for(month.number + 1, number - 1)
      and leaves_down(due(Month(number), working) & 0x7fff_ffff, working)
  }

  for number in month.number + 1..calendar.last_covered + 1 {
    // The months that have been passed are wholly unavailable, and no meeting leaves them.
    invariant calendar.is_closed_for(month.number + 1, number - 1)
    invariant every passed: MonthNumber {
      spec open = calendar.working_days(Month(passed))
      if month.number < passed < number {
        not leaves_down(due(Month(passed), open) & 0x7fff_ffff, open)
      }
    }

    other = Month(number)
    working = calendar.working_days(other)
    opening_days = masks.below(working.trailing_zeros())
    prove leaves_down(due(other, working) & 0x7fff_ffff, working)
        == (due(other, working) & opening_days != 0) by {
      leaves_by_opening_days(due(other, working), working)
    }

    if opening_days != 0 and due(other, working) & opening_days != 0 { return true }
    if working != 0 { break }
  }

  false
}

proof fn leaves_by_closing_days(due: Mask, all_days: Mask, working: Mask) {
  require all_days < 1 << 31
  claim leaves_up(due & all_days, working)
    == (due & (all_days & ~masks.below(working.bit_width())) != 0) by bits
}

proof fn leaves_by_opening_days(due: Mask, working: Mask) {
  claim leaves_down(due & 0x7fff_ffff, working)
    == (due & masks.below(working.trailing_zeros()) != 0) by bits
}
