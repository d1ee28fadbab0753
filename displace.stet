// Moves meetings off unavailable days, a whole month of them at a time.

import ./calendar { Calendar }
import ./masks { Mask, has }
import ./months { Month }

// Moves each bit of `due` up to the nearest bit of `working`. If `is_arriving`, one more comes in
// from below.
pub inline fn slide_up(due: Mask, working: Mask, is_arriving: Bool) -> Mask {
  claim every day in 0..32 {
    has(result, day)
      == (has(working, day)
        and ((is_arriving and is_closed(working, 0, day)) or any start in 0..32 {
          start <= day and has(due, start) and is_closed(working, start, day)
        }))
  } by bits

  // A run of unavailable days is a run of ones. Adding any of its own bits to it sends a single
  // carry out of its top, onto the next working day. A carry that leaves the word is another
  // month's to find.
  carried = ~working +% (due & ~working) +% u32(is_arriving)
  (carried | due) & working
}

// Does the same in the other direction.
pub inline fn slide_down(due: Mask, working: Mask, is_arriving: Bool) -> Mask {
  claim every day in 0..32 {
    has(result, day)
      == (has(working, day)
        and ((is_arriving and is_closed(working, day + 1, 32)) or any start in 0..32 {
          start >= day and has(due, start) and is_closed(working, day + 1, start + 1)
        }))
  } by bits

  // Carries only run upward, so this copies each stuck bit down through the unavailable days below
  // it and onto the next day, by distances that double.
  var reached = (due & ~working) >> 1 | u32(is_arriving) << 31, passable = ~working >> 1
  for step in 0..5 {
    reached |= (reached >> (1 << step)) & passable
    passable &= passable >> (1 << step)
  }

  (reached | due) & working
}

// Says whether a meeting is due after the month's last working day.
pub inline fn leaves_up(due: Mask, working: Mask) -> Bool {
  claim result == any day in 0..32 { has(due, day) and is_closed(working, day, 32) } by bits

  due & ~working > working
}

// Says whether a meeting is due before the month's first working day.
pub inline fn leaves_down(due: Mask, working: Mask) -> Bool {
  claim result == any day in 0..32 { has(due, day) and is_closed(working, 0, day + 1) } by bits

  due & ~working & (working -% 1) != 0
}

// Says that there's no working day from `first` up to `end`, not including `end`.
spec fn is_closed(working: Mask, first: Int, end: Int) -> Bool {
  every day in 0..32 { not (first <= day < end and has(working, day)) }
}

// Says whether a meeting is due between the last working day before this month and the month's
// start. That only looks past one month if the whole of it is unavailable. `due` is given a month
// and its working days.
pub inline fn arrives_from_before(
  calendar: Calendar,
  month: Month,
  due: fn(Month, Mask) -> Mask,
) -> Bool {
  for number in reverse 0..month.number {
    other = Month(number)
    working = calendar.working_days(other)
    closing_days = other.all_days() & ~masks.below(working.bit_width())
    if closing_days != 0 and due(other, working) & closing_days != 0 { return true }
    if working != 0 { break }
  }

  false
}

// Says whether a meeting is due between this month's end and the first working day after it.
pub inline fn arrives_from_after(
  calendar: Calendar,
  month: Month,
  due: fn(Month, Mask) -> Mask,
) -> Bool {
  for number in month.number + 1..months.last_month + 1 {
    other = Month(number)
    working = calendar.working_days(other)
    opening_days = masks.below(working.trailing_zeros())
    if opening_days != 0 and due(other, working) & opening_days != 0 { return true }
    if working != 0 { break }
  }

  false
}
